#!/usr/bin/env python3
"""Runs the built program on a large firewall, on one that's made to exhaust its boxes, and on long lists."""
import random

from harness import OFFICE, draw_hosts, run_on

BOGONS = (
    "0.0.0.0/8,10.0.0.0/8,100.64.0.0/10,127.0.0.0/8,169.254.0.0/16,172.16.0.0/12,192.0.0.0/24,192.0.2.0/24,"
    "192.168.0.0/16,198.18.0.0/15,198.51.100.0/24,203.0.113.0/24,224.0.0.0/4,240.0.0.0/4"
)
SERVERS = [f"10.2.{at // 250}.{at % 250 + 1}" for at in range(2000)]
STRIPES = [f"{first}.0.0.0/9" for first in range(256)]
ALLOWS_BY_PORT = [f"allow tcp from any to any port {low}-{low + 63}" for low in range(0, 65536, 64)]


def network(number, length):
    first = number >> (32 - length) << (32 - length)
    return ".".join(str(byte) for byte in first.to_bytes(4, "big")) + f"/{length}"


def office_rule(rng):
    def inside(lengths):
        return network(10 << 24 | rng.getrandbits(24), rng.choice(lengths))

    source = "any" if rng.random() < 0.1 else inside([12, 16, 24, 32])
    port = rng.choice(["22", "443", "0-65535", "1024-65535", rng.randrange(65536)])
    return f"{rng.choice(['allow', 'deny'])} {rng.choice(['tcp', 'udp'])} from {source} to {inside([16, 24, 32])} port {port}"


def office_rules(rng, count=298):
    """Returns ordinary rules, and then two catch-alls."""
    return [office_rule(rng) for _ in range(count)] + ["deny any from any to any"] * 2


def draw_ports(rng, count):
    return [str(port) for port in rng.sample(range(65536), count)]


def both_ways(lead, addresses):
    return [f"{lead} from {each} to any" for each in addresses] + [f"{lead} from any to {each}" for each in addresses]


def group(kind, name, words):
    return f"group {kind} {name} {','.join(words)}"


def checked_run_on(rules, exit_code=1):
    run = run_on(rules)
    assert run.exit_code == exit_code, run.exit_code
    return run


def decided_run_on(rules, exit_code=1):
    run = checked_run_on(rules, exit_code)
    assert " 0 undecided" in run.report.splitlines()[-1] and " is undecided" not in run.report
    return run


def quick_report_on(rules, exit_code=1):
    run = decided_run_on(rules, exit_code)
    assert run.seconds < 10, run.seconds
    return run.report


def listed_in(kind, words, rules):
    """Returns what's listed under a group that's put for each {}. It has to cost little more than a plain list."""
    plain = checked_run_on([rule.format(",".join(words)) for rule in rules])
    grouped = checked_run_on([group(kind, "g", words)] + [rule.format("@g") for rule in rules])
    assert grouped.seconds < 3 * plain.seconds + 0.5, (grouped.seconds, plain.seconds)
    return [line.split()[1].split(",") for line in grouped.report.splitlines() if line.startswith("    unreachable: ")]


def check_many_ordinary_rules(rng):
    """The default limit decides all of 10,000 ordinary rules, and even one that thousands of them hide."""
    report = checked_run_on(office_rules(rng, 10_000)).report
    assert " 0 undecided" in report.splitlines()[-1]
    assert "  line 10002: deny any from any to any\n    hidden by line 1:" in report


def check_boxes_run_out(_rng):
    """The port rules hide the last but one, but larger rules that cross each other shred it first."""
    last_two = ["deny tcp from 0.0.0.0/0 to any", "deny udp from any to any"]
    report = checked_run_on(both_ways("allow tcp", STRIPES) + ALLOWS_BY_PORT + last_two).report
    assert report.startswith(
        "Undecided rules (1)\n  line 1537: deny tcp from 0.0.0.0/0 to any\n    the boxes grew too numerous"
    ), report[:500]
    assert report.endswith("1538 rules: 0 unreachable, 1 undecided, 1537 reachable\n")


def check_group_against_a_rule_for_each_host(rng):
    """A group of 5,000 hosts, among those of the ordinary rules, is no slower than it is multiplied out."""
    hosts, ordinary = draw_hosts(rng, 5000, OFFICE), office_rules(rng)
    multiplied = decided_run_on(both_ways("deny any", hosts) + ordinary)
    grouped = decided_run_on([group("addresses", "blocked", hosts)] + both_ways("deny any", ["@blocked"]) + ordinary)
    assert grouped.seconds <= multiplied.seconds, (grouped.seconds, multiplied.seconds)


def check_three_long_lists(rng):
    """Three lists of 1,000 would multiply out to a billion rules."""
    sources, destinations = draw_hosts(rng, 1000, OFFICE), draw_hosts(rng, 1000, OFFICE)
    huge = f"tcp from {','.join(sources)} to {','.join(destinations)} port {','.join(draw_ports(rng, 1000))}"
    report = quick_report_on([f"allow tcp from {sources[0]} to any", f"deny {huge}", f"allow {huge}"] + office_rules(rng))
    assert f"    source {sources[0]} is unreachable\n" in report and report.count(" is unreachable") == 1


def check_group_in_an_unreachable_rule(rng):
    """Its items don't get a search each."""
    hosts = draw_hosts(rng, 5000, OFFICE)
    assert listed_in("addresses", hosts, office_rules(rng) + ["deny any from {} to any"]) == [hosts]


def check_group_in_an_undecided_rule(rng):
    """Its items don't get a search each, whether the boxes ran out or an unreadable rule is the cause."""
    ports, crossing = draw_ports(rng, 1000), both_ways("deny any", STRIPES)
    out_of_boxes = crossing + ALLOWS_BY_PORT + ["deny tcp from 0.0.0.0/0 port {} to any"]
    assert listed_in("ports", ports, out_of_boxes) == []

    in_doubt = ["deny any from printer to any"] + crossing + ALLOWS_BY_PORT[:1000] + ["deny tcp from 0.0.0.0/0 to any port {}"]
    assert listed_in("ports", ports, in_doubt) == [[port for port in ports if int(port) < 64_000]]


def check_group_in_an_exception(rng):
    """Its items don't get a search each, even if a packet that gets to the rule can only be found for one at a time."""
    hosts, excepting = draw_hosts(rng, 5000, OFFICE), ["allow tcp from any except {} to any"] * 2
    assert listed_in("addresses", hosts, ["deny any from 10.0.0.0/8 to any"] + office_rules(rng) + excepting) == [hosts]

    but_one_port = [f"deny tcp from {host} to any port 0-65535 except {at}" for at, host in enumerate(hosts)]
    assert listed_in("addresses", hosts, but_one_port + excepting) == []


def check_deeply_nested_groups(_rng):
    """There are more paths from the last group to the first than could ever be followed."""
    nested = ["group ports g0 22,23", "group ports g1 @g0"] + [f"group ports g{n} @g{n - 1},@g{n - 2}" for n in range(2, 50_000)]
    report = checked_run_on(nested + ["deny tcp from any to any port 23", "deny tcp from any to any port @g49999"]).report
    assert report.startswith("Groups with unreachable items (1)\n  line 1: group ports g0\n    unreachable: 23\n\n")


def check_blocklist_behind_bogons(rng):
    """A bogon rule takes the packet that's tried first for each item of a blocklist."""
    blocklist = [group("addresses", "bad", draw_hosts(rng, 50_000))] + both_ways("deny any", ["@bad"])
    for bogons in ("192.0.2.0/24", BOGONS):
        report = quick_report_on([f"deny any from {bogons} to any"] + blocklist, exit_code=0)
        assert report.startswith("Reachable rules (3)\n")


def check_group_shared_by_many_rules(rng):
    """Thousands of rules share a group, and none overlaps another."""
    staff = draw_hosts(rng, 5000, OFFICE)
    sharing = [group("addresses", "staff", staff)] + [f"allow tcp from @staff to {server} port 443" for server in SERVERS]
    assert quick_report_on(sharing, exit_code=0).startswith("Reachable rules (2000)\n")

    report = quick_report_on([f"deny any from {staff[0]} to any"] + sharing)
    assert report.count(f"    source {staff[0]} is unreachable\n") == report.count(" is unreachable") == 2000


def check_long_list_written_twice(rng):
    """Each of its items is hidden by the whole of the first rule."""
    hosts = draw_hosts(rng, 50_000)
    for count in (5000, 49_999):
        twice = [f"deny any from {','.join(hosts[:size])} to any" for size in (count, count + 1)]
        report = quick_report_on(twice)
        assert report.count(f"hidden by line 1: deny any from {','.join(hosts[:10])},... to any\n") == count
        assert len(report) < 20 * len("".join(twice))


def check_excepted_hosts_blocked_by_protocol(rng):
    """No one rule hides an excepted host, since each is blocked by a tcp rule and a udp rule."""
    hosts = draw_hosts(rng, 5000)
    by_protocol = [f"deny {protocol} from {host} to any" for host in hosts for protocol in ("tcp", "udp")]
    excepting = [f"allow tcp,udp from any except @bad to {server}" for server in SERVERS]
    report = quick_report_on([group("addresses", "bad", hosts)] + by_protocol + excepting, exit_code=0)
    assert report.startswith(
        f"Groups with unreachable items (1)\n  line 1: group addresses bad\n    unreachable: {','.join(hosts)}\n\n"
    )


# Each check has its own random numbers, so a change to one leaves the others' firewalls alone.
for name, check in list(globals().items()):
    if name.startswith("check_"):
        print(name, flush=True)
        check(random.Random(1))
