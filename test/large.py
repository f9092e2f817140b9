#!/usr/bin/env python3
"""Runs the built program on a large firewall, on one that's made to exhaust its boxes, and on long lists."""
import os
import random
import resource
import subprocess


def report_on(rules, exit_code=1):
    run = subprocess.run([os.environ["PROGRAM"]], input="\n".join(rules), capture_output=True, text=True)
    assert run.returncode == exit_code, run.stderr
    return run.stdout


def network(number, length):
    first = number >> (32 - length) << (32 - length)
    return ".".join(str(byte) for byte in first.to_bytes(4, "big")) + f"/{length}"


def office_rule(rng):
    def inside(lengths):
        return network(10 << 24 | rng.getrandbits(24), rng.choice(lengths))

    source = "any" if rng.random() < 0.1 else inside([12, 16, 24, 32])
    port = rng.choice(["22", "443", "0-65535", "1024-65535", rng.randrange(65536)])
    return f"{rng.choice(['allow', 'deny'])} {rng.choice(['tcp', 'udp'])} from {source} to {inside([16, 24, 32])} port {port}"


# The default limit decides all of 10,000 ordinary rules, and even one that thousands of them hide.
rng = random.Random(1)
report = report_on([office_rule(rng) for _ in range(10_000)] + ["deny any from any to any"] * 2)
assert " 0 undecided" in report.splitlines()[-1]
assert "  line 10002: deny any from any to any\n    hidden by line 1:" in report

# The port rules hide the last but one, but larger rules that cross each other shred it first.
stripes = [network(number << 24, 9) for number in range(256)]
report = report_on(
    [f"allow tcp from {stripe} to any" for stripe in stripes]
    + [f"allow tcp from any to {stripe}" for stripe in stripes]
    + [f"allow tcp from any to any port {low}-{low + 63}" for low in range(0, 65536, 64)]
    + ["deny tcp from 0.0.0.0/0 to any", "deny udp from any to any"]
)
assert report.startswith(
    "Undecided rules (1)\n  line 1537: deny tcp from 0.0.0.0/0 to any\n    the boxes grew too numerous"
), report[:500]
assert report.endswith("1538 rules: 0 unreachable, 1 undecided, 1537 reachable\n")


def timed_report_on(rules, exit_code=1):
    """Returns the report, and the processor time that it took."""
    before = resource.getrusage(resource.RUSAGE_CHILDREN).ru_utime
    report = report_on(rules, exit_code)
    assert " 0 undecided" in report.splitlines()[-1] and " is undecided" not in report
    return report, resource.getrusage(resource.RUSAGE_CHILDREN).ru_utime - before


def hosts(count):
    return [network(10 << 24 | number, 32) for number in rng.sample(range(1 << 24), count)]


# A group of 5,000 hosts, among those of the ordinary rules, is no slower than it is multiplied out.
blocked, ordinary = hosts(5000), [office_rule(rng) for _ in range(298)] + ["deny any from any to any"] * 2
both_ways = ["deny any from {} to any", "deny any from any to {}"]
_, multiplied = timed_report_on([rule.format(host) for rule in both_ways for host in blocked] + ordinary)
_, grouped = timed_report_on(
    ["group addresses blocked " + ",".join(blocked)] + [rule.format("@blocked") for rule in both_ways] + ordinary
)
assert grouped <= multiplied, (grouped, multiplied)

# Three lists of 1,000 would multiply out to a billion rules.
sources, ports = hosts(1000), [str(port) for port in rng.sample(range(65536), 1000)]
huge = f"tcp from {','.join(sources)} to {','.join(hosts(1000))} port {','.join(ports)}"
report, seconds = timed_report_on([f"allow tcp from {sources[0]} to any", f"deny {huge}", f"allow {huge}"] + ordinary)
assert f"    source {sources[0]} is unreachable\n" in report and report.count(" is unreachable") == 1
assert seconds < 10, seconds


def listed_in(groups, rules):
    """Returns the listed items, which have to cost little more than the same rules without groups."""
    reports, seconds = [], []
    for lines in (
        [rule.format(*(",".join(words) for _, words in groups)) for rule in rules],
        [f"group {kind} g{at} {','.join(words)}" for at, (kind, words) in enumerate(groups)]
        + [rule.format(*(f"@g{at}" for at in range(len(groups)))) for rule in rules],
    ):
        before = resource.getrusage(resource.RUSAGE_CHILDREN).ru_utime
        reports.append(report_on(lines))
        seconds.append(resource.getrusage(resource.RUSAGE_CHILDREN).ru_utime - before)
    assert seconds[1] < 3 * seconds[0] + 0.5, seconds
    return [line.split()[1].split(",") for line in reports[1].splitlines() if line.startswith("    unreachable: ")]


# The items of unreachable and undecided rules don't get a search each.
crossing = [rule.format(stripe) for rule in both_ways for stripe in stripes]
by_port = [f"allow tcp from any to any port {low}-{low + 63}" for low in range(0, 65536, 64)]
assert listed_in([("addresses", blocked)], ordinary + ["deny any from {} to any"]) == [blocked]
assert listed_in([("ports", ports)], crossing + by_port + ["deny tcp from 0.0.0.0/0 port {} to any"]) == []
assert listed_in(
    [("ports", ports)],
    ["deny any from printer to any"] + crossing + by_port[:1000] + ["deny tcp from 0.0.0.0/0 to any port {}"],
) == [[port for port in ports if int(port) < 64_000]]

# Nor do those of an exception, even if a packet that gets to the rule can only be found for one at a time.
but_one_port = [f"deny tcp from {host} to any port 0-65535 except {at}" for at, host in enumerate(blocked)]
excepting = ["allow tcp from any except {} to any"] * 2
assert listed_in([("addresses", blocked)], ["deny any from 10.0.0.0/8 to any"] + ordinary + excepting) == [blocked]
assert listed_in([("addresses", blocked)], but_one_port + excepting) == []

# Groups may nest deeply, with more paths from the last to the first than could ever be followed.
nested = ["group ports g0 22,23", "group ports g1 @g0"] + [f"group ports g{n} @g{n - 1},@g{n - 2}" for n in range(2, 50_000)]
report = report_on(nested + ["deny tcp from any to any port 23", "deny tcp from any to any port @g49999"])
assert report.startswith("Groups with unreachable items (1)\n  line 1: group ports g0\n    unreachable: 23\n\n")

# A bogon rule takes the packet that's tried first for each item of a blocklist.
BOGONS = (
    "0.0.0.0/8,10.0.0.0/8,100.64.0.0/10,127.0.0.0/8,169.254.0.0/16,172.16.0.0/12,192.0.0.0/24,192.0.2.0/24,"
    "192.168.0.0/16,198.18.0.0/15,198.51.100.0/24,203.0.113.0/24,224.0.0.0/4,240.0.0.0/4"
)


def quick_report_on(rules, exit_code):
    report, seconds = timed_report_on(rules, exit_code)
    assert seconds < 10, seconds
    return report


bad = [network(number, 32) for number in rng.sample(range(11 << 24, 100 << 24), 50_000)]
blocklist = ["group addresses bad " + ",".join(bad)] + [rule.format("@bad") for rule in both_ways]
for bogons in ("192.0.2.0/24", BOGONS):
    report = quick_report_on([f"deny any from {bogons} to any"] + blocklist, 0)
    assert report.startswith("Reachable rules (3)\n")

# Thousands of rules share a group, and none overlaps another.
staff = hosts(5000)
servers = [f"10.2.{at // 250}.{at % 250 + 1}" for at in range(2000)]
sharing = ["group addresses staff " + ",".join(staff)] + [f"allow tcp from @staff to {server} port 443" for server in servers]
assert quick_report_on(sharing, 0).startswith("Reachable rules (2000)\n")
report = quick_report_on([f"deny any from {staff[0]} to any"] + sharing, 1)
assert report.count(f"    source {staff[0]} is unreachable\n") == report.count(" is unreachable") == 2000

# A long list is written out twice, and each of its items is hidden by the whole of the first rule.
for count in (5000, 49_999):
    twice = [f"deny any from {','.join(bad[:size])} to any" for size in (count, count + 1)]
    report = quick_report_on(twice, 1)
    assert report.count(f"hidden by line 1: deny any from {','.join(bad[:10])},... to any\n") == count
    assert len(report) < 20 * len("".join(twice))

# No one rule hides an excepted host, since each is blocked by a tcp rule and a udp rule.
by_protocol = [f"deny {protocol} from {host} to any" for host in bad[:5000] for protocol in ("tcp", "udp")]
excepting = [f"allow tcp,udp from any except @bad to {server}" for server in servers]
report = quick_report_on([f"group addresses bad {','.join(bad[:5000])}"] + by_protocol + excepting, 0)
assert report.startswith(f"Groups with unreachable items (1)\n  line 1: group addresses bad\n    unreachable: {','.join(bad[:5000])}\n\n")
