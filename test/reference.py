#!/usr/bin/env python3
"""Compares the built program's report on random firewalls with a plain simulation of each.

The simulation reads the same text with Python's ipaddress, and tries a packet on each side of
every edge of every rule. So it also checks what no proof covers: the C code, and the claims' terms.
"""
import ipaddress
import itertools
import os
import random
import re
import subprocess

PROTOCOLS = {"icmp": 1, "tcp": 6, "udp": 17, "gre": 47, "esp": 50, "ah": 51, "icmpv6": 58, "sctp": 132}
WITH_PORTS = (6, 17, 132)
ODD_PROTOCOL = {4: PROTOCOLS["icmpv6"], 6: PROTOCOLS["icmp"]}
UNREADABLE = ["10.0.0.256", "10.0.0.1/8", "::/129"]
ADDRESSES = [
    ["0.0.0.0/0", "0.0.0.0/1", "128.0.0.0/1", "255.255.255.255", "0.0.0.0"],
    ["10.0.0.0/30", "10.0.0.0/31", "10.0.0.2/31", "10.0.0.2", "10.0.0.3/32"],
    ["::/0", "::/1", "8000::/1", "::", "ffff:ffff:ffff:ffff:ffff:ffff:ffff:ffff"],
    ["2001:db8::/63", "2001:db8::/64", "2001:db8:0:1::/65", "2001:db8:0:1:8000::/65"],
    ["10.0.0.1", "::ffff:10.0.0.1", "0.0.0.0/0", "::/0"],
]
PORTS = ["0-1023", "1024-65535", "0", "1-65535", "1023-1024", "65535"]
TITLES = [
    "Blocking rules hidden by permissive ones",
    "Permissive rules hidden by blocking ones",
    "Other unreachable rules",
    "Undecided rules",
    "Reachable rules",
]
FIELDS = re.compile(r"(\S+) from (\S+)(?: port (\S+))? to (\S+)(?: port (\S+))?$")


def whole_space(version):
    addresses = (0, 2 ** (32 if version == 4 else 128) - 1)
    return [(0, 255), addresses, (0, 65535), addresses, (0, 65535)]


def ranges(text, version):
    """Returns the five ranges that a rule or a packet has in one IP version, or None."""
    result = whole_space(version)
    for field, word in enumerate(FIELDS.search(text).groups()):
        if word in (None, "any") or word in UNREADABLE:
            continue
        if field == 0:
            result[field] = (PROTOCOLS.get(word) or int(word),) * 2
        elif field in (1, 3):
            network = ipaddress.ip_network(word)
            if network.version != version:
                return None
            result[field] = (int(network[0]), int(network[-1]))
        else:
            result[field] = (int(word.split("-")[0]), int(word.split("-")[-1]))
    return result


def is_readable(rule):
    return not any(word in UNREADABLE for word in rule.split())


def kinds_of_packet(rules, with_odd=True):
    """Returns every list of rules, by their indexes, that some packet matches."""
    kinds = set()
    for version in (4, 6):
        boxes = {at: box for at, rule in enumerate(rules) if (box := ranges(rule, version))}
        choices = []
        for field, (lowest, highest) in enumerate(whole_space(version)):
            spans = {at: box[field] for at, box in boxes.items()}
            values = {lowest} | {edge for low, high in spans.values() for edge in (low, high + 1)}
            if field == 0 and not with_odd:
                values = (values | {ODD_PROTOCOL[version] + 1}) - {ODD_PROTOCOL[version]}
            choices.append({
                frozenset(at for at, (low, high) in spans.items() if low <= value <= high)
                for value in values - {highest + 1}
            })
        kinds |= {frozenset.intersection(*choice) for choice in itertools.product(*choices)}
    return [sorted(kind) for kind in kinds]


def matched_by(packet_text, rules):
    version = 6 if ":" in packet_text else 4
    packet = [low for low, _ in ranges(packet_text, version)]
    assert (packet[0] in WITH_PORTS) == (packet_text.count(" port ") == 2), packet_text
    return [
        at for at, rule in enumerate(rules)
        if (box := ranges(rule, version)) and all(low <= x <= high for x, (low, high) in zip(packet, box))
    ]


def is_odd(packet_text):
    return FIELDS.search(packet_text)[1] == ("icmp" if ":" in packet_text else "icmpv6")


def read_report(report):
    """Returns each rule's section and the lines below it, by the rule's index."""
    entries, order = {}, []
    for section in report.split("\n\n")[:-1]:
        heading, *findings = re.split(r"\n  line ", section)
        order.append(TITLES.index(heading.split(" (")[0]))
        for finding in findings:
            entries[int(finding.split(":")[0]) - 1] = (order[-1], finding.split("\n")[1:])
    assert order == sorted(order)
    return entries


def name_hiders(takers, rules):
    """Returns the lines that should name the hiders, and the hiders that should have a packet."""
    headings, in_full = [], []
    for action, group in itertools.groupby(takers, lambda taker: rules[taker].split()[0]):
        run = list(group)
        shown = run if len(run) <= 10 else [run[0], run[-1]]
        in_full += shown
        headings += [f"    hidden by line {taker + 1}: {rules[taker]}" for taker in shown]
        if rest := [taker + 1 for taker in run if taker not in shown]:
            ends = zip([n for n in rest if n - 1 not in rest], [n for n in rest if n + 1 not in rest])
            lines = ", ".join(f"{low}-{high}" if low < high else str(low) for low, high in ends)
            headings.insert(-1, f"    hidden by {len(rest)} more {action} rules: lines {lines}")
    return headings, in_full


def check(rules):
    """Returns the sections that the rules were put in."""
    run = subprocess.run([os.environ["PROGRAM"]], input="\n".join(rules), capture_output=True, text=True)
    entries, kinds = read_report(run.stdout), kinds_of_packet(rules)
    sensible_kinds = kinds_of_packet(rules, with_odd=False)
    assert sorted(entries) == list(range(len(rules))), run.stderr

    def first_readable(kind):
        return next((at for at in kind if is_readable(rules[at])), None)

    for at, (section, details) in entries.items():
        takers = sorted({first_readable(kind) for kind in kinds if at in kind} - {None})
        if is_readable(rules[at]) and any(kind[:1] == [at] for kind in kinds):
            assert section == 4 and matched_by(details[0], rules)[0] == at
            assert is_odd(details[0]) != any(kind[:1] == [at] for kind in sensible_kinds)
        elif not is_readable(rules[at]) or at in takers:
            assert section == 3
        else:
            action = rules[at].split()[0]
            is_overridden = any(not rules[taker].startswith(action) for taker in takers)
            assert section == (["deny", "allow"].index(action) if is_overridden else 2)
            headings, in_full = name_hiders(takers, rules)
            assert [line for line in details if line.startswith("    hidden")] == headings
            packets = [line for line in details if line.startswith("      which")]
            assert len(packets) == len(in_full)
            for taker, packet in zip(in_full, packets):
                kind = matched_by(packet, rules)
                assert at in kind and first_readable(kind) == taker
                assert is_odd(packet) != any(at in each and first_readable(each) == taker for each in sensible_kinds)
                # The packet stops at the hider, or else the report says where it may stop.
                warning = re.search(r"unless unreadable line (\d+)", packet)
                assert kind[0] == (int(warning[1]) - 1 if warning else taker)
                assert not warning or kind[0] != taker

    # The promise itself: without the unreachable rules, each packet stops where it did.
    assert all(entries[kind[0]][0] > 2 for kind in kinds if kind)
    sections = {section for section, _ in entries.values()}
    assert run.returncode == (0 if sections == {4} else 1)
    return sections


def random_firewall(rng):
    addresses = rng.choice(ADDRESSES) + ["any"]

    def end(has_ports):
        address = rng.choice(UNREADABLE if rng.random() < 0.02 else addresses)
        return f"{address} port {rng.choice(PORTS)}" if has_ports and rng.random() < 0.5 else address

    rules = []
    for _ in range(rng.randint(1, 25)):
        protocol = rng.choice(["tcp"] * 12 + ["6", "udp", "any", "0", "255", *PROTOCOLS])
        has_ports = protocol in ("tcp", "6", "udp", "sctp")
        rules.append(f"{rng.choice(['allow', 'deny'])} {protocol} from {end(has_ports)} to {end(has_ports)}")
    return rules


def blocklist_firewall(rng):
    """Puts a long run among the other rules, which may break it up or take some of its packets."""
    rules, action = random_firewall(rng), rng.choice(["allow", "deny"])
    for host in range(rng.randint(9, 20)):
        rules.insert(rng.randint(0, host + 2), f"{action} any from 203.0.113.{host} to any")
    return rules + ["deny udp from any to any"] * 2


def icmp_firewall(rng):
    """Once the usual protocols are taken, even a rule for any protocol may get an odd example."""
    addresses = rng.choice(ADDRESSES) + rng.choice(ADDRESSES) + ["any"] * 10 + UNREADABLE[:1]
    taken = rng.sample(["tcp", "udp", "0", "2", "7", "56", "57", "59"], rng.randint(0, 8))
    return [f"allow {protocol} from any to any" for protocol in taken] + [
        f"{rng.choice(['allow', 'deny'])} {rng.choice(['icmp', 'icmpv6', 'any'])}"
        f" from {rng.choice(addresses)} to {rng.choice(addresses)}"
        for _ in range(rng.randint(1, 12))
    ]


sections_seen = set()
for seed, make_firewall in enumerate([random_firewall] * 500 + [blocklist_firewall] * 100 + [icmp_firewall] * 400):
    firewall = make_firewall(random.Random(seed))
    try:
        sections_seen |= check(firewall)
    except AssertionError:
        print(f"seed {seed}:", *firewall, sep="\n")
        raise
assert len(sections_seen) == len(TITLES)
