#!/usr/bin/env python3
"""Checks that the section on groups stays cheap when it takes several rules to block each host.

Each firewall is timed again behind a rule that needs the whole group, which leaves that section
nothing to search.
"""
import random

from harness import draw_hosts, run_on

# Each set of rules blocks all the tcp and udp that a host could send to the servers.
BLOCKS = [
    ["tcp from {} to any", "udp from {} to any"],
    ["any from {} to 10.2.0.0/17", "any from {} to 10.2.128.0/17"],
    ["tcp,udp from {} to any port 0-1023", "tcp,udp from {} to any port 1024-65535"],
    ["tcp from {} port 0-1023 to any", "tcp from {} port 1024-65535 to any", "udp from {} to 10.0.0.0/8"],
]

# An exception's items are searched for, and so are those of an undecided rule.
USES = ["allow tcp,udp from any except @bad to {}", "allow tcp,udp from @bad,printer to {}"]


def mirrored(rule):
    lead, ends = rule.split(" from ")
    return "{0} from {2} to {1}".format(lead, *ends.split(" to "))


for seed in range(16):
    rng = random.Random(seed)
    hosts = draw_hosts(rng, 1000)

    # Hosts that lack one of their rules are needed, and the others aren't.
    needed = rng.sample(hosts, rng.choice([0, 1, 20]))
    rules = [f"deny {block.format(host)}" for host in hosts for block in BLOCKS[seed % 4][host in needed :]]
    rules += [f"allow tcp from any to any port {port}" for port in rng.sample(range(1024), rng.choice([0, 30]))]
    rng.shuffle(rules)
    use = rng.choice(USES)
    rules += [use.format(f"10.2.0.{at},10.2.128.{at}") for at in range(250)]
    if rng.random() < 0.5:
        rules = [mirrored(rule) for rule in rules]

    group = f"group addresses bad {','.join(hosts)}"
    report, _, searched = run_on([group] + rules)
    unsearched = run_on([group, "allow gre from @bad to any"] + rules).seconds
    print(f"seed {seed}: {searched:.1f} s with the search, and {unsearched:.1f} s without")
    assert f"\n    unreachable: {','.join(host for host in hosts if host not in needed)}\n" in report
    assert searched < 3 * unsearched + 0.5
