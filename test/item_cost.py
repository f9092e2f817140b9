#!/usr/bin/env python3
"""Checks that a group's items cost about as much to judge as to read, if few of them are hidden.

Each firewall is timed again behind a rule that takes every packet. It's then read just the same, but
no rule is reachable, so no item is judged.
"""
import random

from harness import draw_hosts, run_on

# Real firewalls begin with such rules. Most take the packet that's tried first for an item.
OPENINGS = [
    "deny any from 192.0.2.0/24,2001:db8::/48 to any",
    "deny any from any to 198.51.100.0/24,2001:db8::/48",
    "deny tcp,udp from any port 49152-65535 to any",
    "allow tcp from any to any port 443",
    "allow tcp from printer to any port 1-1023",
    "deny any from {host} to any",
    "deny any from any to {host}",
    "deny tcp from @a to any",
    "deny any from @b to any",
    "deny any from any to @b",
]


def seconds_for(lines):
    run = run_on(lines)
    assert "too numerous" not in run.report
    return run.seconds


def blocked_both_ways(rng):
    """Returns the size of the group, and the rules that name it."""
    return 20_000, rng.sample(["deny any from @a to any", "deny any from any to @a"], 2)


def shared_by_many(rng):
    ends = rng.choice(["from @a to {}", "from {} to @a"])
    ports = rng.choice(["", " port 8080", " port 22,8080"])
    servers = [f"10.2.{at // 250}.{at % 250 + 1},fd00::{at}" for at in range(1000)]
    return 500, [f"allow tcp,udp {ends.format(server)}{ports}" for server in servers]


for seed in range(24):
    rng = random.Random(seed)
    size, rules = [blocked_both_ways, shared_by_many][seed % 2](rng)
    every_host = draw_hosts(rng, 2 * size, with_ipv6=rng.random() < 0.5)
    groups = [f"group addresses {name} {','.join(every_host[at::2])}" for at, name in enumerate("ab")]
    openings = [rule.format(host=rng.choice(every_host[::2])) for rule in rng.sample(OPENINGS, rng.randint(1, 4))]
    to_judge = seconds_for(groups + openings + rules)
    to_read = seconds_for(groups + ["deny any from any to any"] + openings + rules)
    print(f"seed {seed}: {to_judge:.1f} s to judge, and {to_read:.1f} s to read")
    assert to_judge < 3 * to_read + 0.5, (openings, rules[:2])
