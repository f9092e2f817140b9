#!/usr/bin/env python3
"""Checks that naming a hider costs about the same, however many others hide the same rule.

Dead rules are put after a list and a catch-all, so that the whole list hides each of them. A short
list with many dead rules names as many hiders as a long list with few, so it should take as long.
The actions alternate, so that each hider is printed in full. Each list is also timed with one
action, which makes it a run that's shortened.
"""
import ipaddress
import random
import re

from harness import ALL_IPV4, draw_hosts, run_on

HIDERS = 120_000
SHORT, LONG = 500, 8_000
rng = random.Random(1)


def decided_run_on(rules):
    run = run_on(rules)
    assert " 0 undecided" in run.report[-100:]
    return run


def time_with_dead_rules(live, dead_rule, size):
    report, _, seconds = decided_run_on(live + [dead_rule.format(number + 1) for number in range(HIDERS // size)])
    shortened = sum(int(count) for count in re.findall(r"hidden by (\d+) more", report))
    assert report.count("hidden by line") + shortened >= HIDERS
    return seconds


def time_to_name_hiders(make_list, dead_rule, size):
    live = make_list(size) + ["deny any from any to any"]
    alternating = [rule.replace("deny", "allow") if at % 2 else rule for at, rule in enumerate(live)]
    slowest = max(time_with_dead_rules(rules, dead_rule, size) for rules in (alternating, live))
    return slowest - decided_run_on(live).seconds


def senders(count):
    return [f"deny any from {host} to any" for host in draw_hosts(rng, count, ALL_IPV4)]


def ipv6_receivers(count):
    hosts = sorted(draw_hosts(rng, count, ALL_IPV4), key=ipaddress.ip_address)
    return [f"deny any from any to 2002::{host}" for host in hosts]


def ports(count):
    return [f"deny tcp from any to any port {port}" for port in rng.sample(range(65536), count)]


def both_ways(count):
    hosts = draw_hosts(rng, count // 2, ALL_IPV4)
    return [rule for host in hosts for rule in (f"deny any from {host} to any", f"deny any from any to {host}")]


# The first packet that's tried for each hider is one for port 443.
def senders_behind_https(count):
    return ["allow tcp from any to any port 443"] + senders(count)


CASES = {
    "senders": (senders, "allow tcp from any to 10.0.0.{} port 22"),
    "IPv6 receivers, in order": (ipv6_receivers, "allow udp from fd00::{} to any"),
    "ports": (ports, "allow tcp from 10.0.0.{} to any"),
    "hosts blocked both ways": (both_ways, "allow tcp from any to any port {}"),
    "senders behind HTTPS": (senders_behind_https, "allow any from any to 10.0.0.{}"),
}

slow = []
for name, case in CASES.items():
    short, long = (time_to_name_hiders(*case, size) for size in (SHORT, LONG))
    print(f"{name}: {short:.1f} s for the short list, and {long:.1f} s for the long one")
    if long > 3 * short:
        slow.append(name)
assert not slow, slow
