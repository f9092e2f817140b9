#!/usr/bin/env python3
"""Checks that the section on groups stays cheap when it takes several rules to block each host.

Each firewall is timed again behind a rule that needs the whole group, which leaves that section
nothing to search.
"""
import ipaddress
import os
import random
import resource
import subprocess

# Each set of rules blocks all the tcp and udp that a host could send to the servers.
BLOCKS = [
    ["tcp from {} to any", "udp from {} to any"],
    ["any from {} to 10.2.0.0/17", "any from {} to 10.2.128.0/17"],
    ["tcp,udp from {} to any port 0-1023", "tcp,udp from {} to any port 1024-65535"],
    ["tcp from {} port 0-1023 to any", "tcp from {} port 1024-65535 to any", "udp from {} to 10.0.0.0/8"],
]

# An exception's items are searched for, and so are those of an undecided rule.
USES = ["allow tcp,udp from any except @bad to {}", "allow tcp,udp from @bad,printer to {}"]


def run_on(lines):
    """Returns the report, and the processor time that it took."""
    before = resource.getrusage(resource.RUSAGE_CHILDREN).ru_utime
    run = subprocess.run([os.environ["PROGRAM"]], input="\n".join(lines), capture_output=True, text=True)
    assert run.returncode < 2, run.stderr
    return run.stdout, resource.getrusage(resource.RUSAGE_CHILDREN).ru_utime - before


def mirrored(rule):
    lead, ends = rule.split(" from ")
    return "{0} from {2} to {1}".format(lead, *ends.split(" to "))


for seed in range(16):
    rng = random.Random(seed)
    hosts = [str(ipaddress.ip_address(number)) for number in rng.sample(range(11 << 24, 100 << 24), 1000)]

    # Hosts that lack one of their rules are needed, and the others aren't.
    needed = rng.sample(hosts, rng.choice([0, 1, 20]))
    rules = [f"deny {block.format(host)}" for host in hosts for block in BLOCKS[seed % 4][host in needed :]]
    rules += [f"allow tcp from any to any port {port}" for port in rng.sample(range(1024), rng.choice([0, 30]))]
    rng.shuffle(rules)
    use = rng.choice(USES)
    rules += [use.format(f"10.2.0.{at},10.2.128.{at}") for at in range(250)]
    if rng.random() < 0.5:
        rules = [mirrored(rule) for rule in rules]

    group = f"group addresses bad {','.join(hosts)}"
    report, searched = run_on([group] + rules)
    _, unsearched = run_on([group, "allow gre from @bad to any"] + rules)
    print(f"seed {seed}: {searched:.1f} s with the search, and {unsearched:.1f} s without")
    assert f"\n    unreachable: {','.join(host for host in hosts if host not in needed)}\n" in report
    assert searched < 3 * unsearched + 0.5
