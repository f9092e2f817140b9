#!/usr/bin/env python3
"""Checks that every port, protocol and prefix length gets its report, as an example and as a hider's.

The proofs say when the program may fail. This is for what they leave out: the C code, a deliberate
panic and a hang.
"""
import ipaddress
import random

from harness import run_on

rng = random.Random(1)


def check(matches):
    """Puts a dead copy behind each rule. The rules all have to be reachable."""
    rules = [f"{action} {match}" for action in ("allow", "deny") for match in matches]
    run = run_on(rules, timeout=60)
    summary = f"{len(rules)} rules: {len(matches)} unreachable, 0 undecided, {len(matches)} reachable\n"
    assert run.exit_code == 1 and run.report.endswith(summary), matches[0]


for first in range(0, 65536, 256):
    check([f"tcp from any port {port} to any port {port}" for port in range(first, first + 256)])

for network, bits in ((ipaddress.IPv4Network, 32), (ipaddress.IPv6Network, 128)):
    check([f"{protocol} from {network((0, 0))} to any" for protocol in range(256)])
    prefixes = [network((rng.getrandbits(bits), length), strict=False) for length in range(bits, -1, -1)]
    check([f"any from {prefix} to {prefix}" for prefix in prefixes])
