"""What the scripts share: running the built program, timing it, and drawing hosts."""
import collections
import ipaddress
import os
import resource
import subprocess

# IPv4 addresses, as numbers.
ALL_IPV4 = range(2**32)
OFFICE = range(10 << 24, 11 << 24)
PUBLIC = range(11 << 24, 100 << 24)  # none of which is a bogon

# `seconds` is processor time, since the scripts run side by side.
Run = collections.namedtuple("Run", "report exit_code seconds")


def run_on(lines, timeout=None):
    """Runs the program on a firewall, which has to get its report."""
    before = resource.getrusage(resource.RUSAGE_CHILDREN).ru_utime
    run = subprocess.run([os.environ["PROGRAM"]], input="\n".join(lines), capture_output=True, text=True, timeout=timeout)
    seconds = resource.getrusage(resource.RUSAGE_CHILDREN).ru_utime - before
    assert run.returncode in (0, 1), (lines[0][:100], run.returncode, run.stderr)
    return Run(run.stdout, run.returncode, seconds)


def draw_hosts(rng, count, among=PUBLIC, with_ipv6=False):
    """Returns different hosts, in no order. With IPv6, about half of them are moved into 2002::/96."""
    return [
        str(ipaddress.ip_address(number + (0x2002 << 112 if with_ipv6 and rng.random() < 0.5 else 0)))
        for number in rng.sample(among, count)
    ]
