// Whole reports on addresses that are easy to get wrong.
import server/scenarios { CommandResult }
import ./main { run_on }

with scenarios

test "each wrong prefix gets its reason, and casts doubt on a later packet's fate" {
  input = """
    allow tcp from 10.0.0.1/8 to 10.2.0.0/33 port 22
    deny any from any to any
    deny tcp from 10.0.0.0/24 to any port 22
    """
  report = """
    Other unreachable rules (1)
      line 3: deny tcp from 10.0.0.0/24 to any port 22
        hidden by line 2: deny any from any to any
          which, unless unreadable line 1 takes it first, blocks tcp from 10.0.0.1 port 49152 to 198.51.100.1 port 22

    Undecided rules (1)
      line 1: allow tcp from 10.0.0.1/8 to 10.2.0.0/33 port 22
        "10.0.0.1/8" has bits set beyond its prefix, so it may mean a host or a network
        "10.2.0.0/33" needs a prefix length from 0 to 32 for IPv4, or to 128 for IPv6

    Reachable rules (1)
      line 2: deny any from any to any
        reached by tcp from 192.0.2.1 port 49152 to 198.51.100.1 port 443

    3 rules: 1 unreachable, 1 undecided, 1 reachable

    """
  expect run_on(input) == CommandResult { exit_code: 1, stdout: report }
}

test "an IPv4-mapped address isn't hidden by a rule for IPv4" {
  input = """
    allow tcp from 10.0.0.0/8 to any port 22
    deny tcp from ::ffff:10.0.0.1 to any port 22
    """
  report = """
    Reachable rules (2)
      line 1: allow tcp from 10.0.0.0/8 to any port 22
        reached by tcp from 10.0.0.1 port 49152 to 198.51.100.1 port 22
      line 2: deny tcp from ::ffff:10.0.0.1 to any port 22
        reached by tcp from ::ffff:10.0.0.1 port 49152 to 2001:db8::2 port 22

    2 rules: 0 unreachable, 0 undecided, 2 reachable

    """
  expect run_on(input) == CommandResult { stdout: report }
}
