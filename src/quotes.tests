// Whole reports that quote a rule with long lists.
import server/scenarios { CommandResult }
import ./main { run_on }

with scenarios

test "a hider's list of ten is quoted in full, and one of eleven is cut" {
  input = """
    allow tcp from any to any port 1,2,3,4,5,6,7,8,9,10
    allow udp from any to any port 1,2,3,4,5,6,7,8,9,10,11
    deny tcp,udp from any to any port 1
    """
  report = """
    Blocking rules hidden by permissive ones (1)
      line 3: deny tcp,udp from any to any port 1
        hidden by line 1: allow tcp from any to any port 1,2,3,4,5,6,7,8,9,10
          which lets through tcp from 192.0.2.1 port 49152 to 198.51.100.1 port 1
        hidden by line 2: allow udp from any to any port 1,2,3,4,5,6,7,8,9,10,...
          which lets through udp from 192.0.2.1 port 49152 to 198.51.100.1 port 1

    Reachable rules (2)
      line 1: allow tcp from any to any port 1,2,3,4,5,6,7,8,9,10
        reached by tcp from 192.0.2.1 port 49152 to 198.51.100.1 port 2
      line 2: allow udp from any to any port 1,2,3,4,5,6,7,8,9,10,11
        reached by udp from 192.0.2.1 port 49152 to 198.51.100.1 port 2

    3 rules: 1 unreachable, 0 undecided, 2 reachable

    """
  expect run_on(input) == CommandResult { exit_code: 1, stdout: report }
}

test "a quoted exception's items are counted as they're written" {
  input = """
    group ports low 1,2,3
    allow tcp from any to any port 1-13 except @low,4,4,5,6,7,8,9,10,11,12
    deny tcp from any to any port 12,13
    """
  report = """
    Blocking rules with items hidden by permissive ones (1)
      line 3: deny tcp from any to any port 12,13
        reached by tcp from 192.0.2.1 port 49152 to 198.51.100.1 port 12
        destination port 13 is unreachable
          hidden by line 2: allow tcp from any to any port 1-13 except @low,4,4,5,6,7,8,9,10,11,...
            which lets through tcp from 192.0.2.1 port 49152 to 198.51.100.1 port 13

    Reachable rules (1)
      line 2: allow tcp from any to any port 1-13 except @low,4,4,5,6,7,8,9,10,11,12
        reached by tcp from 192.0.2.1 port 49152 to 198.51.100.1 port 13

    2 rules: 0 unreachable, 0 undecided, 2 reachable

    """
  expect run_on(input) == CommandResult { exit_code: 1, stdout: report }
}

test "each long list of an unreadable rule is cut where it's quoted" {
  input = """
    allow tcp from printer port 1,2,3,4,5,6,7,8,9,10,11 to any port 1,2,3,4,5,6,7,8,9,10,11,12
    deny tcp from any port 11 to any port 12
    """
  report = """
    Undecided rules (2)
      line 1: allow tcp from printer port 1,2,3,4,5,6,7,8,9,10,11 to any port 1,2,3,4,5,6,7,8,9,10,11,12
        "printer" isn't an IPv4 or IPv6 address
      line 2: deny tcp from any port 11 to any port 12
        may be hidden by an unreadable rule, such as line 1: allow tcp from printer port 1,2,3,4,5,6,7,8,9,10,... to any port 1,2,3,4,5,6,7,8,9,10,...

    2 rules: 0 unreachable, 2 undecided, 0 reachable

    """
  expect run_on(input) == CommandResult { exit_code: 1, stdout: report }
}
