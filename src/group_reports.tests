// Whole reports that turn on what the section on groups lists.
import server/scenarios { CommandResult }
import ./main { run_on }

with scenarios

test "a group's hidden items are listed once each" {
  input = """
    group ports remote 23,22,513,23
    allow tcp from any to any port 23,513
    deny tcp from any to any port @remote
    """
  report = """
    Blocking rules with items hidden by permissive ones (1)
      line 3: deny tcp from any to any port @remote
        reached by tcp from 192.0.2.1 port 49152 to 198.51.100.1 port 22
        destination port 23 is unreachable
          hidden by line 2: allow tcp from any to any port 23,513
            which lets through tcp from 192.0.2.1 port 49152 to 198.51.100.1 port 23
        destination port 513 is unreachable
          hidden by line 2: allow tcp from any to any port 23,513
            which lets through tcp from 192.0.2.1 port 49152 to 198.51.100.1 port 513

    Groups with unreachable items (1)
      line 1: group ports remote
        unreachable: 23,513

    Reachable rules (1)
      line 2: allow tcp from any to any port 23,513
        reached by tcp from 192.0.2.1 port 49152 to 198.51.100.1 port 23

    2 rules: 0 unreachable, 0 undecided, 2 reachable

    """
  expect run_on(input) == CommandResult { exit_code: 1, stdout: report }
}

test "a group's item isn't listed if another rule needs it" {
  input = """
    group ports remote 22,23
    allow tcp from any to any port 23
    deny tcp from any to any port @remote
    deny udp from any to any port @remote
    """
  report = """
    Blocking rules with items hidden by permissive ones (1)
      line 3: deny tcp from any to any port @remote
        reached by tcp from 192.0.2.1 port 49152 to 198.51.100.1 port 22
        destination port 23 is unreachable
          hidden by line 2: allow tcp from any to any port 23
            which lets through tcp from 192.0.2.1 port 49152 to 198.51.100.1 port 23

    Reachable rules (2)
      line 2: allow tcp from any to any port 23
        reached by tcp from 192.0.2.1 port 49152 to 198.51.100.1 port 23
      line 4: deny udp from any to any port @remote
        reached by udp from 192.0.2.1 port 49152 to 198.51.100.1 port 23

    3 rules: 0 unreachable, 0 undecided, 3 reachable

    """
  expect run_on(input) == CommandResult { exit_code: 1, stdout: report }
}

test "a group's item that matches no packet is listed" {
  input = """
    group addresses staff 10.1.0.5,2001:DB8::5
    allow tcp from @staff to 10.2.0.20 port 5432
    """
  report = """
    Groups with unreachable items (1)
      line 1: group addresses staff
        unreachable: 2001:DB8::5

    Reachable rules (1)
      line 2: allow tcp from @staff to 10.2.0.20 port 5432
        reached by tcp from 10.1.0.5 port 49152 to 10.2.0.20 port 5432

    1 rule: 0 unreachable, 0 undecided, 1 reachable

    """
  expect run_on(input) == CommandResult { stdout: report }
}

test "an unused group's readable items are listed, and the exit code is still 0" {
  input = """
    group protocols tunnels gre,esp
    group addresses old printer,10.0.0.9
    group ports ssh 22
    allow tcp from any to any port @ssh
    """
  report = """
    Groups with unreachable items (2)
      line 1: group protocols tunnels
        unreachable: gre,esp
      line 2: group addresses old
        unreachable: 10.0.0.9

    Reachable rules (1)
      line 4: allow tcp from any to any port @ssh
        reached by tcp from 192.0.2.1 port 49152 to 198.51.100.1 port 22

    1 rule: 0 unreachable, 0 undecided, 1 reachable

    """
  expect run_on(input) == CommandResult { stdout: report }
}

test "an item is listed under the group on whose line it's written" {
  input = """
    group ports clear 21,23
    group ports remote @clear,22,513
    deny tcp from any to any port 23,513
    deny tcp from any to any port 21,@remote
    """
  report = """
    Groups with unreachable items (2)
      line 1: group ports clear
        unreachable: 23
      line 2: group ports remote
        unreachable: 513

    Reachable rules (2)
      line 3: deny tcp from any to any port 23,513
        reached by tcp from 192.0.2.1 port 49152 to 198.51.100.1 port 23
      line 4: deny tcp from any to any port 21,@remote
        reached by tcp from 192.0.2.1 port 49152 to 198.51.100.1 port 22
        destination port 23 is unreachable
          hidden by line 3: deny tcp from any to any port 23,513
            which blocks tcp from 192.0.2.1 port 49152 to 198.51.100.1 port 23
        destination port 513 is unreachable
          hidden by line 3: deny tcp from any to any port 23,513
            which blocks tcp from 192.0.2.1 port 49152 to 198.51.100.1 port 513

    2 rules: 0 unreachable, 0 undecided, 2 reachable

    """
  expect run_on(input) == CommandResult { exit_code: 1, stdout: report }
}

test "the groups come after the undecided rules, with an unreachable rule's items" {
  input = """
    group ports print 631,9100
    deny tcp from any to any port 631,9100
    allow tcp from any to any port @print
    allow udp from printer to any port 53
    """
  report = """
    Permissive rules hidden by blocking ones (1)
      line 3: allow tcp from any to any port @print
        hidden by line 2: deny tcp from any to any port 631,9100
          which blocks tcp from 192.0.2.1 port 49152 to 198.51.100.1 port 631

    Undecided rules (1)
      line 4: allow udp from printer to any port 53
        "printer" isn't an IPv4 or IPv6 address

    Groups with unreachable items (1)
      line 1: group ports print
        unreachable: 631,9100

    Reachable rules (1)
      line 2: deny tcp from any to any port 631,9100
        reached by tcp from 192.0.2.1 port 49152 to 198.51.100.1 port 631

    3 rules: 1 unreachable, 1 undecided, 1 reachable

    """
  expect run_on(input) == CommandResult { exit_code: 1, stdout: report }
}
