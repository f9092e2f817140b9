// Whole reports that turn on what the section on groups lists.
import server/scenarios { CommandResult }
import ./main { run_on }

with scenarios

test "a group's hidden items are listed once each" {
  input = """
    group ports remote 23,22,513,23
    allow tcp from any to any port 23,513
    deny tcp from any to any port @remote
    """
  report = """
    Blocking rules with items hidden by permissive ones (1)
      line 3: deny tcp from any to any port @remote
        reached by tcp from 192.0.2.1 port 49152 to 198.51.100.1 port 22
        destination port 23 is unreachable
          hidden by line 2: allow tcp from any to any port 23,513
            which lets through tcp from 192.0.2.1 port 49152 to 198.51.100.1 port 23
        destination port 513 is unreachable
          hidden by line 2: allow tcp from any to any port 23,513
            which lets through tcp from 192.0.2.1 port 49152 to 198.51.100.1 port 513

    Groups with unreachable items (1)
      line 1: group ports remote
        unreachable: 23,513

    Reachable rules (1)
      line 2: allow tcp from any to any port 23,513
        reached by tcp from 192.0.2.1 port 49152 to 198.51.100.1 port 23

    2 rules: 0 unreachable, 0 undecided, 2 reachable

    """
  expect run_on(input) == CommandResult { exit_code: 1, stdout: report }
}

test "a group's item isn't listed if another rule needs it" {
  input = """
    group ports remote 22,23
    allow tcp from any to any port 23
    deny tcp from any to any port @remote
    deny udp from any to any port @remote
    """
  report = """
    Blocking rules with items hidden by permissive ones (1)
      line 3: deny tcp from any to any port @remote
        reached by tcp from 192.0.2.1 port 49152 to 198.51.100.1 port 22
        destination port 23 is unreachable
          hidden by line 2: allow tcp from any to any port 23
            which lets through tcp from 192.0.2.1 port 49152 to 198.51.100.1 port 23

    Reachable rules (2)
      line 2: allow tcp from any to any port 23
        reached by tcp from 192.0.2.1 port 49152 to 198.51.100.1 port 23
      line 4: deny udp from any to any port @remote
        reached by udp from 192.0.2.1 port 49152 to 198.51.100.1 port 23

    3 rules: 0 unreachable, 0 undecided, 3 reachable

    """
  expect run_on(input) == CommandResult { exit_code: 1, stdout: report }
}

test "a group's item that matches no packet is listed" {
  input = """
    group addresses staff 10.1.0.5,2001:DB8::5
    allow tcp from @staff to 10.2.0.20 port 5432
    """
  report = """
    Groups with unreachable items (1)
      line 1: group addresses staff
        unreachable: 2001:DB8::5

    Reachable rules (1)
      line 2: allow tcp from @staff to 10.2.0.20 port 5432
        reached by tcp from 10.1.0.5 port 49152 to 10.2.0.20 port 5432

    1 rule: 0 unreachable, 0 undecided, 1 reachable

    """
  expect run_on(input) == CommandResult { stdout: report }
}

test "an item that's hidden in one direction isn't listed if the other needs it" {
  input = """
    deny any from 192.0.2.0/24 to any
    group addresses bad 11.0.0.1,192.0.2.9,11.0.0.3
    deny any from @bad to any
    deny any from 172.16.0.1 to @bad
    """
  report = """
    Reachable rules (3)
      line 1: deny any from 192.0.2.0/24 to any
        reached by tcp from 192.0.2.1 port 49152 to 198.51.100.1 port 443
      line 3: deny any from @bad to any
        reached by tcp from 11.0.0.1 port 49152 to 198.51.100.1 port 443
        source 192.0.2.9 is unreachable
          hidden by line 1: deny any from 192.0.2.0/24 to any
            which blocks tcp from 192.0.2.9 port 49152 to 198.51.100.1 port 443
      line 4: deny any from 172.16.0.1 to @bad
        reached by tcp from 172.16.0.1 port 49152 to 11.0.0.1 port 443

    3 rules: 0 unreachable, 0 undecided, 3 reachable

    """
  expect run_on(input) == CommandResult { exit_code: 1, stdout: report }
}

test "an unused group's readable items are listed, and the exit code is still 0" {
  input = """
    group protocols tunnels gre,esp
    group addresses old printer,10.0.0.9
    group ports ssh 22
    allow tcp from any to any port @ssh
    """
  report = """
    Groups with unreachable items (2)
      line 1: group protocols tunnels
        unreachable: gre,esp
      line 2: group addresses old
        unreachable: 10.0.0.9

    Reachable rules (1)
      line 4: allow tcp from any to any port @ssh
        reached by tcp from 192.0.2.1 port 49152 to 198.51.100.1 port 22

    1 rule: 0 unreachable, 0 undecided, 1 reachable

    """
  expect run_on(input) == CommandResult { stdout: report }
}

test "an item is listed under the group on whose line it's written" {
  input = """
    group ports clear 21,23
    group ports remote @clear,22,513
    deny tcp from any to any port 23,513
    deny tcp from any to any port 21,@remote
    """
  report = """
    Groups with unreachable items (2)
      line 1: group ports clear
        unreachable: 23
      line 2: group ports remote
        unreachable: 513

    Reachable rules (2)
      line 3: deny tcp from any to any port 23,513
        reached by tcp from 192.0.2.1 port 49152 to 198.51.100.1 port 23
      line 4: deny tcp from any to any port 21,@remote
        reached by tcp from 192.0.2.1 port 49152 to 198.51.100.1 port 22
        destination port 23 is unreachable
          hidden by line 3: deny tcp from any to any port 23,513
            which blocks tcp from 192.0.2.1 port 49152 to 198.51.100.1 port 23
        destination port 513 is unreachable
          hidden by line 3: deny tcp from any to any port 23,513
            which blocks tcp from 192.0.2.1 port 49152 to 198.51.100.1 port 513

    2 rules: 0 unreachable, 0 undecided, 2 reachable

    """
  expect run_on(input) == CommandResult { exit_code: 1, stdout: report }
}

test "the groups come after the undecided rules, with an unreachable rule's items" {
  input = """
    group ports print 631,9100
    deny tcp from any to any port 631,9100
    allow tcp from any to any port @print
    allow udp from printer to any port 53
    """
  report = """
    Permissive rules hidden by blocking ones (1)
      line 3: allow tcp from any to any port @print
        hidden by line 2: deny tcp from any to any port 631,9100
          which blocks tcp from 192.0.2.1 port 49152 to 198.51.100.1 port 631

    Undecided rules (1)
      line 4: allow udp from printer to any port 53
        "printer" isn't an IPv4 or IPv6 address

    Groups with unreachable items (1)
      line 1: group ports print
        unreachable: 631,9100

    Reachable rules (1)
      line 2: deny tcp from any to any port 631,9100
        reached by tcp from 192.0.2.1 port 49152 to 198.51.100.1 port 631

    3 rules: 1 unreachable, 1 undecided, 1 reachable

    """
  expect run_on(input) == CommandResult { exit_code: 1, stdout: report }
}

test "an undecided rule's item is listed if a readable rule covers it" {
  input = """
    group addresses doors 10.3.0.5,10.3.0.6,10.3.0.256
    deny udp from 10.3.0.5 to any
    allow udp from @doors to 10.2.0.40 port 514
    """
  report = """
    Undecided rules (1)
      line 3: allow udp from @doors to 10.2.0.40 port 514
        "10.3.0.256" isn't an IPv4 or IPv6 address

    Groups with unreachable items (1)
      line 1: group addresses doors
        unreachable: 10.3.0.5

    Reachable rules (1)
      line 2: deny udp from 10.3.0.5 to any
        reached by udp from 10.3.0.5 port 49152 to 198.51.100.1 port 443

    2 rules: 0 unreachable, 1 undecided, 1 reachable

    """
  expect run_on(input) == CommandResult { exit_code: 1, stdout: report }
}

test "an exception's item is listed if it's blocked sooner, or lies outside the rule" {
  input = """
    group addresses admins 10.1.8.10,10.1.8.11,172.16.0.1
    deny any from 10.1.8.11 to any
    deny tcp from 10.1.0.0/16 except @admins to any port 22
    """
  report = """
    Groups with unreachable items (1)
      line 1: group addresses admins
        unreachable: 10.1.8.11,172.16.0.1

    Reachable rules (2)
      line 2: deny any from 10.1.8.11 to any
        reached by tcp from 10.1.8.11 port 49152 to 198.51.100.1 port 443
      line 3: deny tcp from 10.1.0.0/16 except @admins to any port 22
        reached by tcp from 10.1.0.1 port 49152 to 198.51.100.1 port 22

    2 rules: 0 unreachable, 0 undecided, 2 reachable

    """
  expect run_on(input) == CommandResult { stdout: report }
}

test "an exception's item is kept if it's only blocked for some of the rules that name it" {
  input = """
    group addresses bad 11.0.0.1,11.0.0.3
    deny tcp from 11.0.0.1,11.0.0.3 to any
    deny udp from 11.0.0.1 to any
    deny udp from 11.0.0.3 to 10.2.0.1
    allow tcp,udp from any except @bad to 10.2.0.1
    allow tcp,udp from any except @bad to 10.2.0.2
    """
  report = """
    Groups with unreachable items (1)
      line 1: group addresses bad
        unreachable: 11.0.0.1

    Reachable rules (5)
      line 2: deny tcp from 11.0.0.1,11.0.0.3 to any
        reached by tcp from 11.0.0.1 port 49152 to 198.51.100.1 port 443
      line 3: deny udp from 11.0.0.1 to any
        reached by udp from 11.0.0.1 port 49152 to 198.51.100.1 port 443
      line 4: deny udp from 11.0.0.3 to 10.2.0.1
        reached by udp from 11.0.0.3 port 49152 to 10.2.0.1 port 443
      line 5: allow tcp,udp from any except @bad to 10.2.0.1
        reached by tcp from 192.0.2.1 port 49152 to 10.2.0.1 port 443
      line 6: allow tcp,udp from any except @bad to 10.2.0.2
        reached by tcp from 192.0.2.1 port 49152 to 10.2.0.2 port 443

    5 rules: 0 unreachable, 0 undecided, 5 reachable

    """
  expect run_on(input) == CommandResult { stdout: report }
}
