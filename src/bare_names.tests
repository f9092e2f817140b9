// Whole reports on files in which a group's name is written without its @.
import server/scenarios { CommandResult }
import ./main { run_on }

with scenarios

test "a group isn't listed if a rule has its name without the @" {
  input = """
    group addresses admins 10.1.8.10,10.1.8.11
    group addresses old 10.0.0.9
    allow tcp from admins to any port 22
    """
  report = """
    Undecided rules (1)
      line 3: allow tcp from admins to any port 22
        "admins" isn't an IPv4 or IPv6 address

    Groups with unreachable items (1)
      line 2: group addresses old
        unreachable: 10.0.0.9

    1 rule: 0 unreachable, 1 undecided, 0 reachable

    """
  expect run_on(input) == CommandResult { exit_code: 1, stdout: report }
}

test "a bare name spares the inner groups too, even from an exception above them" {
  input = """
    deny tcp from any except staff to any port 22
    group addresses root 10.1.8.9
    group addresses admins @root,10.1.8.10
    group addresses staff @admins,10.1.9.1
    """
  report = """
    Undecided rules (1)
      line 1: deny tcp from any except staff to any port 22
        "staff" isn't an IPv4 or IPv6 address

    1 rule: 0 unreachable, 1 undecided, 0 reachable

    """
  expect run_on(input) == CommandResult { exit_code: 1, stdout: report }
}

test "a group's line can lack the @ too, and a name in another case doesn't count" {
  input = """
    group addresses admins 10.1.8.10
    group addresses guests 10.1.7.1
    group addresses it admins,Guests,10.1.9.1
    allow tcp from any to any port 22
    """
  report = """
    Groups with unreachable items (2)
      line 2: group addresses guests
        unreachable: 10.1.7.1
      line 3: group addresses it
        unreachable: 10.1.9.1

    Reachable rules (1)
      line 4: allow tcp from any to any port 22
        reached by tcp from 192.0.2.1 port 49152 to 198.51.100.1 port 22

    1 rule: 0 unreachable, 0 undecided, 1 reachable

    """
  expect run_on(input) == CommandResult { stdout: report }
}

test "a bare word only spares a group of addresses, if it's unreadable, and no outer group" {
  input = """
    group ports web 80,443
    group addresses any 10.0.0.9
    group addresses db 10.2.0.20
    group addresses servers @db,10.2.0.30
    allow tcp from any to web,db
    """
  report = """
    Undecided rules (1)
      line 5: allow tcp from any to web,db
        "web" isn't an IPv4 or IPv6 address
        "db" isn't an IPv4 or IPv6 address

    Groups with unreachable items (3)
      line 1: group ports web
        unreachable: 80,443
      line 2: group addresses any
        unreachable: 10.0.0.9
      line 4: group addresses servers
        unreachable: 10.2.0.30

    1 rule: 0 unreachable, 1 undecided, 0 reachable

    """
  expect run_on(input) == CommandResult { exit_code: 1, stdout: report }
}
