// Whole reports on rules that have lists and exceptions.
import server/scenarios { CommandResult }
import ./main { run_on }

with scenarios

test "what an exception takes from a rule is left for the later ones" {
  input = """
    group addresses admins 10.1.8.10,10.1.8.11   # the help desk
    group addresses old 10.0.0.256
    deny tcp from 10.1.8.8/30 except @admins,10.1.8.8 to 10.2.0.20,2001:db8:2::20 port 21-23 except 21,23
    allow tcp from 10.1.8.10 to 10.2.0.20 port 22
    deny gre,esp except esp from any except 0.0.0.0/0 to 2001:db8:2::20
    """
  report = """
    Reachable rules (3)
      line 3: deny tcp from 10.1.8.8/30 except @admins,10.1.8.8 to 10.2.0.20,2001:db8:2::20 port 21-23 except 21,23
        reached by tcp from 10.1.8.9 port 49152 to 10.2.0.20 port 22
      line 4: allow tcp from 10.1.8.10 to 10.2.0.20 port 22
        reached by tcp from 10.1.8.10 port 49152 to 10.2.0.20 port 22
      line 5: deny gre,esp except esp from any except 0.0.0.0/0 to 2001:db8:2::20
        reached by gre from 2001:db8::1 to 2001:db8:2::20

    3 rules: 0 unreachable, 0 undecided, 3 reachable

    """
  expect run_on(input) == CommandResult { stdout: report }
}

test "a rule that matches no packet says whether an exception is why" {
  input = """
    deny any from 10.0.0.0/24 except 10.0.0.0/25,10.0.0.128/25 to any
    allow tcp from 10.0.0.1,10.0.0.2 to 2001:db8::1 port 80,443
    allow udp from any except ::/0 to 2001:db8::1
    allow tcp from 10.0.0.1 to 2001:db8::1 port 22 except 0-1023
    """
  report = """
    Other unreachable rules (4)
      line 1: deny any from 10.0.0.0/24 except 10.0.0.0/25,10.0.0.128/25 to any
        matches no packet, since an exception leaves nothing
      line 2: allow tcp from 10.0.0.1,10.0.0.2 to 2001:db8::1 port 80,443
        matches no packet, since one address is IPv4 and the other is IPv6
      line 3: allow udp from any except ::/0 to 2001:db8::1
        matches no packet, since one address is IPv4 and the other is IPv6
      line 4: allow tcp from 10.0.0.1 to 2001:db8::1 port 22 except 0-1023
        matches no packet, since an exception leaves nothing

    4 rules: 4 unreachable, 0 undecided, 0 reachable

    """
  expect run_on(input) == CommandResult { exit_code: 1, stdout: report }
}

test "a deny whose item is let through has a section of its own" {
  input = """
    group ports remote 22,23
    group ports risky 23,@remote
    allow tcp from any to any port 23
    deny tcp from any to any port @risky
    allow tcp from 10.1.8.10 to 10.2.0.20 port 22
    """
  report = """
    Blocking rules with items hidden by permissive ones (1)
      line 4: deny tcp from any to any port @risky
        reached by tcp from 192.0.2.1 port 49152 to 198.51.100.1 port 22
        destination port 23 is unreachable
          hidden by line 3: allow tcp from any to any port 23
            which lets through tcp from 192.0.2.1 port 49152 to 198.51.100.1 port 23

    Permissive rules hidden by blocking ones (1)
      line 5: allow tcp from 10.1.8.10 to 10.2.0.20 port 22
        hidden by line 4: deny tcp from any to any port @risky
          which blocks tcp from 10.1.8.10 port 49152 to 10.2.0.20 port 22

    Groups with unreachable items (2)
      line 1: group ports remote
        unreachable: 23
      line 2: group ports risky
        unreachable: 23

    Reachable rules (1)
      line 3: allow tcp from any to any port 23
        reached by tcp from 192.0.2.1 port 49152 to 198.51.100.1 port 23

    3 rules: 1 unreachable, 0 undecided, 2 reachable

    """
  expect run_on(input) == CommandResult { exit_code: 1, stdout: report }
}

test "an item is named with all its hiders" {
  input = """
    group protocols both tcp,udp
    allow udp from 10.1.0.5 to 10.2.0.53 port 53
    allow tcp from 10.1.0.5 to 10.2.0.53 port 53
    deny @both from 10.1.0.5 to 10.2.0.53 port 53
    deny tcp from 10.1.0.6 to 10.2.0.53 port 53
    allow @both from 10.1.0.5,10.1.0.6,2001:db8::6 to 10.2.0.53 port 53
    """
  report = """
    Blocking rules hidden by permissive ones (1)
      line 4: deny @both from 10.1.0.5 to 10.2.0.53 port 53
        hidden by line 2: allow udp from 10.1.0.5 to 10.2.0.53 port 53
          which lets through udp from 10.1.0.5 port 49152 to 10.2.0.53 port 53
        hidden by line 3: allow tcp from 10.1.0.5 to 10.2.0.53 port 53
          which lets through tcp from 10.1.0.5 port 49152 to 10.2.0.53 port 53

    Groups with unreachable items (1)
      line 1: group protocols both
        unreachable: tcp

    Reachable rules (4)
      line 2: allow udp from 10.1.0.5 to 10.2.0.53 port 53
        reached by udp from 10.1.0.5 port 49152 to 10.2.0.53 port 53
      line 3: allow tcp from 10.1.0.5 to 10.2.0.53 port 53
        reached by tcp from 10.1.0.5 port 49152 to 10.2.0.53 port 53
      line 5: deny tcp from 10.1.0.6 to 10.2.0.53 port 53
        reached by tcp from 10.1.0.6 port 49152 to 10.2.0.53 port 53
      line 6: allow @both from 10.1.0.5,10.1.0.6,2001:db8::6 to 10.2.0.53 port 53
        reached by udp from 10.1.0.6 port 49152 to 10.2.0.53 port 53
        protocol tcp is unreachable
          hidden by line 3: allow tcp from 10.1.0.5 to 10.2.0.53 port 53
            which lets through tcp from 10.1.0.5 port 49152 to 10.2.0.53 port 53
          hidden by line 5: deny tcp from 10.1.0.6 to 10.2.0.53 port 53
            which blocks tcp from 10.1.0.6 port 49152 to 10.2.0.53 port 53
        source 10.1.0.5 is unreachable
          hidden by line 2: allow udp from 10.1.0.5 to 10.2.0.53 port 53
            which lets through udp from 10.1.0.5 port 49152 to 10.2.0.53 port 53
          hidden by line 3: allow tcp from 10.1.0.5 to 10.2.0.53 port 53
            which lets through tcp from 10.1.0.5 port 49152 to 10.2.0.53 port 53

    5 rules: 1 unreachable, 0 undecided, 4 reachable

    """
  expect run_on(input) == CommandResult { exit_code: 1, stdout: report }
}

test "a group's unreadable address casts doubt on later rules and items" {
  input = """
    group addresses doors 10.3.0.5,10.3.0.256
    allow udp from @doors,10.3.0.256 to 10.2.0.40 port 514
    deny tcp from any except @doors to 10.2.0.40 port 22
    deny udp from 10.3.0.5 to 10.2.0.40 port 514,515
    allow tcp from 10.3.0.5 to 10.2.0.40 port 22
    allow tcp from 10.3.0.6 to 10.2.0.40 port 22
    """
  report = """
    Undecided rules (3)
      line 2: allow udp from @doors,10.3.0.256 to 10.2.0.40 port 514
        "10.3.0.256" isn't an IPv4 or IPv6 address
      line 3: deny tcp from any except @doors to 10.2.0.40 port 22
        "10.3.0.256" isn't an IPv4 or IPv6 address
      line 6: allow tcp from 10.3.0.6 to 10.2.0.40 port 22
        may be hidden by an unreadable rule, such as line 3: deny tcp from any except @doors to 10.2.0.40 port 22

    Reachable rules (2)
      line 4: deny udp from 10.3.0.5 to 10.2.0.40 port 514,515
        reached by udp from 10.3.0.5 port 49152 to 10.2.0.40 port 515
        destination port 514 is undecided
          may be hidden by an unreadable rule, such as line 2: allow udp from @doors,10.3.0.256 to 10.2.0.40 port 514
      line 5: allow tcp from 10.3.0.5 to 10.2.0.40 port 22
        reached by tcp from 10.3.0.5 port 49152 to 10.2.0.40 port 22

    5 rules: 0 unreachable, 3 undecided, 2 reachable

    """
  expect run_on(input) == CommandResult { exit_code: 1, stdout: report }
}
