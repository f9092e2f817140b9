// These tests run the real main on a simulated machine.
import server/scenarios { CommandResult, run_command, start_command }
import ./faulty_inet { FaultyInet }
import ./inet { Inet }

const tidy = "deny udp from any to any\n"

const tidy_report = """
  Reachable rules (1)
    line 1: deny udp from any to any
      reached by udp from 192.0.2.1 port 49152 to 198.51.100.1 port 443

  1 rule: 0 unreachable, 0 undecided, 1 reachable

  """

const halves = """
  allow tcp from 10.0.0.0/9 to any
  allow tcp from 10.128.0.0/9 to any
  deny tcp from 10.0.0.0/8 to any
  """

fn with_tool(scene: fn()) {
  scenarios.run(main, autostart: false, files: [("tidy", tidy), ("halves", halves)], scene)
}

fn failure(message: Str) -> CommandResult {
  CommandResult { exit_code: 2, stderr: "deadrules: {message}\n" }
}

test "it reads a file or standard input, and exits with 0 if every rule is reachable"
    with scenarios {
  with_tool(() => {
    expect run_command("tidy") == CommandResult { stdout: tidy_report }
    expect run_command("", input: tidy) == CommandResult { stdout: tidy_report }
    expect run_command("-", input: tidy) == CommandResult { stdout: tidy_report }
    expect run_command("").stdout == "0 rules: 0 unreachable, 0 undecided, 0 reachable\n"
  })
}

test "a rule for port 8443 gets its report" with scenarios {
  with_tool(() => {
    report = """
      Reachable rules (1)
        line 1: allow tcp from any to any port 8443
          reached by tcp from 192.0.2.1 port 49152 to 198.51.100.1 port 8443

      1 rule: 0 unreachable, 0 undecided, 1 reachable

      """
    expect run_command("", input: "allow tcp from any to any port 8443\n")
      == CommandResult { stdout: report }
  })
}

test "it exits with 1 if a rule is unreachable" with scenarios {
  with_tool(() => {
    result = run_command("halves")
    expect result.exit_code == 1
    expect result.stdout.starts_with("Blocking rules hidden by permissive ones (1)\n  line 3:")
  })
}

test "--max-boxes sets when a rule is left undecided" with scenarios {
  with_tool(() => {
    result = run_command("halves --max-boxes 0")
    expect result.exit_code == 1 and result.stdout.contains("the boxes grew too numerous")
    expect result.stdout.ends_with("0 unreachable, 1 undecided, 2 reachable\n")
    expect run_command("halves --max-boxes -1").exit_code == 2
  })
}

test "--help says that the items under groups don't affect the exit code" with scenarios {
  with_tool(() => {
    expect run_command("--help").stdout.contains("items that are listed under groups don't count")
  })
}

test "a comment may be in another encoding" with scenarios {
  with_tool(() => {
    input = concat(["deny udp from any to any # caf", [0xe9], "\n"])
    expect run_command("", input: input) == CommandResult { stdout: tidy_report }
  })
}

test "it exits with 2 and prints no report if the rules can't be read" with scenarios {
  with_tool(() => {
    expect run_command("x") == failure("\"x\": no such file or folder")
    expect run_command("", input: "{tidy}drop all\n")
      == failure("line 2: expected allow or deny, but found \"drop\"")
  })
}

test "a comment that ends with a lone CR doesn't swallow the rules after it" with scenarios {
  with_tool(() => {
    input = "# office\rallow tcp from any to any\rdeny tcp from any to any port 22\r"
    expect run_command("", input: input)
      == failure("line 1: has a line break that isn't LF or CR LF")
  })
}

test "a byte order mark in the middle of a file can be seen in the message" with scenarios {
  with_tool(() => {
    input = "allow tcp from any to any port 22\n\u{feff}deny any from any to any\n"
    expect run_command("", input: input)
      == failure(`line 2: expected allow or deny, but found "\xef\xbb\xbfdeny"`)
  })
}

test "a no-break space after an address can be seen in the reason" with scenarios {
  with_tool(() => {
    result = run_command("", input: "allow tcp from 10.0.0.1\u{a0} to any port 22\n")
    expect result.exit_code == 1
    expect result.stdout == """
      Undecided rules (1)
        line 1: allow tcp from 10.0.0.1\u{a0} to any port 22
          "10.0.0.1\\xc2\\xa0" isn't an IPv4 or IPv6 address

      1 rule: 0 unreachable, 1 undecided, 0 reachable

      """
  })
}

test "it exits with 2 if the report is lost" with scenarios {
  with_tool(() => {
    process = start_command("tidy")
    process.close_output()
    expect process.wait_for_exit(1m) == 2
  })
}

test "it exits with 1 if a rule's address fails its second parse"
    with scenarios, Inet = FaultyInet { victim: "2001:db8::", fault: :writes_another_address } {
  with_tool(() => {
    input = "allow udp from any to 2001:db8::/32\ndeny udp from any to 10.0.0.1\n"
    result = run_command("", input: input)
    expect result.exit_code == 1 and result.stdout.contains("written back and parsed again")
    expect result.stdout.ends_with("0 unreachable, 2 undecided, 0 reachable\n")
  })
}

test "it exits with 2 and prints no report if an example fails its second parse"
    with scenarios, Inet = FaultyInet { victim: "198.51.100.1", fault: :writes_another_address } {
  with_tool(() => {
    expect run_command("tidy")
      == failure("the C library didn't read back an address that it had written")
  })
}

test "what an exception takes from a rule is left for the later ones" with scenarios {
  with_tool(() => {
    input = """
      group addresses admins 10.1.8.10,10.1.8.11   # the help desk
      group addresses old 10.0.0.256
      deny tcp from 10.1.8.8/30 except @admins,10.1.8.8 to 10.2.0.20,2001:db8:2::20 port 21-23 except 21,23
      allow tcp from 10.1.8.10 to 10.2.0.20 port 22
      deny gre,esp except esp from any except 0.0.0.0/0 to 2001:db8:2::20
      """
    report = """
      Reachable rules (3)
        line 3: deny tcp from 10.1.8.8/30 except @admins,10.1.8.8 to 10.2.0.20,2001:db8:2::20 port 21-23 except 21,23
          reached by tcp from 10.1.8.9 port 49152 to 10.2.0.20 port 22
        line 4: allow tcp from 10.1.8.10 to 10.2.0.20 port 22
          reached by tcp from 10.1.8.10 port 49152 to 10.2.0.20 port 22
        line 5: deny gre,esp except esp from any except 0.0.0.0/0 to 2001:db8:2::20
          reached by gre from 2001:db8::1 to 2001:db8:2::20

      3 rules: 0 unreachable, 0 undecided, 3 reachable

      """
    expect run_command("", input: input) == CommandResult { stdout: report }
  })
}

test "a rule that matches no packet says whether an exception is why" with scenarios {
  with_tool(() => {
    input = """
      deny any from 10.0.0.0/24 except 10.0.0.0/25,10.0.0.128/25 to any
      allow tcp from 10.0.0.1,10.0.0.2 to 2001:db8::1 port 80,443
      allow udp from any except ::/0 to 2001:db8::1
      allow tcp from 10.0.0.1 to 2001:db8::1 port 22 except 0-1023
      """
    report = """
      Other unreachable rules (4)
        line 1: deny any from 10.0.0.0/24 except 10.0.0.0/25,10.0.0.128/25 to any
          matches no packet, since an exception leaves nothing
        line 2: allow tcp from 10.0.0.1,10.0.0.2 to 2001:db8::1 port 80,443
          matches no packet, since one address is IPv4 and the other is IPv6
        line 3: allow udp from any except ::/0 to 2001:db8::1
          matches no packet, since one address is IPv4 and the other is IPv6
        line 4: allow tcp from 10.0.0.1 to 2001:db8::1 port 22 except 0-1023
          matches no packet, since an exception leaves nothing

      4 rules: 4 unreachable, 0 undecided, 0 reachable

      """
    expect run_command("", input: input) == CommandResult { exit_code: 1, stdout: report }
  })
}

test "a deny whose item is let through has a section of its own" with scenarios {
  with_tool(() => {
    input = """
      group ports remote 22,23
      group ports risky 23,@remote
      allow tcp from any to any port 23
      deny tcp from any to any port @risky
      allow tcp from 10.1.8.10 to 10.2.0.20 port 22
      """
    report = """
      Blocking rules with items hidden by permissive ones (1)
        line 4: deny tcp from any to any port @risky
          reached by tcp from 192.0.2.1 port 49152 to 198.51.100.1 port 22
          destination port 23 is unreachable
            hidden by line 3: allow tcp from any to any port 23
              which lets through tcp from 192.0.2.1 port 49152 to 198.51.100.1 port 23

      Permissive rules hidden by blocking ones (1)
        line 5: allow tcp from 10.1.8.10 to 10.2.0.20 port 22
          hidden by line 4: deny tcp from any to any port @risky
            which blocks tcp from 10.1.8.10 port 49152 to 10.2.0.20 port 22

      Groups with unreachable items (2)
        line 1: group ports remote
          unreachable: 23
        line 2: group ports risky
          unreachable: 23

      Reachable rules (1)
        line 3: allow tcp from any to any port 23
          reached by tcp from 192.0.2.1 port 49152 to 198.51.100.1 port 23

      3 rules: 1 unreachable, 0 undecided, 2 reachable

      """
    expect run_command("", input: input) == CommandResult { exit_code: 1, stdout: report }
  })
}

test "an item is named with all its hiders" with scenarios {
  with_tool(() => {
    input = """
      group protocols both tcp,udp
      allow udp from 10.1.0.5 to 10.2.0.53 port 53
      allow tcp from 10.1.0.5 to 10.2.0.53 port 53
      deny @both from 10.1.0.5 to 10.2.0.53 port 53
      deny tcp from 10.1.0.6 to 10.2.0.53 port 53
      allow @both from 10.1.0.5,10.1.0.6,2001:db8::6 to 10.2.0.53 port 53
      """
    report = """
      Blocking rules hidden by permissive ones (1)
        line 4: deny @both from 10.1.0.5 to 10.2.0.53 port 53
          hidden by line 2: allow udp from 10.1.0.5 to 10.2.0.53 port 53
            which lets through udp from 10.1.0.5 port 49152 to 10.2.0.53 port 53
          hidden by line 3: allow tcp from 10.1.0.5 to 10.2.0.53 port 53
            which lets through tcp from 10.1.0.5 port 49152 to 10.2.0.53 port 53

      Groups with unreachable items (1)
        line 1: group protocols both
          unreachable: tcp

      Reachable rules (4)
        line 2: allow udp from 10.1.0.5 to 10.2.0.53 port 53
          reached by udp from 10.1.0.5 port 49152 to 10.2.0.53 port 53
        line 3: allow tcp from 10.1.0.5 to 10.2.0.53 port 53
          reached by tcp from 10.1.0.5 port 49152 to 10.2.0.53 port 53
        line 5: deny tcp from 10.1.0.6 to 10.2.0.53 port 53
          reached by tcp from 10.1.0.6 port 49152 to 10.2.0.53 port 53
        line 6: allow @both from 10.1.0.5,10.1.0.6,2001:db8::6 to 10.2.0.53 port 53
          reached by udp from 10.1.0.6 port 49152 to 10.2.0.53 port 53
          protocol tcp is unreachable
            hidden by line 3: allow tcp from 10.1.0.5 to 10.2.0.53 port 53
              which lets through tcp from 10.1.0.5 port 49152 to 10.2.0.53 port 53
            hidden by line 5: deny tcp from 10.1.0.6 to 10.2.0.53 port 53
              which blocks tcp from 10.1.0.6 port 49152 to 10.2.0.53 port 53
          source 10.1.0.5 is unreachable
            hidden by line 2: allow udp from 10.1.0.5 to 10.2.0.53 port 53
              which lets through udp from 10.1.0.5 port 49152 to 10.2.0.53 port 53
            hidden by line 3: allow tcp from 10.1.0.5 to 10.2.0.53 port 53
              which lets through tcp from 10.1.0.5 port 49152 to 10.2.0.53 port 53

      5 rules: 1 unreachable, 0 undecided, 4 reachable

      """
    expect run_command("", input: input) == CommandResult { exit_code: 1, stdout: report }
  })
}

test "a group's unreadable address casts doubt on later rules and items" with scenarios {
  with_tool(() => {
    input = """
      group addresses doors 10.3.0.5,10.3.0.256
      allow udp from @doors,10.3.0.256 to 10.2.0.40 port 514
      deny tcp from any except @doors to 10.2.0.40 port 22
      deny udp from 10.3.0.5 to 10.2.0.40 port 514,515
      allow tcp from 10.3.0.5 to 10.2.0.40 port 22
      allow tcp from 10.3.0.6 to 10.2.0.40 port 22
      """
    report = """
      Undecided rules (3)
        line 2: allow udp from @doors,10.3.0.256 to 10.2.0.40 port 514
          "10.3.0.256" isn't an IPv4 or IPv6 address
        line 3: deny tcp from any except @doors to 10.2.0.40 port 22
          "10.3.0.256" isn't an IPv4 or IPv6 address
        line 6: allow tcp from 10.3.0.6 to 10.2.0.40 port 22
          may be hidden by an unreadable rule, such as line 3: deny tcp from any except @doors to 10.2.0.40 port 22

      Reachable rules (2)
        line 4: deny udp from 10.3.0.5 to 10.2.0.40 port 514,515
          reached by udp from 10.3.0.5 port 49152 to 10.2.0.40 port 515
          destination port 514 is undecided
            may be hidden by an unreadable rule, such as line 2: allow udp from @doors,10.3.0.256 to 10.2.0.40 port 514
        line 5: allow tcp from 10.3.0.5 to 10.2.0.40 port 22
          reached by tcp from 10.3.0.5 port 49152 to 10.2.0.40 port 22

      5 rules: 0 unreachable, 3 undecided, 2 reachable

      """
    expect run_command("", input: input) == CommandResult { exit_code: 1, stdout: report }
  })
}

test "it exits with 1 if an item is named, though every rule is reachable" with scenarios {
  with_tool(() => {
    result = run_command("", input: "{tidy}deny tcp,udp from any to any")
    expect result.exit_code == 1
    expect result.stdout.ends_with("0 unreachable, 0 undecided, 2 reachable\n")
  })
}

test "a group's hidden items are listed once each" with scenarios {
  with_tool(() => {
    input = """
      group ports remote 23,22,513,23
      allow tcp from any to any port 23,513
      deny tcp from any to any port @remote
      """
    report = """
      Blocking rules with items hidden by permissive ones (1)
        line 3: deny tcp from any to any port @remote
          reached by tcp from 192.0.2.1 port 49152 to 198.51.100.1 port 22
          destination port 23 is unreachable
            hidden by line 2: allow tcp from any to any port 23,513
              which lets through tcp from 192.0.2.1 port 49152 to 198.51.100.1 port 23
          destination port 513 is unreachable
            hidden by line 2: allow tcp from any to any port 23,513
              which lets through tcp from 192.0.2.1 port 49152 to 198.51.100.1 port 513

      Groups with unreachable items (1)
        line 1: group ports remote
          unreachable: 23,513

      Reachable rules (1)
        line 2: allow tcp from any to any port 23,513
          reached by tcp from 192.0.2.1 port 49152 to 198.51.100.1 port 23

      2 rules: 0 unreachable, 0 undecided, 2 reachable

      """
    expect run_command("", input: input) == CommandResult { exit_code: 1, stdout: report }
  })
}

test "a group's item isn't listed if another rule needs it" with scenarios {
  with_tool(() => {
    input = """
      group ports remote 22,23
      allow tcp from any to any port 23
      deny tcp from any to any port @remote
      deny udp from any to any port @remote
      """
    report = """
      Blocking rules with items hidden by permissive ones (1)
        line 3: deny tcp from any to any port @remote
          reached by tcp from 192.0.2.1 port 49152 to 198.51.100.1 port 22
          destination port 23 is unreachable
            hidden by line 2: allow tcp from any to any port 23
              which lets through tcp from 192.0.2.1 port 49152 to 198.51.100.1 port 23

      Reachable rules (2)
        line 2: allow tcp from any to any port 23
          reached by tcp from 192.0.2.1 port 49152 to 198.51.100.1 port 23
        line 4: deny udp from any to any port @remote
          reached by udp from 192.0.2.1 port 49152 to 198.51.100.1 port 23

      3 rules: 0 unreachable, 0 undecided, 3 reachable

      """
    expect run_command("", input: input) == CommandResult { exit_code: 1, stdout: report }
  })
}

test "an unused group's readable items are listed, and the exit code is still 0" with scenarios {
  with_tool(() => {
    input = """
      group protocols tunnels gre,esp
      group addresses old printer,10.0.0.9
      group ports ssh 22
      allow tcp from any to any port @ssh
      """
    report = """
      Groups with unreachable items (2)
        line 1: group protocols tunnels
          unreachable: gre,esp
        line 2: group addresses old
          unreachable: 10.0.0.9

      Reachable rules (1)
        line 4: allow tcp from any to any port @ssh
          reached by tcp from 192.0.2.1 port 49152 to 198.51.100.1 port 22

      1 rule: 0 unreachable, 0 undecided, 1 reachable

      """
    expect run_command("", input: input) == CommandResult { stdout: report }
  })
}

test "an item is listed under the group on whose line it's written" with scenarios {
  with_tool(() => {
    input = """
      group ports clear 21,23
      group ports remote @clear,22,513
      deny tcp from any to any port 23,513
      deny tcp from any to any port 21,@remote
      """
    report = """
      Groups with unreachable items (2)
        line 1: group ports clear
          unreachable: 23
        line 2: group ports remote
          unreachable: 513

      Reachable rules (2)
        line 3: deny tcp from any to any port 23,513
          reached by tcp from 192.0.2.1 port 49152 to 198.51.100.1 port 23
        line 4: deny tcp from any to any port 21,@remote
          reached by tcp from 192.0.2.1 port 49152 to 198.51.100.1 port 22
          destination port 23 is unreachable
            hidden by line 3: deny tcp from any to any port 23,513
              which blocks tcp from 192.0.2.1 port 49152 to 198.51.100.1 port 23
          destination port 513 is unreachable
            hidden by line 3: deny tcp from any to any port 23,513
              which blocks tcp from 192.0.2.1 port 49152 to 198.51.100.1 port 513

      2 rules: 0 unreachable, 0 undecided, 2 reachable

      """
    expect run_command("", input: input) == CommandResult { exit_code: 1, stdout: report }
  })
}

test "a group's item that matches no packet is listed" with scenarios {
  with_tool(() => {
    input = """
      group addresses staff 10.1.0.5,2001:DB8::5
      allow tcp from @staff to 10.2.0.20 port 5432
      """
    report = """
      Groups with unreachable items (1)
        line 1: group addresses staff
          unreachable: 2001:DB8::5

      Reachable rules (1)
        line 2: allow tcp from @staff to 10.2.0.20 port 5432
          reached by tcp from 10.1.0.5 port 49152 to 10.2.0.20 port 5432

      1 rule: 0 unreachable, 0 undecided, 1 reachable

      """
    expect run_command("", input: input) == CommandResult { stdout: report }
  })
}

test "the groups come after the undecided rules, with an unreachable rule's items" with scenarios {
  with_tool(() => {
    input = """
      group ports print 631,9100
      deny tcp from any to any port 631,9100
      allow tcp from any to any port @print
      allow udp from printer to any port 53
      """
    report = """
      Permissive rules hidden by blocking ones (1)
        line 3: allow tcp from any to any port @print
          hidden by line 2: deny tcp from any to any port 631,9100
            which blocks tcp from 192.0.2.1 port 49152 to 198.51.100.1 port 631

      Undecided rules (1)
        line 4: allow udp from printer to any port 53
          "printer" isn't an IPv4 or IPv6 address

      Groups with unreachable items (1)
        line 1: group ports print
          unreachable: 631,9100

      Reachable rules (1)
        line 2: deny tcp from any to any port 631,9100
          reached by tcp from 192.0.2.1 port 49152 to 198.51.100.1 port 631

      3 rules: 1 unreachable, 1 undecided, 1 reachable

      """
    expect run_command("", input: input) == CommandResult { exit_code: 1, stdout: report }
  })
}

test "a group isn't listed if a rule has its name without the @" with scenarios {
  with_tool(() => {
    input = """
      group addresses admins 10.1.8.10,10.1.8.11
      group addresses old 10.0.0.9
      allow tcp from admins to any port 22
      """
    report = """
      Undecided rules (1)
        line 3: allow tcp from admins to any port 22
          "admins" isn't an IPv4 or IPv6 address

      Groups with unreachable items (1)
        line 2: group addresses old
          unreachable: 10.0.0.9

      1 rule: 0 unreachable, 1 undecided, 0 reachable

      """
    expect run_command("", input: input) == CommandResult { exit_code: 1, stdout: report }
  })
}

test "a bare name spares the inner groups too, even from an exception above them" with scenarios {
  with_tool(() => {
    input = """
      deny tcp from any except staff to any port 22
      group addresses root 10.1.8.9
      group addresses admins @root,10.1.8.10
      group addresses staff @admins,10.1.9.1
      """
    report = """
      Undecided rules (1)
        line 1: deny tcp from any except staff to any port 22
          "staff" isn't an IPv4 or IPv6 address

      1 rule: 0 unreachable, 1 undecided, 0 reachable

      """
    expect run_command("", input: input) == CommandResult { exit_code: 1, stdout: report }
  })
}

test "a group's line can lack the @ too, and a name in another case doesn't count" with scenarios {
  with_tool(() => {
    input = """
      group addresses admins 10.1.8.10
      group addresses guests 10.1.7.1
      group addresses it admins,Guests,10.1.9.1
      allow tcp from any to any port 22
      """
    report = """
      Groups with unreachable items (2)
        line 2: group addresses guests
          unreachable: 10.1.7.1
        line 3: group addresses it
          unreachable: 10.1.9.1

      Reachable rules (1)
        line 4: allow tcp from any to any port 22
          reached by tcp from 192.0.2.1 port 49152 to 198.51.100.1 port 22

      1 rule: 0 unreachable, 0 undecided, 1 reachable

      """
    expect run_command("", input: input) == CommandResult { stdout: report }
  })
}

test "a bare word only spares a group of addresses, if it's unreadable, and no outer group"
    with scenarios {
  with_tool(() => {
    input = """
      group ports web 80,443
      group addresses any 10.0.0.9
      group addresses db 10.2.0.20
      group addresses servers @db,10.2.0.30
      allow tcp from any to web,db
      """
    report = """
      Undecided rules (1)
        line 5: allow tcp from any to web,db
          "web" isn't an IPv4 or IPv6 address
          "db" isn't an IPv4 or IPv6 address

      Groups with unreachable items (3)
        line 1: group ports web
          unreachable: 80,443
        line 2: group addresses any
          unreachable: 10.0.0.9
        line 4: group addresses servers
          unreachable: 10.2.0.30

      1 rule: 0 unreachable, 1 undecided, 0 reachable

      """
    expect run_command("", input: input) == CommandResult { exit_code: 1, stdout: report }
  })
}

test "a hider's list of ten is quoted in full, and one of eleven is cut" with scenarios {
  with_tool(() => {
    input = """
      allow tcp from any to any port 1,2,3,4,5,6,7,8,9,10
      allow udp from any to any port 1,2,3,4,5,6,7,8,9,10,11
      deny tcp,udp from any to any port 1
      """
    report = """
      Blocking rules hidden by permissive ones (1)
        line 3: deny tcp,udp from any to any port 1
          hidden by line 1: allow tcp from any to any port 1,2,3,4,5,6,7,8,9,10
            which lets through tcp from 192.0.2.1 port 49152 to 198.51.100.1 port 1
          hidden by line 2: allow udp from any to any port 1,2,3,4,5,6,7,8,9,10,...
            which lets through udp from 192.0.2.1 port 49152 to 198.51.100.1 port 1

      Reachable rules (2)
        line 1: allow tcp from any to any port 1,2,3,4,5,6,7,8,9,10
          reached by tcp from 192.0.2.1 port 49152 to 198.51.100.1 port 2
        line 2: allow udp from any to any port 1,2,3,4,5,6,7,8,9,10,11
          reached by udp from 192.0.2.1 port 49152 to 198.51.100.1 port 2

      3 rules: 1 unreachable, 0 undecided, 2 reachable

      """
    expect run_command("", input: input) == CommandResult { exit_code: 1, stdout: report }
  })
}

test "a quoted exception's items are counted as they're written" with scenarios {
  with_tool(() => {
    input = """
      group ports low 1,2,3
      allow tcp from any to any port 1-13 except @low,4,4,5,6,7,8,9,10,11,12
      deny tcp from any to any port 12,13
      """
    report = """
      Blocking rules with items hidden by permissive ones (1)
        line 3: deny tcp from any to any port 12,13
          reached by tcp from 192.0.2.1 port 49152 to 198.51.100.1 port 12
          destination port 13 is unreachable
            hidden by line 2: allow tcp from any to any port 1-13 except @low,4,4,5,6,7,8,9,10,11,...
              which lets through tcp from 192.0.2.1 port 49152 to 198.51.100.1 port 13

      Reachable rules (1)
        line 2: allow tcp from any to any port 1-13 except @low,4,4,5,6,7,8,9,10,11,12
          reached by tcp from 192.0.2.1 port 49152 to 198.51.100.1 port 13

      2 rules: 0 unreachable, 0 undecided, 2 reachable

      """
    expect run_command("", input: input) == CommandResult { exit_code: 1, stdout: report }
  })
}

test "each long list of an unreadable rule is cut where it's quoted" with scenarios {
  with_tool(() => {
    input = """
      allow tcp from printer port 1,2,3,4,5,6,7,8,9,10,11 to any port 1,2,3,4,5,6,7,8,9,10,11,12
      deny tcp from any port 11 to any port 12
      """
    report = """
      Undecided rules (2)
        line 1: allow tcp from printer port 1,2,3,4,5,6,7,8,9,10,11 to any port 1,2,3,4,5,6,7,8,9,10,11,12
          "printer" isn't an IPv4 or IPv6 address
        line 2: deny tcp from any port 11 to any port 12
          may be hidden by an unreadable rule, such as line 1: allow tcp from printer port 1,2,3,4,5,6,7,8,9,10,... to any port 1,2,3,4,5,6,7,8,9,10,...

      2 rules: 0 unreachable, 2 undecided, 0 reachable

      """
    expect run_command("", input: input) == CommandResult { exit_code: 1, stdout: report }
  })
}
