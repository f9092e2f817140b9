// Tests of the command itself: its input, options, errors and exit codes. They run the real main on
// a simulated machine.
import server/scenarios { CommandResult, run_command, start_command }
import ./faulty_inet { FaultyInet }
import ./inet { Inet }

with scenarios

const tidy = "deny udp from any to any\n"

const tidy_report = """
  Reachable rules (1)
    line 1: deny udp from any to any
      reached by udp from 192.0.2.1 port 49152 to 198.51.100.1 port 443

  1 rule: 0 unreachable, 0 undecided, 1 reachable

  """

const halves = """
  allow tcp from 10.0.0.0/9 to any
  allow tcp from 10.128.0.0/9 to any
  deny tcp from 10.0.0.0/8 to any
  """

fn with_tool(scene: fn()) {
  scenarios.run(
    main,
    autostart: false,
    files: [("tidy", tidy), ("halves", halves), ("new.rules", "# nothing yet\r\n\r\n")],
    scene,
  )
}

// Runs the command with this as its standard input.
pub fn run_on(input: [u8], arguments: Str = "") -> CommandResult {
  var result = CommandResult {}
  with_tool(() => { result = run_command(arguments, input: input) })
  result
}

fn failure(message: Str) -> CommandResult {
  CommandResult { exit_code: 2, stderr: "deadrules: {message}\n" }
}

test "it reads a file or standard input, and exits with 0 if every rule is reachable" {
  with_tool(() => {
    expect run_command("tidy") == CommandResult { stdout: tidy_report }
    expect run_command("", input: tidy) == CommandResult { stdout: tidy_report }
    expect run_command("-", input: tidy) == CommandResult { stdout: tidy_report }
    expect run_command("").stdout == "0 rules: 0 unreachable, 0 undecided, 0 reachable\n"
  })
}

test "a file with no rules gets just the summary, and exits with 0" {
  with_tool(() => {
    expect run_command("new.rules")
      == CommandResult { stdout: "0 rules: 0 unreachable, 0 undecided, 0 reachable\n" }
  })
}

test "a comment may be in another encoding" {
  input = concat(["deny udp from any to any # caf", [0xe9], "\n"])
  expect run_on(input) == CommandResult { stdout: tidy_report }
}

test "a rule for port 8443 gets its report" {
  report = """
    Reachable rules (1)
      line 1: allow tcp from any to any port 8443
        reached by tcp from 192.0.2.1 port 49152 to 198.51.100.1 port 8443

    1 rule: 0 unreachable, 0 undecided, 1 reachable

    """
  expect run_on("allow tcp from any to any port 8443\n") == CommandResult { stdout: report }
}

test "--max-boxes sets when a rule is left undecided" {
  with_tool(() => {
    result = run_command("halves --max-boxes 0")
    expect result.exit_code == 1 and result.stdout.contains("the boxes grew too numerous")
    expect result.stdout.ends_with("0 unreachable, 1 undecided, 2 reachable\n")
    expect run_command("halves --max-boxes -1").exit_code == 2
  })
}

test "--max-boxes can leave an item undecided too" {
  input = """
    allow tcp from 10.0.0.0/9 to any
    allow tcp from 10.128.0.0/9 to any
    deny tcp from 10.0.0.0/8 to any port 22
    deny tcp from 10.0.0.0/8,192.0.2.1 to any port 23
    """
  report = """
    Undecided rules (1)
      line 3: deny tcp from 10.0.0.0/8 to any port 22
        the boxes grew too numerous; a higher --max-boxes may decide it

    Reachable rules (3)
      line 1: allow tcp from 10.0.0.0/9 to any
        reached by tcp from 10.0.0.1 port 49152 to 198.51.100.1 port 443
      line 2: allow tcp from 10.128.0.0/9 to any
        reached by tcp from 10.128.0.1 port 49152 to 198.51.100.1 port 443
      line 4: deny tcp from 10.0.0.0/8,192.0.2.1 to any port 23
        reached by tcp from 192.0.2.1 port 49152 to 198.51.100.1 port 23
        source 10.0.0.0/8 is undecided
          the boxes grew too numerous; a higher --max-boxes may decide it

    4 rules: 0 unreachable, 1 undecided, 3 reachable

    """
  expect run_on(input, "--max-boxes 0") == CommandResult { exit_code: 1, stdout: report }
}

test "--help says that the items under groups don't affect the exit code" {
  with_tool(() => {
    expect run_command("--help").stdout.contains("items that are listed under groups don't count")
  })
}

test "it exits with 1 if a rule is unreachable" {
  with_tool(() => {
    result = run_command("halves")
    expect result.exit_code == 1
    expect result.stdout.starts_with("Blocking rules hidden by permissive ones (1)\n  line 3:")
  })
}

test "it exits with 1 if an item is named, though every rule is reachable" {
  result = run_on("{tidy}deny tcp,udp from any to any")
  expect result.exit_code == 1
  expect result.stdout.ends_with("0 unreachable, 0 undecided, 2 reachable\n")
}

test "it exits with 1 if a rule's address fails its second parse"
    with Inet = FaultyInet { victim: "2001:db8::", fault: :writes_another_address } {
  with_tool(() => {
    input = "allow udp from any to 2001:db8::/32\ndeny udp from any to 10.0.0.1\n"
    result = run_command("", input: input)
    expect result.exit_code == 1 and result.stdout.contains("written back and parsed again")
    expect result.stdout.ends_with("0 unreachable, 2 undecided, 0 reachable\n")
  })
}

test "a no-break space after an address can be seen in the reason" {
  result = run_on("allow tcp from 10.0.0.1\u{a0} to any port 22\n")
  expect result.exit_code == 1
  expect result.stdout == """
    Undecided rules (1)
      line 1: allow tcp from 10.0.0.1\u{a0} to any port 22
        "10.0.0.1\\xc2\\xa0" isn't an IPv4 or IPv6 address

    1 rule: 0 unreachable, 1 undecided, 0 reachable

    """
}

test "it exits with 2 and prints no report if the rules can't be read" {
  with_tool(() => {
    expect run_command("x") == failure("\"x\": no such file or folder")
    expect run_command("", input: "{tidy}drop all\n")
      == failure("line 2: expected allow or deny, but found \"drop\"")
  })
}

test "a comment that ends with a lone CR doesn't swallow the rules after it" {
  input = "# office\rallow tcp from any to any\rdeny tcp from any to any port 22\r"
  expect run_on(input) == failure("line 1: has a line break that isn't LF or CR LF")
}

test "a byte order mark in the middle of a file can be seen in the message" {
  input = "allow tcp from any to any port 22\n\u{feff}deny any from any to any\n"
  expect run_on(input) == failure(`line 2: expected allow or deny, but found "\xef\xbb\xbfdeny"`)
}

test "it exits with 2 and prints no report if an example fails its second parse"
    with Inet = FaultyInet { victim: "198.51.100.1", fault: :writes_another_address } {
  with_tool(() => {
    expect run_command("tidy")
      == failure("the C library didn't read back an address that it had written")
  })
}

test "it exits with 2 if the report is lost" {
  with_tool(() => {
    process = start_command("tidy")
    process.close_output()
    expect process.wait_for_exit(1m) == 2
  })
}
