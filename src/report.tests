import ./faulty_inet { Fault, FaultyInet }
import ./inet { Inet }
import ./stages

fn report_on(lines: [Str], max_boxes: Size = 1000) -> Text {
  results = stages.run(lines, max_boxes)
  write(results.rules, results.judged, results.found, results.groups)
}

test "the sections come in order of danger, and not in the order of the file" {
  expect report_on([
    "allow tcp from any to 10.0.0.0/9",
    "deny tcp from any to 10.128.0.0/9",
    "deny udp from printer to 10.0.0.1",
    "deny udp from any to 10.0.0.1",
    "allow tcp from any to 10.0.0.1",
    "deny any from ::1 to 10.0.0.1",
    "allow tcp from any to 10.200.0.1",
    "deny tcp from any to 10.0.0.0/8 port 22",
  ]) == """
    Blocking rules hidden by permissive ones (1)
      line 8: deny tcp from any to 10.0.0.0/8 port 22
        hidden by line 1: allow tcp from any to 10.0.0.0/9
          which lets through tcp from 192.0.2.1 port 49152 to 10.0.0.1 port 22
        hidden by line 2: deny tcp from any to 10.128.0.0/9
          which blocks tcp from 192.0.2.1 port 49152 to 10.128.0.1 port 22

    Permissive rules hidden by blocking ones (1)
      line 7: allow tcp from any to 10.200.0.1
        hidden by line 2: deny tcp from any to 10.128.0.0/9
          which blocks tcp from 192.0.2.1 port 49152 to 10.200.0.1 port 443

    Other unreachable rules (2)
      line 5: allow tcp from any to 10.0.0.1
        hidden by line 1: allow tcp from any to 10.0.0.0/9
          which lets through tcp from 192.0.2.1 port 49152 to 10.0.0.1 port 443
      line 6: deny any from ::1 to 10.0.0.1
        matches no packet, since one address is IPv4 and the other is IPv6

    Undecided rules (2)
      line 3: deny udp from printer to 10.0.0.1
        "printer" isn't an IPv4 or IPv6 address
      line 4: deny udp from any to 10.0.0.1
        may be hidden by an unreadable rule, such as line 3: deny udp from printer to 10.0.0.1

    Reachable rules (2)
      line 1: allow tcp from any to 10.0.0.0/9
        reached by tcp from 192.0.2.1 port 49152 to 10.0.0.1 port 443
      line 2: deny tcp from any to 10.128.0.0/9
        reached by tcp from 192.0.2.1 port 49152 to 10.128.0.1 port 443

    8 rules: 4 unreachable, 2 undecided, 2 reachable

    """
}

test "a permissive rule that overlaps a blocking one, but takes nothing from it, is no alarm" {
  report = report_on([
    "deny tcp from any to any port 23",
    "allow tcp from any to any",
    "deny tcp from any to 10.0.0.1 port 23",
  ])
  expect report.starts_with("Other unreachable rules (1)\n  line 3:")
}

test "a hider isn't said to block a packet that an unreadable rule may let through" {
  report = report_on([
    "allow tcp from 10.0.0.1/8 to any port 22",
    "deny any from any to any",
    "deny tcp from 10.0.0.0/24 to any port 22",
    "deny tcp from 10.0.0.0/24 to any port 23",
  ])
  expect report.starts_with("""
    Other unreachable rules (2)
      line 3: deny tcp from 10.0.0.0/24 to any port 22
        hidden by line 2: deny any from any to any
          which, unless unreadable line 1 takes it first, blocks tcp from 10.0.0.1 port 49152 to 198.51.100.1 port 22
      line 4: deny tcp from 10.0.0.0/24 to any port 23
        hidden by line 2: deny any from any to any
          which blocks tcp from 10.0.0.1 port 49152 to 198.51.100.1 port 23

    """)
}

test "rules with the same words are each reported, in the order of the file" {
  report = report_on(List.filled(3, "deny any from ::1 to 10.0.0.1"))
  expect report.starts_with("Other unreachable rules (3)\n")
  expect report.lines().filter_map(line => line.strip_prefix("  line ")?.cut(':').0)
    == ["1", "2", "3"]
}

test "a rule can't send control characters to the terminal" {
  expect not report_on(["deny any from \u{1b}[2J to any", "deny any from any to any"]).has(0x1b)
}

test "an example that the second parse doesn't confirm isn't printed" {
  Inet.write.answer_next("10.9.9.9")
  expect report_on(["deny any from any to any"]) fails UnconfirmedExample {}
}

test "an address that fails its second parse leaves its rule undecided, and those behind it" {
  rules = [
    "allow tcp from 10.1.0.0/16 to any port 22",
    "deny tcp from 10.1.2.3 to any port 22",
    "deny tcp from 172.16.0.1 to any port 22",
    "deny tcp from 10.1.2.3 to any port 22-23",
    "allow tcp from 10.1.2.3 to any port 22",
  ]
  expect report_on(rules).ends_with("2 unreachable, 0 undecided, 3 reachable\n")

  // Line 1 is no longer believed to hide line 2, nor to leave line 3 alone.
  with Inet = FaultyInet { victim: "10.1.0.0", fault: each(Fault.all) } {
    expect report_on(rules) == """
      Permissive rules hidden by blocking ones (1)
        line 5: allow tcp from 10.1.2.3 to any port 22
          hidden by line 2: deny tcp from 10.1.2.3 to any port 22
            which, unless unreadable line 1 takes it first, blocks tcp from 10.1.2.3 port 49152 to 198.51.100.1 port 22

      Undecided rules (3)
        line 1: allow tcp from 10.1.0.0/16 to any port 22
          "10.1.0.0/16" wasn't the same address when it was written back and parsed again
        line 2: deny tcp from 10.1.2.3 to any port 22
          may be hidden by an unreadable rule, such as line 1: {rules[0]}
        line 3: deny tcp from 172.16.0.1 to any port 22
          may be hidden by an unreadable rule, such as line 1: {rules[0]}

      Reachable rules (1)
        line 4: deny tcp from 10.1.2.3 to any port 22-23
          reached by tcp from 10.1.2.3 port 49152 to 198.51.100.1 port 23

      5 rules: 1 unreachable, 3 undecided, 1 reachable

      """
  }
}

// A thousand blocked senders, and then an allow that exposes a database.
fn report_on_blocklist() -> Text {
  senders = List.filled_by(1000, host => "deny any from 172.16.{host / 256}.{host % 256} to any")
  report_on([
    senders.join("\n"),
    "allow tcp from any to 10.2.0.0/24",
    "deny tcp from any to 10.2.0.20 port 5432",
  ])
}

test "the summary's total has no comma, like its other numbers" {
  expect report_on_blocklist().lines().last()
    == "1002 rules: 1 unreachable, 0 undecided, 1001 reachable"
}

test "the allow behind a long blocklist is near the top of the report" {
  expect report_on_blocklist().lines()[4..8] == [
    "    hidden by 998 more deny rules: lines 2-999",
    "    hidden by line 1000: deny any from 172.16.3.231 to any",
    "      which blocks tcp from 172.16.3.231 port 49152 to 10.2.0.20 port 5432",
    "    hidden by line 1001: allow tcp from any to 10.2.0.0/24",
  ]
}

test "a shortened run leaves out the lines that aren't hiders, and they don't end it" {
  var lines = List.filled_by(13, at => "deny any from 203.0.113.{at + 1} to any")
  lines[6] = "# added in March"
  lines[8] = "allow udp from any to 10.2.0.53 port 53"
  lines.extend(["allow tcp from any to 10.2.0.0/24", "deny tcp from any to 10.2.0.20 port 5432"])
  expect report_on([lines.join("\n")]).starts_with("""
    Blocking rules hidden by permissive ones (1)
      line 15: deny tcp from any to 10.2.0.20 port 5432
        hidden by line 1: deny any from 203.0.113.1 to any
          which blocks tcp from 203.0.113.1 port 49152 to 10.2.0.20 port 5432
        hidden by 9 more deny rules: lines 2-6, 8, 10-12
        hidden by line 13: deny any from 203.0.113.13 to any
          which blocks tcp from 203.0.113.13 port 49152 to 10.2.0.20 port 5432
        hidden by line 14: allow tcp from any to 10.2.0.0/24
          which lets through tcp from 192.0.2.1 port 49152 to 10.2.0.20 port 5432

    Reachable rules (13)
    """)
}

test "a run of ten is printed in full, and a run of eleven after it is shortened" {
  var lines = List.filled_by(21, at => {
    "{if at < 10 { "deny" } else { "allow" }} tcp from any to 10.2.0.20 port {6001 + at}"
  })

  lines.insert(13, "")
  lines.push("allow tcp from any to 10.2.0.20 port 6001-6021")
  report = report_on([lines.join("\n")])
  expect report.count("which blocks") == 10
  expect report.lines()[22..28] == [
    "    hidden by line 11: allow tcp from any to 10.2.0.20 port 6011",
    "      which lets through tcp from 192.0.2.1 port 49152 to 10.2.0.20 port 6011",
    "    hidden by 9 more allow rules: lines 12-13, 15-21",
    "    hidden by line 22: allow tcp from any to 10.2.0.20 port 6021",
    "      which lets through tcp from 192.0.2.1 port 49152 to 10.2.0.20 port 6021",
    "",
  ]
}

// Some hiders that have one action, and perhaps a line after them that's no hider.
data Stretch { action: Action, size: StretchSize, gap: Gap? }
type StretchSize = Int where 1 <= it <= 12
type Gap = comment | other_rule

// Returns the line and the action of each hider that's named, and whether it's named in full.
fn read_hiders(report: Str) -> List<(Int, Action?, Bool)> {
  var named = List<(Int, Action?, Bool)>()
  for line in report.lines() {
    words = line.words().list()
    if words is ["hidden", "by", "line", number, action, ..] {
      named.push((number_in(number), Action.from_name(action), true))
    } else if words is ["hidden", "by", count, "more", action, "rules:", "lines", ..] {
      size_before = named.size
      for range in words[7..] {
        (first, last) = range.cut('-')
        for number in number_in(first)..=number_in(last else first) {
          named.push((number, Action.from_name(action), false))
        }
      }

      expect named.size - size_before == number_in(count)
    }
  }

  named
}

fn number_in(word: Str) -> Int {
  word.trim_chars(ascii_set(":,")).to_int() else panic("no number")
}

test "every hider is named once, in order, and only the inside of a long run is shortened" (
  stretches: List<Stretch>,
) {
  set_time_limit(120s)
  var lines = List<Text>(), hiders = List<(Int, Action)>()
  for stretch in stretches + [Stretch { action: :allow, size: 1, gap: none }] {
    for _ in 0..stretch.size {
      lines.push("{stretch.action.name} tcp from any to 10.0.0.1 port {hiders.size + 1}")
      hiders.push((lines.size, stretch.action))
    }

    if stretch.gap == :comment { lines.push("# why") }
    if stretch.gap == :other_rule { lines.push("allow udp from any to any port {lines.size}") }
  }

  lines.push("deny tcp from any to 10.0.0.1 port 1-{hiders.size}")
  var expected = List<(Int, Action?, Bool)>()
  for run in hiders.chunks_by(hider => hider.1) {
    for at, (line, action) in run {
      expected.push((line, action, run.size <= 10 or at == 0 or at == run.size - 1))
    }
  }

  // The last rule has to be cut into a box for each hider.
  expect read_hiders(report_on([lines.join("\n")], hiders.size)) == expected
}

test "an example of icmpv6 is an IPv6 packet, and one of icmp is an IPv4 packet" {
  rules = ["allow icmpv6 from any to any", "allow icmp from any to any", "deny 58 from any to any"]
  expect report_on(rules) == """
    Blocking rules hidden by permissive ones (1)
      line 3: deny 58 from any to any
        hidden by line 1: allow icmpv6 from any to any
          which lets through icmpv6 from 2001:db8::1 to 2001:db8::2

    Reachable rules (2)
      line 1: allow icmpv6 from any to any
        reached by icmpv6 from 2001:db8::1 to 2001:db8::2
      line 2: allow icmp from any to any
        reached by icmp from 192.0.2.1 to 198.51.100.1

    3 rules: 1 unreachable, 0 undecided, 2 reachable

    """
}

test "a rule that only odd packets reach is reachable, and is shown with one" {
  expect report_on(["allow icmpv6 from ::/0 to any", "deny icmpv6 from any to any"]) == """
    Reachable rules (2)
      line 1: allow icmpv6 from ::/0 to any
        reached by icmpv6 from 2001:db8::1 to 2001:db8::2
      line 2: deny icmpv6 from any to any
        reached by icmpv6 from 192.0.2.1 to 198.51.100.1

    2 rules: 0 unreachable, 0 undecided, 2 reachable

    """
}

test "a hider's example isn't odd just to get past an unreadable rule" {
  expect report_on([
    "deny icmpv6 from router to ::/0",
    "allow icmpv6 from any to any",
    "deny icmpv6 from any to any",
  ]).contains("line 1 takes it first, lets through icmpv6 from 2001:db8::1 to 2001:db8::2\n")
}

fn headings_in(report: Str) -> List<Str> { report.lines().filter(line => line.ends_with(")")) }

test "a blocking rule with an item that's let through comes second" {
  expect headings_in(report_on([
    "allow tcp from any to any port 23",
    "deny tcp from any to any port 22,23",
    "allow tcp from any to any port 22",
    "deny tcp from any to any port 23",
  ]))
    == [
      "Blocking rules hidden by permissive ones (1)",
      "Blocking rules with items hidden by permissive ones (1)",
      "Permissive rules hidden by blocking ones (1)",
      "Reachable rules (1)",
    ]
}

test "any other hidden item leaves its rule among the reachable ones" {
  (first, second) = each(("deny", "deny"), ("deny", "allow"), ("allow", "allow"))
  report = report_on(["{first} udp from any to any", "{second} tcp,udp from any to any"])
  expect headings_in(report) == ["Reachable rules (2)"]
  expect report.contains("\n    protocol udp is unreachable\n      hidden by line 1:")
}

test "items are named in the order of their fields" {
  report = report_on([
    "deny tcp from any to any port 2",
    "deny tcp from any to ::2",
    "deny tcp from any port 2 to any",
    "deny tcp from ::2 to any",
    "deny udp from any to any",
    "deny tcp,udp from ::1,0::2 port 1,02 to ::1,::2/128 port 1,2-2",
  ])
  expect report.lines().filter_map(line => line.trim().strip_suffix(" is unreachable")) == [
    "protocol udp",
    "source 0::2",
    "source port 02",
    "destination ::2/128",
    "destination port 2-2",
  ]
}

type ListSize = Int where 1 <= it <= 13

// How many items a list and its exception have, as they're written.
data Sizes { list: ListSize, exception: ListSize? }

// Returns a list that repeats `word`, in full and as it should be quoted.
fn repeated(word: Str, size: ListSize) -> (Text, Text) {
  quoted = List.filled(min(size, 10), word).join(",") + if size > 10 { ",..." } else { "" }
  (List.filled(size, word).join(","), quoted)
}

test "a rule that's quoted below another has just its long lists cut" (
  sizes: [Sizes; 5],
  is_readable: Bool,
  hides_an_item: Bool,
) {
  sender: Str = if is_readable { "any" } else { "printer" }
  fields: [(Str, Str, Str); 5] = [
    ("allow", "tcp", "udp"),
    (" from", sender, "10.0.0.1"),
    (" port", "0-65535", "1"),
    (" to", "@many", "::1"),
    (" port", "22", "@low"),
  ]
  var full = "", quoted = ""
  for at, (lead, item, exception) in fields {
    var lists: List<(Str, (Text, Text))> = [(lead, repeated(item, sizes[at].list))]
    if sizes[at].exception is some(size) { lists.push((" except", repeated(exception, size))) }
    for (keyword, (whole, cut)) in lists {
      full.add("{keyword} {whole}")
      quoted.add("{keyword} {cut}")
    }
  }

  report = report_on([
    "group addresses many {List.filled_by(12, at => "10.2.0.{at}").join(",")}",
    "group ports low 1,2,3,4,5,6,7,8,9,10,11",
    full,
    "deny tcp from 10.0.0.2 port 2 to 10.2.0.1 port {if hides_an_item { "22,23" } else { "22" }}",
  ])
  cause: Str = if is_readable {
    "hidden by"
  } else {
    "may be hidden by an unreadable rule, such as"
  }

  expect report.contains("\n  line 3: {full}\n") and report.contains("  {cause} line 3: {quoted}\n")
}
