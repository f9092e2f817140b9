import codec
import ./boxes { Family, PacketBox }
import ./number_sets { NumberSet }
import ./small_world { everything }

fn read_rules(text: Str) -> List<Rule> { read_firewall(text).rules }

fn one_rule(text: Str) -> Rule { read_rules(text)[0] }

fn boxes_of(text: Str) -> List<PacketBox> { one_rule(text).packets.boxes }

fn problems_of(rule: Rule) -> List<Text> {
  rule.unreadable.filter_map(item => item.value.problem())
}

fn mistake_in(text: Str) -> Text {
  _ = read_rules(text) catch e { return "{e.line}: {e.message}" }
  "none"
}

test "each part of a rule goes to its own field" {
  rule = one_rule("deny udp from 10.0.0.0/8 port 53 to 0.0.1.2 port 1024-2047")
  expect rule.action == :deny and rule.is_readable()
  expect rule.packets.boxes == [
    PacketBox {
      family: :ipv4,
      protocol: NumberSet(Span.only(17)),
      source: NumberSet(Span { low: 0x0a00_0000, high: 0x0aff_ffff }),
      source_port: NumberSet(Span.only(53)),
      destination: NumberSet(Span.only(0x0102)),
      destination_port: NumberSet(Span { low: 1024, high: 2047 }),
    },
  ]
}

test "a rule has a box for each family that both of its ends allow" {
  expect boxes_of("allow any from any to any") == [everything(:ipv4), everything(:ipv6)]
  expect boxes_of("allow any from any to ::/0") == [everything(:ipv6)]
  expect boxes_of("allow any from 0.0.0.0/0 to ::/0").is_empty()
}

test "comments and blank lines are skipped, but counted" {
  rules = read_rules("\u{feff}# office\r\n\r\n  allow\t6  from any to any port 22 # ssh\r\n")
  expect rules.map(rule => (rule.line, rule.text)) == [(3, "allow 6 from any to any port 22")]
}

// What an editor or a terminal may show as the end of a line.
table Ending          | text: Str  | is_usual: Bool {
  lf                  | "\n"       | true
  cr_lf               | "\r\n"     | true
  cr_cr_lf            | "\r\r\n"   | true
  lf_cr               | "\n\r"     | true
  cr                  | "\r"       | false
  vertical_tab        | "\u{b}"    | false
  form_feed           | "\u{c}"    | false
  next_line           | "\u{85}"   | false
  line_separator      | "\u{2028}" | false
  paragraph_separator | "\u{2029}" | false
}

data ShownLine { has_rule: Bool, has_comment: Bool, ending: Ending }

test "however its lines end, a file has all its rules read or is refused" (lines: List<ShownLine>) {
  var text = "", shown = List<Text>()
  for number, line in lines {
    if line.has_rule {
      rule = "deny {number % 256} from any to any"
      text.add(rule)
      shown.push(rule)
    }

    if line.has_comment { text.add("# why") }
    text.add(line.ending.text)
  }

  rules = read_rules(text) catch _ {
    expect lines.any(line => not line.ending.is_usual)
    return
  }

  expect rules.map(rule => rule.text) == shown
}

test "an unreadable address could be any address, and the rest of its rule still counts" {
  rule = one_rule("allow tcp from 10.0.0.256 to ::/0")
  expect problems_of(rule) == ["\"10.0.0.256\" isn't an IPv4 or IPv6 address"]
  expect rule.packets.boxes
    == [PacketBox { ..everything(:ipv6), protocol: NumberSet(Span.only(6)) }]
  expect one_rule("allow any from here to there").unreadable.size == 2
}

test "an unreadable address could be of either family, however it's spelled" {
  word = each("10.0.0.1/8", "10.0.0.0/33", "::1/127", "::/129")
  both = [everything(:ipv4), everything(:ipv6)]
  expect boxes_of("allow any from {word} to any") == both
  expect boxes_of("allow any from any to {word}") == both
}

test "any other mistake is refused with its line" {
  expect mistake_in("\npermit any from any to any")
    == "2: expected allow or deny, but found \"permit\""
  expect mistake_in("deny 256 from any to any").ends_with("from 0 to 255, but found \"256\"")
  expect mistake_in("deny tcp any to any") == "1: expected \"from\", but found \"any\""
  expect mistake_in("deny tcp from any") == "1: expected \"to\", but the rule ends"
  expect mistake_in("deny tcp from any to port 22") == "1: expected an address, but found \"port\""
  expect mistake_in("deny tcp from any to any log")
    == "1: expected the end of the rule, but found \"log\""
}

// Each kind of message that quotes a word, with a ? in that word.
const misspellings: List<Text> = [
  "de?ny tcp from any to any",
  "deny t?cp from any to any",
  "deny tcp fr?om any to any",
  "deny tcp from a?ny to any",
  "deny tcp from any port x?x to any",
  "deny tcp from any t?o any",
  "deny tcp from any to 10.0.0.0/x?x",
  "deny tcp from any to any port x?x",
  "deny tcp from any to any x?x",
]

fn check_quoting(char: Char) {
  var spelled = ""
  for byte in "{char}".bytes {
    spelled.add(if byte is 0x20..=0x7e { "{Char(byte)}" } else { "\\x{codec.hex([byte])}" })
  }

  for pattern in misspellings {
    line = pattern.replace("?", "{char}")

    // These characters end a word or an item, so they're never in one.
    if char is '#' | ',' | ' ' | '\t' | '\n' or has_stray_break(line) { continue }
    message = (copy problems_of(one_rule(line))[0]) catch e { e.message }
    word = pattern.words().first_where(each => each.has('?')) else panic("each has a ?")
    expect message.contains("\"{word.replace("?", spelled)}\"")
  }
}

test "a quoted word keeps printable ASCII, even quotes and backslashes, and spells out the rest" {
  check_quoting(Char(u8(each(0..=255))))
}

test "every message that quotes a word shows whatever character is in it" (char: Char) {
  check_quoting(char)
}

test "a mistake after an unreadable address is still refused" {
  expect mistake_in("deny tcp from printer port http to any").ends_with("but found \"http\"")
  expect mistake_in("deny tcp from any to any port").ends_with("but the rule ends")
}

test "ports have to be a range from 0 to 65535" {
  ports = each("65536", "1-65536", "9-8", "-1", "1-", "1-2-3", "http")
  expect mistake_in("deny tcp from any to any port {ports}").ends_with("but found \"{ports}\"")
}

test "a protocol that has no ports can't be given any" {
  protocol = each("any", "icmp", "0", "255")
  expect mistake_in("deny {protocol} from any port 1 to any")
    == "1: only tcp, udp and sctp have ports"
}

test "the protocols whose rules may have ports are those whose packets are written with them" {
  protocol = each(0..=255)
  written = write_packet(Packet { ..everything(:ipv4).example(), protocol: u8(protocol) }) else ""
  is_accepted = mistake_in("deny {protocol} from any to any port 1") == "none"
  expect is_accepted == (protocol is 6 | 17 | 132)
  expect written.count(" port ") == if is_accepted { 2 } else { 0 }
}

test "a packet is written with ports only if its protocol has them" {
  packet = everything(:ipv6).example()
  expect write_packet(packet) == "tcp from 2001:db8::1 port 49152 to 2001:db8::2 port 443"
  expect write_packet(Packet { ..packet, protocol: 58 }) == "icmpv6 from 2001:db8::1 to 2001:db8::2"
  expect write_packet(Packet { ..packet, protocol: 89 }) == "89 from 2001:db8::1 to 2001:db8::2"
}

test "a written packet reads back as a rule for just that packet" (
  shape: small_world.Shape,
  family: Family,
  protocol: u8,
) {
  packet = Packet { ..shape.box(family).example(), protocol }
  rule = one_rule("allow {write_packet(packet) else ""}")
  expect rule.matches(packet) and rule.packets.boxes.size == 1
  expect rule.packets.boxes[0].source == NumberSet(Span.only(packet.source))
  expect rule.packets.boxes[0].destination == NumberSet(Span.only(packet.destination))
}

test "a damaged rule is read or refused, and never panics" (position: u8, new_byte: u8?) {
  var input = copy "deny tcp from 10.0.0.0/8 port 1-9 to ::1/128 port 22 # why".bytes
  index = Int(position) % input.size
  if new_byte is some(byte) { input[index] = byte } else { input.truncate(index) }
  _ = mistake_in(input.utf8_lossy())
}

test "a list matches what any item matches, though they overlap or repeat" {
  expect boxes_of("deny tcp,6 from 10.0.0.0/9,10.128.0.0/9,10.1.2.3 to any port 5-9,1-6,5-9")
    == boxes_of("deny tcp from 10.0.0.0/8 to any port 1-9")
  expect boxes_of("deny tcp from any to any port 8000-8999,80")[0].destination_port.spans()
    == [Span.only(80), Span { low: 8000, high: 8999 }]
}

test "a list may mix families, and have any as an item" {
  both = [everything(:ipv4), everything(:ipv6)]
  expect boxes_of("allow gre,any from ::/0,0.0.0.0/0 to ::1,any") == both
  expect boxes_of("allow any from ::/0,10.0.0.1 to ::/0") == [everything(:ipv6)]
}

test "an empty item is refused, even among addresses" {
  list = each(",", "6,", ",6", "6,,17")
  pattern = each("? from any to any", "6 from ? to any", "6 from any to any port ?")
  expect mistake_in("deny {pattern.replace("?", list)}") == "1: \"{list}\" has an empty item"
}

test "the item that's wrong is the one that's quoted" {
  expect mistake_in("deny tcp from any to any port 80,any").ends_with("but found \"any\"")
  expect mistake_in("deny tcp,upd from any to any").ends_with("but found \"upd\"")
}

test "with ports, every protocol of a list has to have them" {
  expect mistake_in("allow tcp,udp from any to any port 53\nallow tcp,icmp from any to any port 53")
    == "2: only tcp, udp and sctp have ports"
}

test "an unreadable item could be any address, and is given once for each list that has it" {
  rule = one_rule("allow any from b,10.0.0.1,a,b to a")
  expect rule.packets.boxes == [everything(:ipv4), everything(:ipv6)]
  expect unreadable_words(rule) == `"b" "a" "a"`
}

fn unreadable_words(rule: Rule) -> Text { problems_of(rule).map(why => why.cut(' ').0).join(" ") }

test "a group isn't a rule, and stands for its items in later rules and groups" {
  rules = read_rules("""
    group protocols both tcp,udp
    group ports remote 22,23  # a comment
    group ports Risky-2_ 23,@remote,445
    group addresses any 10.0.0.1,::1
    deny @both from @any to any port @Risky-2_,80
    """)
  expect rules.map(rule => rule.line) == [5]
  expect rules[0].packets.boxes == boxes_of("deny 6,17 from 10.0.0.1,::1 to any port 22-23,80,445")
}

test "a group has to be defined once, before it's used, and be of the right kind" {
  expect mistake_in("""
    group addresses Staff 10.1.0.0/16
    allow tcp from @staff to any port 443
    group addresses staff 10.1.0.0/16
    """)
    == `2: no earlier line defines the group "staff"`
  expect mistake_in("group ports a 1,@a") == `1: no earlier line defines the group "a"`
  expect mistake_in("deny any from @ to any") == `1: no earlier line defines the group ""`
  expect mistake_in("group ports a 1\ngroup protocols a 1") == `2: the group "a" is already defined`
  expect mistake_in("""
    group ports web 80,443
    allow tcp from any to any port @web
    allow tcp from any to @web
    """)
    == `3: expected addresses, but "web" is a group of ports`
}

test "a mistake in a group is refused, even if it's unused" {
  expect mistake_in("group hosts a 1").ends_with(`addresses or ports, but found "hosts"`)
  expect mistake_in("group ports a.b 1").ends_with(`- and _, but found "a.b"`)
  expect mistake_in("group ports é 1").ends_with(`- and _, but found "\xc3\xa9"`)
  expect mistake_in("group ports a 1,65536").ends_with(`but found "65536"`)
  expect mistake_in("group protocols a tpc").ends_with(`but found "tpc"`)
  expect mistake_in("group addresses a") == "1: expected an address, but the group ends"
  expect mistake_in("group ports a 1-9 except 5")
    == `1: expected the end of the group, but found "except"`
}

test "a group's unreadable address only affects the rules that use it" {
  rules = read_rules("group addresses a x\ndeny 1 from any to any\ndeny 1 from y,@a,x to @a")
  expect rules.map(unreadable_words) == ["", `"y" "x" "x"`]
}

test "groups that each use the last one twice don't grow" {
  groups = List.filled_by(100, at => "group ports g{at + 1} @g{at},@g{at}\n").join("")
  rule = one_rule("group ports g0 1,3\n{groups}deny tcp from any to any port @g100")
  expect rule.packets.boxes == boxes_of("deny tcp from any to any port 1,3")
}

test "each of the five lists may have an exception" {
  rule = one_rule(
    "deny tcp,udp except udp,icmp from ::/0 except ::/1 port 1-9 except 1-4 to any except 8000::/1 port 0-99 except 0,50-200"
  )
  expect rule.packets.boxes == boxes_of("deny tcp from 8000::/1 port 5-9 to ::/1 port 1-49")
}

test "an exception of one family leaves all of the other" {
  expect boxes_of("deny any from any except 10.0.0.0/8 to any")[1] == everything(:ipv6)
}

test "a list has at most one exception, which can't be left out" {
  expect mistake_in("deny tcp from any except ::1 except ::2 to any")
    == `1: expected "to", but found "except"`
  expect mistake_in("deny tcp from any except to any") == `1: expected an address, but found "to"`
  expect mistake_in("deny tcp from any to any port 1 except").ends_with("but the rule ends")
}

test "an exception doesn't let a protocol that has no ports be listed with them" {
  expect mistake_in("deny tcp,icmp except icmp from any to any port 1")
    == "1: only tcp, udp and sctp have ports"
}

test "an unreadable exception takes nothing away, and is a list of its own" {
  rule = one_rule("deny any from x except y,x,::/0,y to any")
  expect rule.packets.boxes == [everything(:ipv4)] and unreadable_words(rule) == `"x" "y" "x"`
}

test "a group keeps its line, its own words and the names of its inner groups" {
  groups = read_firewall("group ports z 21,23\n\ngroup ports a @z,22,21,22").groups
  expect groups.map(group => "{group.line} {group.name}") == ["1 z", "3 a"]
  expect groups[1].own_words == ["22", "21"] and groups[1].inner_groups == ["z"]
}

test "a rule keeps the groups that each of its lists names" {
  rule = one_rule("""
    group ports a 1
    group ports b @a
    deny tcp from any port 2,@b to any port @a except @b
    """)
  expect rule.mentions == [
    firewall.Mention { group: "b", field: :source_port, is_exception: false },
    firewall.Mention { group: "a", field: :destination_port, is_exception: false },
    firewall.Mention { group: "b", field: :destination_port, is_exception: true },
  ]
}
