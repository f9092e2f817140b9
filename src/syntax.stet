// The text of rules and packets. A rule is one line, and # starts a comment:
//
//     ACTION PROTOCOL from ADDRESS [port PORTS] to ADDRESS [port PORTS]
import ./addresses
import ./boxes { Packet }
import ./firewall { Action, Rule }
import ./grammar { clause_at, content_of, holds_rule, is_reading_of, sentence_of }
import ./spans { Span }
import ./statements { End, Hosts, Statement }

// A mistake in anything but an address. An unreadable address is kept with its rule.
pub data Mistake { line: Int, message: Text }

type Complaint { message: Text }

table Protocol | number: u8 | has_ports: Bool {
  icmp         | 1          | false
  tcp          | 6          | true
  udp          | 17         | true
  gre          | 47         | false
  esp          | 50         | false
  ah           | 51         | false
  icmpv6       | 58         | false
  sctp         | 132        | true
}

fn protocol_with(number: i128) -> Protocol? {
  Protocol.all.first_where(each => each.number == number)
}

fn has_ports(number: i128) -> Bool {
  claim result == grammar.carries_ports(number)

  protocol_with(number)?.has_ports else false
}

pub fn read_rules(text: Str) -> List<Rule> {
  spec lines = text.lines()

  // There's one rule for each line that's more than a comment, in order, and it's what that says.
  claim if succeeds {
    result.map(rule => rule.line - 1)
      == range_list(0, lines.size).filter(at => holds_rule(lines[at]))
  }

  claim if succeeds {
    every rule in result {
      1 <= rule.line <= lines.size
        and is_reading_of(rule, content_of(lines[rule.line - 1]).word_list())
    }
  }

  // No comment runs on over what the operator sees as the next line.
  claim if succeeds {
    every line in lines { not grammar.looks_like_several(line) }
  }

  // An example can leave out the ports of a protocol that has none, since no rule looks at them.
  claim if succeeds {
    every rule in result { grammar.goes_by_looks(rule) }
  }

  // A line is only refused if it looks like several, or isn't a rule.
  claim if fails Mistake { line, .. } {
    1 <= line <= lines.size
      and (grammar.looks_like_several(lines[line - 1])
        or (holds_rule(lines[line - 1])
          and sentence_of(content_of(lines[line - 1]).word_list()) is none))
  }

  var rules = List<Rule>()
  for index, whole_line in text.lines() {
    line = index + 1
    if has_stray_break(whole_line) {
      fail Mistake { line, message: "has a line break that isn't LF or CR LF" }
    }

    (content, _) = whole_line.cut('#')
    if content.is_blank() { continue }
    rules.push(read_rule(line, content) catch e { fail Mistake { line, message: e.message } })
  }

  rules
}

// A spare CR at either end of the line, as in CR CR LF, does no harm.
fn has_stray_break(line: Str) -> Bool {
  claim result == grammar.looks_like_several(line)

  line.trim().chars
    .any(char => char is '\r' | '\u{b}' | '\u{c}' | '\u{85}' | '\u{2028}' | '\u{2029}')
}

fn read_rule(line: Int, content: Str) -> Rule {
  claim succeeds == (sentence_of(content.word_list()) is not none)
  claim if succeeds {
    result.line == line and is_reading_of(result, content.word_list())
  }

  var words = Words { all: content.words().list() }
  read_statement(edit words).rule(line, words.all.join(" "))
}

fn read_statement(edit words: Words) -> Statement {
  proved require words.at == 0
  claim words.all == old words.all
  claim succeeds == (sentence_of(words.all) is not none)
  claim if succeeds { grammar.spells(words.all, result) }

  action = words.read("allow or deny", word => Action.from_name(word))
  protocol = words.read("any, a protocol's name or a number from 0 to 255", read_protocol)
  source = read_end(edit words, "from", protocol)
  destination = read_end(edit words, "to", protocol)
  if not words.is_done() { fail words.complaint("the end of the rule") }
  Statement { action, protocol, source, destination }
}

fn read_end(edit words: Words, keyword: Str, protocol: Span) -> End {
  spec expected = clause_at(old words.all, old words.at, keyword, protocol)
  claim words.all == old words.all
  claim succeeds == (expected is not none)
  claim if succeeds and expected is some(clause) {
    grammar.names_end(clause, result) and words.at == clause.next
  }

  if not words.skip(keyword) { fail words.complaint("\"{keyword}\"") }
  hosts = words.read("an address", read_hosts)
  if not words.skip("port") { return End { hosts, ports: boxes.all_ports } }

  // A packet of any other protocol has no ports, so no rule may tell two of them apart by one.
  if protocol.low != protocol.high or not has_ports(protocol.low) {
    fail Complaint { message: "only tcp, udp and sctp have ports" }
  }

  End { hosts, ports: words.read("a port or a range LOW-HIGH, from 0 to 65535", read_ports) }
}

fn read_hosts(word: Str) -> Hosts? {
  claim (result is none) == (word == "to" or word == "port")
  claim if result is some(hosts) { grammar.names_hosts(word, hosts) }

  if word == "any" { return :all }
  if word == "to" or word == "port" { return none }  // The address was left out.
  :network(addresses.read_network(word) catch e {
    return :unreadable("{quoted(word)} {e.message}")
  })
}

fn read_protocol(word: Str) -> Span? {
  claim result == grammar.protocols_in(word)

  if word == "any" { return boxes.all_protocols }
  if Protocol.from_name(word) is some(named) { return Span.only(named.number) }
  Span.only(try u8.of(try word.parse_digits(10)))
}

fn read_ports(word: Str) -> Span? {
  claim result == grammar.ports_in(word)

  (first, last) = word.cut('-')
  low = try u16.of(try first.parse_digits(10))
  high = try u16.of(try (last else first).parse_digits(10))
  if low <= high { Span { low, high } } else { none }
}

type Words { all: List<Str>, at: Size = 0 }

fn Words.is_done(self) -> Bool { @at == @all.size }

// Moves past the next word if it's this one.
fn Words.skip(edit self, keyword: Str) -> Bool {
  if @all.get(@at) != keyword { return false }
  @at += 1
  true
}

fn Words.read<T: Owned>(edit self, expected: Str, convert: fn(Str) -> T?) -> T {
  word = @all.get(@at) else fail @complaint(expected)
  value = convert(word) else fail @complaint(expected)
  @at += 1
  value
}

fn Words.complaint(self, expected: Str) -> Complaint {
  found = if @all.get(@at) is some(word) { "found {quoted(word)}" } else { "the rule ends" }
  Complaint { message: "expected {expected}, but {found}" }
}

// A byte outside printable ASCII is written as \xNN, since it may be invisible or look like
// another. Unlike codec.escape_bytes, this leaves quotes and backslashes alone.
fn quoted(word: Str) -> Text {
  var text = ""
  for byte in word.bytes {
    if byte is ' '..='~' { text.push(byte) } else { text.add("\\x{byte.hex(2)}") }
  }

  "\"{text}\""
}

// Writes the packet as a rule would name it, or returns none if an address can't be confirmed.
pub fn write_packet(packet: Packet) -> Text? {
  claim if result is some(text) { grammar.shows(text, packet) }
  claim if result is none {
    addresses.failed_second_parse(packet.family, packet.source)
      or addresses.failed_second_parse(packet.family, packet.destination)
  }

  protocol = write_protocol(packet.protocol)
  var source = try addresses.write(packet.family, packet.source)
  var destination = try addresses.write(packet.family, packet.destination)
  spec names = grammar.Names { protocol, source, destination }
  if has_ports(packet.protocol) {
    source.add(" port {packet.source_port}")
    destination.add(" port {packet.destination_port}")
  }

  text = "{protocol} from {source} to {destination}"
  prove grammar.shows_with(names, text, packet)
  text
}

fn write_protocol(number: u8) -> Text {
  claim grammar.protocols_in(result) == Span.only(number)

  if protocol_with(number) is some(named) { "{named.name}" } else { "{number}" }
}
