// The syntax in README.md, for the claims on the reader. Nothing here is built into the program.
import ./addresses
import ./boxes { Packet }
import ./firewall { Action, Rule }
import ./spans { Span }
import ./statements { End, Hosts, Statement, stands_for }

spec fn action_in(word: [u8]) -> Action? {
  if word == "allow" { :allow } else if word == "deny" { :deny } else { none }
}

// The numbers are IANA's.
spec fn protocol_named(word: [u8]) -> Int? {
  if word == "icmp" { return 1 }
  if word == "tcp" { return 6 }
  if word == "udp" { return 17 }
  if word == "gre" { return 47 }
  if word == "esp" { return 50 }
  if word == "ah" { return 51 }
  if word == "icmpv6" { return 58 }
  if word == "sctp" { return 132 }
  none
}

pub spec fn carries_ports(protocol: Int) -> Bool {
  protocol == 6 or protocol == 17 or protocol == 132
}

pub spec fn protocols_in(word: [u8]) -> Span? {
  if word == "any" { return Span { low: 0, high: 255 } }
  number = try (protocol_named(word) else word.parse_digits(10))
  if 0 <= number <= 255 { Span { low: number, high: number } } else { none }
}

pub spec fn ports_in(word: [u8]) -> Span? {
  (first, last) = word.cut('-')
  low = try first.parse_digits(10)
  high = try (last else first).parse_digits(10)
  if 0 <= low <= high <= 65_535 { Span { low, high } } else { none }
}

// One half of a rule: KEYWORD ADDRESS [port PORTS]
pub spec data Clause { address: [u8], ports: Span, next: Int }

pub spec fn clause_at(words: [List<u8>], at: Int, keyword: [u8], protocol: Span) -> Clause? {
  address = try words.get(at + 1)
  if words.get(at) != keyword or address == "to" or address == "port" { return none }
  if words.get(at + 2) != "port" {
    return Clause { address, ports: Span { low: 0, high: 65_535 }, next: at + 2 }
  }

  if protocol.low != protocol.high or not carries_ports(protocol.low) { return none }
  Clause { address, ports: try ports_in(try words.get(at + 3)), next: at + 4 }
}

pub spec data Sentence { action: Action, protocol: Span, from: Clause, to: Clause }

// Returns none if the words aren't a rule.
pub spec fn sentence_of(words: [List<u8>]) -> Sentence? {
  action = try action_in(try words.get(0))
  protocol = try protocols_in(try words.get(1))
  from = try clause_at(words, 2, "from", protocol)
  to = try clause_at(words, from.next, "to", protocol)
  if to.next == words.size { Sentence { action, protocol, from, to } } else { none }
}

// What an address stands for depends on the answers that the C library has given.
pub spec fn names_hosts(word: [u8], hosts: Hosts) -> Bool {
  (word == "any") == (hosts is :all)
    and (if hosts is :network(network) { addresses.was_read(word, network) })
    and if hosts is :unreadable(_) {
      any addresses.read_network(text) failed _ { text.bytes == word }
    }
}

pub spec fn names_end(clause: Clause, end: End) -> Bool {
  names_hosts(clause.address, end.hosts) and end.ports == clause.ports
}

pub spec fn spells(words: [List<u8>], statement: Statement) -> Bool {
  sentence_of(words) is some(sentence)
    and statement.action == sentence.action
    and statement.protocol == sentence.protocol
    and names_end(sentence.from, statement.source)
    and names_end(sentence.to, statement.destination)
}

// An editor may show this as several lines. The characters are those at which Unicode always breaks
// a line, apart from LF.
pub spec fn looks_like_several(line: Str) -> Bool {
  line.trim().chars.any(char => Int(char) is 0x0b..=0x0d | 0x85 | 0x2028 | 0x2029)
}

// The line without its comment.
pub spec fn content_of(line: [u8]) -> [u8] { line.cut('#').0 }

pub spec fn holds_rule(line: Str) -> Bool { not line.cut('#').0.is_blank() }

// The rule matches just the packets that the words describe, and quotes them.
pub spec fn is_reading_of(rule: Rule, words: [List<u8>]) -> Bool {
  rule.text == words.join(" ")
    and any statement: Statement { spells(words, statement) and stands_for(rule, statement) }
}

// The two packets differ only in ports that their protocol doesn't have, so they're written alike.
pub spec fn look_alike(one: Packet, other: Packet) -> Bool {
  one.family == other.family
    and one.protocol == other.protocol
    and one.source == other.source
    and one.destination == other.destination
    and if carries_ports(one.protocol) {
      one.source_port == other.source_port and one.destination_port == other.destination_port
    }
}

// Whether the rule matches a packet depends only on what's written of that packet.
pub spec fn goes_by_looks(rule: Rule) -> Bool {
  every one: Packet {
    every other: Packet {
      if look_alike(one, other) { rule.matches(one) == rule.matches(other) }
    }
  }
}

spec fn end_text(protocol: u8, address: [u8], port: u16) -> [u8] {
  if carries_ports(protocol) { address + " port {port}" } else { address }
}

// The words for a packet's protocol and addresses.
pub spec data Names { protocol: [u8], source: [u8], destination: [u8] }

pub spec fn shows_with(names: Names, text: [u8], packet: Packet) -> Bool {
  source = end_text(packet.protocol, names.source, packet.source_port)
  destination = end_text(packet.protocol, names.destination, packet.destination_port)
  protocols_in(names.protocol) == Span.only(packet.protocol)
    and addresses.was_written(packet.family, packet.source, names.source)
    and addresses.was_written(packet.family, packet.destination, names.destination)
    and text == names.protocol + " from " + source + " to " + destination
}

// The text gives everything that `look_alike` compares, each part in its own place.
pub spec fn shows(text: [u8], packet: Packet) -> Bool {
  any names: Names { shows_with(names, text, packet) }
}
