// The text of rules and packets. A rule is one line, and # starts a comment:
//
//     ACTION PROTOCOL from ADDRESS [port PORTS] to ADDRESS [port PORTS]
import ./addresses
import ./boxes { Packet, Span }
import ./firewall { Action, Rule }
import ./statements { End, Hosts, Statement }

// A mistake in anything but an address. An unreadable address is kept with its rule.
pub data Mistake { line: Int, message: Text }

type Complaint { message: Text }

table Protocol | number: u8 | has_ports: Bool {
  icmp         | 1          | false
  tcp          | 6          | true
  udp          | 17         | true
  gre          | 47         | false
  esp          | 50         | false
  ah           | 51         | false
  icmpv6       | 58         | false
  sctp         | 132        | true
}

fn protocol_with(number: i128) -> Protocol? {
  Protocol.all.first_where(each => each.number == number)
}

fn has_ports(number: i128) -> Bool { protocol_with(number)?.has_ports else false }

pub fn read_rules(text: Str) -> List<Rule> {
  var rules = List<Rule>()
  for index, whole_line in text.lines() {
    (content, _) = whole_line.cut('#')
    if content.is_blank() { continue }
    line = index + 1
    rules.push(read_rule(line, content) catch e { fail Mistake { line, message: e.message } })
  }

  rules
}

fn read_rule(line: Int, content: Str) -> Rule {
  var words = Words { all: content.words().list() }
  read_statement(edit words).rule(line, words.all.join(" "))
}

fn read_statement(edit words: Words) -> Statement {
  action = words.read("allow or deny", word => Action.from_name(word))
  protocol = words.read("any, a protocol's name or a number from 0 to 255", read_protocol)
  source = read_end(edit words, "from", protocol)
  destination = read_end(edit words, "to", protocol)
  if not words.is_done() { fail words.complaint("the end of the rule") }
  Statement { action, protocol, source, destination }
}

fn read_end(edit words: Words, keyword: Str, protocol: Span) -> End {
  if not words.skip(keyword) { fail words.complaint("\"{keyword}\"") }
  hosts = words.read("an address", read_hosts)
  if not words.skip("port") { return End { hosts, ports: boxes.all_ports } }

  // A packet of any other protocol has no ports, so no rule may tell two of them apart by one.
  if protocol.low != protocol.high or not has_ports(protocol.low) {
    fail Complaint { message: "only tcp, udp and sctp have ports" }
  }

  End { hosts, ports: words.read("a port or a range LOW-HIGH, from 0 to 65535", read_ports) }
}

fn read_hosts(word: Str) -> Hosts? {
  if word == "any" { return :all }
  if word == "to" or word == "port" { return none }  // The address was left out.
  :network(addresses.read_network(word) catch e { return :unreadable("\"{word}\" {e.message}") })
}

fn read_protocol(word: Str) -> Span? {
  if word == "any" { return boxes.all_protocols }
  if Protocol.from_name(word) is some(named) { return Span.only(named.number) }
  Span.only(try u8.of(try word.parse_digits(10)))
}

fn read_ports(word: Str) -> Span? {
  (first, last) = word.cut('-')
  low = try u16.of(try first.parse_digits(10))
  high = try u16.of(try (last else first).parse_digits(10))
  if low <= high { Span { low, high } } else { none }
}

type Words { all: List<Str>, at: Size = 0 }

fn Words.is_done(self) -> Bool { @at == @all.size }

// Moves past the next word if it's this one.
fn Words.skip(edit self, keyword: Str) -> Bool {
  if @all.get(@at) != keyword { return false }
  @at += 1
  true
}

fn Words.read<T: Owned>(edit self, expected: Str, convert: fn(Str) -> T?) -> T {
  word = @all.get(@at) else fail @complaint(expected)
  value = convert(word) else fail @complaint(expected)
  @at += 1
  value
}

fn Words.complaint(self, expected: Str) -> Complaint {
  found = if @all.get(@at) is some(word) { "found \"{word}\"" } else { "the rule ends" }
  Complaint { message: "expected {expected}, but {found}" }
}

// Writes the packet as a rule would name it, or returns none if an address can't be confirmed.
pub fn write_packet(packet: Packet) -> Text? {
  protocol = if protocol_with(packet.protocol) is some(named) {
    "{named.name}"
  } else {
    "{packet.protocol}"
  }

  var source = try addresses.write(packet.family, packet.source)
  var destination = try addresses.write(packet.family, packet.destination)
  if has_ports(packet.protocol) {
    source.add(" port {packet.source_port}")
    destination.add(" port {packet.destination_port}")
  }

  "{protocol} from {source} to {destination}"
}
