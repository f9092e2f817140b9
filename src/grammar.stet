// The syntax in README.md, for the claims on the reader. Nothing here is built into the program.
import ./addresses
import ./boxes { Packet }
import ./firewall { Action, Group, Rule }
import ./lists { Item, Kind, Meaning, Selection }
import ./packet_sets { PacketSet }
import ./quotes
import ./spans { Span }
import ./statements { End, Statement, stands_for }

spec fn action_in(word: [u8]) -> Action? {
  if word == "allow" { :allow } else if word == "deny" { :deny } else { none }
}

// The numbers are IANA's.
spec fn protocol_named(word: [u8]) -> Int? {
  if word == "icmp" { return 1 }
  if word == "tcp" { return 6 }
  if word == "udp" { return 17 }
  if word == "gre" { return 47 }
  if word == "esp" { return 50 }
  if word == "ah" { return 51 }
  if word == "icmpv6" { return 58 }
  if word == "sctp" { return 132 }
  none
}

pub spec fn carries_ports(protocol: Int) -> Bool {
  protocol == 6 or protocol == 17 or protocol == 132
}

pub spec fn protocols_in(word: [u8]) -> Span? {
  if word == "any" { return Span { low: 0, high: 255 } }
  number = try (protocol_named(word) else word.parse_digits(10))
  if 0 <= number <= 255 { Span { low: number, high: number } } else { none }
}

pub spec fn ports_in(word: [u8]) -> Span? {
  (first, last) = word.cut('-')
  low = try first.parse_digits(10)
  high = try (last else first).parse_digits(10)
  if 0 <= low <= high <= 65_535 { Span { low, high } } else { none }
}

// Any word will do for an address, since an unreadable one is kept.
pub spec fn is_item(word: [u8], kind: Kind) -> Bool {
  match kind {
    :protocols => protocols_in(word) is not none
    :addresses => true
    :ports => ports_in(word) is not none
  }
}

// A group, with the different words that it stands for.
pub spec data Definition { name: List<u8>, kind: Kind, words: List<List<u8>>, list: List<u8> }

pub spec fn defines(definition: Definition, group: Group) -> Bool {
  opaque

  group.name == definition.name
    and group.kind == definition.kind
    and words_of(group.items) == definition.words
    and are_own_words(group.own_words, definition.list)
    and are_group_names(group.inner_groups, definition.list)
}

// Each of the words is written in the list, and isn't an @NAME.
pub spec fn are_own_words(words: [Text], list: [u8]) -> Bool {
  opaque

  every word in words {
    list.parts(',').has(word.bytes) and not word.starts_with("@")
  }
}

// These are just the NAMEs that the list has as @NAME.
pub spec fn are_group_names(groups: [Text], list: [u8]) -> Bool {
  opaque

  groups.map(name => name.bytes) == names_in(list.parts(','))
}

pub spec fn names_in(parts: [List<u8>]) -> [List<u8>] {
  last = parts.last() else return []
  names_in(parts[..parts.size - 1]) + if last.first() == '@' { [last[1..]] } else { [] }
}

pub spec fn group_named(name: [u8], groups: [Definition]) -> Definition? {
  last = groups.last() else return none
  if last.name == name { last } else { group_named(name, groups[..groups.size - 1]) }
}

// The words that one part of a list stands for, or none if it's a mistake.
pub spec fn opened(part: [u8], kind: Kind, groups: [Definition]) -> [List<u8>]? {
  opaque

  if (try part.first()) != '@' {
    return if is_item(part, kind) { [part] } else { none }
  }

  group = try group_named(part[1..], groups)
  if group.kind == kind { group.words } else { none }
}

pub spec fn is_list(list: [u8], kind: Kind, groups: [Definition]) -> Bool {
  opaque

  every part in list.parts(',') { opened(part, kind, groups) is not none }
}

pub spec fn words_in(list: [u8], kind: Kind, groups: [Definition]) -> [List<u8>] {
  opaque

  all_opened(list.parts(','), kind, groups)
}

pub spec fn all_opened(parts: [List<u8>], kind: Kind, groups: [Definition]) -> [List<u8>] {
  parts.flat_map(part => opened(part, kind, groups) else [])
}

// Each word once, in the order in which they first appear.
pub spec fn different(words: [List<u8>]) -> [List<u8>] {
  claim (every word in result { words.has(word) }) and every word in words { result.has(word) }

  last = words.last() else return []
  rest = words[..words.size - 1]
  if rest.has(last) { different(rest) } else { different(rest) + [last] }
}

pub spec fn is_name(word: [u8]) -> Bool {
  every byte in word { byte is 'a'..='z' | 'A'..='Z' | '0'..='9' | '-' | '_' }
}

spec fn kind_in(word: [u8]) -> Kind? {
  if word == "protocols" { return :protocols }
  if word == "addresses" { return :addresses }
  if word == "ports" { :ports } else { none }
}

// Returns none unless the words after "group" are KIND NAME LIST, with a new name.
pub spec fn definition_of(words: [List<u8>], groups: [Definition]) -> Definition? {
  opaque

  if words.size != 4 { return none }
  (kind, name, list) = (try kind_in(words[1]), words[2], words[3])
  if not is_name(name) or group_named(name, groups) is not none { return none }
  if not is_list(list, kind, groups) { return none }
  Definition { name, kind, words: different(words_in(list, kind, groups)), list }
}

// What a rule says of one field, and the position of the word after that.
pub spec data Phrase {
  words: [List<u8>],
  exceptions: [List<u8>],
  next: Int,
  list: [u8]? = none,  // as it's written
  excepted_list: [u8]? = none,
}

pub spec fn list_at(words: [List<u8>], at: Int, kind: Kind, groups: [Definition]) -> [List<u8>]? {
  opaque

  list = try words.get(at)
  if list != "to" and list != "port" and is_list(list, kind, groups) {
    words_in(list, kind, groups)
  } else {
    none
  }
}

pub spec fn phrase_at(words: [List<u8>], at: Int, kind: Kind, groups: [Definition]) -> Phrase? {
  opaque

  included = try list_at(words, at, kind, groups)
  if words.get(at + 1) != "except" {
    return Phrase { words: included, exceptions: [], next: at + 1, list: words.get(at) }
  }

  Phrase {
    words: included,
    exceptions: try list_at(words, at + 2, kind, groups),
    next: at + 3,
    list: words.get(at),
    excepted_list: words.get(at + 2),
  }
}

// One half of a rule: KEYWORD ADDRESS [port PORTS]
pub spec data Clause { hosts: Phrase, ports: Phrase }

pub spec fn clause_at(
  words: [List<u8>],
  at: Int,
  keyword: [u8],
  may_have_ports: Bool,
  groups: [Definition],
) -> Clause? {
  opaque

  if words.get(at) != keyword { return none }
  hosts = try phrase_at(words, at + 1, :addresses, groups)
  if words.get(hosts.next) != "port" {
    return Clause { hosts, ports: Phrase { words: ["any"], exceptions: [], next: hosts.next } }
  }

  if not may_have_ports { return none }
  Clause { hosts, ports: try phrase_at(words, hosts.next + 1, :ports, groups) }
}

pub spec fn all_carry_ports(protocols: [List<u8>]) -> Bool {
  opaque

  every word in protocols {
    protocols_in(word) is some(span) and span.low == span.high and carries_ports(span.low)
  }
}

pub spec data Sentence { action: Action, protocol: Phrase, from: Clause, to: Clause }

// Returns none if the words aren't a rule.
pub spec fn sentence_of(words: [List<u8>], groups: [Definition]) -> Sentence? {
  opaque

  action = try action_in(try words.get(0))
  protocol = try phrase_at(words, 1, :protocols, groups)
  may_have_ports = all_carry_ports(protocol.words)
  from = try clause_at(words, protocol.next, "from", may_have_ports, groups)
  to = try clause_at(words, from.ports.next, "to", may_have_ports, groups)
  if to.ports.next == words.size { Sentence { action, protocol, from, to } } else { none }
}

// What an address stands for depends on the answers that the C library has given.
pub spec fn names_hosts(word: [u8], meaning: Meaning) -> Bool {
  (word == "any") == (meaning is :all)
    and meaning is not :numbers(_)
    and (if meaning is :network(network) { addresses.was_read(word, network) })
    and if meaning is :unreadable(_) {
      any addresses.read_network(text) failed _ { text.bytes == word }
    }
}

// A protocol or a port means what its word says. Ports are only "any" where they're left out.
pub spec fn has_its_numbers(item: Item, kind: Kind) -> Bool {
  opaque

  match kind {
    :protocols => item.meaning is :numbers(span) and protocols_in(item.word) == span
    :addresses => true
    :ports => (item.meaning is :numbers(span) and ports_in(item.word) == span)
      or (item.meaning is :all and item.word == "any")
  }
}

pub spec fn words_of(items: [Frozen<Item>]) -> [List<u8>] { items.map(item => item.word.bytes) }

// There's one item for each different word.
pub spec fn are_items(items: [Frozen<Item>], words: [List<u8>]) -> Bool {
  words_of(items) == different(words)
}

pub spec fn names(phrase: Phrase, selection: Selection, kind: Kind) -> Bool {
  are_items(selection.items, phrase.words)
    and are_items(selection.exceptions, phrase.exceptions)
    and every item in selection.all() { has_its_numbers(item.value, kind) }
    and are_named_in(selection.groups, phrase.list)
    and are_named_in(selection.excepted_groups, phrase.excepted_list)
}

pub spec fn are_named_in(groups: [Text], list: [u8]?) -> Bool {
  if list is some(written) { are_group_names(groups, written) } else { groups.size == 0 }
}

pub spec fn names_end(clause: Clause, end: End) -> Bool {
  names(clause.hosts, end.hosts, :addresses) and names(clause.ports, end.ports, :ports)
}

pub spec fn spells(words: [List<u8>], groups: [Definition], statement: Statement) -> Bool {
  sentence_of(words, groups) is some(sentence)
    and statement.action == sentence.action
    and names(sentence.protocol, statement.protocol, :protocols)
    and names_end(sentence.from, statement.source)
    and names_end(sentence.to, statement.destination)
}

// An editor may show this as several lines. The characters are those at which Unicode always breaks
// a line, apart from LF.
pub spec fn looks_like_several(line: Str) -> Bool {
  line.trim().chars.any(char => Int(char) is 0x0b..=0x0d | 0x85 | 0x2028 | 0x2029)
}

// The words of the line, without its comment.
pub spec fn words_on(line: [u8]) -> [List<u8>] { line.cut('#').0.word_list() }

spec fn has_content(line: Str) -> Bool { not line.cut('#').0.is_blank() }

spec fn holds_group(line: Str) -> Bool { has_content(line) and words_on(line).first() == "group" }

pub spec fn holds_rule(line: Str) -> Bool { has_content(line) and not holds_group(line) }

// The groups that these lines define.
pub spec fn groups_in(lines: [Str]) -> [Definition] {
  last = lines.last() else return []
  groups_after(last, groups_in(lines[..lines.size - 1]))
}

pub spec fn groups_after(line: Str, groups: [Definition]) -> [Definition] {
  opaque

  if holds_group(line) and definition_of(words_on(line), groups) is some(group) {
    return groups + [group]
  }

  groups
}

pub spec fn is_well_formed(line: Str, groups: [Definition]) -> Bool {
  (if holds_group(line) { definition_of(words_on(line), groups) is not none })
    and if holds_rule(line) { sentence_of(words_on(line), groups) is not none }
}

// The rule matches just the packets that the words describe, and quotes them.
pub spec fn is_reading_of(rule: Rule, words: [List<u8>], groups: [Definition]) -> Bool {
  rule.text == words.join(" ")
    and quotes.is_shortened(rule.short_text, rule.text)
    and any statement: Statement {
      spells(words, groups, statement)
        and stands_for(rule, statement)
        and every item in statement.addresses() { names_hosts(item.word, item.meaning) }
    }
}

// The two packets differ only in ports that their protocol doesn't have, so they're written alike.
pub spec fn look_alike(one: Packet, other: Packet) -> Bool {
  one.family == other.family
    and one.protocol == other.protocol
    and one.source == other.source
    and one.destination == other.destination
    and if carries_ports(one.protocol) {
      one.source_port == other.source_port and one.destination_port == other.destination_port
    }
}

// Whether the set has a packet depends only on what's written of that packet.
pub spec fn goes_by_looks(packets: PacketSet) -> Bool {
  every one: Packet {
    every other: Packet {
      if look_alike(one, other) { packets.has(one) == packets.has(other) }
    }
  }
}

pub spec fn is_any_port(ports: Selection) -> Bool {
  ports.items.size == 1 and ports.items[0].meaning is :all and ports.exceptions.size == 0
}

pub spec fn only_has_ports_if_carried(statement: Statement) -> Bool {
  (is_any_port(statement.source.ports) and is_any_port(statement.destination.ports))
    or every item in statement.protocol.items { is_one_with_ports(item.meaning) }
}

pub spec fn is_one_with_ports(protocol: Meaning) -> Bool {
  protocol is :numbers(span) and span.low == span.high and carries_ports(span.low)
}

pub proof fn ports_need_not_be_shown(rule: Rule, statement: Statement) {
  require stands_for(rule, statement), only_has_ports_if_carried(statement)
  claim goes_by_looks(rule.packets) and items_go_by_looks(rule)

  // Ports that are left out are a list of one, so they're never judged as items.
  prove every rule_item in rule.items { statement.selection(rule_item.field).items.size >= 2 }
}

// The same is true of the rule when it's cut down to any of its items.
pub spec fn items_go_by_looks(rule: Rule) -> Bool {
  every rule_item in rule.items {
    every one: Packet {
      every other: Packet {
        if look_alike(one, other) and rule.matches(one) {
          rule_item.admits(one) == rule_item.admits(other)
        }
      }
    }
  }
}

spec fn end_text(protocol: u8, address: [u8], port: u16) -> [u8] {
  if carries_ports(protocol) { address + " port {port}" } else { address }
}

// The words for a packet's protocol and addresses.
pub spec data Names { protocol: [u8], source: [u8], destination: [u8] }

spec fn is_spelled_with(names: Names, text: [u8], packet: Packet) -> Bool {
  opaque

  source = end_text(packet.protocol, names.source, packet.source_port)
  destination = end_text(packet.protocol, names.destination, packet.destination_port)
  protocols_in(names.protocol) == Span.only(packet.protocol)
    and text == names.protocol + " from " + source + " to " + destination
}

pub spec fn shows_with(names: Names, text: [u8], packet: Packet) -> Bool {
  is_spelled_with(names, text, packet)
    and addresses.was_written(packet.family, packet.source, names.source)
    and addresses.was_written(packet.family, packet.destination, names.destination)
}

// The text gives everything that `look_alike` compares, each part in its own place.
pub spec fn shows(text: [u8], packet: Packet) -> Bool {
  any names: Names { shows_with(names, text, packet) }
}
