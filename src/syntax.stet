// The text of rules and packets. A rule is one line, and # starts a comment:
//
//     ACTION PROTOCOL from ADDRESS [port PORTS] to ADDRESS [port PORTS]
//
// PROTOCOL, ADDRESS and PORTS are each LIST [except LIST].
part list_syntax

import ./addresses
import ./boxes { Packet }
import ./firewall { Action, Firewall, Group, Rule }
import ./grammar {
  Definition, clause_at, groups_in, holds_rule, is_reading_of, sentence_of, words_on,
}
import ./lists { Item, Kind, Meaning, Selection }
import ./quotes
import ./spans { Span }
import ./statements { End, Statement }

// A mistake in anything but an address. An unreadable address is kept with its rule.
pub data Mistake { line: Int, message: Text }

type Complaint { message: Text }

table Protocol | number: u8 | has_ports: Bool {
  icmp         | 1          | false
  tcp          | 6          | true
  udp          | 17         | true
  gre          | 47         | false
  esp          | 50         | false
  ah           | 51         | false
  icmpv6       | 58         | false
  sctp         | 132        | true
}

fn protocol_with(number: i128) -> Protocol? {
  Protocol.all.first_where(each => each.number == number)
}

fn has_ports(number: i128) -> Bool {
  claim result == grammar.carries_ports(number)

  protocol_with(number)?.has_ports else false
}

pub fn read_firewall(text: Str) -> Firewall {
  spec lines = text.lines()

  // There's one rule for each line that's not a comment or a group, in order, and it's what that
  // says.
  claim if succeeds {
    result.rules.map(rule => rule.line - 1)
      == range_list(0, lines.size).filter(at => holds_rule(lines[at]))
  }

  claim if succeeds {
    every rule in result.rules {
      1 <= rule.line <= lines.size
        and is_reading_of(rule, words_on(lines[rule.line - 1]), groups_in(lines[..rule.line - 1]))
    }
  }

  // The groups are those that the lines define, in order.
  claim if succeeds { are_defined(result.groups, groups_in(lines)) }
  claim if succeeds {
    every group in result.groups {
      every item in group.items {
        grammar.has_its_numbers(item.value, group.kind)
          and if group.kind == :addresses { grammar.names_hosts(item.word, item.meaning) }
      }
    }
  }

  // No comment runs on over what the operator sees as the next line.
  claim if succeeds {
    every line in lines { not grammar.looks_like_several(line) }
  }

  // An example can leave out the ports of a protocol that has none, since no rule looks at them.
  claim if succeeds {
    every rule in result.rules {
      grammar.goes_by_looks(rule.packets) and grammar.items_go_by_looks(rule)
    }
  }

  // A group's mistake refuses the file, even if nothing uses that group.
  claim if succeeds {
    every at, line in lines { grammar.is_well_formed(line, groups_in(lines[..at])) }
  }

  // A line is only refused if it looks like several, or is neither a rule nor a group.
  claim if fails Mistake { line, .. } {
    1 <= line <= lines.size
      and (grammar.looks_like_several(lines[line - 1])
        or not grammar.is_well_formed(lines[line - 1], groups_in(lines[..line - 1])))
  }

  var rules = List<Rule>(), groups = Groups {}
  for index, whole_line in text.lines() {
    invariant groups.defined == groups_in(lines[..index])
    invariant every item: Item {
      if groups.has_address(item) { grammar.names_hosts(item.word, item.meaning) }
    }

    // So far there's one rule for each line that holds one, read with the groups above that line.
    invariant rules.map(rule => rule.line - 1)
      == range_list(0, index).filter(at => holds_rule(lines[at]))
    invariant every rule in rules {
      1 <= rule.line <= lines.size
        and is_reading_of(rule, words_on(lines[rule.line - 1]), groups_in(lines[..rule.line - 1]))
    }

    line = index + 1
    read = read_line(line, whole_line, edit groups) catch e {
      fail Mistake { line, message: e.message }
    }

    if take read is some(rule) { rules.push(rule) }
  }

  Firewall { rules, groups: groups.by_name.values() }
}

// Returns none if the line is blank, or defines a group.
fn read_line(line: Int, text: Str, edit groups: Groups) -> Rule? {
  spec defined = old groups.defined
  claim succeeds == (not grammar.looks_like_several(text) and grammar.is_well_formed(text, defined))
  claim if succeeds { groups.defined == grammar.groups_after(text, defined) }
  claim if succeeds { (result is not none) == holds_rule(text) }
  claim if succeeds and result is some(rule) { is_rule_for(rule, line, words_on(text), old groups) }
  claim adds_only_what_it_reads(old groups, groups)

  if has_stray_break(text) {
    fail Complaint { message: "has a line break that isn't LF or CR LF" }
  }

  (content, _) = text.cut('#')
  if content.is_blank() { return none }
  var words = Words { all: content.words().list() }
  if not words.skip("group") { return read_rule(line, edit words, groups) }
  groups.define(line, edit words)
  none
}

spec fn is_rule_for(rule: Rule, line: Int, words: [List<u8>], groups: Groups) -> Bool {
  rule.line == line
    and rule.text == words.join(" ")
    and quotes.is_shortened(rule.short_text, rule.text)
    and grammar.goes_by_looks(rule.packets)
    and grammar.items_go_by_looks(rule)
    and any statement: Statement {
      grammar.spells(words, groups.defined, statement)
        and statements.stands_for(rule, statement)
        and are_vouched_for(statement.addresses(), groups)
    }
}

// A spare CR at either end of the line, as in CR CR LF, does no harm.
fn has_stray_break(line: Str) -> Bool {
  claim result == grammar.looks_like_several(line)

  line.trim().chars
    .any(char => char is '\r' | '\u{b}' | '\u{c}' | '\u{85}' | '\u{2028}' | '\u{2029}')
}

fn read_rule(line: Int, edit words: Words, groups: Groups) -> Rule {
  proved require words.at == 0
  claim succeeds == (sentence_of(old words.all, groups.defined) is not none)
  claim if succeeds { is_rule_for(result, line, old words.all, groups) }

  statement = read_statement(edit words, groups)
  rule = statement.rule(line, words.all.join(" "))
  proof grammar.ports_need_not_be_shown(rule, statement)
  rule
}

fn read_statement(edit words: Words, groups: Groups) -> Statement {
  proved require words.at == 0
  claim words.all == old words.all
  claim succeeds == (sentence_of(words.all, groups.defined) is not none)
  claim if succeeds { grammar.spells(words.all, groups.defined, result) }
  claim if succeeds { are_vouched_for(result.addresses(), groups) }
  claim if succeeds { grammar.only_has_ports_if_carried(result) }

  first = words.next("allow or deny")
  action = Action.from_name(first) else fail unexpected(first, "allow or deny")
  protocol = read_selection(edit words, :protocols, groups)

  // A packet of any other protocol has no ports, so no rule may tell two of them apart by one.
  may_have_ports = all_have_ports(protocol.items)
  prove grammar.phrase_at(words.all, 1, :protocols, groups.defined) is some(phrase)
    and may_have_ports == grammar.all_carry_ports(phrase.words)
  source = read_end(edit words, "from", may_have_ports, groups)
  destination = read_end(edit words, "to", may_have_ports, groups)
  words.finish()
  Statement { action, protocol, source, destination }
}

fn all_have_ports(protocols: [Frozen<Item>]) -> Bool {
  proved require every item in protocols { grammar.has_its_numbers(item.value, :protocols) }
  claim result == grammar.all_carry_ports(grammar.words_of(protocols))
  claim result == every item in protocols { grammar.is_one_with_ports(item.meaning) }

  protocols.all(item => {
    item.meaning is :numbers(span) and span.low == span.high and has_ports(span.low)
  })
}

fn read_end(edit words: Words, keyword: Str, may_have_ports: Bool, groups: Groups) -> End {
  spec expected = clause_at(old words.all, old words.at, keyword, may_have_ports, groups.defined)
  claim words.all == old words.all
  claim succeeds == (expected is not none)
  claim if succeeds and expected is some(clause) {
    grammar.names_end(clause, result) and words.at == clause.ports.next
  }

  claim if succeeds { are_vouched_for(result.hosts.all(), groups) }
  claim if succeeds { may_have_ports or grammar.is_any_port(result.ports) }

  if not words.skip(keyword) { fail words.complaint("\"{keyword}\"") }
  hosts = read_selection(edit words, :addresses, groups)
  if not words.skip("port") {
    return End {
      hosts,
      ports: Selection { items: [Frozen.of(Item { word: "any", meaning: :all })] },
    }
  }

  if not may_have_ports {
    fail Complaint { message: "only tcp, udp and sctp have ports" }
  }

  End { hosts, ports: read_selection(edit words, :ports, groups) }
}

fn read_selection(edit words: Words, kind: Kind, groups: Groups) -> Selection {
  spec expected = grammar.phrase_at(old words.all, old words.at, kind, groups.defined)
  claim words.all == old words.all
  claim succeeds == (expected is not none)
  claim if succeeds and expected is some(phrase) {
    grammar.names(phrase, result, kind) and words.at == phrase.next
  }

  claim if succeeds { are_read(result.all(), kind, groups) }

  (items, names) = read_next_list(edit words, kind, groups)
  if not words.skip("except") { return Selection { items, groups: names } }
  (exceptions, excepted_groups) = read_next_list(edit words, kind, groups)
  Selection { items, groups: names, exceptions, excepted_groups }
}

// Returns the list's items, and the groups that it names.
fn read_next_list(
  edit words: Words,
  kind: Kind,
  groups: Groups,
) -> (List<Frozen<Item>>, List<Text>) {
  spec expected = grammar.list_at(old words.all, old words.at, kind, groups.defined)
  claim words.all == old words.all
  claim succeeds == (expected is not none)
  claim if succeeds and expected is some(opened) { grammar.are_items(result.0, opened) }
  claim if succeeds {
    grammar.are_named_in(result.1, words.all.get(old words.at)?.bytes)
  }

  claim if succeeds {
    are_read(result.0, kind, groups) and words.at == old words.at + 1
  }

  list = words.next(kind.expected)
  if list == "to" or list == "port" { fail unexpected(list, kind.expected) }  // It was left out.
  (read_list(list, kind, groups), group_names(list))
}

type Words { all: List<Str>, at: Size = 0 }

fn Words.subject(self) -> Str {
  if @all.first() == "group" { "group" } else { "rule" }
}

fn Words.finish(self) {
  if @at != @all.size { fail @complaint("the end of the {@subject()}") }
}

// Moves past the next word if it's this one.
fn Words.skip(edit self, keyword: Str) -> Bool {
  if @all.get(@at) != keyword { return false }
  @at += 1
  true
}

fn Words.next(edit self, expected: Str) -> Text {
  word = @all.get(@at) else fail @complaint(expected)
  @at += 1
  word
}

fn Words.complaint(self, expected: Str) -> Complaint {
  if @all.get(@at) is some(word) { return unexpected(word, expected) }
  Complaint { message: "expected {expected}, but the {@subject()} ends" }
}

fn unexpected(word: Str, expected: Str) -> Complaint {
  Complaint { message: "expected {expected}, but found {quoted(word)}" }
}

// A byte outside printable ASCII is written as \xNN, since it may be invisible or look like
// another. Unlike codec.escape_bytes, this leaves quotes and backslashes alone.
fn quoted(word: Str) -> Text {
  var text = ""
  for byte in word.bytes {
    if byte is ' '..='~' { text.push(byte) } else { text.add("\\x{byte.hex(2)}") }
  }

  "\"{text}\""
}

// Writes the packet as a rule would name it, or returns none if an address can't be confirmed.
pub fn write_packet(packet: Packet) -> Text? {
  claim if result is some(text) { grammar.shows(text, packet) }
  claim if result is none {
    addresses.failed_second_parse(packet.family, packet.source)
      or addresses.failed_second_parse(packet.family, packet.destination)
  }

  protocol = write_protocol(packet.protocol)
  var source = try addresses.write(packet.family, packet.source)
  var destination = try addresses.write(packet.family, packet.destination)
  spec names = grammar.Names { protocol, source, destination }
  if has_ports(packet.protocol) {
    source.add(" port {packet.source_port}")
    destination.add(" port {packet.destination_port}")
  }

  text = "{protocol} from {source} to {destination}"
  prove grammar.shows_with(names, text, packet)
  text
}

fn write_protocol(number: u8) -> Text {
  claim grammar.protocols_in(result) == Span.only(number)

  if protocol_with(number) is some(named) { "{named.name}" } else { "{number}" }
}
