// Sorts the verdicts into sections, and writes them out.
must only panic explicitly

part report_terms

import printf
import ./boxes { Field, Packet }
import ./findings { Finding, are_findings }
import ./firewall { Action, Rule }
import ./grammar { shows }
import ./group_findings { GroupFinding }
import ./line_ranges
import ./outline { Topic }
import ./packet_sets { PacketSet }
import ./syntax
import ./verdicts { Hider, Verdict, is_right, takes }

// The C library didn't read an example's address back as it had written it.
pub data UnconfirmedExample {}

// The sections of rules are printed in this order. The one on groups comes before the last.
table Section           | title: Str {
  hidden_by_allow       | "Blocking rules hidden by permissive ones"
  items_hidden_by_allow | "Blocking rules with items hidden by permissive ones"
  hidden_by_deny        | "Permissive rules hidden by blocking ones"
  redundant             | "Other unreachable rules"
  undecided             | "Undecided rules"
  reachable             | "Reachable rules"
}

fn section_of(verdict: Verdict, found: [Finding], rule: Rule, earlier: [Rule]) -> Section {
  proved require names_only(verdict, earlier) and are_findings(found, verdict, rule, earlier)
  claim if is_right(verdict, rule, earlier) { belongs_in(result, verdict, found, rule, earlier) }

  match verdict {
    :reachable(_) if lets_an_item_through(found, rule, earlier) => :items_hidden_by_allow
    :reachable(_) => :reachable
    :undecided(_) => :undecided
    :unreachable(hiders) => {
      if hiders.all(hider => earlier[hider.index].action == rule.action) { return :redundant }
      match rule.action {
        :deny => :hidden_by_allow
        :allow => :hidden_by_deny
      }
    }
  }
}

fn lets_an_item_through(found: [Finding], rule: Rule, earlier: [Rule]) -> Bool {
  proved require every finding in found { findings.is_true(finding, rule, earlier) }
  claim result == has_leaking_item(found, rule, earlier)

  if rule.action != :deny { return false }
  for finding in found {
    if has_permissive_hider(finding, earlier) { return true }
  }

  false
}

fn has_permissive_hider(finding: Finding, earlier: [Rule]) -> Bool {
  proved require verdicts.is_right_for(finding.verdict, finding.packets, earlier)
  claim result
    == (finding.verdict is :unreachable(_) and is_overridden(finding.packets, :deny, earlier))

  finding.verdict is :unreachable(hiders)
    and hiders.any(hider => earlier[hider.index].action == :allow)
}

// All that the report says of one rule.
type Entry {
  section: Section,
  text: Text,
  lines: ProofOnly<List<Text>>,  // the part of the text that gives its own verdict
  notes: ProofOnly<List<Note>>,  // the part that names its items
}

// All that it says of one item.
type Note {
  text: Text,
  lines: ProofOnly<List<Text>>,  // the part of the text below its heading
}

pub fn write(
  rules: [Rule],
  judged: [Verdict],
  found: [List<Finding>],
  groups: [GroupFinding],
) -> Text {
  require judged.size == rules.size and found.size == rules.size
  proved require every at, verdict in judged { is_right(verdict, rules[at], rules[..at]) }
  proved require every at, own in found { are_findings(own, judged[at], rules[at], rules[..at]) }
  claim if succeeds { is_report(result, rules, judged, found, groups) }

  // There's always a report, unless an example's address fails its second parse.
  claim if fails { syntax.write_packet returned none }

  // If a dead blocking rule has packets that are let through, the report opens with the alarm.
  claim if succeeds and any at, rule in rules {
    rule.action == :deny
      and judged[at] is :unreachable(_)
      and is_overridden(rule.packets, :deny, rules[..at])
  } {
    result.starts_with("Blocking rules hidden by permissive ones (")
  }

  var entries = List<Entry>()
  for at in 0..rules.size {
    invariant entries.size == at and are_entries(entries, rules, judged, found)

    next = entry_for(at, rules, judged, found)

    // is_entry speaks of the C library's calls so far. It still holds now that there are more.
    prove every done, entry in entries {
      is_entry(entry, judged[done], found[done], rules[done], rules)
    }

    entries.push(next)
  }

  lay_out(entries, groups) + summary(judged)
}

fn entry_for(at: Size, rules: [Rule], judged: [Verdict], found: [List<Finding>]) -> Entry {
  require at < rules.size and at < judged.size and at < found.size
  proved require is_right(judged[at], rules[at], rules[..at])
  proved require are_findings(found[at], judged[at], rules[at], rules[..at])
  claim if succeeds {
    belongs_in(result.section, judged[at], found[at], rules[at], rules[..at])
  }

  claim if succeeds { is_entry(result, judged[at], found[at], rules[at], rules) }

  rule = rules[at]
  section = section_of(judged[at], found[at], rule, rules[..at])
  lines = reasons(judged[at], rule, rules)
  notes = notes_for(found[at], rule, rules)
  text = "  {numbered(rule.line, rule.text)}\n{indent(lines, "    ")}{join_notes(notes)}"
  Entry { section, text, lines: proof_only(lines), notes: proof_only(notes) }
}

fn lay_out(entries: [Entry], groups: [GroupFinding]) -> Text {
  claim result == all_sections(entries, groups)
  claim if any entry in entries { entry.section == :hidden_by_allow } {
    result.starts_with("Blocking rules hidden by permissive ones (")
  }

  var report = ""
  for section in Section.all {
    if section == :reachable { report.add(write_groups(groups)) }
    report.add(write_section(section, entries))
  }

  report
}

fn write_groups(groups: [GroupFinding]) -> Text {
  claim result == groups_text(groups)

  if groups.is_empty() { return "" }
  var text = "Groups with unreachable items ({groups.size})\n"
  for group in groups { text.add(write_group(group)) }
  text + "\n"
}

fn write_group(group: GroupFinding) -> Text {
  claim result == group_text(group)

  heading = "  line {group.line}: group {group.kind.name} {group.name}\n"
  heading + "    unreachable: {group.words.join(",")}\n"
}

fn write_section(section: Section, entries: [Entry]) -> Text {
  claim result == section_text(section, entries)

  count = entries.count(entry => entry.section == section)
  if count == 0 { return "" }
  var text = "{section.title} ({count})\n"
  for entry in entries {
    if entry.section == section { text.add(entry.text) }
  }

  text + "\n"
}

fn notes_for(found: [Finding], rule: Rule, rules: [Rule]) -> List<Note> {
  proved require every finding in found { names_only(finding.verdict, rules) }
  claim if succeeds { tell_each(result, found, rules) }

  var notes = List<Note>()
  for at, finding in found {
    invariant tell_each(notes, found[..at], rules)

    notes.push(note_for(finding, rule, rules))
  }

  notes
}

fn join_notes(notes: [Note]) -> Text {
  claim result == notes.flat_map(note => note.text.bytes)

  var text = ""
  for note in notes { text.add(note.text) }
  text
}

fn note_for(finding: Finding, rule: Rule, rules: [Rule]) -> Note {
  proved require names_only(finding.verdict, rules)
  claim if succeeds { tells_finding(result, finding, rules) }

  state: Str = if finding.verdict is :unreachable(_) { "unreachable" } else { "undecided" }
  heading = "    {label(finding.rule_item.field)} {finding.rule_item.item.word} is {state}\n"
  lines = reasons(finding.verdict, rule, rules)
  Note { text: heading + indent(lines, "      "), lines: proof_only(lines) }
}

table label(field: Field) -> Str {
  :protocol         => "protocol"
  :source           => "source"
  :source_port      => "source port"
  :destination      => "destination"
  :destination_port => "destination port"
}

fn indent(lines: [Text], margin: Str) -> Text {
  claim result == indented(lines, margin)

  var text = ""
  for line in lines { text.add("{margin}{line}\n") }
  text
}

fn reasons(verdict: Verdict, rule: Rule, rules: [Rule]) -> List<Text> {
  proved require names_only(verdict, rules)
  claim if succeeds { explain(result, verdict, rules) }

  match verdict {
    :reachable(packet) => [with_example("reached by ", packet)]
    :unreachable(hiders) if hiders.is_empty() => ["matches no packet, since {why_empty(rule)}"]
    :unreachable(hiders) => hider_lines(hiders, rules)
    :undecided(:unreadable_address) =>
      rule.unreadable.filter_map(item => printf.replace_control_chars(try item.value.problem()))
    :undecided(:behind_unreadable(index)) => [
      "may be hidden by an unreadable rule, such as {quote(rules[index])}",
    ]
    :undecided(:too_many_boxes) => [
      "the boxes grew too numerous; a higher --max-boxes may decide it",
    ]
  }
}

fn why_empty(rule: Rule) -> Str {
  if rule.is_emptied { return "an exception leaves nothing" }
  "one address is IPv4 and the other is IPv6"
}

fn hider_lines(hiders: [Hider], rules: [Rule]) -> List<Text> {
  proved require every hider in hiders { hider.index < rules.size }
  claim if succeeds {
    name_hiders(result, outline.topics_for(hiders, rules), rules)
  }

  unreadable = unreadable_indexes(rules)
  topics = outline.of(hiders, rules)
  var lines = List<Text>()
  for at, topic in topics {
    invariant name_hiders(lines, topics[..at], rules)

    lines.push(match topic {
      :hider(hider) => "hidden by {quote(rules[hider.index])}"
      :fate(hider) => fate_line(hider, rules, unreadable)
      :more(rest) => brief_line(rest, rules)
    })
  }

  lines
}

fn brief_line(hiders: [Hider], rules: [Rule]) -> Text {
  proved require hiders.size > 0 and every hider in hiders { hider.index < rules.size }
  proved require outline.have_one_action(hiders, rules)
  claim names_briefly(result, hiders, rules)

  action = rules[hiders[0].index].action
  lines = line_ranges.write(hiders.map(hider => rules[hider.index].line))
  "hidden by {hiders.size} more {action.name} rules: lines {lines}"
}

// A rule may have thousands of hiders, so they don't each look through the readable rules.
fn unreadable_indexes(rules: [Rule]) -> List<Size> {
  claim are_unreadable(result, rules)

  var indexes = List<Size>()
  for index, rule in rules {
    if not rule.is_readable() { indexes.push(index) }
  }

  indexes
}

// A hider is the first readable match for its packet, so only an unreadable rule can come sooner.
fn fate_line(hider: Hider, rules: [Rule], unreadable: [Size]) -> Text {
  require hider.index < rules.size
  proved require are_unreadable(unreadable, rules)
  claim if succeeds {
    tells_fate(result, hider.packet, rules[hider.index], rules[..hider.index])
  }

  action = rules[hider.index].action
  sooner = find_unreadable_match(hider, rules, unreadable)
    else return with_fate("  which ", action, hider.packet)
  other = rules[..hider.index][sooner]
  with_fate(unless_taken_by(other), action, hider.packet)
}

fn find_unreadable_match(hider: Hider, rules: [Rule], unreadable: [Size]) -> Size? {
  proved require hider.index < rules.size and are_unreadable(unreadable, rules)
  claim if result is some(at) {
    at < hider.index and not rules[at].is_readable() and rules[at].matches(hider.packet)
  }

  claim if result is none {
    every other in rules[..hider.index] { other.is_readable() or not other.matches(hider.packet) }
  }

  unreadable.first_where(at => at < hider.index and rules[at].matches(hider.packet))
}

fn unless_taken_by(rule: Rule) -> Text {
  claim result == which_unless(rule)

  "  which, unless unreadable line {rule.line} takes it first, "
}

fn with_fate(lead: Str, action: Action, packet: Packet) -> Text {
  claim if succeeds { gives_packet(result, lead.bytes + does(action), packet) }

  with_example("{lead}{verb(action)} ", packet)
}

table verb(action: Action) -> Str {
  :allow => "lets through"
  :deny  => "blocks"
}

fn quote(rule: Rule) -> Text { numbered(rule.line, rule.short_text) }

fn numbered(line: Int, text: Str) -> Text { "line {line}: {printf.replace_control_chars(text)}" }

fn with_example(lead: Str, packet: Packet) -> Text {
  claim if succeeds { gives_packet(result, lead, packet) }

  example = syntax.write_packet(packet) else fail UnconfirmedExample {}
  "{lead}{example}"
}

fn summary(judged: [Verdict]) -> Text {
  claim result == summary_text(judged)

  unreachable = judged.count(verdict => verdict is :unreachable(_))
  undecided = judged.count(verdict => verdict is :undecided(_))
  reachable = judged.count(verdict => verdict is :reachable(_))
  total = "{judged.size} {if judged.size == 1 { "rule" } else { "rules" }}"
  "{total}: {unreachable} unreachable, {undecided} undecided, {reachable} reachable\n"
}
