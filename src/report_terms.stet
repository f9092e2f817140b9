// What a right report is, for the claims in report.stet. Nothing here is built into the program.
part of report

// An earlier rule takes one of these packets, and does the opposite of `action` with it.
spec fn is_overridden(packets: PacketSet, action: Action, earlier: [Rule]) -> Bool {
  any index in 0..earlier.size {
    earlier[index].action != action
      and any packet: Packet { packets.has(packet) and takes(earlier, index, packet) }
  }
}

// The rule would block the packets of an unreachable item, but some of them are let through.
spec fn has_leaking_item(found: [Finding], rule: Rule, earlier: [Rule]) -> Bool {
  rule.action == :deny and any finding in found {
    finding.verdict is :unreachable(_) and is_overridden(finding.packets, :deny, earlier)
  }
}

spec fn belongs_in(
  section: Section,
  verdict: Verdict,
  found: [Finding],
  rule: Rule,
  earlier: [Rule],
) -> Bool {
  opaque

  is_unreachable = verdict is :unreachable(_)
  is_opposed = is_overridden(rule.packets, rule.action, earlier)
  match section {
    :hidden_by_allow => is_unreachable and rule.action == :deny and is_opposed
    :items_hidden_by_allow => verdict is :reachable(_) and has_leaking_item(found, rule, earlier)
    :hidden_by_deny => is_unreachable and rule.action == :allow and is_opposed
    :redundant => is_unreachable and not is_opposed
    :undecided => verdict is :undecided(_)
    :reachable => verdict is :reachable(_) and not has_leaking_item(found, rule, earlier)
  }
}

// Each rule that the verdict names is one of these.
spec fn names_only(verdict: Verdict, rules: [Rule]) -> Bool {
  match verdict {
    :unreachable(hiders) => every hider in hiders { hider.index < rules.size }
    :undecided(:behind_unreadable(index)) => index < rules.size
    :reachable(_) | :undecided(_) => true
  }
}

spec fn cites(text: [u8], lead: [u8], rule: Rule) -> Bool {
  opaque

  text == lead + "line {rule.line}: {printf.replace_control_chars(rule.short_text)}"
}

spec fn gives_packet(text: [u8], lead: [u8], packet: Packet) -> Bool {
  text.starts_with(lead) and shows(text[lead.size..], packet)
}

// There's a line for each topic of the hiders' outline, in order.
spec fn name_hiders(lines: [Text], topics: [Topic], rules: [Rule]) -> Bool {
  lines.size == topics.size and every at, topic in topics { tells(lines[at], topic, rules) }
}

spec fn tells(text: [u8], topic: Topic, rules: [Rule]) -> Bool {
  match topic {
    :hider(hider) => hider.index < rules.size and cites(text, "hidden by ", rules[hider.index])
    :fate(hider) => hider.index < rules.size
      and tells_fate(text, hider.packet, rules[hider.index], rules[..hider.index])
    :more(hiders) => names_briefly(text, hiders, rules)
  }
}

// The text has the count of the hiders, the action that's true of them all, and just their lines.
spec fn names_briefly(text: [u8], hiders: [Hider], rules: [Rule]) -> Bool {
  opaque

  any action: Action {
    lead = "hidden by {hiders.size} more {action.name} rules: lines "
    (every hider in hiders {
      hider.index < rules.size and rules[hider.index].action == action
    })
      and text.starts_with(lead)
      and line_ranges.lists(text[lead.size..], hiders.map(hider => rules[hider.index].line))
  }
}

// What a rule does to a packet is only stated outright if no unreadable rule could take it sooner.
// Otherwise the text names one that could.
spec fn tells_fate(text: [u8], packet: Packet, rule: Rule, earlier: [Rule]) -> Bool {
  if passes_unreadable(packet, earlier) {
    gives_packet(text, "  which " + does(rule.action), packet)
  } else {
    any other in earlier {
      is_unreadable_match(other, packet)
        and gives_packet(text, which_unless(other) + does(rule.action), packet)
    }
  }
}

spec fn passes_unreadable(packet: Packet, earlier: [Rule]) -> Bool {
  opaque

  every other in earlier { other.is_readable() or not other.matches(packet) }
}

spec fn is_unreadable_match(other: Rule, packet: Packet) -> Bool {
  opaque

  not other.is_readable() and other.matches(packet)
}

spec fn does(action: Action) -> [u8] {
  if action == :allow { "lets through " } else { "blocks " }
}

spec fn which_unless(rule: Rule) -> [u8] {
  "  which, unless unreadable line {rule.line} takes it first, "
}

// These are the indexes of all the unreadable rules, and of no others.
spec fn are_unreadable(indexes: [Size], rules: [Rule]) -> Bool {
  (every index in indexes { index < rules.size and not rules[index].is_readable() })
    and every index, rule in rules { rule.is_readable() or indexes.has(index) }
}

// The lines below a rule give its verdict's own packets and rules.
spec fn explain(lines: [Text], verdict: Verdict, rules: [Rule]) -> Bool {
  match verdict {
    :reachable(packet) => lines.size == 1 and gives_packet(lines[0], "reached by ", packet)
    :unreachable(hiders) =>
      hiders.size == 0 or name_hiders(lines, outline.topics_for(hiders, rules), rules)
    :undecided(:behind_unreadable(index)) => lines.size == 1
      and index < rules.size
      and cites(lines[0], "may be hidden by an unreadable rule, such as ", rules[index])
    :undecided(_) => true
  }
}

spec fn indented(lines: [Text], margin: [u8]) -> [u8] {
  lines.flat_map(line => margin + "{line}\n")
}

// The text names the item and its verdict, and then has the lines that such a rule would get.
spec fn tells_finding(note: Note, finding: Finding, rules: [Rule]) -> Bool {
  explain(note.lines, finding.verdict, rules) and is_headed(note, finding)
}

spec fn is_headed(note: Note, finding: Finding) -> Bool {
  opaque

  state: [u8] = if finding.verdict is :unreachable(_) { "unreachable\n" } else { "undecided\n" }
  heading = "    {label(finding.rule_item.field)} {finding.rule_item.item.word} is " + state
  note.text == heading + indented(note.lines, "      ")
}

spec fn tell_each(notes: [Note], found: [Finding], rules: [Rule]) -> Bool {
  notes.size == found.size and every at, note in notes { tells_finding(note, found[at], rules) }
}

spec fn is_entry(
  entry: Entry,
  verdict: Verdict,
  found: [Finding],
  rule: Rule,
  rules: [Rule],
) -> Bool {
  explain(entry.lines, verdict, rules)
    and tell_each(entry.notes, found, rules)
    and is_laid_out(entry, rule)
}

spec fn is_laid_out(entry: Entry, rule: Rule) -> Bool {
  opaque

  entry.text
    == "  line {rule.line}: {printf.replace_control_chars(rule.text)}\n"
      + indented(entry.lines, "    ")
      + entry.notes.flat_map(note => note.text.bytes)
}

// Each rule has one entry, which is in the section of its verdict.
spec fn are_entries(
  entries: [Entry],
  rules: [Rule],
  judged: [Verdict],
  found: [List<Finding>],
) -> Bool {
  entries.size <= rules.size
    and judged.size == rules.size
    and found.size == rules.size
    and every at, entry in entries {
      belongs_in(entry.section, judged[at], found[at], rules[at], rules[..at])
        and is_entry(entry, judged[at], found[at], rules[at], rules)
    }
}

// A section has each of its own entries once, in the order of the file. An empty one is left out.
spec fn section_text(section: Section, entries: [Entry]) -> [u8] {
  own = entries.filter(entry => entry.section == section)
  if own.size == 0 { return [] }
  "{section.title} ({own.size})\n" + own.flat_map(entry => entry.text.bytes) + "\n"
}

spec fn groups_text(groups: [GroupFinding]) -> [u8] {
  opaque

  if groups.size == 0 { return [] }
  "Groups with unreachable items ({groups.size})\n" + groups.flat_map(group_text) + "\n"
}

spec fn group_text(group: GroupFinding) -> [u8] {
  opaque

  "  line {group.line}: group {group.kind.name} {group.name}\n"
    + "    unreachable: {group.words.join(",")}\n"
}

spec fn all_sections(entries: [Entry], groups: [GroupFinding]) -> [u8] {
  section_text(:hidden_by_allow, entries)
    + section_text(:items_hidden_by_allow, entries)
    + section_text(:hidden_by_deny, entries)
    + section_text(:redundant, entries)
    + section_text(:undecided, entries)
    + groups_text(groups)
    + section_text(:reachable, entries)
}

// Scripts read this line, so each number is plain digits.
spec fn summary_text(judged: [Verdict]) -> [u8] {
  unreachable = judged.count(verdict => verdict is :unreachable(_))
  undecided = judged.count(verdict => verdict is :undecided(_))
  reachable = judged.count(verdict => verdict is :reachable(_))
  signed_decimal(judged.size)
    + (if judged.size == 1 { " rule" } else { " rules" })
    + ": {unreachable} unreachable, {undecided} undecided, {reachable} reachable\n"
}

pub spec fn is_report(
  text: [u8],
  rules: [Rule],
  judged: [Verdict],
  found: [List<Finding>],
  groups: [GroupFinding],
) -> Bool {
  any entries: List<Entry> {
    entries.size == rules.size
      and are_entries(entries, rules, judged, found)
      and text == all_sections(entries, groups) + summary_text(judged)
  }
}
