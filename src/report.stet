// Sorts the verdicts into sections, and writes them out.
import printf
import ./boxes { Packet }
import ./firewall { Action, Rule }
import ./syntax
import ./verdicts { Verdict, is_right, takes }

// The C library didn't read an example's address back as it had written it.
pub data UnconfirmedExample {}

// The sections are printed in this order.
table Section     | title: Str {
  hidden_by_allow | "Blocking rules hidden by permissive ones"
  hidden_by_deny  | "Permissive rules hidden by blocking ones"
  redundant       | "Other unreachable rules"
  undecided       | "Undecided rules"
  reachable       | "Reachable rules"
}

// An earlier rule takes one of this rule's packets, and does the opposite with it.
spec fn is_overridden(rule: Rule, earlier: [Rule]) -> Bool {
  any index in 0..earlier.size {
    earlier[index].action != rule.action
      and any packet: Packet { rule.matches(packet) and takes(earlier, index, packet) }
  }
}

spec fn belongs_in(section: Section, verdict: Verdict, rule: Rule, earlier: [Rule]) -> Bool {
  is_unreachable = verdict is :unreachable(_)
  match section {
    :hidden_by_allow => is_unreachable and rule.action == :deny and is_overridden(rule, earlier)
    :hidden_by_deny => is_unreachable and rule.action == :allow and is_overridden(rule, earlier)
    :redundant => is_unreachable and not is_overridden(rule, earlier)
    :undecided => verdict is :undecided(_)
    :reachable => verdict is :reachable(_)
  }
}

fn section_of(verdict: Verdict, rule: Rule, earlier: [Rule]) -> Section {
  claim if is_right(verdict, rule, earlier) { belongs_in(result, verdict, rule, earlier) }

  // An unreachable rule is reported first exactly when it would block a packet that gets through.
  claim if verdict is :unreachable(_) and is_right(verdict, rule, earlier) {
    (result == :hidden_by_allow)
      == (rule.action == :deny and any index in 0..earlier.size {
        earlier[index].action == :allow
          and any packet: Packet { rule.matches(packet) and takes(earlier, index, packet) }
      })
  }

  match verdict {
    :reachable(_) => :reachable
    :undecided(_) => :undecided
    :unreachable(hiders) => {
      if hiders.all(hider => earlier[hider.index].action == rule.action) { return :redundant }
      match rule.action {
        :deny => :hidden_by_allow
        :allow => :hidden_by_deny
      }
    }
  }
}

// All that the report says of one rule.
type Entry { section: Section, text: Text }

// Each rule has one entry, which is in the section of its verdict and begins with its line number.
spec fn are_entries(entries: [Entry], rules: [Rule], judged: [Verdict]) -> Bool {
  entries.size == rules.size and judged.size == rules.size and every at, entry in entries {
    belongs_in(entry.section, judged[at], rules[at], rules[..at])
      and entry.text.starts_with("  line {rules[at].line}: ")
  }
}

// A section has each of its own entries once, in the order of the file. An empty one is left out.
spec fn section_text(section: Section, entries: [Entry]) -> [u8] {
  own = entries.filter(entry => entry.section == section)
  if own.size == 0 { return [] }
  "{section.title} ({own.size})\n" + own.flat_map(entry => entry.text.bytes) + "\n"
}

spec fn all_sections(entries: [Entry]) -> [u8] {
  section_text(:hidden_by_allow, entries)
    + section_text(:hidden_by_deny, entries)
    + section_text(:redundant, entries)
    + section_text(:undecided, entries)
    + section_text(:reachable, entries)
}

spec fn summary_text(judged: [Verdict]) -> [u8] {
  unreachable = judged.count(verdict => verdict is :unreachable(_))
  undecided = judged.count(verdict => verdict is :undecided(_))
  reachable = judged.count(verdict => verdict is :reachable(_))
  decimal_with_commas(judged.size)
    + (if judged.size == 1 { " rule" } else { " rules" })
    + ": {unreachable} unreachable, {undecided} undecided, {reachable} reachable\n"
}

pub spec fn is_report(text: [u8], rules: [Rule], judged: [Verdict]) -> Bool {
  any entries: List<Entry> {
    are_entries(entries, rules, judged) and text == all_sections(entries) + summary_text(judged)
  }
}

pub fn write(rules: [Rule], judged: [Verdict]) -> Text {
  require judged.size == rules.size
  proved require every at, verdict in judged { is_right(verdict, rules[at], rules[..at]) }
  claim if succeeds { is_report(result, rules, judged) }

  // If a dead blocking rule has packets that are let through, the report opens with the alarm.
  claim if succeeds and any at, rule in rules {
    rule.action == :deny and judged[at] is :unreachable(_) and is_overridden(rule, rules[..at])
  } {
    result.starts_with("Blocking rules hidden by permissive ones (")
  }

  var entries = List<Entry>()
  for at, rule in rules {
    invariant are_entries(entries, rules[..at], judged[..at])

    section = section_of(judged[at], rule, rules[..at])
    entries.push(Entry { section, text: entry_text(judged[at], rule, rules) })
  }

  lay_out(entries) + summary(judged)
}

fn lay_out(entries: [Entry]) -> Text {
  claim result == all_sections(entries)

  var report = ""
  for section in Section.all { report.add(write_section(section, entries)) }
  report
}

fn write_section(section: Section, entries: [Entry]) -> Text {
  claim result == section_text(section, entries)

  count = entries.count(entry => entry.section == section)
  if count == 0 { return "" }
  var text = "{section.title} ({count})\n"
  for entry in entries {
    if entry.section == section { text.add(entry.text) }
  }

  text + "\n"
}

fn entry_text(verdict: Verdict, rule: Rule, rules: [Rule]) -> Text {
  claim if succeeds { result.starts_with("  line {rule.line}: ") }

  var text = "  {quote(rule)}\n"
  for reason in reasons(verdict, rule, rules) { text.add("    {reason}\n") }
  text
}

fn reasons(verdict: Verdict, rule: Rule, rules: [Rule]) -> List<Text> {
  match verdict {
    :reachable(packet) => ["reached by {example(packet)}"]
    :unreachable(hiders) if hiders.is_empty() => [
      "matches no packet, since one address is IPv4 and the other is IPv6",
    ]
    :unreachable(hiders) => hiders.flat_map(hider => hider_lines(rules[hider.index], hider.packet))
    :undecided(:unreadable_address) => rule.unreadable.map(why => printf.replace_control_chars(why))
    :undecided(:behind_unreadable(index)) => [
      "may be hidden by an unreadable rule, such as {quote(rules[index])}",
    ]
    :undecided(:too_many_boxes) => [
      "the boxes grew too numerous; a higher --max-boxes may decide it",
    ]
  }
}

fn hider_lines(hider: Rule, packet: Packet) -> List<Text> {
  ["hidden by {quote(hider)}", "  which {verb(hider.action)} {example(packet)}"]
}

table verb(action: Action) -> Str {
  :allow => "lets through"
  :deny  => "blocks"
}

fn quote(rule: Rule) -> Text {
  "line {rule.line}: {printf.replace_control_chars(rule.text)}"
}

fn example(packet: Packet) -> Text { syntax.write_packet(packet) else fail UnconfirmedExample {} }

fn summary(judged: [Verdict]) -> Text {
  claim result == summary_text(judged)

  unreachable = judged.count(verdict => verdict is :unreachable(_))
  undecided = judged.count(verdict => verdict is :undecided(_))
  reachable = judged.count(verdict => verdict is :reachable(_))
  total = judged.size.with_noun("rule", "rules")
  "{total}: {unreachable} unreachable, {undecided} undecided, {reachable} reachable\n"
}
