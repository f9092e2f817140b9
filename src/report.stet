// Sorts the verdicts into sections, and writes them out.
import printf
import ./boxes { Packet }
import ./firewall { Action, Rule }
import ./syntax
import ./verdicts { Verdict, is_right, takes }

// The C library didn't read an example's address back as it had written it.
pub data UnconfirmedExample {}

// The sections are printed in this order.
table Section     | title: Str {
  hidden_by_allow | "Blocking rules hidden by permissive ones"
  hidden_by_deny  | "Permissive rules hidden by blocking ones"
  redundant       | "Other unreachable rules"
  undecided       | "Undecided rules"
  reachable       | "Reachable rules"
}

fn section_of(verdict: Verdict, rule: Rule, earlier: [Rule]) -> Section {
  // An unreachable rule is reported first exactly when it would block a packet that gets through.
  claim if verdict is :unreachable(_) and is_right(verdict, rule, earlier) {
    (result == :hidden_by_allow)
      == (rule.action == :deny and any index in 0..earlier.size {
        earlier[index].action == :allow
          and any packet: Packet { rule.matches(packet) and takes(earlier, index, packet) }
      })
  }

  match verdict {
    :reachable(_) => :reachable
    :undecided(_) => :undecided
    :unreachable(hiders) => {
      if hiders.all(hider => earlier[hider.index].action == rule.action) { return :redundant }
      match rule.action {
        :deny => :hidden_by_allow
        :allow => :hidden_by_deny
      }
    }
  }
}

pub fn write(rules: [Rule], judged: [Verdict]) -> Text {
  require judged.size == rules.size

  sections = List.filled_by(rules.size, at => section_of(judged[at], rules[at], rules[..at]))
  var report = ""
  for section in Section.all {
    count = sections.count(each => each == section)
    if count == 0 { continue }

    report.add("{section.title} ({count})\n")
    for at, rule in rules {
      if sections[at] != section { continue }
      report.add("  {quote(rule)}\n")
      for reason in reasons(judged[at], rule, rules) { report.add("    {reason}\n") }
    }

    report.add("\n")
  }

  report + summary(judged)
}

fn reasons(verdict: Verdict, rule: Rule, rules: [Rule]) -> List<Text> {
  match verdict {
    :reachable(packet) => ["reached by {example(packet)}"]
    :unreachable(hiders) if hiders.is_empty() => [
      "matches no packet, since one address is IPv4 and the other is IPv6",
    ]
    :unreachable(hiders) => hiders.flat_map(hider => hider_lines(rules[hider.index], hider.packet))
    :undecided(:unreadable_address) => rule.unreadable.map(why => printf.replace_control_chars(why))
    :undecided(:behind_unreadable(index)) => [
      "may be hidden by an unreadable rule, such as {quote(rules[index])}",
    ]
    :undecided(:too_many_boxes) => [
      "the boxes grew too numerous; a higher --max-boxes may decide it",
    ]
  }
}

fn hider_lines(hider: Rule, packet: Packet) -> List<Text> {
  ["hidden by {quote(hider)}", "  which {verb(hider.action)} {example(packet)}"]
}

table verb(action: Action) -> Str {
  :allow => "lets through"
  :deny  => "blocks"
}

fn quote(rule: Rule) -> Text {
  "line {rule.line}: {printf.replace_control_chars(rule.text)}"
}

fn example(packet: Packet) -> Text { syntax.write_packet(packet) else fail UnconfirmedExample {} }

fn summary(judged: [Verdict]) -> Text {
  unreachable = judged.count(verdict => verdict is :unreachable(_))
  undecided = judged.count(verdict => verdict is :undecided(_))
  reachable = judged.count(verdict => verdict is :reachable(_))
  total = judged.size.with_noun("rule", "rules")
  "{total}: {unreachable} unreachable, {undecided} undecided, {reachable} reachable\n"
}
