// What the verdicts mean for an operator who acts on them. Nothing here is built into the program.
import ./boxes { Packet }
import ./firewall { Action, Rule }
import ./verdicts { Verdict, is_right }

// What the firewall does with the packet, or none if that's left to its default policy.
pub spec fn fate(rules: [Rule], packet: Packet) -> Action? {
  last = rules.last() else return none
  if fate(rules[..rules.size - 1], packet) is some(action) { return action }
  if last.matches(packet) { last.action } else { none }
}

pub spec fn without_unreachable(rules: [Rule], judged: [Verdict]) -> [Rule] {
  last = rules.last() else return []
  kept = without_unreachable(rules[..rules.size - 1], judged)
  if judged.get(rules.size - 1) is some(:unreachable(_)) { kept } else { kept + [last] }
}

// `meant` is the firewall as its operator meant it, so it only differs in the unreadable rules.
pub spec fn could_be_meant(meant: [Rule], rules: [Rule]) -> Bool {
  meant.size == rules.size and every index, rule in rules {
    if rule.is_readable() { meant[index] == rule }
  }
}

pub proof fn deleting_changes_no_fate(
  rules: [Rule],
  max_boxes: Size,
  meant: [Rule],
  packet: Packet,
) {
  require could_be_meant(meant, rules)
  claim if verdicts.judge_all(rules, max_boxes) returns judged {
    fate(without_unreachable(meant, judged), packet) == fate(meant, packet)
  }

  if verdicts.judge_all(rules, max_boxes) returns judged {
    same_fate(rules, judged, meant, packet, rules.size)
  }
}

proof fn same_fate(rules: [Rule], judged: [Verdict], meant: [Rule], packet: Packet, count: Int) {
  require could_be_meant(meant, rules), judged.size == rules.size, 0 <= count <= rules.size
  require every index, verdict in judged { is_right(verdict, rules[index], rules[..index]) }
  claim fate(without_unreachable(meant[..count], judged), packet) == fate(meant[..count], packet)

  if count > 0 {
    same_fate(rules, judged, meant, packet, count - 1)
    matched_has_a_fate(meant[..count - 1], packet)
  }
}

proof fn matched_has_a_fate(rules: [Rule], packet: Packet) {
  claim (fate(rules, packet) is not none) == any rule in rules { rule.matches(packet) }
}
