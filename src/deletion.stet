// What the verdicts mean for an operator who acts on them. Nothing here is built into the program.
part group_deletion

import ./boxes { Field, Packet }
import ./findings { Finding, are_findings }
import ./firewall { Action, Firewall, Rule }
import ./group_findings { is_unneeded, opens }
import ./lists { Item, RuleItem, Selection, admits, selects }
import ./statements { Statement, could_mean, describes, lists_describe, stands_for }
import ./verdicts { Verdict, is_right, is_surely_taken }

// What the firewall does with the packet, or none if that's left to its default policy.
pub spec fn fate(rules: [Rule], packet: Packet) -> Action? {
  last = rules.last() else return none
  if fate(rules[..rules.size - 1], packet) is some(action) { return action }
  if last.matches(packet) { last.action } else { none }
}

pub spec fn without_unreachable(rules: [Rule], judged: [Verdict]) -> [Rule] {
  last = rules.last() else return []
  kept = without_unreachable(rules[..rules.size - 1], judged)
  if judged.get(rules.size - 1) is some(:unreachable(_)) { kept } else { kept + [last] }
}

// `meant` is the firewall as its operator meant it, so it only differs in the unreadable rules.
pub spec fn could_be_meant(meant: [Rule], rules: [Rule]) -> Bool {
  meant.size == rules.size and every index, rule in rules {
    if rule.is_readable() { meant[index] == rule }
  }
}

pub proof fn deleting_changes_no_fate(
  rules: [Rule],
  max_boxes: Size,
  meant: [Rule],
  packet: Packet,
) {
  require could_be_meant(meant, rules)
  claim if verdicts.judge_all(rules, max_boxes) returns judged {
    fate(without_unreachable(meant, judged), packet) == fate(meant, packet)
  }

  if verdicts.judge_all(rules, max_boxes) returns judged {
    same_fate(rules, judged, meant, meant, packet, rules.size)
  }
}

// One of the items that are called unreachable describes the packet.
spec fn is_of_dead_item(packet: Packet, found: [Finding]) -> Bool {
  any finding in found {
    finding.verdict is :unreachable(_) and finding.rule_item.admits(packet)
  }
}

// The rule has gained no packet, and has only lost those of its unreachable items.
pub spec fn is_trimmed(after: Rule, before: Rule, found: [Finding]) -> Bool {
  after.action == before.action and every packet: Packet {
    after.matches(packet) == before.matches(packet)
      or (before.matches(packet) and is_of_dead_item(packet, found))
  }
}

// `striking_trims_a_rule` shows that taking the words out of the file gives such a `struck`.
pub proof fn deleting_and_striking_changes_no_fate(
  rules: [Rule],
  max_boxes: Size,
  meant: [Rule],
  struck: [Rule],
  packet: Packet,
) {
  require could_be_meant(meant, rules), struck.size == rules.size
  claim if verdicts.judge_all(rules, max_boxes) returns judged
      and findings.find_all(rules, judged, max_boxes) returns found
      and (every at, rule in struck { is_trimmed(rule, meant[at], found[at]) }) {
    fate(without_unreachable(struck, judged), packet) == fate(meant, packet)
  }

  if verdicts.judge_all(rules, max_boxes) returns judged
      and findings.find_all(rules, judged, max_boxes) returns found
      and (every at, rule in struck { is_trimmed(rule, meant[at], found[at]) }) {
    prove every at, rule in struck { acts_alike(rule, meant[at], rules[..at], packet) } by {
      dead_items_are_taken(found[at], judged[at], rules[at], rules[..at], packet)
    }

    same_fate(rules, judged, meant, struck, packet, rules.size)
  }
}

proof fn dead_items_are_taken(
  found: [Finding],
  verdict: Verdict,
  rule: Rule,
  earlier: [Rule],
  packet: Packet,
) {
  require is_right(verdict, rule, earlier), are_findings(found, verdict, rule, earlier)
  claim if is_of_dead_item(packet, found) {
    rule.is_readable() and (not rule.matches(packet) or is_surely_taken(packet, earlier))
  }
}

// The two rules do the same with the packet, if it gets as far as them.
spec fn acts_alike(one: Rule, other: Rule, earlier: [Rule], packet: Packet) -> Bool {
  one.action == other.action
    and (one.matches(packet) == other.matches(packet) or is_surely_taken(packet, earlier))
}

proof fn same_fate(
  rules: [Rule],
  judged: [Verdict],
  meant: [Rule],
  struck: [Rule],
  packet: Packet,
  count: Int,
) {
  require could_be_meant(meant, rules), judged.size == rules.size, 0 <= count <= rules.size
  require every index, verdict in judged { is_right(verdict, rules[index], rules[..index]) }
  require struck.size == rules.size
  require every at, rule in struck { acts_alike(rule, meant[at], rules[..at], packet) }
  claim fate(without_unreachable(struck[..count], judged), packet) == fate(meant[..count], packet)

  if count > 0 {
    same_fate(rules, judged, meant, struck, packet, count - 1)
    matched_has_a_fate(meant[..count - 1], packet)
  }
}

proof fn matched_has_a_fate(rules: [Rule], packet: Packet) {
  claim (fate(rules, packet) is not none) == any rule in rules { rule.matches(packet) }
}

// The list has lost no item but those that are called unreachable, and has the same exceptions.
pub spec fn is_struck(after: Selection, before: Selection, field: Field, found: [Finding]) -> Bool {
  after.exceptions == before.exceptions
    and (every item in after.items { before.items.has(item) })
    and every item in before.items {
      after.items.has(item) or any finding in found {
        finding.verdict is :unreachable(_) and finding.rule_item == RuleItem { field, item }
      }
    }
}

pub proof fn striking_trims_a_rule(
  after: Statement,
  before: Statement,
  struck: Rule,
  rule: Rule,
  found: [Finding],
) {
  require stands_for(struck, after), stands_for(rule, before), after.action == before.action
  require every field: Field {
    is_struck(after.selection(field), before.selection(field), field, found)
  }

  claim is_trimmed(struck, rule, found)

  prove every packet: Packet {
    describes(after, packet) == describes(before, packet)
      or (describes(before, packet) and is_of_dead_item(packet, found))
  } by {
    striking_trims_a_list(after, before, :protocol, found, packet)
    striking_trims_a_list(after, before, :source, found, packet)
    striking_trims_a_list(after, before, :source_port, found, packet)
    striking_trims_a_list(after, before, :destination, found, packet)
    striking_trims_a_list(after, before, :destination_port, found, packet)
  }
}

proof fn striking_trims_a_list(
  after: Statement,
  before: Statement,
  field: Field,
  found: [Finding],
  packet: Packet,
) {
  spec is_selected = selects(after.selection(field), packet.family, packet.number(field))
  spec was_selected = selects(before.selection(field), packet.family, packet.number(field))

  require is_struck(after.selection(field), before.selection(field), field, found)

  claim is_selected == was_selected or (was_selected and is_of_dead_item(packet, found))
}
