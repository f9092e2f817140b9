// Judges the items of each reachable rule, since earlier rules may hide one and leave the rest.
import ./boxes { Packet }
import ./firewall { Rule }
import ./lists { RuleItem }
import ./packet_sets { PacketSet }
import ./probes { Probes }
import ./verdicts { Verdict, is_right_for, judge_within, reaches }

// An item that's unreachable or undecided. The verdict is on the packets that it gives its rule.
pub data Finding { rule_item: RuleItem, packets: PacketSet, verdict: Verdict }

pub spec fn is_cut_down(part: PacketSet, rule: Rule, rule_item: RuleItem) -> Bool {
  every packet: Packet {
    part.has(packet) == (rule.matches(packet) and rule_item.admits(packet))
  }
}

pub spec fn is_true(finding: Finding, rule: Rule, earlier: [Rule]) -> Bool {
  is_cut_down(finding.packets, rule, finding.rule_item)
    and finding.packets.boxes.size > 0
    and finding.verdict is not :reachable(_)
    and is_right_for(finding.verdict, finding.packets, earlier)
}

// A packet reaches the rule by this item, or else the item gives it no packet at all.
spec fn needs_no_finding(rule_item: RuleItem, rule: Rule, earlier: [Rule]) -> Bool {
  (any packet: Packet {
    rule_item.admits(packet) and reaches(packet, rule.packets, earlier)
  }) or every packet: Packet { not (rule_item.admits(packet) and rule.matches(packet)) }
}

// Only a reachable rule has findings. Each is true, and none is missing.
pub spec fn are_findings(found: [Finding], verdict: Verdict, rule: Rule, earlier: [Rule]) -> Bool {
  if verdict is not :reachable(_) { return found.size == 0 }
  (every finding in found {
    rule.items.has(finding.rule_item) and is_true(finding, rule, earlier)
  })
    and every rule_item in rule.items {
      needs_no_finding(rule_item, rule, earlier)
        or any finding in found { finding.rule_item == rule_item }
    }
}

// Returns each rule's findings. `max_boxes` limits the boxes that are made for any one item.
pub fn find_all(rules: [Rule], judged: [Verdict], max_boxes: Size) -> List<List<Finding>> {
  require judged.size == rules.size
  claim terminates
  claim never panics except ["deep recursion"]
  claim result.size == rules.size
  claim every at, found in result { are_findings(found, judged[at], rules[at], rules[..at]) }

  // So all that's claimed of a rule's verdict holds for an item's, such as when it may be
  // undecided.
  claim every at, found in result {
    every finding in found {
      finding.verdict == judge_within(finding.packets, rules[..at], max_boxes)
    }
  }

  var all = List<List<Finding>>()
  for at, rule in rules {
    all.push(
      if judged[at] is :reachable(_) { judge_items(rule, rules[..at], max_boxes) } else { [] }
    )
  }

  all
}

fn judge_items(rule: Rule, earlier: [Rule], max_boxes: Size) -> List<Finding> {
  var found = List<Finding>(), probes = Probes()
  for at, rule_item in rule.items {
    invariant every finding in found {
      rule.items.has(finding.rule_item) and is_true(finding, rule, earlier)
    }

    invariant every finding in found {
      finding.verdict == judge_within(finding.packets, earlier, max_boxes)
    }

    invariant every done in rule.items[..at] {
      needs_no_finding(done, rule, earlier) or any finding in found { finding.rule_item == done }
    }

    if judge_item(rule_item, rule, earlier, max_boxes, edit probes) is some(finding) {
      found.push(finding)
    }
  }

  found
}

fn judge_item(
  rule_item: RuleItem,
  rule: Rule,
  earlier: [Rule],
  max_boxes: Size,
  edit probes: Probes,
) -> Finding? {
  proved require probes.are_for(rule.packets, earlier)
  claim probes.are_for(rule.packets, earlier)
  claim if result is none { needs_no_finding(rule_item, rule, earlier) }
  claim if result is some(finding) {
    finding.rule_item == rule_item and is_true(finding, rule, earlier)
  }

  // Each item has the whole limit to itself.
  claim if result is some(finding) {
    finding.verdict == judge_within(finding.packets, earlier, max_boxes)
  }

  if probes.reach_by(rule_item) { return none }
  packets = rule.packets.cut_down_to([rule_item.item], rule_item.field)
  prove is_cut_down(packets, rule, rule_item)  // The list has just this item.
  if packets.boxes.is_empty() { return none }
  verdict = judge_within(packets, earlier, max_boxes)
  :reachable(packet) = verdict else return Finding { rule_item, packets, verdict }
  probes.learn_from(packet, rule_item.field, rule.packets, earlier)
  none
}
