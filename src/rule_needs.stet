// Decides which spare items one rule may need. It needs each that has a packet at stake there,
// unless the earlier rules are known to cover all such packets.
part of group_findings

type Needs {
  mentions: List<Mention>,  // The rule's other mentions need no spare item.
  covered: Set<Use>,
}

// An item, as it's used in one of a rule's lists or in that list's exception.
data Use { rule_item: RuleItem, is_exception: Bool }

// What can show that a mention's items are covered.
type Evidence = verdict | findings | search | nothing

fn evidence_for(mention: Mention, rule: Rule, verdict: Verdict) -> Evidence {
  // Striking an exception's item widens the rule, so its verdict doesn't tell.
  if mention.is_exception { return :search }
  match verdict {
    :unreachable(_) => :verdict
    :reachable(_) => :findings
    :undecided(_) if rule.is_readable_but_for(mention.field) => :search
    :undecided(_) => :nothing  // Cut down to any of those items, it would still be unreadable.
  }
}

// Other exceptions may be struck too, so an exception's item is judged as if the rule had none.
fn packets_at_stake(rule: Rule, is_exception: Bool) -> read PacketSet {
  if is_exception { rule.wide_packets } else { rule.packets }
}

fn Needs.new(
  spare: Spare,
  rule: Rule,
  earlier: [Rule],
  verdict: Verdict,
  found: [Finding],
  max_boxes: Size,
  edit regions: Regions,
) -> Needs {
  proved require is_right(verdict, rule, earlier) and are_findings(found, verdict, rule, earlier)
  proved require regions.are_right(spare, earlier)
  claim result.are_right(spare, rule, earlier)
  claim regions.are_right(spare, earlier)

  var unsearched = List<Mention>(), searched = List<Mention>()
  for at, mention in rule.mentions {
    invariant every each in rule.mentions[..at] {
      unsearched.has(each) or searched.has(each) or spare.is_all_unneeded(each, rule, earlier)
    }

    match evidence_for(mention, rule, verdict) {
      :verdict => {}  // All of its items are covered.
      :findings | :nothing => unsearched.push(mention)
      :search => searched.push(mention)
    }
  }

  // A rule that ran out has had its boxes.
  limit = if verdict is :undecided(:too_many_boxes) { 0 } else { max_boxes }
  unsettled = regions.unsettled(searched, spare, rule, earlier, limit)
  var covered = search_lists(unsettled, spare, rule, earlier, limit)
  prove every finding in found {
    if finding.verdict is :unreachable(_) { is_covered(finding.rule_item, rule.packets, earlier) }
  }

  add_unreachable(edit covered, found)
  Needs { mentions: unsearched + unsettled, covered }
}

fn Needs.has(self, item: Frozen<Item>, mention: Mention, rule: Rule) -> Bool {
  rule_item = RuleItem { field: mention.field, item }
  not @covered.has(Use { rule_item, is_exception: mention.is_exception })
    and packets_at_stake(rule, mention.is_exception).has_packet_with(rule_item)
}

fn add_unreachable(edit covered: Set<Use>, found: [Finding]) {
  claim every use in covered {
    (old covered).has(use)
      or (not use.is_exception and any finding in found {
        finding.verdict is :unreachable(_) and finding.rule_item == use.rule_item
      })
  }

  for finding in found {
    if finding.verdict is :unreachable(_) {
      covered.add(Use { rule_item: finding.rule_item, is_exception: false })
    }
  }
}

// Returns the mentions' spare items that are found to be covered. The groups of one list are
// searched together, and the exceptions get the boxes that the other lists leave.
fn search_lists(
  mentions: [Mention],
  spare: Spare,
  rule: Rule,
  earlier: [Rule],
  max_boxes: Size,
) -> Set<Use> {
  claim are_covered(result, rule, earlier)

  var covered = Set<Use>(), budget = Budget { boxes_left: max_boxes }
  for is_exception in [false, true] {
    packets = packets_at_stake(rule, is_exception)
    for field in Field.all {
      items = spare.in_list(mentions, field, is_exception)
      if items.is_empty() { continue }
      for item in covered_items.find(items, field, packets, earlier, edit budget) {
        covered.add(Use { rule_item: RuleItem { field, item }, is_exception })
      }
    }
  }

  covered
}

fn Spare.in_list(
  self,
  mentions: [Mention],
  field: Field,
  is_exception: Bool,
) -> List<Frozen<Item>> {
  var items = List<Frozen<Item>>()
  for mention in mentions {
    if mention.field == field and mention.is_exception == is_exception {
      items.extend(@of(mention.group))
    }
  }

  items
}

spec fn are_covered(uses: Set<Use>, rule: Rule, earlier: [Rule]) -> Bool {
  every use in uses {
    is_covered(use.rule_item, packets_at_stake(rule, use.is_exception), earlier)
  }
}

spec fn Needs.are_right(self, spare: Spare, rule: Rule, earlier: [Rule]) -> Bool {
  are_covered(@covered, rule, earlier) and every mention in rule.mentions {
    @mentions.has(mention) or spare.is_all_unneeded(mention, rule, earlier)
  }
}
