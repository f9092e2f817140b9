// Finds the items that can be struck from each group's line. Each group starts with all its items
// as spare, including those of its inner groups, and loses those that something may need.
part group_terms, regions

import ./bare_names
import ./boxes { Field, Packet, PacketBox }
import ./covered_items { is_covered, untaken_box }
import ./findings { Finding, are_findings }
import ./firewall { Firewall, Group, Mention, Rule }
import ./lists { Item, Kind, RuleItem, admit }
import ./packet_sets { PacketSet }
import ./subtraction { Budget, covers }
import ./verdicts { Verdict, is_right, is_surely_taken }

// A group, and those of its own words that are unreachable.
pub data GroupFinding { line: Int, kind: Kind, name: Text, words: List<Text> }

type Spare { by_group: Map<Text, List<Frozen<Item>>> }

// Returns the groups that have unreachable items, in the order of the file. `max_boxes` limits the
// boxes that are made for all the items of any one rule.
pub fn find_all(
  file: Firewall,
  judged: [Verdict],
  found: [List<Finding>],
  max_boxes: Size,
) -> List<GroupFinding> {
  require judged.size == file.rules.size and found.size == file.rules.size
  proved require every at, rule in file.rules {
    is_right(judged[at], rule, file.rules[..at])
      and are_findings(found[at], judged[at], rule, file.rules[..at])
  }

  claim terminates

  // No packet reaches a rule by an item that's listed, and none would but for that item in an
  // exception.
  claim every finding in result { is_true(finding, file) }

  // Nobody is told to strike from a group that only looks unused because an @ was forgotten.
  claim every finding in result { not is_under_bare_name(finding.name, file, file.groups) }

  var spare = Spare(file.groups), regions = Regions {}
  for at, rule in file.rules {
    invariant spare.is_right(file, file.rules[..at], [])
    invariant regions.are_right(spare, file.rules[..at])

    spare.remove_needed_by_rule(
      rule,
      file.rules[..at],
      judged[at],
      found[at],
      max_boxes,
      edit regions,
    )
  }

  spare.remove_bare(file)

  // Only later groups can name a group, so it's settled by the time that its turn comes.
  for at, group in reverse file.groups {
    invariant spare.is_right(file, file.rules, file.groups[at..])
    invariant spare.has_none_under_bare_name(file, file.groups[at..])

    spare.remove_needed_by_group(group)
  }

  file.groups.filter_map(group => spare.finding_for(group))
}

fn Spare.new(groups: [Group]) -> Spare {
  claim every name: Text {
    every item: Frozen<Item> {
      if result.has(name, item) { is_readable_item(item, name, groups) }
    }
  }

  var by_group = Map<Text, List<Frozen<Item>>>()
  for group in groups {
    by_group[group.name] = group.items.filter(item => item.meaning is not :unreadable(_))
  }

  Spare { by_group }
}

fn Spare.of(self, name: Text) -> [Frozen<Item>] {
  from self

  @by_group.get(name) else panic("every group has an entry")
}

fn Spare.remove_needed_by_rule(
  edit self,
  rule: Rule,
  earlier: [Rule],
  verdict: Verdict,
  found: [Finding],
  max_boxes: Size,
  edit regions: Regions,
) {
  proved require is_right(verdict, rule, earlier) and are_findings(found, verdict, rule, earlier)
  proved require regions.are_right(self, earlier)
  claim @is_left_by(rule.mentions, rule, earlier, old self)
  claim regions.are_right(old self, earlier)

  // A rule that ran out has had its boxes.
  var budget = Budget {
    boxes_left: if verdict is :undecided(:too_many_boxes) { 0 } else { max_boxes },
  }

  mentions = regions.unsettled(self, rule, earlier, verdict, budget.boxes_left)
  hidden = match verdict {
    :reachable(_) => hidden_items(found)
    :undecided(_) => {
      judgeable =
        mentions.filter(each => not each.is_exception and is_searched(each, rule, verdict))
      @find_covered(judgeable, rule.packets, earlier, edit budget)
    }
    :unreachable(_) => Set<RuleItem>()
  }

  // Striking an exception's item widens the rule, and could even make it reachable. Other
  // exceptions may be struck too, so none is relied on.
  exceptions = mentions.filter(each => each.is_exception)
  idle = @find_covered(exceptions, rule.wide_packets, earlier, edit budget)

  prove every rule_item in hidden { is_covered(rule_item, rule.packets, earlier) }
  prove every mention: Mention {
    every item: Frozen<Item> {
      if is_spare(item, mention, rule, verdict, hidden, idle) {
        does_without(item, mention, rule, earlier)
      }
    }
  }

  for at, mention in mentions {
    invariant @is_left_by(mentions[..at], rule, earlier, old self)

    @by_group[mention.group].retain(item => is_spare(item, mention, rule, verdict, hidden, idle))
  }
}

// An undecided rule or an exception has no findings, so its spare items are searched for.
fn is_searched(mention: Mention, rule: Rule, verdict: Verdict) -> Bool {
  mention.is_exception or (verdict is :undecided(_) and rule.is_readable_but_for(mention.field))
}

fn is_spare(
  item: Frozen<Item>,
  mention: Mention,
  rule: Rule,
  verdict: Verdict,
  hidden: Set<RuleItem>,
  idle: Set<RuleItem>,
) -> Bool {
  rule_item = RuleItem { field: mention.field, item }
  if mention.is_exception { return idle.has(rule_item) }
  verdict is :unreachable(_) or hidden.has(rule_item) or not rule.packets.has_packet_with(rule_item)
}

fn hidden_items(found: [Finding]) -> Set<RuleItem> {
  claim every rule_item in result {
    any finding in found {
      finding.verdict is :unreachable(_) and finding.rule_item == rule_item
    }
  }

  var hidden = Set<RuleItem>()
  for finding in found {
    if finding.verdict is :unreachable(_) { hidden.add(finding.rule_item) }
  }

  hidden
}

fn Spare.find_covered(
  self,
  mentions: [Mention],
  packets: PacketSet,
  earlier: [Rule],
  edit budget: Budget,
) -> Set<RuleItem> {
  claim every rule_item in result { is_covered(rule_item, packets, earlier) }

  var covered = Set<RuleItem>()
  for field in Field.all {
    items = @in_list(mentions, field)
    if items.is_empty() { continue }
    for item in covered_items.find(items, field, packets, earlier, edit budget) {
      covered.add(RuleItem { field, item })
    }
  }

  covered
}

fn Spare.in_list(self, mentions: [Mention], field: Field) -> List<Frozen<Item>> {
  var items = List<Frozen<Item>>()
  for mention in mentions {
    if mention.field == field { items.extend(@of(mention.group)) }
  }

  items
}

fn Spare.remove_bare(edit self, file: Firewall) {
  claim @is_part_of(old self) and @has_none_under_bare_name(file, [])

  names = bare_names.find(file)
  for at, name in names {
    invariant @is_part_of(old self)
    invariant every each in names[..at] { not @has_any(each) }

    @by_group[name].clear()
  }
}

// What's needed of the outer group is needed of each inner one that has it.
fn Spare.remove_needed_by_group(edit self, outer: Group) {
  claim @is_left_within(outer.inner_groups, outer.name, old self)

  if outer.inner_groups.is_empty() { return }
  unneeded = Set.of(@of(outer.name))
  for at, name in outer.inner_groups {
    invariant @is_left_within(outer.inner_groups[..at], outer.name, old self)

    @by_group[name].retain(item => unneeded.has(item))
  }
}

fn Spare.finding_for(self, group: Group) -> GroupFinding? {
  claim if result is some(finding) {
    is_about(finding, group) and every word in finding.words {
      any item: Frozen<Item> { item.word == word and @has(group.name, item) }
    }
  }

  claim if result is not none { @has_any(group.name) }

  own = Set.of(group.own_words)
  var spare_words = Set<Text>()
  for item in @of(group.name) {
    invariant every word in spare_words {
      any each in @of(group.name) { each.word == word }
    }

    if own.has(item.word) { spare_words.add(item.word) }
  }

  words = group.own_words.filter(word => spare_words.has(word))
  if words.is_empty() { return none }
  GroupFinding { line: group.line, kind: group.kind, name: group.name, words }
}
