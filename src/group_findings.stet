// Finds the items that can be struck from each group's line. Each group starts with all its items
// as spare, including those of its inner groups, and loses those that something may need.
part group_terms, regions, rule_needs

import ./bare_names
import ./boxes { Field, Packet, PacketBox }
import ./covered_items { is_covered, untaken_box }
import ./findings { Finding, are_findings }
import ./firewall { Firewall, Group, Mention, Rule }
import ./lists { Item, Kind, RuleItem, admit }
import ./packet_sets { PacketSet }
import ./subtraction { Budget, covers }
import ./verdicts { Verdict, is_right, is_surely_taken }

// A group, and those of its own words that are unreachable.
pub data GroupFinding { line: Int, kind: Kind, name: Text, words: List<Text> }

type Spare { by_group: Map<Text, List<Frozen<Item>>> }

// Returns the groups that have unreachable items, in the order of the file. `max_boxes` limits the
// boxes that are made for all the items of any one rule.
pub fn find_all(
  file: Firewall,
  judged: [Verdict],
  found: [List<Finding>],
  max_boxes: Size,
) -> List<GroupFinding> {
  require judged.size == file.rules.size and found.size == file.rules.size
  proved require every at, rule in file.rules {
    is_right(judged[at], rule, file.rules[..at])
      and are_findings(found[at], judged[at], rule, file.rules[..at])
  }

  claim terminates

  // No packet reaches a rule by an item that's listed, and none would but for that item in an
  // exception.
  claim every finding in result { is_true(finding, file) }

  // Nobody is told to strike from a group that only looks unused because an @ was forgotten.
  claim every finding in result { not is_under_bare_name(finding.name, file, file.groups) }

  var spare = Spare(file.groups), regions = Regions {}
  for at, rule in file.rules {
    invariant spare.is_right(file, file.rules[..at], [])
    invariant regions.are_right(spare, file.rules[..at])

    earlier = file.rules[..at]
    needs = Needs(spare, rule, earlier, judged[at], found[at], max_boxes, edit regions)
    spare.remove_needed_by_rule(needs, rule, proof_only(earlier))
  }

  spare.remove_bare(file)

  // Only later groups can name a group, so it's settled by the time that its turn comes.
  for at, group in reverse file.groups {
    invariant spare.is_right(file, file.rules, file.groups[at..])
    invariant spare.has_none_under_bare_name(file, file.groups[at..])

    spare.remove_needed_by_group(group)
  }

  file.groups.filter_map(group => spare.finding_for(group))
}

fn Spare.new(groups: [Group]) -> Spare {
  claim every name: Text {
    every item: Frozen<Item> {
      if result.has(name, item) { is_readable_item(item, name, groups) }
    }
  }

  var by_group = Map<Text, List<Frozen<Item>>>()
  for group in groups {
    by_group[group.name] = group.items.filter(item => item.meaning is not :unreadable(_))
  }

  Spare { by_group }
}

fn Spare.of(self, name: Text) -> [Frozen<Item>] {
  from self

  @by_group.get(name) else panic("every group has an entry")
}

fn Spare.remove_needed_by_rule(edit self, needs: Needs, rule: Rule, earlier: ProofOnly<[Rule]>) {
  proved require needs.are_right(self, rule, earlier)
  claim @is_left_by(rule.mentions, rule, earlier, old self)

  for at, mention in needs.mentions {
    invariant @is_left_by(needs.mentions[..at], rule, earlier, old self)

    @by_group[mention.group].retain(item => not needs.has(item, mention, rule))
  }
}

fn Spare.remove_bare(edit self, file: Firewall) {
  claim @is_part_of(old self) and @has_none_under_bare_name(file, [])

  names = bare_names.find(file)
  for at, name in names {
    invariant @is_part_of(old self)
    invariant every each in names[..at] { not @has_any(each) }

    @by_group[name].clear()
  }
}

// What's needed of the outer group is needed of each inner one that has it.
fn Spare.remove_needed_by_group(edit self, outer: Group) {
  claim @is_left_within(outer.inner_groups, outer.name, old self)

  if outer.inner_groups.is_empty() { return }
  unneeded = Set.of(@of(outer.name))
  for at, name in outer.inner_groups {
    invariant @is_left_within(outer.inner_groups[..at], outer.name, old self)

    @by_group[name].retain(item => unneeded.has(item))
  }
}

fn Spare.finding_for(self, group: Group) -> GroupFinding? {
  claim if result is some(finding) {
    is_about(finding, group) and every word in finding.words {
      any item: Frozen<Item> { item.word == word and @has(group.name, item) }
    }
  }

  claim if result is not none { @has_any(group.name) }

  own = Set.of(group.own_words)
  var spare_words = Set<Text>()
  for item in @of(group.name) {
    invariant every word in spare_words {
      any each in @of(group.name) { each.word == word }
    }

    if own.has(item.word) { spare_words.add(item.word) }
  }

  words = group.own_words.filter(word => spare_words.has(word))
  if words.is_empty() { return none }
  GroupFinding { line: group.line, kind: group.kind, name: group.name, words }
}
