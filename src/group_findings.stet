// Finds the items that can be struck from each group's line. Each group starts with all its items
// as spare, including those of its inner groups, and loses those that something may need.
import ./boxes { Field }
import ./covered_items
import ./findings { Finding }
import ./firewall { Firewall, Group, Listed, Rule }
import ./lists { Item, Kind }
import ./subtraction { Budget }
import ./verdicts { Verdict }

// A group, and those of its own words that are unreachable.
pub data GroupFinding { line: Int, kind: Kind, name: Text, words: List<Text> }

type Spare { by_group: Map<Text, List<Frozen<Item>>> }

// Returns the groups that have unreachable items, in the order of the file. `max_boxes` limits the
// boxes that are made for all the items of any one undecided rule.
pub fn find_all(
  file: Firewall,
  judged: [Verdict],
  found: [List<Finding>],
  max_boxes: Size,
) -> List<GroupFinding> {
  require judged.size == file.rules.size and found.size == file.rules.size

  var spare = Spare(file.groups)
  for at, rule in file.rules {
    hidden = match judged[at] {
      :reachable(_) => hidden_items(found[at])
      :undecided(:behind_unreadable(_)) => spare.find_hidden(rule, file.rules[..at], max_boxes)
      :undecided(:too_many_boxes) => spare.find_hidden(rule, file.rules[..at], 0)
      :undecided(:unreadable_address) | :unreachable(_) => Set<Listed>()
    }

    spare.remove_needed_by_rule(rule, judged[at], hidden)
  }

  // Only later groups can name a group, so it's settled by the time that its turn comes.
  for group in reverse file.groups { spare.remove_needed_by_group(group) }
  file.groups.filter_map(group => spare.finding_for(group))
}

fn Spare.new(groups: [Group]) -> Spare {
  var by_group = Map<Text, List<Frozen<Item>>>()
  for group in groups {
    by_group[group.name] = group.items.filter(item => item.meaning is not :unreadable(_))
  }

  Spare { by_group }
}

fn Spare.of(self, name: Text) -> [Frozen<Item>] {
  from self

  @by_group.get(name) else panic("every group has an entry")
}

fn Spare.remove_needed_by_rule(edit self, rule: Rule, verdict: Verdict, hidden: Set<Listed>) {
  for mention in rule.mentions {
    edit items = @by_group[mention.group]

    // Striking an exception's item widens the rule, and could even make it reachable.
    if mention.is_exception {
      items.clear()
    } else if verdict is not :unreachable(_) {
      items.retain(item => {
        listed = Listed { field: mention.field, item }
        hidden.has(listed) or not rule.has_packet_with(listed)
      })
    }
  }
}

fn hidden_items(found: [Finding]) -> Set<Listed> {
  var hidden = Set<Listed>()
  for finding in found {
    if finding.verdict is :unreachable(_) { hidden.add(finding.listed) }
  }

  hidden
}

// An undecided rule has no findings, so this searches for those of its items that are still spare.
fn Spare.find_hidden(self, rule: Rule, earlier: [Rule], max_boxes: Size) -> Set<Listed> {
  var hidden = Set<Listed>(), budget = Budget { boxes_left: max_boxes }
  for field in Field.all {
    items = @in_list(rule, field)
    if items.is_empty() { continue }
    for item in covered_items.find(items, field, rule, earlier, edit budget) {
      hidden.add(Listed { field, item })
    }
  }

  hidden
}

fn Spare.in_list(self, rule: Rule, field: Field) -> List<Frozen<Item>> {
  var items = List<Frozen<Item>>()
  for mention in rule.mentions {
    if mention.field == field and not mention.is_exception { items.extend(@of(mention.group)) }
  }

  items
}

// What's needed of the outer group is needed of each inner one that has it.
fn Spare.remove_needed_by_group(edit self, outer: Group) {
  if outer.inner_groups.is_empty() { return }
  unneeded = Set.of(@of(outer.name))
  for name in outer.inner_groups { @by_group[name].retain(item => unneeded.has(item)) }
}

fn Spare.finding_for(self, group: Group) -> GroupFinding? {
  own = Set.of(group.own_words)
  var spare_words = Set<Text>()
  for item in @of(group.name) {
    if own.has(item.word) { spare_words.add(item.word) }
  }

  words = group.own_words.filter(word => spare_words.has(word))
  if words.is_empty() { return none }
  GroupFinding { line: group.line, kind: group.kind, name: group.name, words }
}
