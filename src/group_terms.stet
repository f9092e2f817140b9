// When a group's item may be listed, for the claims in group_findings.stet. Nothing here is built
// into the program.
part of group_findings

// A list that names `outer` gets the items of `inner`. A group only names earlier ones.
pub spec fn opens(outer: Text, inner: Text, groups: [Group]) -> Bool {
  first = groups.first() else return outer == inner
  opens(outer, inner, groups[1..])
    or (first.inner_groups.has(inner) and opens(outer, first.name, groups[1..]))
}

// Without the item here, the rule would gain or lose no packet that gets as far as it.
spec fn does_without(item: Frozen<Item>, mention: Mention, rule: Rule, earlier: [Rule]) -> Bool {
  opaque

  rule_item = RuleItem { field: mention.field, item }
  if not mention.is_exception { return is_covered(rule_item, rule.packets, earlier) }
  every packet: Packet {
    if rule.wide_packets.has(packet) and rule_item.admits(packet) {
      is_surely_taken(packet, earlier)
    }
  }
}

// That's so of every list that names the group, directly or through any of `groups`.
pub spec fn is_unneeded(item: Frozen<Item>, name: Text, rules: [Rule], groups: [Group]) -> Bool {
  opaque

  every at, rule in rules {
    every mention in rule.mentions {
      if opens(mention.group, name, groups) { does_without(item, mention, rule, rules[..at]) }
    }
  }
}

spec fn is_readable_item(item: Frozen<Item>, name: Text, groups: [Group]) -> Bool {
  item.meaning is not :unreadable(_)
    and any group in groups { group.name == name and group.items.has(item) }
}

// If a bare name had its @, a list would get this group's items, directly or through `groups`.
spec fn is_under_bare_name(name: Text, file: Firewall, groups: [Group]) -> Bool {
  opaque

  any outer in file.groups {
    bare_names.is_bare(outer, file) and opens(outer.name, name, groups)
  }
}

spec fn is_about(finding: GroupFinding, group: Group) -> Bool {
  finding.line == group.line
    and finding.kind == group.kind
    and finding.name == group.name
    and finding.words.size > 0
    and every word in finding.words { group.own_words.has(word) }
}

spec fn is_true(finding: GroupFinding, file: Firewall) -> Bool {
  (any group in file.groups { is_about(finding, group) }) and every word in finding.words {
    any item: Frozen<Item> {
      item.word == word
        and is_readable_item(item, finding.name, file.groups)
        and is_unneeded(item, finding.name, file.rules, file.groups)
    }
  }
}

spec fn Spare.has(self, name: Text, item: Frozen<Item>) -> Bool {
  @by_group.get(name) is some(items) and items.has(item)
}

spec fn Spare.has_any(self, name: Text) -> Bool {
  any item: Frozen<Item> { @has(name, item) }
}

// Each spare item is its group's, and none of these rules needs it through any of these groups.
spec fn Spare.is_right(self, file: Firewall, rules: [Rule], groups: [Group]) -> Bool {
  every name: Text {
    every item: Frozen<Item> {
      if @has(name, item) {
        is_readable_item(item, name, file.groups) and is_unneeded(item, name, rules, groups)
      }
    }
  }
}

spec fn Spare.has_none_under_bare_name(self, file: Firewall, groups: [Group]) -> Bool {
  every name: Text {
    if @has_any(name) { not is_under_bare_name(name, file, groups) }
  }
}

spec fn Spare.is_all_unneeded(self, mention: Mention, rule: Rule, earlier: [Rule]) -> Bool {
  every item: Frozen<Item> {
    if @has(mention.group, item) { does_without(item, mention, rule, earlier) }
  }
}

spec fn Spare.is_part_of(self, before: Spare) -> Bool {
  every name: Text {
    every item: Frozen<Item> {
      if @has(name, item) { before.has(name, item) }
    }
  }
}

// Each spare item was spare before, and none of these mentions needs it.
spec fn Spare.is_left_by(
  self,
  mentions: [Mention],
  rule: Rule,
  earlier: [Rule],
  before: Spare,
) -> Bool {
  every name: Text {
    every item: Frozen<Item> {
      if @has(name, item) {
        before.has(name, item) and every mention in mentions {
          mention.group != name or does_without(item, mention, rule, earlier)
        }
      }
    }
  }
}

// Each spare item was spare before, and if its group is one of `inner`, in `outer` too.
spec fn Spare.is_left_within(self, inner: [Text], outer: Text, before: Spare) -> Bool {
  every name: Text {
    every item: Frozen<Item> {
      if @has(name, item) {
        before.has(name, item) and if inner.has(name) { before.has(outer, item) }
      }
    }
  }
}
