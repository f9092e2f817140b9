// What it means to strike the items that are listed under a group. Nothing here is built into the
// program.
part of deletion

// What one rule says: in the file, with its unreadable addresses put right, and then without the
// items that were struck from its groups.
pub spec data Versions { written: Statement, meant: Statement, struck: Statement }

// The list names a group that can do without the item, directly or through other groups.
spec fn may_lose(
  item: Frozen<Item>,
  field: Field,
  is_exception: Bool,
  rule: Rule,
  file: Firewall,
) -> Bool {
  any mention in rule.mentions {
    mention.field == field and mention.is_exception == is_exception and any group in file.groups {
      opens(mention.group, group.name, file.groups)
        and is_unneeded(item, group.name, file.rules, file.groups)
    }
  }
}

spec fn is_thinned(
  after: Selection,
  before: Selection,
  field: Field,
  rule: Rule,
  file: Firewall,
) -> Bool {
  (every item in after.items { before.items.has(item) })
    and (every item in after.exceptions { before.exceptions.has(item) })
    and (every item in before.items {
      after.items.has(item) or may_lose(item, field, false, rule, file)
    })
    and every item in before.exceptions {
      after.exceptions.has(item) or may_lose(item, field, true, rule, file)
    }
}

pub spec fn are_versions(said: Versions, rule: Rule, file: Firewall) -> Bool {
  stands_for(rule, said.written)
    and said.struck.action == said.meant.action
    and every field: Field {
      could_mean(said.written.selection(field).items, said.meant.selection(field).items)
        and could_mean(
          said.written.selection(field).exceptions,
          said.meant.selection(field).exceptions,
        )
        and is_thinned(said.struck.selection(field), said.meant.selection(field), field, rule, file)
    }
}

// No fate changes, whether the unreachable rules are kept or deleted.
pub proof fn striking_from_groups_changes_no_fate(
  file: Firewall,
  max_boxes: Size,
  said: [Versions],
  meant: [Rule],
  struck: [Rule],
  packet: Packet,
) {
  spec rules = file.rules

  require could_be_meant(meant, rules), struck.size == rules.size, said.size == rules.size
  require every at, each in said {
    are_versions(each, rules[at], file)
      and stands_for(meant[at], each.meant)
      and stands_for(struck[at], each.struck)
  }

  claim fate(struck, packet) == fate(meant, packet)
  claim if verdicts.judge_all(rules, max_boxes) returns judged {
    fate(without_unreachable(struck, judged), packet) == fate(meant, packet)
  }

  prove every at, rule in struck { acts_alike(rule, meant[at], rules[..at], packet) } by {
    thinning_changes_only_what_is_taken(said[at], file, at, packet)
    prove rule.action == meant[at].action
  }

  same_fate_in_place(rules, meant, struck, packet, rules.size)
  if verdicts.judge_all(rules, max_boxes) returns judged {
    same_fate(rules, judged, meant, struck, packet, rules.size)
  }
}

proof fn same_fate_in_place(
  rules: [Rule],
  meant: [Rule],
  struck: [Rule],
  packet: Packet,
  count: Int,
) {
  require could_be_meant(meant, rules), struck.size == rules.size, 0 <= count <= rules.size
  require every at, rule in struck { acts_alike(rule, meant[at], rules[..at], packet) }
  claim fate(struck[..count], packet) == fate(meant[..count], packet)

  if count > 0 {
    same_fate_in_place(rules, meant, struck, packet, count - 1)
    matched_has_a_fate(meant[..count - 1], packet)
  }
}

proof fn thinning_changes_only_what_is_taken(
  said: Versions,
  file: Firewall,
  at: Int,
  packet: Packet,
) {
  require 0 <= at < file.rules.size, are_versions(said, file.rules[at], file)
  claim describes(said.struck, packet) == describes(said.meant, packet)
    or is_surely_taken(packet, file.rules[..at])

  if not is_surely_taken(packet, file.rules[..at]) {
    prove every field: Field { is_judged_alike(said, file.rules[at], field, packet) } by {
      thinning_keeps_a_field(said, file, at, field, packet)
    }

    // A rule matches if each of its fields does, so what holds of each field holds of the rule.
    describes_by_field(said.written, packet)
    describes_by_field(said.meant, packet)  // This is the version that both are compared with.
    describes_by_field(said.struck, packet)
  }
}

spec fn picks(statement: Statement, field: Field, packet: Packet) -> Bool {
  opaque

  selects(statement.selection(field), packet.family, packet.number(field))
}

spec fn has_item_for(statement: Statement, field: Field, packet: Packet) -> Bool {
  opaque

  any item in statement.selection(field).items { RuleItem { field, item }.admits(packet) }
}

proof fn describes_by_field(statement: Statement, packet: Packet) {
  claim describes(statement, packet) == every field: Field { picks(statement, field, packet) }
  claim lists_describe(statement, packet)
    == every field: Field { has_item_for(statement, field, packet) }
}

// The field loses no packet of the rule as it's written, and gains none of its lists.
spec fn is_judged_alike(said: Versions, rule: Rule, field: Field, packet: Packet) -> Bool {
  (if picks(said.meant, field, packet) {
    picks(said.written, field, packet)
      and (picks(said.struck, field, packet) or not rule.matches(packet))
  })
    and if picks(said.struck, field, packet) {
      has_item_for(said.written, field, packet)
        and (picks(said.meant, field, packet) or not lists_describe(said.written, packet))
    }
}

proof fn thinning_keeps_a_field(
  said: Versions,
  file: Firewall,
  at: Int,
  field: Field,
  packet: Packet,
) {
  require 0 <= at < file.rules.size, are_versions(said, file.rules[at], file)
  require not is_surely_taken(packet, file.rules[..at])
  claim is_judged_alike(said, file.rules[at], field, packet)

  prove every item in said.meant.selection(field).all() {
    if RuleItem { field, item }.admits(packet) {
      (if may_lose(item, field, false, file.rules[at], file) { not file.rules[at].matches(packet) })
        and if may_lose(item, field, true, file.rules[at], file) {
          not lists_describe(said.written, packet)
        }
    }
  }
}
