// A firewall is a list of rules, and the first one that matches a packet decides its fate.
import ./boxes { Field, Packet, PacketBox }
import ./lists { Item, Kind }
import ./number_sets { NumberSet }

// Both are in the order of the file.
pub data Firewall { rules: List<Rule>, groups: List<Group> }

pub data Group {
  line: Int,
  kind: Kind,
  name: Text,
  own_words: List<Text>,     // the different words on its line, other than @NAMEs
  inner_groups: List<Text>,  // the NAMEs on its line
  // Its inner groups are already opened, and it has no word twice, so nesting can't multiply it.
  items: List<Frozen<Item>>,
}

pub type Action = allow | deny

pub data Rule {
  line: Int,
  text: Text,
  short_text: Text = "",  // as it's quoted below another rule
  action: Action,
  // One box for each family that the rule can match. If an address is unreadable, the boxes hold
  // every packet that the rule could match, whatever that address was meant to be.
  boxes: List<PacketBox>,
  unreadable: List<Frozen<Item>>,  // the addresses that couldn't be read
  is_emptied: Bool = false,  // An exception leaves nothing of one of its lists.
  items: List<RuleItem> = [],  // those of each list that has several, in the order of the report
  mentions: List<Mention> = [],
  // The boxes that it would have with no exceptions. They're only made if one names a group.
  wide_boxes: List<PacketBox> = [],
}

// An @NAME on a rule's line, and the list that it's in.
pub data Mention { group: Text, field: Field, is_exception: Bool }

// An item, and the list of its rule that it's in.
pub data RuleItem { field: Field, item: Frozen<Item> }

pub spec fn RuleItem.admits(self, packet: Packet) -> Bool {
  lists.admits(@item.value, packet.family, packet.number(@field))
}

pub spec fn admit(items: [Frozen<Item>], field: Field, packet: Packet) -> Bool {
  any item in items { RuleItem { field, item }.admits(packet) }
}

pub fn Rule.is_readable(self) -> Bool { @unreadable.is_empty() }

// Whether it would be readable with this list cut down to a readable item. `unreadable` has an
// address once for each list or exception that it's in, so the counts only agree if they're all in
// this list. `items` leaves out a list of one, but if that one is unreadable there's no other item
// to cut it down to.
pub fn Rule.is_readable_but_for(self, field: Field) -> Bool {
  @unreadable.size == @items.count(
    rule_item => rule_item.field == field and rule_item.item.meaning is :unreadable(_)
  )
}

pub fn Rule.matches(self, packet: Packet) -> Bool { @boxes.any(box => box.has(packet)) }

pub inline fn Rule.overlaps(self, other: Rule) -> Bool {
  claim result or every packet: Packet { not (@matches(packet) and other.matches(packet)) }

  @boxes.any(box => other.boxes.any(other_box => box.overlaps(other_box)))
}

// Whether each of the other rule's boxes lies inside one of this rule's.
pub fn Rule.contains(self, other: Rule) -> Bool {
  claim if result {
    every packet: Packet {
      if other.matches(packet) { @matches(packet) }
    }
  }

  other.boxes.all(inner => @boxes.any(box => box.contains(inner)))
}

pub spec fn is_cut_down(part: Rule, rule: Rule, rule_item: RuleItem) -> Bool {
  part.action == rule.action and part.is_readable() == rule.is_readable() and every packet: Packet {
    part.matches(packet) == (rule.matches(packet) and rule_item.admits(packet))
  }
}

// Returns the rule with one list cut down to these items.
pub fn Rule.cut_down_to(self, items: [Frozen<Item>], field: Field) -> Rule {
  claim every packet: Packet {
    result.matches(packet) == (@matches(packet) and admit(items, field, packet))
  }

  @with_boxes(@boxes.filter_map(box => part_of(box, items, field)))
}

pub fn part_of(box: PacketBox, items: [Frozen<Item>], field: Field) -> PacketBox? {
  claim every packet: Packet {
    (result is some(part) and part.has(packet)) == (box.has(packet) and admit(items, field, packet))
  }

  box.narrowed(field, try lists.union_of(items, field, box.family))
}

// The result has no text, which may be long.
pub fn Rule.with_boxes(self, take parts: List<PacketBox>) -> Rule {
  Rule { line: @line, text: "", action: @action, boxes: parts, unreadable: @unreadable }
}

pub fn Rule.without_exceptions(self) -> Rule { @with_boxes(@wide_boxes) }

// Returns a row: those of its packets that differ from this one in no other field.
pub fn Rule.row_through(self, packet: Packet, field: Field) -> PacketBox {
  proved require @matches(packet)
  claim result.has(packet) and every other: Packet {
    if result.has(other) { @matches(other) }
  }

  box = @boxes.first_where(each => each.has(packet)) else panic("the rule matches the packet")
  box.row_through(packet, field)
}

pub fn Rule.has_packet_with(self, rule_item: RuleItem) -> Bool {
  claim result or every packet: Packet { not (@matches(packet) and rule_item.admits(packet)) }

  @boxes.any(box => {
    rule_item.item.value.span(rule_item.field, box.family) is some(span)
      and box.numbers(rule_item.field).overlaps(NumberSet(span))
  })
}
