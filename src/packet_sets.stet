// The packets that a rule matches, or some of them. These are what's judged and searched, so an
// item needs no rule of its own.
import ./boxes { Field, Packet, PacketBox }
import ./lists { Item, RuleItem, admit }
import ./number_sets { NumberSet }

pub data PacketSet { boxes: List<PacketBox> }

pub fn PacketSet.has(self, packet: Packet) -> Bool { @boxes.any(box => box.has(packet)) }

pub inline fn PacketSet.overlaps(self, other: PacketSet) -> Bool {
  claim result or every packet: Packet { not (@has(packet) and other.has(packet)) }

  @boxes.any(box => other.boxes.any(other_box => box.overlaps(other_box)))
}

// Whether each of the other set's boxes lies inside one of this set's.
pub fn PacketSet.contains(self, other: PacketSet) -> Bool {
  claim if result {
    every packet: Packet {
      if other.has(packet) { @has(packet) }
    }
  }

  other.boxes.all(inner => @boxes.any(box => box.contains(inner)))
}

pub fn PacketSet.has_packet_with(self, rule_item: RuleItem) -> Bool {
  claim result or every packet: Packet { not (@has(packet) and rule_item.admits(packet)) }

  @boxes.any(box => {
    rule_item.item.value.span(rule_item.field, box.family) is some(span)
      and box.numbers(rule_item.field).overlaps(NumberSet(span))
  })
}

// Returns the packets that have one of these items in that field.
pub fn PacketSet.cut_down_to(self, items: [Frozen<Item>], field: Field) -> PacketSet {
  claim every packet: Packet {
    result.has(packet) == (@has(packet) and admit(items, field, packet))
  }

  PacketSet { boxes: @boxes.filter_map(box => part_of(box, items, field)) }
}

pub fn part_of(box: PacketBox, items: [Frozen<Item>], field: Field) -> PacketBox? {
  claim every packet: Packet {
    (result is some(part) and part.has(packet)) == (box.has(packet) and admit(items, field, packet))
  }

  box.narrowed(field, try lists.union_of(items, field, box.family))
}

// Returns a row: those of its packets that differ from this one in no other field.
pub fn PacketSet.row_through(self, packet: Packet, field: Field) -> PacketBox {
  proved require @has(packet)
  claim result.has(packet) and every other: Packet {
    if result.has(other) { @has(other) }
  }

  box = @boxes.first_where(each => each.has(packet)) else panic("the set has the packet")
  box.row_through(packet, field)
}
