// Finds the items of an undecided rule that the readable earlier rules cover. A search for each
// would take far longer than the rule's verdict did, so a list's items are searched together.
import ./boxes { Field, Packet, PacketBox }
import ./firewall { Rule }
import ./lists { Item, RuleItem, admit }
import ./number_sets { NumberSet }
import ./packet_sets { PacketSet }
import ./spans { Span }
import ./subtraction { Budget, TooManyBoxes }
import ./verdicts { is_surely_taken }

// No packet reaches the rule by this item, whatever the unreadable addresses were meant to be.
pub spec fn is_covered(rule_item: RuleItem, packets: PacketSet, earlier: [Rule]) -> Bool {
  every packet: Packet {
    if packets.has(packet) and rule_item.admits(packet) { is_surely_taken(packet, earlier) }
  }
}

// If the boxes run out, it returns just the items that needed no search.
pub fn find(
  items: [Frozen<Item>],
  field: Field,
  packets: PacketSet,
  earlier: [Rule],
  edit budget: Budget,
) -> List<Frozen<Item>> {
  claim every item in result { is_covered(RuleItem { field, item }, packets, earlier) }

  if not items.any(item => packets.has_packet_with(RuleItem { field, item })) { return copy items }
  rest = untaken(packets, field, earlier)
  covered = items.filter(item => not rest.has_packet_with(RuleItem { field, item }))
  doubtful = items.filter(item => rest.has_packet_with(RuleItem { field, item }))
  more = search(doubtful, field, rest, earlier, edit budget) catch _ { return covered }
  covered + more
}

// Drops the items that have a packet left, until none has.
fn search(
  take items: List<Frozen<Item>>,
  field: Field,
  packets: PacketSet,
  earlier: [Rule],
  edit budget: Budget,
) -> List<Frozen<Item>> {
  claim terminates
  claim if succeeds {
    every item in result { is_covered(RuleItem { field, item }, packets, earlier) }
  }

  loop {
    decreases items.size

    part = packets.cut_down_to(items, field)
    packet = verdicts.find_unmatched(part, earlier, edit budget) else return items
    drop_uncovered(edit items, field, packet, part, earlier)

    // Each item that needs another round counts as a box, or a long list could take minutes.
    budget.boxes_left = Size.of(budget.boxes_left - items.size) else fail TooManyBoxes {}
  }
}

// Packets that differ from this one only in the field usually settle most of the other items too.
fn drop_uncovered(
  edit items: List<Frozen<Item>>,
  field: Field,
  packet: Packet,
  packets: PacketSet,
  earlier: [Rule],
) {
  proved require packets.has(packet) and not is_surely_taken(packet, earlier)
  proved require admit(items, field, packet)
  claim items.size < old items.size

  left = untaken(PacketSet { boxes: [packets.row_through(packet, field)] }, field, earlier)
  prove left.has(packet)  // So at least one item is dropped.
  items.retain(item => not left.has_packet_with(RuleItem { field, item }))
}

// Takes away the readable earlier rules that hold a box whole in all its other fields.
fn untaken(packets: PacketSet, field: Field, earlier: [Rule]) -> PacketSet {
  claim every packet: Packet {
    if packets.has(packet) { result.has(packet) or is_surely_taken(packet, earlier) }
  }

  PacketSet { boxes: packets.boxes.filter_map(box => untaken_box(box, field, earlier)) }
}

pub fn untaken_box(box: PacketBox, field: Field, earlier: [Rule]) -> PacketBox? {
  claim every packet: Packet {
    if box.has(packet) {
      (result is some(rest) and rest.has(packet)) or is_surely_taken(packet, earlier)
    }
  }

  taken = NumberSet.union_of(taken_spans(box, field, earlier)) else return box
  box.narrowed(field, try box.numbers(field).without(taken))
}

fn taken_spans(box: PacketBox, field: Field, earlier: [Rule]) -> List<Span> {
  claim are_taken(result, box, field, earlier)

  var taken = List<Span>()
  for other in earlier {
    invariant are_taken(taken, box, field, earlier)

    if not other.is_readable() { continue }
    for each in other.packets.boxes {
      if each.contains_but_for(field, box) { taken.extend(each.numbers(field).spans()) }
    }
  }

  taken
}

spec fn are_taken(numbers: [Span], box: PacketBox, field: Field, earlier: [Rule]) -> Bool {
  every packet: Packet {
    if box.has(packet) and spans.hold(numbers, packet.number(field)) {
      is_surely_taken(packet, earlier)
    }
  }
}
