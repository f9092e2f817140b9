// Many rules may name one list, and differ only where the rules that block its items don't look.
// So this keeps the regions in which all of a list's items are covered, as wide as they can be
// made, and a rule that lies within them needs no search.
part of group_findings

// Where the rules so far are known to cover all of a group's spare items, in each kind of list.
type Regions { by_mention: Map<Mention, List<PacketBox>> = Map() }

spec fn Regions.are_right(self, spare: Spare, earlier: [Rule]) -> Bool {
  opaque

  every mention: Mention {
    every item: Frozen<Item> {
      if @by_mention.get(mention) is some(boxes) and spare.has(mention.group, item) {
        is_covered_in(boxes, RuleItem { field: mention.field, item }, earlier)
      }
    }
  }
}

// The earlier rules take each packet in the regions that has this item.
spec fn is_covered_in(regions: [PacketBox], rule_item: RuleItem, earlier: [Rule]) -> Bool {
  every packet: Packet {
    if covers(regions, packet) and rule_item.admits(packet) { is_surely_taken(packet, earlier) }
  }
}

// All that one rule may spend on regions, since they may not settle it. Later rules add more.
const max_region_boxes = 200

// A new region takes a pass over the earlier rules, so it counts as this many boxes.
const region_cost = 25

// Returns those of the mentions that still need a search.
fn Regions.unsettled(
  edit self,
  mentions: [Mention],
  spare: Spare,
  rule: Rule,
  earlier: [Rule],
  max_boxes: Size,
) -> List<Mention> {
  proved require @are_right(spare, earlier)
  claim @are_right(spare, earlier)
  claim every mention in mentions {
    result.has(mention) or spare.is_all_unneeded(mention, rule, earlier)
  }

  // These boxes are extra, so that no search runs out because of them.
  var budget = Budget { boxes_left: min(max_boxes, max_region_boxes) }
  var unsettled = List<Mention>()
  for mention in mentions {
    if not @settle(mention, spare, rule, earlier, edit budget) { unsettled.push(mention) }
  }

  unsettled
}

// Returns true if the regions show that this mention needs none of its group's spare items.
fn Regions.settle(
  edit self,
  mention: Mention,
  spare: Spare,
  rule: Rule,
  earlier: [Rule],
  edit budget: Budget,
) -> Bool {
  proved require @are_right(spare, earlier)
  claim @are_right(spare, earlier)
  claim if result { spare.is_all_unneeded(mention, rule, earlier) }

  items = spare.of(mention.group)
  if items.is_empty() { return true }
  packets = packets_at_stake(rule, mention.is_exception)
  edit known = @by_mention.get_or_insert(mention, [])
  add_regions(edit known, items, mention.field, packets, earlier, edit budget)
}

// Adds regions until they hold the whole rule, and returns whether they do.
fn add_regions(
  edit regions: List<PacketBox>,
  items: [Frozen<Item>],
  field: Field,
  packets: PacketSet,
  earlier: [Rule],
  edit budget: Budget,
) -> Bool {
  proved require every item in items { is_covered_in(regions, RuleItem { field, item }, earlier) }
  claim every item in items { is_covered_in(regions, RuleItem { field, item }, earlier) }
  claim if result {
    every item in items { is_covered(RuleItem { field, item }, packets, earlier) }
  }

  loop {
    decreases budget.boxes_left
    invariant every item in items { is_covered_in(regions, RuleItem { field, item }, earlier) }

    outside = subtraction.find_leftover(packets.boxes, regions, edit budget) catch _ {
      return false
    }

    packet = outside else return true
    budget.boxes_left = Size.of(budget.boxes_left - region_cost) else return false
    row = packets.row_through(packet, field)
    shape = shape_around(row, items, field, earlier) else return false
    region = covered_part(shape, items, field, earlier) else return false
    if not region.contains(row) { return false }
    regions.push(region)
  }
}

// Returns what the rules that take the row's items all have in common, in the other fields.
fn shape_around(
  row: PacketBox,
  items: [Frozen<Item>],
  field: Field,
  earlier: [Rule],
) -> PacketBox? {
  var shape = row.family.all_packets()
  with_items = PacketSet { boxes: [row] }.cut_down_to(items, field)
  for taker in verdicts.taken_from(with_items, earlier) {
    if taker.family != row.family { continue }
    for each in Field.all {
      if each != field { shape = try shape.narrowed(each, taker.numbers(each)) }
    }
  }

  shape
}

// Leaves out the numbers of the items that aren't plainly covered in the box.
fn covered_part(
  box: PacketBox,
  items: [Frozen<Item>],
  field: Field,
  earlier: [Rule],
) -> PacketBox? {
  claim if result is some(region) {
    every packet: Packet {
      if region.has(packet) and admit(items, field, packet) { is_surely_taken(packet, earlier) }
    }
  }

  part = packet_sets.part_of(box, items, field) else return box
  rest = untaken_box(part, field, earlier) else return box
  box.narrowed(field, try box.numbers(field).without(rest.numbers(field)))
}
