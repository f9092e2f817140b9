// Finds the items of an undecided rule that the readable earlier rules cover. A search for each
// would take far longer than the rule's verdict did, so a list's items are searched together.
import ./boxes { Field, Packet, PacketBox }
import ./firewall { Listed, Rule }
import ./lists { Item }
import ./number_sets { NumberSet }
import ./spans { Span }
import ./subtraction { Budget }
import ./verdicts

// If the boxes run out, it returns just the items that needed no search.
pub fn find(
  items: [Frozen<Item>],
  field: Field,
  rule: Rule,
  earlier: [Rule],
  edit budget: Budget,
) -> List<Frozen<Item>> {
  rest = rule.with_boxes(rule.boxes.filter_map(box => trimmed(box, field, earlier)))
  covered = items.filter(item => not rest.has_packet_with(Listed { field, item }))
  doubtful = items.filter(item => rest.has_packet_with(Listed { field, item }))
  more = search(doubtful, field, rest, earlier, edit budget) catch _ { return covered }
  covered + more
}

// Drops the items that have a packet left, until none has.
fn search(
  take items: List<Frozen<Item>>,
  field: Field,
  rule: Rule,
  earlier: [Rule],
  edit budget: Budget,
) -> List<Frozen<Item>> {
  loop {
    part = cut_down(rule, field, items)
    packet = verdicts.find_unmatched(part, earlier, edit budget) else return items

    // Packets that differ from this one only in the field usually settle most of the other items.
    lines = part.boxes.filter(box => box.has(packet)).map(box => box.line_through(packet, field))
    left = rule.with_boxes(lines.filter_map(line => trimmed(line, field, earlier)))
    items.retain(item => not left.has_packet_with(Listed { field, item }))
  }
}

fn cut_down(rule: Rule, field: Field, items: [Frozen<Item>]) -> Rule {
  rule.with_boxes(rule.boxes.filter_map(box => part_of(box, field, items)))
}

fn part_of(box: PacketBox, field: Field, items: [Frozen<Item>]) -> PacketBox? {
  box.narrowed(field, try lists.union_of(items, field, box.family))
}

// Takes away the readable earlier rules that hold the box whole in all its other fields.
fn trimmed(box: PacketBox, field: Field, earlier: [Rule]) -> PacketBox? {
  taken = NumberSet.union_of(taken_spans(box, field, earlier)) else return box
  box.narrowed(field, try box.numbers(field).without(taken))
}

fn taken_spans(box: PacketBox, field: Field, earlier: [Rule]) -> List<Span> {
  var taken = List<Span>()
  for other in earlier {
    if not other.is_readable() { continue }
    for each in other.boxes {
      if each.contains_but_for(field, box) { taken.extend(each.numbers(field).spans()) }
    }
  }

  taken
}
