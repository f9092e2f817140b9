// Subtracts boxes from boxes. What's left is never built, since it may be vast and one packet of
// it is enough. A box is cut in two again and again, until each piece either lies inside a box
// that's being subtracted or yields a packet that's in none.
import ./boxes { Field, Packet, PacketBox, is_within, meet }
import ./grid { cells, follows_edges, is_edge, most_cuts }
import ./number_sets { NumberSet }
import ./spans { Span }

pub data TooManyBoxes {}

// How many more boxes may be made. Each cut makes one more.
pub data Budget { boxes_left: Size }

fn Budget.spend_one(edit self) {
  if @boxes_left == 0 { fail TooManyBoxes {} }
  @boxes_left -= 1
}

pub spec fn covers(cover: [PacketBox], packet: Packet) -> Bool {
  any box in cover { box.has(packet) }
}

// Returns a packet that's in `whole` and not in `taken`, or none if there's no such packet.
pub fn find_leftover(whole: [PacketBox], taken: [PacketBox], edit budget: Budget) -> Packet? {
  claim if succeeds and result is some(packet) {
    covers(whole, packet) and not covers(taken, packet)
  }

  claim if succeeds and result is none {
    every packet: Packet {
      if covers(whole, packet) { covers(taken, packet) }
    }
  }

  claim if fails { budget.boxes_left == 0 }
  claim budget.boxes_left <= old budget.boxes_left
  claim PacketBox.cut.calls.size == old budget.boxes_left - budget.boxes_left

  // It makes no more cuts than the grid has, counting the one that it had no budget for.
  claim old budget.boxes_left - budget.boxes_left + Int(fails) <= most_cuts(whole, taken)

  for at, box in whole {
    invariant old budget.boxes_left - budget.boxes_left <= most_cuts(whole[..at], taken)

    if search(box, taken, edit budget) is some(packet) { return packet }
  }

  none
}

fn search(piece: PacketBox, taken: [PacketBox], edit budget: Budget) -> Packet? {
  decreases budget.boxes_left
  claim budget.boxes_left <= old budget.boxes_left
  claim if succeeds and result is some(packet) { piece.has(packet) and not covers(taken, packet) }
  claim if succeeds and result is none {
    every packet: Packet {
      if piece.has(packet) { covers(taken, packet) }
    }
  }

  claim if fails { budget.boxes_left == 0 }
  claim PacketBox.cut.calls.size == old budget.boxes_left - budget.boxes_left
  claim old budget.boxes_left - budget.boxes_left + Int(fails) < cells(piece, taken)

  example = piece.example()
  if not taken.any(box => box.has(example)) { return example }
  if taken.any(box => box.contains(piece)) { return none }

  near = boxes_across(piece, taken, proof_only(example))
  (field, numbers) = choose_cut(piece, near)
  proof grid.cut_needs_two_cells(piece, taken, near, field, numbers)
  budget.spend_one()
  (inside, outside) = piece.cut(field, numbers)
  proof grid.cut_shares_cells(piece, inside, outside, taken, near, field, numbers)

  // One packet ends the search, so start with the half that's likelier to have one.
  is_inside_emptier = crowding(inside, near) <= crowding(outside, near)
  (first, second) = if is_inside_emptier { (inside, outside) } else { (outside, inside) }
  if search(first, near, edit budget) is some(packet) { return packet }
  search(second, near, edit budget)
}

// Returns the boxes that overlap the piece, where one has its example and none holds it whole.
fn boxes_across(
  piece: PacketBox,
  taken: [PacketBox],
  example: ProofOnly<Packet>,
) -> List<PacketBox> {
  proved require piece.has(example) and covers(taken, example)
  proved require every box in taken { not is_within(piece, box) }
  claim result.size > 0 and not grid.is_uncut(piece, taken)
  claim every box in result { taken.has(box) }
  claim every box in result { meet(box, piece) and not is_within(piece, box) }
  claim every packet: Packet {
    if piece.has(packet) { covers(result, packet) == covers(taken, packet) }
  }

  // Boxes are large, so this saves moving them each time that the list grows.
  var near = List<PacketBox>()
  near.reserve(taken.size)
  for at, box in taken {
    invariant every each in taken[..at] { near.has(each) or not meet(each, piece) }

    if box.overlaps(piece) { near.push(box) }
  }

  near
}

// Any cut gives the right answer, so this only decides how many pieces there will be. It takes a
// field in which the piece sticks out of the box that takes most of it, so that a few large boxes
// settle the matter before many small ones can shred the piece. It cuts at the middle one of all
// the edges in that field, which keeps the recursion to some 5 * log2(edges.size) levels.
//
// If that box has a long list there, one cut takes the whole list out. Such a cut has to remove at
// least the square root of the edges, or thousands of short lists would each add a level.
fn choose_cut(piece: PacketBox, near: [PacketBox]) -> (Field, NumberSet) {
  proved require near.size > 0
  proved require every box in near { meet(box, piece) and not is_within(piece, box) }
  claim never panics
  claim piece.numbers(result.0).overlaps(result.1)
    and not result.1.contains(piece.numbers(result.0))
  claim follows_edges(result.1, result.0, piece, near)

  largest = near.max_by(box => shared_volume(box, piece))
    else panic("the piece's example is in one of the boxes")
  prove meet(largest, piece) and not is_within(piece, largest)
  field = Field.all.first_where(each => not largest.numbers(each).contains(piece.numbers(each)))
    else panic("none of the boxes contains the piece")

  whole = piece.numbers(field)
  var edges = edges_across(piece, field, near)
  span_count = largest.numbers(field).spans_near(whole).size
  if span_count > 1 and 2 * span_count >= edges.size.isqrt() {
    proof boxes.meet_in_field(largest, piece, field)
    prove whole.meets(largest.numbers(field))
    return (field, largest.numbers(field))
  }

  edge = median(edit edges)
  (field, range_below(edge, whole))
}

fn median(edit edges: [i128]) -> i128 {
  proved require edges.size > 0
  claim (old edges).has(result)

  edges.sort()
  edges[edges.size / 2]
}

fn range_below(edge: i128, whole: NumberSet) -> NumberSet {
  proved require whole.bounds().low < edge <= whole.bounds().high
  claim whole.meets(result) and not whole.is_within(result)
  claim every at: i128 {
    if result.changes_at(at) { at == edge or not whole.holds(at - 1) }
  }

  NumberSet(Span { ..whole.bounds(), high: edge - 1 })
}

// Returns each number in the piece's bounds at which a box begins, or just below which it ends.
fn edges_across(piece: PacketBox, field: Field, near: [PacketBox]) -> List<i128> {
  proved require every box in near { meet(box, piece) }
  claim are_edges(result, field, piece, near)
  claim result.size > 0 or every box in near { piece.numbers(field).is_within(box.numbers(field)) }

  whole = piece.numbers(field)
  var edges = List<i128>()
  for at, box in near {
    invariant are_edges(edges, field, piece, near)
    invariant edges.size > 0 or every each in near[..at] { whole.is_within(each.numbers(field)) }

    numbers = box.numbers(field)
    if not numbers.contains(whole) { numbers.add_edges(edit edges, whole) }
  }

  edges
}

spec fn are_edges(edges: [i128], field: Field, piece: PacketBox, near: [PacketBox]) -> Bool {
  bounds = piece.numbers(field).bounds()
  every edge in edges {
    bounds.low < edge <= bounds.high and is_edge(edge, field, piece, near)
  }
}

// How many of the boxes an average packet of the piece is in.
fn crowding(piece: PacketBox, near: [PacketBox]) -> F64 {
  var total = 0.0
  for box in near {
    if box.overlaps(piece) { total += shared_volume(box, piece) }
  }

  total / shared_volume(piece, piece)
}

// Roughly how many packets are in both boxes.
inline fn shared_volume(one: PacketBox, other: PacketBox) -> F64 {
  one.protocol.shared_width(other.protocol) * one.source.shared_width(other.source)
    * one.source_port.shared_width(other.source_port)
    * one.destination.shared_width(other.destination)
    * one.destination_port.shared_width(other.destination_port)
}
