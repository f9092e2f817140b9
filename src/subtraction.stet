// Subtracts boxes from boxes. What's left is never listed, since it may be vast and one packet of
// it is enough. A box is cut in two again and again, until each piece either lies inside a box
// that's being subtracted or yields a packet that's in none.
import ./boxes { Field, Packet, PacketBox }
import ./grid { cells, is_edge, most_cuts }
import ./spans { Span }

pub data TooManyBoxes {}

// How many more boxes may be made. Each cut makes one more.
pub data Budget { boxes_left: Size }

fn Budget.spend_one(edit self) {
  if @boxes_left == 0 { fail TooManyBoxes {} }
  @boxes_left -= 1
}

pub spec fn covers(cover: [PacketBox], packet: Packet) -> Bool {
  any box in cover { box.has(packet) }
}

// Returns a packet that's in `whole` and not in `taken`, or none if there's no such packet.
pub fn find_leftover(whole: [PacketBox], taken: [PacketBox], edit budget: Budget) -> Packet? {
  claim if succeeds and result is some(packet) {
    covers(whole, packet) and not covers(taken, packet)
  }

  claim if succeeds and result is none {
    every packet: Packet {
      if covers(whole, packet) { covers(taken, packet) }
    }
  }

  claim if fails { budget.boxes_left == 0 }
  claim PacketBox.cut.calls.size == old budget.boxes_left - budget.boxes_left

  // It makes no more cuts than the grid has, counting the one that it had no budget for.
  claim old budget.boxes_left - budget.boxes_left + Int(fails) <= most_cuts(whole, taken)

  for at, box in whole {
    invariant old budget.boxes_left - budget.boxes_left <= most_cuts(whole[..at], taken)

    if search(box, taken, edit budget) is some(packet) { return packet }
  }

  none
}

fn search(piece: PacketBox, taken: [PacketBox], edit budget: Budget) -> Packet? {
  decreases budget.boxes_left
  claim budget.boxes_left <= old budget.boxes_left
  claim if succeeds and result is some(packet) { piece.has(packet) and not covers(taken, packet) }
  claim if succeeds and result is none {
    every packet: Packet {
      if piece.has(packet) { covers(taken, packet) }
    }
  }

  claim if fails { budget.boxes_left == 0 }
  claim PacketBox.cut.calls.size == old budget.boxes_left - budget.boxes_left
  claim old budget.boxes_left - budget.boxes_left + Int(fails) < cells(piece, taken)

  if taken.any(box => box.contains(piece)) { return none }
  example = piece.example()
  if not taken.any(box => box.has(example)) { return example }

  near = taken.filter(box => box.overlaps(piece))
  (field, at) = choose_cut(piece, near)
  proof grid.cut_shares_cells(piece, taken, near, field, at)
  budget.spend_one()
  (below, above) = piece.cut(field, at)

  // One packet ends the search, so start with the half that's likelier to have one.
  is_below_emptier = crowding(below, near) <= crowding(above, near)
  (first, second) = if is_below_emptier { (below, above) } else { (above, below) }
  if search(first, near, edit budget) is some(packet) { return packet }
  search(second, near, edit budget)
}

// Any cut gives the right answer, so this only decides how many pieces there will be. It takes a
// field in which the piece sticks out of the box that takes most of it, so that a few large boxes
// settle the matter before many small ones can shred the piece. It cuts at the middle one of all
// the edges in that field, which keeps the recursion to some 5 * log2(near.size) levels.
fn choose_cut(piece: PacketBox, near: [PacketBox]) -> (Field, i128) {
  proved require near.size > 0
  proved require every box in near { box.overlaps(piece) and not box.contains(piece) }
  claim never panics
  claim piece.span(result.0).low < result.1 <= piece.span(result.0).high
  claim is_edge(result.1, result.0, piece, near)

  largest = near.max_by(box => volume(box.shared_with(piece)))
    else panic("the piece's example is in one of the boxes")
  field = Field.all.first_where(each => not largest.span(each).contains(piece.span(each)))
    else panic("none of the boxes contains the piece")

  whole = piece.span(field)
  var edges = List<i128>()
  for box in near {
    invariant every edge in edges {
      whole.low < edge <= whole.high and is_edge(edge, field, piece, near)
    }

    span = box.span(field)
    if span.low > whole.low { edges.push(span.low) }
    if span.high < whole.high { edges.push(span.high + 1) }
  }

  edges.sort()
  (field, edges[edges.size / 2])
}

// How many of the boxes an average packet of the piece is in.
fn crowding(piece: PacketBox, near: [PacketBox]) -> F64 {
  var total = 0.0
  for box in near {
    if box.overlaps(piece) { total += volume(box.shared_with(piece)) }
  }

  total / volume(piece)
}

// Roughly how many packets the box holds.
fn volume(box: PacketBox) -> F64 {
  width(box.protocol) * width(box.source) * width(box.source_port) * width(box.destination)
    * width(box.destination_port)
}

fn width(span: Span) -> F64 {
  // Only a span across the middle of IPv6 can be too wide for an i128.
  if span.high.checked_sub(span.low) is some(gap) { return F64(gap) + 1.0 }
  F64(span.high) - F64(span.low)
}
