// How many boxes a subtraction can need, worked out from the boxes alone. The edges of the boxes
// that overlap a piece divide it into a grid, and no cell of that grid ever has to be cut. Nothing
// here is built into the program.
import ./boxes { Field, PacketBox }

// One of the boxes that overlap the piece begins at `at` in this field, or ends just below it.
pub spec fn is_edge(at: Int, field: Field, piece: PacketBox, others: [PacketBox]) -> Bool {
  any box in others {
    box.overlaps(piece) and (box.span(field).low == at or box.span(field).high + 1 == at)
  }
}

// The edges above `low`, as far as `high`. Boxes that share an edge count as one.
spec fn edge_count(
  low: Int,
  high: Int,
  field: Field,
  piece: PacketBox,
  others: [PacketBox],
) -> Int {
  decreases high - low
  claim result >= 0

  if high <= low { return 0 }
  edge_count(low, high - 1, field, piece, others) + Int(is_edge(high, field, piece, others))
}

spec fn slices(field: Field, piece: PacketBox, others: [PacketBox]) -> Int {
  opaque

  claim result >= 1

  1 + edge_count(piece.span(field).low, piece.span(field).high, field, piece, others)
}

pub spec fn cells(piece: PacketBox, others: [PacketBox]) -> Int {
  opaque

  claim result >= 1

  slices(:protocol, piece, others) * slices(:source, piece, others)
    * slices(:source_port, piece, others) * slices(:destination, piece, others)
    * slices(:destination_port, piece, others)
}

// The cuts that it takes to divide each piece into its cells.
pub spec fn most_cuts(pieces: [PacketBox], others: [PacketBox]) -> Int {
  claim result >= 0

  pieces.sum(piece => cells(piece, others) - 1)
}

// Each side of the box is a side of one of the `lines` that holds it.
pub spec fn lies_on(box: PacketBox, lines: [PacketBox]) -> Bool {
  every field: Field {
    (any line in lines {
      line.contains(box) and line.span(field).low == box.span(field).low
    })
      and any line in lines {
        line.contains(box) and line.span(field).high == box.span(field).high
      }
  }
}

// `inner` is part of `outer`, and `few` gives it no edge that `many` doesn't give to `outer`.
spec fn is_simpler(
  inner: PacketBox,
  few: [PacketBox],
  outer: PacketBox,
  many: [PacketBox],
) -> Bool {
  outer.contains(inner) and every box in few { lies_on(box, many) }
}

proof fn fewer_edges(
  low: Int,
  high: Int,
  field: Field,
  inner: PacketBox,
  few: [PacketBox],
  outer: PacketBox,
  many: [PacketBox],
) {
  require is_simpler(inner, few, outer, many)
  decreases high - low
  claim edge_count(low, high, field, inner, few) <= edge_count(low, high, field, outer, many)

  if low < high {
    fewer_edges(low, high - 1, field, inner, few, outer, many)
    prove if is_edge(high, field, inner, few) { is_edge(high, field, outer, many) }
  }
}

proof fn edges_add_up(
  low: Int,
  middle: Int,
  high: Int,
  field: Field,
  piece: PacketBox,
  others: [PacketBox],
) {
  require low <= middle <= high
  decreases high - middle
  claim edge_count(low, high, field, piece, others)
    == edge_count(low, middle, field, piece, others)
      + edge_count(middle, high, field, piece, others)

  if middle < high { edges_add_up(low, middle, high - 1, field, piece, others) }
}

proof fn fewer_slices(
  field: Field,
  inner: PacketBox,
  few: [PacketBox],
  outer: PacketBox,
  many: [PacketBox],
) {
  require is_simpler(inner, few, outer, many)
  claim slices(field, inner, few) <= slices(field, outer, many)

  (part, whole) = (inner.span(field), outer.span(field))
  fewer_edges(part.low, part.high, field, inner, few, outer, many)
  edges_add_up(whole.low, part.low, part.high, field, outer, many)
}

// The product of the slices in these fields, leaving out `across`.
spec fn cross_section(
  across: Field,
  fields: [Field],
  piece: PacketBox,
  others: [PacketBox],
) -> Int {
  claim result >= 1

  last = fields.last() else return 1
  rest = cross_section(across, fields[..fields.size - 1], piece, others)
  if last == across { rest } else { rest * slices(last, piece, others) }
}

proof fn cells_by_field(field: Field, piece: PacketBox, others: [PacketBox]) {
  claim cells(piece, others)
    == slices(field, piece, others) * cross_section(field, Field.all, piece, others)
}

proof fn smaller_cross_section(
  across: Field,
  fields: [Field],
  inner: PacketBox,
  few: [PacketBox],
  outer: PacketBox,
  many: [PacketBox],
) {
  require is_simpler(inner, few, outer, many)
  claim cross_section(across, fields, inner, few) <= cross_section(across, fields, outer, many)

  if fields.last() is some(last) {
    smaller_cross_section(across, fields[..fields.size - 1], inner, few, outer, many)
    fewer_slices(last, inner, few, outer, many)
  }
}

pub proof fn fewer_cells(inner: PacketBox, few: [PacketBox], outer: PacketBox, many: [PacketBox]) {
  require is_simpler(inner, few, outer, many)
  claim cells(inner, few) <= cells(outer, many)

  cells_by_field(:protocol, inner, few)
  cells_by_field(:protocol, outer, many)
  fewer_slices(:protocol, inner, few, outer, many)
  smaller_cross_section(:protocol, Field.all, inner, few, outer, many)
}

// A cut along an edge shares the cells out between the halves.
pub proof fn cut_shares_cells(
  piece: PacketBox,
  taken: [PacketBox],
  near: [PacketBox],
  field: Field,
  at: i128,
) {
  require piece.span(field).low < at <= piece.span(field).high
  require is_edge(at, field, piece, near), every box in near { taken.has(box) }
  claim cells(piece.cut(field, at).0, near) + cells(piece.cut(field, at).1, near)
    <= cells(piece, taken)

  (below, above) = piece.cut(field, at)
  whole = piece.span(field)
  fewer_edges(whole.low, at - 1, field, below, near, piece, taken)
  fewer_edges(at, whole.high, field, above, near, piece, taken)
  edges_add_up(whole.low, at, whole.high, field, piece, taken)
  prove is_edge(at, field, piece, taken)
  prove slices(field, below, near) + slices(field, above, near) <= slices(field, piece, taken)

  smaller_cross_section(field, Field.all, below, near, piece, taken)
  smaller_cross_section(field, Field.all, above, near, piece, taken)
  cells_by_field(field, below, near)
  cells_by_field(field, above, near)
  cells_by_field(field, piece, taken)
}

pub proof fn fewer_cuts(pieces: [PacketBox], few: [PacketBox], many: [PacketBox]) {
  require every box in few { lies_on(box, many) }
  claim most_cuts(pieces, few) <= most_cuts(pieces, many)

  prove every piece in pieces { cells(piece, few) <= cells(piece, many) } by {
    fewer_cells(piece, few, piece, many)
  }
}

// A part of one of the wholes takes no more cuts than they all do.
pub proof fn cuts_for_each_piece(
  pieces: [PacketBox],
  few: [PacketBox],
  wholes: [PacketBox],
  many: [PacketBox],
) {
  require every box in few { lies_on(box, many) }
  require every piece in pieces {
    any whole in wholes { whole.contains(piece) }
  }

  claim most_cuts(pieces, few) <= pieces.size * most_cuts(wholes, many)

  if pieces.last() is some(last) {
    cuts_for_each_piece(pieces[..pieces.size - 1], few, wholes, many)
    if wholes.first_where(each => each.contains(last)) is some(whole) {
      fewer_cells(last, few, whole, many)
    }
  }
}

pub proof fn uncut_is_one_cell(piece: PacketBox, others: [PacketBox]) {
  require every box in others { box.contains(piece) or not box.overlaps(piece) }
  claim cells(piece, others) == 1

  prove every field: Field { slices(field, piece, others) == 1 } by {
    no_edges(piece.span(field).high, field, piece, others)
  }
}

proof fn no_edges(high: Int, field: Field, piece: PacketBox, others: [PacketBox]) {
  require every box in others { box.contains(piece) or not box.overlaps(piece) }
  require high <= piece.span(field).high
  decreases high - piece.span(field).low
  claim edge_count(piece.span(field).low, high, field, piece, others) == 0

  if high > piece.span(field).low { no_edges(high - 1, field, piece, others) }
}
