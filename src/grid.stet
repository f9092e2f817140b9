// How many boxes a subtraction can need, worked out from the boxes alone. A piece's own gaps, and
// the edges of the boxes that overlap it, divide it into a grid, and no cell of that grid ever has
// to be cut. Nothing here is built into the program.
import ./boxes { Field, PacketBox }
import ./number_sets { NumberSet }

// One of the set's spans begins at `at`, or ends just below it.
pub spec fn changes_at(at: Int, numbers: NumberSet) -> Bool {
  numbers.holds(at) != numbers.holds(at - 1)
}

// One of the boxes that overlap the piece changes there, in this field.
pub spec fn is_edge(at: Int, field: Field, piece: PacketBox, others: [PacketBox]) -> Bool {
  any box in others { box.overlaps(piece) and changes_at(at, box.numbers(field)) }
}

// The numbers only divide the piece along the grid.
pub spec fn follows_edges(
  numbers: NumberSet,
  field: Field,
  piece: PacketBox,
  others: [PacketBox],
) -> Bool {
  every at: i128 {
    if piece.numbers(field).holds(at) and changes_at(at, numbers) {
      starts_slice(at, field, piece, others)
    }
  }
}

spec fn starts_slice(at: Int, field: Field, piece: PacketBox, others: [PacketBox]) -> Bool {
  piece.numbers(field).holds(at)
    and (not piece.numbers(field).holds(at - 1) or is_edge(at, field, piece, others))
}

// The slices that start at `high` or below.
spec fn slices_up_to(high: Int, field: Field, piece: PacketBox, others: [PacketBox]) -> Int {
  decreases high - i128.min_value() + 1
  claim result >= Int(high >= piece.numbers(field).bounds().low)

  if high < i128.min_value() { return 0 }
  slices_up_to(high - 1, field, piece, others) + Int(starts_slice(high, field, piece, others))
}

spec fn slices(field: Field, piece: PacketBox, others: [PacketBox]) -> Int {
  opaque

  claim result >= 1

  slices_up_to(i128.max_value(), field, piece, others)
}

spec fn grid_size(piece: PacketBox, others: [PacketBox]) -> Int {
  opaque

  claim result >= 1

  slices(:protocol, piece, others) * slices(:source, piece, others)
    * slices(:source_port, piece, others) * slices(:destination, piece, others)
    * slices(:destination_port, piece, others)
}

pub spec fn is_uncut(piece: PacketBox, others: [PacketBox]) -> Bool {
  every box in others { box.contains(piece) or not box.overlaps(piece) }
}

// A piece that no box cuts across is one cell, however many gaps it has.
pub spec fn cells(piece: PacketBox, others: [PacketBox]) -> Int {
  opaque

  claim result >= 1

  if is_uncut(piece, others) { 1 } else { grid_size(piece, others) }
}

// The cuts that it takes to divide each piece into its cells.
pub spec fn most_cuts(pieces: [PacketBox], others: [PacketBox]) -> Int {
  claim result >= 0

  pieces.sum(piece => cells(piece, others) - 1)
}

// The box is just what some of the `lines` have in common.
pub spec fn lies_on(box: PacketBox, lines: [PacketBox]) -> Bool {
  every field: Field {
    every number: i128 {
      box.numbers(field).holds(number)
        or any line in lines { line.contains(box) and not line.numbers(field).holds(number) }
    }
  }
}

// Each slice of `inner` starts where one of `outer` does.
spec fn is_simpler(
  inner: PacketBox,
  few: [PacketBox],
  outer: PacketBox,
  many: [PacketBox],
) -> Bool {
  every field: Field {
    every at: i128 {
      if starts_slice(at, field, inner, few) { starts_slice(at, field, outer, many) }
    }
  }
}

proof fn fewer_slices(
  high: Int,
  field: Field,
  inner: PacketBox,
  few: [PacketBox],
  outer: PacketBox,
  many: [PacketBox],
) {
  require is_simpler(inner, few, outer, many), high <= i128.max_value()
  decreases high - i128.min_value() + 1
  claim slices_up_to(high, field, inner, few) <= slices_up_to(high, field, outer, many)

  if high >= i128.min_value() { fewer_slices(high - 1, field, inner, few, outer, many) }
}

// The product of the slices in these fields, leaving out `across`.
spec fn cross_section(
  across: Field,
  fields: [Field],
  piece: PacketBox,
  others: [PacketBox],
) -> Int {
  claim result >= 1

  last = fields.last() else return 1
  rest = cross_section(across, fields[..fields.size - 1], piece, others)
  if last == across { rest } else { rest * slices(last, piece, others) }
}

proof fn cells_by_field(field: Field, piece: PacketBox, others: [PacketBox]) {
  claim grid_size(piece, others)
    == slices(field, piece, others) * cross_section(field, Field.all, piece, others)
}

proof fn smaller_cross_section(
  across: Field,
  fields: [Field],
  inner: PacketBox,
  few: [PacketBox],
  outer: PacketBox,
  many: [PacketBox],
) {
  require is_simpler(inner, few, outer, many)
  claim cross_section(across, fields, inner, few) <= cross_section(across, fields, outer, many)

  if fields.last() is some(last) {
    smaller_cross_section(across, fields[..fields.size - 1], inner, few, outer, many)
    fewer_slices(i128.max_value(), last, inner, few, outer, many)
  }
}

proof fn fewer_cells(inner: PacketBox, few: [PacketBox], outer: PacketBox, many: [PacketBox]) {
  require outer.contains(inner), inner == outer or lies_on(inner, many)
  require every box in few { lies_on(box, many) }
  claim cells(inner, few) <= cells(outer, many)

  cells_by_field(:protocol, inner, few)
  cells_by_field(:protocol, outer, many)
  fewer_slices(i128.max_value(), :protocol, inner, few, outer, many)
  smaller_cross_section(:protocol, Field.all, inner, few, outer, many)
}

// A cut along the grid shares the cells out between the halves.
pub proof fn cut_shares_cells(
  piece: PacketBox,
  inside: PacketBox,
  outside: PacketBox,
  taken: [PacketBox],
  near: [PacketBox],
  field: Field,
  numbers: NumberSet,
) {
  require boxes.are_halves(inside, outside, piece, field, numbers), not is_uncut(piece, taken)
  require follows_edges(numbers, field, piece, near), every box in near { taken.has(box) }
  claim cells(inside, near) + cells(outside, near) <= cells(piece, taken)

  smaller_cross_section(field, Field.all, inside, near, piece, taken)
  smaller_cross_section(field, Field.all, outside, near, piece, taken)
  cells_by_field(field, inside, near)
  cells_by_field(field, outside, near)
  cells_by_field(field, piece, taken)
}

pub proof fn fewer_cuts(pieces: [PacketBox], few: [PacketBox], many: [PacketBox]) {
  require every box in few { lies_on(box, many) }
  claim most_cuts(pieces, few) <= most_cuts(pieces, many)

  prove every piece in pieces { cells(piece, few) <= cells(piece, many) } by {
    fewer_cells(piece, few, piece, many)
  }
}

// A part of one of the wholes takes no more cuts than they all do.
pub proof fn cuts_for_each_piece(
  pieces: [PacketBox],
  few: [PacketBox],
  wholes: [PacketBox],
  many: [PacketBox],
) {
  require every box in few { lies_on(box, many) }
  require every piece in pieces {
    lies_on(piece, many) and any whole in wholes { whole.contains(piece) }
  }

  claim most_cuts(pieces, few) <= pieces.size * most_cuts(wholes, many)

  if pieces.last() is some(last) {
    cuts_for_each_piece(pieces[..pieces.size - 1], few, wholes, many)
    if wholes.first_where(each => each.contains(last)) is some(whole) {
      fewer_cells(last, few, whole, many)
    }
  }
}
