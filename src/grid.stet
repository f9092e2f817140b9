// How many boxes a subtraction can need, worked out from the boxes alone. A piece's own gaps, and
// the edges of the boxes that overlap it, divide it into a grid, and no cell of that grid ever has
// to be cut. Nothing here is built into the program.
import ./boxes { Field, PacketBox, is_within, meet }
import ./number_sets { NumberSet }

// One of the boxes that overlap the piece changes there, in this field.
pub spec fn is_edge(at: Int, field: Field, piece: PacketBox, others: [PacketBox]) -> Bool {
  any box in others { meet(box, piece) and box.numbers(field).changes_at(at) }
}

// The numbers only divide the piece along the grid.
pub spec fn follows_edges(
  numbers: NumberSet,
  field: Field,
  piece: PacketBox,
  others: [PacketBox],
) -> Bool {
  every at: i128 {
    if piece.numbers(field).holds(at) and numbers.changes_at(at) {
      starts_slice(at, field, piece, others)
    }
  }
}

spec fn starts_slice(at: Int, field: Field, piece: PacketBox, others: [PacketBox]) -> Bool {
  piece.numbers(field).holds(at)
    and (not piece.numbers(field).holds(at - 1) or is_edge(at, field, piece, others))
}

// The slices that start at `high` or below.
spec fn slices_up_to(high: Int, field: Field, piece: PacketBox, others: [PacketBox]) -> Int {
  decreases high - i128.min_value() + 1
  claim result >= Int(high >= piece.numbers(field).bounds().low)

  if high < i128.min_value() { return 0 }
  slices_up_to(high - 1, field, piece, others) + Int(starts_slice(high, field, piece, others))
}

spec fn slices(field: Field, piece: PacketBox, others: [PacketBox]) -> Int {
  opaque

  claim result >= 1

  slices_up_to(i128.max_value(), field, piece, others)
}

spec fn grid_size(piece: PacketBox, others: [PacketBox]) -> Int {
  opaque

  claim result >= 1

  slices(:protocol, piece, others) * slices(:source, piece, others)
    * slices(:source_port, piece, others) * slices(:destination, piece, others)
    * slices(:destination_port, piece, others)
}

pub spec fn is_uncut(piece: PacketBox, others: [PacketBox]) -> Bool {
  every box in others { is_within(piece, box) or not meet(box, piece) }
}

// A piece that no box cuts across is one cell, however many gaps it has.
pub spec fn cells(piece: PacketBox, others: [PacketBox]) -> Int {
  opaque

  claim 1 <= result <= grid_size(piece, others)

  if is_uncut(piece, others) { 1 } else { grid_size(piece, others) }
}

// The cuts that it takes to divide each piece into its cells.
pub spec fn most_cuts(pieces: [PacketBox], others: [PacketBox]) -> Int {
  claim result >= 0

  pieces.sum(piece => cells(piece, others) - 1)
}

// A divider is a box whose edges make the grid. This box is just what some of them have in common.
pub spec fn lies_on(box: PacketBox, dividers: [PacketBox]) -> Bool {
  opaque

  every field: Field {
    every number: i128 {
      box.numbers(field).holds(number) or any divider in dividers {
        is_within(box, divider) and not divider.numbers(field).holds(number)
      }
    }
  }
}

// Each slice of `inner` starts where one of `outer` does.
spec fn is_simpler(
  inner: PacketBox,
  few: [PacketBox],
  outer: PacketBox,
  many: [PacketBox],
) -> Bool {
  opaque

  every field: Field {
    every at: i128 {
      if starts_slice(at, field, inner, few) { starts_slice(at, field, outer, many) }
    }
  }
}

proof fn fewer_slices(
  high: Int,
  field: Field,
  inner: PacketBox,
  few: [PacketBox],
  outer: PacketBox,
  many: [PacketBox],
) {
  require is_simpler(inner, few, outer, many), high <= i128.max_value()
  decreases high - i128.min_value() + 1
  claim slices_up_to(high, field, inner, few) <= slices_up_to(high, field, outer, many)

  if high >= i128.min_value() { fewer_slices(high - 1, field, inner, few, outer, many) }
}

// The product of the slices in these fields, leaving out `across`.
spec fn cross_section(
  across: Field,
  fields: [Field],
  piece: PacketBox,
  others: [PacketBox],
) -> Int {
  claim result >= 1

  last = fields.last() else return 1
  rest = cross_section(across, fields[..fields.size - 1], piece, others)
  if last == across { rest } else { rest * slices(last, piece, others) }
}

proof fn cells_by_field(field: Field, piece: PacketBox, others: [PacketBox]) {
  claim grid_size(piece, others)
    == slices(field, piece, others) * cross_section(field, Field.all, piece, others)
}

proof fn smaller_cross_section(
  across: Field,
  fields: [Field],
  inner: PacketBox,
  few: [PacketBox],
  outer: PacketBox,
  many: [PacketBox],
) {
  require is_simpler(inner, few, outer, many)
  claim cross_section(across, fields, inner, few) <= cross_section(across, fields, outer, many)

  if fields.last() is some(last) {
    smaller_cross_section(across, fields[..fields.size - 1], inner, few, outer, many)
    fewer_slices(i128.max_value(), last, inner, few, outer, many)
  }
}

// Where the box changes, so does a divider that holds it.
proof fn edge_is_on_a_divider(
  at: i128,
  field: Field,
  box: PacketBox,
  inner: PacketBox,
  outer: PacketBox,
  dividers: [PacketBox],
) {
  require lies_on(box, dividers), is_within(inner, outer), meet(box, inner)
  require at > i128.min_value(), box.numbers(field).changes_at(at)
  claim is_edge(at, field, outer, dividers)

  lacked = if box.numbers(field).holds(at) { at - 1 } else { at }
  prove any divider in dividers {
    is_within(box, divider) and not divider.numbers(field).holds(lacked)
  }

  if dividers.first_where(each => is_within(box, each) and not each.numbers(field).holds(lacked))
      is some(divider) {
    boxes.larger_boxes_meet(box, divider, inner, outer)
    boxes.is_within_by_field(box, divider)
    prove divider.numbers(field).changes_at(at)
  }
}

proof fn starts_no_new_slice(
  at: i128,
  field: Field,
  inner: PacketBox,
  few: [PacketBox],
  outer: PacketBox,
  many: [PacketBox],
) {
  require is_part_of_grid(inner, few, outer, many), starts_slice(at, field, inner, few)
  claim starts_slice(at, field, outer, many)

  prove outer.numbers(field).holds(at)

  if outer.numbers(field).holds(at - 1) {
    if not inner.numbers(field).holds(at - 1) {
      edge_is_on_a_divider(at, field, inner, inner, outer, many)
    } else if few.first_where(each => meet(each, inner) and each.numbers(field).changes_at(at))
        is some(box) {
      edge_is_on_a_divider(at, field, box, inner, outer, many)
    }
  }
}

// If each divider that meets `outer` holds it whole, so does what those dividers have in common.
proof fn stays_uncut(box: PacketBox, inner: PacketBox, outer: PacketBox, dividers: [PacketBox]) {
  require lies_on(box, dividers),
    is_within(inner, outer),
    meet(box, inner),
    is_uncut(outer, dividers)
  claim is_within(inner, box)

  prove every divider in dividers {
    if is_within(box, divider) {
      every field: Field { inner.numbers(field).is_within(divider.numbers(field)) }
    }
  } by {
    boxes.larger_boxes_meet(box, divider, inner, outer)
    boxes.is_within_both(inner, outer, divider)
    boxes.is_within_by_field(inner, divider)
  }

  prove every field: Field { inner.numbers(field).is_within(box.numbers(field)) } by {
    is_within_its_dividers(inner.numbers(field), field, box, dividers)
  }

  boxes.is_within_by_field(inner, box)
}

proof fn is_within_its_dividers(
  numbers: NumberSet,
  field: Field,
  box: PacketBox,
  dividers: [PacketBox],
) {
  require lies_on(box, dividers)
  require every divider in dividers {
    if is_within(box, divider) { numbers.is_within(divider.numbers(field)) }
  }

  claim numbers.is_within(box.numbers(field))

  prove every number: i128 {
    if numbers.holds(number) { box.numbers(field).holds(number) }
  } by {
    prove any divider in dividers {
      is_within(box, divider) and not divider.numbers(field).holds(number)
    }
  }
}

spec fn is_part_of_grid(
  inner: PacketBox,
  few: [PacketBox],
  outer: PacketBox,
  many: [PacketBox],
) -> Bool {
  is_within(inner, outer)
    and (inner == outer or lies_on(inner, many))
    and every box in few { lies_on(box, many) }
}

proof fn smaller_grid(inner: PacketBox, few: [PacketBox], outer: PacketBox, many: [PacketBox]) {
  require is_simpler(inner, few, outer, many)
  claim grid_size(inner, few) <= grid_size(outer, many)

  cells_by_field(:protocol, inner, few)
  cells_by_field(:protocol, outer, many)
  fewer_slices(i128.max_value(), :protocol, inner, few, outer, many)
  smaller_cross_section(:protocol, Field.all, inner, few, outer, many)
}

proof fn fewer_cells(inner: PacketBox, few: [PacketBox], outer: PacketBox, many: [PacketBox]) {
  require is_part_of_grid(inner, few, outer, many)
  claim cells(inner, few) <= cells(outer, many)

  if is_uncut(outer, many) {
    prove every box in few {
      if meet(box, inner) { is_within(inner, box) }
    } by {
      stays_uncut(box, inner, outer, many)
    }
  } else {
    prove every field: Field {
      every at: i128 {
        if starts_slice(at, field, inner, few) { starts_slice(at, field, outer, many) }
      }
    } by {
      starts_no_new_slice(at, field, inner, few, outer, many)
    }

    smaller_grid(inner, few, outer, many)
  }
}

proof fn half_is_simpler(
  half: PacketBox,
  piece: PacketBox,
  taken: [PacketBox],
  near: [PacketBox],
  across: Field,
  numbers: NumberSet,
) {
  require is_within(half, piece), follows_edges(numbers, across, piece, near)
  require every box in near { taken.has(box) }
  require every field: Field {
    every at: i128 {
      if half.numbers(field).holds(at) and half.numbers(field).changes_at(at) {
        piece.numbers(field).changes_at(at) or (field == across and numbers.changes_at(at))
      }
    }
  }

  claim is_simpler(half, near, piece, taken)

  prove every box in near {
    if meet(box, half) { meet(box, piece) }
  } by {
    boxes.larger_boxes_meet(box, box, half, piece)
  }

  prove every field: Field {
    every at: i128 {
      if starts_slice(at, field, half, near) { starts_slice(at, field, piece, taken) }
    }
  } by {
    prove piece.numbers(field).holds(at)
    prove if is_edge(at, field, piece, near) { is_edge(at, field, piece, taken) }
  }
}

proof fn slices_add_up(
  high: Int,
  field: Field,
  inside: PacketBox,
  outside: PacketBox,
  near: [PacketBox],
  piece: PacketBox,
  taken: [PacketBox],
) {
  require is_simpler(inside, near, piece, taken), is_simpler(outside, near, piece, taken)
  require every at: i128 {
    not (inside.numbers(field).holds(at) and outside.numbers(field).holds(at))
  }

  require high <= i128.max_value()
  decreases high - i128.min_value() + 1
  claim slices_up_to(high, field, inside, near) + slices_up_to(high, field, outside, near)
    <= slices_up_to(high, field, piece, taken)

  if high >= i128.min_value() {
    slices_add_up(high - 1, field, inside, outside, near, piece, taken)
  }
}

// This is for the cut that there's no budget for.
pub proof fn cut_needs_two_cells(
  piece: PacketBox,
  taken: [PacketBox],
  near: [PacketBox],
  field: Field,
  numbers: NumberSet,
) {
  require piece.numbers(field).overlaps(numbers), not numbers.contains(piece.numbers(field))
  require follows_edges(numbers, field, piece, near), every box in near { taken.has(box) }
  require not is_uncut(piece, taken)
  claim cells(piece, taken) >= 2

  one_slice_is_undivided(i128.max_value(), field, piece, taken, numbers)
  prove slices(field, piece, taken) >= 2
  cells_by_field(field, piece, taken)
}

proof fn one_slice_is_undivided(
  high: Int,
  field: Field,
  piece: PacketBox,
  others: [PacketBox],
  numbers: NumberSet,
) {
  spec own = piece.numbers(field)

  require follows_edges(numbers, field, piece, others), high <= i128.max_value()
  decreases high - i128.min_value() + 1

  claim slices_up_to(high, field, piece, others) >= 2 or every at: i128 {
    if at <= high and own.holds(at) { numbers.holds(at) == numbers.holds(own.bounds().low) }
  }

  if high >= i128.min_value() {
    one_slice_is_undivided(high - 1, field, piece, others, numbers)
  }
}

// A cut along the grid shares the cells out between the halves.
pub proof fn cut_shares_cells(
  piece: PacketBox,
  inside: PacketBox,
  outside: PacketBox,
  taken: [PacketBox],
  near: [PacketBox],
  field: Field,
  numbers: NumberSet,
) {
  require boxes.are_halves(inside, outside, piece, field, numbers), not is_uncut(piece, taken)
  require follows_edges(numbers, field, piece, near), every box in near { taken.has(box) }
  claim cells(inside, near) + cells(outside, near) <= cells(piece, taken)

  half_is_simpler(inside, piece, taken, near, field, numbers)
  half_is_simpler(outside, piece, taken, near, field, numbers)
  slices_add_up(i128.max_value(), field, inside, outside, near, piece, taken)
  grids_add_up(field, inside, outside, near, piece, taken)
}

proof fn grids_add_up(
  field: Field,
  inside: PacketBox,
  outside: PacketBox,
  near: [PacketBox],
  piece: PacketBox,
  taken: [PacketBox],
) {
  require is_simpler(inside, near, piece, taken), is_simpler(outside, near, piece, taken)
  require slices(field, inside, near) + slices(field, outside, near) <= slices(field, piece, taken)
  claim grid_size(inside, near) + grid_size(outside, near) <= grid_size(piece, taken)

  smaller_cross_section(field, Field.all, inside, near, piece, taken)
  smaller_cross_section(field, Field.all, outside, near, piece, taken)
  cells_by_field(field, inside, near)
  cells_by_field(field, outside, near)
  cells_by_field(field, piece, taken)
}

pub proof fn shared_lies_on(
  one: PacketBox,
  other: PacketBox,
  shared: PacketBox,
  dividers: [PacketBox],
) {
  require dividers.has(one), dividers.has(other), boxes.is_shared(shared, one, other)
  claim lies_on(shared, dividers) and is_within(shared, one)

  boxes.is_within_by_field(shared, one)
  boxes.is_within_by_field(shared, other)
  prove is_within(shared, one) and is_within(shared, other)
}

pub proof fn fewer_cuts(pieces: [PacketBox], few: [PacketBox], many: [PacketBox]) {
  require every box in few { many.has(box) }
  claim most_cuts(pieces, few) <= most_cuts(pieces, many)

  prove every box in few { lies_on(box, many) }
  prove every piece in pieces { cells(piece, few) <= cells(piece, many) } by {
    fewer_cells(piece, few, piece, many)
  }
}

// A part of one of the wholes takes no more cuts than they all do.
pub proof fn cuts_for_each_piece(
  pieces: [PacketBox],
  few: [PacketBox],
  wholes: [PacketBox],
  many: [PacketBox],
) {
  require every box in few { lies_on(box, many) }
  require every piece in pieces {
    lies_on(piece, many) and any whole in wholes { is_within(piece, whole) }
  }

  claim most_cuts(pieces, few) <= pieces.size * most_cuts(wholes, many)

  if pieces.last() is some(last) {
    cuts_for_each_piece(pieces[..pieces.size - 1], few, wholes, many)
    if wholes.first_where(each => is_within(last, each)) is some(whole) {
      fewer_cells(last, few, whole, many)
    }
  }
}
