// When a rule may be left undecided for want of boxes. Nothing here is built into the program.
part of verdicts

// The boxes whose edges make the grid.
spec fn all_boxes(packets: PacketSet, earlier: [Rule]) -> [PacketBox] {
  claim every box in packets.boxes { result.has(box) }
  claim every other in earlier {
    every box in other.packets.boxes { result.has(box) }
  }

  last = earlier.last() else return packets.boxes
  all_boxes(packets, earlier[..earlier.size - 1]) + last.packets.boxes
}

// How many pairs of the two rules' boxes overlap. A file's rules have one box for each family.
spec fn overlap_count(packets: PacketSet, other: Rule) -> Int {
  claim result >= 0

  packets.boxes.sum(box => other.packets.boxes.count(other_box => box.overlaps(other_box)))
}

// A limit that's always enough for the rule, worked out from the rules alone. No search cuts finer
// than the grid of their edges. One search shows whether the rule is hidden. Then there's one for
// each possible hider if it is, and at most one more if it isn't.
pub spec fn enough_boxes(packets: PacketSet, earlier: [Rule]) -> Int {
  searches = if is_hidden(packets, earlier) {
    1 + earlier.sum(other => overlap_count(packets, other))
  } else {
    2
  }

  searches * most_cuts(packets.boxes, all_boxes(packets, earlier))
}

// The limit has no slack where it's easiest to see. A rule that no other cuts across needs no
// boxes.
pub proof fn uncut_rule_needs_none(packets: PacketSet, earlier: [Rule]) {
  require every box in packets.boxes {
    every other in all_boxes(packets, earlier) { other.contains(box) or not other.overlaps(box) }
  }

  claim enough_boxes(packets, earlier) == 0

  prove every box in packets.boxes { grid.cells(box, all_boxes(packets, earlier)) == 1 }
}

spec fn is_overlap(piece: PacketBox, packets: PacketSet, other: Rule) -> Bool {
  any box in packets.boxes {
    any other_box in other.packets.boxes { boxes.is_shared(piece, box, other_box) }
  }
}

proof fn overlaps_are_pieces(packets: PacketSet, earlier: [Rule], other: Rule) {
  require earlier.has(other)
  claim every piece: PacketBox {
    if is_overlap(piece, packets, other) { is_piece(piece, packets, all_boxes(packets, earlier)) }
  } by {
    if packets.boxes.first_where(
      each => other.packets.boxes.any(other_box => boxes.is_shared(piece, each, other_box))
    ) is some(box) {
      if other.packets.boxes.first_where(each => boxes.is_shared(piece, box, each))
          is some(other_box) {
        grid.shared_lies_on(box, other_box, piece, all_boxes(packets, earlier))
      }
    }
  }
}

// The piece lies within the rule, and is made of whole cells.
spec fn is_piece(piece: PacketBox, packets: PacketSet, dividers: [PacketBox]) -> Bool {
  opaque
  lies_on(piece, dividers) and any box in packets.boxes { boxes.is_within(piece, box) }
}
