// When a rule may be left undecided for want of boxes. Nothing here is built into the program.
part of verdicts

// The boxes whose edges make the grid.
spec fn all_boxes(rule: Rule, earlier: [Rule]) -> [PacketBox] {
  claim every box in rule.boxes { result.has(box) }
  claim every other in earlier {
    every box in other.boxes { result.has(box) }
  }

  last = earlier.last() else return rule.boxes
  all_boxes(rule, earlier[..earlier.size - 1]) + last.boxes
}

// How many pairs of the two rules' boxes overlap. A file's rules have one box for each family.
spec fn overlap_count(rule: Rule, other: Rule) -> Int {
  claim result >= 0

  rule.boxes.sum(box => other.boxes.count(other_box => box.overlaps(other_box)))
}

// A limit that's always enough for the rule, worked out from the rules alone. No search cuts finer
// than the grid of their edges. One search shows whether the rule is hidden. Then there's one for
// each possible hider if it is, and at most one more if it isn't.
pub spec fn enough_boxes(rule: Rule, earlier: [Rule]) -> Int {
  searches = if is_hidden(rule, earlier) {
    1 + earlier.sum(other => overlap_count(rule, other))
  } else {
    2
  }

  searches * most_cuts(rule.boxes, all_boxes(rule, earlier))
}

// The limit has no slack where it's easiest to see. A rule that no other cuts across needs no
// boxes.
pub proof fn uncut_rule_needs_none(rule: Rule, earlier: [Rule]) {
  require every box in rule.boxes {
    every other in all_boxes(rule, earlier) { other.contains(box) or not other.overlaps(box) }
  }

  claim enough_boxes(rule, earlier) == 0

  prove every box in rule.boxes { grid.cells(box, all_boxes(rule, earlier)) == 1 }
}

spec fn is_overlap(piece: PacketBox, rule: Rule, other: Rule) -> Bool {
  any box in rule.boxes {
    any other_box in other.boxes { boxes.is_shared(piece, box, other_box) }
  }
}

proof fn overlaps_are_pieces(rule: Rule, earlier: [Rule], other: Rule) {
  require earlier.has(other)
  claim every piece: PacketBox {
    if is_overlap(piece, rule, other) { is_piece(piece, rule, all_boxes(rule, earlier)) }
  } by {
    if rule.boxes.first_where(
      each => other.boxes.any(other_box => boxes.is_shared(piece, each, other_box))
    ) is some(box) {
      if other.boxes.first_where(each => boxes.is_shared(piece, box, each)) is some(other_box) {
        grid.shared_lies_on(box, other_box, piece, all_boxes(rule, earlier))
      }
    }
  }
}

// The piece lies within the rule, and is made of whole cells.
spec fn is_piece(piece: PacketBox, rule: Rule, dividers: [PacketBox]) -> Bool {
  opaque
  lies_on(piece, dividers) and any box in rule.boxes { boxes.is_within(piece, box) }
}
