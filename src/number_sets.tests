fn set_of(ends: [(i128, i128)]) -> NumberSet? {
  NumberSet.union_of(ends.map(((low, high)) => Span { low, high }))
}

test "spans that overlap, touch or repeat are joined" {
  expect set_of([(5, 9), (0, 4), (7, 12), (0, 4)]) == NumberSet(Span { low: 0, high: 12 })
  expect set_of([(6, 9), (0, 4)])?.spans().size == 2
  expect set_of([]) is none
}

test "a set keeps its preferred number, or else picks from its first span" {
  set = try set_of([(20, 29), (40, 49)])
  expect set.pick(45) == 45 and set.pick(35) == 21
}

// One of the eight lowest numbers, or of the eight highest.
type Place = Int where 0 <= it < 16

fn number_at(place: Place) -> i128 {
  if place < 8 { i128.min_value() + place } else { i128.max_value() - (15 - place) }
}

// Most are short, so that a list of them has gaps.
fn drawn_spans(drawn: [(Place, u8)]) -> List<Span> {
  drawn.map(((first, size)) => {
    Span { low: number_at(first), high: number_at(min(first + size % 3, 15)) }
  })
}

test "it agrees with trying every number" (lefts: List<(Place, u8)>, rights: List<(Place, u8)>) {
  (left_spans, right_spans) = (drawn_spans(lefts), drawn_spans(rights))
  left = NumberSet.union_of(left_spans) else return
  right = NumberSet.union_of(right_spans) else return
  numbers = List.filled_by(16, place => number_at(place)) + [0]

  expect left.overlaps(right) == numbers.any(number => left.has(number) and right.has(number))
  expect left.contains(right) == numbers.all(number => left.has(number) or not right.has(number))
  for number in numbers {
    (in_left, in_right) = (left.has(number), right.has(number))
    expect in_left == left_spans.any(span => span.has(number))
    expect (left.without(right)?.has(number) else false) == (in_left and not in_right)
    if left.overlaps(right) {
      expect left.shared_with(right).has(number) == (in_left and in_right)
    }
  }
}
