// Ranges of numbers, and sorted lists of them.

// A range of numbers, with both of its ends.
pub data Span { low: i128, high: i128 } where low <= high

pub fn Span.only(number: i128) -> Span { Span { low: number, high: number } }

pub fn Span.has(self, number: i128) -> Bool { @low <= number <= @high }

pub fn Span.contains(self, other: Span) -> Bool { @low <= other.low and other.high <= @high }

pub fn Span.overlaps(self, other: Span) -> Bool { @low <= other.high and other.low <= @high }

pub fn Span.shared_with(self, other: Span) -> Span {
  require @overlaps(other)

  Span { low: max(@low, other.low), high: min(@high, other.high) }
}

pub fn Span.widened_to(self, other: Span) -> Span {
  Span { low: min(@low, other.low), high: max(@high, other.high) }
}

// The second number is preferred to the first, which is often a network's own address or port 0.
pub fn Span.pick(self, preferred: i128) -> i128 {
  if @has(preferred) { preferred } else if @low < @high { @low + 1 } else { @low }
}

// Roughly how many numbers it has.
pub inline fn Span.width(self) -> F64 {
  // Only a span across the middle of IPv6 can be too wide for an i128.
  gap = @high.checked_sub(@low) else return F64(@high) - F64(@low)
  if Int.of(gap) is some(small) { return F64(small) + 1.0 }  // This converts faster.
  F64(gap) + 1.0
}

pub spec fn hold(list: [Span], number: Int) -> Bool {
  any span in list { span.low <= number <= span.high }
}

// They're in order, with a gap after each.
pub spec fn are_apart(list: [Span]) -> Bool {
  every later in 0..list.size {
    every sooner in 0..later { list[sooner].high + 1 < list[later].low }
  }
}

// Sorts the spans, and joins those that overlap or touch.
pub fn merged(list: [Span]) -> List<Span> {
  claim are_apart(result)
  claim every number: i128 { hold(result, number) == hold(list, number) }

  sorted = list.sorted_by(span => span.low)
  var joined = List<Span>()
  for at, span in sorted {
    invariant joined.size == 0 or (at > 0 and joined[joined.size - 1].low <= sorted[at - 1].low)
    invariant every number: i128 { hold(joined, number) == hold(sorted[..at], number) }

    if edit joined.last() is some(last) and (span.low <= last.high or span.low - 1 == last.high) {
      last = last.widened_to(span)
    } else {
      joined.push(span)
    }
  }

  joined
}

// Returns the spans that overlap the window.
pub fn near(list: [Span], window: Span) -> [Span] {
  from list
  proved require are_apart(list)
  claim are_apart(result)
  claim every span in result { span.overlaps(window) }
  claim every number: i128 {
    if window.has(number) or hold(result, number) { hold(result, number) == hold(list, number) }
  }

  rest = list[list.partition_point(span => span.high < window.low)..]

  // A narrow window, such as one host, seldom needs a second search.
  for at, span in rest.first_items(2) {
    if span.low > window.high { return rest[..at] }
  }

  rest[..rest.partition_point(span => span.low <= window.high)]
}

// Roughly how many of the list's numbers are in the window.
pub fn width_within(list: [Span], window: Span) -> F64 {
  proved require are_apart(list)

  var width = 0.0
  for span in near(list, window) { width += span.shared_with(window).width() }
  width
}

// Returns a number that's in both lists, or none if there's none.
pub fn find_shared(left: [Span], right: [Span]) -> i128? {
  proved require are_apart(left) and are_apart(right)
  claim if result is some(number) { hold(left, number) and hold(right, number) }
  claim if result is none {
    every number: i128 { not (hold(left, number) and hold(right, number)) }
  }

  var i = 0, j = 0
  while i < left.size and j < right.size {
    if left[i].overlaps(right[j]) { return max(left[i].low, right[j].low) }
    if left[i].high < right[j].high { i += 1 } else { j += 1 }
  }

  none
}

// Returns a number of `wanted` that isn't in the list, or none if there's none.
pub fn find_missing(list: [Span], wanted: [Span]) -> i128? {
  proved require are_apart(list) and are_apart(wanted)
  claim if result is some(number) { hold(wanted, number) and not hold(list, number) }
  claim if result is none {
    every number: i128 {
      if hold(wanted, number) { hold(list, number) }
    }
  }

  var at = 0
  for span in wanted {
    while at < list.size and list[at].high < span.low { at += 1 }
    if at == list.size or span.low < list[at].low { return span.low }
    if list[at].high < span.high { return list[at].high + 1 }
  }

  none
}

pub fn shared(left: [Span], right: [Span]) -> List<Span> {
  proved require are_apart(left) and are_apart(right)
  claim are_apart(result)
  claim every number: i128 {
    hold(result, number) == (hold(left, number) and hold(right, number))
  }

  var both = List<Span>(), i = 0, j = 0
  while i < left.size and j < right.size {
    invariant every span in both {
      i == left.size or j == right.size or span.high + 1 < max(left[i].low, right[j].low)
    }

    invariant every number: i128 {
      (hold(left, number) and hold(right, number))
        == (hold(both, number) or (hold(left[i..], number) and hold(right[j..], number)))
    }

    if left[i].overlaps(right[j]) { both.push(left[i].shared_with(right[j])) }
    if left[i].high < right[j].high { i += 1 } else { j += 1 }
  }

  both
}

// Returns all the numbers that aren't in the list.
pub fn outside(list: [Span]) -> List<Span> {
  proved require are_apart(list)
  claim are_apart(result)
  claim every number: i128 { hold(result, number) != hold(list, number) }

  var gaps = List<Span>(), low = i128.min_value()
  for span in list {
    if low < span.low { gaps.push(Span { low, high: span.low - 1 }) }
    low = span.high.checked_add(1) else return gaps
  }

  gaps.push(Span { low, high: i128.max_value() })
  gaps
}

// Adds each number at which a span begins, or just below which it ends, if it cuts the window.
pub inline fn add_edges(edit edges: List<i128>, list: [Span], window: Span) {
  proved require are_apart(list) and every span in list { span.overlaps(window) }
  claim every edge in edges { (old edges).has(edge) or cuts_at(edge, list, window) }
  claim edges.size > 0 or every span in list { span.contains(window) }

  for span in list {
    if span.low > window.low { edges.push(span.low) }
    if span.high < window.high { edges.push(span.high + 1) }
  }
}

pub spec fn cuts_at(edge: Int, list: [Span], window: Span) -> Bool {
  window.low < edge <= window.high and hold(list, edge) != hold(list, edge - 1)
}
