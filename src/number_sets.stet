// The numbers that one field of a packet may have. Most sets are a single range, and need no list.
// That case is inlined, and the others aren't, so that a firewall without lists loses no speed.
import ./spans { Span, are_apart, hold }

// A set is never empty. Its bounds are its lowest number and its highest.
pub type NumberSet { whole: [Span; 1], parts: Frozen<Parts>? }
  claim if @parts is some(parts) {
    parts.list[0].low == @whole[0].low and parts.list[parts.list.size - 1].high == @whole[0].high
  }

// The spans' total width is kept as a float's bits, so that a set always equals itself.
type Parts { list: List<Span>, width_bits: u64 }
  claim @list.size > 1 and are_apart(@list)

pub fn NumberSet.new(span: Span) -> NumberSet {
  claim result.bounds() == span and every number: i128 { result.holds(number) == span.has(number) }

  NumberSet { whole: [span], parts: none }
}

// Returns the numbers that are in any of the spans, or none if there are no spans.
pub fn NumberSet.union_of(list: [Span]) -> NumberSet? {
  claim every number: i128 { is_in(number, result) == hold(list, number) }

  from_spans(spans.merged(list))
}

fn from_spans(take list: List<Span>) -> NumberSet? {
  proved require are_apart(list)
  claim every number: i128 { is_in(number, result) == hold(old list, number) }

  bounds = (try list.first()).widened_to(try list.last())
  if list.size == 1 { return NumberSet(bounds) }
  width_bits = spans.width_within(list, bounds).bits()
  NumberSet { whole: [bounds], parts: Frozen.of(Parts { list, width_bits }) }
}

pub spec fn NumberSet.holds(self, number: Int) -> Bool {
  opaque

  claim if result { @whole[0].low <= number <= @whole[0].high }
  claim if @parts is none and @whole[0].low <= number <= @whole[0].high { result }

  hold(@spans(), number)
}

pub spec fn NumberSet.is_within(self, other: NumberSet) -> Bool {
  opaque

  every number: i128 {
    if @holds(number) { other.holds(number) }
  }
}

pub spec fn NumberSet.meets(self, other: NumberSet) -> Bool {
  opaque

  any number: i128 { @holds(number) and other.holds(number) }
}

pub spec fn is_in(number: i128, set: NumberSet?) -> Bool {
  set is some(numbers) and numbers.holds(number)
}

pub fn NumberSet.bounds(self) -> Span {
  claim result == @whole[0] and @holds(result.low) and @holds(result.high)

  @whole[0]
}

pub fn NumberSet.has_gaps(self) -> Bool { @parts is not none }

pub fn NumberSet.spans(self) -> [Span] {
  claim result.size > 0 and are_apart(result)

  if @parts is some(parts) { parts.list } else { @whole }
}

// Returns those of its spans that overlap the other's bounds.
pub inline fn NumberSet.spans_near(self, other: NumberSet) -> [Span] {
  from self
  claim are_apart(result)
  claim every span in result { span.overlaps(other.bounds()) }
  claim every number: i128 {
    if other.bounds().has(number) or hold(result, number) { hold(result, number) == @holds(number) }
  }

  if not @has_gaps() and @bounds().overlaps(other.bounds()) { return @whole }
  spans.near(@spans(), other.bounds())
}

pub inline fn NumberSet.has(self, number: i128) -> Bool {
  claim result == @holds(number)

  @bounds().has(number) and (not @has_gaps() or @lists(number))
}

fn NumberSet.lists(self, number: i128) -> Bool {
  claim result == @holds(number)

  spans.near(@spans(), Span.only(number)).size > 0
}

pub inline fn NumberSet.contains(self, other: NumberSet) -> Bool {
  claim result == other.is_within(self)

  @bounds().contains(other.bounds()) and (not @has_gaps() or @lists_all(other))
}

fn NumberSet.lists_all(self, other: NumberSet) -> Bool {
  claim result == other.is_within(self)

  spans.find_missing(@spans_near(other), other.spans()) is none
}

// Whether their bounds overlap.
pub fn NumberSet.is_near(self, other: NumberSet) -> Bool {
  claim if not result or not (@has_gaps() or other.has_gaps()) { result == @meets(other) }

  @bounds().overlaps(other.bounds())
}

// Whether each has a number within the other's bounds.
pub fn NumberSet.may_overlap(self, other: NumberSet) -> Bool {
  claim result or not @meets(other)

  @spans_near(other).size > 0 and other.spans_near(self).size > 0
}

pub fn NumberSet.overlaps(self, other: NumberSet) -> Bool {
  claim result == @meets(other)

  if not @is_near(other) { return false }
  if not @has_gaps() and (not other.has_gaps() or @contains(other)) { return true }
  if not other.has_gaps() and other.contains(self) { return true }
  spans.find_shared(@spans_near(other), other.spans_near(self)) is not none
}

pub inline fn NumberSet.shared_with(self, other: NumberSet) -> NumberSet {
  proved require @overlaps(other)
  claim result.is_within(self)
  claim every number: i128 {
    result.holds(number) == (@holds(number) and other.holds(number))
  }

  if not @has_gaps() and not other.has_gaps() {
    return NumberSet(@bounds().shared_with(other.bounds()))
  }

  @shared_by_lists(other)
}

fn NumberSet.shared_by_lists(self, other: NumberSet) -> NumberSet {
  proved require @overlaps(other)
  claim every number: i128 {
    result.holds(number) == (@holds(number) and other.holds(number))
  }

  // These two save copying a long list.
  if @contains(other) { return other }
  if other.contains(self) { return self }
  from_spans(spans.shared(@spans_near(other), other.spans_near(self))) else panic("they overlap")
}

// Roughly how many numbers are in both sets.
pub inline fn NumberSet.shared_width(self, other: NumberSet) -> F64 {
  if not @bounds().overlaps(other.bounds()) { return 0.0 }
  if @has_gaps() or other.has_gaps() { return @shared_width_by_lists(other) }
  @bounds().shared_with(other.bounds()).width()
}

// Enough to tell whether two lists have much in common or little.
const max_samples = 16

fn NumberSet.shared_width_by_lists(self, other: NumberSet) -> F64 {
  if @spans().size < other.spans().size { other.sampled_width(self) } else { @sampled_width(other) }
}

// Estimates how much it has of the other set, from a few of that one's spans.
fn NumberSet.sampled_width(self, other: NumberSet) -> F64 {
  list = other.spans()
  var sampled = 0.0, shared = 0.0
  for chunk in list.chunks(list.size / max_samples + 1) {
    sampled += chunk[0].width()
    shared += @width_within(chunk[0])
  }

  shared / sampled * other.width_within(other.bounds())
}

fn NumberSet.width_within(self, window: Span) -> F64 {
  if @parts is some(parts) and window.contains(@bounds()) { return F64.from_bits(parts.width_bits) }
  spans.width_within(@spans(), window)
}

// Returns none if nothing is left.
pub fn NumberSet.without(self, other: NumberSet) -> NumberSet? {
  claim every number: i128 {
    is_in(number, result) == (@holds(number) and not other.holds(number))
  }

  from_spans(spans.shared(@spans(), spans.outside(other.spans_near(self))))
}

// Returns some of the numbers that the other lacks: those above it, if there are any.
pub fn NumberSet.part_beside(self, other: NumberSet) -> NumberSet? {
  claim if result is some(part) { part.is_within(self) and not part.meets(other) }

  if @bounds().high <= other.bounds().high { return @without(other) }
  @shared_with(NumberSet(Span { ..@bounds(), low: other.bounds().high + 1 }))
}

// One of its spans begins at `at`, or ends just below it.
pub spec fn NumberSet.changes_at(self, at: Int) -> Bool { @holds(at) != @holds(at - 1) }

// Adds each number at which it changes, between the other set's bounds.
pub fn NumberSet.add_edges(self, edit edges: List<i128>, other: NumberSet) {
  spec window = other.bounds()
  claim every edge in edges {
    (old edges).has(edge) or (window.low < edge <= window.high and @changes_at(edge))
  }

  claim if @overlaps(other) and not @contains(other) { edges.size > 0 }

  spans.add_edges(edit edges, @spans_near(other), other.bounds())
}

// Returns the smallest set without gaps that contains both.
pub fn NumberSet.widened_to(self, other: NumberSet) -> NumberSet {
  claim @is_within(result) and other.is_within(result)

  NumberSet(@bounds().widened_to(other.bounds()))
}

pub fn NumberSet.pick(self, preferred: i128) -> i128 {
  claim @holds(result)

  if @has(preferred) { preferred } else { @spans()[0].pick(preferred) }
}
