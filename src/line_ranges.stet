// Writes many line numbers briefly, as in "2-6, 8, 10-12".

data LineRange { first: Int, last: Int } where first <= last

// The text gives just these numbers, in order, and consecutive ones always share a range.
pub spec fn lists(text: [u8], numbers: [Int]) -> Bool {
  any ranges: List<LineRange> {
    are_ranges_of(ranges, numbers) and text == ranges.map(range_text).join(", ")
  }
}

spec fn are_ranges_of(ranges: [LineRange], numbers: [Int]) -> Bool {
  ranges.flat_map(range => range_list(range.first, range.last + 1)) == numbers
    and every at in 1..ranges.size { ranges[at - 1].last + 1 != ranges[at].first }
}

spec fn range_text(range: LineRange) -> [u8] {
  if range.first == range.last { "{range.first}" } else { "{range.first}-{range.last}" }
}
