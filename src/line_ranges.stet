// Writes many line numbers briefly, as in "2-6, 8, 10-12".
must only panic explicitly

data LineRange { first: Int, last: Int } where first <= last

pub fn write(numbers: [Int]) -> Text {
  claim lists(result, numbers)

  ranges_of(numbers).map(write_range).join(", ")
}

fn ranges_of(numbers: [Int]) -> List<LineRange> {
  claim are_ranges_of(result, numbers)

  var ranges = List<LineRange>()
  for at, number in numbers {
    invariant are_ranges_of(ranges, numbers[..at])

    if edit ranges.last() is some(range) and range.last.checked_add(1) == number {
      range.last = number
    } else {
      ranges.push(LineRange { first: number, last: number })
    }
  }

  ranges
}

fn write_range(range: LineRange) -> Text {
  if range.first < range.last { "{range.first}-{range.last}" } else { "{range.first}" }
}

// The text gives just these numbers, in order, and consecutive ones always share a range.
pub spec fn lists(text: [u8], numbers: [Int]) -> Bool {
  any ranges: List<LineRange> {
    are_ranges_of(ranges, numbers) and text == ranges.map(range_text).join(", ")
  }
}

spec fn are_ranges_of(ranges: [LineRange], numbers: [Int]) -> Bool {
  ranges.flat_map(range => range_list(range.first, range.last + 1)) == numbers
    and every at in 1..ranges.size { ranges[at - 1].last + 1 != ranges[at].first }
}

spec fn range_text(range: LineRange) -> [u8] {
  if range.first == range.last { "{range.first}" } else { "{range.first}-{range.last}" }
}
