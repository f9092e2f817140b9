import ./small_world { everything, to_ports }

test "the ends of a range are in it" {
  (low, high) = (to_ports(0, 80), to_ports(80, 90))
  expect low.overlaps(high) and low.shared_with(high) == to_ports(80, 80)
  expect not low.overlaps(to_ports(81, 90))
  expect low.contains(low) and not low.contains(to_ports(0, 81))
}

test "the two families share no packet" {
  expect not everything(:ipv4).overlaps(everything(:ipv6))
  expect not everything(:ipv6).contains(everything(:ipv4))
}

test "a cut can take off the first or the last IPv6 address" {
  (first, _) = everything(:ipv6).cut(:source, NumberSet(Span.only(i128.min_value())))
  all_but_last = Span { low: i128.min_value(), high: i128.max_value() - 1 }
  (_, last) = everything(:ipv6).cut(:source, NumberSet(all_but_last))
  expect first.source == NumberSet(Span.only(i128.min_value()))
  expect last.example().source == i128.max_value()
}

test "an example is an ordinary packet where the box has one" {
  packet = everything(:ipv4).example()
  expect packet.protocol == 6 and packet.source == 0xc000_0201 and packet.destination_port == 443
  expect to_ports(0, 79).example().destination_port == 1
}
