import ./small_world { Shape, everything, to_ports }

fn leftover(whole: PacketBox, taken: [PacketBox], boxes_left: Size = 100_000) -> Packet? {
  var budget = Budget { boxes_left }
  find_leftover([whole], taken, edit budget)
}

test "boxes that only cover it together leave nothing" {
  expect leftover(to_ports(10, 30), [to_ports(21, 40), to_ports(0, 20)]) is none
}

test "a gap of one port is found" {
  packet = leftover(to_ports(10, 30), [to_ports(22, 40), to_ports(0, 20)])
  expect packet?.destination_port == 21
}

test "it gives up when it has used its budget, and not before" {
  thirds = [to_ports(0, 9), to_ports(10, 19), to_ports(20, 29)]
  expect leftover(to_ports(0, 29), thirds, 2) is none
  expect leftover(to_ports(0, 29), thirds, 1) fails TooManyBoxes {}
}

test "a box for each port doesn't make the recursion deep" {
  each_port = List.filled_by(65_536, port => to_ports(u16(port), u16(port)))
  expect leftover(everything(:ipv4), each_port) is none
  expect leftover(everything(:ipv4), each_port[..65_535])?.destination_port == 65_535
}

test "a gap is found without cutting up the part that's covered" {
  low_ports = List.filled_by(1024, port => to_ports(u16(port), u16(port)))
  expect leftover(everything(:ipv4), low_ports, 20)?.destination_port == 1024
}

test "a lattice of thin boxes doesn't use up the budget when two large ones cover it all" {
  all = everything(:ipv4)
  var taken = List<PacketBox>()
  for number in 0..200 {
    taken.push(PacketBox { ..all, source: NumberSet(Span.only(2 * number)) })
    taken.push(PacketBox { ..all, destination: NumberSet(Span.only(2 * number)) })
  }

  taken.extend([to_ports(0, 1023), to_ports(1024, 65_535)])
  expect leftover(all, taken, 1) is none
}

test "it agrees with trying every packet" (whole: Shape, shapes: List<Shape>) {
  box = whole.box(:ipv6)
  taken = shapes.map(shape => shape.box(:ipv6))
  is_any_left = small_world.packets(:ipv6)
    .any(packet => box.has(packet) and not taken.any(other => other.has(packet)))
  expect (leftover(box, taken) is not none) == is_any_left
}

test "a grid of single cells takes one cut fewer than it has cells" {
  var squares = List<PacketBox>()
  for row in 0..4 {
    for column in 0..3 {
      squares.push(PacketBox {
        ..to_ports(u16(column), u16(column)),
        source: NumberSet(Span.only(row)),
      })
    }
  }

  whole = PacketBox { ..to_ports(0, 2), source: NumberSet(Span { low: 0, high: 3 }) }
  expect leftover(whole, squares, 11) is none
  expect leftover(whole, squares, 10) fails TooManyBoxes {}
}

test "a long list is taken out with one cut" {
  all = everything(:ipv4)
  evens = try NumberSet.union_of(List.filled_by(5000, at => Span.only(2 * at)))
  others = try all.source.without(evens)
  taken = [
    PacketBox { ..all, source: evens },
    PacketBox { ..all, destination: evens },
    PacketBox { ..all, source: others, destination: others },
  ]
  expect leftover(all, taken, 2) is none
}

test "thousands of short lists don't make the recursion deep" {
  var pairs = List<PacketBox>()
  for port in 0..32_768 {
    ports = try NumberSet.union_of([Span.only(port), Span.only(port + 32_768)])
    pairs.push(PacketBox { ..everything(:ipv4), destination_port: ports })
  }

  expect leftover(everything(:ipv4), pairs) is none
}
