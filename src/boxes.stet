// Packets, and boxes of them. A box has one set of numbers for each field of a packet.
import ./number_sets { NumberSet }
import ./spans { Span }

// An IPv4 address is its 32-bit number. An IPv6 address is its 128-bit number less 2^127, so that
// it fits an i128 and keeps its order.
pub table Family | lowest: i128     | highest: i128    | odd_protocol: u8 {
  ipv4           | 0                | 0xffff_ffff      | 58
  ipv6           | i128.min_value() | i128.max_value() | 1
}

pub data Packet {
  family: Family,
  protocol: u8,
  source: i128,
  source_port: u16,
  destination: i128,
  destination_port: u16,
} where family.addresses().has(source) and family.addresses().has(destination)

// Whether it's icmpv6 over IPv4, or icmp over IPv6. That makes a poor example, but it can be
// forged, so rules match it like any other packet.
pub fn Packet.is_odd(self) -> Bool { @protocol == @family.odd_protocol }

pub const all_protocols = Span { low: 0, high: 255 }
pub const all_ports = Span { low: 0, high: 65_535 }

pub fn Family.addresses(self) -> Span { Span { low: @lowest, high: @highest } }

// The fields that a box has a set for.
pub type Field = protocol | source | source_port | destination | destination_port

pub spec fn Packet.number(self, field: Field) -> i128 {
  match field {
    :protocol => @protocol
    :source => @source
    :source_port => @source_port
    :destination => @destination
    :destination_port => @destination_port
  }
}

// All that the field can be in a packet of this family.
pub fn Family.span_of(self, field: Field) -> Span {
  match field {
    :protocol => all_protocols
    :source | :destination => @addresses()
    :source_port | :destination_port => all_ports
  }
}

// A box is never empty, and holds only packets that could exist.
pub data PacketBox {
  family: Family,
  protocol: NumberSet,
  source: NumberSet,
  source_port: NumberSet,
  destination: NumberSet,
  destination_port: NumberSet,
}
  where all_protocols.contains(protocol.bounds())
    and family.addresses().contains(source.bounds())
    and family.addresses().contains(destination.bounds())
    and all_ports.contains(source_port.bounds())
    and all_ports.contains(destination_port.bounds())

// All the bounds are tested first, since they usually save a look at the lists.
pub inline fn PacketBox.has(self, packet: Packet) -> Bool {
  @family == packet.family
    and @protocol.bounds().has(packet.protocol)
    and @source.bounds().has(packet.source)
    and @source_port.bounds().has(packet.source_port)
    and @destination.bounds().has(packet.destination)
    and @destination_port.bounds().has(packet.destination_port)
    and (not @has_gaps() or @has_in_each_field(packet))
}

fn PacketBox.has_in_each_field(self, packet: Packet) -> Bool {
  @protocol.has(packet.protocol)
    and @source.has(packet.source)
    and @source_port.has(packet.source_port)
    and @destination.has(packet.destination)
    and @destination_port.has(packet.destination_port)
}

pub inline fn PacketBox.contains(self, other: PacketBox) -> Bool {
  claim if result {
    every packet: Packet {
      if other.has(packet) { @has(packet) }
    }
  }

  @family == other.family
    and @protocol.contains(other.protocol)
    and @source.contains(other.source)
    and @source_port.contains(other.source_port)
    and @destination.contains(other.destination)
    and @destination_port.contains(other.destination_port)
}

pub inline fn PacketBox.overlaps(self, other: PacketBox) -> Bool {
  claim if not result {
    every packet: Packet { not (@has(packet) and other.has(packet)) }
  }

  @is_near(other) and (not (@has_gaps() or other.has_gaps()) or @overlaps_in_each_field(other))
}

fn PacketBox.overlaps_in_each_field(self, other: PacketBox) -> Bool {
  Field.all.all(field => @numbers(field).overlaps(other.numbers(field)))
}

inline fn PacketBox.has_gaps(self) -> Bool {
  @protocol.has_gaps()
    or @source.has_gaps()
    or @source_port.has_gaps()
    or @destination.has_gaps()
    or @destination_port.has_gaps()
}

// Whether their bounds overlap. This tells most boxes apart without a look at their lists.
inline fn PacketBox.is_near(self, other: PacketBox) -> Bool {
  @source.bounds().overlaps(other.source.bounds())
    and @destination.bounds().overlaps(other.destination.bounds())
    and @destination_port.bounds().overlaps(other.destination_port.bounds())
    and @source_port.bounds().overlaps(other.source_port.bounds())
    and @protocol.bounds().overlaps(other.protocol.bounds())
    and @family == other.family
}

pub fn PacketBox.shared_with(self, other: PacketBox) -> PacketBox {
  require @overlaps(other)
  claim every packet: Packet { result.has(packet) == (@has(packet) and other.has(packet)) }

  PacketBox {
    family: @family,
    protocol: @protocol.shared_with(other.protocol),
    source: @source.shared_with(other.source),
    source_port: @source_port.shared_with(other.source_port),
    destination: @destination.shared_with(other.destination),
    destination_port: @destination_port.shared_with(other.destination_port),
  }
}

// Returns the smallest box without gaps that contains both.
pub fn PacketBox.widened_to(self, other: PacketBox) -> PacketBox {
  require @family == other.family
  claim result.contains(self) and result.contains(other)

  PacketBox {
    family: @family,
    protocol: @protocol.widened_to(other.protocol),
    source: @source.widened_to(other.source),
    source_port: @source_port.widened_to(other.source_port),
    destination: @destination.widened_to(other.destination),
    destination_port: @destination_port.widened_to(other.destination_port),
  }
}

pub fn PacketBox.numbers(self, field: Field) -> read NumberSet {
  match field {
    :protocol => @protocol
    :source => @source
    :source_port => @source_port
    :destination => @destination
    :destination_port => @destination_port
  }
}

// Returns the packets whose field is one of these numbers, or none if there are none.
pub fn PacketBox.narrowed(self, field: Field, numbers: NumberSet) -> PacketBox? {
  if not @numbers(field).overlaps(numbers) { return none }
  @replaced(field, @numbers(field).shared_with(numbers))
}

fn PacketBox.replaced(self, field: Field, take numbers: NumberSet) -> PacketBox {
  proved require @numbers(field).contains(numbers)

  match field {
    :protocol => PacketBox { ..self, protocol: numbers }
    :source => PacketBox { ..self, source: numbers }
    :source_port => PacketBox { ..self, source_port: numbers }
    :destination => PacketBox { ..self, destination: numbers }
    :destination_port => PacketBox { ..self, destination_port: numbers }
  }
}

// Cuts the box in two: the packets whose field is one of these numbers, and the rest.
pub fn PacketBox.cut(self, field: Field, numbers: NumberSet) -> (PacketBox, PacketBox) {
  proved require @numbers(field).overlaps(numbers) and not numbers.contains(@numbers(field))
  claim every packet: Packet {
    @has(packet) == (result.0.has(packet) or result.1.has(packet))
  }

  claim are_halves(result.0, result.1, self, field, numbers)

  own = @numbers(field)
  rest = own.without(numbers) else panic("the numbers leave some out")
  (@replaced(field, own.shared_with(numbers)), @replaced(field, rest))
}

pub spec fn are_halves(
  inside: PacketBox,
  outside: PacketBox,
  whole: PacketBox,
  across: Field,
  numbers: NumberSet,
) -> Bool {
  inside.family == whole.family and outside.family == whole.family and every field: Field {
    every number: i128 {
      is_own = whole.numbers(field).holds(number)
      inside.numbers(field).holds(number) == (is_own and (field != across or numbers.holds(number)))
        and outside.numbers(field).holds(number)
          == (is_own and (field != across or not numbers.holds(number)))
    }
  }
}

// Returns one part of the box that's outside the other, or none if the other contains it. It tries
// the protocol last, which keeps that part's example an ordinary packet.
pub fn PacketBox.part_beside(self, other: PacketBox) -> PacketBox? {
  proved require @overlaps(other)
  claim if result is some(part) { @contains(part) and not part.overlaps(other) }

  field = try Field.all.last_where(each => not other.numbers(each).contains(@numbers(each)))
  (own, others) = (@numbers(field).bounds(), other.numbers(field).bounds())
  if others.high < own.high {
    return @narrowed(field, NumberSet(Span { ..own, low: others.high + 1 }))
  }

  @replaced(field, try @numbers(field).without(other.numbers(field)))
}

// Returns the parts of the boxes whose packets aren't odd.
pub fn without_odd(wholes: [PacketBox]) -> List<PacketBox> {
  claim every packet: Packet {
    result.any(part => part.has(packet))
      == (not packet.is_odd() and wholes.any(box => box.has(packet)))
  }

  var parts = List<PacketBox>()
  for box in wholes {
    odd = i128(box.family.odd_protocol)

    // The higher protocols come first, since the only one below icmp is 0.
    for span in [Span { ..all_protocols, low: odd + 1 }, Span { ..all_protocols, high: odd - 1 }] {
      if box.narrowed(:protocol, NumberSet(span)) is some(part) { parts.push(part) }
    }
  }

  parts
}

// 2001:db8::, which is set aside for documentation, as the two IPv4 addresses below are.
const example_ipv6_network: i128 = i128.min_value() + (i128(0x2001_0db8) << 96)

// Returns a packet from the box, as near as the box allows to an ordinary HTTPS connection.
pub fn PacketBox.example(self) -> Packet {
  claim @has(result)

  (source, destination): (i128, i128) = match @family {
    :ipv4 => (0xc000_0201, 0xc633_6401)  // 192.0.2.1 and 198.51.100.1
    :ipv6 => (example_ipv6_network + 1, example_ipv6_network + 2)
  }

  Packet {
    family: @family,
    protocol: u8(@protocol.pick(if @protocol.has(6) { 6 } else { 17 })),  // TCP, or else UDP
    source: @source.pick(source),
    source_port: u16(@source_port.pick(49_152)),
    destination: @destination.pick(destination),
    destination_port: u16(@destination_port.pick(443)),
  }
}
