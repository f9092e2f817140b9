// Packets, and boxes of them. A box has one set of numbers for each field of a packet.
import ./number_sets { NumberSet }
import ./spans { Span }

// An IPv4 address is its 32-bit number. An IPv6 address is its 128-bit number less 2^127, so that
// it fits an i128 and keeps its order.
pub table Family | lowest: i128     | highest: i128    | odd_protocol: u8 {
  ipv4           | 0                | 0xffff_ffff      | 58
  ipv6           | i128.min_value() | i128.max_value() | 1
}

pub data Packet {
  family: Family,
  protocol: u8,
  source: i128,
  source_port: u16,
  destination: i128,
  destination_port: u16,
} where family.addresses().has(source) and family.addresses().has(destination)

// Whether it's icmpv6 over IPv4, or icmp over IPv6. That makes a poor example, but it can be
// forged, so rules match it like any other packet.
pub fn Packet.is_odd(self) -> Bool { @protocol == @family.odd_protocol }

pub const all_protocols = Span { low: 0, high: 255 }
pub const all_ports = Span { low: 0, high: 65_535 }

pub fn Family.addresses(self) -> Span { Span { low: @lowest, high: @highest } }

// The fields that a box has a set for.
pub type Field = protocol | source | source_port | destination | destination_port

pub fn Packet.number(self, field: Field) -> i128 {
  match field {
    :protocol => @protocol
    :source => @source
    :source_port => @source_port
    :destination => @destination
    :destination_port => @destination_port
  }
}

// All that the field can be in a packet of this family.
pub fn Family.span_of(self, field: Field) -> Span {
  match field {
    :protocol => all_protocols
    :source | :destination => @addresses()
    :source_port | :destination_port => all_ports
  }
}

// A box is never empty, and holds only packets that could exist.
pub data PacketBox {
  family: Family,
  protocol: NumberSet,
  source: NumberSet,
  source_port: NumberSet,
  destination: NumberSet,
  destination_port: NumberSet,
}
  where all_protocols.contains(protocol.bounds())
    and family.addresses().contains(source.bounds())
    and family.addresses().contains(destination.bounds())
    and all_ports.contains(source_port.bounds())
    and all_ports.contains(destination_port.bounds())

pub fn Family.all_packets(self) -> PacketBox {
  PacketBox {
    family: self,
    protocol: NumberSet(all_protocols),
    source: NumberSet(@addresses()),
    source_port: NumberSet(all_ports),
    destination: NumberSet(@addresses()),
    destination_port: NumberSet(all_ports),
  }
}

// All the bounds are tested first, since they usually save a look at the lists.
pub inline fn PacketBox.has(self, packet: Packet) -> Bool {
  claim terminates
  claim never panics
  claim result == (@family == packet.family and @holds_fields_of(packet))

  @family == packet.family
    and @protocol.bounds().has(packet.protocol)
    and @source.bounds().has(packet.source)
    and @source_port.bounds().has(packet.source_port)
    and @destination.bounds().has(packet.destination)
    and @destination_port.bounds().has(packet.destination_port)
    and (not @has_gaps() or @has_in_each_field(packet))
}

spec fn PacketBox.holds_fields_of(self, packet: Packet) -> Bool {
  opaque

  @protocol.holds(packet.protocol)
    and @source.holds(packet.source)
    and @source_port.holds(packet.source_port)
    and @destination.holds(packet.destination)
    and @destination_port.holds(packet.destination_port)
}

fn PacketBox.has_in_each_field(self, packet: Packet) -> Bool {
  claim result == @holds_fields_of(packet)

  @protocol.has(packet.protocol)
    and @source.has(packet.source)
    and @source_port.has(packet.source_port)
    and @destination.has(packet.destination)
    and @destination_port.has(packet.destination_port)
}

pub spec fn is_within(inner: PacketBox, outer: PacketBox) -> Bool {
  opaque

  claim if result {
    every packet: Packet {
      if inner.has(packet) { outer.has(packet) }
    }
  }

  inner.family == outer.family
    and inner.protocol.is_within(outer.protocol)
    and inner.source.is_within(outer.source)
    and inner.source_port.is_within(outer.source_port)
    and inner.destination.is_within(outer.destination)
    and inner.destination_port.is_within(outer.destination_port)
}

pub proof fn is_within_by_field(inner: PacketBox, outer: PacketBox) {
  claim is_within(inner, outer)
    == (inner.family == outer.family
      and every field: Field { inner.numbers(field).is_within(outer.numbers(field)) })
}

pub proof fn is_within_both(inner: PacketBox, middle: PacketBox, outer: PacketBox) {
  about is_within(inner, middle), is_within(middle, outer)
  claim if is_within(inner, middle) and is_within(middle, outer) { is_within(inner, outer) }
}

pub inline fn PacketBox.contains(self, other: PacketBox) -> Bool {
  claim terminates
  claim never panics
  claim result == is_within(other, self)

  @family == other.family
    and @protocol.contains(other.protocol)
    and @source.contains(other.source)
    and @source_port.contains(other.source_port)
    and @destination.contains(other.destination)
    and @destination_port.contains(other.destination_port)
}

pub spec fn meet(one: PacketBox, other: PacketBox) -> Bool {
  opaque

  claim result or every packet: Packet { not (one.has(packet) and other.has(packet)) }

  one.family == other.family
    and one.protocol.meets(other.protocol)
    and one.source.meets(other.source)
    and one.source_port.meets(other.source_port)
    and one.destination.meets(other.destination)
    and one.destination_port.meets(other.destination_port)
}

pub proof fn meet_in_field(one: PacketBox, other: PacketBox, field: Field) {
  claim if meet(one, other) { one.numbers(field).meets(other.numbers(field)) }
}

pub proof fn larger_boxes_meet(
  one: PacketBox,
  around_one: PacketBox,
  other: PacketBox,
  around_other: PacketBox,
) {
  require is_within(one, around_one), is_within(other, around_other), meet(one, other)
  claim meet(around_one, around_other)
}

pub proof fn box_meets_itself(box: PacketBox) { claim meet(box, box) and is_within(box, box) }

pub inline fn PacketBox.overlaps(self, other: PacketBox) -> Bool {
  claim terminates
  claim never panics
  claim result == meet(self, other)

  @is_near(other) and (not (@has_gaps() or other.has_gaps()) or @overlaps_in_each_field(other))
}

fn PacketBox.overlaps_in_each_field(self, other: PacketBox) -> Bool {
  @protocol.overlaps(other.protocol)
    and @source.overlaps(other.source)
    and @source_port.overlaps(other.source_port)
    and @destination.overlaps(other.destination)
    and @destination_port.overlaps(other.destination_port)
}

// Like `overlaps`, but never walks along a list, so it may be wrongly true where both have gaps.
pub inline fn PacketBox.may_overlap(self, other: PacketBox) -> Bool {
  claim result or not meet(self, other)

  @is_near(other) and Field.all.all(field => @numbers(field).may_overlap(other.numbers(field)))
}

inline fn PacketBox.has_gaps(self) -> Bool {
  @protocol.has_gaps()
    or @source.has_gaps()
    or @source_port.has_gaps()
    or @destination.has_gaps()
    or @destination_port.has_gaps()
}

// Whether their bounds overlap. This tells most boxes apart without a look at their lists.
inline fn PacketBox.is_near(self, other: PacketBox) -> Bool {
  @source.is_near(other.source)
    and @destination.is_near(other.destination)
    and @destination_port.is_near(other.destination_port)
    and @source_port.is_near(other.source_port)
    and @protocol.is_near(other.protocol)
    and @family == other.family
}

pub spec fn is_shared(shared: PacketBox, one: PacketBox, other: PacketBox) -> Bool {
  opaque

  claim if result {
    every packet: Packet {
      shared.has(packet) == (one.has(packet) and other.has(packet))
    }
  }

  shared.family == one.family and shared.family == other.family and every field: Field {
    every number: i128 {
      shared.numbers(field).holds(number)
        == (one.numbers(field).holds(number) and other.numbers(field).holds(number))
    }
  }
}

pub fn PacketBox.shared_with(self, other: PacketBox) -> PacketBox {
  proved require @overlaps(other)
  claim is_shared(result, self, other)
  claim every packet: Packet { result.has(packet) == (@has(packet) and other.has(packet)) }

  PacketBox {
    family: @family,
    protocol: @protocol.shared_with(other.protocol),
    source: @source.shared_with(other.source),
    source_port: @source_port.shared_with(other.source_port),
    destination: @destination.shared_with(other.destination),
    destination_port: @destination_port.shared_with(other.destination_port),
  }
}

// Returns the smallest box without gaps that contains both.
pub fn PacketBox.widened_to(self, other: PacketBox) -> PacketBox {
  require @family == other.family
  claim is_within(self, result) and is_within(other, result)

  PacketBox {
    family: @family,
    protocol: @protocol.widened_to(other.protocol),
    source: @source.widened_to(other.source),
    source_port: @source_port.widened_to(other.source_port),
    destination: @destination.widened_to(other.destination),
    destination_port: @destination_port.widened_to(other.destination_port),
  }
}

pub fn PacketBox.numbers(self, field: Field) -> read NumberSet {
  match field {
    :protocol => @protocol
    :source => @source
    :source_port => @source_port
    :destination => @destination
    :destination_port => @destination_port
  }
}

// Returns the packets whose field is one of these numbers, or none if there are none.
pub fn PacketBox.narrowed(self, field: Field, numbers: NumberSet) -> PacketBox? {
  claim every packet: Packet {
    (result is some(part) and part.has(packet))
      == (@has(packet) and numbers.holds(packet.number(field)))
  }

  if not @numbers(field).overlaps(numbers) { return none }
  @replaced(field, @numbers(field).shared_with(numbers))
}

fn PacketBox.replaced(self, field: Field, take numbers: NumberSet) -> PacketBox {
  proved require numbers.is_within(@numbers(field))
  claim result.family == @family and result.numbers(field) == old numbers
  claim every each: Field { each == field or result.numbers(each) == @numbers(each) }
  claim is_within(result, self)
  claim every packet: Packet {
    result.has(packet) == (@has(packet) and (old numbers).holds(packet.number(field)))
  }

  match field {
    :protocol => PacketBox { ..self, protocol: numbers }
    :source => PacketBox { ..self, source: numbers }
    :source_port => PacketBox { ..self, source_port: numbers }
    :destination => PacketBox { ..self, destination: numbers }
    :destination_port => PacketBox { ..self, destination_port: numbers }
  }
}

pub fn PacketBox.contains_but_for(self, field: Field, other: PacketBox) -> Bool {
  claim every packet: Packet {
    if result and other.has(packet) { @has(packet) == @numbers(field).holds(packet.number(field)) }
  }

  @family == other.family
    and Field.all.all(each => each == field or @numbers(each).contains(other.numbers(each)))
}

// Returns a row: those of its packets that differ from this one in no other field.
pub fn PacketBox.row_through(self, packet: Packet, field: Field) -> PacketBox {
  proved require @has(packet)
  claim result.has(packet) and is_within(result, self)

  var row = self
  for each in Field.all {
    invariant row.has(packet) and is_within(row, self)

    if each != field {
      row = row.replaced(each, NumberSet(Span.only(packet.number(each))))
    }
  }

  row
}

pub proof fn has_packet_for(box: PacketBox, field: Field, number: i128) {
  require box.numbers(field).holds(number)
  claim any packet: Packet { box.has(packet) and packet.number(field) == number }

  spec packet = box.replaced(field, NumberSet(Span.only(number))).example()
  prove box.has(packet) and packet.number(field) == number
}

// Cuts the box in two: the packets whose field is one of these numbers, and the rest.
pub fn PacketBox.cut(self, field: Field, numbers: NumberSet) -> (PacketBox, PacketBox) {
  proved require @numbers(field).overlaps(numbers) and not numbers.contains(@numbers(field))
  claim every packet: Packet {
    @has(packet) == (result.0.has(packet) or result.1.has(packet))
  }

  claim are_halves(result.0, result.1, self, field, numbers)

  own = @numbers(field)
  rest = own.without(numbers) else panic("the numbers leave some out")
  (@replaced(field, own.shared_with(numbers)), @replaced(field, rest))
}

pub spec fn are_halves(
  inside: PacketBox,
  outside: PacketBox,
  whole: PacketBox,
  across: Field,
  numbers: NumberSet,
) -> Bool {
  inside.family == whole.family and outside.family == whole.family and every field: Field {
    every number: i128 {
      is_own = whole.numbers(field).holds(number)
      inside.numbers(field).holds(number) == (is_own and (field != across or numbers.holds(number)))
        and outside.numbers(field).holds(number)
          == (is_own and (field != across or not numbers.holds(number)))
    }
  }
}

// Returns one part of the box that's outside the other, or none if the other contains it. It tries
// the protocol last, which keeps that part's example an ordinary packet.
pub fn PacketBox.part_beside(self, other: PacketBox) -> PacketBox? {
  proved require @overlaps(other)
  claim if result is some(part) { is_within(part, self) and not meet(part, other) }

  field = try Field.all.last_where(each => not other.numbers(each).contains(@numbers(each)))
  part = @replaced(field, try @numbers(field).part_beside(other.numbers(field)))
  proof meet_in_field(part, other, field)
  part
}

// Returns the parts of the boxes whose packets aren't odd.
pub fn without_odd(wholes: [PacketBox]) -> List<PacketBox> {
  claim every packet: Packet {
    result.any(part => part.has(packet))
      == (not packet.is_odd() and wholes.any(box => box.has(packet)))
  }

  wholes.flat_map(box => box.parts_without_odd())
}

fn PacketBox.parts_without_odd(self) -> List<PacketBox> {
  claim every packet: Packet {
    result.any(part => part.has(packet)) == (not packet.is_odd() and @has(packet))
  }

  // The higher protocols come first, since the only one below icmp is 0.
  odd = i128(@family.odd_protocol)
  above = NumberSet(Span { ..all_protocols, low: odd + 1 })
  below = NumberSet(Span { ..all_protocols, high: odd - 1 })
  var parts = List<PacketBox>()
  if @narrowed(:protocol, above) is some(part) { parts.push(part) }
  if @narrowed(:protocol, below) is some(part) { parts.push(part) }
  parts
}

// 2001:db8::, which is set aside for documentation, as the two IPv4 addresses below are.
const example_ipv6_network: i128 = i128.min_value() + (i128(0x2001_0db8) << 96)

// Returns a packet from the box, as near as the box allows to an ordinary HTTPS connection.
pub fn PacketBox.example(self) -> Packet {
  claim @has(result)

  (source, destination): (i128, i128) = match @family {
    :ipv4 => (0xc000_0201, 0xc633_6401)  // 192.0.2.1 and 198.51.100.1
    :ipv6 => (example_ipv6_network + 1, example_ipv6_network + 2)
  }

  Packet {
    family: @family,
    protocol: u8(@protocol.pick(if @protocol.has(6) { 6 } else { 17 })),  // TCP, or else UDP
    source: @source.pick(source),
    source_port: u16(@source_port.pick(49_152)),
    destination: @destination.pick(destination),
    destination_port: u16(@destination_port.pick(443)),
  }
}
