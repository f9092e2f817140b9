// Boxes for the tests, including a world that is small enough to try every kind of packet in.
import ./boxes { Family, Packet, PacketBox }
import ./number_sets { NumberSet }
import ./spans { Span }

pub fn everything(family: Family) -> PacketBox {
  PacketBox {
    family,
    protocol: NumberSet(boxes.all_protocols),
    source: NumberSet(family.addresses()),
    source_port: NumberSet(boxes.all_ports),
    destination: NumberSet(family.addresses()),
    destination_port: NumberSet(boxes.all_ports),
  }
}

pub fn to_ports(low: u16, high: u16) -> PacketBox {
  PacketBox { ..everything(:ipv4), destination_port: NumberSet(Span { low, high }) }
}

// A field has three zones: its lowest number, its highest, and all those between.
pub type Zones = all | lowest | middle | highest | not_lowest | not_middle | not_highest

fn Zones.of(self, whole: Span) -> NumberSet {
  parts: List<Span> = match self {
    :all => [whole]
    :lowest => [Span.only(whole.low)]
    :middle => [Span { low: whole.low + 1, high: whole.high - 1 }]
    :highest => [Span.only(whole.high)]
    :not_lowest => [Span { ..whole, low: whole.low + 1 }]
    :not_middle => [Span.only(whole.low), Span.only(whole.high)]
    :not_highest => [Span { ..whole, high: whole.high - 1 }]
  }

  NumberSet.union_of(parts) else panic("each has a span")
}

// A field that's none is left whole, which makes it likely that generated boxes overlap.
pub data Shape {
  protocol: Zones?,
  source: Zones?,
  source_port: Zones?,
  destination: Zones?,
  destination_port: Zones?,
}

pub fn Shape.box(self, family: Family) -> PacketBox {
  PacketBox {
    family,
    protocol: (@protocol else :all).of(boxes.all_protocols),
    source: (@source else :all).of(family.addresses()),
    source_port: (@source_port else :all).of(boxes.all_ports),
    destination: (@destination else :all).of(family.addresses()),
    destination_port: (@destination_port else :all).of(boxes.all_ports),
  }
}

// One packet for each combination of zones. No Shape can tell any other packet from one of these.
pub fn packets(family: Family) -> List<Packet> {
  protocols: [u8; 3] = [0, 7, 255]
  addresses: [i128; 3] = [family.lowest, 7, family.highest]
  ports: [u16; 3] = [0, 7, 65_535]
  List.filled_by(243, digits => Packet {
    family,
    protocol: protocols[digits % 3],
    source: addresses[digits / 3 % 3],
    source_port: ports[digits / 9 % 3],
    destination: addresses[digits / 27 % 3],
    destination_port: ports[digits / 81],
  })
}
