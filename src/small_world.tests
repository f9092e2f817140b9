// Boxes for the tests.
import ./boxes { Family, PacketBox, Span }

pub fn everything(family: Family) -> PacketBox {
  PacketBox {
    family,
    protocol: boxes.all_protocols,
    source: family.addresses(),
    source_port: boxes.all_ports,
    destination: family.addresses(),
    destination_port: boxes.all_ports,
  }
}

pub fn to_ports(low: u16, high: u16) -> PacketBox {
  PacketBox { ..everything(:ipv4), destination_port: Span { low, high } }
}
