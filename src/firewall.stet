// A firewall is a list of rules, and the first one that matches a packet decides its fate.
import ./boxes { Packet, PacketBox }

pub type Action = allow | deny

pub data Rule {
  line: Int,
  text: Text,
  action: Action,
  // One box for each family that the rule can match. If an address is unreadable, the boxes hold
  // every packet that the rule could match, whatever that address was meant to be.
  boxes: List<PacketBox>,
  unreadable: List<Text>,    // what's wrong with each address that couldn't be read
  is_emptied: Bool = false,  // An exception leaves nothing of one of its lists.
}

pub fn Rule.is_readable(self) -> Bool { @unreadable.is_empty() }

pub fn Rule.matches(self, packet: Packet) -> Bool { @boxes.any(box => box.has(packet)) }

// Whether each of the other rule's boxes lies inside one of this rule's.
pub fn Rule.contains(self, other: Rule) -> Bool {
  other.boxes.all(inner => @boxes.any(box => box.contains(inner)))
}
