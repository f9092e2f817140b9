// A firewall is a list of rules, and the first one that matches a packet decides its fate.
import ./boxes { Field, Packet }
import ./lists { Item, Kind, RuleItem }
import ./packet_sets { PacketSet }

// Both are in the order of the file.
pub data Firewall { rules: List<Rule>, groups: List<Group> }

pub data Group {
  line: Int,
  kind: Kind,
  name: Text,
  own_words: List<Text>,     // the different words on its line, other than @NAMEs
  inner_groups: List<Text>,  // the NAMEs on its line
  // Its inner groups are already opened, and it has no word twice, so nesting can't multiply it.
  items: List<Frozen<Item>>,
}

pub type Action = allow | deny

// A whole line of the file. What's cut from a rule is just a PacketSet.
pub data Rule {
  line: Int,
  text: Text,
  short_text: Text = "",  // as it's quoted below another rule
  action: Action,
  // There's one box for each family that the rule can match. If an address is unreadable, they hold
  // every packet that the rule could match, whatever that address was meant to be.
  packets: PacketSet,
  unreadable: List<Frozen<Item>>,  // the addresses that couldn't be read
  is_emptied: Bool = false,  // An exception leaves nothing of one of its lists.
  items: List<RuleItem> = [],  // those of each list that has several, in the order of the report
  mentions: List<Mention> = [],
  // What it would match with no exceptions. This is left empty unless one of them names a group.
  wide_packets: PacketSet = PacketSet { boxes: [] },
}

// An @NAME on a rule's line, and the list that it's in.
pub data Mention { group: Text, field: Field, is_exception: Bool }

pub fn Rule.is_readable(self) -> Bool { @unreadable.is_empty() }

// Whether it would be readable with this list cut down to a readable item. `unreadable` has an
// address once for each list or exception that it's in, so the counts only agree if they're all in
// this list. `items` leaves out a list of one, but if that one is unreadable there's no other item
// to cut it down to.
pub fn Rule.is_readable_but_for(self, field: Field) -> Bool {
  @unreadable.size == @items.count(
    rule_item => rule_item.field == field and rule_item.item.meaning is :unreadable(_)
  )
}

pub fn Rule.matches(self, packet: Packet) -> Bool { @packets.has(packet) }
