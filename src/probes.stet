// Shows that an item is reachable without a search. A packet that reaches a rule by one item of a
// list usually does so by most of the others too, once that field is changed.
import ./boxes { Field, Packet, PacketBox, meet }
import ./firewall { Rule }
import ./lists { RuleItem }
import ./number_sets { NumberSet }
import ./packet_sets { PacketSet }
import ./verdicts { reaches }

// The probes for the list that's being judged, and how many searches have found a packet in it.
pub type Probes { tried: List<Probe>, searches: Size }

type Probe {
  field: Field,
  row: PacketBox,  // the rule's packets that differ from one example in no other field
  // What each earlier box that may cross the row has in that field. These aren't joined, since
  // that would be slow for a short list behind a long one.
  taken: List<NumberSet>,
}

pub spec fn Probes.are_for(self, packets: PacketSet, earlier: [Rule]) -> Bool {
  every probe in @tried { probe.is_for(packets, earlier) }
}

spec fn Probe.passes(self, packet: Packet) -> Bool {
  @row.has(packet) and not is_crossed(packet, @field, @taken)
}

spec fn Probe.is_for(self, packets: PacketSet, earlier: [Rule]) -> Bool {
  every packet: Packet {
    if @passes(packet) { reaches(packet, packets, earlier) }
  }
}

spec fn is_crossed(packet: Packet, field: Field, taken: [NumberSet]) -> Bool {
  any numbers in taken { numbers.holds(packet.number(field)) }
}

pub fn Probes.new() -> Probes { Probes { tried: [], searches: 0 } }

// Whether a probe gets to the rule by this item. If none does, it still has to be searched.
pub fn Probes.reach_by(self, rule_item: RuleItem) -> Bool {
  @tried.any(probe => probe.passes_by(rule_item))
}

// Takes note of a packet that a search has found for an item in this field.
pub fn Probes.learn_from(
  edit self,
  example: Packet,
  field: Field,
  packets: PacketSet,
  earlier: [Rule],
) {
  proved require packets.has(example) and @are_for(packets, earlier)
  claim @are_for(packets, earlier)

  if @tried.last()?.field != field { self = Probes() }

  // Probes are made ever more seldom, so that they cost little where they don't help.
  @searches += 1
  if @searches.is_power_of_two() { @tried.push(Probe(example, field, packets, earlier)) }
}

fn Probe.new(example: Packet, field: Field, packets: PacketSet, earlier: [Rule]) -> Probe {
  proved require packets.has(example)
  claim result.is_for(packets, earlier)

  row = packets.row_through(example, field)
  var taken = List<NumberSet>()
  for at, other in earlier {
    invariant every packet: Packet {
      if row.has(packet) and not is_crossed(packet, field, taken) {
        every each in earlier[..at] { not each.matches(packet) }
      }
    }

    add_crossing(edit taken, field, row, other.packets.boxes)
  }

  Probe { field, row, taken }
}

fn add_crossing(edit taken: List<NumberSet>, field: Field, row: PacketBox, others: [PacketBox]) {
  claim every numbers in old taken { taken.has(numbers) }
  claim every packet: Packet {
    if row.has(packet) and others.any(box => box.has(packet)) { is_crossed(packet, field, taken) }
  }

  for at, box in others {
    invariant every each in others[..at] { taken.has(each.numbers(field)) or not meet(row, each) }

    if row.may_overlap(box) { taken.push(box.numbers(field)) }
  }
}

// It only tries the item's lowest number.
fn Probe.passes_by(self, rule_item: RuleItem) -> Bool {
  claim if result {
    any packet: Packet { rule_item.admits(packet) and @passes(packet) }
  }

  if rule_item.field != @field { return false }
  span = rule_item.item.value.span(@field, @row.family) else return false
  if not @row.numbers(@field).has(span.low) { return false }
  proof boxes.has_packet_for(@row, @field, span.low)
  not @taken.any(numbers => numbers.has(span.low))
}
