// Replaces a verdict's odd examples with others, where there are any. This comes after the verdict,
// and only has the boxes that are left over, so running out of them can't change it.
part of verdicts

fn avoid_odd_examples(
  take verdict: Verdict,
  packets: PacketSet,
  earlier: [Rule],
  edit budget: Budget,
) -> Verdict {
  proved require is_right_for(verdict, packets, earlier)
  claim is_right_for(result, packets, earlier)
  claim differ_only_where_odd(old verdict, result)
  claim budget.boxes_left == 0 or has_no_needless_odd_example(result, packets, earlier)
  claim PacketBox.cut.calls.size == old budget.boxes_left - budget.boxes_left

  match take verdict {
    :reachable(packet) => :reachable(better_example(packet, packets, earlier, edit budget))
    :unreachable(hiders) => :unreachable(better_hiders(hiders, packets, earlier, edit budget))
    :undecided(doubt) => :undecided(doubt)
  }
}

fn better_example(
  packet: Packet,
  packets: PacketSet,
  earlier: [Rule],
  edit budget: Budget,
) -> Packet {
  claim result == packet or (packet.is_odd() and reaches(result, packets, earlier))
  claim if result.is_odd() {
    budget.boxes_left == 0 or only_odd_packets_reach(packets, earlier)
  }

  claim PacketBox.cut.calls.size == old budget.boxes_left - budget.boxes_left

  if not packet.is_odd() { return packet }
  pieces = boxes.without_odd(packets.boxes)
  if pieces.is_empty() { return packet }
  perhaps_taken = taken_from(packets, earlier, with_unreadable: true)
  better = find_leftover(pieces, perhaps_taken, edit budget) catch _ { return packet }
  better else packet
}

fn better_hiders(
  take hiders: List<Hider>,
  packets: PacketSet,
  earlier: [Rule],
  edit budget: Budget,
) -> List<Hider> {
  proved require are_hiders(hiders, packets, earlier)
  claim are_hiders(result, packets, earlier) and are_same_hiders(old hiders, result)
  claim budget.boxes_left == 0 or every hider in result { is_best(hider, packets, earlier) }
  claim PacketBox.cut.calls.size == old budget.boxes_left - budget.boxes_left

  if not hiders.any(hider => hider.packet.is_odd()) { return hiders }
  taken = index_overlaps(packets, earlier[..rival_count(packets, earlier)])
  var better = List<Hider>()
  for at, hider in hiders {
    invariant are_same_hiders(hiders[..at], better)

    // Boxes never come back, so while any are left, no search so far was cut short.
    invariant budget.boxes_left == 0 or every each in better { is_best(each, packets, earlier) }

    better.push(better_hider(hider, packets, earlier, taken, edit budget))
  }

  better
}

fn better_hider(
  hider: Hider,
  packets: PacketSet,
  earlier: [Rule],
  taken: BoxIndex,
  edit budget: Budget,
) -> Hider {
  proved require packets.has(hider.packet) and takes(earlier, hider.index, hider.packet)
  proved require every packet: Packet {
    taken.takes(packet, hider.index)
      == (packets.has(packet) and is_surely_taken(packet, earlier[..hider.index]))
  }

  claim result == hider or (hider.packet.is_odd() and result.index == hider.index)
  claim packets.has(result.packet) and takes(earlier, result.index, result.packet)
  claim budget.boxes_left == 0 or is_best(result, packets, earlier)
  claim budget.boxes_left <= old budget.boxes_left
  claim PacketBox.cut.calls.size == old budget.boxes_left - budget.boxes_left

  if not hider.packet.is_odd() { return hider }
  pieces = shared_without_odd(packets, earlier[hider.index])
  better = taken.find_untaken(pieces, hider.index, edit budget) catch _ { return hider }
  Hider { ..hider, packet: better else hider.packet }
}

fn shared_without_odd(packets: PacketSet, other: Rule) -> List<PacketBox> {
  claim every packet: Packet {
    covers(result, packet)
      == (not packet.is_odd() and packets.has(packet) and other.matches(packet))
  }

  boxes.without_odd(shared_boxes(packets, other))
}

// Each example is only odd if no other packet would be true in its place.
spec fn has_no_needless_odd_example(verdict: Verdict, packets: PacketSet, earlier: [Rule]) -> Bool {
  match verdict {
    :reachable(packet) => not packet.is_odd() or only_odd_packets_reach(packets, earlier)
    :unreachable(hiders) => every hider in hiders { is_best(hider, packets, earlier) }
    :undecided(_) => true
  }
}

spec fn only_odd_packets_reach(packets: PacketSet, earlier: [Rule]) -> Bool {
  every packet: Packet {
    if reaches(packet, packets, earlier) { packet.is_odd() }
  }
}

// The hider's packet is only odd if all those that it takes from the rule are.
spec fn is_best(hider: Hider, packets: PacketSet, earlier: [Rule]) -> Bool {
  not hider.packet.is_odd() or every packet: Packet {
    if packets.has(packet) and takes(earlier, hider.index, packet) { packet.is_odd() }
  }
}

spec fn differ_only_where_odd(first: Verdict, second: Verdict) -> Bool {
  match first {
    :reachable(packet) => second is :reachable(other) and (other == packet or packet.is_odd())
    :unreachable(hiders) => second is :unreachable(others) and are_same_hiders(hiders, others)
    :undecided(_) => second == first
  }
}

// They name the same rules, with the same packets except where the first list's are odd.
spec fn are_same_hiders(first: [Hider], second: [Hider]) -> Bool {
  first.size == second.size and every at, hider in first {
    second[at].index == hider.index and (second[at].packet == hider.packet or hider.packet.is_odd())
  }
}
