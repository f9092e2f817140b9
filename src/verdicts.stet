// Decides whether any packet can reach a rule. Here and in the parts, `packets` are those of the
// rule that's being judged, which may be cut down to one of its items.
part enough_boxes, hiders, odd_examples

import ./box_index { BoxIndex, Entry }
import ./boxes { Packet, PacketBox }
import ./firewall { Rule }
import ./grid { lies_on, most_cuts }
import ./packet_sets { PacketSet }
import ./subtraction { Budget, covers, find_leftover }

pub type Verdict = reachable(Packet) | unreachable(List<Hider>) | undecided(Doubt)

// An earlier rule that hides another, and one of the packets that it takes from it.
pub data Hider { index: Size, packet: Packet }

pub type Doubt =
  | unreadable_address
  | behind_unreadable(index: Size)  // That earlier rule may take what the readable ones leave.
  | too_many_boxes

// The packet gets to the rule, whatever the unreadable addresses before it were meant to be.
pub spec fn reaches(packet: Packet, packets: PacketSet, earlier: [Rule]) -> Bool {
  packets.has(packet) and every other in earlier { not other.matches(packet) }
}

spec fn is_taken(packet: Packet, earlier: [Rule], with_unreadable: Bool) -> Bool {
  any other in earlier {
    (with_unreadable or other.is_readable()) and other.matches(packet)
  }
}

// It's taken whatever the unreadable addresses were meant to be.
pub spec fn is_surely_taken(packet: Packet, earlier: [Rule]) -> Bool {
  is_taken(packet, earlier, with_unreadable: false)
}

pub spec fn is_hidden(packets: PacketSet, earlier: [Rule]) -> Bool {
  every packet: Packet {
    if packets.has(packet) { is_surely_taken(packet, earlier) }
  }
}

// The rule at `index` is the first readable one that matches the packet.
pub spec fn takes(rules: [Rule], index: Int, packet: Packet) -> Bool {
  0 <= index < rules.size
    and rules[index].is_readable()
    and rules[index].matches(packet)
    and not is_surely_taken(packet, rules[..index])
}

// Each hider takes a packet from the rule, and no other rule takes any. They're in the order of the
// file, so none is named twice.
pub spec fn are_hiders(hiders: [Hider], packets: PacketSet, earlier: [Rule]) -> Bool {
  (every hider in hiders {
    packets.has(hider.packet) and takes(earlier, hider.index, hider.packet)
  })
    and (every at in 1..hiders.size { hiders[at - 1].index < hiders[at].index })
    and every index in 0..earlier.size {
      every packet: Packet {
        if packets.has(packet) and takes(earlier, index, packet) {
          any hider in hiders { hider.index == index }
        }
      }
    }
}

// The verdict is true of a readable rule that matches just these packets.
pub spec fn is_right_for(verdict: Verdict, packets: PacketSet, earlier: [Rule]) -> Bool {
  match verdict {
    :reachable(packet) => reaches(packet, packets, earlier)
    :unreachable(hiders) => is_hidden(packets, earlier) and are_hiders(hiders, packets, earlier)
    :undecided(:unreadable_address) => false
    :undecided(:behind_unreadable(index)) => index < earlier.size
      and not earlier[index].is_readable()
      and (any packet: Packet {
        packets.has(packet)
          and earlier[index].matches(packet)
          and not is_surely_taken(packet, earlier)
      })
      and every packet: Packet { not reaches(packet, packets, earlier) }
    :undecided(:too_many_boxes) => true
  }
}

pub spec fn is_right(verdict: Verdict, rule: Rule, earlier: [Rule]) -> Bool {
  if not rule.is_readable() { return verdict is :undecided(:unreadable_address) }
  is_right_for(verdict, rule.packets, earlier)
}

// Returns a verdict for each rule. `max_boxes` limits the boxes that are made for any one rule.
pub fn judge_all(rules: [Rule], max_boxes: Size) -> List<Verdict> {
  claim terminates
  claim never panics except ["deep recursion"]
  claim result.size == rules.size
  claim every index, verdict in result { is_right(verdict, rules[index], rules[..index]) }

  // The boxes only run out if the limit is below what the rules themselves could call for.
  claim every index, verdict in result {
    if verdict is :undecided(:too_many_boxes) {
      max_boxes < enough_boxes(rules[index].packets, rules[..index])
    }
  }

  // Each rule has the whole limit to itself.
  claim every index, verdict in result {
    if rules[index].is_readable() {
      verdict == judge_within(rules[index].packets, rules[..index], max_boxes)
    }
  }

  var verdicts = List<Verdict>()
  for index, rule in rules {
    verdicts.push(
      if rule.is_readable() {
        judge_within(rule.packets, rules[..index], max_boxes)
      } else {
        :undecided(:unreadable_address)
      }
    )
  }

  verdicts
}

// Judges a readable rule by its packets, or an item by those that it gives its rule.
pub fn judge_within(packets: PacketSet, earlier: [Rule], max_boxes: Size) -> Verdict {
  claim is_right_for(result, packets, earlier)
  claim if result is :undecided(:too_many_boxes) { max_boxes < enough_boxes(packets, earlier) }

  // Each cut makes one new box. A rule is only given up on when it has had all that it's allowed.
  claim if succeeds { PacketBox.cut.calls.size <= max_boxes }
  claim if result is :undecided(:too_many_boxes) { PacketBox.cut.calls.size == max_boxes }

  // An example is only odd if no other would be true, or if the boxes ran out.
  claim if succeeds and not has_no_needless_odd_example(result, packets, earlier) {
    PacketBox.cut.calls.size == max_boxes
  }

  // Looking for better examples changes no verdict, no hider and no example that isn't odd.
  claim every judge(_, _, _) returned first { differ_only_where_odd(first, result) }

  var budget = Budget { boxes_left: max_boxes }
  verdict = judge(packets, earlier, edit budget) catch _ { return :undecided(:too_many_boxes) }
  avoid_odd_examples(verdict, packets, earlier, edit budget)
}

fn judge(packets: PacketSet, earlier: [Rule], edit budget: Budget) -> Verdict {
  claim if succeeds {
    is_right_for(result, packets, earlier) and result is not :undecided(:too_many_boxes)
  }

  claim if fails { budget.boxes_left == 0 }
  claim PacketBox.cut.calls.size == old budget.boxes_left - budget.boxes_left
  claim if fails { old budget.boxes_left < enough_boxes(packets, earlier) }

  // Most rules are reached by the first packet that the search would try, and need no list of
  // boxes.
  if packets.boxes.first()?.example() is some(first)
      and not earlier.any(other => other.matches(first)) {
    return :reachable(first)
  }

  packet = find_unmatched(packets, earlier, edit budget, with_unreadable: false)
    else return :unreachable(find_hiders(packets, earlier, edit budget))
  prove packets.has(packet) and not is_surely_taken(packet, earlier)
  prove not is_hidden(packets, earlier)

  // Only an unreadable rule can match this packet. If one does, look for a packet that avoids
  // those.
  suspect = earlier.find_where(other => other.matches(packet)) else return :reachable(packet)
  safe = find_unmatched(packets, earlier, edit budget, with_unreadable: true)
    else return :undecided(:behind_unreadable(suspect))
  :reachable(safe)
}

// Returns a packet of the rule that the earlier ones leave, or none if there's none.
pub fn find_unmatched(
  packets: PacketSet,
  earlier: [Rule],
  edit budget: Budget,
  with_unreadable: Bool = false,
) -> Packet? {
  claim if succeeds and result is some(packet) {
    packets.has(packet) and not is_taken(packet, earlier, with_unreadable)
  }

  claim if succeeds and result is none {
    every packet: Packet {
      if packets.has(packet) { is_taken(packet, earlier, with_unreadable) }
    }
  }

  claim if fails { budget.boxes_left == 0 }
  claim PacketBox.cut.calls.size == old budget.boxes_left - budget.boxes_left
  claim old budget.boxes_left - budget.boxes_left + Int(fails)
    <= most_cuts(packets.boxes, all_boxes(packets, earlier))

  taken = taken_from(packets, earlier, with_unreadable: with_unreadable)
  proof grid.fewer_cuts(packets.boxes, taken, all_boxes(packets, earlier))
  find_leftover(packets.boxes, taken, edit budget)
}

// Returns boxes of the earlier rules, enough to cover all that those take from the rule. They
// aren't cut down to it, since each would then have the rule's lists, and be slow to compare.
pub fn taken_from(
  packets: PacketSet,
  earlier: [Rule],
  with_unreadable: Bool = false,
) -> List<PacketBox> {
  claim covers_taken(result, packets, earlier, with_unreadable)
  claim every box in result { all_boxes(packets, earlier).has(box) }

  var taken = List<PacketBox>()
  for at, other in earlier {
    invariant covers_taken(taken, packets, earlier[..at], with_unreadable)

    if not (with_unreadable or other.is_readable()) or not packets.overlaps(other.packets) {
      continue
    }

    if other.packets.contains(packets) { return other.packets.boxes }
    taken.extend(other.packets.boxes)
  }

  taken
}

spec fn covers_taken(
  taken: [PacketBox],
  packets: PacketSet,
  earlier: [Rule],
  with_unreadable: Bool,
) -> Bool {
  every packet: Packet {
    if packets.has(packet) {
      covers(taken, packet) == is_taken(packet, earlier, with_unreadable)
    }
  }
}
