// Decides whether any packet can reach a rule.
part enough_boxes, hiders, odd_examples

import ./box_index { BoxIndex, Entry }
import ./boxes { Packet, PacketBox }
import ./firewall { Rule }
import ./grid { lies_on, most_cuts }
import ./subtraction { Budget, covers, find_leftover }

pub type Verdict = reachable(Packet) | unreachable(List<Hider>) | undecided(Doubt)

// An earlier rule that hides another, and one of the packets that it takes from it.
pub data Hider { index: Size, packet: Packet }

pub type Doubt =
  | unreadable_address
  | behind_unreadable(index: Size)  // That earlier rule may take what the readable ones leave.
  | too_many_boxes

// The packet gets to the rule, whatever the unreadable addresses before it were meant to be.
pub spec fn reaches(packet: Packet, rule: Rule, earlier: [Rule]) -> Bool {
  rule.matches(packet) and every other in earlier { not other.matches(packet) }
}

spec fn is_taken(packet: Packet, earlier: [Rule], with_unreadable: Bool) -> Bool {
  any other in earlier {
    (with_unreadable or other.is_readable()) and other.matches(packet)
  }
}

// It's taken whatever the unreadable addresses were meant to be.
pub spec fn is_surely_taken(packet: Packet, earlier: [Rule]) -> Bool {
  is_taken(packet, earlier, with_unreadable: false)
}

pub spec fn is_hidden(rule: Rule, earlier: [Rule]) -> Bool {
  every packet: Packet {
    if rule.matches(packet) { is_surely_taken(packet, earlier) }
  }
}

// The rule at `index` is the first readable one that matches the packet.
pub spec fn takes(rules: [Rule], index: Int, packet: Packet) -> Bool {
  0 <= index < rules.size
    and rules[index].is_readable()
    and rules[index].matches(packet)
    and not is_surely_taken(packet, rules[..index])
}

// Each hider takes a packet from the rule, and no other rule takes any. They're in the order of the
// file, so none is named twice.
pub spec fn are_hiders(hiders: [Hider], rule: Rule, earlier: [Rule]) -> Bool {
  (every hider in hiders {
    rule.matches(hider.packet) and takes(earlier, hider.index, hider.packet)
  })
    and (every at in 1..hiders.size { hiders[at - 1].index < hiders[at].index })
    and every index in 0..earlier.size {
      every packet: Packet {
        if rule.matches(packet) and takes(earlier, index, packet) {
          any hider in hiders { hider.index == index }
        }
      }
    }
}

pub spec fn is_right(verdict: Verdict, rule: Rule, earlier: [Rule]) -> Bool {
  match verdict {
    :reachable(packet) => rule.is_readable() and reaches(packet, rule, earlier)
    :unreachable(hiders) =>
      rule.is_readable() and is_hidden(rule, earlier) and are_hiders(hiders, rule, earlier)
    :undecided(:unreadable_address) => not rule.is_readable()
    :undecided(:behind_unreadable(index)) => index < earlier.size
      and not earlier[index].is_readable()
      and (any packet: Packet {
        rule.matches(packet)
          and earlier[index].matches(packet)
          and not is_surely_taken(packet, earlier)
      })
      and every packet: Packet { not reaches(packet, rule, earlier) }
    :undecided(:too_many_boxes) => rule.is_readable()
  }
}

// Returns a verdict for each rule. `max_boxes` limits the boxes that are made for any one rule.
pub fn judge_all(rules: [Rule], max_boxes: Size) -> List<Verdict> {
  claim terminates
  claim never panics except ["deep recursion"]
  claim result.size == rules.size
  claim every index, verdict in result { is_right(verdict, rules[index], rules[..index]) }

  // The boxes only run out if the limit is below what the rules themselves could call for.
  claim every index, verdict in result {
    if verdict is :undecided(:too_many_boxes) {
      max_boxes < enough_boxes(rules[index], rules[..index])
    }
  }

  // Each rule has the whole limit to itself.
  claim every index, verdict in result {
    verdict == judge_within(rules[index], rules[..index], max_boxes)
  }

  var verdicts = List<Verdict>()
  for index, rule in rules { verdicts.push(judge_within(rule, rules[..index], max_boxes)) }
  verdicts
}

pub fn judge_within(rule: Rule, earlier: [Rule], max_boxes: Size) -> Verdict {
  claim is_right(result, rule, earlier)
  claim if result is :undecided(:too_many_boxes) { max_boxes < enough_boxes(rule, earlier) }

  // Each cut makes one new box. A rule is only given up on when it has had all that it's allowed.
  claim if succeeds { PacketBox.cut.calls.size <= max_boxes }
  claim if result is :undecided(:too_many_boxes) { PacketBox.cut.calls.size == max_boxes }

  // An example is only odd if no other would be true, or if the boxes ran out.
  claim if succeeds and not has_no_needless_odd_example(result, rule, earlier) {
    PacketBox.cut.calls.size == max_boxes
  }

  // Looking for better examples changes no verdict, no hider and no example that isn't odd.
  claim every judge(_, _, _) returned first { differ_only_where_odd(first, result) }

  var budget = Budget { boxes_left: max_boxes }
  verdict = judge(rule, earlier, edit budget) catch _ { return :undecided(:too_many_boxes) }
  avoid_odd_examples(verdict, rule, earlier, edit budget)
}

fn judge(rule: Rule, earlier: [Rule], edit budget: Budget) -> Verdict {
  claim if succeeds {
    is_right(result, rule, earlier) and result is not :undecided(:too_many_boxes)
  }

  claim if fails { rule.is_readable() and budget.boxes_left == 0 }
  claim PacketBox.cut.calls.size == old budget.boxes_left - budget.boxes_left
  claim if fails { old budget.boxes_left < enough_boxes(rule, earlier) }

  if not rule.is_readable() { return :undecided(:unreadable_address) }

  // Most rules are reached by the first packet that the search would try, and need no list of
  // boxes.
  if rule.boxes.first()?.example() is some(first)
      and not earlier.any(other => other.matches(first)) {
    return :reachable(first)
  }

  packet = find_unmatched(rule, earlier, edit budget, with_unreadable: false)
    else return :unreachable(find_hiders(rule, earlier, edit budget))
  prove rule.matches(packet) and not is_surely_taken(packet, earlier)
  prove not is_hidden(rule, earlier)

  // Only an unreadable rule can match this packet. If one does, look for a packet that avoids
  // those.
  suspect = earlier.find_where(other => other.matches(packet)) else return :reachable(packet)
  safe = find_unmatched(rule, earlier, edit budget, with_unreadable: true)
    else return :undecided(:behind_unreadable(suspect))
  :reachable(safe)
}

// Returns a packet of the rule that the earlier ones leave, or none if there's none.
pub fn find_unmatched(
  rule: Rule,
  earlier: [Rule],
  edit budget: Budget,
  with_unreadable: Bool = false,
) -> Packet? {
  claim if succeeds and result is some(packet) {
    rule.matches(packet) and not is_taken(packet, earlier, with_unreadable)
  }

  claim if succeeds and result is none {
    every packet: Packet {
      if rule.matches(packet) { is_taken(packet, earlier, with_unreadable) }
    }
  }

  claim if fails { budget.boxes_left == 0 }
  claim PacketBox.cut.calls.size == old budget.boxes_left - budget.boxes_left
  claim old budget.boxes_left - budget.boxes_left + Int(fails)
    <= most_cuts(rule.boxes, all_boxes(rule, earlier))

  taken = taken_from(rule, earlier, with_unreadable: with_unreadable)
  proof grid.fewer_cuts(rule.boxes, taken, all_boxes(rule, earlier))
  find_leftover(rule.boxes, taken, edit budget)
}

// Returns boxes of the earlier rules, enough to cover all that those take from the rule. They
// aren't cut down to it, since each would then have the rule's lists, and be slow to compare.
pub fn taken_from(rule: Rule, earlier: [Rule], with_unreadable: Bool = false) -> List<PacketBox> {
  claim covers_taken(result, rule, earlier, with_unreadable)
  claim every box in result { all_boxes(rule, earlier).has(box) }

  var taken = List<PacketBox>()
  for at, other in earlier {
    invariant covers_taken(taken, rule, earlier[..at], with_unreadable)

    if not (with_unreadable or other.is_readable()) or not rule.overlaps(other) { continue }
    if other.contains(rule) { return other.boxes }
    taken.extend(other.boxes)
  }

  taken
}

spec fn covers_taken(
  taken: [PacketBox],
  rule: Rule,
  earlier: [Rule],
  with_unreadable: Bool,
) -> Bool {
  every packet: Packet {
    if rule.matches(packet) {
      covers(taken, packet) == is_taken(packet, earlier, with_unreadable)
    }
  }
}
