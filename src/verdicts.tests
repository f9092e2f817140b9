import ./boxes { Family }
import ./firewall { Action }
import ./lists { Item }
import ./number_sets { NumberSet }
import ./small_world { Shape, to_ports }
import ./spans { Span }
import ./syntax

fn rule_of(take boxes: List<PacketBox>, action: Action = :allow, is_readable: Bool = true) -> Rule {
  smudge = Frozen.of(Item { word: "x", meaning: :unreadable("smudged") })
  Rule {
    line: 1,
    text: "",
    action,
    packets: PacketSet { boxes },
    unreadable: if is_readable { [] } else { [smudge] },
  }
}

fn ports(low: u16, high: u16) -> Rule { rule_of([to_ports(low, high)]) }

fn unreadable(low: u16, high: u16) -> Rule { rule_of([to_ports(low, high)], is_readable: false) }

fn last_verdict(rules: [Rule], max_boxes: Size = 100_000) -> Verdict {
  judge_all(rules, max_boxes)[rules.size - 1]
}

fn hider_indexes(verdict: Verdict) -> List<Int>? {
  :unreachable(hiders) = verdict else return none
  hiders.map(hider => Int(hider.index))
}

test "a rule that's covered only by several others together is unreachable" {
  expect last_verdict([ports(0, 9), ports(10, 19), ports(5, 15)]) is :unreachable(_)
  expect last_verdict([ports(0, 9), ports(11, 19), ports(5, 15)])
    is :reachable(Packet { destination_port: 10, .. })
}

test "the hiders are the rules that take its packets, and not all that overlap it" {
  rules = [ports(0, 9), ports(3, 7), ports(50, 60), ports(8, 19), ports(0, 99), ports(5, 15)]
  expect hider_indexes(last_verdict(rules)) == [0, 3]
}

test "a rule that matches no packet is unreachable, and nothing hides it" {
  expect last_verdict([ports(0, 9), rule_of([])]) == :unreachable([])
}

test "an unreadable rule is undecided, even where it would be hidden" {
  expect last_verdict([ports(0, 9), unreadable(0, 9)]) == :undecided(:unreadable_address)
}

test "an unreadable rule only casts doubt on the rules that depend on it" {
  expect last_verdict([ports(0, 4), unreadable(0, 9), ports(0, 9)])
    == :undecided(:behind_unreadable(1))
  expect last_verdict([unreadable(0, 9), ports(0, 10)])
    is :reachable(Packet { destination_port: 10, .. })
  expect last_verdict([unreadable(0, 9), ports(0, 9), ports(0, 9)]) is :unreachable(_)
}

test "the unreadable rule that's named could take a packet that the readable ones leave" {
  rules = [unreadable(50, 60), unreadable(0, 4), ports(0, 4), unreadable(5, 9), ports(0, 9)]
  expect last_verdict(rules) == :undecided(:behind_unreadable(3))
}

test "a hider is named once, even if it takes packets of both families" {
  both = rule_of([small_world.everything(:ipv4), small_world.everything(:ipv6)])
  expect hider_indexes(last_verdict([ports(5, 9), both, both])) == [0, 1]
}

test "a rule that needs too many boxes is undecided, and the next starts afresh" {
  rules = [ports(0, 9), ports(10, 19), ports(20, 29), ports(0, 29), ports(0, 19)]
  verdicts = judge_all(rules, 1)
  expect verdicts[3] == :undecided(:too_many_boxes)
  expect verdicts[4] is :unreachable(_)
}

test "a rule is decided with just enough boxes, whichever search needs the last one" {
  thirds = [ports(0, 9), ports(10, 19), ports(20, 29)]
  expect last_verdict(thirds + [ports(0, 29)], 2) is :unreachable(_)

  // One cut shows that it's hidden, and another that the third rule takes nothing.
  overlaid = [ports(0, 9), ports(10, 19), ports(0, 18), ports(0, 19)]
  expect last_verdict(overlaid, 1) == :undecided(:too_many_boxes)
  expect hider_indexes(last_verdict(overlaid, 2)) == [0, 1]

  // The only cut is in the search for a packet that avoids the unreadable rules.
  doubtful = [unreadable(0, 9), unreadable(10, 19), ports(0, 19)]
  expect last_verdict(doubtful, 0) == :undecided(:too_many_boxes)
  expect last_verdict(doubtful, 1) == :undecided(:behind_unreadable(0))
}

test "a rule that no earlier one cuts across is decided with no boxes at all" {
  rules = [ports(50, 60), ports(0, 19), ports(0, 29), ports(5, 15)]
  expect hider_indexes(last_verdict(rules, 0)) == [1]
  expect last_verdict([ports(0, 4), ports(5, 15)], 0) is :reachable(_)
}

// Real firewalls begin with such rules. Each takes the packet that's tried first for a hider.
const openings: List<Text> = [
  "deny any from 192.0.2.0/24 to any",
  "deny any from any to 198.51.100.0/24",
  "deny udp from any port 49152-65535 to any",
  "allow tcp from any to any port 443",
  "allow tcp from any to any",
]

test "a second catch-all is decided, though it has more hiders than it may have boxes" {
  var lines = List<Text>()
  for opening in openings {
    if each(true, false) { lines.push(opening) }
  }

  for host in 0..60 {
    lines.extend(["deny any from 10.0.{host}.1 to any", "deny any from any to 10.0.{host}.1"])
  }

  lines.extend(["deny any from any to any", "deny any from any to any"])
  rules = syntax.read_firewall(lines.join("\n")).rules
  expect last_verdict(rules, 50) is :unreachable(hiders) and hiders.size == lines.size - 1
}

fn icmpv6(family: Family) -> PacketBox {
  PacketBox { ..small_world.everything(family), protocol: NumberSet(Span.only(58)) }
}

test "if the boxes run out in looking for a better example, the odd one and the verdict stay" {
  // The first rule takes the IPv6 packet that's tried first, so it takes a cut to find another.
  both = rule_of([icmpv6(:ipv4), icmpv6(:ipv6)])
  low_half = PacketBox {
    ..icmpv6(:ipv6),
    source: NumberSet(Span { low: i128.min_value(), high: 0 }),
  }

  expect last_verdict([rule_of([low_half]), both], 0) is :reachable(Packet { family: :ipv4, .. })
  expect last_verdict([rule_of([low_half]), both], 1) is :reachable(Packet { family: :ipv6, .. })

  // There are more of these than a hider's example can step past without a cut.
  first_tried = icmpv6(:ipv6).example().source
  senders = List.filled_by(40, at => rule_of([
    PacketBox { ..icmpv6(:ipv6), source: NumberSet(Span.only(first_tried + at)) },
  ]))
  (limit, family) = each((0, Family.ipv4), (100, Family.ipv6))
  expect last_verdict(senders + [both, both], limit) is :unreachable(hiders)
    and hiders.size == 41
    and hiders[40].packet.family == family
}

test "a reachable rule keeps its odd example if an unreadable rule could take all the others" {
  rules = [rule_of([icmpv6(:ipv6)], is_readable: false), rule_of([icmpv6(:ipv4), icmpv6(:ipv6)])]
  expect last_verdict(rules) is :reachable(Packet { family: :ipv4, .. })
}

type Families = both | ipv4 | ipv6
type Legibility = clear | also_clear | clear_too | smudged  // Most rules should be readable.
data Sketch { shape: Shape, families: Families, action: Action, legibility: Legibility }

fn Sketch.rule(self) -> Rule {
  families: List<Family> = match @families {
    :both => [:ipv4, :ipv6]
    :ipv4 => [:ipv4]
    :ipv6 => [:ipv6]
  }

  rule_of(families.map(family => @shape.box(family)), @action, @legibility != :smudged)
}

test "it agrees with sending every packet through the firewall" (sketches: List<Sketch>) {
  rules = sketches.map(sketch => sketch.rule())
  packets = small_world.packets(:ipv4) + small_world.packets(:ipv6)

  // Where each packet stops if the unreadable rules match all that they could, and if they match
  // none.
  soonest = packets.map(packet => rules.find_where(rule => rule.matches(packet)))
  latest =
    packets.map(packet => rules.find_where(rule => rule.is_readable() and rule.matches(packet)))

  for index, verdict in judge_all(rules, 100_000) {
    if not rules[index].is_readable() {
      expect verdict == :undecided(:unreadable_address)
    } else if soonest.has(index) {
      expect verdict is :reachable(packet)
        and rules.find_where(rule => rule.matches(packet)) == index
    } else if latest.has(index) {
      expect verdict is :undecided(:behind_unreadable(_))
    } else {
      var takers = Set<Int>()
      for at, packet in packets {
        if rules[index].matches(packet) { takers.add(latest[at] else panic("it matches a rule")) }
      }

      expect hider_indexes(verdict) == takers.keys().sorted()
    }
  }
}

test "a low limit may leave a rule undecided, but changes no other verdict" (
  sketches: List<Sketch>,
  limit: u8,
) {
  rules = sketches.map(sketch => sketch.rule())
  unlimited = judge_all(rules, 100_000)
  for index, verdict in judge_all(rules, limit % 8) {
    expect verdict == unlimited[index] or verdict == :undecided(:too_many_boxes)
  }
}
