// Finds the earlier rules that hide an unreachable one, and a packet that each of them takes.
part of verdicts

// A rule that overlaps this one only hides it if those packets weren't all taken sooner.
fn find_hiders(packets: PacketSet, earlier: [Rule], edit budget: Budget) -> List<Hider> {
  claim if succeeds { are_hiders(result, packets, earlier) }
  claim if fails { budget.boxes_left == 0 }
  claim PacketBox.cut.calls.size == old budget.boxes_left - budget.boxes_left
  spec dividers = all_boxes(packets, earlier)
  spec cuts = most_cuts(packets.boxes, dividers)
  claim old budget.boxes_left - budget.boxes_left + Int(fails)
    <= earlier.sum(other => overlap_count(packets, other)) * cuts

  rivals = earlier[..rival_count(packets, earlier)]
  taken = index_overlaps(packets, rivals)
  prove every other in rivals {
    every piece: PacketBox {
      if is_overlap(piece, packets, other) { is_piece(piece, packets, dividers) }
    }
  } by {
    overlaps_are_pieces(packets, earlier, other)
  }

  var hiders = List<Hider>()
  for index, other in rivals {
    invariant are_hiders(hiders, packets, earlier[..index])
    invariant old budget.boxes_left - budget.boxes_left
      <= earlier[..index].sum(each => overlap_count(packets, each)) * cuts

    if not other.is_readable() { continue }
    shared = shared_boxes(packets, other)
    proof grid.cuts_for_each_piece(shared, taken.boxes(), packets.boxes, dividers)
    if taken.find_untaken(shared, index, edit budget) is some(packet) {
      hiders.push(Hider { index, packet })
    }
  }

  hiders
}

// Nothing is left for the rules that come after one that holds this rule whole.
fn rival_count(packets: PacketSet, earlier: [Rule]) -> Size {
  claim result == earlier.size or (result < earlier.size and is_hidden(packets, earlier[..result]))

  last = earlier.find_where(other => other.is_readable() and other.packets.contains(packets))
    else return earlier.size
  last + 1
}

// Returns an index of what the rule shares with each earlier one that's readable.
fn index_overlaps(packets: PacketSet, earlier: [Rule]) -> BoxIndex {
  claim every count in 0..=earlier.size {
    every packet: Packet {
      result.takes(packet, count)
        == (packets.has(packet) and is_surely_taken(packet, earlier[..count]))
    }
  }

  claim every box in result.boxes() {
    any other in earlier { is_overlap(box, packets, other) }
  }

  var entries = List<Entry>()
  for index, other in earlier {
    invariant are_overlaps(entries, packets, earlier[..index])

    if other.is_readable() { add_entries(edit entries, packets, other, index) }
  }

  spec unsorted = entries
  index = BoxIndex(entries)
  proof index_has_overlaps(index, unsorted, packets, earlier)
  index
}

proof fn index_has_overlaps(
  index: BoxIndex,
  entries: [Entry],
  packets: PacketSet,
  earlier: [Rule],
) {
  require are_overlaps(entries, packets, earlier)
  require every entry: Entry { index.has(entry) == entries.has(entry) }
  claim every count in 0..=earlier.size {
    every packet: Packet {
      index.takes(packet, count)
        == (packets.has(packet) and is_surely_taken(packet, earlier[..count]))
    }
  } by {
    entries_take(entries, packets, earlier, count, packet)
  }

  claim every box in index.boxes() {
    any other in earlier { is_overlap(box, packets, other) }
  } by {
    prove any entry in entries { entry.box == box }
  }
}

proof fn entries_take(
  entries: [Entry],
  packets: PacketSet,
  earlier: [Rule],
  count: Int,
  packet: Packet,
) {
  require are_overlaps(entries, packets, earlier), 0 <= count <= earlier.size
  claim (any entry in entries { entry.rule < count and entry.box.has(packet) })
    == (packets.has(packet) and is_surely_taken(packet, earlier[..count]))

  if entries.first_where(each => each.rule < count and each.box.has(packet)) is some(entry) {
    prove is_overlap(entry.box, packets, earlier[entry.rule])
    prove packets.has(packet) and earlier[entry.rule].matches(packet)
  }
}

fn add_entries(edit entries: List<Entry>, packets: PacketSet, other: Rule, index: Size) {
  claim every entry in old entries { entries.has(entry) }
  claim every entry in entries {
    (old entries).has(entry) or (entry.rule == index and is_overlap(entry.box, packets, other))
  }

  claim every packet: Packet {
    if other.matches(packet) and packets.has(packet) {
      any entry in entries { entry.rule == index and entry.box.has(packet) }
    }
  }

  shared = shared_boxes(packets, other)
  for at, box in shared {
    invariant every entry in entries {
      (old entries).has(entry) or (entry.rule == index and shared.has(entry.box))
    }

    invariant every each in shared[..at] {
      any entry in entries { entry.rule == index and entry.box == each }
    }

    entries.push(Entry { rule: index, box })
  }
}

// Each entry is part of what the rule shares with a readable one, and no such packet is left out.
spec fn are_overlaps(entries: [Entry], packets: PacketSet, earlier: [Rule]) -> Bool {
  (every entry in entries {
    entry.rule < earlier.size
      and earlier[entry.rule].is_readable()
      and is_overlap(entry.box, packets, earlier[entry.rule])
  })
    and every index, other in earlier {
      every packet: Packet {
        if other.is_readable() and other.matches(packet) and packets.has(packet) {
          any entry in entries { entry.rule == index and entry.box.has(packet) }
        }
      }
    }
}

// Returns the packets that both rules match.
fn shared_boxes(packets: PacketSet, other: Rule) -> List<PacketBox> {
  claim every packet: Packet {
    covers(result, packet) == (packets.has(packet) and other.matches(packet))
  }

  claim result.size == overlap_count(packets, other)
  claim every piece in result { is_overlap(piece, packets, other) }

  var shared = List<PacketBox>()
  for at, box in packets.boxes {
    invariant every packet: Packet {
      covers(shared, packet) == (covers(packets.boxes[..at], packet) and other.matches(packet))
    }

    add_overlaps(edit shared, box, other.packets.boxes)
  }

  shared
}

fn add_overlaps(edit shared: List<PacketBox>, box: PacketBox, others: [PacketBox]) {
  claim every packet: Packet {
    covers(shared, packet)
      == (covers(old shared, packet) or (box.has(packet) and covers(others, packet)))
  }

  claim shared.size == old shared.size + others.count(other => box.overlaps(other))
  claim every piece in shared {
    (old shared).has(piece) or any other in others { boxes.is_shared(piece, box, other) }
  }

  for at, other in others {
    invariant every packet: Packet {
      covers(shared, packet)
        == (covers(old shared, packet) or (box.has(packet) and covers(others[..at], packet)))
    }

    if box.overlaps(other) { shared.push(box.shared_with(other)) }
  }
}
