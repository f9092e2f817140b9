// Finds which of many rules' boxes lie near a packet or a box, without looking at them all. The
// boxes are sorted and put in buckets, and a bucket is skipped if the box around it is elsewhere.
import ./boxes { Packet, PacketBox, is_within, meet }
import ./grid { most_cuts }
import ./subtraction { Budget, covers, find_leftover }

// A box, and the index of the rule that it comes from.
pub data Entry { rule: Size, box: PacketBox }

type Bucket { bounds: PacketBox, entries: List<Entry> }
  claim every entry in @entries { is_within(entry.box, @bounds) }

pub type BoxIndex { buckets: List<Bucket> }

pub spec fn BoxIndex.has(self, entry: Entry) -> Bool {
  any bucket in @buckets { bucket.entries.has(entry) }
}

pub spec fn BoxIndex.boxes(self) -> [PacketBox] {
  claim every box: PacketBox {
    result.has(box) == any entry: Entry { @has(entry) and entry.box == box }
  }

  @buckets.flat_map(bucket => bucket.entries).map(entry => entry.box)
}

// The box comes from one of the rules before that index.
spec fn BoxIndex.has_box(self, box: PacketBox, before: Int) -> Bool {
  any entry: Entry { @has(entry) and entry.rule < before and entry.box == box }
}

pub spec fn BoxIndex.takes(self, packet: Packet, before: Int) -> Bool {
  any entry: Entry {
    @has(entry) and entry.rule < before and entry.box.has(packet)
  }
}

pub fn BoxIndex.new(take entries: List<Entry>) -> BoxIndex {
  claim every entry: Entry { result.has(entry) == (old entries).has(entry) }

  // Any order gives the right answers. This one keeps a bucket's boxes close together.
  entries.sort_by(entry => position(entry.box))
  bucket_size = entries.size.isqrt()
  var index = BoxIndex { buckets: [] }
  for at, entry in entries {
    invariant every each: Entry { index.has(each) == entries[..at].has(each) }

    index.add(entry, bucket_size)
  }

  index
}

fn position(box: PacketBox) -> (Int, i128, i128, i128, i128) {
  (
    Int(box.family),
    box.source.bounds().low,
    box.destination.bounds().low,
    box.destination_port.bounds().low,
    box.source_port.bounds().low,
  )
}

fn BoxIndex.add(edit self, entry: Entry, bucket_size: Int) {
  claim every each: Entry { @has(each) == ((old self).has(each) or each == entry) }

  if edit @buckets.last() is some(bucket)
      and bucket.entries.size < bucket_size
      and bucket.bounds.family == entry.box.family {
    bucket.bounds = bucket.bounds.widened_to(entry.box)
    bucket.entries.push(entry)
  } else {
    @buckets.push(Bucket { bounds: entry.box, entries: [entry] })
  }
}

// Returns a packet of the pieces that no rule before that index takes, or none if there's none.
pub fn BoxIndex.find_untaken(
  self,
  pieces: [PacketBox],
  before: Size,
  edit budget: Budget,
) -> Packet? {
  claim if succeeds and result is some(packet) {
    covers(pieces, packet) and not @takes(packet, before)
  }

  claim if succeeds and result is none {
    every packet: Packet {
      if covers(pieces, packet) { @takes(packet, before) }
    }
  }

  claim if fails { budget.boxes_left == 0 }
  claim budget.boxes_left <= old budget.boxes_left
  claim PacketBox.cut.calls.size == old budget.boxes_left - budget.boxes_left
  claim old budget.boxes_left - budget.boxes_left + Int(fails) <= most_cuts(pieces, @boxes())

  // This usually settles it, and saves listing the boxes that cross the pieces.
  if @guess_untaken(try pieces.first(), before) is some(packet) { return packet }

  var near = List<PacketBox>()
  for at, piece in pieces {
    invariant every box in near { @has_box(box, before) }
    invariant every packet: Packet {
      if covers(pieces[..at], packet) and @takes(packet, before) { covers(near, packet) }
    }

    @add_near(edit near, piece, before)
  }

  proof grid.fewer_cuts(pieces, near, @boxes())
  find_leftover(pieces, near, edit budget)
}

// Enough to get past a firewall's opening rules. The search takes over from there.
const max_guesses = 16

// Tries the piece's example, and if a box holds that, steps aside from that box and tries again.
fn BoxIndex.guess_untaken(self, piece: PacketBox, before: Size) -> Packet? {
  claim if result is some(packet) { piece.has(packet) and not @takes(packet, before) }

  var rest = piece
  for _ in 0..max_guesses {
    invariant is_within(rest, piece)

    example = rest.example()
    holder = @find_holder(example, before) else return example
    rest = try rest.part_beside(holder)
  }

  none
}

// Returns a box that holds the packet, of one of the rules before that index.
fn BoxIndex.find_holder(self, packet: Packet, before: Size) -> PacketBox? {
  claim if result is none { not @takes(packet, before) }
  claim if result is some(box) { box.has(packet) }

  for at, bucket in @buckets {
    invariant every each in @buckets[..at] {
      every entry in each.entries { entry.rule >= before or not entry.box.has(packet) }
    }

    if not bucket.bounds.has(packet) {
      prove every entry in bucket.entries { not entry.box.has(packet) }
      continue
    }

    holder = bucket.entries.first_where(entry => entry.rule < before and entry.box.has(packet))
    if holder is some(entry) { return entry.box }
  }

  none
}

// Adds boxes of the rules before that index, enough to cover all that those take from the piece.
fn BoxIndex.add_near(self, edit near: List<PacketBox>, piece: PacketBox, before: Size) {
  claim every box in old near { near.has(box) }
  claim every box in near { (old near).has(box) or @has_box(box, before) }
  claim every packet: Packet {
    if piece.has(packet) and @takes(packet, before) { covers(near, packet) }
  }

  for done, bucket in @buckets {
    invariant every box in old near { near.has(box) }
    invariant every each in @buckets[..done] { are_in_near(each.entries, near, piece, before) }

    if not bucket.bounds.overlaps(piece) {
      prove every entry in bucket.entries { not meet(entry.box, piece) } by {
        boxes.box_meets_itself(piece)
        boxes.larger_boxes_meet(entry.box, bucket.bounds, piece, piece)
      }

      continue
    }

    for at, entry in bucket.entries {
      invariant every box in near { (old near).has(box) or @has_box(box, before) }
      invariant are_in_near(bucket.entries[..at], near, piece, before)

      if entry.rule >= before or not entry.box.overlaps(piece) { continue }
      near.push(entry.box)
      if entry.box.contains(piece) { return }
    }
  }
}

spec fn are_in_near(entries: [Entry], near: [PacketBox], piece: PacketBox, before: Int) -> Bool {
  every entry in entries {
    if entry.rule < before and meet(entry.box, piece) { near.has(entry.box) }
  }
}
