import ./boxes { Family }
import ./small_world { Shape }

test "it agrees with trying every packet on every earlier box" (
  whole: Shape,
  shapes: List<(Shape, Family)>,
  count: u8,
) {
  piece = whole.box(:ipv6)
  all = shapes.map(((shape, family)) => shape.box(family))
  before = Int(count) % (all.size + 1)
  index = BoxIndex(List.filled_by(all.size, rule => Entry { rule, box: all[rule] }))

  var budget = Budget { boxes_left: 100_000 }
  if index.find_untaken([piece], before, edit budget) is some(packet) {
    expect piece.has(packet) and not all[..before].any(box => box.has(packet))
  } else {
    for packet in small_world.packets(:ipv6) {
      expect not piece.has(packet) or all[..before].any(box => box.has(packet))
    }
  }
}
