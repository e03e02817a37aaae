import ./geometry { Rect }

const tiny = Style { single_size: 3, group_size: 4, gap: 1, margin: 0 }

type Across = Int where 10 <= it <= 40
type Width = Int where 4 <= it <= 30

// Stands each marker at its step, pushes it into the viewport, and compares the two.
fn are_clear(rim: Rim, viewport: Rect, markers: [(Int, Extent); 2]) -> Bool {
  centers = markers.map(((step, room)) => {
    (pixel, across, down) = (rim.pixel_at(step), room.width.ceil_div(2), room.height.ceil_div(2))
    (pixel.x.clamp(across, viewport.width - across), pixel.y.clamp(down, viewport.height - down))
  })

  (a, b) = (markers[0].1, markers[1].1)
  2 * (centers[0].0 - centers[1].0).abs() >= a.width + b.width + 2 * tiny.gap
    or 2 * (centers[0].1 - centers[1].1).abs() >= a.height + b.height + 2 * tiny.gap
}

test "a marker is clear of another from the step past it, and not before" (
  width: Across,
  height: Across,
  sizes: [Width; 4],
  way: Way,
) {
  viewport = Rect { width, height }
  rim = Rim.new(viewport, 2, 3) else panic("the test's rim is too small")
  (widest, tallest) = (width - width % 2, height - height % 2)
  standing = Extent { width: min(sizes[0], widest), height: min(sizes[1], tallest) }
  moving = Extent { width: min(sizes[2], widest), height: min(sizes[3], tallest) }

  for step in 0..rim.length() {
    past = Course { rim, style: tiny }.step_past(step, standing, moving, 0, way)

    // The opposite side starts at the second corner, counting one that the marker is at.
    var other = step, corners = Int(rim.side_at(step).start == step)
    while corners < 2 {
      is_past = way.farther(other, past) == other
      expect are_clear(rim, viewport, [(step, standing), (other, moving)]) == is_past
      other = way.moved(other, 1)
      if rim.side_at(other).start == other { corners += 1 }
    }

    expect way.farther(other, past) == other
  }
}
