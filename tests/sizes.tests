// Examples of markers that have sizes of their own.

import math { tau }
import offscreen { Blocked, Extent, Layout, Marker, Pixel, Rect, Stretch, Style, Target, place }
import ./examples {
  drawn, drawn_last, label, minimap, play, rigid, screen, targets_at, two_exact_fits, wide_label,
}

test "a marker has its target's size, and moves inward to keep its margin" {
  targets = targets_at([(400, -200, Extent.square(64)), (1_200, 300, label), (-200, 300, none)])
  layout = place(targets, screen)
  expect drawn(layout) == ["64x64 at (400, 40)", "120x24 at (732, 300)", "28x28 at (26, 300)"]
  expect layout.markers[1].angle == 0.0 and layout.markers[1].distance == 400.0
  expect layout.markers.map(marker => marker.size) == [64, 24, 28]
}

test "a small marker stays on the rim, and an odd one moves by whole pixels" {
  targets = targets_at([(400, -200, Extent.square(1)), (1_200, 300, Extent.square(37))])
  expect drawn(place(targets, screen)) == ["1x1 at (400, 26)", "37x37 at (773, 300)"]
}

test "a group has its leader's size, raised to the group size" {
  banner = Extent { width: 200, height: 60 }
  targets = targets_at([(1_200, 300, label), (1_300, 300, banner)])
  layout = place(targets, screen)
  expect drawn(layout) == ["120x36 at (732, 300)"]
  expect drawn(place(targets[1..], screen, previous: layout)) == ["200x60 at (692, 300)"]

  led_by_plain = targets_at([(1_200, 300, none), (1_300, 300, banner)])
  expect drawn(place(led_by_plain, screen)) == ["36x36 at (774, 300)"]
}

test "labels take their height down a side, and their width along the top" {
  down = targets_at([(1_148, 200, label), (1_148, 300, label), (1_148, 400, label)])
  expect drawn(place(down, screen))
    == ["120x24 at (732, 250)", "120x24 at (732, 300)", "120x24 at (732, 350)"]

  across = targets_at([(320, -248, label), (480, -248, label)])
  expect drawn(place(across, screen)) == ["120x24 at (338, 26)", "120x24 at (462, 26)"]
}

test "a marker shrinks before it merges" {
  near = targets_at([(400, -248, label), (580, -248, label)])
  expect drawn(place(near, screen, rigid)) == ["120x24 at (400, 26)", "28x28 at (490, 26), shrunk"]

  nearer = targets_at([(400, -248, label), (520, -248, label)])
  expect drawn(place(nearer, screen, rigid)) == ["120x36 at (400, 26)"]
}

test "a marker that's too large for the viewport shrinks" {
  (width, expected) = each(
    (784, "784x24 at (400, 26)"),
    (785, "28x28 at (400, 26), shrunk"),
    (900, "28x28 at (400, 26), shrunk"),
    (2_147_483_647, "28x28 at (400, 26), shrunk"),
  )

  expect drawn(place(targets_at([(400, -200, Extent { width, height: 24 })]), screen)) == [expected]
}

test "an odd width that exactly fills the space inside the margin shrinks" {
  (width, expected) = each((784, "784x24 at (400, 26)"), (785, "28x28 at (400, 26), shrunk"))
  targets = targets_at([(400, -248, Extent { ..label, width })])
  expect drawn(place(targets, Rect { ..screen, width: 801 })) == [expected]
}

test "a group may be smaller than a single marker" {
  style = Style { single_size: 40, group_size: 30 }
  plain = targets_at([(400, -248, none), (400, -248, none)])
  expect drawn(place(plain[..1], screen, style)) == ["40x40 at (400, 28)"]
  expect drawn(place(plain, screen, style)) == ["30x30 at (400, 28)"]

  led_by_label = targets_at([(400, -248, label), (400, -248, none)])
  expect drawn(place(led_by_label, screen, style)) == ["120x30 at (400, 28)"]
}

test "a marker that's built without a size of its own is a plain square" {
  members = targets_at([(0, 0, none)])
  marker = Marker { center: Pixel { x: 0, y: 0 }, size: 28, angle: 0.0, distance: 1.0, members }
  expect marker.width() == 28 and marker.height() == 28 and not marker.is_shrunk
}

test "a large marker goes farther than a plain one, to clear a blocked area" {
  layout = place(targets_at([(1_200, -100, Extent.square(64))]), screen, blocked: [minimap])
  expect drawn(layout) == ["64x64 at (760, 186)"]
  expect layout.markers[0].angle.to_degrees().round() == -33.0
}

fn top_but_for(start: Int, end: Int) -> List<Blocked> {
  [
    :stretch(Stretch { side: :top, start: 0, length: start }),
    :stretch(Stretch { side: :top, start: end, length: 800 - end }),
  ]
}

test "a marker shrinks if its opening is too narrow, and doesn't look for another" {
  (end, expected) = each(
    (430, "28x28 at (400, 26), shrunk"),
    (497, "28x28 at (400, 26), shrunk"),
    (498, "120x24 at (434, 26)"),
  )

  layout = place(targets_at([(400, -200, label)]), screen, blocked: top_but_for(370, end))
  expect drawn(layout) == [expected]
}

// A plain marker passes outside this panel, on the right side. A label has to go `way_out` pixels
// up or down from the middle.
fn inner_panel(way_out: Int) -> Blocked {
  :area(Rect { x: 600, y: 322 - way_out, width: 100, height: 2 * way_out - 44 })
}

test "a marker goes up to half its longer side to clear a blocked area" {
  targets = targets_at([(1_200, 300, label)])
  expect drawn(place(targets, screen, blocked: [inner_panel(60)])) == ["120x24 at (732, 360)"]
  expect drawn(place(targets, screen, blocked: [inner_panel(61)]))
    == ["28x28 at (774, 300), shrunk"]
}

test "a marker takes the longer way out, if the shorter leaves its opening" {
  post = Blocked.stretch(Stretch { side: :right, start: 322, length: 1 })
  panel = Blocked.area(Rect { x: 600, y: 270, width: 100, height: 20 })
  layout = place(targets_at([(1_200, 300, label)]), screen, blocked: [post, panel])
  expect drawn(layout) == ["120x24 at (732, 248)"]
}

// A plain marker passes outside this panel, on the left side.
const left_panel = Blocked.area(Rect { x: 60, y: 220, width: 100, height: 140 })

test "a label goes around a panel and past another marker, and each stands where it would alone" {
  var targets = targets_at([(-348, 286, wide_label), (-348, 370, none)])
  targets[1].priority = each(-1, 1)
  layout = place(targets, screen, each(Style {}, rigid), [left_panel])
  expect drawn(layout) == ["200x24 at (108, 382)", "28x28 at (26, 335)"]
  expect layout.markers.map(marker => marker.leader().id) == [0, 1]
}

test "two markers that have passed each other give way in that order, if they then collide" {
  frames = [370, 404, 404].map(y => targets_at([(-348, 286, wide_label), (-348, y, none)]))
  expect drawn_last(play(frames, blocked: [left_panel]))
    == ["200x24 at (108, 387)", "28x28 at (26, 347)"]
}

test "a marker has its size in an opening that lies between two steps, if it fits" {
  (size, expected) = each(
    (Extent { width: 30, height: 80 }, "30x80 at (27, 48)"),
    (Extent { width: 30, height: 90 }, "28x28 at (27, 26), shrunk"),
    (label, "28x28 at (27, 26), shrunk"),
  )

  areas = [Rect { ..screen, width: 5 }, Rect { ..screen, x: 49 }, Rect { ..screen, y: 100 }]
  blocked = areas.map(area => Blocked.area(area))
  expect drawn(place(targets_at([(400, -200, size)]), screen, blocked: blocked)) == [expected]
}

test "a marker among exact fits has its size in the nearest, or shrinks there" {
  (size, expected) = each(
    (Extent { width: 36, height: 30 }, "36x30 at (735, 26)"),
    (label, "28x28 at (735, 26), shrunk"),
  )

  targets = targets_at([(1_300, -300, size)])
  expect drawn(place(targets, screen, blocked: two_exact_fits)) == [expected]
}

const narrow = Rect { width: 240, height: 600 }

test "a marker shrinks if one on the opposite side is in its way, and they can't slide" {
  targets = targets_at([(-200, 300, label), (500, 300, label)])
  expect drawn(place(targets, narrow, rigid))
    == ["120x24 at (68, 300)", "28x28 at (214, 300), shrunk"]
  expect drawn(place(targets, Rect { ..narrow, width: 260 }, rigid))
    == ["120x24 at (68, 300)", "120x24 at (192, 300)"]
}

test "markers on opposite sides give way equally" {
  targets = targets_at([(-68, 290, label), (308, 310, label)])
  expect drawn(place(targets, narrow)) == ["120x24 at (68, 280)", "120x24 at (172, 320)"]

  strip = Rect { width: 1_200, height: 120 }
  stacked = targets_at([(610, -8, Extent.square(80)), (590, 128, none)])
  expect drawn(place(stacked, strip)) == ["80x80 at (631, 48)", "28x28 at (569, 94)"]
}

test "a marker that fits nowhere beside the one that faces it merges" {
  targets = targets_at([(-200, 300, wide_label), (500, 300, none)])
  expect drawn(place(targets, narrow, rigid)) == ["200x36 at (108, 300)"]
}

fn two_labels(x: Int) -> List<Target> { targets_at([(400, -248, label), (x, -248, label)]) }

test "a marker that a neighbor made shrink only grows back with room to spare" {
  (first, full) = ("120x24 at (400, 26)", "120x24 at (526, 26)")
  expect drawn(place(two_labels(652), screen, rigid)) == [first, full]

  back_and_forth = play([660, 640, 652, 680].map(two_labels), rigid).map(drawn)
  expect back_and_forth.map(shown => shown[1].ends_with("shrunk")) == [false, true, true, false]

  leaving = play([640, 671, 673].map(two_labels), rigid).map(drawn)
  expect leaving[1][1] == "28x28 at (535, 26), shrunk" and leaving[2][1] == "120x24 at (536, 26)"
  expect (back_and_forth + leaving).all(shown => shown[0] == first)
}

test "a marker stays shrunk while the viewport trembles around an exact fit" {
  targets = targets_at([(-200, 300, label), (500, 300, label)])
  var layout = Layout.empty()
  for (width, shrunk) in [(260, 0), (259, 1), (260, 1), (271, 1), (272, 0), (260, 0)] {
    layout = place(targets, Rect { ..narrow, width }, rigid, previous: layout)
    expect layout.markers.count(marker => marker.is_shrunk) == shrunk
  }
}

test "a marker grows as soon as its opening is wide enough" {
  post = Blocked.stretch(Stretch { side: :top, start: 464, length: 1 })
  tight = place(two_labels(652), screen, rigid, top_but_for(0, 592) + [post])
  expect drawn(tight)[1] == "28x28 at (526, 26), shrunk"

  wider = place(two_labels(652), screen, rigid, top_but_for(0, 593) + [post], tight)
  expect drawn(wider)[1] == "120x24 at (529, 26)"
}

// Returns how a label is drawn beside a panel, as it's projected onto the right side at each y in
// turn, from too far out for it to trail.
fn label_beside(panel: Blocked, ys: [Int]) -> List<Text> {
  frames = ys.map(y => targets_at([(7_880, 300 + 20 * (y - 300), label)]))
  play(frames, rigid, [panel]).flat_map(drawn)
}

test "a marker doesn't flicker at the end of its reach" {
  expect label_beside(inner_panel(80), [280, 281, 280, 269, 268]) == [
    "120x24 at (732, 220)",
    "28x28 at (774, 281), shrunk",
    "28x28 at (774, 280), shrunk",
    "28x28 at (774, 269), shrunk",
    "120x24 at (732, 220)",
  ]
}

test "a marker doesn't jump between two ends that are both only just in reach" {
  expect label_beside(inner_panel(61), [299, 301, 299])
    == ["120x24 at (732, 239)", "28x28 at (774, 301), shrunk", "28x28 at (774, 299), shrunk"]
}

test "a large marker doesn't jump back and forth across an area that only blocks it" {
  (above, below) = ("120x24 at (732, 260)", "120x24 at (732, 340)")
  expect label_beside(inner_panel(40), [299, 311, 312, 288, 287])
    == [above, above, below, below, above]
}

test "a marker doesn't flicker as it changes places with a neighbor" {
  // Beside the stretch, the label only fits if it's on the far side of the plain marker.
  stretch = Blocked.stretch(Stretch { side: :top, start: 470, length: 100 })
  frames = [398, 402, 398, 402, 394, 398].map(x => {
    targets_at([(400, -5_180, none), (400 + 20 * (x - 400), -5_180, label)])
  })

  layouts = play(frames, Style { merge_distance: 0 }, [stretch])
  expect layouts.all(layout => layout.markers.size == 2)
  expect layouts.map(layout => layout.markers.count(each => each.is_shrunk)) == [0, 1, 1, 1, 0, 0]
}

test "a lone marker goes around the corners without leaping" {
  size = each(label, Extent.square(64), Extent { width: 401, height: 333 })
  centers = List.filled_by(4_001, i => {
    turn = tau * F64(i) / 4_000.0
    target = Target { id: 0, x: 400.0 + 900.0 * turn.cos(), y: 300.0 + 900.0 * turn.sin(), size }
    marker = place([target], screen).markers[0]
    expect not marker.is_shrunk
    marker.center
  })

  for i in 1..centers.size {
    expect (centers[i].x - centers[i - 1].x).abs() + (centers[i].y - centers[i - 1].y).abs() <= 4
  }
}
