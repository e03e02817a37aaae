// Examples of a marker that's held still.

import offscreen { Blocked, Extent, Layout, Rect, Style, Target, place }
import ./examples { at, drawn, label, rigid, screen, top_toolbar }

// A lower id is more important.
const a = 1
const b = 2
const c = 3

fn Layout.then(
  self,
  targets: [Target],
  held: Int?,
  style: Style = Style {},
  blocked: [Blocked] = [],
) -> Layout {
  place(targets, screen, style, blocked, self, held)
}

fn Layout.arrow(self) -> F64 { @markers[0].angle.to_degrees().round() }

test "a held marker keeps its center, while its arrow and distance follow its target" {
  first = place([at(a, 1_148, 300)], screen)
  expect drawn(first) == ["28x28 at (774, 300)"]

  second = first.then([at(a, 1_148, 501)], a)
  expect drawn(second) == ["28x28 at (774, 300)"]
  expect second.arrow() == 28.0 and second.markers[0].distance == 348.0

  third = second.then([at(a, -200, 300)], a)
  expect drawn(third) == ["28x28 at (774, 300)"]
  expect third.arrow() == 180.0 and third.markers[0].distance == 200.0
}

test "a marker that's let go goes straight to where it belongs" {
  held = place([at(a, 1_148, 300)], screen).then([at(a, 1_148, 501)], a)
  expect drawn(held.then([at(a, 1_148, 501)], none)) == ["28x28 at (774, 400)"]
}

test "a held label keeps its center when its target goes to another side" {
  first = place([at(a, 1_148, 300, label)], screen)
  second = first.then([at(a, 400, -248, label)], a)
  expect drawn(first) == ["120x24 at (732, 300)"] and drawn(second) == drawn(first)
  expect second.arrow() == -121.0
}

test "a neighbor does all of the giving way, whatever its priority" {
  priority = each(-1, 1)
  first = place([Target { ..at(a, 1_148, 300), priority }, at(b, 1_148, 500)], screen)
  targets = [Target { ..at(a, 1_148, 300), priority }, at(b, 1_148, 347)]
  expect drawn(first.then(targets, a)) == ["28x28 at (774, 300)", "28x28 at (774, 332)"]
  expect drawn(first.then(targets, none)) == ["28x28 at (774, 296)", "28x28 at (774, 328)"]
}

test "a marker that was pushed aside is held there, even once its neighbor has gone" {
  targets = [at(a, 1_148, 300), at(b, 1_148, 348)]
  first = place(targets, screen)
  expect drawn(first) == ["28x28 at (774, 296)", "28x28 at (774, 328)"]

  second = first.then(targets, a)
  expect drawn(second) == drawn(first)
  expect drawn(second.then(targets[..1], a)) == ["28x28 at (774, 296)"]
}

test "a held target keeps its group, and naming a member or an unknown id holds nothing" {
  first = place([at(a, 1_148, 300), at(b, 1_300, 300)], screen)
  expect drawn(first) == ["36x36 at (774, 300)"]

  moved = [at(a, 1_148, 501), at(b, 1_300, 501)]
  expect drawn(first.then(moved, a)) == ["36x36 at (774, 300)"]
  expect drawn(first.then(moved, each(b, 99))) == ["36x36 at (774, 400)"]
}

test "a marker is let go if a more important one can't give way" {
  first = place([at(a, 1_148, 100), at(b, 1_148, 300)], screen, rigid)
  second = first.then([at(a, 1_148, 301), at(b, 1_148, 501)], b, rigid)
  expect drawn(second) == ["28x28 at (774, 300)", "28x28 at (774, 400)"]

  // From then on, it's held at its new center.
  expect drawn(second.then([at(b, 1_148, 100)], b, rigid)) == ["28x28 at (774, 400)"]
}

test "a held target can still join a more important one" {
  first = place([at(a, 1_148, 100), at(b, 1_148, 300)], screen)
  second = first.then([at(a, 1_148, 281), at(b, 1_148, 300)], b)
  expect drawn(second) == ["36x36 at (774, 290)"] and second.markers[0].leader().id == a
}

test "naming a target that has come into view, or has just left it, holds nothing" {
  first = place([at(a, 1_148, 300), at(b, 1_300, 300)], screen)
  second = first.then([at(a, 700, 300), at(b, 1_148, 501)], a)
  expect drawn(second) == ["28x28 at (774, 400)"]
  expect drawn(second.then([at(a, -200, 300)], a)) == ["28x28 at (26, 300)"]
}

test "a less important neighbor that doesn't fit shrinks, and then merges" {
  first = place([at(a, 400, -248, label)], screen, rigid)
  expect drawn(first.then([at(a, 1_148, 300, label), at(b, 580, -248, label)], a, rigid))
    == ["120x24 at (400, 26)", "28x28 at (490, 26), shrunk"]
  expect drawn(first.then([at(a, 1_148, 300, label), at(b, 520, -248, label)], a, rigid))
    == ["120x36 at (400, 26)"]
}

test "a held label is let go, and isn't shrunk, to make way for a more important marker" {
  first = place([at(b, 400, -248, label)], screen, rigid)
  expect drawn(first.then([at(a, 520, -248), at(b, 1_148, 301, label)], b, rigid))
    == ["28x28 at (460, 26)", "120x24 at (732, 300)"]
}

test "a held marker that was shrunk only grows if its center can stay" {
  on_top = place([at(a, 400, -248, label), at(b, 580, -248, label)], screen, rigid)
  expect drawn(on_top.then([at(b, 1_148, 300, label)], b, rigid)) == ["120x24 at (490, 26)"]

  square = Extent.square(100)
  on_right = place([at(a, 1_148, 300, square), at(b, 1_148, 460, square)], screen, rigid)
  alone = on_right.then([at(b, 1_148, 460, square)], b, rigid)
  expect drawn(alone) == ["28x28 at (774, 380), shrunk"]
  expect drawn(alone.then([at(b, 1_148, 460, square)], none, rigid)) == ["100x100 at (742, 380)"]
}

test "a held marker leaves an area that's blocked" {
  panel = Blocked.area(Rect { x: 700, y: 250, width: 100, height: 100 })
  first = place([at(a, 1_148, 300)], screen)
  expect drawn(first.then([at(a, 1_148, 501)], a, blocked: [panel])) == ["28x28 at (774, 400)"]
}

test "taking hold of a marker changes nothing, even if its neighbors are at their limits" {
  style = Style { max_slide: each(8, 48) }
  targets = [at(a, 1_148, 300), at(b, 1_148, 348), at(c, 1_148, 428)]
  first = place(targets, screen, style)
  expect first.markers.size == 3
  expect first.then(targets, each(a, b, c), style).markers == first.markers
}

// With a `max_slide` of 8, these only just have room, and then close up to 296 and 328.
const tight = Style { max_slide: 8 }

test "neighbors that were close enough before don't have to give way any more" {
  first = place([at(a, 1_148, 300), at(b, 1_148, 348)], screen, tight)
  expect drawn(first.then([at(a, -200, 300), at(b, 1_148, 348)], a, tight)) == drawn(first)
  expect drawn(first.then([at(a, 1_148, 300), at(b, -200, 300)], b, tight)) == drawn(first)
}

test "a neighbor merges if it was only close enough as a single marker" {
  first = place([at(a, 1_148, 300), at(b, 1_148, 348)], screen, tight)
  targets = [at(a, 1_148, 200), at(b, 1_148, 348), at(c, 1_148, 200), at(4, 1_148, 348)]
  expect drawn(first.then(targets[..3], a, tight)) == ["36x36 at (774, 296)", "28x28 at (774, 332)"]
  expect drawn(first.then(targets, a, tight)) == ["36x36 at (774, 296)"]
}

test "a held marker is let go if it becomes a group that a more important one has no room for" {
  first = place([at(a, 1_148, 300), at(b, 1_148, 348)], screen, tight)
  targets = [at(a, 1_148, 300), at(b, -200, 300), at(c, -200, 300), at(4, 1_148, 300)]
  expect drawn(first.then(targets[..3], b, tight)) == ["28x28 at (774, 292)", "36x36 at (774, 328)"]
  expect drawn(first.then(targets, b, tight)) == ["36x36 at (774, 300)", "36x36 at (26, 301)"]
}

test "targets behind a blocked area queue on the open side of a marker that's held at its end" {
  (x, behind, end, next) = each((300, 220, 278, 246), (500, 580, 522, 554))
  (held, other) = each((a, b), (b, a))
  first = place([at(held, x, -248)], screen, blocked: [top_toolbar])
  second = first.then([at(held, 1_148, 300), at(other, behind, -248)], held, blocked: [top_toolbar])
  expect drawn(second)[held - 1] == "28x28 at ({end}, 26)"
  expect drawn(second)[other - 1] == "28x28 at ({next}, 26)"
}

test "a held group behind a blocked area splits, from either place in the queue" {
  (together, apart) = ([at(a, 600, -248), at(b, 600, -248)], [at(a, 600, -248), at(b, 460, -248)])
  expect drawn(place(together, screen, blocked: [top_toolbar])
      .then(apart, a, blocked: [top_toolbar]))
    == ["28x28 at (522, 26)", "28x28 at (554, 26)"]

  merged = place(apart, screen, blocked: [top_toolbar]).then(together, a, blocked: [top_toolbar])
  expect drawn(merged) == ["36x36 at (554, 26)"]
  expect drawn(merged.then(apart, a, blocked: [top_toolbar]))
    == ["28x28 at (554, 26)", "28x28 at (522, 26)"]
}

test "the markers in a queue keep their order when one is held" {
  loose = Style { max_slide: 100 }
  targets = [at(a, 180, -248), at(b, 260, -248), at(c, 340, -248)]
  first = place(targets, screen, loose, [top_toolbar])
  expect drawn(first) == ["28x28 at (214, 26)", "28x28 at (246, 26)", "28x28 at (278, 26)"]

  held = each(a, b, c)
  moved = targets.map(target => if target.id == held { at(held, 1_148, 300) } else { target })
  expect drawn(first.then(moved, held, loose, [top_toolbar])) == drawn(first)
}

test "a target joins the right marker, when one has taken a held marker's place in a queue" {
  loose = Style { max_slide: 150 }
  first =
    place([at(a, 180, -248), at(b, 260, -248), at(c, 340, -248)], screen, loose, [top_toolbar])
  x = each(258..=264)
  targets = [at(b, 1_148, 300), at(c, x, -248), at(4, 1_148, 300), at(5, x, -248)]
  second = first.then(targets, b, loose, [top_toolbar])
  expect second.markers.map(marker => marker.members.map(member => member.id)).sorted()
    == [[b, 4], [c, 5]]
}

test "a more important marker gives way to the other side, if there's no room on the nearer" {
  first = place([at(c, 1_148, 300)], screen)

  // B is projected just below the held marker, and A can't leave it room there.
  panel = Blocked.area(Rect { x: 700, y: 372, width: 100, height: 100 })
  second = first.then([at(a, 1_148, 400), at(b, 1_148, 308), at(c, -200, 300)], c, blocked: [panel])
  expect drawn(second) == ["28x28 at (774, 350)", "28x28 at (774, 268)", "28x28 at (774, 300)"]
}

test "a neighbor that trembles across a held marker keeps its side, and nothing flickers" {
  others: List<Target> = each([at(c, 468, -248), at(4, 538, -248)], [at(c, 520, -248, label)])
  var layout = place([at(a, 400, -248)], screen), shown = Set<List<Text>>()
  for x in [400, 397, 400, 397, 400] {
    layout = layout.then([at(a, 300, -248), at(b, x, -248)] + others, a)
    shown.add(drawn(layout))
  }

  expect shown.size == 1 and drawn(layout)[..2] == ["28x28 at (400, 26)", "28x28 at (432, 26)"]

  // It changes sides once it's 4 pixels past along the rim.
  expect drawn(layout.then([at(a, 300, -248), at(b, 391, -248)] + others, a))[1]
    == "28x28 at (368, 26)"
}

test "a label that has gone around a panel stays past its neighbors, whichever is held" {
  panel = Blocked.area(Rect { x: 60, y: 140, width: 100, height: 220 })
  targets = [at(a, -348, 210, Extent { ..label, width: 300 }), at(b, -348, 370), at(c, -348, 270)]
  first = place(targets[..2], screen, blocked: [panel])

  held = each(a, b)
  moved =
    targets.map(target => if target.id == held { Target { ..target, x: 2e3 } } else { target })
  expect drawn(first.then(moved, held, blocked: [panel]))
    == ["300x24 at (158, 382)", "28x28 at (26, 335)", "28x28 at (26, 285)"]
}

test "a held marker that gets smaller keeps its center, and its neighbors stay clear of it" {
  first = place([at(a, 1_148, 300, label)], screen)
  second = first.then([at(a, 1_148, 300), at(b, 1_148, 347, label)], a)
  expect drawn(second) == ["28x28 at (732, 300)", "120x24 at (732, 340)"]
  expect drawn(second.then([at(a, 1_148, 300, label)], a)) == ["120x24 at (732, 300)"]
  expect drawn(second.then([at(a, 1_148, 300)], none)) == ["28x28 at (774, 300)"]
}

test "a held marker gets larger around its center, or moves if that would cross the margin" {
  first = place([at(a, 400, -248), at(b, 1_148, 300)], screen)
  targets = [at(a, 400, -248, label), at(b, 1_148, 300, label)]
  expect drawn(first.then(targets, a)) == ["120x24 at (400, 26)", "120x24 at (732, 300)"]
  expect drawn(first.then(targets, b)) == ["120x24 at (400, 26)", "120x24 at (732, 300)"]
}

test "a held marker that grows moves in from the margin, and is then held there" {
  larger = Extent { width: 132, height: 28 }
  grown = place([at(a, 1_148, 300, label)], screen).then([at(a, 1_148, 300, larger)], a)
  expect drawn(grown) == ["132x28 at (726, 300)"]

  moved = grown.then([at(a, 1_148, 501, larger)], a)
  expect drawn(moved) == ["132x28 at (726, 300)"]
  expect drawn(moved.then([at(a, 1_148, 501, label)], a)) == ["120x24 at (726, 300)"]
}

test "a held marker moves in from the margin if it gets a pixel wider, or wider but less high" {
  (y, before, after, was, now) = each(
    (300, label, Extent { ..label, width: 121 }, "120x24 at (732, 300)", "121x24 at (731, 300)"),
    (-248, Extent.square(64), label, "64x64 at (760, 40)", "120x24 at (732, 40)"),
  )

  first = place([at(a, 1_148, y, before)], screen)
  expect drawn(first) == [was] and drawn(first.then([at(a, 1_148, y, after)], a)) == [now]
}

test "a held marker grows out of a corner, or down from the top" {
  in_corner = place([at(a, 1_148, -248)], screen)
  expect drawn(in_corner) == ["28x28 at (774, 26)"]
  expect drawn(in_corner.then([at(a, 1_148, -248, label)], a)) == ["120x24 at (732, 26)"]

  on_top = place([at(a, 400, -248, Extent.square(48))], screen)
  expect drawn(on_top) == ["48x48 at (400, 32)"]
  expect drawn(on_top.then([at(a, 400, -248, Extent.square(56))], a)) == ["56x56 at (400, 36)"]
}

test "a held marker grows away from a blocked area, or shrinks in place between two" {
  (narrow, wide) = ([at(a, 580, -248, label)], [at(a, 580, -248, Extent { ..label, width: 132 })])
  first = place(narrow, screen, blocked: [top_toolbar])
  expect drawn(first) == ["120x24 at (564, 26)"]
  expect drawn(first.then(wide, a, blocked: [top_toolbar])) == ["132x24 at (570, 26)"]

  both = [top_toolbar, Blocked.area(Rect { x: 630, y: 0, width: 170, height: 40 })]
  expect drawn(place(narrow, screen, blocked: both).then(wide, a, blocked: both))
    == ["28x28 at (564, 26), shrunk"]
}

test "a held marker only moves to grow if more important ones can give way" {
  before = [at(a, 976, -248, label), at(b, 580, -248, label)]
  after = [before[0], at(b, 580, -248, Extent { ..label, width: 132 })]
  (max_slide, neighbor, held) = each(
    (12, "120x24 at (700, 26)", "132x24 at (570, 26)"),
    (11, "120x24 at (688, 26)", "28x28 at (564, 26), shrunk"),
  )

  style = Style { max_slide }
  first = place(before, screen, style, [top_toolbar])
  expect drawn(first.then(after, b, style, [top_toolbar])) == [neighbor, held]
}

test "a held label shrinks in place while an area blocks just its end" {
  panel = Blocked.area(Rect { x: 600, y: 0, width: 90, height: 600 })
  targets = [at(a, 1_148, 300, label)]
  second = place(targets, screen).then(targets, a, blocked: [panel])
  expect drawn(second) == ["28x28 at (732, 300), shrunk"]
  expect drawn(second.then(targets, a)) == ["120x24 at (732, 300)"]
}

test "a held marker stays on the same part of the screen, if the camera moves the viewport" {
  targets = [at(a, 1_148, 300, each(none, label))]
  first = place(targets, screen)
  (x, y) = each((0, 90), (25, 0), (-3_000, -40))
  second = place(targets, Rect { ..screen, x, y }, previous: first, held: a)
  expect second.markers[0].center.x - x == first.markers[0].center.x
  expect second.markers[0].center.y - y == first.markers[0].center.y
}

test "a held marker keeps its center when the viewport changes size, unless it's left no margin" {
  targets = [at(a, 2_000, 300)]
  first = place(targets, screen)
  (viewport, expected) = each(
    (Rect { ..screen, height: 500 }, "28x28 at (774, 300)"),
    (Rect { ..screen, x: 200, width: 600 }, "28x28 at (774, 300)"),
    (Rect { ..screen, width: 1_000 }, "28x28 at (774, 300)"),
    (Rect { ..screen, width: 700 }, "28x28 at (674, 300)"),
  )

  expect drawn(place(targets, viewport, previous: first, held: a)) == [expected]
}

test "a marker is held in an opening that lies between two steps, when a second one opens" {
  // Each notch in the top is just wide enough for a marker, at x = 31 and at x = 769.
  rest = Blocked.area(Rect { ..screen, y: 48 })
  middle = Blocked.area(Rect { ..screen, x: 53, width: 694 })
  right = Blocked.area(Rect { ..screen, x: 791 })
  targets = [at(a, -348, -200)]
  first =
    place(targets, screen, blocked: [rest, middle, right, :area(Rect { ..screen, width: 53 })])
  expect drawn(first) == ["28x28 at (769, 26)"]

  left = Blocked.area(Rect { ..screen, width: 9 })
  expect drawn(first.then(targets, none, blocked: [rest, middle, right, left]))
    == ["28x28 at (31, 26)"]
  expect drawn(first.then(targets, a, blocked: [rest, middle, right, left])) == drawn(first)
  expect drawn(first.then(targets, a)) == drawn(first)
}
