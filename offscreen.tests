import math { pi }
import ./tests/examples { at, drawn, minimap, play, rigid, screen, top_toolbar, two_exact_fits }

fn Layout.centers(self) -> List<(Int, Int)> { @markers.map(m => (m.center.x, m.center.y)) }

fn Layout.ids(self) -> List<List<Int>> { @markers.map(m => m.members.map(member => member.id)) }

// Returns a target above the screen that's projected onto the top of the rim at x.
fn above(id: Int, x: Int, priority: Int = 0) -> Target {
  Target { id, x: F64(2 * x - 400), y: -248.0, priority }
}

// Returns targets that are projected onto the top of the rim at each x, with ids from 1 up. They're
// so far out that a pixel of their own movement doesn't show on the rim.
fn far_above(xs: List<Int>) -> List<Target> {
  List.filled_by(xs.size, i => Target { id: i + 1, x: F64(400 + 20 * (xs[i] - 400)), y: -5_180.0 })
}

test "a target gets a marker on its side, with an arrow and a distance" {
  (x, y, center, angle) = each(
    (400.0, -100.0, (400, 26), -pi / 2.0),
    (900.0, 300.0, (774, 300), 0.0),
    (400.0, 700.0, (400, 574), pi / 2.0),
    (-100.0, 300.0, (26, 300), pi),
  )

  layout = place([Target { id: 7, x, y }], screen)
  expect layout.centers() == [center] and layout.ids() == [[7]]
  expect layout.markers[0].angle.is_near(angle, 1e-12)
  expect layout.markers[0].distance == 100.0 and layout.markers[0].size == 28
}

test "a viewport needn't start at the origin" {
  viewport = Rect { ..screen, x: -1000, y: 50 }
  layout = place([Target { id: 1, x: -170.0, y: 690.0 }], viewport)
  expect layout.centers() == [(-254, 624)] and layout.markers[0].distance == 50.0
}

test "a target on the edge is visible, and one just past it isn't" {
  expect place([Target { id: 1, x: 800.0, y: 0.0 }], screen).ids() == []
  expect place([Target { id: 1, x: 800.001, y: 0.0 }], screen).ids() == [[1]]
}

test "a group is placed and aimed by its most important member" {
  layout = place([above(1, 390), above(2, 400, priority: 5), above(3, 410, priority: 2)], screen)
  expect layout.ids() == [[2, 3, 1]] and layout.centers() == [(400, 26)]
  expect layout.markers[0].size == 36 and layout.markers[0].leader().id == 2
  expect layout.markers[0].angle.is_near(-pi / 2.0, 1e-12)
}

test "a tie goes to the lower id, and priorities may be extreme" {
  targets = [
    above(9, 400),
    above(4, 400),
    above(1, 400, Int.min_value()),
    above(20, 400, Int.max_value()),
  ]
  expect place(targets, screen).ids() == [[20, 4, 9, 1]]
}

test "a marker that's slid aside still points at its target" {
  layout = place([above(1, 400), above(2, 422)], screen)
  expect layout.centers() == [(395, 26), (427, 26)]

  // Target 1 is straight above where its marker would have been.
  expect layout.markers[0].angle.is_near(-pi / 2.0 + (5.0 / 274.0).atan(), 1e-12)
}

test "markers on either side of a corner don't overlap" {
  // These are projected 22 pixels from the top left corner, one on each side.
  targets = [above(1, 48), Target { id: 2, x: -348.0, y: -204.0 }]
  expect place(targets, screen).centers() == [(58, 26), (26, 58)]
}

test "bad targets are refused, even if they're visible" {
  visible = Target { id: 3, x: 1.0, y: 1.0 }
  expect place([visible, above(3, 400)], screen) fails :duplicate_id(3)

  bad = each(F64.nan(), F64.infinity(), -F64.infinity())
  expect place([Target { ..visible, x: bad }], screen) fails :not_finite(3)
  expect place([Target { ..visible, y: bad }], screen) fails :not_finite(3)
}

test "each failure has a message" {
  expect "{Problem.duplicate_id(3)}" == "more than one target has the id 3"
  expect "{Problem.not_finite(3)}" == "the position of target 3 isn't finite"
  expect "{Problem.no_room}" == "the viewport's rim has no room for a marker"
}

test "a viewport that's too small is only a problem if a marker is needed" {
  expect place([above(1, 400)], Rect { width: 92, height: 92 }).ids() == [[1]]
  expect place([above(1, 400)], Rect { width: 92, height: 91 }) fails :no_room
  expect place([], Rect { width: 0, height: 0 }).ids() == []
}

test "a marker slides to the nearer end of a blocked area, and points back at its target" {
  blocked = each(top_toolbar, Blocked.stretch(Stretch { side: :top, start: 300, length: 200 }))
  expect place([above(1, 390)], screen, blocked: [blocked]).centers() == [(278, 26)]

  layout = place([above(1, 461)], screen, blocked: [blocked])
  expect layout.centers() == [(522, 26)]
  expect layout.markers[0].angle.is_near(-pi / 2.0, 1e-12)
}

test "a stretch can be on any side" {
  (side, x, y, center) = each(
    (Side.right, 900.0, 300.0, (774, 258)),
    (Side.bottom, 400.0, 700.0, (502, 574)),
    (Side.left, -100.0, 300.0, (26, 258)),
  )

  stretch = Stretch { side, start: 280, length: 200 }
  layout = place([Target { id: 1, x, y }], screen, blocked: [:stretch(stretch)])
  expect layout.centers() == [center]
}

test "markers go around the corner when a whole side is blocked" {
  top = Blocked.stretch(Stretch { side: :top, start: 0, length: 800 })
  layout = place([above(1, 100), above(2, 300), above(3, 700)], screen, blocked: [top])
  expect layout.ids() == [[3], [1], [2]]
  expect layout.centers() == [(774, 66), (26, 98), (26, 66)]
}

test "an area that's empty or away from the rim blocks nothing" {
  area = each(
    Rect { x: 400, y: 0, width: 0, height: 50 },
    Rect { x: 48, y: 48, width: 704, height: 504 },
    Rect { x: 0, y: -500, width: 800, height: 500 },
  )

  expect place([above(1, 400)], screen, blocked: [:area(area)]).centers() == [(400, 26)]
}

test "a stretch with no length blocks nothing" {
  stretch = Stretch { side: :top, start: 400, length: 0 }
  expect place([above(1, 400)], screen, blocked: [:stretch(stretch)]).centers() == [(400, 26)]
}

test "a target behind a blocked area is visible" {
  expect place([at(1, 700, 100)], screen, blocked: [minimap]).ids() == []
}

test "if only one marker fits, it holds every target" {
  blocked: List<Blocked> = [:area(Rect { ..screen, x: 48 }), :area(Rect { ..screen, y: 48 })]

  targets = [above(1, 400), Target { id: 2, x: 900.0, y: 900.0, priority: 1 }]
  layout = place(targets, screen, blocked: blocked)
  expect layout.centers() == [(26, 26)] and layout.ids() == [[2, 1]]
}

test "of two exact fits near corners, the one marker takes the nearer" {
  blocked = two_exact_fits
  (right, left) = (Target { id: 1, x: 1_300.0, y: -300.0 }, Target { id: 1, x: -500.0, y: -300.0 })
  first = place([right], screen, blocked: blocked)
  expect first.centers() == [(735, 26)]
  expect place([left], screen, blocked: blocked).centers() == [(26, 26)]
  expect place([left], screen, Style {}, blocked, first, 1).centers() == [(735, 26)]

  // It sticks to its opening, as it does to either end of any blocked stretch.
  layouts = play([390, 392, 402, 403, 390, 378].map(x => far_above([x])), blocked: blocked)
  expect layouts.map(layout => layout.markers[0].center.x) == [26, 26, 26, 735, 735, 26]
}

test "a group among exact fits takes the one that's nearest to its leader" {
  layout = place([at(1, 1_300, -300), at(2, -500, -300)], screen, blocked: two_exact_fits)
  expect layout.ids() == [[1, 2]] and drawn(layout) == ["36x36 at (735, 26)"]
}

test "a rim that's all blocked has no room" {
  expect place([above(1, 400)], screen, blocked: [:area(screen)]) fails :no_room
}

test "a group forms at 20 pixels, and lasts until 32" {
  layouts = play([21, 20, 21, 32, 33, 32, 21, 20].map(apart => far_above([400, 400 + apart])))
  expect layouts.map(layout => layout.markers.size) == [2, 1, 1, 1, 2, 2, 2, 1]
}

test "a group that formed for lack of room lasts until there's room to spare" {
  frames = [40, 39, 40, 51, 52, 40].map(apart => far_above([400, 400 + apart]))
  layouts = play(frames, rigid)
  expect layouts.map(layout => layout.markers.size) == [2, 1, 1, 1, 2, 2]
}

test "a group that formed on a full rim lasts while the viewport trembles in size" {
  targets = List.filled_by(16, id => {
    turn = pi * F64(id) / 8.0
    Target { id, x: 10_000.0 * turn.cos(), y: 10_000.0 * turn.sin() }
  })

  // At a width of 252, the rim is just long enough for 16 markers.
  var layout = Layout.empty()
  for (width, count) in [(252, 16), (251, 15), (252, 15), (251, 15), (300, 16)] {
    layout = place(targets, Rect { width, height: 252 }, previous: layout)
    expect layout.markers.size == count
  }
}

test "a member doesn't flit between two markers" {
  frames = [319, 321, 332, 333, 319].map(x => far_above([300, 340, x]))
  in_first: List<List<Int>> = [[1, 3], [2]]
  in_second: List<List<Int>> = [[1], [2, 3]]
  expect play(frames).map(layout => layout.ids())
    == [in_first, in_first, in_first, in_second, in_second]
}

test "a member that's left over when its leader merges doesn't flicker" {
  // Target 1 comes a pixel nearer, takes in target 2, and goes back. Target 3 was with target 2.
  x = each(421..=440)
  layouts = play([399, 400, 399].map(first => far_above([first, 420, x])))
  expect layouts[0].ids() == [[1], [2, 3]]
  expect layouts[1].ids() == if x <= 426 { [[1, 2, 3]] } else { [[1, 2], [3]] }
  expect layouts[2].ids() == layouts[1].ids()
}

test "a member that's left over between two markers takes the nearer, and keeps to it" {
  // Target 3 loses its marker to target 1, and target 4 was with it.
  frames: List<List<Int>> = [[404, 352, 425, 425], [402, 350, 422, 374], [404, 352, 425, 372]]
  layouts = play(frames.map(far_above))
  expect layouts[0].ids() == [[2], [1], [3, 4]]
  expect layouts[1].ids() == [[2, 4], [1, 3]] and layouts[2].ids() == layouts[1].ids()
}

test "a group in a thin viewport doesn't flicker while the view trembles by a pixel" {
  // Each pixel that target 1 moves down is 21 along the top of the rim.
  strip = Rect { width: 1_920, height: 120 }
  frames: List<List<Target>> =
    [0, 1, 0, 1].map(down => [at(1, 1_930, 20 + down), at(2, 9_060, -280 + down)])
  expect play(frames, viewport: strip).all(layout => layout.ids() == [[1, 2]])
}

test "a marker trails its target by a pixel, but its arrow doesn't" {
  (xs, centers) = ([400, 401, 410, 408, 400], [400, 400, 408, 408, 401])
  for frame, layout in play(xs.map(x => [at(1, x, -1)])) {
    expect layout.centers() == [(centers[frame], 26)]
    expect layout.markers[0].angle == F64(-27.0).atan2(F64(xs[frame] - centers[frame]))
  }
}

test "a group stays together when its leader comes into view, or flies off" {
  before = place([above(1, 400), above(2, 385), above(3, 415)], screen)
  followers = [above(2, 385), above(3, 415)]
  expect place(followers, screen).ids() == [[2], [3]]

  in_view = Target { id: 1, x: 400.0, y: 1.0 }
  expect place([in_view] + followers, screen, previous: before).ids() == [[2, 3]]
  expect place([above(1, 700)] + followers, screen, previous: before).ids() == [[2, 3], [1]]
}

test "a group stays together when another member becomes its leader" {
  before = place([above(1, 400), above(2, 420)], screen)
  layout = place([above(1, 400), above(2, 430, priority: 1)], screen, previous: before)
  expect layout.ids() == [[2, 1]] and layout.centers() == [(430, 26)]
}

test "a marker doesn't jump back and forth across a blocked area" {
  layouts =
    play([399, 401, 411, 413, 399, 388, 387].map(x => far_above([x])), blocked: [top_toolbar])
  expect layouts.map(layout => layout.markers[0].center.x) == [278, 278, 278, 522, 522, 522, 278]
}

test "a marker that moves on to another blocked area takes its nearer end" {
  // Markers' centers have to stay out of 178 < x < 322, and 324 < x < 388.
  buttons = [
    Blocked.area(Rect { x: 200, width: 100, height: 40 }),
    Blocked.area(Rect { x: 346, width: 20, height: 40 }),
  ]

  layouts = play([far_above([315]), far_above([346])], blocked: buttons)
  expect layouts.map(layout => layout.markers[0].center.x) == [322, 324]
}

test "a group crosses a blocked area in one piece" {
  layouts =
    play(List.filled_by(300, i => far_above([250 + i, 265 + i, 235 + i])), blocked: [top_toolbar])
  expect layouts.all(layout => layout.ids() == [[1, 2, 3]])
}

test "close targets merge even if they took opposite ways out of a blocked area" {
  // Targets 3 and 4 pass each other behind the toolbar, and each keeps to the end that it had.
  frames = [far_above([700, 375, 398, 440]), far_above([700, 375, 411, 389])]
  layouts = play(frames, blocked: [top_toolbar])
  expect layouts[0].ids() == [[2], [3], [4], [1]]
  expect layouts[1].ids() == [[2, 4], [3], [1]]
}

test "a target's history ends when it's left out or visible for a frame" {
  (together, apart) = ([above(1, 400), above(2, 400)], [above(1, 400), above(2, 428)])
  expect play([together, apart]).map(layout => layout.markers.size) == [1, 1]

  between: List<Target> = each([above(1, 400)], [above(1, 400), at(2, 456, 10)])
  layout = play([together, between, apart])[2]
  expect layout.ids() == [[1], [2]] and layout.centers() == [(398, 26), (430, 26)]
}
