// Scenes in which long random runs once found a bug. Each is cut down to what it takes to show it.

import offscreen { Blocked, Extent, Rect, Stretch, Style, Target, place }
import ./examples { at, play }
import ./helpers { ids, leaders_of, marker_led_by }

fn size(width: Int, height: Int) -> Extent { Extent { width, height } }

test "a step back keeps a member that had to choose between two other groups" {
  first = [at(1, 836, -835), at(2, 937, -835)]
  before = [at(0, 1_159, -835), at(1, 1_049, -835), at(2, 605, -835), at(3, 794, -835)]
  after = [at(0, 1_159, -835), at(1, 1_062, -835), at(2, 584, -835), at(3, 794, -835)]

  style = Style { merge_distance: 8, max_slide: 22 }
  layouts = play([first, before, after, before], style, viewport: Rect { width: 417, height: 203 })
  expect ids(layouts[1]) == [[0], [1, 2, 3]]
  expect ids(layouts[2]) == [[0, 1], [2, 3]] and ids(layouts[3]) == ids(layouts[2])
}

test "a step back behind a stretch doesn't undo a merge" {
  first = [at(1, -36_167, 125_938), at(2, -675, 2_739)]
  before = [at(0, -726, 1_871), at(1, -15_205, 125_938), at(2, -726, 2_314)]
  after = [at(0, -726, 1_863), at(1, -14_639, 125_938), at(2, -726, 2_301)]

  style = Style { group_size: 47, margin: 0, merge_distance: 8, max_slide: 54 }
  corner = Blocked.area(Rect { x: -95, y: 383, width: 174, height: 119 })
  layouts = play([first, before, after, before], style, [corner], Rect { width: 178, height: 449 })
  expect ids(layouts[1]) == [[0], [1, 2]]
  expect ids(layouts[2]) == [[0, 2], [1]] and ids(layouts[3]) == ids(layouts[2])
}

test "a shrunk marker in a queue takes its full size at once, and doesn't merge for a frame" {
  queued: List<Target> = [at(1, -4_391, -36, size(61, 112)), at(2, -4_391, -1_010, size(9, 129))]
  joined = queued + [at(0, -2_624, -2_036)]

  style = Style { gap: 5, margin: 0, max_slide: 5 }
  left = Blocked.stretch(Stretch { side: :left, start: 84, length: 169 })
  layouts = play([queued, joined, joined], style, [left], Rect { width: 577, height: 288 })
  expect leaders_of(layouts[0]) == [(1, false), (2, true)]
  expect leaders_of(layouts[1]) == [(0, false), (1, true), (2, false)]
  expect layouts[2].markers == layouts[1].markers
}

test "a member splits off at its full size, where only its queue lacks room to spare" {
  leader = at(1, -354, 312, size(35, 40))
  together = [leader, at(2, -354, 254, size(67, 58))]
  apart = [at(0, -184, 674), leader, at(2, -354, -63, size(67, 58))]

  style = Style { margin: 6, max_slide: 100 }
  area = Blocked.area(Rect { x: 8, y: -34, width: 100, height: 163 })
  layouts = play([together, apart, apart], style, [area], Rect { width: 165, height: 202 })
  expect ids(layouts[0]) == [[1, 2]]
  expect leaders_of(layouts[1]) == [(0, false), (1, false), (2, false)]
  expect layouts[2].markers == layouts[1].markers
}

test "holding costs no marker when two more important targets change places without merging" {
  viewport = Rect { width: 670, height: 443 }
  style = Style { single_size: 1, group_size: 21, merge_distance: 2, max_slide: 13 }
  first = place([at(0, 1_164, -355), at(1, 982, -203), at(2, -6, -458)], viewport, style)

  moved = [at(0, 1_186, -390), at(1, 977, -236), at(2, 31, -474)]
  expect ids(place(moved, viewport, style, previous: first, held: each(none, 2))) == [[0], [1], [2]]
}

// Holds the marker of one of the targets, as that one moves to a new position.
fn expect_to_stay(
  targets: List<Target>,
  moved: Target,
  viewport: Rect,
  style: Style,
  blocked: [Blocked] = [],
) {
  first = place(targets, viewport, style, blocked)
  was = marker_led_by(first, moved.id) else panic("the target has no marker to hold")
  next = targets.map(target => if target.id == moved.id { moved } else { target })
  second = place(next, viewport, style, blocked, first, moved.id)
  expect marker_led_by(second, moved.id)?.center == was.center and ids(second) == ids(first)
}

test "a held marker stays on a full rim" {
  targets = [
    at(0, 1_191, 3),
    at(1, -22, -534),
    at(2, 1_171, 387, size(60, 19)),
    at(3, -140, 886),
    at(4, 154, 368, size(54, 23)),
    at(5, -220, -42),
    at(6, 817, -431),
    at(7, -520, -545, size(67, 12)),
    at(8, -125, 935),
  ]

  style = Style { single_size: 32, group_size: 5, margin: 3, merge_distance: 15 }
  expect_to_stay(targets, at(7, -539, -516, size(67, 12)), Rect { width: 200, height: 122 }, style)
}

test "a held label stays between two others that are too wide to pass it" {
  held = at(2, -474, -183, size(192, 2))
  expect_to_stay(
    [at(0, 454, -200, size(225, 35)), at(1, -222, -313, size(259, 10)), held],
    Target { ..held, x: -481.0, y: -154.0 },
    Rect { width: 358, height: 225 },
    Style { single_size: 7, group_size: 8 },
    [:stretch(Stretch { side: :top, start: 115, length: 70 })],
  )
}

test "a held label stays above one that faces it" {
  held = at(3, 675, -130, size(297, 5))
  expect_to_stay(
    [at(0, 578, -491), at(1, -573, -378, size(282, 9)), at(2, -213, -409), held],
    Target { ..held, x: 651.0, y: -135.0 },
    Rect { width: 570, height: 398 },
    Style { group_size: 7, max_slide: 54 },
  )
}
