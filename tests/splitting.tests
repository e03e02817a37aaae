// A member that has gone far enough from its group, and has room, gets its own marker.

import offscreen { Blocked, Extent, Layout, Marker, Rect, Side, Stretch, Style, Target, place }
import random
import ./examples { bottom_toolbar, drawn, drawn_last, label, play, screen, targets_at, wide_label }
import ./helpers { Box, Scene, any_scene, box_around, leaders_of, marker_led_by }

// Returns a target below the screen at each x.
fn below(xs: List<Int>) -> List<Target> {
  places: List<(Int, Int, Extent?)> = xs.map(x => (x, 848, none))
  targets_at(places)
}

test "a group behind a toolbar splits as far apart as it would elsewhere" {
  layouts = play([760, 700, 460].map(x => below([760, x])), blocked: [bottom_toolbar])
  expect drawn(layouts[each(0, 1)]) == ["36x36 at (622, 574)"]
  expect drawn(layouts[2]) == ["28x28 at (654, 574)", "28x28 at (622, 574)"]
}

test "a group behind a toolbar only splits if its markers can slide far enough to queue" {
  frames = [below([760, 760]), below([760, 460])]
  expect drawn_last(play(frames, Style { max_slide: 40 }, [bottom_toolbar]))
    == ["28x28 at (654, 574)", "28x28 at (622, 574)"]
  expect drawn_last(play(frames, Style { max_slide: 39 }, [bottom_toolbar]))
    == ["36x36 at (622, 574)"]
}

test "a group behind a whole side splits, and queues on the next" {
  bottom = Blocked.area(Rect { x: 0, y: 550, width: 800, height: 50 })
  expect drawn_last(play([1_100, 460].map(x => below([1_100, x])), blocked: [bottom]))
    == ["28x28 at (774, 496)", "28x28 at (774, 528)"]
}

test "members that spread out behind one end of a stretch get the markers that new targets would" (
  seed: u32,
) {
  var rng = random.new(seed)
  var scene = any_scene(edit rng)
  scene.viewport = Rect { width: 2_000, height: 2_000 }
  scene.targets = List.filled_by(2 + rng.below(4), id => Target { id, x: 0.0, y: 0.0 })
  if each(false, true) { scene = scene.with_sizes(edit rng) }

  side = rng.below(4)
  scene.blocked = [:stretch(Stretch { side: Side.all[side], start: 400, length: 1_200 })]
  middle = (F64(side) + 0.5) * (scene.track().right - scene.track().left)
  split = F64(scene.style.merge_distance + scene.style.stickiness + 2 + rng.below(30))
  apart = each(split, -split)
  var ways = scene.targets.map(target => middle + F64(target.id + 1) * apart)
  rng.shuffle(edit ways)

  together = scene.aimed_at(ways.map(_ => ways[0])).place()
  spread = scene.aimed_at(ways)
  expect leaders_of(spread.place(together)) == leaders_of(spread.place())
}

test "a member in a queue still needs room to spare from a marker that's beyond it" {
  // From x = 908, the second target's marker can slide just far enough for a queue of two.
  (x, count) = each((908, 2), (930, 2), (932, 3))
  (together, apart) = (below([760, x, 760]), below([760, x, 460]))
  expect place(apart, screen, blocked: [bottom_toolbar]).markers.size == 3
  expect play([together, apart], blocked: [bottom_toolbar])[1].markers.size == count
}

test "a queue doesn't flicker while a label that faces it trembles" {
  phone = Rect { width: 390, height: 844 }
  bottom = Blocked.area(Rect { y: 700, width: 390, height: 144 })

  // The second label is projected onto the left side at y, and the others queue on the right.
  start = each(540..580)
  frames = [start, start + 2, start, start + 2].map(y => {
    far_y = 422 + 20 * (y - 422)
    targets_at([(500, 1_214, wide_label), (-3_185, far_y, wide_label), (300, 1_214, none)])
  })

  counts = play(frames, blocked: [bottom], viewport: phone).map(layout => layout.markers.size)
  expect counts[1] == counts[2] == counts[3]
}

// Two labels are at the top right corner. A third target starts with the second, and goes to `x`.
fn leaving(
  labels: [Int; 2],
  size: Extent,
  own_size: Extent?,
  x: Int,
  stride: Int,
) -> List<List<Target>> {
  List.filled_by((labels[1] - x).ceil_div(stride) + 1, frame => {
    own_x = max(labels[1] - frame * stride, x)
    targets_at([(labels[0], -248, size), (labels[1], -248, size), (own_x, -248, own_size)])
  })
}

test "beside two labels in a corner, a target splits off and has its size" {
  stride = each(1_000, 4)
  expect drawn_last(play(leaving([1_058, 1_016], wide_label, none, 420, stride)))
    == ["200x24 at (692, 66)", "200x24 at (692, 26)", "28x28 at (411, 26)"]
  expect drawn_last(play(leaving([1_058, 1_016], wide_label, wide_label, 260, stride)))[2]
    == "200x24 at (331, 26)"
  expect drawn_last(play(leaving([1_062, 1_012], label, label, 654, stride)))[2]
    == "120x24 at (527, 26)"
}

fn Scene.room_of(self, marker: Marker) -> Box {
  room = @room_for(marker.own_size)
  box_around(marker.center, room.width, room.height)
}

test "a target that leaves two labels near a corner has its size once it has room to spare" (
  seed: u32,
) {
  var rng = random.new(seed)
  for _ in 0..20 {
    targets = List.filled_by(3, id => {
      Target { id, x: 0.0, y: 0.0, size: Extent { width: 20 + rng.below(200), height: 24 } }
    })

    // The top of the rim is 1,548 pixels long, and the third target goes along it from either end.
    scene = Scene {
      targets,
      viewport: Rect { ..screen, width: 1_600 },
      style: Style {},
      blocked: [],
    }

    (corner, way) = [(0.0, 1.0), (1_548.0, -1.0)][rng.below(2)]
    ways = List.filled_by(2, _ => corner + way * F64(rng.below(160) - 60))
    var layout = scene.aimed_at(ways + [ways[1]]).place()
    rooms = layout.markers.map(marker => scene.room_of(marker))
    if marker_led_by(layout, 2) is not none { continue }

    for along in 200..600 by 10 {
      next = scene.aimed_at(ways + [corner + way * F64(along)])
      layout = next.place(layout)
      alone = Scene { ..next, targets: [next.targets[2]] }.place().markers[0]
      needed = scene.room_of(alone).grown(F64(scene.style.gap + scene.style.stickiness))
      if rooms.any(room => room.overlaps(needed)) { continue }
      expect marker_led_by(layout, 2)?.is_shrunk == false
    }
  }
}
