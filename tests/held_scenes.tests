// Tries the rules of holding on random scenes.

import offscreen { Extent, Layout, Marker, Pixel, Rect }
import random
import ./helpers {
  Scene, box_around, box_of, expect_rules, ids, marker_led_by, next_held, random_scene,
}

test "a held marker keeps its center, or else the frame is placed as if it weren't held" (
  seed: u32,
) {
  var rng = random.new(seed)
  var scene = random_scene(edit rng, each(false, true))
  var layout = scene.place(), held: Int? = none
  for _ in 0..6 {
    held = next_held(held, layout, edit rng)
    scene = scene.shaken(edit rng, [3.0, 15.0, 60.0][rng.below(3)])
    next = scene.place(layout, held)
    expect_rules(scene, next)

    center = marker_led_by(layout, held)?.center
    is_still = center is not none and marker_led_by(next, held)?.center == center
    expect is_still or next.markers == scene.place(layout).markers
    expect scene.place(next, held).markers == next.markers
    layout = next
  }
}

test "if nothing moves, taking hold of a marker changes nothing" (seed: u32) {
  var rng = random.new(seed)
  scene = random_scene(edit rng, each(false, true))
  layout = scene.place()
  expect scene.place(layout, next_held(none, layout, edit rng)).markers == layout.markers
}

test "holding costs no more important target its marker or its size" (seed: u32) {
  var rng = random.new(seed)
  before = random_scene(edit rng, each(false, true))
  previous = before.place()
  held = marker_led_by(previous, next_held(none, previous, edit rng))?.leader() else return
  scene = before.shaken(edit rng, 40.0)
  (holding, unheld) = (scene.place(previous, held.id), scene.place(previous))
  for target in scene.targets.filter(each => each.outranks(held)) {
    expect marker_led_by(holding, target.id)?.is_shrunk
      == marker_led_by(unheld, target.id)?.is_shrunk
  }
}

test "a held marker stays while only its own target moves, however far" (seed: u32) {
  var rng = random.new(seed)
  var scene = random_scene(edit rng, each(false, true)), layout = scene.place()
  held = next_held(none, layout, edit rng)
  center = marker_led_by(layout, held)?.center else return
  for _ in 0..4 {
    moved = scene.shaken(edit rng, [3.0, 30.0, 600.0][rng.below(3)])
    scene.targets = List.filled_by(scene.targets.size, id => {
      if id == held { moved.targets[id] } else { scene.targets[id] }
    })

    groups = ids(layout)
    layout = scene.place(layout, held)

    // If the groups change then a marker may grow, and more important ones may not have the room.
    if marker_led_by(layout, held)?.center != center {
      expect ids(layout) != groups
      return
    }
  }
}

// The sizes, what's blocked, the viewport's size or the style may change too.
fn upset(scene: Scene, edit rng: random.Rng) -> Scene {
  var next = scene.shaken(edit rng, 15.0)
  other = random_scene(edit rng)
  match rng.below(5) {
    0 | 1 => next = next.with_sizes(edit rng)
    2 => next.blocked = other.blocked
    3 => {
      next.viewport.width = max(scene.viewport.width + rng.below(81) - 30, 0)
      next.viewport.height = max(scene.viewport.height + rng.below(81) - 30, 0)
    }
    else => next.style = other.style
  }

  if next.has_room() { next } else { scene }
}

// Whether a plain marker's room around a center is inside the margin, and clear of what's blocked.
fn Scene.allows(self, center: Pixel) -> Bool {
  @track().holds(F64(center.x), F64(center.y)) and @is_open_at(F64(center.x), F64(center.y))
}

// Whether a held marker has the same center, or has only moved as far as its growth allows.
fn Scene.is_in_place(self, was: Marker, now: Marker) -> Bool {
  if was.is_shrunk or now.is_shrunk { return now.center == was.center }
  (across, down) = leeway_between(@room_for(was.own_size), @room_for(now.own_size))
  (now.center.x - was.center.x).abs() <= across and (now.center.y - was.center.y).abs() <= down
}

test "whatever changes, the rules hold, and the most important marker stays if its center may" (
  seed: u32,
) {
  var rng = random.new(seed)
  var scene = random_scene(edit rng, each(false, true))
  var layout = scene.place(), held: Int? = none
  for _ in 0..6 {
    held = next_held(held, layout, edit rng)
    if held is some(id) and rng.below(2) == 0 { scene.targets[id].priority = 9 }
    scene = upset(scene, edit rng)
    next = scene.place(layout, held)
    expect_rules(scene, next, held)
    expect scene.place(next, held).markers == next.markers

    (was, now) = (marker_led_by(layout, held), marker_led_by(next, held))
    is_still = was is some(before) and now is some(after) and scene.is_in_place(before, after)
    expect is_still or next.markers == scene.place(layout).markers

    if was is some(before) and scene.allows(before.center) and now is some(marker) {
      expect is_still or next.markers.any(other => other.leader().outranks(marker.leader()))
    }

    layout = next
  }
}

fn Scene.fits(self, center: Pixel, room: Extent) -> Bool {
  inner = box_of(@viewport).grown(-F64(@style.margin))
  outline = box_around(center, room.width, room.height)
  inner.holds(outline.left, outline.top)
    and inner.holds(outline.right, outline.bottom)
    and @is_unblocked(outline)
}

// How far a marker whose room grows may move across and down, and still cover its old place.
fn leeway_between(before: Extent, after: Extent) -> (Int, Int) {
  (max(after.width - before.width + 1, 0) / 2, max(after.height - before.height + 1, 0) / 2)
}

// Tries every center that a held marker may move to, and returns the shortest move that fits.
fn Scene.least_move(self, from: Pixel, before: Extent, after: Extent) -> Int? {
  (across, down) = leeway_between(before, after)
  var moves = List<Int>()
  for dx in -across..=across {
    for dy in -down..=down {
      if @fits(Pixel { x: from.x + dx, y: from.y + dy }, after) { moves.push(dx.abs() + dy.abs()) }
    }
  }

  moves.min()
}

test "a held marker that grows moves as little as it can, and only shrinks if it has to" (
  seed: u32,
) {
  var rng = random.new(seed)
  var scene = random_scene(edit rng, true)
  scene.targets.truncate(1 + rng.below(12))
  var layout = scene.place(), held: Int? = none
  for _ in 0..6 {
    held = next_held(held, layout, edit rng)
    was = marker_led_by(layout, held) else continue
    if was.is_shrunk { continue }

    before = scene.room_for(was.own_size)
    size = Extent {
      width: max(before.width + rng.below(50) - 10, 1),
      height: max(before.height + rng.below(30) - 10, 1),
    }

    scene.targets[was.leader().id].size = size
    layout = scene.place(layout, held)
    expect_rules(scene, layout, held)
    expect scene.place(layout, held).markers == layout.markers

    // A more important marker may not be able to give way.
    marker = marker_led_by(layout, held) else continue
    if layout.markers.any(other => other.leader().outranks(marker.leader())) { continue }

    least = scene.least_move(was.center, before, scene.room_for(size))
    (across, down) = leeway_between(before, scene.room_for(size))
    (dx, dy) = ((marker.center.x - was.center.x).abs(), (marker.center.y - was.center.y).abs())
    expect marker.is_shrunk == (least is none)
    expect dx + dy == (least else 0) and dx <= across and dy <= down
  }
}
