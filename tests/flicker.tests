// Makes merges and splits in random scenes, and then takes a small step back.

import offscreen { Layout, Rect, Target }
import random
import ./examples { screen }
import ./helpers { Scene, box_of, ids, marker_led_by, next_held, random_scene, shrunk_ids }

// From each target's id to its leader's.
fn leaders_in(layout: Layout) -> Map<Int, Int> {
  Map.of_pairs(layout.markers.flat_map(m => m.members.map(member => (member.id, m.leader().id))))
}

// Targets drift along the rim by up to two pixels a frame, starting within `spread` of one another.
// Whenever that changes a group or a size, they're also tried back where they were a frame ago.
fn drift_and_step_back(edit rng: random.Rng, count: Int, spread: F64, has_sizes: Bool = false) {
  var scene = random_scene(edit rng, has_sizes)
  scene.targets.truncate(count)

  // These steps are far more than two pixels on the screen. NOTES.md says what they can still undo
  // where sized markers face each other, change places without merging, or turn a whole full rim.
  if has_sizes {
    scene = scene.with_room_to_pass()
    scene.style.merge_distance = max(scene.style.merge_distance, 6)
    scene.style.max_slide = min(scene.style.max_slide, 100)
  }

  ranked = scene.targets.sorted_by(target => (-target.priority, target.id)).map(target => target.id)
  start = 2_400.0 * rng.float()
  speeds = scene.targets.map(_ => 4.0 * rng.float() - 2.0)
  var ways = scene.targets.map(_ => start + spread * rng.float())
  var layout = scene.aimed_at(ways).place()

  for _ in 0..40 {
    last_frame = scene.aimed_at(ways)
    (before, shrunk_before) = (leaders_in(layout), shrunk_ids(layout))
    for id, speed in speeds { ways[id] += speed }
    layout = scene.aimed_at(ways).place(layout)
    (after, shrunk_after) = (leaders_in(layout), shrunk_ids(layout))
    if after == before and shrunk_after == shrunk_before { continue }
    expect scene.aimed_at(ways).place(layout).markers == layout.markers

    // The step back may cause some new change, and less important targets have to make way
    // for that (see NOTES.md). But the most important target to change has no such excuse.
    stepped_back = last_frame.place(layout)
    (back, shrunk_back) = (leaders_in(stepped_back), shrunk_ids(stepped_back))
    for id in ranked {
      (old_leader, new_leader) = (before[id], after[id])
      has_merged = before[new_leader] != old_leader
      has_split = after[old_leader] != new_leader
      expect not has_merged or back[id] == back[new_leader]
      expect not has_split or back[id] != back[old_leader]
      if back[id] != new_leader { break }

      if shrunk_back.has(id) == shrunk_after.has(id) { continue }
      expect old_leader != id or shrunk_before.has(id) == shrunk_after.has(id)
      break
    }
  }
}

test "a small step back doesn't undo a merge or a split, among a few targets" (seed: u32) {
  var rng = random.new(seed)
  for count in 2..=8 { drift_and_step_back(edit rng, count, 150.0) }
}

test "a small step back doesn't undo a merge or a split, in a crowd" (seed: u32) {
  var rng = random.new(seed)
  drift_and_step_back(edit rng, 80, 2_400.0)
}

test "a small step back doesn't undo any change, among a few targets with sizes" (seed: u32) {
  var rng = random.new(seed)
  for count in 2..=8 { drift_and_step_back(edit rng, count, 400.0, true) }
}

test "a small step back doesn't undo any change, in a crowd with sizes" (seed: u32) {
  var rng = random.new(seed)
  drift_and_step_back(edit rng, 40, 2_400.0, true)
}

// Seen from the middle, whether a target's marker is clockwise from the held one.
fn Scene.is_past(self, layout: Layout, id: Int, held: Int) -> Bool? {
  (x, y) = (2 * @viewport.x + @viewport.width, 2 * @viewport.y + @viewport.height)
  (from, to) = ((try marker_led_by(layout, held)).center, (try marker_led_by(layout, id)).center)
  (2 * from.x - x) * (2 * to.y - y) > (2 * from.y - y) * (2 * to.x - x)
}

test "a small step back sends no neighbor back to the other side of a held marker" (seed: u32) {
  var rng = random.new(seed)
  var scene = random_scene(edit rng)
  scene.viewport = screen
  scene.targets = List.filled_by(2 + rng.below(4), id => Target { id, x: 0.0, y: 0.0 })

  // A more important neighbor has to change sides if it no longer fits, so that one gets room.
  if each(false, true) {
    scene.targets = [scene.targets[0], Target { ..scene.targets[1], priority: 1 }]
    (scene.blocked, scene.style.max_slide) = ([], 100)
  }

  // The held target leaves its marker behind, and the others drift across that.
  start = 2_400.0 * rng.float()
  var layout = Scene { ..scene, targets: [scene.targets[0]] }.aimed_at([start]).place()
  speeds = scene.targets.map(_ => 4.0 * rng.float() - 2.0)
  var ways = speeds.map(speed => start - speed * 40.0 * rng.float())
  ways[0] = start + 1_000.0
  layout = scene.aimed_at(ways).place(layout, 0)
  for _ in 0..40 {
    last_frame = scene.aimed_at(ways)
    for id, speed in speeds { ways[id] += speed }
    next = scene.aimed_at(ways).place(layout, 0)
    back = last_frame.place(next, 0)
    for id in 1..speeds.size {
      [before, after, again] =
        [layout, next, back].filter_map(frame => scene.is_past(frame, id, 0)) else continue
      expect before == after or again == after
    }

    layout = next
  }
}

// The viewport may be a strip, across or down, that's only just large enough for its markers.
fn scene_of_any_shape(edit rng: random.Rng, has_sizes: Bool) -> Scene {
  var scene = random_scene(edit rng)
  scene.style.stickiness = rng.below(24)
  thin = 2 * (scene.style.margin + scene.larger_size()) + scene.style.gap + rng.below(40)
  scene.viewport = match rng.below(3) {
    0 => Rect { ..scene.viewport, width: 1_300, height: thin }
    1 => Rect { ..scene.viewport, width: thin, height: 1_000 }
    else => scene.viewport
  }

  if not scene.has_room() { return scene_of_any_shape(edit rng, has_sizes) }
  if has_sizes { scene.with_sizes(edit rng) } else { scene }
}

// The camera moves by up to two pixels on each axis. Its user may move the targets to match, or
// else the viewport.
fn Scene.panned(self, edit rng: random.Rng) -> Scene {
  (across, down) = (rng.below(5) - 2, rng.below(5) - 2)
  var scene = copy self
  if rng.below(2) == 0 {
    scene.targets = @targets.map(t => Target { ..t, x: t.x - F64(across), y: t.y - F64(down) })
    return scene
  }

  scene.viewport = Rect { ..@viewport, x: @viewport.x + across, y: @viewport.y + down }
  for edit blocked in scene.blocked {
    match edit blocked {
      :area(rect) => rect = Rect { ..rect, x: rect.x + across, y: rect.y + down }
      :stretch(stretch) => stretch.start += if stretch.side is :top | :bottom {
        across
      } else {
        down
      }
    }
  }

  scene
}

// A target that steps across the edge has to gain or lose its marker, so those are left out.
fn Scene.clear_of_edge(self) -> Scene {
  view = box_of(@viewport).grown(2.0)
  Scene { ..self, targets: @targets.filter(target => not view.holds(target.x, target.y)) }
}

fn centers_in(layout: Layout, viewport: Rect) -> List<(Int, Int)> {
  layout.markers.map(marker => (marker.center.x - viewport.x, marker.center.y - viewport.y))
}

// Moves the targets or the camera by up to two pixels on the screen, and expects a step back to
// change nothing. Returns the scene and the layout from before that step back.
fn Scene.step_and_return(
  self,
  previous: Layout,
  held: Int?,
  edit rng: random.Rng,
) -> (Scene, Layout) {
  scene = @clear_of_edge()
  next = if rng.below(2) == 0 { scene.panned(edit rng) } else { scene.shaken(edit rng, 2.0) }
  layout = next.place(scene.place(previous, held), held)
  back = scene.place(layout, held)
  expect ids(back) == ids(layout) and shrunk_ids(back) == shrunk_ids(layout)
  expect centers_in(back, scene.viewport) == centers_in(layout, next.viewport)
  (next, layout)
}

test "a step back of two pixels on the screen changes no group and moves no marker" (seed: u32) {
  var rng = random.new(seed)
  var scene = scene_of_any_shape(edit rng, each(false, true)), layout = Layout.empty()
  for _ in 0..20 {
    (scene, layout) = scene.step_and_return(layout, none, edit rng)
  }
}

test "a step back of two pixels on the screen changes nothing while a marker is held" (seed: u32) {
  var rng = random.new(seed), held: Int? = none
  var scene = scene_of_any_shape(edit rng, each(false, true)), layout = Layout.empty()
  for _ in 0..10 {
    held = next_held(held, layout, edit rng)

    // The held target has to get away from its marker, or there would be nothing to hold.
    (scene, layout) = scene.shaken(edit rng, 15.0).step_and_return(layout, held, edit rng)
  }
}

test "stickiness may keep a lone marker where it was, but sends it nowhere else" (seed: u32) {
  var rng = random.new(seed)
  var scene = random_scene(edit rng), layout = Layout.empty()
  scene.targets = [Target { id: 0, x: 0.0, y: 0.0 }]
  scene.style.stickiness = rng.below(200)
  var way = 0
  for _ in 0..100 {
    way += [rng.below(61) - 30, rng.below(2_400)][rng.below(2)]
    frame = scene.aimed_at([F64(way)])
    allowed = centers_in(layout, scene.viewport) + centers_in(frame.place(), scene.viewport)
    layout = frame.place(layout)
    expect allowed.has(centers_in(layout, scene.viewport)[0])
  }
}
