// Tries the rules on random scenes.

import offscreen { Blocked, Layout, Rect, Side, Stretch, Style, Target }
import random
import ./helpers { Box, Scene, any_scene, box_of, expect_rules, ids, random_scene }

test "the rules hold as targets move, and placing a frame again changes nothing" (seed: u32) {
  var rng = random.new(seed)
  var scene = random_scene(edit rng), layout = Layout.empty()
  for _ in 0..4 {
    scene = scene.shaken(edit rng, 40.0)
    layout = scene.place(layout)
    expect_rules(scene, layout)
    expect scene.place(layout).markers == layout.markers
  }
}

test "another scene's layout does no harm as the previous one" (seed: u32) {
  var rng = random.new(seed)
  previous = random_scene(edit rng).place()
  scene = random_scene(edit rng)
  expect_rules(scene, scene.place(previous))
}

test "the order of the targets and of the blocked areas doesn't matter" (seed: u32) {
  var rng = random.new(seed)
  scene = random_scene(edit rng)
  var shuffled = copy scene
  rng.shuffle(edit shuffled.targets)
  rng.shuffle(edit shuffled.blocked)
  expect shuffled.place().markers == scene.place().markers
}

test "groups settle while their targets tremble" (seed: u32) {
  var rng = random.new(seed)
  var still = random_scene(edit rng)

  // A target that trembles across the edge has to gain and lose its marker.
  view = box_of(still.viewport)
  near = Box {
    left: view.left - 1.0,
    top: view.top - 1.0,
    right: view.right + 1.0,
    bottom: view.bottom + 1.0,
  }

  still.targets.retain(target => not near.holds(target.x, target.y))

  frames = [still, still.shaken(edit rng, 0.5)]
  var layout = Layout.empty()
  for frame in 0..8 { layout = frames[frame % 2].place(layout) }

  settled = ids(layout)
  for frame in frames {
    layout = frame.place(layout)
    expect ids(layout) == settled
  }
}

test "any input is placed by the rules, or refused for a true reason" (scene: Scene) {
  layout = scene.place() catch problem {
    match problem {
      :duplicate_id(id) => expect scene.targets.count(target => target.id == id) > 1
      :not_finite(id) =>
        expect scene.targets.any(t => t.id == id and not (t.x.is_finite() and t.y.is_finite()))
      :no_room => expect not scene.has_room()
    }

    return
  }

  expect_rules(scene, layout)
}

test "markers are in clockwise order on a very long, thin rim" {
  scene = Scene {
    targets: [Target { id: 0, x: 0.0, y: 0.0 }, Target { id: 1, x: 0.0, y: 1.0 }],
    viewport: Rect { y: 2, width: 494_809_349, height: 12 },
    style: Style {
      single_size: 1,
      group_size: 1,
      gap: 2,
      margin: 1,
      merge_distance: 0,
      max_slide: 4,
    },
    blocked: [
      :stretch(Stretch { side: :top, start: 0, length: 247_404_673 }),
      :area(Rect { y: 9, width: 1, height: 1 }),
    ],
  }

  expect_rules(scene, scene.place())
}

test "there's no room only once the last opening is blocked" (seed: u32) {
  var rng = random.new(seed)
  var scene = any_scene(edit rng)
  scene.targets = [Target { id: 1, x: 1e6, y: 0.0 }]
  while scene.has_room() {
    expect_rules(scene, scene.place())
    side = Side.all[rng.below(4)]
    scene.blocked.push(:stretch(Stretch {
      side,
      start: rng.below(800) - 150,
      length: rng.below(150),
    }))
  }

  expect scene.place() fails :no_room
}

test "an opening that's just wide enough is found, wherever it is" {
  side = each(Side.all)
  viewport = Rect { width: each(100, 161), height: each(101, 160) }
  targets: List<Target> = [Target { id: 1, x: 1e6, y: 0.0 }, Target { id: 2, x: -1e6, y: 0.0 }]
  length = if side is :top | :bottom { viewport.width } else { viewport.height }

  // A group needs 36 pixels, and a gap of 4 on each side.
  for start in 4..=length - 48 {
    fits = Scene { targets, viewport, style: Style {}, blocked: all_but(viewport, side, start, 44) }
    layout = fits.place()
    expect ids(layout) == [[1, 2]]
    expect_rules(fits, layout)
    expect Scene { ..fits, blocked: all_but(viewport, side, start, 43) }.place() fails :no_room
  }
}

// Blocks the whole viewport, apart from a notch in one side that's deep enough for a marker.
fn all_but(viewport: Rect, side: Side, start: Int, width: Int) -> List<Blocked> {
  areas = if side is :top | :bottom {
    behind = Rect { ..viewport, y: if side is :top { 48 } else { -48 } }
    [Rect { ..viewport, width: start }, Rect { ..viewport, x: start + width }, behind]
  } else {
    behind = Rect { ..viewport, x: if side is :left { 48 } else { -48 } }
    [Rect { ..viewport, height: start }, Rect { ..viewport, y: start + width }, behind]
  }

  areas.map(area => Blocked.area(area))
}

test "the largest numbers don't overflow" {
  most = 2_147_483_647
  (corner, amount) = (each(most, -most - 1), each(0, most))
  far = F64.max_value()
  scene = Scene {
    targets: [
      Target { id: Int.max_value(), x: far, y: -far },
      Target { id: Int.min_value(), x: -far, y: 0.0 },
      Target { id: 0, x: 1e10, y: 1e10 },
    ],
    viewport: Rect { x: corner, y: corner, width: most, height: most },
    style: Style {
      group_size: each(1, most / 3),
      merge_distance: amount,
      max_slide: each(0, most),
      stickiness: amount,
    },
    blocked: [:stretch(Stretch { side: :top, start: corner, length: most })],
  }

  expect_rules(scene, scene.place(scene.place()))
}
