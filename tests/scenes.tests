// Tries the rules on random scenes.

import offscreen { Blocked, Extent, Layout, Pixel, Rect, Side, Stretch, Style, Target }
import random
import ./examples { screen }
import ./helpers {
  Box, Scene, any_scene, box_around, box_of, expect_rules, ids, leaders_of, next_held, random_scene,
  shrunk_ids,
}

test "the rules hold as targets move, and placing a frame again changes nothing" (seed: u32) {
  var rng = random.new(seed)
  var scene = random_scene(edit rng, each(false, true)), layout = Layout.empty()
  for _ in 0..4 {
    scene = scene.shaken(edit rng, 40.0)
    layout = scene.place(layout)
    expect_rules(scene, layout)
    expect scene.place(layout).markers == layout.markers
  }
}

test "another scene's layout does no harm as the previous one" (seed: u32) {
  var rng = random.new(seed)
  has_sizes = each(false, true)
  previous = random_scene(edit rng, has_sizes).place()
  scene = random_scene(edit rng, has_sizes)
  expect_rules(scene, scene.place(previous))

  held = next_held(none, previous, edit rng)
  expect_rules(scene, scene.place(previous, held), held)
}

test "the order of the targets and of the blocked areas doesn't matter" (seed: u32) {
  var rng = random.new(seed)
  scene = random_scene(edit rng, each(false, true))
  var shuffled = copy scene
  rng.shuffle(edit shuffled.targets)
  rng.shuffle(edit shuffled.blocked)
  expect shuffled.place().markers == scene.place().markers
}

test "groups settle while their targets tremble" (seed: u32) {
  var rng = random.new(seed)
  var still = random_scene(edit rng, each(false, true))

  // A target that trembles across the edge has to gain and lose its marker.
  view = box_of(still.viewport)
  near = Box {
    left: view.left - 1.0,
    top: view.top - 1.0,
    right: view.right + 1.0,
    bottom: view.bottom + 1.0,
  }

  still.targets.retain(target => not near.holds(target.x, target.y))

  frames = [still, still.shaken(edit rng, 0.5)]
  var layout = Layout.empty()
  for frame in 0..8 { layout = frames[frame % 2].place(layout) }

  settled = (ids(layout), shrunk_ids(layout))
  for frame in frames {
    layout = frame.place(layout)
    expect (ids(layout), shrunk_ids(layout)) == settled
  }
}

test "any input is placed by the rules, or refused for a true reason" (scene: Scene) {
  layout = scene.place() catch problem {
    match problem {
      :duplicate_id(id) => expect scene.targets.count(target => target.id == id) > 1
      :not_finite(id) =>
        expect scene.targets.any(t => t.id == id and not (t.x.is_finite() and t.y.is_finite()))
      :no_room => expect not scene.has_room()
    }

    return
  }

  expect_rules(scene, layout)
}

test "markers are in clockwise order on a very long, thin rim" {
  scene = Scene {
    targets: [Target { id: 0, x: 0.0, y: 0.0 }, Target { id: 1, x: 0.0, y: 1.0 }],
    viewport: Rect { y: 2, width: 494_809_349, height: 12 },
    style: Style {
      single_size: 1,
      group_size: 1,
      gap: 2,
      margin: 1,
      merge_distance: 0,
      max_slide: 4,
    },
    blocked: [
      :stretch(Stretch { side: :top, start: 0, length: 247_404_673 }),
      :area(Rect { y: 9, width: 1, height: 1 }),
    ],
  }

  expect_rules(scene, scene.place())
}

test "there's no room only once the last opening is blocked" (seed: u32) {
  var rng = random.new(seed)
  var scene = any_scene(edit rng)
  scene.targets = [Target { id: 1, x: 1e6, y: 0.0 }]
  while scene.has_room() {
    expect_rules(scene, scene.place())
    side = Side.all[rng.below(4)]
    scene.blocked.push(:stretch(Stretch {
      side,
      start: rng.below(800) - 150,
      length: rng.below(150),
    }))
  }

  expect scene.place() fails :no_room
}

test "an opening that's just wide enough is found, wherever it is" {
  side = each(Side.all)
  viewport = Rect { width: each(100, 161), height: each(101, 160) }
  targets: List<Target> = [Target { id: 1, x: 1e6, y: 0.0 }, Target { id: 2, x: -1e6, y: 0.0 }]
  length = if side is :top | :bottom { viewport.width } else { viewport.height }

  // A group needs 36 pixels, and a gap of 4 on each side.
  for start in 4..=length - 48 {
    fits = Scene { targets, viewport, style: Style {}, blocked: all_but(viewport, side, start, 44) }
    layout = fits.place()
    expect ids(layout) == [[1, 2]]
    expect_rules(fits, layout)
    expect Scene { ..fits, blocked: all_but(viewport, side, start, 43) }.place() fails :no_room
  }
}

// Blocks the whole viewport, apart from a notch in one side that's deep enough for a marker.
fn all_but(viewport: Rect, side: Side, start: Int, width: Int) -> List<Blocked> {
  areas = if side is :top | :bottom {
    behind = Rect { ..viewport, y: if side is :top { 48 } else { -48 } }
    [Rect { ..viewport, width: start }, Rect { ..viewport, x: start + width }, behind]
  } else {
    behind = Rect { ..viewport, x: if side is :left { 48 } else { -48 } }
    [Rect { ..viewport, height: start }, Rect { ..viewport, y: start + width }, behind]
  }

  areas.map(area => Blocked.area(area))
}

// How far a center is around the rim of an 800 by 600 viewport, in half pixels. Those within 40 of
// a corner count as half.
fn way_around(center: Pixel) -> Int {
  (x, y) = (center.x - 26, center.y - 26)
  from_corner = x + (x - 40).clamp(0, 668) + y + (y - 40).clamp(0, 468)
  if y == 0 or x == 748 { from_corner } else { 4_864 - from_corner }
}

test "where there are only exact fits near corners, the one marker takes the nearest" (seed: u32) {
  var rng = random.new(seed), areas = List<Rect>(), open = List<Pixel>()

  // A strip along each edge blocks that side, but for a notch at one end of some of them.
  for side in Side.all {
    (is_across, is_far) = (side is :top | :bottom, side is :right | :bottom)
    (length, depth) = if is_across { (800, 600) } else { (600, 800) }
    along = [27 + rng.below(39), length - 27 - rng.below(39)][rng.below(2)]
    notch = if open.is_empty() or rng.below(3) > 0 { 22 } else { 0 }
    (edge, level) = if is_far { (depth - 5, depth - 26) } else { (0, 26) }
    if notch > 0 {
      open.push(if is_across { Pixel { x: along, y: level } } else { Pixel { x: level, y: along } })
    }

    for start in [along - notch - length, along + notch] {
      across = Rect { x: start, y: edge, width: length, height: 5 }
      areas.push(
        if is_across { across } else { Rect { x: edge, y: start, width: 5, height: length } }
      )
    }
  }

  targets: List<Target> = [Target { id: 0, x: 0.0, y: 0.0 }]
  bare = Scene { targets, viewport: screen, style: Style {}, blocked: [] }.aimed_at([
    2_592.0 * rng.float(),
  ])

  aim = way_around(bare.place().markers[0].center)
  distances = open.map(pixel => ((way_around(pixel) - aim + 2_432).floor_mod(4_864) - 2_432).abs())

  layout = Scene { ..bare, blocked: areas.map(area => Blocked.area(area)) }.place()
  expect open.find(layout.markers[0].center).map(at => distances[at]) == distances.min()
}

test "the largest numbers don't overflow" {
  most = 2_147_483_647
  (corner, amount) = (each(most, -most - 1), each(0, most))
  far = F64.max_value()
  size: Extent? =
    each(none, Extent { width: most / 2 + 9, height: most / 2 - 9 }, Extent.square(most))
  scene = Scene {
    targets: [
      Target { id: Int.max_value(), x: far, y: -far, size },
      Target { id: Int.min_value(), x: -far, y: 0.0, size },
      Target { id: 0, x: 1e10, y: 1e10, size },
    ],
    viewport: Rect { x: corner, y: corner, width: most, height: most },
    style: Style {
      group_size: each(1, most / 3),
      merge_distance: amount,
      max_slide: each(0, most),
      stickiness: amount,
    },
    blocked: [:stretch(Stretch { side: :top, start: corner, length: most })],
  }

  first = scene.place()
  expect_rules(scene, scene.place(first))

  held = first.markers[0].leader().id
  turned = Scene { ..scene, targets: scene.targets.map(each => Target { ..each, x: -each.x }) }
  expect_rules(turned, turned.place(first, held))
}

test "no target loses its marker or its size to a less important one" (seed: u32) {
  var rng = random.new(seed)
  before = random_scene(edit rng, true)
  previous = before.place()
  scene = before.shaken(edit rng, 40.0)
  all = scene.place(previous)

  ranked = scene.targets.sorted_by(target => (-target.priority, target.id))
  for count in [1, 3, 9, 27] {
    targets = copy ranked.first_items(count)
    expect leaders_of(Scene { ..scene, targets }.place(previous))
      == leaders_of(all).filter(((id, _)) => targets.any(target => target.id == id))
  }
}

test "the sizes of members that lead nothing change nothing" (seed: u32) {
  var rng = random.new(seed)
  var scene = random_scene(edit rng), plain = Layout.empty(), sized = Layout.empty()
  for _ in 0..4 {
    scene = scene.shaken(edit rng, 40.0)
    plain = scene.place(plain)
    var with_sizes = scene.with_sizes(edit rng)
    for edit target in with_sizes.targets {
      if plain.markers.any(marker => marker.leader().id == target.id) { target.size = none }
    }

    // A large marker can find room that a plain one lacks, by going farther from a blocked area.
    sized = with_sizes.place(sized)
    leads = sized.markers.any(each => max(each.width(), each.height()) > scene.larger_size())
    if leads and not scene.blocked.is_empty() { return }

    expect ids(sized) == ids(plain)
    expect sized.markers.map(each => (each.center, each.size))
      == plain.markers.map(each => (each.center, each.size))
  }
}

test "markers whose rooms don't collide have their own sizes, and stand where they would alone" (
  seed: u32,
) {
  var rng = random.new(seed)
  var scene = random_scene(edit rng, true)
  scene.style.merge_distance = 0
  (gap, pitch) = (F64(scene.style.gap), (scene.larger_size() + scene.style.gap).round_up(2))

  var kept = List<Target>(), expected = Map<Int, (Pixel, Pixel, Box)>()
  for target in scene.targets {
    [alone] =
      Scene { ..scene, targets: [Target { ..target, size: none }] }.place().markers else continue
    room = scene.room_for(target.size)
    center = scene.moved_inward(alone.center, room) else continue
    outline = box_around(center, room.width, room.height)

    // Near a corner, even plain markers keep up to twice their distance.
    is_clear = expected.all((_, (on_rim, _, other)) => {
      on_screen = (on_rim.x - alone.center.x).abs() + (on_rim.y - alone.center.y).abs()
      on_screen > 2 * pitch + 1 and not other.overlaps(outline.grown(gap))
    })

    if not (is_clear and scene.is_unblocked(outline)) { continue }
    kept.push(target)
    expected[target.id] = (alone.center, center, outline)
  }

  layout = Scene { ..scene, targets: kept }.place()
  expect layout.markers.size == kept.size and shrunk_ids(layout) == []
  for marker in layout.markers { expect marker.center == expected[marker.leader().id].1 }
}

test "markers that go around panels without colliding stand where they would alone" (seed: u32) {
  var rng = random.new(seed)
  var scene = random_scene(edit rng, true).with_panels(edit rng)
  scene.style.merge_distance = 0

  // Two plain rooms are an even number of pixels apart, which can add one to the gap.
  pitch = (scene.larger_size() + scene.style.gap).round_up(2)
  (gap, track) = (F64(pitch - scene.larger_size()), scene.track())

  var kept = List<Target>(), expected = Map<Int, (Pixel, Box)>(), aims = Set<Pixel>()
  for target in scene.targets {
    [alone] = Scene { ..scene, targets: [target] }.place().markers else continue
    room = scene.room_for(target.size)
    outline = box_around(alone.center, room.width, room.height)
    around = outline.grown(F64(pitch))
    is_near_corner =
      [track.left, track.right].any(x => [track.top, track.bottom].any(y => around.holds(x, y)))
    if alone.is_shrunk or is_near_corner { continue }
    if expected.any((_, (_, other)) => other.overlaps(outline.grown(gap))) { continue }

    // Two that are projected onto the same pixel would merge.
    projected = Scene { ..scene, targets: [Target { ..target, size: none }], blocked: [] }.place()
    if not aims.add(projected.markers[0].center) { continue }
    kept.push(target)
    expected[target.id] = (alone.center, outline)
  }

  layout = Scene { ..scene, targets: kept }.place()
  expect layout.markers.size == kept.size and shrunk_ids(layout) == []
  for marker in layout.markers { expect marker.center == expected[marker.leader().id].0 }
}
