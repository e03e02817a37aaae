// Random scenes, and the rules that every layout has to keep, through the public interface alone.

import offscreen {
  Blocked, Extent, Layout, Marker, Pixel, Rect, Side, Stretch, Style, Target, place,
}
import random

pub data Scene { targets: List<Target>, viewport: Rect, style: Style, blocked: List<Blocked> }

pub fn Scene.place(self, previous: Layout = Layout.empty(), held: Int? = none) -> Layout {
  place(@targets, @viewport, @style, @blocked, previous, held)
}

// Returns the id that's held in the next frame. It's usually the same, or else some leader's.
pub fn next_held(held: Int?, layout: Layout, edit rng: random.Rng) -> Int? {
  if held is not none and rng.below(4) > 0 { return held }
  rng.choice(layout.markers.map(marker => marker.leader().id))
}

pub fn marker_led_by(layout: Layout, id: Int?) -> Marker? {
  layout.markers.filter(marker => marker.leader().id == id).first()
}

// Returns a scene that has room for a marker.
pub fn random_scene(edit rng: random.Rng, has_sizes: Bool = false) -> Scene {
  loop {
    scene = any_scene(edit rng)
    if scene.has_room() {
      return if has_sizes { scene.with_sizes(edit rng) } else { scene }
    }
  }
}

// Gives a size to a few of the targets, or to most. Some may not even fit in the viewport.
pub fn Scene.with_sizes(self, edit rng: random.Rng) -> Scene {
  (share, widest, tallest) = (1 + rng.below(8), 40 << rng.below(4), 30 << rng.below(4))
  targets = @targets.map(target => {
    size = Extent { width: 1 + rng.below(widest), height: 1 + rng.below(tallest) }
    Target { ..target, size: if rng.below(8) < share { size } else { none } }
  })

  Scene { ..self, targets }
}

// Adds areas that a plain marker just passes outside of, but that are in a larger one's way.
pub fn Scene.with_panels(self, edit rng: random.Rng) -> Scene {
  inset = @style.margin + @larger_size().round_up(2) + @style.gap
  (across, down) = (@viewport.width - 2 * inset, @viewport.height - 2 * inset)
  if min(across, down) < 1 { return self }

  panels = List.filled_by(1 + rng.below(6), _ => {
    (width, height) = (1 + rng.below(min(across, 150)), 1 + rng.below(min(down, 150)))
    x = [0, across - width, rng.below(across - width + 1)][rng.below(3)]
    y = [0, down - height, rng.below(down - height + 1)][rng.below(3)]
    Blocked.area(Rect { x: @viewport.x + inset + x, y: @viewport.y + inset + y, width, height })
  })

  Scene { ..self, blocked: @blocked + panels }
}

// Cuts the sizes down until any two markers on opposite sides can pass, with the stickiness to
// spare.
pub fn Scene.with_room_to_pass(self) -> Scene {
  taken = 2 * @style.margin + @style.gap + @style.stickiness + 2
  (widest, tallest) =
    (max((@viewport.width - taken) / 2, 1), max((@viewport.height - taken) / 2, 1))
  targets = @targets.map(target => {
    if min(widest, tallest) < @larger_size() { return Target { ..target, size: none } }
    size = target.size.map(own => Extent {
      width: min(own.width, widest),
      height: min(own.height, tallest),
    })

    Target { ..target, size }
  })

  Scene { ..self, targets }
}

// Its targets are all around the viewport, and in it.
pub fn any_scene(edit rng: random.Rng) -> Scene {
  viewport = Rect { x: rng.below(100) - 50, y: 7, width: rng.below(700), height: rng.below(500) }
  style = Style {
    single_size: 1 + rng.below(40),
    group_size: 1 + rng.below(50),
    gap: rng.below(8),
    margin: rng.below(12),
    merge_distance: rng.below(40),
    max_slide: if rng.below(5) == 0 { 5_000 } else { rng.below(60) },
    stickiness: 12 + rng.below(12),
  }

  blocked = List.filled_by(rng.below(5), _ => random_block(edit rng))
  targets = List.filled_by(rng.below(80), id => {
    x = rng.float() * 2_000.0 - 700.0
    Target { id, x, y: rng.float() * 1_600.0 - 600.0, priority: rng.below(4) }
  })

  Scene { targets, viewport, style, blocked }
}

fn random_block(edit rng: random.Rng) -> Blocked {
  start = rng.below(700) - 100
  length = rng.below(300)
  if rng.below(2) == 0 {
    return :stretch(Stretch { side: Side.all[rng.below(4)], start, length })
  }

  :area(Rect { x: start, y: rng.below(500) - 100, width: length, height: rng.below(200) })
}

// Moves each target by up to `amount` pixels on each axis.
pub fn Scene.shaken(self, edit rng: random.Rng, amount: F64) -> Scene {
  targets = @targets.map(target => {
    x = target.x + (2.0 * rng.float() - 1.0) * amount
    Target { ..target, x, y: target.y + (2.0 * rng.float() - 1.0) * amount }
  })

  Scene { ..self, targets }
}

// Moves each target far out, in line with the point that's `ways[id]` pixels around the rim.
pub fn Scene.aimed_at(self, ways: [F64]) -> Scene {
  (track, view) = (@track(), box_of(@viewport))
  (width, height) = (track.right - track.left, track.bottom - track.top)
  lap = 2.0 * (width + height)
  far = view.right - view.left + view.bottom - view.top
  var scene = copy self
  for edit target in scene.targets {
    way = ways[target.id] - (ways[target.id] / lap).floor() * lap
    x = way.clamp(0.0, width) - (way - width - height).clamp(0.0, width)
    y = (way - width).clamp(0.0, height) - (way - 2.0 * width - height).clamp(0.0, height)
    target.x = track.left + width / 2.0 + (x - width / 2.0) * far
    target.y = track.top + height / 2.0 + (y - height / 2.0) * far
  }

  scene
}

pub fn ids(layout: Layout) -> List<List<Int>> {
  layout.markers.map(marker => marker.members.map(member => member.id)).sorted()
}

// Each leader's id, and whether it's shrunk.
pub fn leaders_of(layout: Layout) -> List<(Int, Bool)> {
  layout.markers.map(marker => (marker.leader().id, marker.is_shrunk)).sorted()
}

pub fn shrunk_ids(layout: Layout) -> List<Int> {
  layout.markers.filter(marker => marker.is_shrunk).map(marker => marker.leader().id).sorted()
}

pub data Box { left: F64, top: F64, right: F64, bottom: F64 }

pub fn box_of(rect: Rect) -> Box {
  Box {
    left: F64(rect.x),
    top: F64(rect.y),
    right: F64(rect.x + rect.width),
    bottom: F64(rect.y + rect.height),
  }
}

fn outline_of(marker: Marker) -> Box { box_around(marker.center, marker.width(), marker.height()) }

pub fn box_around(center: Pixel, width: Int, height: Int) -> Box {
  (x, y, across, down) = (F64(center.x), F64(center.y), F64(width) / 2.0, F64(height) / 2.0)
  Box { left: x - across, top: y - down, right: x + across, bottom: y + down }
}

pub fn Box.overlaps(self, other: Box) -> Bool {
  max(@left, other.left) < min(@right, other.right)
    and max(@top, other.top) < min(@bottom, other.bottom)
}

pub fn Box.holds(self, x: F64, y: F64) -> Bool { @left <= x <= @right and @top <= y <= @bottom }

pub fn Box.grown(self, amount: F64) -> Box {
  Box { left: @left - amount, top: @top - amount, right: @right + amount, bottom: @bottom + amount }
}

pub fn Scene.larger_size(self) -> Int { max(@style.single_size, @style.group_size) }

// The rectangle that markers' centers are on.
pub fn Scene.track(self) -> Box {
  box_of(@viewport).grown(-F64(@style.margin + @larger_size().ceil_div(2)))
}

pub fn Scene.room_for(self, size: Extent?) -> Extent {
  least = @larger_size()
  Extent { width: max(size?.width else 1, least), height: max(size?.height else 1, least) }
}

// Moves a marker inward from a pixel of the rim to keep its margin. Returns none if it's too large.
pub fn Scene.moved_inward(self, from: Pixel, size: Extent) -> Pixel? {
  inner = box_of(@viewport).grown(-F64(@style.margin))
  at = box_around(from, size.width, size.height)
  across = max(inner.left - at.left, 0.0).ceil() - max(at.right - inner.right, 0.0).ceil()
  down = max(inner.top - at.top, 0.0).ceil() - max(at.bottom - inner.bottom, 0.0).ceil()
  center = Pixel { x: from.x + across.to_int_clamped(), y: from.y + down.to_int_clamped() }
  moved = box_around(center, size.width, size.height)
  if inner.holds(moved.left, moved.top) and inner.holds(moved.right, moved.bottom) {
    center
  } else {
    none
  }
}

pub fn Scene.is_unblocked(self, outline: Box) -> Bool {
  not @blocked.any(each => @covered_by(each).overlaps(outline.grown(F64(@style.gap))))
}

fn Scene.covered_by(self, blocked: Blocked) -> Box {
  match blocked {
    :area(rect) => box_of(rect)
    :stretch(Stretch { side, start, length }) => {
      view = box_of(@viewport)
      (from, to, depth) = (F64(start), F64(start + length), F64(@style.margin + @larger_size()))
      match side {
        :top => Box { left: from, right: to, top: view.top, bottom: view.top + depth }
        :bottom => Box { left: from, right: to, top: view.bottom - depth, bottom: view.bottom }
        :left => Box { top: from, bottom: to, left: view.left, right: view.left + depth }
        :right => Box { top: from, bottom: to, left: view.right - depth, right: view.right }
      }
    }
  }
}

// Whether a marker of the larger size would be clear of all that's blocked, with its center here.
pub fn Scene.is_open_at(self, x: F64, y: F64) -> Bool {
  @is_unblocked(Box { left: x, top: y, right: x, bottom: y }.grown(F64(@larger_size()) / 2.0))
}

pub fn Scene.has_room(self) -> Bool {
  track = @track()
  pitch = F64((@larger_size() + @style.gap).round_up(2))
  if min(track.right - track.left, track.bottom - track.top) < pitch { return false }

  // An opening begins at a corner, or else just past something that's blocked.
  reach = F64(@larger_size().ceil_div(2) + @style.gap)
  xs = @blocked.map(each => @covered_by(each).right + reach) + [track.left]
  ys = @blocked.map(each => @covered_by(each).bottom + reach) + [track.top]
  centers = xs.flat_map(x => [(x, track.top), (x, track.bottom)])
    + ys.flat_map(y => [(track.left, y), (track.right, y)])
  centers.any(((x, y)) => track.holds(x, y) and @is_open_at(x, y))
}

pub fn expect_rules(scene: Scene, layout: Layout, held: Int? = none) {
  view = box_of(scene.viewport)
  hidden = scene.targets.filter(target => not view.holds(target.x, target.y))
  expect ids(layout).flat_map(group => group).sorted() == hidden.map(target => target.id).sorted()

  inner = view.grown(-F64(scene.style.margin))
  for at, marker in layout.markers {
    outline = outline_of(marker)
    with_gap = outline.grown(F64(scene.style.gap))
    expect inner.holds(outline.left, outline.top) and inner.holds(outline.right, outline.bottom)
    expect layout.markers[..at].all(other => not outline_of(other).overlaps(with_gap))
    expect scene.blocked.all(each => not scene.covered_by(each).overlaps(with_gap))

    expect_size(marker, scene.style)
    expect_arrow(marker)
    expect_distance(marker, view)
    expect marker.members == marker.members.sorted_by(member => (-i128(member.priority), member.id))
  }

  // A larger marker has moved inward, which changes its bearing. The model checks its place in
  // order. Pass `held` if that marker may be off the track, since its size or the viewport changed.
  on_track = layout.markers.filter(each => {
    max(each.width(), each.height()) <= scene.larger_size() and each.leader().id != held
  })

  expect_clockwise(on_track, scene.track())
}

fn expect_size(marker: Marker, style: Style) {
  is_group = marker.members.size > 1
  expect marker.leader().size is not none or not marker.is_shrunk
  if marker.leader().size is some(asked) and not marker.is_shrunk {
    least = if is_group { style.group_size } else { 1 }
    expect marker.width() == max(asked.width, least) and marker.height() == max(asked.height, least)
  } else {
    plain = if is_group { style.group_size } else { style.single_size }
    expect marker.width() == plain and marker.height() == plain and marker.size == plain
  }
}

// Seen from the middle, each marker is farther around than the last, except once in the lap. The
// track is scaled to a square, or neighbors on a long, thin one would round to the same bearing.
fn expect_clockwise(markers: [Marker], track: Box) {
  (x, y) = ((track.left + track.right) / 2.0, (track.top + track.bottom) / 2.0)
  bearings = markers.map(marker => {
    across = (F64(marker.center.x) - x) / (track.right - x)
    down = (F64(marker.center.y) - y) / (track.bottom - y)
    down.atan2(across)
  })

  var seams = 0
  for at, bearing in bearings {
    if bearings[(at + 1) % bearings.size] <= bearing { seams += 1 }
  }

  expect seams == min(markers.size, 1)
}

fn expect_distance(marker: Marker, view: Box) {
  leader = marker.leader()
  across = max(max(view.left - leader.x, leader.x - view.right), 0.0)
  down = max(max(view.top - leader.y, leader.y - view.bottom), 0.0)
  expect marker.distance > 0.0 and marker.distance == across.hypot(down)
}

// Following the arrow has to lead to the most important member.
fn expect_arrow(marker: Marker) {
  best = marker.members.max_by(member => member.priority) else panic("a marker has no members")
  expect marker.leader().priority == best.priority

  dx = marker.leader().x - F64(marker.center.x)
  dy = marker.leader().y - F64(marker.center.y)
  scale = max(dx.abs(), dy.abs())
  length = (dx / scale).hypot(dy / scale)
  expect marker.angle.cos().is_near(dx / scale / length, 1e-9)
  expect marker.angle.sin().is_near(dy / scale / length, 1e-9)
}
