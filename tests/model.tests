// Compares whole layouts with a slow, plain model that shares no code with the package. The model
// lists every step of the rim, and walks or searches where the package calculates.

import offscreen { Layout, Pixel, Target }
import random
import ./helpers { Scene, box_of, random_scene }

// Where a target is projected, the open step that it goes to, and how far it may slide from there.
data Spot { aim: Int, anchor: Int, detour: Int, low: Int, high: Int }
data Group { spot: Spot, members: List<Target> }
data History { leader: Int, detour: Int, stand_in: Target }

// `steps` has the pixels that a marker may stand on, clockwise from the top left corner.
data Model {
  scene: Scene,
  steps: List<Pixel>,
  is_open: List<Bool>,
  groups: List<Group> = [],
  history: Map<Int, History> = Map(),
}

fn pitch_of(scene: Scene, size: Int) -> Int { (size + scene.style.gap).round_up(2) }

fn Model.new(scene: Scene) -> Model {
  track = scene.track()
  (left, top) = (track.left.to_int_clamped(), track.top.to_int_clamped())
  (right, bottom) = (track.right.to_int_clamped(), track.bottom.to_int_clamped())
  across = stops_along(right - left, pitch_of(scene, scene.larger_size()))
  down = stops_along(bottom - top, pitch_of(scene, scene.larger_size()))
  steps = across.map(n => Pixel { x: left + n, y: top })
    + down.map(n => Pixel { x: right, y: top + n })
    + across.map(n => Pixel { x: right - n, y: bottom })
    + down.map(n => Pixel { x: left, y: bottom - n })
  Model { scene, steps, is_open: steps.map(at => scene.is_open_at(F64(at.x), F64(at.y))) }
}

// Within a marker's width of a corner, only every second pixel is a step.
fn stops_along(length: Int, pitch: Int) -> List<Int> {
  List.filled_by(length, n => n).filter(n => {
    if length < 2 * pitch { return n % 2 == 0 and n < length - 1 }
    if n < pitch { n % 2 == 0 } else { n <= length - pitch or (length - n) % 2 == 0 }
  })
}

fn Model.lap(self) -> Int { @steps.size }

fn Model.is_open_at(self, step: Int) -> Bool { @is_open[step.floor_mod(@lap())] }

// The first step at or after the pixel where a line from the middle to the target meets the track.
fn Model.aim_of(self, target: Target) -> Int {
  track = @scene.track()
  (width, height) = (track.right - track.left, track.bottom - track.top)
  (dx, dy) = (target.x - track.left - width / 2.0, target.y - track.top - height / 2.0)
  scale = min(width / 2.0 / dx.abs(), height / 2.0 / dy.abs())
  crossing = Pixel {
    x: (track.left + width / 2.0 + dx * scale).round().to_int_clamped(),
    y: (track.top + height / 2.0 + dy * scale).round().to_int_clamped(),
  }

  for step, pixel in @steps {
    next = (step + 1) % @lap()
    if crossing != pixel and is_between(crossing, pixel, @steps[next]) { return next }
  }

  panic("the line didn't meet the track")
}

fn is_between(pixel: Pixel, a: Pixel, b: Pixel) -> Bool {
  min(a.x, b.x) <= pixel.x <= max(a.x, b.x) and min(a.y, b.y) <= pixel.y <= max(a.y, b.y)
}

fn Model.spot_of(self, target: Target, past: History?) -> Spot {
  style = @scene.style
  aim = @aim_of(target)
  var ahead = 0, behind = 0
  while not @is_open_at(aim + ahead) { ahead += 1 }
  while not @is_open_at(aim - behind) { behind += 1 }

  // If the target was behind this stretch last time, then the choice is made as if it were
  // `stickiness` nearer to the end that it took.
  var shift = 0
  if past is some(was) {
    moved = (@aim_of(was.stand_in) - aim).floor_mod(@lap())
    if moved < ahead or @lap() - moved < behind { shift = style.stickiness * was.detour.sign() }
  }

  detour = if ahead - shift <= behind + shift { ahead } else { -behind }
  anchor = (aim + detour).floor_mod(@lap())

  slide = min(style.max_slide, @lap())
  var low = anchor, high = anchor
  while anchor - low < slide and @is_open_at(low - 1) { low -= 1 }
  while high - anchor < slide and @is_open_at(high + 1) { high += 1 }
  Spot { aim, anchor, detour, low, high }
}

fn Model.separation(self, spot: Spot, group: Int) -> Int {
  ahead = (@groups[group].spot.aim - spot.aim).floor_mod(@lap())
  min(ahead, @lap() - ahead)
}

// A tie goes to the marker that's counterclockwise from the spot.
fn Model.nearest(self, spot: Spot) -> Int? {
  List.filled_by(@groups.size, group => group).min_by(group => {
    (@separation(spot, group), (spot.aim - @groups[group].spot.aim).floor_mod(@lap()))
  })
}

fn Model.place_in_order(self, spot: Spot) -> Int {
  @groups.count(group => (group.spot.anchor, -group.spot.detour) < (spot.anchor, -spot.detour))
}

// Unrolls the loop, and packs in a lap of markers, the new one, and then the same lap again.
fn Model.has_room(self, spot: Spot, spare: Int) -> Bool {
  pitch = pitch_of(@scene, @scene.larger_size())
  if (@groups.size + 1) * pitch + 2 * spare > @lap() { return false }

  at = @place_in_order(spot)
  limits = @groups.map(group => (group.spot.low, group.spot.high))
  before = limits[at..].map(((low, high)) => (low - @lap(), high - @lap())) + limits[..at]
  after = limits[at..] + limits[..at].map(((low, high)) => (low + @lap(), high + @lap()))
  var step = -9 * @lap()
  for i, (low, high) in before + [(spot.low, spot.high)] + after {
    is_beside_new = i == before.size or i == before.size + 1
    step = max(low, step + pitch + if is_beside_new and @groups.size > 0 { spare } else { 0 })
    if step > high { return false }
  }

  true
}

// Returns the group that a target joins, or none if it gets a marker of its own. `mates` are those
// from its old group that have been placed already, most important first.
fn Model.group_for(self, spot: Spot, mates: [Target]) -> Int? {
  style = @scene.style
  nearest = try @nearest(spot)
  least = @separation(spot, nearest)
  first_mate = mates.first() else {
    return if least > style.merge_distance and @has_room(spot, 0) { none } else { nearest }
  }

  pulls = @groups.map(group => style.stickiness / if mates.has(group.members[0]) { 1 } else { 2 })
  home = @groups.find_where(group => group.members.has(first_mate)) else panic("a mate was lost")
  if @separation(spot, home) <= style.merge_distance + pulls[home] { return home }

  is_led_by_mate = mates.has(@groups[home].members[0])
  is_held = is_led_by_mate and @separation(spot, home) <= least + style.stickiness
  host = if is_held { home } else { nearest }
  if least > style.merge_distance + pulls[host] and @has_room(spot, pulls[host]) { return none }
  host
}

// A target is projected by way of a stand-in, which only moves when it's more than a pixel behind.
fn dragged(stand_in: Target, target: Target) -> Target {
  (dx, dy) = (target.x - stand_in.x, target.y - stand_in.y)
  x = if dx > 1.0 { target.x - 1.0 } else if dx < -1.0 { target.x + 1.0 } else { stand_in.x }
  y = if dy > 1.0 { target.y - 1.0 } else if dy < -1.0 { target.y + 1.0 } else { stand_in.y }
  Target { ..target, x, y }
}

fn Model.place(edit self, targets: [Target]) {
  view = box_of(@scene.viewport)
  hidden = targets.filter(target => not view.holds(target.x, target.y))
  previous = replace(edit @history, Map())
  @groups = []

  var placed = List<Target>()
  for target in hidden.sorted_by(each => (-each.priority, each.id)) {
    past = previous.get(target.id)
    stand_in = if past is some(was) { dragged(was.stand_in, target) } else { target }
    spot = @spot_of(stand_in, past)
    mates = placed.filter(each => past is some(was) and previous.get(each.id)?.leader == was.leader)

    var leader = target.id
    if @group_for(spot, mates) is some(group) {
      @groups[group].members.push(target)
      leader = @groups[group].members[0].id
    } else {
      @groups.insert(@place_in_order(spot), Group { spot, members: [target] })
    }

    @history[target.id] = History { leader, detour: spot.detour, stand_in }
    placed.push(target)
  }
}

// Nudges markers one way, clockwise or not, until none is too close to its neighbor.
fn Model.pushed(self, steps: [Int], is_clockwise: Bool) -> List<Int> {
  style = @scene.style
  radii = @groups.map(group => {
    pitch_of(@scene, if group.members.size == 1 { style.single_size } else { style.group_size }) / 2
  })

  var pushed = copy steps, is_settled = false
  while not is_settled {
    is_settled = true
    for i in 0..pushed.size {
      next = (i + 1) % pushed.size
      space = pushed[next] - pushed[i] + if next == 0 { @lap() } else { 0 }
      overlap = radii[i] + radii[next] - space
      if overlap <= 0 { continue }
      if is_clockwise { pushed[next] += overlap } else { pushed[i] -= overlap }
      is_settled = false
    }
  }

  pushed
}

// Markers end up halfway between all giving way clockwise and all giving way counterclockwise.
fn Model.centers(self) -> List<Pixel> {
  earliest = @pushed(@groups.map(group => group.spot.low), true)
  latest = @pushed(@groups.map(group => group.spot.high), false)
  wishes = List.filled_by(@groups.size, i => @groups[i].spot.anchor.clamp(earliest[i], latest[i]))
  (forward, backward) = (@pushed(wishes, true), @pushed(wishes, false))
  List.filled_by(
    @groups.size,
    i => @steps[(forward[i] + backward[i]).floor_div(2).floor_mod(@lap())],
  )
}

// Targets move, near or far, and some leave, come back or change their priority.
fn next_frame(all: Scene, edit rng: random.Rng) -> Scene {
  var next = all.shaken(edit rng, [3.0, 15.0, 60.0][rng.below(3)])
  for edit target in next.targets {
    if rng.below(20) == 0 { target.priority = rng.below(4) }
  }

  next
}

test "targets are grouped and placed as the model says, frame after frame" (seed: u32) {
  var rng = random.new(seed)
  var scene = random_scene(edit rng), layout = Layout.empty()
  scene.style.stickiness = rng.below(24)
  var model = Model(scene)

  // If the only opening lies between two steps then there's one marker, which scenes.tests covers.
  if not model.is_open.has(true) { return }

  for _ in 0..5 {
    scene = next_frame(scene, edit rng)
    targets = scene.targets.filter(_ => rng.below(20) > 0)
    layout = Scene { ..scene, targets }.place(layout)
    model.place(targets)
    expect layout.markers.map(marker => marker.members.map(member => member.id))
      == model.groups.map(group => group.members.map(member => member.id))
    expect layout.markers.map(marker => marker.center) == model.centers()
  }
}
