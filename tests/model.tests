// Compares whole layouts with a slow, plain model that shares no code with the package. The model
// lists every step of the rim, and walks or searches where the package calculates.

import offscreen { Extent, Layout, Pixel, Rect, Style, Target }
import random
import ./examples
import ./helpers { Box, Scene, box_around, box_of, ids, leaders_of, next_held, random_scene }

// Where a target is projected, the open step that it goes to, and how far it may slide from there.
// It comes in the order as if its aim were `lag` steps on.
data Spot {
  aim: Int,
  anchor: Int,
  detour: Int,
  low: Int,
  high: Int,
  lag: Int = 0,
  is_queued: Bool = false,
}

// `dodge` is how far a large marker went to clear an area. If it came past others as it got in,
// then later ones start looking for their places as if it had the `key` of the last of those.
data Group {
  spot: Spot,
  members: List<Target>,
  stand: Stand,
  is_shrunk: Bool,
  dodge: Int = 0,
  key: (Int, Int) = (0, 0),
}

fn Spot.key(self) -> (Int, Int) { (@anchor, -@detour) }

fn Group.shifted(self, steps: Int) -> Group {
  Stand { wish, low, high, .. } = @stand
  stand = Stand { ..@stand, wish: wish + steps, low: low + steps, high: high + steps }
  Group { ..self, stand, spot: Spot { ..@spot, anchor: @spot.anchor + steps } }
}

// The room that a marker takes, the step that it would like, and how far it may slide. Others have
// to leave it `spare` more than usual, unless it's splitting off in a queue that they're in too.
data Stand {
  room: Extent,
  radius: Int,
  wish: Int,
  low: Int,
  high: Int,
  queue: Queue?,
  spare: Int = 0,
  splits_in_queue: Bool = false,
}

// The end of a blocked stretch that a target takes: its step, and 1 or -1 for the way there.
type Queue = (Int, Int)

fn Spot.queue(self) -> Queue? {
  if @detour == 0 { none } else { (@anchor, @detour.sign()) }
}

fn Stand.excuses(self, other: Stand) -> Bool { @splits_in_queue and other.queue == @queue }

data History { leader: Int, detour: Int, stand_in: Target, lagging_aim: Int, is_queued: Bool }

// How a large marker fared: where a plain one would have stood, and how far it went from there.
type Outcome = unshrunk | blocked | crowded
data Attempt { anchor: Int, detour: Int, outcome: Outcome }

// A held marker stays at `step`, though its room may be up to `give` away. It comes in the order as
// if it had an anchor that's `ahead` of that step, and this detour.
data Pin { id: Int, step: Int, give: Int, ahead: Int, detour: Int, is_shrunk: Bool }

// `steps` has the pixels that a marker may stand on, clockwise from the top left corner.
data Model {
  scene: Scene,
  steps: List<Pixel>,
  is_open: List<Bool>,
  corners: [Int; 4],
  groups: List<Group> = [],
  history: Map<Int, History> = Map(),
  attempts: Map<Int, Attempt> = Map(),
  pin: Pin? = none,

  // Pairs of markers that have passed each other, by their leaders' ids and whether they're shrunk.
  passes: Set<((Int, Bool), (Int, Bool))> = Set(),
  last_passes: Set<((Int, Bool), (Int, Bool))> = Set(),
}

fn pitch_of(scene: Scene, size: Int) -> Int { (size + scene.style.gap).round_up(2) }

fn Model.new(scene: Scene) -> Model {
  track = scene.track()
  (left, top) = (track.left.to_int_clamped(), track.top.to_int_clamped())
  (right, bottom) = (track.right.to_int_clamped(), track.bottom.to_int_clamped())
  across = stops_along(right - left, pitch_of(scene, scene.larger_size()))
  down = stops_along(bottom - top, pitch_of(scene, scene.larger_size()))
  steps = across.map(n => Pixel { x: left + n, y: top })
    + down.map(n => Pixel { x: right, y: top + n })
    + across.map(n => Pixel { x: right - n, y: bottom })
    + down.map(n => Pixel { x: left, y: bottom - n })
  corners = [0, across.size, steps.size / 2, steps.size - down.size]
  Model { scene, steps, corners, is_open: steps.map(at => scene.is_open_at(F64(at.x), F64(at.y))) }
}

// Within a marker's width of a corner, only every second pixel is a step.
fn stops_along(length: Int, pitch: Int) -> List<Int> {
  List.filled_by(length, n => n).filter(n => {
    if length < 2 * pitch { return n % 2 == 0 and n < length - 1 }
    if n < pitch { n % 2 == 0 } else { n <= length - pitch or (length - n) % 2 == 0 }
  })
}

fn Model.lap(self) -> Int { @steps.size }

fn Model.is_open_at(self, step: Int) -> Bool { @is_open[step.floor_mod(@lap())] }

// The first step at or after the pixel where a line from the middle to the target meets the track.
fn Model.aim_of(self, target: Target) -> Int {
  track = @scene.track()
  (width, height) = (track.right - track.left, track.bottom - track.top)
  (dx, dy) = (target.x - track.left - width / 2.0, target.y - track.top - height / 2.0)
  scale = min(width / 2.0 / dx.abs(), height / 2.0 / dy.abs())
  crossing = Pixel {
    x: (track.left + width / 2.0 + dx * scale).round().to_int_clamped(),
    y: (track.top + height / 2.0 + dy * scale).round().to_int_clamped(),
  }

  for step, pixel in @steps {
    next = (step + 1) % @lap()
    if crossing != pixel and is_between(crossing, pixel, @steps[next]) { return next }
  }

  panic("the line didn't meet the track")
}

fn is_between(pixel: Pixel, a: Pixel, b: Pixel) -> Bool {
  min(a.x, b.x) <= pixel.x <= max(a.x, b.x) and min(a.y, b.y) <= pixel.y <= max(a.y, b.y)
}

fn Model.spot_of(self, target: Target, past: History?) -> Spot {
  style = @scene.style
  aim = @aim_of(target)
  var ahead = 0, behind = 0
  while not @is_open_at(aim + ahead) { ahead += 1 }
  while not @is_open_at(aim - behind) { behind += 1 }

  // If the target was behind this stretch last time, then the choice is made as if it were
  // `stickiness` nearer to the end that it took.
  var shift = 0
  if past is some(was) {
    moved = (@aim_of(was.stand_in) - aim).floor_mod(@lap())
    if moved < ahead or @lap() - moved < behind { shift = style.stickiness * was.detour.sign() }
  }

  detour = if ahead - shift <= behind + shift { ahead } else { -behind }
  anchor = (aim + detour).floor_mod(@lap())

  slide = min(style.max_slide, @lap())
  var low = anchor, high = anchor
  while anchor - low < slide and @is_open_at(low - 1) { low -= 1 }
  while high - anchor < slide and @is_open_at(high + 1) { high += 1 }

  // While a marker is pinned, the order lags by up to three steps, unless the target has jumped.
  lag = if @pin is not none and past is some(was) { @shorter_way(aim, was.lagging_aim) } else { 0 }

  // A target that goes behind a stretch has to be more than two steps in, to count as queued.
  is_queued = detour.abs() > if past?.is_queued == false { 2 } else { 0 }
  Spot {
    aim,
    anchor,
    detour,
    low,
    high,
    is_queued,
    lag: if lag.abs() > 9 { 0 } else { lag.clamp(-3, 3) },
  }
}

// Returns the spot with the anchor and the detour that it would have, if its aim were `lag` steps
// on.
fn Model.lagged(self, spot: Spot) -> Spot {
  if spot.lag == 0 { return spot }
  ahead = spot.lag - spot.detour
  walked = ahead.sign() * @walk(@scene.room_for(none), spot.anchor, ahead.sign(), ahead.abs())
  Spot { ..spot, anchor: spot.anchor + walked, detour: walked - ahead }
}

fn Model.separation(self, spot: Spot, group: Int) -> Int {
  ahead = (@groups[group].spot.aim - spot.aim).floor_mod(@lap())
  min(ahead, @lap() - ahead)
}

// A tie goes to the marker that's counterclockwise from the spot.
fn Model.nearest(self, spot: Spot) -> Int? {
  List.filled_by(@groups.size, group => group).min_by(group => {
    (@separation(spot, group), (spot.aim - @groups[group].spot.aim).floor_mod(@lap()))
  })
}

// The index counts on through the laps before and after.
fn Model.group_at(self, at: Int) -> Group {
  @groups[at.floor_mod(@groups.size)].shifted(at.floor_div(@groups.size) * @lap())
}

// Whether a marker stands past one whose key comes later. Going around an area has to have taken it
// clear of the other, now or in the frames since they last changed places. Returns none if it has
// only just got clear, by less than `margin`.
fn Model.has_passed(edit self, first: Group, second: Group, margin: Int) -> Bool? {
  if first.stand.wish <= second.stand.wish or max(first.dodge, -second.dodge) <= 0 { return false }

  pair = ((first.members[0].id, first.is_shrunk), (second.members[0].id, second.is_shrunk))
  rooms = [Stand { ..second.stand, radius: 0 }, Stand { ..first.stand, radius: 0 }]
  if not @last_passes.has(pair) {
    if not @is_ahead(rooms, [second.stand.wish, first.stand.wish], 0, 1) { return false }
    if not @is_ahead(rooms, [second.stand.wish, first.stand.wish - margin], 0, 1) { return none }
  }

  @passes.add(pair)
  true
}

fn Model.stands_before(edit self, other: Group, new: Group, margin: Int) -> Bool? {
  // Markers that are more important than the held one are ordered as if it weren't.
  lags = @pin?.id == new.members[0].id or @group_led_by(@pin?.id) is not none
  keys = [other.spot, new.spot].map(spot => if lags { @lagged(spot).key() } else { spot.key() })
  if keys[0] < keys[1] {
    not try @has_passed(other, new, margin)
  } else {
    @has_passed(new, other, margin)
  }
}

// Returns a new group and its index in the order, if there's room for it there.
fn Model.entering(edit self, new: Group, spare: Int) -> (Int, Group)? {
  (count, start) = (@groups.size, @groups.count(group => group.key < new.spot.key()))
  var at = start
  while at < start + count and try @stands_before(@group_at(at), new, min(spare, 3)) { at += 1 }
  while start - count < at <= start
      and not try @stands_before(@group_at(at - 1), new, min(spare, 3)) {
    at -= 1
  }

  var group = Group { ..new, key: new.spot.key() }
  if at != start {
    last = at - Int(at > start)
    laps = last.floor_div(count)
    group = Group { ..new.shifted(-laps * @lap()), key: @group_at(last).key }
    at -= laps * count
  }

  // Being in a queue never asks more of a marker.
  stand = Stand { ..group.stand, spare }
  fits = @has_room_for(at, stand)
    or (stand.splits_in_queue and @has_room_for(at, Stand { ..stand, splits_in_queue: false }))
  group.stand.splits_in_queue = false
  if fits { (at, group) } else { none }
}

// Unrolls the loop, and packs in a lap of markers, the new one, and then the same lap again.
fn Model.has_room(self, at: Int, stand: Stand) -> Bool {
  (pitch, spare) = (pitch_of(@scene, @scene.larger_size()), stand.spare)
  if (@groups.size + 1) * pitch + 2 * spare > @lap() { return false }

  limits = @groups.map(group => (group.stand.low, group.stand.high))
  before = limits[at..].map(((low, high)) => (low - @lap(), high - @lap())) + limits[..at]
  after = limits[at..] + limits[..at].map(((low, high)) => (low + @lap(), high + @lap()))
  var step = -9 * @lap()
  for i, (low, high) in before + [(stand.low, stand.high)] + after {
    is_beside_new = i == before.size or i == before.size + 1
    step = max(low, step + pitch + if is_beside_new and @groups.size > 0 { spare } else { 0 })
    if step > high { return false }
  }

  true
}

fn Model.center_at(self, room: Extent, step: Int) -> Pixel? {
  @scene.moved_inward(@steps[step.floor_mod(@lap())], room)
}

fn Model.outline_at(self, room: Extent, step: Int) -> Box? {
  box_around(try @center_at(room, step), room.width, room.height)
}

// Counts the steps that a marker can take one way, up to a limit, before it's blocked.
fn Model.walk(self, room: Extent, from: Int, way: Int, limit: Int) -> Int {
  var taken = 0
  while taken < min(limit, @lap()) and @fits_at(room, from + way * (taken + 1)) { taken += 1 }
  taken
}

fn Model.fits_at(self, room: Extent, step: Int) -> Bool {
  @outline_at(room, step) is some(outline) and @scene.is_unblocked(outline)
}

// Returns 1 or -1 if the marker left the same blocked stretch last time, and otherwise 0.
fn Model.last_way_out(self, room: Extent, anchor: Int, last: Attempt?) -> Int {
  was = last else return 0
  is_same = [1, -1].any(
    way => (way * (was.anchor - anchor)).floor_mod(@lap()) < @steps_out(room, anchor, way)
  )
  if is_same { was.detour.sign() } else { 0 }
}

fn Model.steps_out(self, room: Extent, from: Int, way: Int) -> Int {
  var steps = 0
  while steps < @lap() and not @fits_at(room, from + way * steps) { steps += 1 }
  steps
}

// The steps from a plain marker's anchor to where a large one fits, if that's in reach.
fn Model.detour_for(self, room: Extent, anchor: Int, last: Attempt?) -> Int? {
  reach = max(room.width, room.height) / 2
  (ahead, behind) = (@steps_out(room, anchor, 1), @steps_out(room, anchor, -1))
  shift = @scene.style.stickiness * @last_way_out(room, anchor, last)
  plain = @scene.room_for(none)
  choices = if ahead - shift <= behind + shift { [ahead, -behind] } else { [-behind, ahead] }
  choices
    .filter(detour => {
      @fits_at(room, anchor + detour) and detour.abs() <= @walk(plain, anchor, detour.sign(), reach)
    })
    .first()
}

// Whether the marker's opening would still be in reach, if its anchor moved `spare` either way.
fn Model.is_in_easy_reach(self, room: Extent, anchor: Int, detour: Int, spare: Int) -> Bool {
  [1, -1].all(way => {
    drifted = @walk(@scene.room_for(none), anchor, way, spare)
    followed = way * detour + @walk(room, anchor + detour, way, spare)
    drifted - followed <= max(room.width, room.height) / 2
  })
}

// Counts the corners from step 0 up to a step, so 0 is the top, 1 is the right, and 4 the top
// again.
fn Model.side_of(self, step: Int) -> Int {
  4 * step.floor_div(@lap()) + @corners.count(corner => corner <= step.floor_mod(@lap())) - 1
}

// Whether marker j is clear of marker i, on its clockwise side. The model's scenes leave room for
// those on opposite sides to pass.
fn Model.is_ahead(self, stands: [Stand], steps: [Int], i: Int, j: Int) -> Bool {
  (a, a_step, b, b_step) = (stands[i], steps[i], stands[j], steps[j] + @lap() * Int(j < i))
  spare = spare_between(stands, i, j)
  if b_step - a_step < a.radius + b.radius + spare { return false }
  if a.room == @scene.room_for(none) and b.room == a.room { return true }

  (first, last) = (@side_of(a_step - 1), @side_of(b_step))
  if last - first >= 2 { return true }
  behind = @outline_at(a.room, a_step) else panic("a marker is too large")
  ahead = @outline_at(b.room, b_step) else panic("a marker is too large")
  spaces = [
    ahead.left - behind.right,
    ahead.top - behind.bottom,
    behind.left - ahead.right,
    behind.top - ahead.bottom,
  ]
  max(spaces[first.floor_mod(4)], spaces[last.floor_mod(4)]) >= F64(@scene.style.gap + spare)
}

// A marker needs no room to spare from one that's beyond another of at least its own size.
fn spare_between(stands: [Stand], i: Int, j: Int) -> Int {
  Stand { room, spare, .. } = if stands[i].spare > 0 { stands[i] } else { stands[j] }
  if spare == 0 or stands[i].excuses(stands[j]) or stands[j].excuses(stands[i]) { return 0 }
  between = if i < j { copy stands[i + 1..j] } else { stands[i + 1..] + stands[..j] }
  if between.any(each => each.room.width >= room.width and each.room.height >= room.height) {
    0
  } else {
    spare
  }
}

// Whether all the markers fit with a new one, and still do if half of its spare room is used to
// bring the others' limits toward it.
fn Model.has_room_for(self, at: Int, stand: Stand) -> Bool {
  if @groups.is_empty() { return true }
  others = @groups.map(group => group.stand)
  stands = others[..at] + [stand] + others[at..]
  if not stand.splits_in_queue and stands.all(each => each.room == @scene.room_for(none)) {
    return @has_room(at, stand)
  }

  earliest = @pushed(stands, stands.map(each => each.low), true) else return false
  for i, each in stands {
    if earliest[i] > each.high { return false }
  }

  // It mustn't be a marker that would be turned down if it needed only half of the stickiness.
  half = @scene.style.stickiness / 2
  if stand.spare > half > 0 and not @has_room_for(at, Stand { ..stand, spare: half }) {
    return false
  }

  @fits_once_closed_in(at, stand, 0) and @fits_once_closed_in(at, stand, stand.spare / 2)
}

fn Model.fits_once_closed_in(self, at: Int, stand: Stand, drift: Int) -> Bool {
  others = @groups.map(group => group.stand)
  eased = others[..at] + [Stand { ..stand, spare: stand.spare - drift }] + others[at..]
  behind = @closed_in(at, eased[at], drift, 1) else return false
  ahead = @closed_in(at, eased[at], drift, -1) else return false
  indexes = List.filled_by(eased.size, i => i).filter(i => i != at)
  List.filled_by(stand.high - stand.low + 1, n => stand.low + n).any(step => {
    indexes.all(i => @is_ahead(eased, behind[..at] + [step] + behind[at..], i, at))
      and indexes.all(i => @is_ahead(eased, ahead[..at] + [step] + ahead[at..], at, i))
  })
}

// How far the others can back away from a new marker, once their limits have come `drift` steps one
// way. Those beside it in its queue don't drift, but keep its spare room from the rest.
fn Model.closed_in(self, at: Int, stand: Stand, drift: Int, way: Int) -> List<Int>? {
  others = @groups.map(group => group.stand)
  drifts = others.map(each => if stand.excuses(each) { 0 } else { way * drift })
  var steps = try @drifted(others, drifts, way)
  by_nearness =
    List.filled_by(others.size, n => (at - way * n - Int(way > 0)).floor_mod(others.size))
  queued = by_nearness.find_where(i => not stand.excuses(others[i])) else others.size
  for i in reverse by_nearness[..queued] {
    var stands = copy others
    stands[i] = Stand { ..others[i], spare: stand.spare, splits_in_queue: true }
    while not @is_past_all(stands, steps, i, way) { steps[i] += way }
  }

  steps
}

// Moves the markers' limits, and pushes the markers that way from the near ones. A marker ignores a
// push that would take it where the others have no room.
fn Model.drifted(self, stands: [Stand], drifts: [Int], way: Int) -> List<Int>? {
  (lows, highs) = (stands.map(each => each.low), stands.map(each => each.high))
  (near, far) = if way > 0 { (lows, highs) } else { (highs, lows) }
  now = @settled(stands, near, way > 0)
  starts = List.filled_by(stands.size, i => way * max(way * now[i], way * (near[i] + drifts[i])))
  ends = try @pushed(stands, List.filled_by(stands.size, i => far[i] + drifts[i]), way < 0)

  var steps = copy starts
  for _ in 0..100 {
    before = copy steps
    for i in List.filled_by(stands.size, i => i).sorted_by(i => way * i) {
      steps[i] = starts[i]
      while not @is_past_all(stands, steps, i, way) { steps[i] += way }
      if way * steps[i] > way * ends[i] { steps[i] = starts[i] }
    }

    if steps == before { return steps }
  }

  none
}

fn Model.is_past_all(self, stands: [Stand], steps: [Int], i: Int, way: Int) -> Bool {
  List.filled_by(stands.size, j => j).all(j => {
    j == i or if way > 0 { @is_ahead(stands, steps, j, i) } else { @is_ahead(stands, steps, i, j) }
  })
}

// Returns the group that a target would start, at its own size or shrunk, if there's room for one.
fn Model.new_group(
  edit self,
  target: Target,
  spot: Spot,
  spare: Int,
  splits_in_queue: Bool,
  last: Attempt?,
) -> (Int, Group)? {
  (style, room) = (@scene.style, @scene.room_for(target.size))
  radius = pitch_of(@scene, @scene.larger_size()) / 2
  plain = Stand {
    room: @scene.room_for(none),
    radius,
    wish: spot.anchor,
    low: spot.low,
    high: spot.high,
    queue: spot.queue(),
    splits_in_queue,
  }

  group = Group { spot, members: [target], stand: plain, is_shrunk: room != plain.room }
  if room == plain.room { return @entering(group, spare) }

  needed = if last is some(was) and @must_wait(room, was) { style.stickiness } else { spare }
  detour = @detour_for(room, spot.anchor, last)
  var attempt = Attempt { anchor: spot.anchor, detour: detour else 0, outcome: :unshrunk }
  @attempts[target.id] = attempt

  attempt.outcome = :blocked
  has_turned = attempt.detour * @last_way_out(room, spot.anchor, last) < 0
  ease = if has_turned { style.stickiness } else { needed }

  // It would pass a held marker where that stands in the order, and not where its target is.
  is_passing = @groups.any(other => {
    @shorter_way(other.spot.anchor - other.spot.detour, spot.aim).abs() < min(needed, 6)
  })

  if detour is some(steps) and @is_in_easy_reach(room, spot.anchor, steps, ease) {
    wish = plain.wish + steps
    (back, forth) = (@walk(room, wish, -1, style.max_slide), @walk(room, wish, 1, style.max_slide))
    stand = Stand { ..plain, room, wish, low: wish - back, high: wish + forth }
    large = Group { ..group, stand, is_shrunk: false, dodge: steps }
    unexcused = Group { ..large, stand: Stand { ..stand, splits_in_queue: false } }
    var full = @entering(if spare > 0 { large } else { unexcused }, needed)

    // One that would otherwise merge is treated as if it were splitting off.
    if full is none and @entering(group, spare) is none { full = @entering(large, needed) }
    if not is_passing and full is not none { return full }

    attempt.outcome = :crowded
  }

  fallback = @entering(group, spare)
  if fallback is not none { @attempts[target.id] = attempt }
  fallback
}

// A shrunk marker needs the stickiness to spare, unless what blocked it has gone.
fn Model.must_wait(self, room: Extent, last: Attempt) -> Bool {
  if last.outcome != :blocked { return last.outcome == :crowded }
  detour = @detour_for(room, last.anchor, last) else return true
  not @is_in_easy_reach(room, last.anchor, detour, @scene.style.stickiness)
}

// Returns the group that a target would join, if there is one. Unless it's too close to that, this
// also returns the room that it needs to spare, to get a marker of its own.
fn Model.choices_for(self, spot: Spot, mates: [Target]) -> (Int?, Int?) {
  style = @scene.style
  nearest = @nearest(spot) else return (none, 0)
  least = @separation(spot, nearest)
  first_mate =
    mates.first() else return (nearest, if least > style.merge_distance { 0 } else { none })

  pulls = @groups.map(group => style.stickiness / if mates.has(group.members[0]) { 1 } else { 2 })
  home = @groups.find_where(group => group.members.has(first_mate)) else panic("a mate was lost")
  if @separation(spot, home) <= style.merge_distance + pulls[home] { return (home, none) }

  is_led_by_mate = mates.has(@groups[home].members[0])
  is_held = is_led_by_mate and @separation(spot, home) <= least + style.stickiness
  host = if is_held { home } else { nearest }
  (host, if least > style.merge_distance + pulls[host] { pulls[host] } else { none })
}

// Whether a member takes the same end of a stretch as its leader, or as the one that it would join.
fn Model.splits_in_queue(self, spot: Spot, mates: [Target], host: Int?) -> Bool {
  home = @groups.find_where(group => mates.first() is some(mate) and group.members.has(mate))
  spot.is_queued
    and @scene.style.max_slide >= 2
    and [home, host].any(
      each => each is some(at)
        and @groups[at].spot.is_queued
        and @groups[at].stand.queue == spot.queue()
    )
}

// A target is projected by way of a stand-in, which only moves when it's more than a pixel behind.
fn dragged(stand_in: Target, target: Target) -> Target {
  (dx, dy) = (target.x - stand_in.x, target.y - stand_in.y)
  x = if dx > 1.0 { target.x - 1.0 } else if dx < -1.0 { target.x + 1.0 } else { stand_in.x }
  y = if dy > 1.0 { target.y - 1.0 } else if dy < -1.0 { target.y + 1.0 } else { stand_in.y }
  Target { ..target, x, y }
}

fn Model.shorter_way(self, from: Int, to: Int) -> Int {
  ahead = (to - from).floor_mod(@lap())
  if ahead < @lap() / 2 { ahead } else { ahead - @lap() }
}

fn Model.can_all_fit(self, stands: [Stand]) -> Bool {
  earliest = @pushed(stands, stands.map(stand => stand.low), true) else return false
  List.filled_by(stands.size, i => earliest[i] <= stands[i].high).all(fits => fits)
}

// Pins a marker where it is. Its room is at the nearest step where the others could leave it that,
// and it stays between the same two neighbors.
fn Model.pin_for(self, at: Int) -> Pin {
  Group { members, stand, is_shrunk, .. } = @groups[at]
  spot = @lagged(@groups[at].spot)
  step = @final_steps()[at]
  var stands = @groups.map(group => group.stand), give = 0
  loop {
    stands[at] = Stand { ..stand, low: step + give, high: step + give }
    if stand.low <= step + give <= stand.high and @can_all_fit(stands) { break }
    give = if give > 0 { -give } else { 1 - give }
  }

  // A neighbor that went around an area to pass it counts from where it went.
  [before, after] = [-1, 1].map(way => {
    other = @group_at(at + way)
    has_passed = other.dodge != 0 and (@lagged(other.spot).key() < spot.key()) == (way > 0)
    if has_passed and way * other.stand.wish > way * step {
      other.stand.wish
    } else {
      @lagged(other.spot).anchor
    }
  }) else panic("there are two ways")

  detour = if before == after { spot.detour } else if step <= before { -@lap() } else { @lap() }
  Pin { id: members[0].id, step, give, ahead: step.clamp(before, after) - step, detour, is_shrunk }
}

// Returns the group that a held target leads, if the more important ones can give way. They go to
// its other side if they have to.
fn Model.held_group(edit self, target: Target, own_spot: Spot, pin: Pin) -> (Int, Group)? {
  (plain, own) = (@scene.room_for(none), @scene.room_for(target.size))
  pitch = pitch_of(@scene, @scene.larger_size())
  (back, forth) = (@walk(plain, pin.step, -1, @lap()), @walk(plain, pin.step, 1, @lap()))
  kept = if forth < pitch + min(pin.give, 0) {
    (forth, -@lap())
  } else if back < pitch - max(pin.give, 0) {
    (-back, @lap())
  } else {
    (pin.ahead, pin.detour)
  }

  others = @groups.flat_map(group => {
    spot = @lagged(group.spot)
    [0, 1].map(less => (@shorter_way(pin.step, spot.anchor), spot.detour - less))
  })

  for (ahead, detour) in [kept] + ([(0, @lap())] + others).sorted_by(each => each.0.abs()) {
    anchor = (pin.step + @shorter_way(0, ahead).clamp(-back, forth)).floor_mod(@lap())
    wish = anchor + @shorter_way(anchor, pin.step)
    (low, high) = (wish + min(pin.give, 0), wish + max(pin.give, 0))
    spot = Spot { ..own_spot, anchor, detour, low, high, lag: 0 }
    stand = Stand {
      room: if pin.is_shrunk { plain } else { own },
      radius: pitch / 2,
      wish,
      low,
      high,
      queue: own_spot.queue(),
    }

    group = Group { spot, members: [target], stand, is_shrunk: pin.is_shrunk }
    least = @entering(group, 0) else continue
    may_grow =
      pin.is_shrunk and @center_at(own, wish) == @center_at(plain, wish) and @fits_at(own, wish)
    if not may_grow { return least }

    grown = Group { ..group, stand: Stand { ..stand, room: own }, is_shrunk: false }
    return @entering(grown, @scene.style.stickiness) else least
  }

  none
}

fn Model.group_led_by(self, id: Int?) -> Int? {
  @groups.find_where(group => group.members[0].id == id)
}

// The center of the marker that a target leads, and whether it's shrunk.
fn Model.looks_of(self, id: Int?) -> (Pixel, Bool)? {
  at = try @group_led_by(id)
  (@centers()[at], @groups[at].is_shrunk)
}

// Returns the next frame.
fn Model.then(self, targets: [Target], held: Int?) -> Model {
  var unheld = Model { ..self, pin: none }
  unheld.place(targets)
  at = @group_led_by(held) else return unheld
  if @pin?.id != held and unheld.looks_of(held) == @looks_of(held) { return unheld }

  pin = if @pin is some(kept) and kept.id == held { kept } else { @pin_for(at) }
  for give in [pin.give, 0] {
    var next = Model { ..self, pin: Pin { ..pin, give } }
    next.place(targets)
    Group { spot, is_shrunk, .. } = next.groups[next.group_led_by(held) else continue]
    if not next.can_all_fit(next.closed_up()) { continue }
    ahead = @shorter_way(pin.step, spot.anchor)
    next.pin = Pin { ..pin, give, ahead, detour: spot.detour, is_shrunk }
    return next
  }

  unheld
}

fn Model.place(edit self, targets: [Target]) {
  view = box_of(@scene.viewport)
  hidden = targets.filter(target => not view.holds(target.x, target.y))
  previous = replace(edit @history, Map())
  last_attempts = replace(edit @attempts, Map())
  @last_passes = replace(edit @passes, Set())
  @groups = []

  var placed = List<Target>()
  for target in hidden.sorted_by(each => (-each.priority, each.id)) {
    past = previous.get(target.id)
    stand_in = if past is some(was) { dragged(was.stand_in, target) } else { target }
    spot = @spot_of(stand_in, past)
    mates = placed.filter(each => past is some(was) and previous.get(each.id)?.leader == was.leader)

    var leader = target.id
    (host, spare) = @choices_for(spot, mates)
    last = last_attempts.get(target.id)
    var led: (Int, Group)? = none
    if spare is some(needed) {
      led = if @pin is some(pin) and pin.id == target.id {
        @held_group(target, spot, pin)
      } else {
        @new_group(target, spot, needed, @splits_in_queue(spot, mates, host), last)
      }
    }

    if led is some((at, group)) {
      @groups.insert(at, group)
    } else {
      group = host else panic("the first marker didn't fit")
      @groups[group].members.push(target)
      leader = @groups[group].members[0].id
    }

    @history[target.id] = History {
      leader,
      detour: spot.detour,
      stand_in,
      lagging_aim: spot.aim + spot.lag,
      is_queued: spot.is_queued,
    }

    placed.push(target)
  }
}

// Nudges markers one way, clockwise or not, until none is too close to another. Returns none if one
// has to go three laps, since they're then chasing one another around the rim.
fn Model.pushed(self, stands: [Stand], steps: [Int], is_clockwise: Bool) -> List<Int>? {
  var pushed = copy steps, is_settled = false
  while not is_settled {
    is_settled = true
    for i, a in stands {
      for j, b in stands {
        while i != j and not @is_ahead(stands, pushed, i, j) {
          if is_clockwise { pushed[j] += 1 } else { pushed[i] -= 1 }
          if max(pushed[j] - steps[j], steps[i] - pushed[i]) > 3 * @lap() { return none }
          is_settled = false
        }
      }
    }
  }

  pushed
}

// Plain squares close up to their actual sizes, and a held marker no longer has any give.
fn Model.closed_up(self) -> List<Stand> {
  style = @scene.style
  @groups.map(group => {
    var stand = group.stand
    if @pin?.id == group.members[0].id {
      stand = Stand { ..stand, low: stand.wish, high: stand.wish }
    }

    if group.members[0].size is not none and not group.is_shrunk { return stand }
    size = if group.members.size == 1 { style.single_size } else { style.group_size }
    Stand { ..stand, radius: pitch_of(@scene, size) / 2 }
  })
}

// Markers end up where all giving way clockwise meets all giving way counterclockwise, as both
// start from farther and farther back. Among plain markers, that's halfway between the two.
fn Model.final_steps(self) -> List<Int> {
  stands = @closed_up()
  earliest = @settled(stands, stands.map(stand => stand.low), true)
  latest = @settled(stands, stands.map(stand => stand.high), false)
  wishes = List.filled_by(stands.size, i => stands[i].wish.clamp(earliest[i], latest[i]))
  var steps = @settled(stands, wishes, false), back = 0, have_met = false
  while not have_met {
    forward = @settled(stands, wishes.map(wish => wish - back), true)
    backward = @settled(stands, wishes.map(wish => wish + back), false)
    (have_met, back) = (true, back + 1)
    for i in 0..steps.size {
      if stands.all(stand => stand.room == @scene.room_for(none)) {
        steps[i] = (forward[i] + backward[i]).floor_div(2)
      } else {
        steps[i] = max(steps[i], min(forward[i], backward[i]))
        if forward[i] > backward[i] { have_met = false }
      }
    }
  }

  steps
}

fn Model.centers(self) -> List<Pixel> {
  steps = @final_steps()
  List.filled_by(
    steps.size,
    i => @center_at(@groups[i].stand.room, steps[i]) else panic("a marker is too large"),
  )
}

fn Model.settled(self, stands: [Stand], steps: [Int], is_clockwise: Bool) -> List<Int> {
  @pushed(stands, steps, is_clockwise) else panic("the markers don't fit")
}

// Targets move, near or far, and some leave, come back or change their priority.
fn next_frame(all: Scene, edit rng: random.Rng) -> Scene {
  var next = all.shaken(edit rng, [3.0, 15.0, 60.0][rng.below(3)])
  for edit target in next.targets {
    if rng.below(20) == 0 { target.priority = rng.below(4) }
  }

  next
}

test "targets are grouped and placed as the model says, frame after frame" (seed: u32) {
  var rng = random.new(seed)
  var scene = random_scene(edit rng)
  scene.style.stickiness = rng.below(24)
  expect_as_modeled(scene, edit rng)
}

test "targets with sizes are grouped, shrunk and placed as the model says" (seed: u32) {
  expect_sizes_as_modeled(seed)
}

test "a held marker and its neighbors are placed as the model says" (seed: u32) {
  var rng = random.new(seed)
  var scene = random_scene(edit rng)
  scene.style.stickiness = rng.below(24)
  scene.targets.truncate(30)
  expect_as_modeled(scene, edit rng, true)
}

test "a held marker among sized ones is placed as the model says" (seed: u32) {
  expect_sizes_as_modeled(seed, true)
}

test "markers that go around panels are placed as the model says, held or not" (seed: u32) {
  expect_sizes_as_modeled(seed, seed % 2 == 0, true)
}

fn expect_sizes_as_modeled(seed: u32, holds: Bool = false, has_panels: Bool = false) {
  var rng = random.new(seed)
  var scene = random_scene(edit rng, true)
  if has_panels { scene = scene.with_panels(edit rng) }
  scene.style.stickiness = rng.below(24)

  // The model takes a step at a time, so these keep it quick.
  scene.style.max_slide = rng.below(60)
  scene.targets.truncate(12)
  expect_as_modeled(scene.with_room_to_pass(), edit rng, holds)
}

fn expect_as_modeled(take scene: Scene, edit rng: random.Rng, holds: Bool = false) {
  var model = Model(scene), layout = Layout.empty(), held: Int? = none

  // If the only opening lies between two steps then there's one marker, which scenes.tests covers.
  if not model.is_open.has(true) { return }

  for _ in 0..5 {
    scene = next_frame(scene, edit rng)
    targets = scene.targets.filter(_ => rng.below(20) > 0)
    if holds { held = next_held(held, layout, edit rng) }
    layout = Scene { ..scene, targets }.place(layout, held)
    model = model.then(targets, held)
    model.expect_to_match(layout)
  }
}

fn Model.expect_to_match(self, layout: Layout) {
  expect layout.markers.map(marker => marker.members.map(member => member.id))
    == @groups.map(group => group.members.map(member => member.id))
  expect layout.markers.map(marker => marker.is_shrunk) == @groups.map(group => group.is_shrunk)
  expect layout.markers.map(marker => marker.center) == @centers()
}

// In the scenes below, long random runs once found that the package and the model disagreed. This
// compares the two on a scene, and then on one more frame, whose layout it returns.
fn modeled_after(first: Scene, targets: [Target], held: Int? = none) -> Layout {
  (model, layout) = (Model(first).then(first.targets, none), first.place())
  model.expect_to_match(layout)

  next = Scene { ..first, targets: copy targets }.place(layout, held)
  model.then(targets, held).expect_to_match(next)
  next
}

test "a marker gets into a full rim, if turning the others makes room at a corner" {
  targets = [
    examples.at(0, 1_055, 630, Extent { width: 5, height: 66 }),
    examples.at(1, 346, -406),
    examples.at(2, 981, -86),
    examples.at(3, -558, 456),
    examples.at(4, -86, -518),
    examples.at(5, 231, 650),
    examples.at(6, -461, -51),
  ]

  viewport = Rect { width: 104, height: 208 }
  empty = Scene { targets: [], viewport, style: Style { gap: 5, margin: 4 }, blocked: [] }
  expect modeled_after(empty, targets).markers.size == 7
}

test "a marker needs no room to spare from one that a larger neighbor holds off" {
  first = Scene {
    targets: [examples.at(1, -50, 308), examples.at(2, -56, 311)],
    viewport: Rect { width: 470, height: 352 },
    style: Style { single_size: 22, group_size: 23, gap: 7, max_slide: 7, stickiness: 5 },
    blocked: [],
  }

  tall = examples.at(0, -479, 757, Extent { width: 14, height: 161 })
  expect ids(modeled_after(first, [tall, examples.at(1, -50, 308), examples.at(2, -59, 254)]))
    == [[0], [1], [2]]
}

test "a marker that has got into a queue excuses no later one" {
  first = Scene {
    targets: [examples.at(2, 509, -303), examples.at(3, 474, -306)],
    viewport: Rect { width: 293, height: 395 },
    style: Style { single_size: 1, group_size: 8, gap: 6, merge_distance: 8 },
    blocked: [:area(Rect { x: 97, y: -27, width: 280, height: 177 })],
  }

  targets = [
    examples.at(0, 819, -557, Extent { width: 28, height: 49 }),
    examples.at(1, 1_098, 366, Extent { width: 12, height: 36 }),
    examples.at(2, 509, -303),
    examples.at(3, 378, -224),
  ]

  expect ids(modeled_after(first, targets)) == [[0], [1], [2, 3]]
}

test "a marker doesn't grow while it's about to change places with a held one" {
  tall = examples.at(1, -641, 357, Extent { width: 8, height: 60 })
  first = Scene {
    targets: [examples.at(0, -642, 365), tall],
    viewport: Rect { width: 324, height: 142 },
    style: Style { single_size: 3, group_size: 4, margin: 6, merge_distance: 0, stickiness: 4 },
    blocked: [],
  }

  expect leaders_of(modeled_after(first, [examples.at(0, -623, 305), tall], 0))
    == [(0, false), (1, true)]
}
