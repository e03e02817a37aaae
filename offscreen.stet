// Places markers around a viewport's rim for the targets outside it. Markers slide around corners
// and blocked areas, and merge when they crowd together.

pub module

// This is called on every frame, so a panic would end the user's program.
must not panic

import ./core/blocked as blocking { is_unblocked, zones_around }
import ./core/course { Course }
import ./core/geometry { Bounds, are_apart, is_near_origin }
import ./core/grouping { Groups, History, gather }
import ./core/holding { Hold, Pin }
import ./core/niches { Niche, exact_fits, nearest_pixel }
import ./core/openings { Openings, is_open, open_pixels }
import ./core/rim { Rim, apart_on_screen, clockwise_on_screen }
import ./core/seating { Seating, Stand }
import ./core/spacing { all_pairs_are_spaced }
import ./core/style as styles
import ./core/target as targeting { is_ranked, rank_off_screen }
import ./core/tracking { trail }

pub type Blocked = blocking.Blocked
pub type Coordinate = geometry.Coordinate
pub type Extent = styles.Extent
pub type Length = geometry.Length
pub type MarkerSize = styles.MarkerSize
pub type Pixel = geometry.Pixel
pub type Rect = geometry.Rect
pub type Side = blocking.Side
pub type Stretch = blocking.Stretch
pub type Style = styles.Style
pub type Target = targeting.Target

// A rectangle to draw, with an arrow that points at its leader.
pub data Marker {
  center: Pixel,

  // The width of the largest square that fits in the marker, which is all of a plain one.
  size: Int,

  // From the center to the leader, in radians. 0 is to the right, and it grows clockwise.
  angle: F64,

  // How far the leader is beyond the viewport's edge, in pixels.
  distance: F64,

  // The most important comes first.
  members: List<Target>,

  // The size that the marker has from its leader, or none if it's a plain square.
  own_size: Extent? = none,

  // Whether it's a plain square because the size that its leader asked for didn't fit.
  is_shrunk: Bool = false,
} where members.size > 0

pub fn Marker.width(self) -> Int { @own_size?.width else @size }

pub fn Marker.height(self) -> Int { @own_size?.height else @size }

// The marker's most important member.
pub fn Marker.leader(self) -> Target { @members[0] }

// The markers are in clockwise order, starting near the top left corner.
pub type Layout {
  pub readonly markers: List<Marker>,

  // The rest is what the next frame needs to know about this one.
  viewport: Rect = Rect { width: 0, height: 0 },
  history: History = History {},
  arrangement: Arrangement = :unseated,
}
  claim if @arrangement.seating() is some(seating) { seating.steps.size == @markers.size }
  claim every marker in @markers { is_near_origin(marker.center, 1 << 33) }

// How a frame's markers came to stand where they do.
type Arrangement =
  // They're at steps of the rim.
  | seated(Seating)
  // They're at steps of the rim, around one that had to be pinned to hold it.
  | pinned(Seating, Pin)
  // There's one marker, which had to choose among exact fits.
  | in_niche(Niche)
  // There are no markers, or just one that's held where the rim has no open step.
  | unseated

spec fn Arrangement.seating(self) -> Seating? {
  match self {
    :seated(seating) | :pinned(seating, _) => seating
    :in_niche(_) | :unseated => none
  }
}

// The layout to start from, before the first frame.
pub fn Layout.empty() -> Layout { Layout { markers: [] } }

fn Layout.index_led_by(self, id: Int) -> Int? {
  @markers.find_where(marker => marker.leader().id == id)
}

// Returns none unless the target leads one of the markers.
fn Layout.hold_on(self, id: Int, viewport: Rect, style: Style) -> Hold? {
  claim if result is some(hold) { hold.id == id and @had(hold, viewport, style) }

  at = try @index_led_by(id)
  Marker { center, own_size, is_shrunk, .. } = @markers[at]
  stand = match @arrangement {
    :pinned(_, pin) if pin.target.id == id => pin.stand
    :seated(seating) | :pinned(seating, _) => seating.stand_of(at, center)
    :in_niche(_) | :unseated => Stand {}
  }

  Hold {
    id,
    center: carried(center, @viewport, viewport),
    room: style.room_for(own_size),
    is_shrunk,
    stand,
  }
}

// A viewport that moves and keeps its size is a camera, so the screen and the pointer move with it.
fn carried(pixel: Pixel, from: Rect, to: Rect) -> Pixel {
  proved require is_near_origin(pixel, 1 << 33)

  if from.width != to.width or from.height != to.height { return pixel }
  Pixel { x: pixel.x - from.x + to.x, y: pixel.y - from.y + to.y }
}

fn Layout.keeps(self, hold: Hold) -> Bool {
  at = @index_led_by(hold.id) else return false
  @markers[at].center == hold.center and @markers[at].is_shrunk == hold.is_shrunk
}

// Chooses among open pixels for the next frame's one marker.
fn Layout.niche_for(self, leader: Target, pixels: [Pixel], rim: Rim, style: Style) -> Niche? {
  claim if result is some(niche) { pixels.has(niche.pixel) } else { pixels.is_empty() }

  last: Niche? = if @arrangement is :in_niche(was) and was.leader == leader.id { was } else { none }
  position = rim.from_middle(leader.x, leader.y)
  point = trail(last?.point else @history.targets.get(leader.id)?.point else position, position)
  pixel = try nearest_pixel(pixels, point, last, rim, style.stickiness)
  Niche { pixel, leader: leader.id, point }
}

// The first two hold a target's id.
pub type Problem = duplicate_id(Int) | not_finite(Int) | no_room

Problem is Shown {
  fn text(self) -> Text {
    match self {
      :duplicate_id(id) => "more than one target has the id {id}"
      :not_finite(id) => "the position of target {id} isn't finite"
      :no_room => "the viewport's rim has no room for a marker"
    }
  }
}

// Returns markers for the targets that are outside the viewport. Pass the last frame's result as
// `previous`, or groups will flicker as their targets move.
//
// If the target whose id is `held` led a marker in `previous` and still leads one, then that marker
// keeps its center, unless something blocks it or more important markers can't give way enough. If
// it asks for more room than there is, it may move by up to half of what it grew.
//
// It fails with `no_room` if there is such a target, and either the whole rim is blocked or the
// viewport inside its margin is less than about two markers wide or high.
pub fn place(
  targets: [Target],
  viewport: Rect,
  style: Style = Style {},
  blocked: [Blocked] = [],
  previous: Layout = Layout.empty(),
  held: Int? = none,
) -> Layout fails Problem {
  spec is_marker_needed = any target in targets { not is_in_view(target, viewport) }
  spec is_stuck = is_marker_needed and not has_room(viewport, style, blocked)

  claim never panics
  claim terminates

  // It fails exactly when it has to, and the reason that it gives is true.
  claim fails == (is_stuck or not are_valid(targets))
  claim if fails :no_room { is_stuck }
  claim if fails :duplicate_id(id) { targets.count(target => target.id == id) > 1 }
  claim if fails :not_finite(id) {
    any target in targets { target.id == id and not is_finite(target) }
  }

  // Each off-screen target belongs to exactly one marker, and nothing else belongs to any.
  claim if succeeds {
    every target: Target {
      result.markers.sum(marker => marker.members.count_of(target))
        == if targets.count_of(target) > 0 and not is_in_view(target, viewport) { 1 } else { 0 }
    }
  }

  // Markers have the sizes that were asked for, and at those sizes they overlap nothing.
  claim if succeeds {
    every marker in result.markers { has_right_size(marker, style) }
  }

  claim if succeeds { are_all_apart(result.markers, style.gap) }
  claim if succeeds {
    every marker in result.markers { avoids_all(marker, blocked, viewport, style) }
  }

  claim if succeeds {
    every marker in result.markers { is_inside(marker, viewport, style.margin) }
  }

  // Markers stay on the rim, and are listed in the order that they're met going around it. One
  // that's held still may have left the rim, if its size or the viewport has changed.
  claim if succeeds {
    every marker in result.markers {
      stands_on_rim(marker, viewport, style)
        or is_held_still(marker, held, previous, viewport, style)
    }
  }

  claim if succeeds {
    are_clockwise(result.markers, viewport, style)
      or (holds_still(result, held, previous, viewport, style)
        and are_clockwise_but(result.markers, viewport, style, held))
  }

  claim if succeeds {
    every marker in result.markers {
      is_most_important_first(marker.members)
        and points_at_leader(marker)
        and measures_to_leader(marker, viewport)
    }
  }

  // Unless a marker is held in place, the layout is the one that pays no attention to `held`.
  claim if succeeds and not holds_still(result, held, previous, viewport, style) {
    off_screen = rank_off_screen(targets, viewport)
    if off_screen.is_empty() {
      identical(result, Layout.empty())
    } else {
      lay_out(off_screen, viewport, style, blocked, previous) is some(free)
        and identical(result, free)
    }
  }

  // The next frame compares its viewport with this one.
  claim if succeeds { result.markers.is_empty() or result.was_placed_in(viewport) }

  check_targets(targets)
  ranked = rank_off_screen(targets, viewport)
  if ranked.is_empty() { return Layout.empty() }

  unheld = lay_out(ranked, viewport, style, blocked, previous) else fail :no_room
  id = held else return unheld
  lay_out_holding(ranked, viewport, style, blocked, previous, id, unheld) else unheld
}

// A held marker stays under the pointer, or else the call gives just what it would with nothing
// held.
pub proof fn holds_or_changes_nothing(
  targets: [Target],
  viewport: Rect,
  style: Style,
  blocked: [Blocked],
  previous: Layout,
  held: Int?,
) {
  claim if place(targets, viewport, style, blocked, previous, held) returns layout {
    holds_still(layout, held, previous, viewport, style)
      or identical(layout, place(targets, viewport, style, blocked, previous))
  }
}

// Places the markers with nothing held. Returns none if there's no room for one.
fn lay_out(
  ranked: [Target],
  viewport: Rect,
  style: Style,
  blocked: [Blocked],
  previous: Layout,
) -> Layout? {
  proved require ranked.size > 0, is_ranked(ranked)

  claim (result is not none) == has_room(viewport, style, blocked)
  claim if result is some(layout) {
    layout.was_placed_in(viewport)
      and keep_the_rules(layout.markers, viewport, style, blocked, none)
  }

  claim if result is some(layout) { have_all(layout.markers, ranked) }

  rim = try rim_in(viewport, style)
  zones = zones_around(blocked, viewport, style)

  // The zones rule out all of the places where a marker would be blocked, and no others.
  prove every center: Pixel {
    (every zone in zones { not zone.surrounds(center) })
      == every each in blocked { avoids(center, style.largest_size(), each, viewport, style) }
  }

  // So the rim has room exactly if some pixel on it is outside the zones.
  prove has_room(viewport, style, blocked)
    == any center: Pixel { is_open(center, rim.track, zones) }

  openings = Openings.new(rim, zones) else {
    // If the openings are too tight for the rim's steps to land in, one marker takes everything.
    niche = try previous.niche_for(ranked[0], open_pixels(rim.track, zones), rim, style)
    markers = arrange_one(niche.pixel, ranked, viewport, style, blocked)
    return Layout { markers, viewport, arrangement: :in_niche(niche) }
  }

  // Any open step shows that there's room.
  prove is_open(rim.pixel_at(openings.spot_near(0, 0, 0).anchor), rim.track, zones)
  prove has_room(viewport, style, blocked)

  (groups, history) = gather(ranked, openings, style, previous.history)
  if groups.members.size == 1
      and previous.niche_for(ranked[0], exact_fits(openings), rim, style) is some(niche) {
    markers = arrange_one(niche.pixel, ranked, viewport, style, blocked)
    return Layout { markers, viewport, history, arrangement: :in_niche(niche) }
  }

  sized = arrange_sized(groups, rim, viewport, style, blocked)
  (markers, seating) = sized else arrange(groups, openings, viewport, style)
  Layout { markers, viewport, history, arrangement: :seated(seating) }
}

// Returns none if the frame is to be `unheld`, since the marker can't be held or needs no holding.
fn lay_out_holding(
  ranked: [Target],
  viewport: Rect,
  style: Style,
  blocked: [Blocked],
  previous: Layout,
  id: Int,
  unheld: Layout,
) -> Layout? {
  proved require ranked.size > 0, is_ranked(ranked)

  claim if result is some(layout) {
    layout.is_sound(ranked, viewport, style, blocked, id) and every marker in layout.markers {
      not is_led_by(marker, id) or is_held_still(marker, id, previous, viewport, style)
    }
  }

  hold = try previous.hold_on(id, viewport, style)
  if lay_out_grown(ranked, viewport, style, blocked, previous, hold) is some(layout) {
    return layout
  }

  // Pinning a marker can shift its neighbors, which mustn't happen if nothing has moved. So it's
  // only pinned once it would move, and it then stays pinned, for the same reason.
  was_pinned = previous.arrangement is :pinned(_, pin) and pin.target.id == id
  if not was_pinned and unheld.keeps(hold) { return none }
  lay_out_held(ranked, viewport, style, blocked, previous, hold)
}

// Places the markers around a held one that has to move, to have the room that it now asks for.
// Returns none if it needn't, or if it can't have its whole size even then.
fn lay_out_grown(
  ranked: [Target],
  viewport: Rect,
  style: Style,
  blocked: [Blocked],
  previous: Layout,
  hold: Hold,
) -> Layout? {
  proved require ranked.size > 0, is_ranked(ranked), previous.had(hold, viewport, style)

  claim if result is some(layout) {
    layout.is_sound(ranked, viewport, style, blocked, hold.id) and every marker in layout.markers {
      not is_led_by(marker, hold.id) or is_held_still(marker, hold.id, previous, viewport, style)
    }
  }

  course = Course { rim: try rim_in(viewport, style), style }
  target = try ranked.first_where(each => each.id == hold.id)
  room = style.room_for(target.size)
  moved = try hold.moved_to_fit(room, course, zones_around(blocked, viewport, style))
  layout = try lay_out_held(ranked, viewport, style, blocked, previous, moved)
  has_grown = layout.markers.all(marker => {
    marker.leader().id != hold.id
      or (not marker.is_shrunk and style.room_for(marker.own_size) == room)
  })

  if has_grown { layout } else { none }
}

// Places the markers around one that's held. Returns none if it can't be, or is no longer a marker.
fn lay_out_held(
  ranked: [Target],
  viewport: Rect,
  style: Style,
  blocked: [Blocked],
  previous: Layout,
  hold: Hold,
) -> Layout? {
  proved require ranked.size > 0, is_ranked(ranked)

  claim if result is some(layout) {
    layout.is_sound(ranked, viewport, style, blocked, hold.id) and layout.has_center_of(hold)
  }

  if lay_out_pinned(ranked, viewport, style, blocked, previous, hold) is some(layout) {
    return layout
  }

  // The neighbors may have used room that the marker needs, so it asks for all of that.
  firm = Hold { ..hold, stand: hold.stand.firm() }
  if firm == hold { return none }
  lay_out_pinned(ranked, viewport, style, blocked, previous, firm)
}

fn lay_out_pinned(
  ranked: [Target],
  viewport: Rect,
  style: Style,
  blocked: [Blocked],
  previous: Layout,
  hold: Hold,
) -> Layout? {
  proved require ranked.size > 0, is_ranked(ranked)

  claim if result is some(layout) {
    layout.is_sound(ranked, viewport, style, blocked, hold.id) and layout.has_center_of(hold)
  }

  rim = try rim_in(viewport, style)
  target = try ranked.first_where(each => each.id == hold.id)
  var pin = try Pin.new(hold, target, Course { rim, style }, viewport, blocked)
  openings = Openings.new(rim, zones_around(blocked, viewport, style)) else {
    // As when nothing is held, one marker takes everything.
    if ranked[0].id != hold.id { return none }
    is_full = pin.grown is not none or not pin.least.is_shrunk
    marker = try held_marker(hold.center, ranked, is_full, viewport, style, blocked)
    markers: List<Marker> = [marker]
    proof listed_clockwise(markers, [0], rim, viewport, style, hold.id)
    return Layout { markers, viewport }
  }

  (groups, history) = gather(ranked, openings, style, previous.history, pin)
  (markers, seating) = try arrange_sized(groups, rim, viewport, style, blocked, hold)

  // It may have had to change its place in the order, and keeps the new one.
  at = try markers.find_where(marker => marker.leader().id == hold.id)
  pin.stand.key = seating.convoy.berths[at].key.counted_from(pin.step, rim)
  Layout { markers, viewport, history, arrangement: :pinned(seating, pin) }
}

fn check_targets(targets: [Target]) fails Problem {
  claim succeeds == are_valid(targets)
  claim never fails :no_room
  claim if fails :duplicate_id(id) { targets.count(target => target.id == id) > 1 }
  claim if fails :not_finite(id) {
    any target in targets { target.id == id and not is_finite(target) }
  }

  claim if succeeds {
    every target: Target { targets.count_of(target) <= 1 }
  }

  var ids = Set<Int>()
  ids.reserve(targets.size)
  for done, target in targets {
    invariant are_valid(targets[..done])

    invariant every id: Int {
      targets[..done].count(each => each.id == id) == Int(ids.has(id))
    }

    if not (target.x.is_finite() and target.y.is_finite()) { fail :not_finite(target.id) }
    if ids.has(target.id) { fail :duplicate_id(target.id) }
    ids.add(target.id)
  }
}

// Any marker may become a group, so the rim is laid out for the larger size.
fn rim_in(viewport: Rect, style: Style) -> Rim? {
  size = style.largest_size()
  Rim.new(viewport, style.margin + size.ceil_div(2), style.radius_for(size))
}

// Spreads the groups along the rim as plain squares, and then aims each one's arrow from where it
// ended up.
fn arrange(
  take groups: Groups,
  openings: Openings,
  viewport: Rect,
  style: Style,
) -> (List<Marker>, Seating) {
  spec rim = openings.rim

  proved require groups.is_sound(openings)
  proved require rim.track == track_in(viewport, style)
  proved require rim.radius == style.radius_for(style.largest_size())

  claim result.0.size == (old groups).members.size and result.1.steps.size == result.0.size
  claim every i in 0..result.0.size { identical(result.0[i].members, (old groups).members[i]) }
  claim are_all_apart(result.0, style.gap)
  claim are_clockwise(result.0, viewport, style)
  claim every marker in result.0 {
    is_well_formed(marker, viewport, style)
      and max(marker.width(), marker.height()) <= style.largest_size()
      and openings.has_center(marker.center)
  }

  radii = groups.members.map(members => style.radius_for(style.size_for(members.size)))
  steps = groups.ring.spread(radii)
  seating = Seating.plain(Course { rim: openings.rim, style }, groups.ring.spots, steps)
  var markers = List<Marker>()
  for at, members in take groups.members {
    invariant markers.size == at and every i in 0..at {
      identical(markers[i].members, (old groups).members[i])
        and markers[i].center == rim.pixel_at(steps[i])
        and markers[i].own_size is none
        and style.radius_for(style.size_for(markers[i].members.size)) == radii[i]
        and markers[i].size == style.size_for(markers[i].members.size)
        and is_well_formed(markers[i], viewport, style)
        and stands_by(markers[i], rim.pixel_at(steps[i]), viewport, style)
    }

    markers.push(marker_at(openings.rim.pixel_at(steps[at]), members, false, viewport, style))
  }

  prove every j in 0..markers.size {
    every i in 0..j {
      are_apart(markers[i].center, markers[j].center, radii[i] + radii[j])
    }
  } by {
    all_pairs_are_spaced(steps, radii, rim.length(), i, j)

    // Being apart on the loop is enough, even around a corner.
    apart_on_screen(rim, steps[i], steps[j], radii[i] + radii[j])
  }

  // The steps rise, and the last is less than a lap past the first.
  prove every j in 0..steps.size {
    every i in 0..j { 0 < steps[j] - steps[i] < rim.length() }
  } by {
    all_pairs_are_spaced(steps, radii, rim.length(), i, j)
  }

  proof listed_clockwise(markers, steps, rim, viewport, style, none)
  (markers, seating)
}

proof fn listed_clockwise(
  markers: [Marker],
  steps: [Int],
  rim: Rim,
  viewport: Rect,
  style: Style,
  held: Int?,
) {
  require rim.track == track_in(viewport, style),
    steps.size == markers.size,
    rim.are_in_one_lap(steps)
  require every i in 0..steps.size {
    is_led_by(markers[i], held) or stands_by(markers[i], rim.pixel_at(steps[i]), viewport, style)
  }

  claim are_clockwise_but(markers, viewport, style, held)

  footing = Footing { pixels: steps.map(step => rim.pixel_at(step)) }
  prove every k in 0..steps.size {
    every j in 0..k {
      every i in 0..j {
        rim.track.is_clockwise(footing.pixels[i], footing.pixels[j], footing.pixels[k])
      }
    }
  } by {
    clockwise_on_screen(rim, steps[i], steps[j], steps[k])
  }

  // So these pixels are the ones that the claim says there are.
  prove stand_in_order(markers, footing.pixels, viewport, style, held)
}

// Arranges the groups at their own sizes, or returns none if no target has one. The search for
// their places isn't proved, so its answer is checked here. If it broke a rule, then every marker
// would shrink to the plain square, which the ring has kept room for.
fn arrange_sized(
  groups: Groups,
  rim: Rim,
  viewport: Rect,
  style: Style,
  blocked: [Blocked],
  hold: Hold? = none,
) -> (List<Marker>, Seating)? {
  proved require rim.track == track_in(viewport, style), groups.is_complete()

  claim if result is some((markers, seating)) {
    markers.size == groups.members.size
      and seating.steps.size == markers.size
      and every i in 0..markers.size { identical(markers[i].members, groups.members[i]) }
  }

  claim if result is some((markers, _)) {
    keep_the_rules(markers, viewport, style, blocked, hold?.id)
  }

  claim if result is some((markers, _)) {
    every marker in markers {
      not is_led_by(marker, hold?.id) or marker.center == hold?.center
    }
  }

  sizing = try groups.sizing
  (steps, shrunk) = try sizing.spread(groups.members)
  if not rim.is_one_lap(steps) { return none }

  var markers = List<Marker>()
  for at, members in groups.members {
    invariant markers.size == at and are_all_apart(markers, style.gap)

    // Each marker so far has passed its check, at its step or else at the center that's held.
    invariant every i in 0..at {
      identical(markers[i].members, groups.members[i])
        and is_well_formed(markers[i], viewport, style)
        and avoids_all(markers[i], blocked, viewport, style)
        and if is_led_by(markers[i], hold?.id) {
          markers[i].center == hold?.center
        } else {
          stands_by(markers[i], rim.pixel_at(steps[i]), viewport, style)
        }
    }

    marker = try if hold is some(held) and held.id == members[0].id {
      held_marker(held.center, members, not shrunk[at], viewport, style, blocked)
    } else {
      checked_marker(rim.pixel_at(steps[at]), members, not shrunk[at], viewport, style, blocked)
    }

    if not markers.all(other => keeps_gap(other, marker, style.gap)) { return none }
    markers.push(marker)
  }

  proof listed_clockwise(markers, steps, rim, viewport, style, hold?.id)
  (markers, sizing.seating(steps))
}

// Puts every target in one marker, by a pixel where a plain one has room.
fn arrange_one(
  pixel: Pixel,
  members: [Target],
  viewport: Rect,
  style: Style,
  blocked: [Blocked],
) -> List<Marker> {
  proved require members.size > 0, is_ranked(members), is_on_rim(pixel, viewport, style)
  proved require every each in blocked {
    avoids(pixel, style.largest_size(), each, viewport, style)
  }

  claim result.size == 1 and identical(result[0].members, members)
  claim keep_the_rules(result, viewport, style, blocked, none)

  full = checked_marker(pixel, members, true, viewport, style, blocked)
  markers: List<Marker> = [full else marker_at(pixel, copy members, false, viewport, style)]

  spec footing = Footing { pixels: [pixel] }
  prove stand_in_order(markers, footing.pixels, viewport, style, none)
  markers
}

// Returns the marker that stands by a pixel, if its room keeps the margin and avoids what's
// blocked.
fn checked_marker(
  pixel: Pixel,
  members: [Target],
  is_full: Bool,
  viewport: Rect,
  style: Style,
  blocked: [Blocked],
) -> Marker? {
  proved require members.size > 0, is_ranked(members), is_on_rim(pixel, viewport, style)

  claim if result is some(marker) {
    identical(marker.members, members)
      and is_well_formed(marker, viewport, style)
      and stands_by(marker, pixel, viewport, style)
      and avoids_all(marker, blocked, viewport, style)
  }

  room = style.room_for(if is_full { members[0].size } else { none })
  center = moved_inward(pixel, room, viewport, style)
  if not (can_hold(viewport, room, style)
      and is_unblocked(center, room, blocked, viewport, style)) {
    return none
  }

  prove every each in blocked {
    rect_avoids(center, room.width, room.height, each, viewport, style)
  }

  marker_at(pixel, copy members, is_full, viewport, style)
}

// The same for a marker whose center is held, and so needn't be by any pixel of the rim.
fn held_marker(
  center: Pixel,
  members: [Target],
  is_full: Bool,
  viewport: Rect,
  style: Style,
  blocked: [Blocked],
) -> Marker? {
  proved require members.size > 0, is_ranked(members)

  claim if result is some(marker) {
    identical(marker.members, members)
      and marker.center == center
      and is_well_formed(marker, viewport, style)
      and avoids_all(marker, blocked, viewport, style)
  }

  room = style.room_for(if is_full { members[0].size } else { none })
  if not (can_hold(viewport, room, style)
      and moved_inward(center, room, viewport, style) == center
      and is_unblocked(center, room, blocked, viewport, style)) {
    return none
  }

  marker_around(center, copy members, is_full, viewport, style)
}

fn can_hold(viewport: Rect, size: Extent, style: Style) -> Bool {
  size.width.round_up(2) + 2 * style.margin <= viewport.width
    and size.height.round_up(2) + 2 * style.margin <= viewport.height
}

fn moved_inward(pixel: Pixel, size: Extent, viewport: Rect, style: Style) -> Pixel {
  (across, down) = (style.margin + size.width.ceil_div(2), style.margin + size.height.ceil_div(2))
  Pixel {
    x: min(max(pixel.x, viewport.x + across), viewport.x + viewport.width - across),
    y: min(max(pixel.y, viewport.y + down), viewport.y + viewport.height - down),
  }
}

fn keeps_gap(a: Marker, b: Marker, gap: Length) -> Bool {
  claim result == is_apart(a, b, gap)

  is_clear_on_axis(a.center.x, a.width(), b.center.x, b.width(), gap)
    or is_clear_on_axis(a.center.y, a.height(), b.center.y, b.height(), gap)
}

fn is_clear_on_axis(a: Int, a_size: Int, b: Int, b_size: Int, gap: Length) -> Bool {
  2 * (i128(max(a, b)) - min(a, b)) >= i128(a_size) + b_size + 2 * gap
}

// The marker stands by a pixel of the rim. Unless it's full, it's a plain square.
fn marker_at(
  pixel: Pixel,
  take members: List<Target>,
  is_full: Bool,
  viewport: Rect,
  style: Style,
) -> Marker {
  require members.size > 0
  proved require is_ranked(members), is_on_rim(pixel, viewport, style)
  proved require not is_full or can_hold(viewport, style.room_for(members[0].size), style)

  claim identical(result.members, old members)
  claim stands_by(result, pixel, viewport, style)
  claim is_well_formed(result, viewport, style)
  claim result.is_shrunk == (not is_full and result.members[0].size is not none)
  claim if not is_full {
    result.center == pixel
      and result.own_size is none
      and result.size == style.size_for(result.members.size)
  }

  // Its room only reaches past a plain marker's where its own size does.
  center = if is_full {
    moved_inward(pixel, style.room_for(members[0].size), viewport, style)
  } else {
    pixel
  }

  marker_around(center, members, is_full, viewport, style)
}

fn marker_around(
  center: Pixel,
  take members: List<Target>,
  is_full: Bool,
  viewport: Rect,
  style: Style,
) -> Marker {
  require members.size > 0

  leader = members[0]
  var size = style.size_for(members.size), own_size: Extent? = none
  if is_full and leader.size is some(asked) {
    own = if members.size > 1 { asked.at_least(style.group_size) } else { asked }
    size = min(own.width, own.height)
    own_size = own
  }

  Marker {
    center,
    size,
    angle: leader.angle_from(center),
    distance: leader.distance_from(viewport),
    members,
    own_size,
    is_shrunk: leader.size is not none and not is_full,
  }
}

// The claims above are written in terms of these definitions, which are never compiled. They double
// their coordinates, since a marker with an odd size has its edges on half pixels.

pub spec fn are_valid(targets: [Target]) -> Bool {
  every j in 0..targets.size {
    is_finite(targets[j]) and every i in 0..j { targets[i].id != targets[j].id }
  }
}

pub spec fn is_finite(target: Target) -> Bool { target.x.is_finite() and target.y.is_finite() }

// Markers on opposite sides can't touch, and one of the larger size fits somewhere on the rim.
pub spec fn has_room(viewport: Rect, style: Style, blocked: [Blocked]) -> Bool {
  size = max(style.single_size, style.group_size)
  least = 2 * style.margin + size.round_up(2) + (size + style.gap).round_up(2)
  viewport.width >= least and viewport.height >= least and any center: Pixel {
    is_on_rim(center, viewport, style)
      and every each in blocked { avoids(center, size, each, viewport, style) }
  }
}

pub spec fn is_in_view(target: Target, viewport: Rect) -> Bool {
  F64(viewport.x) <= target.x <= F64(viewport.x + viewport.width)
    and F64(viewport.y) <= target.y <= F64(viewport.y + viewport.height)
}

// The rectangle that markers' centers are on. One of the larger size just clears the margin there.
spec fn track_in(viewport: Rect, style: Style) -> Bounds {
  inset = style.margin + max(style.single_size, style.group_size).ceil_div(2)
  Bounds {
    left: viewport.x + inset,
    top: viewport.y + inset,
    right: viewport.x + viewport.width - inset,
    bottom: viewport.y + viewport.height - inset,
  }
}

pub spec fn is_on_rim(center: Pixel, viewport: Rect, style: Style) -> Bool {
  track_in(viewport, style).has_on_edge(center)
}

// The rules that a marker has to keep, whatever else is on the screen.
spec fn is_well_formed(marker: Marker, viewport: Rect, style: Style) -> Bool {
  has_right_size(marker, style)
    and is_inside(marker, viewport, style.margin)
    and points_at_leader(marker)
    and measures_to_leader(marker, viewport)
}

spec fn keep_the_rules(
  markers: [Marker],
  viewport: Rect,
  style: Style,
  blocked: [Blocked],
  held: Int?,
) -> Bool {
  are_all_apart(markers, style.gap)
    and are_clockwise_but(markers, viewport, style, held)
    and every marker in markers {
      is_well_formed(marker, viewport, style) and avoids_all(marker, blocked, viewport, style)
    }
}

// Each of the targets is in one marker, in order, and nothing else is in any.
spec fn have_all(markers: [Marker], ranked: [Target]) -> Bool {
  (every marker in markers { is_ranked(marker.members) }) and every target: Target {
    markers.sum(marker => marker.members.count_of(target)) == ranked.count_of(target)
  }
}

// The layout keeps the rules, and the held target leads a marker in it.
spec fn Layout.is_sound(
  self,
  ranked: [Target],
  viewport: Rect,
  style: Style,
  blocked: [Blocked],
  held: Int,
) -> Bool {
  @was_placed_in(viewport)
    and keep_the_rules(@markers, viewport, style, blocked, held)
    and have_all(@markers, ranked)
    and any marker in @markers { is_led_by(marker, held) }
}

spec fn Layout.has_center_of(self, hold: Hold) -> Bool {
  every marker in @markers {
    not is_led_by(marker, hold.id) or marker.center == hold.center
  }
}

// The hold is on one of this layout's markers, at the same place on the screen.
spec fn Layout.had(self, hold: Hold, viewport: Rect, style: Style) -> Bool {
  any was in @markers {
    is_led_by(was, hold.id)
      and @shift_from(was, hold.center, viewport) == (0, 0)
      and hold.is_shrunk == was.is_shrunk
      and hold.room == style.room_for(was.own_size)
  }
}

pub spec fn is_led_by(marker: Marker, id: Int?) -> Bool { id == marker.members[0].id }

pub spec fn Layout.was_placed_in(self, viewport: Rect) -> Bool { @viewport == viewport }

// How far across and down the screen a center is from that of one of this layout's markers. The
// screen moves with a viewport that keeps its size.
pub spec fn Layout.shift_from(self, was: Marker, center: Pixel, viewport: Rect) -> (Int, Int) {
  (across, down) = (center.x - was.center.x, center.y - was.center.y)
  if viewport.width == @viewport.width and viewport.height == @viewport.height {
    (across - (viewport.x - @viewport.x), down - (viewport.y - @viewport.y))
  } else {
    (across, down)
  }
}

// How much wider and higher a marker's room has become. It's nothing if it is or was shrunk.
pub spec fn growth_of(was: Marker, marker: Marker, style: Style) -> (Int, Int) {
  if was.is_shrunk or marker.is_shrunk { return (0, 0) }
  plain = max(style.single_size, style.group_size)
  (
    max(marker.width() - max(was.own_size?.width else plain, plain), 0),
    max(marker.height() - max(was.own_size?.height else plain, plain), 0),
  )
}

// The marker still covers the place that it had. Its center is the same, or has moved on each axis
// by no more than half of what its room grew, rounded up.
pub spec fn is_held_still(
  marker: Marker,
  held: Int?,
  previous: Layout,
  viewport: Rect,
  style: Style,
) -> Bool {
  is_led_by(marker, held) and any was in previous.markers {
    (across, down) = previous.shift_from(was, marker.center, viewport)
    (wider, higher) = growth_of(was, marker, style)
    is_led_by(was, held) and 2 * across.abs() <= wider + 1 and 2 * down.abs() <= higher + 1
  }
}

pub spec fn holds_still(
  layout: Layout,
  held: Int?,
  previous: Layout,
  viewport: Rect,
  style: Style,
) -> Bool {
  any marker in layout.markers { is_held_still(marker, held, previous, viewport, style) }
}

pub spec fn has_right_size(marker: Marker, style: Style) -> Bool {
  is_group = marker.members.size > 1
  plain = if is_group { style.group_size } else { style.single_size }
  least = if is_group { style.group_size } else { 1 }
  (width, height) = (marker.width(), marker.height())
  marker.size == min(width, height) and match marker.members[0].size {
    some(asked) if not marker.is_shrunk =>
      width == max(asked.width, least) and height == max(asked.height, least)
    some(_) => width == plain and height == plain
    none => width == plain and height == plain and not marker.is_shrunk
  }
}

// The marker's center is a pixel of the rim, moved inward by the fewest that keep its margin. A
// plain marker doesn't have to move.
pub spec fn stands_by(marker: Marker, pixel: Pixel, viewport: Rect, style: Style) -> Bool {
  across = style.margin + marker.width().ceil_div(2)
  down = style.margin + marker.height().ceil_div(2)
  is_on_rim(pixel, viewport, style)
    and marker.center.x
      == min(max(pixel.x, viewport.x + across), viewport.x + viewport.width - across)
    and marker.center.y == min(max(pixel.y, viewport.y + down), viewport.y + viewport.height - down)
}

pub spec fn stands_on_rim(marker: Marker, viewport: Rect, style: Style) -> Bool {
  any pixel: Pixel { stands_by(marker, pixel, viewport, style) }
}

// Stands for any choice of a pixel for each marker.
pub spec data Footing { pixels: List<Pixel> }

// The markers stand by pixels of the rim that are in clockwise order.
pub spec fn are_clockwise(markers: [Marker], viewport: Rect, style: Style) -> Bool {
  are_clockwise_but(markers, viewport, style, none)
}

// The same, except that it says nothing of one that `held` leads.
pub spec fn are_clockwise_but(markers: [Marker], viewport: Rect, style: Style, held: Int?) -> Bool {
  any footing: Footing {
    stand_in_order(markers, footing.pixels, viewport, style, held)
  }
}

spec fn stand_in_order(
  markers: [Marker],
  pixels: [Pixel],
  viewport: Rect,
  style: Style,
  held: Int?,
) -> Bool {
  pixels.size == markers.size
    and (every i in 0..pixels.size {
      is_led_by(markers[i], held) or stands_by(markers[i], pixels[i], viewport, style)
    })
    and track_in(viewport, style).are_clockwise(pixels)
}

pub spec fn are_all_apart(markers: [Marker], gap: Int) -> Bool {
  every j in 0..markers.size {
    every i in 0..j { is_apart(markers[i], markers[j], gap) }
  }
}

pub spec fn is_apart(a: Marker, b: Marker, gap: Int) -> Bool {
  2 * (a.center.x - b.center.x).abs() >= a.width() + b.width() + 2 * gap
    or 2 * (a.center.y - b.center.y).abs() >= a.height() + b.height() + 2 * gap
}

pub spec fn is_inside(marker: Marker, viewport: Rect, margin: Int) -> Bool {
  2 * marker.center.x - marker.width() >= 2 * (viewport.x + margin)
    and 2 * marker.center.y - marker.height() >= 2 * (viewport.y + margin)
    and 2 * marker.center.x + marker.width() <= 2 * (viewport.x + viewport.width - margin)
    and 2 * marker.center.y + marker.height() <= 2 * (viewport.y + viewport.height - margin)
}

pub spec fn avoids_all(marker: Marker, blocked: [Blocked], viewport: Rect, style: Style) -> Bool {
  every each in blocked {
    rect_avoids(marker.center, marker.width(), marker.height(), each, viewport, style)
  }
}

pub spec fn avoids(
  center: Pixel,
  size: Int,
  blocked: Blocked,
  viewport: Rect,
  style: Style,
) -> Bool {
  rect_avoids(center, size, size, blocked, viewport, style)
}

pub spec fn rect_avoids(
  center: Pixel,
  width: Int,
  height: Int,
  blocked: Blocked,
  viewport: Rect,
  style: Style,
) -> Bool {
  x = center.x
  y = center.y
  across = width + 2 * style.gap
  down = height + 2 * style.gap
  depth = style.margin + max(style.single_size, style.group_size)
  match blocked {
    :area(rect) => misses(x, across, rect.x, rect.width) or misses(y, down, rect.y, rect.height)
    :stretch(Stretch { side, start, length }) => match side {
      :top => misses(x, across, start, length) or misses(y, down, viewport.y, depth)
      :left => misses(y, down, start, length) or misses(x, across, viewport.x, depth)
      :bottom => misses(x, across, start, length)
        or misses(y, down, viewport.y + viewport.height - depth, depth)
      :right => misses(y, down, start, length)
        or misses(x, across, viewport.x + viewport.width - depth, depth)
    }
  }
}

// Whether an interval of this width around a center has nothing in common with another interval.
pub spec fn misses(center: Int, width: Int, start: Int, length: Int) -> Bool {
  length == 0 or 2 * center + width <= 2 * start or 2 * center - width >= 2 * (start + length)
}

pub spec fn points_at_leader(marker: Marker) -> Bool {
  leader = marker.members[0]
  toward_leader = (leader.y - F64(marker.center.y)).atan2(leader.x - F64(marker.center.x))
  (every member in marker.members { member.priority <= leader.priority })
    and identical(marker.angle, toward_leader)
}

// The distance is to the leader from the viewport's nearest point.
pub spec fn measures_to_leader(marker: Marker, viewport: Rect) -> Bool {
  leader = marker.members[0]
  nearest_x = leader.x.clamp(F64(viewport.x), F64(viewport.x + viewport.width))
  nearest_y = leader.y.clamp(F64(viewport.y), F64(viewport.y + viewport.height))
  identical(marker.distance, (leader.x - nearest_x).hypot(leader.y - nearest_y))
}

// A tie in priority goes to the lower id.
pub spec fn is_most_important_first(members: [Target]) -> Bool {
  every j in 0..members.size {
    every i in 0..j {
      members[i].priority > members[j].priority
        or (members[i].priority == members[j].priority and members[i].id <= members[j].id)
    }
  }
}
