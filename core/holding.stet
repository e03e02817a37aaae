// Works out what a held marker needs on the rim, to keep the center that it had.

import ./blocked { Blocked, is_unblocked }
import ./course { Course }
import ./geometry { Bounds, Length, Offset, Pixel, Rect, is_near_origin }
import ./growing { center_to_grow }
import ./openings { Openings, Spot }
import ./order { OrderKey }
import ./rim { Rim, Step }
import ./seating { Stand }
import ./style { Extent, MarkerSize }
import ./target { Target }

// The marker that the held target led in the previous frame.
pub data Hold { id: Int, center: Pixel, room: Extent, is_shrunk: Bool, stand: Stand }
  where is_near_origin(center, 1 << 35)

// The step of the rim that it stands by.
fn Hold.step(self, rim: Rim) -> Step {
  (across, down) = @stand.to_rim
  rim.step_near(Pixel { x: @center.x + across, y: @center.y + down })
}

// If the marker has to move to have the room that it now asks for, returns the hold on it at its
// new center. It keeps its place in the order of the others.
pub fn Hold.moved_to_fit(self, room: Extent, course: Course, zones: [Bounds]) -> Hold? {
  if @is_shrunk or not room.exceeds(@room) { return none }
  center = try center_to_grow(@center, @room, room, course, zones)
  if center == @center { return none }

  (rim, track) = (course.rim, course.rim.track)
  foot = rim.pixel_at(@step(rim))
  (across, down) = (course.overhang(room.width), course.overhang(room.height))
  to_rim = (
    way_to_rim(foot.x, @center.x, center.x, track.left + across, track.right - across),
    way_to_rim(foot.y, @center.y, center.y, track.top + down, track.bottom - down),
  )

  var moved = Hold { ..self, center, stand: Stand { ..@stand, to_rim } }
  moved.stand.bearing = rim.offset(moved.step(rim), @step(rim) + @stand.bearing)
  moved.stand.key.anchor = rim.offset(moved.step(rim), @step(rim) + @stand.key.anchor)
  moved
}

// On one axis, where the margin keeps a marker's center from `least` to `most`. It stands by the
// same pixel, `foot`, unless something other than the margin has moved it.
fn way_to_rim(foot: Offset, from: Int, to: Offset, least: Int, most: Int) -> Offset {
  proved require foot.abs() <= 1 << 35, to.abs() <= 1 << 35

  if to == from or to == min(max(foot, least), most) { foot - to } else { 0 }
}

// One way for a held marker to stand: the room that it takes, and what it needs to spare.
pub data Fit { room: Extent, is_shrunk: Bool = false, spare: Length = 0 }

// A held marker, fixed at a step. If `least` doesn't get in then it isn't held. It's only `grown`
// if that gets in too.
pub data Pin { target: Target, step: Step, stand: Stand, least: Fit, grown: Fit? = none }

// Returns none if not even a plain square may have the center that's held.
pub fn Pin.new(
  hold: Hold,
  target: Target,
  course: Course,
  viewport: Rect,
  blocked: [Blocked],
) -> Pin? {
  Course { rim, style } = course
  step = hold.step(rim)
  asked = style.room_for(target.size)
  [full, plain] = [asked, style.room_for(none)].map(room => {
    if is_unblocked(hold.center, room, blocked, viewport, style) {
      room_around(hold.center, room, rim.pixel_at(step), course)
    } else {
      none
    }
  }) else return none

  // A marker that has its size never gives any of it up to make way.
  if full is some(room) and not asked.exceeds(hold.room) {
    return Pin { target, step, stand: hold.stand, least: Fit { room } }
  }

  spare = if hold.is_shrunk { style.stickiness } else { 0 }
  least = Fit { room: try plain, is_shrunk: true }
  Pin { target, step, stand: hold.stand, least, grown: full.map(room => Fit { room, spare }) }
}

// Returns the room that a marker has to take by `foot`, to cover its own room around its center.
// The two only differ if its size or the viewport has changed while it was held. Returns none if
// its own room crosses the margin.
fn room_around(center: Pixel, room: Extent, foot: Pixel, course: Course) -> Extent? {
  track = course.rim.track
  Extent {
    width: try size_around(center.x, room.width, foot.x, track.left, track.right, course),
    height: try size_around(center.y, room.height, foot.y, track.top, track.bottom, course),
  }
}

// The same for one axis, where the track runs from `start` to `end`.
fn size_around(
  center: Int,
  size: MarkerSize,
  foot: Int,
  start: Offset,
  end: Offset,
  course: Course,
) -> MarkerSize? {
  overhang = course.overhang(size)
  if not (start + overhang <= center <= end - overhang) { return none }
  usual = foot.clamp(start + overhang, end - overhang)
  if center == usual { return size }

  // It grows both ways from its usual center until it meets the margin, and then only inward.
  from_edge = if usual < center { center - start } else { end - center }
  needed = min(overhang + (center - usual).abs(), (from_edge + overhang).ceil_div(2))
  MarkerSize.of(2 * (course.style.largest_size().ceil_div(2) + needed))
}

// Returns the spots that a held marker may have among the others, with the best first. That's the
// one that keeps its place in the order. The rest have markers give way to its other side.
pub fn Pin.spots(self, openings: Openings, others: [OrderKey]) -> List<Spot> {
  claim result.size > 0 and every spot in result { openings.allows(spot) }

  rim = openings.rim
  var keys: List<OrderKey> = [OrderKey.first_at(0, rim)]
  for other in others {
    key = other.counted_from(@step, rim)
    keys.extend([key, key.next(rim)])
  }

  keys.sort_by_int(key => key.anchor.abs())
  keys.insert(0, @kept_key(openings))
  keys.map(key => @spot_at(key, openings))
}

fn Pin.opening(self, openings: Openings) -> Spot {
  lap = openings.rim.length()
  openings.spot_near(@step.floor_mod(lap), lap, 0)
}

// If no marker fits between this one and the end of its opening, then they all go on the open side.
fn Pin.kept_key(self, openings: Openings) -> OrderKey {
  (rim, pitch) = (openings.rim, 2 * openings.rim.radius)
  Spot { anchor, low, high, .. } = @opening(openings)
  if anchor + min(@stand.give, 0) + pitch > high { return OrderKey.last_at(high - anchor, rim) }
  if anchor + max(@stand.give, 0) - pitch < low { return OrderKey.first_at(low - anchor, rim) }
  @stand.key
}

// The key's anchor is counted from the marker's step.
fn Pin.spot_at(self, key: OrderKey, openings: Openings) -> Spot {
  claim openings.allows(result)

  Spot { anchor, low, high, .. } = @opening(openings)
  step = (anchor + openings.rim.offset(anchor, @step + key.anchor)).clamp(low, high)
  openings.loose_spot(OrderKey { ..key, anchor: step })
}
