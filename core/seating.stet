// Remembers how a frame's markers stood on the rim, so that the next frame can hold one of them
// without upsetting its neighbors.

import ./convoy { Berth, Convoy }
import ./course { Course }
import ./geometry { Offset, Pixel, is_near_origin }
import ./openings { Spot }
import ./order { OrderKey }
import ./rim { Step, Way }
import ./spacing { are_below }

// The marker that had room in the convoy's berths[i] ended up at steps[i].
pub data Seating { convoy: Convoy, steps: List<Step> } where convoy.berths.size == steps.size

// Returns the seating of a frame that has no sizes.
pub fn Seating.plain(course: Course, spots: [Spot], steps: [Int]) -> Seating {
  proved require spots.size == steps.size, are_below(steps, 1 << 38)
  proved require every spot in spots { spot.is_below(1 << 38) }

  claim result.steps.size == steps.size

  berths = spots.map(spot => Berth {
    room: course.style.room_for(none),
    wish: spot.anchor,
    low: spot.low,
    high: spot.high,
    bearing: spot.anchor,
    radius: course.rim.radius,
    key: OrderKey(spot),
  })

  Seating { convoy: Convoy { course, berths }, steps: steps.map(step => Step(step)) }
}

// A number of steps, up to a lap of the largest rim either way.
pub type Shift = Int where -(1 << 33) <= it <= 1 << 33

// How one marker stood.
pub data Stand {
  // The pixels across and down from its center to the pixel of the rim that it stood by.
  to_rim: (Offset, Offset) = (0, 0),

  // The steps from there to its room. Plain squares close up once they all have room, so a marker
  // in a crowd can stand where its neighbors couldn't leave it the whole of that.
  give: Shift = 0,

  // The steps to its bearing, so that it keeps its order with a marker that faces it.
  bearing: Shift = 0,

  // Where it comes in the order of the others, with the anchor counted from its own step.
  key: OrderKey = OrderKey { anchor: 0, detour: 0 },
}

// Returns the same stand, for a marker that needs all of its room just where it is.
pub fn Stand.firm(self) -> Stand { Stand { ..self, give: 0, bearing: 0 } }

pub fn Seating.stand_of(self, at: Int, center: Pixel) -> Stand {
  require 0 <= at < @steps.size
  proved require is_near_origin(center, 1 << 33)

  (rim, step) = (@convoy.course.rim, @steps[at])
  gives = Way.all.filter_map(way => @room_from(at, way)).map(room => rim.offset(step, room))
  foot = rim.pixel_at(step.floor_mod(rim.length()))
  Stand {
    to_rim: (foot.x - center.x, foot.y - center.y),
    give: gives.min_by(give => give.abs()) else 0,
    bearing: rim.offset(step, @convoy.berths[at].bearing),
    key: @key_to_hold(at).counted_from(step, rim),
  }
}

// Going one way from a marker, returns the first step where the others could leave it its room.
fn Seating.room_from(self, at: Int, way: Way) -> Step? {
  require 0 <= at < @steps.size

  var starts = @convoy.berths.map(berth => berth.limit(way.reversed()))
  starts[at] = @steps[at]
  pushed = try @convoy.pushed(starts, way)
  if @convoy.is_within_limits(pushed) { pushed[at] } else { none }
}

// Returns a key that keeps a marker between the same neighbors. It may have been pushed past one's
// anchor, and has to stay on the same side of that.
fn Seating.key_to_hold(self, at: Int) -> OrderKey {
  require 0 <= at < @steps.size

  rim = @convoy.course.rim
  (before, after) = (@bound_on(at, :counterclockwise), @bound_on(at, :clockwise))
  bounded = min(max(@steps[at], before), after)
  anchor = bounded.floor_mod(rim.length())
  if before == after {
    OrderKey { ..@convoy.berths[at].key, anchor }
  } else if bounded == before {
    OrderKey.last_at(anchor, rim)
  } else {
    OrderKey.first_at(anchor, rim)
  }
}

// Going one way, returns the step that a marker's key mustn't go past, which is its neighbor's
// anchor. If the neighbor went around an area to pass it, then it's the step that it went to.
fn Seating.bound_on(self, at: Int, way: Way) -> Int {
  require 0 <= at < @steps.size

  (next, laps) = @convoy.wrapped(way.moved(at, 1))
  other = @convoy.berths[next]
  wish = other.wish + laps
  has_passed =
    other.dodge != 0 and other.key.is_before(@convoy.berths[at].key, -laps) == (way is :clockwise)
  if has_passed and way.farther(@steps[at], wish) != @steps[at] {
    wish
  } else {
    other.key.anchor + laps
  }
}
