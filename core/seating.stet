// Remembers how a frame's markers stood on the rim, so that the next frame can hold one of them
// without upsetting its neighbors.

import ./convoy { Berth, Convoy, Rank }
import ./course { Course }
import ./geometry { Offset, Pixel, is_near_origin }
import ./openings { Spot }
import ./rim { Step, Way }
import ./spacing { are_below }

// The marker that had room in the convoy's berths[i] ended up at steps[i].
pub data Seating { convoy: Convoy, steps: List<Step> } where convoy.berths.size == steps.size

// Returns the seating of a frame that has no sizes.
pub fn Seating.plain(course: Course, spots: [Spot], steps: [Int]) -> Seating {
  proved require spots.size == steps.size, are_below(steps, 1 << 38)
  proved require every spot in spots { spot.is_below(1 << 38) }

  claim result.steps.size == steps.size

  berths = spots.map(spot => Berth {
    room: course.style.room_for(none),
    wish: spot.anchor,
    low: spot.low,
    high: spot.high,
    bearing: spot.anchor,
    radius: course.rim.radius,
    rank: Rank(spot),
    lagged: Rank(spot),
  })

  Seating { convoy: Convoy { course, berths }, steps: steps.map(step => Step(step)) }
}

// A number of steps, up to a lap of the largest rim either way.
pub type Shift = Int where -(1 << 33) <= it <= 1 << 33

// How one marker stood.
pub data Stand {
  // The pixels across and down from its center to the pixel of the rim that it stood by.
  to_rim: (Offset, Offset) = (0, 0),

  // The steps from there to its room. Plain squares close up once they all have room, so a marker
  // in a crowd can stand where its neighbors couldn't leave it the whole of that.
  give: Shift = 0,

  // The steps to its bearing, so that it keeps its order with a marker that faces it.
  bearing: Shift = 0,
  place: Place = Place { ahead: 0, detour: 0 },
}

// Where a held marker comes in the order of the others. It's as if its spot had this detour, and an
// anchor that's `ahead` of its step. A detour of a whole lap puts it before any others that have
// that anchor, or after them if it's negative.
pub data Place { ahead: Shift, detour: Offset }

// Returns the same stand, for a marker that needs all of its room just where it is.
pub fn Stand.firm(self) -> Stand { Stand { ..self, give: 0, bearing: 0 } }

pub fn Seating.stand_of(self, at: Int, center: Pixel) -> Stand {
  require 0 <= at < @steps.size
  proved require is_near_origin(center, 1 << 33)

  (rim, step) = (@convoy.course.rim, @steps[at])
  gives = Way.all.filter_map(way => @room_from(at, way)).map(room => rim.offset(step, room))
  foot = rim.pixel_at(step.floor_mod(rim.length()))
  Stand {
    to_rim: (foot.x - center.x, foot.y - center.y),
    give: gives.min_by(give => give.abs()) else 0,
    bearing: rim.offset(step, @convoy.berths[at].bearing),
    place: @place_of(at),
  }
}

// Going one way from a marker, returns the first step where the others could leave it its room.
fn Seating.room_from(self, at: Int, way: Way) -> Step? {
  require 0 <= at < @steps.size

  var starts = @convoy.berths.map(berth => berth.limit(way.reversed()))
  starts[at] = @steps[at]
  pushed = try @convoy.pushed(starts, way)
  if @convoy.is_within_limits(pushed) { pushed[at] } else { none }
}

// A marker may have been pushed past a neighbor's anchor, and has to stay on the same side of it.
fn Seating.place_of(self, at: Int) -> Place {
  require 0 <= at < @steps.size

  (rim, step) = (@convoy.course.rim, @steps[at])
  lap = rim.length()
  (before, after) = (@bound_on(at, :counterclockwise), @bound_on(at, :clockwise))
  anchor = min(max(step, before), after)
  detour = if before == after {
    @convoy.berths[at].lagged.detour
  } else if anchor == before {
    -lap
  } else {
    lap
  }

  Place { ahead: rim.offset(step, anchor.floor_mod(lap)), detour }
}

// Going one way, returns the step that a marker's place mustn't go past, which is its neighbor's
// anchor. If the neighbor went around an area to pass it, then it's the step that it went to.
fn Seating.bound_on(self, at: Int, way: Way) -> Int {
  require 0 <= at < @steps.size

  (next, lap) = (way.moved(at, 1), @convoy.course.rim.length())
  laps = if next < 0 { -lap } else if next == @steps.size { lap } else { 0 }
  other = @convoy.berths[next.floor_mod(@steps.size)]
  wish = other.wish + laps
  has_passed = other.dodge != 0
    and other.lagged.is_before(@convoy.berths[at].lagged, -laps) == (way is :clockwise)
  if has_passed and way.farther(@steps[at], wish) != @steps[at] {
    wish
  } else {
    other.lagged.anchor + laps
  }
}
