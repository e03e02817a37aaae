// Moves a large marker clear of what's blocked, from where a plain one would stand.

import ./course { Course }
import ./geometry { Length, Offset }
import ./openings { Openings, Spot }
import ./style { Extent, Style }

// How many steps a marker may go to get clear.
pub fn reach_of(size: Extent) -> Length { size.longer_side() / 2 }

// Where a large marker goes, instead of where a plain one would stand.
pub data Dodge {
  // Its steps are counted on from the plain marker's, so they may all be in another lap.
  spot: Spot,

  // How far the plain marker's place could move before the spot's opening was out of reach, up to
  // the stickiness.
  reach_to_spare: Int,

  // Whether the marker was at the other end of the same stretch last time.
  has_turned: Bool,
}

// Whether the spot has `needed` steps of reach to spare. A marker shrinks instead of jumping to an
// end of a stretch that a step back would put out of reach, so a jump needs the whole stickiness.
pub fn Dodge.is_steady(self, needed: Length, stickiness: Length) -> Bool {
  @reach_to_spare >= if @has_turned { stickiness } else { needed }
}

// Where a plain marker would have stood, and how many steps a large one went from there.
pub data WayOut { anchor: Offset, detour: Offset }

// Finds the nearest spot with room for the marker that's within reach of `anchor`, and in the same
// opening. It favors the way out that it took last time, while it's behind the same stretch.
pub fn dodge(
  course: Course,
  openings: Openings,
  room: Extent,
  anchor: Offset,
  last: WayOut?,
) -> Dodge? {
  require 0 <= anchor < openings.rim.length()

  claim if result is some(found) { found.spot.is_below(1 << 38) }

  if not course.holds(room) { return none }
  Style { max_slide, stickiness, .. } = course.style
  (lap, reach) = (openings.rim.length(), reach_of(room))
  own = try openings_near(course, openings, room, anchor, reach + max(max_slide, stickiness))

  var lean = 0
  if last is some(was) and was.anchor < lap and own.are_in_one_stretch(was.anchor, anchor) {
    lean = 2 * stickiness * was.detour.sign()
  }

  // If that way out won't do, the other may. A lean of a whole lap forces each in turn.
  in_reach = openings.spot_near(anchor, reach, 0)
  spots = [lean, lap, -lap].map(each => own.spot_near(anchor, max_slide, each))
  spot = try spots.first_where(each => in_reach.low <= anchor + each.detour <= in_reach.high)
  laps = anchor + spot.detour - spot.anchor

  var reach_to_spare: Int = stickiness
  drift = openings.spot_near(anchor, stickiness, 0)
  run = own.spot_near(spot.anchor, stickiness, 0).shifted(laps)
  if drift.low < run.low - reach { reach_to_spare = anchor - (run.low - reach) }
  if drift.high > run.high + reach {
    reach_to_spare = min(reach_to_spare, run.high + reach - anchor)
  }

  Dodge {
    spot: spot.shifted(laps),
    reach_to_spare,
    has_turned: lean.sign() * spot.detour.sign() < 0,
  }
}

// The openings that a large marker has. To save time, they're only right within `steps` of
// `anchor`.
fn openings_near(
  course: Course,
  openings: Openings,
  room: Extent,
  anchor: Offset,
  steps: Int,
) -> Openings? {
  require 0 <= anchor < openings.rim.length(), 0 <= steps <= 1 << 34

  claim if result is some(own) { own.rim == openings.rim }

  // No step is more than three pixels.
  pixel = openings.rim.pixel_at(anchor)
  zones = openings.zones.map(zone => course.zone_for(room, zone))
  Openings.new(openings.rim, zones.filter(zone => zone.is_near(pixel, 3 * steps)))
}
