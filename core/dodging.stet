// Moves a large marker clear of what's blocked, from where a plain one would stand.

import ./course { Course }
import ./geometry { Length, Offset }
import ./openings { Openings, Spot }
import ./style { Extent }

// How many steps a marker may go to get clear.
pub fn reach_of(size: Extent) -> Length { size.longer_side() / 2 }

// Returns the nearest spot that's within reach of `anchor` and in the same opening, and has room
// for the marker. Its steps are counted on from there, so they may all be in the next lap or the
// last.
pub fn dodge(course: Course, openings: Openings, room: Extent, anchor: Offset) -> Spot? {
  require 0 <= anchor < openings.rim.length()

  if not course.holds(room) { return none }
  slide = course.style.max_slide
  own = try openings_near(course, openings, room, anchor, reach_of(room) + slide)
  in_reach = openings.spot_near(anchor, reach_of(room), 0)

  // If the nearer way out won't do, the other may. A lean of a whole lap forces each in turn.
  lap = openings.rim.length()
  for lean in [0, lap, -lap] {
    spot = own.spot_near(anchor, slide, lean)
    clear = anchor + spot.detour
    if in_reach.low <= clear <= in_reach.high {
      laps = clear - spot.anchor
      return Spot { ..spot, anchor: clear, low: spot.low + laps, high: spot.high + laps }
    }
  }

  none
}

// The openings that a large marker has. To save time, they're only right within `steps` of
// `anchor`.
fn openings_near(
  course: Course,
  openings: Openings,
  room: Extent,
  anchor: Offset,
  steps: Int,
) -> Openings? {
  require 0 <= anchor < openings.rim.length(), 0 <= steps <= 1 << 34

  // No step is more than three pixels.
  pixel = openings.rim.pixel_at(anchor)
  zones = openings.zones.map(zone => course.zone_for(room, zone))
  Openings.new(openings.rim, zones.filter(zone => zone.is_near(pixel, 3 * steps)))
}
