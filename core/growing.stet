// Finds a new center for a held marker that has asked for more room than there is around its own.

import ./course { Course }
import ./geometry { Bounds, Length, Offset, Pixel, is_near_origin }
import ./style { Extent, MarkerSize }

// Returns the center with room for the marker that's the fewest pixels away, across plus down.
// `zones` are where a plain marker's center may not be.
pub fn center_to_grow(
  from: Pixel,
  had: Extent,
  room: Extent,
  course: Course,
  zones: [Bounds],
) -> Pixel? {
  proved require is_near_origin(from, 1 << 35)

  claim if result is some(center) {
    is_near_origin(center, 1 << 35)
      and (center.x - from.x).abs() <= most_move(had.width, room.width)
      and (center.y - from.y).abs() <= most_move(had.height, room.height)
  }

  track = course.rim.track
  (across, down) = (most_move(had.width, room.width), most_move(had.height, room.height))
  allowed = Bounds {
    left: max(from.x - across, track.left + course.overhang(room.width)),
    top: max(from.y - down, track.top + course.overhang(room.height)),
    right: min(from.x + across, track.right - course.overhang(room.width)),
    bottom: min(from.y + down, track.bottom - course.overhang(room.height)),
  }

  if allowed.left > allowed.right or allowed.top > allowed.bottom { return none }

  // On each axis, the best center is as near as the margin lets it be, or else at a zone's edge.
  own_zones = zones.map(zone => course.zone_for(room, zone))
  var xs = own_zones.map(zone => zone.left) + own_zones.map(zone => zone.right)
  xs.push(from.x.clamp(allowed.left, allowed.right))

  upward = own_zones.sorted_by(zone => -zone.bottom)
  downward = own_zones.sorted_by(zone => zone.top)
  var centers = List<Pixel>()
  for x in xs {
    invariant every center in centers { allowed.is_near(center, 0) }

    if not (allowed.left <= x <= allowed.right) { continue }
    for y in ways_out(upward, downward, x, from.y.clamp(allowed.top, allowed.bottom)) {
      if allowed.top <= y <= allowed.bottom { centers.push(Pixel { x, y }) }
    }
  }

  // A tie mustn't depend on the order of the zones.
  centers.min_by(to => ((to.x - from.x).abs() + (to.y - from.y).abs(), to.x, to.y))
}

// How far a marker can move on one axis, with its new room still reaching as far as the old did.
fn most_move(had: MarkerSize, size: MarkerSize) -> Length { max(size - had, 0).ceil_div(2) }

// Going up from a pixel, and going down, returns the first height that's outside all of the zones.
// Each list has them in the order that they're met.
fn ways_out(upward: [Bounds], downward: [Bounds], x: Offset, y: Offset) -> [Offset; 2] {
  var above = y, below = y
  for zone in upward {
    if zone.left < x < zone.right and zone.top < above < zone.bottom { above = zone.top }
  }

  for zone in downward {
    if zone.left < x < zone.right and zone.top < below < zone.bottom { below = zone.bottom }
  }

  [above, below]
}
