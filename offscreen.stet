// Places markers around a viewport's rim for the targets outside it. Markers slide around corners
// and blocked areas, and merge when they crowd together.

pub module

// This is called on every frame, so a panic would end the user's program.
must not panic

import ./core/blocked as blocking { zones_around }
import ./core/geometry { Bounds, are_apart }
import ./core/grouping { Groups, Past, gather }
import ./core/openings { Openings, any_open_pixel, is_open }
import ./core/rim { Rim, apart_on_screen, clockwise_on_screen }
import ./core/spacing { all_pairs_are_spaced }
import ./core/style as styles
import ./core/target as targeting { rank_off_screen }

pub type Blocked = blocking.Blocked
pub type Coordinate = geometry.Coordinate
pub type Length = geometry.Length
pub type MarkerSize = styles.MarkerSize
pub type Pixel = geometry.Pixel
pub type Rect = geometry.Rect
pub type Side = blocking.Side
pub type Stretch = blocking.Stretch
pub type Style = styles.Style
pub type Target = targeting.Target

// A square to draw, with an arrow that points at its leader.
pub data Marker {
  center: Pixel,
  size: Int,

  // From the center to the leader, in radians. 0 is to the right, and it grows clockwise.
  angle: F64,

  // How far the leader is beyond the viewport's edge, in pixels.
  distance: F64,

  // The most important comes first.
  members: List<Target>,
} where members.size > 0

// The marker's most important member.
pub fn Marker.leader(self) -> Target { @members[0] }

// The markers are in clockwise order, starting near the top left corner.
pub type Layout { pub readonly markers: List<Marker>, memory: Map<Int, Past> }

// The layout to start from, before the first frame.
pub fn Layout.empty() -> Layout { Layout { markers: [], memory: Map() } }

// The first two hold a target's id.
pub type Problem = duplicate_id(Int) | not_finite(Int) | no_room

Problem is Shown {
  fn text(self) -> Text {
    match self {
      :duplicate_id(id) => "more than one target has the id {id}"
      :not_finite(id) => "the position of target {id} isn't finite"
      :no_room => "the viewport's rim has no room for a marker"
    }
  }
}

// Returns markers for the targets that are outside the viewport. Pass the last frame's result as
// `previous`, or groups will flicker as their targets move.
//
// It fails with `no_room` if there is such a target, and either the whole rim is blocked or the
// viewport inside its margin is less than about two markers wide or high.
pub fn place(
  targets: [Target],
  viewport: Rect,
  style: Style = Style {},
  blocked: [Blocked] = [],
  previous: Layout = Layout.empty(),
) -> Layout fails Problem {
  spec is_marker_needed = any target in targets { not is_in_view(target, viewport) }
  spec is_stuck = is_marker_needed and not has_room(viewport, style, blocked)

  claim never panics
  claim terminates

  // It fails exactly when it has to, and the reason that it gives is true.
  claim fails == (is_stuck or not are_valid(targets))
  claim if fails :no_room { is_stuck }
  claim if fails :duplicate_id(id) { targets.count(target => target.id == id) > 1 }
  claim if fails :not_finite(id) {
    any target in targets { target.id == id and not is_finite(target) }
  }

  // Each off-screen target belongs to exactly one marker, and nothing else belongs to any.
  claim if succeeds {
    every target: Target {
      result.markers.sum(marker => marker.members.count_of(target))
        == if targets.count_of(target) > 0 and not is_in_view(target, viewport) { 1 } else { 0 }
    }
  }

  // Markers have the sizes that were asked for, and at those sizes they overlap nothing.
  claim if succeeds {
    every marker in result.markers {
      marker.size == if marker.members.size == 1 { style.single_size } else { style.group_size }
    }
  }

  claim if succeeds { are_all_apart(result.markers, style.gap) }
  claim if succeeds {
    every marker in result.markers {
      every each in blocked { avoids(marker.center, marker.size, each, viewport, style) }
    }
  }

  claim if succeeds {
    every marker in result.markers { is_inside(marker, viewport, style.margin) }
  }

  // Markers stay on the rim, and are listed in the order that they're met going around it.
  claim if succeeds {
    every marker in result.markers { is_on_rim(marker.center, viewport, style) }
  }

  claim if succeeds { are_clockwise(result.markers, viewport, style) }
  claim if succeeds {
    every marker in result.markers {
      is_most_important_first(marker.members)
        and points_at_leader(marker)
        and measures_to_leader(marker, viewport)
    }
  }

  check_targets(targets)
  ranked = rank_off_screen(targets, viewport)
  if ranked.is_empty() { return Layout.empty() }

  rim = rim_in(viewport, style) else fail :no_room
  zones = zones_around(blocked, viewport, style)

  // The zones rule out all of the places where a marker would be blocked, and no others.
  prove every center: Pixel {
    (every zone in zones { not zone.surrounds(center) })
      == every each in blocked { avoids(center, style.largest_size(), each, viewport, style) }
  }

  // So the rim has room exactly if some pixel on it is outside the zones.
  prove has_room(viewport, style, blocked)
    == any center: Pixel { is_open(center, rim.track, zones) }

  openings = Openings.new(rim, zones) else {
    // If the only opening is too tight for the rim's steps to land in, one marker takes everything.
    center = any_open_pixel(rim.track, zones) else fail :no_room
    return Layout { markers: [marker_at(center, ranked, viewport, style)], memory: Map() }
  }

  groups = gather(ranked, openings, style, previous.memory)
  Layout { markers: arrange(groups, openings, viewport, style), memory: groups.memory }
}

fn check_targets(targets: [Target]) fails Problem {
  claim succeeds == are_valid(targets)
  claim never fails :no_room
  claim if fails :duplicate_id(id) { targets.count(target => target.id == id) > 1 }
  claim if fails :not_finite(id) {
    any target in targets { target.id == id and not is_finite(target) }
  }

  claim if succeeds {
    every target: Target { targets.count_of(target) <= 1 }
  }

  var ids = Set<Int>()
  for done, target in targets {
    invariant are_valid(targets[..done])

    invariant every id: Int {
      targets[..done].count(each => each.id == id) == Int(ids.has(id))
    }

    if not (target.x.is_finite() and target.y.is_finite()) { fail :not_finite(target.id) }
    if ids.has(target.id) { fail :duplicate_id(target.id) }
    ids.add(target.id)
  }
}

// Any marker may become a group, so the rim is laid out for the larger size.
fn rim_in(viewport: Rect, style: Style) -> Rim? {
  size = style.largest_size()
  Rim.new(viewport, style.margin + size.ceil_div(2), style.radius_for(size))
}

// Spreads the groups along the rim, and then aims each one's arrow from where it ended up.
fn arrange(groups: Groups, openings: Openings, viewport: Rect, style: Style) -> List<Marker> {
  spec rim = openings.rim

  proved require groups.is_sound(openings)
  proved require rim.track == track_in(viewport, style)
  proved require rim.radius == style.radius_for(style.largest_size())

  claim result.size == groups.members.size
  claim every i in 0..result.size { identical(result[i].members, groups.members[i]) }
  claim are_all_apart(result, style.gap)
  claim are_clockwise(result, viewport, style)
  claim every marker in result {
    marker.size == style.size_for(marker.members.size)
      and openings.has_center(marker.center)
      and points_at_leader(marker)
      and measures_to_leader(marker, viewport)
  }

  radii = groups.members.map(members => style.radius_for(style.size_for(members.size)))
  steps = groups.ring.spread(radii)
  markers = List.filled_by(steps.size, i => {
    marker_at(openings.rim.pixel_at(steps[i]), groups.members[i], viewport, style)
  })

  prove every j in 0..markers.size {
    every i in 0..j {
      are_apart(markers[i].center, markers[j].center, radii[i] + radii[j])
    }
  } by {
    all_pairs_are_spaced(steps, radii, rim.length(), i, j)

    // Being apart on the loop is enough, even around a corner.
    apart_on_screen(rim, steps[i], steps[j], radii[i] + radii[j])
  }

  prove every k in 0..markers.size {
    every j in 0..k {
      every i in 0..j {
        rim.track.is_clockwise(markers[i].center, markers[j].center, markers[k].center)
      }
    }
  } by {
    // The steps rise, and the last is less than a lap past the first.
    all_pairs_are_spaced(steps, radii, rim.length(), i, k)
    clockwise_on_screen(rim, steps[i], steps[j], steps[k])
  }

  markers
}

fn marker_at(center: Pixel, members: [Target], viewport: Rect, style: Style) -> Marker {
  require members.size > 0

  Marker {
    center,
    size: style.size_for(members.size),
    angle: members[0].angle_from(center),
    distance: members[0].distance_from(viewport),
    members: copy members,
  }
}

// The claims above are written in terms of these definitions, which are never compiled. They double
// their coordinates, since a marker with an odd size has its edges on half pixels.

pub spec fn are_valid(targets: [Target]) -> Bool {
  every j in 0..targets.size {
    is_finite(targets[j]) and every i in 0..j { targets[i].id != targets[j].id }
  }
}

pub spec fn is_finite(target: Target) -> Bool { target.x.is_finite() and target.y.is_finite() }

// Markers on opposite sides can't touch, and one of the larger size fits somewhere on the rim.
pub spec fn has_room(viewport: Rect, style: Style, blocked: [Blocked]) -> Bool {
  size = max(style.single_size, style.group_size)
  least = 2 * style.margin + size.round_up(2) + (size + style.gap).round_up(2)
  viewport.width >= least and viewport.height >= least and any center: Pixel {
    is_on_rim(center, viewport, style)
      and every each in blocked { avoids(center, size, each, viewport, style) }
  }
}

pub spec fn is_in_view(target: Target, viewport: Rect) -> Bool {
  F64(viewport.x) <= target.x <= F64(viewport.x + viewport.width)
    and F64(viewport.y) <= target.y <= F64(viewport.y + viewport.height)
}

// The rectangle that markers' centers are on. One of the larger size just clears the margin there.
spec fn track_in(viewport: Rect, style: Style) -> Bounds {
  inset = style.margin + max(style.single_size, style.group_size).ceil_div(2)
  Bounds {
    left: viewport.x + inset,
    top: viewport.y + inset,
    right: viewport.x + viewport.width - inset,
    bottom: viewport.y + viewport.height - inset,
  }
}

pub spec fn is_on_rim(center: Pixel, viewport: Rect, style: Style) -> Bool {
  track_in(viewport, style).has_on_edge(center)
}

pub spec fn are_clockwise(markers: [Marker], viewport: Rect, style: Style) -> Bool {
  track = track_in(viewport, style)
  every k in 0..markers.size {
    every j in 0..k {
      every i in 0..j {
        track.is_clockwise(markers[i].center, markers[j].center, markers[k].center)
      }
    }
  }
}

pub spec fn are_all_apart(markers: [Marker], gap: Int) -> Bool {
  every j in 0..markers.size {
    every i in 0..j { is_apart(markers[i], markers[j], gap) }
  }
}

pub spec fn is_apart(a: Marker, b: Marker, gap: Int) -> Bool {
  needed = a.size + b.size + 2 * gap
  2 * (a.center.x - b.center.x).abs() >= needed or 2 * (a.center.y - b.center.y).abs() >= needed
}

pub spec fn is_inside(marker: Marker, viewport: Rect, margin: Int) -> Bool {
  2 * marker.center.x - marker.size >= 2 * (viewport.x + margin)
    and 2 * marker.center.y - marker.size >= 2 * (viewport.y + margin)
    and 2 * marker.center.x + marker.size <= 2 * (viewport.x + viewport.width - margin)
    and 2 * marker.center.y + marker.size <= 2 * (viewport.y + viewport.height - margin)
}

pub spec fn avoids(
  center: Pixel,
  size: Int,
  blocked: Blocked,
  viewport: Rect,
  style: Style,
) -> Bool {
  x = center.x
  y = center.y
  reach = size + 2 * style.gap
  depth = style.margin + max(style.single_size, style.group_size)
  match blocked {
    :area(rect) => misses(x, reach, rect.x, rect.width) or misses(y, reach, rect.y, rect.height)
    :stretch(Stretch { side, start, length }) => match side {
      :top => misses(x, reach, start, length) or misses(y, reach, viewport.y, depth)
      :left => misses(y, reach, start, length) or misses(x, reach, viewport.x, depth)
      :bottom => misses(x, reach, start, length)
        or misses(y, reach, viewport.y + viewport.height - depth, depth)
      :right => misses(y, reach, start, length)
        or misses(x, reach, viewport.x + viewport.width - depth, depth)
    }
  }
}

// Whether an interval of this width around a center has nothing in common with another interval.
pub spec fn misses(center: Int, width: Int, start: Int, length: Int) -> Bool {
  length == 0 or 2 * center + width <= 2 * start or 2 * center - width >= 2 * (start + length)
}

pub spec fn points_at_leader(marker: Marker) -> Bool {
  leader = marker.members[0]
  toward_leader = (leader.y - F64(marker.center.y)).atan2(leader.x - F64(marker.center.x))
  (every member in marker.members { member.priority <= leader.priority })
    and identical(marker.angle, toward_leader)
}

// The distance is to the leader from the viewport's nearest point.
pub spec fn measures_to_leader(marker: Marker, viewport: Rect) -> Bool {
  leader = marker.members[0]
  nearest_x = leader.x.clamp(F64(viewport.x), F64(viewport.x + viewport.width))
  nearest_y = leader.y.clamp(F64(viewport.y), F64(viewport.y + viewport.height))
  identical(marker.distance, (leader.x - nearest_x).hypot(leader.y - nearest_y))
}

// A tie in priority goes to the lower id.
pub spec fn is_most_important_first(members: [Target]) -> Bool {
  every j in 0..members.size {
    every i in 0..j {
      members[i].priority > members[j].priority
        or (members[i].priority == members[j].priority and members[i].id <= members[j].id)
    }
  }
}
