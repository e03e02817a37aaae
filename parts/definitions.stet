// The claims are written in terms of these definitions, which are never compiled. They must share
// no geometry with the code that they judge. They double their coordinates, since a marker with an
// odd size has its edges on half pixels.

part of offscreen

pub spec fn are_valid(targets: [Target]) -> Bool {
  every j in 0..targets.size {
    is_finite(targets[j]) and every i in 0..j { targets[i].id != targets[j].id }
  }
}

pub spec fn is_finite(target: Target) -> Bool { target.x.is_finite() and target.y.is_finite() }

// Markers on opposite sides can't touch, and one of the larger size fits somewhere on the rim.
pub spec fn has_room(viewport: Rect, style: Style, blocked: [Blocked]) -> Bool {
  size = max(style.single_size, style.group_size)
  least = 2 * style.margin + size.round_up(2) + (size + style.gap).round_up(2)
  viewport.width >= least and viewport.height >= least and any center: Pixel {
    is_on_rim(center, viewport, style)
      and every each in blocked { avoids(center, size, each, viewport, style) }
  }
}

pub spec fn is_in_view(target: Target, viewport: Rect) -> Bool {
  F64(viewport.x) <= target.x <= F64(viewport.x + viewport.width)
    and F64(viewport.y) <= target.y <= F64(viewport.y + viewport.height)
}

// The rectangle that markers' centers are on. One of the larger size just clears the margin there.
spec fn track_in(viewport: Rect, style: Style) -> Bounds {
  inset = style.margin + max(style.single_size, style.group_size).ceil_div(2)
  Bounds {
    left: viewport.x + inset,
    top: viewport.y + inset,
    right: viewport.x + viewport.width - inset,
    bottom: viewport.y + viewport.height - inset,
  }
}

pub spec fn is_on_rim(center: Pixel, viewport: Rect, style: Style) -> Bool {
  track_in(viewport, style).has_on_edge(center)
}

// The rules that a marker has to keep, whatever else is on the screen.
spec fn is_well_formed(marker: Marker, viewport: Rect, style: Style) -> Bool {
  has_right_size(marker, style)
    and is_inside(marker, viewport, style.margin)
    and points_at_leader(marker)
    and measures_to_leader(marker, viewport)
}

spec fn keep_the_rules(
  markers: [Marker],
  viewport: Rect,
  style: Style,
  blocked: [Blocked],
  held: Int?,
) -> Bool {
  are_all_apart(markers, style.gap)
    and are_clockwise_but(markers, viewport, style, held)
    and every marker in markers {
      is_well_formed(marker, viewport, style) and avoids_all(marker, blocked, viewport, style)
    }
}

// Each of the targets is in one marker, in order, and nothing else is in any.
spec fn have_all(markers: [Marker], ranked: [Target]) -> Bool {
  (every marker in markers { is_ranked(marker.members) }) and every target: Target {
    markers.sum(marker => marker.members.count_of(target)) == ranked.count_of(target)
  }
}

// The layout keeps the rules and has all of the frame's targets. If one is held, it leads a marker.
spec fn Frame.is_met_by(self, layout: Layout, held: Int?) -> Bool {
  layout.was_placed_in(@viewport)
    and keep_the_rules(layout.markers, @viewport, @style, @blocked, held)
    and have_all(layout.markers, @ranked)
    and (held is none or any marker in layout.markers { is_led_by(marker, held) })
}

spec fn Frame.holds_still_in(self, layout: Layout, held: Int) -> Bool {
  every marker in layout.markers {
    not is_led_by(marker, held) or is_held_still(marker, held, @previous, @viewport, @style)
  }
}

spec fn Layout.has_center_of(self, hold: Hold) -> Bool {
  every marker in @markers {
    not is_led_by(marker, hold.id) or marker.center == hold.center
  }
}

// The hold is on one of this layout's markers, at the same place on the screen.
spec fn Layout.had(self, hold: Hold, viewport: Rect, style: Style) -> Bool {
  any was in @markers {
    is_led_by(was, hold.id)
      and @shift_from(was, hold.center, viewport) == (0, 0)
      and hold.is_shrunk == was.is_shrunk
      and hold.room == style.room_for(was.own_size)
  }
}

pub spec fn is_led_by(marker: Marker, id: Int?) -> Bool { id == marker.members[0].id }

pub spec fn Layout.was_placed_in(self, viewport: Rect) -> Bool { @viewport == viewport }

// How far across and down the screen a center is from that of one of this layout's markers. The
// screen moves with a viewport that keeps its size.
pub spec fn Layout.shift_from(self, was: Marker, center: Pixel, viewport: Rect) -> (Int, Int) {
  (across, down) = (center.x - was.center.x, center.y - was.center.y)
  if viewport.width == @viewport.width and viewport.height == @viewport.height {
    (across - (viewport.x - @viewport.x), down - (viewport.y - @viewport.y))
  } else {
    (across, down)
  }
}

// How much wider and higher a marker's room has become. It's nothing if it is or was shrunk.
pub spec fn growth_of(was: Marker, marker: Marker, style: Style) -> (Int, Int) {
  if was.is_shrunk or marker.is_shrunk { return (0, 0) }
  plain = max(style.single_size, style.group_size)
  (
    max(marker.width() - max(was.own_size?.width else plain, plain), 0),
    max(marker.height() - max(was.own_size?.height else plain, plain), 0),
  )
}

// The marker's center is the same, or has moved on each axis by no more than half of what its room
// grew, rounded up.
pub spec fn is_held_still(
  marker: Marker,
  held: Int?,
  previous: Layout,
  viewport: Rect,
  style: Style,
) -> Bool {
  is_led_by(marker, held) and any was in previous.markers {
    (across, down) = previous.shift_from(was, marker.center, viewport)
    (wider, higher) = growth_of(was, marker, style)
    is_led_by(was, held) and 2 * across.abs() <= wider + 1 and 2 * down.abs() <= higher + 1
  }
}

pub spec fn holds_still(
  layout: Layout,
  held: Int?,
  previous: Layout,
  viewport: Rect,
  style: Style,
) -> Bool {
  any marker in layout.markers { is_held_still(marker, held, previous, viewport, style) }
}

pub spec fn has_right_size(marker: Marker, style: Style) -> Bool {
  is_group = marker.members.size > 1
  plain = if is_group { style.group_size } else { style.single_size }
  least = if is_group { style.group_size } else { 1 }
  (width, height) = (marker.width(), marker.height())
  marker.size == min(width, height) and match marker.members[0].size {
    some(asked) if not marker.is_shrunk =>
      width == max(asked.width, least) and height == max(asked.height, least)
    some(_) => width == plain and height == plain
    none => width == plain and height == plain and not marker.is_shrunk
  }
}

// The marker's center is a pixel of the rim, moved inward by the fewest that keep its margin. A
// plain marker doesn't have to move.
pub spec fn stands_by(marker: Marker, pixel: Pixel, viewport: Rect, style: Style) -> Bool {
  across = style.margin + marker.width().ceil_div(2)
  down = style.margin + marker.height().ceil_div(2)
  is_on_rim(pixel, viewport, style)
    and marker.center.x
      == min(max(pixel.x, viewport.x + across), viewport.x + viewport.width - across)
    and marker.center.y == min(max(pixel.y, viewport.y + down), viewport.y + viewport.height - down)
}

pub spec fn stands_on_rim(marker: Marker, viewport: Rect, style: Style) -> Bool {
  any pixel: Pixel { stands_by(marker, pixel, viewport, style) }
}

// Stands for any choice of a pixel for each marker.
pub spec data Footing { pixels: List<Pixel> }

// The markers stand by pixels of the rim that are in clockwise order.
pub spec fn are_clockwise(markers: [Marker], viewport: Rect, style: Style) -> Bool {
  are_clockwise_but(markers, viewport, style, none)
}

// The same, except that it says nothing of one that `held` leads.
pub spec fn are_clockwise_but(markers: [Marker], viewport: Rect, style: Style, held: Int?) -> Bool {
  any footing: Footing {
    stand_in_order(markers, footing.pixels, viewport, style, held)
  }
}

spec fn stand_in_order(
  markers: [Marker],
  pixels: [Pixel],
  viewport: Rect,
  style: Style,
  held: Int?,
) -> Bool {
  pixels.size == markers.size
    and (every i in 0..pixels.size {
      is_led_by(markers[i], held) or stands_by(markers[i], pixels[i], viewport, style)
    })
    and track_in(viewport, style).are_clockwise(pixels)
}

pub spec fn are_all_apart(markers: [Marker], gap: Int) -> Bool {
  every j in 0..markers.size {
    every i in 0..j { is_apart(markers[i], markers[j], gap) }
  }
}

pub spec fn is_apart(a: Marker, b: Marker, gap: Int) -> Bool {
  2 * (a.center.x - b.center.x).abs() >= a.width() + b.width() + 2 * gap
    or 2 * (a.center.y - b.center.y).abs() >= a.height() + b.height() + 2 * gap
}

pub spec fn is_inside(marker: Marker, viewport: Rect, margin: Int) -> Bool {
  2 * marker.center.x - marker.width() >= 2 * (viewport.x + margin)
    and 2 * marker.center.y - marker.height() >= 2 * (viewport.y + margin)
    and 2 * marker.center.x + marker.width() <= 2 * (viewport.x + viewport.width - margin)
    and 2 * marker.center.y + marker.height() <= 2 * (viewport.y + viewport.height - margin)
}

pub spec fn avoids_all(marker: Marker, blocked: [Blocked], viewport: Rect, style: Style) -> Bool {
  every each in blocked {
    rect_avoids(marker.center, marker.width(), marker.height(), each, viewport, style)
  }
}

pub spec fn avoids(
  center: Pixel,
  size: Int,
  blocked: Blocked,
  viewport: Rect,
  style: Style,
) -> Bool {
  rect_avoids(center, size, size, blocked, viewport, style)
}

pub spec fn rect_avoids(
  center: Pixel,
  width: Int,
  height: Int,
  blocked: Blocked,
  viewport: Rect,
  style: Style,
) -> Bool {
  x = center.x
  y = center.y
  across = width + 2 * style.gap
  down = height + 2 * style.gap
  depth = style.margin + max(style.single_size, style.group_size)
  match blocked {
    :area(rect) => misses(x, across, rect.x, rect.width) or misses(y, down, rect.y, rect.height)
    :stretch(Stretch { side, start, length }) => match side {
      :top => misses(x, across, start, length) or misses(y, down, viewport.y, depth)
      :left => misses(y, down, start, length) or misses(x, across, viewport.x, depth)
      :bottom => misses(x, across, start, length)
        or misses(y, down, viewport.y + viewport.height - depth, depth)
      :right => misses(y, down, start, length)
        or misses(x, across, viewport.x + viewport.width - depth, depth)
    }
  }
}

// Whether an interval of this width around a center has nothing in common with another interval.
pub spec fn misses(center: Int, width: Int, start: Int, length: Int) -> Bool {
  length == 0 or 2 * center + width <= 2 * start or 2 * center - width >= 2 * (start + length)
}

pub spec fn points_at_leader(marker: Marker) -> Bool {
  leader = marker.members[0]
  toward_leader = (leader.y - F64(marker.center.y)).atan2(leader.x - F64(marker.center.x))
  (every member in marker.members { member.priority <= leader.priority })
    and identical(marker.angle, toward_leader)
}

// The distance is to the leader from the viewport's nearest point.
pub spec fn measures_to_leader(marker: Marker, viewport: Rect) -> Bool {
  leader = marker.members[0]
  nearest_x = leader.x.clamp(F64(viewport.x), F64(viewport.x + viewport.width))
  nearest_y = leader.y.clamp(F64(viewport.y), F64(viewport.y + viewport.height))
  identical(marker.distance, (leader.x - nearest_x).hypot(leader.y - nearest_y))
}

// A tie in priority goes to the lower id.
pub spec fn is_most_important_first(members: [Target]) -> Bool {
  every j in 0..members.size {
    every i in 0..j {
      members[i].priority > members[j].priority
        or (members[i].priority == members[j].priority and members[i].id <= members[j].id)
    }
  }
}
