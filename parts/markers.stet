// Builds one marker, and checks that it has room.

part of offscreen

// Returns the marker that stands by a pixel, if its room keeps the margin and avoids what's
// blocked.
fn checked_marker(
  pixel: Pixel,
  members: [Target],
  is_full: Bool,
  viewport: Rect,
  style: Style,
  blocked: [Blocked],
) -> Marker? {
  proved require members.size > 0, is_ranked(members), is_on_rim(pixel, viewport, style)

  claim if result is some(marker) {
    identical(marker.members, members)
      and is_well_formed(marker, viewport, style)
      and stands_by(marker, pixel, viewport, style)
      and avoids_all(marker, blocked, viewport, style)
  }

  room = style.room_for(if is_full { members[0].size } else { none })
  center = moved_inward(pixel, room, viewport, style)
  if not (can_hold(viewport, room, style)
      and is_unblocked(center, room, blocked, viewport, style)) {
    return none
  }

  prove every each in blocked {
    rect_avoids(center, room.width, room.height, each, viewport, style)
  }

  marker_at(pixel, copy members, is_full, viewport, style)
}

// The same for a marker whose center is held, and so needn't be by any pixel of the rim.
fn held_marker(
  center: Pixel,
  members: [Target],
  is_full: Bool,
  viewport: Rect,
  style: Style,
  blocked: [Blocked],
) -> Marker? {
  proved require members.size > 0, is_ranked(members)

  claim if result is some(marker) {
    identical(marker.members, members)
      and marker.center == center
      and is_well_formed(marker, viewport, style)
      and avoids_all(marker, blocked, viewport, style)
  }

  room = style.room_for(if is_full { members[0].size } else { none })
  if not (can_hold(viewport, room, style)
      and moved_inward(center, room, viewport, style) == center
      and is_unblocked(center, room, blocked, viewport, style)) {
    return none
  }

  marker_around(center, copy members, is_full, viewport, style)
}

fn can_hold(viewport: Rect, size: Extent, style: Style) -> Bool {
  size.width.round_up(2) + 2 * style.margin <= viewport.width
    and size.height.round_up(2) + 2 * style.margin <= viewport.height
}

fn moved_inward(pixel: Pixel, size: Extent, viewport: Rect, style: Style) -> Pixel {
  (across, down) = (style.margin + size.width.ceil_div(2), style.margin + size.height.ceil_div(2))
  Pixel {
    x: min(max(pixel.x, viewport.x + across), viewport.x + viewport.width - across),
    y: min(max(pixel.y, viewport.y + down), viewport.y + viewport.height - down),
  }
}

fn keeps_gap(a: Marker, b: Marker, gap: Length) -> Bool {
  claim result == is_apart(a, b, gap)

  is_clear_on_axis(a.center.x, a.width(), b.center.x, b.width(), gap)
    or is_clear_on_axis(a.center.y, a.height(), b.center.y, b.height(), gap)
}

fn is_clear_on_axis(a: Int, a_size: Int, b: Int, b_size: Int, gap: Length) -> Bool {
  2 * (i128(max(a, b)) - min(a, b)) >= i128(a_size) + b_size + 2 * gap
}

// The marker stands by a pixel of the rim. Unless it's full, it's a plain square.
fn marker_at(
  pixel: Pixel,
  take members: List<Target>,
  is_full: Bool,
  viewport: Rect,
  style: Style,
) -> Marker {
  require members.size > 0
  proved require is_ranked(members), is_on_rim(pixel, viewport, style)
  proved require not is_full or can_hold(viewport, style.room_for(members[0].size), style)

  claim identical(result.members, old members)
  claim stands_by(result, pixel, viewport, style)
  claim is_well_formed(result, viewport, style)
  claim result.is_shrunk == (not is_full and result.members[0].size is not none)
  claim if not is_full {
    result.center == pixel
      and result.own_size is none
      and result.size == style.size_for(result.members.size)
  }

  // Its room only reaches past a plain marker's where its own size does.
  center = if is_full {
    moved_inward(pixel, style.room_for(members[0].size), viewport, style)
  } else {
    pixel
  }

  marker_around(center, members, is_full, viewport, style)
}

fn marker_around(
  center: Pixel,
  take members: List<Target>,
  is_full: Bool,
  viewport: Rect,
  style: Style,
) -> Marker {
  require members.size > 0

  leader = members[0]
  var size = style.size_for(members.size), own_size: Extent? = none
  if is_full and leader.size is some(asked) {
    own = if members.size > 1 { asked.at_least(style.group_size) } else { asked }
    size = min(own.width, own.height)
    own_size = own
  }

  Marker {
    center,
    size,
    angle: leader.angle_from(center),
    distance: leader.distance_from(viewport),
    members,
    own_size,
    is_shrunk: leader.size is not none and not is_full,
  }
}
