// Builds one marker, and checks that it has room.

part of offscreen

// Returns the marker that has this center, if its room there keeps the margin and avoids what's
// blocked. Unless it's full, it's a plain square.
fn Frame.marker_at(self, center: Pixel, members: [Target], is_full: Bool) -> Marker? {
  proved require members.size > 0, is_ranked(members)

  claim if result is some(marker) {
    identical(marker.members, members)
      and marker.center == center
      and is_well_formed(marker, @viewport, @style)
      and avoids_all(marker, @blocked, @viewport, @style)
  }

  room = @room_of(members[0], is_full)
  is_inside_margin = @can_hold(room) and @moved_inward(center, room) == center
  if not (is_inside_margin and is_unblocked(center, room, @blocked, @viewport, @style)) {
    return none
  }

  @unchecked_marker(center, copy members, is_full)
}

// The same for a marker that stands by a pixel of the rim, and moves inward to keep its margin.
fn Frame.marker_by(self, pixel: Pixel, members: [Target], is_full: Bool) -> Marker? {
  proved require members.size > 0, is_ranked(members), is_on_rim(pixel, @viewport, @style)

  claim if result is some(marker) {
    identical(marker.members, members)
      and is_well_formed(marker, @viewport, @style)
      and stands_by(marker, pixel, @viewport, @style)
      and avoids_all(marker, @blocked, @viewport, @style)
  }

  @marker_at(@moved_inward(pixel, @room_of(members[0], is_full)), members, is_full)
}

// A plain square on the rim always keeps its margin, so it needs no check.
fn Frame.plain_marker(self, pixel: Pixel, take members: List<Target>) -> Marker {
  require members.size > 0
  proved require is_ranked(members), is_on_rim(pixel, @viewport, @style)

  claim identical(result.members, old members)
  claim stands_by(result, pixel, @viewport, @style)
  claim is_well_formed(result, @viewport, @style)
  claim result.is_shrunk == (result.members[0].size is not none)
  claim result.center == pixel
    and result.own_size is none
    and result.size == @style.size_for(result.members.size)

  @unchecked_marker(pixel, members, false)
}

fn Frame.room_of(self, leader: Target, is_full: Bool) -> Extent {
  @style.room_for(if is_full { leader.size } else { none })
}

fn Frame.can_hold(self, size: Extent) -> Bool {
  size.width.round_up(2) + 2 * @style.margin <= @viewport.width
    and size.height.round_up(2) + 2 * @style.margin <= @viewport.height
}

fn Frame.moved_inward(self, pixel: Pixel, size: Extent) -> Pixel {
  Rect { x, y, width, height } = @viewport
  across = @style.margin + size.width.ceil_div(2)
  down = @style.margin + size.height.ceil_div(2)
  Pixel {
    x: min(max(pixel.x, x + across), x + width - across),
    y: min(max(pixel.y, y + down), y + height - down),
  }
}

fn Frame.unchecked_marker(
  self,
  center: Pixel,
  take members: List<Target>,
  is_full: Bool,
) -> Marker {
  require members.size > 0

  leader = members[0]
  var size = @style.size_for(members.size), own_size: Extent? = none
  if is_full and leader.size is some(asked) {
    own = if members.size > 1 { asked.at_least(@style.group_size) } else { asked }
    size = min(own.width, own.height)
    own_size = own
  }

  Marker {
    center,
    size,
    angle: leader.angle_from(center),
    distance: leader.distance_from(@viewport),
    members,
    own_size,
    is_shrunk: leader.size is not none and not is_full,
  }
}

fn keeps_gap(a: Marker, b: Marker, gap: Length) -> Bool {
  claim result == is_apart(a, b, gap)

  is_clear_on_axis(a.center.x, a.width(), b.center.x, b.width(), gap)
    or is_clear_on_axis(a.center.y, a.height(), b.center.y, b.height(), gap)
}

fn is_clear_on_axis(a: Int, a_size: Int, b: Int, b_size: Int, gap: Length) -> Bool {
  2 * (i128(max(a, b)) - min(a, b)) >= i128(a_size) + b_size + 2 * gap
}
