// Lays out a frame that has just one marker, in an opening that the rim's steps may miss.

part of offscreen

// Chooses among open pixels for the next frame's one marker.
fn Layout.niche_for(self, leader: Target, pixels: [Pixel], rim: Rim, style: Style) -> Niche? {
  claim if result is some(niche) { pixels.has(niche.pixel) } else { pixels.is_empty() }

  last: Niche? = if @arrangement is :in_niche(was) and was.leader == leader.id { was } else { none }
  position = rim.from_middle(leader.x, leader.y)
  point = trail(last?.point else @history.targets.get(leader.id)?.point else position, position)
  pixel = try nearest_pixel(pixels, point, last, rim, style.stickiness)
  Niche { pixel, leader: leader.id, point }
}

// Puts every target in one marker, by a pixel where a plain one has room.
fn arrange_one(
  pixel: Pixel,
  members: [Target],
  viewport: Rect,
  style: Style,
  blocked: [Blocked],
) -> List<Marker> {
  proved require members.size > 0, is_ranked(members), is_on_rim(pixel, viewport, style)
  proved require every each in blocked {
    avoids(pixel, style.largest_size(), each, viewport, style)
  }

  claim result.size == 1 and identical(result[0].members, members)
  claim keep_the_rules(result, viewport, style, blocked, none)

  full = checked_marker(pixel, members, true, viewport, style, blocked)
  markers: List<Marker> = [full else marker_at(pixel, copy members, false, viewport, style)]

  spec footing = Footing { pixels: [pixel] }
  prove stand_in_order(markers, footing.pixels, viewport, style, none)
  markers
}
