// Lays out a frame with nothing held.

part of offscreen

// Places the markers with nothing held. Returns none if there's no room for one.
fn lay_out(
  ranked: [Target],
  viewport: Rect,
  style: Style,
  blocked: [Blocked],
  previous: Layout,
) -> Layout? {
  proved require ranked.size > 0, is_ranked(ranked)

  claim (result is not none) == has_room(viewport, style, blocked)
  claim if result is some(layout) {
    layout.was_placed_in(viewport)
      and keep_the_rules(layout.markers, viewport, style, blocked, none)
  }

  claim if result is some(layout) { have_all(layout.markers, ranked) }

  rim = try rim_in(viewport, style)
  zones = zones_around(blocked, viewport, style)

  // The zones rule out all of the places where a marker would be blocked, and no others.
  prove every center: Pixel {
    (every zone in zones { not zone.surrounds(center) })
      == every each in blocked { avoids(center, style.largest_size(), each, viewport, style) }
  }

  // So the rim has room exactly if some pixel on it is outside the zones.
  prove has_room(viewport, style, blocked)
    == any center: Pixel { is_open(center, rim.track, zones) }

  openings = Openings.new(rim, zones) else {
    // If the openings are too tight for the rim's steps to land in, one marker takes everything.
    niche = try previous.niche_for(ranked[0], open_pixels(rim.track, zones), rim, style)
    markers = arrange_one(niche.pixel, ranked, viewport, style, blocked)
    return Layout { markers, viewport, arrangement: :in_niche(niche) }
  }

  // Any open step shows that there's room.
  prove is_open(rim.pixel_at(openings.spot_near(0, 0, 0).anchor), rim.track, zones)
  prove has_room(viewport, style, blocked)

  (groups, history) = gather(ranked, openings, style, previous.history)
  if groups.members.size == 1
      and previous.niche_for(ranked[0], exact_fits(openings), rim, style) is some(niche) {
    markers = arrange_one(niche.pixel, ranked, viewport, style, blocked)
    return Layout { markers, viewport, history, arrangement: :in_niche(niche) }
  }

  sized = arrange_sized(groups, rim, viewport, style, blocked)
  (markers, seating) = sized else arrange(groups, openings, viewport, style)
  Layout { markers, viewport, history, arrangement: :seated(seating) }
}

// Any marker may become a group, so the rim is laid out for the larger size.
fn rim_in(viewport: Rect, style: Style) -> Rim? {
  size = style.largest_size()
  Rim.new(viewport, style.margin + size.ceil_div(2), style.radius_for(size))
}
