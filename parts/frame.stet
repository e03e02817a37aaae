// Lays out a frame with nothing held.

part of offscreen

// What one call of `place` has to work with. `ranked` is the targets that are off the screen.
type Frame {
  ranked: [Target],
  viewport: Rect,
  style: Style,
  rim: Rim,
  blocked: [Blocked],
  previous: read Layout,
}
  claim @ranked.size > 0 and is_ranked(@ranked)
  claim @rim.track == track_in(@viewport, @style)
  claim @rim.radius == @style.radius_for(@style.largest_size())

// Returns none if the viewport is too small to have a rim.
fn Frame.new(
  ranked: [Target],
  viewport: Rect,
  style: Style,
  blocked: [Blocked],
  previous: Layout,
) -> Frame? {
  proved require ranked.size > 0, is_ranked(ranked)

  // Any marker may become a group, so the rim is laid out for the larger size.
  size = style.largest_size()
  rim = try Rim.new(viewport, style.margin + size.ceil_div(2), style.radius_for(size))
  Frame { ranked, viewport, style, rim, blocked, previous }
}

fn Frame.course(self) -> Course { Course { rim: @rim, style: @style } }

// Where a plain marker's center may not be.
fn Frame.zones(self) -> List<Bounds> { zones_around(@blocked, @viewport, @style) }

// Returns none if there's no room for a marker.
fn Frame.lay_out(self) -> Layout? {
  claim (result is not none) == has_room(@viewport, @style, @blocked)
  claim if result is some(layout) { @is_met_by(layout, none) }

  zones = @zones()

  // The zones rule out all of the places where a marker would be blocked, and no others.
  prove every center: Pixel {
    (every zone in zones { not zone.surrounds(center) }) == every each in @blocked {
      avoids(center, @style.largest_size(), each, @viewport, @style)
    }
  }

  // So the rim has room exactly if some pixel on it is outside the zones.
  prove has_room(@viewport, @style, @blocked)
    == any center: Pixel { is_open(center, @rim.track, zones) }

  openings = Openings.new(@rim, zones)
    else return @lay_out_in_niche(open_pixels(@rim.track, zones), History {})

  // Any open step shows that there's room.
  prove is_open(@rim.pixel_at(openings.spot_near(0, 0, 0).anchor), @rim.track, zones)
  prove has_room(@viewport, @style, @blocked)

  (groups, history) = gather(@ranked, openings, @style, @previous.history)
  niches = exact_fits(openings, groups.members.size)
  if not niches.is_empty() { return @lay_out_in_niche(niches, history) }

  (markers, seating) = @arrange_sized(groups) else @arrange_plain(groups, openings)
  Layout { markers, viewport: @viewport, history, arrangement: :seated(seating) }
}
