// Lays out a frame whose one marker holds every target, and needn't be at a step of the rim.
//
// Near a corner the steps skip pixels, so they can miss an opening that's a tight fit. Such an
// opening is used if the steps miss them all, or if all are exact fits and there would be just one
// marker anyway. Nothing has to be spaced then, so the marker goes by pixels.

part of offscreen

// Puts the marker by the nearest of these pixels, which all have room for a plain one.
fn Frame.lay_out_in_niche(self, pixels: [Pixel], take history: History) -> Layout? {
  proved require every pixel in pixels {
    is_on_rim(pixel, @viewport, @style) and every each in @blocked {
      avoids(pixel, @style.largest_size(), each, @viewport, @style)
    }
  }

  claim (result is none) == pixels.is_empty()
  claim if result is some(layout) { @is_met_by(layout, none) }

  niche = try @niche_among(pixels)
  marker = @marker_by(niche.pixel, @ranked, true) else @plain_marker(niche.pixel, copy @ranked)
  markers: List<Marker> = [marker]

  spec footing = Footing { pixels: [niche.pixel] }
  prove stand_in_order(markers, footing.pixels, @viewport, @style, none)
  Layout { markers, viewport: @viewport, history, arrangement: :in_niche(niche) }
}

// The marker trails its leader and sticks to its opening, as any other does.
fn Frame.niche_among(self, pixels: [Pixel]) -> Niche? {
  claim if result is some(niche) { pixels.has(niche.pixel) } else { pixels.is_empty() }

  leader = @ranked[0]
  last: Niche? = match @previous.arrangement {
    :in_niche(was) if was.leader == leader.id => was
    else => none
  }

  position = @rim.from_middle(leader.x, leader.y)
  last_point = last?.point else @previous.history.targets.get(leader.id)?.point
  point = trail(last_point else position, position)
  pixel = try nearest_pixel(pixels, point, last, @rim, @style.stickiness)
  Niche { pixel, leader: leader.id, point }
}

// Keeps the marker at its held center instead. Returns none unless the held target leads it.
fn Frame.hold_alone(self, hold: Hold, pin: Pin) -> Layout? {
  claim if result is some(layout) { @is_met_by(layout, hold.id) and layout.has_center_of(hold) }

  if @ranked[0].id != hold.id { return none }
  is_full = pin.grown is not none or not pin.least.is_shrunk
  markers: List<Marker> = [try @marker_at(hold.center, @ranked, is_full)]
  proof listed_clockwise(markers, [0], @rim, @viewport, @style, hold.id)
  Layout { markers, viewport: @viewport }
}
