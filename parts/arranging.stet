// Turns a frame's groups into markers, at their final places on the rim.

part of offscreen

// Spreads the groups along the rim as plain squares, and then aims each one's arrow from where it
// ended up.
fn Frame.arrange_plain(self, take groups: Groups, openings: Openings) -> (List<Marker>, Seating) {
  proved require groups.is_sound(openings), openings.rim == @rim

  claim result.0.size == (old groups).members.size and result.1.steps.size == result.0.size
  claim every i in 0..result.0.size { identical(result.0[i].members, (old groups).members[i]) }
  claim are_all_apart(result.0, @style.gap)
  claim are_clockwise(result.0, @viewport, @style)
  claim every marker in result.0 {
    is_well_formed(marker, @viewport, @style)
      and max(marker.width(), marker.height()) <= @style.largest_size()
      and openings.has_center(marker.center)
  }

  radii = groups.members.map(members => @style.radius_for(@style.size_for(members.size)))
  steps = groups.ring.spread(radii)
  seating = Seating.plain(@course(), groups.ring.spots, steps)
  var markers = List<Marker>()
  for at, members in take groups.members {
    invariant markers.size == at and every i in 0..at {
      identical(markers[i].members, (old groups).members[i])
        and markers[i].center == @rim.pixel_at(steps[i])
        and markers[i].own_size is none
        and @style.radius_for(@style.size_for(markers[i].members.size)) == radii[i]
        and markers[i].size == @style.size_for(markers[i].members.size)
        and is_well_formed(markers[i], @viewport, @style)
        and stands_by(markers[i], @rim.pixel_at(steps[i]), @viewport, @style)
    }

    markers.push(@plain_marker(@rim.pixel_at(steps[at]), members))
  }

  prove every j in 0..markers.size {
    every i in 0..j {
      are_apart(markers[i].center, markers[j].center, radii[i] + radii[j])
    }
  } by {
    all_pairs_are_spaced(steps, radii, @rim.length(), i, j)

    // Being apart on the loop is enough, even around a corner.
    apart_on_screen(@rim, steps[i], steps[j], radii[i] + radii[j])
  }

  // The steps rise, and the last is less than a lap past the first.
  prove every j in 0..steps.size {
    every i in 0..j { 0 < steps[j] - steps[i] < @rim.length() }
  } by {
    all_pairs_are_spaced(steps, radii, @rim.length(), i, j)
  }

  proof listed_clockwise(markers, steps, @rim, @viewport, @style, none)
  (markers, seating)
}

// Arranges the groups at their own sizes, and around the held marker if there is one. Returns none
// if they have no sizing, since no target has a size or is held.
//
// The search for their places isn't proved, so its answer is checked here, and this also returns
// none if it breaks a rule. With nothing held, every marker then shrinks to the plain square, which
// the ring has kept room for. A held marker is let go.
fn Frame.arrange_sized(self, groups: Groups, hold: Hold? = none) -> (List<Marker>, Seating)? {
  proved require groups.is_complete()

  claim if result is some((markers, seating)) {
    markers.size == groups.members.size
      and seating.steps.size == markers.size
      and every i in 0..markers.size { identical(markers[i].members, groups.members[i]) }
  }

  claim if result is some((markers, _)) {
    keep_the_rules(markers, @viewport, @style, @blocked, hold?.id)
  }

  claim if result is some((markers, _)) {
    every marker in markers {
      not is_led_by(marker, hold?.id) or marker.center == hold?.center
    }
  }

  sizing = try groups.sizing
  (steps, shrunk) = try sizing.spread(groups.members)
  if not @rim.is_one_lap(steps) { return none }

  var markers = List<Marker>()
  for at, members in groups.members {
    invariant markers.size == at and are_all_apart(markers, @style.gap)

    // Each marker so far has passed its check, at its step or else at the center that's held.
    invariant every i in 0..at {
      identical(markers[i].members, groups.members[i])
        and is_well_formed(markers[i], @viewport, @style)
        and avoids_all(markers[i], @blocked, @viewport, @style)
        and if is_led_by(markers[i], hold?.id) {
          markers[i].center == hold?.center
        } else {
          stands_by(markers[i], @rim.pixel_at(steps[i]), @viewport, @style)
        }
    }

    marker = try if hold is some(held) and held.id == members[0].id {
      @marker_at(held.center, members, not shrunk[at])
    } else {
      @marker_by(@rim.pixel_at(steps[at]), members, not shrunk[at])
    }

    if not markers.all(other => keeps_gap(other, marker, @style.gap)) { return none }
    markers.push(marker)
  }

  proof listed_clockwise(markers, steps, @rim, @viewport, @style, hold?.id)
  (markers, sizing.seating(steps))
}

proof fn listed_clockwise(
  markers: [Marker],
  steps: [Int],
  rim: Rim,
  viewport: Rect,
  style: Style,
  held: Int?,
) {
  require rim.track == track_in(viewport, style),
    steps.size == markers.size,
    rim.are_in_one_lap(steps)
  require every i in 0..steps.size {
    is_led_by(markers[i], held) or stands_by(markers[i], rim.pixel_at(steps[i]), viewport, style)
  }

  claim are_clockwise_but(markers, viewport, style, held)

  footing = Footing { pixels: steps.map(step => rim.pixel_at(step)) }
  prove every k in 0..steps.size {
    every j in 0..k {
      every i in 0..j {
        rim.track.is_clockwise(footing.pixels[i], footing.pixels[j], footing.pixels[k])
      }
    }
  } by {
    clockwise_on_screen(rim, steps[i], steps[j], steps[k])
  }

  // So these pixels are the ones that the claim says there are.
  prove stand_in_order(markers, footing.pixels, viewport, style, held)
}
