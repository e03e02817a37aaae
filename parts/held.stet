// Lays out a frame around a marker that's held still.

part of offscreen

// Returns none if the frame is to be `unheld`, since the marker can't be held or needs no holding.
fn lay_out_holding(
  ranked: [Target],
  viewport: Rect,
  style: Style,
  blocked: [Blocked],
  previous: Layout,
  id: Int,
  unheld: Layout,
) -> Layout? {
  proved require ranked.size > 0, is_ranked(ranked)

  claim if result is some(layout) {
    layout.is_sound(ranked, viewport, style, blocked, id) and every marker in layout.markers {
      not is_led_by(marker, id) or is_held_still(marker, id, previous, viewport, style)
    }
  }

  hold = try previous.hold_on(id, viewport, style)
  if lay_out_grown(ranked, viewport, style, blocked, previous, hold) is some(layout) {
    return layout
  }

  // Pinning a marker can shift its neighbors, which mustn't happen if nothing has moved. So it's
  // only pinned once it would move, and it then stays pinned, for the same reason.
  was_pinned = previous.arrangement is :pinned(_, pin) and pin.target.id == id
  if not was_pinned and unheld.keeps(hold) { return none }
  lay_out_held(ranked, viewport, style, blocked, previous, hold)
}

// Places the markers around a held one that has to move, to have the room that it now asks for.
// Returns none if it needn't, or if it can't have its whole size even then.
fn lay_out_grown(
  ranked: [Target],
  viewport: Rect,
  style: Style,
  blocked: [Blocked],
  previous: Layout,
  hold: Hold,
) -> Layout? {
  proved require ranked.size > 0, is_ranked(ranked), previous.had(hold, viewport, style)

  claim if result is some(layout) {
    layout.is_sound(ranked, viewport, style, blocked, hold.id) and every marker in layout.markers {
      not is_led_by(marker, hold.id) or is_held_still(marker, hold.id, previous, viewport, style)
    }
  }

  course = Course { rim: try rim_in(viewport, style), style }
  target = try ranked.first_where(each => each.id == hold.id)
  room = style.room_for(target.size)
  moved = try hold.moved_to_fit(room, course, zones_around(blocked, viewport, style))
  layout = try lay_out_held(ranked, viewport, style, blocked, previous, moved)
  has_grown = layout.markers.all(marker => {
    marker.leader().id != hold.id
      or (not marker.is_shrunk and style.room_for(marker.own_size) == room)
  })

  if has_grown { layout } else { none }
}

// Places the markers around one that's held. Returns none if it can't be, or is no longer a marker.
fn lay_out_held(
  ranked: [Target],
  viewport: Rect,
  style: Style,
  blocked: [Blocked],
  previous: Layout,
  hold: Hold,
) -> Layout? {
  proved require ranked.size > 0, is_ranked(ranked)

  claim if result is some(layout) {
    layout.is_sound(ranked, viewport, style, blocked, hold.id) and layout.has_center_of(hold)
  }

  if lay_out_pinned(ranked, viewport, style, blocked, previous, hold) is some(layout) {
    return layout
  }

  // The neighbors may have used room that the marker needs, so it asks for all of that.
  firm = Hold { ..hold, stand: hold.stand.firm() }
  if firm == hold { return none }
  lay_out_pinned(ranked, viewport, style, blocked, previous, firm)
}

fn lay_out_pinned(
  ranked: [Target],
  viewport: Rect,
  style: Style,
  blocked: [Blocked],
  previous: Layout,
  hold: Hold,
) -> Layout? {
  proved require ranked.size > 0, is_ranked(ranked)

  claim if result is some(layout) {
    layout.is_sound(ranked, viewport, style, blocked, hold.id) and layout.has_center_of(hold)
  }

  rim = try rim_in(viewport, style)
  target = try ranked.first_where(each => each.id == hold.id)
  var pin = try Pin.new(hold, target, Course { rim, style }, viewport, blocked)
  openings = Openings.new(rim, zones_around(blocked, viewport, style)) else {
    // As when nothing is held, one marker takes everything.
    if ranked[0].id != hold.id { return none }
    is_full = pin.grown is not none or not pin.least.is_shrunk
    marker = try held_marker(hold.center, ranked, is_full, viewport, style, blocked)
    markers: List<Marker> = [marker]
    proof listed_clockwise(markers, [0], rim, viewport, style, hold.id)
    return Layout { markers, viewport }
  }

  (groups, history) = gather(ranked, openings, style, previous.history, pin)
  (markers, seating) = try arrange_sized(groups, rim, viewport, style, blocked, hold)

  // It may have had to change its place in the order, and keeps the new one.
  at = try markers.find_where(marker => marker.leader().id == hold.id)
  pin.stand.key = seating.convoy.berths[at].key.counted_from(pin.step, rim)
  Layout { markers, viewport, history, arrangement: :pinned(seating, pin) }
}

fn Layout.index_led_by(self, id: Int) -> Int? {
  @markers.find_where(marker => marker.leader().id == id)
}

// Returns none unless the target leads one of the markers.
fn Layout.hold_on(self, id: Int, viewport: Rect, style: Style) -> Hold? {
  claim if result is some(hold) { hold.id == id and @had(hold, viewport, style) }

  at = try @index_led_by(id)
  Marker { center, own_size, is_shrunk, .. } = @markers[at]
  stand = match @arrangement {
    :pinned(_, pin) if pin.target.id == id => pin.stand
    :seated(seating) | :pinned(seating, _) => seating.stand_of(at, center)
    :in_niche(_) | :unseated => Stand {}
  }

  Hold {
    id,
    center: carried(center, @viewport, viewport),
    room: style.room_for(own_size),
    is_shrunk,
    stand,
  }
}

// A viewport that moves and keeps its size is a camera, so the screen and the pointer move with it.
fn carried(pixel: Pixel, from: Rect, to: Rect) -> Pixel {
  proved require is_near_origin(pixel, 1 << 33)

  if from.width != to.width or from.height != to.height { return pixel }
  Pixel { x: pixel.x - from.x + to.x, y: pixel.y - from.y + to.y }
}

fn Layout.keeps(self, hold: Hold) -> Bool {
  at = @index_led_by(hold.id) else return false
  @markers[at].center == hold.center and @markers[at].is_shrunk == hold.is_shrunk
}
