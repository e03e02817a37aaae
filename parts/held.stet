// Lays out a frame around a marker that's held still. Each function here returns none if it can't
// keep the marker, and the frame is then placed as if nothing were held.

part of offscreen

// Decides how to hold the marker that a target led. It also returns none if `unheld` will do.
fn Frame.hold(self, id: Int, unheld: Layout) -> Layout? {
  claim if result is some(layout) { @is_met_by(layout, id) and @holds_still_in(layout, id) }

  hold = try @previous.hold_on(id, @viewport, @style)
  if @hold_where_it_can_grow(hold) is some(layout) { return layout }

  // Pinning a marker can shift its neighbors, which mustn't happen if nothing has moved. So it's
  // only pinned once it would move, and it then stays pinned, for the same reason.
  was_pinned = @previous.arrangement is :pinned(_, pin) and pin.target.id == id
  if not was_pinned and unheld.keeps(hold) { return none }
  @hold_at_center(hold)
}

// Moves the marker to where it has the room that it now asks for. It also returns none if there's
// no need to move, or if the marker wouldn't have its whole size even then.
fn Frame.hold_where_it_can_grow(self, hold: Hold) -> Layout? {
  proved require @previous.had(hold, @viewport, @style)

  claim if result is some(layout) {
    @is_met_by(layout, hold.id) and @holds_still_in(layout, hold.id)
  }

  room = @style.room_for((try @target_of(hold)).size)
  layout = try @hold_at_center(try hold.moved_to_fit(room, @course(), @zones()))
  has_grown = layout.markers.all(marker => {
    marker.leader().id != hold.id
      or (not marker.is_shrunk and @style.room_for(marker.own_size) == room)
  })

  if has_grown { layout } else { none }
}

// Keeps the marker at the hold's center. It first asks no more of its neighbors than they left it
// before. They may have used room that it needs, so it then asks for all of that.
fn Frame.hold_at_center(self, hold: Hold) -> Layout? {
  claim if result is some(layout) { @is_met_by(layout, hold.id) and layout.has_center_of(hold) }

  if @lay_out_around(hold) is some(layout) { return layout }
  firm = Hold { ..hold, stand: hold.stand.firm() }
  if firm == hold { return none }
  @lay_out_around(firm)
}

// Pins the marker just as the hold says, and makes one attempt to place the others around it.
fn Frame.lay_out_around(self, hold: Hold) -> Layout? {
  claim if result is some(layout) { @is_met_by(layout, hold.id) and layout.has_center_of(hold) }

  var pin = try Pin.new(hold, try @target_of(hold), @course(), @viewport, @blocked)
  openings = Openings.new(@rim, @zones()) else return @hold_alone(hold, pin)
  (groups, history) = gather(@ranked, openings, @style, @previous.history, pin)
  (markers, seating) = try @arrange_sized(groups, hold)

  // It may have had to change its place in the order, and keeps the new one.
  at = try markers.find_where(marker => marker.leader().id == hold.id)
  pin.stand.key = seating.convoy.berths[at].key.counted_from(pin.step, @rim)
  Layout { markers, viewport: @viewport, history, arrangement: :pinned(seating, pin) }
}

// Returns none if the held target is no longer off the screen.
fn Frame.target_of(self, hold: Hold) -> Target? { @ranked.first_where(each => each.id == hold.id) }

fn Layout.index_led_by(self, id: Int) -> Int? {
  @markers.find_where(marker => marker.leader().id == id)
}

// Returns none unless the target leads one of the markers.
fn Layout.hold_on(self, id: Int, viewport: Rect, style: Style) -> Hold? {
  claim if result is some(hold) { hold.id == id and @had(hold, viewport, style) }

  at = try @index_led_by(id)
  Marker { center, own_size, is_shrunk, .. } = @markers[at]
  stand = match @arrangement {
    :pinned(_, pin) if pin.target.id == id => pin.stand
    :seated(seating) | :pinned(seating, _) => seating.stand_of(at, center)
    :in_niche(_) | :unseated => Stand {}
  }

  Hold {
    id,
    center: carried(center, @viewport, viewport),
    room: style.room_for(own_size),
    is_shrunk,
    stand,
  }
}

// A viewport that moves and keeps its size is a camera, so the screen and the pointer move with it.
fn carried(pixel: Pixel, from: Rect, to: Rect) -> Pixel {
  proved require is_near_origin(pixel, 1 << 33)

  if from.width != to.width or from.height != to.height { return pixel }
  Pixel { x: pixel.x - from.x + to.x, y: pixel.y - from.y + to.y }
}

fn Layout.keeps(self, hold: Hold) -> Bool {
  at = @index_led_by(hold.id) else return false
  @markers[at].center == hold.center and @markers[at].is_shrunk == hold.is_shrunk
}
