// Works out what a held marker needs on the rim, to keep the center that it had.

import ./blocked { Blocked, is_unblocked }
import ./course { Course }
import ./geometry { Length, Offset, Pixel, Rect }
import ./openings { Openings, Spot }
import ./rim { Rim, Step }
import ./style { Extent, MarkerSize }
import ./target { Target }

// What the next frame needs to know about a marker to hold it. `foot` is the pixel of the rim that
// it stood by.
pub data Stand {
  foot: Pixel,

  // The steps from there to its room. Plain squares close up once they all have room, so a marker
  // in a crowd can stand where its neighbors couldn't leave it the whole of that.
  give: Step = 0,
}

// Returns the stand of a marker at `step`, whose room could be from `earliest` to `latest`.
pub fn Stand.new(rim: Rim, step: Int, earliest: Int, latest: Int) -> Stand {
  Stand { foot: rim.pixel_at(step), give: min(max(step, earliest), latest) - step }
}

// The marker that the held target led in the previous frame.
pub data Hold { id: Int, center: Pixel, room: Extent, is_shrunk: Bool, stand: Stand }

// One way for a held marker to stand: the room that it takes, and what it needs to spare.
pub data Fit { room: Extent, is_shrunk: Bool = false, spare: Length = 0 }

// A held marker, fixed at a step. If `least` doesn't get in then it isn't held. It's only `grown`
// if that gets in too.
pub data Pin { id: Int, step: Step, stand: Stand, least: Fit, grown: Fit? = none }

// Returns none if not even a plain square may have the center that's held.
pub fn Pin.new(
  hold: Hold,
  target: Target,
  course: Course,
  viewport: Rect,
  blocked: [Blocked],
) -> Pin? {
  Course { rim, style } = course
  step = rim.project(rim.from_middle(F64(hold.stand.foot.x), F64(hold.stand.foot.y)))
  asked = style.room_for(target.size)
  [full, plain] = [asked, style.room_for(none)].map(room => {
    if is_unblocked(hold.center, room, blocked, viewport, style) {
      room_around(hold.center, room, rim.pixel_at(step), course)
    } else {
      none
    }
  }) else return none

  // A marker that has its size never gives any of it up to make way.
  has_grown = asked.width > hold.room.width or asked.height > hold.room.height
  if full is some(room) and not has_grown {
    return Pin { id: hold.id, step, stand: hold.stand, least: Fit { room } }
  }

  spare = if hold.is_shrunk { style.stickiness } else { 0 }
  least = Fit { room: try plain, is_shrunk: true }
  Pin { id: hold.id, step, stand: hold.stand, least, grown: full.map(room => Fit { room, spare }) }
}

// Returns the room, if a marker that has it and stands by `foot` has this center.
fn room_around(center: Pixel, room: Extent, foot: Pixel, course: Course) -> Extent? {
  track = course.rim.track
  Extent {
    width: try size_around(center.x, room.width, foot.x, track.left, track.right, course),
    height: try size_around(center.y, room.height, foot.y, track.top, track.bottom, course),
  }
}

// The same for one axis, where the track runs from `start` to `end`.
fn size_around(
  center: Int,
  size: MarkerSize,
  foot: Int,
  start: Offset,
  end: Offset,
  course: Course,
) -> MarkerSize? {
  overhang = course.overhang(size)
  if not (start + overhang <= center <= end - overhang) { return none }
  if center == foot.clamp(start + overhang, end - overhang) { size } else { none }
}

// The marker's spot in the ring only gives its place in the order, since it's the packing that
// keeps it still. No detour is a whole lap, so no other spot ties with it.
pub fn Pin.spot(self, openings: Openings) -> Spot {
  lap = openings.rim.length()
  Spot { ..openings.spot_near(@step.floor_mod(lap), lap, 0), detour: lap }
}
