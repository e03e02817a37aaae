// Decides whether a marker has the size that its leader asks for, or shrinks to the plain square.
// A frame where no target has a size doesn't need this.

import ./convoy { Berth }
import ./course { Course }
import ./dodging { dodge }
import ./geometry { Length }
import ./openings { Openings, Spot }
import ./packing { Packing }
import ./rim { Step }
import ./ring { Ring }
import ./style { Extent, Style }
import ./target { Target }

pub type Sizing { course: Course, openings: Openings, packing: Packing }

pub fn Sizing.new(openings: Openings, style: Style) -> Sizing {
  course = Course { rim: openings.rim, style }
  Sizing { course, openings, packing: Packing(course) }
}

pub fn Sizing.count(self) -> Int { @packing.count() }

// Adds a marker and returns its index, if it fits at its own size or else as a plain square. It
// goes in the ring too, which keeps the markers' order and a plain square's room for each.
pub fn Sizing.admit(edit self, edit ring: Ring, target: Target, spot: Spot, spare: Length) -> Int? {
  at = ring.index_of(spot)
  if not ring.has_room(at, spot, spare) { return none }

  room = @course.style.room_for(target.size)
  is_large = @course.is_large(room)
  limits = @openings.spot_near(spot.anchor, @course.style.max_slide, 0)
  plain = Berth { ..@berth_at(limits, @course.style.room_for(none)), is_shrunk: is_large }
  full = if is_large { @at_full_size(at, room, spot, spare) } else { none }
  packing = try (full else @packing.admitting(at, plain, spare))

  admitted = try ring.admit(spot, spare)
  @packing = packing
  admitted
}

fn Sizing.at_full_size(self, at: Int, room: Extent, spot: Spot, spare: Length) -> Packing? {
  clear = try dodge(@course, @openings, room, spot.anchor)
  @packing.admitting(at, @berth_at(clear, room), spare)
}

fn Sizing.berth_at(self, spot: Spot, room: Extent) -> Berth {
  Berth {
    room,
    wish: spot.anchor,
    low: spot.low,
    high: spot.high,
    bearing: spot.anchor,
    radius: @course.rim.radius,
  }
}

pub data Stand { step: Step, is_shrunk: Bool }

// Returns where each group's marker ends up. Two plain squares may close up to the sizes that they
// turned out to have, and any other marker keeps its whole room.
pub fn Sizing.spread(self, groups: [List<Target>]) -> List<Stand>? {
  require groups.size == @count()

  claim if result is some(stands) { stands.size == groups.size }

  style = @course.style
  var convoy = copy @packing.convoy
  for at, members in groups {
    if convoy.berths[at].is_shrunk or members[0].size is none {
      convoy.berths[at].radius = style.radius_for(style.size_for(members.size))
    }
  }

  steps = try convoy.spread()
  List.filled_by(steps.size, at => Stand {
    step: steps[at],
    is_shrunk: convoy.berths[at].is_shrunk,
  })
}
