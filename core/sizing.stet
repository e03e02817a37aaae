// Decides whether a marker has the size that its leader asks for, or shrinks to the plain square.
// A frame where no target has a size doesn't need this.

import ./convoy { Berth, bearing_lag }
import ./course { Course }
import ./dodging { WayOut, dodge }
import ./geometry { Length, Offset }
import ./openings { Openings, Spot }
import ./packing { Packing }
import ./rim { Step }
import ./ring { Ring }
import ./style { Extent, Style }
import ./target { Target }

pub type Fit = full | blocked | crowded

// What the next frame needs to know about a target that asked for a marker of its own.
pub data SizePast { fit: Fit, way_out: WayOut, bearing: Step }

// The maps' keys are targets' ids.
pub type Sizing {
  course: Course,
  openings: Openings,
  packing: Packing,
  previous: Map<Int, SizePast>,
  pub readonly memory: Map<Int, SizePast>,
}

pub fn Sizing.new(openings: Openings, style: Style, previous: Map<Int, SizePast>) -> Sizing {
  course = Course { rim: openings.rim, style }
  Sizing { course, openings, packing: Packing(course), previous, memory: Map() }
}

pub fn Sizing.count(self) -> Int { @packing.count() }

// Adds a marker and returns its index, if it fits at its own size or else as a plain square. It
// goes in the ring too, which keeps the markers' order and a plain square's room for each.
pub fn Sizing.admit(edit self, edit ring: Ring, target: Target, spot: Spot, spare: Length) -> Int? {
  at = ring.index_of(spot)
  style = @course.style
  room = style.room_for(target.size)
  past = @previous.get(target.id)
  way_out = WayOut { anchor: spot.anchor, detour: 0 }
  var now = SizePast { fit: :full, way_out, bearing: @bearing_toward(spot.anchor, past) }

  var packing: Packing? = none
  if @course.is_large(room) {
    needed = if past is some(was) and @is_held_small(room, was) { style.stickiness } else { spare }
    now.fit = :blocked
    if dodge(@course, @openings, room, spot.anchor, past?.way_out) is some(clear) {
      now.way_out.detour = clear.spot.detour
      if clear.leeway >= needed {
        packing = @packing.admitting(at, @berth_at(clear.spot, room, now), needed)
        now.fit = if packing is none { :crowded } else { :full }
      }
    }
  }

  if packing is none {
    limits = @openings.spot_near(spot.anchor, style.max_slide, 0)
    plain = @berth_at(limits, style.room_for(none), now)
    packing = @packing.admitting(at, Berth { ..plain, is_shrunk: now.fit != :full }, spare)
  }

  @memory[target.id] = now
  fitted = try packing
  admitted = try ring.admit(spot, spare)
  @packing = fitted
  admitted
}

// Whether a marker needs the stickiness to spare before it grows. Openings aren't sticky, so one
// that was blocked doesn't if there's now room for it where it stood.
fn Sizing.is_held_small(self, room: Extent, past: SizePast) -> Bool {
  if past.fit != :blocked { return past.fit == :crowded }

  anchor = past.way_out.anchor
  if not (0 <= anchor < @openings.rim.length()) { return false }
  clear = dodge(@course, @openings, room, anchor, past.way_out) else return true
  clear.leeway < @course.style.stickiness
}

// Drags a marker's bearing along behind it. Then a short step back doesn't change which way it
// passes a marker that faces it, which could take the room that another has just been given.
fn Sizing.bearing_toward(self, anchor: Offset, past: SizePast?) -> Step {
  lap = @course.rim.length()
  behind = ((past?.bearing else anchor) - anchor + lap / 2).floor_mod(lap) - lap / 2
  anchor + behind.clamp(-bearing_lag, bearing_lag)
}

fn Sizing.berth_at(self, spot: Spot, room: Extent, now: SizePast) -> Berth {
  bearing = if spot.detour == 0 { now.bearing } else { spot.anchor }
  Berth {
    room,
    wish: spot.anchor,
    low: spot.low,
    high: spot.high,
    bearing,
    radius: @course.rim.radius,
  }
}

pub data Stand { step: Step, is_shrunk: Bool }

// Returns where each group's marker ends up. Two plain squares may close up to the sizes that they
// turned out to have, and any other marker keeps its whole room.
pub fn Sizing.spread(self, groups: [List<Target>]) -> List<Stand>? {
  require groups.size == @count()

  claim if result is some(stands) { stands.size == groups.size }

  style = @course.style
  var convoy = copy @packing.convoy
  for at, members in groups {
    if convoy.berths[at].is_shrunk or members[0].size is none {
      convoy.berths[at].radius = style.radius_for(style.size_for(members.size))
    }
  }

  steps = try convoy.spread()
  List.filled_by(steps.size, at => Stand {
    step: steps[at],
    is_shrunk: convoy.berths[at].is_shrunk,
  })
}
