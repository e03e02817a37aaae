// How markers that are larger than a plain one travel around the rim.
//
// Every marker has a step on the rim, and a large one stands inward of that step's pixel, by what
// it takes to keep its margin. So at a corner it waits while its step goes around, and then leaves
// by the next side.

import ./geometry { Bounds, Length, Offset }
import ./rim { Rim, Step, Straight, Way }
import ./style { Extent, MarkerSize, Style }

pub data Course { rim: Rim, style: Style }

pub fn Course.is_large(self, room: Extent) -> Bool { room.longer_side() > @style.largest_size() }

// How much farther from the viewport's edge than a plain marker's center this one's has to be.
pub fn Course.overhang(self, size: MarkerSize) -> Length {
  max(size.ceil_div(2) - @style.largest_size().ceil_div(2), 0)
}

// Whether a marker fits inside the viewport's margin at all, with its center on a whole pixel.
pub fn Course.holds(self, room: Extent) -> Bool {
  2 * @overhang(room.width) <= @rim.track.right - @rim.track.left
    and 2 * @overhang(room.height) <= @rim.track.bottom - @rim.track.top
}

// Whether two markers on opposite sides, which run across or else down, can pass each other.
pub fn Course.can_pass(self, a: Extent, b: Extent, spare: Length, is_across: Bool) -> Bool {
  between = @rim.side_near(0, not is_across)
  apart = @position(between, a, between.end()) - @position(between, b, between.start)
  apart >= @pitch(between, a, b) + spare
}

// Takes a zone that a plain marker's center has to stay out of, and returns the one that a larger
// marker's step has to. If it's blocked while it stands against the margin, then the zone goes on
// out to the rim.
pub fn Course.zone_for(self, room: Extent, zone: Bounds) -> Bounds {
  track = @rim.track
  (across, down) = (@overhang(room.width), @overhang(room.height))
  Bounds {
    left: widened(zone.left, track.left, track.right, across),
    top: widened(zone.top, track.top, track.bottom, down),
    right: -widened(-zone.right, -track.right, -track.left, across),
    bottom: -widened(-zone.bottom, -track.bottom, -track.top, down),
  }
}

// Moves a zone's near edge, on an axis where the track runs from `start` to `end`.
fn widened(edge: Offset, start: Offset, end: Offset, overhang: Length) -> Offset {
  proved require start.abs() <= 1 << 34

  if edge >= end {
    edge
  } else if edge - overhang < start + overhang {
    start - 1
  } else {
    edge - overhang
  }
}

fn length_along(side: Straight, room: Extent) -> MarkerSize {
  if side.is_across { room.width } else { room.height }
}

// The least distance between two markers' centers, in the direction of a side.
pub fn Course.pitch(self, side: Straight, a: Extent, b: Extent) -> Int {
  (length_along(side, a) + length_along(side, b)).ceil_div(2) + @style.gap
}

// How far along a side a marker's center is, if its step is on that side or on one next to it.
pub fn Course.position(self, side: Straight, room: Extent, step: Offset) -> Int {
  overhang = @overhang(length_along(side, room))
  max(min(side.pixel_at(step), side.pixels() - overhang), overhang)
}

// Going one way, returns the step that brings a marker's center to a position along a side, or just
// past it. Returns none if the margin keeps it from there.
pub fn Course.step_to(self, side: Straight, room: Extent, position: Int, way: Way) -> Int? {
  overhang = @overhang(length_along(side, room))
  if overhang <= position <= side.pixels() - overhang {
    side.step_from(position, way)
  } else {
    none
  }
}

// Going one way from a marker at `step`, returns the first step where another is clear of it, with
// `spare` pixels left over. It stays clear from there up to the opposite side, which is where this
// stops looking.
pub fn Course.step_past(
  self,
  step: Step,
  standing: Extent,
  moving: Extent,
  spare: Length,
  way: Way,
) -> Offset {
  is_clockwise = way is :clockwise
  own = @rim.side_at(if is_clockwise { step - 1 } else { step })
  next = @rim.side_at(if is_clockwise { own.end() } else { own.start - 1 })
  for side in [own, next] {
    clear = way.moved(@position(side, standing, step), @pitch(side, standing, moving) + spare)
    if @step_to(side, moving, clear, way) is some(found) { return found }
  }

  if is_clockwise { next.end() } else { next.start }
}
