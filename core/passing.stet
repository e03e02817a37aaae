// Lets a marker that goes around a blocked area pass the ones that it doesn't touch.
//
// Markers are in the order of their keys, which go by where plain ones would stand. Two change
// places if one has gone right past the other. They then keep that order even if they collide,
// until their wishes cross, so that a step back doesn't undo it.

import ./convoy { Berth, Convoy }
import ./course { Course }
import ./geometry { Length }
import ./rim { Step, Way }

// One marker is clockwise from another whose key comes later. Each goes by its leader's id and
// whether it's shrunk, since a target is tried at both of its sizes.
pub data Pass { ahead: (Int, Bool), behind: (Int, Bool) }

// Takes the index that a new marker would have by its key, and returns how many others it passes
// from there. It's negative for counterclockwise. `before` has the previous frame's passes.
//
// Returns none if it would start to pass one with less than `margin` to spare. A step back mustn't
// let in a marker that has just been turned down in the other order.
pub fn count_passed(
  convoy: Convoy,
  start: Int,
  berth: Berth,
  margin: Length,
  before: Set<Pass>,
  edit now: Set<Pass>,
) -> Int? {
  require 0 <= start <= convoy.berths.size

  claim if result is some(passed) {
    passed.abs() <= convoy.berths.size
  } else {
    convoy.berths.size > 0
  }

  (course, count) = (convoy.course, convoy.berths.size)
  for way in Way.all {
    var passed = 0
    while passed < count {
      decreases count - passed

      next = if way is :clockwise { start + passed } else { start - 1 - passed }
      (at, laps) = convoy.wrapped(next)
      other = convoy.berths[at]
      is_behind = if other.key.is_before(berth.key, -laps) {
        not try passes(course, other, berth, -laps, margin, before, edit now)
      } else {
        try passes(course, berth, other, laps, margin, before, edit now)
      }

      if is_behind != (way is :clockwise) { break }
      passed += 1
    }

    if passed > 0 {
      return if way is :clockwise { passed } else { -passed }
    }
  }

  0
}

// Whether the first marker by key stands past the second, whose steps are all `laps` farther on.
fn passes(
  course: Course,
  first: Berth,
  second: Berth,
  laps: Step,
  margin: Length,
  before: Set<Pass>,
  edit now: Set<Pass>,
) -> Bool? {
  wish = first.wish - laps
  if wish <= second.wish or (first.dodge <= 0 and second.dodge >= 0) { return false }

  pass = Pass { ahead: (first.id, first.is_shrunk), behind: (second.id, second.is_shrunk) }
  if not before.has(pass) {
    clearance = wish - course.step_past(second.wish, second.room, first.room, 0, :clockwise)
    if clearance < 0 { return false }
    if clearance < margin { return none }
  }

  now.add(pass)
  true
}
