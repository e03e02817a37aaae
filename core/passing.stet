// Lets a marker that goes around a blocked area pass the ones that it doesn't touch.
//
// Markers are in the order of their ranks, which go by where plain ones would stand. Two change
// places if one has gone right past the other. They then keep that order even if they collide,
// until their wishes cross, so that a step back doesn't undo it.

import ./convoy { Berth, Convoy }
import ./course { Course }
import ./rim { Step, Way }

// One marker is clockwise from another, though it ranks first. Each goes by its leader's id and
// whether it's shrunk, since a target is tried at both of its sizes.
pub data Pass { ahead: (Int, Bool), behind: (Int, Bool) }

// Takes the index that a new marker would have by its rank, and returns how many others it passes
// from there. It's negative for counterclockwise. `before` has the previous frame's passes.
pub fn count_passed(
  convoy: Convoy,
  start: Int,
  berth: Berth,
  is_lagging: Bool,
  before: Set<Pass>,
  edit now: Set<Pass>,
) -> Int {
  require 0 <= start <= convoy.berths.size

  claim result.abs() <= convoy.berths.size

  (course, count, lap) = (convoy.course, convoy.berths.size, convoy.course.rim.length())
  for way in Way.all {
    var passed = 0
    while passed < count {
      decreases count - passed

      at = if way is :clockwise { start + passed } else { start - 1 - passed }
      (index, laps) = if at < 0 {
        (at + count, -lap)
      } else if at >= count {
        (at - count, lap)
      } else {
        (at, 0)
      }

      other = convoy.berths[index]
      (theirs, own) = if is_lagging {
        (other.lagged, berth.lagged)
      } else {
        (other.rank, berth.rank)
      }

      is_behind = if theirs.is_before(own, -laps) {
        not passes(course, other, berth, -laps, before, edit now)
      } else {
        passes(course, berth, other, laps, before, edit now)
      }

      if is_behind != (way is :clockwise) { break }
      passed += 1
    }

    if passed > 0 {
      return if way is :clockwise { passed } else { -passed }
    }
  }

  0
}

// Whether the first marker by rank stands past the second, whose steps are all `laps` farther on.
fn passes(
  course: Course,
  first: Berth,
  second: Berth,
  laps: Step,
  before: Set<Pass>,
  edit now: Set<Pass>,
) -> Bool {
  wish = first.wish - laps
  if wish <= second.wish or (first.dodge <= 0 and second.dodge >= 0) { return false }

  pass = Pass { ahead: (first.id, first.is_shrunk), behind: (second.id, second.is_shrunk) }
  is_clear = wish >= course.step_past(second.wish, second.room, first.room, 0, :clockwise)
  if not (is_clear or before.has(pass)) { return false }
  now.add(pass)
  true
}
