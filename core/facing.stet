// Keeps apart markers that are too large to pass each other on opposite sides of the rim.
//
// Their order on the rim says nothing about that. So when the second of them gets in, a line is
// drawn between the two, and their limits are cut so that neither can slide across it.

import ./convoy { Berth, Convoy }
import ./course { Course }
import ./geometry { Offset }
import ./queues { is_unsettled_by_line }
import ./rim { Straight, Way }
import ./step_back { max_lag }

// The two markers near each other by going the same way around the rim. They touch when their
// positions along their own sides add up to `total`.
data Meeting { other: Int, own_side: Straight, other_side: Straight, way: Way, total: Offset }

// Draws the lines between the marker at `at` and those that face it, or returns none if they can't
// get out of its way. `free` has the same berths, with the limits that their neighbors leave them.
pub fn fenced(take convoy: Convoy, at: Int, take free: List<Berth>) -> Convoy? {
  require 0 <= at < convoy.berths.size, free.size == convoy.berths.size

  claim if result is some(cut) { cut.berths.size == (old convoy).berths.size }

  course = convoy.course
  var meetings = List<Meeting>()
  for other in 0..free.size {
    invariant every meeting in meetings { 0 <= meeting.other < free.size }

    for is_across in [true, false] {
      if other == at { continue }
      (own, theirs) = (convoy.berths[at], convoy.berths[other])
      (own_side, other_side) = sides_to_keep(course, own, theirs, is_across) else continue
      for (index, side) in [(at, own_side), (other, other_side)] {
        convoy.berths[index] = try kept_to(course, convoy.berths[index], side)
        free[index] = try kept_to(course, free[index], side)
      }

      if course.rim.is_same_side(own_side, other_side) { continue }
      has_passed = own.bearing - own_side.start > other_side.end() - theirs.bearing
      way: Way = if has_passed { :counterclockwise } else { :clockwise }
      pitch = course.pitch(own_side, own.room, theirs.room) + own.spare_from(theirs)
      total = way.moved(own_side.pixels(), -pitch)
      meetings.push(Meeting { other, own_side, other_side, way, total })
    }
  }

  // This comes first, so that no line pushes the new marker to where the next has no room for it.
  for meeting in meetings {
    most = meeting.total - retreat(course, free[meeting.other], meeting.other_side, meeting.way)
    free[at] = try stopped(course, free[at], meeting.own_side, most, meeting.way)
  }

  for meeting in meetings {
    Meeting { other, own_side, other_side, way, total } = meeting
    line = line_between(course, free[at], free[other], meeting)
    are_both_queued = free[at].queue is not none and free[other].queue is not none
    for (index, side, position) in [(at, own_side, line), (other, other_side, total - line)] {
      reach = advance(course, convoy.berths[index], side, way)
      if is_unsettled_by_line(position, reach, way, are_both_queued) {
        convoy.berths[index].queue = none
      }

      convoy.berths[index] = try stopped(course, convoy.berths[index], side, position, way)
      free[index] = try stopped(course, free[index], side, position, way)
    }
  }

  convoy
}

// If two markers could meet from the two sides that run across, or the two that run down, returns
// the one of those that each is nearer to.
fn sides_to_keep(course: Course, a: Berth, b: Berth, is_across: Bool) -> (Straight, Straight)? {
  if not (course.is_large(a.room) or course.is_large(b.room)) { return none }
  if course.can_pass(a.room, b.room, a.spare_from(b), is_across) { return none }

  rim = course.rim
  (a_side, b_side) = (rim.side_near(a.bearing, is_across), rim.side_near(b.bearing, is_across))
  a_position = course.position(a_side, a.room, a.bearing)
  b_position = course.position(b_side, b.room, b.bearing)
  level = if rim.is_same_side(a_side, b_side) { b_position } else { b_side.pixels() - b_position }

  // In pixels, allowing for the long steps at both ends of a side.
  slide = course.style.max_slide + max_lag + 2 * rim.radius + 1
  reach = course.pitch(a_side, a.room, b.room) + a.spare_from(b) + 2 * slide
  if (a_position - level).abs() < reach { (a_side, b_side) } else { none }
}

// Cuts a marker's limits so that it can't slide as far as the opposite side.
fn kept_to(course: Course, berth: Berth, side: Straight) -> Berth? {
  proved require side.start.abs() <= (1 << 38) + (1 << 33)

  before = course.rim.side_at(side.start - 1)
  after = course.rim.side_at(side.end())
  (try berth.limited(before.start + 1, :counterclockwise)).limited(after.end() - 1, :clockwise)
}

// Cuts a marker's limit so that going one way, it can't pass a position along its side.
fn stopped(course: Course, berth: Berth, side: Straight, position: Int, way: Way) -> Berth? {
  if way.farther(advance(course, berth, side, way), position) == position { return berth }
  berth.limited(try course.step_to(side, berth.room, position, way.reversed()), way)
}

fn advance(course: Course, berth: Berth, side: Straight, way: Way) -> Int {
  course.position(side, berth.room, berth.limit(way))
}

fn retreat(course: Course, berth: Berth, side: Straight, way: Way) -> Int {
  advance(course, berth, side, way.reversed())
}

// Returns the position that the first marker may come up to. The two give way equally, but neither
// is left room that it can't get to, or asked to give more than it has.
fn line_between(course: Course, own: Berth, other: Berth, meeting: Meeting) -> Int {
  Meeting { own_side, other_side, way, total, .. } = meeting
  own_wish = course.position(own_side, own.room, own.wish)
  var line = (own_wish + total - course.position(other_side, other.room, other.wish)).floor_div(2)

  line = way.farther(line, total - advance(course, other, other_side, way))
  line = way.reversed().farther(line, advance(course, own, own_side, way))
  way.farther(line, retreat(course, own, own_side, way))
}
