// The rule for splitting off in a queue.
//
// A member only splits off if its marker would have room to spare, or a step back could merge it
// again. But the markers that leave a blocked stretch by the same end stand in a queue there, and
// don't follow their targets, so a step back can't take the room that they leave. A member that
// splits off in a queue therefore needs none to spare from it. The queue as a whole needs that room
// from the rest.
//
// The functions below are in the order that a target meets them.

import ./convoy { Berth, Convoy }
import ./geometry { Length, Offset }
import ./openings { Spot }
import ./rim { Step, Way }
import ./step_back { safe_margin, step_back }
import ./style { Style }

// The markers that leave a blocked stretch by the same end.
pub data Queue { end: Offset, way: Way }

pub fn queue_at(spot: Spot) -> Queue? {
  if spot.detour == 0 { return none }
  Queue { end: spot.anchor, way: if spot.detour > 0 { :clockwise } else { :counterclockwise } }
}

// A target that goes behind a stretch only counts as queued once a step back can't be the cause.
// `was_queued` is none for a new target.
pub fn settled_queue(spot: Spot, was_queued: Bool?) -> Queue? {
  is_entering = was_queued == false and spot.detour.abs() <= step_back
  if is_entering { none } else { queue_at(spot) }
}

// A member splits off in its own queue, if that's also the queue of its old group or of the host
// that it would join. The host counts since it would be the member's leader in the next frame. The
// markers have to be able to slide by as much as a step back.
pub fn queue_to_split_in(own: Queue?, home: Queue?, host: Queue?, style: Style) -> Queue? {
  if style.max_slide >= step_back and (home == own or host == own) { own } else { none }
}

// The room that a new marker needs to have left over. If it's splitting off in a queue, the markers
// in that one are excused from leaving it any.
pub data Spare { steps: Length = 0, excused_queue: Queue? = none }

pub fn Spare.excuses_any(self) -> Bool { @excused_queue is not none }

pub fn Spare.excusing_none(self) -> Spare { Spare { steps: @steps } }

fn Spare.excuses(self, queue: Queue?) -> Bool { @excuses_any() and queue == @excused_queue }

// The steps that are needed from a marker that's in this queue, or in none.
pub fn Spare.steps_from(self, queue: Queue?) -> Length {
  if @excuses(queue) { 0 } else { @steps }
}

// In a frame with no sizes, the room to spare has to be beyond the excused markers that are beside
// a new one at index `at`. Returns the index of the first of those, and the one after the last.
pub fn excused_around(spots: [Spot], at: Int, spare: Spare) -> (Int, Int) {
  require 0 <= at <= spots.size

  claim 0 <= result.0 <= at <= result.1 <= spots.size

  var first = at, end = at
  while first > 0 and spare.excuses(queue_at(spots[first - 1])) { first -= 1 }
  while end < spots.size and spare.excuses(queue_at(spots[end])) { end += 1 }
  (first, end)
}

// Returns what a large marker needs for its full size, if that takes this many steps. A queue only
// excuses one that's splitting off, and not one that's just growing back.
pub fn Spare.to_grow(self, steps: Length) -> Spare {
  if @steps == 0 { Spare { steps } } else { Spare { ..self, steps } }
}

// In a frame with sizes, both the packing and the ring are asked for room. Only the packing knows
// which queue a held marker is in, so a split in a queue is left to that.
pub fn Spare.asked_of_ring(self) -> Spare {
  if @excuses_any() { Spare {} } else { self }
}

// Near a corner, a queue can lack room to spare that the marker itself has. Either will do.
pub fn Spare.ways_to_meet(self) -> [Spare; 2] { [self, @excusing_none()] }

// Moves a new marker on from a step until it's clear of those behind it. If the nearest of them are
// excused from leaving it room to spare, then the rest have to leave that room to them instead.
pub fn cleared_in_queue(
  convoy: Convoy,
  berth: Berth,
  from: Step,
  take steps: List<Step>,
  nearest: Int,
  way: Way,
) -> Step? {
  require steps.size == convoy.berths.size, -1 <= nearest <= steps.size

  count = convoy.berths.size
  var queued = 0
  for behind in 0..count {
    if not berth.spare.excuses(convoy.berths[index_behind(nearest, behind, count, way)].queue) {
      break
    }

    queued = behind + 1
  }

  for behind in reverse 0..queued {
    at = index_behind(nearest, behind, count, way)
    proxy = Berth { ..convoy.berths[at], spare: berth.spare }
    steps[at] = try convoy.cleared(proxy, steps[at], steps, way.moved(at, -1), way)
  }

  convoy.cleared(berth, from, steps, nearest, way)
}

fn index_behind(from: Int, behind: Size, count: Size, way: Way) -> Int {
  require -1 <= from <= count, count > 0

  (if way is :clockwise { from - behind } else { from + behind }).floor_mod(count)
}

// A line between two markers that face each other follows their targets, unless both are queued. So
// a marker is no longer as steady as a queue if such a line stops it, or comes within a step back
// of that. `reach` is the position that it could otherwise slide to, going one way.
pub fn is_unsettled_by_line(line: Int, reach: Int, way: Way, are_both_queued: Bool) -> Bool {
  require -(1 << 60) <= reach <= 1 << 60

  not are_both_queued and way.farther(way.moved(reach, safe_margin), line) != line
}
