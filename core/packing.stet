// The markers that have been given room so far, in a frame where some have sizes of their own. As
// in ring.stet, a marker only gets in if they can all still be spaced within their limits.

import ./convoy { Berth, Convoy }
import ./course { Course }
import ./facing { fenced }
import ./openings { Openings }
import ./queues { Spare, cleared_in_queue }
import ./rim { Step, Way }

pub type Packing {
  pub readonly convoy: Convoy,

  // How far each marker can go counterclockwise and clockwise, if it pushes the others along.
  pub readonly earliest: List<Step>,
  latest: List<Step>,
}
  claim @earliest.size == @convoy.berths.size and @latest.size == @convoy.berths.size

pub fn Packing.new(course: Course) -> Packing {
  Packing { convoy: Convoy { course, berths: [] }, earliest: [], latest: [] }
}

pub fn Packing.count(self) -> Int { @convoy.berths.size }

// Has each marker's key take its lag. Returns false if that would put one out of range.
pub fn Packing.apply_lags(edit self, openings: Openings) -> Bool {
  claim @count() == old @count() and (result or @count() > 0)

  for edit berth in @convoy.berths {
    berth.key = berth.key.lagged(berth.lag, openings) else return false
    berth.lag = 0
  }

  true
}

// Returns the packing with one more marker, if that fits with `spare` left over on each side.
pub fn Packing.admitting(self, at: Int, berth: Berth, spare: Spare) -> Packing? {
  require 0 <= at <= @count()

  claim if @count() == 0 { result is not none }
  claim if result is some(packing) { packing.count() == @count() + 1 }

  if @count() == 0 {
    convoy = Convoy { ..@convoy, berths: [berth] }
    return Packing { convoy, earliest: [berth.low], latest: [berth.high] }
  }

  if spare.steps == 0 or @can_spare(at, berth, spare) { @adding(at, berth) } else { none }
}

fn Packing.can_spare(self, at: Int, berth: Berth, spare: Spare) -> Bool {
  require 0 <= at <= @count()

  if not spare.excuses_any() { return @is_steady(at, berth, spare) }
  @gap_for(at, Berth { ..berth, spare }) is not none
    and spare.ways_to_meet().any(each => @is_steady(at, berth, each))
}

// A marker that's turned down with half the stickiness may be tried with all of it in the next
// frame. Asking for both makes sure that it's turned down again, if nothing has moved.
fn Packing.is_steady(self, at: Int, berth: Berth, spare: Spare) -> Bool {
  require 0 <= at <= @count()

  half = Spare { ..spare, steps: @convoy.course.style.stickiness / 2 }
  if not @has_spare(at, berth, spare) { return false }
  not (spare.steps > half.steps > 0) or @has_spare(at, berth, half)
}

// Room to spare beside the marker isn't enough. If a neighbor moves by a pixel, the next one may no
// longer fit before a corner, and have to go all the way around it. So the marker also has to fit
// with half that much to spare, once the others have used the other half to close in.
fn Packing.has_spare(self, at: Int, berth: Berth, spare: Spare) -> Bool {
  require 0 <= at <= @count()

  if @adding(at, Berth { ..berth, spare }) is none { return false }

  earliest = @closed_in(spare, :clockwise) else return false
  latest = @closed_in(spare, :counterclockwise) else return false
  rest = Spare { ..spare, steps: spare.steps - spare.steps / 2 }
  Packing { ..self, earliest, latest }.adding(at, Berth { ..berth, spare: rest }) is not none
}

// Returns how far back each marker could go, if their targets came one way by half of `spare`. A
// push that leaves no room for the others doesn't count, since one would shrink or merge instead.
fn Packing.closed_in(self, spare: Spare, way: Way) -> List<Step>? {
  claim if result is some(steps) { steps.size == @count() }

  var starts = List<Step>(), ends = List<Step>()
  for at, berth in @convoy.berths {
    // Those in a queue stay at its end, wherever their targets go.
    drift = spare.steps_from(berth.queue) / 2
    now = if way is :clockwise { @earliest[at] } else { @latest[at] }
    starts.push(try Step.of(way.farther(now, way.moved(berth.limit(way.reversed()), drift))))
    ends.push(try Step.of(way.moved(berth.limit(way), drift)))
  }

  @convoy.pushed_up_to(starts, try @convoy.pushed(ends, way.reversed()), way)
}

// The steps that a new marker's neighbors could leave it. This is the quick way to turn most down.
fn Packing.gap_for(self, at: Int, berth: Berth) -> (Step, Step)? {
  require 0 <= at <= @count()

  low = try @convoy.cleared(berth, berth.low, @earliest, at - 1, :clockwise)
  if low > berth.high { return none }
  high = try @convoy.cleared(berth, berth.high, @latest, at, :counterclockwise)
  if low > high { none } else { (low, high) }
}

fn Packing.adding(self, at: Int, berth: Berth) -> Packing? {
  require 0 <= at <= @count()

  claim if result is some(packing) { packing.count() == @count() + 1 }

  var (low, high) = try @gap_for(at, berth)
  if berth.spare.excuses_any() {
    low = try cleared_in_queue(@convoy, berth, low, @earliest, at - 1, :clockwise)
    high = try cleared_in_queue(@convoy, berth, high, @latest, at, :counterclockwise)
  }

  if low > high { return none }

  var convoy = copy @convoy
  convoy.berths.insert(at, berth)
  var free = List.filled_by(@count(), i => {
    Berth { ..@convoy.berths[i], low: @earliest[i], high: @latest[i] }
  })

  free.insert(at, Berth { ..berth, low, high })
  packed(try fenced(convoy, at, free))
}

fn packed(take convoy: Convoy) -> Packing? {
  claim if result is some(packing) { packing.count() == (old convoy).berths.size }

  earliest = try convoy.pushed(convoy.berths.map(berth => berth.low), :clockwise)
  for at, berth in convoy.berths {
    if earliest[at] > berth.high { return none }
  }

  latest = try convoy.pushed(convoy.berths.map(berth => berth.high), :counterclockwise)
  Packing { convoy, earliest, latest }
}
