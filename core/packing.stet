// The markers that have been given room so far, in a frame where some have sizes of their own. As
// in ring.stet, a marker only gets in if they can all still be spaced within their limits.

import ./convoy { Berth, Convoy }
import ./course { Course }
import ./facing { fenced }
import ./openings { Openings, Spare }
import ./rim { Step, Way }

pub type Packing {
  pub readonly convoy: Convoy,

  // How far each marker can go counterclockwise and clockwise, if it pushes the others along.
  pub readonly earliest: List<Step>,
  latest: List<Step>,
}
  claim @earliest.size == @convoy.berths.size and @latest.size == @convoy.berths.size

pub fn Packing.new(course: Course) -> Packing {
  Packing { convoy: Convoy { course, berths: [] }, earliest: [], latest: [] }
}

pub fn Packing.count(self) -> Int { @convoy.berths.size }

// Has each marker's key take its lag. Returns false if that would put one out of range.
pub fn Packing.apply_lags(edit self, openings: Openings) -> Bool {
  claim @count() == old @count() and (result or @count() > 0)

  for edit berth in @convoy.berths {
    berth.key = berth.key.lagged(berth.lag, openings) else return false
    berth.lag = 0
  }

  true
}

// Returns the packing with one more marker, if that fits with `spare` left over on each side.
pub fn Packing.admitting(self, at: Int, berth: Berth, spare: Spare) -> Packing? {
  require 0 <= at <= @count()

  claim if @count() == 0 { result is not none }
  claim if result is some(packing) { packing.count() == @count() + 1 }

  if @count() == 0 {
    convoy = Convoy { ..@convoy, berths: [berth] }
    return Packing { convoy, earliest: [berth.low], latest: [berth.high] }
  }

  // Near a corner, a queue can lack room to spare that the marker itself has. Either will do.
  is_steady = spare.steps == 0
    or if spare.unless_in is none {
      @is_steady(at, berth, spare)
    } else {
      @gap_for(at, Berth { ..berth, spare }) is not none
        and [spare, Spare { steps: spare.steps }].any(each => @is_steady(at, berth, each))
    }

  if is_steady { @adding(at, berth) } else { none }
}

// A marker that's turned down with half the stickiness may be tried with all of it in the next
// frame. Asking for both makes sure that it's turned down again, if nothing has moved.
fn Packing.is_steady(self, at: Int, berth: Berth, spare: Spare) -> Bool {
  require 0 <= at <= @count()

  half = Spare { ..spare, steps: @convoy.course.style.stickiness / 2 }
  if not @has_spare(at, berth, spare) { return false }
  not (spare.steps > half.steps > 0) or @has_spare(at, berth, half)
}

// Room to spare beside the marker isn't enough. If a neighbor moves by a pixel, the next one may no
// longer fit before a corner, and have to go all the way around it. So the marker also has to fit
// with half that much to spare, once the others have used the other half to close in.
fn Packing.has_spare(self, at: Int, berth: Berth, spare: Spare) -> Bool {
  require 0 <= at <= @count()

  if @adding(at, Berth { ..berth, spare }) is none { return false }

  earliest = @closed_in(spare, :clockwise) else return false
  latest = @closed_in(spare, :counterclockwise) else return false
  rest = Spare { ..spare, steps: spare.steps - spare.steps / 2 }
  Packing { ..self, earliest, latest }.adding(at, Berth { ..berth, spare: rest }) is not none
}

// Returns how far back each marker could go, if their targets came one way by half of `spare`. A
// push that leaves no room for the others doesn't count, since one would shrink or merge instead.
fn Packing.closed_in(self, spare: Spare, way: Way) -> List<Step>? {
  claim if result is some(steps) { steps.size == @count() }

  var starts = List<Step>(), ends = List<Step>()
  for at, berth in @convoy.berths {
    // Those in a queue stay at its end, wherever their targets go.
    drift = if spare.excuses(berth.queue) { 0 } else { spare.steps / 2 }
    now = if way is :clockwise { @earliest[at] } else { @latest[at] }
    starts.push(try Step.of(way.farther(now, way.moved(berth.limit(way.reversed()), drift))))
    ends.push(try Step.of(way.moved(berth.limit(way), drift)))
  }

  @convoy.pushed_up_to(starts, try @convoy.pushed(ends, way.reversed()), way)
}

// The steps that a new marker's neighbors could leave it. This is the quick way to turn most down.
fn Packing.gap_for(self, at: Int, berth: Berth) -> (Step, Step)? {
  require 0 <= at <= @count()

  low = try @convoy.cleared(berth, berth.low, @earliest, at - 1, :clockwise)
  if low > berth.high { return none }
  high = try @convoy.cleared(berth, berth.high, @latest, at, :counterclockwise)
  if low > high { none } else { (low, high) }
}

fn Packing.adding(self, at: Int, berth: Berth) -> Packing? {
  require 0 <= at <= @count()

  claim if result is some(packing) { packing.count() == @count() + 1 }

  var (low, high) = try @gap_for(at, berth)
  if berth.spare.unless_in is not none {
    low = try @cleared_in_queue(berth, low, @earliest, at - 1, :clockwise)
    high = try @cleared_in_queue(berth, high, @latest, at, :counterclockwise)
  }

  if low > high { return none }

  var convoy = copy @convoy
  convoy.berths.insert(at, berth)
  var free = List.filled_by(@count(), i => {
    Berth { ..@convoy.berths[i], low: @earliest[i], high: @latest[i] }
  })

  free.insert(at, Berth { ..berth, low, high })
  packed(try fenced(convoy, at, free))
}

// Moves a new marker on from a step until it's clear of those behind it. If the nearest of them are
// excused from leaving it room to spare, then the rest have to leave that room to them instead.
fn Packing.cleared_in_queue(
  self,
  berth: Berth,
  from: Step,
  take steps: List<Step>,
  nearest: Int,
  way: Way,
) -> Step? {
  require steps.size == @count(), -1 <= nearest <= steps.size

  count = @count()
  var queued = 0
  for behind in 0..count {
    if not berth.spare.excuses(@convoy.berths[index_behind(nearest, behind, count, way)].queue) {
      break
    }

    queued = behind + 1
  }

  for behind in reverse 0..queued {
    at = index_behind(nearest, behind, count, way)
    proxy = Berth { ..@convoy.berths[at], spare: berth.spare }
    steps[at] = try @convoy.cleared(proxy, steps[at], steps, way.moved(at, -1), way)
  }

  @convoy.cleared(berth, from, steps, nearest, way)
}

fn index_behind(from: Int, behind: Size, count: Size, way: Way) -> Int {
  require -1 <= from <= count, count > 0

  (if way is :clockwise { from - behind } else { from + behind }).floor_mod(count)
}

fn packed(take convoy: Convoy) -> Packing? {
  claim if result is some(packing) { packing.count() == (old convoy).berths.size }

  earliest = try convoy.pushed(convoy.berths.map(berth => berth.low), :clockwise)
  for at, berth in convoy.berths {
    if earliest[at] > berth.high { return none }
  }

  latest = try convoy.pushed(convoy.berths.map(berth => berth.high), :counterclockwise)
  Packing { convoy, earliest, latest }
}
