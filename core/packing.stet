// The markers that have been given room so far, in a frame where some have sizes of their own. As
// in ring.stet, a marker only gets in if they can all still be spaced within their limits.

import ./convoy { Berth, Convoy }
import ./course { Course }
import ./facing { fenced }
import ./geometry { Length }
import ./rim { Step }

pub type Packing {
  pub readonly convoy: Convoy,

  // How far each marker can go counterclockwise and clockwise, if it pushes the others along.
  earliest: List<Step>,
  latest: List<Step>,
}
  claim @earliest.size == @convoy.berths.size and @latest.size == @convoy.berths.size

pub fn Packing.new(course: Course) -> Packing {
  Packing { convoy: Convoy { course, berths: [] }, earliest: [], latest: [] }
}

pub fn Packing.count(self) -> Int { @convoy.berths.size }

// Returns the packing with one more marker, if that fits with `spare` left over on each side.
pub fn Packing.admitting(self, at: Int, berth: Berth, spare: Length) -> Packing? {
  require 0 <= at <= @count()

  claim if @count() == 0 { result is not none }
  claim if result is some(packing) { packing.count() == @count() + 1 }

  if @count() == 0 {
    convoy = Convoy { ..@convoy, berths: [berth] }
    return Packing { convoy, earliest: [berth.low], latest: [berth.high] }
  }

  if spare > 0 and @adding(at, Berth { ..berth, spare }) is none { return none }
  @adding(at, berth)
}

fn Packing.adding(self, at: Int, berth: Berth) -> Packing? {
  require 0 <= at <= @count()

  claim if result is some(packing) { packing.count() == @count() + 1 }

  // This is the quick way to turn most markers down.
  first = try @convoy.cleared(berth, berth.low, @earliest, at - 1, :clockwise)
  last = try @convoy.cleared(berth, berth.high, @latest, at, :counterclockwise)
  if first > last { return none }

  var convoy = copy @convoy
  convoy.berths.insert(at, berth)
  var free = List.filled_by(@count(), i => {
    Berth { ..@convoy.berths[i], low: @earliest[i], high: @latest[i] }
  })

  free.insert(at, Berth { ..berth, low: first, high: last })
  packed(try fenced(convoy, at, free))
}

fn packed(take convoy: Convoy) -> Packing? {
  claim if result is some(packing) { packing.count() == (old convoy).berths.size }

  earliest = try convoy.pushed(convoy.berths.map(berth => berth.low), :clockwise)
  for at, berth in convoy.berths {
    if earliest[at] > berth.high { return none }
  }

  latest = try convoy.pushed(convoy.berths.map(berth => berth.high), :counterclockwise)
  Packing { convoy, earliest, latest }
}
