// The markers that have been given room so far, in a frame where some have sizes of their own. As
// in ring.stet, a marker only gets in if they can all still be spaced within their limits.

import ./convoy { Berth, Convoy }
import ./course { Course }
import ./facing { fenced }
import ./geometry { Length }
import ./rim { Step }

pub type Packing {
  pub readonly convoy: Convoy,

  // How far each marker can go counterclockwise and clockwise, if it pushes the others along.
  pub readonly earliest: List<Step>,
  latest: List<Step>,
}
  claim @earliest.size == @convoy.berths.size and @latest.size == @convoy.berths.size

pub fn Packing.new(course: Course) -> Packing {
  Packing { convoy: Convoy { course, berths: [] }, earliest: [], latest: [] }
}

pub fn Packing.count(self) -> Int { @convoy.berths.size }

// Returns the packing with one more marker, if that fits with `spare` left over on each side.
pub fn Packing.admitting(self, at: Int, berth: Berth, spare: Length) -> Packing? {
  require 0 <= at <= @count()

  claim if @count() == 0 { result is not none }
  claim if result is some(packing) { packing.count() == @count() + 1 }

  if @count() == 0 {
    convoy = Convoy { ..@convoy, berths: [berth] }
    return Packing { convoy, earliest: [berth.low], latest: [berth.high] }
  }

  // A marker that's turned down with half the stickiness may be tried with all of it in the next
  // frame. Asking for both makes sure that it's turned down again, if nothing has moved.
  half = @convoy.course.style.stickiness / 2
  if spare > 0 and not @has_spare(at, berth, spare) { return none }
  if spare > half > 0 and not @has_spare(at, berth, half) { return none }
  @adding(at, berth)
}

// Room to spare beside the marker isn't enough. If a neighbor moves by a pixel, the next one may no
// longer fit before a corner, and have to go all the way around it. So the marker also has to fit
// with half that much to spare, once the others have used the other half to close in.
fn Packing.has_spare(self, at: Int, berth: Berth, spare: Length) -> Bool {
  require 0 <= at <= @count()

  if @adding(at, Berth { ..berth, spare }) is none { return false }

  lows = @convoy.berths.map(each => each.low)
  highs = @convoy.berths.map(each => each.high)
  earliest = @convoy.pushed_from(lows, spare / 2, :clockwise) else return false
  latest = @convoy.pushed_from(highs, spare / 2, :counterclockwise) else return false
  closed_in = Packing { ..self, earliest, latest }
  closed_in.adding(at, Berth { ..berth, spare: spare - spare / 2 }) is not none
}

fn Packing.adding(self, at: Int, berth: Berth) -> Packing? {
  require 0 <= at <= @count()

  claim if result is some(packing) { packing.count() == @count() + 1 }

  // This is the quick way to turn most markers down.
  low = try @convoy.cleared(berth, berth.low, @earliest, at - 1, :clockwise)
  high = try @convoy.cleared(berth, berth.high, @latest, at, :counterclockwise)
  if low > high { return none }

  var convoy = copy @convoy
  convoy.berths.insert(at, berth)
  var free = List.filled_by(@count(), i => {
    Berth { ..@convoy.berths[i], low: @earliest[i], high: @latest[i] }
  })

  free.insert(at, Berth { ..berth, low, high })
  packed(try fenced(convoy, at, free))
}

fn packed(take convoy: Convoy) -> Packing? {
  claim if result is some(packing) { packing.count() == (old convoy).berths.size }

  earliest = try convoy.pushed(convoy.berths.map(berth => berth.low), :clockwise)
  for at, berth in convoy.berths {
    if earliest[at] > berth.high { return none }
  }

  latest = try convoy.pushed(convoy.berths.map(berth => berth.high), :counterclockwise)
  Packing { convoy, earliest, latest }
}
