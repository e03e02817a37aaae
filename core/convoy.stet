// Pushes markers of any size apart, keeping their order. It does for them what spacing.stet does
// for plain ones, but here the steps that two markers need between them depend on where they are.

import ./course { Course }
import ./geometry { Length, Offset }
import ./order { OrderKey }
import ./queues { Queue, Spare }
import ./rim { Step, Way }
import ./step_back { Lag }
import ./style { Extent }

// What a marker needs on the rim. It would like to be at `wish`, and may be from `low` to `high`.
pub data Berth {
  room: Extent,
  is_shrunk: Bool = false,
  wish: Step,
  low: Step,
  high: Step,

  // A step within `max_lag` of its wish, which decides how it passes a marker that faces it.
  bearing: Step,

  // The steps that it needs on each side, as a plain marker does, however large it is.
  radius: Length,

  // How much more than that, and more than the gap, the others have to leave it.
  spare: Spare = Spare {},
  queue: Queue? = none,

  // The id of its leader, and the step that it aims at.
  id: Int = 0,
  aim: Offset = 0,

  // These decide its order: its key, any lag that the key has yet to take, and the steps that it
  // went to clear an area.
  key: OrderKey = OrderKey { anchor: 0, detour: 0 },
  lag: Lag = 0,
  dodge: Offset = 0,
}

// Returns the same berth in another lap.
pub fn Berth.shifted(self, laps: Step) -> Berth? {
  Berth {
    ..self,
    wish: try Step.of(@wish + laps),
    low: try Step.of(@low + laps),
    high: try Step.of(@high + laps),
    bearing: try Step.of(@bearing + laps),
    key: try @key.shifted(laps),
  }
}

pub fn Berth.spare_from(self, other: Berth) -> Length { @spare.steps_from(other.queue) }

pub fn Berth.limit(self, way: Way) -> Step {
  if way is :clockwise { @high } else { @low }
}

// Keeps the marker from going past a step. Returns none if it has to be past it.
pub fn Berth.limited(self, step: Int, way: Way) -> Berth? {
  match way {
    :clockwise => if step < @low { none } else { Berth { ..self, high: min(@high, step) } }
    :counterclockwise => if step > @high { none } else { Berth { ..self, low: max(@low, step) } }
  }
}

// The berths are in clockwise order.
pub data Convoy { course: Course, berths: List<Berth> }

// Takes an index that may be in the lap before or after. Returns the index in this lap, and the
// steps to add to that berth's, to put it in the other.
pub fn Convoy.wrapped(self, at: Int) -> (Int, Step) {
  require -@berths.size <= at < 2 * @berths.size

  claim 0 <= result.0 < @berths.size and result.1.abs() <= @course.rim.length()

  (count, lap) = (@berths.size, @course.rim.length())
  if at < 0 { (at + count, -lap) } else if at >= count { (at - count, lap) } else { (at, 0) }
}

// Two laps settle the markers, and a third finds that they have. If they still move, then the push
// has gone all the way around. Turning a full rim may yet free room at a corner, but that can take
// a lap for each step, so it's only given this many more moves.
const moves_to_turn = 2_048

// Goes around one way, moving each marker to the step that `next` gives it from where they all are,
// until a lap moves none. Returns none if they don't settle.
inline fn Convoy.settled(
  self,
  take steps: List<Step>,
  way: Way,
  next: fn(Int, [Step]) -> Step?,
) -> List<Step>? {
  require steps.size == @berths.size

  claim if result is some(settled) { settled.size == @berths.size }

  count = @berths.size
  for _ in 0..3 + moves_to_turn / max(count, 1) {
    var is_settled = true
    for turn in 0..count {
      at = if way is :clockwise { turn } else { count - 1 - turn }
      step = try next(at, steps)
      if step != steps[at] { is_settled = false }
      steps[at] = step
    }

    if is_settled { return steps }
  }

  none
}

// Moves each marker one way, by as little as it takes to clear those behind it. Returns none if
// they don't settle.
pub fn Convoy.pushed(self, take steps: List<Step>, way: Way) -> List<Step>? {
  require steps.size == @berths.size

  claim if result is some(settled) { settled.size == @berths.size }

  @settled(steps, way, (at, now) => @cleared(@berths[at], now[at], now, way.moved(at, -1), way))
}

// Pushes the markers one way, but leaves one at its start if the push would take it past its end.
//
// A later lap can send a marker back to its start like that, and those that it had pushed then have
// to come back too. So each lap pushes a marker from its start, and not from where it had got to.
pub fn Convoy.pushed_up_to(self, starts: [Step], ends: [Step], way: Way) -> List<Step>? {
  require starts.size == @berths.size, ends.size == @berths.size

  claim if result is some(settled) { settled.size == @berths.size }

  @settled(copy starts, way, (at, now) => {
    step = try @cleared(@berths[at], starts[at], now, way.moved(at, -1), way)
    if way.farther(step, ends[at]) == ends[at] { step } else { starts[at] }
  })
}

// Moves one marker on from a step until it's clear of those behind it, which stand at `steps`.
// `nearest` is the index of the first of them, and may be one past either end of the list.
pub fn Convoy.cleared(
  self,
  berth: Berth,
  from: Step,
  steps: [Step],
  nearest: Int,
  way: Way,
) -> Step? {
  require steps.size == @berths.size, -1 <= nearest <= steps.size

  (count, lap) = (steps.size, @course.rim.length())
  var step: Int = from, at = nearest, is_past_seam = false
  for behind in 0..count {
    if at < 0 or at >= count {
      at = if at < 0 { count - 1 } else { 0 }
      is_past_seam = true
    }

    other = @berths[at]
    standing = try Step.of(way.moved(steps[at], if is_past_seam { -lap } else { 0 }))
    spare = max(berth.spare_from(other), if behind == 0 { other.spare_from(berth) } else { 0 })
    if behind == 0 {
      step = way.farther(step, way.moved(standing, other.radius + berth.radius + spare))
    }

    if @course.is_large(other.room) or (behind == 0 and @course.is_large(berth.room)) {
      step = way.farther(step, @course.step_past(standing, other.room, berth.room, spare, way))
    }

    // Two markers can meet across a corner, past a smaller one that's in it. But whatever a marker
    // of at least this size has cleared, this one has too.
    if other.room.width >= berth.room.width and other.room.height >= berth.room.height { break }
    at = way.moved(at, -1)
  }

  Step.of(step)
}

pub fn Convoy.is_within_limits(self, steps: [Step]) -> Bool {
  require steps.size == @berths.size

  for at, berth in @berths {
    if not (berth.low <= steps[at] <= berth.high) { return false }
  }

  true
}

// Spaces the markers near their wishes. Those that collide give way equally, within their limits.
// `known` is any way of spacing them, which stands in for a push that doesn't settle.
pub fn Convoy.spread(self, known: List<Step>) -> List<Step> {
  require known.size == @berths.size

  claim result.size == @berths.size

  earliest = @pushed(@berths.map(berth => berth.low), :clockwise) else known
  latest = @pushed(@berths.map(berth => berth.high), :counterclockwise) else known
  possible: List<Step> =
    List.filled_by(@berths.size, i => { min(max(@berths[i].wish, earliest[i]), latest[i]) })

  backward = @pushed(possible, :counterclockwise) else earliest
  forward = @pushed(possible, :clockwise) else latest
  @meet(possible, backward, forward)
}

// Each marker belongs between where pushing them all backward leaves it, and where pushing them
// forward does. Halfway could be in another's way at a corner. So both pushes are tried again from
// some way back, searching for the head start at which they bring the marker to the same step.
//
// If two placements are spaced, then so is taking the lesser step for every marker, or the greater.
// That keeps `least` spaced throughout.
fn Convoy.meet(self, wishes: [Step], take least: List<Step>, most: [Step]) -> List<Step> {
  require wishes.size == @berths.size, least.size == wishes.size, most.size == wishes.size

  claim result.size == @berths.size

  farthest = List.filled_by(wishes.size, i => Offset(most[i] - least[i] + 1)).max() else 0
  var too_short = List.filled(wishes.size, Offset(0))
  var too_long =
    List.filled_by(wishes.size, i => Offset(if most[i] > least[i] { farthest } else { 0 }))

  for at in 0..wishes.size {
    while too_long[at] - too_short[at] > 1 {
      decreases too_long[at] - too_short[at]

      back = (too_short[at] + too_long[at]) / 2
      forward = @pushed_from(wishes, -back, :clockwise) else break
      backward = @pushed_from(wishes, -back, :counterclockwise) else break
      for i in 0..wishes.size {
        least[i] = max(least[i], min(forward[i], backward[i]))
        if forward[i] > backward[i] {
          too_short[i] = max(too_short[i], back)
        } else {
          too_long[i] = min(too_long[i], back)
        }
      }
    }
  }

  least
}

// Pushes the markers one way, starting `ahead` steps on from their wishes.
fn Convoy.pushed_from(self, wishes: [Step], ahead: Offset, way: Way) -> List<Step>? {
  require wishes.size == @berths.size

  claim if result is some(steps) { steps.size == @berths.size }

  var starts = List<Step>()
  for wish in wishes { starts.push(try Step.of(way.moved(wish, ahead))) }
  @pushed(starts, way)
}
