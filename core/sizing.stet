// Decides whether a marker has the size that its leader asks for, or shrinks to the plain square.
// It also keeps a held marker still. A frame with no sizes and nothing held doesn't need this.

import ./convoy { Berth }
import ./course { Course }
import ./dodging { WayOut, dodge }
import ./geometry { Length, Offset }
import ./holding { Fit, Pin }
import ./openings { Openings, Spot }
import ./order { OrderKey }
import ./packing { Packing }
import ./passing { Pass, count_passed }
import ./queues { Queue, Spare, queue_at }
import ./rim { Step }
import ./ring { Ring }
import ./seating { Seating }
import ./spacing { are_below }
import ./step_back { Lag, dragged, safe_margin, safe_margin_for_two }
import ./style { Extent, Style }
import ./target { Target }

pub type Cause = blocked | crowded

// What the next frame needs to know about a target that asked for a marker of its own.
pub data SizePast { shrunk_by: Cause?, way_out: WayOut, bearing: Step }

// The map's keys are targets' ids.
pub data SizeMemory { targets: Map<Int, SizePast> = Map(), passes: Set<Pass> = Set() }

// A target that asks for a marker. The key, the lag and the bearing are those for its berth.
data Entrant { id: Int, spot: Spot, key: OrderKey, lag: Lag, bearing: Step, past: SizePast? }

spec fn Sizing.can_try(self, ring: Ring, entrant: Entrant) -> Bool {
  @count() == ring.spots.size and @openings.allows(entrant.spot)
}

// The packing with one more marker, which is to have this index and spot in the ring.
data Entry { packing: Packing, at: Int, spot: Spot }

spec fn Sizing.can_take(self, entry: Entry) -> Bool {
  entry.packing.count() == @count() + 1
    and 0 <= entry.at <= @count()
    and @openings.allows(entry.spot)
}

pub type Sizing {
  course: Course,
  pub readonly openings: Openings,
  packing: Packing,
  pin: Pin?,
  previous: SizeMemory,
  pub readonly memory: SizeMemory,
}

pub fn Sizing.new(openings: Openings, style: Style, previous: SizeMemory, pin: Pin?) -> Sizing {
  course = Course { rim: openings.rim, style }
  Sizing {
    course,
    openings,
    packing: Packing(course),
    pin,
    previous: copy previous,
    memory: SizeMemory {},
  }
}

pub fn Sizing.count(self) -> Int { @packing.count() }

// Adds a marker and returns its index, if it fits at its own size or else as a plain square. It
// goes in the ring too, which keeps the markers' order and a plain square's room for each.
pub fn Sizing.admit(
  edit self,
  edit ring: Ring,
  target: Target,
  own: Spot,
  lag: Lag,
  spare: Spare,
) -> Int? {
  proved require @count() == ring.spots.size, @openings.allows(own)
  proved require own.detour.abs() <= @openings.rim.length()

  claim @count() == ring.spots.size and identical(@openings, old @openings)
  claim if old ring.spots.size == 0 { result is not none }
  claim ring.length == old ring.length and ring.radius == old ring.radius
  claim if result is some(at) {
    0 <= at <= old ring.spots.size
      and ring.spots.size == old ring.spots.size + 1
      and ring.spots == (old ring.spots)[..at] + [ring.spots[at]] + (old ring.spots)[at..]
      and @openings.allows(ring.spots[at])
  } else {
    ring.spots == old ring.spots
  }

  is_held = @pin?.target.id == target.id
  entry = try if @pin is some(pin) and is_held {
    if not @packing.apply_lags(@openings) { return none }
    @with_held(ring, pin, queue_at(own))
  } else {
    @with_target(ring, try @entrant(target, own, lag), @course.style.room_for(target.size), spare)
  }

  // A held marker has its place already, so it needs nothing to spare.
  in_ring = if is_held { Spare {} } else { spare.asked_of_ring() }
  if not ring.admit_at(entry.at, entry.spot, in_ring) { return none }
  @packing = entry.packing
  entry.at
}

fn Sizing.entrant(self, target: Target, spot: Spot, lag: Lag) -> Entrant? {
  proved require @openings.allows(spot), spot.detour.abs() <= @openings.rim.length()

  claim result is some(entrant) and entrant.spot == spot

  // Markers that are more important than the held one have to get in just as they would with
  // nothing held, so their keys only take their lag when its turn comes.
  is_early = @pin is some(pin) and target.outranks(pin.target)
  (lag_now, lag_later) = if is_early { (0, lag) } else { (lag, 0) }
  key = try OrderKey(spot).lagged(lag_now, @openings)

  past: SizePast? = copy @previous.targets.get(target.id)
  bearing = @bearing_toward(spot.anchor, past)
  Entrant { id: target.id, spot, key, lag: lag_later, bearing, past }
}

// Tries a marker at the place that its key gives it, or beyond those that it passes from there.
fn Sizing.entering(edit self, ring: Ring, spot: Spot, berth: Berth, spare: Spare) -> Entry? {
  proved require @count() == ring.spots.size, @openings.allows(spot)

  claim if @count() == 0 { result is not none }
  claim if result is some(entry) { @can_take(entry) }

  (start, margin) = (ring.index_of(spot), min(spare.steps, safe_margin))
  passed =
    try count_passed(@packing.convoy, start, berth, margin, @previous.passes, edit @memory.passes)
  if passed == 0 {
    return Entry { packing: try @packing.admitting(start, berth, spare), at: start, spot }
  }

  // In the ring, it ties with the last one that it passed, which may be in another lap.
  (last, laps) = @packing.convoy.wrapped(start + passed - Int(passed > 0))
  at = last + Int(passed > 0)
  packing = try @packing.admitting(at, try berth.shifted(-laps), spare)
  Entry { packing, at, spot: @openings.loose_spot(OrderKey(ring.spots[last])) }
}

// Tries the held marker at the best place in the order where the others can give way enough.
fn Sizing.with_held(edit self, ring: Ring, pin: Pin, queue: Queue?) -> Entry? {
  proved require @count() == ring.spots.size

  claim if @count() == 0 { result is not none }
  claim if result is some(entry) { @can_take(entry) }

  for done, spot in pin.spots(@openings, @packing.convoy.berths.map(berth => berth.key)) {
    invariant done == 0 or @count() > 0

    least = @pinning(ring, spot, pin, pin.least, queue) else continue
    if pin.grown is some(fit) and @pinning(ring, spot, pin, fit, queue) is some(entry) {
      return entry
    }

    return least
  }

  none
}

fn Sizing.pinning(edit self, ring: Ring, spot: Spot, pin: Pin, fit: Fit, queue: Queue?) -> Entry? {
  proved require @count() == ring.spots.size, @openings.allows(spot)

  (rim, key) = (@course.rim, OrderKey(spot))
  step = spot.anchor + rim.offset(spot.anchor, pin.step)
  berth = Berth {
    room: fit.room,
    is_shrunk: fit.is_shrunk,
    wish: step,
    low: step + min(pin.stand.give, 0),
    high: step + max(pin.stand.give, 0),
    bearing: step + pin.stand.bearing,
    radius: rim.radius,
    queue,
    id: pin.target.id,
    aim: key.aim(),
    key,
  }

  @entering(ring, spot, berth, Spare { steps: fit.spare })
}

// Tries a target's marker, and remembers how it fared.
fn Sizing.with_target(
  edit self,
  ring: Ring,
  entrant: Entrant,
  room: Extent,
  spare: Spare,
) -> Entry? {
  proved require @can_try(ring, entrant)

  claim if @count() == 0 { result is not none }
  claim if result is some(entry) { @can_take(entry) }

  if @course.is_large(room) { return @with_large(ring, entrant, room, spare) }
  @remember(entrant, none, 0)
  @at_plain_size(ring, entrant, false, spare)
}

// Tries a large marker at its full size, and then shrunk.
fn Sizing.with_large(
  edit self,
  ring: Ring,
  entrant: Entrant,
  room: Extent,
  spare: Spare,
) -> Entry? {
  proved require @can_try(ring, entrant)

  claim if @count() == 0 { result is not none }
  claim if result is some(entry) { @can_take(entry) }

  (past, stickiness) = (entrant.past, @course.style.stickiness)
  steps = if past is some(was) and @is_slow_to_grow(room, was) { stickiness } else { spare.steps }
  found = dodge(@course, @openings, room, entrant.spot.anchor, past?.way_out)
  full: Berth? = if found is some(clear) and clear.is_steady(steps, stickiness) {
    @berth_at(clear.spot, entrant, room, false)
  } else {
    none
  }

  (to_grow, to_split) = (spare.to_grow(steps), Spare { ..spare, steps })
  var entry =
    @at_full_size(ring, entrant, full, to_grow) else @at_plain_size(ring, entrant, true, spare)

  // If a shrunk marker merged in a queue, it might split off at its full size in the next frame. So
  // it's excused now, as it would be then.
  if entry is none and past?.shrunk_by is not none and to_split != to_grow {
    entry = @at_full_size(ring, entrant, full, to_split)
  }

  is_shrunk = entry is some(taken) and taken.packing.convoy.berths[taken.at].is_shrunk
  cause: Cause = if full is none { :blocked } else { :crowded }
  @remember(entrant, if is_shrunk { cause } else { none }, found?.spot.detour else 0)
  entry
}

// There's no berth if something blocked is in the marker's way.
fn Sizing.at_full_size(
  edit self,
  ring: Ring,
  entrant: Entrant,
  berth: Berth?,
  spare: Spare,
) -> Entry? {
  proved require @can_try(ring, entrant)

  claim if result is some(entry) { @can_take(entry) }

  entry = try @entering(ring, entrant.spot, try berth, spare)
  if @is_about_to_swap(entrant.spot, spare.steps) { none } else { entry }
}

fn Sizing.at_plain_size(
  edit self,
  ring: Ring,
  entrant: Entrant,
  is_shrunk: Bool,
  spare: Spare,
) -> Entry? {
  proved require @can_try(ring, entrant)

  claim if @count() == 0 { result is not none }
  claim if result is some(entry) { @can_take(entry) }

  style = @course.style
  limits = @openings.spot_near(entrant.spot.anchor, style.max_slide, 0)
  @entering(ring, entrant.spot, @berth_at(limits, entrant, style.room_for(none), is_shrunk), spare)
}

// `detour` is how far a large marker had to go, to clear what's blocked.
fn Sizing.remember(edit self, entrant: Entrant, shrunk_by: Cause?, detour: Offset) {
  way_out = WayOut { anchor: entrant.spot.anchor, detour }
  @memory.targets[entrant.id] = SizePast { shrunk_by, way_out, bearing: entrant.bearing }
}

// With little or no merge distance, two markers can change places without merging. One that only
// fits on one side of the other waits to grow until a short step back wouldn't swap them again.
fn Sizing.is_about_to_swap(self, spot: Spot, spare: Length) -> Bool {
  lap = @course.rim.length()
  @packing.convoy.berths.any(other => {
    ahead = (other.aim - OrderKey(spot).aim()).floor_mod(lap)
    min(ahead, lap - ahead) < min(spare, safe_margin_for_two)
  })
}

// Whether a marker needs the stickiness to spare before it grows. Openings aren't sticky, so one
// that was blocked doesn't if there's now room for it where it stood.
fn Sizing.is_slow_to_grow(self, room: Extent, past: SizePast) -> Bool {
  if past.shrunk_by != :blocked { return past.shrunk_by == :crowded }

  anchor = past.way_out.anchor
  if not (0 <= anchor < @openings.rim.length()) { return false }
  clear = dodge(@course, @openings, room, anchor, past.way_out) else return true
  clear.reach_to_spare < @course.style.stickiness
}

// Drags a marker's bearing along behind it. Then a short step back doesn't change which way it
// passes a marker that faces it, which could take the room that another has just been given.
fn Sizing.bearing_toward(self, anchor: Step, past: SizePast?) -> Step {
  proved require 0 <= anchor < @openings.rim.length()

  anchor + dragged(@course.rim.offset(anchor, past?.bearing else anchor))
}

fn Sizing.berth_at(self, spot: Spot, entrant: Entrant, room: Extent, is_shrunk: Bool) -> Berth {
  proved require spot.is_below(1 << 38), @openings.allows(entrant.spot)

  Berth {
    room,
    is_shrunk,
    wish: spot.anchor,
    low: spot.low,
    high: spot.high,
    bearing: if spot.detour == 0 { entrant.bearing } else { spot.anchor },
    radius: @course.rim.radius,
    queue: queue_at(entrant.spot),
    id: entrant.id,
    aim: OrderKey(entrant.spot).aim(),
    key: entrant.key,
    lag: entrant.lag,
    dodge: spot.detour,
  }
}

// Returns each marker's final step, and whether it's shrunk. Two plain squares may close up to the
// sizes that they turned out to have, and any other marker keeps its whole room. Returns none if
// that doesn't leave a held marker its step.
pub fn Sizing.spread(self, groups: [List<Target>]) -> (List<Int>, List<Bool>)? {
  proved require groups.size == @count(), every members in groups { members.size > 0 }

  claim if result is some((steps, shrunk)) {
    steps.size == groups.size and shrunk.size == groups.size
  }

  style = @course.style
  var convoy = copy @packing.convoy
  for at, members in groups {
    if convoy.berths[at].is_shrunk or members[0].size is none {
      convoy.berths[at].radius = style.radius_for(style.size_for(members.size))
    }

    if @pin?.target.id == members[0].id {
      edit berth = convoy.berths[at]
      (berth.low, berth.high) = (berth.wish, berth.wish)
    }
  }

  steps = convoy.spread(@packing.earliest)
  if @pin is not none and not convoy.is_within_limits(steps) { return none }
  (steps.map(step => Int(step)), convoy.berths.map(berth => berth.is_shrunk))
}

// Returns how the markers stand, if they're at these steps.
pub fn Sizing.seating(self, steps: [Int]) -> Seating {
  proved require steps.size == @count(), are_below(steps, 1 << 38)

  claim result.steps.size == steps.size

  Seating { convoy: @packing.convoy, steps: steps.map(step => Step(step)) }
}
