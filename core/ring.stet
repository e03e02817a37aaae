// The markers that have been given room on the rim so far. A marker only gets in if they can all
// still be spaced without any of them leaving its spot's limits.

import ./geometry { Length, Offset }
import ./openings { Spot }
import ./order { OrderKey }
import ./queues { Spare, excused_around }
import ./spacing { Placement, are_below, is_spaced, is_within, push_backward, push_forward }

// Each marker is given room for the largest radius, since it may yet become a group.
pub type Ring {
  pub readonly length: Offset,
  pub readonly radius: Length,

  // These are in clockwise order.
  pub readonly spots: List<Spot>,

  // How far each marker can go counterclockwise and clockwise, if it pushes the others along.
  earliest: List<Int>,
  latest: List<Int>,
}
  claim 2 * @radius <= @length and @spots.size * 2 * @radius <= @length and @radius >= 1
  claim every j in 0..@spots.size {
    every i in 0..j { not comes_before(@spots[j], @spots[i]) }
  }
  claim are_below(@latest, 1 << 43)
  claim @earliest.size == @spots.size and @latest.size == @spots.size
  claim every i in 0..@spots.size { @spots[i].low <= @earliest[i] <= @spots[i].high }
  claim every i in 1..@spots.size { @earliest[i] - @earliest[i - 1] >= 2 * @radius }
  claim @spots.size == 0 or @earliest[0] + @length - @earliest[@spots.size - 1] >= 2 * @radius

pub fn Ring.new(length: Offset, radius: Length) -> Ring {
  require radius >= 1, 2 * radius <= length

  Ring { length, radius, spots: [], earliest: [], latest: [] }
}

// Returns the index that a spot has in the ring, or would have if it were added.
pub fn Ring.index_of(self, spot: Spot) -> Int {
  claim 0 <= result <= @spots.size
  claim every i in 0..@spots.size { comes_before(@spots[i], spot) == (i < result) }

  @spots.partition_point(other => comes_before(other, spot))
}

fn comes_before(a: Spot, b: Spot) -> Bool { OrderKey(a).is_before(OrderKey(b)) }

// Adds a marker and returns its index, if it fits with `spare` left over on each side.
pub fn Ring.admit(edit self, spot: Spot, spare: Spare) -> Int? {
  claim if old @spots.size == 0 and spot.low <= spot.high { result is not none }
  claim @length == old @length and @radius == old @radius
  claim if result is some(at) {
    0 <= at <= old @spots.size and @spots == (old @spots)[..at] + [spot] + (old @spots)[at..]
  } else {
    @spots == old @spots
  }

  at = @index_of(spot)
  if @admit_at(at, spot, spare) { at } else { none }
}

// The same, at an index that may be among spots that tie with it. Returns whether it got in.
pub fn Ring.admit_at(edit self, at: Int, spot: Spot, spare: Spare) -> Bool {
  require 0 <= at <= @spots.size

  claim if old @spots.size == 0 and spot.low <= spot.high { result }
  claim @length == old @length and @radius == old @radius
  claim @spots == if result { (old @spots)[..at] + [spot] + (old @spots)[at..] } else { old @spots }

  if not @has_room(at, spot, spare) { return false }
  if at > 0 and comes_before(spot, @spots[at - 1]) { return false }
  if at < @spots.size and comes_before(@spots[at], spot) { return false }

  var spots = copy @spots
  spots.insert(at, spot)
  radii = List.filled(spots.size, @radius)
  earliest = push_forward(spots.map(each => each.low), radii, @length)

  // has_room is the quick way to turn most markers down, but it's these that the proof rests on.
  if earliest[0] + @length - earliest[spots.size - 1] < 2 * @radius { return false }
  for i, each in spots {
    if earliest[i] > each.high { return false }
  }

  latest = push_backward(spots.map(each => each.high), radii, @length)
  self = Ring { ..self, spots, earliest, latest }
  true
}

fn Ring.has_room(self, at: Int, spot: Spot, spare: Spare) -> Bool {
  require 0 <= at <= @spots.size

  claim if result { (@spots.size + 1) * 2 * @radius <= @length }

  (count, pitch) = (@spots.size, 2 * @radius)
  if count == 0 { return true }
  if (count + 1) * pitch > @length { return false }

  (first, end) = excused_around(@spots, at, spare)
  low = max(spot.low, @earliest_before(at) + pitch)
  high = min(spot.high, @latest_from(at) - pitch)
  if end - first == count { return low <= high }

  behind = @earliest_before(first) + (at - first + 1) * pitch + spare.steps
  ahead = @latest_from(end) - (end - at + 1) * pitch - spare.steps
  open_sides = Int(first == at) + Int(end == at)
  max(low, behind) <= min(high, ahead) and (count + 1) * pitch + open_sides * spare.steps <= @length
}

fn Ring.earliest_before(self, at: Int) -> Int {
  require 0 <= at <= @spots.size, @spots.size > 0

  if at == 0 { @earliest[@spots.size - 1] - @length } else { @earliest[at - 1] }
}

fn Ring.latest_from(self, at: Int) -> Int {
  require 0 <= at <= @spots.size, @spots.size > 0

  if at == @spots.size { @latest[0] + @length } else { @latest[at] }
}

// Returns each marker's final step, given the radius that it turned out to need.
pub fn Ring.spread(self, radii: [Int]) -> List<Int> {
  proved require radii.size == @spots.size, every radius in radii { 0 <= radius <= @radius }

  claim is_spaced(result, radii, @length)
  claim every i in 0..@spots.size { @spots[i].low <= result[i] <= @spots[i].high }

  low = @spots.map(spot => spot.low)
  high = @spots.map(spot => spot.high)

  spec known = Placement { steps: @earliest }
  prove is_within(known.steps, low, high) and is_spaced(known.steps, radii, @length)

  spacing.spread(@spots.map(spot => spot.anchor), low, high, radii, @length)
}
