// Pushes markers apart on a loop, keeping their order. Marker i is at steps[i], and needs radii[i]
// steps on each side.

pub spec fn is_spaced(steps: [Int], radii: [Int], length: Int) -> Bool {
  steps.size == radii.size
    and (every i in 1..steps.size { steps[i] - steps[i - 1] >= radii[i - 1] + radii[i] })
    and (steps.size == 0
      or steps[0] + length - steps[steps.size - 1] >= radii[steps.size - 1] + radii[0])
}

// Stands for any way of placing the markers, in claims about what's possible.
pub spec data Placement { steps: List<Int> }

pub spec fn is_at_most(a: [Int], b: [Int]) -> Bool {
  a.size == b.size and every i in 0..a.size { a[i] <= b[i] }
}

// The markers' total width is no more than a lap, which limits how far any of them can be pushed.
pub spec fn can_fit(radii: [Int], length: Int) -> Bool {
  (every radius in radii { radius >= 0 }) and 2 * radii.sum() <= length <= 1 << 40
}

// Sums can't overflow, since steps start within 2^40 of zero and a push adds only a few laps.
pub spec fn are_below(steps: [Int], limit: Int) -> Bool {
  every step in steps { -limit <= step <= limit }
}

// Moves each marker clockwise by as little as it takes to clear the one before it.
pub fn push_forward(steps: [Int], radii: [Int], length: Int) -> List<Int> {
  require steps.size == radii.size
  proved require can_fit(radii, length), are_below(steps, 1 << 40)

  claim are_below(result, 1 << 43)
  claim is_at_most(steps, result)
  claim every i in 1..result.size { result[i] - result[i - 1] >= radii[i - 1] + radii[i] }
  claim every other: Placement {
    if is_spaced(other.steps, radii, length) {
      is_spaced(result, radii, length)
        and (not is_at_most(steps, other.steps) or is_at_most(result, other.steps))
    }
  }

  if steps.is_empty() { return [] }
  last = steps.size - 1

  // The first lap settles the last marker, and the second carries its push across the seam.
  once = sweep(steps, radii, steps[0], proof_only(1 << 40))
  start = max(once[0], once[last] + radii[last] + radii[0] - length)
  twice = sweep(once, radii, start, proof_only(1 << 42))

  prove every other: Placement {
    if is_spaced(other.steps, radii, length) {
      is_spaced(twice, radii, length)
        and (not is_at_most(steps, other.steps) or is_at_most(twice, other.steps))
    }
  } by {
    two_laps_are_enough(steps, once, twice, radii, length, other.steps)
  }

  twice
}

fn sweep(steps: [Int], radii: [Int], start: Int, limit: ProofOnly<Int>) -> List<Int> {
  require steps.size == radii.size, steps.size > 0
  proved require can_fit(radii, 1 << 40), limit <= 1 << 50
  proved require are_below(steps, limit), -limit <= start <= limit

  claim is_sweep(result, steps, radii) and result[0] == start
  claim are_below(result, limit + (1 << 40))

  var swept: List<Int> = [start]
  for i in 1..steps.size {
    invariant swept.size == i and swept[i - 1] + radii[i - 1] <= limit + 2 * radii[..i].sum()

    swept.push(max(steps[i], swept[i - 1] + radii[i - 1] + radii[i]))
  }

  swept
}

spec fn is_sweep(swept: [Int], steps: [Int], radii: [Int]) -> Bool {
  swept.size == steps.size == radii.size and every i in 1..steps.size {
    swept[i] == max(steps[i], swept[i - 1] + radii[i - 1] + radii[i])
  }
}

proof fn two_laps_are_enough(
  steps: [Int],
  once: [Int],
  twice: [Int],
  radii: [Int],
  length: Int,
  other: [Int],
) {
  spec last = steps.size - 1

  require steps.size > 0, is_spaced(other, radii, length)
  require is_sweep(once, steps, radii), once[0] == steps[0]
  require is_sweep(twice, once, radii)
  require twice[0] == max(once[0], once[last] + radii[last] + radii[0] - length)

  claim is_spaced(twice, radii, length)
  claim if is_at_most(steps, other) { is_at_most(twice, other) }

  // The other placement, turned so that it ends where the first lap did, limits the second lap's
  // push.
  prove every i in 0..=last {
    twice[i] <= max(once[i], other[i] + once[last] - other[last])
  }

  if is_at_most(steps, other) {
    prove every i in 0..=last { once[i] <= other[i] }
  }
}

// Moves each marker counterclockwise by as little as it takes to clear the one after it.
pub fn push_backward(steps: [Int], radii: [Int], length: Int) -> List<Int> {
  require steps.size == radii.size
  proved require can_fit(radii, length), are_below(steps, 1 << 40)

  claim are_below(result, 1 << 43)
  claim is_at_most(result, steps)
  claim every other: Placement {
    if is_spaced(other.steps, radii, length) {
      is_spaced(result, radii, length)
        and (not is_at_most(other.steps, steps) or is_at_most(other.steps, result))
    }
  }

  flipped = radii.reversed()
  start = mirrored(steps)
  pushed = push_forward(start, flipped, length)
  back = mirrored(pushed)

  prove every other: Placement {
    if is_spaced(other.steps, radii, length) {
      is_spaced(back, radii, length)
        and (not is_at_most(other.steps, steps) or is_at_most(other.steps, back))
    }
  } by {
    spec image = Placement { steps: other.steps.reversed().map(step => -step) }
    mirror_keeps_spacing(image.steps, other.steps, radii, flipped, length)
    mirror_keeps_spacing(back, pushed, flipped, radii, length)
    prove if is_at_most(other.steps, steps) { is_at_most(start, image.steps) }
  }

  back
}

fn mirrored(steps: [Int]) -> List<Int> {
  proved require are_below(steps, 1 << 43)

  claim is_mirror(result, steps)

  List.filled_by(steps.size, i => -steps[steps.size - 1 - i])
}

spec fn is_mirror(image: [Int], steps: [Int]) -> Bool {
  image.size == steps.size and every i in 0..image.size { image[i] == -steps[steps.size - 1 - i] }
}

proof fn mirror_keeps_spacing(
  image: [Int],
  steps: [Int],
  radii: [Int],
  flipped: [Int],
  length: Int,
) {
  require is_mirror(image, steps), is_spaced(steps, radii, length), flipped.size == radii.size
  require every i in 0..radii.size { flipped[i] == radii[radii.size - 1 - i] }

  claim is_spaced(image, flipped, length)
}

// Spaces the markers near the steps that they wish for, and between `low` and `high`. Markers that
// collide give way equally, unless one of them has reached its limit.
pub fn spread(wishes: [Int], low: [Int], high: [Int], radii: [Int], length: Int) -> List<Int> {
  require wishes.size == radii.size, low.size == radii.size, high.size == radii.size
  proved require can_fit(radii, length), are_below(low, 1 << 40), are_below(high, 1 << 40)
  proved require any known: Placement {
    is_within(known.steps, low, high) and is_spaced(known.steps, radii, length)
  }

  claim is_within(result, low, high) and is_spaced(result, radii, length)

  // Every placement that works lies between the earliest and the latest.
  earliest = push_forward(low, radii, length)
  latest = push_backward(high, radii, length)

  possible = List.filled_by(wishes.size, i => min(max(wishes[i], earliest[i]), latest[i]))
  prove is_at_most(earliest, possible) and is_at_most(possible, latest)

  forward = push_forward(possible, radii, length)
  backward = push_backward(possible, radii, length)

  // Both of these are spaced, and so the points halfway between them are too.
  prove is_spaced(forward, radii, length) and is_at_most(forward, latest)
  prove is_spaced(backward, radii, length) and is_at_most(earliest, backward)

  List.filled_by(wishes.size, i => (forward[i] + backward[i]).floor_div(2))
}

pub spec fn is_within(steps: [Int], low: [Int], high: [Int]) -> Bool {
  is_at_most(low, steps) and is_at_most(steps, high)
}

// If each marker clears its neighbors, then it clears all the others, both ways around the loop.
pub proof fn all_pairs_are_spaced(steps: [Int], radii: [Int], length: Int, i: Int, j: Int) {
  require is_spaced(steps, radii, length), 0 <= i < j < steps.size
  require every radius in radii { radius >= 0 }

  claim radii[i] + radii[j] <= steps[j] - steps[i] <= length - radii[i] - radii[j]
}
