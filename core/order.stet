// The order of the markers around the rim. Each has a key, and two things can take it out of the
// order of its target: the lag below, and going around an area, which is in passing.stet.

import ./geometry { Offset }
import ./openings { Openings, Spot }
import ./rim { Rim, Step }
import ./step_back { Lag, dragged, jump, max_lag }

// A key has the anchor and the detour of a spot. Markers are in the order of their anchors, and
// those that share one are in the order of their aims.
pub data OrderKey { anchor: Step, detour: Step }

pub fn OrderKey.new(spot: Spot) -> OrderKey {
  OrderKey { anchor: spot.anchor, detour: spot.detour }
}

// The other's anchor counts as `laps` steps farther on.
pub fn OrderKey.is_before(self, other: OrderKey, laps: Step = 0) -> Bool {
  (Int(@anchor), -@detour) < (other.anchor + laps, -other.detour)
}

pub fn OrderKey.aim(self) -> Offset { @anchor - @detour }

// A held marker doesn't follow its target, so it's given a key that puts it among the right
// neighbors. These two aim a whole lap away, which is farther than any way out of a stretch. If
// the viewport is resized while one is held, its key goes on aiming by the old rim's lap.
pub fn OrderKey.first_at(anchor: Step, rim: Rim) -> OrderKey {
  OrderKey { anchor, detour: rim.length() }
}

pub fn OrderKey.last_at(anchor: Step, rim: Rim) -> OrderKey {
  OrderKey { anchor, detour: -rim.length() }
}

// Returns the key that comes just after this one, unless it's already the last at its anchor.
pub fn OrderKey.next(self, rim: Rim) -> OrderKey {
  OrderKey { ..self, detour: max(@detour - 1, OrderKey.last_at(@anchor, rim).detour) }
}

// Returns the same key, with its anchor counted from a step and not from the start of the rim.
pub fn OrderKey.counted_from(self, step: Offset, rim: Rim) -> OrderKey {
  OrderKey { ..self, anchor: rim.offset(step, @anchor) }
}

pub fn OrderKey.shifted(self, laps: Step) -> OrderKey? {
  OrderKey { ..self, anchor: try Step.of(@anchor + laps) }
}

// Targets merge before they cross, but nothing stops one from crossing a held marker. So while one
// is pinned, markers are ordered by a step that's dragged along behind each aim, which a short step
// back doesn't move. Returns how far that is from the aim. A target that has jumped starts afresh.
pub fn lag_behind(aim: Offset, lagging: Offset, rim: Rim) -> Lag {
  behind = rim.offset(aim, lagging)
  if behind.abs() > jump { 0 } else { dragged(behind) }
}

// Returns the key that a marker would have, if its aim were `lag` steps on and it kept to the same
// opening.
pub fn OrderKey.lagged(self, lag: Lag, openings: Openings) -> OrderKey? {
  claim if max(@anchor.abs(), @detour.abs()) <= openings.rim.length() { result is not none }

  if lag == 0 { return self }
  near = openings.spot_near(@anchor.floor_mod(openings.rim.length()), max_lag, 0)
  moved = (lag - @detour).clamp(near.low - near.anchor, near.high - near.anchor)
  OrderKey { anchor: try Step.of(@anchor + moved), detour: try Step.of(@detour + moved - lag) }
}
