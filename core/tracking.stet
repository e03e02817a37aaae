// Follows each target from frame to frame: where it's projected, and which open spot that leads to.

import ./dodging { reach_of }
import ./geometry { Offset }
import ./openings { Openings, Spot }
import ./order { lag_behind }
import ./queues { Queue, settled_queue }
import ./rim { Point }
import ./step_back { Lag }
import ./style { Style }
import ./target { Target }

// What the next frame needs to know about a target: its leader's id, the point that it was
// projected from, the sign of its spot's detour, whether it counted as queued, and the aim that
// gave its place in the order.
pub data Past { leader: Int, point: Point, detour_sign: i8, is_queued: Bool, lagging_aim: Offset }

// A target in this frame. Its aim is the step that the point is projected to.
pub data Sighting { point: Point, aim: Offset, lag: Lag, spot: Spot, queue: Queue? }

// There's only a lag while some marker is pinned.
pub fn Sighting.new(
  target: Target,
  past: Past?,
  openings: Openings,
  style: Style,
  has_lag: Bool,
) -> Sighting {
  claim 0 <= result.aim < openings.rim.length()
  claim openings.allows(result.spot) and result.spot.detour.abs() <= openings.rim.length()

  rim = openings.rim
  position = rim.from_middle(target.x, target.y)
  point = trail(past?.point else position, position)
  aim = rim.project(point)

  lean = if past is some(was) { lean_of(was, aim, openings, style) } else { 0 }
  reach = if target.size is some(size) { reach_of(size) } else { 0 }
  spot = openings.spot_near(aim, style.max_slide + reach, lean)

  lag = if has_lag and past is some(was) { lag_behind(aim, was.lagging_aim, rim) } else { 0 }
  Sighting { point, aim, lag, spot, queue: settled_queue(spot, past?.is_queued) }
}

// `leader` is the id of the leader that the target ended up with.
pub fn Sighting.remembered(self, leader: Int) -> Past {
  proved require @aim.abs() <= 1 << 38

  Past {
    leader,
    point: @point,
    detour_sign: i8(@spot.detour.sign()),
    is_queued: @queue is not none,
    lagging_aim: @aim + @lag,
  }
}

// Drags a point along behind its target, by no more than it takes to stay within a pixel on each
// axis. A step back of two pixels then leaves the point where it is, and so changes nothing.
// Stickiness can't do that, since in a thin viewport one pixel may be dozens along the rim.
pub fn trail(point: Point, target: Point) -> Point {
  Point {
    x: point.x.clamp(target.x - 1.0, target.x + 1.0),
    y: point.y.clamp(target.y - 1.0, target.y + 1.0),
  }
}

// A target favors the way out that it took last time, while it's behind the same blocked stretch.
fn lean_of(past: Past, aim: Int, openings: Openings, style: Style) -> Offset {
  if past.detour_sign == 0 { return 0 }
  if not openings.are_in_one_stretch(openings.rim.project(past.point), aim) { return 0 }

  // Moving a step changes both ways out of a stretch, so the difference changes by two.
  2 * style.stickiness * Int(past.detour_sign)
}
