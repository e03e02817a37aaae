// The things that markers point at.

import ./geometry { Pixel, Rect, bounds_of }
import ./style { Extent }

// x and y are in the viewport's pixels, and may be any distance outside it. The id has to stay the
// same from one frame to the next. A higher priority is more important. The size is that of any
// marker that the target leads, which is otherwise a plain square.
pub data Target { id: Int, x: F64, y: F64, priority: Int = 0, size: Extent? = none }

// A tie goes to the lower id. Going by distance would make an arrow flip as two targets pass.
pub fn Target.outranks(self, other: Target) -> Bool {
  @priority > other.priority or (@priority == other.priority and @id < other.id)
}

// A target that's exactly on the edge is visible.
pub fn Target.is_visible_in(self, viewport: Rect) -> Bool {
  edges = bounds_of(viewport)
  F64(edges.left) <= @x <= F64(edges.right) and F64(edges.top) <= @y <= F64(edges.bottom)
}

// In radians, from -pi to pi. 0 is to the right, and the angle grows clockwise.
pub fn Target.angle_from(self, from: Pixel) -> F64 { (@y - F64(from.y)).atan2(@x - F64(from.x)) }

// The distance to the nearest point of the viewport.
pub fn Target.distance_from(self, viewport: Rect) -> F64 {
  edges = bounds_of(viewport)
  across = @x - @x.clamp(F64(edges.left), F64(edges.right))
  down = @y - @y.clamp(F64(edges.top), F64(edges.bottom))
  across.hypot(down)
}

// Returns the targets that aren't visible, most important first.
pub fn rank_off_screen(targets: [Target], viewport: Rect) -> List<Target> {
  claim is_ranked(result)
  claim every target: Target {
    result.count_of(target)
      == if target.is_visible_in(viewport) { 0 } else { targets.count_of(target) }
  }

  var ranked = targets.filter(target => not target.is_visible_in(viewport))

  // The second sort keeps the first one's order in a tie. Its key can't overflow, as negating
  // could.
  ranked.sort_by_int(target => target.id)
  ranked.sort_by_int(target => -1 - target.priority)
  ranked
}

pub spec fn is_ranked(targets: [Target]) -> Bool {
  every j in 0..targets.size {
    every i in 0..j { not targets[j].outranks(targets[i]) }
  }
}
