// The things that markers point at.

import ./geometry { Rect }

// x and y are in the viewport's pixels, and may be any distance outside it. The id has to stay the
// same from one frame to the next. A higher priority is more important.
pub data Target { id: Int, x: F64, y: F64, priority: Int = 0 }

// A tie goes to the lower id. Going by distance would make an arrow flip as two targets pass.
pub fn Target.outranks(self, other: Target) -> Bool {
  @priority > other.priority or (@priority == other.priority and @id < other.id)
}

// A target that's exactly on the edge is visible.
pub fn Target.is_visible_in(self, viewport: Rect) -> Bool {
  edges = viewport.bounds()
  F64(edges.left) <= @x <= F64(edges.right) and F64(edges.top) <= @y <= F64(edges.bottom)
}

pub spec fn is_ranked(targets: [Target]) -> Bool {
  every j in 0..targets.size {
    every i in 0..j { not targets[j].outranks(targets[i]) }
  }
}
