// What the examples share: a screen, things to put on it, and ways to play frames and read them.

import offscreen { Blocked, Extent, Layout, Rect, Style, Target, place }

// With the default style, markers' centers run from 26 to 774 across, and from 26 to 574 down. A
// target at y = -248 is projected onto the top of the rim, half as far from the middle.
pub const screen = Rect { width: 800, height: 600 }

pub const label = Extent { width: 120, height: 24 }
pub const wide_label = Extent { width: 200, height: 24 }
pub const rigid = Style { max_slide: 0 }

// Markers' centers have to stay out of 278 < x < 522 along the top, and of 178 < x < 622 along the
// bottom.
pub const top_toolbar = Blocked.area(Rect { x: 300, y: 0, width: 200, height: 40 })
pub const bottom_toolbar = Blocked.area(Rect { x: 200, y: 550, width: 400, height: 50 })

pub const minimap = Blocked.area(Rect { x: 650, y: 0, width: 150, height: 150 })

// These leave two exact fits on the top: at x = 26, which is a step of the rim, and at x = 735,
// which is between two.
pub const two_exact_fits: List<Blocked> = [
  :area(Rect { ..screen, width: 4 }),
  :area(Rect { ..screen, x: 48, width: 665 }),
  :area(Rect { ..screen, x: 757, width: 43 }),
  :area(Rect { ..screen, y: 48, height: 552 }),
]

// A lower id is more important.
pub fn at(id: Int, x: Int, y: Int, size: Extent? = none) -> Target {
  Target { id, x: F64(x), y: F64(y), size }
}

// The ids count from 0, so the first target is the most important.
pub fn targets_at(places: [(Int, Int, Extent?)]) -> List<Target> {
  List.filled_by(places.size, id => {
    (x, y, size) = places[id]
    at(id, x, y, size)
  })
}

// Places each frame's targets, given the frame before, and returns all of the layouts.
pub fn play(
  frames: [List<Target>],
  style: Style = Style {},
  blocked: [Blocked] = [],
  viewport: Rect = screen,
) -> List<Layout> {
  var layouts = List<Layout>(), previous = Layout.empty()
  for targets in frames {
    previous = place(targets, viewport, style, blocked, previous)
    layouts.push(previous)
  }

  layouts
}

// The markers are in the order of their leaders' ids.
pub fn drawn(layout: Layout) -> List<Text> {
  layout.markers.sorted_by(marker => marker.leader().id).map(marker => {
    note = if marker.is_shrunk { ", shrunk" } else { "" }
    "{marker.width()}x{marker.height()} at ({marker.center.x}, {marker.center.y}){note}"
  })
}

pub fn drawn_last(layouts: [Layout]) -> List<Text> { drawn(layouts[layouts.size - 1]) }
