// The places where markers mustn't go.

import ./geometry { Bounds, Coordinate, Length, Pixel, Rect, bounds_of }
import ./style { Extent, Style }

pub type Side = top | right | bottom | left

// Part of one side of the viewport. `start` is an x for the top or the bottom, and a y for the left
// or the right.
pub data Stretch { side: Side, start: Coordinate, length: Length }

// An area suits something that has a place on the screen, such as a minimap, and only matters if it
// comes near enough to the edge to be in a marker's way. A stretch always reaches that far.
pub type Blocked = area(Rect) | stretch(Stretch)

// Returns the zones that a marker's center has to stay out of. Something with no size, such as a
// hidden panel, has none.
pub fn zones_around(blocked: [Blocked], viewport: Rect, style: Style) -> List<Bounds> {
  clearance = style.largest_size().ceil_div(2) + style.gap
  blocked.filter_map(each => {
    area = area_of(each, viewport, style)
    if area.left < area.right and area.top < area.bottom { area.grown(clearance) } else { none }
  })
}

// Whether a marker is at least the gap away from everything that's blocked.
pub fn is_unblocked(
  center: Pixel,
  size: Extent,
  blocked: [Blocked],
  viewport: Rect,
  style: Style,
) -> Bool {
  (across, down) = (size.width.ceil_div(2) + style.gap, size.height.ceil_div(2) + style.gap)
  blocked.all(each => {
    Bounds { left, top, right, bottom } = area_of(each, viewport, style)
    is_near = left - across < center.x < right + across and top - down < center.y < bottom + down
    not is_near or left == right or top == bottom
  })
}

// A stretch covers the band along its side that markers would be in.
fn area_of(blocked: Blocked, viewport: Rect, style: Style) -> Bounds {
  match blocked {
    :area(rect) => bounds_of(rect)
    :stretch(Stretch { side, start, length }) => {
      edges = bounds_of(viewport)
      depth = style.margin + style.largest_size()
      end = start + length
      match side {
        :top => Bounds { left: start, right: end, top: edges.top, bottom: edges.top + depth }
        :right => Bounds { top: start, bottom: end, left: edges.right - depth, right: edges.right }
        :bottom => Bounds {
          left: start,
          right: end,
          top: edges.bottom - depth,
          bottom: edges.bottom,
        }
        :left => Bounds { top: start, bottom: end, left: edges.left, right: edges.left + depth }
      }
    }
  }
}
