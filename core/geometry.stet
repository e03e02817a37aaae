// Points and rectangles on the screen. x grows to the right, and y grows downward.

// Screen geometry is in whole pixels, so that whether two things overlap is never a matter of
// rounding. The limits are those of the 32-bit numbers that windowing systems use.
pub type Coordinate = Int where -2_147_483_648 <= it <= 2_147_483_647
pub type Length = Int where 0 <= it <= 2_147_483_647

pub data Pixel { x: Int, y: Int }

pub fn is_near_origin(pixel: Pixel, limit: Offset) -> Bool {
  -limit <= pixel.x <= limit and -limit <= pixel.y <= limit
}

// x and y are the top left corner.
pub data Rect { x: Coordinate = 0, y: Coordinate = 0, width: Length, height: Length }

// A Coordinate plus or minus a few Lengths, or a few laps of the largest rim. Sums of these can't
// overflow.
pub type Offset = Int where -(1 << 40) <= it <= 1 << 40

// A rectangle given by its edges, which may lie beyond a Coordinate's range.
pub data Bounds { left: Offset, top: Offset, right: Offset, bottom: Offset }

pub fn bounds_of(rect: Rect) -> Bounds {
  Bounds { left: rect.x, top: rect.y, right: rect.x + rect.width, bottom: rect.y + rect.height }
}

// Moves each edge outward, or inward if the amount is negative.
pub fn Bounds.grown(self, amount: Offset) -> Bounds {
  require [@left, @top, @right, @bottom, amount].all(each => -(1 << 39) <= each <= 1 << 39)

  Bounds {
    left: @left - amount,
    top: @top - amount,
    right: @right + amount,
    bottom: @bottom + amount,
  }
}

// Whether a pixel is within a distance of the bounds, both across and down.
pub fn Bounds.is_near(self, pixel: Pixel, distance: Offset) -> Bool {
  @left - distance <= pixel.x <= @right + distance
    and @top - distance <= pixel.y <= @bottom + distance
}

// Swaps x and y.
pub fn Bounds.transposed(self) -> Bounds {
  Bounds { left: @top, top: @left, right: @bottom, bottom: @right }
}

// Whether two pixels are at least this far apart, either across or down.
pub spec fn are_apart(a: Pixel, b: Pixel, distance: Int) -> Bool {
  a.x - b.x >= distance or b.x - a.x >= distance or a.y - b.y >= distance or b.y - a.y >= distance
}

// Whether a pixel is inside the bounds, and not on an edge.
pub spec fn Bounds.surrounds(self, pixel: Pixel) -> Bool {
  @left < pixel.x < @right and @top < pixel.y < @bottom
}

pub spec fn Bounds.has_on_edge(self, pixel: Pixel) -> Bool {
  @left <= pixel.x <= @right and @top <= pixel.y <= @bottom and not @surrounds(pixel)
}

// How far a pixel on the edge is from the top left corner, going clockwise.
pub spec fn Bounds.way_to(self, pixel: Pixel) -> Int {
  from_corner = (pixel.x - @left) + (pixel.y - @top)
  lap = 2 * (@right - @left + @bottom - @top)
  if pixel.y == @top or pixel.x == @right { from_corner } else { lap - from_corner }
}

// Whether going clockwise around the edge from `a` leads to `b` before `c`.
pub spec fn Bounds.is_clockwise(self, a: Pixel, b: Pixel, c: Pixel) -> Bool {
  (to_a, to_b, to_c) = (@way_to(a), @way_to(b), @way_to(c))
  to_a < to_b < to_c or to_b < to_c < to_a or to_c < to_a < to_b
}

pub spec fn Bounds.are_clockwise(self, pixels: [Pixel]) -> Bool {
  every k in 0..pixels.size {
    every j in 0..k {
      every i in 0..j { @is_clockwise(pixels[i], pixels[j], pixels[k]) }
    }
  }
}
