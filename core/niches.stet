// Chooses the opening for a lone marker, where the only ones are exact fits. Near a corner the
// rim's steps skip pixels and can miss those, so this goes by pixels.

import ./geometry { Length, Offset, Pixel }
import ./openings { Openings, open_pixels }
import ./rim { Point, Rim }

// The pixel that the marker took, its leader's id, and the point that that was projected from.
pub data Niche { pixel: Pixel, leader: Int, point: Point }

// Returns the pixels of all the openings, if there's just one marker, each opening is an exact fit,
// and the steps have missed some. Otherwise it's empty.
pub fn exact_fits(openings: Openings, marker_count: Int) -> List<Pixel> {
  claim every pixel in result { openings.has_center(pixel) }

  if marker_count != 1 or not openings.are_single_steps() { return [] }
  pixels = open_pixels(openings.rim.track, openings.zones)
  places = Set.of(pixels.map(pixel => half_step_at(pixel, openings.rim)))
  are_exact = places.all(place => not places.has((place + 1) % (2 * openings.rim.length())))
  if are_exact and places.any(place => place % 2 == 1) { pixels } else { [] }
}

// Returns the pixel that's nearest along the rim to where a point is projected. As with any blocked
// stretch, it favors the end that it took last time, while it's behind the same one.
pub fn nearest_pixel(
  pixels: [Pixel],
  point: Point,
  last: Niche?,
  rim: Rim,
  stickiness: Length,
) -> Pixel? {
  claim if result is some(pixel) { pixels.has(pixel) } else { pixels.is_empty() }

  aim = rim.project(point)
  var kept: Pixel? = none
  if last is some(was)
      and stretch_at(rim.project(was.point), pixels, rim) == stretch_at(aim, pixels, rim) {
    kept = was.pixel
  }

  // Moving a step changes both ways out of a stretch, so the difference changes by four halves.
  pixels.min_by(pixel => {
    apart = (half_step_at(pixel, rim) - 2 * aim).abs()
    min(apart, 2 * rim.length() - apart) - if pixel == kept { 4 * stickiness } else { 0 }
  })
}

// A blocked stretch goes by the number of open pixels before it. The last is the same as the first.
fn stretch_at(step: Offset, pixels: [Pixel], rim: Rim) -> Int {
  before = pixels.count(pixel => half_step_at(pixel, rim) < 2 * step)
  if before == pixels.size { 0 } else { before }
}

// How far a pixel is around the rim, in half steps. It's odd for one that's between two steps.
fn half_step_at(pixel: Pixel, rim: Rim) -> Offset {
  step = rim.step_near(pixel)
  (2 * step - Int(rim.pixel_at(step) != pixel)).floor_mod(2 * rim.length())
}
