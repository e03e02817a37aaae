// The rectangle that markers' centers travel along, as a loop of numbered steps. Step 0 is the top
// left corner, and the numbers grow clockwise.
//
// A step is usually one pixel. But two squares on either side of a corner can overlap even though
// they're a full width apart along the path, so near a corner each step is two pixels. That makes
// it enough to keep plain markers apart on the loop. course.stet deals with larger ones.

import ./geometry { Bounds, Length, Offset, Pixel, Rect, are_apart, bounds_of }

// The steps from `start` up to `end`, not counting `end`. It's empty unless start < end.
pub data Span { start: Offset, end: Offset }

pub spec fn Span.has(self, step: Int) -> Bool { @start <= step < @end }

// A position that's measured from the middle of the rim, so it doesn't matter whether a camera's
// user moves the targets or the viewport.
pub data Point { x: F64, y: F64 }

// One side of the rim. Its first and last `corner` steps are the long ones.
type Leg { pixels: Length, corner: Length } where 1 <= corner <= pixels / 2

fn Leg.steps(self) -> Length { max(@pixels - 2 * @corner, @pixels / 2) }

fn Leg.pixel_at(self, step: Offset) -> Int {
  min(2 * step, max(step + @corner, @pixels - 2 * (@steps() - step)))
}

// Returns the first step that's at this pixel or past it, or the number of steps if none is.
fn Leg.step_from(self, pixel: Int) -> Int {
  require -(1 << 42) <= pixel <= 1 << 42

  claim 0 <= result <= @steps()
  claim every step in 0..@steps() { (@pixel_at(step) >= pixel) == (step >= result) }

  near_end = @steps() - (@pixels - pixel).floor_div(2)
  max(pixel.ceil_div(2), min(pixel - @corner, near_end)).clamp(0, @steps())
}

// Returns the steps that lie strictly between two pixels, if the leg begins at step `first`.
fn Leg.steps_between(self, low: Int, high: Int, first: Int) -> Span {
  require -(1 << 41) <= low <= 1 << 41, -(1 << 41) <= high <= 1 << 41, 0 <= first <= 1 << 33

  claim first <= result.start and result.end <= first + @steps()
  claim every step in 0..@steps() { result.has(first + step) == (low < @pixel_at(step) < high) }

  Span { start: first + @step_from(low + 1), end: first + @step_from(high) }
}

pub type Rim { pub readonly track: Bounds, pub readonly radius: Length }
  claim @radius >= 1 and @track.left.abs() <= 1 << 33 and @track.top.abs() <= 1 << 33
  claim 2 * @radius <= @track.right - @track.left < 1 << 31
  claim 2 * @radius <= @track.bottom - @track.top < 1 << 31

// The track runs `inset` pixels inside the viewport, and `radius` is the most room that a marker
// needs on each side of its center. Returns none if markers on opposite sides could touch.
pub fn Rim.new(viewport: Rect, inset: Offset, radius: Length) -> Rim? {
  require inset >= 0, radius >= 1

  if min(viewport.width, viewport.height) < 2 * (inset + radius) { return none }
  Rim { track: bounds_of(viewport).grown(-inset), radius }
}

fn Rim.across(self) -> Leg { Leg { pixels: @track.right - @track.left, corner: @radius } }

fn Rim.down(self) -> Leg { Leg { pixels: @track.bottom - @track.top, corner: @radius } }

// The number of steps in one lap.
pub fn Rim.length(self) -> Int { 2 * (@across().steps() + @down().steps()) }

// A step may be up to one lap before the start of the loop, or one lap past its end.
pub fn Rim.wrap(self, step: Offset) -> Int {
  if step < 0 { step + @length() } else if step >= @length() { step - @length() } else { step }
}

pub fn Rim.pixel_at(self, step: Int) -> Pixel {
  require -@length() <= step < 2 * @length()

  claim @track.has_on_edge(result)

  across = @across()
  down = @down()
  along_top = @wrap(step)
  along_right = along_top - across.steps()
  along_bottom = along_right - down.steps()
  along_left = along_bottom - across.steps()

  if along_right < 0 {
    Pixel { x: @track.left + across.pixel_at(along_top), y: @track.top }
  } else if along_bottom < 0 {
    Pixel { x: @track.right, y: @track.top + down.pixel_at(along_right) }
  } else if along_left < 0 {
    Pixel { x: @track.right - across.pixel_at(along_bottom), y: @track.bottom }
  } else {
    Pixel { x: @track.left, y: @track.bottom - down.pixel_at(along_left) }
  }
}

pub fn Rim.from_middle(self, x: F64, y: F64) -> Point {
  Point {
    x: x - F64(@track.left + @track.right) / 2.0,
    y: y - F64(@track.top + @track.bottom) / 2.0,
  }
}

// Returns the step where a line from the middle of the rim toward a point crosses the rim. The
// middle itself has no direction, so any step will do for it.
pub fn Rim.project(self, point: Point) -> Int {
  claim 0 <= result < @length()

  across = @across()
  down = @down()

  // These are scaled so that the rim's sides are at -1 and 1.
  dx = point.x / (F64(across.pixels) / 2.0)
  dy = point.y / (F64(down.pixels) / 2.0)

  half_lap = across.steps() + down.steps()
  step = if dy.abs() >= dx.abs() {
    (if dy < 0.0 { 0 } else { half_lap }) + across.step_at_offset(-dx / dy)
  } else {
    (if dx > 0.0 { 0 } else { half_lap }) + across.steps() + down.step_at_offset(dy / dx)
  }

  @wrap(step)
}

// Returns the step that's level with a pixel, on the side that's nearest to it.
pub fn Rim.step_near(self, pixel: Pixel) -> Int {
  claim 0 <= result < @length()

  Bounds { left, top, right, bottom } = @track
  (x, y) = (pixel.x.clamp(left, right), pixel.y.clamp(top, bottom))
  (across, down) = (@across(), @down())
  half_lap = across.steps() + down.steps()
  nearest = min(min(x - left, right - x), min(y - top, bottom - y))
  step = if nearest == y - top {
    across.step_from(x - left)
  } else if nearest == right - x {
    across.steps() + down.step_from(y - top)
  } else if nearest == bottom - y {
    half_lap + across.step_from(right - x)
  } else {
    half_lap + across.steps() + down.step_from(bottom - y)
  }

  @wrap(step)
}

// The offset runs from -1 at the leg's start to 1 at its end.
fn Leg.step_at_offset(self, offset: F64) -> Int {
  pixel = ((offset + 1.0) / 2.0 * F64(@pixels)).round()
  @step_from(pixel.to_int_clamped(0, @pixels))
}

// Returns the steps whose pixels are inside a zone, as a span for each side of the rim.
pub fn Rim.steps_inside(self, zone: Bounds) -> [Span; 4] {
  claim every step in 0..@length() {
    zone.surrounds(@pixel_at(step)) == result.any(span => span.has(step))
  }

  across = @across()
  down = @down()
  half_lap = across.steps() + down.steps()
  Bounds { left, top, right, bottom } = @track

  on_top = across.steps_between(zone.left - left, zone.right - left, 0)
  on_right = down.steps_between(zone.top - top, zone.bottom - top, across.steps())
  on_bottom = across.steps_between(right - zone.right, right - zone.left, half_lap)
  on_left = down.steps_between(bottom - zone.bottom, bottom - zone.top, half_lap + across.steps())

  nothing = Span { start: 0, end: 0 }
  [
    if zone.top < top < zone.bottom { on_top } else { nothing },
    if zone.left < right < zone.right { on_right } else { nothing },
    if zone.top < bottom < zone.bottom { on_bottom } else { nothing },
    if zone.left < left < zone.right { on_left } else { nothing },
  ]
}

// The number of steps between two steps of one lap, going the shorter way around.
pub fn Rim.distance(self, a: Offset, b: Offset) -> Int {
  min((a - b).abs(), @length() - (a - b).abs())
}

// The steps from one step to another in any lap, going the shorter way. Clockwise is positive.
pub fn Rim.offset(self, from: Offset, to: Offset) -> Int {
  (to - from + @length() / 2).floor_mod(@length()) - @length() / 2
}

// A step that's counted on through the laps before and after the first. The range holds 32 laps of
// the largest rim.
pub type Step = Int where -(1 << 38) <= it <= 1 << 38

// The steps all have pixels, and rise through less than a lap.
pub spec fn Rim.are_in_one_lap(self, steps: [Int]) -> Bool {
  every j in 0..steps.size {
    -@length() <= steps[j] < 2 * @length()
      and every i in 0..j { 0 < steps[j] - steps[i] < @length() }
  }
}

pub fn Rim.is_one_lap(self, steps: [Int]) -> Bool {
  claim if result { @are_in_one_lap(steps) }

  for at, step in steps {
    invariant @are_in_one_lap(steps[..at])

    if not (-@length() <= step < 2 * @length()) { return false }
    if at > 0 and not (steps[at - 1] < step < steps[0] + @length()) { return false }
  }

  true
}

pub type Way = clockwise | counterclockwise

pub fn Way.reversed(self) -> Way {
  if self is :clockwise { :counterclockwise } else { :clockwise }
}

pub fn Way.moved(self, from: Int, amount: Offset) -> Int {
  require -(1 << 60) <= from <= 1 << 60

  if self is :clockwise { from + amount } else { from - amount }
}

pub fn Way.farther(self, a: Int, b: Int) -> Int {
  if self is :clockwise { max(a, b) } else { min(a, b) }
}

// One side of the rim in some lap, from the step at its first corner. Its pixels count clockwise.
pub type Straight { pub readonly start: Offset, pub readonly is_across: Bool, leg: Leg }

// A corner belongs to the side that it starts.
pub fn Rim.side_at(self, step: Int) -> Straight {
  require -(1 << 39) <= step <= 1 << 39

  claim result.start <= step < result.end()

  across = @across()

  // Nearly every step is in the first lap, where this slow division isn't needed.
  half = across.steps() + @down().steps()
  near = if step >= half { step - half } else { step }
  into_half = if 0 <= near < half { near } else { step.floor_mod(half) }
  start = step - into_half
  if into_half < across.steps() { return Straight { start, is_across: true, leg: across } }
  Straight { start: start + across.steps(), is_across: false, leg: @down() }
}

// Of the sides that run across, or of those that run down, returns the one that's nearest a step.
pub fn Rim.side_near(self, step: Step, is_across: Bool) -> Straight {
  claim step - (1 << 33) <= result.start <= step + (1 << 33)

  side = @side_at(step)
  if side.is_across == is_across { return side }
  @side_at(if step - side.start < side.end() - step { side.start - 1 } else { side.end() })
}

pub fn Rim.is_same_side(self, a: Straight, b: Straight) -> Bool {
  (a.start - b.start) % @length() == 0
}

pub fn Straight.end(self) -> Int { @start + @leg.steps() }

pub fn Straight.pixels(self) -> Length { @leg.pixels }

// A step that's around a corner is level with that corner.
pub fn Straight.pixel_at(self, step: Offset) -> Length {
  if step <= @start {
    0
  } else if step >= @end() {
    @leg.pixels
  } else {
    @leg.pixel_at(step - @start)
  }
}

// Returns the first step that's at a pixel or past it, going one way along the side.
pub fn Straight.step_from(self, pixel: Length, way: Way) -> Int {
  claim @start - 1 <= result <= @end()

  if way is :clockwise { return @start + @leg.step_from(pixel) }
  if pixel >= @leg.pixels { @end() } else { @start + @leg.step_from(pixel + 1) - 1 }
}

// Steps that are apart both ways around the loop are as far apart on the screen.
pub proof fn apart_on_screen(rim: Rim, a: Int, b: Int, distance: Int) {
  require -rim.length() <= a, b < 2 * rim.length()
  require 0 < distance <= 2 * rim.radius, distance <= b - a <= rim.length() - distance

  claim are_apart(rim.pixel_at(a), rim.pixel_at(b), distance)
}

// Steps that are in order within one lap are in clockwise order on the screen.
pub proof fn clockwise_on_screen(rim: Rim, a: Int, b: Int, c: Int) {
  require -rim.length() <= a < b < c < 2 * rim.length(), c - a < rim.length()

  claim rim.track.is_clockwise(rim.pixel_at(a), rim.pixel_at(b), rim.pixel_at(c))

  later_is_farther(rim, a, b)
  later_is_farther(rim, b, c)
}

proof fn later_is_farther(rim: Rim, a: Int, b: Int) {
  require -rim.length() <= a < 2 * rim.length(), -rim.length() <= b < 2 * rim.length()

  claim if rim.wrap(a) < rim.wrap(b) {
    rim.track.way_to(rim.pixel_at(a)) < rim.track.way_to(rim.pixel_at(b))
  }
}
