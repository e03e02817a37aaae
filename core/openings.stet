// The parts of the rim that aren't blocked, and the way to them from a part that is.

import ./geometry { Bounds, Offset, Pixel }
import ./order { OrderKey }
import ./rim { Rim, Span, Step }

// The runs are in order, and one that would cross step 0 is kept as two.
pub type Openings { pub readonly rim: Rim, pub readonly zones: List<Bounds>, runs: List<Span> }
  claim @runs.size > 0
  claim every run in @runs { 0 <= run.start < run.end <= @rim.length() }
  claim every run in @runs {
    every step in run.start..run.end { is_clear(@rim, @zones, step) }
  }

pub spec fn is_clear(rim: Rim, zones: [Bounds], step: Int) -> Bool {
  -rim.length() <= step < 2 * rim.length()
    and every zone in zones { not zone.surrounds(rim.pixel_at(step)) }
}

pub spec fn Openings.has_center(self, center: Pixel) -> Bool { is_open(center, @rim.track, @zones) }

// A zone is where a marker's center may not be. Returns none if the zones cover the whole rim.
pub fn Openings.new(rim: Rim, take zones: List<Bounds>) -> Openings? {
  claim if result is some(openings) { openings.rim == rim and openings.zones == old zones }
  claim if result is none {
    every step in 0..rim.length() { not is_clear(rim, old zones, step) }
  }

  var runs: List<Span> = [Span { start: 0, end: rim.length() }]
  for done, zone in zones {
    invariant every run in runs { 0 <= run.start < run.end <= rim.length() }

    // What's left is clear of the zones that have been cut out so far.
    invariant every run in runs {
      every step in run.start..run.end { is_clear(rim, zones[..done], step) }
    }

    invariant every step in 0..rim.length() {
      if is_clear(rim, zones[..done], step) { is_in_any(step, runs) }
    }

    [top, right, bottom, left] = rim.steps_inside(zone)
    runs = without(without(without(without(runs, top), right), bottom), left)
  }

  if runs.is_empty() { none } else { Openings { rim, zones, runs } }
}

// Near a corner the rim's steps skip pixels, so they can all miss an opening that's a tight fit.
// This returns every pixel on the track's edge that's outside all of the zones, and may list a
// corner twice.
pub fn open_pixels(track: Bounds, zones: [Bounds]) -> List<Pixel> {
  proved require track.left <= track.right and track.top <= track.bottom

  claim every pixel in result { is_open(pixel, track, zones) }
  claim if result.is_empty() {
    every pixel: Pixel { not is_open(pixel, track, zones) }
  }

  turned = zones.map(zone => zone.transposed())
  prove every pixel: Pixel {
    if is_open(pixel, track, zones) {
      every zone in turned { not zone.surrounds(Pixel { x: pixel.y, y: pixel.x }) }
    }
  }

  open_xs(track, zones, track.top).map(x => Pixel { x, y: track.top })
    + open_xs(track, zones, track.bottom).map(x => Pixel { x, y: track.bottom })
    + open_xs(track.transposed(), turned, track.left).map(y => Pixel { x: track.left, y })
    + open_xs(track.transposed(), turned, track.right).map(y => Pixel { x: track.right, y })
}

pub spec fn is_open(pixel: Pixel, track: Bounds, zones: [Bounds]) -> Bool {
  track.has_on_edge(pixel) and every zone in zones { not zone.surrounds(pixel) }
}

// Returns each x across the track that's outside all of the zones, at this height.
fn open_xs(track: Bounds, zones: [Bounds], y: Offset) -> List<Int> {
  claim every x in result {
    track.left <= x <= track.right and every zone in zones { not zone.surrounds(Pixel { x, y }) }
  }

  claim if result.is_empty() {
    every x in track.left..=track.right {
      any zone in zones { zone.surrounds(Pixel { x, y }) }
    }
  }

  var xs = List<Int>(), next: Int = track.left
  while next <= track.right {
    decreases track.right - next

    // Everything that's been skipped was inside a zone.
    invariant if xs.is_empty() {
      every x in track.left..next {
        any zone in zones { zone.surrounds(Pixel { x, y }) }
      }
    }

    in_the_way =
      zones.first_where(zone => zone.left < next < zone.right and zone.top < y < zone.bottom)
    if in_the_way is none { xs.push(next) }
    next = in_the_way?.right else (next + 1)
  }

  xs
}

pub fn Openings.are_single_steps(self) -> Bool { @runs.all(run => run.end - run.start == 1) }

fn without(runs: [Span], cut: Span) -> List<Span> {
  claim every part in result { is_remainder(part, runs, cut) }
  claim every step: Int {
    if is_in_any(step, runs) and not cut.has(step) { is_in_any(step, result) }
  }

  var parts = List<Span>()
  for run in runs {
    if cut.start >= cut.end {
      if run.start < run.end { parts.push(run) }
      continue
    }

    before = Span { start: run.start, end: min(run.end, cut.start) }
    after = Span { start: max(run.start, cut.end), end: run.end }
    if before.start < before.end { parts.push(before) }
    if after.start < after.end { parts.push(after) }
  }

  parts
}

spec fn is_in_any(step: Int, runs: [Span]) -> Bool {
  any run in runs { run.has(step) }
}

spec fn is_remainder(part: Span, runs: [Span], cut: Span) -> Bool {
  part.start < part.end
    and (cut.start >= cut.end or part.end <= cut.start or cut.end <= part.start)
    and any run in runs { run.start <= part.start and part.end <= run.end }
}

// Where a marker would like to be, and the steps from `low` to `high` that it may slide to. Those
// two may be in the laps before and after the anchor's.
pub data Spot {
  anchor: Step,

  // The steps from the aim to the anchor. It's negative if the way out was counterclockwise.
  detour: Step,
  low: Offset,
  high: Offset,
}

pub spec fn Spot.is_below(self, limit: Int) -> Bool {
  @anchor.abs() <= limit and @low.abs() <= limit and @high.abs() <= limit
}

pub fn Spot.shifted(self, steps: Int) -> Spot {
  proved require @is_below(1 << 37), steps.abs() <= 1 << 37

  Spot { ..self, anchor: @anchor + steps, low: @low + steps, high: @high + steps }
}

pub spec fn Openings.allows(self, spot: Spot) -> Bool {
  0 <= spot.anchor < @rim.length()
    and -@rim.length() <= spot.low <= spot.anchor <= spot.high < 2 * @rim.length()
    and every step in spot.low..=spot.high { is_clear(@rim, @zones, step) }
}

// Whether two steps are both blocked, with no opening between them.
pub fn Openings.are_in_one_stretch(self, a: Int, b: Int) -> Bool {
  @stretch_at(a) is some(stretch) and @stretch_at(b) == stretch
}

// A blocked stretch goes by the index of the run that follows it. Returns none for an open step.
fn Openings.stretch_at(self, step: Int) -> Int? {
  next = @runs.partition_point(run => run.end <= step)
  if next == @runs.size { 0 } else if step < @runs[next].start { next } else { none }
}

// Returns the open spot that's nearest to `aim`, with up to `slide` steps of room on each side. The
// clockwise way out of a blocked stretch counts as `lean` steps shorter than it is.
pub fn Openings.spot_near(self, aim: Int, slide: Offset, lean: Offset) -> Spot {
  require 0 <= aim < @rim.length(), slide >= 0

  claim @allows(result) and result.detour.abs() <= @rim.length()

  next = @runs.partition_point(run => run.end <= aim)
  if next < @runs.size and @runs[next].start <= aim < @runs[next].end {
    return @spot_in(@runs[next], aim, 0, slide)
  }

  behind = @runs[if next == 0 { @runs.size - 1 } else { next - 1 }]
  ahead = @runs[if next == @runs.size { 0 } else { next }]
  backward = @rim.wrap(aim - (behind.end - 1))
  forward = @rim.wrap(ahead.start - aim)
  if forward - lean <= backward {
    @spot_in(ahead, ahead.start, forward, slide)
  } else {
    @spot_in(behind, behind.end - 1, -backward, slide)
  }
}

// Returns a spot that only gives a marker its place in the ring's order, since it's the packing
// that limits it. So it may slide through the whole opening.
pub fn Openings.loose_spot(self, key: OrderKey) -> Spot {
  claim @allows(result)

  Spot { ..@spot_near(key.anchor.floor_mod(@rim.length()), @rim.length(), 0), detour: key.detour }
}

fn Openings.spot_in(self, run: Span, anchor: Step, detour: Step, slide: Offset) -> Spot {
  proved require @runs.has(run), run.has(anchor), slide >= 0

  claim @allows(result)

  length = @rim.length()
  first = @runs[0]
  last = @runs[@runs.size - 1]
  start = if run.start == 0 and last.end == length { last.start - length } else { run.start }
  end = if run.end == length and first.start == 0 { first.end + length } else { run.end }

  // The part of the run that's in another lap wraps into the first run or the last.
  prove every step in -length..2 * length {
    if is_clear(@rim, @zones, @rim.wrap(step)) { is_clear(@rim, @zones, step) }
  }

  Spot { anchor, detour, low: max(anchor - slide, start), high: min(anchor + slide, end - 1) }
}
