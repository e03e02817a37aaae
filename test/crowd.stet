// Places 100,000 targets around a 4K screen for a few frames, and prints how long a frame takes.
import offscreen { Blocked, Extent, Layout, Rect, Target }
import random

const viewport = Rect { width: 3_840, height: 2_160 }
const frame_count = 10

fn main() {
  blocked = List.filled_by(20, i => Blocked.area(Rect { x: 190 * i, width: 60, height: 40 }))
  for has_labels in [false, true] {
    for count in [100, 1_000, 100_000] {
      for holds in [false, true] { pan_across(count, has_labels, holds, blocked) }
    }
  }
}

fn pan_across(count: Int, has_labels: Bool, holds: Bool, blocked: [Blocked]) {
  var rng = random.new(1)
  var targets = List.filled_by(count, id => {
    (x, y) = (40_000.0 * (rng.float() - 0.5), 40_000.0 * (rng.float() - 0.5))
    size: Extent? = if has_labels { Extent { width: 80 + rng.below(80), height: 24 } } else { none }
    Target { id, x, y, priority: rng.below(10), size }
  })

  var layout = offscreen.place(targets, viewport, blocked: blocked)
  first = layout.markers.min_by(marker => (-marker.leader().priority, marker.leader().id))
    else panic("there are no markers")
  (id, center) = (first.leader().id, first.center)
  held: Int? = if holds { id } else { none }
  start = Clock.monotonic()
  for _ in 0..frame_count {
    for edit target in targets { target.x += 5.0 }
    layout = offscreen.place(targets, viewport, blocked: blocked, previous: layout, held: held)
  }

  each_frame = (Clock.monotonic() - start) / frame_count
  kind = if has_labels { "labels" } else { "targets" }
  note = if holds { ", one held" } else { "" }
  Console.print("{count} {kind}, {layout.markers.size} markers{note}: {each_frame} a frame")

  off_screen = targets.count(target => not target.is_visible_in(viewport))
  if layout.markers.sum(marker => marker.members.size) != off_screen { panic("a target was lost") }
  if layout.markers.all(marker => marker.is_shrunk) { panic("every marker shrank") }
  is_still = layout.markers.any(marker => marker.leader().id == id and marker.center == center)
  if holds and not is_still { panic("the held marker moved") }
}
