# offscreen
This Stet package shows where things lie beyond the edge of a map, a shared canvas or a game. You give it the things' positions, and it works out where their markers go around the viewport's rim and which way their arrows point. Markers slide around corners and reserved areas, merge when they crowd together, and resist flickering as the view moves. You draw them yourself.

## Placing markers
Add the package with `stet add PATH_TO_THIS_FOLDER ui/offscreen`. Then call `place` once for each frame, and pass it the last frame's result, which is what keeps the markers steady.

```stet
import ui/offscreen { Blocked, Layout, Rect, Target }

fn main() {
  viewport = Rect { width: 800, height: 600 }
  minimap = Blocked.area(Rect { x: 650, y: 0, width: 150, height: 150 })

  var layout = Layout.empty()
  for camera_x in [0.0, 200.0] {
    targets = [
      Target { id: 1, x: 1200.0 - camera_x, y: -100.0, priority: 5 },
      Target { id: 2, x: 1250.0 - camera_x, y: -120.0 },
      Target { id: 3, x: 100.0 - camera_x, y: 300.0 },
    ]

    layout = offscreen.place(targets, viewport, blocked: [minimap], previous: layout)
    for marker in layout.markers {
      at = "({marker.center.x}, {marker.center.y})"
      arrow = "{marker.angle.to_degrees().round()} degrees toward {marker.leader().id}"
      Console.print("camera {camera_x}: {marker.members.size} at {at}, {arrow}")
    }
  }
}
```
```
camera 0: 2 at (774, 172), -33 degrees toward 1
camera 200: 2 at (774, 172), -50 degrees toward 1
camera 200: 1 at (26, 300), 180 degrees toward 3
```

Everything is in the screen's pixels, with y growing downward. Only the targets and the viewport are required.

- Each `Target` needs an `id` that stays the same between frames. A higher `priority` is more important, and a tie goes to the lower id. A target never loses its marker or its size to a less important one.
- `blocked` lists the places to keep clear. Each is an `:area(Rect { x, y, width, height })`, or a `:stretch(Stretch { side: :top, start, length })` of one side. They may overlap.

`layout.markers` lists the markers in clockwise order. Draw each at its `center`, with its `width()` and `height()`, or its `size`, which is the lesser of the two. Its `members` are its targets, with the most important first, and that one is its `leader()`. The `angle` points at the leader, in radians clockwise from the right, and the `distance` says how far the leader is beyond the viewport's edge.

`place` fails with `:duplicate_id(id)` if an id is repeated, with `:not_finite(id)` if a position isn't finite, and with `:no_room` if a marker is needed and there's [no room](#limits) for one.

For a whole program that draws its markers, see [demo/main.stet](demo/main.stet). Run `stet build demo/main.stet -o tmp/demo && tmp/demo > tmp/demo.svg`, and open that file.

## Style
Pass a `Style` as `style` to change any of these. The last three are measured along the rim.

| Field | Default | Meaning |
|-|-:|-|
| `single_size`, `group_size` | 28, 36 | The width of a plain, square marker with one member, and with more. Leave room in it for the arrow. |
| `gap` | 4 | The least space from another marker or a blocked area. |
| `margin` | 8 | The least space from the viewport's edge. |
| `merge_distance` | 20 | How close targets have to be to share a marker. |
| `max_slide` | 48 | How far neighbors may push a marker, before markers merge instead. |
| `stickiness` | 12 | How much farther a target has to move to undo a merge or a shrinking, or to change which end of a blocked stretch its marker is at. |

## Sizes
A marker is a plain square unless its leader asks for a size, which may change between frames. For a name label, import `Extent` and write `Target { id, x, y, size: Extent { width: 120, height: 24 } }`.

A lone marker has exactly that size, and a group has its leader's size, raised to `group_size` each way. The marker's `own_size` holds it. It stands where a plain marker would, moved inward to keep its margin, and goes a little farther if it has to clear a blocked area.

A marker that doesn't fit shrinks to the plain square, and only merges if that doesn't fit either. Its `is_shrunk` is then true, so draw an icon instead of the label. It grows back once there's room to spare.

## Holding a marker
To keep a marker from sliding out from under the pointer, pass its leader's id as `held` for as long as the pointer is over it.

```stet
import ui/offscreen { Layout, Rect, Target }

fn main() {
  viewport = Rect { width: 800, height: 600 }
  frames: List<(F64, Int?)> = [(300.0, none), (501.0, 1), (501.0, none)]

  var layout = Layout.empty()
  for (y, hovered) in frames {
    targets = [Target { id: 1, x: 1148.0, y }]
    layout = offscreen.place(targets, viewport, previous: layout, held: hovered)
    marker = layout.markers[0]
    Console.print("({marker.center.x}, {marker.center.y}), {marker.angle.to_degrees().round()} degrees")
  }
}
```
```
(774, 300), 0 degrees
(774, 300), 28 degrees
(774, 400), 15 degrees
```

The marker keeps its center however far its target moves, while its arrow and its distance go on following the target. If you move the viewport without resizing it, the marker stays at the same place on the screen. Once you stop naming it, it goes straight to where it belongs. An id that didn't lead a marker in the last frame holds nothing.

Its neighbors do all of the giving way, and less important ones shrink or merge if they have to. But the marker is let go if more important ones can't give way enough, or if its place becomes blocked or crosses the margin. It's then held at its new center. Merging still goes by where the targets are, so a held target keeps its group, and can join a more important one.

A held marker may change its size. If it gets smaller, it keeps its center. If it gets larger and the margin or something blocked is in the way, it moves by the fewest pixels that make it fit, up to half of what it grew. If that isn't enough, or more important markers can't give way, it shrinks in place.

When you enlarge a marker under the pointer, make it no smaller either way. A 28-pixel square that becomes 120 by 24 can lose the pointer.

## Limits
- There's no room unless the viewport inside its margin is about two markers wide and high, and the rim has an opening for the larger of the two plain sizes. With the default style, the viewport has to be at least 92 pixels each way.
- The edge and the openings aren't sticky. A target that trembles across the edge gains and loses its marker each time. If an opening trembles around an exact fit, its marker jumps in and out, or shrinks and grows.
- In a thin viewport, a target can travel dozens of pixels along the rim for each one that it moves, so raise `stickiness` there.
- The time grows with the square of the number of markers. 5,000 tiny ones take about 170 ms a frame. A thousand tiny ones of mixed sizes take about a second, and several with one held.
- Avoid a `max_slide` of thousands if your targets can fill the whole rim, since 1,000 labels then take 200 ms.

With the default style on a 4K screen, a frame takes about this long:

| Targets | Plain | Plain, with one held | Labels | Labels, with one held |
|-:|-:|-:|-:|-:|
| 100 | 0.1 ms | 0.7 ms | 2 ms | 4 ms |
| 100,000 | 20 ms | 60 ms | 80 ms | 160 ms |

[NOTES.md](NOTES.md) has the finer rules, and the [rarer cases](NOTES.md#limits) where a marker flickers, moves needlessly or is let go.

## What's proved
For any input and any previous layout, `place` ends and doesn't panic, unless it runs out of memory. (Your function that calls it can prove `claim never panics`, but Stet doesn't yet accept the call in a file that says `must not panic`.) It fails exactly in the three cases above, and the reason that it gives is true. Whenever it returns a layout:

- Each off-screen target is in exactly one marker, and nothing else is in any. Members are in order of importance.
- Each marker has the size that its leader asks for (raised to `group_size` for a group), or is a plain square that says it was shrunk. If its leader asks for none, it's a plain square that isn't shrunk.
- Markers are at least `gap` from one another and from everything that's blocked, and at least `margin` inside the viewport.
- Apart from one that's held still, markers are on the rim, or just far enough inward to keep their margin, and their places on it are in clockwise order.
- The angle and the distance are worked out from the leader's position, and the angle from the marker's final center. The proofs say nothing about their rounding.
- Either the held marker stays in place, or the layout is exactly what it would be with nothing held. In place allows a move of half of what its room grew on each axis, rounded up, where its room is at least the larger plain size.

Some of this holds because it's checked on every call. A marker is only added after a check that all of them can still be spaced. In a frame with sizes or a held marker, the places that were found are checked for the gaps, the margin and the order. If that check failed, the markers would all be plain squares, or the frame would be placed as if nothing were held.

Three rules are proved of the step that decides whether a target merges, but not of the finished layout. They measure along the rim, between where targets are projected.

- A target never gets its own marker within `merge_distance` of a more important leader.
- If it merges, it joins the nearest more important leader, or one that's at most `stickiness` farther away, or one within `merge_distance` plus `stickiness`.
- It stays with the most important remaining member of its old group, if that one leads a marker within `merge_distance` plus `stickiness`.

## What's only tested
Everything else is only tested, by examples and on random scenes, many of which are compared with [a slow, plain model](tests/model.tests). That includes:

- That a marker is on its leader's side of the screen, which groups come out, and that the order of the input doesn't matter.
- When and how far markers slide, shrink or grow back, and that no target loses its marker or its size to a less important one.
- That the checks above turn down nothing that would fit.
- When a marker is held and when it's let go, that it moves no farther than it has to, and how its neighbors give way.
- That placing a frame again changes nothing, and that a step back of up to two pixels on the screen changes no group or size and moves no marker, unless a target crosses the edge. A longer step back is tested with fewer styles, and can still undo a change.
