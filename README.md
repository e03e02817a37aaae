# offscreen
A Stet package that places markers around a viewport's rim for the things that lie outside it, on a map, a shared canvas or a game. Markers slide around corners and reserved areas, merge when they crowd together, and resist flickering as the view moves. It works out where they go, and you draw them.

Add it with `stet add PATH_TO_THIS_FOLDER ui/offscreen`, and call `place` once for each frame:

```stet
import ui/offscreen { Blocked, Layout, Rect, Target }

fn main() {
  viewport = Rect { width: 800, height: 600 }
  minimap = Blocked.area(Rect { x: 650, y: 0, width: 150, height: 150 })

  var layout = Layout.empty()
  for camera_x in [0.0, 200.0] {
    targets = [
      Target { id: 1, x: 1200.0 - camera_x, y: -100.0, priority: 5 },
      Target { id: 2, x: 1250.0 - camera_x, y: -120.0 },
      Target { id: 3, x: 100.0 - camera_x, y: 300.0 },
    ]

    layout = offscreen.place(targets, viewport, blocked: [minimap], previous: layout)
    for marker in layout.markers {
      at = "({marker.center.x}, {marker.center.y})"
      arrow = "{marker.angle.to_degrees().round()} degrees toward {marker.leader().id}"
      Console.print("camera {camera_x}: {marker.members.size} at {at}, {arrow}")
    }
  }
}
```
```
camera 0: 2 at (774, 172), -33 degrees toward 1
camera 200: 2 at (774, 172), -50 degrees toward 1
camera 200: 1 at (26, 300), 180 degrees toward 3
```

[demo/main.stet](demo/main.stet) draws its markers as SVG, with name labels, a large marker, and shrunk ones in gray. To see them, run `stet build demo/main.stet -o tmp/demo && tmp/demo > tmp/demo.svg`, and open that file.

## What you pass
`place(targets, viewport, style, blocked, previous, held)` needs only the first two. Everything is in the screen's pixels, with y growing downward. Targets' positions are floats, and the rest are whole numbers.

- **A `Target`** has an `id` that stays the same between frames, `x`, `y` and a `priority`. A higher priority is more important, and a tie goes to the lower id. It may also give its marker's [`size`](#sizes).
- **A `Blocked`** is `:area(Rect { x, y, width, height })` for something on the screen, or `:stretch(Stretch { side: :top, start, length })` for part of one side. They may overlap.
- **`previous`** is the last frame's result. Without it, nothing is sticky.
- **`held`** is the id of a target whose marker should [keep still](#holding-a-marker).

| `Style` field | Default | Meaning |
|-|-:|-|
| `single_size`, `group_size` | 28, 36 | The width of a plain, square marker with one member, and with more. Leave room in it for the arrow. |
| `gap` | 4 | The least space from another marker or a blocked area. |
| `margin` | 8 | The least space from the viewport's edge. |
| `merge_distance` | 20 | Targets that are this close along the rim share a marker. |
| `max_slide` | 48 | How far neighbors may push a marker, before markers merge instead. |
| `stickiness` | 12 | How much farther a target has to move to undo a merge or a shrinking, or to change which end of a blocked stretch its marker is at. |

The last three are measured along the rim, where pixels within a marker's width of a corner count as half. In a thin viewport, a target near a long side can travel dozens of pixels along the rim for each one that it moves, so raise `stickiness` there.

## What you get
`layout.markers` is in clockwise order. Each `Marker` has:

| | |
|-|-|
| `center`, `width()`, `height()` | The rectangle to draw in. To keep it steady, it follows its leader from up to a pixel behind. |
| `size` | The lesser of its width and height, which is all that a plain square needs. |
| `own_size` | The width and height that it has from its leader, or none if it's a plain square. |
| `is_shrunk` | Whether it's a plain square because its leader's size didn't fit. Draw an icon instead. |
| `members`, `leader()` | Its targets, most important first, and the first of them. The leader's id makes a good key for animating the marker. |
| `angle` | From `center` to the leader, in radians. 0 is to the right, and it grows clockwise. |
| `distance` | How far the leader is beyond the viewport's edge. |

`place` fails with `:duplicate_id(id)`, `:not_finite(id)`, or `:no_room` if a marker is needed and either the rim has no opening for one of the larger size, or the viewport inside its margin is less than about two markers wide or high. With the default style, the viewport has to be at least 92 pixels each way.

On a 4K screen with the default style, a frame takes about 0.1 ms for 100 targets, and 20 ms for 100,000. The time also grows with the square of the number of markers: 5,000 tiny ones take about 170 ms.

## Sizes
A target may give its marker's width and height, in whole pixels from 1 up, and may change them between frames. For a name label, import `Extent` and write `Target { id, x, y, size: Extent { width: 120, height: 24 } }`.

- **Alone,** a marker has exactly that size. A group has its leader's size, raised to `group_size` each way. A leader that gives no size has the plain square.
- **It stands** where a plain marker would, moved inward by the fewest pixels that keep its margin. That place on the rim is what counts for merging, sliding and the clockwise order.
- **Its room** is its size, and at least the style's larger size each way. So a label takes 120 pixels along the top, and 36 down a side. Markers whose rooms collide give way equally, within `max_slide`, even around a corner or from opposite sides. That can also move one nearby that collides with neither.
- **To clear a blocked area,** it may go up to half its longer side farther along the rim than a plain marker, in the same opening. That can take it past markers that it doesn't touch, and they're then listed as they stand.
- **If it doesn't fit,** it shrinks to the plain square, and only merges if that doesn't fit either. It never gives up its size to make room for a less important target, and sizes never cause `no_room`. If neighbors made it shrink, it grows back once it has `stickiness` to spare from them. It needs more if one of them is about to be pushed around a corner toward it.

**Near a corner,** any two markers' places are kept up to twice the larger size and gap apart along the rim, which is 80 pixels with the default style. Sizes add no spare room to that, beyond rounding to every second pixel. But a large marker waits in the corner while its place goes around, for 42 pixels along the top in a label's case, and that counts toward `max_slide`.

A frame with sizes takes longer: about 0.1 ms for 20 labels at 1280 by 720, and on a 4K screen 2 ms for 100, 10 ms for 1,000 and 80 ms for 100,000. Avoid a `max_slide` of thousands if there are enough targets to fill the whole rim, since 1,000 labels then take 200 ms. A thousand tiny markers of mixed sizes take about a second, and several with one held.

## Holding a marker
To keep a marker from sliding out from under the pointer, pass its leader's id as `held` for as long as the pointer is over it:

```stet
import ui/offscreen { Layout, Rect, Target }

fn main() {
  viewport = Rect { width: 800, height: 600 }
  frames: List<(F64, Int?)> = [(300.0, none), (501.0, 1), (501.0, none)]

  var layout = Layout.empty()
  for (y, hovered) in frames {
    targets = [Target { id: 1, x: 1148.0, y }]
    layout = offscreen.place(targets, viewport, previous: layout, held: hovered)
    marker = layout.markers[0]
    Console.print("({marker.center.x}, {marker.center.y}), {marker.angle.to_degrees().round()} degrees")
  }
}
```
```
(774, 300), 0 degrees
(774, 300), 28 degrees
(774, 400), 15 degrees
```

- **It keeps its center** if the target led a marker in `previous` and still leads one, however far the target moves. The arrow and the distance go on following the target. In the first frame that doesn't name it, the marker goes straight to where it belongs. Any other id, such as a mere member's, holds nothing.
- **Its neighbors do all of the giving way,** within `max_slide`, whatever their priorities. Less important ones that then don't fit on their side of it shrink or merge. One whose target crosses it keeps its side for 3 more pixels along the rim.
- **Importance still wins.** If more important markers can't give way enough, the frame is placed as if nothing were held, and the marker is then held at its new center. The same goes if a plain marker's room there is blocked, or crosses the margin. [NOTES.md](NOTES.md#limits) has a few cases where it's let go although there seems to be room.
- **Merging goes by where targets are projected,** so a held target keeps its group, and can still join a more important one.
- **If it asks for more room,** and the margin or something blocked is in the way, it moves by the fewest pixels (across plus down) that make it fit, and is then held there. On each axis it moves by at most half of what its room grew, rounded up, so it still covers its old place. If no such center fits, or more important markers can't give way enough, it shrinks in place. One that's already shrunk doesn't move.
- **If it gets smaller,** it keeps its center, so it may stand inward of the rim.
- **If the viewport moves** and keeps its size, that's taken for a camera, and the center moves with it, to stay at the same place on the screen.

A frame with a marker held takes about twice as long, or up to ten times if no target has a size: 0.7 ms for 100 targets on a 4K screen, 6 ms for 1,000 and 60 ms for 100,000.

## What's proved
For any input, whatever the previous layout was:
- `place` never panics, and always ends. Running out of memory isn't covered. A function of yours that calls it can prove `claim never panics`, but Stet doesn't yet accept the call in a file that says `must not panic`.
- It fails exactly when an id is repeated, a position isn't finite, or a marker is needed and there's no room, and the reason that it gives is true. "No room" includes a viewport that's less than about two markers wide or high, even if one marker would fit. Targets' sizes and holding play no part in it.

Whenever it returns a layout:
- Each off-screen target is in exactly one marker, and nothing else is in any.
- Each marker has the size that its leader asks for (raised to `group_size` for a group), or is a plain square that says it was shrunk. One whose leader gives no size is a plain square that isn't shrunk.
- At those sizes, markers are at least `gap` away from one another and from everything that's blocked, around corners and on opposite sides too, and at least `margin` inside the viewport.
- Each marker is at a place on the rim, moved inward by the fewest pixels that keep its margin, and those places are in clockwise order. This leaves out a marker that's being held still, and doesn't say where on the rim the list starts.
- Either the held marker stays in place, or the layout is exactly what it would be with nothing held. In place means at the same center (moved with the viewport, if that kept its size), or within half of what its room grew on each axis, rounded up, if it isn't shrunk and wasn't before. When it's held and when it's let go is only tested, and so is that it moves no farther than it has to.
- Members are in order of priority, and a tie goes to the lower id.
- The angle is the `atan2` from the marker's final center to its leader, and the distance is the `hypot` from the viewport's nearest point to that leader. The proofs stop at those formulas, and say nothing about their rounding.

No proof says that a marker is on its leader's side of the screen, that targets that are far apart get separate markers, or that a marker only slides or shrinks when it has to. Those are only tested, and [NOTES.md](NOTES.md#limits) has cases where the last two fail.

The gaps between markers rest on [a check that's made on every call](#whats-checked-on-every-call). In a frame with sizes or a held marker, so do the gaps from what's blocked, the margin and the order.

Three rules about merging are proved only of the step that decides whether a target leads a marker or which one it joins, and not of the finished layout. Projecting, measuring along the rim, keeping track of leaders and old groups, and putting the target in the chosen marker are only tested. Distances here are along the rim, between where targets are projected, so a marker that has slid aside or is held may be nearer or farther.
- A target never gets its own marker within `merge_distance` of a more important leader.
- If it merges, it joins the nearest more important leader, or one that's at most `stickiness` farther away, or one within `merge_distance` plus `stickiness`.
- It stays with the most important remaining member of its old group, if that one leads a marker and is within `merge_distance` plus `stickiness`.

## What's only tested
- Where a target is projected, which end of a blocked stretch it takes, when there's room for another marker, how far markers slide, and so which groups come out. Whole layouts are compared with [a plain model](tests/model.tests), on random scenes over several frames.
- When a marker shrinks or grows back, how it clears a blocked area, and how sized markers give way. The model covers those too, except for markers that are too large to pass on opposite sides. Those have examples, and are in the random scenes for the next three points.
- That no target loses its marker or its size to a less important one, and that if no two markers' rooms collide, they all keep the sizes and places that they'd have alone, even where one goes around an area and past another.
- That members split off behind a blocked stretch, and beside labels in a corner, once there's room. And that among exact fits near corners, the one marker takes the nearest.
- When a marker is held and when it's let go, and how its neighbors give way. The model covers those while the sizes, the viewport and what's blocked stay the same. As those change, examples and random scenes test that the most important marker stays wherever it may.
- That taking hold of a marker changes nothing if nothing moves, that it stays while only its own target moves and no group changes, and that it costs no more important target its marker or its size.
- That a step back of up to two pixels along the rim sends no neighbor back to the other side of a held marker, unless it's a more important one that no longer fits.
- That placing the same frame again changes nothing, that groups and sizes settle while their targets tremble by under a pixel, and that the order of the input doesn't matter.
- That a step back of up to two pixels on the screen changes no group or size and moves no marker, in any viewport and with any style, held or not, unless a target crosses the edge.
- That a longer step back doesn't undo a merge, a split, a shrinking or a growing if it's within two pixels along the rim, with nothing held and a `stickiness` of 12 or more. With sizes, that takes markers that can pass on opposite sides, a `merge_distance` of 6 or more and a `max_slide` up to 100. And if that step causes some new change, less important targets may have to change back to make way. [NOTES.md](NOTES.md) says what else can still flicker.

## What's checked on every call
A marker is only added after checking that all of them can still be spaced, and the proof that they don't overlap rests on that check. That it never turns down a marker that would fit is only tested.

In a frame with sizes, the search for the markers' places isn't proved. Its answer is checked for the gaps, the margin and the clockwise order. If that check failed, every marker would be a plain square for that frame, and those that asked for a size would say that they were shrunk. That it passes is only tested.

The places around a held marker are found and checked in the same way. If that check failed, the frame would be placed as if nothing were held.
