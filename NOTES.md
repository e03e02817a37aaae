# Notes

## Open questions about the spec
- **What if there's nowhere to put a marker?** The call fails with `no_room`, and doesn't drop targets or overlap. It also fails in two cases where a marker would fit. One way out of both is to put every target in a single marker, which hides the problem and loses the other targets' directions. Is that better than an error?
  - The viewport is less than two markers wide or high, since markers on opposite sides could touch. A 1200 by 80 timeline fails with the default style, and works with sizes of 24 and 30. Another way out is to put all of a strip's markers in one row.
  - The only opening fits the smaller size and not the larger, as a 40-pixel one does, even if there's only one target.
- **How small is a small movement?** Rule 5 takes it to be two pixels on the screen. Beyond that there's only `stickiness`, and a step back can undo a merge or a split in two ways. Letting markers trail by more than a pixel would cover larger steps, and make their positions less exact.
  - In a thin viewport, a pixel can be dozens along the rim. In crowded scenes at 1920 by 120, a 4-pixel step back undid about 1 change in 20.
  - The step can bring a new merge or split, which takes or frees room, and a less important target then changes back, since importance wins. At 800 by 600, a 4-pixel step back undid about 1 change in 2,000.
- **Should the edge and the openings be sticky too?** They aren't. A target that trembles across the edge gains and loses its marker each time, as rule 1 demands, and others may regroup around it. If an opening trembles between just wide enough and too narrow, its marker jumps in and out. It could wait for spare room before going back in, but then an exact fit would go unused.
- **What is a marker's distance measured from?** It's from the viewport's nearest edge to the most important member, so it doesn't change when the marker slides, and reaches 0 as the target comes into view.
- **What are "marker sizes"?** Markers are squares, with one size for a lone target and one for a group.
- **Is a target visible when it's behind a blocked area?** Yes. Only the viewport decides, and its edge counts as inside.

## Rules that must always hold
1. Each off-screen target belongs to exactly one marker, and a visible target to none.
2. Markers never overlap one another.
3. Markers never overlap a blocked stretch, or stick out of the viewport.
4. A marker's arrow points at its most important member, even after the marker has been slid aside.
5. Markers don't flicker: if nothing moves then nothing changes, and a step back of up to two pixels doesn't undo a merge or a split, unless a target crosses the edge.

## Other rules
- A target is projected along the line from the viewport's middle, from a point that trails it by up to a pixel on each axis. Arrows and distances use its true position. A group sits where its leader is projected, and not at its members' average.
- Targets get markers from the most important down, so one never loses its marker to a less important one. A target that gets none joins the nearest marker of a more important one.
- Markers that collide give way equally, whatever their priorities.
- Room is judged as if every marker had the larger size, since any of them may become a group. So an opening that only fits the smaller size isn't used.
- Near a corner, markers stand on about every second pixel. An opening that lies between two of those is only used if there's no other, and then one marker holds every target, and nothing is sticky in the next frame. If there are several, it takes the first that it finds, even on the side away from its leader.
- Sliding out of a blocked stretch doesn't count toward `max_slide`. Targets behind one stretch queue at its nearer end while there's room, and then merge.
- A marker only sticks to its end of a blocked stretch while its target stays behind that same stretch.
- A blocked stretch covers the band along its side that's as deep as the margin plus the larger size, so one that reaches a corner also blocks the start of the next side.
- A blocked area or stretch with no size blocks nothing.
- When a group's leader is removed or comes into view, its most important remaining member takes over, and the others stick to that one. If the leader jumps far away instead, the others only stick to whichever of them is their nearest marker.
- A member only splits off if its marker would have `stickiness` to spare on both sides (or half of it, as below). So where an opening, or the whole rim, is only just long enough for another marker, a group stays together.
- A member is drawn to a leader from outside its old group, such as one that its own leader has just joined, by only half of `stickiness`. Whether it joins that one or gets its own marker, it takes a move of the other half to undo that.
- A target's history ends when it's visible or left out for a frame.
- Duplicate ids and positions that aren't finite are refused even for visible targets.
