# Notes

## Open questions about the spec
- **What if there's nowhere to put a marker?** If the rim has no opening for a marker of the larger size, the call fails with `no_room`, and doesn't drop targets or overlap. It fails too if the viewport is less than two markers wide or high, since markers on opposite sides could touch, although a single one might fit.
- **May a new merge or split undo an earlier one?** Rule 5 can clash with a more important target never losing its marker to a less important one. A small step can bring a new merge or split, which takes or frees room, and a less important target that had only just split or merged then changes back. Importance wins for now. In crowded random scenes, that happened on about 1 in 3,000 steps back from a change.
- **What is a marker's distance measured from?** It's from the viewport's nearest edge to the most important member, so it doesn't change when the marker slides, and reaches 0 as the target comes into view.
- **What are "marker sizes"?** Markers are squares, with one size for a lone target and one for a group.
- **Is a target visible when it's behind a blocked area?** Yes. Only the viewport decides, and its edge counts as inside.

## Rules that must always hold
1. Each off-screen target belongs to exactly one marker, and a visible target to none.
2. Markers never overlap one another.
3. Markers never overlap a blocked stretch, or stick out of the viewport.
4. A marker's arrow points at its most important member, even after the marker has been slid aside.
5. Markers don't flicker: if nothing moves then nothing changes, and a small movement doesn't undo a merge or a split.

## Other rules
- A target is projected along the line from the viewport's middle, from a point that trails it by up to a pixel on each axis. Arrows and distances use its true position. A group sits where its leader is projected, and not at its members' average.
- Targets get markers from the most important down, so one never loses its marker to a less important one. A target that gets none joins the nearest marker of a more important one.
- Markers that collide give way equally, whatever their priorities.
- Room is judged as if every marker had the larger size, since any of them may become a group. So an opening that only fits the smaller size isn't used.
- Near a corner, markers stand on about every second pixel. An opening that lies between two of those is only used if there's no other, and then one marker holds every target, and nothing is sticky in the next frame.
- Sliding out of a blocked stretch doesn't count toward `max_slide`. Targets behind one stretch queue at its nearer end while there's room, and then merge.
- A marker only sticks to its end of a blocked stretch while its target stays behind that same stretch.
- A blocked stretch covers the band along its side that's as deep as the margin plus the larger size, so one that reaches a corner also blocks the start of the next side.
- A blocked area or stretch with no size blocks nothing.
- When a group's leader is removed or comes into view, its most important remaining member takes over, and the others stick to that one.
- A member only splits off if its marker would have `stickiness` to spare on both sides. So where an opening, or the whole rim, is only just long enough for another marker, a group stays together.
- A member is drawn to a leader from outside its old group, such as one that its own leader has just joined, by only half of `stickiness`. Whether it joins that one or gets its own marker, it takes a move of the other half to undo that.
- A target's history ends when it's visible or left out for a frame.
- Duplicate ids and positions that aren't finite are refused even for visible targets.
