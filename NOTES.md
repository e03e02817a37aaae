# Notes

## Open questions about the spec
None.

## Rules that must always hold
1. Each off-screen target belongs to exactly one marker, and a visible target to none.
2. At the sizes they report, markers stay `gap` from one another, even around a corner or on opposite sides.
3. At those sizes, they stay `gap` from everything that's blocked, and `margin` inside the viewport.
4. A marker's arrow points from its final center at its most important member.
5. Markers don't flicker: if nothing moves then nothing changes, and a step back of up to two pixels on the screen doesn't undo a merge, a split, a shrinking or a growing, unless a target crosses the edge.
6. Whatever the sizes, the call fails exactly when it would without them.
7. A marker has the size that its leader asks for, raised to `group_size` each way if it's a group, or else it's a plain square that says it was shrunk. A leader that asks for none has a plain square that isn't shrunk.
8. A held marker stays under the pointer: it keeps its center for as long as its target is named and leads it. To grow, it may move on each axis by up to half of what its room grew, rounded up. Otherwise it only moves if its room there would break rule 3, or more important markers can't give way enough, and then the whole frame is placed as if nothing were held.
9. Holding costs a call that holds nothing no time.

## Other rules
- With nowhere to put a marker, the call fails with `no_room`. It also does if the viewport is less than two plain markers wide or high, or if the only opening fits just the style's smaller size, even for one target.
- A small movement is two pixels on the screen. Beyond that there's only `stickiness`, and importance wins: a step back can bring a new change that takes or frees room, and a less important target then changes back. In a thin viewport, a pixel can be dozens along the rim.
- The edge and the openings aren't sticky. A target that trembles across the edge gains and loses its marker each time. If an opening trembles around an exact fit, its marker jumps in and out, or shrinks and grows.
- A marker's distance is from the viewport's nearest edge to its leader.
- A target behind a blocked area is visible. Only the viewport decides, and its edge counts as inside.
- A target is projected along the line from the viewport's middle, from a point that trails it by up to a pixel on each axis. Arrows and distances use its true position. A group sits where its leader is projected, and not at its members' average.
- Targets get markers from the most important down, so one never loses its marker or its size to a less important one. A target that gets none joins the nearest marker of a more important one.
- Markers that collide give way equally, whatever their priorities, unless one is held.
- A sized marker keeps all of its room when markers give way, so two labels down a side stand 40 apart, and don't move when one becomes a group. Plain squares close up to their actual sizes.
- Room is judged as if every marker had at least the style's larger size each way, since any of them may become a group. That size plus `gap` is rounded up to an even number of pixels.
- Near a corner, markers stand on about every second pixel. An opening that lies between two of those is only used if they all do, and then one marker holds every target, or if they're all exact fits and there would be just one marker anyway. That marker takes the opening that's nearest to its leader along the rim, and sticks to it as to the end of any stretch. If they all lie between, its group isn't sticky in the next frame.
- Sliding out of a blocked stretch doesn't count toward `max_slide`. Targets behind one stretch queue at its nearer end while there's room, and then merge.
- A marker only sticks to its end of a blocked stretch while its target stays behind that same stretch.
- A blocked stretch covers the band along its side that's as deep as the margin plus the larger size, so one that reaches a corner also blocks the start of the next side.
- A blocked area or stretch with no size blocks nothing.
- When a group's leader is removed or comes into view, its most important remaining member takes over, and the others stick to that one. If the leader jumps far away instead, the others only stick to whichever of them is their nearest marker.
- A member only splits off if its marker would have `stickiness` to spare on both sides (or half of it, as below). So where an opening, or the whole rim, is only just long enough for another marker, a group stays together.
- The exception is a member that takes the same end of a blocked stretch as its leader, or as the leader that it would join. It needs no room to spare from the markers whose targets take that end, held or not, but the queue as a whole needs it from the rest, including a marker that faces it. So that a step back undoes nothing, this takes a `max_slide` of 2 or more, and a target that moves behind the stretch only counts once it's more than 2 pixels in.
- A member is drawn to a leader from outside its old group, such as one that its own leader has just joined, by only half of `stickiness`. Whether it joins that one or gets its own marker, it takes a move of the other half to undo that.
- A target's history ends when it's visible or left out for a frame.
- Duplicate ids and positions that aren't finite are refused even for visible targets.
- A size that's within the style's larger size both ways is never shrunk, since the plain square takes the same room.
- A marker's center is a whole pixel, so an odd width or height that exactly fills the space inside the margin is shrunk.
- A member that splits off needs the same room to spare for its own size as for the split. Otherwise it splits off shrunk.
- To split off or grow back beside sized markers, a marker also has to fit, with half of `stickiness` to spare, if their targets came the other half closer and sent one of them around a corner. That only counts if they'd all still fit there.
- A marker that a blocked area made shrink grows back as soon as the area leaves room for it. If it's the target that moves, it has to come `stickiness` inside the marker's reach, and have that much to spare from neighbors.
- Going around an area only takes a marker past another if their rooms don't collide where each would stand alone. They then keep that order, and give way in it, until those places cross. One that's splitting off or growing back waits until it's 3 pixels clear.
- A sized marker sticks to its end of an area that only blocks it, too. If that end goes out of reach, it shrinks unless the other is `stickiness` inside its reach.
- Where two markers are too large to pass on opposite sides, they keep the order of their targets, and swap a few pixels after those cross. They won't take the other order to find room, and less important markers can't push either past the point where they'd meet, or around to the far side.
- A marker doesn't grow back within 6 pixels of changing places with another.
- A held marker doesn't shrink to make way for a more important one. It's let go instead. One that was already shrunk grows if its size fits around the same center, with `stickiness` to spare.
- A held marker shrinks in place if an area comes to block only its larger size. It only moves in the frame in which it asks for more room.
- Plain squares that had closed up around a marker needn't leave it any more room once it's held. If one of them, or the held one, then becomes a group and there's no room for that, less important ones merge, or else it's let go.
- A neighbor takes the side of a held marker that its own place is on, except that one that had been pushed past it changes sides at the place that it had then, and nobody goes between it and a blocked area that's too close. A more important neighbor takes the other side if it has to, but a less important one shrinks or merges.
- A neighbor only changes sides once its place is more than 3 pixels along the rim past where it would, unless its target has jumped there. So a less important one may shrink or merge first. A step back only sends one back if it's more important and no longer fits where it is.
- A held marker that stands inward of the rim keeps the room between it and the rim too.

## Limits
- A pattern that lists every field of a `Target` or a `Marker` may need a `..` when a field is added. That doesn't count against "compile unchanged".
- Sizes only have to be steady for a step back of two pixels on the screen. A longer one, of two pixels along the rim, undoes about 1 change in 15,000 in random scenes with sizes, mostly because a more important marker hops and takes the room back. It has been seen where:
  - Two markers are too large to pass on opposite sides, and one is pushed around a corner.
  - `merge_distance` is under 6, so two markers change places without merging.
  - `max_slide` is in the hundreds or more, and the rim is full. All the markers may then turn far around the rim to fit one more, and jump when that changes.
  - A third marker joins or leaves a queue in the same frame as a member merges there.
  - About once in a million, a single marker is among blocked areas. It seems to be a target that crosses into another opening.
- While a marker is held, a step back of two pixels along the rim undoes some change in about 1 in 40,000 random scenes, with sizes or without.
- Among three or more exact fits, a marker that's between two steps goes to another opening if a second marker appears, and may shrink there.
- A sized marker that collides with nothing can be moved by tens of pixels, if two near it collide.
- Near a corner, a sized marker beside another can leap some 40 pixels back and forth on a tremble of 3.
- A less important neighbor that had been pushed past a held marker can merge into it after moving 4 pixels toward it along the rim, although it still fits.
- A less important target can take a held marker from under the pointer, if joining it would leave a more important neighbor no room.
- A target that a held marker crowds out joins the leader that's projected nearest, which may be on another side.
- Near a corner, a held marker can be let go although its room stays free, since places there are kept farther apart.
- When the hold passes from one marker to its neighbor, the first goes back to where it belongs, and if it's the more important it can take the second's place under the pointer.
- A thousand tiny markers of mixed sizes take about a second a frame, and several with one held.
