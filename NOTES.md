# Notes

## Open questions about the spec
None.

## Rules that must always hold
1. Each off-screen target belongs to exactly one marker, and a visible target to none.
2. At the sizes they report, markers stay `gap` from one another and from everything that's blocked, even around a corner or on opposite sides, and `margin` inside the viewport.
3. A marker's arrow points from its final center at its most important member.
4. Markers don't flicker: if nothing moves then nothing changes, and a step back of up to two pixels on the screen doesn't undo a merge, a split, a shrinking or a growing, unless a target crosses the edge.
5. Whatever the sizes, the call fails exactly when it would without them.
6. A marker has the size that its leader asks for, raised to `group_size` each way if it's a group, or else it's a plain square that says it was shrunk. A leader that asks for none has a plain square that isn't shrunk.
7. A held marker stays under the pointer: it keeps its center for as long as its target is named and leads it. To grow, it may move on each axis by up to half of what its room grew, rounded up. Otherwise it only moves if its room there would be blocked or cross the margin, or more important markers can't give way enough, and then the whole frame is placed as if nothing were held.

## Other rules

### Targets and groups
- Only the viewport decides what's visible. Its edge counts as inside, and so does a place behind a blocked area. Duplicate ids and positions that aren't finite are refused even for visible targets.
- A target is projected along the line from the viewport's middle, from a point that trails it by up to a pixel on each axis. Arrows and distances use its true position. A group sits where its leader is projected.
- Along the rim, pixels within a marker's width of a corner count as half, and markers there stand on about every second pixel.
- A target that gets no marker joins the nearest marker of a more important one. Markers that collide give way equally, whatever their priorities, unless one is held.
- When a group's leader is removed or comes into view, its most important remaining member takes over, and the others stick to that one. If the leader jumps far away instead, the others only stick to whichever of them is their nearest marker. A target's history ends when it's visible or left out for a frame.

### Room, and room to spare
- Every marker's room is at least the style's larger size each way, since any of them may become a group. That size plus `gap` is rounded up to an even number of pixels. When markers give way, plain squares close up to their actual sizes, but a sized marker keeps all of its room.
- To split off, or to grow back after neighbors made it shrink, a marker needs `stickiness` to spare on both sides. So a group stays together where there's only just room for another marker, and a member that has that much for a plain square, but not for its own size, splits off shrunk. Beside sized markers, it also has to fit with half of `stickiness` to spare if their targets came the other half closer and sent one of them around a corner, provided that they'd all still fit there.
- A member is drawn to a leader from outside its old group by only half of `stickiness`, and only needs that much to spare. Whether it joins that one or gets its own marker, it takes a move of the other half to undo that.
- A member that takes the same end of a blocked stretch as its leader, or as the leader that it would join, needs no room to spare from the markers in that queue, held or not. The queue as a whole needs it from the rest, including a marker that faces it. This takes a `max_slide` of 2 or more, and a target that moves behind the stretch only counts once it's more than 2 pixels in.

### Blocked places
- A blocked stretch covers the band along its side that's as deep as the margin plus the larger size, so one that reaches a corner also blocks the start of the next side. An area or a stretch with no size blocks nothing.
- Targets behind one stretch queue at its nearer end while there's room, and then merge. Sliding out of it doesn't count toward `max_slide`. A marker sticks to its end only while its target stays behind that same stretch.
- An opening near a corner that lies between two of the pixels that markers stand on is only used if they all do, and then one marker holds every target, or if they're all exact fits and there would be just one marker anyway. That marker takes the opening that's nearest to its leader along the rim, and sticks to it as to the end of any stretch. If they all lie between, its group isn't sticky in the next frame.

### Sizes
- A sized marker's place on the rim, before it moves inward, is what counts for merging, sliding and the clockwise order. It waits in a corner while that place goes around, which counts toward `max_slide`. Near a corner, any two places are kept up to twice the larger size and gap apart, and sizes add nothing to that but rounding.
- If no two markers' rooms collide, and their places are that far apart near corners, they all keep the sizes and places that they'd have alone.
- A size that's within the style's larger size both ways is never shrunk. An odd width or height that exactly fills the space inside the margin is, since a center is a whole pixel.
- To clear a blocked area, a sized marker goes up to half its longer side farther than a plain one, within the same opening, and sticks to the end that it took. If that end goes out of reach, it shrinks unless the other is `stickiness` inside its reach. It grows back as soon as the area leaves room for it, but if it's the target that moves, that has to come `stickiness` inside its reach, with as much to spare from neighbors.
- Going around an area only takes a marker past another if their rooms don't collide where each would stand alone. They then keep that order, are listed in it and give way in it, until those places cross. One that's splitting off or growing back waits until it's 3 pixels clear.
- Where two markers are too large to pass on opposite sides, they keep the order of their targets, and swap a few pixels after those cross. They won't take the other order to find room, and less important markers can't push either past the point where they'd meet, or around to the far side.
- A marker doesn't grow back within 6 pixels of changing places with another.

### Holding
- A held marker doesn't shrink to make way for a more important one, but is let go instead. It shrinks in place if an area comes to block only its larger size. One that's already shrunk never moves to grow, and grows if its size fits around the same center, with `stickiness` to spare.
- It only moves in the frame in which it asks for more room, and the fewest pixels are counted across plus down. If it stands inward of the rim, it keeps the room between it and the rim too.
- A neighbor takes the side of a held marker that its own place is on, or was on if it had been pushed past, and changes sides once that place is more than 3 pixels along the rim beyond the changeover, or at once if its target has jumped. Nobody goes between the held marker and a blocked area that's too close. A more important neighbor takes the other side whenever it no longer fits, but a less important one shrinks or merges.
- Plain squares that had closed up around a marker needn't leave it any more room once it's held. If one of them, or the held one, then becomes a group and there's no room for that, less important ones merge, or else it's let go.

## Limits
README.md has the [limits that most users meet](README.md#limits). These are the rarer ones.

- Beyond two pixels on the screen, importance wins over steadiness: a step back can bring a new change that takes or frees room, and a less important target then changes back.
- In random scenes with sizes, a step back of two pixels along the rim undoes about 1 change in 15,000, mostly because a more important marker hops and takes the room back. It has been seen where:
  - Two markers are too large to pass on opposite sides, and one is pushed around a corner.
  - `merge_distance` is under 6, so two markers change places without merging.
  - `max_slide` is in the hundreds or more, and the rim is full. All the markers may then turn far around the rim to fit one more, and jump when that changes.
  - A third marker joins or leaves a queue in the same frame as a member merges there.
  - About once in a million, a single marker is among blocked areas. It seems to be a target that crosses into another opening.
- While a marker is held, such a step undoes some change in about 1 in 40,000 random scenes, with sizes or without.
- Among three or more exact fits, a marker that's between two steps goes to another opening if a second marker appears, and may shrink there.
- A sized marker that collides with nothing can be moved by tens of pixels, if two near it collide.
- Near a corner, a sized marker beside another can leap some 40 pixels back and forth on a tremble of 3.
- A less important neighbor that had been pushed past a held marker can merge into it after moving 4 pixels toward it along the rim, although it still fits.
- A less important target can take a held marker from under the pointer, if joining it would leave a more important neighbor no room.
- A target that a held marker crowds out joins the leader that's projected nearest, which may be on another side.
- Near a corner, a held marker can be let go although its room stays free, since places there are kept farther apart.
- When the hold passes from one marker to its neighbor, the first goes back to where it belongs, and if it's the more important it can take the second's place under the pointer.
