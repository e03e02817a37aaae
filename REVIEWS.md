# Reviews

## 2027-01-08, at 021d083
I called `place` from a program of my own, on about 470,000 random scenes of two to six frames. They had sizes, blocked areas, held markers, thin viewports and other styles. I looked for markers that were let go, merged, shrunk or moved with nothing in their way, and compared frames with and without holding, history and the less important targets. I also tried README.md's examples, the largest numbers, a resize while holding, and times for up to 100,000 targets. Nothing panicked, placing a frame again or taking hold of a marker never changed it, and I never saw every marker fall back to a plain square.

Below, the viewport is 800 by 600, with the default style and nothing blocked or held, unless a case says otherwise. Each frame is given the one before. A, B and C have the ids 1, 2 and 3 and the same priority, so A is the most important.

### Bugs
1. **Beside two labels in a corner, a target stays merged or shrunk with up to 160 pixels to spare.** A is at (1058, -248) and B at (1016, -248), both 200 by 24. Their markers stay at (692, 66) and (692, 26).
   - C has no size, and starts at (1016, -248), in B's group. Next it's at (420, -248). It should have its own marker at about (410, 26), as it does with no previous frame. It's projected about 300 pixels from B, and would have 160 to spare, where NOTES.md asks for `stickiness`, which is 12. Instead it stays in B's marker, however often the frame is repeated. Without A, it has split off by (700, -248).
   - If C is 200 by 24 too, and goes to (260, -248) instead, it should have its full size, since README.md asks only for `stickiness` to spare and it has 157. It's 28 by 28 at (331, 26), shrunk, and stays so.
   - Labels of 120 by 24 do it too. With A at (1062, -248), B at (1012, -248), and C going from B's position to (654, -248), C is shrunk at (527, 26) with 55 to spare. All of these also happen if C gets there by small steps.
2. **A marker that collides with nothing is moved, if two near it collide.** This one is minor. A, B and C are 120 by 24, at y = -248 and x = 400, 552 and 848. A and B give way to each other, to x = 376 and 500. C should be at (624, 26), where it's projected, since it's `gap` clear of B there, and README.md says that markers whose rooms don't collide keep their places. It's at (636, 26). With a `max_slide` of 200, and sizes of 200 by 24 at x = 0, 44 and 636, C is at 563 instead of 518.

### For the owner to decide
These follow README.md or NOTES.md, but could hurt a user.
- **A less important target can take a held marker from under the pointer.** An area of 200 by 40 at (300, 0) is blocked. A is at (580, -248) and B at (700, -248), so B's marker is at (554, 26). Next B is held at (1148, 300), and stays. Then C appears at (700, -248). B's marker jumps to (774, 299) and C's is at (554, 26), so the click goes to C. The ticket has less important neighbors merge, but NOTES.md lets go if the group wouldn't fit.
- **A held label that gets 2 pixels wider collapses.** A is 120 by 24 at (1148, 300). Next it's held and 122 by 24, as when its text changes. It's shrunk to 28 by 28 at (732, 300), which leaves a pointer over most of the old label pointing at nothing. This is NOTES.md's second open question.
- **A target that a held marker crowds out can join one on another side.** A is 120 by 24 at (400, -248), and B is at (1148, 300). Next A is held at (400, 848), and C appears at (400, -248). C is straight up, but joins B at (774, 300), whose arrow points right.
- **Near a corner, a held marker is let go although its place stays free.** A at (-106, -248) and B at (32, -248) are 120 by 24, and C is at (-310, -248), with its marker at (26, 26). Next they're at (-306, -248), (-168, -248) and (-348, -86), with C held. C's marker jumps to (26, 106), though A's at (68, 66) and B's at (116, 26) leave it all of its room. README.md does allow 80 pixels between places near a corner.
- **Many small markers with mixed sizes take seconds a frame,** far more than any time in README.md. On a 4K screen, I gave 10,000 targets random sizes from 1 to 12 each way, with plain sizes of 8, a `gap` of 1, a `margin` of 2, and a `merge_distance` and `stickiness` of 4. About 1,100 markers took 0.6 to 1.8 s a frame, and 2 to 6 s with one held, on a busy machine. With no sizes and nothing held, they took 30 ms.

## 2027-01-08, at 43d6cff
The code is the same as in the review above, so I looked where that didn't. I called `place` from a program of my own, on about a million random scenes of up to eight targets, at 800 by 600 and 390 by 844. I tried trembles of 3 to 8 pixels with and without a held marker, slow pans, mirrored scenes, panels that block only a label, passing the hold from one marker to another, and neighbors that come and go during a hold.

Nothing panicked. Moving the viewport always gave the same layout as moving the targets. Placing a frame again never changed it, even just after the priorities, the style, the viewport or the blocked areas had changed. 10,000 labels took at most 140 ms a frame with 1,000 blocked areas, a `merge_distance` of 0 or a `max_slide` of 500.

The cases have the same defaults as those above, and D has the id 4.

### Bugs
1. **While a marker is held, a tremble of 3 pixels makes its neighbors merge and split on every frame.** A is alone at (400, -248), with its marker at (400, 26). From then on it's held, at (300, -248). C is at (468, -248) and D at (538, -248), and B alternates between (400, -248) and (397, -248). None has a size.
   - The groups should settle. B moves 1.5 pixels along the rim, and README.md says that a step back of up to two there doesn't undo a merge, a split, a shrinking or a growing. Nothing more important than D merges or splits, and with nothing held, no group changes.
   - Instead B's marker jumps between x = 432 and 368, and D joins C in one frame and splits off in the next, over and over.
   - Sizes flicker too. Leave D out, and make C 120 by 24 at (520, -248). It alternates between a shrunk square at (464, 26) and its full size at (482, 26).
2. **A label that goes around a panel takes away the marker of a target that it doesn't touch, or shrinks for it.** An area of 100 by 140 at (60, 220) is blocked, which is in a label's way but not a plain marker's. A is 200 by 24 at (-348, 286), and B has no size, at (-348, 370). There's no previous frame.
   - Alone, A's marker is at (108, 382), and B's at (26, 335). Together they should be the same. Their rooms are 11 pixels apart, they're projected 42 apart, far from a corner, and README.md says that markers whose rooms don't collide keep their sizes and places.
   - Instead B is merged into A's marker. If B is the more important, A is shrunk to 28 by 28 at (26, 293).
3. **A neighbor that was pushed along with a held marker is merged when it moves a pixel, although it still fits.** At y = -248, A is 200 by 24 at x = 190, and B and C have no size, at x = 300 and 350. Their markers are at x = 258, 380 and 412. Next B is held, and C moves to x = 346.
   - C should stay at (412, 26). NOTES.md says that neighbors that had been pushed past a held marker keep their side. C is projected 24 pixels from B, which is beyond `merge_distance`, and even its whole room takes a slide of only 46. With nothing held, it's at 411.
   - Instead C joins B, so the marker under the pointer becomes a group. It stays one when C moves back.

### For the owner to decide
These follow README.md or NOTES.md, but could hurt a user.
- **With the default style, a group behind a toolbar never splits while its targets take the same end.** An area of 800 by 50 at (0, 550) is blocked. A and B start at (1100, 848), and B goes to (460, 848), which is over 300 pixels along the rim. They still share a marker at (774, 528), with the whole right side free. With no previous frame they have two. A split there needs a slide of 40 and 12 to spare, so it does happen with a `max_slide` of 52.
- **Moving the pointer from a held marker to its neighbor can send the click to the first one.** A at (400, -248) and B at (700, -248) are 120 by 24. Next A is held, and they're at x = 720 and 560, so B's marker is at (524, 26). Then B is held, and no target moves. B's marker jumps to (458, 26), and A's, at (582, 26), covers B's old center.
- **Near a corner, a sized marker leaps back and forth on a tremble of 3 pixels.** A and B are 64 by 64. B is at (-348, 750), and its marker stays at (40, 492). A alternates between (-294, 848) and (-291, 848), and its marker between (52, 560) and (93, 560). Its own place, (54, 560), is clear of B's marker.
