# Reviews

## 2027-01-08, at 021d083
I called `place` from a program of my own, on about 470,000 random scenes of two to six frames. They had sizes, blocked areas, held markers, thin viewports and other styles. I looked for markers that were let go, merged, shrunk or moved with nothing in their way, and compared frames with and without holding, history and the less important targets. I also tried README.md's examples, the largest numbers, a resize while holding, and times for up to 100,000 targets. Nothing panicked, placing a frame again or taking hold of a marker never changed it, and I never saw every marker fall back to a plain square.

Below, the viewport is 800 by 600, with the default style and nothing blocked or held, unless a case says otherwise. Each frame is given the one before. A, B and C have the ids 1, 2 and 3 and the same priority, so A is the most important.

### Bugs
1. **Beside two labels in a corner, a target stays merged or shrunk with up to 160 pixels to spare.** A is at (1058, -248) and B at (1016, -248), both 200 by 24. Their markers stay at (692, 66) and (692, 26).
   - C has no size, and starts at (1016, -248), in B's group. Next it's at (420, -248). It should have its own marker at about (410, 26), as it does with no previous frame. It's projected about 300 pixels from B, and would have 160 to spare, where NOTES.md asks for `stickiness`, which is 12. Instead it stays in B's marker, however often the frame is repeated. Without A, it has split off by (700, -248).
   - If C is 200 by 24 too, and goes to (260, -248) instead, it should have its full size, since README.md asks only for `stickiness` to spare and it has 157. It's 28 by 28 at (331, 26), shrunk, and stays so.
   - Labels of 120 by 24 do it too. With A at (1062, -248), B at (1012, -248), and C going from B's position to (654, -248), C is shrunk at (527, 26) with 55 to spare. All of these also happen if C gets there by small steps.
2. **A marker that collides with nothing is moved, if two near it collide.** This one is minor. A, B and C are 120 by 24, at y = -248 and x = 400, 552 and 848. A and B give way to each other, to x = 376 and 500. C should be at (624, 26), where it's projected, since it's `gap` clear of B there, and README.md says that markers whose rooms don't collide keep their places. It's at (636, 26). With a `max_slide` of 200, and sizes of 200 by 24 at x = 0, 44 and 636, C is at 563 instead of 518.

### For the owner to decide
These follow README.md or NOTES.md, but could hurt a user.
- **A less important target can take a held marker from under the pointer.** An area of 200 by 40 at (300, 0) is blocked. A is at (580, -248) and B at (700, -248), so B's marker is at (554, 26). Next B is held at (1148, 300), and stays. Then C appears at (700, -248). B's marker jumps to (774, 299) and C's is at (554, 26), so the click goes to C. The ticket has less important neighbors merge, but NOTES.md lets go if the group wouldn't fit.
- **A held label that gets 2 pixels wider collapses.** A is 120 by 24 at (1148, 300). Next it's held and 122 by 24, as when its text changes. It's shrunk to 28 by 28 at (732, 300), which leaves a pointer over most of the old label pointing at nothing. This is NOTES.md's second open question.
- **A target that a held marker crowds out can join one on another side.** A is 120 by 24 at (400, -248), and B is at (1148, 300). Next A is held at (400, 848), and C appears at (400, -248). C is straight up, but joins B at (774, 300), whose arrow points right.
- **Near a corner, a held marker is let go although its place stays free.** A at (-106, -248) and B at (32, -248) are 120 by 24, and C is at (-310, -248), with its marker at (26, 26). Next they're at (-306, -248), (-168, -248) and (-348, -86), with C held. C's marker jumps to (26, 106), though A's at (68, 66) and B's at (116, 26) leave it all of its room. README.md does allow 80 pixels between places near a corner.
- **Many small markers with mixed sizes take seconds a frame,** far more than any time in README.md. On a 4K screen, I gave 10,000 targets random sizes from 1 to 12 each way, with plain sizes of 8, a `gap` of 1, a `margin` of 2, and a `merge_distance` and `stickiness` of 4. About 1,100 markers took 0.6 to 1.8 s a frame, and 2 to 6 s with one held, on a busy machine. With no sizes and nothing held, they took 30 ms.
