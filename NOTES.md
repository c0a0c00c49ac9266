# Notes

## Open questions about the spec
- "No pull that I'm told runs past the end of the bar", but a job that's TOO SHORT for that reason is to
  be "like any other", whose Order page lists its pulls. So it still lists them, with no verdict or card.

## Rules that must always hold
1. However I reorder or edit the bends, each one is made exactly once.
2. Every ordering ends in the shape that I entered, with its corners rounded to my post, if I cut,
   mark, hold and flip the bar as I'm told.
3. A step is marked blocked if, and only if, iron that's really there meets an obstacle, the post or
   the bar itself, as it really winds round the post, all the way to the step's pull. The mark is never
   left over from before an edit.
4. Nothing is jumped between two tested positions, however thin, not even by the corner of a cut.
5. A suggested reordering passes that same check, and changes neither my bar nor my bench. I'm told
   that no order works only when none does.
6. The shop card has the right marks, flips and bends, and never passes off a blocked step as clear.
   No cut or mark is more than 0.05 mm out, however many bends there are, and the screen agrees with it.
7. My saved work isn't lost, and a file that holds something else is never overwritten. When the
   program ends after I've changed a job that has a file, the job is in that file or printed.
8. While my work is unsaved because a save failed, the screen says "NOT SAVED", on every page and
   whatever else is going on.
9. While a straight is too short for its bends, I get no cut, marks or suggestion, and no step is
   shown as clear or blocked. I can still edit and save the job.
10. Every pull that I'm told is its bend's angle plus the springback, on the screen and on the card
    alike. None is more than 179.9°: an entry or a file that would need more is refused.
11. No pull that I'm told runs past the end of the bar. A job in which one would is TOO SHORT.

## Other rules
- Units are millimeters and degrees, each to a tenth. A length is 0.1 mm to 100 m. A bend is 0.1° to
  179.9° from straight, so a U is two bends.
- Straights run along the bar's center line, to where those lines would cross. A post of 0 is a point
  at that corner, and the corner is sharp.
- Round a post above 0, a bend of angle a is an arc of radius R = (diameter + thickness) / 2. It takes
  R × tan(a / 2) from each straight beside it, and until it's made it's straight bar of the arc's length.
- The springback is 0° to 15°, for the whole job. A bend settles at the angle that I entered, and that's
  the angle in later steps, the cut, the marks and what it takes from its straights.
- Round a real post, the first and last straights each need what their bend takes, plus R times the
  springback in radians, whichever end is held. A bar with no bends needs nothing.
- Round a real post, a pull winds only the straight bar that's there. If it runs out at a made bend that
  curls toward the post, that bend lies snug round the post, and the rest of the pull winds the bar beyond
  it, which may run out in its turn. At one that curls away, the free end rolls on with that bend
  unchanged, and doesn't strike iron that it's only joined to at the post.
- A card with no steps has no line about springback.
- The cut and each mark are rounded once, to the nearest tenth, and a half goes up.
- Bends may use up a straight exactly. The least length for one that's too short is rounded up to a
  tenth. Until it's mended, the ornament is drawn with sharp corners, and no swing is drawn. The Order
  page still lists each step's pull.
- Obstacles are placed from the post's center. The bar lies in front of the post for a counterclockwise
  pull, and behind it for a clockwise one.
- The bar stays flat while it's pulled, and every obstacle is tall enough to stop it. So an ornament
  that crosses or closes on itself is blocked in every order.
- The bar takes up half its thickness on each side of its center line. An exact fit counts as a
  strike, anywhere in the swing, and a tenth of a millimeter of room is clear.
- Against the post alone, an exact fit is clear. Iron strikes it once it's a hundredth of a millimeter in.
- Both ends are cut square: the last straight is a rectangle that stops at the cut, and its two corners
  strike like the rest. The outside of a bend is round. With a post of 0, that reaches past the cut of a
  lip that's shorter than half the thickness.
- The angle of a strike is rounded down to a tenth of a degree.
- With a post of 0, the first thickness of bar on one side of it never strikes the first two on the
  other. Nor do the two legs that form the bend strike each other, so a hairpin is clear. Round a post
  above 0, any iron that comes against other iron strikes it, unless they're only joined.
- A step is also blocked if either end has no room to lie before the pull.
- The steps after a blocked one are checked as if it had been made. Iron that it left crossed doesn't
  block a later step in which both parts are held, or both swing together. A bend that lies snug has
  stopped swinging. README.md gives one exception, as a limit.
- A wall has no ends, and everything beyond it is solid. Walls and blocks are square to the held end.
- A new bend is made last, holding end A. Deleting a bend deletes the straight after it too.
- A picture leaves out a label that it has no room for.
- A suggestion tries the present order and ends first. It doesn't look for the fewest flips. The same list
  always gets the same suggestion.
- A new file is written at the first change. A save that fails is tried again every 2 s. If it still
  fails at the end, or something else has changed the file, the job is printed as JSON in place of the
  card, and the exit code is 1, unless a signal such as SIGTERM ended it. Ctrl-C prints no card.
- If I've changed the job in this run, even by a change that I undid, the file is looked at again at the
  end, and written again if it's gone. A run with no change neither looks nor writes.
- At 80 by 24, a search's progress, a suggestion and a notice are shown in full. The reason for a failed
  save is cut short to make room, and the reminder that the example isn't saved gives way.
