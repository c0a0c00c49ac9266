# Notes

## Rules that must always hold
1. However I reorder or edit the bends, each one is made exactly once.
2. Every ordering ends in the shape that I entered, with its corners rounded to my post, if I cut,
   mark, hold and flip the bar as I'm told.
3. A step is marked blocked if, and only if, iron that's really there meets an obstacle, the post or
   the bar itself, as it really winds round the post, all the way to the step's pull. The mark is never
   left over from before an edit.
4. Nothing is jumped between two tested positions, however thin, not even by the corner of a cut.
5. A suggested reordering passes that same check, and changes neither my bar nor my bench. I'm told
   that no order works only when none does.
6. The shop card has the right marks, flips and bends, and never passes off a blocked step as clear.
   No cut or mark is more than 0.05 mm out, however many bends there are, and the screen agrees with it.
7. My saved work isn't lost, and a file that holds something else is never overwritten. While my work
   is unsaved because a save failed, the screen says "NOT SAVED", on every page and whatever else is
   going on. When the program ends after I've changed a job that has a file, the job is in that file
   or printed.
8. Every pull that I'm told is its bend's angle plus the springback, on the screen and on the card
   alike. None is more than 179.9°: an entry or a file that would need more is refused.
9. A job is TOO SHORT while a straight is too short for its bends, or a pull would run past the end of
   the bar. I then get no cut, marks or suggestion, and the Order page lists its pulls with no verdict.
   I can still edit and save it. In any other job, no pull that I'm told runs past the end of the bar.

## Other rules

### Measures
- Lengths and angles are entered to a tenth. A length is 0.1 mm to 100 m. A bend is 0.1° to 179.9° from
  straight, so a U is two bends.
- The cut and each mark are rounded once, to the nearest tenth, and a half goes up. The least length for
  a straight is rounded up to a tenth, and the angle of a strike is rounded down to one.
- Round a post above 0, a bend that's entered with angle a is an arc of radius
  R = (diameter + thickness) / 2, and until it's made it's straight bar of the arc's length. It takes
  R × tan(a / 2) from each straight beside it. The springback winds R times its own angle in radians.

### What strikes
- The bar lies in front of the post for a counterclockwise pull, and behind it for a clockwise one. A
  step is blocked if either end has no room to lie before the pull.
- The bar stays flat while it's pulled, and every obstacle is tall enough to stop it. So an ornament
  that crosses or closes on itself is blocked in every order.
- A wall has no ends, and everything beyond it is solid. Walls and blocks are square to the held end.
- The bar takes up half its thickness on each side of its center line. It stops at each square cut, whose
  two corners strike like the rest. The outside of a bend is round. With a post of 0, that reaches past
  the cut of a lip that's shorter than half the thickness.
- An exact fit counts as a strike, anywhere in the swing, and a tenth of a millimeter of room is clear.
  Against the post alone, an exact fit is clear, and iron strikes once it's a hundredth of a millimeter in.
- Iron that's only joined at the post doesn't strike itself. With a post of 0, that's the first thickness
  of bar on one side against the first two on the other, and the two legs that form the bend, so a
  hairpin is clear. Round a post above 0, any iron that comes against other iron strikes it, unless they're
  only joined, as they are where a made bend that curls away rolls on.
- The steps after a blocked one are checked as if it had been made. Iron that it left crossed doesn't
  block a later step in which both parts are held, or both swing together. A bend that lies snug has
  stopped swinging. README.md gives one exception, as a limit.

### The screen and the card
- A new bend is made last, holding end A. Deleting a bend deletes the straight after it too.
- A suggestion tries the present ends first, and doesn't look for the fewest flips. The same list always
  gets the same suggestion.
- A wall is called by its side and its name, as in "the back door", unless the name has the side in it.
- A picture leaves out a label that it has no room for.
- The card for a bar with no bends has only its heading and its cut.
- At 80 by 24, a search's progress, a suggestion and a notice are shown in full. The reason for a failed
  save is cut short to make room, and the reminder that the example isn't saved gives way.
