# Notes

## Open questions about the spec
- **How is the bar held?** The spec names only a post. Here the held end lies to the post's left, and
  the free end is always pulled the same way round it. So a bend to the other side needs a flip.
- **Should marks allow for the iron that a bend takes up, or for springback?** They don't. Corners are
  sharp, lengths run along the bar's center line, and the post is a point at the corner.
- **Which units?** Millimeters and degrees, each to a tenth.
- **Can the bar be lifted over something?** No. It stays flat, and every obstacle is tall enough to
  stop it. So an ornament that crosses or closes on itself is blocked in every order.
- **How sharp can one bend be?** Any, up to 179.9°. The two legs that form a bend never count as
  striking each other, so a hairpin is clear though its legs lie inside each other. The alternative
  is a sharpest angle, or a bend radius, that depends on the thickness.
- **Is there always room to swap ends or flip?** It's assumed. Only the laying and the pull are checked,
  so a 3 m bar between walls 0.8 m apart can be told to swap ends. The alternative is to block that.
- **Are the bar's ends square?** They're taken as round, and as reaching half a thickness past the cut.
  So ends that would clear by less than that are blocked, and a 10 mm frame needs a gap over 10 mm.
- **Should a search give up?** It has no time limit, and Esc stops it. Forty bends between two walls
  can take minutes or more. The alternative is to stop by itself, and say that it doesn't know.

## Rules that must always hold
1. However I reorder or edit the bends, each one is made exactly once.
2. Every ordering ends in the shape that I entered, if I hold and flip the bar as I'm told.
3. A step is marked blocked if, and only if, a tested position in its swing meets an obstacle or the
   bar itself. The mark is never left over from before an edit.
4. Nothing is so thin that the bar can pass through it between two tested positions.
5. A suggested reordering passes that same check, and changes neither my bar nor my bench. I'm told
   that no order works only when none does.
6. The shop card has the right marks, flips and bends, and never passes off a blocked step as clear.
7. My saved work isn't lost, and a file that holds something else is never overwritten.

## Other rules
- A length is 0.1 mm to 100 m. A bend is 0.1° to 179.9° from straight, so a U is two bends.
- The bar takes up half its thickness on each side of its center line. An exact fit counts as a
  strike, anywhere in the swing.
- The first thickness of bar on one side of the post never strikes the first two on the other.
- A step is also blocked if either end has no room to lie before the pull.
- The steps after a blocked one are checked as if it had been made.
- A wall has no ends, and everything beyond it is solid. Walls and blocks are square to the held end.
- A new bend is made last, holding end A. Deleting a bend deletes the straight after it too.
- A picture leaves out a label that it has no room for.
- A suggestion tries the present order and ends first. It doesn't look for the fewest flips.
- A new file is written at the first change. A save that fails is shown, and tried again. If it still
  fails at the end, or something else has changed the file, the job is printed as JSON in place of the
  card, and the exit code is 1, unless a signal such as SIGTERM ended it. Ctrl-C prints no card.
