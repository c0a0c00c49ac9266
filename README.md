# Order of Bends

Plans the order of the bends in an iron bar, so that you don't find out at the last one that the
tail hits the wall. You enter the straights, the angles and what stands around your bending post. It
draws each step's swing, marks the steps that strike something, suggests an order that works, and
prints a shop card of marks, flips and bends.

```
 1 Bar   2 Bench   3 Order   4 Card                  6 bends, 0 flips, 1 BLOCKED
╭ Order ───────────────────────╮╭ From above, pulled 58.5° ────────────────────╮
│Mark Pull Hold Face           ││▓▓▓▓▓▓▓▓▓▓▓▓▓▓▓▓▓▓▓▓▓▓▓▓▓▓▓▓▓▓▓▓▓▓▓▓▓▓▓▓▓▓▓▓▓▓│
│   1  90° B    down clear     ││▓▓▓▓▓▓▓▓▓▓▓▓▓▓▓▓▓▓▓▓▓▓▓▓▓▓▓▓▓▓▓▓▓▓▓▓▓▓▓▓▓▓▓▓▓▓│
│   2  90° B    down clear     ││▓▓▓▓▓▓▓▓▓▓▓▓▓▓▓▓▓▓▓▓▓▓▓▓X▓▓▓▓▓▓▓▓▓▓▓▓▓▓▓▓▓▓▓▓▓│
│   3  90° B    down clear     ││░░░░                   ⡰⠁B⠐⢀                  │
│   4  90° B    down clear     ││░░░░                  ⡜     ⠐⢀                │
│   5  90° B    down clear     ││ ░                  ⢀⠎        ⠄               │
│   6  90° A    down BLOCKED   ││                   ⢠⠊          ⢁              │
│                              ││                  ⡰⠁            ⠄             │
│                              ││             5   ⡔⠁             ⡁             │
│                              ││             ⢠⠤⠤O⠄2⠄⠄⠄⠤⠠⠠⠠⠠⠠⠠⠠⠠⠠⠠             │
│                              ││             ⢸ 1⣀⣀⣀                           │
│                              ││             ⢸  ⡇ ⢸                           │
│                              ││             ⢸  ⠁A⢸ ░░░░░░                    │
│                              ││             ⠘⠒⠒⠒⠒⠚ ░░░░░░                    │
│                              ││             4    3 ░░░░░░                    │
│                              ││O post  X strike  ░ obstacle  ⠂⠂ swing        │
╰──────────────────────────────╯╰──────────────────────────────────────────────╯
Step 6: swap ends, hold end A, marks down, pull 90° at mark 6.
BLOCKED: the free end strikes the back wall at 58.5°.
```

## Running it

Build it with `stet build`. It wants a terminal of 80 by 24 or more, with a font that has Braille.

    tmp/main                     # opens the example above, and saves nothing
    tmp/main gate.json           # opens or starts a job, and saves each change there
    tmp/main gate.json --card    # only prints a saved job's shop card

In the example, press `h` to hold the other end, and the ornament hits the vise instead. Press `s`
for a suggestion, Enter to take it, and `q` to quit and print the card.

| Page | Keys |
|-|-|
| Any | `1` to `4` choose a page, Up and Down select, `u` undoes, `q` quits |
| 1 Bar | `a` adds a bend after the selected straight, Enter changes, `d` deletes |
| | `s` sets the springback, which is 0 for none |
| 2 Bench | `w`, `b` and `r` add a wall, a block or a round, Enter changes, `d` deletes, `p` reverses the pull |
| | `o` sets the post's diameter, which is 0 for a point |
| 3 Order | `[` and `]` move a step earlier or later, `h` holds the other end, `s` suggests an order |
| | Space plays the swing, Left and Right step through it, `z` zooms out to the whole bench |
| 4 Card | Up and Down scroll |

Lengths are in millimeters. The bar is read from end A to end B, with its marked face up. The held
end lies left of the post and the free end is always pulled the same way, so the program works out
when you have to flip the bar. Both ends are cut square, so with no springback a frame needs only the gap
that you want for the weld.

Enter straights as you draw them, to where their center lines would cross. A job starts with a post of
0, whose corners are sharp and whose marks make no allowance. Give the post its diameter, and each bend
is an arc round it, which the cut and the marks allow for. A mark is then where the bar touches the
post before its pull, so it moves if you hold the other end: mark the bar from the card that you'll
bend by. Obstacles are placed from the post's center, and the post can be struck too. If bends would
take more than a straight has, the Bar page and the card say how long it needs to be, and nothing is
checked until it is.

Enter each angle as you want it to end up. If your bar springs back, give the job that figure, from 0°
to 15°, and every pull that you're told has it added. The cut and the marks don't change. Each swing is
drawn and checked as far as its pull, so a step that only just fitted may now be blocked. No pull can be
more than 179.9°.

Only the laying and the pull are checked. Room to swap ends or flip isn't, since you can stand the bar
on end for that. A search has no time limit, and Esc stops it.

## What's proved, and what's tested

Proved:
- Every order has each bend exactly once, whatever you've edited. Moving a step or holding the other
  end changes neither the bar nor the bench, and an entry that's refused changes nothing.
- Every order ends with each mark bent by the angle, and to the side, that you entered. The face that
  you're told to turn up is proved from where a pull leaves the bar's two ends on the bench.
- No job has a pull of more than 179.9°. The form takes a springback just when it's 0° to 15° and keeps
  to that. The pull in each row of the card's steps, and in the Order page's list, is that step's angle
  plus the springback. The line under the picture, and the card's line about springback, are only tested.
- A step is checked in the half-finished shape that the steps before it leave, with the grip that
  you're told. Its tested positions include the start, every 5° and the whole pull, springback
  included, and none lies outside the swing.
- A step's verdict is "blocked" exactly when a touch is found at one of those positions, and it names
  the first. A touch is looked for between each leg and each obstacle or held leg in its reach, but
  for the two legs that form the bend, and where the two sides join at a post of 0. Round a real post,
  it's looked for between each piece of the bar and each obstacle, the post or a piece across the post,
  if that's in its reach. The proof stops at the geometry: what the legs and pieces are and where they
  lie, where they're round or cut square, what's in reach and how wide a gap is. No verdict is left
  over from an edit.
- With any number of bends, the search gives up only if no order, with any ends held, passes the check,
  for the bar or for a stretch that's cut out of it. It isn't proved that a search ends.
- With any number of bends, the card's cut is within 0.05 mm of the sum of the arcs and what they leave
  of the straights. Each mark is as close to the end of its arc that's nearer the held end. With a post
  of 0, they're exactly the sums of the straights. One bend's arc, and what it takes from a straight,
  are worked out to a billionth of a millimeter, and that trigonometry is only tested.
- A straight is too short just when its bends take more than it has, by over that billionth, and its
  least length is the first tenth that would do. Then no step has a verdict, no search starts, and the
  heading says "TOO SHORT". The card's list of them and the Bar page's flags are only tested.
- A step calls for a flip or a swap of ends just when the grip changes that way. If any step is
  blocked, the heading says so. The proof stops short of how the card's numbers are written, how its
  rows are laid out, and the table of steps but for its pulls.
- Only the save writes to a file, and it can't succeed without a function that refuses unless the
  file is missing or holds an expected job, and otherwise gives the new job's JSON. Passing bytes
  between the file and that function, and keeping track of which jobs to expect, are only tested.

Checked as it runs:
- A suggestion has the same bar and bench, and each of its steps passes the check that yours get.
  It's proved that the search can't skip this.
- What you type, and a file that's read, are checked against the ranges. A file also has to make each
  bend exactly once, and have no pull of more than 179.9°.

Only tested:
- The geometry, square ends included, and that nothing is jumped between the 5° positions. It's
  compared with a separate, plain model that works out the narrowest gap over the whole swing, for bars
  of up to seven bends, from stubby ones to straights of 32 m. The thinnest and longest bars have cases
  of their own, and so do exact fits, even of corner to corner, and the lightest brushes. Stubby
  ornaments that are all clear are measured for overlaps.
- The winding round a real post. It has a plain model of its own, which checks where the bar lies, each
  strike and what it names, and the gaps at every 3° before it, for up to seven bends. Between those
  angles, pins are put where a corner only brushes them. Exact fits against the post have their own cases.
- The geometry with springback, against both plain models, for up to six bends. That includes where
  the straight bar runs out before the pull is done, which NOTES.md has a rule for.
- That a stretch which can't be made dooms the whole bar. "No order works" is compared with trying
  every order for up to five bends, and every set of bends for up to twelve. Ornaments of up to
  thirty that are known to have an order all get one. All but the sets are tried round a real post too,
  and every order is tried with springback as well.
- The printed card, which is read back: the marks and the cut for up to 1,001 bends, and the steps
  and their warnings for up to 200. Round a real post, the marks are worked back to the corners that
  you drew, for up to 30 bends in any order, and for 1,000 right angles.
- The screens and the pictures. After random keys, the verdicts that are shown match a fresh check,
  and a suggestion is for the bar and bench as they stand. No two labels run together. At 80 by 24,
  a failed save shows "NOT SAVED" on every screen, and hides nothing else.
- Saving, through crashes, a full disk, Ctrl-C, SIGTERM and two copies of the program on one file.
  If another program writes the file in the very instant of a save, its change can be lost.
