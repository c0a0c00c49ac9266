# Order of Bends

Plans the order of the bends in an iron bar, so that you don't find out at the last one that the
tail hits the wall. You enter the straights, the angles and what stands around your bending post. It
draws each step's swing, marks the steps that strike something, suggests an order that works, and
prints a shop card of marks, flips and bends.

```
 1 Bar   2 Bench   3 Order   4 Card                  6 bends, 0 flips, 1 BLOCKED
╭ Order ───────────────────────╮╭ From above, pulled 58.5° ────────────────────╮
│Mark Pull Hold Face           ││▓▓▓▓▓▓▓▓▓▓▓▓▓▓▓▓▓▓▓▓▓▓▓▓▓▓▓▓▓▓▓▓▓▓▓▓▓▓▓▓▓▓▓▓▓▓│
│   1  90° B    down clear     ││▓▓▓▓▓▓▓▓▓▓▓▓▓▓▓▓▓▓▓▓▓▓▓▓▓▓▓▓▓▓▓▓▓▓▓▓▓▓▓▓▓▓▓▓▓▓│
│   2  90° B    down clear     ││▓▓▓▓▓▓▓▓▓▓▓▓▓▓▓▓▓▓▓▓▓▓▓▓X▓▓▓▓▓▓▓▓▓▓▓▓▓▓▓▓▓▓▓▓▓│
│   3  90° B    down clear     ││░░░░                   ⡰⠁B⠐⢀                  │
│   4  90° B    down clear     ││░░░░                  ⡜     ⠐⢀                │
│   5  90° B    down clear     ││ ░                  ⢀⠎        ⠄               │
│   6  90° A    down BLOCKED   ││                   ⢠⠊          ⢁              │
│                              ││                  ⡰⠁            ⠄             │
│                              ││             5   ⡔⠁             ⡁             │
│                              ││             ⢠⠤⠤O⠄2⠄⠄⠄⠤⠠⠠⠠⠠⠠⠠⠠⠠⠠⠠             │
│                              ││             ⢸ 1⣀⣀⣀                           │
│                              ││             ⢸  ⡇ ⢸                           │
│                              ││             ⢸  ⠁A⢸ ░░░░░░                    │
│                              ││             ⠘⠒⠒⠒⠒⠚ ░░░░░░                    │
│                              ││             4    3 ░░░░░░                    │
│                              ││O post  X strike  ░ obstacle  ⠂⠂ swing        │
╰──────────────────────────────╯╰──────────────────────────────────────────────╯
Step 6: swap ends, hold end A, marks down, pull 90° at mark 6.
BLOCKED: the free end strikes the back wall at 58.5°.
```

## Running it

Build it with `stet build`. It wants a terminal of 80 by 24 or more, with a font that has Braille.

    tmp/main                     # opens the example above, and saves nothing
    tmp/main gate.json           # opens or starts a job, and saves each change there
    tmp/main gate.json --card    # only prints a saved job's shop card

In the example, press `h` to hold the other end, and the ornament hits the vise instead. Press `s`
for a suggestion, Enter to take it, and `q` to quit and print the card.

| Page | Keys |
|-|-|
| Any | `1` to `4` choose a page, Up and Down select, `u` undoes, `q` quits |
| 1 Bar | `a` adds a bend after the selected straight, Enter changes, `d` deletes |
| | `s` sets the springback, which is 0 for none |
| 2 Bench | `w`, `b` and `r` add a wall, a block or a round, Enter changes, `d` deletes, `p` reverses the pull |
| | `o` sets the post's diameter, which is 0 for a point |
| 3 Order | `[` and `]` move a step earlier or later, `h` holds the other end, `s` suggests an order |
| | Space plays the swing, Left and Right step through it, `z` zooms out to the whole bench |
| 4 Card | Up and Down scroll |

Lengths are in millimeters. The bar is read from end A to end B, with its marked face up. The held
end lies left of the post and the free end is always pulled the same way, so the program works out
when you have to flip the bar. Both ends are cut square, so with no springback a frame needs only the gap
that you want for the weld.

Enter straights as you draw them, to where their center lines would cross. A job starts with a post of
0, whose corners are sharp and whose marks make no allowance. Give the post its diameter, and each bend
is an arc round it, which the cut and the marks allow for. A mark is then where the bar touches the
post before its pull, so it moves if you hold the other end: mark the bar from the card that you'll
bend by. Obstacles are placed from the post's center, and the post can be struck too. If bends would
take more than a straight has, the Bar page and the card say how long it needs to be, and nothing is
checked until it is.

Enter each angle as you want it to end up. If your bar springs back, give the job that figure, from 0°
to 15°, and every pull that you're told has it added. The cut and the marks don't change. Each swing is
drawn and checked as far as its pull, so a step that only just fitted may now be blocked. No pull can be
more than 179.9°. Round a real post, those extra degrees wind a little more bar, so the first and last
straights each need that much more: 1.1 mm for 3°, with 10 mm bar on a 30 mm post. If a pull uses up the
straight before a bend that's made, as in a tight U, that bend lies snug round the post, and the bar
beyond it winds on. One that curls away from the post just rolls on.

A step's hold is the bar on the held side of its mark: the card's mark if you hold end A, and the card's
cut less that mark if you hold end B. With any post, a clear step whose hold is under 50 mm has a line
such as "SHORT HOLD: only 5 mm to hold" under it on the card. The Order page has that line too, and
"HOLD?" in the step's row. It's only a warning. The heading and the search count the step as clear, so a
suggestion may have such a step.

Only the laying and the pull are checked. Room to swap ends or flip isn't, since you can stand the bar
on end for that.

A suggestion tries your own order first. If that line of search has no answer in a second or two, it also
starts moving steps about freely, so a long border's suggestion may look little like your list. A border
of 20 to 40 bends that has an order usually gets one in seconds, however you listed it. A search has no
time limit, and Esc stops it. Two things can still take minutes, or far longer:
- "No order works", for a bar of more than about 20 bends, unless a short stretch of it is to blame.
- A suggestion for a long bar that only just fits your shop, so that hardly any order works.

One verdict can be false. Just after a blocked step has left the iron crossed, a step may say that the
bar "strikes itself at 0°" though it would be clear. That's a known limit, so mend the earlier step first.

## What's proved, and what's tested

Proved:
- Every order has each bend exactly once, whatever you've edited. Moving a step or holding the other
  end changes neither the bar nor the bench, and an entry that's refused changes nothing.
- Every order ends with each mark bent by the angle, and to the side, that you entered, given the end
  and the face that are worked out for each step. A step calls for a flip just when the face changes,
  and for a swap just when the held end does.
- A step's pull is its angle plus the springback, in the card's steps and in the Order page's list.
  No pull is more than 179.9°. The form takes any springback from 0° to 15° that keeps every pull
  within that, and no other.
- The card's cut is within 0.05 mm of the length of the bar's center line, with any number of bends.
  Each mark is within 0.05 mm of where its bend starts, coming from the held end. With a post of 0,
  they're exactly the sums of the straights.
- A straight is too short just when its bends take more than it has, counting what the springback winds
  if it's the first or the last. Its least length is the first tenth that would do. Then no step has a
  verdict, no search starts, and the heading says "TOO SHORT".
- Each step is checked with the earlier bends made, and with its own end held and face up. The positions
  that are checked include the start, every 5° and the whole pull, and none is beyond the pull.
- A step is blocked just when a touch is found at one of those positions, and the first is reported.
  Whatever is in reach is looked at: each obstacle, a real post, and the bar on the other side of the
  post. Iron that's joined at the post is left out, as NOTES.md says.
- No verdict is left over from before an edit. If any step is blocked, the heading says so.
- With any number of bends, the search gives up only if no order passes the check, whichever ends are
  held, for the whole bar or for some stretch of it. That a bad stretch dooms the whole bar is only
  tested. It isn't proved that a search ends, or how soon.
- Only the save writes to a file. It has to pass a check that the file is missing, or holds a job that
  this run read or tried to save. Remembering those jobs, and reading and writing the file, are only
  tested.

Those proofs stop short of two things, which are only tested:
- **The geometry.** That's how much bar a bend uses and takes from its straights, how much the
  springback winds, where the iron lies, what's in its reach, and whether it touches. So it isn't proved
  that a clear step really misses everything, or that a blocked one really strikes.
- **The words that you read.** That's how numbers are written and tables are laid out, and the line under
  the picture. It's also each step's printed mark, end, face, "FLIP" and "BLOCKED", the line about
  springback, the warnings of a short hold, and the lists of straights that are too short.

Checked as it runs:
- A suggestion has the same bar and bench, and each of its steps passes the check that yours get.
  It's proved that the search can't skip this.
- What you type, and a file that's read, are checked against the ranges. A file also has to make each
  bend exactly once, and have no pull of more than 179.9°.

Only tested:
- The geometry, square ends included, and that nothing is jumped between the 5° positions. It's
  compared with a separate, plain model that works out the narrowest gap over the whole swing, for bars
  of up to seven bends, from stubby ones to straights of 32 m. The thinnest and longest bars have cases
  of their own, and so do exact fits, even of corner to corner, and the lightest brushes. Stubby
  ornaments that are all clear are measured for overlaps.
- The winding round a real post. It has a plain model of its own, which checks where the bar lies, each
  strike and what it names, and the gaps at every 3° before it, for up to seven bends. Between those
  angles, pins are put where a corner only brushes them. Exact fits against the post have their own cases.
- The geometry with springback, against both plain models, for up to six bends. That includes where
  the straight bar runs out before the pull is done, at one made bend or at several in a row.
- That a stretch which can't be made dooms the whole bar. "No order works" is compared with trying
  every order for up to five bends, and every set of bends for up to twelve. Ornaments of up to
  thirty that are known to have an order all get one. All but the sets are tried round a real post too,
  and every order is tried with springback as well.
- How soon a suggestion comes. The built program is timed on borders of six patterns and 22 to 29 bends,
  as entered or shuffled.
- The printed card, which is read back: the marks and the cut for up to 1,001 bends, and the steps
  and their warnings for up to 200. Round a real post, the marks are worked back to the corners that
  you drew, for up to 30 bends in any order, and for 1,000 right angles. No pull runs past the end of
  the bar, for up to four bends, and each short hold is warned of, for up to eight.
- The screens and the pictures. After random keys, the verdicts that are shown match a fresh check,
  and a suggestion is for the bar and bench as they stand. No two labels run together. At 80 by 24,
  a failed save shows "NOT SAVED" on every screen, and hides nothing else.
- Saving, through crashes, a full disk, Ctrl-C, SIGTERM and two copies of the program on one file.
  If another program writes the file in the very instant of a save, its change can be lost. If it
  replaces the file after your last change, your job is printed as JSON when you quit. If it deletes
  the file, that's written again.
