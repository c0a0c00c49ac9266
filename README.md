# Order of Bends

Order of Bends is a terminal program for a smith who bends an ornament from an iron bar. It plans the
order of the bends, so that you don't find out at the last one that the tail hits the wall. You enter
the straights, the angles and what stands around your bending post. It draws each step's swing, marks
the steps that strike something, suggests an order that works, and prints a shop card of marks, flips
and bends.

```
 1 Bar   2 Bench   3 Order   4 Card                  6 bends, 0 flips, 1 BLOCKED
╭ Order ───────────────────────╮╭ From above, pulled 58.5° ────────────────────╮
│Mark Pull Hold Face           ││▓▓▓▓▓▓▓▓▓▓▓▓▓▓▓▓▓▓▓▓▓▓▓▓▓▓▓▓▓▓▓▓▓▓▓▓▓▓▓▓▓▓▓▓▓▓│
│   1  90° B    down clear     ││▓▓▓▓▓▓▓▓▓▓▓▓▓▓▓▓▓▓▓▓▓▓▓▓▓▓▓▓▓▓▓▓▓▓▓▓▓▓▓▓▓▓▓▓▓▓│
│   2  90° B    down clear     ││▓▓▓▓▓▓▓▓▓▓▓▓▓▓▓▓▓▓▓▓▓▓▓▓X▓▓▓▓▓▓▓▓▓▓▓▓▓▓▓▓▓▓▓▓▓│
│   3  90° B    down clear     ││░░░░                   ⡰⠁B⠐⢀                  │
│   4  90° B    down clear     ││░░░░                  ⡜     ⠐⢀                │
│   5  90° B    down clear     ││ ░                  ⢀⠎        ⠄               │
│   6  90° A    down BLOCKED   ││                   ⢠⠊          ⢁              │
│                              ││                  ⡰⠁            ⠄             │
│                              ││             5   ⡔⠁             ⡁             │
│                              ││             ⢠⠤⠤O⠄2⠄⠄⠄⠤⠠⠠⠠⠠⠠⠠⠠⠠⠠⠠             │
│                              ││             ⢸ 1⣀⣀⣀                           │
│                              ││             ⢸  ⡇ ⢸                           │
│                              ││             ⢸  ⠁A⢸ ░░░░░░                    │
│                              ││             ⠘⠒⠒⠒⠒⠚ ░░░░░░                    │
│                              ││             4    3 ░░░░░░                    │
│                              ││O post  X strike  ░ obstacle  ⠂⠂ swing        │
╰──────────────────────────────╯╰──────────────────────────────────────────────╯
Step 6: swap ends, hold end A, marks down, pull 90° at mark 6.
BLOCKED: the free end strikes the back wall at 58.5°.
```

## Running it

Build it with `stet build`. It wants a terminal of 80 by 24 or more, with a font that has Braille.

    tmp/main                     # opens the example above, and saves nothing
    tmp/main gate.json           # opens or starts a job, and saves each change there
    tmp/main gate.json --card    # only prints a saved job's shop card

In the example, press `h` to hold the other end, and the ornament hits the vise instead. Press `s`
for a suggestion, Enter to take it, and `q` to quit and print the card.

### A job of your own

This job is a bracket of 10 mm bar, with straights of 100, 500 and 80 mm. It's bent round a 30 mm post
that has a wall 300 mm behind it. Start a new file with `tmp/main bracket.json`, and type the keys below.
In a form, Enter goes to the next field, and a field that you leave blank keeps the value that it shows.

| Type | To do this |
|-|-|
| Enter, `100`, Enter, Enter | Make the first straight 100 mm, and keep the thickness of 10 mm. |
| `a`, Enter, Enter, `500`, Enter | Add a bend of 90° left, and then 500 mm of straight. |
| `a`, `45`, Enter, `r`, Enter, `80`, Enter | Add a bend of 45° right, and then 80 mm of straight. |
| `2`, `o`, `30`, Enter | Go to the Bench page, and make the post 30 mm across. |
| `w`, Enter, `300`, Enter, Enter | Add a back wall at 300 mm. The heading now says "1 BLOCKED". |
| `3`, `s` | Go to the Order page, and ask for a suggestion. |
| Enter | Take the suggestion, once it's shown. |
| `q` | Quit. |

The job is now saved in bracket.json, and the program prints its card:

```
SHOP CARD: 2 bends, 0 flips, all clear

Cut 670.6 mm of 10 mm bar. Make every mark on the same face.
Each mark is where the bar touches the 30 mm post before its pull.
The marks suit only the ends that this card has you hold.

Mark  From end A  Turns (reading from A, marks up)
   1    111.4 mm  90° left
   2    583.1 mm  45° right

Keep the held end left of the post, and pull the free end counterclockwise.
FLIP turns the other face up. Swapping ends turns the bar flat on the bench.

Step  First        Hold   Marks  At post  Pull
   1  lay the bar  end B  down   mark 1    90°
   2  swap ends    end A  down   mark 2    45°
```

### All the keys

| Page | Keys |
|-|-|
| Any | `1` to `4` choose a page, Up and Down select, `u` undoes, `q` quits |
| 1 Bar | `a` adds a bend after the selected straight, Enter changes, `d` deletes |
| | `s` sets the springback, which is 0 for none |
| 2 Bench | `w`, `b` and `r` add a wall, a block or a round, Enter changes, `d` deletes, `p` reverses the pull |
| | `o` sets the post's diameter, which is 0 for a point |
| 3 Order | `[` and `]` move a step earlier or later, `h` holds the other end, `s` suggests an order |
| | Space plays the swing, Left and Right step through it, `z` zooms out to the whole bench |
| 4 Card | Up and Down scroll |

## How it works

### The bar

Lengths are in millimeters, and angles are in degrees. The bar is read from end A to end B, with its
marked face up. Enter the straights as you draw them, to where their center lines would cross. Both ends
are cut square, so with no springback a frame needs only the gap that you want for the weld.

The held end lies left of the post and the free end is always pulled the same way, so the program works
out when you have to flip the bar.

### The post

A job starts with a post of 0, which is a point at each corner. The corners are then sharp, and the marks
make no allowance for them.

Give the post its diameter, and each bend is an arc round it, which the cut and the marks allow for. A
mark is then where the bar touches the post before its pull, so it moves if you hold the other end. Mark
the bar from the card that you'll bend by. Obstacles are placed from the post's center, and the post can
be struck too.

Bends may use up a straight exactly. If they would take more than it has, the job is TOO SHORT, and the
Bar page and the card say how long that straight needs to be. Until it's that long, nothing is checked,
no swing is drawn, and the ornament is drawn with sharp corners.

### The springback

Enter each angle as you want it to end up. If your bar springs back, give the job that figure, from 0°
to 15°, and every pull that you're told has it added. No pull can be more than 179.9°. Each swing is
drawn and checked as far as its pull, so a step that only just fitted may now be blocked. The bend then
settles at the angle that you entered, which is its angle in the later steps, the cut and the marks.

Round a real post, those extra degrees wind a little more bar. So if the bar has a bend, its first and
last straights each need that much more, whichever end you hold. That's 1.1 mm for 3°, with 10 mm bar on
a 30 mm post.

A pull may use up the straight before a bend that's already made, as in a tight U. If that bend curls
toward the post, it lies snug round the post, and the bar beyond it winds on and may run out in its turn.
If it curls away, it rolls on unchanged, and no more bar is wound.

### The hold

A step's hold is the bar on the held side of its mark. That's the card's mark if you hold end A, and the
card's cut less that mark if you hold end B. With any post, a clear step whose hold is under 50 mm has a
line such as "SHORT HOLD: only 5 mm to hold" under it on the card. The Order page has that line too, and
"HOLD?" in the step's row. It's only a warning. The heading and the search count the step as clear, so a
suggestion may have such a step.

### Suggestions

A suggestion tries your own order first. If that line of search has no answer in a second or two, it also
starts moving steps about freely, so a long border's suggestion may look little like your list. A border
of 20 to 40 bends that has an order usually gets one in seconds, however you listed it. A search has no
time limit, and Esc stops it.

### Saving

A new file is written at your first change, and each later change is saved at once. If a save fails, the
screen says "NOT SAVED", and the save is tried again every 2 seconds.

If you've changed the job in this run, even by a change that you undid, the file is looked at again at the
end, and written again if it's gone. If the job still can't be saved, or something else has changed the
file, the job is printed as JSON in place of the card. The exit code is then 1, unless a signal such as
SIGTERM ended the program. A run with no change neither looks nor writes. Ctrl-C prints no card.

## Known limits

- Only the laying and the pull are checked. Room to swap ends or flip isn't, since you can stand the bar
  on end for that.
- One verdict can be false. Just after a blocked step has left the iron crossed, a step may say that the
  bar "strikes itself at 0°" though it would be clear. Mend the earlier step first.
- "No order works" can take minutes, or far longer, for a bar of more than about 20 bends, unless a short
  stretch of it is to blame. So can a suggestion for a long bar that only just fits your shop, so that
  hardly any order works.
- If another program writes the file in the very instant of a save, its change can be lost.

## What's proved, and what's tested

`stet prove --thorough` checks the proofs, and `stet test --thorough --scripts` runs the tests.

### Proved

- Every order has each bend exactly once, whatever you've edited. Moving a step or holding the other
  end changes neither the bar nor the bench, and an entry that's refused changes nothing.
- Every order ends with each mark bent by the angle, and to the side, that you entered, given the end
  and the face that are worked out for each step. A step calls for a flip just when the face changes,
  and for a swap just when the held end does.
- A step's pull is its angle plus the springback, in the card's steps and in the Order page's list.
  No pull is more than 179.9°. The form takes any springback from 0° to 15° that keeps every pull
  within that, and no other.
- The card's cut is within 0.05 mm of the length of the bar's center line, with any number of bends.
  Each mark is within 0.05 mm of where its bend starts, coming from the held end. With a post of 0,
  they're exactly the sums of the straights.
- A straight is too short just when its bends take more than it has, counting what the springback winds
  if it's the first or the last. Its least length is the first tenth that would do. Then no step has a
  verdict, no search starts, and the heading says "TOO SHORT".
- Each step is checked with the earlier bends made, and with its own end held and face up. The positions
  that are checked include the start, every 5° and the whole pull, and none is beyond the pull.
- A step is blocked just when a touch is found at one of those positions, and the first is reported.
  Whatever is in reach is looked at: each obstacle, a real post, and the bar on the other side of the
  post. Iron that's joined at the post is left out, as NOTES.md says.
- No verdict is left over from before an edit. If any step is blocked, the heading says so.
- With any number of bends, the search gives up only if no order passes the check, whichever ends are
  held, for the whole bar or for some stretch of it.
- Only the save writes to a file. It has to pass a check that the file is missing, or holds a job that
  this run read or tried to save. Remembering those jobs, and reading and writing the file, are only
  tested.

### Checked as it runs

- A suggestion has the same bar and bench, and each of its steps passes the check that yours get.
  It's proved that the search can't skip this.
- What you type, and a file that's read, are checked against the ranges. A file also has to make each
  bend exactly once, and have no pull of more than 179.9°.

### Only tested

- **The geometry isn't proved.** That's how much bar a bend uses and takes from its straights, how much
  the springback winds, where the iron lies, what's in its reach, and whether it touches. So it's only
  tested that a clear step really misses everything, that a blocked one really strikes, and that nothing
  is jumped between the 5° positions. Random bars of up to seven bends, or six with springback, are
  compared with a separate, plain model for each kind of post. Exact fits, the lightest brushes and the
  thinnest and longest bars have cases of their own.
- **The words that you read aren't proved.** That's how numbers are written and tables are laid out, the
  pictures and the line under them, each step's printed mark, end, face, "FLIP" and "BLOCKED", the line
  about springback, the warnings of a short hold, and the lists of straights that are too short. Tests read
  the card back, with up to 1,001 marks, and compare the screen with a fresh check after random keys.
- **It isn't proved that a bad stretch dooms the whole bar, nor that a search ends, or how soon.**
  "No order works" is compared with trying every order for up to five bends, and with a post of 0, every
  set of bends for up to twelve. The built program is timed on borders of 22 to 29 bends.
- **It isn't proved that your work is kept.** Saving is tested through crashes, a full disk, Ctrl-C,
  SIGTERM and two copies of the program on one file.
