# Order of Bends

Plans the order of the bends in an iron bar, so that you don't find out at the last one that the
tail hits the wall. You enter the straights, the angles and what stands around your bending post. It
draws each step's swing, marks the steps that strike something, suggests an order that works, and
prints a shop card of marks, flips and bends.

```
 1 Bar   2 Bench   3 Order   4 Card                  6 bends, 0 flips, 1 BLOCKED
╭ Order ───────────────────────╮╭ From above, pulled 58.2° ────────────────────╮
│Mark Pull Hold Face           ││▓▓▓▓▓▓▓▓▓▓▓▓▓▓▓▓▓▓▓▓▓▓▓▓▓▓▓▓▓▓▓▓▓▓▓▓▓▓▓▓▓▓▓▓▓▓│
│   1  90° B    down clear     ││▓▓▓▓▓▓▓▓▓▓▓▓▓▓▓▓▓▓▓▓▓▓▓▓▓▓▓▓▓▓▓▓▓▓▓▓▓▓▓▓▓▓▓▓▓▓│
│   2  90° B    down clear     ││▓▓▓▓▓▓▓▓▓▓▓▓▓▓▓▓▓▓▓▓▓▓▓▓X▓▓▓▓▓▓▓▓▓▓▓▓▓▓▓▓▓▓▓▓▓│
│   3  90° B    down clear     ││░░░░                   ⡰⠁B⠐⢀                  │
│   4  90° B    down clear     ││░░░░                  ⡜     ⠐⢀                │
│   5  90° B    down clear     ││ ░                  ⢀⠎        ⠄               │
│   6  90° A    down BLOCKED   ││                   ⢠⠊          ⢁              │
│                              ││                  ⡠⠃            ⠄             │
│                              ││             5   ⡔⠁             ⡁             │
│                              ││             ⢠⠤⠤O⠄2⠄⠄⠄⠤⠠⠠⠠⠠⠠⠠⠠⠠⠠⠠             │
│                              ││             ⢸ 1⣀⣀⣀                           │
│                              ││             ⢸  ⡇ ⢸                           │
│                              ││             ⢸  ⠁A⢸ ░░░░░░                    │
│                              ││             ⠘⠒⠒⠒⠒⠚ ░░░░░░                    │
│                              ││             4    3 ░░░░░░                    │
│                              ││O post  X strike  ░ obstacle  ⠂⠂ swing        │
╰──────────────────────────────╯╰──────────────────────────────────────────────╯
Step 6: swap ends, hold end A, marks down, pull 90° at mark 6.
BLOCKED: the free end strikes the back wall at 58.2°.
```

## Running it

Build it with `stet build`. It wants a terminal of 80 by 24 or more, with a font that has Braille.

    tmp/main                     # opens the example above, and saves nothing
    tmp/main gate.json           # opens or starts a job, and saves each change there
    tmp/main gate.json --card    # only prints a saved job's shop card

In the example, press `h` to hold the other end, and the ornament hits the vise instead. Press `s`
for a suggestion, Enter to take it, and `q` to quit and print the card.

| Page | Keys |
|-|-|
| Any | `1` to `4` choose a page, Up and Down select, `u` undoes, `q` quits |
| 1 Bar | `a` adds a bend after the selected straight, Enter changes, `d` deletes |
| 2 Bench | `w`, `b` and `r` add a wall, a block or a round, Enter changes, `d` deletes, `p` reverses the pull |
| 3 Order | `[` and `]` move a step earlier or later, `h` holds the other end, `s` suggests an order |
| | Space plays the swing, Left and Right step through it, `z` zooms out to the whole bench |
| 4 Card | Up and Down scroll |

Lengths are in millimeters. The bar is read from end A to end B, with its marked face up. The held
end lies left of the post and the free end is always pulled the same way, so the program works out
when you have to flip the bar. Marks make no allowance for the iron that a bend takes up.

## What's proved, and what's tested

Proved:
- Every order has each bend exactly once, whatever you've edited.
- Every order ends with each mark bent by the angle, and to the side, that you entered. That rests
  on a table of what a pull does for each way of holding the bar, which is only tested.
- A step's verdict is "blocked" exactly when a touch is found at one of its tested positions, which
  include the start, every 5° and the finish. No verdict is left over from before an edit.
- Neighboring marks are one straight apart, and an entry that's refused changes nothing.

Checked on every call: a suggestion has the same bar and bench, and each of its steps passes the
check that yours get. It's proved that the search can't skip this.

Only tested:
- The geometry that lays the bar out and finds touches, including those between the 5° positions.
  It's compared with a separate, plain model.
- That "no order works" is said only when none does. It's compared with trying every order, for bars
  of up to five bends.
- The screens, the pictures and the words and numbers on the card.
- Saving, through crashes, a full disk and two copies of the program on one file.
