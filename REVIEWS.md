# Reviews

## 2027-01-09, of f8525bf
Unless a case says otherwise, the bar is 10 mm, the post and the springback are 0, the bench is empty,
the pull is counterclockwise, and the order is as entered, holding end A.

### What I tried
- 7,500 random jobs of up to seven bends, with posts, springback and obstacles, against a model that I
  wrote. Every cut, mark, face and pull agreed. So did 26,000 verdicts, to about 0.15 mm, but for six
  like bug 3. Steps whose straight runs out in the pull were left out, and tried by hand.
- Files that were cut short, empty, linked, piped in, in a missing folder, open twice, or deleted or
  replaced while open.
- In a real terminal: random keys, odd numbers, undo, tiny windows, and 120 bends of 179.9°.
- Cards of 1,000 bends (1 s at most), and a few hundred searches of 12 to 40 bends.

### Bugs, worst first
**1. Quitting says nothing when the file no longer holds my work.**
- Input: open a saved job as gate.json, and press `h`, which is saved. From another shell, run
  `cp other.json gate.json`. Press `q`.
- Right answer: the job is printed as JSON, and the exit code is 1. NOTES.md says so for when
  "something else has changed the file", and rule 7 is that saved work isn't lost. The program has the
  only copy left. (If that line was meant only for a change that a save runs into, it should say so.)
- It did: printed the card and exited with 0, with no warning at any time. The bench isn't on the card,
  so it's gone. The same happens after `echo hi > gate.json` or `rm gate.json`.

**2. A search runs for over nine minutes on a job that it can solve in under two seconds.**
- Input: a post of 30, and 29 straights of 100. The 28 bends are 45° left, 90° right, 45° left, over and
  over. There's a back wall at 540, and the example's vise, 220 by 160 at (280, -340). Press `s`.
- Right answer: a suggestion in seconds. The owner chose to have no time limit, but this wait comes from
  the order that the list happens to be in. From this order (mark and held end), `s` takes 1.4 s:

      2B 4A 23B 7B 6B 20B 26B 27A 9B 18B 15A 11B 3B 17A 13B 10A 14A 22B 21A 28A 25A 5B 24B 12B 16B 1A 8A 19A

  It suggests this one, whose card is all clear:

      3B 4B 21A 8B 16B 14A 13B 7B 6B 10B 11B 2B 26A 27A 23A 20A 18B 9B 17A 22B 19B 12A 15A 28A 25A 5B 24A 1B

- It did: was still looking after nine minutes and 19.5 million tries, when I pressed Esc. Seven other
  shuffles had no answer in 5 s, so that one was lucky. Of 135 borders in roomier shops, none took over 7 s.

**3. A step is blocked by iron that isn't there, just after a crossing.** It's minor, since I only saw
it where an earlier step was rightly blocked.
- Input: straights 100, 100, 100, 108 and 200, with three bends of 90° left and then one of 90° right.
- Right answer: step 3 is blocked, and step 4 is clear. The crossed parts are both held in step 4, which
  NOTES.md says doesn't block it. The free end starts 3 mm past end A's side, and turns away from it.
- It did: step 4 is "BLOCKED: the bar strikes itself at 0°". With 110.1 in place of 108, it's clear.

### For the owner to decide
These follow NOTES.md's open questions, so they aren't bugs.
- **With springback, a tight U can get "No order works".** Take a post of 30, straights 100, 40 and 1000,
  two bends of 90° left, and a back wall at 300. With no springback, marks 1 and 2 holding end B are clear.
  With 3°, step 2 "strikes the post at 90°", and no order works. NOTES.md's way out is to hold the other
  end, which the wall prevents. Even 0.1° blocks such a step. The made bend has the post's own curve, so
  would real iron just wrap round it?
- **The doubtful "strikes itself" can happen on an ordinary post,** though only in an odd job. Take a post
  of 30, a springback of 15, straights 153.9, 151.1, 20.2 and 100, and bends of 164.9° left, 1° left and
  90° right, in the order 1B 3A 2A. Step 3 is blocked at 15.1°.
- **Springback blocks a frame that closes at a corner.** Straights 193, 300, 200 and 305, with three bends
  of 90° left, are clear with none. With 3°, step 3 strikes itself at 90.3°. That looks right, and `s`
  finds another order.
