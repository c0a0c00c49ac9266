# Reviews

## 2027-01-09, of f8525bf
Unless a case says otherwise, the bar is 10 mm, the post and the springback are 0, the bench is empty,
the pull is counterclockwise, and the order is as entered, holding end A.

### What I tried
- 7,500 random jobs of up to seven bends, with posts, springback and obstacles, against a model that I
  wrote. Every cut, mark, face and pull agreed. So did 26,000 verdicts, to about 0.15 mm, but for six
  like bug 3. Steps whose straight runs out in the pull were left out, and tried by hand.
- Files that were cut short, empty, linked, piped in, in a missing folder, open twice, or deleted or
  replaced while open.
- In a real terminal: random keys, odd numbers, undo, tiny windows, and 120 bends of 179.9°.
- Cards of 1,000 bends (1 s at most), and a few hundred searches of 12 to 40 bends.

### Bugs, worst first
**1. Quitting says nothing when the file no longer holds my work.**
- Input: open a saved job as gate.json, and press `h`, which is saved. From another shell, run
  `cp other.json gate.json`. Press `q`.
- Right answer: the job is printed as JSON, and the exit code is 1. NOTES.md says so for when
  "something else has changed the file", and rule 7 is that saved work isn't lost. The program has the
  only copy left. (If that line was meant only for a change that a save runs into, it should say so.)
- It did: printed the card and exited with 0, with no warning at any time. The bench isn't on the card,
  so it's gone. The same happens after `echo hi > gate.json` or `rm gate.json`.

**2. A search runs for over nine minutes on a job that it can solve in under two seconds.**
- Input: a post of 30, and 29 straights of 100. The 28 bends are 45° left, 90° right, 45° left, over and
  over. There's a back wall at 540, and the example's vise, 220 by 160 at (280, -340). Press `s`.
- Right answer: a suggestion in seconds. The owner chose to have no time limit, but this wait comes from
  the order that the list happens to be in. From this order (mark and held end), `s` takes 1.4 s:

      2B 4A 23B 7B 6B 20B 26B 27A 9B 18B 15A 11B 3B 17A 13B 10A 14A 22B 21A 28A 25A 5B 24B 12B 16B 1A 8A 19A

  It suggests this one, whose card is all clear:

      3B 4B 21A 8B 16B 14A 13B 7B 6B 10B 11B 2B 26A 27A 23A 20A 18B 9B 17A 22B 19B 12A 15A 28A 25A 5B 24A 1B

- It did: was still looking after nine minutes and 19.5 million tries, when I pressed Esc. Seven other
  shuffles had no answer in 5 s, so that one was lucky. Of 135 borders in roomier shops, none took over 7 s.

**3. A step is blocked by iron that isn't there, just after a crossing.** It's minor, since I only saw
it where an earlier step was rightly blocked.
- Input: straights 100, 100, 100, 108 and 200, with three bends of 90° left and then one of 90° right.
- Right answer: step 3 is blocked, and step 4 is clear. The crossed parts are both held in step 4, which
  NOTES.md says doesn't block it. The free end starts 3 mm past end A's side, and turns away from it.
- It did: step 4 is "BLOCKED: the bar strikes itself at 0°". With 110.1 in place of 108, it's clear.

### For the owner to decide
These follow NOTES.md's open questions, so they aren't bugs.
- **With springback, a tight U can get "No order works".** Take a post of 30, straights 100, 40 and 1000,
  two bends of 90° left, and a back wall at 300. With no springback, marks 1 and 2 holding end B are clear.
  With 3°, step 2 "strikes the post at 90°", and no order works. NOTES.md's way out is to hold the other
  end, which the wall prevents. Even 0.1° blocks such a step. The made bend has the post's own curve, so
  would real iron just wrap round it?
- **The doubtful "strikes itself" can happen on an ordinary post,** though only in an odd job. Take a post
  of 30, a springback of 15, straights 153.9, 151.1, 20.2 and 100, and bends of 164.9° left, 1° left and
  90° right, in the order 1B 3A 2A. Step 3 is blocked at 15.1°.
- **Springback blocks a frame that closes at a corner.** Straights 193, 300, 200 and 305, with three bends
  of 90° left, are clear with none. With 3°, step 3 strikes itself at 90.3°. That looks right, and `s`
  finds another order.

## 2027-01-09, a second review, of fa6457d
I found no new bug. The code hasn't changed since the review above, so its three still stand. Cases
have the same defaults as there.

### What I tried
- 8,000 cramped jobs round a real post, of up to nine bends, against a model that I wrote, which looks
  every 0.5°. In 9,800 of the 40,000 steps, the straight runs out in the pull. Each verdict, strike angle
  and thing struck agreed, to about 0.1 mm, but for one doubtful "strikes itself" like the one above.
- 6,000 jobs of up to 30 bends, half of them on a grid that invites exact fits. Each was also mirrored,
  and entered from end B. No verdict or strike angle changed.
- 200,000 searches of up to eight bends, run from a scratch caller. Each of the 74,000 "No order works"
  agreed with trying every set of bends and both ends, by the program's own check of a swing.
- 1,500 searches of scrolls, keys, zigzags and stars of up to 24 bends. All but six ended within
  600,000 tries, and those six ended too. Cards for spirals and rings of up to 360 bends were instant.
- 400 runs of random keys through the swings' pictures. None panicked, and each printed its file's card.
- Typing ahead, pasting, Tab in a form, long lists, long and foreign names, and redirected output.
- Files with unknown or repeated keys or too many decimals, which are refused. Saving through a dangling
  link, under a 255-letter name, and after a reformat, a rename or a move of the folder. A read-only
  file wasn't really tried, since I ran as root.

### For the owner to decide
These follow NOTES.md, so they aren't bugs. The first two give a card that says "all clear" for a step
that couldn't be done as it's written.
- **A suggestion can have me hold an end that has no bar to hold.** Take a post of 30, straights 500 and
  20, one bend of 90° left, and a left wall at 400. `s` suggests holding end B. The card then has a cut of
  511.4 mm and its mark at 511.4 mm, so nothing lies left of the post. With 25 in place of 20, I hold
  5 mm and pull half a meter. Should a held end need a least length, or the card warn of a short one?
- **I can be told a pull that the iron can't follow.** Take that bar on an empty bench, with a springback
  of 3, holding end A. The card says to pull 93°. By NOTES.md, the bar runs out at 90° and "goes no
  further", so it would settle at 87°, against rule 2. Nothing says that the end needs 1.1 mm more.
- **With a post of 0, a hairpin is clear though one leg ends inside the other.** Straights 100 and 300,
  with a bend of 178°, leave end A 3.5 mm from the other leg's center line, in 10 mm bar. It's the
  exception that NOTES.md gives, but a new job starts with that post, and the card has no warning.

### Another input for bug 2 above
Take a post of 30, a springback of 3, and 25 straights of 120. The 24 bends are 90° left, right, right and
left, over and over. There's a back wall at 550, and the example's vise. `s` took nearly two minutes and
3.7 million tries to say "No order works". Twelve shuffles had no answer in 100,000 tries. It used 15 MB.
