# Reviews

## 2027-01-08, at adaf08e
**No bug found.**

### What I tried
- 2,000 games through the built program, at every level and with either player first, against a
  model written from the tickets and NOTES.md that reads only what's printed. It checked slides,
  scores, brackets, verdicts, the computer's points and blocks, hints, `try`, `flip`, `back` and
  reviews, over 43,000 turns that reached all 16 final scores. Each game was then replayed from only
  the slides and the flip that stood. Nothing differed, and no answer took over 0.1 s.
- The 18 given cases. All match, but for the help's line on `flip` in the six that predate it.
- Odd input: CR LF, a byte-order mark, control characters, bad UTF-8, signed and huge counts for
  `back`, 100,000 random lines, 10 MB lines (under 2 s each), and the game's own output.
- The largest seed, bad options, unreadable input, a full disk, and a terminal with and without
  `NO_COLOR`.

### For the owner to decide
These follow the rules as README.md and NOTES.md give them, but could let a player down.
1. **Half of the opening flips that the ticket allows are refused.** This is NOTES.md's open
   question. `flip` gets "the tray already shows its mirror image" with `--seed 8`, and "it would be
   the same as the computer's" with `--seed 16`. Of seeds 0 to 999, 681 start with a picture whose
   ends differ, and 344 of those are refused.
2. **A flip in the first turn can't be taken back until you've slid.** With `--seed 2`, type `flip`
   and `back`. It says "You can't go back that far.", and the flip stays used. Nothing says that `e1`
   and then `back` would return it. In a later turn, `back` after a flip costs the turn before too.
3. **At 2-2, a hint ends the game in a draw when a block would play on.** With `--seed 390 --level
   hard`, play e3 d1 b1 a5 c1 e2 a5 a1 e1 e5, and ask for two hints. It says "Try d1. It makes your
   picture, but the computer's too.", which ends the game 3-3. a5 and b5 block, with 19 turns to
   come, and a review faults both with "Missed a point." The ticket's seven groups ask for this.
4. **A hint's route can lose the game before it reaches your picture.** With `--seed 344 --second`,
   play e2 c3, and ask for two hints. It says that a1 a2 e2 e1 "would make the computer's picture on
   the way to yours". The score is 0-2, so the computer would win at e2. The advised slide does block.

## 2027-01-08, at 4e12d2b
**No bug found.** This review looked where the one above didn't: at how well the computer and the
hints look ahead, at openings, and at interrupted input.

### What I tried
- 3,600 games through the built program, at every level and with either player first, against a
  separate brute-force solver. In half I always followed the hint, and in half I sometimes slid at
  random. Over 61,000 hints and 18,000 hard slides, none missed a point that could be forced within
  8 slides, or walked into one that it could avoid without breaking rule 5. Every hint's distances
  were right, and the 10,000 later pictures that I could see were all dealt two slides away.
- All 1,000,000 seeds that the program can pick for itself, since starting isn't proved to end. Each
  starts within 0.1 s, and no two openings are the same. 300 games without `--seed` replayed exactly
  from their printed seeds, given the same options.
- Every Unicode character before, inside and after a command, in nine positions. None caused a panic
  or a wrong command.
- On a terminal: a resize signal in mid-line, stop and continue, a hangup, Ctrl-C, and Ctrl-D in
  mid-line. Also non-blocking pipes, input that comes a byte at a time, and a slow reader.

### For the owner to decide
These too follow the documented rules, but could let a player down.
1. **A review faults a slide that's sure to win on the reply, and the hint steers away from it.**
   With `--seed 553`, play e5 e2 a2 c1, to lead 2-1. Now d4 wins 3-2, because the computer always
   takes its point, and that makes your picture too. The review then says `5. d4 a4 (3-2) Missed a
   block. Better: d2 d3 e1`. The hint advises d2, and following the hints (d2 b1 a2 b5 e4) loses 2-3,
   with no note in the review. The tickets spare only a slide that itself wins. This is common: such
   a win was passed up in 404 of the 1,800 games that followed every hint, and 25 of those ended in
   a loss or a draw.
2. **Hints and the hard computer can miss a forced win that makes both pictures.** With `--seed 2684
   --level hard`, play d1 e5 a5 a1, to lead 2-0. After e3, your next slide wins whatever the reply
   (here a4, for 3-1), but the hint advises e2, which forces no win within its 8 slides. That happened
   in 110 hints and 20 hard slides.
3. **With `--second`, a point is often lost before you've slid.** With `--seed 4 --second`, each of
   your four first slides leaves you 0-1. Of 600 openings at each level, the computer's first point
   couldn't be stopped in 34 on easy, 130 on normal and 154 on hard. When you go first, that happened
   in none of 1,800.
