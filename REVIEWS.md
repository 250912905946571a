# Reviews

## 2027-01-08, at adaf08e
**No bug found.**

### What I tried
- 2,000 games through the built program, at every level and with either player first, against a
  model written from the tickets and NOTES.md that reads only what's printed. It checked slides,
  scores, brackets, verdicts, the computer's points and blocks, hints, `try`, `flip`, `back` and
  reviews, over 43,000 turns that reached all 16 final scores. Each game was then replayed from only
  the slides and the flip that stood. Nothing differed, and no answer took over 0.1 s.
- The 18 given cases. All match, but for the help's line on `flip` in the six that predate it.
- Odd input: CR LF, a byte-order mark, control characters, bad UTF-8, signed and huge counts for
  `back`, 100,000 random lines, 10 MB lines (under 2 s each), and the game's own output.
- The largest seed, bad options, unreadable input, a full disk, and a terminal with and without
  `NO_COLOR`.

### For the owner to decide
These follow the rules as README.md and NOTES.md give them, but could let a player down.
1. **Half of the opening flips that the ticket allows are refused.** This is NOTES.md's open
   question. `flip` gets "the tray already shows its mirror image" with `--seed 8`, and "it would be
   the same as the computer's" with `--seed 16`. Of seeds 0 to 999, 681 start with a picture whose
   ends differ, and 344 of those are refused.
2. **A flip in the first turn can't be taken back until you've slid.** With `--seed 2`, type `flip`
   and `back`. It says "You can't go back that far.", and the flip stays used. Nothing says that `e1`
   and then `back` would return it. In a later turn, `back` after a flip costs the turn before too.
3. **At 2-2, a hint ends the game in a draw when a block would play on.** With `--seed 390 --level
   hard`, play e3 d1 b1 a5 c1 e2 a5 a1 e1 e5, and ask for two hints. It says "Try d1. It makes your
   picture, but the computer's too.", which ends the game 3-3. a5 and b5 block, with 19 turns to
   come, and a review faults both with "Missed a point." The ticket's seven groups ask for this.
4. **A hint's route can lose the game before it reaches your picture.** With `--seed 344 --second`,
   play e2 c3, and ask for two hints. It says that a1 a2 e2 e1 "would make the computer's picture on
   the way to yours". The score is 0-2, so the computer would win at e2. The advised slide does block.
