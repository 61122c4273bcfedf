# Reviews

## 2027-01-08, of commit 0b3942b
I called the built package from a program that isn't committed, with the 32 samples and 48 more
kanji and kana. I tried:
- About 170,000 attempts with strokes cut, joined, dropped, repeated or stray. `recognize` and
  `review` always agreed, reordering and reversing changed no candidate and no recut's score, and
  each recut accounted for every stroke. In the 17,000 that I also scored against each model in
  full, the sieve and the screen lost none.
- 90,000 attempts on tiny grids and at the ends of `i32`, and scribbles of up to 100 strokes.
  Nothing panicked, and the slowest scribble took under a second.
- Unfinished characters, strays, strokes turned or gone over, a trembling pen at rest, rings and
  boxes begun all the way round, and characters handed in for each other.

Points below are on the samples' grid of 100, and a slash ends a stroke. Strokes are counted from 1,
except in `feedback`. The coach knows the 32 samples, and any more that are given.

### Bugs
**1. A stroke that's drawn twice passes for one that was left out.** Teach these too:
- ハ: 36,30 28,60 10,82 / 58,28 74,54 88,82
- バ: those two strokes, and then 72,16 78,28 / 84,12 90,24
- パ: those two strokes, and then 84,28 78,26 76,20 78,14 84,12 90,14 92,20 90,26 84,28

Review 36,30 28,60 10,82 / 58,28 74,54 88,82 / 72,16 78,28 / 72,16 78,28 as バ. That's an exact copy
with the first dot gone over and the second left out, so the page shows just one dot.

*The right answer* is wrong strokes: stroke 4 of the model is missing, and my stroke 4 is extra.
Rule 5 in NOTES.md says that I'm never told that I'm correct when a stroke is missing or extra. The
test "a stroke that's drawn twice doesn't stand in for one that was left out" expects that answer
for 護.

*The program* says "This is バ, written correctly.", with a score of 964 and no faults. Without the
second tracing, it rightly says that stroke 4 is missing. More of the same:
- With the second tracing as 71,16 77,28, it says "This is バ, drawn in the wrong order." If I swap
  the two tracings, as it advises, it's "written correctly".
- Of 200 ordinarily shaky attempts at that ink, 94 were correct, 86 were the wrong order, and only
  20 were wrong strokes.
- 手 with its short bar twice and no long bar, as 70,9 50,17 27,21 / 22,40 78,37 / 24,42 80,39 /
  49,18 53,50 51,92 38,85, is "written correctly", at 857.

**2. One stroke at the wrong slant gets two exact copies read as each other.** Teach じ as 32,10
30,66 38,86 56,88 80,68 / 60,20 67,31 / 73,15 80,26. Review an exact copy whose first stroke is
16,72 72,74 92,66 94,48 74,24. That's the model's, given a quarter turn about the middle of its box.
It touches neither dot.

*The right answer* has stroke 1 missing and extra, and no other fault, so `feedback.partners` is
none, 1, 2. Rule 7 in NOTES.md says that none of my exact copies is then read as another stroke.
README.md excuses a long stroke that's far out of place, but this one is only turned.

*The program* gives the partners none, 2, 1, and lists my last dot as out of order. Turns of 48 to
84 degrees that way get the same partners. The score is only 339, so `advice()` leaves the faults
out, but an app that uses `feedback` would show the false one.

### For the owner to decide
These follow the rules as they're written, but could mislead a learner.
1. **Should a recut be looked for when every stroke is paired?** One lift too few and one too many
   can cancel out. Copy 薬 with strokes 3 and 4 as 66,5 63,24 52,23 46,32, and stroke 6 as 39,33
   62,32 / 62,32 61,57. Either fault alone is named exactly. Together they get no recut, and the top
   of the box, which goes the right way, gets "Your stroke 5 is reversed" and "It is stroke 4 of the
   model."
2. **Should a zigzag, a very short stroke or a misplaced one pass?** None of those is a flaw, so
   only the mean score can fail it. 三 is "written correctly" with each of these:
   - stroke 1 as the zigzag 22,22 31,13 41,30 50,13 60,29 68,12 78,20, at 958
   - stroke 2 stopping under a third of the way, as 28,50 41,49, at 896
   - stroke 1 crowded against stroke 2, as 23,42 79,40, at 910
3. **Should a ring that overshoots by a quarter turn still be a ring?** With the coach of bug 1, I
   began such a ring of パ at 72 places. It was the wrong character at 45, misshapen at 6 and correct
   at 21. Begun at the top, it gets "This looks like ハ, not パ." and "Your stroke 3 is reversed.",
   though it goes round the right way. An overshoot of up to a fifth passed at all 72.
4. **Does rule 8 hold for a character of one stroke?** Size comes from the ink, so the flick 50,50
   52,50 on an empty page gets "This is 一, written correctly." Only an app that knows the size of
   its writing area can refuse that, and README.md doesn't tell it to.
