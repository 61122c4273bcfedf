# Reviews
The bugs in both reviews below have since been fixed, and the owner has settled their questions. A
recut is now looked for when every stroke is paired, and the other eight stay as they were built.

## 2027-01-08, of commit 0b3942b
I called the built package from a program that isn't committed, with the 32 samples and 48 more
kanji and kana. I tried:
- About 170,000 attempts with strokes cut, joined, dropped, repeated or stray. `recognize` and
  `review` always agreed, reordering and reversing changed no candidate and no recut's score, and
  each recut accounted for every stroke. In the 17,000 that I also scored against each model in
  full, the sieve and the screen lost none.
- 90,000 attempts on tiny grids and at the ends of `i32`, and scribbles of up to 100 strokes.
  Nothing panicked, and the slowest scribble took under a second.
- Unfinished characters, strays, strokes turned or gone over, a trembling pen at rest, rings and
  boxes begun all the way round, and characters handed in for each other.

Points below are on the samples' grid of 100, and a slash ends a stroke. Strokes are counted from 1,
except in `feedback`. The coach knows the 32 samples, and any more that are given.

### Bugs
**1. A stroke that's drawn twice passes for one that was left out.** Teach these too:
- ハ: 36,30 28,60 10,82 / 58,28 74,54 88,82
- バ: those two strokes, and then 72,16 78,28 / 84,12 90,24
- パ: those two strokes, and then 84,28 78,26 76,20 78,14 84,12 90,14 92,20 90,26 84,28

Review 36,30 28,60 10,82 / 58,28 74,54 88,82 / 72,16 78,28 / 72,16 78,28 as バ. That's an exact copy
with the first dot gone over and the second left out, so the page shows just one dot.

*The right answer* is wrong strokes: stroke 4 of the model is missing, and my stroke 4 is extra.
Rule 5 in NOTES.md says that I'm never told that I'm correct when a stroke is missing or extra. The
test "a stroke that's drawn twice doesn't stand in for one that was left out" expects that answer
for 護.

*The program* says "This is バ, written correctly.", with a score of 964 and no faults. Without the
second tracing, it rightly says that stroke 4 is missing. More of the same:
- With the second tracing as 71,16 77,28, it says "This is バ, drawn in the wrong order." If I swap
  the two tracings, as it advises, it's "written correctly".
- Of 200 ordinarily shaky attempts at that ink, 94 were correct, 86 were the wrong order, and only
  20 were wrong strokes.
- 手 with its short bar twice and no long bar, as 70,9 50,17 27,21 / 22,40 78,37 / 24,42 80,39 /
  49,18 53,50 51,92 38,85, is "written correctly", at 857.

**2. One stroke at the wrong slant gets two exact copies read as each other.** Teach じ as 32,10
30,66 38,86 56,88 80,68 / 60,20 67,31 / 73,15 80,26. Review an exact copy whose first stroke is
16,72 72,74 92,66 94,48 74,24. That's the model's, given a quarter turn about the middle of its box.
It touches neither dot.

*The right answer* has stroke 1 missing and extra, and no other fault, so `feedback.partners` is
none, 1, 2. Rule 7 in NOTES.md says that none of my exact copies is then read as another stroke.
README.md excuses a long stroke that's far out of place, but this one is only turned.

*The program* gives the partners none, 2, 1, and lists my last dot as out of order. Turns of 48 to
84 degrees that way get the same partners. The score is only 339, so `advice()` leaves the faults
out, but an app that uses `feedback` would show the false one.

### For the owner to decide
These follow the rules as they're written, but could mislead a learner.
1. **Should a recut be looked for when every stroke is paired?** One lift too few and one too many
   can cancel out. Copy 薬 with strokes 3 and 4 as 66,5 63,24 52,23 46,32, and stroke 6 as 39,33
   62,32 / 62,32 61,57. Either fault alone is named exactly. Together they get no recut, and the top
   of the box, which goes the right way, gets "Your stroke 5 is reversed" and "It is stroke 4 of the
   model."
2. **Should a zigzag, a very short stroke or a misplaced one pass?** None of those is a flaw, so
   only the mean score can fail it. 三 is "written correctly" with each of these:
   - stroke 1 as the zigzag 22,22 31,13 41,30 50,13 60,29 68,12 78,20, at 958
   - stroke 2 stopping under a third of the way, as 28,50 41,49, at 896
   - stroke 1 crowded against stroke 2, as 23,42 79,40, at 910
3. **Should a ring that overshoots by a quarter turn still be a ring?** With the coach of bug 1, I
   began such a ring of パ at 72 places. It was the wrong character at 45, misshapen at 6 and correct
   at 21. Begun at the top, it gets "This looks like ハ, not パ." and "Your stroke 3 is reversed.",
   though it goes round the right way. An overshoot of up to a fifth passed at all 72.
4. **Does rule 8 hold for a character of one stroke?** Size comes from the ink, so the flick 50,50
   52,50 on an empty page gets "This is 一, written correctly." Only an app that knows the size of
   its writing area can refuse that, and README.md doesn't tell it to.

## 2027-01-08, a second look, of commit 0d8f83e
The code is the same, so the findings above are still open. I called the built package from a
program that isn't committed, with the 32 samples and 44 more, including kana with loops and marks.
These held:
- Of 15,200 ordinarily shaky copies, one was corrected. With models that were themselves written by
  a careful hand, only 力 and カ were confused. In 16,000 shaky attempts with a stroke reversed or two
  swapped, the fault was always reported. No mirror image passed.
- A tail of up to 3 at either end of any stroke did no harm, nor did a tilt of 15 degrees, or a
  width of 0.7 to 1.4 times the model's.
- The order of teaching changed no answer in 4,560 reviews. Moving the ink, enlarging it tenfold or
  repeating its points changed no score or advice.
- A stroke of 430,000 points, an attempt of 10,000 strokes and a tie of 20,000 names each took under
  a tenth of a second. Nothing panicked.

I also moved groups of strokes together, rounded boxes off, turned loops and corners the other way,
and made a wrong lift in unfinished characters. Points and the coach are as in the review above.

### Bugs
**1. A voicing mark that's a little out of place gets the right order called wrong, and the wrong
order passed.** Teach ガ as 19,35 79,32 76,66 67,88 55,82 / 49,10 45,46 35,70 16,88 / 76,12 82,23 /
86,8 92,19. Review a copy whose dots are 88,6 94,17 / 98,2 104,13. Those are the model's, both moved
12 to the right and 6 up. They touch nothing, and the left one is still drawn first.

*The right answer* has no stroke out of order, and the partners 0, 1, 2, 3. With the right dot drawn
first, it's the wrong order, and rule 5 in NOTES.md says that I'm then never told that I'm correct.
README.md's rule for copies allows what the program does, but the ink plainly shows a left dot and a
right one, and a learner who follows the advice is taught the wrong order.

*The program* says "This is ガ, drawn in the wrong order." and "Your stroke 4 is out of order. It is
stroke 3 of the model." With the right dot first, it says "This is ガ, written correctly." Both score
871. More of the same:
- Of 200 ordinarily shaky attempts at that ink, in the right order, 47 had a stroke out of order.
- Moving the mark 11 to the left and 5 or 6 down does it too, in ガ, ゴ, が and だ.
- 薬, a sample, with strokes 4 to 8 all moved down by 12, gets "Your stroke 8 is out of order."

**2. Where an oval is begun changes the verdict and the faults, if it stands for a box.** Review this
as 中: 50,30 38,31 27,35 20,40 18,46 20,52 27,57 38,61 50,62 62,61 73,57 80,52 82,46 80,40 73,35
62,31 50,30 / 50,8 50,94. Then go the same way round the same points, from 18,46 back to 18,46.

*The right answer* is the same for both, whichever it is. Rule 12 in NOTES.md says that where I begin
a well drawn ring never changes the verdict or the faults, and README.md says that a box in one
stroke may begin anywhere.

*The program* says only "This can't be read as 中." for the first. The second is wrong lifts, with
"Stroke 1 of the model is missing.", though the left side is drawn. Smooth ovals do it too. I began
each of these at all 72 of its points, going counterclockwise, with the grid enlarged five times:
- 中, with that oval of 64 by 32: 51 were cut into all three strokes, 6 were told of a missing
  stroke, and 15 were unreadable.
- 日, with one of 46 by 74: 32 were cut into all three, 20 were told of a missing stroke, and 20 got
  "This looks like 一, not 日." Three starts next to each other got the three answers.

Boxes whose corners were only rounded, to a radius of up to 15, got one answer from every start.

### For the owner to decide
These follow the rules as they're written, but could mislead a learner.
1. **Should a loop that goes round the wrong way pass?** Teach は as 20,14 15,52 19,86 / 40,34 88,31
   / 66,12 67,74 60,86 46,87 39,79 46,70 64,71 90,84. With stroke 3 as 66,12 67,71 46,70 39,79 46,87
   60,86 67,74 90,84, it's "written correctly", at 913, and so were all of 200 shaky tries. ま passes
   too. A ring that goes the wrong way is corrected.
2. **Should a small circle pass for a bar or a dot?** It has no slant, and it's too short to be
   misshapen. 薬 with its inner bar, stroke 7, as 50,50 46,48 45,45 46,41 50,40 54,41 55,45 54,48
   50,50 is "written correctly", at 943. So is 病 with such a circle for its stroke 4.
3. **Should the pen's way count as a stroke that was left out?** README.md says that it may. Teach 大
   as 12,38 88,36 / 50,8 47,44 34,72 10,90 / 50,40 66,70 92,89, and 犬 as those and 66,12 78,24. Review
   大 as 犬, with its first two strokes run together. The only fault is "Your stroke 1 runs strokes 1,
   2 and 4 of the model together.", so I'm not told that I forgot the dot and wrote 大.
4. **Should the advice name a missing stroke when the ink can't settle which?** An exact stroke 1 of
   二, alone, gets "Stroke 1 of the model is missing." README.md says that it may be read as either.
5. **Is README.md's warning to teach the look-alikes enough?** Without 末, an exact 末 is "未, written
   correctly", at 941. The samples lack 刀, so 16,20 82,18 78,66 68,90 56,82 / 46,20 43,48 33,72
   12,90 gets "The strokes are right for 力."
