# strokecoach

A Stet package that compares handwritten Japanese characters with a teacher's models, stroke by
stroke. It tells a wrong character from the right one drawn in the wrong order, and says which
strokes are missing, extra, misshapen, reversed or out of order, and where to lift the pen.

## Using it
Add it to your program with `stet add PATH/TO/THIS/FOLDER local/strokecoach`.

```stet
import local/strokecoach { Coach, Point, Stroke }

fn main() {
  // The teacher's 十: the level stroke, and then the upright one.
  var coach = Coach.new()
  coach.teach("十", [line(10, 45, 90, 45), line(50, 10, 50, 90)])

  // The learner writes it larger, and starts with the upright.
  review = coach.review("十", [line(305, 110, 298, 420), line(140, 255, 460, 245)])
  for sentence in review.advice() { Console.print(sentence) }
}

fn line(x: i32, y: i32, end_x: i32, end_y: i32) -> Stroke {
  [Point { x, y }, Point { x: end_x, y: end_y }]
}
```
```text
This is 十, drawn in the wrong order.
Your stroke 2 is out of order. It is stroke 1 of the model.
```

A stroke is the list of points from pen down to pen up. Size, place and the pen's speed don't
matter, but points are whole numbers, so use a unit that makes a character 200 or more across. A
resting pen's tremor is ignored up to a thirty-second of the widest stroke, and more counts as ink.
Since size comes from the ink, a flick on an empty page would pass for 一. So **have your app refuse
ink that's tiny for its writing area**.

| Call | What it does |
|-|-|
| `coach.teach(name, strokes)` | Adds a model. It fails for a name that's taken, no strokes, or the same stroke twice. |
| `coach.recognize(attempt)` | Returns the likely `candidates` with their scores, and a `reading`: `:clear(name)`, `:near_tie(names)` or `:unreadable`. |
| `coach.review(name, attempt)` | Returns that `recognition`, with a `verdict`, a `score`, `feedback` and any `recut` for the character that was asked for. It fails if that wasn't taught. |
| `review.advice()` | Words a review in English. For another language, use its fields. |
| `coach.stroke_count(name)` | Returns a model's number of strokes, if it was taught. |

The first three fail with a `Problem`, and all refuse a stroke that has no points.

A shape score runs from 0 to 1000. A character is likely if it's within 100 of the best score, and
in a near tie if it's within 20. `feedback` has each drawn stroke's model stroke in `partners`, and
lists of the `missing`, `extra`, `misshapen`, `reversed` and `out_of_order` ones, numbered from 0.
The verdict is the first of these that applies:

| Verdict | Meaning |
|-|-|
| `:wrong_lifts` | There's a recut: strokes are run together, or broken up. |
| `:unreadable` | No model scores 600. |
| `:wrong_character` | Another model fits clearly better. |
| `:wrong_strokes` | Strokes are missing or extra. |
| `:misshapen` | All the strokes are there, but one is misshapen, or the score is below 850. |
| `:wrong_order` | The right character, with strokes out of order. |
| `:wrong_direction` | The right character, with strokes reversed. |
| `:near_tie` | Nothing to correct, but it could be read as another character, as 力 and カ can. |
| `:correct` | Nothing to correct. |

A near tie names **the likelier character first**, in a reading and in the advice, whichever was
asked for. That's the one with the fewest **slips**. A slip is a stroke that the feedback would list
as reversed or as out of order if that character were asked for, and one that's both counts twice.
Missing, extra and misshapen strokes don't count. Equally many slips go by the higher score, and
then by name. So ink that slants halfway between ソ and ン is "ソ or ン" if the long stroke is swept
down, and "ン or ソ" if it's swept up. The `candidates` stay in order of score, so **take the name
to offer from the reading**.

A stroke **lies across** a model stroke if their slants are **more than 60 degrees apart**. The two
are never paired, so a dot that slants the wrong way counts as one extra stroke and one missing, in
the score too. A slant is that of the straight line that fits the stroke best, to the nearest
degree. These have no slant, in an attempt or in a model, and so never lie across anything:
- A tap, or a **tiny dot**, which is shorter than a sixteenth of its character's radius (the root
  mean square distance of the ink from its center). That's about 2 on the samples' grid of 100.
- A stroke that's less than one and a half times as long as it's wide, such as a ring.

A stroke is a **stub** of a model stroke if it's **under a quarter as long**, and the model stroke
is longer than a dot: over 0.6 of its character's radius, or about 18 on the grid. Those two are
never paired either. So a tap will do for a dot, but in place of a bar it's one extra stroke and one
missing, as long as the attempt has other, longer strokes. A length is the diagonal of the box
around a stroke, once the drawing is lined up.

A paired stroke that's drawn longer than a dot is **misshapen** if it has one of these flaws. It
stays paired, and no score or reading changes. `feedback.flaws` has the first that applies to each
drawn stroke, or none.

| Flaw | Meaning |
|-|-|
| `:too_long` | It's **over three times as long** as its model stroke. |
| `:too_straight` | It's straight, and its model stroke is bent. |
| `:too_bent` | It's bent, and its model stroke is straight. |

Take the farthest that the pen strays from the line between a stroke's ends, to the side or past an
end. The stroke is **straight** if that's under a tenth of its length, and **bent** if it's over a
third.

When strokes are missing or extra, lining up can go wrong, so a stroke that could be an exact copy
is then **excused**. That's one with the bend and the proportions of some model stroke, if laying it
over that one puts half or more of the drawn strokes on the model's.

A **ring** is a stroke that goes once round the middle of its box, and **ends within about a fifth
of a turn of its start**. Exactly: with the box stretched to a square, the ends are within 0.6 of a
side. It also has to enclose over a fifth of its length squared, as an oval does up to about three
and a half times as long as it's wide. So の isn't one, nor is a dot drawn there and back. A ring may
begin anywhere, in an attempt or a model, and is reversed if it goes round the other way.
`feedback.rings` lists the paired strokes that are rings. **Close the rings that you teach**, since
one that's too open to count has to be begun where the model's was, and left as open.

Two strokes **lie on** each other if they're within about a twelfth of the character, or 8 on that
grid, with a difference in slant counting as distance. Take the nearest model stroke that a drawn
stroke may be paired with. The drawn stroke **copies** that one if it lies on it, or if no other
drawn stroke is nearer to it. A copy is never read as a model stroke that it fits **far worse**,
which is over five times as far away, or about a twelfth of the character farther. Nor is it pushed
onto another by a stroke that fits its model far worse. So one badly drawn stroke doesn't get its
neighbor blamed.

That rule gives way for like strokes that have **drifted** out of place together, if reading them in
their own places scores more. So the left dot of a voicing mark is the model's left dot, even if it
lands on the right one. Strokes are alike if one would fit the other closely (see below) once it's
moved onto it. They're together if the way from one to the next is the model's to within about 12,
and to within the gap between them, both as drawn and in the model.

Within those limits, the pairs with the highest score win. The ink can't always settle which stroke
is which:
- If a stroke that would be extra lies on a paired one, **the first drawn is read as the model's,
  and the later is extra**, unless the first can't be paired with that model stroke, or fits it far
  worse than one that it copies. So if stroke 1 of 士 is drawn upright, on top of stroke 2, it's read
  as stroke 2, and the real stroke 2 is called extra.
- Size and place come from the ink. If as many strokes are drawn as the model has, a long one that's
  far out of place can shift the others so much that they're misread. So can a far stray stroke
  that makes the ink over four times as large.
- Strokes that fit the model as well in two places, as one bar of 二 does, may be read as either.

A stroke is **gone over** if another lies on it, and they're **under a quarter as far apart** as the
two model strokes that they would stand for. That's about 3 on the grid for the dots of バ, 2 for the
bars of 護, and never over 8. The two tracings stand for one model stroke at most, in every
character's score too, and the later is extra. Strokes that the teacher drew as close together
count as two.

A **very short stroke** is never called reversed. That's one under 0.15 of its character's radius,
or about 5 on the grid, if its model stroke is as short. The limit falls as the model stroke gets
longer, to about 2.5 for one of 10 or more. A ring is measured by its circumference here.

demo/ is a short lesson with 32 sample characters. Build and run it with
`stet build demo/main.stet -o tmp/demo && tmp/demo`.

## For teachers: what can still pass
A score is a mean over the strokes, so unless one has a flaw that's listed above, it can be poor and
still be "written correctly". Look out for these yourself:
- A **zigzag, short or misplaced stroke**, such as a bar of 三 that stops a third of the way.
- A **small circle** in place of a dot or a short bar.
- A **loop that goes the wrong way**, as in は or ま. Only a whole stroke is called reversed.
- A **look-alike that wasn't taught**. A coach that knows 土 but not 士 will accept 士 as a slightly
  uneven 土, so teach the look-alikes too.
- A **loose second tracing**, beyond the limit for what's gone over, in place of its neighbor.

## Where to lift the pen
When a stroke is missing, extra or misshapen, or doesn't fit closely, a review looks for a
**recut**: the learner's own ink, divided as the model is. It may **cut** strokes that run model
strokes together, and **join** strokes that make one end to end, in any order and direction. It
counts only if, judged as an attempt:
- each stroke that it cut or joined is paired, fits closely and isn't misshapen,
- its reading names the character that was asked for, and
- it scores more than the attempt does for that one, and over 20 more than the attempt does for any
  other.

The advice is then about the recut. The review's own `score`, `recognition` and `feedback` are still
about the strokes as drawn. `review.recut` has these fields, whose numbers are those of the strokes
as drawn too:

| Field | Meaning |
|-|-|
| `strokes` | The ink to draw, in the order drawn. A join has the place and direction of its first stroke. |
| `score`, `reading` | What those strokes get as an attempt, so a near tie goes by their slips. |
| `cuts` | Each stroke that was cut, as `drawn`, and the `models` that it runs together. |
| `joins` | Each list of `drawn` strokes that were joined, and the `model` stroke that they make. |
| `feedback` | The faults that remain. A cut or joined stroke has no partner here, and isn't extra. |

These are the limits, with lengths on the samples' grid of 100:

| Word | Limit |
|-|-|
| **Closely** | A distance of up to 40,000, which is an eighth of the character out of place, or about 12. |
| **Direct** | The pen's way between two pieces is dropped if it's up to 1.3 times as long as a straight line, plus about 2. Nothing else is dropped from a cut stroke, except where a ring overshoots. |
| **Small** gap | Up to 0.45 of the character's radius, or about 13. It's bridged by a straight line. |
| **Small** overlap | Up to 0.6 of the radius, or about 18, and two thirds of either stroke. It's only kept once. |
| **Tap** | A stroke under a tenth of the radius, or about 3, is never joined. |

So that a shaky hand or a zigzag isn't recut by chance, a cut's pieces are each from about half to
twice as long as their model strokes. Their mean distance is under half of the whole stroke's from
any model stroke, and at most 20,000, with 8,000 added for each end where the pen doesn't turn. A
stroke that has over four fifths of its model's length is only joined if that halves the distance.

A box in one stroke may begin anywhere, and may be left open by a fifth of a side. A ring that's
closed to within about 4 is cut or joined in the same way wherever it was begun, and a straight line
bridges its gap. A rounded box that's left open by more than about 4 isn't well drawn, and a few
places for its gap can stop it from being cut.

**An oval for a box is cut into all of the box's strokes, or isn't cut**, because a ring's cut
doesn't count if it leaves out a model stroke that the ring goes along. Nor is an oval cut if it's
left open by over a sixteenth of a side, since the answer would depend on where its gap is. That's a
ring within a twentieth of a side from a circle, with its box stretched to a square.

No stroke is both cut and joined, and there's no recut if the attempt or the model has over 100
strokes. The ink can't always settle where the pen should have been lifted. The pen's way may be
read as a missing stroke that it lies along, and a stray that carries on from a short stroke may be
joined to it.

This is **how often one wrong lift is named exactly**, in 200 tries at each sample. The demo's
learner is ordinarily shaky, which means that each stroke and each corner strays by about 1.5 on the
grid. Small strokes in crowded characters do less well. To measure it, run
`stet build bench/lifts.stet -o tmp/lifts && tmp/lifts`.

| Wrong lift | Careful (1) | Ordinary (1.5) | Very shaky (2) |
|-|-|-|-|
| Two or three strokes run together in order | 100% | 99.9% | 99.8% |
| Any two run together, from either end | 99.7% | 99.5% | 98.9% |
| A stroke broken at a corner or near its middle | 99.0% | 96.8% | 92.7% |

## How it works
1. Strokes are sorted into an order and direction of their own, so the pen's route can't affect a
   score (ink.stet).
2. Each is resampled to 16 positions and headings, as 64 small integers, and given a slant
   (sketch.stet). A ring is sampled from its bottom, wherever it was begun (ring.stet).
3. SIMD code measures every drawn stroke against every model stroke, both ways (band.stet).
4. The drawing is laid over the model by its clearest matches and measured again (shape.stet). If
   the numbers of strokes differ, it's also laid over by each guess at the longest stroke's partner.
   The fit that could score highest is kept. If all but the longest stroke are exact copies, and
   that fit mismatches them, they're laid over the model's instead.
5. The strokes are paired for the highest score (pairing.stet), leaving out the pairs that lie
   across each other (slant.stet), have a stub (stub.stet) or would part a copy from its model
   (copies.stet). They're paired again if like strokes have drifted (drift.stet), or two are
   tracings of one (tracings.stet).
6. The real order and direction are brought back for the feedback (links.stet, feedback.stet), and
   each pair's shape is judged (form.stet). That's also done for each character in a near tie, to
   count its slips (ties.stet).
7. If a stroke is unpaired or fits badly, the model is laid over the sorted ink in a few likely ways
   (plan.stet, stencil.stet), to find the cuts and joins that fit best (route.stet, circuit.stet,
   cuts.stet, joins.stet). Those strokes then go through steps 1 to 6, to see if they count
   (lifts.stet).

Few models get as far as step 4, because two upper limits on the score rule out those that can't be
likely. The first takes 64 models at a time, and holds however the drawing is lined up (sieve.stet).
The second follows from step 3 (screen.stet). Neither changes an answer.

## Speed
bench/ teaches 2,136 characters of 11 strokes on average, and then judges 10,000 attempts. Run it
with `stet build bench/main.stet -o tmp/bench && tmp/bench`. On one x86-64 core with AVX-512,
teaching took 16 ms and an attempt took 0.18 ms on average. The program peaked at 6.7 MB. A review
that didn't look for a recut took 0.04 ms. The others took 0.6 ms, and one in a hundred took over 4
ms. Those were nearly all scrawls or other characters, at up to 9 ms. Slips are only counted for a
near tie, of the attempt or its recut, at under 0.01 ms for each name.

A character of more than 32 strokes skips the sieve, and one of more than 100 skips the guesses, has
no stroke excused and none read as drifted. The time and memory of one fit grow with drawn strokes
times model strokes, which test/full-size.stet measures. Looking for a recut in 100 long scribbles
takes most of a second. The package starts no threads, and judging doesn't change a coach, so a
caller's threads can share one.

## What's proved
These hold for every call that returns. The claims are on the calls in strokecoach.stet and on
`distances` in shape.stet, the laws are in proved.stet, and proofs/ has most of the lemmas. Every
distance, length and slant here is that of the resampled strokes.

The rules about pairs, faults and verdicts start from the drawing once it's **lined up**, which
means moved and scaled to lie over the model. **That each stroke is then read as the one that the
learner meant isn't proved.** So a stroke that was left out may not be listed as missing, and a well
copied one may be blamed for another's fault. Tests try unfinished characters, strays, and strokes
that are gone over, at the wrong slant or out of place together.

**Distances**
- The SIMD distance from each drawn stroke to each model stroke equals a plain sum of squares, taken
  in the nearer of the two directions. That holds both before and after lining up.
- Reordering an attempt's strokes, or drawing any from their other ends, never changes its score,
  its candidates or which characters its reading names. It may change their order in a near tie.

**Pairs and feedback**
- Each drawn stroke is either paired with a model stroke that no other has, or marked as extra. The
  missing strokes are exactly the model's unpaired ones.
- A review's score is worked out from the distances of its pairs, and its feedback is about those
  same pairs. But if a stroke was gone over, the feedback may be about an earlier tracing than the
  one that was scored. It's only tested that it's the earliest, and that the pairs are the best of
  those allowed.
- No two strokes are paired if their slants are more than 60 degrees apart. That strokes up to 30
  degrees off stay paired is only tested.
- No stroke is paired with a model stroke that it's a stub of. That a stroke which stops halfway
  stays paired is only tested.
- No two paired strokes are tracings of one, by the limit above, in any score or in the feedback.
  That strokes with the same points always meet that limit is only tested.
- A stroke that lies on a model stroke is never read as another that it fits far worse, unless it
  lies across the first, is a stub of it, or was found to have drifted.
- A stroke is always paired with the model stroke that it lies on, if their slants and lengths allow
  it and any other partner for either is ruled out or fits far worse. But an earlier tracing of it
  may take its place, it may be left out as a second tracing if it lies on another drawn stroke, and
  drift may move either. **Finding which strokes have drifted is only tested**, though it's proved
  that none has in an exact copy.
- A stroke is listed as misshapen exactly when it's paired, has a flaw and isn't excused, and it's
  given the first flaw that applies. None is excused unless strokes are missing or extra. That exact
  copies are excused then, and others aren't, is only tested, and so is the order of the list.
- A stroke is listed as reversed exactly when it's paired, and turning it would take 80,000 or more
  off its distance. The lengths given above for a very short stroke are only tested.
- The paired strokes that aren't listed as out of order are in the model's order, and none is listed
  if they're all in order. That no fewer could be listed is only tested.

When strokes tie or compete for a model stroke, a library's solver chooses the pairs. Its answer is
**checked on every such call**: no stroke is used twice, and no allowed pair could be added. The
call panics otherwise, and the proofs about pairs, scores and copies rely on that check.

**Readings and verdicts**
- Each candidate is a model that was taught, with the score that a full comparison gives it. The
  character that was asked for is named if it scores 600 or more, unless a candidate beats it by
  over 20.
- `recognize` and `review` name exactly the taught models within 20 of the best, list exactly those
  within 100, and say `:unreadable` exactly when none scores 600. That's proved only **if the
  sieve's and the screen's limits hold**, so that neither shortcut skips a model that scores enough.
- In a near tie from `recognize` or `review`, no character is named before one whose own review
  lists fewer slips, and equally many go by score and then by name. So no two names come in one
  order from `recognize` and in the other from a review, whichever character was asked for.
- The verdict is the first in the table above that applies to the review's recut, reading, score and
  feedback. So it's only `:correct` or `:near_tie` if the attempt was read as that character, the
  feedback lists no faults, and no stroke has a flaw, by the lengths and bends that were found.
- An exact copy of the strokes that were taught scores 1000, has no faults, and is `:correct` or
  `:near_tie`, whatever else has been taught. This doesn't depend on the sieve or the screen.
- `teach` accepts any strokes that all have points, unless the name is taken, there are none, or two
  are the same once resampled. A refusal changes nothing.

**Recuts**
- There's only a recut if a stroke is missing, extra or misshapen, or doesn't fit closely. Its
  reading names the character that was asked for, and it scores more than the attempt does, and over
  20 more than each of the attempt's other candidates. That it's as far ahead of the models that
  aren't candidates is only tested.
- If a recut's strokes are handed in, they get the score and reading that it gave.
- Reordering or reversing strokes changes neither whether there's a recut, nor its score.
- An exact copy of the character that was asked for is never recut. Nor is one of any other that was
  taught, **if the sieve's and the screen's limits hold.**

## What's only tested
- **That a recut is ever found,** and that none is for a stroke that's left out, gone over or stray.
- That a recut is the learner's own ink with no stretch used twice, that its cut and joined strokes
  are paired, fit closely and aren't misshapen, and its `cuts`, `joins` and `feedback`.
- **That the sieve's and the screen's limits hold.** They're worked out in floats. Tests compare
  them with full scores, and check their steps one by one, including the allowances for rounding.
- That every answer equals that of the plain version in plain.tests, which scores each model in
  full. That doesn't look for a recut, but judges the one that was found. A change to the rules has
  to be made there too.
- Resampling, finding a stroke's length, its bend, and its slant or that it has none.
- Which strokes are rings, that where a ring begins changes no verdict or fault, and that an oval is
  cut into all of a box's strokes or none.
- That candidates come in order, that no list has a name or a stroke twice, and the advice's words.

Indexes and arithmetic that aren't proved safe are checked at run time. The thresholds were chosen
with the demo's simulated learner, and **haven't been tried on real handwriting**.
