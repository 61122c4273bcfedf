# strokecoach

This Stet package helps people learn to write Japanese characters by hand. It was made for Filipino
nurses, who need to write the characters of their workplace clearly. A teacher supplies a model of
each character as pen strokes, and a practice app passes in what the learner wrote.

The package compares the two stroke by stroke, so it can tell a wrong character from the right one
drawn in the wrong order. It says which strokes are missing, extra, misshapen, reversed or out of
order, and where to lift the pen.

## Teach a character, and review an attempt
Add the package to your program with `stet add PATH/TO/THIS/FOLDER local/strokecoach`. A stroke is
the list of points from pen down to pen up. Teach a coach each model once, with its strokes in their
proper order and direction, and then ask it to review an attempt:

```stet
import local/strokecoach { Coach, Point, Stroke }

fn main() {
  // The teacher's 十: the level stroke, and then the upright one.
  var coach = Coach.new()
  coach.teach("十", [line(10, 45, 90, 45), line(50, 10, 50, 90)])

  // The learner writes it larger, and starts with the upright.
  review = coach.review("十", [line(305, 110, 298, 420), line(140, 255, 460, 245)])
  for sentence in review.advice() { Console.print(sentence) }
}

fn line(x: i32, y: i32, end_x: i32, end_y: i32) -> Stroke {
  [Point { x, y }, Point { x: end_x, y: end_y }]
}
```
```text
This is 十, drawn in the wrong order.
Your stroke 2 is out of order. It is stroke 1 of the model.
```

| Call | What it does |
|-|-|
| `coach.teach(name, strokes)` | Adds a model. It fails for a name that's taken, no strokes, or the same stroke twice. |
| `coach.recognize(attempt)` | Returns the likely `candidates` with their scores, and a `reading`: `:clear(name)`, `:near_tie(names)` or `:unreadable`. |
| `coach.review(name, attempt)` | Returns that `recognition`, with a `verdict`, a `score`, `feedback` and any `recut` for the character that was asked for. It fails if that wasn't taught. |
| `review.advice()` | Words a review in English. For another language, use its fields. |
| `coach.stroke_count(name)` | Returns a model's number of strokes, if it was taught. |

The first three fail with a `Problem`, and all refuse a stroke that has no points. demo/ is a short
lesson with 32 sample characters, which you can run with
`stet build demo/main.stet -o tmp/demo && tmp/demo`.

A review pairs the drawn strokes with the model's. Its `feedback` has each drawn stroke's model
stroke in `partners`, and lists the `missing`, `extra`, `misshapen`, `reversed` and `out_of_order`
ones, numbered from 0. If the pen was lifted in the wrong places, it also has a **recut**, which is
the learner's own ink, divided as the model is. Its verdict is the first of these that applies:

| Verdict | Meaning |
|-|-|
| `:wrong_lifts` | There's a recut: strokes are run together, or broken up. |
| `:unreadable` | No model fits well enough. |
| `:wrong_character` | Another model fits clearly better. |
| `:wrong_strokes` | Strokes are missing or extra. |
| `:misshapen` | All the strokes are there, but one is misshapen, or the score is too low. |
| `:wrong_order` | The right character, with strokes out of order. |
| `:wrong_direction` | The right character, with strokes reversed. |
| `:near_tie` | Nothing to correct, but it could be read as another character, as 力 and カ can. |
| `:correct` | Nothing to correct. |

## What's proved, and what's only tested
The compiler proves these rules for every call that returns. The words in italics are defined under
[The exact limits](#the-exact-limits).

**Scores and readings**
- Drawing the strokes in another order, or from their other ends, never changes the score, the
  candidates, which characters are named, whether there's a recut, or its score.
- An exact copy of a model gets a perfect score, has no faults and is passed as `:correct` or
  `:near_tie`, whatever else has been taught.
- The verdict is the first in the table above that applies. So an attempt is only passed if it was
  read as that character, the feedback lists no faults, and no stroke has a *flaw*.
- Each candidate is a taught model, with the score that a full comparison gives it. If the character
  that was asked for is *readable*, it's named, unless a candidate beats it by more than a near tie.
- A near tie is in order of *slips*, then score, then name, whether it comes from `recognize` or
  from a review for any character.
- The vector code measures the same distances as a plain sum of squares, in the nearer of the two
  directions, both before and after *lining up*.
- `teach` accepts any strokes that all have points, unless the name is taken, there are none, or two
  are the same once resampled. A refusal changes nothing.

**Strokes**
- Each drawn stroke is paired with a model stroke that no other has, or is marked as extra. The
  missing strokes are exactly the model's unpaired ones.
- The score comes from the distances of the pairs, and the feedback is about the same pairs. But an
  earlier tracing of a stroke may take the place of the one that was scored.
- No stroke is paired with one that it *lies across* or is a *stub* of, and a stroke that's *gone
  over* never counts as two, in any score or in the feedback.
- A stroke that *lies on* a model stroke isn't read as another that it fits *far worse*, unless it
  lies across the first, is a stub of it, or was found to have *drifted*.
- A stroke is paired with the model stroke that it lies on, if their slants and lengths allow that,
  and any other partner for either is ruled out or fits far worse. But an earlier tracing may take
  its place, it may be left out as a second tracing if it lies on another drawn stroke, and drift
  may move either.
- A stroke is called misshapen exactly when it's paired, has a flaw and isn't *excused*, and it's
  given the first flaw that applies. None is excused unless strokes are missing or extra.
- A stroke is called reversed exactly when it's paired, and fits clearly better once it's turned.
- The paired strokes that aren't called out of order are in the model's order, and none is called
  that if they're all in order.

**Recuts**
- There's only a recut if a stroke is missing, extra or misshapen, or doesn't fit *closely*. It's
  read as the character that was asked for. It scores more than the attempt does for that one, and
  leads the attempt's other candidates by more than a near tie.
- If a recut's strokes are handed in, they get the score and reading that it gave.
- An exact copy of the character that was asked for is never recut.

**Two rules are only proved if two shortcuts are right.** The sieve and the screen skip the models
that can't score enough, and it's only tested that they never skip one that does.
- `recognize` and `review` name exactly the models in a near tie with the best, list exactly the
  *likely* ones, and say `:unreadable` exactly when none is readable.
- An exact copy of another taught character is never recut.

**One thing is checked on every call that needs it.** When strokes tie or compete for a model
stroke, a library's solver pairs them. The call panics if that uses a stroke twice or leaves out a
pair that could be added, and the proofs about pairs, scores and copies rely on that check. Indexes
and arithmetic that aren't proved safe are checked as they run, too.

**The rest is only tested:**
- **That each stroke is read as the one that the learner meant.** The proofs start from the drawing
  once it's lined up. So a stroke that was left out may not be listed as missing, and a well copied
  one may be blamed for another's fault. Tests try unfinished characters, strays, and strokes that
  are gone over, at the wrong slant or out of place together.
- Resampling, and finding a stroke's length, bend and slant, which the proofs take as found.
- That the pairs are the best of those allowed, and that a stroke stays paired if it stops halfway
  or is up to 30 degrees off.
- That an exact second tracing always counts as going over, and that the earliest tracing is the one
  that's read.
- Finding which strokes have drifted, though it's proved that none has in an exact copy.
- That exact copies are the strokes that are excused, how short a stroke has to be never to be
  called reversed, and that no fewer strokes could be called out of order.
- Which strokes are *rings*, that where a ring begins changes no verdict or fault, and that an oval
  is cut into all of a box's strokes or none.
- **That a recut is ever found,** and that none is for a stroke that's left out, gone over or stray.
- That a recut is the learner's own ink with no stretch used twice, that its new strokes are paired,
  fit closely and aren't misshapen, and that it leads the models that aren't candidates too.
- A recut's `cuts`, `joins` and `feedback`, the order of the candidates and of the misshapen
  strokes, that no list has a name or a stroke twice, and the advice's words.
- That every answer equals that of a slow, plain version, which scores each model in full. That
  doesn't look for a recut, but judges the one that was found.

## Warnings
The limits were chosen with the demo's simulated learner, and **haven't been tried on real
handwriting**.

### For apps
- **Use a unit that makes a character 200 or more across.** Size, place and the pen's speed don't
  matter, but points are whole numbers.
- **Refuse ink that's tiny for its writing area.** Size comes from the ink, so a flick on an empty
  page would pass for 一.
- **Take the name to offer from the reading.** It puts the likelier character of a near tie first,
  while the `candidates` stay in order of score.

### For teachers
**Close the rings that you teach**, since one that's too open to count has to be begun where the
model's was, and left as open.

A score is a mean over the strokes, so unless one has a flaw that's listed below, it can be poor and
still be "written correctly". Look out for these yourself:
- A **zigzag, short or misplaced stroke**, such as a bar of 三 that stops a third of the way.
- A **small circle** in place of a dot or a short bar.
- A **loop that goes the wrong way**, as in は or ま. Only a whole stroke is called reversed.
- A **look-alike that wasn't taught**. A coach that knows 土 but not 士 will accept 士 as a slightly
  uneven 土, so teach the look-alikes too.
- A **loose second tracing**, beyond the limit for what's gone over, in place of its neighbor.

## The exact limits
Lengths here are on the samples' **grid** of 100. A character's **radius** is the root mean square
distance of its ink from its center. A resting pen's tremor is ignored up to a thirty-second of the
widest stroke, and more counts as ink. Strokes are resampled, and the drawing is **lined up**, or
moved and scaled to lie over the model, before they're paired.

### Scores and near ties
A shape score runs from 0 to 1000. A character is **readable** from 600, and an attempt is misshapen
below 850. A character is **likely** if it's within 100 of the best score, and in a **near tie** if
it's within 20.

A near tie names **the likelier character first**, in a reading and in the advice, whichever was
asked for. That's the one with the fewest **slips**. A slip is a stroke that the feedback would list
as reversed or as out of order if that character were asked for, and one that's both counts twice.
Missing, extra and misshapen strokes don't count. Equally many slips go by the higher score, and
then by name. So ink that slants halfway between ソ and ン is "ソ or ン" if the long stroke is swept
down, and "ン or ソ" if it's swept up.

### Slants and stubs
A stroke **lies across** a model stroke if their slants are **more than 60 degrees apart**. The two
are never paired, so a dot that slants the wrong way counts as one extra stroke and one missing, in
the score too. A slant is that of the straight line that fits the stroke best, to the nearest
degree. These have no slant, in an attempt or in a model, and so never lie across anything:
- A tap, or a **tiny dot**, which is shorter than a sixteenth of its character's radius. That's
  about 2 on the grid.
- A stroke that's less than one and a half times as long as it's wide, such as a ring.

A stroke is a **stub** of a model stroke if it's **under a quarter as long**, and the model stroke
is longer than a dot: over 0.6 of its character's radius, or about 18 on the grid. Those two are
never paired either. So a tap will do for a dot, but in place of a bar it's one extra stroke and one
missing, as long as the attempt has other, longer strokes. A length is the diagonal of the box
around a stroke, once the drawing is lined up.

### Misshapen strokes
A paired stroke that's drawn longer than a dot is **misshapen** if it has one of these flaws. It
stays paired, and no score or reading changes. `feedback.flaws` has the first that applies to each
drawn stroke, or none.

| Flaw | Meaning |
|-|-|
| `:too_long` | It's **over three times as long** as its model stroke. |
| `:too_straight` | It's straight, and its model stroke is bent. |
| `:too_bent` | It's bent, and its model stroke is straight. |

Take the farthest that the pen strays from the line between a stroke's ends, to the side or past an
end. The stroke is **straight** if that's under a tenth of its length, and **bent** if it's over a
third.

When strokes are missing or extra, lining up can go wrong, so a stroke that could be an exact copy
is then **excused**. That's one with the bend and the proportions of some model stroke, if laying it
over that one puts half or more of the drawn strokes on the model's.

### Reversed strokes
A paired stroke is **reversed** if turning it would take 80,000 or more off its distance. So a very
short stroke never is. That's one under 0.15 of its character's radius, or about 5 on the grid, if
its model stroke is as short. The limit falls as the model stroke gets longer, to about 2.5 for one
of 10 or more. A ring is measured by its circumference here.

### Rings
A **ring** is a stroke that goes once round the middle of its box, and **ends within about a fifth
of a turn of its start**. Exactly: with the box stretched to a square, the ends are within 0.6 of a
side. It also has to enclose over a fifth of its length squared, as an oval does up to about three
and a half times as long as it's wide. So の isn't one, nor is a dot drawn there and back. A ring may
begin anywhere, in an attempt or a model, and is reversed if it goes round the other way.
`feedback.rings` lists the paired strokes that are rings.

### Which stroke is which
Two strokes **lie on** each other if they're within about a twelfth of the character, or 8 on the
grid, with a difference in slant counting as distance. Take the nearest model stroke that a drawn
stroke may be paired with. The drawn stroke **copies** that one if it lies on it, or if no other
drawn stroke is nearer to it. A copy is never read as a model stroke that it fits **far worse**,
which is over five times as far away, or about a twelfth of the character farther. Nor is it pushed
onto another by a stroke that fits its model far worse. So one badly drawn stroke doesn't get its
neighbor blamed.

That rule gives way for like strokes that have **drifted** out of place together, if reading them in
their own places scores more. So the left dot of a voicing mark is the model's left dot, even if it
lands on the right one. Strokes are alike if one would fit the other closely (see below) once it's
moved onto it. They're together if the way from one to the next is the model's to within about 12,
and to within the gap between them, both as drawn and in the model.

Within those limits, the pairs with the highest score win. The ink can't always settle which stroke
is which:
- If a stroke that would be extra lies on a paired one, **the first drawn is read as the model's,
  and the later is extra**, unless the first can't be paired with that model stroke, or fits it far
  worse than one that it copies. So if stroke 1 of 士 is drawn upright, on top of stroke 2, it's read
  as stroke 2, and the real stroke 2 is called extra.
- Size and place come from the ink. If as many strokes are drawn as the model has, a long one that's
  far out of place can shift the others so much that they're misread. So can a far stray stroke
  that makes the ink over four times as large.
- Strokes that fit the model as well in two places, as one bar of 二 does, may be read as either.

A stroke is **gone over** if another lies on it, and they're **under a quarter as far apart** as the
two model strokes that they would stand for. That's about 3 on the grid for the dots of バ, 2 for the
bars of 護, and never over 8. The two tracings stand for one model stroke at most, in every
character's score too, and the later is extra. Strokes that the teacher drew as close together
count as two.

### Recuts
When a stroke is missing, extra or misshapen, or doesn't fit closely, a review looks for a
**recut**: the learner's own ink, divided as the model is. It may **cut** strokes that run model
strokes together, and **join** strokes that make one end to end, in any order and direction. It
counts only if, judged as an attempt:
- each stroke that it cut or joined is paired, fits closely and isn't misshapen,
- its reading names the character that was asked for, and
- it scores more than the attempt does for that one, and over 20 more than the attempt does for any
  other.

The advice is then about the recut. The review's own `score`, `recognition` and `feedback` are still
about the strokes as drawn. `review.recut` has these fields, whose numbers are those of the strokes
as drawn too:

| Field | Meaning |
|-|-|
| `strokes` | The ink to draw, in the order drawn. A join has the place and direction of its first stroke. |
| `score`, `reading` | What those strokes get as an attempt, so a near tie goes by their slips. |
| `cuts` | Each stroke that was cut, as `drawn`, and the `models` that it runs together. |
| `joins` | Each list of `drawn` strokes that were joined, and the `model` stroke that they make. |
| `feedback` | The faults that remain. A cut or joined stroke has no partner here, and isn't extra. |

These are its limits:

| Word | Limit |
|-|-|
| **Closely** | A distance of up to 40,000, which is an eighth of the character out of place, or about 12. |
| **Direct** | The pen's way between two pieces is dropped if it's up to 1.3 times as long as a straight line, plus about 2. Nothing else is dropped from a cut stroke, except where a closed stroke overshoots. |
| **Small** gap | Up to 0.45 of the character's radius, or about 13. It's bridged by a straight line. |
| **Small** overlap | Up to 0.6 of the radius, or about 18, and two thirds of either stroke. It's only kept once. |
| **Tap** | A stroke under a tenth of the radius, or about 3, is never joined. |

So that a shaky hand or a zigzag isn't recut by chance, a cut's pieces are each from about half to
twice as long as their model strokes. Their mean distance is under half of the whole stroke's from
any model stroke, and at most 20,000, with 8,000 added for each end where the pen doesn't turn. A
stroke that has over four fifths of its model's length is only joined if that halves the distance.

A box in one stroke may begin anywhere, and may be left open by a fifth of a side. A ring that's
**shut**, or closed to within about 4, is cut or joined in the same way wherever it was begun, and a
straight line bridges its gap. A rounded box that's left open by more than about 4 isn't well drawn,
and a few places for its gap can stop it from being cut.

**An oval for a box is cut into all of the box's strokes, or isn't cut**, because the cut of a
closed stroke doesn't count if it leaves out a model stroke that it goes along. Nor is an oval cut
if it's left open by over a sixteenth of a side, since the answer would depend on where its gap is.
An oval is a ring within a twentieth of a side from a circle, with its box stretched to a square.

No stroke is both cut and joined. The ink can't always settle where the pen should have been lifted.
The pen's way may be read as a missing stroke that it lies along, and a stray that carries on from a
short stroke may be joined to it.

In simulated writing, one wrong lift is named exactly over nine times in ten. Small strokes in
crowded characters do less well. bench/README.md has the figures.

### Speed and size
With 2,136 characters taught, an attempt took 0.18 ms on average, and the slowest took 9 ms.
bench/README.md has more.

A character of more than 32 strokes skips the sieve. If the attempt or the model has more than 100,
there's no recut, lining up makes no guesses, and no stroke is excused or read as drifted. The time
and memory of one fit grow with drawn strokes times model strokes, which test/full-size.stet
measures. Looking for a recut in 100 long scribbles takes most of a second. The package starts no
threads, and judging doesn't change a coach, so a caller's threads can share one.

## Changing the package
DESIGN.md says how it works, and where its claims and tests are. NOTES.md has the rules that must
always hold.
