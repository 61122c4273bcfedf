# strokecoach

A Stet package that compares handwritten Japanese characters with a teacher's models, stroke by
stroke. It tells a wrong character from the right one drawn in the wrong order, and says which
strokes are missing, extra, reversed or out of order.

## Using it
Add it to your program with `stet add PATH/TO/THIS/FOLDER local/strokecoach`.

```stet
import local/strokecoach { Coach, Point, Stroke }

fn main() {
  // The teacher's 十: the level stroke, and then the upright one.
  var coach = Coach.new()
  coach.teach("十", [line(10, 45, 90, 45), line(50, 10, 50, 90)])

  // The learner writes it larger, and starts with the upright.
  review = coach.review("十", [line(305, 110, 298, 420), line(140, 255, 460, 245)])
  for sentence in review.advice() { Console.print(sentence) }
}

fn line(x: i32, y: i32, end_x: i32, end_y: i32) -> Stroke {
  [Point { x, y }, Point { x: end_x, y: end_y }]
}
```
```text
This is 十, drawn in the wrong order.
Your stroke 2 is out of order. It is stroke 1 of the model.
```

A stroke is the list of points from pen down to pen up. Size, place and the pen's speed don't
matter, but points are whole numbers, so use a unit that makes a character 100 or more across.
**Teach the look-alikes too.** A coach that knows 土 but not 士 will accept 士 as a slightly
uneven 土.

| Call | What it does |
|-|-|
| `coach.teach(name, strokes)` | Adds a model. It fails for a name that's taken, no strokes, or the same stroke twice. |
| `coach.recognize(attempt)` | Returns the likely `candidates` with their scores, and a `reading`: `:clear(name)`, `:near_tie(names)` or `:unreadable`. |
| `coach.review(name, attempt)` | Returns that `recognition`, with a `verdict`, a `score` and `feedback` for the character that was asked for. It fails if that wasn't taught. |
| `review.advice()` | Words a review in English. For another language, use its fields. |
| `coach.stroke_count(name)` | Returns a model's number of strokes, if it was taught. |

The first three fail with a `Problem`, and all refuse a stroke that has no points.

A shape score runs from 0 to 1000. A character is likely if it's within 100 of the best score, and
in a near tie if it's within 20. `feedback` has each drawn stroke's model stroke in `partners`, and
lists of the `missing`, `extra`, `reversed` and `out_of_order` ones, numbered from 0. The verdict is
the first of these that applies:

| Verdict | Meaning |
|-|-|
| `:unreadable` | No model scores 600. |
| `:wrong_character` | Another model fits clearly better. |
| `:wrong_strokes` | Strokes are missing or extra. |
| `:misshapen` | All the strokes are there, but the score is below 850. |
| `:wrong_order` | The right character, with strokes out of order. |
| `:wrong_direction` | The right character, with strokes reversed. |
| `:near_tie` | Nothing to correct, but it could be read as another character, as 力 and カ can. |
| `:correct` | Nothing to correct. |

A stroke **lies across** a model stroke if their slants are **more than 60 degrees apart**. The two
are never paired, so a dot that slants the wrong way counts as one extra stroke and one missing, in
the score too. A slant is that of the straight line that fits the stroke best, to the nearest
degree. These have no slant, in an attempt or in a model, and so never lie across anything:
- A tap, or a **tiny dot**, which is shorter than a sixteenth of its character's radius (the root
  mean square distance of the ink from its center). That's about 2 on the samples' grid of 100.
- A stroke that's less than one and a half times as long as it's wide, such as a ring.

Two strokes **lie on** each other if they're within about a twelfth of the character, or 8 on that
grid, with a difference in slant counting as distance. Take the nearest model stroke that a drawn
stroke doesn't lie across. The drawn stroke **copies** that one if it lies on it, or if no other
drawn stroke is nearer to it. A copy is never read as a model stroke that it fits **far worse**,
which is over five times as far away, or about a twelfth of the character farther. Nor is it pushed
onto another by a stroke that fits its model far worse. So one badly drawn stroke doesn't get its
neighbor blamed. Within those limits, the pairs with the highest score win. The ink can't always
settle which stroke is which:
- If a stroke that would be extra lies on a paired one, **the first drawn is read as the model's,
  and the later is extra**, unless the first lies across that model stroke or fits it far worse than
  one that it copies. So if stroke 1 of 士 is drawn upright, on top of stroke 2, it's read as stroke
  2, and the real stroke 2 is called extra.
- Size and place come from the ink. In a character of a few strokes, a long one that's far out of
  place can shift the others so much that they're misread.

A **very short stroke** is never called reversed. That's one under 0.15 of its character's radius,
or about 5 on the grid, if its model stroke is as short. The limit falls as the model stroke gets
longer, to about 2.5 for one of 10 or more.

demo/ is a short lesson with 32 sample characters. Build and run it with
`stet build demo/main.stet -o tmp/demo && tmp/demo`.

## How it works
1. Strokes are sorted into an order and direction of their own, so the pen's route can't affect a
   score (ink.stet).
2. Each is resampled to 16 positions and headings, as 64 small integers, and given a slant
   (sketch.stet).
3. SIMD code measures every drawn stroke against every model stroke, both ways (band.stet).
4. The drawing is laid over the model by its clearest matches and measured again (shape.stet), and
   the strokes are paired for the highest score (pairing.stet), leaving out the pairs that lie
   across each other (slant.stet) or would part a copy from its model (copies.stet).
5. The real order and direction are brought back for the feedback (feedback.stet).

Few models get as far as step 4, because two upper limits on the score rule out those that can't be
likely. The first takes 64 models at a time, and holds however the drawing is lined up (sieve.stet).
The second follows from step 3 (screen.stet). Neither changes an answer.

## Speed
bench/ teaches 2,136 characters of 11 strokes on average, and then judges 10,000 attempts. Run it
with `stet build bench/main.stet -o tmp/bench && tmp/bench`. On one x86-64 core, teaching took 13 ms
and an attempt took 0.04 ms on average with AVX-512, or 0.09 ms without it. The whole program peaked
at 5.6 MB. A scrawl takes about five times the average, since fewer models can be ruled out.

A character of more than 32 strokes skips the sieve. The time and memory of one comparison grow with
drawn strokes times model strokes, which test/full-size.stet measures. The package starts no
threads, and judging doesn't change a coach, so a caller's threads can share one.

## What's proved
These hold for every call that returns.
- In a review, each drawn stroke is either paired with a model stroke that no other has, or marked
  as extra. The missing strokes are exactly the model's unpaired ones. Choosing the best of the
  allowed pairs is only tested, against a search of every pairing.
- A review never pairs two strokes whose slants are more than 60 degrees apart. Finding a stroke's
  slant, or that it has none, is only tested, as is that strokes up to 30 degrees off stay paired.
- A review never reads a stroke that lies on a model stroke, and not across it, as another that it
  fits far worse. That goes by the distances after lining up. Lining up is only tested, as is that
  the copy then keeps its own model, so that one stroke at the wrong slant gets no other blamed.
- Reordering an attempt's strokes, or drawing any from their other ends, changes neither its score,
  nor the candidates and their scores, nor the reading.
- Among the scored models, if any reaches 600, the reading names exactly those within 20 of the
  best. That the models skipped for speed couldn't have been among them is only tested.
- The paired strokes that aren't listed as out of order are in the model's order. That no fewer
  could be listed is only tested.
- A review is only `:correct` or `:near_tie` if the attempt was read as that character and the
  feedback lists no faults. It's `:wrong_character` or `:unreadable` exactly when the attempt wasn't
  read as that character.

That the SIMD distances equal a plain sum of squares, taken in the nearer of the two directions, is
**only tested**. So is that every answer equals that of the plain version in plain.tests, which
scores each model in full. A change to the rules has to be made there too.

Also only tested are resampling, finding reversed strokes, the wording of advice, and that an exact
copy scores 1000 with nothing to correct. Indexes and arithmetic that aren't proved safe are checked
at run time. The thresholds were chosen with the demo's simulated learner, and **haven't been tried
on real handwriting**.
