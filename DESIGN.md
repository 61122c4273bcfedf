# How strokecoach works
This page is for the package's programmers. README.md explains the words that it uses, and NOTES.md
has the rules that must always hold.

## From ink to advice
1. Strokes are sorted into an order and direction of their own, so the pen's route can't affect a
   score (ink.stet).
2. Each is resampled to 16 positions and headings, as 64 small integers, and given a slant
   (sketch.stet). A ring is sampled from its bottom, wherever it was begun (ring.stet).
3. SIMD code measures every drawn stroke against every model stroke, both ways (band.stet).
4. The drawing is laid over the model (drawing.stet) by its clearest matches, and measured again
   (lineup.stet). If the numbers of strokes differ, it's also laid over by each guess at the longest
   stroke's partner. The fit that could score highest is kept. If all but the longest stroke are
   exact copies, and that fit mismatches them, they're laid over the model's instead.
5. The strokes are paired for the highest score (shape.stet, pairing.stet), leaving out the pairs
   that lie across each other (slant.stet), have a stub (stub.stet) or would part a copy from its
   model (copies.stet). They're paired again if like strokes have drifted (drift.stet), or two are
   tracings of one (tracings.stet).
6. The real order and direction are brought back for the feedback (links.stet, feedback.stet). The
   first tracing of a stroke takes its place (tracings.stet), and each pair's shape is judged
   (form.stet). That's also done for each character in a near tie, to count its slips (ties.stet).
7. If a stroke is unpaired or fits badly, a recut is looked for. Each stroke gets the walks that it
   may be followed by (page.stet, walk.stet, route.stet), which depend on whether it's a ring,
   closed, shut or an open oval (circuit.stet). The model is laid over the ink in a few likely ways
   (plan.stet, stencil.stet), to find the cuts and joins that fit best (cuts.stet, joins.stet).
   Those strokes then go through steps 1 to 6, to see if they count (lifts.stet).

Few models get as far as step 4, because two upper limits on the score rule out those that can't be
likely. The first takes 64 models at a time, and holds however the drawing is lined up (sieve.stet).
The second follows from step 3 (screen.stet). Neither changes an answer, so long as the screen tries
every overlay that step 4 does.

## Where the claims are
| File | What it has |
|-|-|
| strokecoach.stet | The claims of `teach`, `recognize` and `review` |
| promises.stet | Each rule that `review` claims, by subject |
| proved.stet | Laws that compare two calls, such as that order never changes a score |
| lineup.stet | The claim on `distances` that the vector code matches a plain loop |
| proofs/ | Most of the lemmas |

## Where the tests are
| File | What it tests |
|-|-|
| tests/SUBJECT.tests | One subject, as a caller sees it. A new rule's tests go here. |
| strokecoach.tests | What a coach refuses, and that its answers are the plain version's |
| MODULE.tests | The module beside it, from the inside |
| test/ | The built package, on the largest inputs and on README.md's example |

They share these helpers:

| File | What it has |
|-|-|
| ward.tests | Models by name, coaches that know them, and attempts with a stroke redrawn |
| generated.tests | Random characters, strokes and attempts |
| helpers.tests | Small things, such as enlarging a character |
| plain.tests | A slow, plain version of the coach. A change to the rules has to be made there too. |

plain.tests and the spec functions look like copies of the code that they check. **Keep them apart
from it**, or one mistake would change both.

To show that a change leaves the answers alone, compare the digest that bench/main.stet prints
before and after it.
