# Measurements
Run these commands from the package's folder.

## Speed
main.stet teaches 2,136 characters of 11 strokes on average, and then judges 10,000 attempts. Run it
with `stet build bench/main.stet -o tmp/bench && tmp/bench`. On one x86-64 core with AVX-512,
teaching took 16 ms and an attempt took 0.18 ms on average. The program peaked at 6.7 MB. A review
that didn't look for a recut took 0.04 ms. The others took 0.6 ms, and one in a hundred took over 4
ms. Those were nearly all scrawls or other characters, at up to 9 ms. Slips are only counted for a
near tie, of the attempt or its recut, at under 0.01 ms for each name.

## Wrong lifts
This is **how often one wrong lift is named exactly**, in 200 tries at each sample. The demo's
learner is ordinarily shaky, which means that each stroke and each corner strays by about 1.5 on the
grid. Small strokes in crowded characters do less well. To measure it, run
`stet build bench/lifts.stet -o tmp/lifts && tmp/lifts`.

| Wrong lift | Careful (1) | Ordinary (1.5) | Very shaky (2) |
|-|-|-|-|
| Two or three strokes run together in order | 100% | 99.9% | 99.8% |
| Any two run together, from either end | 99.7% | 99.5% | 98.9% |
| A stroke broken at a corner or near its middle | 99.0% | 96.8% | 92.7% |
