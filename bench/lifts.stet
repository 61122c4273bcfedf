// Measures how often one wrong lift of the pen is named, in shaky copies of the 32 samples.

import random
import strokecoach { Coach }
import ../demo/characters
import ./wrong_lifts { Kind, WrongLift, is_named }

const tries_per_sample = 200

fn main() {
  var coach = Coach.new(), rng = random.new(1)
  for (name, model) in characters.all() { coach.teach(name, model) }
  for kind in Kind.all {
    Console.print(kind.about)
    samples = characters.all().filter(((_, model)) => model.size >= kind.min_strokes)
    for wobble in [0.0, 1.0, 1.5, 2.0] {
      var named = 0
      for (name, model) in samples {
        for _ in 0..tries_per_sample {
          wrong = WrongLift.of(kind, model, edit rng)
          if is_named(coach, name, wrong, wobble, edit rng) { named += 1 }
        }
      }

      percent = 100.0 * F64(named) / F64(samples.size * tries_per_sample)
      Console.print("  wobble {wobble.to_fixed(1)}: {percent.to_fixed(1)}% named")
    }
  }
}
