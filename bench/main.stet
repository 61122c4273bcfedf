// Times a class's practice: 2,136 characters are taught, and then 10,000 attempts are judged, or as
// many as the argument says. It prints a digest of every answer, by which to compare two builds.

import random
import strokecoach { Coach }
import ./class

const model_count = 2136

fn main() {
  attempt_count = Env.args().first()?.to_int() else 10_000
  var rng = random.new(1)
  models = class.syllabus(model_count, edit rng)
  names = List.filled_by(model_count, at => "{at}")

  var coach = Coach.new(), start = Clock.monotonic()
  for at, model in models { coach.teach(names[at], model) }
  Log.line("taught {models.sum(model => model.size)} strokes: {Clock.monotonic() - start}")

  var spent = 0s, digest: u64 = 0
  for number in 0..attempt_count {
    target = rng.below(model_count)
    attempt = class.attempt(models, target, edit rng)
    start = Clock.monotonic()
    if number % 5 == 4 {
      recognition = coach.recognize(attempt)
      spent += Clock.monotonic() - start
      digest = mixed(digest, "{recognition}")
    } else {
      review = coach.review(names[target], attempt)
      spent += Clock.monotonic() - start
      digest = mixed(digest, "{review}")
    }
  }

  Log.line("judged {attempt_count} attempts: {spent}")
  Console.print("answers: {digest.hex(16)}")
}

fn mixed(digest: u64, answer: Str) -> u64 {
  var hash = digest
  for byte in answer.bytes { hash = (hash ^ u64(byte)) *% 0x100_0000_01b3 }
  hash
}
