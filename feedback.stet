// Says which strokes are missing, extra, misshapen, reversed or out of order.

part proofs/feedback

import ./form { Flaw }

// Strokes are numbered from 0, in the order that the learner or the teacher drew them.
pub data Feedback {
  // For each drawn stroke, the model stroke that it's paired with, or none if it's extra.
  partners: List<Size?>,
  // For each drawn stroke, what's wrong with its shape, or none if it isn't misshapen.
  flaws: List<Flaw?>,
  // Model strokes that nothing was paired with.
  missing: List<Size>,
  // The rest are drawn strokes.
  extra: List<Size>,
  misshapen: List<Size>,
  reversed: List<Size>,
  // The paired strokes that are rings, and so have no end to start from.
  rings: List<Size>,
  // As few strokes as possible that, if they were moved, would leave the rest in order.
  out_of_order: List<Size>,
}

// The drawn stroke that was paired with some model stroke.
pub data Link { drawn: Size, is_reversed: Bool, is_ring: Bool, flaw: Flaw? }

// `links` has an item for each model stroke.
pub fn feedback_for(links: [Link?], drawn_count: Size) -> Feedback {
  claim result.accounts_for(drawn_count, links.size)
  claim is_in_order_without(result.partners, result.out_of_order)
  claim every drawn, partner in result.partners {
    if partner is some(model) { links[model]?.drawn == drawn }
  }

  claim every drawn, partner in result.partners {
    match partner {
      none => not result.reversed.has(drawn) and every link in links { link?.drawn != drawn }
      some(model) => links[model]?.is_reversed == result.reversed.has(drawn)
    }
  }

  claim result.lists_its_flaws()
  claim every drawn, partner in result.partners {
    if partner is some(model) and links[model] is some(link) { result.flaws[drawn] == link.flaw }
  }

  claim every drawn in result.reversed { drawn < drawn_count }
  claim if is_in_order_without(result.partners, []) { result.out_of_order.size == 0 }

  var partners = List<Size?>(), extra = List<Size>(), reversed = List<Size>()
  for drawn in 0..drawn_count {
    partner = links.find_where(link => link?.drawn == drawn)
    partners.push(partner)
    match partner {
      none => extra.push(drawn)
      some(model) => if links[model]?.is_reversed == true { reversed.push(drawn) }
    }
  }

  var missing = List<Size>()
  for model in 0..links.size {
    if not partners.has(model) { missing.push(model) }
  }

  flaws: List<Flaw?> = partners.map(partner => (try links[try partner]).flaw)
  var misshapen = List<Size>()
  for drawn, flaw in flaws {
    if flaw is not none { misshapen.push(drawn) }
  }

  Feedback {
    out_of_order: out_of_order(partners),
    partners,
    flaws,
    missing,
    extra,
    misshapen,
    reversed,
    rings: rings_among(links),
  }
}

fn rings_among(links: [Link?]) -> List<Size> {
  var rings = List<Size>()
  for each in links {
    if each is some(link) and link.is_ring { rings.push(link.drawn) }
  }

  rings.sorted()
}

// Returns a sentence for each fault, with strokes counted from 1 as a learner would.
pub fn Feedback.advice(self) -> List<Text> {
  var lines = @advice_on_missing()
  for drawn in 0..@partners.size { lines.append(@advice_on(drawn)) }
  lines
}

internal fn Feedback.advice_on_missing(self) -> List<Text> {
  @missing.map(model => "Stroke {model + 1} of the model is missing.")
}

internal fn Feedback.advice_on(self, drawn: Size) -> List<Text> {
  yours = "Your stroke {drawn + 1}"
  model = @partners[drawn] else return ["{yours} is extra."]
  var lines = List<Text>()
  if @flaws[drawn] is some(flaw) { lines.push("{yours} {complaint(flaw)}.") }
  if @reversed.has(drawn) {
    remedy = if @rings.has(drawn) { "Go round the other way." } else { "Start from its other end." }
    lines.push("{yours} is reversed. {remedy}")
  }

  if @out_of_order.has(drawn) {
    lines.push("{yours} is out of order. {@proper_place(drawn, model)}")
  }

  lines
}

// A stroke's proper number is no help if it has that already, so it's told which stroke to pass.
fn Feedback.proper_place(self, drawn: Size, model: Size) -> Text {
  if drawn != model { return "It is stroke {model + 1} of the model." }
  if @partners[..drawn].find_where(other => other is some(its) and its > model) is some(first) {
    return "It should come before your stroke {first + 1}."
  }

  last = @partners[drawn..].find_last_where(other => other is some(its) and its < model)
    else panic("a stroke is only out of order with another")
  "It should come after your stroke {drawn + last + 1}."
}

table complaint(flaw: Flaw) -> Str {
  :too_long     => "is too long"
  :too_straight => "should bend"
  :too_bent     => "should be straighter"
}

// Keeps the longest chain of strokes whose partners rise, and returns the other paired strokes. So
// one stroke that's drawn late isn't blamed on all those that it should have come before.
fn out_of_order(partners: [Size?]) -> List<Size> {
  claim is_in_order_without(partners, result)

  // Nothing is blamed if the strokes are in order.
  spec is_in_order = is_in_order_without(partners, [])
  claim if is_in_order { result.size == 0 }

  // The worth of the best chain that starts at each stroke.
  var chains = List.filled(partners.size, 0)
  for drawn, partner in reverse partners {
    invariant if is_in_order {
      every at in drawn..partners.size {
        partners[at] is none or chains[at] == worth_from(partners, at)
      }
    }

    model = partner else continue
    var rest = 0
    for later in drawn + 1..partners.size {
      invariant if is_in_order {
        rest == worth_from(partners, drawn + 1)
          or (rest == 0 and worth_from(partners, later) == worth_from(partners, drawn + 1))
      }

      if partners[later] is some(next) and next > model { rest = max(rest, chains[later]) }
    }

    chains[drawn] = worth(drawn, model, partners.size) + rest
  }

  var misplaced = List<Size>(), remaining = chains.max() else 0, last_kept = -1
  proof if is_in_order { longest_chain_has_all(partners, chains, remaining, 0) }
  for drawn, partner in partners {
    invariant if is_in_order {
      misplaced.size == 0
        and remaining == worth_from(partners, drawn)
        and every at in drawn..partners.size {
          if partners[at] is some(its) { its > last_kept }
        }
    }

    invariant is_in_order_without(partners[..drawn], misplaced)
    invariant every earlier in 0..drawn {
      if partners[earlier] is some(its) { its <= last_kept or misplaced.has(earlier) }
    }

    model = partner else continue
    if model > last_kept and chains[drawn] == remaining {
      remaining -= worth(drawn, model, partners.size)
      last_kept = model
    } else {
      misplaced.push(drawn)
    }
  }

  misplaced
}

// Between chains of one length, the better one keeps more strokes that have their model's number.
fn worth(drawn: Size, model: Size, stroke_count: Size) -> Int {
  stroke_count + 1 + Int(drawn == model)
}

// Each drawn stroke is either extra or has a model stroke to itself, and each model stroke is
// either paired or missing.
pub spec fn Feedback.accounts_for(self, drawn_count: Int, model_count: Int) -> Bool {
  @partners.size == drawn_count
    and (every drawn, partner in @partners { @extra.has(drawn) == (partner is none) })
    and (every drawn, partner in @partners {
      if partner is some(model) {
        model < model_count and every other in 0..drawn { @partners[other] != partner }
      }
    })
    and (every model in 0..model_count { @missing.has(model) == not @partners.has(model) })
    and (every drawn in @extra { drawn < drawn_count })
    and every model in @missing { model < model_count }
}

// Only a paired stroke can have a flaw, and those that do are the misshapen ones.
pub spec fn Feedback.lists_its_flaws(self) -> Bool {
  @flaws.size == @partners.size
    and (every drawn, flaw in @flaws { flaw is none or @partners[drawn] is not none })
    and (every drawn, flaw in @flaws { @misshapen.has(drawn) == (flaw is not none) })
    and every drawn in @misshapen { drawn < @flaws.size }
}

pub spec fn Feedback.is_faultless(self) -> Bool {
  @missing.size == 0
    and @extra.size == 0
    and @misshapen.size == 0
    and @reversed.size == 0
    and @out_of_order.size == 0
}

// The paired strokes that aren't listed were drawn in the model's order.
pub spec fn is_in_order_without(partners: [Size?], listed: [Size]) -> Bool {
  every later in 0..partners.size {
    every earlier in 0..later {
      if partners[earlier] is some(first) and partners[later] is some(second) {
        first < second or listed.has(earlier) or listed.has(later)
      }
    }
  }
}
