// Decides whether the proposed cuts and joins make a recut, and words it by the strokes as drawn.

part of strokecoach

// A stroke of a recut, and the arranged strokes that it came from.
type Strand { ink: Stroke, sources: List<Source>, is_changed: Bool }

// A recut of arranged strokes. Nothing about the pen's route has reached it.
type Division { strands: List<Strand>, score: Score, reading: Reading }

// One lift too many and one too few can leave every stroke paired, but some of them fit badly.
fn Attempt.may_have_wrong_lifts(self, model: Character, own: Comparison) -> Bool {
  own.pairs.size < max(@forms.size, model.forms.size)
    or own.pairs.any(pair => not @fits_well(pair.drawn, model, pair.model, own))
}

// Returns whether stroke `i` fits model stroke `j` closely, and isn't misshapen.
fn Attempt.fits_well(self, i: Size, model: Character, j: Size, comparison: Comparison) -> Bool {
  comparison.allowed.at(i, j) <= max_close_distance and @flaw(i, model, j, comparison) is none
}

// Returns the recut of an attempt at model `number`, if one counts. `recognition` is the attempt's.
fn Coach.division(
  self,
  number: Size,
  arranged: [Stroke],
  drawn: Drawing,
  own: Comparison,
  recognition: Recognition,
) -> Division? {
  claim if result is some(found) {
    found.reading.names(@models.key_at(number))
      and found.score > own.score
      and leads_the_others(found.score, @models.key_at(number), recognition)
  }

  claim if result is some(found) and Drawing.of(sketch_of(inks_of(found.strands))) returns divided {
    @is_true((number, found.score), divided)
      and found.reading == @recognition(divided, (number, found.score)).reading
  }

  model = @models.value_at(number)
  strands = try fitting_strands(arranged, model, own.pairs)
  divided = Drawing.of(sketch(arrange(inks_of(strands))))
  score = shape.compare(divided, model.shape).score
  if score <= own.score { return none }
  reading = @recognition(divided, (number, score)).reading
  if not reading.names(@models.key_at(number)) { return none }
  if @has_rival(number, drawn, recognition, score - tie_margin) { return none }
  Division { strands, score, reading }
}

// An attempt gets this score for model `number`, and this reading.
spec fn Coach.gives(self, number: Int, drawn: Attempt, score: Score, reading: Reading) -> Bool {
  @is_true((number, score), drawn.shape)
    and @fewest_slips_first(@recognition(drawn.shape, (number, score)).reading, drawn) == reading
}

spec fn leads_the_others(score: Int, target: Str, recognition: Recognition) -> Bool {
  every other in recognition.candidates { other.name == target or score > other.score + 20 }
}

// Returns whether a drawing scores `min_score` for any model but `number`. The candidates go low
// enough to show that, since `min_score` is never over 20 below the drawing's score for `number`.
fn Coach.has_rival(
  self,
  number: Size,
  drawn: Drawing,
  recognition: Recognition,
  min_score: Int,
) -> Bool {
  name = @models.key_at(number)
  if recognition.candidates.any(each => each.name != name and each.score >= min_score) {
    return true
  }

  if recognition.reading is not :unreadable or min_score >= min_readable_score { return false }

  // An unreadable drawing has no candidates, but may come near to a recut that's barely readable.
  var screen = Screen.new()
  for other in 0..@models.size {
    model = @models.value_at(other).shape
    if other == number or not screen.passes(drawn, model, min_score, []) { continue }
    if shape.score_if_at_least(drawn, model, min_score) is not none { return true }
  }

  false
}

// Makes the proposed changes, less any that turn out not to fit. Returns none if none is left.
fn fitting_strands(arranged: [Stroke], model: Character, pairs: [Pair]) -> List<Strand>? {
  if arranged.is_empty() or max(arranged.size, model.forms.size) > max_recut_strokes { return none }
  slots = List.filled_by(
    model.forms.size,
    at => Slot.of(model.shape.strokes[at].trace(), model.forms[at].is_ring),
  )
  var changes = propose(arranged, slots, pairs)
  while not changes.is_empty() {
    strands = strands_of(arranged, changes)
    divided = attempt_of(inks_of(strands))
    comparison = shape.compare(divided.shape, model.shape)
    misfit = List.filled_by(strands.size, i => i).find_where(i => {
      strands[divided.origins[i].index].is_changed and not divided.fits(i, model, comparison)
    })

    sources = misfit.map(i => strands[divided.origins[i].index].sources)
      else changes.first_where(change => lacks_a_side(change, comparison.pairs))?.sources
      else return strands
    changes.retain(change => change.sources != sources)
  }

  none
}

fn lacks_a_side(change: Change, pairs: [Pair]) -> Bool {
  change.sides.any(side => not pairs.any(pair => pair.model == side))
}

// Returns whether stroke `i` is paired, fits closely and isn't misshapen.
fn Attempt.fits(self, i: Size, model: Character, comparison: Comparison) -> Bool {
  Comparison { pairs, allowed, .. } = comparison
  j = pairs.first_where(pair => pair.drawn == i)?.model else return false

  // If it's gone over, then whether it's the one that's paired would depend on which came first.
  for other in 0..@origins.size {
    is_spare = allowed.allows(other, j) and not pairs.any(pair => pair.drawn == other)
    if is_spare and @shape.lies_on(other, i) { return false }
  }

  @fits_well(i, model, j, comparison)
}

fn strands_of(arranged: [Stroke], changes: [Change]) -> List<Strand> {
  var strands = changes.flat_map(change => {
    change.pieces.map(piece => Strand {
      ink: piece.line.own_ink(),
      sources: change.sources,
      is_changed: true,
    })
  })

  for drawn, ink in arranged {
    if changes.any(change => change.sources.any(source => source.drawn == drawn)) { continue }
    strands.push(Strand { ink, sources: [Source { drawn, is_turned: false }], is_changed: false })
  }

  strands
}

fn inks_of(strands: [Strand]) -> List<Stroke> { strands.map(strand => strand.ink) }

fn attempt_of(strokes: [Stroke]) -> Attempt {
  Attempt.of(strokes) catch _ { panic("a recut's strokes have points") }
}

// A strand as the pen drew it. `place` puts the pieces of one stroke in order.
type Penned { ink: Stroke, drawn: List<Size>, place: Int, is_changed: Bool }

// A join goes the way of the first drawn of its strokes.
fn Strand.as_penned(self, at: Size, origins: [Origin]) -> Penned {
  claim result.ink == @ink or result.ink == @ink.reversed()

  first = @sources.min_by(source => origins[source.drawn].index) else panic("a strand has a source")
  is_turned = first.is_turned != origins[first.drawn].is_turned
  drawn: List<Size> = @sources.map(source => origins[source.drawn].index)
  Penned {
    ink: if is_turned { @ink.reversed() } else { @ink },
    drawn: drawn.sorted(),
    place: if is_turned { -at } else { at },
    is_changed: @is_changed,
  }
}

// Brings order and direction back.
fn Division.recut(self, origins: [Origin], model: Character, coach: Coach) -> Recut {
  claim result.score == @score
  claim if Attempt.of(result.strokes) returns divided {
    result.reading == coach.fewest_slips_first(@reading, divided)
  }

  claim arrange(result.strokes) == arrange(inks_of(@strands))

  var penned = List.filled_by(@strands.size, at => @strands[at].as_penned(at, origins))
  spec unsorted = penned
  penned.sort_by(each => (each.drawn[0], each.place))
  strokes = penned.map(each => each.ink)
  proof ink.order_is_forgotten(strokes, unsorted.map(each => each.ink))
  proof ink.direction_is_forgotten(inks_of(@strands), unsorted.map(each => each.ink))
  divided = attempt_of(strokes)
  faults = divided.feedback(model, shape.compare(divided.shape, model.shape))
  (cuts, joins) = cuts_and_joins(penned, faults.partners)
  Recut {
    strokes,
    score: @score,
    reading: coach.fewest_slips_first(@reading, divided),
    cuts,
    joins,
    feedback: remaining(faults, penned, origins.size, model.origins.size),
  }
}

fn cuts_and_joins(penned: [Penned], partners: [Size?]) -> (List<Cut>, List<Join>) {
  var cuts = Map<Size, List<Size>>(), joins = List<Join>()
  for at, each in penned {
    if not each.is_changed { continue }
    model = partners[at] else panic("a stroke that was cut or joined is paired")
    match each.drawn {
      [drawn] => cuts.get_or_insert(drawn, []).push(model)
      else => joins.push(Join { drawn: each.drawn, model })
    }
  }

  (cuts.map((drawn, models) => Cut { drawn, models: models.sorted() }), joins)
}

// Numbers a recut's faults by the drawn strokes, and judges order by those that weren't changed.
fn remaining(faults: Feedback, penned: [Penned], drawn_count: Size, model_count: Size) -> Feedback {
  var links = List<Link?>.filled(model_count, none)
  for at, each in penned {
    if not each.is_changed and faults.partners[at] is some(model) {
      links[model] = Link {
        drawn: each.drawn[0],
        is_reversed: faults.reversed.has(at),
        is_ring: faults.rings.has(at),
        flaw: faults.flaws[at],
      }
    }
  }

  Feedback {
    ..feedback_for(links, drawn_count),
    missing: faults.missing,
    extra: faults.extra.map(at => penned[at].drawn[0]),
  }
}
