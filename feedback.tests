import random

fn link(drawn: Size, is_reversed: Bool = false, flaw: Flaw? = none) -> Link? {
  Link { drawn, is_reversed, is_ring: false, flaw }
}

fn misplaced(order: [Size]) -> List<Size> { out_of_order(order.map(model => some(model))) }

// Tries every set of strokes, and returns the size of the largest that's in order.
fn plain_most_in_order(order: [Size]) -> Int {
  var most = 0
  for set in 0..1 << order.size {
    var kept = List<Size>()
    for at, model in order {
      if (set >> at) % 2 == 1 { kept.push(model) }
    }

    if kept.is_sorted() { most = max(most, kept.size) }
  }

  most
}

test "each kind of fault is found and worded" {
  feedback = feedback_for([link(3), link(0), none, link(2, true)], 4)
  expect feedback.partners == [1, none, 3, 0]
  expect feedback.missing == [2] and feedback.extra == [1]
  expect feedback.reversed == [2] and feedback.out_of_order == [3]
  expect feedback.advice() == [
    "Stroke 3 of the model is missing.",
    "Your stroke 2 is extra.",
    "Your stroke 3 is reversed. Start from its other end.",
    "Your stroke 4 is out of order. It is stroke 1 of the model.",
  ]
}

test "misshapen strokes are listed as they were drawn, and each one's shape is named first" {
  feedback = feedback_for(
    [link(2, true, :too_long), link(0, flaw: :too_bent), link(1, flaw: :too_straight)],
    3,
  )
  expect feedback.misshapen == [0, 1, 2]
  expect feedback.advice() == [
    "Your stroke 1 should be straighter.",
    "Your stroke 2 should bend.",
    "Your stroke 3 is too long.",
    "Your stroke 3 is reversed. Start from its other end.",
    "Your stroke 3 is out of order. It is stroke 1 of the model.",
  ]
}

test "a missing or extra stroke doesn't put the later ones out of order" {
  expect feedback_for([none, link(0), link(1)], 2).out_of_order.is_empty()
  expect feedback_for([link(1), link(2)], 3).out_of_order.is_empty()
}

test "one stroke that's early or late is the only one blamed" {
  expect misplaced([3, 0, 1, 2]) == [0]
  expect misplaced([1, 2, 3, 0]) == [3]
}

test "a stroke that has its proper number isn't blamed if another will do" {
  expect misplaced([2, 1, 0]) == [0, 2]
}

test "no fewer strokes could be blamed" (seed: u32) {
  var rng = random.new(seed)
  var order: List<Size> = List.filled_by(rng.below(8), at => at)
  rng.shuffle(edit order)
  expect misplaced(order).size == order.size - plain_most_in_order(order)
}

// Returns up to eight drawn strokes in any order, of which some may be extra and others missing.
fn any_feedback(edit rng: random.Rng) -> Feedback {
  var order: List<Size> = List.filled_by(rng.between(3, 8), at => at)
  rng.shuffle(edit order)
  kept = order.filter(_ => rng.chance(0.9))
  feedback_for(kept.map(drawn => if rng.chance(0.9) { link(drawn) } else { none }), order.size)
}

// It's given a number that it doesn't have, or else the farthest stroke that it has to pass.
test "every stroke that's out of order is told of a place to move to" (seed: u32) {
  var rng = random.new(seed)
  for found in List.filled_by(20, _ => any_feedback(edit rng)) {
    for drawn in found.out_of_order {
      model = found.partners[drawn] else panic("a stroke that's out of order is paired")
      crossed = List.filled_by(found.partners.size, at => at).filter(at => {
        found.partners[at] is some(its) and (at - drawn) * (its - model) < 0
      })

      place: Text = if model != drawn {
        "is stroke {model + 1} of the model"
      } else if crossed[0] < drawn {
        "should come before your stroke {crossed[0] + 1}"
      } else {
        "should come after your stroke {crossed[crossed.size - 1] + 1}"
      }

      expect found.advice().has("Your stroke {drawn + 1} is out of order. It {place}.")
    }
  }
}
