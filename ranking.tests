fn ranked(scores: [(Str, Int)]) -> Recognition {
  rank(scores.map(((name, score)) => Candidate { name, score }))
}

test "a lead of 20 is a near tie, and a lead of 21 is clear" {
  expect ranked([("未", 930), ("末", 950)]).reading == :near_tie(["末", "未"])
  expect ranked([("未", 929), ("末", 950)]).reading == :clear("末")
}

test "a tie of three names all three, and equal scores go by name" {
  expect ranked([("c", 990), ("b", 990), ("a", 980)]).reading == :near_tie(["b", "c", "a"])
}

test "a near tie at the edge of readable still names both" {
  expect ranked([("a", 600), ("b", 590)]).reading == :near_tie(["a", "b"])
}

test "nothing is named if nothing is close" {
  expect ranked([("a", 599)]) == Recognition { reading: :unreadable, candidates: [] }
  expect ranked([]).reading == :unreadable
}

test "the likely characters are within 100 of the best" {
  candidates = ranked([("a", 850), ("b", 849), ("c", 950)]).candidates
  expect candidates.map(each => each.name) == ["c", "a"]
}
