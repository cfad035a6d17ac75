import ./examples { closed, reads }

test "a file, a helper or a further offset is new only once" {
  var familiar = Familiar.new()
  expect familiar.note(State { files: [reads("a", 10)] }) == :opened(reads("a", 10))
  expect familiar.note(State { files: [reads("a", 90)] }) == :reached(reads("a", 90))
  expect familiar.note(State { helpers: ["gs"] }) == :started("gs")
  expect familiar.note(State { files: [reads("a", 50)], helpers: ["gs"] }) is none
  expect familiar.note(State { files: [reads("a", 0)] }) == :reached(reads("a", 0))
}

test "closing an output isn't news" {
  expect Familiar.new().note(State { files: [closed("a", 10)] }) is none
}
