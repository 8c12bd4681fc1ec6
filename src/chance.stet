// Turns rates into whole animals.
import random { Rng }

// `part / whole` of a count, rounded up or down at random so that it's right on average. That lets
// a small rate act on a handful of birds.
pub fn share(edit rng: Rng, count: Size, part: Size, whole: Size) -> Size {
  require 0 < whole and part <= whole
  claim result <= count
  claim count * part - whole < result * whole < count * part + whole

  (count * part + rng.below(whole)) / whole
}

test "a share is exact when it can be" (seed: u32) {
  var rng = random.new(seed)
  expect [0, 1, 4].map(part => share(edit rng, 12, part, 4)) == [0, 3, 12]
}

test "a small share of one animal happens as often as it should" {
  var rng = random.new(1), times = 0
  for _ in 0..10_000 { times += share(edit rng, 1, 1, 10) }
  expect 900 < times < 1100
}
