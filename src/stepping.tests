import random
import ./model

test "a step is taken and given in proportion to each cluster's distance from its goal" {
  expect advance([0, 12, 8], 0, [10, 5, 5], step: 4) == [4, 9, 7]
  expect advance([20, 0, 0], 0, [10, 3, 7], step: 4) == [16, 1, 3]
}

test "a tie goes to the first cluster, whether it gives or gets" {
  expect advance([4, 5, 0, 1], 0, [2, 3, 2, 3], step: 1) == [3, 5, 1, 1]
}

test "forced moves count toward the step, and all happen" {
  expect advance([6, 0], 4, [0, 10], step: 5) == [5, 5]
  expect advance([6, 0], 4, [0, 10], step: each(1, 4)) == [6, 4]
}

test "a step stops at the goal" {
  expect advance([9, 1], 0, [5, 5], step: each(4, 5, 1000)) == [5, 5]
  expect advance([5, 5], 0, [5, 5], step: 1) == [5, 5]
}

test "a step gives the model's counts" (seed: u64) {
  var rng = random.new(seed)
  (clusters, buckets) = (1 + rng.below(7), 1 + rng.below(60))
  forced = rng.below(buckets + 1) * rng.below(2)
  unforced = model.random_counts(edit rng, clusters, buckets - forced)
  goal = model.random_counts(edit rng, clusters, buckets)
  for step in 1..=buckets + 1 {
    expect advance(unforced, forced, goal, step) == model.after_step(unforced, goal, step)
  }
}
