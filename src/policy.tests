const noon = Moment.from_seconds(1_800_000_000)

fn aged(number: versions.Number, age: Duration) -> Version {
  Version { number, published: noon - age }
}

test "a version expires just after the age limit" {
  policy = Policy { max_age: 1h }
  expect policy.next_removal([aged(1, 1h)], noon, 0) is none
  expect policy.next_removal([aged(1, 1h)], noon + 1ms, 0)
    == Removal { version: aged(1, 1h), reason: :too_old }
}

test "the oldest version goes when the store is a byte too large" {
  policy = Policy { max_size: 100 }
  unsorted = [aged(5, 1h), aged(2, 1h), aged(9, 1h)]
  expect policy.next_removal(unsorted, noon, 100) is none
  expect policy.next_removal(unsorted, noon, 101)
    == Removal { version: aged(2, 1h), reason: :over_size }
  expect policy.next_removal([], noon, 101) is none
}

test "a version that's dated in the future can only go for its size" {
  candidates = [aged(1, 24h * -365), aged(2, 2h)]
  policy = Policy { max_age: 0s, max_size: 100 }
  expect policy.next_removal(candidates, noon, 101)?.version == candidates[1]
  expect policy.next_removal(candidates[..1], noon, 100) is none
  expect policy.next_removal(candidates[..1], noon, 101)?.reason == :over_size
}
