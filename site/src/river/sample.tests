test "every sample makes a border with no lakes yet" (seed: u64) {
  expect survey(seed).river().lakes.is_empty()
}
