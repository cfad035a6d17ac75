test "the time between samples varies by a quarter either way, and averages the interval" {
  gaps = List.filled_by(2000, _ => jittered(200ms).ms())
  expect gaps.min() == 150 and gaps.max() == 250
  expect 197 <= gaps.sum() / gaps.size <= 203
}
