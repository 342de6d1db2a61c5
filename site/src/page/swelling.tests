test "a swelling starts nearly flat, overshoots, and ends at its true size" {
  expect 0.0 < bounced(0.0) < 0.05
  expect 1.0 < bounced(0.65) < 1.2
  expect bounced(1.0) == 1.0
}
