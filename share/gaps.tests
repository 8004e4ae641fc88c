// The gaps of over 300 m in a line of 1,000 m.
fn gaps_between(sensors: [Distance]) -> List<(Int, Int)> {
  wide_gaps(1_000, sensors, 300).map(gap => (Int(gap.from), Int(gap.to)))
}

test "a gap that's exactly at the limit is within it" {
  expect gaps_between([300, 600, 700]) == []
  expect gaps_between([300, 601, 700]) == [(300, 601)]
}

test "the gaps at both ends count" {
  expect gaps_between([301, 500, 699]) == [(0, 301), (699, 1_000)]
  expect gaps_between([0, 1_000]) == [(0, 1_000)]
  expect gaps_between([]) == [(0, 1_000)]
}

test "sensors may be out of order, repeated or past the end" {
  expect gaps_between([900, 100, 5_000, 100, 400]) == [(400, 900)]
}

test "gaps are listed once each, from the start of the line" {
  expect gaps_between([650, 310, 650, 310]) == [(0, 310), (310, 650), (650, 1_000)]
}

expect Stretch { from: 100, to: 700 }.sensors_needed(300) == 1
expect Stretch { from: 100, to: 701 }.sensors_needed(300) == 2
