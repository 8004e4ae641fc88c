const sample_gap = Stretch { from: 1_000, to: 2_000 }

test "spots that aren't needed are passed over" {
  expect fewest_to_close(sample_gap, [1_200, 1_500, 1_800], 500) == [1_500]
  expect fewest_to_close(sample_gap, [1_800, 1_200, 1_501, 900, 2_100], 500) == [1_200, 1_501]
  expect fewest_to_close(sample_gap, [1_500], 1_000) == []
}

test "a gap can't be closed if any step is too long, even the last" {
  expect fewest_to_close(sample_gap, [], 500) is none
  expect fewest_to_close(sample_gap, [1_501], 500) is none
  expect fewest_to_close(sample_gap, [1_499], 500) is none
}

// Each bit says whether there's a spot at one of the meters from 1 to 8.
fn spots_in(bits: Int) -> List<Distance> {
  var spots = List<Distance>()
  for meter in 1..=8 {
    if (bits >> (meter - 1)) & 1 == 1 { spots.push(meter) }
  }

  spots
}

fn is_closed_by(spots: [Distance], limit: Width) -> Bool {
  gaps.wide_gaps(9, spots, limit).is_empty()
}

test "on every line of 9 m, it takes as few spots as trying each subset does" {
  limit: Width = each(1, 2, 3, 4, 8)
  for bits in 0..256 {
    var sizes = List<Int>()
    for subset in 0..256 {
      if subset & bits == subset and is_closed_by(spots_in(subset), limit) {
        sizes.push(spots_in(subset).size)
      }
    }

    found = fewest_to_close(Stretch { from: 0, to: 9 }, spots_in(bits), limit)
    expect found.map(it => Int(it.size)) == sizes.min()
    if found is some(chosen) { expect is_closed_by(chosen, limit) }
  }
}
