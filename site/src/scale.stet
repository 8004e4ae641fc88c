// Where things go in a drawing.

// To a hundredth of one percent.
pub fn percent(part: Int, whole: Int) -> F64 { (F64(part) * 10_000.0 / F64(whole)).round() / 100.0 }

// Up to `most` round distances to label. One that's too near the end for its label is left out.
pub fn ticks(length: Int, most: Int) -> List<Int> {
  step = round_step(length.ceil_div(most))
  List.filled_by((length + step / 3) / step, i => i * step)
}

// The first of 1, 2, 5, 10, 20, 50 and so on that's at least `least`.
fn round_step(least: Int) -> Int {
  var power = 1
  while power * 5 < least { power *= 10 }
  if power >= least { power } else if power * 2 >= least { power * 2 } else { power * 5 }
}

expect percent(550, 3_000) == 18.33
expect ticks(3_000, 7) == [0, 500, 1_000, 1_500, 2_000, 2_500]
expect ticks(4_100, 7) == [0, 1_000, 2_000, 3_000]
expect ticks(2, 7) == [0, 1]
