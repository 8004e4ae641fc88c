// Closing a gap with as few spots as possible.
import ./gaps { Stretch, has_next, is_spanned }
import ./survey { Distance, Width }

// The fewest of the `candidates` that would close `gap`, or none if even all of them wouldn't. From
// each sensor, this goes on to the furthest candidate that's in reach.
pub fn fewest_to_close(gap: Stretch, candidates: [Distance], limit: Width) -> List<Distance>? {
  claim (result is none) == (not is_spanned(gap, candidates, limit))
  claim if result is some(chosen) { is_fewest(chosen, gap, candidates, limit) }
  claim if result is some(chosen) { runs_across(chosen, gap) }

  var chosen = List<Distance>(), reached = gap.from
  while gap.to - reached > limit {
    invariant gap.from <= reached

    // The chosen spots are candidates inside the gap.
    invariant every spot in chosen { candidates.has(spot) and gap.surrounds(spot) }

    // They leave nothing too wide behind them.
    invariant every point in gap.from..reached { has_next(chosen, point, limit) }

    // Any other way of closing the gap takes at least as many spots to get this far.
    invariant every other: [Distance] {
      if closes(other, gap, candidates, limit) { chosen.size <= count_through(other, reached) }
    }

    next = try furthest_in_reach(candidates, reached, limit)

    // Any other way needs a spot in reach too, and none is further than this one.
    prove every other: [Distance] {
      if closes(other, gap, candidates, limit) {
        count_through(other, reached) < count_through(other, next)
      }
    } by {
      count_grows(other, reached, next)
    }

    chosen.push(next)
    reached = next
  }

  chosen
}

fn furthest_in_reach(candidates: [Distance], from: Distance, limit: Width) -> Distance? {
  claim (result is none) == (not has_next(candidates, from, limit))
  claim if result is some(furthest) {
    candidates.has(furthest)
      and from < furthest <= from + limit
      and every other in candidates { other <= furthest or other > from + limit }
  }

  candidates.filter(it => from < it <= from + limit).max()
}

// ## For the proof

pub spec fn is_fewest(
  chosen: [Distance],
  gap: Stretch,
  candidates: [Distance],
  limit: Width,
) -> Bool {
  closes(chosen, gap, candidates, limit) and every other: [Distance] {
    if closes(other, gap, candidates, limit) { chosen.size <= other.size }
  }
}

pub spec fn closes(chosen: [Distance], gap: Stretch, candidates: [Distance], limit: Width) -> Bool {
  is_spanned(gap, chosen, limit) and every spot in chosen { candidates.has(spot) }
}

// They're in order, with none twice, and all strictly inside the stretch.
pub spec fn runs_across(spots: [Distance], stretch: Stretch) -> Bool {
  every j, spot in spots {
    stretch.surrounds(spot) and every i in 0..j { spots[i] < spot }
  }
}

pub spec fn count_through(spots: [Distance], end: Int) -> Int { spots.count(spot => spot <= end) }

pub proof fn count_grows(spots: [Distance], from: Int, to: Int) {
  require from <= to
  claim count_through(spots, from) <= count_through(spots, to)
  claim if any spot in spots { from < spot <= to } {
    count_through(spots, from) < count_through(spots, to)
  }

  if spots.size > 0 { count_grows(spots[..spots.size - 1], from, to) }
}
