// How the line stands for a survey's period, and what would close its gaps.
part plan_proofs

import ./fewest { closes, fewest_to_close, is_fewest, runs_across }
import ./gaps { Stretch, has_next, is_spanned, is_wide_gap, wide_gaps }
import ./period { Period }
import ./permission { Standing }
import ./spot { LineSpot }
import ./survey { Distance, Survey, Width }

// A gap between usable spots that's too wide. `to_ask` has the fewest unanswered spots that would
// close it, or is none if it's blocked.
pub data Gap { stretch: Stretch, to_ask: List<Distance>? }

// The `holes` would be too wide even if every unanswered spot were allowed.
pub data Plan { gaps: List<Gap>, holes: List<Stretch> }

pub type Verdict = ready | waiting | blocked

pub fn Plan.new(survey: Survey, spots: [LineSpot]) -> Plan {
  spec allowed = distances(spots, survey.period, :usable)
  spec open = distances(spots, survey.period, :unanswered)
  claim result.gaps.map(gap => gap.stretch) == wide_gaps(survey.length, allowed, survey.gap_limit)
  claim result.holes == wide_gaps(survey.length, allowed + open, survey.gap_limit)
  claim every gap in result.gaps {
    match gap.to_ask {
      some(chosen) =>
        is_fewest(chosen, gap.stretch, open, survey.gap_limit) and runs_across(chosen, gap.stretch)
      none => not is_spanned(gap.stretch, open, survey.gap_limit)
    }
  }

  usable = distances(spots, survey.period, :usable)
  unanswered = distances(spots, survey.period, :unanswered)
  Plan {
    gaps: wide_gaps(survey.length, usable, survey.gap_limit).map(stretch => Gap {
      stretch,
      to_ask: fewest_to_close(stretch, unanswered, survey.gap_limit),
    }),
    holes: wide_gaps(survey.length, usable + unanswered, survey.gap_limit),
  }
}

pub fn distances(spots: [LineSpot], period: Period, standing: Standing) -> List<Distance> {
  claim every distance: Distance {
    result.has(distance) == any spot in spots {
      spot.distance == distance and spot.standing(period) == standing
    }
  }

  spots.filter(spot => spot.standing(period) == standing).map(spot => spot.distance)
}

pub fn Plan.verdict(self) -> Verdict {
  if @gaps.is_empty() { return :ready }
  if @gaps.any(gap => gap.to_ask is none) { :blocked } else { :waiting }
}

pub fn Plan.holes_in(self, gap: Gap) -> List<Stretch> {
  @holes.filter(hole => gap.stretch.from <= hole.from and hole.to <= gap.stretch.to)
}

// The spots to ask for, in all the gaps that aren't blocked.
pub fn Plan.to_ask(self) -> List<Distance> { @gaps.flat_map(gap => gap.to_ask else []) }

// The usable and unanswered spots that have no stand-in, so that a refusal there would open a hole
// or widen one.
pub fn critical_spots(survey: Survey, spots: [LineSpot]) -> Set<Distance> {
  hopeful = (
    distances(spots, survey.period, :usable) + distances(spots, survey.period, :unanswered)
  ).sorted()
  var critical = Set<Distance>()
  for i, distance in hopeful {
    previous = if i == 0 { 0 } else { hopeful[i - 1] }
    next = hopeful.get(i + 1) else survey.length
    if previous < distance < next and next - previous > survey.gap_limit { critical.add(distance) }
  }

  critical
}
