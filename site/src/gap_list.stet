// Each gap that's too wide, and what would close it.
import messages
import ../../share/gaps { first_new_spot }
import ../../share/plan { Gap, Plan, critical_spots }
import ../../share/spot { LineSpot }
import ../../share/survey { Survey }
import ./standing { Mark }
import ./words

table Say                                  | text: Literal? {
  no_gaps                                  | `No gap is too wide.`
  between(start: Text, end: Text)          | `{start} to {end}`
  width(width: Text, excess: Text)         | `{width} wide, which is {excess} over the limit`
  approvals(count: Int)                    | `{count, plural, one {# approval closes it} other {# approvals close it}}`
  blocked                                  | `Blocked`
  hole(start: Text, end: Text, count: Int) | `There's nobody left to ask between {start} and {end}. That takes at least {count, plural, one {# new spot} other {# new spots}}, unless the dates or the answers change.`
  add_at(distance: Text)                   | `Add a spot at {distance}`
  critical                                 | `No stand-in`
  critical_tip                             | `If this spot is refused, the line is blocked.`
  only(dates: Text)                        | `Only {dates}`
  refused                                  | `Refused`
}

Say is translated

// `on.open` gets a spot's id, and `on.add` a distance at which a new spot would help.
pub view GapList(survey: Survey, spots: List<LineSpot>, plan: Plan, on.open: Text, on.add: Int) {
  live critical = critical_spots(survey, spots)
  live listed = spots.map(spot => spot.distance)

  if plan.gaps.is_empty() { <p class="empty">{say(:no_gaps)}</p> }
  <div class="gaps">
    for gap in plan.gaps key gap.stretch.from {
      <div class="card stack" class.blocked={gap.to_ask is none}>
        <GapHeading gap={gap} limit={survey.gap_limit}/>
        for spot in spots if (gap.to_ask else []).has(spot.distance) {
          <SpotLine
            spot={spot}
            survey={survey}
            is_critical={@critical.has(spot.distance)}
            on.open={on.open(spot.id)}
          />
        }
        for hole in plan.holes_in(gap) key hole.from {
          count = hole.sensors_needed(survey.gap_limit)
          <p>{say(:hole(words.meters(hole.from), words.meters(hole.to), count))}</p>
          for spot in spots if hole.surrounds(spot.distance) {
            <SpotLine spot={spot} survey={survey} on.open={on.open(spot.id)}/>
          }
          if first_new_spot(hole, @listed, survey.gap_limit) is some(distance) {
            <button class="small" on.click={on.add(distance)}>
              {say(:add_at(words.meters(distance)))}
            </button>
          }
        }
      </div>
    }
  </div>
}

view GapHeading(gap: Gap, limit: Int) {
  width = gap.stretch.width()

  <div>
    <div class="row">
      <h3>{say(:between(words.meters(gap.stretch.from), words.meters(gap.stretch.to)))}</h3>
      match gap.to_ask {
        some(chosen) => <span class="badge warning end">{say(:approvals(chosen.size))}</span>
        none => <span class="badge danger end">{say(:blocked)}</span>
      }
    </div>
    <small class="muted">{say(:width(words.meters(width), words.meters(width - limit)))}</small>
  </div>
}

view SpotLine(spot: LineSpot, survey: Survey, is_critical: Bool = false, on.open) {
  stands = spot.standing(survey.period)

  <button class="plain spot" data-tip={if is_critical { say(:critical_tip) }} on.click={on.open()}>
    <Mark standing={stands}/>
    <span class="about">
      <b>"{words.meters(spot.distance)} · {spot.owner_name}"</b>
      <small class="muted">
        match stands {
          :refused => "{say(:refused)}"
          :owner_disabled => "{standing.label(stands)}"
          :other_dates => "{say(:only(words.allowed_dates(spot.answer)))}"
          else => "{spot.place}"
        }
      </small>
    </span>
    if is_critical {
      <span class="badge">{say(:critical)}</span>
    }
  </button>
}
