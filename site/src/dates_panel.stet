// When each spot is available, and whether other dates would do better.
import messages
import time { Date }
import ../../share/period { Period }
import ../../share/permission { allowed_periods }
import ../../share/plan { Plan }
import ../../share/schedule { better_period }
import ../../share/spot { LineSpot }
import ../../share/survey { Survey }
import ./line_drawing { Axis }
import ./scale { percent }
import ./words

table Say              | text: Literal? {
  better(dates: Text)  | `{dates} would do better`
  no_better(days: Int) | `No other {days, plural, one {day} other {# days}} from today on would do better, going by the answers so far.`
  try_dates            | `Try these dates`
  caption              | `Each bar is a permission, at its spot's place on the line. Time runs downward, from four weeks before the survey to four weeks after. A spot is usable if it's covered from the top of the band to the bottom.`
}

Say is translated

// How many days the chart shows on each side of the survey.
const margin = 28

pub view DatesPanel(survey: Survey, spots: List<LineSpot>, today: Date, on.choose: Period) {
  live better = better_period(survey, spots, today)

  <div class="card stack">
    if @better is some(period) {
      plan = Plan(Survey { ..survey, period }, spots)
      <div class="row suggestion">
        <h3>{say(:better(words.dates(period)))}</h3>
        <span class="badge {words.tone(plan, false)}">{words.verdict(plan, false)}</span>
        <button class="end" on.click={on.choose(period)}>{say(:try_dates)}</button>
      </div>
    } else {
      <p>{say(:no_better(survey.period.day_count()))}</p>
    }
    <div>
      <Availability survey={survey} spots={spots}/>
      <Axis length={survey.length} most={7}/>
    </div>
    <small class="muted">{say(:caption)}</small>
  </div>
}

// The table of spots has the same dates in words, for screen readers.
view Availability(survey: Survey, spots: List<LineSpot>) {
  <div class="chart" aria-hidden="true">
    if extent(survey.period, survey.period) is some((top, height)) {
      <div class="band" style.top="{top}%" style.height="{height}%">
        <b>{words.dates(survey.period)}</b>
      </div>
    }
    for day in [survey.period.first.plus_days(-14), survey.period.last.plus_days(15)].filter_map(
      it => it
    ) {
      (top, _) = extent(Period { first: day, last: day }, survey.period) else continue
      <div class="rule" style.top="{top}%">{words.day_and_month(day)}</div>
    }
    for spot in spots if not spot.is_owner_disabled {
      for i, allowed in allowed_periods(spot.answer) key i {
        (top, height) = extent(allowed, survey.period) else continue
        <div
          class="bar {spot.standing(survey.period).name}"
          style.left="{percent(spot.distance, survey.length)}%"
          style.top="{top}%"
          style.height="{height}%"
          data-tip="{words.meters(spot.distance)} · {spot.owner_name} · {words.dates(allowed)}"
        ></div>
      }
    }
  </div>
}

// The top and the height of a period in the chart, in percent, or none if it's all outside.
fn extent(period: Period, center: Period) -> (F64, F64)? {
  days_shown = center.day_count() + 2 * margin
  start = max(0, margin + time.days_between(center.first, period.first))
  end = min(days_shown, margin + time.days_between(center.first, period.last) + 1)
  if start < end {
    (percent(start, days_shown), percent(end - start, days_shown))
  } else {
    none
  }
}
