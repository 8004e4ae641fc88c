// Whether the line is ready, in a heading and a sentence.
import icons { Icon }
import messages
import time { Date }
import ../../share/plan { Plan }
import ../../share/survey { Survey }
import ./words

table Say              | text: Literal? {
  ready(limit: Text)   | `Every gap is within {limit}, including those at both ends.`
  waiting(count: Int)  | `{count, plural, one {# gap is} other {# gaps are}} too wide. The line will be ready if the flagged spots are allowed.`
  blocked(limit: Text) | `Even if every unanswered spot were allowed, there would be a gap of over {limit}.`
  over                 | `Choose new dates to carry on. The owners' answers are kept.`
  trial                | `Trial`
}

Say is translated

// `children` go beside the verdict.
pub view Verdict(survey: Survey, plan: Plan, today: Date, is_trial: Bool, children: view()) {
  is_over = survey.period.is_over(today)
  limit = words.meters(survey.gap_limit)
  (icon, reason) = match plan.verdict() {
    _ if is_over => (icons.calendar_x, say(:over))
    :ready => (icons.circle_check, say(:ready(limit)))
    :waiting => (icons.hourglass, say(:waiting(plan.gaps.size)))
    :blocked => (icons.octagon_x, say(:blocked(limit)))
  }

  <div class="verdict" role="status">
    <span class={words.tone(plan, is_over)}><Icon name={icon}/></span>
    <hgroup><h2>{words.verdict(plan, is_over)}</h2><p>{reason}</p></hgroup>
    if is_trial { <strong class="badge primary">{say(:trial)}</strong> }
    children()
  </div>
}
