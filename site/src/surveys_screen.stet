// The researchers' list of surveys.
import messages
import ../../src/surveys { ListedSurvey }
import ./shell { Shell }
import ./survey_form { NewSurveyButton }
import ./words

table Say                            | text: Literal? {
  title                              | `Surveys`
  no_surveys                         | `There are no surveys yet. Start one by saying how long its line is, and how wide a gap you can tolerate.`
  progress(answers: Int, spots: Int) | `{spots, plural, =0 {No spots yet} one {{answers} of # spot answered} other {{answers} of # spots answered}}`
  in_ground(count: Int)              | `{count, plural, one {# sensor} other {# sensors}} in the ground`
  due_now(count: Int)                | `{count, number} to collect now`
}

Say is translated

view SurveysScreen() at "/surveys" in Shell {
  live listed = await Server.surveys.list()

  <title>{say(:title)}</title>
  <header><h1>{say(:title)}</h1><NewSurveyButton/></header>
  if @listed.is_empty() { <p class="empty">{say(:no_surveys)}</p> }
  <ul class="surveys">
    for entry in @listed key entry.summary.id { <SurveyCard entry={entry}/> }
  </ul>
}

view SurveyCard(entry: ListedSurvey) {
  (summary, survey) = (entry.summary, entry.summary.survey)

  <li class="card stack">
    <hgroup>
      <h2><a href="/surveys/{summary.id}">{survey.name}</a></h2>
      <p>"{words.dates(survey.period)} · {words.meters(survey.length)}"</p>
    </hgroup>
    <svg viewBox="0 0 {survey.length} 1" preserveAspectRatio="none" aria-hidden="true">
      for gap in entry.plan.gaps key gap.stretch.from {
        <rect class="gap" x={gap.stretch.from} width={gap.stretch.width()} height="1"/>
      }
      for hole in entry.plan.holes key hole.from {
        <rect class="hole" x={hole.from} width={hole.width()} height="1"/>
      }
    </svg>
    <div class="row">
      <span class="badge {words.tone(entry.plan, entry.is_over)}">
        {words.verdict(entry.plan, entry.is_over)}
      </span>
      <small class="end muted">{say(:progress(summary.answer_count, summary.spot_count))}</small>
    </div>
    if entry.in_ground > 0 {
      <div class="row sensors">
        <span class="badge">{say(:in_ground(entry.in_ground))}</span>
        <span class="badge" class.danger={entry.due_now > 0}>{say(:due_now(entry.due_now))}</span>
      </div>
    }
  </li>
}
