// One survey, as researchers see it.
import messages
import ../../share/plan { Plan }
import ../../src/surveys
import ./shell { Shell }
import ./survey_form { SurveyButtons }
import ./words

table Say                                         | text: Literal? {
  outline(dates: Text, length: Text, limit: Text) | `{dates} · {length} long · gaps of up to {limit}`
}

Say is translated

view SurveyScreen(id: Text) at "/surveys/{id}" in Shell {
  live line = await Server.surveys.line(id)
  live survey = @line.summary.survey

  <title>{@survey.name}</title>
  <header>
    <hgroup>
      <h1>{@survey.name}</h1>
      <p>
        {say(
          :outline(
            words.dates(@survey.period),
            words.meters(@survey.length),
            words.meters(@survey.gap_limit),
          )
        )}
      </p>
    </hgroup>
    <SurveyButtons summary={@line.summary}/>
  </header>
}
