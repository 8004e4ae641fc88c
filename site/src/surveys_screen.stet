// The researchers' list of surveys.
import messages
import ../../src/surveys
import ./shell { Shell }

table Say    | text: Literal? {
  title      | `Surveys`
  no_surveys | `There are no surveys yet. Start one by saying how long its line is, and how wide a gap you can tolerate.`
}

Say is translated

view SurveysScreen() at "/surveys" in Shell {
  live listed = await Server.surveys.list()

  <title>{say(:title)}</title>
  <header><h1>{say(:title)}</h1></header>
  if @listed.is_empty() { <p class="empty">{say(:no_surveys)}</p> }
  <ul class="surveys">
    for entry in @listed key entry.summary.id {
      <li class="card"><h2>{entry.summary.survey.name}</h2></li>
    }
  </ul>
}
