// One survey, as researchers see it.
import messages
import ../../share/plan { Plan }
import ../../src/people
import ../../src/surveys
import ./line_drawing { LineDrawing }
import ./shell { Shell }
import ./spot_dialog { SpotDialog }
import ./spot_form { NewSpotDialog }
import ./spot_table { SpotTable }
import ./survey_form { SurveyButtons }
import ./verdict { Verdict }
import ./words

table Say                                         | text: Literal? {
  outline(dates: Text, length: Text, limit: Text) | `{dates} · {length} long · gaps of up to {limit}`
  add_spot | `Add a spot`
}

Say is translated

view SurveyScreen(id: Text) at "/surveys/{id}" in Shell {
  live line = await Server.surveys.line(id)
  live everyone = await Server.people.list()
  live survey = @line.summary.survey
  live plan = Plan(@survey, @line.spots)
  var open_id: Text? = none
  var is_adding = false

  <title>{@survey.name}</title>
  <header>
    <hgroup>
      <h1>{@survey.name}</h1>
      <p>
        {say(
          :outline(
            words.dates(@survey.period),
            words.meters(@survey.length),
            words.meters(@survey.gap_limit),
          )
        )}
      </p>
    </hgroup>
    <SurveyButtons summary={@line.summary}/>
    <button class="primary" on.click={@is_adding = true}>{say(:add_spot)}</button>
  </header>
  <div class="card stack">
    <Verdict survey={@survey} plan={@plan} today={@line.today}/>
    <LineDrawing survey={@survey} spots={@line.spots} plan={@plan} on.open={@open_id = value}/>
  </div>
  <SpotTable spots={@line.spots} period={@survey.period} on.open={@open_id = value}/>

  if @is_adding { <NewSpotDialog survey_id={id} suggested={none} on.close={@is_adding = false}/> }
  if @line.spots.first_where(it => it.id == @open_id) is some(spot) {
    <SpotDialog
      spot={spot}
      owner_email={@everyone.first_where(it => it.id == spot.owner_id)?.email else ""}
      period={@survey.period}
      on.close={@open_id = none}
    />
  }
}
