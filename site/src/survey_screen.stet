// One survey, as researchers see it.
import messages
import widgets/tabs
import ../../share/laying { tasks_for }
import ../../share/plan { Plan }
import ../../share/spot { LineSpot }
import ../../share/survey { Survey }
import ../../src/owners
import ../../src/surveys
import ./dates_panel { DatesPanel }
import ./field_sheet { FieldSheetButton }
import ./gap_list { GapList }
import ./line_drawing { LineDrawing }
import ./owner_table { OwnerTable }
import ./paste_form { PasteButton }
import ./sensor_form { LayDialog }
import ./sensor_log { SensorLogButton }
import ./sensor_table { SensorTable }
import ./shell { Shell }
import ./spot_dialog { SpotDialog }
import ./spot_form { NewSpotDialog }
import ./spot_table { SpotTable }
import ./survey_form { SurveyButtons }
import ./trial { Trial, TrialFields, TrialNotice }
import ./verdict { Verdict }
import ./words

table Say             | text: Literal? {
  outline(dates: Text, length: Text, limit: Text) | `{dates} · {length} long · gaps of up to {limit}`
  add_spot            | `Add a spot`
  gaps(count: Int)    | `Gaps to close ({count})`
  spots(count: Int)   | `Spots ({count})`
  dates               | `Dates`
  owners(count: Int)  | `Owners ({count})`
  sensors             | `Sensors`
  due_now(count: Int) | `{count, plural, one {# sensor} other {# sensors}} to collect now`
  first_step          | `Start by listing the possible spots`
  first_step_help     | `Add them one at a time, or paste them from a spreadsheet.`
}

Say is translated

type Tab = gaps | spots | owners | dates | sensors

view SurveyScreen(id: Text, edit tab: Tab = :gaps) at "/surveys/{id}" in Shell {
  live line = await Server.surveys.line(id)
  live landowners = await Server.owners.list(id)
  live saved = @line.summary.survey
  live tasks = tasks_for(@saved, @line.spots, @line.sensors, @line.today)
  live due_now = @tasks.count((_, task) => task.is_urgent())

  // The drawing and the tabs follow the trial. The heading, the dialogs and the tasks don't.
  var trial = Trial {}
  live survey = @trial.survey(@saved)
  live spots = @trial.spots(@line.spots)
  live plan = Plan(@survey, @spots)

  var open_id: Text? = none
  var is_adding = false
  var suggested_distance: Int? = none
  var laying_at: LineSpot? = none

  // Each one starts the table afresh, since a search, a sort or a later page could hide what's due.
  var jumps_to_sensors = 0

  fn start_adding(distance: Int?) { (@is_adding, @suggested_distance) = (true, distance) }

  fn start_laying(spot_id: Str) {
    (@open_id, @laying_at) = (none, @line.spots.first_where(it => it.id == spot_id))
  }

  <title>{@survey.name}</title>
  <header>
    <hgroup><h1>{@survey.name}</h1><p>{outline(@saved)}</p></hgroup>
    <div class="row">
      <SurveyButtons
        summary={@line.summary}
        spots={@line.spots}
        has_sensors={not @line.sensors.is_empty()}
      />
      <FieldSheetButton
        survey={@saved}
        spots={@line.spots}
        landowners={@landowners}
        tasks={@tasks}
      />
      <SensorLogButton survey_id={id} survey_name={@saved.name}/>
      <PasteButton survey_id={id}/>
      <button class="primary" on.click={start_adding(none)}>{say(:add_spot)}</button>
    </div>
  </header>
  <div class="card stack">
    if @spots.is_empty() {
      <hgroup><h2>{say(:first_step)}</h2><p>{say(:first_step_help)}</p></hgroup>
    } else {
      <Verdict
        survey={@survey}
        plan={@plan}
        today={@line.today}
        is_trial={@trial.differs_from(@saved)}
      >
        if @due_now > 0 {
          <a
            class="button danger"
            href="/surveys/{id}?tab=sensors#sensors"
            on.click={@jumps_to_sensors += 1}
          >
            {say(:due_now(@due_now))}
          </a>
        }
      </Verdict>
    }
    <LineDrawing
      survey={@survey}
      spots={@spots}
      plan={@plan}
      tasks={@tasks}
      on.open={@open_id = value}
    />
    <TrialFields trial={edit @trial} saved={@saved.period} spots={@line.spots}/>
    <TrialNotice trial={edit @trial} summary={@line.summary}/>
  </div>
  <tabs.Tabs
    id="survey"
    aria-label={@survey.name}
    items={Tab.all}
    selected={@tab}
    on.select={@tab = value}
  >
    view label(item) {
      match item {
        :gaps => "{say(:gaps(@plan.gaps.size))}"
        :spots => "{say(:spots(@line.spots.size))}"
        :owners => "{say(:owners(@landowners.size))}"
        :dates => "{say(:dates)}"
        :sensors => "{say(:sensors)}"
      }
    }
  </tabs.Tabs>
  <tabs.Panel id="survey" class="stack">
    match @tab {
      :gaps => <GapList
        survey={@survey}
        spots={@spots}
        plan={@plan}
        on.open={@open_id = value}
        on.add={start_adding(value)}
      />
      :spots => <SpotTable spots={@spots} period={@survey.period} on.open={@open_id = value}/>
      :owners => <OwnerTable survey_id={id} listed={@landowners} spots={@spots} plan={@plan}/>
      :dates => <DatesPanel
        survey={@survey}
        spots={@spots}
        today={@line.today}
        on.choose={@trial.period = value}
      />
      :sensors => <div id="sensors" class="stack">
        <SensorTable
          key={@jumps_to_sensors}
          survey_id={id}
          spots={@line.spots}
          tasks={@tasks}
          on.open={@open_id = value}
          on.lay={start_laying(value)}
        />
      </div>
    }
  </tabs.Panel>

  if @is_adding {
    <NewSpotDialog survey_id={id} suggested={@suggested_distance} on.close={@is_adding = false}/>
  }
  if @line.spots.first_where(it => it.id == @open_id) is some(spot) {
    <SpotDialog
      survey_id={id}
      spot={spot}
      owner_email={@landowners.first_where(it => it.id == spot.owner_id)?.email else ""}
      period={@saved.period}
      wanted={@tasks.get(spot.distance)}
      on.lay={start_laying(spot.id)}
      on.close={@open_id = none}
    />
  }
  if @laying_at is some(spot) { <LayDialog spot={spot} on.close={@laying_at = none}/> }
}

fn outline(survey: Survey) -> Text {
  (length, limit) = (words.meters(survey.length), words.meters(survey.gap_limit))
  say(:outline(words.dates(survey.period), length, limit))
}
