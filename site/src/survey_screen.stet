// One survey, as researchers see it.
import messages
import widgets/tabs
import ../../share/laying { Task, tasks_for }
import ../../share/period { Period }
import ../../share/plan { Plan }
import ../../share/spot { LineSpot }
import ../../share/survey { Distance, Survey }
import ../../src/owners { Owner }
import ../../src/surveys { Line, Summary }
import ./dates_panel { DatesPanel }
import ./field_sheet { FieldSheetButton }
import ./gap_list { GapList }
import ./line_drawing { LineDrawing }
import ./owner_table { OwnerTable }
import ./paste_form { PasteButton }
import ./sensor_form { LayDialog }
import ./sensor_log { SensorLogButton }
import ./sensor_table { SensorTable }
import ./shell { Shell }
import ./spot_dialog { SpotDialog }
import ./spot_form { NewSpotDialog }
import ./spot_table { SpotTable }
import ./survey_form { SurveyButtons }
import ./trial { Trial, TrialFields, TrialNotice }
import ./verdict { Verdict }
import ./words

table Say             | text: Literal? {
  outline(dates: Text, length: Text, limit: Text) | `{dates} · {length} long · gaps of up to {limit}`
  add_spot            | `Add a spot`
  gaps(count: Int)    | `Gaps to close ({count})`
  spots(count: Int)   | `Spots ({count})`
  dates               | `Dates`
  owners(count: Int)  | `Owners ({count})`
  sensors             | `Sensors`
  due_now(count: Int) | `{count, plural, one {# sensor} other {# sensors}} to collect now`
  first_step          | `Start by listing the possible spots`
  first_step_help     | `Add them one at a time, or paste them from a spreadsheet.`
}

Say is translated

type Tab = gaps | spots | owners | dates | sensors

// The line as it would be under the trial. A crew goes by `line` and `tasks`, and never by this.
data Tried { survey: Survey, spots: List<LineSpot>, plan: Plan }

type OpenDialog = new_spot(suggested: Int?) | details(spot_id: Text) | laying(LineSpot)

view SurveyScreen(id: Text, edit tab: Tab = :gaps) at "/surveys/{id}" in Shell {
  live line = await Server.surveys.line(id)
  live landowners = await Server.owners.list(id)
  live survey = @line.summary.survey
  live tasks = tasks_for(@survey, @line.spots, @line.sensors, @line.today)

  var trial = Trial {}
  live tried_survey = @trial.survey(@survey)
  live tried_spots = @trial.spots(@line.spots)
  live tried = Tried {
    survey: @tried_survey,
    spots: @tried_spots,
    plan: Plan(@tried_survey, @tried_spots),
  }

  var open: OpenDialog? = none

  // Each one starts the table afresh, since a search, a sort or a later page could hide what's due.
  var jumps_to_sensors = 0

  fn start_laying(spot_id: Str) {
    @open = @line.spots.first_where(it => it.id == spot_id).map(spot => OpenDialog.laying(spot))
  }

  <title>{@survey.name}</title>
  <Heading line={@line} landowners={@landowners} tasks={@tasks} on.add={@open = :new_spot(none)}/>
  <LineCard
    line={@line}
    tasks={@tasks}
    tried={@tried}
    trial={edit @trial}
    on.open={@open = :details(value)}
    on.jump={@jumps_to_sensors += 1}
  />
  <TabBar line={@line} owner_count={@landowners.size} tried={@tried} tab={edit @tab}/>
  <TabPanel
    tab={@tab}
    line={@line}
    landowners={@landowners}
    tasks={@tasks}
    tried={@tried}
    jumps_to_sensors={@jumps_to_sensors}
    on.open={@open = :details(value)}
    on.add={@open = :new_spot(value)}
    on.lay={start_laying(value)}
    on.try_dates={@trial.period = value}
  />
  <Dialogs
    open={@open}
    line={@line}
    landowners={@landowners}
    tasks={@tasks}
    on.lay={start_laying(value)}
    on.close={@open = none}
  />
}

view Heading(line: Line, landowners: List<Owner>, tasks: Map<Distance, Task>, on.add) {
  Summary { id, survey, .. } = line.summary

  <header>
    <hgroup><h1>{survey.name}</h1><p>{outline(survey)}</p></hgroup>
    <div class="row">
      <SurveyButtons
        summary={line.summary}
        spots={line.spots}
        has_sensors={not line.sensors.is_empty()}
      />
      <FieldSheetButton survey={survey} spots={line.spots} landowners={landowners} tasks={tasks}/>
      <SensorLogButton survey_id={id} survey_name={survey.name}/>
      <PasteButton survey_id={id}/>
      <button class="primary" on.click={on.add()}>{say(:add_spot)}</button>
    </div>
  </header>
}

fn outline(survey: Survey) -> Text {
  (length, limit) = (words.meters(survey.length), words.meters(survey.gap_limit))
  say(:outline(words.dates(survey.period), length, limit))
}

// The verdict, the drawing and the trial. `on.open` gets a spot's id.
view LineCard(
  line: Line,
  tasks: Map<Distance, Task>,
  tried: Tried,
  edit trial: Trial,
  on.open: Text,
  on.jump,
) {
  live due_now = tasks.count((_, task) => task.is_urgent())

  <div class="card stack">
    if line.spots.is_empty() {
      <hgroup><h2>{say(:first_step)}</h2><p>{say(:first_step_help)}</p></hgroup>
    } else {
      <Verdict
        survey={tried.survey}
        plan={tried.plan}
        today={line.today}
        is_trial={@trial.differs_from(line.summary.survey)}
      >
        if @due_now > 0 {
          <a
            class="button danger"
            href="/surveys/{line.summary.id}?tab=sensors#sensors"
            on.click={on.jump()}
          >
            {say(:due_now(@due_now))}
          </a>
        }
      </Verdict>
    }
    <LineDrawing
      survey={tried.survey}
      spots={tried.spots}
      plan={tried.plan}
      tasks={tasks}
      on.open={on.open(value)}
    />
    <TrialFields trial={edit @trial} saved={line.summary.survey.period} spots={line.spots}/>
    <TrialNotice trial={edit @trial} summary={line.summary}/>
  </div>
}

view TabBar(line: Line, owner_count: Int, tried: Tried, edit tab: Tab) {
  <tabs.Tabs
    id="survey"
    aria-label={line.summary.survey.name}
    items={Tab.all}
    selected={@tab}
    on.select={@tab = value}
  >
    view label(item) {
      match item {
        :gaps => "{say(:gaps(tried.plan.gaps.size))}"
        :spots => "{say(:spots(line.spots.size))}"
        :owners => "{say(:owners(owner_count))}"
        :dates => "{say(:dates)}"
        :sensors => "{say(:sensors)}"
      }
    }
  </tabs.Tabs>
}

// Every tab but Sensors follows the trial. `on.open` and `on.lay` get a spot's id, and `on.add` a
// distance to suggest.
view TabPanel(
  tab: Tab,
  line: Line,
  landowners: List<Owner>,
  tasks: Map<Distance, Task>,
  tried: Tried,
  jumps_to_sensors: Int,
  on.open: Text,
  on.add: Int,
  on.lay: Text,
  on.try_dates: Period,
) {
  id = line.summary.id

  <tabs.Panel id="survey" class="stack">
    match tab {
      :gaps => <GapList
        survey={tried.survey}
        spots={tried.spots}
        plan={tried.plan}
        on.open={on.open(value)}
        on.add={on.add(value)}
      />
      :spots => <SpotTable
        spots={tried.spots}
        period={tried.survey.period}
        on.open={on.open(value)}
      />
      :owners => <OwnerTable
        survey_id={id}
        listed={landowners}
        spots={tried.spots}
        plan={tried.plan}
      />
      :dates => <DatesPanel
        survey={tried.survey}
        spots={tried.spots}
        today={line.today}
        on.choose={on.try_dates(value)}
      />
      :sensors => <div id="sensors" class="stack">
        <SensorTable
          key={jumps_to_sensors}
          survey_id={id}
          spots={line.spots}
          tasks={tasks}
          on.open={on.open(value)}
          on.lay={on.lay(value)}
        />
      </div>
    }
  </tabs.Panel>
}

// `on.lay` gets a spot's id.
view Dialogs(
  open: OpenDialog?,
  line: Line,
  landowners: List<Owner>,
  tasks: Map<Distance, Task>,
  on.lay: Text,
  on.close,
) {
  Summary { id, survey, .. } = line.summary

  match open {
    none => {}
    some(:new_spot(suggested)) => <NewSpotDialog
      survey_id={id}
      suggested={suggested}
      on.close={on.close()}
    />
    some(:details(spot_id)) => if line.spots.first_where(it => it.id == spot_id) is some(spot) {
      <SpotDialog
        survey_id={id}
        spot={spot}
        owner_email={landowners.first_where(it => it.id == spot.owner_id)?.email else ""}
        period={survey.period}
        wanted={tasks.get(spot.distance)}
        on.lay={on.lay(spot_id)}
        on.close={on.close()}
      />
    }
    some(:laying(spot)) => <LayDialog spot={spot} on.close={on.close()}/>
  }
}
