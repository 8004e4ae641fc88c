// Trying out other dates, or refusals that haven't happened. None of it is saved, unless the
// researcher adopts the dates.
import calls { Edit }
import messages
import text_search
import time { Date }
import widgets/combobox { MultiSelect, Option }
import ../../share/period { Period }
import ../../share/permission { Answer }
import ../../share/spot { LineSpot }
import ../../share/survey { Survey }
import ../../src/surveys { Summary }
import ./words

table Say              | text: Literal? {
  first_day            | `What if we start on`
  last_day             | `and finish on`
  refusing             | `and these owners refuse`
  choose_owners        | `Choose owners`
  unsaved(dates: Text) | `This is a trial for {dates}. Nothing has been saved, and the owners can't see it.`
  adopt                | `Adopt these dates`
  reset                | `End the trial`
}

Say is translated

// Each of `refusing` has an owner's id and name.
pub data Trial { period: Period? = none, refusing: List<Option> = [] }

pub fn Trial.survey(self, saved: Survey) -> Survey {
  Survey { ..saved, period: @period else saved.period }
}

pub fn Trial.spots(self, saved: [LineSpot]) -> List<LineSpot> {
  refusal = Answer { decision: :refuse, note: "", given_at: Moment.epoch() }
  saved.map(spot => {
    is_refusing = @refusing.any(owner => owner.value == spot.owner_id)
    if is_refusing { LineSpot { ..spot, answer: refusal } } else { spot }
  })
}

pub fn Trial.differs_from(self, saved: Survey) -> Bool {
  @survey(saved) != saved or not @refusing.is_empty()
}

pub view TrialFields(edit trial: Trial, saved: Period, spots: List<LineSpot>) {
  live period = @trial.period else saved
  var search = ""
  live owners = Map
    .of(spots, spot => (spot.owner_id, spot.owner_name))
    .map((id, name) => Option { value: id, label: name })
    .filter(owner => text_search.contains(owner.label, @search))

  fn finish_on(last: Date) {
    // A date that's half typed may be in the year 2, and mustn't drag the first day there.
    if last >= @period.first { @trial.period = Period { first: @period.first, last } }
  }

  <div class="trial">
    <label>
      {say(:first_day)}
      <input
        type="date"
        value={@period.first}
        on.change={@trial.period = @period.starting_on(value)}
      />
    </label>
    <label>
      {say(:last_day)}
      <input type="date" min="{@period.first}" value={@period.last} on.change={finish_on(value)}/>
    </label>
    <div>
      <span aria-hidden="true">{say(:refusing)}</span>
      <MultiSelect
        aria-label={say(:refusing)}
        placeholder={say(:choose_owners)}
        chosen={@trial.refusing}
        options={@owners}
        on.search={@search = value}
        on.change={@trial.refusing = value}
      />
    </div>
  </div>
}

pub view TrialNotice(edit trial: Trial, summary: Summary) {
  live tried = @trial.survey(summary.survey)

  fn adopt() {
    _ = await Server.surveys.update(summary.id, Edit.of(summary.survey, @tried))
    @trial.period = none
  }

  if @trial.differs_from(summary.survey) {
    <div class="notice row">
      <p>{say(:unsaved(words.dates(@tried.period)))}</p>
      if @tried != summary.survey {
        <button class="small primary" on.click={await adopt()}>{say(:adopt)}</button>
      }
      <button class="small" on.click={@trial = Trial {}}>{say(:reset)}</button>
    </div>
  }
}
