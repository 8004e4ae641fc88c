// The dialogs that start a survey and edit one.
import calls { Edit }
import editing { Draft }
import icons { Icon }
import messages
import router
import widgets/dialog
import ../../share/spot { LineSpot }
import ../../share/survey { Survey }
import ../../src/surveys { Summary }
import ./forms { FormButtons, FormDialog, PeriodFields }
import ./layout { Field }

table Say                                 | text: Literal? {
  new_survey                              | `New survey`
  create                                  | `Create survey`
  edit_survey                             | `Edit survey`
  save                                    | `Save`
  name                                    | `Name`
  start_name                              | `The line starts at`
  end_name                                | `The line ends at`
  length                                  | `Length (m)`
  gap_limit                               | `Widest gap (m)`
  purpose                                 | `What owners should know`
  purpose_example                         | `What the sensors are like, how you'll get to them, and what the survey is for`
  contact                                 | `Whom owners can ask`
  contact_example                         | `A name and a phone number`
  end_question(count: Int)                | `{count, plural, one {End # permission?} other {End # permissions?}}`
  end_detail                              | `Owners agreed to where the line starts, and to what they were told. Any change to those leaves every allowed spot unanswered again. Refusals stay, and nobody is emailed.`
  end_permissions(count: Int)             | `{count, plural, one {Save and end it} other {Save and end them}}`
  delete_survey                           | `Delete survey`
  delete_question(name: Text)             | `Delete {name}?`
  delete_detail(spots: Int, answers: Int) | `This also deletes {spots, plural, one {# spot} other {# spots}} and {answers, plural, one {# answer} other {# answers}}, and can't be undone.`
  delete_log                              | `The sensor log goes too, so download it first if you need it.`
  delete                                  | `Delete`
}

Say is translated

pub view NewSurveyButton() {
  var is_open = false

  <button class="primary" on.click={@is_open = true}>{say(:new_survey)}</button>
  if @is_open { <NewSurveyDialog on.close={@is_open = false}/> }
}

view NewSurveyDialog(on.close) {
  var draft = Draft<Survey>.blank()

  <FormDialog label={say(:new_survey)} on.close={on.close()}>
    <form
      edits={edit @draft}
      key={"new survey"}
      on.submit={
        id = await Server.surveys.add(form)
        router.push("/surveys/{id}")
      }
    >
      <h2>{say(:new_survey)}</h2>
      <SurveyFields survey={edit @draft}/>
      <FormButtons label={say(:create)} on.cancel={on.close()}/>
    </form>
  </FormDialog>
}

pub view SurveyButtons(summary: Summary, spots: List<LineSpot>, has_sensors: Bool) {
  live decision = calls.deciding_on(summary)
  var is_editing = false

  <button
    class="ghost icon"
    aria-label={say(:delete_survey)}
    data-tip={say(:delete_survey)}
    on.click={
      question = say(:delete_question(summary.survey.name))
      var detail = say(:delete_detail(summary.spot_count, summary.answer_count))
      if summary.has_log { detail += " {say(:delete_log)}" }
      if await dialog.confirm(question, detail, accept: say(:delete), is_destructive: true) {
        await Server.surveys.remove(@decision.seen)
        router.replace("/surveys")
      }
    }
  >
    <Icon name={icons.trash}/>
  </button>
  <button class="ghost" on.click={@is_editing = true}>
    <Icon name={icons.pencil}/>{say(:edit_survey)}
  </button>
  if @is_editing {
    <SurveyEditor
      summary={summary}
      spots={spots}
      has_sensors={has_sensors}
      on.close={@is_editing = false}
    />
  }
}

view SurveyEditor(summary: Summary, spots: List<LineSpot>, has_sensors: Bool, on.close) {
  var draft = Draft.of(summary.survey)

  fn save(change: Edit<Survey>) {
    allowed = spots.count(spot => spot.answer?.decision is some(:allow(_)))
    has_same_terms = @draft.value()?.terms() == summary.survey.terms()

    // The server refuses this and names the sensors, so there's nothing to confirm.
    is_held_up = has_sensors and @draft.value()?.start_name != summary.survey.start_name
    ending = if has_same_terms or is_held_up { 0 } else { allowed }
    if ending == 0
        or await dialog.confirm(
          say(:end_question(ending)),
          say(:end_detail),
          accept: say(:end_permissions(ending)),
          is_destructive: true,
        ) {
      await Server.surveys.update(summary.id, change, ending)
      on.close()
    }
  }

  <FormDialog label={say(:edit_survey)} on.close={on.close()}>
    <form edits={edit @draft} key={summary.id} on.submit={await save(form)}>
      <h2>{say(:edit_survey)}</h2>
      <SurveyFields survey={edit @draft}/>
      <FormButtons label={say(:save)} on.cancel={on.close()}/>
    </form>
  </FormDialog>
}

view SurveyFields(edit survey: Draft<Survey>) {
  <Field label={say(:name)} value={edit @survey.name} required/>
  <div class="pair">
    <Field label={say(:start_name)} value={edit @survey.start_name} required/>
    <Field label={say(:end_name)} value={edit @survey.end_name} required/>
  </div>
  <div class="pair">
    <Field label={say(:length)} inputmode="numeric" value={edit @survey.length} required/>
    <Field label={say(:gap_limit)} inputmode="numeric" value={edit @survey.gap_limit} required/>
  </div>
  <PeriodFields period={edit @survey.period}/>
  <label>
    {say(:purpose)}
    <textarea placeholder={say(:purpose_example)} value={edit @survey.purpose}></textarea>
  </label>
  <Field label={say(:contact)} placeholder={say(:contact_example)} value={edit @survey.contact}/>
}
