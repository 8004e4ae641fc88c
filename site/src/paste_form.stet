// Adding many spots at once.
import messages
import widgets/toasts
import ../../src/pasting
import ./forms { FormButtons, FormDialog }

table Say           | text: Literal? {
  title             | `Paste spots`
  help              | `Copy four columns from a spreadsheet or a CSV file: the distance in meters, the place, the owner's name and their email. Owners who are new here are mailed an invitation.`
  rows              | `Rows`
  example           | `1200, Walnut grove, Rosa Tapia, rosa@example.com`
  add               | `Add spots`
  added(count: Int) | `Added {count, plural, one {# spot} other {# spots}}.`
}

Say is translated

pub view PasteButton(survey_id: Text) {
  var is_open = false

  <button on.click={@is_open = true}>{say(:title)}</button>
  if @is_open {
    <PasteDialog survey_id={survey_id} on.close={@is_open = false}/>
  }
}

view PasteDialog(survey_id: Text, on.close) {
  <FormDialog label={say(:title)} on.close={on.close()}>
    <form
      on.submit={
        count = await Server.pasting.add_spots(survey_id, form)
        toasts.show(say(:added(count)), kind: :success)
        on.close()
      }
    >
      <hgroup><h2>{say(:title)}</h2><p>{say(:help)}</p></hgroup>
      <label>
        {say(:rows)}
        <textarea name="rows" class="pasted" placeholder={say(:example)} required></textarea>
      </label>
      <FormButtons label={say(:add)} on.cancel={on.close()}/>
    </form>
  </FormDialog>
}
