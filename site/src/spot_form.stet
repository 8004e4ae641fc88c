// The dialogs that add a spot and change one.
import editing { Draft }
import email { Email }
import messages
import text_search
import unicode
import widgets/combobox
import ../../share/permission { Answer }
import ../../src/people { Person }
import ../../src/spots { SpotDetails }
import ./forms { FormButtons, FormDialog }
import ./layout { Field }

table Say                 | text: Literal? {
  add_title               | `Add a spot`
  add                     | `Add spot`
  edit_title              | `Edit spot`
  save                    | `Save`
  distance                | `Distance from the start (m)`
  place                   | `Place, as its owner would know it`
  place_example           | `The corner of the orchard, by the canal`
  owner_email             | `Owner's email`
  owner_hint              | `Type an email, or search by name`
  owner_name              | `Owner's name`
  known_owner(name: Text) | `That's {name}.`
  new_owner               | `They're new here, so we'll mail them an invitation.`
  erases_answer           | `The owner has answered for this spot as it is. Any change erases that answer, and they'll have to give a new one.`
  keeps_refusal           | `The owner has refused this spot. That stands if you only describe it differently, and whenever they have a spot at this distance.`
}

Say is translated

// `suggested` is a distance to start from.
pub view NewSpotDialog(survey_id: Text, suggested: Int?, on.close) {
  var draft = Draft<SpotDetails>.blank()
    .preset((edit new) => if suggested is some(distance) { new.distance.set(distance) })

  <FormDialog label={say(:add_title)} on.close={on.close()}>
    <form
      edits={edit @draft}
      key={suggested}
      on.submit={
        _ = await Server.spots.add(survey_id, form)
        on.close()
      }
    >
      <h2>{say(:add_title)}</h2>
      <SpotFields spot={edit @draft}/>
      <FormButtons label={say(:add)} on.cancel={on.close()}/>
    </form>
  </FormDialog>
}

pub view SpotEditor(
  id: Text,
  details: SpotDetails,
  answer: Answer?,
  on.save: SpotDetails,
  on.cancel,
) {
  // allow(unchecked-edit): the change is sent with a `Seen` of the spot and its answer.
  var draft = Draft.of(details)

  <form edits={edit @draft} key={id} on.submit={await on.save(form)}>
    <h2>{say(:edit_title)}</h2>
    if answer is some(given) {
      <p class="alert warning">
        {say(if given.decision is :refuse { :keeps_refusal } else { :erases_answer })}
      </p>
    }
    <SpotFields spot={edit @draft}/>
    <FormButtons label={say(:save)} on.cancel={on.cancel()}/>
  </form>
}

view SpotFields(edit spot: Draft<SpotDetails>) {
  live everyone = Server.people.list()
  live typed = @spot.owner_email.text()
  live trimmed = Text(unicode.trim(@typed))
  live matches =
    (@everyone else []).filter(it => text_search.contains("{it.name} {it.email}", @trimmed))
  live owner = @matches.first_where(it => it.email.equals_no_case_ascii(@trimmed))

  <Field label={say(:distance)} inputmode="numeric" value={edit @spot.distance} required/>
  <Field label={say(:place)} placeholder={say(:place_example)} value={edit @spot.place} required/>
  <label>
    {say(:owner_email)}
    <combobox.Combobox
      text={@typed}
      options={@matches}
      aria-label={say(:owner_email)}
      placeholder={say(:owner_hint)}
      no_options=""
      required
      on.input={@spot.owner_email.set(value)}
      on.pick={@spot.owner_email.set(value.email)}
    >
      view row(person) {
        "{person.name} " <small class="muted">{person.email}</small>
      }
    </combobox.Combobox>
  </label>
  if @owner is some(owner) {
    <small class="muted">{say(:known_owner(owner.name))}</small>
  } else if @everyone is not none and Email.read(@trimmed) is not none {
    <small class="muted">{say(:new_owner)}</small>
    <Field label={say(:owner_name)} value={edit @spot.owner_name} required/>
  }
}
