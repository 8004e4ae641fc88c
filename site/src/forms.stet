// What the forms share.
import editing { Draft }
import messages
import widgets/dialog
import ../../share/period { Period }
import ./layout { Field }

table Say   | text: Literal? {
  cancel    | `Cancel`
  first_day | `First day`
  last_day  | `Last day`
}

Say is translated

// A plain Dialog closes at a click outside it, which would lose what's been typed.
pub view FormDialog(label: Str, on.close, children: view()) {
  <dialog.AlertDialog role="dialog" aria-label={label} on.close={on.close()}>
    children()
  </dialog.AlertDialog>
}

pub view FormButtons(label: Str, on.cancel) {
  <footer>
    <button type="button" on.click={on.cancel()}>{say(:cancel)}</button>
    <button class="primary">{label}</button>
  </footer>
}

pub view PeriodFields(edit period: Draft<Period>) {
  <div class="pair">
    <Field label={say(:first_day)} type="date" value={edit @period.first} required/>
    <Field label={say(:last_day)} type="date" value={edit @period.last} required/>
  </div>
}
