// Who someone is, in a table's cell.
import messages

table Say  | text: Literal? {
  invited  | `Invited`
  disabled | `Disabled`
}

Say is translated

pub view Identity(name: Str, email: Str, is_invited: Bool, is_disabled: Bool) {
  <div>
    <b>{name}</b>
    " "
    if is_disabled {
      <span class="badge danger">{say(:disabled)}</span>
    } else if is_invited {
      <span class="badge">{say(:invited)}</span>
    }
  </div>
  <small class="muted">{email}</small>
}
