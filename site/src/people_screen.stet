// The researchers' list of accounts. Anyone else is refused, and gets the error page.
import fields
import icons { Icon }
import messages
import extra/data_table { DataTable, FilterOption, actions_column, column }
import widgets/menus { Menu, MenuItem }
import ../../src/account
import ../../src/people { Person }
import ../../src/roles { Role }
import ./forms { FormButtons, FormDialog }
import ./identity { Identity }
import ./layout { Field }
import ./shell { Shell }

table Say                  | text: Literal? {
  title                    | `People`
  about                    | `Landowners are invited as you list their spots. Invite anyone else here.`
  person                   | `Person`
  role                     | `Role`
  actions                  | `Actions`
  actions_for(email: Text) | `Change {email}`
  landowner                | `Landowner`
  researcher               | `Researcher`
  admin                    | `Admin`
  set_role(role: Text)     | `Change role to {role}`
  enable                   | `Enable`
  disable                  | `Disable`
  withdraw                 | `Withdraw invitation`
  invite_someone           | `Invite someone`
  their_name               | `Their name`
  their_email              | `Their email`
  their_role               | `Their role`
  admin_warning            | `Researchers see every answer. An admin can also demote or disable any other admin, including you.`
  invite                   | `Invite`
}

Say is translated

fn role_name(role: Role) -> Text {
  match role {
    :landowner => say(:landowner)
    :researcher => say(:researcher)
    :admin => say(:admin)
  }
}

data Row { person: Person }

Row is fields.Fields

view PeopleScreen() at "/people" in Shell {
  live everyone = await Server.people.list()
  live is_admin = await Server.account.is_admin()
  live role_options =
    Role.all.map(role => FilterOption { value: role.name, label: role_name(role) })
  live columns = [
    column("person.name", say(:person), also_shows: ["person.email"]),
    column("person.role", say(:role), options: @role_options),
    actions_column(say(:actions)),
  ]
  live rows = @everyone.map(person => Row { person })
  live table = data_table.table(@rows, row => row.person.id, @columns, default_sort: "person.name")
  var is_inviting = false

  <title>{say(:title)}</title>
  <header class="reading">
    <hgroup><h1>{say(:title)}</h1><p>{say(:about)}</p></hgroup>
    <button class="primary" on.click={@is_inviting = true}>{say(:invite_someone)}</button>
  </header>
  <DataTable table={@table} label={say(:title)}>
    view cell(row, field) {
      person = row.person
      match field {
        "person.name" => <Identity
          name={person.name}
          email={person.email}
          is_invited={person.is_invited}
          is_disabled={person.is_disabled}
        />
        "person.role" => "{role_name(person.role)}"
        else => if person.may_change { <PersonMenu person={person} is_admin={@is_admin}/> }
      }
    }
  </DataTable>
  if @is_inviting {
    <InviteDialog is_admin={@is_admin} on.close={@is_inviting = false}/>
  }
}

view PersonMenu(person: Person, is_admin: Bool) {
  <Menu class="icon ghost" aria-label={say(:actions_for(person.email))}>
    view label() { <Icon name={icons.ellipsis}/> }
    for role in Role.all.filter(it => is_admin and it != person.role) key role {
      <MenuItem on.click={await Server.people.set_role(person.id, role)}>
        {say(:set_role(role_name(role)))}
      </MenuItem>
    }
    <MenuItem on.click={await Server.people.set_disabled(person.id, not person.is_disabled)}>
      {say(if person.is_disabled { :enable } else { :disable })}
    </MenuItem>
    if person.is_invited {
      <MenuItem on.click={await Server.people.withdraw(person.id)}>{say(:withdraw)}</MenuItem>
    }
  </Menu>
}

view InviteDialog(is_admin: Bool, on.close) {
  <FormDialog label={say(:invite_someone)} on.close={on.close()}>
    <form
      on.submit={
        await Server.people.invite(form)
        on.close()
      }
    >
      <h2>{say(:invite_someone)}</h2>
      <Field label={say(:their_name)} name="name" required autocomplete="off"/>
      <Field label={say(:their_email)} name="email" type="email" required autocomplete="off"/>
      <label>
        {say(:their_role)}
        <select name="role">
          for role in Role.all.filter(it => is_admin or it is :landowner) key role {
            <option value={role}>{role_name(role)}</option>
          }
        </select>
      </label>
      if is_admin { <p class="muted">{say(:admin_warning)}</p> }
      <FormButtons label={say(:invite)} on.cancel={on.close()}/>
    </form>
  </FormDialog>
}
