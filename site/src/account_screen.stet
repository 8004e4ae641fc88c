// A user's own account.
import messages
import ../../src/account
import ./layout { Field }
import ./shell { Shell }

table Say          | text: Literal? {
  title            | `Your account`
  current_password | `Current password`
  new_password     | `New password`
  change           | `Change password`
  is_changed       | `Your password has been changed.`
}

Say is translated

view AccountScreen() at "/account" in Shell {
  var is_changed = false

  <title>{say(:title)}</title>
  <h1 class="reading">{say(:title)}</h1>
  <form
    class="card"
    on.submit={
      @is_changed = false
      await Server.account.change_password(form)
      form.reset()
      @is_changed = true
    }
  >
    <Field
      label={say(:current_password)}
      name="old_password"
      type="password"
      required
      autocomplete="current-password"
    />
    <Field
      label={say(:new_password)}
      name="new_password"
      type="password"
      required
      autocomplete="new-password"
    />
    <button class="primary">{say(:change)}</button>
    <p role="status">
      if @is_changed { {say(:is_changed)} }
    </p>
  </form>
}
