// Signing in and joining. Either one loads the page afresh, at the same address.
import calls
import messages
import ../../src/account
import ./layout { Field }

table Say        | text: Literal? {
  welcome        | `Welcome`
  email          | `Email`
  name           | `Name`
  password       | `Password`
  sign_in        | `Sign in`
  forgot         | `Forgot your password?`
  back           | `Back`
  create_account | `Create an account`
  uncertain      | `Your account may have been created. If you can't sign in, try again.`
  code_sent      | `We've emailed you a code.`
  code           | `Code`
  join           | `Join`
  sign_in_again  | `Sign in again`
  session_ended  | `Your session has ended.`
  as_visitor     | `Continue as a visitor`
}

Say is translated

pub view SignInForm() {
  var is_joining = false

  <div class="card stack">
    <h2>{say(:welcome)}</h2>
    if @is_joining {
      <JoinForm/>
    } else {
      <form on.submit={await Server.account.sign_in(form)}>
        <Field label={say(:email)} name="email" type="email" required autocomplete="username"/>
        <Field
          label={say(:password)}
          name="password"
          type="password"
          required
          autocomplete="current-password"
        />
        <button class="primary">{say(:sign_in)}</button>
        // This loads a new page, so that SignInAgain doesn't stay over it.
        <a href="/forgot-password" rel="external">{say(:forgot)}</a>
      </form>
    }
    <button on.click={@is_joining = not @is_joining}>
      if @is_joining { {say(:back)} } else { {say(:create_account)} }
    </button>
  </div>
}

// The server first answers by mailing a code. The form is then sent again with that.
view JoinForm() {
  var needs_code = false

  action join(name: account.UserName, email: Text, password: Text, code: Text?) {
    skip if running

    await Server.account.join(name, email, password, code) catch error {
      if error.kind is :uncertain and code is not none { fail calls.invalid(say(:uncertain)) }

      fail error
    }

    if code is none { @needs_code = true }
  }

  <form on.submit={join(form)}>
    <Field
      label={say(:email)}
      name="email"
      type="email"
      required
      readonly={@needs_code}
      autocomplete="username"
      autofocus
    />
    <Field label={say(:name)} name="name" required autocomplete="name"/>
    <Field
      label={say(:password)}
      name="password"
      type="password"
      required
      autocomplete="new-password"
    />
    <fieldset name="code">
      if @needs_code {
        <p role="status">{say(:code_sent)}</p>
        <Field label={say(:code)} name="code" required autocomplete="one-time-code" autofocus/>
      }
    </fieldset>
    <button class="primary">{say(:join)}</button>
  </form>
}

// For a session that ends while a screen is open. The same member signs in with no reload.
pub view SignInAgain() {
  // Escape does nothing, since there's no screen to go back to.
  <dialog aria-label={say(:sign_in_again)} class="sign-in-again" on.cancel={}>
    <SignInForm/>

    // This follows the form so that it doesn't get the focus, where a typed space would press it.
    <div class="row">
      <p>{say(:session_ended)}</p>
      <button class="end" on.click={Nav.reload()}>{say(:as_visitor)}</button>
    </div>
  </dialog>
}
