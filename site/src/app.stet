// The page. Each screen is a view with an address. To add one, write it in a file of its own and
// import that file here.
import calls { CallError }
import messages
import site
import ./layout { Layout }
import ./account_screen
import ./entrance { Entrance }
import ./land_screen
import ./people_screen
import ./reset_screens
import ./sign_in { SignInForm }
import ./survey_screen
import ./surveys_screen

table Say | text: Literal? {
  go_home | `Go to the start`
}

Say is translated

const config = site.Config {}

// This takes a screen's place if there's no such address, or if a query that the screen awaits is
// refused.
view ErrorPage(error: CallError) at else in Layout {
  <Entrance>
    // If a session has just ended, the layout is already offering a sign-in.
    if error.kind is :signed_out and not Server.session_ended {
      <SignInForm/>
    } else {
      <h2>{error.message}</h2>
      <a href="/">{say(:go_home)}</a>
    }
  </Entrance>
}
