// The frame around the screens that need an account.
import icons { Icon }
import messages
import router
import widgets/dialog
import widgets/toasts
import widgets/tooltips
import ../../src/account
import ./language { LanguageLink }
import ./layout { Layout }

table Say  | text: Literal? {
  app_name | `Permission Along the Line`
  surveys  | `Surveys`
  people   | `People`
  land     | `My land`
  sign_out | `Sign out`
}

Say is translated

pub view Shell(children: view()) in Layout {
  live name = await Server.account.my_name()
  live is_researcher = await Server.account.is_researcher()

  // Shows what other people do meanwhile.
  task live { await Server.follow_changes() }

  <div class="shell">
    <header>
      <a class="brand" href="/"><Icon name={icons.activity}/>{say(:app_name)}</a>
      <nav>
        if @is_researcher {
          <a href="/surveys" aria-current={current("surveys")}>
            <Icon name={icons.mountain}/>{say(:surveys)}
          </a>
          <a href="/people" aria-current={current("people")}>
            <Icon name={icons.users}/>{say(:people)}
          </a>
        }
        <a href="/land" aria-current={current("land")}><Icon name={icons.fence}/>{say(:land)}</a>
        <a href="/account" aria-current={current("account")}>
          <Icon name={icons.circle_user}/>{@name}
        </a>
      </nav>
      <div class="row">
        <LanguageLink/>
        <button class="ghost" on.click={Server.sign_out("/")}>{say(:sign_out)}</button>
      </div>
    </header>
    <main class="flow">children()</main>
  </div>
  <dialog.ConfirmDialog/>
  <toasts.ToastList/>
  <tooltips.Tooltips/>
}

fn current(section: Str) -> Literal? {
  if router.segments().first() == section { "page" } else { none }
}

// Each kind of person starts at the screen that they came for.
view Home() at "/" in Shell {
  live is_researcher = await Server.account.is_researcher()

  task redirect {
    router.replace(if @is_researcher { "/surveys" } else { "/land" })
  }
}
