// The frames that go around the screens.
import avatar { Avatar }
import icons { Icon }
import locale
import messages { translate }
import router
import widgets/dialog
import widgets/toasts
import widgets/tooltips
import ../../src/account
import ./sign_in { SignInAgain }

// Goes around every screen.
pub view Layout(children: view()) {
  <title>{translate("Weighed In, Weighed Out")}</title>
  if Server.session_ended { <SignInAgain/> }

  // An invisible screen keeps its typing and its scroll position.
  <div class.signed-out={Server.session_ended}>
    children()
    <dialog.ConfirmDialog/>
    <toasts.ToastList/>
    <tooltips.Tooltips/>
  </div>

  // The last title wins, and the screen's may be private.
  if Server.session_ended { <title>{translate("Sign in again")}</title> }
}

// Goes around the screens that need an account.
pub view Shell(children: view()) in Layout {
  live me = await Server.account.me()

  task live { await Server.follow_changes() }

  <div class="shell side">
    <header>
      <a class="brand" href="/"><Icon name={icons.scale}/>{translate("Weighed In, Weighed Out")}</a>
      <nav>
        <NavLink section=""><Icon name={icons.house}/>{translate("Overview")}</NavLink>
        <NavLink section="sheets"><Icon name={icons.clipboard_list}/>{translate("Sheets")}</NavLink>
        <NavLink section="loads"><Icon name={icons.truck}/>{translate("Loads")}</NavLink>
        <NavLink section="materials"><Icon name={icons.tags}/>{translate("Prices")}</NavLink>
        if @me.role is :coordinator {
          <NavLink section="people"><Icon name={icons.users}/>{translate("People")}</NavLink>
        }
      </nav>
      <div class="row">
        <a class="me" href="/account" aria-label={translate("Your account")}>
          <Avatar name={@me.name}/>
          <span class="wide-only">{@me.name}</span>
        </a>
        <LanguageLink/>
      </div>
    </header>
    <main class="flow">children()</main>
  </div>
}

view NavLink(section: Str, children: view()) {
  live is_current = (router.segments().first() else "") == section

  // A hole in a path can't be empty.
  <a
    href={if section.is_empty() { "/" } else { "/{section}" }}
    aria-current={if @is_current { "page" }}
  >
    children()
  </a>
}

// Each language is named in itself, for someone who can't read the other.
view LanguageLink() {
  if is_indonesian() {
    <a class="language" href={here_in("en")} lang="en" aria-label="English">"EN"</a>
  } else {
    <a class="language" href={here_in("id")} lang="id" aria-label="Bahasa Indonesia">"ID"</a>
  }
}

// The query says which sale or period is shown, and the fragment has a mailed link's code.
fn here_in(language: Str) -> Href {
  fragment = router.fragment()
  router.with_current_query(
    if fragment.is_empty() { "?lang={language}" } else { "?lang={language}#{fragment}" }
  )
}

pub fn is_indonesian() -> Bool { locale.language().starts_with("id") }

// Goes around the screens for someone who can't sign in yet.
pub view Entrance(children: view()) in Layout { <Cover>children()</Cover> }

// Says what the app is, beside a form or a message.
pub view Cover(children: view()) {
  <div class="cover">
    <aside>
      <Icon name={icons.scale}/>
      <strong>{translate("Weighed In, Weighed Out")}</strong>
      <p>
        {translate(
          "Check your waste bank's weights against the buyer's, and see what was downgraded and what went missing."
        )}
      </p>
      <LanguageLink/>
    </aside>
    <main class="stack">children()</main>
  </div>
}
