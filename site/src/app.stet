// The page. Each screen is a view with an address, in one of the files that's imported here.
import calls { CallError }
import messages { translate }
import site
import ./account_screen
import ./bundling_screens
import ./layout { Cover, Layout }
import ./load_screen
import ./loads_screen
import ./materials_screen
import ./overview_screen
import ./people_screen
import ./reset_screens
import ./sheet_forms
import ./sheet_screen
import ./sheets_screen
import ./sign_in { SignInForm }
import ./weighing_screen

const config = site.Config {}

// This takes a screen's place if there's no such address, or if a query that the screen awaits is
// refused.
view ErrorPage(error: CallError) at else in Layout {
  <Cover>
    // If a session has just ended, the layout is already offering a sign-in.
    if error.kind is :signed_out and not Server.session_ended {
      <SignInForm/>
    } else {
      <div class="card stack">
        <h1>{error.message}</h1>
        <div class="row">
          <a class="button primary" href="/">{translate("Go to the overview")}</a>
          <button on.click={Server.sign_out("/")}>{translate("Sign out")}</button>
        </div>
      </div>
    }
  </Cover>
}
