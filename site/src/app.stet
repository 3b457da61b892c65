// The page. Each screen is a view with an address, in one of the files that's imported here.
import calls { CallError }
import site
import widgets/dialog
import ../../src/patrol
import ./layout { Layout }
import ./account_screen
import ./dike_screen
import ./log_screen
import ./people_screen
import ./report_screen
import ./reset_screens
import ./section_screen
import ./setup_screen
import ./sign_in { Welcome }
import ./spot_screen
import ./spots_screen

const config = site.Config {}

// No button gives up a section without asking, since a stray tap can land on any of them.
claim before Server.patrol.release(_) { dialog.confirm returned true }

// This takes a screen's place if there's no such address, or if a query that the screen awaits is
// refused.
view ErrorPage(error: CallError) at else in Layout {
  // If a session has just ended, the layout is already offering a sign-in.
  if error.kind is :signed_out and not Server.session_ended {
    <Welcome/>
  } else if error.code == "waiting" {
    <div class="refusal stack">
      <h1>{error.message}</h1>
      <p>"They can see that you're waiting, and this page will open by itself once you're in."</p>
      <a href="/account">"Add your phone number meanwhile"</a>
    </div>
  } else {
    <div class="refusal stack">
      <h1>{error.message}</h1>
      <a href="/">"Back to the dike"</a>
    </div>
  }
}
