// The page. Each screen is a view with an address. To add one, write it in a file of its own and
// import that file here.
import calls { CallError }
import site
import widgets/dialog
import widgets/relative_time
import ../../src/asking
import ./layout { Layout }
import ./account_screen
import ./desk_screen
import ./form_dialog
import ./home_screen
import ./past_time
import ./people_screen
import ./puzzle_screen
import ./reset_screens
import ./solver_file_screen
import ./solver_panel
import ./welcome { Welcome }
import ./wording_screens

// Escape closes these at once, so a form's dialog has to be the one that asks first.
claim never uses dialog.Dialog
claim never uses dialog.AlertDialog except [form_dialog.FormDialog, dialog.ConfirmDialog]

// These give up a request, so they stay in the panel whose every button asking.tests presses.
claim never uses asking.set_solved except [solver_panel.SolverPanel]
claim never uses asking.withdraw except [solver_panel.SolverPanel]

// This would say "now" where the page says "just now".
claim never uses relative_time.RelativeTime except [past_time.PastTime]

// The page's settings, which an ordinary app leaves as they are.
const config = site.Config {}

// This takes a screen's place if there's no such address, or if a query that the screen awaits is
// refused.
view ErrorPage(error: CallError) at else in Layout {
  // If a session has just ended, the layout is already offering a sign-in.
  if error.kind is :signed_out and not Server.session_ended {
    <Welcome/>
  } else {
    <main class="flow narrow">
      <h1>{error.message}</h1>
      <a href="/">"Back to the puzzles"</a>
    </main>
  }
}
