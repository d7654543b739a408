// The page. Each screen is a view with an address. To add one, write it in a file of its own and
// import that file here.
import calls { CallError }
import site
import ../../src/orders
import ../../src/outcomes
import ./layout { Layout }
import ./account_screen
import ./balance_screen
import ./history_screen
import ./orders_screen
import ./people_screen
import ./reset_screens
import ./run_sheet_screen
import ./saves
import ./sessions_screen
import ./sign_in { SignInForm }
import ./studies_screen
import ./tasks_screen

// Only saves.stet sends a change that shows before it's saved, so none is lost unnoticed.
claim never uses outcomes.mark except [saves.set_mark, saves.shown_mark, saves.is_marking]
claim never uses orders.rearrange except [saves.rearrange, saves.shown_sequence, saves.is_moving]

claim never uses orders.set_planned except [
  saves.set_planned,
  saves.shown_planned,
  saves.is_planning,
]

// The page's settings, which an ordinary app leaves as they are.
const config = site.Config {}

// This takes a screen's place if there's no such address, or if a query that the screen awaits is
// refused.
view ErrorPage(error: CallError) at else in Layout {
  // If a session has just ended, the layout is already offering a sign-in.
  if error.kind is :signed_out and not Server.session_ended {
    <main class="flow narrow"><SignInForm/></main>
  } else {
    <main class="flow narrow">
      <h1>{error.message}</h1>
      <a href="/">"Go to the studies"</a>
    </main>
  }
}
