// The page. Each screen is a view with an address, in one of the files that are imported here.
import calls { CallError }
import site
import ./layout { Layout, PlainFrame }
import ./account_screen
import ./home_screen
import ./join_screen
import ./league_screen
import ./log_screen
import ./people_screen
import ./reset_screens
import ./results_screen
import ./settings_screen
import ./teams_screen
import ./trades_screen
import ./welcome { Welcome }

// The server can only draw a first screen if it also serves live changes (see routes.add_page).
const config = site.Config { render: :in_browser }

// This takes a screen's place if there's no such address, or if a query that the screen awaits is
// refused.
view ErrorPage(error: CallError) at else in Layout {
  <PlainFrame>
    // If a session has just ended, the layout is already offering a sign-in.
    if error.kind is :signed_out and not Server.session_ended {
      <Welcome/>
    } else {
      <h1>{error.message}</h1>
      <a href="/">"Go to your leagues"</a>
    }
  </PlainFrame>
}
