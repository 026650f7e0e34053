// The page. Each screen is a view with an address, in one of the files that's imported here.
import calls { CallError }
import site
import ./layout { Narrow }
import ./account_screen
import ./draft_screen
import ./drafts_screen
import ./people_screen
import ./permits_screen
import ./reset_screens
import ./search_screen
import ./sign_in { SignInForm }
import ./stays_screen
import ./street_details_screen
import ./street_screen
import ./streets_screen
import ./trial_screen

const config = site.Config {}

// This takes a screen's place if there's no such address, or if a query that the screen awaits is
// refused.
view ErrorPage(error: CallError) at else in Narrow {
  // If a session has just ended, the layout is already offering a sign-in.
  if error.kind is :signed_out and not Server.session_ended {
    <SignInForm/>
  } else {
    <h1>{error.message}</h1>
    <a href="/">"Find parking"</a>
  }
}
