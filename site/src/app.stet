// The page. Each screen is a view with an address. To add one, write it in a file of its own and
// import that file here.
import calls { CallError }
import site
import ./layout { Gangway, Layout }
import ./account_screen
import ./dishes_screen
import ./dinner_forms
import ./log_screen
import ./dinner_screen
import ./rate_screen
import ./dish_screen
import ./people_screen
import ./plan_screen
import ./reset_screens
import ./sign_in { SignInForm }
import ./stores_screen
import ./tonight_screen

// The page uses Stet's default settings.
const config = site.Config {}

// This takes a screen's place if there's no such address, or if a query that the screen awaits is
// refused.
view ErrorPage(error: CallError) at else in Layout {
  // If a session has just ended, the layout is already offering a sign-in.
  if error.kind is :signed_out and not Server.session_ended {
    <Gangway><SignInForm/></Gangway>
  } else {
    <div class="stack error-page">
      <h1>{error.message}</h1>
      <a href="/">"Back to tonight"</a>
    </div>
  }
}
