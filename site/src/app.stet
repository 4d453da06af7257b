// The page. Each screen is a view with an address. To add one, write it in a file of its own and
// import that file here.
import calls { CallError }
import icons { Icon }
import site
import ./layout { VisitorLayout }
import ./account_screen
import ./count_screen
import ./home_screen
import ./people_screen
import ./period_screen
import ./prices_screen
import ./reset_screens
import ./sign_in { SignInForm }
import ./statement_screens
import ./supplies_screen

// The page's settings, which an ordinary app leaves as they are.
const config = site.Config {}

// This takes a screen's place if there's no such address, or if a query that the screen awaits is
// refused. After a refusal it's drawn in the screen's own layouts, or those that weren't refused
// too.
view ErrorPage(error: CallError) at else in VisitorLayout {
  // If a session has just ended, the layout is already offering a sign-in.
  if error.kind is :signed_out and not Server.session_ended {
    <main class="flow narrow"><SignInForm/></main>
  } else if error.code == "waiting" {
    <div class="notice-page">
      <Icon name={icons.hourglass}/>
      <h1>"You've joined"</h1>
      <p>"This page will open when the fund's keeper lets you in."</p>
    </div>
  } else {
    <div class="notice-page">
      <Icon name={icons.coffee}/>
      <h1>{error.message}</h1>
      <a href="/">"Back to the coffee"</a>
    </div>
  }
}
