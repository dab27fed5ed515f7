// The page. Each screen is a view with an address, in one of the files that are imported here.
import calls { CallError }
import icons { Icon }
import site
import ../../src/account
import ./layout { Layout }
import ./account_screen
import ./pupil_screen
import ./pupils_screen
import ./reset_screens
import ./scoring_screen
import ./standings_screen
import ./calendar_screen
import ./day_screen
import ./plan_screen
import ./welcome { Welcome }

const config = site.Config {}

// This takes a screen's place if there's no such address, or if a query that the screen awaits is
// refused.
view ErrorPage(error: CallError) at else in Layout {
  // If a session has just ended, the layout is already offering a sign-in.
  if error.kind is :signed_out and not Server.session_ended {
    <Welcome/>
  } else {
    <Refusal error={error}/>
  }
}

view Refusal(error: CallError) {
  live me = Server.account.me()

  <main class="flow narrow">
    if @me is some(person) and person.role is :pupil and person.reach is none {
      <h1>"Welcome, {person.name}"</h1>
      <div class="empty">
        <Icon name={icons.hand}/>
        <p>"You can play as soon as your teacher has recorded how far your hand reaches."</p>
      </div>
    } else {
      <h1>{error.message}</h1>
      <a href="/">"Go to today's puzzle"</a>
    }
  </main>
}
