// What the screens share.
import avatar { Avatar }
import icons { Icon }
import router
import widgets/dialog
import widgets/toasts
import ../../src/account
import ./sign_in { SignInAgain }

// Goes around every screen.
pub view Layout(children: view()) {
  <title>"Fingerwork"</title>
  if Server.session_ended { <SignInAgain/> }

  // An invisible screen keeps its typing and its scroll position.
  <div class.signed-out={Server.session_ended}>children()</div>

  // The last title wins, and the screen's may be private.
  if Server.session_ended { <title>"Sign in again"</title> }
}

// Goes around the screens that need no account.
pub view Doorway(children: view()) in Layout { <main class="flow narrow">children()</main> }

// Goes around the screens that need an account.
pub view Shell(children: view()) in Layout {
  live me = await Server.account.me()

  task live { await Server.follow_changes() }

  <div class="shell">
    <header>
      <a class="brand" href="/"><Icon name={icons.piano}/>"Fingerwork"</a>
      <nav>
        <NavLink section=""><Icon name={icons.music}/>"Today"</NavLink>
        <NavLink section="calendar"><Icon name={icons.calendar_days}/>"Calendar"</NavLink>
        <NavLink section="standings"><Icon name={icons.trophy}/>"Standings"</NavLink>
        <NavLink section="scoring"><Icon name={icons.scale}/>"Scoring"</NavLink>
        if @me.role is :teacher {
          <NavLink section="pupils"><Icon name={icons.users}/>"Pupils"</NavLink>
        }
      </nav>
      <div class="row">
        <a href="/account" aria-label="Your account"><Avatar name={@me.name}/></a>
        <button class="ghost small" on.click={Server.sign_out("/")}>"Sign out"</button>
      </div>
    </header>
    children()
  </div>
  <toasts.ToastList/>
  <dialog.ConfirmDialog/>
}

view NavLink(section: Str, children: view()) {
  live first_segment = router.segments().first() else ""
  live is_current = section
    == if @first_segment is "days" | "plan" { "calendar" } else { @first_segment }

  href: Href = if section.is_empty() { "/" } else { "/{section}" }

  <a href={href} aria-current={if @is_current { "page" }}>
    children()
  </a>
}

pub view BackLink(href: Href, label: Str) {
  <a class="back-link" href={href}><Icon name={icons.chevron_left}/>{label}</a>
}

// An input and its label. If what's typed is refused, Stet puts the reason after the label, inside
// the div.
pub view Field(label: Str, ...input) {<div><label>{label} <input .../></label></div>}
