// What the screens share.
import avatar { Avatar }
import icons { Icon }
import router
import widgets/dialog
import widgets/menus
import widgets/toasts
import ../../src/account
import ./early_taps { EarlyTaps }
import ./figure { Figure }
import ./sign_in { SignInAgain }

// Goes around every screen.
pub view Layout(children: view()) {
  <title>"Who Can Dance Saturday"</title>
  if Server.session_ended { <SignInAgain/> }

  // An invisible screen keeps its typing and its scroll position.
  <div class.signed-out={Server.session_ended}>children()</div>
  <dialog.ConfirmDialog/>
  <toasts.ToastList/>

  // The last title wins, and the screen's may be private.
  if Server.session_ended { <title>"Sign in again"</title> }
}

// Goes around the screens that a visitor can open.
pub view Narrow(children: view()) in Layout { <main class="flow narrow">children()</main> }

// Goes around the screens that need an account.
pub view Shell(children: view()) in Layout {
  live me = await Server.account.me()
  live section = router.segments().first() else "gigs"

  // Shows what the rest of the crew has done meanwhile.
  task live { await Server.follow_changes() }

  <EarlyTaps user_id={@me.id}/>
  <div class="shell" data-user-id={@me.id}>
    <header>
      <a class="brand" href="/"><Figure/>"Who Can Dance Saturday"</a>
      <nav>
        <a href="/" aria-current={if @section == "gigs" { "page" }}>
          <Icon name={icons.calendar_days}/>"Gigs"
        </a>
        <a href="/routines" aria-current={if @section == "routines" { "page" }}>
          <Icon name={icons.footprints}/>"Routines"
        </a>
        <a href="/crew" aria-current={if @section == "crew" { "page" }}>
          <Icon name={icons.users}/>"Crew"
        </a>
        if @me.is_leader {
          <a href="/people" aria-current={if @section == "people" { "page" }}>
            <Icon name={icons.key_round}/>"Accounts"
          </a>
        }
      </nav>
      <div class="row">
        <menus.Menu class="ghost icon" aria-label="Your menu">
          view label() { <Avatar name={@me.name}/> }
          <menus.MenuLink href="/account">"Your account"</menus.MenuLink>
          <menus.MenuItem on.click={Server.sign_out("/")}>"Sign out"</menus.MenuItem>
        </menus.Menu>
      </div>
    </header>
    <main class="flow">children()</main>
  </div>
}

// Goes around the leader's forms, so that a dancer who follows a link to one doesn't fill it in for
// nothing. The server would refuse it.
pub view LeaderForm(children: view()) in Shell {
  live me = await Server.account.me()

  if @me.is_leader {
    <div class="stack leader-form">children()</div>
  } else {
    <p class="empty">"Only the crew's leader can do this."</p>
  }
}

// An input and its label. If what's typed is refused, Stet puts the reason after the label, inside
// the div.
pub view Field(label: Str, ...input) {<div><label>{label} <input .../></label></div>}
