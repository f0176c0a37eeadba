// The page. Each screen is a view with an address. To add one, write it in a file of its own and
// import that file here.
import calls { CallError }
import site
import ./layout { Layout }
import ./account_screen
import ./crew_screen
import ./gig_form
import ./gig_screen
import ./gigs_screen
import ./people_screen
import ./reset_screens
import ./routine_form
import ./routines_screen
import ./set_list_form
import ./sign_in { SignInForm }
import ./welcome { Welcome }

// The script in index.html only compares and stores what it reads from data- attributes.
const config = site.Config { permissions: [:script_reads(:in_index_html, :only_text)] }

// This takes a screen's place if there's no such address, or if a query that the screen awaits is
// refused.
view ErrorPage(error: CallError) at else in Layout {
  // If a session has just ended, the layout is already offering a sign-in.
  if error.kind is :signed_out and not Server.session_ended {
    <Welcome><SignInForm/></Welcome>
  } else {
    <Welcome><Refusal message={error.message}/></Welcome>
  }
}

// A newcomer sees this until they're let in, and the screen then opens by itself.
view Refusal(message: Str) {
  task live { await Server.follow_changes() }

  <div class="card stack">
    <h2>{message}</h2>
    <div class="row">
      <a class="button" href="/">"Go to the gigs"</a>
      <button class="ghost" on.click={Server.sign_out("/")}>"Sign out"</button>
    </div>
  </div>
}
