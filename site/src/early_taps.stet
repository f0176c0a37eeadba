// Taps that a dancer made before the page's script came. site/index.html keeps them, and presses
// their buttons again once this tells it to. Each counts as not sent until `carry_out` has done its
// work, so whatever goes wrong, the dancer is told.
import browser
import icons { Icon }
import json { Json }
import runs { OnExit }

// A button that says `data-tap`, with one of these names, is kept. A later tap with the same
// `subject` at the same gig takes an earlier one's place.
pub table Button | words: Str | subject: Str {
  yes            | "Yes"      | "answer"
  no             | "No"       | "answer"
  got_it         | "“Got it”" | "call"
  note           | "note"     | "note"
}

Button is Json

data Tap { gig_id: Text, gig: Text, button: Button }

Tap is Json

fn Tap.is_about(self, gig_id: Str, button: Button) -> Bool {
  @gig_id == gig_id and @button.subject == button.subject
}

var undone = List<Tap>()
var attempts = List<(Text, Button)>()

// Does the work of a button that says `data-tap`. Its tap is done unless that fails or is stopped.
pub fn carry_out<E>(gig_id: Text, button: Button, work: fn() fails E) {
  _attempt = attempt(gig_id, button)
  await work()
  mark_done(gig_id, button)
}

// For a button that asks before it's carried out. If the dancer declines, its tap is done.
pub fn ask_first<E>(gig_id: Text, button: Button, ask: fn() -> Bool fails E) -> Bool {
  _attempt = attempt(gig_id, button)
  is_wanted = await ask()
  if not is_wanted { mark_done(gig_id, button) }
  is_wanted
}

// The tap isn't named as unsent for as long as the result is kept.
fn attempt(gig_id: Text, button: Button) -> OnExit {
  @attempts.push((gig_id, button))
  on_exit(() => if @attempts.find((gig_id, button)) is some(at) { _ = @attempts.remove(at) })
}

fn mark_done(gig_id: Str, button: Button) { @undone.retain(it => not it.is_about(gig_id, button)) }

// The gig's title, if its No was tapped early and is still to be done.
pub fn gig_of_no(gig_id: Str) -> Text? {
  @undone.first_where(it => it.gig_id == gig_id and it.button is :no)?.gig
}

// Dancers may share a phone, so each one's taps are stored under their own id.
pub view EarlyTaps(user_id: Str) {
  var has_replayed = false
  live key = "unsent-taps {user_id}"
  live unsent = @undone.filter(tap => not @attempts.any(((id, button)) => tap.is_about(id, button)))

  task replay {
    await next_draw()
    stored = window.session_storage.get_item(@key) catch _ { none }
    @undone = json.try_decode<List<Tap>>(stored else "[]") else []
    _ = await window.dispatch_event(Event("replay-taps"))
    @has_replayed = true
  }

  // So that a reload doesn't hide a warning. Stet has its own for a save that's under way.
  task remember {
    run while @has_replayed
    restart on @unsent

    window.session_storage.set_item(@key, json.encode(@unsent)) catch _ {}
  }

  if not @has_replayed or @unsent.is_empty() { return }
  <div class="unsent">
    for tap in @unsent key (tap.gig_id, tap.button) {
      <div class="alert danger" role="alert">
        <Icon name={icons.triangle_alert}/>
        <span>"Your {tap.button.words} for {tap.gig} wasn't sent."</span>
        <button class="small" on.click={mark_done(tap.gig_id, tap.button)}>"Dismiss"</button>
      </div>
    }
  </div>
}
