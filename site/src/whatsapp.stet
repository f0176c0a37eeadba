// Buttons that open WhatsApp with a message ready. The sender picks who gets it, so the app needs
// no phone numbers.
import browser
import locale
import ../../src/gigs { ShownGig }
import ../../src/outlook { RankedDancer }
import ./words

pub view InviteButton(gig: ShownGig, children: view()) {
  <button class="small" on.click={send("Who can dance?", gig)}>children()</button>
}

pub view NudgeButton(gig: ShownGig, ranked: RankedDancer) {
  live name = ranked.dancer.name
  live plea = if ranked.unlocks.is_empty() {
    ""
  } else {
    " With you we can do {locale.list(ranked.unlocks)}."
  }

  <button
    class="small"
    aria-label="Nudge {@name} on WhatsApp"
    on.click={send("Heita {@name}, can you dance?{@plea}", gig)}
  >
    "Nudge"
  </button>
}

// The site's address is read at the press, since the server doesn't know it as it draws a screen.
fn send(opening: Str, gig: ShownGig) {
  details = gig.details
  when = "{words.date(details.day)} at {words.clock(details.starts)}"
  link = "{window.origin}/gigs/{gig.id}"
  text = "{opening} {details.title}, {details.venue}, {when}. Answer here: {link}"
  window.location.assign("https://wa.me/?text={text}")
}
