// Buttons that open WhatsApp with a message ready. The sender picks who gets it, so the app needs
// no phone numbers.
import browser
import locale
import ../../src/gigs { ShownGig }
import ../../src/outlook { RankedDancer }
import ../../src/unconfirmed { Unconfirmed }
import ./words

pub view InviteButton(gig: ShownGig, children: view()) {
  <button class="small" on.click={send("Who can dance?", gig)}>children()</button>
}

pub view NudgeButton(gig: ShownGig, ranked: RankedDancer) {
  live name = ranked.dancer.name
  live plea = if ranked.unlocks.is_empty() {
    ""
  } else {
    " With you we can do {locale.list(ranked.unlocks)}."
  }

  <button
    class="small"
    aria-label="Nudge {@name} on WhatsApp"
    on.click={send("Heita {@name}, can you dance?{@plea}", gig)}
  >
    "Nudge"
  </button>
}

pub view RemindButton(gig: ShownGig, row: Unconfirmed) {
  <button
    class="small"
    aria-label="Remind {row.dancer.name} on WhatsApp"
    on.click={remind(row, gig)}
  >
    "Remind"
  </button>
}

fn remind(row: Unconfirmed, gig: ShownGig) {
  what = "{gig.details.title}, {words.date(gig.details.day)}"
  news = row.differences.map(words.difference).join("\n")
  open("Heita {row.dancer.name}, please check your call for {what}.\n{news}\nConfirm here:", gig)
}

fn send(opening: Str, gig: ShownGig) {
  details = gig.details
  when = "{words.date(details.day)} at {words.clock(details.starts)}"
  open("{opening} {details.title}, {details.venue}, {when}. Answer here:", gig)
}

// The site's address is read at the press, since the server doesn't know it as it draws a screen.
fn open(message: Str, gig: ShownGig) {
  text = "{message} {window.origin}/gigs/{gig.id}"
  window.location.assign("https://wa.me/?text={text}")
}
