// Links that open WhatsApp with a message ready. The sender picks who gets it, so the app needs no
// phone numbers.
import browser
import locale
import ../../src/gigs { ShownGig }
import ../../src/outlook { RankedDancer }
import ./words

var origin: Text = ""

task find_origin { @origin = window.origin }

pub view InviteLink(gig: ShownGig, children: view()) {
  <MessageLink class="button small" text="Who can dance? {summary(gig, @origin)}">
    children()
  </MessageLink>
}

pub view NudgeLink(gig: ShownGig, ranked: RankedDancer) {
  live name = ranked.dancer.name
  live plea = if ranked.unlocks.is_empty() {
    ""
  } else {
    " With you we can do {locale.list(ranked.unlocks)}."
  }

  <MessageLink
    class="button small"
    aria-label="Nudge {@name} on WhatsApp"
    text="Heita {@name}, can you dance?{@plea} {summary(gig, @origin)}"
  >
    "Nudge"
  </MessageLink>
}

view MessageLink(text: Str, children: view(), ...a) {
  <a href="https://wa.me/?text={text}" target="_blank" rel="noreferrer" ...>children()</a>
}

fn summary(gig: ShownGig, site: Str) -> Text {
  details = gig.details
  when = "{words.date(details.day)} at {words.clock(details.starts)}"
  "{details.title}, {details.venue}, {when}. Answer here: {site}/gigs/{gig.id}"
}
