// Lets a leader pick another gig's set list, and copies it to this one.
import icons { Icon }
import locale
import widgets/dialog
import ../../src/reuse { Copied, Fate, Offer }
import ./words

pub data Reused { offer: Offer, copied: Copied }

pub view ReuseButton(gig_id: Str, edit last_reused: Reused?) {
  var is_choosing = false

  // A refusal closes the dialog too, so that the leader sees the set lists as they now are.
  fn choose(offer: Offer) {
    @last_reused = none
    copied = await Server.reuse.copy_list(gig_id, offer.gig_id, offer.id) catch error {
      if error.kind is :invalid | :not_found { @is_choosing = false }
      fail error
    }

    @is_choosing = false
    @last_reused = Reused { offer, copied }

    // "Still to confirm" has just grown, and may have pushed the set lists out of sight.
    Window.focus("copy-report")
    Window.scroll_to("copy-report")
  }

  <button on.click={@is_choosing = true}><Icon name={icons.copy_plus}/>"Reuse a set list"</button>
  if @is_choosing {
    <dialog.Dialog aria-label="Set lists to reuse" on.close={@is_choosing = false}>
      <div class="card-top">
        <h2>"Reuse a set list"</h2>
        <button class="ghost icon small" aria-label="Close" on.click={@is_choosing = false}>
          <Icon name={icons.x}/>
        </button>
      </div>
      <Offers gig_id={gig_id} on.choose={await choose(value)}/>
    </dialog.Dialog>
  }
}

view Offers(gig_id: Str, on.choose: Offer) {
  live found = Server.reuse.offers(gig_id)

  if @found is none { <p class="muted">"Looking for set lists…"</p> }

  offers = @found else return

  if offers.is_empty() { <p class="empty">"There are no set lists at other gigs."</p> }
  <div class="offers">
    for offer in offers {
      <button class="plain offer" on.click={await on.choose(offer)}>
        <b>{offer.name}</b>
        <small class="muted">"{offer.gig} · {words.date(offer.day)}"</small>
      </button>
    }
  </div>
}

// Goes above the copy. It isn't a toast, since it may be long, and mustn't go before it's read.
pub view CopyReport(reused: Reused) {
  live is_exact = reused.copied.outcomes.all(it => it.fate is :same_cast)

  <div
    id="copy-report"
    class="alert"
    class.success={@is_exact}
    class.warning={not @is_exact}
    role="status"
    tabindex="-1"
  >
    <Icon name={if @is_exact { icons.check } else { icons.triangle_alert }}/>
    <div>{report(reused.offer, reused.copied)}</div>
  </div>
}

fn report(offer: Offer, copied: Copied) -> Text {
  (recast, unplayable, deleted) =
    (titles(copied, :other_cast), titles(copied, :unplayable), titles(copied, :deleted))
  count = copied.outcomes.size - unplayable.size - deleted.size
  renamed = if copied.name == offer.name { "" } else { " as {copied.name}" }
  var text =
    "Copied {offer.name} from {offer.gig}{renamed}, with {count.with_noun("routine", "routines")}."
  if not unplayable.is_empty() {
    text += " Left out {locale.list(unplayable)}, which can't be cast from those who have said yes."
  }

  if not deleted.is_empty() {
    verb = if deleted.size == 1 { "has" } else { "have" }
    text += " Left out {locale.list(deleted)}, which {verb} been deleted."
  }

  if not recast.is_empty() {
    text += " The cast is different here for {locale.list(recast)}."
  }

  text
}

fn titles(copied: Copied, fate: Fate) -> List<Text> {
  copied.outcomes.filter(it => it.fate == fate).map(it => it.title)
}
