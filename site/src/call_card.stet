// "Your call": when and where a dancer is needed, and what they dance.
import ../../src/call_sheets { CallSheet, RunningOrder }
import ./early_taps
import ./words

// "Got it" sends the call from the same `sheet` that's drawn.
pub view CallCard(gig_id: Str, sheet: CallSheet) {
  fn confirm() {
    await early_taps.carry_out(gig_id, :got_it, () => {
      await Server.call_sheets.confirm(gig_id, sheet.call)
    })
  }

  <section class="call card stack light" aria-label="Your call">
    <div>
      <div class="card-top">
        <h2>"Your call"</h2>
        if sheet.differences.is_empty() { <span class="badge success">"Confirmed"</span> }
      </div>
      <p class="where">"{words.clock(sheet.call.starts)} · {sheet.call.venue}"</p>
    </div>
    if not sheet.differences.is_empty() {
      <div class="news">
        <ul aria-label="What to confirm" aria-live="polite">
          for i, difference in sheet.differences key i { <li>{words.difference(difference)}</li> }
        </ul>
        <button class="primary got-it" data-tap="got_it" on.click={await confirm()}>
          "Got it"
        </button>
      </div>
    }
    for order in sheet.orders { <Cues order={order}/> }
    if sheet.orders.is_empty() { <p class="muted">"No set list yet."</p> }
  </section>
}

view Cues(order: RunningOrder) {
  <div>
    <h3>{order.name}</h3>
    <ol class="cues">
      for i, cue in order.cues {
        <li>
          <div>
            <span class="routine">"{i + 1}. {cue.title}"</span>
            if cue.is_broken { <span class="badge danger">"Broken"</span> }
          </div>
          <b class="part" class.resting={cue.part is none}>{cue.part else "Sit out"}</b>
        </li>
      }
    </ol>
  </div>
}
