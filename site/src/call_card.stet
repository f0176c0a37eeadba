// "Your call": when and where a dancer is needed, and what they dance.
import ../../src/call_sheets { CallSheet, RunningOrder }
import ./words

pub view CallCard(sheet: CallSheet) {
  <section class="call card stack light" aria-label="Your call">
    <hgroup>
      <h2>"Your call"</h2>
      <p class="where">"{words.clock(sheet.call.starts)} · {sheet.call.venue}"</p>
    </hgroup>
    for order in sheet.orders { <Cues order={order}/> }
    if sheet.orders.is_empty() { <p class="muted">"No set list yet."</p> }
  </section>
}

view Cues(order: RunningOrder) {
  <div>
    <h3>{order.name}</h3>
    <ol class="cues">
      for i, cue in order.cues {
        <li>
          <div>
            <span class="routine">"{i + 1}. {cue.title}"</span>
            if cue.is_broken { <span class="badge danger">"Broken"</span> }
          </div>
          <b class="part" class.mine={cue.part is not none}>{cue.part else "Sit out"}</b>
        </li>
      }
    </ol>
  </div>
}
