// How much show the crew has, against how much it could have and how much the gig wants.
import ./words

pub view ShowMeter(ready: Int, best: Int, slot: Int?) {
  live whole = max(max(best, slot else 0), 1)

  <div class="meter">
    <dl>
      <div><dt>"Minutes ready"</dt><dd class="now">{words.length(ready)}</dd></div>
      <div><dt>"If the silent say yes"</dt><dd>{words.length(best)}</dd></div>
      if slot is some(wanted) {
        <div><dt>"Slot to fill"</dt><dd>{words.length(wanted)}</dd></div>
      }
    </dl>
    if slot is some(wanted) {
      if ready >= wanted {
        <p class="status success">"Enough to fill the slot"</p>
      } else {
        <p class="status warning">"{words.length(wanted - ready)} min short of the slot"</p>
      }
    }
    <svg class="bar" aria-hidden="true">
      <rect class="track" y="5" width="100%" height="14" rx="3"/>
      <rect class="best" y="5" width="{best * 100 / @whole}%" height="14" rx="3"/>
      <rect class="now" y="5" width="{ready * 100 / @whole}%" height="14" rx="3"/>
      if slot is some(wanted) {
        at = wanted * 100 / @whole
        <line class="slot" x1="{at}%" x2="{at}%" y1="0" y2="24"/>
      }
    </svg>
  </div>
}
