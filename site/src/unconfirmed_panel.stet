// "Still to confirm": whom a leader has to warn, and about what.
import icons { Icon }
import ../../src/gigs { ShownGig }
import ../../src/unconfirmed { Unconfirmed }
import ./whatsapp { RemindButton }
import ./words

pub view UnconfirmedPanel(gig: ShownGig, rows: [Unconfirmed], my_id: Str) {
  if rows.is_empty() {
    <div class="alert success" role="status">
      <Icon name={icons.check}/>"Everyone who's in has confirmed their call."
    </div>
    return
  }
  <aside class="card stack">
    <h2>"Still to confirm"</h2>
    <ol class="unconfirmed">
      for row in rows key row.dancer.id {
        <li>
          <div>
            <b>{row.dancer.name}</b>
            for i, difference in row.differences key i {
              <small>{words.difference(difference)}</small>
            }
          </div>
          if row.dancer.id != my_id { <RemindButton gig={gig} row={row}/> }
        </li>
      }
    </ol>
  </aside>
}
