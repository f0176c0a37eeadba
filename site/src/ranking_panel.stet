// The silent dancers, with the one whose yes is worth most at the top.
import locale
import ../../src/gigs { ShownGig }
import ../../src/outlook { RankedDancer }
import ./whatsapp { NudgeButton }
import ./words

// On a phone the ranking is above the routines, so a long one would push them out of sight.
const shown_at_first = 5

pub view RankingPanel(gig: ShownGig, ranking: [RankedDancer], my_id: Str) {
  var shows_all = false
  live shown = if @shows_all { ranking.size } else { min(ranking.size, shown_at_first) }

  <aside class="card stack">
    <hgroup>
      <h2>"Whose answer matters most"</h2>
      <p>
        if ranking.is_empty() {
          "Everyone has answered."
        } else {
          "The minutes of show that each yes would add."
        }
      </p>
    </hgroup>
    if not ranking.is_empty() {
      <ol class="ranking">
        for ranked in ranking[..@shown] key ranked.dancer.id {
          <RankedRow ranked={ranked}>
            if ranked.dancer.id != my_id { <NudgeButton gig={gig} ranked={ranked}/> }
          </RankedRow>
        }
      </ol>
    }
    if @shown < ranking.size {
      <button class="ghost" on.click={@shows_all = true}>"Show all {ranking.size}"</button>
    }
  </aside>
}

view RankedRow(ranked: RankedDancer, children: view()) {
  <li class.idle={ranked.extra_seconds == 0}>
    <span class="gain length">"+{words.length(ranked.extra_seconds)}"</span>
    <div>
      <b>{ranked.dancer.name}</b>
      if not ranked.unlocks.is_empty() { <small>"Unlocks {locale.list(ranked.unlocks)}"</small> }
      if not ranked.helps.is_empty() {
        <small class="muted">"Brings {few_or_count(ranked.helps)} closer"</small>
      } else if ranked.unlocks.is_empty() {
        <small class="muted">"No routine is waiting on them"</small>
      }
    </div>
    children()
  </li>
}

// Before anyone has answered, a dancer may help with every routine, which is too many to name.
fn few_or_count(titles: [Text]) -> Text {
  if titles.size <= 2 { locale.list(titles) } else { "{titles.size} routines" }
}
