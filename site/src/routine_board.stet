// A gig's routines, grouped by whether they can be danced.
import locale
import ../../src/outlook { Prospect, RoutineOutlook }
import ./formation { Formation }
import ./words

table heading(prospect: Prospect) -> Str {
  :ready        => "Ready to dance"
  :possible     => "Waiting on an answer"
  :out_of_reach => "Out of reach"
}

pub view RoutineBoard(routines: [RoutineOutlook], my_id: Str) {
  if routines.is_empty() { <p class="empty">"The crew has no routines yet."</p> }
  for prospect in Prospect.all {
    group = routines.filter(routine => routine.prospect == prospect)
    if group.is_empty() { continue }
    <div class="stack group {prospect.name}">
      <h2>"{heading(prospect)} ({group.size})"</h2>
      for routine in group { <RoutineCard routine={routine} my_id={my_id}/> }
    </div>
  }
}

view RoutineCard(routine: RoutineOutlook, my_id: Str) {
  <article class="card number-row">
    <div>
      <h3>{routine.title}</h3>
      <span class="length">{words.length(routine.seconds)}</span>
      match routine.prospect {
        :ready => {}
        :possible => <p class="needs warning">
          {needs(routine.spots.count(spot => spot.dancer is none), routine.could_help)}
        </p>
        :out_of_reach => <p class="needs muted">"Short even if all the silent say yes"</p>
      }
    </div>
    <Formation spots={routine.spots} my_id={my_id}/>
  </article>
}

fn needs(gap_count: Int, helpers: [Text]) -> Text {
  if helpers.size == gap_count { return "Needs {locale.list(helpers)}" }
  if gap_count == 1 { return "Needs {locale.list(helpers, :disjunction)}" }
  "Needs {gap_count} more dancers"
}
