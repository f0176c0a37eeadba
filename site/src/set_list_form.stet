// The screens where a leader picks a set list's routines and puts them in order.
import calls
import editing { Draft }
import icons { Icon }
import router
import extra/sortable { Move, Sortable }
import widgets/dialog
import ../../src/gigs { ShownGig }
import ../../src/outlook { RoutineOutlook }
import ../../src/set_lists { Plan }
import ./layout { Field, LeaderForm }
import ./words

view NewSetList(gig_id: Text) at "/gigs/{gig_id}/sets/new" in LeaderForm {
  live gig = await Server.gigs.one(gig_id)
  live prospects = await Server.outlook.of_gig(gig_id)
  var draft = Draft<Plan>.blank()

  <title>"New set list"</title>
  if @prospects is none { <Closed gig={@gig}/> }

  now = @prospects else return

  <hgroup><h1>"New set list"</h1><p>{@gig.details.title}</p></hgroup>
  <form
    edits={edit @draft}
    key={gig_id}
    on.submit={
      _ = await Server.set_lists.add(gig_id, form)
      show_lists(gig_id)
    }
  >
    <PlanFields plan={edit @draft} gig={@gig} routines={now.routines}/>
  </form>
}

view EditSetList(gig_id: Text, id: Text) at "/gigs/{gig_id}/sets/{id}/edit" in LeaderForm {
  live gig = await Server.gigs.one(gig_id)
  live prospects = await Server.outlook.of_gig(gig_id)
  live saved = await Server.set_lists.to_edit(gig_id, id)
  live decision = calls.deciding_on(@saved)
  var draft = Draft.of(@saved.plan)

  <title>"Edit the set list"</title>
  if @prospects is none { <Closed gig={@gig}/> }

  now = @prospects else return

  <header class="card-top">
    <hgroup><h1>"Edit the set list"</h1><p>{@gig.details.title}</p></hgroup>
    <button
      class="ghost"
      on.click={
        if await dialog.confirm(
          "Delete {@saved.plan.name}?",
          accept: "Delete it",
          is_destructive: true,
        ) {
          await Server.set_lists.delete(@decision.seen)
          show_lists(gig_id)
        }
      }
    >
      <Icon name={icons.trash_2}/>"Delete"
    </button>
  </header>
  <form
    edits={edit @draft}
    key={id}
    on.submit={
      await Server.set_lists.update(gig_id, id, form)
      show_lists(gig_id)
    }
  >
    <PlanFields plan={edit @draft} gig={@gig} routines={now.routines}/>
  </form>
}

fn show_lists(gig_id: Str) { router.push("/gigs/{gig_id}?pane=sets") }

// A routine that's deleted while the form is open keeps a row, so that it can be taken out.
fn deleted(id: Str) -> RoutineOutlook {
  RoutineOutlook {
    id,
    title: "A deleted routine",
    seconds: 0,
    prospect: :out_of_reach,
    spots: [],
    could_help: [],
  }
}

view Closed(gig: ShownGig) {
  <p class="empty">
    <a href="/gigs/{gig.id}">{gig.details.title}</a>
    if gig.status is :called_off { " has been called off" } else { " is over" }
    ", so its set lists can't change."
  </p>
}

view PlanFields(edit plan: Draft<Plan>, gig: ShownGig, routines: [RoutineOutlook]) {
  live ids = @plan.routine_ids.value() else []
  live chosen = @ids.map(id => routines.first_where(routine => routine.id == id) else deleted(id))
  live spare = routines.filter(routine => routine.prospect is :ready and not @ids.has(routine.id))

  fn choose(rows: [RoutineOutlook]) { @plan.routine_ids.set(rows.map(routine => routine.id)) }

  fn reorder(move: Move<Text>) {
    var rows = copy @chosen
    move.apply(edit rows, routine => routine.id)
    choose(rows)
  }

  <Field label="Name" value={edit @plan.name} required/>
  <div class="card-top">
    <h2>"Running order"</h2>
    <output class="length">
      {words.length(@chosen.sum(routine => routine.seconds))}
      if gig.details.slot_minutes is some(slot) { " of {words.length(slot * 60)}" }
      " min"
    </output>
  </div>
  if @chosen.is_empty() {
    <p class="empty">"Add routines from below, and drag them into order."</p>
  } else {
    <Sortable
      items={@chosen}
      id={routine => routine.id}
      name={routine => routine.title}
      label="Running order"
      on.move={reorder(value)}
    >
      view row(routine) {
        <div class="card-top chosen">
          <b>{routine.title}</b>
          if routine.prospect is not :ready { <span class="badge danger">"Can't be cast"</span> }
          <span class="length">{words.length(routine.seconds)}</span>
          <button
            type="button"
            class="ghost icon small"
            aria-label="Take out {routine.title}"
            on.click={choose(@chosen.filter(other => other.id != routine.id))}
          >
            <Icon name={icons.x}/>
          </button>
        </div>
      }
    </Sortable>
  }
  <h2>"Ready to add"</h2>
  <div class="row spare">
    for routine in @spare {
      <button type="button" aria-label="Add {routine.title}" on.click={choose(@chosen + [routine])}>
        <Icon name={icons.plus}/>"{routine.title} · {words.length(routine.seconds)}"
      </button>
    }
    if @spare.is_empty() {
      <p class="muted">"No more routines can be cast from those who have said yes."</p>
    }
  </div>
  <footer>
    <button type="button" class="ghost" on.click={show_lists(gig.id)}>"Cancel"</button>
    <button class="primary">"Save"</button>
  </footer>
}
