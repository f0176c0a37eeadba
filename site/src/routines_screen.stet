// Every routine, with its parts and who knows them.
import icons { Icon }
import ../../src/account
import ../../src/crew { Dancer }
import ../../src/routines { Details, ShownRoutine }
import ./layout { Shell }
import ./words

view RoutinesScreen() at "/routines" in Shell {
  live me = await Server.account.me()
  live all = await Server.routines.list()
  live dancers = await Server.crew.list()
  live total = @all.sum(routine => seconds_of(routine.details))

  <title>"Routines"</title>
  <header>
    <hgroup>
      <h1>"Routines"</h1>
      <p>"{@all.size.with_noun("routine", "routines")}, {words.length(@total)} min in all"</p>
    </hgroup>
    if @me.is_leader {
      <a class="button primary" href="/routines/new"><Icon name={icons.plus}/>"Add a routine"</a>
    }
  </header>
  if @all.is_empty() {
    <p class="empty">
      "No routines yet. The leader records each one's length, its parts and who knows them."
    </p>
  }
  <div class="tiles">
    for routine in @all {
      <RoutineCard routine={routine} dancers={@dancers} me={@me}/>
    }
  </div>
}

fn seconds_of(details: Details) -> Int { details.minutes * 60 + details.seconds }

view RoutineCard(routine: ShownRoutine, dancers: [Dancer], me: account.Me) {
  live details = routine.details

  <article class="card stack">
    <div class="card-top">
      <div>
        <h2>{@details.title}</h2>
        if not @details.track.is_blank() { <small class="muted">"♪ {@details.track}"</small> }
      </div>
      <span class="length">{words.length(seconds_of(@details))}</span>
      if me.is_leader {
        <a
          class="button ghost icon small"
          href="/routines/{routine.id}/edit"
          aria-label="Edit {@details.title}"
        >
          <Icon name={icons.pencil}/>
        </a>
      }
    </div>
    <dl class="parts">
      for part in @details.parts {
        knowing = dancers.filter(dancer => part.known_by.has(dancer.id))
        <dt>{part.name}</dt>
        <dd>
          for dancer in knowing {
            <span class="badge named" class.mine={dancer.id == me.id}>{dancer.name}</span>
          }
          if knowing.is_empty() {
            <span class="status danger">"Nobody knows it"</span>
          } else if knowing.size == 1 {
            <span class="status warning">"No cover"</span>
          }
        </dd>
      }
    </dl>
  </article>
}
