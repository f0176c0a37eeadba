// The screens where a leader adds a routine, and edits or deletes one.
import calls
import editing { Draft }
import icons { Icon }
import router
import text_search
import widgets/combobox { MultiSelect, Option }
import widgets/dialog
import ../../src/crew { Dancer }
import ../../src/routines { Details, Part }
import ./layout { Field, LeaderForm }

view NewRoutine() at "/routines/new" in LeaderForm {
  live dancers = await Server.crew.list()
  var draft =
    Draft<Details>.blank().preset((edit new) => new.parts.set([Part { id: 0, name: "Lead" }]))

  <title>"Add a routine"</title>
  <h1>"Add a routine"</h1>
  <form
    edits={edit @draft}
    key={1}
    on.submit={
      _ = await Server.routines.add(form)
      router.push("/routines")
    }
  >
    <RoutineFields routine={edit @draft} dancers={@dancers}/>
    <footer>
      <button type="button" class="ghost" on.click={router.push("/routines")}>"Cancel"</button>
      <button class="primary">"Save"</button>
    </footer>
  </form>
}

view EditRoutine(id: Text) at "/routines/{id}/edit" in LeaderForm {
  live routine = await Server.routines.to_edit(id)
  live dancers = await Server.crew.list()
  live decision = calls.deciding_on(@routine)
  var draft = Draft.of(@routine.details)

  <title>"Edit {@routine.details.title}"</title>
  <header class="card-top">
    <h1>"Edit {@routine.details.title}"</h1>
    <button
      class="ghost"
      on.click={
        if await dialog.confirm(
          "Delete {@routine.details.title}?",
          accept: "Delete it",
          is_destructive: true,
        ) {
          await Server.routines.delete(@decision.seen)
          router.push("/routines")
        }
      }
    >
      <Icon name={icons.trash_2}/>"Delete"
    </button>
  </header>
  <form
    edits={edit @draft}
    key={id}
    on.submit={
      await Server.routines.update(id, form)
      router.push("/routines")
    }
  >
    <RoutineFields routine={edit @draft} dancers={@dancers}/>
    <footer>
      <button type="button" class="ghost" on.click={router.push("/routines")}>"Cancel"</button>
      <button class="primary">"Save"</button>
    </footer>
  </form>
}

view RoutineFields(edit routine: Draft<Details>, dancers: [Dancer]) {
  fn set_known_by(part_id: Int?, dancer_ids: List<Text>) {
    at = @routine.parts.find_where(part => part.id.value() == part_id) else return
    @routine.parts[at].known_by.set(dancer_ids)
  }

  <Field label="Name" value={edit @routine.title} required/>
  <Field label="Track (optional)" value={edit @routine.track}/>
  <div class="pair">
    <Field label="Minutes" inputmode="numeric" value={edit @routine.minutes} required/>
    <Field label="Seconds" inputmode="numeric" value={edit @routine.seconds} required/>
  </div>
  <hgroup>
    <h2>"Parts"</h2>
    <p>"Each part needs a dancer of its own. List everyone who could dance it."</p>
  </hgroup>
  for i, part in @routine.parts {
    <div class="card part">
      <div>
        <input
          aria-label="Name of part {i + 1}"
          placeholder="Left wing, say"
          value={edit @routine.parts[i].name}
          required
        />
      </div>
      <DancerPicker
        label="Who knows part {i + 1}"
        dancers={dancers}
        chosen_ids={part.known_by.value() else []}
        on.change={set_known_by(part.id.value(), value)}
      />
      <button
        type="button"
        class="ghost icon"
        aria-label="Remove part {i + 1}"
        disabled={@routine.parts.size == 1}
        on.click={_ = @routine.parts.remove(i)}
      >
        <Icon name={icons.x}/>
      </button>
    </div>
  }
  <button
    type="button"
    class="add-part"
    on.click={@routine.parts.add().id.set(Random.below(1 << 50))}
  >
    <Icon name={icons.plus}/>"Add a part"
  </button>
}

view DancerPicker(label: Str, dancers: [Dancer], chosen_ids: [Text], on.change: List<Text>) {
  var search = ""
  live options = dancers.map(dancer => Option { value: dancer.id, label: dancer.name })
  live chosen = chosen_ids.map(id => Option {
    value: id,
    label: dancers.first_where(it => it.id == id)?.name else "Left the crew",
  })

  <div class="who">
    <MultiSelect
      aria-label={label}
      placeholder="Who knows it?"
      chosen={@chosen}
      options={@options.filter(option => text_search.contains(option.label, @search))}
      on.search={@search = value}
      on.change={on.change(value.map(option => option.value))}
    />
  </div>
}
