// The screens where a leader posts a gig, and edits it or calls it off.
import calls
import editing { Draft }
import router
import widgets/dialog
import ../../src/gigs { Details }
import ./layout { Field, LeaderForm }

view NewGig() at "/gigs/new" in LeaderForm {
  var draft = Draft<Details>.blank()

  <title>"Post a gig"</title>
  <h1>"Post a gig"</h1>
  <form
    edits={edit @draft}
    key={1}
    on.submit={
      id = await Server.gigs.post(form)
      router.push("/gigs/{id}")
    }
  >
    <GigFields gig={edit @draft}/>
    <footer>
      <button type="button" class="ghost" on.click={router.push("/")}>"Cancel"</button>
      <button class="primary">"Ask the crew"</button>
    </footer>
  </form>
}

view EditGig(id: Text) at "/gigs/{id}/edit" in LeaderForm {
  live gig = await Server.gigs.one(id)
  live decision = calls.deciding_on(@gig)
  var draft = Draft.of(@gig.details)

  <title>"Edit the gig"</title>
  <header class="card-top">
    <h1>"Edit the gig"</h1>
    <button
      class="ghost"
      on.click={
        if await dialog.confirm(
          "Call off {@gig.details.title}?",
          "This can't be undone.",
          accept: "Call it off",
          decline: "Keep it",
          is_destructive: true,
        ) {
          await Server.gigs.call_off(@decision.seen)
          router.push("/gigs/{id}")
        }
      }
    >
      "Call off"
    </button>
  </header>
  <form
    edits={edit @draft}
    key={id}
    on.submit={
      await Server.gigs.update(id, form)
      router.push("/gigs/{id}")
    }
  >
    <GigFields gig={edit @draft}/>
    <footer>
      <button type="button" class="ghost" on.click={router.push("/gigs/{id}")}>"Cancel"</button>
      <button class="primary">"Save"</button>
    </footer>
  </form>
}

view GigFields(edit gig: Draft<Details>) {
  <Field label="What's the gig?" value={edit @gig.title} required/>
  <Field label="Where" value={edit @gig.venue} required/>
  <div class="pair">
    <Field label="Day" type="date" value={edit @gig.day} required/>
    <Field label="On stage at" type="time" value={edit @gig.starts} required/>
  </div>
  <Field label="Minutes to fill (optional)" inputmode="numeric" value={edit @gig.slot_minutes}/>
  <div>
    <label>
      "What the crew should know (optional)"
      <textarea
        rows="3"
        placeholder="What to wear, where the taxi leaves from…"
        value={edit @gig.briefing}
      ></textarea>
    </label>
  </div>
}
