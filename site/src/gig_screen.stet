// One gig: the invitation, and what the crew's answers add up to.
import icons { Icon }
import ../../src/account
import ../../src/gigs { ShownGig }
import ../../src/replies
import ./answer_buttons { AnswerButtons }
import ./layout { Shell }
import ./roll_call { RollCall }
import ./words

view GigScreen(id: Text) at "/gigs/{id}" in Shell {
  live me = await Server.account.me()
  live gig = await Server.gigs.one(id)
  live question = await Server.replies.my_question(id)
  live roll = await Server.replies.roll(id)

  <title>{@gig.details.title}</title>
  <Poster gig={@gig} may_edit={@me.is_leader}>
    <AnswerButtons question={@question} extra_seconds={0}/>
  </Poster>
  <RollCall roll={@roll}/>
}

// `children` is where the reader answers, and is drawn only while the gig is open.
view Poster(gig: ShownGig, may_edit: Bool, children: view()) {
  live details = gig.details

  <div class="poster dark">
    <div class="about">
      <p class="when">"{words.date(@details.day)} · {words.clock(@details.starts)}"</p>
      <h1>{@details.title}</h1>
      <p class="venue"><Icon name={icons.map_pin}/>{@details.venue}</p>
      if not @details.briefing.is_blank() { <p class="briefing muted">{@details.briefing}</p> }
      if gig.status is :open {
        <div class="row tools">
          if may_edit {
            <a class="button small" href="/gigs/{gig.id}/edit">
              <Icon name={icons.pencil}/>"Edit gig"
            </a>
          }
        </div>
      }
    </div>
    <div class="stack">
      match gig.status {
        :open => children()
        :over => <p class="stamp">"This gig is over"</p>
        :called_off => <p class="stamp">"Called off"</p>
      }
    </div>
  </div>
}
