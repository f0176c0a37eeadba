// One gig: the invitation, and what the crew's answers add up to.
import icons { Icon }
import widgets/tabs
import ../../src/account
import ../../src/call_sheets
import ../../src/gigs { ShownGig }
import ../../src/notes
import ../../src/outlook
import ../../src/replies
import ../../src/set_lists
import ../../src/stakes
import ../../src/unconfirmed
import ./answer_buttons { AnswerButtons }
import ./call_card { CallCard }
import ./layout { Shell }
import ./note_form { NoteForm }
import ./ranking_panel { RankingPanel }
import ./roll_call { RollCall }
import ./routine_board { RoutineBoard }
import ./set_list_cards { BrokenAlerts, SetListCards }
import ./show_meter { ShowMeter }
import ./unconfirmed_panel { UnconfirmedPanel }
import ./whatsapp { InviteButton }
import ./words

type Pane = routines | sets | replies

view GigScreen(id: Text, edit pane: Pane = :routines) at "/gigs/{id}" in Shell {
  live me = await Server.account.me()
  live gig = await Server.gigs.one(id)
  live question = await Server.replies.my_question(id)
  live my_stakes = await Server.stakes.mine(id)
  live my_call = await Server.call_sheets.mine(id)
  live roll = await Server.replies.roll(id)
  live readable_notes = await Server.notes.of_gig(id)
  live prospects = await Server.outlook.of_gig(id)
  live lists = await Server.set_lists.of_gig(id)
  live to_warn = await Server.unconfirmed.of_gig(id)
  live my_note = @readable_notes.first_where(note => note.dancer_id == @me.id)
  live slot = @gig.details.slot_minutes.map(minutes => minutes * 60)

  <title>{@gig.details.title}</title>
  if @prospects is not none { <BrokenAlerts lists={@lists}/> }
  <Poster gig={@gig} may_edit={@me.is_leader}>
    <AnswerButtons gig_title={@gig.details.title} question={@question} stakes={@my_stakes}/>
    if @my_call is some(sheet) { <CallCard gig_id={id} sheet={sheet}/> }
    if @question.my_answer is not none { <NoteForm gig_id={id} saved={@my_note?.text else ""}/> }
  </Poster>
  if @prospects is some(now) {
    if @to_warn is some(rows) {
      <UnconfirmedPanel gig={@gig} rows={rows} my_id={@me.id}/>
    }
    <ShowMeter ready={now.ready_seconds} best={now.best_seconds} slot={@slot}/>
    <div class="workspace">
      <RankingPanel gig={@gig} ranking={now.ranking} my_id={@me.id}/>
      <div class="stack panes">
        <tabs.Tabs
          id="panes"
          aria-label="About this gig"
          items={Pane.all}
          selected={@pane}
          on.select={@pane = value}
        >
          view label(tab) {
            match tab {
              :routines => "Routines"
              :sets => "Set lists ({@lists.size})"
              :replies => "Replies"
            }
          }
        </tabs.Tabs>
        <tabs.Panel id="panes" class="stack pane">
          match @pane {
            :routines => <RoutineBoard routines={now.routines} my_id={@me.id}/>
            :sets => <SetListCards gig_id={id} lists={@lists} me={@me} is_open={true}/>
            :replies => <RollCall roll={@roll} notes={@readable_notes}/>
          }
        </tabs.Panel>
      </div>
    </div>
  } else {
    <SetListCards gig_id={id} lists={@lists} me={@me} is_open={false}/>
    <RollCall roll={@roll} notes={@readable_notes}/>
  }
}

// `children` is where the reader answers, and is drawn only while the gig is open.
view Poster(gig: ShownGig, may_edit: Bool, children: view()) {
  live details = gig.details

  <div class="poster dark" data-gig-id={gig.id} data-gig-title={@details.title}>
    <div class="about">
      <p class="when">"{words.date(@details.day)} · {words.clock(@details.starts)}"</p>
      <h1>{@details.title}</h1>
      <p class="venue"><Icon name={icons.map_pin}/>{@details.venue}</p>
      if not @details.briefing.is_blank() { <p class="briefing muted">{@details.briefing}</p> }
      if gig.status is :open {
        <div class="row tools">
          <InviteButton gig={gig}><Icon name={icons.send}/>"Share on WhatsApp"</InviteButton>
          if may_edit {
            <a class="button small" href="/gigs/{gig.id}/edit">
              <Icon name={icons.pencil}/>"Edit gig"
            </a>
          }
        </div>
      }
    </div>
    match gig.status {
      :open => children()
      :over => <p class="stamp">"This gig is over"</p>
      :called_off => <p class="stamp">"Called off"</p>
    }
  </div>
}
