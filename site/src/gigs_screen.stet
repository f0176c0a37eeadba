// The first screen has the coming gigs, and another has those that are past.
import icons { Icon }
import time
import zone
import ../../src/account
import ../../src/agenda { AgendaItem }
import ../../src/gigs
import ../../src/people
import ./answer_buttons { AnswerButtons }
import ./layout { Shell }
import ./membership { is_waiting }
import ./words

view GigsScreen() at "/" in Shell {
  live me = await Server.account.me()
  live coming = await Server.agenda.coming()

  <header>
    <h1>"Coming up"</h1>
    if @me.is_leader {
      <a class="button primary" href="/gigs/new"><Icon name={icons.plus}/>"Post a gig"</a>
    }
  </header>
  if @me.is_leader { <Newcomers/> }
  if @coming.items.is_empty() {
    <div class="empty">
      <p>"No gigs coming up."</p>
      if @me.is_leader {
        <p>
          "Once you've "
          <a href="/people">"let your dancers in"</a>
          " and "
          <a href="/routines">"recorded your routines"</a>
          ", post a gig to ask who can dance."
        </p>
      }
    </div>
  }
  <div class="stack">
    for item in @coming.items key item.gig.id { <GigCard item={item} today={@coming.today}/> }
  </div>
  <p><a href="/gigs/past">"Past gigs"</a></p>
}

view Newcomers() {
  live everyone = Server.people.list()
  live count = (@everyone else []).count(is_waiting)

  if @count > 0 {
    <div class="alert warning">
      <Icon name={icons.user_plus}/>
      <a href="/people">
        "{@count.with_noun("newcomer is", "newcomers are")} waiting to be let in."
      </a>
    </div>
  }
}

view GigCard(item: AgendaItem, today: time.Date) {
  live details = item.gig.details
  live is_open = item.gig.status is :open

  <article
    class="card gig"
    class.off={not @is_open}
    class.unanswered={@is_open and item.question.my_answer is none}
    data-gig-id={item.gig.id}
    data-gig-title={@details.title}
  >
    <Stub day={@details.day}/>
    <div class="about">
      <small class="countdown">
        if @is_open { {words.countdown(@details.day, today)} } else { "Called off" }
      </small>
      <h2><a href="/gigs/{item.gig.id}">{@details.title}<Icon name={icons.chevron_right}/></a></h2>
      <p class="muted">"{words.clock(@details.starts)} · {@details.venue}"</p>
      if @is_open {
        <p class="row tally">
          <span class="status success">"{item.yes_count} yes"</span>
          <span class="status danger">"{item.no_count} no"</span>
          <span class="status">"{item.silent_count} silent"</span>
          <b>"{words.length(item.ready_seconds)} min ready"</b>
          for name in item.broken_lists {
            <span class="badge danger named">
              <span>"{name} "<span class="verdict">"is broken"</span></span>
            </span>
          }
          if item.has_call_to_check { <span class="badge warning">"Check your call"</span> }
          if item.unconfirmed_count > 0 {
            <span class="badge warning">"{item.unconfirmed_count} to confirm"</span>
          }
        </p>
      }
    </div>
    if @is_open {
      <div class="reply">
        <AnswerButtons gig_title={@details.title} question={item.question} stakes={item.stakes}/>
      </div>
    }
  </article>
}

// The date, as on a ticket's stub.
view Stub(day: time.Date) {
  <div class="stub">
    <span>{zone.format("%a", day.start_of_day())}</span>
    <b>"{day.day}"</b>
    <span>{zone.format("%b", day.start_of_day())}</span>
  </div>
}

view PastGigs(before: Text? = none) at "/gigs/past" in Shell {
  live page = await Server.gigs.past(before)

  <title>"Past gigs"</title>
  <h1>"Past gigs"</h1>
  if @page.gigs.is_empty() {
    <p class="empty">"Gigs move here once their day is over."</p>
  }
  <ul class="list">
    for gig in @page.gigs {
      <li>
        <div>
          <a href="/gigs/{gig.id}">{gig.details.title}</a>
          <small>"{words.date(gig.details.day)} · {gig.details.venue}"</small>
        </div>
        if gig.status is :called_off { <span class="badge">"Called off"</span> }
      </li>
    }
  </ul>
  if @page.next is some(next) { <p><a href="/gigs/past?before={next}">"Earlier gigs"</a></p> }
}
