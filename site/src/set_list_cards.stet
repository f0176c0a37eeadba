// A gig's saved set lists, each with who dances what.
import icons { Icon }
import locale
import ../../src/account { Me }
import ../../src/set_lists { Missed, Number, ShownSetList }
import ./formation { Formation }
import ./reuse_button { CopyReport, ReuseButton, Reused }
import ./swap_button { SwapButton }
import ./words

pub view SetListCards(gig_id: Str, lists: [ShownSetList], me: Me, is_open: Bool) {
  live may_edit = me.is_leader and is_open
  var last_reused: Reused? = none

  for list in lists key list.saved.id {
    if @last_reused is some(reused) and reused.copied.id == list.saved.id {
      <CopyReport reused={reused}/>
    }
    <SetListCard list={list} my_id={me.id} may_edit={@may_edit}/>
  }
  if lists.is_empty() and is_open {
    <p class="empty">"No set list yet. The leader makes one from the routines that are ready."</p>
  }
  if @may_edit {
    <div class="row">
      <a class="button primary" href="/gigs/{gig_id}/sets/new">
        <Icon name={icons.plus}/>"New set list"
      </a>
      <ReuseButton gig_id={gig_id} last_reused={edit @last_reused}/>
    </div>
  }
}

view SetListCard(list: ShownSetList, my_id: Str, may_edit: Bool) {
  live saved = list.saved
  live total = list.numbers.sum(number => number.seconds)
  live whole = list.numbers.filter(number => not number.is_broken).sum(number => number.seconds)

  <article class="card set-list" class.broken={list.is_broken}>
    <div class="card-top">
      <div>
        <h2>{@saved.plan.name}</h2>
        <small class="total">
          "{words.length(@total)} min"
          if list.is_broken { ", of which {words.length(@whole)} can be danced" }
        </small>
      </div>
      if list.is_broken {
        <span class="badge danger">"Broken"</span>
      } else {
        <span class="badge success">"Fully cast"</span>
      }
      if may_edit {
        <a
          class="button ghost icon small"
          href="/gigs/{@saved.gig_id}/sets/{@saved.id}/edit"
          aria-label="Edit {@saved.plan.name}"
        >
          <Icon name={icons.pencil}/>
        </a>
      }
    </div>
    <ol>
      for i, number in list.numbers {
        <li class="number-row" class.gapped={number.is_broken}>
          <div>
            <h3>"{i + 1}. {number.title}"</h3>
            <span class="length">{words.length(number.seconds)}</span>
            if number.is_broken { <p class="cause danger">{cause(number.missed)}</p> }
          </div>
          <Formation spots={number.spots} my_id={my_id}>
            view control(spot) {
              if may_edit {
                <SwapButton gig_id={@saved.gig_id} number={number} spot={spot}/>
              }
            }
          </Formation>
        </li>
      }
    </ol>
  </article>
}

// Goes at the top of a gig's screen, so that nobody has to open the set lists to find out.
pub view BrokenAlerts(lists: [ShownSetList]) {
  for list in lists.filter(it => it.is_broken) key list.saved.id {
    <div class="alert danger" role="status">
      <Icon name={icons.triangle_alert}/>
      <div>
        <b>"{list.saved.plan.name} is broken."</b>
        <span class="reasons">
          for number in list.numbers.filter(it => it.is_broken) {
            " {number.title}: {cause(number.missed)}"
          }
        </span>
      </div>
    </div>
  }
}

fn cause(missed: [Missed]) -> Text {
  if missed.is_empty() { return "Its parts have changed." }
  events =
    missed.map(it => if it.has_left { "{it.name} left the crew" } else { "{it.name} pulled out" })
  "{locale.list(events)}."
}
