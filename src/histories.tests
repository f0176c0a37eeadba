// Plays drawn histories on the server and on plain_crew.tests, and compares them after each step.
import calls { Edit, Seen }
import random
import time
import server/scenarios { TestClient, kill, move_clock, start }
import ./agenda
import ./call_sheets
import ./differences { Difference }
import ./gigs
import ./helpers {
  call_gig_off, change_gig, change_list, delete_routine, gig_on, invited, lists_at, rewrite,
  routine, save_list, sheet_of, signed_in,
}
import ./main { play }
import ./notes
import ./outlook
import ./outlook { Prospect, Spot }
import ./people
import ./plain_crew {
  Dance, Event, Knowing, Meeting, PlainCall, PlainCrew, Slot, Who, most_filled, without,
}
import ./replies
import ./reuse
import ./reuse { Fate }
import ./routines
import ./set_lists
import ./set_lists { ShownSetList }
import ./swaps
import ./unconfirmed

type Step =
  | answer(Event, Who, is_yes: Bool)
  | write_note(Event, Who, Text)
  | record(Dance, Knowing)
  | delete_routine(Dance)
  | save_list(Event, Slot, List<Dance>)
  | delete_list(Event, Slot)
  | reuse_list(Event, source: Event, Slot)
  | choose(Event, Dance, part: Int, Who)
  | remove_or_return(Who)
  | move(Event, Meeting)
  | got_it(Event, Who, looks_first: Bool)
  | call_off(Event)
  | next_day
  | crash

test "after any history the server agrees with a plain model, and everyone can pull out" (seed: u32)
    with scenarios {
  set_time_limit(2m)
  play(() => {
    var rng = random.new(seed), run = booked_run()
    for _ in 0..51 { run.take_step(any_step(edit rng, run.model)) }
    for event in Event.all {
      for who in run.model.coming(event) { run.take_step(:answer(event, who, false)) }
    }
  })
}

const usual_slots: List<Slot> = ["main", "encore"]
const venues: List<Text> = ["Vilakazi Street", "Dube Hall"]
const note_texts: List<Text> = ["Late", "Funeral", ""]

// The weights keep set lists close to breaking, and gigs open for most of a history.
fn any_step(edit rng: random.Rng, model: PlainCrew) -> Step {
  (event, who) = (Event.all[rng.below(3)], Who.all[rng.below(4)])
  slots = usual_slots + model.slots(event).filter(it => not usual_slots.has(it))
  (dance, slot) = (Dance.all[rng.below(4)], slots[rng.below(slots.size)])
  match rng.below(68) {
    0..=11 => :answer(event, who, rng.below(5) < 3)
    12..=16 => :record(dance, List.filled_by(1 + rng.below(3), _ => some_of(edit rng, Who.all)))
    17..=18 => :delete_routine(dance)
    19..=23 => :save_list(event, slot, some_of(edit rng, Dance.all))
    24..=25 => :delete_list(event, slot)
    26..=33 => :choose(event, dance, rng.below(model.routines.get(dance)?.size else 1), who)
    34..=36 => :remove_or_return(model.removed.keys().first() else who)
    37 => :call_off(event)
    38 => :next_day
    39 => :crash
    40..=42 => :move(event, Meeting { hour: 15 + rng.below(2), venue: venues[rng.below(2)] })
    43..=49 => :reuse_list(Event.all[rng.below(3)], event, slot)
    50..=57 => :write_note(event, who, note_texts[rng.below(3)])
    else => :got_it(event, who, rng.below(2) == 0)
  }
}

fn some_of<T: Copy + Owned>(edit rng: random.Rng, all: [T]) -> List<T> {
  var chosen: List<T> = all
  rng.shuffle(edit chosen)
  chosen.truncate(rng.below(all.size + 1))
  chosen
}

// ## Taking a step

// `lists` has each gig's set lists as they were after the last step. `screens` has the call that
// each dancer last looked at, as the server and the model had it.
type Run {
  leader: TestClient,
  dancers: List<TestClient>,
  dancer_ids: List<Text>,
  gig_ids: List<Text>,
  routine_ids: List<Text> = ["none", "none", "none", "none"],
  lists: List<List<ShownSetList>> = [[], [], []],
  screens: Map<(Event, Who), (call_sheets.Call, PlainCall)> = Map(),
  model: PlainCrew = PlainCrew {},
}

// Each gig has a set list, and someone who is still silent.
fn booked_run() -> Run {
  (leader, joined) = (signed_in("leader"), Who.all.map(who => invited(who.name)))
  var run = Run {
    leader,
    dancers: joined.map(it => it.0),
    dancer_ids: joined.map(it => it.1),
    gig_ids: Event.all.map(it => leader.send(Server.gigs.post(gig_on(it.day_in_march())))),
  }

  run.apply(:record(:duet, [[:ann, :bo, :cy], [:ann, :di]]))
  run.apply(:record(:kofifi, [[:ann, :bo], [:bo, :cy, :di], [:cy, :di]]))
  run.apply(:record(:solo, [[:bo, :cy]]))
  run.apply(:record(:taxi, [[:ann], [:bo], [:cy, :di], [:cy, :di]]))
  for event in Event.all {
    for who in without(Who.all, Who.all[Int(event) + 1]) { run.apply(:answer(event, who, true)) }
    run.take_step(:save_list(event, "main", [:solo, :kofifi, :duet]))
    for who in Who.all { run.look(event, who) }
  }

  run
}

fn Run.take_step(edit self, step: Step) {
  @apply(step)
  for event in Event.all {
    lists = lists_at(@leader, @gig_ids[Int(event)])
    if @model.is_open(event) {
      @check_lists(event, lists)
      @check_casts_kept(event, lists, step)
      @check_outlook(event)
      for dance in Dance.all {
        @model.casts[(event, dance)] = @cast_in(lists, dance) else continue
        @model.cast_editions[(event, dance)] = @model.editions[Int(dance)]
      }
    } else {
      expect lists == @lists[Int(event)]
      expect @leader.send(Server.outlook.of_gig(@gig_ids[Int(event)])) is none
    }

    @lists[Int(event)] = lists
    @check_calls(event)
    @check_notes(event)
  }

  @check_agenda()
}

// The server has to accept the step exactly when the model does.
fn Run.apply(edit self, step: Step) {
  match step {
    :answer(event, who, is_yes) => @answer(event, who, is_yes)
    :write_note(event, who, text) => @write_note(event, who, text)
    :record(dance, knowing) => @record(dance, knowing)
    :delete_routine(dance) => @delete_routine(dance)
    :save_list(event, slot, dances) => @save_list(event, slot, dances)
    :delete_list(event, slot) => @delete_list(event, slot)
    :reuse_list(event, source, slot) => @reuse_list(event, source, slot)
    :choose(event, dance, part, who) => @choose(event, dance, part, who)
    :remove_or_return(who) => @remove_or_return(who)
    :move(event, meeting) => @move(event, meeting)
    :got_it(event, who, looks_first) => @got_it(event, who, looks_first)
    :call_off(event) => @call_off(event)
    :next_day => @next_day()
    :crash => crash()
  }
}

// A broken rule or a panic doesn't count as a refusal.
fn is_accepted(send: fn() fails calls.CallError) -> Bool {
  send() catch e {
    expect e.kind is :invalid | :not_found | :signed_out
    return false
  }

  true
}

// ## Each kind of step

fn Run.answer(edit self, event: Event, who: Who, is_yes: Bool) {
  (dancer, gig_id) = (@dancers[Int(who)], @gig_ids[Int(event)])
  var is_told = false
  is_saved = is_accepted(() => {
    asked = Seen.of(dancer.send(Server.replies.my_question(gig_id)))
    is_told =
      dancer.send(Server.replies.send(asked, if is_yes { :yes } else { :no })).is_note_removed
  })

  expect is_saved == (@model.is_open(event) and not @model.removed.has(who))
  note = @model.note(event, who)
  if is_saved { @model.answer(event, who, is_yes) }
  expect is_told == (@model.note(event, who) != note)
}

fn Run.write_note(edit self, event: Event, who: Who, text: Text) {
  was = @model.note(event, who)
  writing = Server.notes.write(@gig_ids[Int(event)], Edit.of(was, text))
  is_saved = is_accepted(() => { _ = @dancers[Int(who)].send(writing) })
  may_answer = @model.is_open(event) and not @model.removed.has(who)
  expect is_saved == (may_answer and @model.said_yes.has((event, who)))
  if is_saved { @model.notes[(event, who)] = text }
}

fn Run.record(edit self, dance: Dance, knowing: Knowing) {
  in_crew = knowing.map(part => part.filter(who => not @model.removed.has(who)))
  parts = in_crew.map(part => part.map(who => @dancer_ids[Int(who)]).join(" "))
  details = routine(dance.name, dance.seconds(), parts.map(it => it[..]))
  if @model.routines.has(dance) {
    rewrite(@leader, @routine_ids[Int(dance)], details)
  } else {
    @routine_ids[Int(dance)] = @leader.send(Server.routines.add(details))
  }

  @model.record(dance, in_crew)
}

fn Run.delete_routine(edit self, dance: Dance) {
  is_deleted = is_accepted(() => delete_routine(@leader, @routine_ids[Int(dance)]))
  is_needed = Event.all.any(event => @model.is_open(event) and @model.is_listed(event, dance))
  expect is_deleted == (@model.routines.has(dance) and not is_needed)
  if is_deleted {
    _ = @model.routines.swap_remove(dance)
    @model.editions[Int(dance)] += 1
  }
}

fn Run.save_list(edit self, event: Event, slot: Slot, dances: List<Dance>) {
  gig_id = @gig_ids[Int(event)]
  ids = dances.map(it => @routine_ids[Int(it)])
  is_saved = is_accepted(() => if list_in(@lists[Int(event)], slot)?.saved is some(saved) {
    change_list(@leader, gig_id, saved.id, slot, ids)
  } else {
    _ = save_list(@leader, gig_id, slot, ids)
  })

  had: List<Dance> = @model.set_lists.get((event, slot)) else []
  may_list = dances.all(it => had.has(it) or @model.can_dance(it, @model.coming(event)))
  expect is_saved == (@model.is_open(event) and not dances.is_empty() and may_list)
  if is_saved { @model.set_lists[(event, slot)] = dances }
}

fn Run.delete_list(edit self, event: Event, slot: Slot) {
  shown = list_in(@lists[Int(event)], slot) else return
  is_deleted = is_accepted(() => @leader.send(Server.set_lists.delete(Seen.of(shown.saved))))
  expect is_deleted == @model.is_open(event)
  if is_deleted { _ = @model.set_lists.swap_remove((event, slot)) }
}

fn Run.reuse_list(edit self, event: Event, source: Event, slot: Slot) {
  (gig_id, source_id) = (@gig_ids[Int(event)], @gig_ids[Int(source)])
  expect @leader.send(Server.reuse.offers(gig_id)).map(it => (it.gig_id, it.name))
    == @model.offers(event).map(it => (@gig_ids[Int(it.0)], it.1))

  id: Text = list_in(@lists[Int(source)], slot)?.saved.id else "none"
  var sent: reuse.Copied? = none
  is_saved = is_accepted(() => {
    sent = @leader.send(Server.reuse.copy_list(gig_id, source_id, id))
  })

  dances = @model.dances_to_copy(event, source, slot)
  expect is_saved == not dances.is_empty()
  expect lists_at(@leader, source_id) == @lists[Int(source)]

  (copied, lists) = (sent else return, lists_at(@leader, gig_id))
  fates = (@model.set_lists.get((source, slot)) else never).map(dance => {
    if @model.is_deleted_since(source, dance) { return Fate.deleted }
    if not dances.has(dance) { return Fate.unplayable }
    cast = @cast_in(lists, dance) else never
    for (part, who) in @model.to_keep(event, source, dance) { expect cast[part] == who }
    if cast == @model.casts.get((source, dance)) { Fate.same_cast } else { Fate.other_cast }
  })

  expect copied.outcomes.map(it => it.fate) == fates
  expect copied.name == @model.free_slot(event, slot)
  @model.set_lists[(event, copied.name)] = dances
}

fn Run.choose(self, event: Event, dance: Dance, part: Int, who: Who) {
  (gig_id, routine_id) = (@gig_ids[Int(event)], @routine_ids[Int(dance)])
  choice = Server.swaps.make(gig_id, routine_id, part, @dancer_ids[Int(who)])
  is_in_play = @model.is_open(event) and @model.is_listed(event, dance)
  is_made = is_accepted(() => @leader.send(choice))
  expect is_made == (is_in_play and @model.can_take(event, dance, part, who))
  lists = lists_at(@leader, gig_id)
  if is_made { expect @cast_in(lists, dance)?.get(part) == some(some(who)) }
}

fn Run.remove_or_return(edit self, who: Who) {
  is_leaving = not @model.removed.has(who)
  @leader.send(Server.people.set_disabled(@dancer_ids[Int(who)], is_leaving))
  if is_leaving {
    @model.removed.add(who)
  } else {
    _ = @model.removed.swap_remove(who)
    @dancers[Int(who)] = signed_in(who.name)
  }
}

fn Run.move(edit self, event: Event, meeting: Meeting) {
  starts = time.TimeOfDay.from_ms_since_midnight(meeting.hour * 3_600_000)
  details = gigs.Details { ..gig_on(event.day_in_march()), starts, venue: meeting.venue }
  is_moved = is_accepted(() => change_gig(@leader, @gig_ids[Int(event)], details))
  expect is_moved == @model.is_open(event)
  if is_moved { @model.meetings[Int(event)] = meeting }
}

fn Run.got_it(edit self, event: Event, who: Who, looks_first: Bool) {
  if looks_first { @look(event, who) }
  (shown, seen) = @screens.get((event, who)) else return
  got_it = Server.call_sheets.confirm(@gig_ids[Int(event)], shown)
  is_saved = is_accepted(() => @dancers[Int(who)].send(got_it))
  expect is_saved == (@model.call(event, who) == seen)
  expect lists_at(@leader, @gig_ids[Int(event)]) == @lists[Int(event)]
  if is_saved { @model.confirmed[(event, who)] = seen }
}

// A screen with no call keeps the last one, as if its Got it were still on the way.
fn Run.look(edit self, event: Event, who: Who) {
  if @model.removed.has(who) { return }
  sent = sheet_of(@dancers[Int(who)], @gig_ids[Int(event)])
  expect (sent is none) == (@model.call(event, who) is none)
  (sheet, call) = (sent else return, @model.call(event, who) else never)
  expect in_words(sheet.differences) == @model.news(event, who)
  expect sheet.orders.size == @lists[Int(event)].size
  for order in sheet.orders {
    dances = @model.set_lists.get((event, order.name)) else never
    expect order.cues.map(cue => (cue.title, cue.part, cue.is_broken)) == dances.map(
      dance => (
        Text(dance.name),
        call.duties.first_where(it => it.dance == dance).map(it => "Part {it.part + 1}"),
        not @model.can_dance(dance, @model.coming(event)),
      )
    )
  }

  @screens[(event, who)] = (sheet.call, call)
}

fn Run.call_off(edit self, event: Event) {
  is_off = is_accepted(() => call_gig_off(@leader, @gig_ids[Int(event)]))
  expect is_off == @model.is_open(event)
  if is_off { @model.called_off.add(event) }
}

fn Run.next_day(edit self) {
  move_clock(24h)
  @model.day_in_march += 1
}

fn crash() {
  kill()
  start([])
}

// ## Comparing what's shown

fn list_in(lists: [ShownSetList], slot: Slot) -> ShownSetList? {
  lists.first_where(list => list.saved.plan.name == slot)
}

fn cast_of(spots: [Spot]) -> List<Who?> {
  spots.map(spot => spot.dancer.map(it => Who.from_name(it.name) else never))
}

fn Run.cast_in(self, lists: [ShownSetList], dance: Dance) -> List<Who?>? {
  numbers = lists.flat_map(list => list.numbers)
  numbers.first_where(it => it.routine_id == @routine_ids[Int(dance)]).map(it => cast_of(it.spots))
}

fn Run.check_cast(self, event: Event, dance: Dance, spots: [Spot]) {
  parts = @model.routines.get(dance) else never
  expect @model.allows(event, dance, cast_of(spots))
  expect spots.count(spot => spot.dancer is not none) == most_filled(parts, @model.coming(event))
}

fn Run.check_lists(self, event: Event, lists: [ShownSetList]) {
  coming = @model.coming(event)
  expect lists.size == @model.set_lists.count((key, _) => key.0 == event)
  for slot in @model.slots(event) {
    dances = @model.set_lists.get((event, slot)) else never
    list = list_in(lists, slot) else never
    expect list.numbers.map(it => it.title) == dances.map(it => Text(it.name))
    expect list.is_broken == dances.any(it => not @model.can_dance(it, coming))
    for at, number in list.numbers {
      expect number.is_broken == not @model.can_dance(dances[at], coming)
      @check_cast(event, dances[at], number.spots)
    }
  }
}

// A full cast stays as it is while it still can, unless the leader chooses otherwise.
fn Run.check_casts_kept(self, event: Event, lists: [ShownSetList], step: Step) {
  for dance in Dance.all {
    if step is :choose(at, chosen, _, _) and at == event and chosen == dance { continue }
    (earlier, cast) =
      (@cast_in(@lists[Int(event)], dance) else continue, @cast_in(lists, dance) else continue)
    if not earlier.has(none) and @model.allows(event, dance, earlier) { expect cast == earlier }
  }
}

fn Run.check_outlook(self, event: Event) {
  shown = @leader.send(Server.outlook.of_gig(@gig_ids[Int(event)])) else never
  (coming, silent) = (@model.coming(event), @model.silent(event))
  expect shown.ready_seconds == @model.show_seconds(coming)
  expect shown.best_seconds == @model.show_seconds(coming + silent)

  // The leader never answers, and knows no parts.
  gains =
    silent.map(who => (Text(who.name), @model.show_seconds(coming + [who]) - shown.ready_seconds))
  ranking = shown.ranking.map(it => (it.dancer.name, it.extra_seconds))
  expect ranking.sorted() == (gains + [(Text("Crew leader"), 0)]).sorted()
  expect ranking == ranking.sorted_by(it => -it.1)

  dances = Dance.all.filter(it => @model.routines.has(it))
  expect shown.routines.map(it => it.title) == dances.map(it => Text(it.name))
  for at, dance in dances {
    prospect: Prospect = if @model.can_dance(dance, coming) {
      :ready
    } else if @model.can_dance(dance, coming + silent) {
      :possible
    } else {
      :out_of_reach
    }

    expect shown.routines[at].prospect == prospect
    @check_cast(event, dance, shown.routines[at].spots)
  }
}

fn Run.check_calls(self, event: Event) {
  sent = @leader.send(Server.unconfirmed.of_gig(@gig_ids[Int(event)]))
  expect (sent is none) == Who.all.all(who => @model.call(event, who) is none)
  rows = sent else return
  expect rows.map(row => (row.dancer.name, in_words(row.differences)))
    == @model.unconfirmed(event).map(who => (Text(who.name), @model.news(event, who)))
}

fn Run.check_notes(self, event: Event) {
  sent = @leader.send(Server.notes.of_gig(@gig_ids[Int(event)]))
  for who in Who.all {
    note = sent.first_where(it => it.dancer_id == @dancer_ids[Int(who)])
    expect (note?.text else "") == @model.note(event, who)
  }
}

fn in_words(found: [Difference]) -> List<Text> {
  lines = found.map(it => match it {
    :starts(at, was) => "{at.hour}, was {was?.hour else never}"
    :venue(at, was) => "{at}, was {was else never}"
    :gained(part) => "New: {part.title}, {part.name}"
    :lost(part) => "Lost: {part.title}, {part.name}"
  })

  lines.sorted()
}

// The first screen, as the leader and one of the dancers see it.
fn Run.check_agenda(self) {
  @check_leaders_agenda()
  if @model.members().first() is some(who) { @check_dancers_agenda(who) }
}

// The leader never answers, and so has no call.
fn Run.check_leaders_agenda(self) {
  for item in @leader.send(Server.agenda.coming()).items {
    event = Event.all[@gig_ids.find(item.gig.id) else never]
    expect item.unconfirmed_count == @model.unconfirmed(event).size and not item.has_call_to_check
  }
}

fn Run.check_dancers_agenda(self, who: Who) {
  items = @dancers[Int(who)].send(Server.agenda.coming()).items
  for event in Event.all.filter(it => @model.is_open(it)) {
    item = items.first_where(it => it.gig.id == @gig_ids[Int(event)]) else never
    (coming, lists) = (@model.coming(event), @lists[Int(event)])
    expect (item.yes_count, item.silent_count) == (coming.size, @model.silent(event).size + 1)
    expect item.has_call_to_check == @model.unconfirmed(event).has(who)
    expect item.unconfirmed_count == 0
    expect item.ready_seconds == @model.show_seconds(coming)
    expect item.broken_lists == names_of(lists.filter(it => it.is_broken))

    at_risk = Dance.all.filter(
      it => @model.can_dance(it, coming) and not @model.can_dance(it, without(coming, who))
    )
    relying = lists.filter(list => at_risk.any(it => @cast_in([list], it) is not none))
    expect item.stakes.would_break == names_of(relying)
    expect item.stakes.extra_seconds == @model.show_seconds(coming + [who]) - item.ready_seconds
  }
}

fn names_of(lists: [ShownSetList]) -> List<Text> { lists.map(it => Text(it.saved.plan.name)) }
