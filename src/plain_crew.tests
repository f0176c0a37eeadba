// A slow, plain model of the rules in NOTES.md, which histories.tests compares the server with. It
// shares no code with the server, and tries every cast where the server searches.

pub type Who = ann | bo | cy | di
pub type Dance = duet | kofifi | solo | taxi
pub type Event = today | tomorrow | saturday
pub type Slot = Text  // A set list's name.

// Who knows each part.
pub type Knowing = List<List<Who>>

pub data Meeting { hour: Int = 15, venue: Text = "Vilakazi Street" }

// A routine that's deleted and recorded again is another `edition`, with other parts.
pub data Duty { dance: Dance, edition: Int, part: Int }
pub data PlainCall { meeting: Meeting, duties: List<Duty> }

// Several casts may be right, so `casts` has the ones that the server chose. `cast_editions`
// says which edition each of those was for.
pub data PlainCrew {
  removed: Set<Who> = Set(),
  routines: Map<Dance, Knowing> = Map(),
  said_yes: Map<(Event, Who), Bool> = Map(),
  notes: Map<(Event, Who), Text> = Map(),
  set_lists: Map<(Event, Slot), List<Dance>> = Map(),
  called_off: Set<Event> = Set(),
  day_in_march: Int = 1,
  meetings: List<Meeting> = [Meeting {}, Meeting {}, Meeting {}],
  editions: List<Int> = [0, 0, 0, 0],
  casts: Map<(Event, Dance), List<Who?>> = Map(),
  cast_editions: Map<(Event, Dance), Int> = Map(),
  confirmed: Map<(Event, Who), PlainCall> = Map(),
}

// No two choices of routines have the same length.
pub fn Dance.seconds(self) -> Int { 65 << Int(self) }

pub table Event.day_in_march(self) -> Int {
  :today    => 1
  :tomorrow => 2
  :saturday => 6
}

pub fn PlainCrew.is_open(self, event: Event) -> Bool {
  not @called_off.has(event) and @day_in_march <= event.day_in_march()
}

pub fn PlainCrew.members(self) -> List<Who> { Who.all.filter(who => not @removed.has(who)) }

pub fn PlainCrew.coming(self, event: Event) -> List<Who> {
  @members().filter(who => @said_yes.get((event, who)) == true)
}

pub fn PlainCrew.silent(self, event: Event) -> List<Who> {
  @members().filter(who => not @said_yes.has((event, who)))
}

pub fn PlainCrew.note(self, event: Event, who: Who) -> Text { @notes.get((event, who)) else "" }

// Whoever is out of the crew still knows the parts that they knew.
pub fn PlainCrew.record(edit self, dance: Dance, take knowing: Knowing) {
  earlier: Knowing = @routines.get(dance) else []
  for part in 0..min(earlier.size, knowing.size) {
    knowing[part] += earlier[part].filter(who => @removed.has(who))
  }

  @routines[dance] = knowing
}

pub fn PlainCrew.is_listed(self, event: Event, dance: Dance) -> Bool {
  @set_lists.any((key, dances) => key.0 == event and dances.has(dance))
}

pub fn PlainCrew.can_dance(self, dance: Dance, free: [Who]) -> Bool {
  @routines.get(dance) is some(parts) and most_filled(parts, free) == parts.size
}

pub fn PlainCrew.show_seconds(self, free: [Who]) -> Int {
  Dance.all.filter(dance => @can_dance(dance, free)).sum(dance => dance.seconds())
}

// Whether the dancer can have the part without leaving another gap.
pub fn PlainCrew.can_take(self, event: Event, dance: Dance, part: Int, who: Who) -> Bool {
  (parts, free) = (@routines.get(dance) else return false, @coming(event))
  if part >= parts.size or not parts[part].has(who) or not free.has(who) { return false }
  1 + most_filled(parts[..part] + parts[part + 1..], without(free, who)) == most_filled(parts, free)
}

// Whether everyone in the cast is coming, knows their part and has no other.
pub fn PlainCrew.allows(self, event: Event, dance: Dance, cast: [Who?]) -> Bool {
  parts = @routines.get(dance) else return false
  for part, dancer in cast {
    who = dancer else continue
    if part >= parts.size or not parts[part].has(who) { return false }
    if not @coming(event).has(who) or cast[..part].has(dancer) { return false }
  }

  cast.size == parts.size
}

pub fn most_filled(parts: [List<Who>], free: [Who]) -> Int {
  first = parts.first() else return 0
  var most = most_filled(parts[1..], free)
  for who in free.filter(it => first.has(it)) {
    most = max(most, 1 + most_filled(parts[1..], without(free, who)))
  }

  most
}

pub fn without(dancers: [Who], who: Who) -> List<Who> { dancers.filter(it => it != who) }

// ## Reusing a set list

pub fn PlainCrew.slots(self, event: Event) -> List<Slot> {
  @set_lists.keys().filter(key => key.0 == event).map(key => key.1).sorted()
}

// `Event` is in order of day.
pub fn PlainCrew.offers(self, event: Event) -> List<(Event, Slot)> {
  others = Event.all.reversed().filter(it => it != event)
  all = others.flat_map(other => @slots(other).map(slot => (other, slot)))
  all[..min(all.size, 20)]
}

pub fn PlainCrew.is_deleted_since(self, event: Event, dance: Dance) -> Bool {
  @cast_editions.get((event, dance)) != @editions[Int(dance)]
}

pub fn PlainCrew.dances_to_copy(self, event: Event, source: Event, slot: Slot) -> List<Dance> {
  if not @is_open(event) or event == source { return [] }
  dances: List<Dance> = @set_lists.get((source, slot)) else []
  dances.filter(it => not @is_deleted_since(source, it) and @can_dance(it, @coming(event)))
}

pub fn PlainCrew.free_slot(self, event: Event, slot: Slot) -> Slot {
  names = [slot] + List.filled_by(50, i => "{slot} {i + 2}")
  names.first_where(it => not @set_lists.has((event, it))) else never
}

// The parts whose dancers a copy has to keep. If the routine is new to the gig, that's everyone who
// can still take theirs, so long as the other parts can be filled around them.
pub fn PlainCrew.to_keep(self, event: Event, source: Event, dance: Dance) -> List<(Int, Who)> {
  (parts, coming) = (@routines.get(dance) else never, @coming(event))
  cast = @casts.get((if @is_listed(event, dance) { event } else { source }, dance)) else never
  var staying = List<(Int, Who)>(), gaps = Knowing(), free = copy coming
  for part, knowers in parts {
    if part < cast.size and cast[part] is some(who) and knowers.has(who) and coming.has(who) {
      staying.push((part, who))
      free = without(free, who)
    } else {
      gaps.push(knowers)
    }
  }

  if most_filled(gaps, free) == gaps.size { staying } else { [] }
}

// ## Calls

pub fn PlainCrew.answer(edit self, event: Event, who: Who, is_yes: Bool) {
  if is_yes and @said_yes.get((event, who)) == false { _ = @notes.swap_remove((event, who)) }
  if not is_yes { _ = @confirmed.swap_remove((event, who)) }
  if is_yes and @said_yes.get((event, who)) != true {
    @confirmed[(event, who)] = PlainCall { meeting: @meetings[Int(event)], duties: [] }
  }

  @said_yes[(event, who)] = is_yes
}

pub fn PlainCrew.call(self, event: Event, who: Who) -> PlainCall? {
  if not @is_open(event) or not @coming(event).has(who) { return none }
  duties = Dance.all.filter(dance => @is_listed(event, dance)).filter_map(dance => {
    part = try (@casts.get((event, dance)) else never).find(some(who))
    Duty { dance, edition: @editions[Int(dance)], part }
  })

  PlainCall { meeting: @meetings[Int(event)], duties }
}

pub fn PlainCrew.seconds_danced(self, event: Event, who: Who) -> Int {
  (@call(event, who) else never).duties.sum(duty => duty.dance.seconds())
}

// Those who are still to confirm, in the leader's order. `Who` is in order of name.
pub fn PlainCrew.unconfirmed(self, event: Event) -> List<Who> {
  Who.all
    .filter(who => @call(event, who) is some(call) and @confirmed.get((event, who)) != call)
    .sorted_by(who => (-@seconds_danced(event, who), Int(who)))
}

// What differs for someone who has a call, in alphabetical order.
pub fn PlainCrew.news(self, event: Event, who: Who) -> List<Text> {
  (now, was) = (@call(event, who) else never, @confirmed.get((event, who)) else never)
  var lines = List<Text>()
  if now.meeting.hour != was.meeting.hour {
    lines.push("{now.meeting.hour}, was {was.meeting.hour}")
  }

  if now.meeting.venue != was.meeting.venue {
    lines.push("{now.meeting.venue}, was {was.meeting.venue}")
  }

  for duty in now.duties + was.duties {
    if not was.duties.has(duty) { lines.push("New: {duty.dance.name}, Part {duty.part + 1}") }
    if not now.duties.has(duty) { lines.push("Lost: {duty.dance.name}, Part {duty.part + 1}") }
  }

  lines.sorted()
}
