// A slow, plain model of the rules in NOTES.md, which histories.tests compares the server with. It
// shares no code with the server, and tries every cast where the server searches.

pub type Who = ann | bo | cy | di
pub type Dance = duet | kofifi | solo | taxi
pub type Event = today | tomorrow | saturday
pub type Slot = main | encore

// Who knows each part.
pub type Knowing = List<List<Who>>

pub data PlainCrew {
  removed: Set<Who> = Set(),
  routines: Map<Dance, Knowing> = Map(),
  said_yes: Map<(Event, Who), Bool> = Map(),
  set_lists: Map<(Event, Slot), List<Dance>> = Map(),
  called_off: Set<Event> = Set(),
  day_in_march: Int = 1,
}

// No two choices of routines have the same length.
pub fn Dance.seconds(self) -> Int { 65 << Int(self) }

pub table Event.day_in_march(self) -> Int {
  :today    => 1
  :tomorrow => 2
  :saturday => 6
}

pub fn PlainCrew.is_open(self, event: Event) -> Bool {
  not @called_off.has(event) and @day_in_march <= event.day_in_march()
}

pub fn PlainCrew.members(self) -> List<Who> { Who.all.filter(who => not @removed.has(who)) }

pub fn PlainCrew.coming(self, event: Event) -> List<Who> {
  @members().filter(who => @said_yes.get((event, who)) == true)
}

pub fn PlainCrew.silent(self, event: Event) -> List<Who> {
  @members().filter(who => not @said_yes.has((event, who)))
}

// Whoever is out of the crew still knows the parts that they knew.
pub fn PlainCrew.record(edit self, dance: Dance, take knowing: Knowing) {
  earlier: Knowing = @routines.get(dance) else []
  for part in 0..min(earlier.size, knowing.size) {
    knowing[part] += earlier[part].filter(who => @removed.has(who))
  }

  @routines[dance] = knowing
}

pub fn PlainCrew.is_listed(self, event: Event, dance: Dance) -> Bool {
  @set_lists.any((key, dances) => key.0 == event and dances.has(dance))
}

pub fn PlainCrew.can_dance(self, dance: Dance, free: [Who]) -> Bool {
  @routines.get(dance) is some(parts) and most_filled(parts, free) == parts.size
}

pub fn PlainCrew.show_seconds(self, free: [Who]) -> Int {
  Dance.all.filter(dance => @can_dance(dance, free)).sum(dance => dance.seconds())
}

// Whether the dancer can have the part without leaving another gap.
pub fn PlainCrew.can_take(self, event: Event, dance: Dance, part: Int, who: Who) -> Bool {
  (parts, free) = (@routines.get(dance) else return false, @coming(event))
  if part >= parts.size or not parts[part].has(who) or not free.has(who) { return false }
  1 + most_filled(parts[..part] + parts[part + 1..], without(free, who)) == most_filled(parts, free)
}

// Whether everyone in the cast is coming, knows their part and has no other.
pub fn PlainCrew.allows(self, event: Event, dance: Dance, cast: [Who?]) -> Bool {
  parts = @routines.get(dance) else return false
  for part, dancer in cast {
    who = dancer else continue
    if part >= parts.size or not parts[part].has(who) { return false }
    if not @coming(event).has(who) or cast[..part].has(dancer) { return false }
  }

  cast.size == parts.size
}

pub fn most_filled(parts: [List<Who>], free: [Who]) -> Int {
  first = parts.first() else return 0
  var most = most_filled(parts[1..], free)
  for who in free.filter(it => first.has(it)) {
    most = max(most, 1 + most_filled(parts[1..], without(free, who)))
  }

  most
}

pub fn without(dancers: [Who], who: Who) -> List<Who> { dancers.filter(it => it != who) }
