// What the server saves. Rows are held in memory, and each change is synced to a log on disk before
// the reply is sent. rules.stet has the rules that every change has to follow.
part rules

import time
import unicode
import server/members
import server/private_rows { Private }
import server/saved_state { Tx }
import server/store
import ./casting { Part }
import ./lineups
import ./repeats { has_repeats }
import ./roles { Role }

// A form shows the message that follows each `where`.
pub type UserName = Text
  where not it.is_blank() and it.char_count() <= 40, "Enter a name of up to 40 characters."

pub type Title = Text
  where not it.is_blank() and it.char_count() <= 60, "Enter a name of up to 60 characters."

pub type ShortText = Text where it.char_count() <= 120, "Keep this to 120 characters."

// A routine's length, in seconds.
pub type Length = Int where 1 <= it < 3600
pub type Parts = List<Part> where 1 <= it.size <= 24, "A routine needs from 1 to 24 parts."

pub data Routine { title: Title, track: ShortText = "", seconds: Length, parts: Parts }

pub data RoutineIndexes { title: store.Index<Text> }

pub RoutineIndexes is store.Indexes<Text, Routine> {
  fn add_keys(edit self, _id: Text, routine: Routine) {
    @title.add_unique(unicode.name_key(routine.title))
  }
}

pub type Venue = Text
  where not it.is_blank() and it.char_count() <= 120, "Say where it is, in up to 120 characters."

pub type LongText = Text where it.char_count() <= 1_000, "Keep this to 1,000 characters."
pub type SlotMinutes = Int where 1 <= it <= 600, "Enter 1 to 600 minutes, or leave it blank."

// The day and the time are Soweto's.
pub data GigDetails {
  title: Title,
  venue: Venue,
  day: time.Date,
  starts: time.TimeOfDay,
  slot_minutes: SlotMinutes? = none,
  briefing: LongText = "",
}

pub data Gig { details: GigDetails, is_called_off: Bool = false }

// The key is the start by Soweto's clocks, written as if that were UTC.
pub data GigIndexes { start: store.Index<Moment> }

pub GigIndexes is store.Indexes<Text, Gig> {
  fn add_keys(edit self, _id: Text, gig: Gig) { @start.add(gig.details.day.at(gig.details.starts)) }
}

// The date in Soweto, which is two hours ahead of UTC all year.
pub fn today(now: Moment) -> time.Date { time.date(now + 2h) }

// Gigs start late and run long, so one stays open for the whole of its day.
pub fn Gig.is_open(self, now: Moment) -> Bool {
  // Soweto's midnight is at 22:00 UTC.
  claim if Moment.epoch() <= now < end_of_calendar {
    result == (not @is_called_off and now < @details.day.start_of_day() + 22h)
  }

  not @is_called_off and today(now) <= @details.day
}

const end_of_calendar = (time.Date.of(9999, 12, 31) else never).start_of_day()

pub type Answer = yes | no

// A press of Yes or No. Each screen draws an id at random, and its number goes up whenever the
// dancer changes their mind there.
pub data Press { screen_id: Int, number: Int }

// `at` is when the answer last changed. `revision` goes up each time that one is sent, and `press`
// is the one that sent it.
pub data Reply { answer: Answer, at: Moment, revision: Int = 0, press: Press? = none }

pub data Note { text: ShortText }

// The routines are in their running order.
pub data SetList { name: Title, routine_ids: List<Text> } where not has_repeats(routine_ids)

// `dancer_id` is none for a part that can't be filled.
pub data Place { part_id: Int, part: Text, dancer_id: Text? }

// A routine as it's cast for one gig. `missed_ids` are the dancers who dropped out and left a gap.
pub data Lineup { title: Text, seconds: Length, places: List<Place>, missed_ids: List<Text> }

// A part that's in a dancer's call. `title` is its routine's.
pub data CalledPart { routine_id: Text, part_id: Int, title: Text, name: Text }

pub data Call { starts: time.TimeOfDay, venue: Text, parts: List<CalledPart> }
pub data Confirmation { call: Call }

pub type State {
  // By user id. Show these to others, and not email addresses.
  pub names: store.Table<Text, UserName> = store.Table(),
  // When each person was let in, by user id. It leaves out those who are waiting or have left.
  pub crew: store.Table<Text, Moment> = store.Table(),
  pub routines: store.Table<Text, Routine, store.InMemory, RoutineIndexes> = store.Table(),
  pub gigs: store.Table<Text, Gig, store.InMemory, GigIndexes> = store.Table(),
  pub replies: store.Table<(Text, Text), Reply> = store.Table(),        // by gig and dancer
  pub notes: store.Table<(Text, Text), Private<Note>> = store.Table(),  // by gig and dancer
  pub set_lists: store.Table<(Text, Text), SetList> = store.Table(),    // by gig and id
  pub lineups: store.Table<(Text, Text), Lineup> = store.Table(),       // by gig and routine
  // The call that each dancer last confirmed, by gig and dancer.
  pub confirmations: store.Table<(Text, Text), Private<Confirmation>> = store.Table(),
}

pub State is store.Tables

// Two in the crew have the same name if this is the same. It's none for anyone outside the crew.
pub fn State.crew_name_key(self, id: Str) -> Text? {
  claim result
    == if @crew.row(id) is not none { @names.row(id).map(it => unicode.name_key(it)) } else { none }

  if not @crew.has(id) { return none }
  unicode.name_key(try @names.get(id))
}

pub fn State.is_open(self, gig_id: Str, now: Moment) -> Bool {
  @gigs.get(gig_id) is some(gig) and gig.is_open(now)
}

pub fn State.open_gig_ids(self, now: Moment) -> List<Text> {
  claim every id: Text { result.has(id) == @is_open(id, now) }

  coming = @gigs.all_by(it => it.start).from(today(now).start_of_day()).keys()
  prove every id: Text {
    if @gigs.row(id) is some(gig) and gig.is_open(now) {
      today(now).start_of_day() <= gig.details.day.at(gig.details.starts)
    }
  } by {
    if @gigs.row(id) is some(gig) { time.epoch_day_is_monotonic(gig.details.day, today(now)) }
  }

  coming.filter(id => @is_open(id, now))
}

// Whether the routine is in any of the gig's set lists.
pub spec fn State.lists(self, gig_id: Str, routine_id: Str) -> Bool {
  any id: Text {
    @set_lists.row((gig_id, id)) is some(list) and list.routine_ids.has(routine_id)
  }
}

pub fn State.listed_routine_ids(self, gig_id: Str) -> List<Text> {
  claim every id: Text { result.has(id) == @lists(gig_id, id) }

  rows = @set_lists.all().under(gig_id).to_list()
  prove every (key, list) in rows { @set_lists.row((gig_id, key.1)) == list }
  rows.flat_map(((_, list)) => list.routine_ids)
}

// The id of an open gig that has the routine in a set list, if there is one.
pub fn State.gig_that_lists(self, routine_id: Str, now: Moment) -> Text? {
  @open_gig_ids(now).first_where(id => @listed_routine_ids(id).has(routine_id))
}

// The ids of those in the crew who have said yes to a gig. All casting starts from these.
pub fn State.yeses(self, gig_id: Str) -> List<Text> {
  claim identical(result[..], @said_yes(gig_id))
  claim every id: Text {
    result.has(id) == (@crew.row(id) is not none and @replies.row((gig_id, id))?.answer == :yes)
  }

  @crew.all().keys().filter(id => @replies.get((gig_id, id))?.answer == :yes)
}

// Claims use this in place of `yeses`, since a walk of a table isn't known to return.
pub spec fn State.said_yes(self, gig_id: Str) -> [Text] {
  @crew.entries().map(row => row.0).filter(id => @replies.row((gig_id, id))?.answer == :yes)
}

pub spec fn State.is_silent(self, gig_id: Str, id: Str) -> Bool {
  @crew.row(id) is not none and @replies.row((gig_id, id)) is none
}

pub const database = saved_state.Database<State>.new()

// Users sign in with an email address that they've shown is theirs. Their session is in a cookie.
pub const store_options: saved_state.Options = saved_state.Options {
  members: members.Options {
    token_transport: :cookie,
    names: :confirmed_emails,
    // So that a leader who leaves can be removed by another.
    top_role: Role.leader.rank(),
  },
}
