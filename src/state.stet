// What the server saves. Rows are held in memory, and each change is synced to a log on disk before
// the reply is sent. rules.stet has the rules that every change has to follow.
part rules

import unicode
import server/members
import server/saved_state
import server/store
import ./casting { Part }
import ./roles { Role }

// A form shows the message that follows each `where`.
pub type UserName = Text
  where not it.is_blank() and it.char_count() <= 40, "Enter a name of up to 40 characters."

pub type Title = Text
  where not it.is_blank() and it.char_count() <= 60, "Enter a name of up to 60 characters."

pub type ShortText = Text where it.char_count() <= 120, "Keep this to 120 characters."

// A routine's length, in seconds.
pub type Length = Int where 1 <= it < 3600
pub type Parts = List<Part> where 1 <= it.size <= 24, "A routine needs from 1 to 24 parts."

pub data Routine { title: Title, track: ShortText = "", seconds: Length, parts: Parts }

pub data RoutineIndexes { title: store.Index<Text> }

pub RoutineIndexes is store.Indexes<Text, Routine> {
  fn add_keys(edit self, _id: Text, routine: Routine) {
    @title.add_unique(unicode.name_key(routine.title))
  }
}

pub type State {
  // By user id. Show these to others, and not email addresses.
  pub names: store.Table<Text, UserName> = store.Table(),
  // When each person was let in, by user id. It leaves out those who are waiting or have left.
  pub crew: store.Table<Text, Moment> = store.Table(),
  pub routines: store.Table<Text, Routine, store.InMemory, RoutineIndexes> = store.Table(),
}

pub State is store.Tables

pub const database = saved_state.Database<State>.new()

// Users sign in with an email address that they've shown is theirs. Their session is in a cookie.
pub const store_options: saved_state.Options = saved_state.Options {
  members: members.Options {
    token_transport: :cookie,
    names: :confirmed_emails,
    // So that a leader who leaves can be removed by another.
    top_role: Role.leader.rank(),
  },
}
