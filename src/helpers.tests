// What scenes do and look up. Each helper is told who acts, so it works with any crew.
//
// `Server.FILE.NAME(…)` makes the call that the page would. A client's `send` sends it and returns
// the result, or fails as it would on the page. `post_call` returns the whole reply.
import calls { Edit, Seen }
import test_tabs { BrowserTab, css }
import time
import url
import server/scenarios {
  Checkpoint, Reply, TestClient, anonymous, as_user, becomes_true, checkpoint, last_as_reply,
}
import ../share/joining { anyone_may_join }
import ./account
import ./call_sheets
import ./call_sheets { CallSheet }
import ./casting { parts_known_by }
import ./crew
import ./gigs
import ./people
import ./replies
import ./replies { Answer }
import ./reset
import ./roles { Role }
import ./routines
import ./set_lists
import ./set_lists { Plan, ShownSetList }

// ## People

// The settings in `play` add a leader, who is `signed_in("leader")`.
pub fn signed_in(name: Str) -> TestClient {
  signing_in = Server.account.sign_in("{name}@example.com", "a-password")
  as_user(name).with_login(anonymous().post_call(signing_in))
}

// Returns someone whom the leader has invited, and their account's id.
pub fn invited(name: Str, role: Role = :dancer) -> (TestClient, Text) {
  (leader, since) = (signed_in("leader"), checkpoint())
  leader.send(Server.people.invite(name, "{name.lower_ascii()}@example.com", role))
  anonymous().send(Server.reset.set_password(mailed_code(name, since), "a-password"))
  person = signed_in(name)
  (copy person, id_of(person))
}

// Returns someone who has signed up, and is waiting to be let in.
pub fn joined(name: Str) -> TestClient {
  if not anyone_may_join { return invited(name).0 }
  since = checkpoint()
  _ = post_join(name, none)
  as_user(name).with_login(post_join(name, mailed_code(name, since)))
}

pub fn post_join(name: Str, code: Text?) -> Reply {
  anonymous().post_call(Server.account.join(name, "{name}@example.com", "a-password", code))
}

// Returns the code in the newest mail to them, which starts with that or with a link that ends in
// it.
pub fn mailed_code(name: Str, since: Checkpoint) -> Text {
  to_them: Text = "MAIL {name.lower_ascii()}@example.com"
  expect becomes_true(20s, () => not since.outgoing_calls(to_them).is_empty())
  line = copy last_as_reply(since.outgoing_calls(to_them)).body.lines()[0]
  Text(line.cut('#').1 else line)
}

pub fn id_of(person: TestClient) -> Text { person.send(Server.account.me()).id }

pub fn crew_names(viewer: TestClient) -> List<Text> {
  viewer.send(Server.crew.list()).map(it => it.name)
}

// ## Routines

// Each of `parts` lists the ids of the dancers who know one part.
pub fn routine(title: Str, seconds: Int, parts: [Str]) -> routines.Details {
  routines.Details {
    title,
    minutes: seconds / 60,
    seconds: seconds % 60,
    parts: parts_known_by(parts),
  }
}

pub fn rewrite(leader: TestClient, id: Str, details: routines.Details) {
  saved = leader.send(Server.routines.to_edit(id)).details
  _ = leader.send(Server.routines.update(id, Edit.of(saved, details)))
}

// Gives the routine a title, and its last part a name.
pub fn rename_routine(leader: TestClient, id: Str, title: Str, last_part: Str) {
  var details = leader.send(Server.routines.to_edit(id)).details
  details.title = title
  details.parts[details.parts.size - 1].name = last_part
  rewrite(leader, id, details)
}

pub fn delete_routine(leader: TestClient, id: Str) {
  leader.send(Server.routines.delete(Seen.of(leader.send(Server.routines.to_edit(id)))))
}

// ## Gigs and answers

// Scenes begin on 1 March, and the 6th is a Saturday.
pub fn gig_on(day_in_march: Int, title: Str = "Street bash") -> gigs.Details {
  gigs.Details {
    title,
    venue: "Vilakazi Street",
    day: time.Date.of(2027, 3, day_in_march) else never,
    starts: time.TimeOfDay.of(15, 0, 0) else never,
  }
}

pub fn change_gig(leader: TestClient, id: Str, details: gigs.Details) {
  saved = leader.send(Server.gigs.one(id)).details
  _ = leader.send(Server.gigs.update(id, Edit.of(saved, details)))
}

pub fn move_gig(leader: TestClient, id: Str, venue: Str) {
  change_gig(leader, id, gigs.Details { ..leader.send(Server.gigs.one(id)).details, venue })
}

pub fn call_gig_off(leader: TestClient, id: Str) {
  leader.send(Server.gigs.call_off(Seen.of(leader.send(Server.gigs.one(id)))))
}

pub fn say(dancer: TestClient, gig_id: Str, answer: Answer) {
  asked = dancer.send(Server.replies.my_question(gig_id))
  _ = dancer.send(Server.replies.send(Seen.of(asked), answer))
}

// ## Set lists

// Returns the new list's id.
pub fn save_list(leader: TestClient, gig_id: Str, name: Str, routine_ids: List<Text>) -> Text {
  leader.send(Server.set_lists.add(gig_id, Plan { name, routine_ids }))
}

pub fn change_list(leader: TestClient, gig_id: Str, id: Str, name: Str, routine_ids: List<Text>) {
  saved = leader.send(Server.set_lists.to_edit(gig_id, id)).plan
  _ = leader.send(Server.set_lists.update(gig_id, id, Edit.of(saved, Plan { name, routine_ids })))
}

pub fn lists_at(viewer: TestClient, gig_id: Str) -> List<ShownSetList> {
  viewer.send(Server.set_lists.of_gig(gig_id))
}

// Each list's name, and its routines with their dancers.
pub fn casts_at(viewer: TestClient, gig_id: Str) -> List<Text> {
  lists_at(viewer, gig_id).map(list => {
    numbers = list.numbers.map(
      it => "{it.title} {it.spots.map(spot => spot.dancer?.name else "gap").join(" ")}"
    )
    "{list.saved.plan.name}: {numbers.join(", ")}"
  })
}

// ## Calls

pub fn sheet_of(dancer: TestClient, gig_id: Str) -> CallSheet? {
  dancer.send(Server.call_sheets.mine(gig_id))
}

// What "Got it" would send from the dancer's screen as it is now.
pub fn confirming(dancer: TestClient, gig_id: Str) -> calls.ExportCall<()> {
  Server.call_sheets.confirm(gig_id, sheet_of(dancer, gig_id)?.call else never)
}

pub fn has_confirmed(dancer: TestClient, gig_id: Str) -> Bool {
  sheet_of(dancer, gig_id) is some(sheet) and sheet.differences.is_empty()
}

// ## On a screen

pub fn join_by_form(tab: BrowserTab, name: Str) {
  if not anyone_may_join {
    _ = invited(name)
    return sign_in_by_form(tab, name, "a-password")
  }

  tab.click("Create an account")
  tab.type("Email", "{name}@example.com")
  tab.type("Name", name)
  tab.type("Password", "a-password")
  since = checkpoint()
  tab.click("Join")
  tab.type("Code", mailed_code(name, since))
  tab.click("Join")
}

pub fn sign_in_by_form(tab: BrowserTab, name: Str, password: Str) {
  tab.type("Email", "{name}@example.com")
  tab.type("Password", password)
  tab.click("Sign in")
}

// In a routine's form, lists the dancer as knowing a part. The first part is 1.
pub fn pick_dancer(tab: BrowserTab, part: Int, name: Str) {
  tab.type("Who knows part {part}", name)
  tab.click(css("[role=option]", text: name))
}

// A phone's bar of links covers the foot of its window.
pub fn is_in_sight(phone: BrowserTab, target: Str) -> Bool {
  (box, bar) = (phone.bounding_box(target), phone.bounding_box(css("nav")))
  box.y >= 0.0 and box.y + box.height <= bar.y and bar.y < 800.0
}

// What "Your call" asks the dancer to confirm.
pub fn news(tab: BrowserTab) -> List<Text> { tab.texts(css(".news li")) }

pub const all_confirmed = "Everyone who's in has confirmed their call."

// Each row of "Still to confirm", as a name and then what differs.
pub fn rows_on(tab: BrowserTab) -> List<Text> { tab.texts(css(".unconfirmed :is(b, small)")) }

// The text of a WhatsApp link.
pub fn message_in(address: Str) -> Text {
  query = address.cut('#').0.strip_prefix("https://wa.me/?") else never
  url.find_param(query, "text") else never
}
