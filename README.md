# Who Can Dance Saturday

Gig invitations for a Soweto pantsula crew. The leader records each routine's length, its parts and who knows them, and posts a gig. Dancers answer yes or no. The app shows which routines can be danced and by whom, and ranks the silent dancers by the minutes of show that their yes would add, with a WhatsApp nudge for each. The leader saves set lists, which are recast when someone pulls out, and marked as broken when nobody can cover. A set list can be reused at another gig, with its running order and its dancers. Each dancer who is in gets their call, which is the time, the venue and their parts, and confirms it with "Got it". The leader sees who is still to confirm and what has changed for them, with a WhatsApp reminder for each.

NOTES.md has the rules.

One server is one crew. Days and times are Soweto's, and a gig is over at the midnight that ends its day. A routine has 1 to 24 parts, and lasts less than an hour. The app sends no message about a gig, a mark, a call or a change of cast, so people share links on WhatsApp.

## Starting it

    ADMIN_EMAIL=you@example.com ADMIN_PASSWORD=choose-a-password stet run --watch

Open http://127.0.0.1:8081 and sign in with those details, as the crew's leader. Dancers sign up with a code that's mailed to them, which `stet run` prints, and you let them in under Accounts. Leaders can demote or remove each other, and whoever is brought back is a dancer.

`stet prove --thorough` and `stet test --thorough --scripts` check it. The tests need Node 22.15 or later, Python 3 and Chromium. Run `stet accept` after changing a saved type.

## What's proved
### Every change
These hold for every change that the server can make, by any request or job. src/rules.stet has them, and the server also checks them before it saves. A gig is open until it's called off or its day ends, and is then closed.
- Dancers change only their own replies and notes, and only the crew can answer. A reply is only ever replaced by a later one.
- An answer leaves its dancer's note as it was, unless it's a yes after a no, which removes it.
- Nobody saves, changes or removes another person's confirmation, not even a leader.
- Only a leader changes who is in the crew, someone else's name, a routine, a gig or a set list, or chooses who dances a part. That the first leader is added with a leader's rights is checked as the server starts.
- No change gives someone in the crew a name that another in the crew has. Two who were saved with one name earlier may keep it. That a free name is accepted, and that a newcomer's is never refused, are only tested.
- After each change, a routine in an open gig's set lists is marked exactly when it can't be cast.
- Those routines' casts are valid: each dancer is in the crew, has said yes, knows their part and has no other in that routine.
- Only a playable routine is added to a set list, and a routine in an open gig's set list isn't deleted.
- After a routine is edited, someone who is out of the crew is still listed as knowing their parts, unless the part was deleted.
- A gig that has answers keeps its day. A closed gig's details, replies, confirmations, set lists and casts never change.

### What the server works out and sends
**What can be danced** (src/outlook.stet, src/casting.stet)
- An open gig lists every routine once. A routine is ready exactly when every part can go to a different dancer in the crew who knows it and has said yes.
- Each cast that's shown is valid, and a ready routine's has no gap. The ready minutes add up.
- *Only tested:* which routines are out of reach, the minutes if all the silent say yes, and that a routine that's short shows the fewest gaps.

**Whose answer matters most** (src/outlook.stet, src/ranking.stet)
- The ranking has everyone in the crew who hasn't answered, once each, and nobody else.
- Each has exactly the time that their yes would add, the most first. A yes never costs a routine.
- *Only tested:* settling ties, and which routines are named beside a dancer.

**Set lists** (src/set_lists.stet, src/agenda.stet)
- All of a gig's set lists are sent, each in its saved running order.
- At an open gig, each routine has its current name and length, a valid cast and the right mark.
- The names of an open gig's broken lists are worked out correctly for the list of gigs.
- *Only tested:* what a closed gig shows, and who is named as having dropped out. On the list of gigs, that those names go on the right gig, and all its other figures and warnings.

**Answering** (src/replies.stet, src/rules.stet, src/lineups.stet, src/state.stet)
- A gig closes when it's called off, or at the Soweto midnight that ends its day.
- An answer needs a dancer in the crew, an open gig, and a screen that showed the right day.
- Given those, a yes is accepted exactly when the time and place are as shown, and the dancer hasn't answered since.
- Given those, a no is refused only if it would undo a yes that its screen had neither shown nor sent earlier.
- An accepted answer is saved. No rule about set lists can refuse it, and the search for new casts can't crash or run forever.
- The reply to an answer says exactly whether it removed the dancer's note. Saving a note removes none but the writer's own at that gig, and then replies that it's empty.
- *Only tested:* that the store takes the change, that the page numbers its presses in order and keeps sending a no, and what a refusal says. That a gig can't be posted for a day that has passed. That only a blank note counts as clearing it, that no other request removes a note, and that the page says when one has gone.

**Newcomers** (src/people.stet)
- "Let in" takes nobody out of the crew, and adds nobody but the person that it's sent for.
- "Turn away" leaves the crew as it was. It shuts out nobody but the person that it's sent for, and is refused if they're in the crew.
- *Only tested:* that each works for someone who is waiting and is refused for anyone else, that the page sends it for the person who was aimed at, and that a second tap does nothing.

**Calls** (src/call_sheets.stet, src/differences.stet, src/replies.stet)
- A dancer has a call exactly when they're in the crew and have said yes to an open gig. It has the gig's time and venue, and just the parts that they're cast in across its set lists.
- They're shown as confirmed exactly when the call that they last confirmed has the same time, venue and parts.
- "Got it" is only accepted for the dancer's call as it is now. It saves that call, and edits nothing but confirmations.
- A yes from someone who was silent or out confirms the time and venue that they were shown, with no parts. Another yes leaves what's confirmed alone, and a no forgets it.
- *Only tested:* what each difference says, the parts' names, the running orders with "Sit out" and "Broken", and "Check your call". That the page sends the call that it shows, that a current call is accepted, and that nothing else changes what's confirmed.

**Still to confirm** (src/unconfirmed.stet)
- Only leaders are sent it, and only while someone has a call. It has exactly those who have a call and aren't confirmed.
- It's sorted by the minutes that are worked out for each dancer, the most first.
- *Only tested:* that those minutes are right, settling ties, and the WhatsApp message.

**Keeping your part** (src/lineups.stet)
- Recasting moves nobody in a full cast that can still be danced. That's proved only while the routine has the same parts, with the same names and in the same order.
- If a leader's choice of dancer is accepted for a playable routine, the new cast has that dancer in that part.
- *Only tested:* who keeps their part when someone in the cast pulls out, when the leader moves another dancer, when the parts are edited, or while the routine is broken. That recasting starts from the saved cast, and which choices are accepted and saved.

**Reusing a set list** (src/reuse.stet, src/lineups.stet)
- It adds one list to this gig, with just those of the original's routines that are playable here, in their order.
- The copy has the original's name if that's free, and never a name that the gig already has.
- It edits no reply, note or confirmation, no other gig's lists or casts, and no cast that this gig already has.
- In a routine that's new to this gig, the dancers who have said yes and still know their parts all keep them, if the routine can be cast that way.
- *Only tested:* who keeps their part if it can't. Which lists are offered and in what order, which choices are accepted, the name's number and its shortening, what the leader is told, and that a double tap makes one copy.

**Privacy** (src/privacy.stet, src/access.stet, src/main.stet)
- Someone who isn't in the crew gets the same refusal from each of the fourteen queries that a dancer can make about it.
- Nothing that those queries send to a dancer depends on another person's note or confirmation.
- Only one function can read a note or a confirmation, and only for its owner or a leader.
- *Only tested:* the same for requests that change something, and for any query that isn't listed in src/privacy.stet. That only leaders see email addresses.

### Where the proofs stop
- Nothing in the page is proved.
- They take Stet's word for its store, and for who is signed in with what role. It's only tested that an answer or a confirmation is saved under the caller's id, and that the crew is just the enabled accounts that have been let in. That nobody is brought back as a leader isn't proved, but the server checks it before it saves any change.
- They know dancers by id. That the right name is shown for each, in a cast or a list, is only tested.
- Every change is followed by a recasting of the open gigs. That this moves nobody after a "Got it" or a reuse, even at the gig that the list came from, is only tested.
- The proofs about who keeps or gets a part assume that a routine's parts have different ids. That the server refuses any other routine is only tested.
- They don't say that a query succeeds for the crew, or that a leader's valid change is accepted.
- They don't limit how long anything takes. With 20 dancers, 20 routines and 12 open gigs, a change or the first screen takes under 0.1 s. With 60 dancers, 60 routines of 24 parts and 20 open gigs, a change takes 1 s and the first screen 3 s, or 3 s and 5 s once many have pulled out. The server stops a request after 10 s, even a withdrawal.

The rest is only tested. src/histories.tests plays drawn histories of replies, notes, routine edits, new and reused set lists, choices of dancer, new times and venues, fresh and stale confirmations, removals, crashes and passing days across three gigs, and compares the server with a plain model after each step. Each ends with everyone pulling out. src/names.tests draws histories of renames, roles and removals, src/newcomers.tests draws double taps on the waiting list, and src/replies.tests draws presses that arrive out of order or over a bad connection. src/call_stories.tests follows calls on the leader's and the dancers' screens, src/reuse_stories.tests follows a reused set list, src/gig_top.tests measures what a phone shows without scrolling, src/agenda.tests measures cards with the longest names, and test/old_yeses.py opens data that was saved before there were calls. Other tests cover the screens, screens that are out of date, lost replies, presses that come before the page's script does, and a crew of 60 with 60 routines on the built server. The seven tests of races each try only about ten orders, unless you give `stet test` a time with `--for`.

## The code
src/ is the server. Start with state.stet for the data, rules.stet for its rules, and casting.stet for the search. site/src/ is the page, and gig_screen.stet is its main screen. site/index.html has its only JavaScript, which keeps each Yes, No, "Got it" and "Save note" that's tapped before the page's script has come. site/src/early_taps.stet has them carried out, and names any that wasn't sent. For that the tab's session storage has the button and the gig's title, but never a note's text. The JavaScript leans on how Stet holds an early press, and test/early_taps.mjs and test/slow_phone.mjs check it in Chromium alone. It also makes every page test run in Chromium, since the simulated browser can't run it.

The page uses Stet's look, data tables, sortable list, MultiSelect, tabs, menus, dialogs and toasts. Gigs, replies, calls, the ranking, "Still to confirm" and the set lists to reuse aren't data tables, since they're cards and lists whose order is fixed. The report on a reused set list isn't a toast, since it may be long and has to stay until it's read. Nor is the warning that a tap wasn't sent, since on a phone a toast covers the links, and Stet's notice of the refusal covers the toast. It has no tooltips, since the crew is mostly on phones.

## Putting it online
Stet's pages are experimental, and `stet doc KNOWN.pages` lists their known bugs.

For a hosting service, run `stet release --verify --target x86_64-linux-gnu` and then `stet deploy docker`, which adds a Dockerfile and out/backup. Ship everything in out/, and give it these settings. `stet doc DEPLOY BACKUPS` has the rest.
- HOST=0.0.0.0 serves other machines, and PORT is 8080 by default. HOSTS lists the names that people call it by, separated by commas, such as notes.example.com or a router's nas.lan or nas.fritz.box. The server refuses any other, apart from an address or a local name such as localhost.
- STET_BEHIND_PROXY=https says that a proxy in front of it handles TLS. With no proxy, as on a local network, set it to `none`. Passwords and cookies then travel unencrypted.
- DATA is the folder that it saves in, which has to be on a disk that lasts. After the first start, set DATA_THERE=1, so that it won't start empty if that disk is missing. Back it up with `out/backup --from FOLDER --to NEW_FOLDER`, and never with cp.
- ADMIN_EMAIL and ADMIN_PASSWORD add the first leader. Use an address that's yours, since its mail can reset the password. If no leader can sign in, a new address adds another.
- SMTP is the mail relay's HOST:PORT, and SMTP_LOGIN is user:password@HOST if it needs a login. MAIL_FROM is the sender's address, and SITE_URL is where a mail's links lead.
