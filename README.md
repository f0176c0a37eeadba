# Who Can Dance Saturday

Gig invitations for a Soweto pantsula crew. The leader records each routine's length, its parts and who knows them, and posts a gig. Dancers answer yes or no. The app shows which routines can be danced and by whom, and ranks the silent dancers by the minutes of show that their yes would add, with a WhatsApp nudge for each. The leader saves set lists, which are recast when someone pulls out, and marked as broken when nobody can cover. A set list can be reused at another gig, with its running order and its dancers. Each dancer who is in gets their call, which is the time, the venue and their parts, and confirms it with "Got it". The leader sees who is still to confirm and what has changed for them, with a WhatsApp reminder for each.

NOTES.md has the rules, and any question that's still open.

## Starting it

    ADMIN_EMAIL=you@example.com ADMIN_PASSWORD=choose-a-password stet run --watch

Open http://127.0.0.1:8081 and sign in with those details, as the crew's leader. Dancers sign up with a code that's mailed to them, which `stet run` prints, and you let them in under Accounts. Leaders can demote or remove each other, and whoever is brought back is a dancer.

`stet prove --thorough` and `stet test --thorough --scripts` check it. The tests need Node 22.15 or later, Python 3 and Chromium. Run `stet accept` after changing a saved type.

## What's proved
These hold for every change that the server can make, by any request or job. src/rules.stet has them, and the server also checks them before it saves.
- Dancers change only their own replies and notes, and only the crew can answer. A reply is only ever replaced by a later one.
- Nobody saves, changes or removes another person's confirmation, not even a leader.
- Only a leader changes who is in the crew, someone else's name, a routine, a gig or a set list, or chooses who dances a part. That the first leader is added with a leader's rights is checked as the server starts.
- No change gives someone in the crew a name that another in the crew has, whether by a rename or by their entering it. Two who were saved with one name earlier may keep it. That a free name is accepted, and that a newcomer's is never refused, are only tested.
- After each change, a routine in an open gig's set lists is marked exactly when it can't be cast. Each dancer in its cast is in the crew, has said yes, knows their part and has no other.
- Only a playable routine is added to a set list, and a routine in an open gig's set list isn't deleted.
- Editing a routine doesn't take one of its remaining parts from someone who is out of the crew.
- A gig that has answers keeps its day. A closed gig's details, replies, confirmations, set lists and casts never change.

These are about what the server works out and sends.

| Proved | Where | Only tested |
|-|-|-|
| A gig's outlook lists every routine once, and calls it ready exactly when every part can go to a different dancer in the crew who knows it and has said yes. Its cast follows the rule above, has each dancer under the right part and is full when it's ready, and the ready minutes add up. | src/outlook.stet, src/casting.stet | Which routines are out of reach, the minutes if everyone came, and that a routine that's short shows the fewest gaps |
| The ranking has just the crew who haven't answered, once each, with exactly the time that their yes would add, the most first. A yes never costs a routine. | src/outlook.stet, src/ranking.stet | Settling ties, and naming the dancers and routines |
| A gig's set lists are all sent, in their saved running order. For an open gig, the routines' names, lengths, marks and casts that are sent are true, and so are the agenda's names of its broken lists. | src/set_lists.stet, src/agenda.stet | What a closed gig shows, naming who is missed, putting those names of lists on the right gig, and the agenda's other figures and warnings |
| A yes is accepted exactly when the dancer is in the crew, the gig is open, its day, time and place are as they were shown, and they haven't answered since. A no is accepted exactly when they're in the crew, the gig is open, its day is as shown, and any yes that it undoes was shown, or was an earlier press on the same screen. Either is then saved, no rule can refuse it, and the casting search ends without a panic. | src/replies.stet, src/rules.stet, src/lineups.stet | That the store takes the change, and that it's the caller's user id that it's saved under. That the page numbers its presses in order and keeps sending a no, and what a refusal says |
| A dancer is sent a call exactly when they're in the crew and have said yes to an open gig. It has the gig's time and venue, and just the parts that they're cast in across its set lists. It comes with no differences exactly when the call that they last confirmed has the same time, venue and parts. | src/call_sheets.stet, src/differences.stet | What each difference says, the names of the parts, the running orders with "Sit out" and "Broken", and "Check your call" on the list of gigs |
| "Got it" is only accepted if the call that it brings is the dancer's call now. It saves that time, venue and parts, and edits no other table. A yes from someone who was silent or out saves the time and venue that it was shown with no parts, another yes leaves what's confirmed alone, and a no forgets it. | src/call_sheets.stet, src/replies.stet | That a current call is accepted, that it's saved under the caller's user id, and that the recasting which follows every change then moves nobody. That nothing else changes what's confirmed, and that the page sends the call that it shows |
| "Still to confirm" is sent just to leaders, while anyone has a call, and has exactly those who have a call and aren't confirmed. It's in order of the minutes that it gives for each. | src/unconfirmed.stet | Adding up those minutes, settling ties, the WhatsApp message, and the count on the list of gigs |
| Recasting leaves a full cast alone while it can still be danced. If a leader's choice is accepted for a playable routine, the new cast has that dancer in that part. Both take it that the parts have different ids. | src/lineups.stet | Refusing parts with the same id, starting from the saved cast, which choices are accepted, saving them, and both rules for a broken routine |
| Reusing a set list adds one list to this gig, with just those of the original's routines that are playable here, in their order. Its name is the original's if that's free, and is never one that the gig has. It edits no reply, note or confirmation, no other gig's lists or casts, and no cast that this gig already has. In a routine that's new to this gig, everyone who has said yes and still knows their part keeps it, if any full cast allows that. That takes it that the parts have different ids. | src/reuse.stet, src/lineups.stet | Which lists are offered and in what order, which choices are accepted, the name's number and its shortening, who is moved when someone has to be, what the leader is told, and that a double tap makes one copy. That the recasting which follows every change then moves nobody, at either gig |
| A gig closes when it's called off, or at the Soweto midnight that ends its day. | src/state.stet | Refusing a day that has passed |
| Someone who isn't in the crew gets the same refusal from each of the fourteen queries about it. None of those queries' replies or refusals to a dancer depends on another person's note or confirmation. Only one function can read either, and only for its owner or a leader. | src/privacy.stet, src/access.stet, src/main.stet | The same for mutations, and for a query that isn't listed in src/privacy.stet. That only leaders see email addresses |

The proofs stop in these places.
- They take Stet's word for its store, and for who is signed in with what role. That the crew is just the enabled accounts that have been let in is only tested. That nobody is brought back as a leader isn't proved, but the server checks it before it saves any change.
- They don't say that a query succeeds for the crew, or that a leader's valid change is accepted.
- They don't limit how long anything takes. Every change recasts every open gig's set lists, and the first screen casts every routine for every gig. With 20 dancers, 20 routines and 12 open gigs, each takes about 50 ms or less. With 60 dancers, 60 routines of 24 parts and 20 open gigs, a change takes 1 s and the first screen 3 s. The server stops a request after 10 s, even a withdrawal.
- Nothing in the page is proved.

The rest is only tested. src/histories.tests plays drawn histories of replies, routine edits, new and reused set lists, choices of dancer, new times and venues, fresh and stale confirmations, removals, crashes and passing days across three gigs, and compares the server with a plain model after each step. Each ends with everyone pulling out. src/names.tests draws histories of renames, roles and removals, and src/replies.tests draws presses that arrive out of order or over a bad connection. src/call_stories.tests follows calls on the leader's and the dancers' screens, src/reuse_stories.tests follows a reused set list, src/gig_top.tests measures what a phone shows without scrolling, and test/old_yeses.py opens data that was saved before there were calls. Other tests cover the screens, screens that are out of date, lost replies, presses that come before the page's script does, and a crew of 60 with 60 routines on the built server. The six tests of races each try only about ten orders, unless you give `stet test` a time with `--for`.

## The code
src/ is the server. Start with state.stet for the data, rules.stet for its rules, and casting.stet for the search. site/src/ is the page, and gig_screen.stet is its main screen. site/index.html has its only JavaScript, which keeps a No that's tapped after a Yes or a Got it before the page's script has come. That leans on how Stet holds an early press, and test/slow_phone.mjs checks it in Chromium alone. It also makes every page test run in Chromium, since the simulated browser can't run it.

The page uses Stet's look, data tables, sortable list, MultiSelect, tabs, menus, dialogs and toasts. Gigs, replies, calls, the ranking, "Still to confirm" and the set lists to reuse aren't data tables, since they're cards and lists whose order is fixed. The report on a reused set list isn't a toast, since it may be long and has to stay until it's read. It has no tooltips, since the crew is mostly on phones.

## Putting it online
Stet's pages are experimental, and `stet doc KNOWN.pages` lists their known bugs.

For a hosting service, run `stet release --verify --target x86_64-linux-gnu` and then `stet deploy docker`, which adds a Dockerfile and out/backup. Ship everything in out/, and give it these settings. `stet doc DEPLOY BACKUPS` has the rest.
- HOST=0.0.0.0 serves other machines, and PORT is 8080 by default. HOSTS lists the names that people call it by, separated by commas, such as notes.example.com or a router's nas.lan or nas.fritz.box. The server refuses any other, apart from an address or a local name such as localhost.
- STET_BEHIND_PROXY=https says that a proxy in front of it handles TLS. With no proxy, as on a local network, set it to `none`. Passwords and cookies then travel unencrypted.
- DATA is the folder that it saves in, which has to be on a disk that lasts. After the first start, set DATA_THERE=1, so that it won't start empty if that disk is missing. Back it up with `out/backup --from FOLDER --to NEW_FOLDER`, and never with cp.
- ADMIN_EMAIL and ADMIN_PASSWORD add the first leader. Use an address that's yours, since its mail can reset the password. If no leader can sign in, a new address adds another.
- SMTP is the mail relay's HOST:PORT, and SMTP_LOGIN is user:password@HOST if it needs a login. MAIL_FROM is the sender's address, and SITE_URL is where a mail's links lead.
