# Who Can Dance Saturday

Gig invitations for a Soweto pantsula crew. The leader records each routine's length, its parts and who knows them, and posts a gig. Dancers answer yes or no. The app shows which routines can be danced and by whom, and ranks the silent dancers by the minutes of show that their yes would add, with a WhatsApp nudge for each. The leader saves set lists, which are recast when someone pulls out, and marked as broken when nobody can cover.

NOTES.md has the rules, and the questions that the brief left open.

## Starting it

    ADMIN_EMAIL=you@example.com ADMIN_PASSWORD=choose-a-password stet run --watch

Open http://127.0.0.1:8081 and sign in with those details, as the crew's leader. Dancers sign up with a code that's mailed to them, which `stet run` prints, and you let them in under Accounts. Leaders can demote or remove each other.

`stet prove --thorough` and `stet test --thorough --scripts` check it. The tests need Node 22.15 or later, Python 3 and Chromium. Run `stet accept` after changing a saved type.

## What's proved
| Proved | Where | Only tested |
|-|-|-|
| A routine counts as playable exactly when every part can go to a different dancer who knows it and is available. Those available are exactly the crew who have said yes. | src/casting.stet, src/state.stet | That each screen asks about the right gig, and that a routine that's short shows the fewest gaps |
| A cast never gives anyone two parts, a part that they don't know, or a part while they're unavailable. | src/casting.stet, src/lineups.stet | That dancers keep their parts, and that a leader's choice is followed |
| The ranking has each dancer that it's given, with exactly the time that their yes would add, the most first. A yes never costs a routine. | src/ranking.stet | Finding who is silent, settling ties, and naming the routines |
| Whatever the request, dancers change only their own replies and notes, and only the crew can answer. | src/rules.stet | That a dancer's answer is accepted and saved |
| Only a leader changes a routine, a gig, or a set list's name and running order. | src/rules.stet | That only a leader chooses who dances a part |
| A gig that has answers keeps its day. A closed gig's details, replies and running orders never change. | src/rules.stet | When a gig closes |
| After a gig's set lists are recast, a routine in them is marked exactly when it can't be cast. | src/lineups.stet | Finding the open gigs and their routines, and showing the mark |
| One function can read a saved note, and gives it only to its writer or a leader. | src/access.stet, src/main.stet | That nothing else gives a note away |

These aren't proved, but the server checks them on every change, and saves nothing if one fails: the marks on the open gigs' set lists are true, a closed gig's casts stay as they were, only a playable routine is added to a set list, and only a leader changes who is in the crew.

The rest is only tested, including all that the page shows, and that outsiders see nothing. The tests also cover screens that are out of date, people acting at once, lost replies, crashes, and a crew of 60 with 60 routines on the built server.

## The code
src/ is the server. Start with state.stet for the data, rules.stet for its rules, and casting.stet for the search. site/src/ is the page, and gig_screen.stet is its main screen.

The page uses Stet's look, data tables, sortable list, MultiSelect, tabs, menus, dialogs and toasts. Gigs, replies and the ranking aren't data tables, since they're cards and lists whose order is fixed. It has no tooltips, since the crew is mostly on phones.

## Putting it online
Stet's pages are experimental, and `stet doc KNOWN.pages` lists their known bugs.

For a hosting service, run `stet release --verify --target x86_64-linux-gnu` and then `stet deploy docker`, which adds a Dockerfile and out/backup. Ship everything in out/, and give it these settings. `stet doc DEPLOY BACKUPS` has the rest.
- HOST=0.0.0.0 serves other machines, and PORT is 8080 by default. HOSTS lists the names that people call it by, separated by commas, such as notes.example.com or a router's nas.lan or nas.fritz.box. The server refuses any other, apart from an address or a local name such as localhost.
- STET_BEHIND_PROXY=https says that a proxy in front of it handles TLS. With no proxy, as on a local network, set it to `none`. Passwords and cookies then travel unencrypted.
- DATA is the folder that it saves in, which has to be on a disk that lasts. After the first start, set DATA_THERE=1, so that it won't start empty if that disk is missing. Back it up with `out/backup --from FOLDER --to NEW_FOLDER`, and never with cp.
- ADMIN_EMAIL and ADMIN_PASSWORD add the first leader. Use an address that's yours, since its mail can reset the password. If no leader can sign in, a new address adds another.
- SMTP is the mail relay's HOST:PORT, and SMTP_LOGIN is user:password@HOST if it needs a login. MAIL_FROM is the sender's address, and SITE_URL is where a mail's links lead.
