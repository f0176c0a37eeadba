# Who Can Dance Saturday

This web app tells the leader of a Soweto pantsula crew what the crew can perform at a gig. The leader records each routine's length, its parts and who knows them, and then posts a gig. Dancers answer yes or no. The app shows which routines can be fully cast, and ranks the silent dancers by the minutes of show that their yes would add.

The leader saves set lists, and can reuse them at other gigs. When someone pulls out, a list is recast, or is marked as broken if nobody can cover. Each dancer who is in gets a *call*, which is the time, the venue and their parts. They confirm it with "Got it", and the leader sees who hasn't.

## Trying it

Start the server from this folder:

    ADMIN_EMAIL=you@example.com ADMIN_PASSWORD=choose-a-password stet run

1. Open http://127.0.0.1:8080 and sign in with those details. You're "Crew leader", and can dance like anyone else.
2. Under **Accounts**, invite Ann, at ann@example.com. She's in the crew at once. No mail is set up, so her invitation is printed in the terminal.
3. Under **Routines**, add "Solo", of 1 minute and 5 seconds, and choose Crew leader as knowing its Lead. Add "Duet", of 2 minutes and 10 seconds, in the same way. Before you save it, add a second part, "Back", which Ann knows.
4. Under **Gigs**, post "Street bash", with any place and time, for a day that hasn't passed. Press "Yes, I'm in". Solo is now ready, and Ann is ranked under "Whose answer matters most":

       +2:10  Ann  Unlocks Duet

5. In a private window, open the link in Ann's invitation, and choose a password. Sign in as ann@example.com, and press "Yes, I'm in".
6. As the leader, open the gig's **Set lists** and press "New set list". Add Solo and Duet, and save. "Main set" lasts 3:15, and is "Fully cast".
7. Ann's screen now says "Check your call". As Ann, press "No, I can't" and then "Pull out". The leader's screen says:

       Main set is broken. Duet: Ann pulled out.

Dancers can also sign up by themselves, with a code that's mailed to them, and then wait for you to let them in under Accounts. You can make others leaders there too, and leaders can demote or remove each other. NOTES.md has the app's rules.

## What's proved and what's tested

A proof covers every input, and a test covers only those that it tries. A gig is *open* until it's called off or its day ends. These things are proved of the server:

- **Who changes what.** Dancers change only their own replies, notes and confirmations, and only the crew can answer. Only a leader changes who is in the crew, someone else's name, a routine, a gig or a set list, or chooses who dances a part. No change gives someone in the crew another's name. "Let in" adds nobody else to the crew, and neither it nor "Turn away" takes anyone out.
- **What can be danced.** At an open gig, a routine is ready exactly when every part can go to a different dancer in the crew who knows it and has said yes. Every cast that's shown there is valid.
- **The ranking.** It has each silent dancer once, with exactly the time that their yes would add, and the most comes first.
- **Set lists.** Only a playable routine is added to one. After every change, a routine in an open gig's lists is marked exactly when it can't be cast. A copy has just those of the original's routines that are playable at its gig, in their order.
- **Answers.** A no from someone in the crew, for the right day of an open gig, is refused only if it would undo a yes that its screen had neither shown nor sent earlier. A yes is accepted only if its screen showed the gig's day, time and place, and the dancer's latest answer. An answer removes a note only if it's a yes after a no.
- **Gigs.** A gig that has answers keeps its day. Once a gig has closed, its details, replies and set lists never change.
- **Calls.** A dancer is shown as confirmed exactly when the call that they last confirmed has the time, venue and parts that they have now. "Still to confirm" has just those who have a call and aren't confirmed.
- **Privacy.** Each of the fourteen queries that a dancer can make about the crew refuses an outsider, and sends a dancer nothing that depends on another's note or confirmation.

The claims in src/ prove some finer points too. The page is only tested, and so are these things on the server:

- how ties are settled, which names are shown, what a closed gig shows, and the figures on the list of gigs;
- which dancers keep their parts when someone pulls out, and that a "Got it" or a copy moves nobody in another list;
- that a query succeeds for the crew, that a leader's valid change is accepted, and that the store takes an accepted answer;
- that only leaders see email addresses, and that a request to change something gives nothing away;
- that an answer or a confirmation is saved under the caller's id, and that the crew is just those who have been let in and not removed.

That nobody is brought back as a leader isn't proved, but it's checked before any change is saved. The first leader's rights are checked as the server starts. The proofs take Stet's word for its store and for who is signed in, and they don't limit how long anything takes.

The tests play random histories against a plain model, and use the screens in Chromium over slow and broken connections. No other browser is tested, and each test of a race tries only about ten orders. To check everything, run `stet prove --thorough` and then `stet test --thorough --scripts`, which needs Node 22.15 or later, Python 3 and Chromium.

## Putting it online
For a hosting service, run `stet release --verify --target x86_64-linux-gnu` and then `stet deploy docker`, which adds a Dockerfile and out/backup. Ship everything in out/, and give it these settings. `stet doc DEPLOY BACKUPS` has the rest.

- HOST=0.0.0.0 serves other machines, and PORT is 8080 by default. HOSTS lists the names that people call it by, separated by commas, such as notes.example.com or a router's nas.lan or nas.fritz.box. The server refuses any other, apart from an address or a local name such as localhost.
- STET_BEHIND_PROXY=https says that a proxy in front of it handles TLS. With no proxy, as on a local network, set it to `none`. Passwords and cookies then travel unencrypted.
- DATA is the folder that it saves in, which has to be on a disk that lasts. After the first start, set DATA_THERE=1, so that it won't start empty if that disk is missing. Back it up with `out/backup --from FOLDER --to NEW_FOLDER`, and never with cp.
- ADMIN_EMAIL and ADMIN_PASSWORD add the first leader. Use an address that's yours, since its mail can reset the password. If no leader can sign in, a new address adds another.
- SMTP is the mail relay's HOST:PORT, and SMTP_LOGIN is user:password@HOST if it needs a login. MAIL_FROM is the sender's address, and SITE_URL is where a mail's links lead.

## Limits

- One server is one crew, and its days and times are Soweto's. A gig is over at the midnight that ends its day.
- A routine has 1 to 24 parts, and lasts less than an hour.
- The app sends no message about a gig, a broken list or a change of cast. People share links on WhatsApp, for which it has buttons.
- A browser that's set to South African or British English shows a gig's screen blank until the page's script has come. On a slow line, a first visit took 3.9 s in South African English, and 1.3 s in American.
- With 20 dancers, 20 routines and 12 open gigs, a change or the first screen takes under 0.1 s. With 60 dancers, 60 routines of 24 parts and 20 open gigs, a change takes 1 s and the first screen 3 s, or 3 s and 5 s once many have pulled out. The server stops a request after 10 s, even a withdrawal.
- Stet's pages are experimental, and `stet doc KNOWN.pages` lists their known bugs.

## The code

The server is in src/. Start with state.stet for the data, rules.stet for its rules, and casting.stet for the search. The page is in site/src/, where gig_screen.stet is the main screen. AGENTS.md says how to work on them.

The page's only JavaScript is in site/index.html. It keeps each Yes, No, "Got it" and "Save note" that's tapped while the page loads, and leans on how Stet holds an early press. The tab's session storage then has the button and the gig's title, but never a note's text.

The page uses Stet's look, data tables, sortable list, MultiSelect, tabs, menus, dialogs and toasts. Gigs, replies, calls, the ranking, "Still to confirm" and the set lists to reuse aren't data tables, since they're cards and lists whose order is fixed. The report on a reused set list isn't a toast, since it has to stay until it's read. Nor is the warning that a tap wasn't sent, since on a phone a toast covers the links, and Stet's notice of the refusal covers the toast. There are no tooltips, since the crew is mostly on phones.
