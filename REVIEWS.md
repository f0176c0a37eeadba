# Reviews

## 2027-01-08, at bdd9e88
One small bug, in how a button looks. I found no wrong answer, lost data or leak.

### What I tried
All of it was on the built server, and in Chromium at a phone's and a desktop's size.
- 2,000 random replies, set lists, copies, swaps and confirmations on two gigs, checking the outlook,
  ranking, marks and counts against a brute-force model. No step changed the other gig's set lists.
- Reusing: double taps 120 to 450 ms apart, a slow line, four copies at once, more than 20 offers, a
  broken original, a gig in 9999, and names of 60 letters, of emoji or of markup.
- A No pressed offline, followed by another screen or Back, through an outage of over a minute. Taps
  before the page's script has come. Someone else signing in under an open screen.
- A visitor, a newcomer, a dancer, a demoted and a removed leader, and an invited address signing up.
- A kill and a restart, a new ADMIN_EMAIL, a data file cut short (the server refuses it), a browser in
  another time zone, and the largest crew in README.md with many pulling out.

I didn't try Safari or Firefox, or setting the server's clock back.

### Bug
**1. "No, I can't" looks disabled after the dancer saves anything.**
- Input: Bo opens a gig and presses "Yes, I'm in", "Got it" or "Save note".
- Right: the No button looks as it did before, since a dancer can always pull out.
- Seen: it fades from opacity 1 to 0.6, where a disabled button has 0.45, and was still faded 15 seconds
  later. On the list of gigs, one Yes fades every gig's No. The button still works, but a dancer who has
  just confirmed could take it that they can no longer pull out.

### For the owner to decide
These break no written rule, but could hurt someone. The worst is first.
1. **Should every No that's tapped on a slow phone be kept?** Until the page's script has come, the first
   tap is held and the other buttons are grayed out. A No is kept after a Yes or a Got it for the same
   gig, and is otherwise dropped with no message. Ann tapped Yes for Market and then No for Street bash:
   she stayed in both, and "Main set" wasn't marked. Cy typed "Sick, cannot come", and tapped "Save note"
   and then No: the screen said "Your note is saved", and Cy stayed in. Both screens still said "You're in".
2. **Should a note that's written just before a No be kept?** Cy, who was in, saved "Funeral, sorry" and
   then pressed No. The note was removed, as NOTES.md says, while the screen still said "Your note is
   saved". The leader gets no reason, and Cy isn't told.
3. **Should filling a gap move as few dancers as it can?** Part A is known by Ann, Bo and Di, B by Bo and
   Cy, C by Cy and Ed, and D by Di and Ed. Ann, Bo, Cy and Di have A to D, and Ed is spare. When Ann pulls
   out, or the list is reused at a gig without her, Bo moves to A, Cy to B and Ed to C. Giving A to Di and
   D to Ed would change one call fewer.
4. **Should a half-filled routine form survive a reload, or leaving and coming Back?** The added parts and
   the chosen dancers are lost. A message quotes just the text that was typed.
5. **Should a long briefing be folded on a phone?** At 390 by 800 with one broken list, the answer buttons
   are in sight with a briefing of 450 characters, reach the bar of links at 600, and are off the screen
   at the limit of 1,000. The warning stays in sight.
6. **Is the largest crew fast enough?** With 60 dancers, 60 routines of 24 parts and 20 open gigs, and 14
   of the 24 who were in gone, a No took 3 s and the first screen 4.6 s. A request is stopped at 10 s.
   With 20 dancers, 20 routines and 12 gigs, nothing took over 0.1 s.

## 2027-01-08, at 2cd0327
A second review, of what the first left out: the leader's forms, accounts and the clock. Two bugs, both
on a phone. I found no wrong cast, mark or ranking, and no leak.

### What I tried
It was on the built server, in Chromium by touch and by mouse, except that the clock was moved in scenes.
- The routine, gig and set list forms: odd lengths, years and slots, 25 parts, dragging, choosing a
  dancer for a part, two leaders editing at once, and a dancer removed while the form is open.
- Second taps on "Let in", on fast and slow lines. Double taps on "Turn away", on "Ask the crew", and on
  adding and removing rows.
- Joining from a gig's link, resetting a password, the link of someone removed or uninvited, an
  invitation during a mail outage and a kill, two leaders demoting each other at once, and an
  ADMIN_EMAIL that's already a dancer's, a newcomer's or a removed dancer's.
- Ten tabs at once, Back after signing out, a session that ends while a No is waiting, wrong addresses,
  symbols in a WhatsApp message, dark mode, and the longest names at widths of 320 and 390.
- Midnight under an open screen, under "Pull out of this gig?" and during an offline No, and then
  setting the clock back.

I didn't try Safari or Firefox, a release build, a backup or a proxy.

### Bugs
**1. On a slow phone, tapping "Let in" again removes the newcomer.**
- Input: Di is waiting. The leader has Accounts open at 390 by 800, on a line where a request takes 1 s.
  They tap "Let in", and tap the same spot again 0.7 s later.
- Right: Di is in the crew. The leader only aimed at "Let in", and removing a dancer asks first.
- Seen: as soon as it's tapped, "Let in" drops to the next line and "Turn away" takes its place. Di was
  let in and then removed, with no question or message. She was signed out, and Accounts had her as
  removed. "Bring back" undoes it, if the leader notices.
- It happened with each of five names and addresses, for a second tap from about 0.5 s until the reply
  came, and at each width tried from 380 to 400. It didn't at 378 or less, or at 402 or more.

**2. On a phone, the list of gigs cuts "is broken" off a set list with a long name.**
- Input: a set list is called "Main set, after the speeches and cake", which is 37 of the 60 characters
  allowed. Ann's pulling out breaks it. Open the list of gigs at 390 by 800.
- Right: the gig's card says that the list is broken, since a withdrawal has to mark it.
- Seen: the red badge ends at the card's edge, with "and cake is b". With a name of 51 characters, none of
  "is broken" shows. The minutes are cut too, to "4:25 min rea". A name of 25 characters fits, and the
  gig's own screen is right.

### For the owner to decide
These break no written rule, but could hurt someone. The worst is first.
1. **Should "Let in" ask first, or say who was let in?** Once Di is in, the next newcomer's "Let in" moves
   to the same spot. On a line where a request takes 0.4 s, a second tap 0.55 s after the first let in Ed
   as well. Anyone can sign up, so that could show a stranger the crew and its gigs.
2. **Should a mistyped invitation be correctable?** Ed was invited at the wrong address and given a part,
   as the form suggests. Inviting Ed at the right one is refused, since the name is taken. "Take back the
   invitation" asks nothing, and when he's invited again he knows no parts.
3. **Should a leader's choice of dancer survive moving a routine to another list?** The leader gave Front
   to Cy, took Duet out of "Main set", and then saved "Encore" with it. Front went back to Bo, with no
   message.
4. **Should a past gig's record be what was danced?** Ann pressed No at 20:00, after a gig at 15:00, and
   its set list says "Broken" for good. Bo was removed five days before a gig, and once it was over he was
   listed under "Yes" again, below "Bo left the crew".
5. **Should two leaders who edit at once be shown what they're choosing between?** The second is asked
   "Keep mine" or "Use theirs" under "Parts known by: This changed while you were editing", or "Routine
   ids" for a set list. It doesn't say which part, or what the other leader saved.
6. **Should several broken lists share one warning?** One withdrawal that broke five lists gave five
   warnings, and at 390 by 800 the answer buttons were behind the bar of links.
