# Reviews

## 2027-01-08, at bdd9e88
One small bug, in how a button looks. I found no wrong answer, lost data or leak.

### What I tried
All of it was on the built server, and in Chromium at a phone's and a desktop's size.
- 2,000 random replies, set lists, copies, swaps and confirmations on two gigs, checking the outlook,
  ranking, marks and counts against a brute-force model. No step changed the other gig's set lists.
- Reusing: double taps 120 to 450 ms apart, a slow line, four copies at once, more than 20 offers, a
  broken original, a gig in 9999, and names of 60 letters, of emoji or of markup.
- A No pressed offline, followed by another screen or Back, through an outage of over a minute. Taps
  before the page's script has come. Someone else signing in under an open screen.
- A visitor, a newcomer, a dancer, a demoted and a removed leader, and an invited address signing up.
- A kill and a restart, a new ADMIN_EMAIL, a data file cut short (the server refuses it), a browser in
  another time zone, and the largest crew in README.md with many pulling out.

I didn't try Safari or Firefox, or setting the server's clock back.

### Bug
**1. "No, I can't" looks disabled after the dancer saves anything.**
- Input: Bo opens a gig and presses "Yes, I'm in", "Got it" or "Save note".
- Right: the No button looks as it did before, since a dancer can always pull out.
- Seen: it fades from opacity 1 to 0.6, where a disabled button has 0.45, and was still faded 15 seconds
  later. On the list of gigs, one Yes fades every gig's No. The button still works, but a dancer who has
  just confirmed could take it that they can no longer pull out.

### For the owner to decide
These break no written rule, but could hurt someone. The worst is first.
1. **Should every No that's tapped on a slow phone be kept?** Until the page's script has come, the first
   tap is held and the other buttons are grayed out. A No is kept after a Yes or a Got it for the same
   gig, and is otherwise dropped with no message. Ann tapped Yes for Market and then No for Street bash:
   she stayed in both, and "Main set" wasn't marked. Cy typed "Sick, cannot come", and tapped "Save note"
   and then No: the screen said "Your note is saved", and Cy stayed in. Both screens still said "You're in".
2. **Should a note that's written just before a No be kept?** Cy, who was in, saved "Funeral, sorry" and
   then pressed No. The note was removed, as NOTES.md says, while the screen still said "Your note is
   saved". The leader gets no reason, and Cy isn't told.
3. **Should filling a gap move as few dancers as it can?** Part A is known by Ann, Bo and Di, B by Bo and
   Cy, C by Cy and Ed, and D by Di and Ed. Ann, Bo, Cy and Di have A to D, and Ed is spare. When Ann pulls
   out, or the list is reused at a gig without her, Bo moves to A, Cy to B and Ed to C. Giving A to Di and
   D to Ed would change one call fewer.
4. **Should a half-filled routine form survive a reload, or leaving and coming Back?** The added parts and
   the chosen dancers are lost. A message quotes just the text that was typed.
5. **Should a long briefing be folded on a phone?** At 390 by 800 with one broken list, the answer buttons
   are in sight with a briefing of 450 characters, reach the bar of links at 600, and are off the screen
   at the limit of 1,000. The warning stays in sight.
6. **Is the largest crew fast enough?** With 60 dancers, 60 routines of 24 parts and 20 open gigs, and 14
   of the 24 who were in gone, a No took 3 s and the first screen 4.6 s. A request is stopped at 10 s.
   With 20 dancers, 20 routines and 12 gigs, nothing took over 0.1 s.
