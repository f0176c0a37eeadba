# Notes

## Rules that always hold
A gig is open until it's called off or its day ends. It's then closed.

### Who may see and do what
- A visitor, or a newcomer who hasn't been let in, sees nothing of the crew, its routines or its gigs.
- A dancer sees the crew, the routines, the gigs, everyone's yes or no, and the set lists.
- Only a leader sees email addresses. Only the dancer and the leaders can learn of that dancer's note,
  or of whether they've confirmed their call, or what.
- Only a leader changes who is in the crew, someone else's name, a routine, a gig or a set list, or
  chooses who dances a part. A leader is in the crew, and answers like anyone else.
- Nobody changes another person's reply, note or confirmation, not even a leader.
- Only someone in the crew can answer.

### The crew
- No change gives someone in the crew a name that another in the crew has. Names are the same just if
  they differ only in capitals or in spaces at the ends. So such a rename or invitation is refused, and
  at "Let in" or "Bring back" the leader gives that person another name, or cancels. A leader who is
  added as the server starts gets a free one, such as "Crew leader 2". Someone who is waiting or has
  been removed holds no name, and a newcomer is never refused one. Two who were saved with one name
  keep it, in any capitals, until one of them is renamed or removed.
- "Let in" and "Turn away" act only on the newcomer whom the leader aimed at, are refused for someone
  who is no longer waiting, and never remove anyone from the crew. Another tap on the same spot does
  nothing until a second after the first is done. The leader is told the name, and the row stays, with
  the outcome, until they leave the screen.
- Being brought back never gives anyone a leader's rights. Whoever was removed from the crew comes back
  as a dancer, and a newcomer who was turned away goes back to waiting.
- Someone who is removed can't sign in, and their yes stops counting, as if they had pulled out. If
  they're brought back, so are their answers, what they confirmed and the parts that they know, even
  in a routine that was edited meanwhile.

### Gigs
- Nobody's answer is moved to another day. Once anyone has answered, the leader has to call the gig off
  and post a new one. Its time and place can change, and the answers then stand.
- A closed gig's details, replies, notes, confirmations, set lists and casts never change.

### Replies
- A dancer can always pull out of an open gig, whatever that breaks. A change of time or place never
  stops a no.
- An answer that arrives late never undoes a newer one, so Yes and then No on one screen leaves the
  dancer out, however slow the line is. A screen is one browser tab, until it's reloaded.
  - A yes is refused if the gig's day, time or place, or the dancer's own answer, has changed and their
    screen hasn't shown it. It's stopped once even if the screen has, in case they didn't notice.
  - A no is refused in the same way if the day has moved. Otherwise it's only refused if it would undo
    a yes that the dancer gave later, or gave on another screen and this one hasn't shown. They're then
    told that they're still in.
- A No that a dancer taps is never dropped without their being told.
  - If it can't reach the server, it's sent again for as long as the page is open, unless they press
    Yes. A yes is given up after 30 seconds.
  - Each Yes, No, "Got it" and "Save note" that's tapped while the page is loading is carried out in
    order once it has loaded. Of two answers to one gig, just the later is. If a No then asks first, the
    question names its gig. Any other button that was tapped along with them does nothing.
  - If one of those taps is refused or fails, or the page is left before it has loaded, the screen says
    which wasn't sent and for which gig. That stays, on that dancer's screens in that tab, until they
    dismiss it or do it there.
- A dancer's note goes only when they clear it, or say yes after a no. The screen that they said yes on
  tells them that it has gone.

### Casting
- A routine is playable exactly when every part can go to a different dancer who knows it and has
  said yes.
- Nobody is given two parts in one routine, a part that they don't know, or a part without having
  said yes.
- A silent dancer's extra minutes are the length of all the routines that aren't playable now, and
  would be with their yes alone, however short the gig's slot is. Nobody is ranked above someone who
  would unlock more.

### Set lists
- A routine can be added to a set list only while it's playable, and only once. It may stay there if it
  breaks.
- A routine can't be deleted while it's in a set list for an open gig.
- A set list for an open gig is marked as broken exactly when one of its routines isn't playable. So a
  routine is recast if someone can cover for a dancer who pulls out, a mark goes as soon as the routine
  can be cast again, and the lists follow each edit to a routine.
- Reusing a set list never changes the gig that it came from, and never answers or confirms for anyone.

### Calls
- Everyone in the crew who has said yes to an open gig has a call, and nobody else has. It's the start
  time, the venue, and the parts that they're cast in across the set lists, even in a broken routine.
- A dancer is confirmed exactly when their call is the same as the one that they last confirmed. Names
  of routines and parts, the running order, marks and other people's parts make no difference, and a
  routine in two lists counts once.
- Nobody is shown as confirmed for a time, a venue or parts other than those that they themselves saw.
  - "Got it" confirms the call that the screen showed as it was pressed. It's refused just if that's no
    longer the dancer's call, or they have none. Pressing it twice is harmless.
  - A yes from someone who was silent or out confirms the time and venue, with no parts. Yes again
    confirms nothing, and a no forgets what was confirmed.
  - A yes that was saved before there were calls has confirmed nothing. Its whole call is shown to be
    confirmed, with no "was".
- Confirming, or not confirming, never changes a reply, a note, a cast or what can be danced, and never
  keeps anyone from pulling out.

## Other rules that you'd notice

### Gigs and answers
- A gig can't be posted for a day that has passed, and calling it off can't be undone.
- An answer can be changed between yes and no, but not back to silence.
- "No, I can't" looks busy only while that No is being sent, or is waiting for the page to load.
- Silent dancers who would unlock the same minutes are ranked by how many other routines their yes
  would bring closer, and then by name. A routine that the silent dancers together couldn't complete
  isn't counted.
- From a width of 320 up, all that's on a gig's card stays inside it, whatever the names.

### Routines and set lists
- A routine's parts have different names. No two routines share a name, and nor do two of a gig's set
  lists. Capitals and spaces at the ends make no difference.
- Once a routine is in a set list, its dancers keep their parts when others say yes. They're moved
  only to fill a gap, or by a leader's choice. A routine has one cast for a gig, in all its set lists.
- A broken routine names the dancers who dropped out of it and are still missed.
- The warning that a set list is broken comes first on the gig's screen. On a phone its reasons stop
  after two lines, and the set list has them all.
- If the server's clock is set back and a gig reopens, its set lists catch up at once. A routine that
  was deleted meanwhile is marked, with every part empty.

### Reusing a set list
- "Reuse a set list" offers the first 20 of the other gigs' set lists, whether those are coming, over or
  called off. The gig that starts latest comes first, or of two that start together, the one posted
  later. A gig's lists go by name.
- A copy is made from the list as it's saved when it's chosen, with the routines as they are today. It
  leaves out those that have been deleted or aren't playable at this gig, and keeps the rest in order.
  If none is left, nothing is saved. Once it's made, neither list depends on the other.
- In a copy, a routine that's already in one of this gig's set lists keeps the cast that it has here.
  Any other keeps its dancers. A part whose dancer isn't in for this gig, or no longer knows it, goes to
  someone else, and the others are moved only if the routine can't be cast with them all in place.
- If a copy's name is taken, it gets the first free number from 2 after the whole name, so a second
  "Set 2" is "Set 2 2". The name is shortened if the number wouldn't fit in its 60 characters.
- After choosing a list to reuse, the leader is told what was copied, what was left out and whose cast
  is different, or why nothing was copied. The screen moves to the copy, which has that report above it.

### Confirming a call
- A lost part goes by its name and its routine's as they are now. One that has been deleted has the
  name that it had when the dancer confirmed it. A part that's deleted and added again is a new part.
- "Still to confirm" begins with whoever dances the most minutes in the set lists, counting each routine
  once, broken or not. Ties go by name. It includes the leaders, and so does the count on their list
  of gigs.
