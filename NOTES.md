# Notes

## Rules that always hold
Comments in src/ cite these by number.

1. A skill is confirmed exactly when two different people have passed it, at least its gap in days apart, and no miss was recorded after the earlier pass. A withdrawn observation counts for nothing.
2. While a skill is seen once, I'm given the first date on which a second showing would count. My card never rules out an observer whose pass today would confirm it.
3. An assistant sees a waiting request, and can answer it, only if their pass today would move that skill on.
4. Only assistants and instructors record observations, in their own name, dated today, and never of themselves.
5. An observation is withdrawn only by its own observer, while they are an assistant or an instructor. Nobody can edit, delete or restore one, and its date only changes with the course's time zone.
6. Nobody asks to be watched in my name. Unless I or an instructor end my request, it waits until I'm observed or have nothing left to show. It gets one verdict, and never waits on a confirmed or retired skill.
7. Only an instructor changes the skills, the course or anyone's role. Only an instructor sends an observer to a request, and in their own name.
8. Changing someone's name or role never changes the status of anyone's skill.
9. A note about me is read only by me, by whoever wrote it and by the instructors.
10. My email address is seen only by me, by the instructors, and by an assistant who has my request in their queue now or has observed me, even if they withdrew that. Someone whose role is now learner is told nobody else's.
11. An observer holds at most one request, and only one that their pass could advance now. At most one observer holds a request of mine. While they do, nobody else records an observation of me, and I can't cancel that request.
12. Taking, sending, keeping, handing back, freeing and lapsing never change anyone's status, or end a request, or cost it its place. A hold that has ended never comes back, even if its cause is undone.
13. Who holds my request is told only to them, to me and to the instructors. To any other assistant, it's just as if my requests had gone. Who sent that observer is told only to the observer and to the instructors.

## Other rules that a user would notice

### People
- Everyone has a checklist, so an assistant can be a learner too. The class overview lists an assistant or an instructor once they have a request or have been observed.
- People choose their own names, and may share one. So a learner's email address is shown with their name in a queue, a Recorded list, the list of waiting requests and an instructor's view of a checklist, and in the forms and questions that open from those. The form for asking tells the learner so.
- Demoting or disabling someone undoes nothing that they did, so their observations go on counting, and whoever they sent keeps that hold. Disabling also takes them off the class overview.
- An invitation can't be canceled once its learner has been observed.

### Skills and dates
- No two skills have the same title. A gap is from 0 to 365 days, and with 0 the two observers may watch on the same day.
- A skill is retired, and never deleted. It then leaves the checklists, and restoring it brings back its observations and its place in the order.
- A day is a calendar day in the course's time zone, which is UTC until an instructor sets it. The end of a hold is shown in that zone too.
- A new gap applies to the passes that are already recorded, and a new zone redates them, so either can give or take a confirmation. Its form says so first, and for a gap says how many people it affects. An observation that an earlier release saved has no time of day, so it keeps its date.

### Checklists
- A skill is "seen once" while it has a pass since its last miss, but isn't confirmed. Its card names the earliest such pass, or once it's confirmed, the first pair that confirmed it. A miss takes even a confirmed skill back to unstarted.
- While the passes that count are all one person's, the card says that the second showing has to be with someone else. Otherwise it also gives the first date on which anyone's pass would confirm. From that date, or if the two dates are the same, it rules out nobody.

### Requests and queues
- A learner has at most one request for each skill, with a message of up to 140 characters if they like. They may ask before the gap is over, and it's in the queues from the day that it would count.
- A queue has the request that its observer holds first, and then the oldest. It doesn't show earlier notes or misses, so that a second opinion is independent.
- An observer can narrow their queue to one skill, from a list that has a count for each and for all. What they hold is counted, and is shown whichever skill they choose. The choice lasts until they change it or reload, even if nobody is left waiting for that skill.
- If two observers answer or take at once, the second is told that the request has gone. If it leaves their queue while its form is open, the form keeps what was typed, and stops showing the address.

### Observations
- Every observation needs a note, of up to 280 characters.
- A verdict needs no hold, only a request that's in that observer's queue, so a showing that runs over can still be recorded. A spot check needs no request, and answers one only if that was in the instructor's queue.
- A withdrawn observation stays in the learner's history, marked as withdrawn.
- Withdrawing an observation on the day that it was recorded puts its request back in its old place, untaken, unless the learner is waiting again, has been observed at that skill since, or is disabled. That's so even if they have since asked again and canceled.
- A former observer can still read their Recorded list, which has no Withdraw button and says why.

### Holds
- Watch takes a request and opens its form. Taking the one that they already hold doesn't move its end.
- A hold lapses exactly 30 minutes after it was taken or sent, or after its holder last pressed Keep watching, which is in the form too. It ends sooner if its holder hands it back, an instructor frees it, its request ends, or its holder could no longer advance it, is made a learner or is disabled. It outlasts a closed form, a reload, a restart and its holder's verdict on another request.
- While a learner is held, all their requests are out of everyone else's queue, instructors included. The list of waiting requests has the holder and the end time, and shows the learner's other requests as waiting for that holder.
- The card of a held request names who is watching, has no Cancel, and says to ask them to hand it back. A cancel of it that's sent anyway, even by an instructor, is refused and names the holder, as is anyone else's spot check of that learner at any skill.
- Watch, Send, Keep watching, Hand back and Free are for the request or the hold that was on the screen. Once that has ended they're refused, even if there's a new one in its place. A request that a withdrawal has put back counts as the same one.

### Sending
- A waiting request has a Send button while it's in someone's queue and nobody holds its learner. The choice lists every assistant and instructor who isn't disabled or still only invited, the sender too, by name and with their email address.
- A send gives an ordinary hold. It's refused, with the reason, if the request is that observer's own, their pass wouldn't move it on today, they hold any request, or anyone holds that learner. The choice grays out whoever would be refused and says why, follows changes with no reload, and stays open even if the request ends.
- For as long as that hold lasts, its holder's queue and the list of waiting requests say "Sent by" and the sender's current name.
- An observer whom someone else has sent gets a notice within five seconds, on any screen that has the main menu, naming the learner, the skill and the sender. Its button brings the request into view in their queue.
- That notice stays until they press its button or dismiss it, or the hold ends. Each tab has its own, and only a reload brings it back. It waits out of sight while a form or a question is open over the screen, and while their session has ended.

### Screens and calls
- On a screen 390 pixels wide or more, no name or address hides a status or a button. Long ones wrap, apart from one's own name in the top bar, which is in full under Your account. The class table scrolls sideways, and its names stay in view.
- One account may make 50 calls a second, in bursts of up to 250, and have 100 open at once. More are refused for a moment.
