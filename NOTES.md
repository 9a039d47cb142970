# Notes

## Open questions
- Should a card tell apart two observers who share a name? It says "with someone other than Ann" of the Ann who gave the pass, though another Ann's pass would confirm. A learner is told no observer's address, and the owner asked for that card to stay as it is, so for now it gives just the name.

## Rules that always hold
1. A skill is confirmed exactly when two different people have passed it, at least its gap in days apart, and no miss was recorded after the earlier pass. A withdrawn observation counts for nothing.
2. While a skill is seen once, I'm given a date for a second showing, which is the first on which one would count.
3. An assistant sees a waiting request, and can answer it, only if their pass today would move that skill on.
4. Nobody records an observation of themselves.
5. Only assistants and instructors record observations, in their own name, and dated today.
6. An observation is withdrawn only by its own observer, while they are an assistant or an instructor. Nobody can edit, delete or restore one, and its date only changes with the course's time zone.
7. Nobody asks to be watched in my name.
8. Only an instructor changes the skills, the course or anyone's role.
9. A note about me is read only by me, by whoever wrote it and by the instructors.
10. One request gets one verdict, and none waits on a confirmed or retired skill.
11. Unless I or an instructor end my request, it waits until I'm observed or have nothing left to show.
12. My email address is seen only by me, by the instructors, and by an assistant who has my request in their queue now or has observed me, even if they withdrew that. Someone whose role is now learner is told nobody else's.
13. Changing someone's name or role never changes the status of anyone's skill.
14. At most one observer holds a request of mine, and while they do, nobody else records an observation of me.
15. An observer holds at most one request, and only one that their pass could advance now.
16. Taking, sending, keeping, handing back, freeing and lapsing never change anyone's status, or end a request, or cost it its place.
17. A hold that has ended never comes back, even if its cause is undone.
18. Who holds my request is told only to them, to me and to the instructors. To any other assistant, it's just as if my requests had gone.
19. Only an instructor sends an observer to a request, and in their own name.
20. Who sent an observer is told only to that observer and to the instructors.
21. While someone holds my request, I can't cancel it.
22. My card never rules out an observer whose pass today would confirm the skill.

| Who | Sees | Does |
|-|-|-|
| A visitor | The sign-in form | Joins as a learner |
| A learner | Their own checklist, with each observation of them and the name of whoever is watching, and any that they recorded as an observer | Asks to be watched, and cancels a request that nobody holds |
| An assistant | Also the requests that they could advance, unless someone else holds that learner, and what they've recorded, with those learners' email addresses, and the name of whoever sent them | Also takes a request, keeps it or hands it back, records a pass or a miss, and withdraws their own |
| An instructor | Also everyone's checklist, request, hold and email address, and who sent each holder | Also spot checks, sends an observer, frees a hold, and manages the skills, the course and the people |

## Other rules that a user would notice
- Anyone with an email address may join, as a learner. One server holds one course.
- People choose their own names, and may share one. So a learner's email address is always shown with their name in a queue and its verdict form, in an observer's Recorded list and the question before a withdrawal, and in the instructor's list of waiting requests, their view of a checklist and their forms for a spot check and for sending. The form for asking tells the learner so.
- On a screen 390 pixels wide or more, no name or address hides a status or a button. Long ones wrap, apart from one's own name in the top bar, which is in full under Your account. The class table scrolls sideways, and its names stay in view.
- If a request leaves the queue while its form is open, the form keeps what was typed, and stops showing the address.
- A day is a calendar day in the course's time zone, which is UTC until an instructor sets it. An observation that an earlier release saved has no time of day, so it keeps its date if the zone changes.
- A new time zone redates the other observations, so that a gap is counted on one calendar. That can give or take a confirmation, which the form says, with no count.
- A miss undoes even a confirmed skill, and the learner is back at unstarted.
- A new gap applies to passes that are already recorded, so it can give or take a confirmation. The form says how many people that affects before it's saved.
- A gap can be 0. It then takes two observers, who may watch on the same day.
- A skill is "seen once" while it has a pass since its last miss, but isn't confirmed.
- A confirmed skill names the first pair of passes that confirmed it. One that's seen once names its earliest pass since the last miss.
- While the passes that count are all one person's, the card says that the second showing has to be with someone else. Otherwise it also gives the first date on which anyone's pass would confirm. From that date, or if the two dates are the same, it rules out nobody. An instructor's view of the card says the same.
- Everyone has a checklist, so an assistant can be a learner too. The class overview lists an assistant or an instructor once they have a request or have been observed.
- A learner has at most one request for each skill.
- A learner may ask before the gap is over. Assistants see the request from the day that it would count.
- The queue has the request that its observer holds first, and then the oldest. It doesn't show earlier notes or misses, so that a second opinion is independent.
- Every observation needs a note, of up to 280 characters. A request may have a message, of up to 140.
- If two assistants answer or take at once, the second is told that it has gone.
- Watch takes a request that's in the observer's queue, and opens its form. It's refused while they hold another. Taking the one that they already hold only opens its form, and doesn't move its end.
- While someone holds one of a learner's requests, all that learner's requests are out of everyone else's queue, instructors included. Anyone else's spot check of that learner, at any skill, is refused and names the holder.
- A hold lapses exactly 30 minutes after it was taken or sent, or after its holder last pressed Keep watching, which is in the form too. Closing the form, reloading or a restart doesn't end it.
- A hold also ends when its holder hands it back, an instructor frees it, its request ends, or its holder could no longer advance it, is made a learner or is disabled.
- Keep watching, Hand back and Free are for the hold that was on the screen. Once that has ended they're refused, even if the request has been taken again.
- A verdict needs no hold, only a request that's in that observer's queue. So a showing that runs over can be recorded, unless someone else now holds that learner or has answered it. A verdict on another request leaves its observer's hold as it is.
- A learner's card names who is watching that skill. It then has no Cancel, and says to ask them to hand it back. A cancel that's sent anyway is refused and names the holder, in the same words whether they took it or were sent, and even if the learner is an instructor, who can free the hold first. Their other requests can still be canceled.
- The instructor's list of waiting requests has the holder and the end time, and shows the learner's other requests as waiting for that holder. End times are in the course's zone.
- A waiting request has a Send button while it's in someone's queue and nobody holds its learner. The choice lists every assistant and instructor who isn't disabled or still only invited, the sender too, by name and with their email address. Anyone who can't be sent to that request is grayed out, with the reason, and that follows changes with no reload. It's everyone while the learner is held, or once the request has ended.
- A send gives its observer an ordinary hold. So it's refused if the request is their own, if their pass wouldn't move it on today, if they hold any request, or if anyone holds that learner. A refused send changes nothing, and says why.
- A send is for the request that was on the screen, and is refused once that has ended, even if the learner has asked again. As with Watch, one that a withdrawal has put back counts as the same request.
- The holder's queue and the instructors' list say "Sent by" and the sender's current name, for as long as that hold lasts. Demoting or disabling the sender doesn't end another's hold. The learner's card only says who is watching.
- An observer whom someone else has sent gets a notice within five seconds, on any screen that has the main menu, naming the learner, the skill and the sender. Its button brings the request into view in their queue. Taking a request, or sending oneself, gives none.
- That notice stays until they press its button or dismiss it, or the hold ends. Each tab has its own, and only a reload brings it back. It's out of sight while a form or a question is open over the screen, and while their session has ended.
- A send opens and closes no form of its observer's. The instructor's choice of observer stays open until they send or cancel, even if the request ends.
- An observer can narrow their queue to one skill, from a drop-down list that has a count for each and for all. The counts are of their whole queue, with what they hold, and that is shown whichever skill they choose. The choice lasts until they change it or reload, even if nobody is left waiting for that skill.
- Withdrawing an observation on the day that it was recorded puts its request back in its old place, unless the learner is waiting again, has been observed at that skill since, or is disabled. So a slip of the finger can be put right. It comes back untaken, and even if they have since asked again and canceled.
- A former observer can still read their Recorded list, which has no Withdraw button and says why. If they're made an observer again, they can withdraw those observations again.
- A withdrawn observation stays in the learner's history, marked as withdrawn.
- An instructor observes as an assistant does, and can also record a spot check, which needs no request. It answers a waiting request only if that request was in the instructor's queue.
- No two skills have the same title. A gap is at most 365 days.
- A skill is retired, and never deleted. It then leaves the checklists, and restoring it brings back its observations and its place in the order.
- Demoting or disabling someone undoes nothing that they did. Their observations go on counting, and an invitation that they sent still works, even one to be an instructor.
- An invitation can't be canceled once its learner has been observed.
- Disabling someone cancels their requests and takes them off the class overview.
- One account may make 50 calls a second, in bursts of up to 250, and have 100 open at once. More are refused for a moment.
