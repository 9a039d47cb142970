# Notes

## Open questions
The brief leaves these open. Each has the answer that the app gives today.

- **Does a miss undo a confirmed skill?** Yes. The brief says "no miss recorded after the earlier one", and that includes a miss after the later one. The learner is back at unstarted.
- **Does a new gap apply to passes that are already recorded?** Yes, so a longer gap can take a confirmation away, and a shorter one can give it. The form says how many people that affects before it's saved.
- **Does a new time zone apply to them too?** Yes. Every observation is dated in the course's current zone, so that a gap is counted on one calendar. That can give or take a confirmation, which the form says, with no count. The alternative is to fix the zone once anything has been recorded.
- **Can a gap be 0?** Yes. It then takes two observers, who may watch on the same day.
- **Does an instructor observe?** Yes, as an assistant does. They can also record a spot check, which needs no request.
- **Who may join?** Anyone with an email address, as a learner. One server holds one course.
- **May two people have the same name?** Yes, and anyone can change theirs. A queue shows only names, so a learner who takes another's name can be given the pass that the other earned. The alternatives are names that only an instructor sets, or showing observers an email address.
- **Should a withdrawal put a request back if its learner has since asked again and canceled?** It does, and they have to cancel again. The alternative is to remember each cancellation.
- **What should be undone when someone is demoted or disabled?** Nothing that they did is. Their passes count until a spot check records a miss, and an invitation that they sent still works, even one to be an instructor. If they're only demoted, they can still withdraw their passes, which takes confirmations away.

## Rules that always hold
1. A skill is confirmed exactly when two different people have passed it, at least its gap in days apart, and no miss was recorded after the earlier pass. A withdrawn observation counts for nothing.
2. While a skill is seen once, I'm given a date for a second showing, which is the first on which one would count.
3. An assistant sees a waiting request, and can answer it, only if their pass today would move that skill on.
4. Nobody records an observation of themselves.
5. Only assistants and instructors record observations, in their own name, and dated today.
6. Only its observer can withdraw an observation. Nobody can edit, delete or restore one, and its date only changes with the course's time zone.
7. Nobody asks to be watched in my name.
8. Only an instructor changes the skills, the course or anyone's role.
9. A note about me is read only by me, by whoever wrote it and by the instructors.
10. One request gets one verdict, and none waits on a confirmed or retired skill.
11. Unless I or an instructor end my request, it waits until I'm observed or have nothing left to show.

| Who | Sees | Does |
|-|-|-|
| A visitor | The sign-in form | Joins as a learner |
| A learner | Their own checklist, with each observation of them | Asks to be watched, and cancels that |
| An assistant | Also the requests that they could advance, and what they've recorded | Also records a pass or a miss, and withdraws their own |
| An instructor | Also everyone's checklist, request and email address | Also spot checks, and manages the skills, the course and the people |

## Other rules that a user would notice
- A day is a calendar day in the course's time zone, which is UTC until an instructor sets it. An observation that an earlier release saved has no time of day, so it keeps its date if the zone changes.
- A skill is "seen once" while it has a pass since its last miss, but isn't confirmed.
- A confirmed skill names the first pair of passes that confirmed it. One that's seen once names its earliest pass since the last miss.
- Everyone has a checklist, so an assistant can be a learner too. The class overview lists an assistant or an instructor once they have a request or have been observed.
- A learner has at most one request for each skill.
- A learner may ask before the gap is over. Assistants see the request from the day that it would count.
- The queue has the oldest request first. It doesn't show earlier notes or misses, so that a second opinion is independent.
- Every observation needs a note, of up to 280 characters. A request may have a message, of up to 140.
- If two assistants answer at once, the second is told that it has gone.
- Withdrawing an observation on the day that it was recorded puts its request back in its old place, unless the learner is waiting again, has been observed since, or is disabled. So a slip of the finger can be put right.
- A withdrawn observation stays in the learner's history, marked as withdrawn.
- A spot check answers a waiting request only if that request was in the instructor's queue.
- No two skills have the same title. A gap is at most 365 days.
- A skill is retired, and never deleted. It then leaves the checklists, and restoring it brings back its observations and its place in the order.
- An invitation can't be canceled once its learner has been observed.
- Disabling someone cancels their requests and takes them off the class overview.
- One account may make 50 calls a second, in bursts of up to 250, and have 100 open at once. More are refused for a moment.
