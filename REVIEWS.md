# Reviews

## 2027-01-08, at 6974305
One small bug, in the choice of observer. I found no wrong status, lost data, leak or panic.

### What I tried
On the built server, and its page in Chromium:
- A visitor, a learner and an assistant on the instructors' routes. A page left open while its user was demoted or disabled, or replaced by another account.
- A send repeated after a restart and a hand back, and 60 rounds of three sends racing two takes. The previous release's data, with a hold in it.
- The choice of observer left open while its request ended, its learner was taken or its observer became busy. A verdict's form left open through a restart.
- The longest titles, messages and notes, with emoji, NULs, line breaks and spreadsheet formulas. Every time zone. The longest request on a 390 by 800 screen.
- 300 learners, 60 skills, 18,000 observations and 17,700 requests. A queue or the instructors' list took 0.3 s. With 1,750 requests left, a new zone took 1.1 s and a restart 0.7 s.
- In a scene: a gap ending at midnight with the pages open, a new zone ending a hold, and a restart with the clock set back.

### Bugs
1. **The choice of observer offers people who can't be sent, once someone takes the learner.** It's minor, since nothing wrong is saved.
   - Input: Lea is waiting for Knots and Splices. Ida presses Send on Lea's Knots. While that choice is open, Bo takes Lea's Splices.
   - Right answer: everyone is grayed out, because Bo is watching Lea. NOTES.md says that a send is refused "if anyone holds that learner", and that "Anyone who can't be sent to that request is grayed out, with the reason."
   - What it did: ten seconds later it had grayed out Bo alone, with "They already hold a request." Ann and both instructors were still shown as free. Choosing Ann and pressing Send was then refused, with the right reason.

### For the owner to decide
I saw each of these. They look deliberate, but could hurt someone.
1. **Should a sent observer get a notice?** The ticket says that they have to see the request at once. With 31 requests on a phone, Ann had scrolled down her queue when Ida sent her. The request went to the top, over 2,000 pixels above her screen, and nothing told her. Her next Watch was refused with "You already hold a request." The learner is out of everyone else's queue for up to 30 minutes meanwhile.
2. **Should removing an instructor end their invitations?** Ida invited a second address as an instructor. Jo then demoted and disabled her. The link still worked, and the new account disabled Jo. For now, cancel such invitations on the People screen when you remove someone.
3. **Should an instructor be asked before a change that ends requests?** Disable takes one press, with no question, and Enable doesn't bring back that person's requests. A gap that's shortened by mistake ends the requests of those whom it confirms. Its form doesn't say so, and putting the gap back doesn't restore them.
4. **Is it enough to trust instructors not to use two accounts?** Ida invited a second address of her own as an assistant, and confirmed Lea's Knots alone.
5. **Should a send be able to move a busy observer?** This is the open question in NOTES.md. Today it's refused with its reason, and the instructor frees that hold first.

### What's called proved
I made two deliberate mistakes in a copy, and `stet prove` still passed. README.md now calls these only tested.
- In `State.may_hold`, I let a demoted or disabled holder keep their hold, and ended every instructor's at once. The rules about which holds end use that same function.
- In `overview.backlog`, I left out the requests whose gap isn't over. The claims are about the function that it calls, and not about its reply.

## 2027-01-08, second review, at 6343778
Two small bugs, both in what the page shows. I found no wrong status, lost data, leak or panic. The bug and the questions above are still open.

### What I tried
I kept to what the first review left out, on the built server, in Chromium and in scenes:
- Twelve kills while three observers were recording. All 3,482 verdicts that it had accepted were there, once each.
- Each data file cut short or removed, damage in the log, a linked data folder, one replaced while in use, and a second server on the same data. It either had everything, or refused to start or to save.
- A mail relay that refused some addresses, stalled, or was down through a kill. Then 150 invitations and 150 codes to join. Every good mail arrived.
- Joining with a taken, invited or odd address. A link after its invitation was repeated, canceled or disabled. Sessions after a new password, and INSTRUCTOR_EMAIL set to someone who had been demoted or was a learner.
- A verdict's form while offline, on a slow network, and while its learner was renamed. Two instructors editing one skill. Skills moved and retired under an open class table.
- Ten tabs in one browser, Back after signing out, and random presses in each role.
- The page at size: with 4,000 requests a queue opened in 2 s, and Watch and Record each took under 1 s.

### Bugs
1. **One learner's long name hides everyone's statuses in the class table.**
   - Input: a learner names herself "María Fernanda de los Ángeles Rodríguez-Villanueva", which is 50 of the 100 characters allowed. An instructor opens Class on a screen 390 by 800.
   - Right answer: the statuses can be read, by scrolling the table sideways if need be. README.md says that instructors "follow the whole class".
   - What it did: the names filled the table's width, and stayed there while the rest scrolled behind them. None of the 8 statuses, for her or for the other learner, could be seen at any scroll position. A name of 41 characters left room for one column at a time. A name of 100 Ws hid them all on a screen 1,280 wide too, and anyone who joins can choose that.
2. **A learner's card rules out an observer whose pass would confirm the skill.** It's minor, since the queues and the status are right.
   - Input: Splices has a gap of 7. Ann passes Lea on March 1, and Ida passes her in a spot check on March 2. On March 9 Lea asks again, and Ann takes the request.
   - Right answer: the card doesn't rule Ann out. By SPEC.md, Ida's pass and a new one from Ann confirm the skill.
   - What it did: it said "A second showing counts from Mar 8, 2027, with someone other than Ann. The wait is over.", right above "Ann is watching". Ann's pass then confirmed it. The same happened with no spot check, once a longer gap had taken a confirmation away.

### For the owner to decide
I saw both of these.
1. **Should a learner be able to cancel while they're being watched?** NOTES.md allows it, but it lets them dodge a miss. Lea had one pass at Knots, and canceled while Bo held her request. His miss was refused, so her pass stood. She asked again, and Cy confirmed the skill. The history that an instructor sees has the two passes, and no sign of Bo's showing.
2. **Should addresses that only look alike be told apart?** The address is all that separates two people with one name, in a queue and when an instructor gives a role. `lea@exаmple.com`, with a Cyrillic "а", can join beside `lea@example.com`. With both named Lea, the two looked the same in the queue, the class table and People. It takes a mailbox at the lookalike address, and anyone who has one may join.
