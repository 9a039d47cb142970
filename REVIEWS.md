# Reviews

## 2027-01-08, at 6974305
One small bug, in the choice of observer. I found no wrong status, lost data, leak or panic.

### What I tried
On the built server, and its page in Chromium:
- A visitor, a learner and an assistant on the instructors' routes. A page left open while its user was demoted or disabled, or replaced by another account.
- A send repeated after a restart and a hand back, and 60 rounds of three sends racing two takes. The previous release's data, with a hold in it.
- The choice of observer left open while its request ended, its learner was taken or its observer became busy. A verdict's form left open through a restart.
- The longest titles, messages and notes, with emoji, NULs, line breaks and spreadsheet formulas. Every time zone. The longest request on a 390 by 800 screen.
- 300 learners, 60 skills, 18,000 observations and 17,700 requests. A queue or the instructors' list took 0.3 s. With 1,750 requests left, a new zone took 1.1 s and a restart 0.7 s.
- In a scene: a gap ending at midnight with the pages open, a new zone ending a hold, and a restart with the clock set back.

### Bugs
1. **The choice of observer offers people who can't be sent, once someone takes the learner.** It's minor, since nothing wrong is saved.
   - Input: Lea is waiting for Knots and Splices. Ida presses Send on Lea's Knots. While that choice is open, Bo takes Lea's Splices.
   - Right answer: everyone is grayed out, because Bo is watching Lea. NOTES.md says that a send is refused "if anyone holds that learner", and that "Anyone who can't be sent to that request is grayed out, with the reason."
   - What it did: ten seconds later it had grayed out Bo alone, with "They already hold a request." Ann and both instructors were still shown as free. Choosing Ann and pressing Send was then refused, with the right reason.

### For the owner to decide
I saw each of these. They look deliberate, but could hurt someone.
1. **Should a sent observer get a notice?** The ticket says that they have to see the request at once. With 31 requests on a phone, Ann had scrolled down her queue when Ida sent her. The request went to the top, over 2,000 pixels above her screen, and nothing told her. Her next Watch was refused with "You already hold a request." The learner is out of everyone else's queue for up to 30 minutes meanwhile.
2. **Should removing an instructor end their invitations?** Ida invited a second address as an instructor. Jo then demoted and disabled her. The link still worked, and the new account disabled Jo. For now, cancel such invitations on the People screen when you remove someone.
3. **Should an instructor be asked before a change that ends requests?** Disable takes one press, with no question, and Enable doesn't bring back that person's requests. A gap that's shortened by mistake ends the requests of those whom it confirms. Its form doesn't say so, and putting the gap back doesn't restore them.
4. **Is it enough to trust instructors not to use two accounts?** Ida invited a second address of her own as an assistant, and confirmed Lea's Knots alone.
5. **Should a send be able to move a busy observer?** This is the open question in NOTES.md. Today it's refused with its reason, and the instructor frees that hold first.

### What's called proved
I made two deliberate mistakes in a copy, and `stet prove` still passed. README.md now calls these only tested.
- In `State.may_hold`, I let a demoted or disabled holder keep their hold, and ended every instructor's at once. The rules about which holds end use that same function.
- In `overview.backlog`, I left out the requests whose gap isn't over. The claims are about the function that it calls, and not about its reply.
