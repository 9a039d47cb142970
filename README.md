# Twice Seen

A checklist of practical skills, where a skill only counts once two different observers have seen it done well, on days far enough apart.

- **Learners** see which skills are unstarted, seen once or confirmed, and the first date on which a second showing would count. They ask to be watched, see who is watching, and read the notes. They can't cancel a request while someone holds it.
- **Assistants** have a live queue of just the requests that they could advance. Each has the learner's email address, since people may share a name. They can narrow it to one skill. Watch takes a request, which keeps that learner out of everyone else's queue for 30 minutes at a time. If an instructor sends them to one, they get a notice. They record a pass or a miss, and can withdraw their own for as long as they're an observer.
- **Instructors** list the skills and their gaps, follow the whole class, spot check, send an observer to a request, free a hold, download the results, and give out roles. Any instructor can demote or disable another.

NOTES.md has the rules in full.

## Limits
- One server holds one course, and anyone with an email address may join it as a learner.
- A learner's card gives just an observer's name, even if two observers share it. So "with someone other than Ann" means the Ann who gave the first pass, and another Ann's pass would count.
- A learner can't cancel while they're being watched, with two exceptions. An instructor who is being watched can free that hold and then cancel. And anyone can cancel once a hold has lapsed, though the observer's form is still open.
- A send never moves a busy observer or replaces a holder. Free that hold first.
- An invitation outlives its sender's role, even one to be an instructor. So after you demote or disable an instructor, check the invitations in People, and cancel any that you don't want.
- Disabling someone ends their requests, and shortening a gap ends the requests of those whom it confirms. There's no further warning, and undoing the change doesn't bring them back.
- Instructors are trusted with second accounts and lookalike addresses. The app can't tell that two accounts are two people, or point out an address that only looks like another, so know whom you give a role.

## Starting it

    INSTRUCTOR_EMAIL=you@example.com INSTRUCTOR_PASSWORD=… stet run --watch

Open http://127.0.0.1:8081 and sign in. Name the course, choose its time zone, add some skills and invite two assistants. Learners create their own accounts. Here, mail is printed and not sent. This needs Node 22.15 or later.

    stet prove              # proves the claims
    stet test --scripts     # runs the tests, opens the built page in Chromium, and floods the server (with Python 3)
    stet accept             # records the saved types, after they change

## What's proved
The proofs take Stet's store and its sign-in on trust. They're about calls that return, and stop at the value that the server sends, so they don't cover the page. A *hold* is an observer's 30 minutes with a request that they've taken or been sent to.

**The sign-off rule** (src/signoff.stet), for a learner's observations of a skill:
- It's confirmed exactly when two different people have passed it, at least the gap apart, with no miss after the earlier pass. Otherwise it's seen once exactly when it has a pass with no miss after it. Withdrawn observations don't count.
- One observer is never enough, and a fresh miss always leaves it unstarted.
- The two passes that are named are the first pair to confirm it. Until then, the one that's named is the earliest that still counts.
- A skill that's seen once is given a date for a second showing (up to the year 9999), and no other skill is. No pass confirms it before that date. From then on, a pass does from anyone but the observer of that earliest pass.
- If there's a date from which anyone's pass would confirm it, it's given the first such date, and otherwise none.
- An observer is ruled out exactly when their pass wouldn't confirm it today, or on the date for a second showing if that's still to come. So nobody is ruled out whose pass today would confirm it. The card's words for that are only tested.
- An observer "could advance" a request exactly when their pass would raise the skill's status.
- A status comes from all the observations saved for that learner and skill, and no others (src/histories.stet).

**What the server tells people,** given the time and today's date:
- A checklist has every skill that isn't retired, and no other. Each has the right status, passes and dates for a second showing, the name of any observer who is ruled out, and its observations, newest first. It says whether the learner has asked, and who is watching.
- A queue has exactly the other people's requests that its observer could advance, apart from those of a learner whom someone else holds. Each is there once, with the one that they hold first and then the oldest. It says rightly whether a pass would confirm, when their hold ends, who sent them if anyone did, and whether that was someone else.
- An observer's Recorded list has exactly their observations, newest first.
- Every observer gets their queue, and no learner does. Everyone gets their Recorded list. Both come from saved data, and are otherwise refused only if the server says that it's overloaded. When it says so is only tested.
- Each row of a queue or a Recorded list has its own learner's email address. A former observer's Recorded list has none.
- The class overview's statuses are worked out as the checklists' are.
- The instructors' list of waiting requests is built with every request, its learner's address, the day that its gap ends, and any hold on that learner, with its holder, end and sender. It names only observers who have the request in their queue.
- For that list, the class overview and the choice of observer, it's only tested that the right people are considered, and that every row is then sent.
- In the choice of observer, someone is given a reason why they can't be sent exactly when a send of them would be refused.
- The warning about a new gap counts exactly the people who would gain or lose a confirmation.

**What a learner or an assistant can't learn** (src/privacy.stet):
- Their checklist, queue, Recorded list and account tell them nothing beyond the following. Nor does the reply when they ask, cancel, take, keep, hand back, record or withdraw, even if it's a refusal.
  - The course, its skills and people's names.
  - Their own requests, and the name of whoever holds one.
  - Observations of them or by them.
  - The requests in their queue, whether each is a second showing, and their own hold and who sent them.
  - For an assistant, the email addresses of learners who are in their queue or whom they have observed. A learner gets nobody else's, even if they were once an observer.
- So they can't read a note that's neither about them nor by them. Nor can they tell that someone else has a request that they couldn't advance, while nobody holds it.
- To an assistant, a learner whom someone else holds looks the same as one who isn't waiting. A learner can't tell anything of another's requests or hold.
- Only the observer who was sent can tell who sent them, or that anyone did. The learner can't.
- All this is about one reply at a time, and not how long it takes. It covers only the calls named above, so add any new one to that file. That the instructors' routes refuse everyone else is only tested.

**Every change that the server can make** (src/rules.stet). Each change is checked against these as it's saved, too.
- Nobody records an observation of themselves.
- Only assistants and instructors record, in their own name, and with the course's current date.
- An assistant only records against a waiting request that they could advance. A verdict ends the request that it answers.
- An observation is never deleted, and only changes when its own observer withdraws it, or in its date when the time zone changes. Someone whose role is now learner changes none.
- A new time zone dates every observation in that zone, apart from any that an earlier release saved with no time of day.
- A request is made by its learner, or is theirs put back by a withdrawal. Unless its learner or an instructor ends it, it only ends with an observation, or when there's nothing left to show.
- While a request is held, its learner can't end or replace it, unless they're an instructor who makes a change that leaves nothing to show, such as retiring that skill. That an instructor can't disable themselves is checked on every call.
- No request waits on a retired or confirmed skill. Data that an earlier release saved is checked for that when this one first starts.
- At most one observer holds a request of a learner's, and while they do, nobody else records an observation of that learner.
- An observer holds at most one request. A hold only counts while it has time left, and is on someone else's waiting request that its holder could advance.
- Every change deletes the holds that are found to have ended, so they can't come back. Only its holder or an instructor ends any other hold. Finding the right ones is only tested: that a demoted or disabled holder loses theirs, and that a good hold, even a new one, is left alone.
- Nobody takes or keeps a hold for someone else, except by sending them. A hold runs for 30 minutes from being taken, sent or kept, and never replaces someone else's.
- Only an instructor sends anyone, and in their own name. While a hold lasts, only its end can change, so its sender stays the same.
- Only an instructor changes the skills, the course or someone else's name, and no skill is deleted.
- A person's name is only removed if no observation of them or by them was found. Finding the observations of them is only tested.
- Only an instructor sets a role (src/main.stet), apart from the one that INSTRUCTOR_EMAIL gives.

**Single calls:**
- A cancel is accepted exactly when the caller has that request and nobody holds it. It ends that request and no other. One that's refused changes nothing.
- A verdict or a spot check that's accepted saves exactly one observation, as it was typed.
- A verdict is accepted whenever its request is in that observer's queue, as they were shown it, with or without a hold.
- A take is accepted exactly when the request that was shown is in the caller's queue, and they hold no other. While a hold lasts, just its holder can keep it or hand it back, and an instructor can free it. Each does just that to that hold.
- An instructor's send is accepted exactly when the request that was shown is in the chosen observer's queue, that observer isn't disabled or still only invited, and neither they nor the learner has a hold. It gives them that hold for 30 minutes, with the caller as its sender, and ends no other. One that's refused changes nothing.
- Taking, sending, keeping, handing back, freeing and lapsing change no observation, skill or request, and so nobody's status or place.
- A withdrawal is accepted exactly when the caller is an assistant or an instructor, and the observation is theirs and isn't yet withdrawn. It withdraws that one, and changes no other.
- Renaming, inviting and giving a role change no observation, skill or request, and so nobody's status.
- The check on who may read a checklist lets in its learner and the instructors, and nobody else.

## What's only checked as it runs
- That a new observation comes last in its history. Histories go by id, and "after" in the sign-off rule rests on that.

## What's only tested
src/main.tests compares the whole server with a plain model, in src/model.tests. It has five people and two skills, with requests, holds, sends, verdicts, spot checks, withdrawals, new gaps, zones, names and roles, retiring, disabling and restarts.
- Working out a date or a time of day in the course's zone, including when summer time begins and ends.
- That a rightful change other than those under Single calls is accepted, that an instructor's queries are answered, and that a request or a skill is saved as it was typed.
- When a withdrawal puts a request back, and that disabling someone ends theirs.
- That an overloaded server refuses a queue or a Recorded list with 503, never gives a wrong one, and then answers again. test/overload.py floods the built server, which turns calls away before they start. src/queue.tests has a read given up once it has started, by running it out of time.
- That working out a queue or a Recorded list doesn't panic, as it would if a learner who has asked had no account, and that they don't show a change that couldn't be saved.
- That a lapsed hold is deleted by itself, so that setting the clock back can't revive it, and that a refused spot check or cancel names the holder.
- Who is offered in the choice of observer, with which address, and which reason is given when someone can't be sent.
- Who is listed in the class, the address on a checklist that an instructor opens, moving a skill, and the CSV.
- That only instructors can use their routes, and that no reply leaks an email address to a visitor, a learner or an assistant (src/access.tests). Apart from the exceptions that they name, those tests try every route, including any that's added later, and look for leaked notes, requests, holds and senders too. Observations are private rows, and the compiler checks that only the functions listed in src/main.stet can unlock them.
- Accounts, the limit on an account's calls, races, stale screens, lost replies and crashes.
- Everything that the page shows, including the queue's counts, its choice of one skill and a sent observer's notice.
- That no name or address hides a status or a button. src/long_names.tests measures the screens that show people, and their forms, in Chromium, at six widths from 390 to 1,280 pixels.

## Reading the code
Start with src/signoff.stet, and then state, histories, holding, rules and access.stet. Most other files in src/ export what a screen in site/src/ calls, and have their tests beside them. share/ has the types that both sides use.

The page uses Stet's look, data_table, sortable, dialog, toasts, tabs, menus, tooltips and combobox. The checklist and the queue are cards and not data tables, since they're used on a phone, in a fixed order, with few things to do on each. The choice of observer is radio buttons and not a combobox, since a course has few observers, and the instructor needs to see at a glance who is free.

## Putting it online
Stet's pages are experimental, and `stet doc KNOWN.pages` lists their known bugs.

For a hosting service, run `stet release --verify --target x86_64-linux-gnu` and then `stet deploy docker`, which adds a Dockerfile and out/backup. Ship everything in out/, and give it these settings. `stet doc DEPLOY BACKUPS` has the rest.
- Back up before you upgrade. A release from before observers could be sent refuses this one's data.
- HOST=0.0.0.0 serves other machines, and PORT is 8080 by default. HOSTS lists the names that people call it by, separated by commas, such as notes.example.com or a router's nas.lan or nas.fritz.box. The server refuses any other, apart from an address or a local name such as localhost.
- STET_BEHIND_PROXY=https says that a proxy in front of it handles TLS. With no proxy, as on a local network, set it to `none`. Passwords and cookies then travel unencrypted.
- DATA is the folder that it saves in, which has to be on a disk that lasts. After the first start, set DATA_THERE=1, so that it won't start empty if that disk is missing. Back it up with `out/backup --from FOLDER --to NEW_FOLDER`, and never with cp.
- INSTRUCTOR_EMAIL and INSTRUCTOR_PASSWORD add the first instructor. Use an address that's yours, since its mail can reset the password. If no instructor can sign in, a new address adds another.
- SMTP is the mail relay's HOST:PORT, and SMTP_LOGIN is user:password@HOST if it needs a login. MAIL_FROM is the sender's address, and SITE_URL is where a mail's links lead. Without mail, the server starts but nobody can join. To try a built server on your own machine, SMTP=log prints the mail.
