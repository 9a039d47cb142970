# Twice Seen

Twice Seen is a web app for signing off practical skills in a course, such as a nursing lab or a sailing school. A skill only counts once two different people have seen it done well, on days far enough apart, with no miss since the first.

- **Learners** have a checklist, which shows each skill as unstarted, seen once or confirmed, and the first date on which a second showing would count. They ask to be watched, and read their observers' notes.
- **Assistants** have a live queue of just the requests that a pass from them would move on. Pressing Watch gives them a *hold*, which keeps that learner out of everyone else's queue for 30 minutes. They record a pass or a miss with a note, and can withdraw their own.
- **Instructors** can observe too. They also list the skills and their gaps, follow the whole class, record a spot check with no request, send an observer to a request, free a hold, download the results and give out roles. Any instructor can demote or disable another.

SPEC.md is the owner's brief, and NOTES.md has the rest of the rules.

## Confirming your first skill
With Stet installed, start the server from this folder:

    INSTRUCTOR_EMAIL=ida@example.com INSTRUCTOR_PASSWORD=a-trial-password stet run

When it says that it's listening, open http://127.0.0.1:8080. It sends no mail here, but prints it in the terminal, on lines that have `mail:` in them. You'll play three people, and can give them all the same password. To change person, choose Sign out from the menu at the top right.

1. Sign in as `ida@example.com`, with the password `a-trial-password`. She is the instructor.
2. Under Skills, press Add a skill. Give it the title Knots, set the days between the two passes to 0 so that you needn't wait, and press Add.
3. Under People, press Invite someone. Enter Ann and `ann@example.com`, choose the role assistant, and press Invite.
4. Open the link that's printed in the terminal, without its quotation marks. Set Ann's password, and press Sign in with it, which signs Ida out.
5. Press Create an account, and join as Lea, at `lea@example.com`. Enter the code that's printed in the terminal, and press Join again.
6. On Lea's checklist, press Ask to be watched, and then Ask.
7. Sign in as Ann. Press Watch, choose Pass, write a note and press Record.
8. Sign in as Lea, whose card now says "Seen once". Ask to be watched again.
9. Sign in as Ida, since the second pass has to be someone else's. Open Queue, and record a pass as Ann did.

Lea's checklist now says "1 of 1 confirmed", and her card says "Seen by two people, on the same day."

Ctrl-C stops the server. It keeps everything in the folder data, so delete that to start afresh. For a real course, first give its name and time zone under Course settings, in the instructor's menu.

## Limits
- One server holds one course, and anyone with an email address may join it as a learner.
- A learner's card gives just an observer's name, even if two observers share it. So "with someone other than Ann" means the Ann who gave the first pass, and another Ann's pass would count.
- A learner can't cancel while they're being watched, with two exceptions. An instructor who is being watched can free that hold and then cancel. And anyone can cancel once a hold has lapsed, though the observer's form is still open.
- A send never moves a busy observer or replaces a holder. Free that hold first.
- An invitation outlives its sender's role, even one to be an instructor. So after you demote or disable an instructor, check the invitations in People, and cancel any that you don't want.
- Disabling someone ends their requests, and shortening a gap ends the requests of those whom it confirms. There's no further warning, and undoing the change doesn't bring them back.
- Instructors are trusted with second accounts and lookalike addresses. The app can't tell that two accounts are two people, or point out an address that only looks like another, so know whom you give a role.

## What's proved
The proofs are about the server, and not the page. They cover calls that return, and take Stet's store and its sign-in on trust.

- **The sign-off rule is followed exactly** (src/signoff.stet). One observer is never enough, a miss starts the skill again, and a withdrawn observation counts for nothing. The date for a second showing is the first that would count, and nobody is ruled out whose pass today would confirm the skill.
- **A checklist, a queue and a Recorded list have exactly what they should,** given what's saved, the time and today's date.
- **A learner or an assistant is told no note, email address, holder or sender that NOTES.md keeps from them** (src/privacy.stet). That covers their checklist, queue, Recorded list and account, and the replies when they act on a request, a hold or an observation. It's about one reply at a time, and not how long that takes.
- **No change can break the rules in src/rules.stet,** apart from one that's named below. Among them, only observers record, in their own name and never of themselves. An observation is never deleted, and only its observer withdraws it. A learner has at most one holder, and nobody else observes them meanwhile. Only an instructor changes the skills or the course, sends an observer or gives a role, other than the one that INSTRUCTOR_EMAIL gives.
- **Canceling, taking, keeping, handing back, freeing, sending and withdrawing are accepted exactly when they should be.** The choice of observer gives a reason for just those of its people whose send would be refused. An accepted verdict or spot check saves one observation, as it was typed.

Two things aren't proved, but are checked on every call: that a new observation comes last in its history, and that an instructor can't disable themselves.

## What's only tested
Everything else is only tested. src/main.tests compares the whole server with a plain model, and the other tests use the real server and page in a simulation, or in Chromium. The main things that rest on tests are these:

- The page shows the right words, and no long name hides a status or a button.
- Dates and times are worked out rightly in the course's time zone.
- The instructors' routes refuse everyone else. Their screens and the CSV list the right people, and a refusal gives the right reason.
- The right holds are found to have ended, such as a demoted observer's, and a withdrawal puts a request back when it should.
- Accounts and mail work, and the server copes with races, stale screens, lost replies, crashes and overload.

## Working on it
Start reading at src/signoff.stet, and go on to state, histories, holding, rules and access.stet. Most other files in src/ export what a screen in site/src/ calls, and have their tests beside them. The tests' helpers are in src/testing/, and share/ has what both sides use. AGENTS.md says what to keep in mind when you change something.

    stet prove              # proves the claims
    stet test --scripts     # runs the tests, which need Chromium and Python 3
    stet accept             # records the saved types, after they change

If you add `--watch` to `stet run`, the page at http://127.0.0.1:8081 follows your edits. That needs Node 22.15 or later.

The page uses Stet's look, data_table, sortable, dialog, toasts, tabs, menus, tooltips and combobox. The checklist and the queue are cards and not data tables, since they're used on a phone, in a fixed order, with few things to do on each. The choice of observer is radio buttons and not a combobox, since a course has few observers, and the instructor needs to see at a glance who is free.

## Putting it online
Stet's pages are still experimental, so try the app in the browsers that your class uses.

Build the server with `stet release --verify --target x86_64-linux-gnu`. Ship everything in out/, and start out/main with the settings below. For a hosting service, `stet deploy docker` then adds a Dockerfile and out/backup. Both that command and the check that `--verify` makes need Stet's extra tools, which are a separate download.

- HOST=0.0.0.0 serves other machines, and PORT is 8080 by default. HOSTS lists the names that people call it by, separated by commas, such as notes.example.com or a router's nas.lan or nas.fritz.box. The server refuses any other, apart from an address or a local name such as localhost.
- STET_BEHIND_PROXY=https says that a proxy in front of it handles TLS. With no proxy, as on a local network, set it to `none`. Passwords and cookies then travel unencrypted.
- DATA is the folder that it saves in, which has to be on a disk that lasts. After the first start, set DATA_THERE=1, so that it won't start empty if that disk is missing.
- INSTRUCTOR_EMAIL and INSTRUCTOR_PASSWORD add the first instructor. Use an address that's yours, since its mail can reset the password. If no instructor can sign in, a new address adds another.
- SMTP is the mail relay's HOST:PORT, and SMTP_LOGIN is user:password@HOST if it needs a login. MAIL_FROM is the sender's address, and SITE_URL is where a mail's links lead. Without mail, the server starts but nobody can join. To try a built server on your own machine, SMTP=log prints the mail.

Back the data up with `out/backup --from FOLDER --to NEW_FOLDER`, and never with cp. Do so before each upgrade, since a release from before observers could be sent refuses this one's data.
