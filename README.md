# Twice Seen

A checklist of practical skills, where a skill only counts once two different observers have seen it done well, on days far enough apart.

- **Learners** see which skills are unstarted, seen once or confirmed, and the first date on which a second showing would count. They ask to be watched, and read the notes.
- **Assistants** have a live queue of just the requests that they could advance. They record a pass or a miss, and can withdraw their own.
- **Instructors** list the skills and their gaps, follow the whole class, spot check, download the results, and give out roles. Any instructor can demote or disable another.

NOTES.md has the rules in full, and the questions that the brief left open.

## Starting it

    INSTRUCTOR_EMAIL=you@example.com INSTRUCTOR_PASSWORD=… stet run --watch

Open http://127.0.0.1:8081 and sign in. Name the course, choose its time zone, add some skills and invite two assistants. Learners create their own accounts. Here, mail is printed and not sent. This needs Node 22.15 or later.

    stet prove              # proves the claims
    stet test --scripts     # runs the tests, and opens the built page in Chromium
    stet accept             # records the saved types, after they change

## What's proved
Given a learner's observations of a skill (src/signoff.stet):
- It's confirmed exactly when two different people have passed it, at least the gap apart, with no miss after the earlier pass. Otherwise it's seen once exactly when it has a pass with no miss after it. Withdrawn observations don't count.
- One observer is never enough, and a fresh miss always leaves it unstarted.
- If a date is given for a second showing, no pass counts before it, and a new observer's counts from then on.
- "Could advance" is true exactly when that observer's pass would raise the status.

Of every change that the server can make (src/rules.stet), taking Stet's store on trust:
- Nobody records an observation of themselves.
- Only assistants and instructors record, in their own name, and with the course's current date.
- An assistant only records against a waiting request that they could advance.
- An observation is never deleted, and only changes when its own observer withdraws it.
- A request is made by its learner, or is theirs put back by a withdrawal.
- Only an instructor changes the skills, the course or someone else's name.

Of the checks in src/access.stet:
- The queue's check passes a request exactly when it's waiting, it's someone else's, and the user is an observer who could advance it.
- The check for a checklist passes exactly its learner and the instructors. The check for one's own observation passes nobody but its observer.

## What's only tested
- Finding the right observations for a learner and a skill, in order, and working out today's date in the course's zone. The proofs above rest on both. src/main.tests compares the whole server with a plain model.
- That a skill which has been seen once is always given its date, and that a rightful change is accepted and saved as it was typed.
- That no reply leaks a note, a hidden request or an email address (src/access.tests). Observations are private rows, and the compiler checks that only the functions listed in src/main.stet can unlock them.
- Accounts and roles, ending and putting back requests, races, stale screens, lost replies and crashes.
- Everything that the page shows.

The app can't tell that two accounts are two people, so an instructor should know whom they make an assistant.

## Reading the code
Start with src/signoff.stet, and then state, rules and access.stet. Most other files in src/ export what a screen in site/src/ calls, and have their tests beside them. share/ has the types that both sides use.

The page uses Stet's look, data_table, sortable, dialog, toasts, tabs, menus, tooltips and combobox. The checklist and the queue are cards and not data tables, since they're used on a phone, in a fixed order, with one thing to do on each.

## Putting it online
Stet's pages are experimental, and `stet doc KNOWN.pages` lists their known bugs.

For a hosting service, run `stet release --verify --target x86_64-linux-gnu` and then `stet deploy docker`, which adds a Dockerfile and out/backup. Ship everything in out/, and give it these settings. `stet doc DEPLOY BACKUPS` has the rest.
- HOST=0.0.0.0 serves other machines, and PORT is 8080 by default. HOSTS lists the names that people call it by, separated by commas, such as notes.example.com or a router's nas.lan or nas.fritz.box. The server refuses any other, apart from an address or a local name such as localhost.
- STET_BEHIND_PROXY=https says that a proxy in front of it handles TLS. With no proxy, as on a local network, set it to `none`. Passwords and cookies then travel unencrypted.
- DATA is the folder that it saves in, which has to be on a disk that lasts. After the first start, set DATA_THERE=1, so that it won't start empty if that disk is missing. Back it up with `out/backup --from FOLDER --to NEW_FOLDER`, and never with cp.
- INSTRUCTOR_EMAIL and INSTRUCTOR_PASSWORD add the first instructor. Use an address that's yours, since its mail can reset the password. If no instructor can sign in, a new address adds another.
- SMTP is the mail relay's HOST:PORT, and SMTP_LOGIN is user:password@HOST if it needs a login. MAIL_FROM is the sender's address, and SITE_URL is where a mail's links lead. Without mail, the server starts but nobody can join. To try a built server on your own machine, SMTP=log prints the mail.
