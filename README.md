# Emeritus

Emeritus is a web app that keeps the roster of a software library's maintainers. It helps a project to retire those who have gone idle, one module at a time, without leaving any module short.

A lead lists the modules, their maintainers and the minimum number that each needs. Contributors log the reviews that they do, or a lead imports them from the code host. The app then shows who has gone idle where, and ranks possible successors. A maintainer who is retired, or who steps down, becomes emeritus, and can trade that title back after a new review. If the module can't spare them, the retirement waits as a vacancy until there's a successor. [NOTES.md](NOTES.md) has all the rules.

## Trying it
You need Stet, and Node 22.15 or later. Start the app from this folder:

    ADMIN_EMAIL=lead@example.com ADMIN_PASSWORD=choose-one stet run --watch

Those two settings add the project's first lead. The app saves its data in the folder data/, and prints its mail in the terminal instead of sending it.

1. Open http://127.0.0.1:8081, and sign in as `lead@example.com` with the password `choose-one`.
2. Under Accounts, press "Invite someone", and invite `Ann` at `ann@example.com`. She needn't answer.
3. Under Modules, press "Add a module". Name it `parser`, set "Minimum maintainers" to 1, and add it.
4. Press "Add a maintainer", choose Ann, set "Maintainer since" to January 1, 2020, and appoint her. She has no recent review, so she's "Idle", and parser is "At risk".
5. Press "Retire" beside Ann, and confirm. **The retirement is blocked,** since parser needs her. She's "Waiting to retire", and parser shows "1 vacancy".
6. Open the same address in a private window, and press "Create an account". Join as `Bo` at `bo@example.com`, with the password `choose-another`, and enter the code that the terminal prints. Press "Log a review", choose parser, type `Tidy up`, and log it.
7. Go back to the lead's window. **Bo is ranked first** under "Possible successors".
8. Press "Appoint" beside Bo, and confirm. **Ann's retirement goes through.** She's listed under "Emeritus", and parser is "Covered".

## Importing reviews
On the Reviews screen, a lead presses "Import reviews", and picks or pastes a CSV file of up to 5,000 rows and 1,000,000 bytes:

    reviewer,module,day,subject,link
    ann@example.com,parser,2026-12-21,Tidy up,https://example.com/1

The preview says what's new, and whose rows would be skipped. Invite those people, and load the file again. Files may overlap, since a review that's already there isn't added twice.

**A deleted review comes back if it's imported again,** so take a false one out of the export too. Any lead can undo an import from the same screen. A review belongs to the import that added it, so undoing that one deletes it even if a later file had it too, and the confirmation doesn't say so. Import the later file again to bring it back.

## When a lead leaves
Disable them under Accounts, or make them a contributor. Each unanswered invitation whose lead's role came from them becomes a contributor's at once. **Someone who has already accepted keeps their role,** so look through the remaining leads too.

## What's proved, and what's only tested
Stet's compiler proves some rules for every possible input, and the rest are tested on examples. To check both, run `stet prove --thorough`, and then `stet test --thorough --scripts`. Below, to "retire" includes stepping down, and an account is "closed" if it's disabled or its invitation is withdrawn.

### The five main promises
These are proved. Saves take effect one at a time, so they also hold when two people save at once.

1. **Retiring someone never takes a module below its minimum.** Every maintainer with an open account counts toward it, even one who is idle or hasn't answered their invitation. A module can still be left short by closing an account, raising its minimum, or taking back an appointment in its first week.
2. **A shortage is never hidden.** Outside the archive, the server reports one vacancy for each maintainer that a module lacks, and one for each retirement that's waiting. A retirement waits only while the module can't spare that person.
3. **Only the idle are retired against their wish.** It takes a lead to begin that, and nobody can step down for someone else.
4. **Each module goes by its own reviews.** A review in one module never keeps someone active in another, or changes the ranking there.
5. **Nobody can take away an emeritus title.** It ends only when its holder takes back their old place, after a new review in that module.

### What else is proved
**Who may change what.** Only a lead changes a module, appoints or removes a maintainer, sets someone else's name, marks an account as closed or open, or saves or undoes an import. Only a lead deletes someone else's review, or one that's marked as having earned a return or called off a retirement. Nobody takes a name that the app finds someone else going by.

**Places.** A maintainer is idle just when the module's window holds neither their "since" date, their last return nor a review of theirs there. A place keeps its "since" date, and a return starts a fresh window. A removal takes a module below its minimum only if the history shows that the person was appointed there in the last seven days, and that nobody has become emeritus there since.

**Stepping down.** It's refused just for the reasons in NOTES.md, and changes nothing but that place and that module's history. No review that's in the log at that moment earns a return. One that's waiting is never called off, though a lead can still remove a fresh appointment.

**Rankings.** A ranking has each of the module's recent reviewers once, apart from those with a place there or a closed account. It counts each of their recent reviews once, and is in the order that NOTES.md gives.

**The record.** The history is never rewritten, what a review says is never edited, and reviews and retirements have the time that they were saved. Nobody logs a review for a day that hasn't come, or in another's name except by an import that records its lead. Neither the form nor an import adds a review that's already there, and their checks call no other review a repeat. An import that reports no new rows has changed nothing. An import is undone only once, which deletes just its own reviews and changes no place. An archived module takes no new reviews, and its places stay as they are.

**What the page is sent.** The overview has every module outside the archive, a roster has just the people with a place in that module, and a person's page has all their places outside the archive. Each place has its saved "since" date, and is given as active, idle, waiting, emeritus or able to return just when it is. Successors and ranks are those of the module's ranking. The warning before an account is closed has just the modules where closing it at that moment makes its owner emeritus.

### What's only tested
One rule is checked at each save, but isn't proved: an invitation keeps a lead's role only while whoever gave it is a lead whose account is open. These are only tested:
- **That what's allowed does happen.** Apart from a step-down, the proofs of a save mostly rule out wrong changes. Tests show that the right ones are saved, that waiting retirements go through oldest first or are called off, and that disabling an account marks it as closed.
- **Who sees what.** Visitors see nothing, and only leads see email addresses, preview imports, invite people and give roles.
- **Names and files.** That covers which names or subjects count as the same, finding whether a name is taken, reading a file, judging its rows, and saving an import or an undo whole through a crash.
- **The history and the mail,** including that every appointment and title is recorded in order, and which reviews are marked as relied on. A ranking's last tie-break takes reviews' ids to be in the order of logging.
- **The other figures,** such as days left, counts of active maintainers, weekly bars, and whether a module is "At risk" or "Covered". So is the order of any list but a ranking, and that a person's page misses none of their ranks.
- **Everything that the page draws,** including its buttons and questions. Its fit is measured in Chromium, from 360 to 1,280 pixels.

The tests include the example above, two people acting at once, stale screens, lost replies, crashes, and random stories that are compared with a plain model. Scripts run the largest files through the built server beside 20,000 saved reviews, and have someone with 15,000 of them step down and return.

### Where the proofs stop
They take Stet's store and sign-in on trust, and say nothing of a call that panics. They cover the changes that this release makes, and not what an earlier one saved. A "new" review is a new entry in the log, which needn't be new work. They also go by the server's clock. If that's set back, a review that was logged just before a title was given, as while a step-down waited, can count as new.

## Where it's slow
With 2,000 reviewers and 100,000 recent reviews in one module, its roster, the overview and Your places each took 3 seconds on the server, and its screen took 8 seconds to appear. Thousands of reviews for one day, from one account, slow everyone's saves while they come in.

## Where things are
- src/state.stet has the saved data and lists its rules, and src/rules.stet has a function for each. src/access.stet says who may do what. No table is private, since none has anything that a contributor mustn't know. An import's file isn't kept.
- The heart of it is in src/. activity.stet says who is idle, ranking.stet ranks successors, and places.stet appoints and removes them. retirement.stet and stepping_down.stet begin a retirement, settling.stet ends one that's waiting, and returning.stet trades a title back. roster.stet counts vacancies, and closing_warning.stet works out what a lead is told before closing an account.
- src/imports.stet previews, saves and undoes an import. review_file.stet reads its file, and judging.stet decides what each row is. repeats.stet tells both an import and the form when two reviews are the same.
- site/src/ is the page, with a file for each screen, and standings.stet says what a place's standing reads as. It uses Stet's look, data tables, dialogs, toasts, menus, tooltips, combobox and code view, and the drop zone and file button from uploads. It leaves the upload queue, since a picked file is sent as text, just like a pasted one. It has no tabs, since a lead needs to see maintainers and successors together. A module's few people are lists and not data tables, since their order is fixed.
- Each .tests file in src/ is named for the code or the subject that it tests. helpers.tests gives scenes their people and steps, and sample.tests builds a lifelike project for scenes and screenshots. The scripts are in test/.

## Putting it online
Stet's pages are experimental. Take a backup before you upgrade, since an earlier release may refuse the data that a later one has saved.

For a hosting service, run `stet release --verify --target x86_64-linux-gnu` and then `stet deploy docker`, which adds a Dockerfile and out/backup. Ship everything in out/, and give it these settings.
- HOST=0.0.0.0 serves other machines, and PORT is 8080 by default. HOSTS lists the names that people call it by, separated by commas, such as notes.example.com or a router's nas.lan or nas.fritz.box. The server refuses any other, apart from an address or a local name such as localhost.
- STET_BEHIND_PROXY=https says that a proxy in front of it handles TLS. With no proxy, as on a local network, set it to `none`. Passwords and cookies then travel unencrypted.
- DATA is the folder that it saves in, which has to be on a disk that lasts. After the first start, set DATA_THERE=1, so that it won't start empty if that disk is missing. Back it up with `out/backup --from FOLDER --to NEW_FOLDER`, and never with cp.
- A proxy has to let through requests of up to 7 MB under /_calls/imports, for the largest files.
- ADMIN_EMAIL and ADMIN_PASSWORD add a lead. Leads can demote or disable each other. Use an address that's yours, since its mail can reset the password. If no lead can sign in, a new address adds another, who starts as "Project lead", with a number if that name is taken.
- SMTP is the mail relay's HOST:PORT, and SMTP_LOGIN is user:password@HOST if it needs a login. MAIL_FROM is the sender's address, and SITE_URL is where a mail's links lead.
