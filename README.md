# Emeritus

A roster for a software library's maintainers. Contributors log the reviews that they do in each module, or a lead imports them from the code host. The app shows who has gone idle where, and ranks possible successors. A lead appoints them, and moves idle maintainers to emeritus status, which they can trade back after a new review. A maintainer who is leaving can also step down. Any retirement that would leave a module short waits as a vacancy, and a closed account never hides one. [NOTES.md](NOTES.md) has the rules.

## Starting it
It's written in Stet, and needs Node 22.15 or later.

    ADMIN_EMAIL=you@example.com ADMIN_PASSWORD=choose-one stet run --watch

Open http://127.0.0.1:8081, and sign in with those as the project's lead. Add a module, invite its maintainers under Accounts, and list them on the module's screen. Anyone else can join as a contributor. Mail, including the code for joining, is printed in the terminal. The server also starts with no settings, but then has no lead.

To check a change, run `stet prove --thorough`, and then `stet test --thorough --scripts`.

## Importing reviews
On the Reviews screen, a lead presses "Import reviews", and picks or pastes a CSV file of up to 5,000 rows and 1,000,000 bytes:

    reviewer,module,day,subject,link
    ann@example.com,parser,2026-12-21,Tidy up,https://example.com/1

The preview says what's new, and whose rows would be skipped. Invite those people, and load the file again. Files may overlap, since a review that's already there isn't added twice.

**A deleted review comes back if it's imported again,** so take a false one out of the export too. Any lead can undo an import from the same screen. A review belongs to the import that added it, so undoing that one deletes it even if a later file had it too, and the confirmation doesn't say so. Import the later file again to bring it back.

## When a lead leaves
Disable them under Accounts, or make them a contributor. Each unanswered invitation whose lead's role came from them becomes a contributor's at once. **Someone who has already accepted keeps their role,** so look through the remaining leads too.

## What's proved, and what's only tested
Saves take effect one at a time, so these rules also hold when two people save at once. To "retire" includes stepping down.

**Proved for every change,** and checked again at each save:
- Retiring a maintainer whose account is open never leaves a module below its minimum. Every maintainer with an open account counts toward it, even one who is idle or has never answered their invitation. Closing an account can still leave a module short.
- Nor does removing one, unless the history shows that they were appointed there today or in the six days before, and that nobody has become emeritus there since.
- Someone is retired from a module only if they're idle there, or step down.
- Outside the archive, a retirement waits only while that person's account is open and the module can't spare anyone.
- Nobody steps down for someone else, or while the place's "since" date is today or one of the six days before. A step-down that's waiting is never called off, though a lead can still remove a fresh appointment, as above.
- An emeritus title ends only when its holder takes back their old place. That takes a new review in that module: one that was logged since they retired, for that day or a later one.
- A place keeps its "since" date through a retirement and a return, and a return starts a fresh window.
- A retirement and a review each have the time that they were saved. A review is never edited, except to mark that a return or a called-off retirement relied on it.
- Only a lead changes a module, appoints or removes a maintainer, starts someone else's retirement, sets someone else's name, or marks an account as closed or open.
- Nobody takes a name that someone else goes by, other than one from a withdrawn invitation. Two names can still look the same on the page.
- Nobody logs a review for a day that hasn't come. One in another's name comes only from a lead's import, and is saved with a record of which lead it was.
- Only a lead deletes another's review, or one that's marked as relied on.
- Only a lead undoes an import, and it stays undone. That deletes all of its remaining reviews, and no others.
- The history is never rewritten. An archived module takes no new reviews, and its places stay as they are, though its reviews can still be deleted.

**Proved for the functions that decide:**
- A maintainer is idle exactly when the module's window holds none of these: their "since" date, their last return, or a review of theirs in that very module.
- Stepping down is refused just when the module is missing or archived, or you have no place there, are emeritus, have already stepped down or are in that first week. Otherwise you're emeritus at once, or you wait if the module can't spare anyone.
- Stepping down changes only your own place and that module's history. No review that's in the log at that moment earns a return, even if the clock is set back.
- A ranking has each of the module's recent reviewers once, apart from those with a place there or a closed account, and it has nobody else.
- A ranking counts each recent review in that module once, and no other review. More reviews come first, then the later review, and then whoever logged one first. So another module's reviews can't even break a tie.
- Neither an import nor the form changes a saved review, or adds one that's the same as a saved one or as another that it adds, whatever spaces surround either link. An import that reports no new rows has changed nothing.
- The checks for a repeat, in an import and in the form, turn down a review just when it is one.
- The modules that a lead is to be warned of, before closing an account, are just those where closing it at that moment makes its owner emeritus. That the page asks, and names them, is only tested.
- An undo can't be done twice. It neither gives nor takes a place or a title, though losing its reviews can leave someone idle, or unable to return.

**Proved for what's sent to the page:**
- A module's vacancies are its minimum, less its maintainers whose accounts are open and who aren't waiting to retire. So a module with too few open accounts always shows a vacancy, and each waiting retirement is one more. It's marked as vacant just when it has any. An archived module has none.
- The overview has every module outside the archive. A roster has everyone with a place in that module, and nobody else. A person's page has all their places outside the archive.
- Each place is given as active, idle, waiting, emeritus or able to return just when it is, by that module's own window. It has its saved "since" date, and says whether the account is closed, whether its holder has stepped down, and whether they could outside the archive.
- A roster's successors are that module's ranking, of which the overview gets the first. Any rank on a person's page is their rank there.

**Checked at each save, but not proved:**
- Whoever gives an invitation a lead's role is recorded, and it keeps that role only while they're a lead whose account is open.

**Only tested:**
- That disabling or demoting a lead leaves other leads' invitations alone, and takes the role from those that an earlier release saved.
- That an allowed change other than a step-down does go through, and saves what was asked for. That includes closing an account that a module needs, and removing a closed account's place or a fresh appointment.
- The order in which waiting retirements go through, and that a recent review or a longer window calls off one that a lead began.
- Which reviews get marked as relied on, and that disabling an account or withdrawing its invitation marks it as closed.
- That reviews' ids are in the order of logging. A ranking's last tie-break goes by them.
- Which spellings count as the same name or subject, that a module's name isn't repeated, and that a new link is saved without its spaces.
- How a file is read, which account and module a row finds, which rows are skipped or bad, and that a bad one stops the import. Also that every new row is saved, in the file's order, and the counts in a preview, a report and the list of imports.
- That a listed review names whoever imported it, and that a crash leaves an import or an undo whole or not there at all.
- What the history says, including that it has every appointment and retirement in order, and the mail.
- That visitors see nothing, and that only leads see email addresses, preview and list imports, invite people and give roles.
- The names in a roster or a ranking, a maintainer's last review, count of reviews, days left and warning of going idle, and the date shown for a retirement.
- The weekly bars, a module's counts of active maintainers and of open accounts, whether it's "at risk" or "covered", the order of lists other than a ranking and that they repeat nothing, and that a person's page misses none of their ranks.
- Everything that the page draws from what it's sent, including its buttons, and that it fits its window, which is measured in Chromium at nine widths from 360 to 1,280 pixels.

The tests include two people acting at once, stale screens, lost replies, crashes, and random stories that are compared with a plain model. The scripts in test/ run files of the largest size through the built server, beside 20,000 saved reviews, and have their busiest reviewer step down and return.

**Where the proofs stop:**
- A "new" review is a new entry in the log, which needn't be new work.
- They go by the server's clock. If that's set back, a review that was logged just before a title was given, as while a step-down waited, can count as new.
- They take Stet's store and sign-in on trust, and say nothing of a call that panics.
- They cover the changes that this release makes, and not what an earlier one saved. If that left a retirement waiting that could have gone through, the server lets it through when it starts, which is only tested.

## Other limits
- Thousands of reviews for one day, from one account, slow everyone's saves while they come in.
- A very large module is slow. With 2,000 reviewers and 100,000 recent reviews in one, its roster, the overview and Your places each took 3 s on the server, and its screen took 8 s to appear.

## Where things are
- src/state.stet has the saved data and lists its rules, and src/rules.stet has a function for each. src/access.stet says who may do what. No table is private, since none has anything that a contributor mustn't know. An import's file isn't kept.
- src/activity.stet, ranking.stet, retirement.stet, stepping_down.stet and returning.stet are the heart of it.
- src/imports.stet previews, saves and undoes an import. review_file.stet reads its file, judging.stet decides what each row is, and repeats.stet has the rule for when two reviews are the same.
- site/src/ is the page, with a file for each screen. It uses Stet's look, data tables, dialogs, toasts, menus, tooltips, combobox and code view, and the drop zone and file button from uploads. It leaves the upload queue, since a picked file is sent as text, just like a pasted one. It has no tabs, since a lead needs to see maintainers and successors together. A module's few people are lists and not data tables, since their order is fixed.
- src/sample.tests builds a lifelike project for scenes and screenshots.

## Putting it online
Stet's pages are experimental, and `stet doc KNOWN.pages` lists their known bugs.

For a hosting service, run `stet release --verify --target x86_64-linux-gnu` and then `stet deploy docker`, which adds a Dockerfile and out/backup. Ship everything in out/, and give it these settings. `stet doc DEPLOY BACKUPS` has the rest.
- HOST=0.0.0.0 serves other machines, and PORT is 8080 by default. HOSTS lists the names that people call it by, separated by commas, such as notes.example.com or a router's nas.lan or nas.fritz.box. The server refuses any other, apart from an address or a local name such as localhost.
- STET_BEHIND_PROXY=https says that a proxy in front of it handles TLS. With no proxy, as on a local network, set it to `none`. Passwords and cookies then travel unencrypted.
- DATA is the folder that it saves in, which has to be on a disk that lasts. After the first start, set DATA_THERE=1, so that it won't start empty if that disk is missing. Back it up with `out/backup --from FOLDER --to NEW_FOLDER`, and never with cp.
- A proxy has to let through requests of up to 7 MB under /_calls/imports, for the largest files.
- ADMIN_EMAIL and ADMIN_PASSWORD add a lead. Leads can demote or disable each other. Use an address that's yours, since its mail can reset the password. If no lead can sign in, a new address adds another, who starts as "Project lead", with a number if that name is taken.
- SMTP is the mail relay's HOST:PORT, and SMTP_LOGIN is user:password@HOST if it needs a login. MAIL_FROM is the sender's address, and SITE_URL is where a mail's links lead.
