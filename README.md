# Emeritus

A roster for a software library's maintainers. Contributors log the reviews that they do in each module. The app shows who has gone idle where, and ranks possible successors. A lead appoints them, and moves idle maintainers to emeritus status, which they can trade back after a new review. A retirement that would leave a module short waits as a vacancy. [NOTES.md](NOTES.md) has the rules.

## Starting it
It's written in Stet, and needs Node 22.15 or later.

    ADMIN_EMAIL=you@example.com ADMIN_PASSWORD=choose-one stet run --watch

Open http://127.0.0.1:8081, and sign in with those as the project's lead. Add a module, invite its maintainers under Accounts, and list them on the module's screen. Anyone else can join as a contributor. Mail, including the code for joining, is printed in the terminal. The server also starts with no settings, but then has no lead.

To check a change, run `stet prove --thorough`, and then `stet test --thorough --scripts`.

## What's proved, and what's only tested
**Proved for every mutation,** and checked again at each save:
- No retirement or removal leaves a module below its minimum. Saves take effect one at a time, so that covers two at once.
- Only someone who is idle in a module is retired from it.
- An emeritus title ends only when its holder takes back their old place, with a new review in that module.
- Only a lead changes a module, appoints or removes a maintainer, or starts a retirement.
- Nobody logs a review in another's name, or for a day that hasn't come.

**Proved for the functions that decide:**
- A maintainer is idle exactly when the module's window holds neither their start there nor a review of theirs in that very module.
- A ranking counts only that module's recent reviews, and puts more reviews ahead of fewer. It has every recent reviewer with an open account and no place there, and nobody who has a place.
- A module that can't spare anyone has a vacancy for each waiting retirement. The page leaves out an archived module's.

**Checked at each save, and tested:** the history is never rewritten, a retirement waits only while it's blocked, an archived roster stays as it is, and only the right people delete a review, set a name or close an account.

**Only tested:** that an allowed change does go through, the indexes that count a module's maintainers and waiting retirements, the order of waiting retirements, ties in a ranking, the mail, that visitors see nothing and only leads see email addresses, and everything that the page shows. The tests include two leads acting at once, stale screens, lost replies, crashes, and random stories that are compared with a plain model.

The proofs take Stet's store on trust.

## Where things are
- src/state.stet has the saved data and lists its rules, and src/rules.stet spells out those about places. src/access.stet says who may do what. No table is private, since everyone with an account may read them all.
- src/activity.stet, ranking.stet, retirement.stet and returning.stet are the heart of it.
- site/src/ is the page, with a file for each screen. It uses Stet's look, data tables, dialogs, toasts, menus, tooltips and combobox. It has no tabs, since a lead needs to see maintainers and successors together. A module's few people are lists and not data tables, since their order is fixed.
- src/sample.tests builds a lifelike project for scenes and screenshots.

## Putting it online
Stet's pages are experimental, and `stet doc KNOWN.pages` lists their known bugs.

For a hosting service, run `stet release --verify --target x86_64-linux-gnu` and then `stet deploy docker`, which adds a Dockerfile and out/backup. Ship everything in out/, and give it these settings. `stet doc DEPLOY BACKUPS` has the rest.
- HOST=0.0.0.0 serves other machines, and PORT is 8080 by default. HOSTS lists the names that people call it by, separated by commas, such as notes.example.com or a router's nas.lan or nas.fritz.box. The server refuses any other, apart from an address or a local name such as localhost.
- STET_BEHIND_PROXY=https says that a proxy in front of it handles TLS. With no proxy, as on a local network, set it to `none`. Passwords and cookies then travel unencrypted.
- DATA is the folder that it saves in, which has to be on a disk that lasts. After the first start, set DATA_THERE=1, so that it won't start empty if that disk is missing. Back it up with `out/backup --from FOLDER --to NEW_FOLDER`, and never with cp.
- ADMIN_EMAIL and ADMIN_PASSWORD add a lead. Leads can demote or disable each other. Use an address that's yours, since its mail can reset the password. If no lead can sign in, a new address adds another.
- SMTP is the mail relay's HOST:PORT, and SMTP_LOGIN is user:password@HOST if it needs a login. MAIL_FROM is the sender's address, and SITE_URL is where a mail's links lead.
