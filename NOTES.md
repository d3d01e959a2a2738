# Notes

## Rules that always hold
### Who may see and do what
1. A **visitor** sees nothing of the project, and can only join or sign in.
2. A **contributor** is anyone with an account. They see all the modules, maintainers, rankings, reviews and history, and they log and delete their own reviews. A **maintainer** is a contributor with a place in a module.
3. Only a **lead** changes a module, appoints or removes a maintainer, starts someone else's retirement, deletes someone else's review, works with imports, manages accounts or sees email addresses.
4. Disabling or demoting a lead leaves no unanswered invitation with a lead's role that came from them, even one that's sent at the same time. The role came from whoever last invited that person as a lead, or made them one.
5. Nobody takes a name that someone else goes by. Withdrawing an invitation frees its name.

### The roster
To "retire" includes stepping down. An account is **closed** if it's disabled, or its invitation is withdrawn, and only open accounts count toward a module's minimum.

6. Retirement never takes a module below its minimum, even when it's saved at the same time as another retirement, a removal or the closing of an account. Nor does removing a maintainer, unless their appointment is fresh.
7. Outside the archive, a module that's below its minimum always shows a vacancy. So does a blocked retirement, which waits only while the module can't spare that maintainer.
8. A lead retires only an idle maintainer, and only from the module where they're idle.
9. Nobody steps down for someone else, or while their place's "since" date is today or one of the six days before. Nobody takes back a step-down that's waiting, even if its maintainer carries on reviewing.
10. Reviews in one module never keep someone active in another, or improve their ranking there. Stepping down from one changes nothing in any other.
11. An emeritus title ends in just one way: its holder chooses to trade it for their old place, after logging a new review in that module. If they stepped down, none that was already logged by then counts.

### The record
12. Nobody logs a review for a day that hasn't come. A review in someone else's name comes only from a lead's import, and always says whose.
13. Neither an import nor the form adds a review that's already there, even when two leads save the same file at once.
14. An import or an undo is saved whole or not at all, and an undo deletes only that import's reviews.
15. The history is never rewritten, what a review says is never edited, and a place keeps its "since" date. A retirement and a review each have the time that they were saved.

## Other rules that you'd notice
### Going idle, and the ranking
- Days are counted in UTC. Each module has one review window, which decides both who is idle and which reviews are recent. It's 90 days unless a lead changes it.
- A maintainer is idle once a whole window has passed since their last review in the module. With 90 days, a review 89 days ago keeps them active, and one 90 days ago doesn't. They're warned in the window's last quarter.
- An appointment or a return starts a fresh window. If a lead gives a past "since" date, the window runs from that date.
- Successors are ranked by how many reviews they did in the module within its window. A tie goes to the later review, and then to whoever first logged one of the reviews that count. The module's own maintainers and emeriti aren't ranked. Where nobody is ranked, the page says just that.

### Vacancies and the archive
- A module's vacancies are its minimum, less the maintainers who count and aren't waiting to retire, and never below zero. So a new module, or one whose minimum was raised, has vacancies too. A module is at risk if it has no vacancy, but fewer active maintainers than its minimum.
- The card and the screen of a vacant or at-risk module name its emeriti who may return, whether or not anyone is ranked.
- An archived module keeps its record, but has no vacancies, and takes no reviews or roster changes. All its waiting retirements are looked at again when it's restored. Time in the archive counts toward going idle, so after a long spell all of its maintainers are idle.

### Appointing and removing
- A lead may appoint anyone with an open account, ranked or not, even before they've accepted their invitation.
- Removing a maintainer is for mistakes, and gives no emeritus title. While their appointment is **fresh**, a lead may remove even someone whom the module can't spare, or who is waiting to step down.
- An appointment is fresh if it was saved today or in the six days before, whatever its "since" date, and nobody has become emeritus in that module since. So a mistaken appointment stops being fresh if it lets a waiting retirement through, or if it has an old "since" date and its holder steps down at once, and nobody can remove that title. A removal doesn't end it, so a lead can appoint someone, remove a veteran and then remove the newcomer, which leaves a vacancy.

### Retiring and returning
- Someone whose retirement is blocked is shown as "Waiting to retire", and doesn't count as active. Blocked retirements go through by themselves, oldest first, after an appointment, a return, a lower minimum, an enabled account or a restored module. One that a lead began is called off if a lead says so, or if the maintainer stops being idle.
- A maintainer steps down with a button on the module's screen or under Your places, whether they're active or idle, and confirms it. There's no button where it would be refused: by rule 9, in the archive, or if they have no place there, are emeritus or have already stepped down. If a lead's retirement of them was already waiting, it keeps its turn and becomes their own.
- A review is **new** if it was logged after the title was given, and isn't dated before that day. So one that's logged while a step-down waits isn't new. One from earlier on the day of the title is new if it's logged or imported afterward, even if it had been logged before and was deleted.
- Someone may return even if successors have filled the module.
- People are mailed when they're appointed, when their retirement is blocked, and when they become emeritus. A mail that's held up is dropped if it's no longer true.

### Closed accounts
- Closing an account is never refused for leaving a module short, and the vacancy shows at once. Its owner is neither ranked, appointed, mailed nor named as able to return. Their places stay listed and marked, and go idle in the usual way, but don't count as active in any count or filter.
- Outside the archive, a closed account's place can always be removed, unless it's emeritus, and its retirement is never blocked. So one that's waiting goes through when the account is closed, or when the server starts if an earlier release left it waiting. The history says "Ann became emeritus, since their account is closed.", and no mail follows, even if the account is enabled again.
- "Disable" and "Withdraw the invitation" ask the lead to confirm, and "Enable" doesn't. The question names the person, and each module where they'd become emeritus at once, and then says that a lead can't reverse that. It's asked again if there's another such module by the time it's answered, though not for one that's added while the save itself is on its way.
- A closed account's badge says "Account closed" in place of "Active", "Idle in…" or "Can return". The Maintainers table's filter counts any closed account's title as "Emeritus".

### Invitations
- An unanswered invitation counts toward the minimum, even once its link has expired, and the roster doesn't mark it. So the last maintainer who can sign in may retire on the strength of one.
- An invitation that loses its role by rule 4 becomes a contributor's, and keeps its link and its places. Restoring the former lead doesn't restore the role, but any lead may give it again. An invitation whose role was given before the app saved who gave it loses that role when any lead is next disabled or demoted, even a lead who is only invited.
- Inviting an address again, before it has accepted, gives that account the name and the role in the form, with no warning. It keeps its places. So an invited lead who is sent a new link becomes a contributor, unless "Lead" is chosen again.
- A withdrawn invitation's address is unknown to an import. Inviting it again makes a new account, for which the same rows are new. The old account's reviews stay, so the log then lists both.

### Names and subjects
- Two modules can't share a name. Case, extra spaces and invisible characters don't make a person's name, a module's name or a review's subject different, and each has to show something. Unicode's ignorable and control characters are the invisible ones, and U+2800 and U+1D159 count as spaces.
- Names that only look alike aren't refused. So one can be imitated with another alphabet's letters, backward under a right-to-left mark, or with some other character that a font draws blank, which can also make one look empty. "Add a maintainer" shows email addresses, but the list of successors doesn't.
- A saved name or subject stays, even if it now reads as another or as nothing, and such a module's other settings can still be changed. If two modules' names read the same, an import's row goes to the one that it spells exactly, apart from case, or else to the older.

### Reviews
- Two reviews are the same if they have the same reviewer, module and day, and the same link. If either has no link, their subjects decide, so one with no link keeps out all of that day's others with its subject. Spaces, tabs and line breaks around a link are ignored, even in one that's saved with them, and a link of only those is no link.
- The form tells of one mistake, looking at the subject, the link, the module, the day and then for a repeat. A repeat is shown at the link or at the subject, by whichever it shares with the first saved review that it repeats.
- Nobody confirms a review. Anyone can join and log any number, and a lead deletes false entries one at a time, or undoes a whole import.
- Only a lead can delete a review that earned a return, or that called off a retirement, and deleting it undoes neither. A reviewer can delete any other of their own, even in an archived module, or one that counts again because a longer window called off their retirement. That retirement stays off.

### Imports
- A file is UTF-8. Its header names `reviewer`, `module`, `day`, `subject` and optionally `link`, in any order and case. Other columns, spaces around a cell and blank lines are ignored, and a row of only commas and spaces is a blank line. A file is refused if a row has more or fewer cells than the header, a quote is out of place, or one of the five columns is named twice.
- A time counts only for its day in UTC. It may be in ISO 8601, or end as in `09:00:00 +0100` or `09:00:00 UTC`. One with no zone is unreadable.
- The rows are judged in order. One is skipped if its reviewer is unknown or closed, or else its module is unknown or archived. Otherwise it's bad if its day is unreadable or hasn't come, or else the form would refuse its subject or its link. A subject that shows nothing has the reason "It has no subject." Otherwise it's a repeat if it's the same as a saved review or an earlier new row. The rest are new.
- A preview counts the spellings of one address or module together, and lists those with as many rows in the file's order. A bad row's line is the one that it starts on, counting the header and blank lines.
- A preview saves nothing. Saving judges the rows afresh. One bad row stops it, and with no new row it records nothing.
- An imported review is its reviewer's like any other, logged when it's imported, in the file's order. Each module's history gets one line for the import. Of the rows that could call off a retirement, the first one does, so only that one needs a lead to delete it.
- An import is undone only once, and stays in the list. That deletes its remaining reviews, even in an archived module, and each of those modules' histories says so. It reverses no return and restarts no retirement.

### The page
- From 360 pixels up, "Sign out" stays in view, and only a table or the example file scrolls sideways, within its own box. The bar on top shortens a long name, and a narrow window shows only its initials.
- Cancel closes a form or an import's preview, but doesn't stop a save that's already waiting for the network.
