# Notes

## Rules that always hold
### Who may see and do what
- A **visitor** sees nothing of the project, and can only join or sign in.
- A **contributor** is anyone with an account. They see all the modules, maintainers, rankings, reviews and history. They log and delete their own reviews.
- A **maintainer** is a contributor with a place in a module. An **emeritus** maintainer has been retired from one or has stepped down, and may trade the title back.
- A **lead** is a contributor who also lists the modules, appoints, removes and retires maintainers, deletes anyone's review, previews, saves, lists and undoes imports, and manages accounts. Only leads see email addresses.

### The roster
1. Retirement, which includes stepping down, never takes a module below its minimum of maintainers whose accounts are open, even when it's saved at the same time as another retirement, a removal or the closing of an account. Nor does removing a maintainer, unless their appointment is fresh.
2. Outside the archive, a module with fewer such maintainers than its minimum always shows a vacancy. So does a blocked retirement, which waits only while the module can't spare that maintainer.
3. Unless they step down, only an idle maintainer is retired, and only from the module where they're idle.
4. Reviews in one module never keep someone active in another, or improve their ranking there.
5. An emeritus title ends in just one way: its holder trades it for their old place, after logging a new review in that module.
6. Only a lead changes a module, appoints or removes a maintainer, or starts a retirement, except that a maintainer may step down.
7. Nobody logs a review for a day that hasn't come. A review in someone else's name comes only from a lead's import, and always says whose.
8. The history is never rewritten.
9. A place keeps its "since" date. A retirement and a review each have the time that they were saved, and what a review says is never edited.
10. Nobody takes a name that someone else goes by. Withdrawing an invitation frees its name.

### Imports
11. Neither an import nor the form adds a review that's already there, whatever spaces surround either link. That holds even when two leads save the same file at once.
12. An import or an undo is saved whole or not at all, and an undo deletes only that import's reviews.

### Stepping down
13. Nobody steps down for someone else, not even a lead. Nor does anyone while their place's "since" date is today or one of the six days before.
14. Stepping down from one module changes nothing in any other.
15. Someone who has stepped down returns only by their own choice, after a new review in that module. None that was already logged counts.
16. A step-down that its module can't spare waits like any blocked retirement. The module shows a vacancy, and they become emeritus once it can spare them.
17. Nobody takes back a step-down that's waiting, even if its maintainer carries on reviewing.

### Invitations
18. Disabling or demoting a lead leaves no unanswered invitation with a lead's role that came from them, even one that's sent at the same time. The role came from whoever last invited that person as a lead, or made them one.

## Other rules that you'd notice
- Days are counted in UTC.
- Each module has one review window, which decides both who is idle and which reviews are recent. It's 90 days unless a lead changes it.
- A maintainer is idle once a whole window has passed since their last review in the module. With 90 days, a review 89 days ago keeps them active, and one 90 days ago doesn't. They're warned in the window's last quarter.
- An appointment or a return starts a fresh window. A lead may give a past date for someone who was already a maintainer, and the window then runs from that date.
- Successors are ranked by how many reviews they did in the module within its window. A tie goes to the later review, and then to whoever first logged one of the reviews that count. The module's own maintainers and emeriti aren't ranked.
- Where nobody is ranked, the page says just that. The card and the screen of a vacant or at-risk module name its emeriti who may return, apart from closed accounts, whether or not anyone is ranked.
- A lead may appoint anyone with an account, ranked or not, even before they've accepted their invitation.
- A module's vacancies are its minimum, less the maintainers who count and aren't waiting to retire, and never below zero. So a new module, or one whose minimum was raised, has vacancies too.
- A module is at risk if it has no vacancy, but fewer active maintainers than its minimum.
- A lead can't bring an emeritus maintainer back.
- A maintainer steps down with a button on the module's screen or under Your places, whether they're active or idle, and confirms it. It's refused, and there's no button, if they have no place there or are emeritus, if they've already stepped down and are waiting, if the module is archived, or by rule 13.
- Someone who steps down and can't be spared is shown as "Waiting to retire", and doesn't count as active. If a lead's retirement of them was already waiting, it keeps its turn and becomes their own. A lead can still remove them while their appointment is fresh, and they then get no title.
- Even a mistaken appointment lets a waiting step-down through, and it's then no longer fresh.
- Someone who is appointed by mistake with an old "since" date can step down at once, and nobody can remove that title.
- Blocked retirements are saved, and go through by themselves, oldest first, after an appointment, a return, a lower minimum, an enabled account or a restored module. One that a lead began is called off if a lead says so, or if the maintainer stops being idle.
- A review is new if it was logged after the retirement, and isn't dated before it. So one from earlier on the day of a step-down is new if it's only logged or imported afterward, and one that's logged while a step-down waits isn't. Returning restores the original "since" date, even if successors have filled the module.
- Only a lead can delete a review that earned a return, or that called off a retirement. Deleting it undoes neither. A reviewer can delete any other of their own, even in an archived module, or one that counts again because a longer window called off their retirement. That retirement stays off.
- People are mailed when they're appointed, when their retirement is blocked, and when they become emeritus, unless their account is closed. A mail that's held up is dropped if it's no longer true.
- Removing a maintainer is for mistakes, and gives no emeritus title. A lead may remove one whom the module can't spare while their appointment is fresh, and the vacancy then shows.
- An appointment is fresh if it was saved today or in the six days before, whatever its "since" date, and nobody has become emeritus in that module since it was saved, even by stepping down. A removal doesn't end that, so a lead can appoint someone, remove a veteran and then remove the newcomer, which leaves a vacancy and gives no title.
- The same person can't log the same review twice in one module for one day. Two that both have links are the same exactly when the links are the same text. If either has no link, their subjects decide, so one with no link keeps out all of that day's others with its subject. Reviews that are already saved stay.
- Spaces, tabs and line breaks around a link are ignored, in the form as in a file, and a link of only those is no link. One that an earlier release saved with them is compared without them, and isn't edited.
- Nobody confirms a review. The log goes by trust, and a lead deletes false entries one at a time, or undoes a whole import. Anyone can join and log any number, and thousands for one day from one account slow everyone's saves while they come in.
- An account is closed if it's disabled, or its invitation is withdrawn. Its owner is neither ranked nor appointed. Any place of theirs stays listed and marked, and goes idle in the usual way, but doesn't count toward the minimum, or as active in any count or filter, until the account is enabled.
- An unanswered invitation does count toward the minimum, even once its link has expired, and the roster doesn't mark it. So the last maintainer who can sign in may retire on the strength of one.
- An invitation that loses its role by rule 18 becomes a contributor's. Its link still works, and its places still count. Restoring the former lead doesn't restore the role, but any lead may give it again.
- An invitation whose role was given before the app saved who gave it loses that role when any lead is next disabled or demoted, even a lead who is only invited.
- Inviting an address again, before it has accepted, gives that account the name and the role in the form, with no warning. It keeps its places. So an invited lead who is sent a new link becomes a contributor, unless "Lead" is chosen again.
- A closed account's badge says "Account closed" in place of "Active", "Idle in…" or "Can return". It still says "Idle" or "Emeritus". The Maintainers table's filter counts any closed account's title as "Emeritus".
- "Disable" and "Withdraw the invitation" ask the lead to confirm, and "Enable" doesn't. The question names the person, and each module where they'd become emeritus at once, and then says that a lead can't reverse that. It's asked again if there's another such module by the time it's answered, though not for one that's added while the save itself is on its way.
- Closing an account is never refused for leaving a module short. The vacancy shows at once, and the account's own waiting retirements go through. Any that an earlier release left waiting go through when the server starts.
- Whenever a closed account's waiting retirement goes through, the history says "Ann became emeritus, since their account is closed." Lines from an earlier release may say that the module could spare them.
- Outside the archive, a closed account's place can always be removed, and its retirement is never blocked, though it has to be idle. Its emeritus title can't be removed, because of rule 5.
- Two modules can't share a name.
- Case, extra spaces and invisible characters don't make a person's name, a module's name or a review's subject different, and each has to show something. U+2800 and U+1D159 count as spaces. An imported subject that shows nothing is bad, with the reason "It has no subject."
- A saved name or subject stays, even if it now reads as another or as nothing, and such a module's other settings can still be changed. If two modules' names read the same, an import's row goes to the one that it spells exactly, apart from case, or else to the older.
- Names that only look alike aren't refused, so one can be imitated with another alphabet's letters, or backward under a right-to-left mark. "Add a maintainer" shows email addresses, but the list of successors doesn't.
- An archived module keeps its record, but has no vacancies, and takes no reviews or roster changes until it's restored. Its waiting retirements are looked at again then, even those of closed accounts.
- Time in the archive counts toward going idle, so after a long spell all of a restored module's maintainers are idle.
- From 360 pixels up, "Sign out" stays in view, and only a table or the example file scrolls sideways, within its own box. The bar on top shortens a long name, and a narrow window shows only its initials.
- Cancel closes a form or an import's preview, but doesn't stop a save that's already waiting for the network.

### Importing reviews
- A file is UTF-8 CSV of up to 5,000 rows and 1,000,000 bytes. Its header names `reviewer`, `module`, `day`, `subject` and optionally `link`, in any order and case. Other columns, spaces around a cell and blank lines are ignored.
- A row of only commas and spaces is a blank line. A file is refused as not CSV if a row has more or fewer cells than the header, or a quote is out of place. It's also refused if it names one of the five columns twice.
- A time counts only for its day in UTC. It may be in ISO 8601, or end as in `09:00:00 +0100` or `09:00:00 UTC`. One with no zone is unreadable.
- The rows are judged in order. One is skipped if its reviewer is unknown or closed, or else its module is unknown or archived. Otherwise it's bad if its day is unreadable or hasn't come, or the form would refuse its subject or link. Otherwise it's a repeat if it's the same as a saved review or an earlier new row. The rest are new.
- A withdrawn invitation's address is unknown. Inviting it again makes a new account, for which the same rows are new. The old account's reviews stay, so the log then lists both.
- A preview counts the spellings of one address or module together, and lists those with as many rows in the file's order. A bad row's line is the one that it starts on, counting the header and blank lines.
- A preview saves nothing. Saving judges the rows afresh. One bad row stops it, and with no new row it records nothing.
- An imported review is its reviewer's like any other, logged when it's imported, in the file's order. Each module's history gets one line for the import. Of the rows that could call off a retirement, the first one does, so only that one needs a lead to delete it.
- Any lead may undo an import, once. That deletes its remaining reviews, even in an archived module, and each of those modules' histories says so. It reverses no return and restarts no retirement. An undone import stays in the list.
