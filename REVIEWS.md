# Reviews

## January 8, 2027, at e9fbd40
Three small bugs. None loses data, takes a module below its minimum, or mixes up two modules' reviews.

### What was tried
- **The built server:** a visitor's and a contributor's calls to what isn't theirs; 30 races among step-downs and retirements; two leads saving one file, or disabling each other, at once; a step-down that's sent again after a return and a kill; and a data file cut in half, on which it refuses to start.
- **Input:** 27 ways to write a day, days back to the year 0, odd names and page numbers, and files with a byte order mark, CR line ends, a second header or an unclosed quote.
- **Size:** with 1,000 people, 100 modules and 100,000 reviews, an import, an undo, a search, the overview, a roster and a person's page each took a second or less.
- **The page:** stepping down and returning twice, a confirmation that's open while the roster changes, two leads editing one module, a lost reply, a screen left open past midnight, filters on names such as `std::io` and `a,b`, random clicks, and three widths.

### Bugs, worst first
1. **A blank character lets someone take another's name, or have none.**
   - Input: Bo has an account. Ann renames herself to `Bo` followed by U+2800, the blank Braille pattern. Cy renames himself to U+2800 alone. All three log a review in parser.
   - Right answer: both names are refused, as they are with U+200B or U+3164. NOTES.md says that nobody takes a name that someone else goes by, that invisible characters don't make a name or a subject different, and that a name has to show something.
   - Seen: both are saved. In Chromium, parser's possible successors are "Bo", "Bo" and a row with no name, each with an Appoint button, so a lead can appoint the wrong Bo. The same character gives a module a blank name or another's name, and gets a repeated review past the form. `Bo` followed by U+1D159 is accepted too.
2. **If the clock is set back, a review from while a step-down waited earns a return.**
   - Input: Ann is parser's only maintainer, and it needs 1. She steps down, and waits. Five minutes later she logs a review there for today. The server's clock goes back two minutes, and a lead appoints a successor.
   - Right answer: she's emeritus, and can't return yet. NOTES.md says that a review that's logged while a step-down waits isn't new.
   - Seen: she's marked as able to return at once. It takes both the review and the appointment to be within the time that the clock lost, so it's rare.
3. **A subject that shows nothing is reported as too long.**
   - Input: preview a file whose one row is `lead@example.com,parser,2027-01-01,X,`, with a zero-width space (U+200B) in place of X.
   - Right answer: "Line 2: It has no subject.", as for an empty cell.
   - Seen: "Line 2: The subject is over 200 characters." The row stops the import, and the reason sends the lead looking for the wrong thing.

Also, only a matter of looks: in a window 820 pixels wide, a lead's header runs off the right edge, which cuts off their name and Sign out.

### For the owner to decide
README.md or NOTES.md allows each of these. Each was tried, and could hurt someone.
1. **Should the last real maintainer be able to leave on the strength of an unanswered invitation?** parser needs 1. A lead appoints Ghost, who never answers. Nine days later, when the link has expired, Ann steps down and is emeritus at once. parser says "Covered" and "1 active", and lists Ghost as "Active", with no sign that nobody is there.
2. **Should a review from before a step-down earn a return if it's logged again?** Ann logs one for today and steps down. She deletes it, logs the very same one, and returns. A lead causes the same by undoing an import that had her morning's review, and loading the file again. The ticket says that none that was already logged earns a return, "even one from that morning".
3. **Should a waiting step-down be final?** Ann can't be spared, and carries on reviewing, but a lead can't call it off. The next appointment makes her emeritus, even if it's a mistake, and the lead then can't remove that appointee either.
4. **Should a mistaken appointment with an old "since" date be able to become a title?** Ann is listed as a veteran, and steps down a moment later. Nobody can remove that title. The other way round, if she can't be spared and waits, a lead can remove her that week, and she gets no title.
5. **Should an undo delete a review that a later file had too?** Ann's only recent review is in two files. Undoing the first import makes her idle, and a lead can retire her. The confirmation doesn't mention the overlap.
6. **Should a false review come back?** One that a lead has deleted is added again by the next file that has it.
7. **Should time in the archive count toward going idle?** Ann reviews on the day that parser is archived. A window later it's restored, and she can be retired at once, though she could log nothing meanwhile.
8. **Should the successors show something that tells two names apart?** `Bo` with a Cyrillic o is accepted beside Bo, and so is `oB` under a right-to-left mark.
9. **Should there be a limit on one person's reviews?** One account logged 3,000 for one day in two minutes, and ranked first. By then each of its saves took 0.05 s. The page deletes them only one at a time.

## January 8, 2027, a second look, at e49cfaa
One more small bug. It loses no data, takes no module below its minimum, and mixes up no two modules' reviews. The three above are still open, since the code hasn't changed.

### What was tried
Only what the review above doesn't mention, on the built server and in Chromium.
- **Accounts:** joining with an address that's invited or taken, or a name that's taken; inviting someone twice, or once they're disabled; enabling a withdrawn invitation; a link that's used twice, or opened while a lead is signed in; 13 odd addresses, both invited and imported; a lead who is demoted or disabled with Accounts open; and two people taking turns in one browser.
- **Mail:** a real relay that refuses or defers 16 addresses ahead of a good one, or is down across a restart, and module names in Chinese or with line breaks. The good address got all its mail.
- **An upgrade:** data that was saved at 607b561, with waiting retirements and a closed account, and a page left open across it. Nothing was lost. Going back to that release is refused, and harms nothing.
- **The page:** a half-filled review while modules are added or archived, or the server restarts; half a date, and a year of two digits; Back and Forward between modules; deleting the last page's only review; the Maintainers table's search and sorting; three time zones; and long names at four widths.
- **Picked files:** UTF-16, Latin-1, semicolons, an empty one, one that's mended and picked again, and a double click on Save.
- **Size:** with 2,000 reviewers and 100,000 recent reviews all in one module, its roster, the overview and Your places each took 3 s on the server, and its screen took 8 s to appear. Eight made-up filters of 1.8 MB were each cut off at 30 s, and didn't hold up anyone else.

### Bug
1. **A review whose link ends in a space is added again by an import.**
   - Input: Bo logs "Tidy up" in parser for today, with the link `https://example.com/1` and a space after it, as pasting can leave. A lead imports a file with that same review, whose link also ends in a space.
   - Right answer: 0 new and 1 repeat. NOTES.md's rule 11 says that an import never adds a review that's already there, and Bo and the file gave the very same text. No way of writing the row can match his review, since spaces around a cell are ignored.
   - Seen: 1 new and no repeat, with the cell quoted or not. A preview of the row without the space also calls it new. The log has "Tidy up" twice, both leading to the same address, and Bo has "2 recent" among the successors. The form also takes the review a second time, if the space is left off.

Also, only a matter of looks: a long web address in a module's description doesn't wrap on that module's screen, which on a phone then scrolls sideways.

### For the owner to decide
Nothing in README.md or NOTES.md rules these out. Each was tried, and could hurt someone.
1. **Should one click on Disable be able to retire someone for good?** Ann is parser's only maintainer, and is waiting to retire. A lead picks Disable on her account by mistake, which asks nothing, and then Enable. She's now emeritus, and got no mail. parser has nobody, and the lead can't appoint her again. The history says that "the module can spare them".
2. **Should a lead's invitations outlast their account?** A lead invites a second address of their own as a lead, and is then disabled. The link still works. The new account is a lead, and can disable the one who disabled them. Until then it does show under Accounts, as invited.
3. **Should an appointment still be fresh once a removal has relied on it?** parser needs 1, and Ann is its active veteran, so removing her is refused. A lead appoints Bo, removes Ann, and removes Bo. parser has nobody, and Ann has no title. The vacancy does show.
4. **Should one review with no link stand for several that have them?** Ann logs "Fix a typo" with no link. The export has three changes of that title that she reviewed that day, each with its own link. All three are left out as repeats, so she's ranked on 1 review and not 3.
5. **Should Cancel be offered while a save waits?** With the network down, a lead presses "Save the import" and then Cancel, which closes the preview. A notice says only that it's waiting for the server. When the network is back, the import is saved, and calls off a retirement, which undoing it doesn't restart. The form for a review also saves after Cancel.
6. **Should inviting an address again change who it is, without saying so?** Gil is invited and appointed. A lead invites Hal, and gives Gil's address by mistake. It says "The invitation is on its way.", and Gil's place now reads "Hal". Sending an invited lead a new link also makes them a contributor, unless the role is chosen again.
7. **Should a withdrawn invitation's reviews stay in the log?** Eve's reviews are imported while she's invited. A lead withdraws the invitation, which asks nothing, invites her again, and loads the file again. The log then lists each review twice, both by "Eve".
