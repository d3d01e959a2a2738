# Reviews

## January 8, 2027, at e9fbd40
Three small bugs. None loses data, takes a module below its minimum, or mixes up two modules' reviews.

### What was tried
- **The built server:** a visitor's and a contributor's calls to what isn't theirs; 30 races among step-downs and retirements; two leads saving one file, or disabling each other, at once; a step-down that's sent again after a return and a kill; and a data file cut in half, on which it refuses to start.
- **Input:** 27 ways to write a day, days back to the year 0, odd names and page numbers, and files with a byte order mark, CR line ends, a second header or an unclosed quote.
- **Size:** with 1,000 people, 100 modules and 100,000 reviews, an import, an undo, a search, the overview, a roster and a person's page each took a second or less.
- **The page:** stepping down and returning twice, a confirmation that's open while the roster changes, two leads editing one module, a lost reply, a screen left open past midnight, filters on names such as `std::io` and `a,b`, random clicks, and three widths.

### Bugs, worst first
1. **A blank character lets someone take another's name, or have none.**
   - Input: Bo has an account. Ann renames herself to `Bo` followed by U+2800, the blank Braille pattern. Cy renames himself to U+2800 alone. All three log a review in parser.
   - Right answer: both names are refused, as they are with U+200B or U+3164. NOTES.md says that nobody takes a name that someone else goes by, that invisible characters don't make a name or a subject different, and that a name has to show something.
   - Seen: both are saved. In Chromium, parser's possible successors are "Bo", "Bo" and a row with no name, each with an Appoint button, so a lead can appoint the wrong Bo. The same character gives a module a blank name or another's name, and gets a repeated review past the form. `Bo` followed by U+1D159 is accepted too.
2. **If the clock is set back, a review from while a step-down waited earns a return.**
   - Input: Ann is parser's only maintainer, and it needs 1. She steps down, and waits. Five minutes later she logs a review there for today. The server's clock goes back two minutes, and a lead appoints a successor.
   - Right answer: she's emeritus, and can't return yet. NOTES.md says that a review that's logged while a step-down waits isn't new.
   - Seen: she's marked as able to return at once. It takes both the review and the appointment to be within the time that the clock lost, so it's rare.
3. **A subject that shows nothing is reported as too long.**
   - Input: preview a file whose one row is `lead@example.com,parser,2027-01-01,X,`, with a zero-width space (U+200B) in place of X.
   - Right answer: "Line 2: It has no subject.", as for an empty cell.
   - Seen: "Line 2: The subject is over 200 characters." The row stops the import, and the reason sends the lead looking for the wrong thing.

Also, only a matter of looks: in a window 820 pixels wide, a lead's header runs off the right edge, which cuts off their name and Sign out.

### For the owner to decide
README.md or NOTES.md allows each of these. Each was tried, and could hurt someone.
1. **Should the last real maintainer be able to leave on the strength of an unanswered invitation?** parser needs 1. A lead appoints Ghost, who never answers. Nine days later, when the link has expired, Ann steps down and is emeritus at once. parser says "Covered" and "1 active", and lists Ghost as "Active", with no sign that nobody is there.
2. **Should a review from before a step-down earn a return if it's logged again?** Ann logs one for today and steps down. She deletes it, logs the very same one, and returns. A lead causes the same by undoing an import that had her morning's review, and loading the file again. The ticket says that none that was already logged earns a return, "even one from that morning".
3. **Should a waiting step-down be final?** Ann can't be spared, and carries on reviewing, but a lead can't call it off. The next appointment makes her emeritus, even if it's a mistake, and the lead then can't remove that appointee either.
4. **Should a mistaken appointment with an old "since" date be able to become a title?** Ann is listed as a veteran, and steps down a moment later. Nobody can remove that title. The other way round, if she can't be spared and waits, a lead can remove her that week, and she gets no title.
5. **Should an undo delete a review that a later file had too?** Ann's only recent review is in two files. Undoing the first import makes her idle, and a lead can retire her. The confirmation doesn't mention the overlap.
6. **Should a false review come back?** One that a lead has deleted is added again by the next file that has it.
7. **Should time in the archive count toward going idle?** Ann reviews on the day that parser is archived. A window later it's restored, and she can be retired at once, though she could log nothing meanwhile.
8. **Should the successors show something that tells two names apart?** `Bo` with a Cyrillic o is accepted beside Bo, and so is `oB` under a right-to-left mark.
9. **Should there be a limit on one person's reviews?** One account logged 3,000 for one day in two minutes, and ranked first. By then each of its saves took 0.05 s. The page deletes them only one at a time.
