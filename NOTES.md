# Notes

## Open questions
The first five can each let one adviser hear both sides, so they need an answer before the next release.
1. **May someone who has worked at the desk become an adviser?** Today they may, and only the calls that they recorded count as heard. So they can take either side of a dispute whose questions they read, corrected or matched. The alternatives are to count corrections and verdicts too, or to bar them from every caller who was on file before they moved.
2. **Should a corrected name be remembered?** Today a correction replaces the names and the question for good. If a coordinator replaces the parties of a case that an adviser has heard, that adviser is free to advise against the old ones. The alternative is to keep matching the old names.
4. **Should an upgrade compare old calls again?** The answer for titles was that it needn't, and the same goes for apostrophes and addresses. So two old calls that an earlier release missed can still go to one adviser. The alternative is one search of the old calls, and a batch of reviews.
5. **What if an adviser needs a new email address?** Today that takes a new account, which has heard nobody. The alternative is to let a coordinator carry the old account's conflicts over.
6. **What should the desk enter for an opponent with no known name?** Today every "Không rõ" or "?" is a namesake of the others, so each adds a review for all the earlier ones, and holds up their cases. The alternative is a box for "unknown", which matches nobody.
7. **Should a case stay open to everyone if its caller is corrected to someone else?** Today it does, so the new caller isn't kept for their own adviser.
8. **How well should notes be guarded outside the app?** Today a sign-in lasts 30 days, even on a shared computer, and notes aren't encrypted on the server's disk or in its backups.

## Rules that always hold
Who may do what:
- **An intake worker** records calls, corrects them until an adviser has heard them, cancels a case that is waiting, and sees every case and who may take it.
- **A coordinator** does all that, corrects any case, decides matches, opens a returning caller's case to everyone, and manages the team.
- **An adviser** sees the cases that they hold or may take. They take a case, write notes on it, and close it or hand it back.
- **Anyone else** sees nothing. Nobody joins without an invitation.

What never happens:
1. No adviser takes a case if they've heard from its opposing party, or from someone who was against its caller. That counts closed cases, cases that they handed back, and two cases taken at once.
2. No adviser keeps an open case once a confirmed match shows that they've heard its other side.
3. No case is taken while a match about its caller or its opposing party is unreviewed.
4. Only a coordinator decides a match, and no match is ever deleted.
5. Two parties in a confirmed match are one person, and so is anyone confirmed to be either of them.
6. A returning caller's case is taken only by the adviser it's kept for.
7. A case has one adviser at a time, who took it themselves.
8. Nobody reads or writes a case's notes but the adviser who holds it. That includes coordinators.
9. No adviser reads a caller's question or phone number without holding the case.
10. No case, note or line of history is ever deleted, and the desk never forgets who has heard a case.
11. No match is lost by putting one of README.md's titles before an untitled name of two or more words, whichever call came first.
12. No new release makes a pair of alike names unlike, or changes a saved verdict.
13. No two alike parties in different cases go without being one person, or being put before a coordinator, unless an earlier release left them so.
14. No closed or canceled case comes back.

## Other rules
- Two names are alike if they have the same family and given names, in either order, and one has all of the other's middle names. Accents, case, punctuation, and i or y are ignored. "H'Hen" counts both as one word and as two.
- Each way that a name counts, with or without its title, its brackets or its initials, is a reading. Two names are alike if any of their readings are, and a review's badges describe the closest two. That goes for the namesakes shown while typing, and for corrected names.
- A bracket that's never closed runs to the end of the name. A digit isn't an initial, and nor is the first word after a title that has been left out.
- Words in brackets count toward the two that have to follow a title, so "Ông Hùng (chồng cũ)" finds "Hùng".
- A new or corrected name is compared with every call on file. An upgrade doesn't compare old calls with each other again.
- Birth years one apart count as close. A missing year or district rules nobody out. A district that only says that it isn't known is missing, whatever its accents, case or punctuation.
- A district may be written with or without "Quận", "Huyện" or its province. Two are similar if the number or the first two words of one come anywhere in the other, as in a whole address.
- A namesake with another birth year and another district isn't reviewed. Every other namesake is.
- A birth year can't be before 1900, or after the present year in Vietnam.
- A verdict is about two people, so it settles every match between them. It's refused if either has turned out to be in another case since the screen was drawn. Two people who oppose each other in some case can't be confirmed as one.
- If a match is confirmed after one adviser has taken both sides, it's recorded, and they at once lose whichever of the cases are still open. Closed ones stay as they are.
- A search of the cases ignores accents, punctuation, i or y, and all but its first 1,000 bytes.
- The review screen shows the 100 oldest matches.
- Recording a call counts as hearing from its caller, should that intake worker become an adviser.
- An adviser who is refused a case isn't told that a conflict is the reason.
- An adviser is listed from the moment they're invited.
- Notes can't be edited. A closed case's adviser still holds it, and can read their notes.
- Notes don't follow a case to its next adviser. Otherwise a coordinator could read them by moving the case to an account of their own, and notes written under a conflict would pass it on.
- An adviser who is disabled or given another role loses their open cases, which go back to the queue. That includes one that they were taking at that moment.
- A canceled case's parties stay on file, and can still be matched.
- A returning caller may go to someone else if their adviser has a conflict, has left or has handed the case back, or if a coordinator opens the case to everyone.
- A caller who has had several advisers is kept for the one on their latest case who can take the new one.
- Correcting a party sends all of that party's matches back for review. Taking back a confirmation sends back all of the left-hand party's confirmed matches.
- Nothing that's typed is stored on the device, so the page asks before leaving a call, a correction or a note that hasn't been saved.
- The page is in Vietnamese or English, by the browser's language or a link on the sign-in and account screens. Mail is in English.
