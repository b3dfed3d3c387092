# Notes

## Open questions
- Should a review take "Cư M'gar" and "Cư Mgar" for one district, as a search does? Today it calls them different, so two namesakes there who were born two or more years apart get no review. Changing that would bring up pairs that don't come up today.

## Rules that always hold
Who may do what:
- **An intake worker** records calls, corrects them until an adviser has heard them, cancels a case that is waiting, and sees every case and who may take it.
- **A coordinator** does all that, corrects any case, decides matches, opens a returning caller's case to everyone, and manages the team.
- **An adviser** sees the cases that they hold or may take. They take a case, write notes on it, add opposing parties to it while it's open, and close it, hand it back or pass it to a colleague.
- **Anyone else** sees nothing. Nobody joins without an invitation.

What never happens:
1. No adviser takes a case, or is passed one, if they've heard from any of its opposing parties, or from someone who was against its caller, whenever that party was added. That counts closed cases, cases that they handed back or passed on, two cases that reach them at once, and calls that they recorded, corrected or decided a match about.
2. No adviser keeps an open case once a confirmed match shows that they've heard its other side.
3. No case is taken or passed on while a match about its caller or any of its opposing parties is unreviewed, and only a coordinator can release a case that such a match holds.
4. Only a coordinator decides a match, and no match is ever deleted. Adding, changing or removing one party never moves a match or a verdict onto another.
5. Two parties in a confirmed match are one person, and so is anyone confirmed to be either of them.
6. A returning caller's case is taken from the queue only by the adviser it's kept for.
7. A case has one adviser at a time, who took it themselves or was passed it by the one before. Only that adviser can pass it on, and only while it's open. A pass that's refused changes nothing.
8. Nobody reads or writes a case's notes but the adviser who holds it. That includes coordinators.
9. No adviser reads a caller's question or phone number without holding the case.
10. No case, note or line of history is ever deleted, and the desk never forgets who has heard a case.
11. No match is lost by putting one of README.md's titles before an untitled name of two or more words, whichever call came first.
12. No new release makes a pair of alike names unlike, or changes a saved verdict.
13. No two alike parties in different cases go without being one person, or being put before a coordinator, unless an earlier release left them so, or one has been removed.
14. No closed or canceled case comes back.
15. No correction replaces a party without leaving their old details in the case's history, which only the desk sees. Nor is a party added or removed without a line there that says by whom.
16. Nobody changes anyone's address but their own. An account keeps its cases, notes and conflicts under a new address.
17. No sign-in lasts more than an hour without use, or more than 12 hours in all.
18. No correction drops a party that someone else added after its form was opened.
19. No party is removed while they have a confirmed match, or by anyone but a coordinator if they have any other. No match of a removed party is decided or reopened.
20. No opposing party is the same person as their case's caller.
21. No case is free to take because of a verdict that no coordinator gave about those two people, unless an earlier release left it so.
22. Nothing confidential can be read on a screen that has gone an hour untouched, asleep or not.

## Other rules
- A case has up to eight opposing parties, in the order entered. One that has none says "No opposing party" or "Name not known", which is never matched, and is dropped once a party is added. Removing the last party takes that choice again.
- Parties of one case aren't matched with each other, though two of its opposing parties may turn out to be one person. Being named together is no conflict.
- Lists show a case's first opposing party, and how many more it has. A review names all of a caller's opponents, and says that the two sides' opponents look alike if any pair does.
- Adding, changing or removing an opposing party is a correction, and leaves the other parties' matches alone, unless one had only followed from a verdict that it ends. The holder of an open case may only add one. They're shown no namesakes, districts on file or matches, and keep the case during the review.
- A removed party was entered by mistake. They're no longer matched, found by a search or counted toward the eight, and make no conflict. They can't be put back, but can be added again as a new party, who is matched afresh.
- A removed party's unreviewed matches lapse. Those stay on both cases' screens, get a line in both histories, and hold nothing up. Their dismissed matches stay dismissed, even if the other party is corrected. A lapsed match still counts as a match when its other party is to be removed.
- Removing a party counts as hearing their own call, and not the other calls in their matches.
- A case that was saved with two people in one field, or against "Không rõ", keeps that as one opposing party's name until it's corrected.
- Two names are alike if they have the same family and given names, in either order, and one has all of the other's middle names. Accents, case, punctuation, and i or y are ignored. "H'Hen" counts both as one word and as two.
- Each way that a name counts, with or without its title, its brackets or its initials, is a reading. Two names are alike if any of their readings are, and a review's badges describe the closest two. That goes for the namesakes shown while typing, and for corrected names. Two names that agree only once each has lost a title, brackets or an initial are "Name shortened or reordered", whatever their accents.
- A bracket that's never closed runs to the end of the name. A digit isn't an initial, and nor is the first word after a title that has been left out.
- Words in brackets count toward the two that have to follow a title, so "Ông Hùng (chồng cũ)" finds "Hùng".
- A new or corrected name is compared with every call on file. An upgrade doesn't compare old calls with each other again.
- Birth years one apart count as close. A missing year or district rules nobody out. A district that only says that it isn't known is missing, whatever its accents, case or punctuation.
- A district may be written with or without "Quận", "Huyện" or its province. Two are similar if the number or the first two words of one come anywhere in the other, as in a whole address. Two that both go on after a comma, and differ there, are at most similar. Accents, case, punctuation and a word such as "Quận" or "TP" make no difference there either.
- A namesake with another birth year and another district isn't reviewed. Every other namesake is.
- A birth year can't be before 1900, or after the present year in Vietnam.
- A verdict is about two people, so it settles every match between them. It's refused if either has turned out to be in another case since the screen was drawn. A caller and one of their opposing parties can't be confirmed as one.
- A match stays settled only while verdicts that coordinators gave, and that still stand, settle it. Once "Review again" or a correction ends that, it goes back for review, with a line in both histories. A dismissal that a later confirmation overruled no longer stands. A removed party's matches stay as they are.
- Earlier releases didn't record which verdicts were given. So when a party is taken away from a person, that person's older dismissals go back for review. So do their older confirmations, apart from those that the history shows were given, and any that follow from those. The upgrade alone sends nothing back.
- If a match is confirmed after one adviser has taken both sides, it's recorded, and they at once lose whichever of the cases are still open. Closed ones stay as they are.
- A search of the cases ignores accents, punctuation, i or y, and all but its first 1,000 bytes. A word with an apostrophe counts as one word and as two, whether it's on file or searched for.
- The review screen shows the 100 oldest matches.
- Recording a call, or saving a change to it, counts as hearing from its caller, should that person become an adviser. Confirming or dismissing a match counts as hearing both of the calls shown, even if the verdict is taken back, but not the two people's other calls. Corrections and verdicts from before this rule don't count.
- The details that a correction replaces are no longer matched. Its line of history shows each party that it changed as they were before: name, birth year and district.
- A case that has been opened to everyone stays so if its caller is corrected.
- A correction is refused if its sender is made an adviser while it's on its way.
- An adviser who is refused a case isn't told that a conflict is the reason. They're only told that it's on hold if they could otherwise take it.
- The holder of an open case is offered all of the other advisers to pass it to, in order of name, whether or not they have a conflict. The list stays as it is while they choose.
- A pass is refused if the colleague has a conflict, is disabled or is no longer an adviser, or if the case has an unreviewed match. That goes for passing it back too. The holder is told that it didn't go through, in the same words whatever the reason.
- A colleague holds a case from the moment it's passed, and counts as having heard it even if they never open it. It's marked with whoever passed it last, for as long as it stays open with them. The history says who passed it to whom.
- An adviser is listed, and can be passed a case, from the moment they're invited. If the invitation is withdrawn, the case goes back to the queue, and its history still names them.
- Notes can't be edited. A closed case's adviser still holds it, and can read their notes.
- Notes don't follow a case to its next adviser. Otherwise a coordinator could read them by moving the case to an account of their own, and notes written under a conflict would pass it on.
- An adviser who is disabled or given another role loses their open cases, which go back to the queue. That includes one that they were taking, or being passed, at that moment.
- A canceled case's parties stay on file, and can still be matched.
- A returning caller may go to someone else if their adviser has a conflict or lost the case to one, has left, or has handed the case back or passed it on, or if a coordinator opens the case to everyone.
- A pass needn't go to another of a returning caller's advisers.
- An adviser who lost a case to a conflict has no claim on it afterward, even if the match is undone.
- A caller who has had several advisers is kept for the one on their latest case who can take the new one. A case that was passed on counts as the colleague's.
- Correcting a party sends all of that party's matches back for review, apart from those with a removed party. Taking back a confirmation sends back all of the left-hand party's confirmed matches, and taking back a dismissal sends back every match between the two people.
- Nothing that's typed is stored on the device, so the page asks before leaving a call, a correction or a note that hasn't been saved.
- Changing an address takes the account's password and a code that's mailed to the new address. The code lasts an hour. An address that another account has is refused, but only once its code has been entered, so that nobody can look for colleagues' addresses. The old address is told, and no longer signs in. Sign-ins that are under way go on.
- When a sign-in ends, an open screen hides its contents, and keeps what was typed for the same person's next sign-in on that screen. A reload, or someone else's sign-in, discards it.
- A hidden or signed-out screen shows nothing that was typed and nothing of any case, in any message or in its title. Its messages come back with it.
- Typing counts as using a sign-in, and a screen that only follows other people's changes doesn't. A screen that nobody has touched for an hour also hides by itself, as when it's offline, and comes back at a press if the server says that its sign-in has lasted. Time asleep counts, and it hides within five seconds of waking, or at the first click or key, which does nothing else. Signing in again in another tab doesn't bring it back.
- The page is in Vietnamese or English, by the browser's language or a link on the sign-in and account screens. Mail is in English.
