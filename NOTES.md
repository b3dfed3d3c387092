# Notes

## Rules that always hold
Comments in src/ cite these by number.

### Conflicts
1. **No adviser takes both sides.** They never take a case, or are passed one, if they've heard a call from any of its opposing parties, or a call against its caller. That holds whenever the party was added, and if two cases reach them at once. If a confirmed match shows such a conflict later, the match is recorded, and they at once lose whichever of the cases are still open. Closed ones stay as they are.
2. **The desk never forgets who has heard a call.** Each of these counts as hearing it:
   - Holding its case, even one that they've since closed, handed back or passed on, or that they were passed and never opened.
   - Recording it, or saving a change to it. Removing a party counts for that party's own call, and not for the other calls in their matches.
   - Confirming or dismissing a match that shows it, even if the verdict is taken back. That doesn't count for the two people's other calls.
3. **An unreviewed match holds a case.** No case is taken or passed on while a match about its caller or any of its opposing parties is unreviewed, and only a coordinator can release it.

### Matches
4. **Only a coordinator decides a match.** Adding, changing or removing one party never moves a match or a verdict onto another.
5. **Two parties in a confirmed match are one person,** and so is anyone confirmed to be either of them. A caller is never the same person as one of their opposing parties, so a confirmation that would make them so is refused.
6. **A match stays settled only while verdicts that coordinators gave, and that still stand, settle it,** unless an earlier release left it so. Otherwise it goes back for review, with a line in both histories. So no case is free to take because of a verdict that nobody gave about those two people.
   - Correcting a party sends back all of that party's matches.
   - "Review again" on a confirmation sends back all of the left-hand party's confirmed matches. On a dismissal, it sends back every match between the two people.
   - Any match that only followed from those goes back with them. A dismissal that a later confirmation overruled no longer stands.
   - Earlier releases didn't record which verdicts were given. So when a party is taken away from a person, that person's older dismissals go back. So do their older confirmations, apart from those that the history shows were given, and any that follow from those.
   - A removed party's matches never go back (rule 10).
7. **No namesake is overlooked.** Two alike parties in different cases are one person, or are put before a coordinator, unless an earlier release left them uncompared or one has been removed. That includes the parties of a canceled case.
8. **A title loses no match.** That goes for any of README.md's titles before an untitled name of two or more words, whichever call came first.
9. **No new release makes a pair of alike names unlike, or changes a saved verdict.**

### Corrections
10. **Removing a party is final.** It's meant for one who was entered by mistake.
    - Nobody removes a party who has a confirmed match, and only a coordinator removes one who has any other, even a lapsed one.
    - They're no longer matched, found by a search or counted toward the eight, and make no conflict. They can be added again as a new party, who is matched afresh.
    - Their unreviewed matches lapse. Those stay on both cases' screens, get a line in both histories, and hold nothing up.
    - None of their matches is decided or reopened, so a dismissed one stays dismissed even if its other party is corrected.
11. **Every change to a case's parties is in its history,** which only the desk sees. A line says who added or removed a party. A correction's line has the old name, birth year and district of each party that it changed, and those are no longer matched.
12. **No correction drops a party that someone else added after its form was opened.**

### Cases
13. **A case has one adviser at a time,** who took it themselves or was passed it by the one before.
    - Only that adviser can pass it on, and only while it's open. They're offered all of the other advisers, in order of name, whether or not those have a conflict. The list stays as it is while they choose.
    - A pass is refused if it would break rule 1 or 3, or if the colleague is disabled or is no longer an adviser. That goes for passing it back too. Nothing changes then, and the holder is told that it didn't go through, in the same words whatever the reason.
    - Otherwise the colleague holds the case from that moment. It's marked with whoever passed it last, for as long as it stays open with them, and the history says who passed it to whom.
14. **A returning caller's case is taken from the queue only by the adviser it's kept for.** That's the holder of the caller's latest case who can take the new one, so a case that was passed on counts as the colleague's.
    - It isn't kept for an adviser who has a conflict or has left. Nor is it kept for one who has handed it back, passed it on or lost it to a conflict, even if that match is undone.
    - It's kept for nobody once a coordinator opens it to everyone, even if its caller is then corrected.
15. **No case, match, note or line of history is ever deleted,** no note is edited, and no closed or canceled case comes back.

### Who may see and do what
16. **Each role has its own work.** Nobody joins without an invitation, and anyone else sees nothing.
    - An intake worker records calls, corrects them until an adviser has heard them, cancels a case that is waiting, and sees every case and who may take it.
    - A coordinator does all that, corrects any case, decides matches, opens a returning caller's case to everyone, and manages the team.
    - An adviser sees the cases that they hold or may take. They take a case, write notes on it, add opposing parties to it while it's open, and close it, hand it back or pass it to a colleague.
17. **Nobody reads or writes a case's notes but the adviser who holds it,** not even a coordinator. A closed case's adviser still holds it, and can read their notes. Notes don't follow a case to its next adviser. Otherwise a coordinator could read them by moving the case to an account of their own, and notes written under a conflict would pass it on.
18. **No adviser reads a caller's question or phone number without holding the case.**
19. **Nobody changes anyone's address but their own.** An account keeps its cases, notes and conflicts under a new address.
20. **No sign-in lasts more than an hour without use, or more than 12 hours in all.** Typing counts as use, and a screen that only follows other people's changes doesn't.
21. **Nothing confidential can be read on a screen that has gone an hour untouched, or whose sign-in has ended.** It hides, and shows nothing that was typed and nothing of any case, in any message or in its title.
    - An untouched screen hides by itself, even offline. Time asleep counts, and it hides within five seconds of waking, or at the first click or key, which does nothing else.
    - It comes back, with its messages and what was typed, at a press if the server says that its sign-in has lasted, or else at the same person's next sign-in on that screen. Signing in again in another tab doesn't bring it back.
    - A reload, or someone else's sign-in, discards what was typed.

## Other rules

### Recording and correcting a call
- Opposing parties stay in the order entered. "No opposing party" or "Name not known" is dropped once a party is added, and removing the last party takes that choice again.
- A birth year can't be before 1900, or after the present year in Vietnam.
- A new call's form counts each party's namesakes as they're typed, and lists three of them, the likeliest and then the newest first.
- A district's field suggests those on file that start with what's typed, each as it was last spelled. An empty field suggests nothing.
- Adding, changing or removing an opposing party is a correction, and leaves the other parties' matches alone unless rule 6 sends one back. The holder of an open case may only add one. They're shown no namesakes, districts on file or matches, and keep the case during the review.
- A correction is refused if its sender is made an adviser while it's on its way.
- Nothing that's typed is stored on the device, so the page asks before leaving a call, a correction or a note that hasn't been saved.

### Comparing parties
- Two names are alike if they have the same family and given names, in either order, and one has all of the other's middle names. Accents, case, punctuation, and i or y are ignored. "H'Hen" counts both as one word and as two.
- Each of README.md's ways of reading a name is a *reading*. Two names are alike if any of their readings are, and a review's badges describe the closest two. That goes for the namesakes shown while typing, and for corrected names. Two names that agree only once each has lost a title, brackets or an initial are "Name shortened or reordered", whatever their accents.
- A bracket that's never closed runs to the end of the name. Words in brackets count toward the two that have to follow a title, so "Ông Hùng (chồng cũ)" finds "Hùng".
- A digit isn't an initial, and nor is the first word after a title that has been left out.
- A district may be written with or without "Quận", "Huyện" or its province. Two are similar if the number or the first two words of one come anywhere in the other, as in a whole address. Two that both go on after a comma, and differ there, are at most similar. Accents, case, punctuation and a word such as "Quận" or "TP" make no difference there either.
- Birth years one apart count as close, and a missing year or district rules nobody out. A namesake with another birth year and another district isn't reviewed. Every other namesake is.
- Parties of one case aren't matched with each other, though two of its opposing parties may turn out to be one person. Being named together is no conflict.

### Reviews
- The review screen shows the 100 oldest matches. A review names all of a caller's opponents, and says that the two sides' opponents look alike if any pair does.
- A verdict is about two people, so it settles every match between them. It's refused if either has turned out to be in another case since the screen was drawn.

### Lists and searches
- Lists show a case's first opposing party, and how many more it has.
- A search of the cases ignores accents, punctuation, i or y, and all but its first 1,000 bytes. A word with an apostrophe counts as one word and as two, whether it's on file or searched for.
- A search for digits alone finds the case with that number. Four or more also find a phone number that has them.

### Advisers and accounts
- An adviser who is refused a case isn't told that a conflict is the reason. They're only told that it's on hold if they could otherwise take it.
- An adviser is listed, and can be passed a case, from the moment they're invited.
- An adviser's open cases go back to the queue if they're disabled or given another role, or their invitation is withdrawn. That includes one that they were taking, or being passed, at that moment. The history still names them.
- The code for changing an address lasts an hour. An address that another account has is refused, but only once its code has been entered, so that nobody can look for colleagues' addresses. The old address is told, and no longer signs in. Sign-ins that are under way go on.
- The page's language is the browser's, or is chosen by a link on the sign-in and account screens. Mail is in English.
