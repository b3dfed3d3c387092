# Reviews
Bugs 1 to 5 have since been fixed. The owner has answered the questions, and NOTES.md and README.md say what holds today.

## 2027-01-08, at 013d349
Two bugs, and some gaps for the owner to decide.

### Bugs, worst first
**1. A verdict that rested on a mistaken confirmation stands after that's taken back, so an adviser can take both sides with nobody having compared them.** Seen on the built server. Every district is Ba Vì.
1. Case 1 is from Trần Văn Hùng (1970), and Mai takes it. Case 2 is from another Trần Văn Hùng (1990). Case 3 is from Nguyễn Thị Lan, against Trần Văn Hùng, with no year. She means the first. There are three matches: 2–1, 3–2 and 3–1.
2. The coordinator confirms 2–1 by mistake.
3. They dismiss 3–2, since Lan's opponent isn't the young man on the card, which also says "Also in cases: 1". That settles 3–1 too.
4. They notice the mistake, press "Review again" on 2–1, and dismiss it.

*The right answer:* 3–1 goes back for review, and case 3 is held. It was only settled because cases 1 and 2 were thought to be one man, and SPEC.md says that a case with an unreviewed match can't be taken. The program does just that if Lan's call is recorded after step 2.

*What it did:* 3–1 stays "Judged to be different people", and nothing is left to review. Case 3 is ready, Mai is listed with no conflict, and she takes it while holding case 1. The same happens if step 4 starts with a correction to case 2's birth year.

A confirmation carries over too. Confirm 3–2 in step 3, and after step 4 Lan's opponent is confirmed as the man in case 1, and different from the one in case 2, which is the opposite of the only verdict that was given about him.

**2. A half-typed note stays readable on a screen that has hidden itself.** Seen in a scene, and in Chromium's picture of it.
1. Mai types "She hid the deed" as a new note on case 1, and doesn't add it.
2. She loses the case, to a late match that's confirmed, or by passing it on in another tab.
3. She leaves the screen for 62 minutes, during which it's offline, or her sign-in is in use in another tab.

*The right answer:* none of the note shows. README.md and NOTES.md say that a screen hides after an hour, even offline, since the computers are shared, and only its author may read a note.

*What it did:* under "This screen is hidden, because nobody has used it for an hour" it shows "This page has changed, and your text may not have been saved. You had typed: “She hid the deed”". Offline, that was still there after five hours. It does go if the screen is online when the sign-in ends.

### For the owner to decide
I tried each of these. They follow README.md and NOTES.md as they stand, but could hurt a caller.

In these, one adviser took both sides:
- **Should more ways of writing a name be matched?** None of these finds "Trần Văn Hùng": "Trần Văn Hùng - chồng cũ", the same with a comma or square brackets, "Chồng cũ (Trần Văn Hùng)" and "Ô. Trần Văn Hùng". Nor does "Cty TNHH Hòa Phát" find "Công ty TNHH Hòa Phát". README.md doesn't warn of the remarks or the companies. Its own examples are missed as it says: two titles, "Ông Hùng", a passport's order, Huỳnh for Hoàng, and two people in one field. Nothing prompts a coordinator to add those by hand.
- **Should two wards of one district count as alike?** Lê Nam (1970, "Xã Tản Lĩnh, Ba Vì") and Lê Nam (1972, "Xã Vân Hòa, Ba Vì") get no review.
- **Should reading a call count as hearing it?** An intake worker read Lan's question, was made an adviser, and took Hùng's case against her.
- **Should a replaced party still make a conflict?** A coordinator corrected both names in Mai's case to other people's, and Mai then took the old opponent's case against the old caller.
- **Is a warning enough against a second account?** One that's invited under another address has heard nobody.

And in these, nobody did:
- **Should a case be passed to someone who hasn't accepted their invitation?** The list doesn't mark them. Forty days later, with the invitation long expired, the case was still "Being advised", and in nobody's queue.
- **Should advisers' names have to differ?** Two with one name are identical choices in "Pass to a colleague". Anyone can take a colleague's name, and the history's old lines then show it too.
- **May an adviser work out that someone is on file?** Tú added Lan's name to his own case and handed it back, and it wasn't on his list to take. Mai's pass was refused once her client's opponent had called.
- **Is it enough for the host to encrypt the disk?** A note is plain text in the data folder.

### What else I tried, and found sound
- **On the built server:** a stranger's calls, and 60 races of two passes and two takes for the two sides of a dispute. A restart, a second server on the same data, and each data file cut short. Inviting or withdrawing a member, taking an invitee's address, and ADMIN_EMAIL set to an adviser's.
- **Odd input:** decomposed accents, invisible and control characters, names of punctuation alone, the longest names and districts, and extreme case numbers, places and pages.
- **Size:** one bank in 840 cases, with its district written in up to 120 ways. Taking back a verdict or correcting it takes 0.2 s with 6 ways, and 2.6 s with 120, during which other saves wait.
- **On the page:** Back with the pass dialog open and after a pass, a lost reply while the case is passed back, and typing while a note is being saved. A role changed or an account disabled in mid-note, someone else's sign-in on an expired screen, a correction in Vietnamese, and the search in "Add a match".

## 2027-01-08, a second review, at cd2b86a
Three more bugs, and more gaps for the owner to decide. They're numbered on from bugs 1 and 2, whose code hasn't changed.

### Bugs, worst first
**3. One click on a computer that has just woken keeps an adviser's notes on its screen for another hour, if it's offline.** Seen in Chromium, against the built server. I stood in for the sleep by moving the page's clock forward, and not its timers.
1. Mai has case 1 open, with the note "she hid the deed". She walks away, and the computer sleeps for 14 hours.
2. Someone wakes it, and it can't reach the server.
3. Three seconds later, they click anywhere on the page.

*The right answer:* the screen is hidden when it wakes, and a click doesn't bring it back. NOTES.md says that a screen that nobody has touched for an hour hides, even offline, and comes back only if the server says that its sign-in has lasted. Hers would have ended 13 hours before.

*What it did:* the note, the question and the phone number stayed readable. They were still there when I moved the clock on 55 minutes, and hid at 61. Without the click, the screen hides in about 20 seconds.

**4. A review says "Same district" of two different districts.** Seen on the built server, and in Chromium's picture of the review.
1. Record a call from Lê Văn Nam (1980, "Phường 5, Quận 3").
2. Record one from Lê Văn Nam (1980, "Phường 5, Quận Gò Vấp"), and open Matches.

*The right answer:* neither "Same district" nor "Strong match". NOTES.md allows a whole address, and these name different districts, so at most they're "Similar". The district is one of the two clues that SPEC.md gives a coordinator for telling namesakes apart, and a mistaken confirmation is where bug 1 starts.

*What it did:* "Strong match", with "Same name", "Same birth year" and "Same district", all green. The cards do show both addresses. It also calls each of these pairs the same district:
- "Thôn 2, Ba Vì, Hà Nội" and "Thôn 2, Krông Pắc, Đắk Lắk".
- "Hà Nội, Ba Vì" and "Hà Nội, Gia Lâm".
- "Châu Thành, Tiền Giang" and "Châu Thành, Tây Ninh".

**5. A search misses a name or a district whose apostrophe is left out.** Seen on the built server. Record a call from H'Hen Niê, of Cư M'gar, and search the cases for "HHen", or for "Cư Mgar".

*The right answer:* her case. NOTES.md says that a search ignores punctuation, and that "H'Hen" counts both as one word and as two.

*What it did:* it found nothing, though "H'Hen" and "H Hen" find her.

### For the owner to decide
I tried each of these too.
- **Should more ways of saying "I don't know" count as a missing district?** Mai held the case of Lê Nam (1970, Ba Vì). A call against Lê Nam (1972) got no review, and she took it, when its district was "chưa biết", "không nhớ", "ko rõ" or "Không rõ, Hà Nội". An empty district would have held it. README.md lists the four phrases that count, but the form doesn't say to leave the field empty. "Quận Ba" misses "Quận 3" in the same way.
- **Should a nickname in brackets find that nickname?** "Mạc Văn Tư (Tư Ếch)" doesn't find "Tư Ếch". Nor does "Võ" find "Vũ", or "Ngô Bá Khá 1970" find "Ngô Bá Khá".
- **Should a case go back to its adviser when a mistaken conflict is undone?** Tú had closed a caller's first case, and held her second. A mistaken confirmation took it from him, and was then taken back and dismissed. The case was no longer kept for him, his desk still said "Stop work", and Mai took it, without his notes. README.md allows that, since he has held the case before. It isn't among NOTES.md's reasons for a returning caller to go to someone else.
- **Should anyone be told that an adviser has advised both sides, if both cases are closed?** Confirming that match gives no warning to the coordinator or the adviser, and the history says only that it was confirmed.
- **Should "Stop work on case 1" say whose case that was?** The adviser can't open the case any more, so the number is all that they have. It shows only on their desk. On the case's own screen, they're told just that it "doesn't exist, or isn't open to you".
- **How does an adviser get a stolen account back?** With Mai's password, I moved her account to another address. A coordinator disabled it, as the mailed notice says to. Once it was enabled again, the thief signed in and she couldn't. Nobody can move it back, so she'd need a second account, which has heard nobody.
- **Should a coordinator be told that an invitation bounced?** The relay refused one, and only the server's log said so.
- **Should a search know that +84 is 0?** "0912345678" doesn't find "+84 912 345 678", nor the other way round.

### What else I tried, and found sound
- **In Chromium, on shared computers:** Escape, Back and Forward on a hidden screen, and a dialog left open under it. Signing out offline or in another tab, and Back afterward.
- **In Chromium, at work:** a double click or a second Enter on a verdict, and a double click on "Record the call". Back with the cancel, close, hand-back or add-a-party dialog open. Removing a middle row, correcting a case to no opposing party, and a correction made during someone else's. Composed Vietnamese typing, text that's too long, a note sent while the server is down, and seven screens at a phone's width.
- **Accounts:** 260 members, two coordinators demoting each other at once, and an address in other capitals. An old link or sign-in after a new password, a disabled invitee's link, and a new ADMIN_EMAIL.
- **Faults:** 12 kills while four clients added notes, and a data file that couldn't grow, lost nothing that had been acknowledged. Invitations outlasted a relay that was down, a restart, and a refused address among them.
- **Random work:** 12,500 steps of calls, stale and combined corrections, verdicts, reopenings and passes gave no server error, dropped no added party, and left the same matches after a restart.
- **Size:** 200 namesakes with 19,900 unreviewed matches, one caller in 400 cases, and 840 waiting cases against one bank. No query that I timed took a second.
