# Reviews

## 2027-01-08, at 013d349
Two bugs, and some gaps for the owner to decide.

### Bugs, worst first
**1. A verdict that rested on a mistaken confirmation stands after that's taken back, so an adviser can take both sides with nobody having compared them.** Seen on the built server. Every district is Ba Vì.
1. Case 1 is from Trần Văn Hùng (1970), and Mai takes it. Case 2 is from another Trần Văn Hùng (1990). Case 3 is from Nguyễn Thị Lan, against Trần Văn Hùng, with no year. She means the first. There are three matches: 2–1, 3–2 and 3–1.
2. The coordinator confirms 2–1 by mistake.
3. They dismiss 3–2, since Lan's opponent isn't the young man on the card, which also says "Also in cases: 1". That settles 3–1 too.
4. They notice the mistake, press "Review again" on 2–1, and dismiss it.

*The right answer:* 3–1 goes back for review, and case 3 is held. It was only settled because cases 1 and 2 were thought to be one man, and SPEC.md says that a case with an unreviewed match can't be taken. The program does just that if Lan's call is recorded after step 2.

*What it did:* 3–1 stays "Judged to be different people", and nothing is left to review. Case 3 is ready, Mai is listed with no conflict, and she takes it while holding case 1. The same happens if step 4 starts with a correction to case 2's birth year.

A confirmation carries over too. Confirm 3–2 in step 3, and after step 4 Lan's opponent is confirmed as the man in case 1, and different from the one in case 2, which is the opposite of the only verdict that was given about him.

**2. A half-typed note stays readable on a screen that has hidden itself.** Seen in a scene, and in Chromium's picture of it.
1. Mai types "She hid the deed" as a new note on case 1, and doesn't add it.
2. She loses the case, to a late match that's confirmed, or by passing it on in another tab.
3. She leaves the screen for 62 minutes, during which it's offline, or her sign-in is in use in another tab.

*The right answer:* none of the note shows. README.md and NOTES.md say that a screen hides after an hour, even offline, since the computers are shared, and only its author may read a note.

*What it did:* under "This screen is hidden, because nobody has used it for an hour" it shows "This page has changed, and your text may not have been saved. You had typed: “She hid the deed”". Offline, that was still there after five hours. It does go if the screen is online when the sign-in ends.

### For the owner to decide
I tried each of these. They follow README.md and NOTES.md as they stand, but could hurt a caller.

In these, one adviser took both sides:
- **Should more ways of writing a name be matched?** None of these finds "Trần Văn Hùng": "Trần Văn Hùng - chồng cũ", the same with a comma or square brackets, "Chồng cũ (Trần Văn Hùng)" and "Ô. Trần Văn Hùng". Nor does "Cty TNHH Hòa Phát" find "Công ty TNHH Hòa Phát". README.md doesn't warn of the remarks or the companies. Its own examples are missed as it says: two titles, "Ông Hùng", a passport's order, Huỳnh for Hoàng, and two people in one field. Nothing prompts a coordinator to add those by hand.
- **Should two wards of one district count as alike?** Lê Nam (1970, "Xã Tản Lĩnh, Ba Vì") and Lê Nam (1972, "Xã Vân Hòa, Ba Vì") get no review.
- **Should reading a call count as hearing it?** An intake worker read Lan's question, was made an adviser, and took Hùng's case against her.
- **Should a replaced party still make a conflict?** A coordinator corrected both names in Mai's case to other people's, and Mai then took the old opponent's case against the old caller.
- **Is a warning enough against a second account?** One that's invited under another address has heard nobody.

And in these, nobody did:
- **Should a case be passed to someone who hasn't accepted their invitation?** The list doesn't mark them. Forty days later, with the invitation long expired, the case was still "Being advised", and in nobody's queue.
- **Should advisers' names have to differ?** Two with one name are identical choices in "Pass to a colleague". Anyone can take a colleague's name, and the history's old lines then show it too.
- **May an adviser work out that someone is on file?** Tú added Lan's name to his own case and handed it back, and it wasn't on his list to take. Mai's pass was refused once her client's opponent had called.
- **Is it enough for the host to encrypt the disk?** A note is plain text in the data folder.

### What else I tried, and found sound
- **On the built server:** a stranger's calls, and 60 races of two passes and two takes for the two sides of a dispute. A restart, a second server on the same data, and each data file cut short. Inviting or withdrawing a member, taking an invitee's address, and ADMIN_EMAIL set to an adviser's.
- **Odd input:** decomposed accents, invisible and control characters, names of punctuation alone, the longest names and districts, and extreme case numbers, places and pages.
- **Size:** one bank in 840 cases, with its district written in up to 120 ways. Taking back a verdict or correcting it takes 0.2 s with 6 ways, and 2.6 s with 120, during which other saves wait.
- **On the page:** Back with the pass dialog open and after a pass, a lost reply while the case is passed back, and typing while a note is being saved. A role changed or an account disabled in mid-note, someone else's sign-in on an expired screen, a correction in Vietnamese, and the search in "Add a match".
