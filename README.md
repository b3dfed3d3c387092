# Never Both Sides

This is the intake desk of a legal aid hotline, as a web app in Vietnamese and English. It steers each caller to an adviser who hasn't already heard from the other side of the dispute.

An intake worker records the call, with up to eight opposing parties, or none. The app looks for namesakes, with and without accents, and a coordinator decides who is the same person. An adviser with no conflict then takes the case, writes confidential notes and closes it, and a returning caller is kept for the same adviser. An adviser who learns another opposing party's name adds it to their open case, and one who can't carry on passes the case to a colleague with no conflict. NOTES.md has the rules.

## Trying it
You need Stet, and Node 22.15 or later. Start the app from this folder:

    ADMIN_EMAIL=you@example.com ADMIN_PASSWORD=a-long-password stet run

It saves in data/, and prints each mail instead of sending it. The steps below assume an empty desk, and the page in English, which the sign-in screen has a link for.

1. Open http://127.0.0.1:8080, and sign in with that address and password. You're the first coordinator.
2. Go to **Team**, press **Invite someone**, and invite Mai, at mai@example.com, with the role **Adviser**. Invite Tú, at tu@example.com, in the same way.
3. Go to **New call**. Enter Nguyễn Thị Lan, 1975, Ba Vì as the caller, and Trần Văn Hùng, 1970, Ba Vì as the opposing party. Type any question, and press **Record the call**. That's case 1.
4. Record the other side's call, with Hùng as the caller and Lan as the opposing party. That's case 2, and both cases now say "Match to review".
5. Go to **Matches**, and press **Same person** on each of the two. Both cases now say "Needs an adviser".
6. Find Mai's invitation in the terminal, and open its link. Set a password, press **Sign in with it**, and sign in as mai@example.com. Her desk offers both cases.
7. Press **Take case 1**, and go back to **Desk**. Mai is no longer offered case 2.
8. Open Tú's link, and sign in as tu@example.com in the same way. He's offered case 2.

## What's proved, and what's only tested
SPEC.md makes three promises, and each is proved:
1. **No adviser takes both sides of a confirmed match,** even by taking two cases at once. They can't take a case, or be passed one, if they've heard a case from any of its opposing parties or against its caller, whenever that party was added. Nor do they keep an open case once a confirmed match shows such a conflict.
2. **A case with an unreviewed match can't be taken,** or passed on, whichever of its parties the match is about. Reading names, birth years and districts to find those matches is only tested.
3. **Only the adviser who holds a case can read its notes.** A saved note opens only for its author, while they're an adviser who holds the case, and no other code can open one. That no reply gives away a copy is only tested.

The *desk* is the intake workers and coordinators, and the *roster* is the app's list of current advisers. A case's *holder* is the adviser who has it open, or who closed it. Someone has *heard* a case if they've ever held it, recorded or corrected it, added a party to it, or decided a match about it.

### Also proved of every change
These rules are in src/proved_rules.stet and src/state_rules.stet.

**Cases.** An adviser gets a case in only two ways. They take a waiting one that isn't kept for someone else, or its holder passes them an open one, which then records who passed it. Only someone on the roster gets a case, and they keep no open case when they leave it. Only its holder closes a case, only the desk cancels a waiting one, and both are final. Only a coordinator opens a case to everyone.

**Calls.** Only the desk records or corrects a call, though the holder of an open case may add opposing parties to it. Correcting takes a coordinator once the case has had a holder, or if someone who is now on the roster has heard it. Adding or removing a party never moves a match onto another party.

**Namesakes.** Two alike parties in different cases are on file as one person, or else there's a match between those two people. The exceptions are a removed party, and a pair that an earlier release left uncompared, until either is corrected.

**Verdicts.** A match's parties are on file as one person exactly when it's confirmed. Only a coordinator confirms or dismisses a match, or makes it lapse. A removed party's matches are all dismissed or lapsed, and no other match is lapsed. Any other match stays dismissed only while a dismissal that was given about those same two people stands, unless an earlier release saved it.

**Records.** Only the holder of an open case adds a note to it, and no note is ever changed. No case, match, note or line of history is deleted, and no case forgets who has heard it. A correction can replace the question for good, but a party that it replaces stays in the case's history.

### Proved of the functions that decide
These claims are in src/access.stet, src/advising.stet, src/likeness.stet, src/opponents.stet, src/returning.stet and src/verdicts.stet.
- A caller's question and phone number open for the desk, and for an adviser only if they hold the case. No other code can open them.
- The checks for taking a case and for passing one on refuse nobody whom the rules above allow.
- A pass leaves the case open with the colleague who was chosen, or else is refused and changes nothing.
- A returning caller's waiting case is kept for an adviser who holds another of their cases, if there's one who can take it. That adviser has to be on the roster, have no conflict, and not have held this case before. It's no longer kept once it's opened to everyone, and its holder can pass it to someone new to the caller.
- Whoever confirms or dismisses a match is recorded as having heard both of its cases, and the verdict counts as given on no other match.
- Removing a party makes their unreviewed matches lapse, and changes no other match, and nobody else's identity. It's refused if they have a confirmed match, and takes a coordinator if they have any other.
- Whether two parties are alike doesn't depend on who called first. Putting a title before an untitled name of two or more words loses none of its matches.

### Where the proofs stop
- They take the app's word for which parties are alike. So they wouldn't notice a title that's missing from its list, or an accent, a bracket, an initial, a birth year or a district that's misread.
- They don't show that a confirmation which only followed goes back when it should. They take an earlier release's verdicts as they are.
- They find conflicts by a case's parties as they are now. A party who has been removed, or corrected to someone else, no longer makes one.
- They go by the role that a user had when their request arrived. They're about requests that finish, and rely on Stet's store.

### Checked as it runs, and not proved
- A start on another release's data checks that its matches agree with who is who, and that no open case has a conflict. It refuses to start otherwise, and it's proved that those checks are enough.
- A new person's id is checked to be unused, and whoever corrects a call or decides a match is checked to have no open case. The proofs about matches and conflicts rely on those.
- Each change checks that a case has up to eight opposing parties or says why it has none, that none of them is its caller, and that the history says who added or removed one.
- Each pass checks that the history says who passed the case to whom.
- Each change checks that a corrected party keeps no verdict, apart from those with a removed party, and that no match of a removed party changes. It also checks who may remove a party, however that's done.
- Each change checks that a verdict, however it's made, counts as hearing two calls that it's about, and that only a coordinator sets someone else's name.

### Only tested
- **Matching.** Tests cover how names, birth years and districts are read, that no needless match is suggested, and what a review's badges say. Random names are compared with a plain model, every title is tried before both names of a pair, and the ways of writing a name or a district are tried against each other.
- **Verdicts.** A verdict is saved as it was given, about the people whom the coordinator was shown. A match stays settled for just as long as given verdicts settle it, and each one that goes back gets its lines. Random reviews are compared with a model that remembers only those verdicts. Telling from the history which older confirmations were given is only tested too.
- **A day's work.** Only a chain of confirmed matches makes two parties one person, and nothing but the work named above counts as hearing a case. A returning caller goes to the latest of their advisers. An adviser who is disabled or given another role leaves the roster. An open case goes back to the queue only by its adviser's choice, their leaving or a conflict, and they're told of a conflict. Random days of calls, verdicts, notes, passes and changes of role are compared with a plain model.
- **Corrections.** A correction saves each row to the right party, leaves alone the verdicts that were given about the other parties, and drops nobody who was added after its form was opened. Nobody but a coordinator releases a held case by correcting one. The random days cover those too, apart from stale forms.
- **Passes.** Tests cover which colleagues a holder is offered, that every refused pass gets the same words, and that "Passed on by" shows for just as long as the case stays open with the colleague.
- **Access.** Tests cover which cases and routes each role can see, and that no reply gives away a note, a question or a phone number. They also cover changing an address, and the compiler checks that nothing calls Stet's function for setting someone else's.
- **Hidden screens.** A sign-in ends on time, and an open screen then hides and keeps its typing. It shows only its own words, whichever kind of message or dialog was up. That rests on site/style.css, which hides Stet's notices by their id. A computer's sleep is played by moving its clock and not its timers, and is followed by clicks, keys, Back, and a sign-in in another tab.
- **The page.** None of it is proved. Scenes cover races, stale screens, lost replies and crashes.
- **Upgrades.** An upgrade keeps every verdict, and finds every namesake that it did. test/upgrade.py starts the build on a short day's data from each earlier release.
- **Speed.** The app stays quick with 3,000 calls, with one opponent in 840 cases, or with two alike opponents in 420.

## How names are read
A name counts as it was typed, and in these other ways, which combine. It's always shown as it was typed.
- **Without its title.** The titles are ông, bà, anh, chị, em, cô, chú, bác, cụ, dì, cậu and thím, ignoring accents and case. A name that starts with one, followed by at least two words, counts both with and without that word, since it may be part of the name. So "Ông Lê Nam" finds "Lê Nam", and "Ông Thị Thu Hà" finds "Ông Thu Hà".
- **Without whatever is in round brackets,** if a word is left. So "Trần Văn Hùng (chồng cũ)" finds "Trần Văn Hùng".
- **Without any one-letter words between its first and last words.** So "Trần V. Hùng" finds "Trần Văn Hùng", and "Trần Minh Hùng" too.

A district that is just "không rõ", "không biết", "chưa rõ" or "unknown" counts as missing, whatever its accents, case or punctuation, so it rules nobody out. Other ways of saying so count as another district, so a district that isn't known is best left empty.

These may need a match added by hand, which a coordinator does with "Add a match", on the case's screen:
- A nickname or a misspelling.
- Another title, two titles in a row ("Bà cụ Nguyễn Thị Lan") or a given name alone ("Ông Hùng").
- A passport's order ("Van Hung Tran") or Huỳnh for Hoàng.
- A remark outside round brackets ("Trần Văn Hùng - chồng cũ"), or a name inside them ("Chồng cũ (Trần Văn Hùng)").
- An abbreviation, such as "Cty" for "Công ty".
- A ward or a province in place of a district, or two wards of one district.
- A district that's written with its apostrophe in one call and without it in another. A review takes "Cư M'gar" and "Cư Mgar" for different districts, though a search finds both.
- Two calls that were both recorded before the release that finds them alike. A new call finds old ones by today's rules, but old calls aren't compared with each other again.

Give each person a field of their own, since two in one field are read as one name. If there's nobody to name, choose "No opposing party" or "Name not known", which are never matched. A "Không rõ" that's typed as a name is still a namesake of every other. Older cases keep what was typed until they're corrected, and removing such a name takes a coordinator if it has a match.

## Limits and warnings
**Give each person only one account, ever.** A second account carries no conflicts over, so its owner could take the other side of their old cases. Everyone can change their own address on their account screen, with their password and a code that's mailed to the new one. If someone comes back after leaving, enable their old account. Nobody can change someone else's address, so whoever has lost both their password and their mailbox has to get the mailbox back. Nor can anybody move a stolen account back to its old address. Any coordinator can demote or disable another.

**A sign-in ends after an hour without use,** and after 12 hours at most, since the computers are shared. An open screen then hides its contents, and keeps what was typed for the same person's next sign-in there.

**Reading alone doesn't count as hearing a call.** So someone who only read one at the desk can take its other side once they're an adviser, and so can someone whose corrections and verdicts came before the app counted those.

**An adviser can work out that a match exists.** One who adds a party is shown no match, but a case that's on hold isn't on their list to take. That goes for a waiting case that they could see before, and for their own if they hand it back. A refused pass gives no reason either, but its holder can work out that the case is on hold, or that the colleague has heard its other side.

**Whoever can read the server's disk or its backups can read the notes.**

**No native speaker has checked the Vietnamese,** which is in site/catalogs/vi.json.

## The code
The server is in src/, the screens are in site/src/, and what both use is in share/. Start at src/case.stet, which has the saved rows, and src/state_rules.stet, which lists the rules that every change follows. AGENTS.md says what to keep in mind when you change them.

| Job | Files in src/ |
|-|-|
| Reading and comparing parties | spelling, names, districts, likeness and namesakes |
| Working out who is who | identity, verdicts, reopening and dividing |
| Recording and correcting calls | intake and opponents |
| Saying who may see or take a case | access, conflicts and returning |
| Advising | advising and notes |
| Stating and proving the claims | on_file, and the files that end in _lemmas |

Add `--watch` to `stet run` to see each edit as you make it. The page is then on port 8081, so change the port in any link that it prints. To check a change, run `stet prove --thorough` and `stet test --thorough --scripts`.

The page uses Stet's look, data table, combobox, dialogs, menus, toasts and icons. It leaves out tabs, since a case's parts are read together, and tooltips and shortcuts, since its few actions have labeled buttons. MultiSelect isn't used, since no field takes several values, and nor is sortable, since opposing parties stay in the order entered. A colleague is chosen by radio buttons and not the combobox, since a team is short enough to read.

## Putting it online
Stet's pages are experimental.

For a hosting service, run `stet release --verify --target x86_64-linux-gnu` and then `stet deploy docker`, which adds a Dockerfile and out/backup. Ship everything in out/, and give it these settings. `stet doc DEPLOY BACKUPS` has the rest.
- HOST=0.0.0.0 serves other machines, and PORT is 8080 by default. HOSTS lists the names that people call it by, separated by commas, such as notes.example.com or a router's nas.lan or nas.fritz.box. The server refuses any other, apart from an address or a local name such as localhost.
- STET_BEHIND_PROXY=https says that a proxy in front of it handles TLS. With no proxy, as on a local network, set it to `none`. Passwords and cookies then travel unencrypted.
- DATA is the folder that it saves in, which has to be on a disk that lasts. After the first start, set DATA_THERE=1, so that it won't start empty if that disk is missing. Back it up with `out/backup --from FOLDER --to NEW_FOLDER`, and never with cp.
- ADMIN_EMAIL and ADMIN_PASSWORD add a coordinator. Use an address that's yours, since its mail can reset the password. If no coordinator can sign in, a new address adds another. If that coordinator changes their address in the app, leave these settings as they are.
- SMTP is the mail relay's HOST:PORT, and SMTP_LOGIN is user:password@HOST if it needs a login. MAIL_FROM is the sender's address, and SITE_URL is where a mail's links lead.

**Encrypting the disk and the backups is the host's job.** The app encrypts nothing that it saves, not even notes.
