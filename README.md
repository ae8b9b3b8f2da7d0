# Domain Disputes Desk

A complaints desk for domain names, where both sides have a say in who hears the case.

A trademark owner files a complaint, a case officer serves it, and the domain's holder responds. The officer offers both sides the same five panelists, and each side strikes out up to two and ranks the rest in private. When both lists are in, or the deadline passes, the desk names the best candidate. Nobody but its author reads a list, not even the officer. The officer asks that person, and confirms them once they accept. If they decline, don't answer or have a conflict of interest, the officer gets the next name. The panelist signs in, reads the papers and has 14 days to decide. For one with no email address, the officer confirms them and enters the decision. If the panelist withdraws, the same lists name the replacement. An officer who is picking five is shown who has fallen through before, and who did so in a case with one of the same sides. The desk also keeps each case's evidence and history, mails people when it's their turn, and warns the officer if a side may be missing the case, or a panelist's account is disabled.

NOTES.md has the rules.

## Starting it

    ADMIN_EMAIL=you@example.com ADMIN_PASSWORD=a-long-password stet run --watch

Open http://127.0.0.1:8081, sign in as that admin, who is also a case officer, and add at least five panelists. To play the two sides and a panelist, create three more accounts in other browsers, the last with an address that you put on the roster before the offer. `stet run` prints each mail, including the code to join. It needs Node 22.15 or later.

    stet prove              # proves the claims
    stet test --scripts     # runs the tests, some of them in Chromium
    stet accept             # records the saved types, after they change

## What's proved

The proofs are about what the server saves and sends. Apart from the time left, the page is only tested. The proofs know a person by their address or their roster entry. Telling that two spellings are one address, and finding the account at an address, are only tested, and nothing proves that two roster entries are different people.

**The choice** (src/choice.stet), for every pair of lists:
- Of those who aren't struck or ruled out, it names the one with the lowest combined rank, and a tie follows the order of the offer. A missing list adds nothing. It names nobody only if nobody is left.
- Strikes alone can't leave nobody. Nobody is named while there's someone left whom both sides put higher. The two sides count equally, and if one is silent, the other's first choice is named first.

**Every change that the server can save** (src/rules.stet). These are also checked as it runs.
- Nobody files a complaint while they have 50 waiting to be served.
- A complaint isn't served while a side's account is disabled, or an invitation is holding their address.
- The first offer comes after service, and after a response or the time for one. A new deadline is in the next 90 days.
- Every service and every offer gives at least 24 hours, and the time to respond is never brought forward.
- An offer is of people on the roster who are taking cases, starts with its lists open and empty, and never changes. A new five are offered only when the lists have nobody left, and none of them was offered in that case before.
- No candidate's address is a side's, the officer's or one from an earlier offer. Nobody takes over a case in which their address was offered.
- Only a side itself changes its list, and not once both are in or the deadline has passed. That deadline only moves later, and only while the lists are open.
- Only the person whom the closed lists name is appointed, and never someone who was struck or ruled out. Only the person who is named, asked or appointed can be ruled out, and that's for good. A panelist stays until they withdraw.
- Only the person who is named is asked, and only once. They can be passed over for not answering only after 72 hours, and only if they haven't accepted.
- A panelist who had an address when they were offered is appointed only after accepting, and nobody else accepts, declines or decides for them.
- A new appointment's decision is due in 14 days. That date only moves later, and within the next 90 days.
- A new decision denies the complaint or grants the remedy asked for. A panelist's own is saved with its reasons, which never change.
- Each change of officer, appointment, ruling out and withdrawal adds its entry to the history, with the true time, and no such entry is added without it. An officer's entry has their address.
- A complaint is filed under its author's own address, only the holder responds, and each side adds only its own evidence. None of those, and no entry in a history, is changed or removed. A response and a closing have the true time.
- Only officers change the roster, and not while they're a party to an open case.
- An officer changes a case only if it's theirs, or by taking it over. Its panelist can only answer, withdraw or decide.
- The holder isn't swapped after a response or an offer. A case isn't decided without a panelist, and once it's closed, neither it nor its lists, response or evidence change.

**A party to an open case can't change the accounts of the others in it, or of a panelist** (src/main.stet, src/access.stet). Even as an admin, they can't disable, invite or uninvite the other side, the officer, any of the current five or anyone whose address is on the roster, or change their role. That other officers can is only tested. The holder counts from when the complaint is served.

**What people are shown is what happens** (src/fairness.stet). It's only tested that an officer can open their case, that it shows the right stage, and that it shows when a panelist has accepted.
- While an open case shows its lists as closed, its officer is shown exactly whom the saved lists name, or who is appointed, or that nobody is left. They're also shown who among those five was ruled out or withdrew, and why.
- An open case warns its officer of a panelist exactly while the one who is shown as named or appointed has a disabled account at the address that was offered. The same note where they pick five is only tested.
- The officer can record a conflict for the person who is named, and ask them if they have an address. The officer can confirm them if they have none, or are shown as having accepted. Each of those is saved for that same person. (The proof of confirming assumes that nobody else has an open request, which the rules above ensure.)
- The officer can record a withdrawal. The next name is then from the same lists, with that person ruled out.
- Whoever has been asked can accept or decline for as long as the request stands, even after the 72 hours, and that's saved as it was sent.
- A panelist's decision is accepted, however late, exactly when they're appointed, the case is open and it fits the remedy. They and everyone who can open the case are then sent its outcome and its reasons.
- While its case shows the lists as open, a side's list is accepted and saved as it was sent.
- The history shows both sides the name and the time for every change of officer, appointment and withdrawal. The words that say which it was are only tested.

**Counts and flags are true** (src/offers.stet, src/fairness.stet):
- An officer who is picking five is shown everyone who is taking cases and hasn't been offered in this one, whatever their counts and flags. Finding who has been offered is only tested, and so is sending an offer with a flagged person in it.
- Each count is exactly how often that happened to that panelist, in any round. Withdrawals are counted from every case. Conflicts, declines and missed answers are counted only from that officer's own cases.
- Each counted conflict, decline or withdrawal has one flag if its case shares a side with this one, and nothing else is flagged. A flag has that case's reference and what happened, and the reason if the case is that officer's. Flags come newest case first. That this is also highest reference first is only tested.

**The time left** (site/src/deadlines.stet) is rounded to the nearest day exactly when it's 48 hours or more. Its words, and its keeping up with the clock, are only tested.

**What's private stays so** (src/privacy.stet, src/strangers.stet). The case's officer here is whoever has it now, so a colleague who takes it over sees all that they saw.
- What's in a list makes no difference to what anyone but its author is sent for a case, its warnings, a list of cases or picking five. The one exception is that the case's officer is told who is named, and whether that person's account is disabled, or that nobody is left, once the lists have closed and while there's no panelist.
- A conflict, a request, its answer or the lack of one makes no difference to what anyone but the case's officer is sent for that case, its warnings, its row in the docket or a side's list, or counts and flags. This is proved for the current five, and not for earlier ones once a new five are offered. The sides do see who is appointed, when, and whether a new five are offered, and can guess something from those.
- In any round, only the case's officer is told who is named or given a reason in the history. Another officer's counts and flags have only its withdrawals, with no reason.
- A case's screen gives the current five's addresses to nobody but its officer, and gives a side no warnings. Another officer is warned only that the case needs a new officer.
- A panelist has a screen of their own. Anyone who isn't asked or appointed in a case, even a side or an officer, is told that there's no such case if they try to open that screen, accept, decline, withdraw or decide. Nor is the case on their list as a panelist. That includes a panelist who has withdrawn.
- That screen has the papers only for whoever is appointed. The other candidates, the lists, the history, who was ruled out and the officer's closing note make no difference to it.
- Each side can open its case. Someone who is neither a side nor an officer is refused as if there were no such case, by each of the 18 calls for sides and officers that src/strangers.stet lists. That goes for a panelist too, except that whoever is appointed gets the evidence.
- A side's list of cases has only their own, and only an officer gets the docket.

The proofs rely on Stet's store and sign-in, and on the server's clock. "Accepted" and "can" mean that the desk's own code doesn't refuse, so a full disk still could. The proofs about replies cover today's calls, and a new one has to be added to them. For the warnings, that the server fetches the right cases and accounts to work from is only tested. No proof covers a panic, or how long a reply takes.

## What's checked or only tested

Each save is checked for these: a list strikes at most two and ranks the rest once, an offer is five different people, nobody is given the name or the address of another entry on the roster, a case doesn't move on from a missed deadline for the lists without recording it, nobody has two places in a case, no account changes its address, and only an admin makes an officer or an admin. A new release also checks, as it starts, that there's no list for an offer that hasn't been made.

The rest is only tested:
- That the other fair requests are accepted and save what was sent, including the order of an offer. So are races, lost replies, restarts and a failing disk.
- That no other reply or refusal gives away a list, a conflict or a request. src/privacy.tests plays scenes with two different lists, through withdrawals, a second five and a closed case, and compares what the officers are sent too.
- That a stranger, or a panelist who isn't appointed, is refused the upload and the download of evidence. The download's check of who is asking is proved, but not the route that calls it.
- That each form takes the address that was typed, which is tested in Chromium, and that mail goes only there.
- That an unsent complaint, response or decision is kept as its form says, and leaves nothing in the browser for the next person.
- That each missed deadline is in the history just once, however soon someone acts, and which names count as the same.
- That a holder or a panelist gets their cases however their address is spelled, that a panelist's list leaves none out, and that a closing from an old screen is refused.
- That the officer has each of the other warnings just while it's true, and that a departed officer's cases are on the others' To do. It's proved only that each new service starts as unmailed.
- The reading of a domain name, the docket's order and counts, when a case is on its officer's To do, where the due date is shown, the history's other entries, the mail and who gets it, the reminders and all of the page.

## Limits

- **The desk can't tell that two addresses are one person,** and the proofs are about accounts. So officers and admins are trusted not to run their own case from a second address, and not to invent conflicts. The history shows both sides each deadline and who has had the case, but not the conflicts.
- **The names that come up hint at the lists.** Whoever is named wasn't struck, and if only one side sent a list, the names come in its order.
- **An officer's counts and flags leave out other officers' conflicts, declines and missed answers,** and the reasons for their withdrawals, since only a case's officer may know those. So a panelist who shows nothing may still have fallen through, and the screen says so.
- **Officers are trusted with the roster's addresses.** The desk can't tell whether one is really that panelist's, and an officer decides for a panelist who was offered with none.
- **An address that's added to the roster after an offer doesn't count in that case.** So that panelist can't be asked there or sign in to it, and an officer who was offered with no address can still take the case over.
- **A panelist isn't mailed when their request ends, or when the officer records their withdrawal.** The officer has to tell them.
- **An officer can read the roster and People, even as a party.** So they can see the candidates' addresses there, and may guess at a request when one of them joins.
- **An unsent complaint, response or decision is kept only in the browser where it was typed,** and only while that sign-in lasts, which is at most 30 days. It's erased if its author signs out or is signed out, as by a new password or being disabled, if someone else signs in there, or if the browser's data is cleared. Cancel erases a complaint too. Each form says so under its field. Until then, whoever can use that browser is signed in as its author.
- **Some addresses that earlier releases saved need a look.** Chromium saved ann@straße.de as ann@strasse.de, and did the like with ς and invisible joiners, and the desk can't tell what was meant. So correct such a service or roster entry, and whoever joined that way signs in as ann@strasse.de. Other browsers left bo@müller.de as it was. If that left one holder with an account or a service under each spelling, a case whose spelling isn't their account's warns that they haven't joined. Serving it again mends that, which can only be done before the offer. A domain with an emoji has to be typed in its xn-- spelling.
- **Two roster entries that were already saved with one name or address stay,** and can be offered together until an officer corrects one. Letters that only look alike, such as a Latin and a Cyrillic a, still make two names.
- **An invitation holds a panelist's address if it was sent before its sender became a party,** or before the address was on the roster. The panelist can accept it for a week, and the officer is warned only if it's disabled.
- **A mail that bounces after the relay took it isn't noticed.** The officer's warning ends when the relay accepts it.
- **The "www." rule is a guess.** It knows seven endings like co.uk, so www.me.uk is still filed as me.uk, and www.co.de keeps its "www." whether or not that's part of the name.
- Someone who makes dozens of accounts could fill a small server with complaints, at up to 8 MB an account, and responses and lists would then be refused while deadlines run.
- Whoever runs the server can read its files, including the lists.

## Finding your way

- src/records.stet and src/state.stet are what's saved, and src/access.stet says who may see and do what. Most other files in src/ export one feature's queries and mutations, and src/cast.tests has the people whom the tests are about.
- src/privacy.stet, src/strangers.stet and src/fairness.stet hold only proofs.
- site/ is the page. Its main screen is site/src/case/screen.stet, and a panelist's is in site/src/panel/, with src/panel.stet behind it.
- share/ is what both use, and package.stet limits what they can reach.

The page uses Stet's look, data_table, sortable, uploads, drafts, icons, avatar, dialog, toasts, tabs, menus and relative_time, though it words 48 hours or more itself, since relative_time rounds down to weeks or months. It leaves the combobox's MultiSelect, since an officer needs to read each panelist's background and workload while picking five, and tooltips, since hints are written out where a phone shows them too.

## Putting it online
Stet's pages are experimental.

For a hosting service, run `stet release --verify --target x86_64-linux-gnu` and then `stet deploy docker`, which adds a Dockerfile and out/backup. Ship everything in out/, and give it these settings. `stet doc DEPLOY BACKUPS` has the rest.
- HOST=0.0.0.0 serves other machines, and PORT is 8080 by default. HOSTS lists the names that people call it by, separated by commas, such as notes.example.com or a router's nas.lan or nas.fritz.box. The server refuses any other, apart from an address or a local name such as localhost.
- STET_BEHIND_PROXY=https says that a proxy in front of it handles TLS. With no proxy, as on a local network, set it to `none`. Passwords and cookies then travel unencrypted.
- DATA is the folder that it saves in, which has to be on a disk that lasts. After the first start, set DATA_THERE=1, so that it won't start empty if that disk is missing. Back it up with `out/backup --from FOLDER --to NEW_FOLDER`, and never with cp.
- ADMIN_EMAIL and ADMIN_PASSWORD add an admin. Use an address that's yours, since its mail can reset the password. Any admin can demote or disable any other. If no admin can sign in, a new address adds another.
- SMTP is the mail relay's HOST:PORT, and SMTP_LOGIN is user:password@HOST if it needs a login. MAIL_FROM is the sender's address, and SITE_URL is where a mail's links lead. Without mail nobody can join, and no holder hears of a complaint.
