# Domain Disputes Desk

This is a web app for handling complaints about domain names, in which both sides have a say in who hears their case.

A trademark owner files a complaint, and whoever holds the domain name responds. A case officer then offers both sides the same five panelists, who are the people that could decide the case. Each side strikes out up to two of them and ranks the rest. Nobody else can read that list, not even the officer.

When both lists are in, or their deadline passes, the desk names the panelist with the lowest combined rank. If that person declines, doesn't answer, has a conflict of interest or withdraws, the same lists name the next.

The desk also keeps each case's evidence and history, and mails people when it's their turn. It warns the officer when someone may be unable to get in, and shows which panelists have fallen through before. NOTES.md has all of the rules.

## Starting it

You need Stet, and Node 22.15 or later. Run this in the project's folder, and then open http://127.0.0.1:8081.

    ADMIN_EMAIL=admin@example.com ADMIN_PASSWORD=a-long-password stet run --watch

That creates an admin, who is also a case officer. No mail is sent. Each one is printed in the terminal instead, including the code that a new person needs in order to join.

## One case, from complaint to decision

This example starts from a desk with no data. You play four people: the admin, Cora who complains, Hal who holds the name, and Ben who decides. To become the next person, choose "Sign out" from the menu at the top right. Everyone but the admin first has to press "Create an account", choose a password, and enter the code from the terminal. At each step the case is on that person's first screen, where its name opens it. Say yes whenever the desk asks you to confirm.

1. **Cora files a complaint.** Join as cora@example.com, and press "File a complaint". Enter larkspur-tea.shop as the domain name, LARKSPUR as the trademark, and any grounds. Press "File the complaint".
2. **The admin fills the roster.** Sign in as admin@example.com. Under "Panelists", add Amara, Ben, Chen, Dara and Elif. Give Ben the email address ben@example.com, and leave the other fields empty.
3. **The admin serves the complaint.** Under "Cases", open the case and press "Take this case". Enter Hal and hal@example.com as the holder, and press "Serve the complaint".
4. **Hal responds.** Join as hal@example.com, open the case, write anything, and press "Send the response".
5. **The admin offers five.** Open the case and press "Choose the five". Add Amara, Ben, Chen, Dara and Elif in that order, and press "Send the offer".
6. **Each side sends its list.** As Cora, strike Dara, move Chen to the top, and press "Send my list". As Hal, strike Amara, move Elif above Dara, and send that. The two lists now give these ranks, though the desk shows this table to nobody.

   | Candidate | Cora's rank | Hal's rank | Combined |
   |-|-|-|-|
   | Amara | 2 | struck | |
   | Ben | 3 | 1 | 4 |
   | Chen | 1 | 2 | 3 |
   | Dara | struck | 4 | |
   | Elif | 4 | 3 | 7 |

7. **The desk names Chen,** whose 3 is the lowest. As the admin, open the case and press "Confirm the appointment". Chen has no email address, so the desk doesn't ask him first.
8. **Chen withdraws, and the desk names Ben,** whose 4 is the lowest that's left. To see that, press "Record a withdrawal" and give a reason. Ben has an address, so he has to accept. Press "Ask them".
9. **Ben accepts.** Join as ben@example.com, open the request, tick the declaration, and press "Accept".
10. **The admin appoints Ben.** Open the case and press "Confirm the appointment". He now has 14 days.
11. **Ben decides.** Open the case, choose "The name is to be transferred", give your reasons, and press "Send the decision". The case is now closed, and Cora and Hal can both read the decision.

A tie would have gone to whoever was offered first, and a side that sent no list would have counted as having no preference.

## Limits

- **The desk can't tell that two addresses are one person,** and the proofs are about accounts. So officers and admins are trusted not to run their own case from a second address, and not to invent conflicts. The history shows both sides each deadline and who has had the case, but not the conflicts.
- **The names that come up hint at the lists.** Whoever is named wasn't struck, and if only one side sent a list, the names come in its order.
- **An officer's counts and flags leave out other officers' conflicts, declines and missed answers,** and the reasons for their withdrawals, since only a case's officer may know those. So a panelist who shows nothing may still have fallen through, and the screen says so.
- **Officers are trusted with the roster's addresses.** The desk can't tell whether one is really that panelist's, and an officer decides for a panelist who was offered with none.
- **An address that's added to the roster after an offer doesn't count in that case.** So that panelist can't be asked there or sign in to it, and an officer who was offered with no address can still take the case over.
- **A panelist isn't mailed when their request ends, or when the officer records their withdrawal.** The officer has to tell them.
- **A panelist can be counted as not answering a request whose mail never reached them.** The officer isn't warned that it hasn't gone, and the count stays.
- **An officer can read the roster and People, even as a party.** So they can see the candidates' addresses there, and may guess at a request when one of them joins.
- **An unsent complaint, response or decision is kept only in the browser where it was typed,** and only while that sign-in lasts, which is at most 30 days. It's erased if its author signs out or is signed out, as by a new password or being disabled, if someone else signs in there, or if the browser's data is cleared. Cancel erases a complaint too. Each form says so under its field. Until then, whoever can use that browser is signed in as its author.
- **Some addresses that earlier releases saved need a look.** Chromium saved ann@straße.de as ann@strasse.de, and did the like with ς and invisible joiners, and the desk can't tell what was meant. So correct such a service or roster entry, and whoever joined that way signs in as ann@strasse.de. Other browsers left bo@müller.de as it was. If that left one holder with an account or a service under each spelling, a case whose spelling isn't their account's warns that they haven't joined. Serving it again mends that, which can only be done before the offer. A domain with an emoji has to be typed in its xn-- spelling.
- **Two roster entries that were already saved with one name or address stay,** and can be offered together until an officer corrects one. Letters that only look alike, such as a Latin and a Cyrillic a, still make two names.
- **An invitation holds a panelist's address if it was sent before its sender became a party,** or before the address was on the roster. The panelist can accept it for a week, and the officer is warned only if it's disabled.
- **A complaint that the wrong person has responded to has to be closed and filed again.** It can no longer be served on anyone else, and that person can still read the closed case.
- **A mail that bounces after the relay took it isn't noticed.** The officer's warning ends when the relay accepts it.
- **A domain name with a middle dot, such as col·legi.cat, has to be filed in its xn-- spelling.** That one's is xn--collegi-xma.cat.
- **The "www." rule is a guess.** It knows seven endings like co.uk, so www.me.uk is still filed as me.uk, and www.co.de keeps its "www." whether or not that's part of the name.
- **Someone who makes dozens of accounts could fill a small server with complaints,** at up to 8 MB an account. Responses and lists would then be refused while deadlines run.
- **Whoever runs the server can read its files,** including the lists.

## What's proved

Stet's prover has shown that the following hold for every input. They're about what the server saves and sends.

**The right person is named** (src/choice.stet, src/fairness.stet).
- Of those who aren't struck or ruled out, the desk names the one with the lowest combined rank, and a tie follows the order of the offer. A missing list adds nothing. The two sides count equally, and strikes alone can't leave nobody.
- While the lists are open, a side's list is accepted and saved as it was sent. Once they close, the officer is shown exactly whom the saved lists name, and who was ruled out.
- The officer can record a conflict for that person, ask them if they have an address, and confirm them if they have none or are shown as having accepted. After a withdrawal, the next name comes from the same lists.
- Whoever is asked can accept or decline for as long as the request stands. Whoever is appointed can deny an open complaint or grant its remedy, however late. Everyone in the case is then sent the outcome and the reasons.

**No change that breaks these rules is ever saved** (src/rules.stet has the full list).
- People act only for themselves. Only a side sends its own list or evidence, only the holder responds, and only a case's officer runs it. A panelist who was offered with an address accepts, declines and decides in person.
- No complaint, response, evidence, offer, entry in a history or closed case is ever changed. A list doesn't change once both are in or the deadline has passed.
- An offer is of people who are taking cases, and none of them has the address of a side, the officer or an earlier candidate. A new five are offered only when the lists have nobody left.
- Only the person whom the lists name is asked or appointed, and never someone who was struck or ruled out.
- Every service and offer gives at least 24 hours, a request gives 72, and an appointment gives 14 days. None of those deadlines is brought forward.
- Every takeover, appointment and ruling out is in the history with its true time, and none is there that didn't happen.

**Secrets are kept** (src/privacy.stet, src/strangers.stet). A colleague who takes a case over becomes its officer, and sees all that the last one saw.
- What's in a list makes no difference to what anyone else is sent for a case, its warnings, a list of cases or picking five. The exception is that the case's officer is told who is named and whether their account is disabled, or that nobody is left.
- A conflict, a request or an answer makes no difference to what anyone but the case's officer is sent for that case, its warnings, its row in a list, or counts and flags. That's proved for the current five, and not for earlier ones. The sides do see who is appointed, and when, and can guess something from that.
- A case's screen gives only its officer the candidates' addresses, or the reason why someone was ruled out. A side is sent no warnings.
- Each side can open its case. Someone who is neither a side nor an officer is refused just as if there were no such case, by each call that src/strangers.stet lists, except that the appointed panelist gets the evidence.
- A panelist has a screen of their own, which opens only for whoever is asked or appointed. Being a panelist opens the papers and the evidence only to whoever is appointed, and shows nothing of how they were chosen.

**A party to an open case can't tamper with the others in it** (src/access.stet, src/main.stet, src/rules.stet). Even as an admin, they can't change the roster. Nor can they disable, invite, uninvite or change the role of the other side, the officer, the current five or anyone whose address is on the roster. A holder is a party from when they're served.

**What an officer is told of a panelist is true** (src/track_record_proofs.stet, src/fairness.stet). Each count is exactly how often that happened in the cases that the officer may know of. Each counted conflict, decline or withdrawal is flagged if its case shares a side with this one, and nothing else is. An open case warns its officer of whoever is named or appointed exactly while their account is disabled.

The proofs rely on Stet's store and sign-in, and on the server's clock. "Can" and "is accepted" mean that the desk's own code doesn't refuse, so a full disk still could. The proofs about replies cover today's calls, and none covers a panic or how long a reply takes.

## What's only checked or tested

These rules aren't proved, but the server checks them on every save, and refuses a change that breaks one:
- A list strikes at most two and ranks the rest once, an offer is five different people, and nobody has two places in a case.
- Nobody is given the name or the address of another entry on the roster.
- No account changes its address, and only an admin makes an officer or an admin.
- A case doesn't move on from a missed deadline for the lists without recording it.

Everything else is only tested, and that includes the following:
- **Telling that two spellings are one address, or two names are one,** is only tested, and so is finding the account at an address. The proofs know a person only by their address or their roster entry.
- **The whole page is only tested,** though its rounding of the time left to days is proved. The tests follow the example above, and check in Chromium that each form takes the address that was typed.
- **The mail, the reminders and the other warnings are only tested,** and so is recording each missed deadline just once.
- **It's only tested that the other calls keep secrets too.** src/privacy.tests plays a case twice, with two different lists, and compares every reply. The routes that upload and download evidence are only tested too.
- **It's only tested that other fair requests are accepted and saved as they were sent,** even through races, lost replies, restarts and a failing disk.
- **Some of what feeds the proved code is only tested.** That's reading a domain name, working out a case's stage, finding who has already been offered, and fetching the cases and accounts for the warnings. So are the docket's order and its To do, and that an officer can open their case and is shown an acceptance.

## Finding your way

    stet prove              # proves the claims
    stet test --scripts     # runs the tests, some of them in Chromium
    stet accept             # records the saved types, after they change

- src/records.stet and src/state.stet are what's saved, and src/rules.stet says how that may change. src/changes.stet saves each step in a case.
- src/access.stet says who may see and do what, and src/addresses.stet says when two email addresses are one. Most other files in src/ export one feature's queries and mutations.
- src/fairness.stet, src/privacy.stet, src/strangers.stet and src/track_record_proofs.stet hold only proofs. src/cast.tests has the helpers that the tests share.
- site/ is the page. Its main screen is site/src/case/screen.stet, and a panelist's is in site/src/panel/, with src/panel.stet behind it.
- share/ is what both use, and package.stet limits what they can reach.

The page uses Stet's look, data_table, sortable, uploads, drafts, icons, avatar, dialog, toasts, tabs, menus and relative_time, though it words 48 hours or more itself, since relative_time rounds down to weeks or months. It leaves the combobox's MultiSelect, since an officer needs to read each panelist's background and workload while picking five, and tooltips, since hints are written out where a phone shows them too.

## Putting it online
Stet's pages are experimental.

For a hosting service, run `stet release --verify --target x86_64-linux-gnu` and then `stet deploy docker`, which adds a Dockerfile and out/backup. Ship everything in out/, and give it these settings. `stet doc DEPLOY BACKUPS` has the rest.
- HOST=0.0.0.0 serves other machines, and PORT is 8080 by default. HOSTS lists the names that people call it by, separated by commas, such as notes.example.com or a router's nas.lan or nas.fritz.box. The server refuses any other, apart from an address or a local name such as localhost.
- STET_BEHIND_PROXY=https says that a proxy in front of it handles TLS. With no proxy, as on a local network, set it to `none`. Passwords and cookies then travel unencrypted.
- DATA is the folder that it saves in, which has to be on a disk that lasts. After the first start, set DATA_THERE=1, so that it won't start empty if that disk is missing. Back it up with `out/backup --from FOLDER --to NEW_FOLDER`, and never with cp.
- ADMIN_EMAIL and ADMIN_PASSWORD add an admin. Use an address that's yours, since its mail can reset the password. Any admin can demote or disable any other. If no admin can sign in, a new address adds another.
- SMTP is the mail relay's HOST:PORT, and SMTP_LOGIN is user:password@HOST if it needs a login. MAIL_FROM is the sender's address, and SITE_URL is where a mail's links lead. Without mail nobody can join, and no holder hears of a complaint.
