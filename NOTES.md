# Notes

## Open questions about the spec
- **Should someone whose ß or ς Chromium once rewrote still sign in by typing it?** Today they don't. Whoever typed ann@straße.de to join got the code, and so the account, at ann@strasse.de, and has to type that. The desk can't tell them from someone who meant strasse.de, and it takes only the address that was typed.

## Rules that must always hold

### Who may see and do what
- **Anyone who has joined** can file a complaint, and is then its *complainant*. They see no case that they aren't part of.
- **The complainant and the holder** see their case, its five candidates, their own list, whether the other side has sent one, and who has been appointed. Each can send and change its own list, and add evidence, and the holder can respond.
- **A case officer** sees every case, keeps the roster of panelists, and can take a case. Only the officer who has a case can serve it, offer candidates, move a deadline, ask or appoint a panelist, pass one over, record a withdrawal, and close it as settled or dismissed.
- **An admin** is a case officer who also gives out roles.
- **An officer or an admin may be a party to a case,** and is only a party there. While it's open, they can't disable the other side, its officer, any of its current five or anyone whose address is on the roster, change their roles, or send or withdraw an invitation to their address. Nor can they change the roster. The holder is a party from when the complaint is served.
- **Panelists** are entries on the roster. An entry may have an address, which no other entry has, and whoever has confirmed it is that panelist, whether they join before or after. A panelist who is also an officer keeps what any officer sees.
- **A panelist who is asked** sees only the reference, the domain name, the trademark, the sides' names and the time to answer.
- **Being a panelist opens a case's papers only to whoever is appointed, and never after they withdraw.** Otherwise they can still read it once it's closed. They see no other candidate, no history, and not who sent a list.
- **A complaint or a request** goes only to the address that was typed, and only whoever has confirmed that address gets the case.
- **Mail about a case** goes only to those who are still in it. A side gets it even while its account is disabled.

### The case
- Nobody files a complaint in someone else's name, and a complaint is never changed or removed.
- Nobody files a complaint while they have 50 that no officer has served or closed.
- Nobody is on both sides of a case, or is the officer of their own. Nobody who was offered in a case takes it over.
- A complaint isn't served while either side's account is disabled, or an invitation is holding the holder's address. The officer is told which, and has it put right first.
- An open case warns its officer of each of these while it's true: the relay hasn't accepted the holder's mail for the latest service, the holder hasn't joined, or a side's account is disabled, saying which. The sides see none of them. Deadlines go on, and nothing is blocked.
- An officer is told that a panelist's account is disabled: under their name when picking five, and in the case while they're named, asked or appointed. Only the case's officer gets that second warning. It blocks nothing, and no deadline moves.
- While its officer is disabled or no longer an officer, an open case at any stage is on the To do of every officer who isn't a party to it, and tells them that it needs a new officer. Nobody is mailed.
- Nobody but its author can read a complaint, a response or a decision that hasn't been sent, even on the same browser. Its form says beforehand how long it's kept and what erases it.
- Only the holder can respond, and a response is never changed.
- A response and a closing are dated as they happen.
- The holder can't be swapped for someone else once they've responded or been offered candidates.
- Only a side adds its own evidence, which is never changed or removed.
- A closed case never changes, and a decision that its officer enters is credited to the panelist whom they saw.
- Nothing in a case's history is changed or removed.
- A missed deadline, for a response, the lists, an answer or a decision, goes in the history once, before the case moves on, however soon anyone acts. Both sides are mailed once when it's the lists'.
- Every change of officer, appointment, ruling out and withdrawal goes in the history as it happens, and none goes in that didn't happen.

### The lists
- The first five are offered only after service, once the holder has responded or the time to respond is over.
- A new deadline, for a response, the lists or a decision, is in the future and within 90 days.
- Every service and every offer gives at least 24 hours from that moment. Deadlines that are already saved stand.
- Serving again, on any address, may keep the time to respond, but never brings it forward.
- A new offer starts with its lists open, and with neither sent.
- Both sides are offered the same five different people, in the same order, and the offer never changes.
- An offer keeps each candidate's address as it was, and doesn't show it to the sides. No candidate's address is a side's, the officer's, or one already offered in that case.
- A list strikes none, one or two, and ranks each of the rest once, with no ties.
- Only a side itself can send or change its list.
- Nobody but its author can read a list, in any case, open or closed. What's in it changes nothing that anyone else is told, except who is named, or that nobody is left. So no rank, total, strike or tie is given out, nor who comes next or how many are left.
- Once the lists close, the case's officer sees who is named or appointed, or that nobody is left, and who had a conflict, declined, didn't answer or withdrew, with the reason. Nobody else learns of a conflict. The sides learn who is appointed or withdraws, and whether a new five are offered.
- Lists can't change once both are in. None is sent or changed after the deadline, even a side's first.
- The lists' deadline can only be moved later, by any amount, and only while they're open.

### The choice
- Nobody is named until both lists are in or the deadline has passed.
- The person who is named is the unstruck candidate with the lowest combined rank. A tie goes to whoever was offered first.
- A rank is the number that a side gave, and isn't counted again after the other side's strikes. A side's first choice is 1, and its own strikes take no number.
- A missing list strikes nobody and adds nothing to any total. If both are missing, the order of the offer decides.
- The person shown to the officer as named is exactly that one. The officer can ask, appoint or pass over only them.
- Nobody who was struck by either side is appointed.
- Someone who has had a conflict, declined, been passed over for not answering or withdrawn is never named again in that case.
- An appointed panelist stays until they withdraw, and the replacement comes from the same lists.
- A new five are offered only when the lists have nobody left, and both sides then rank again.

### The panelist
- A panelist with an address is appointed only after accepting, and nobody else can accept, decline or decide for them. One with no address isn't asked: the officer confirms them, and enters their decision.
- Only the case's officer and the person asked learn of a request or its answer.
- Someone is asked once, and has 72 hours to answer. Only after that, and only if they haven't answered, can the officer pass them over for it. Until that's done, a late answer counts.
- They accept by declaring that they're independent of both sides, or decline with a reason. Until they're confirmed they may still decline, and the officer may still record a conflict.
- Being ruled out, or the case's closing, ends a request.
- Each new appointment has 14 days for its decision. Only the case's officer moves that date, and only later. A late decision is accepted. An appointment that was saved before there were due dates has none.
- Every new decision either denies the complaint or grants the remedy asked for. A panelist's own has reasons, which aren't blank, have up to 40,000 characters, and never change. Everyone in the case can read them.

### Who has fallen through before
- A count or a flag shows only what really happened to that panelist, and counts it once.
- Neither changes who can be offered, or whom the lists name.
- Neither tells an officer of a conflict, a decline, a missed answer or a reason in a case that isn't theirs.

## Other rules that a user would notice
- The officer, and not the complainant, says who the holder is, by serving the complaint on an email address. Whoever has confirmed that address is the holder, whether they join before or after. Serving again corrects the address, or sets a new time to respond. An address that can't be mailed is refused.
- An address is the same whatever its capitals, and however an accent is typed. So is a domain and its xn-- spelling, as in bo@müller.de and bo@xn--mller-kva.de, but straße.de isn't strasse.de. The desk shows the spelling that it first had from an account or a service. Where an earlier release saved an account or a roster entry under each spelling, both stay, and each account signs in by its own.
- A pasted web address is filed as its domain name, without any port, path, query or fragment. One with a user name is refused.
- A complaint's domain name loses a leading "www.", unless all that follows is one label, or is co, com, net, org, gov, edu or ac and then a two-letter ending, as in www.co.uk. Saved complaints stand.
- The 24 hours are counted from the instant of sending, so at 09:00:30 a deadline of 09:00 the next day is refused. Serving again can't keep a deadline that's less than 24 hours away. A new five's deadline may be earlier than the spent five's was.
- A holder who has an invitation and hasn't accepted it hasn't joined. A service that was saved before the desk tracked its mail gets no warning about that mail.
- A holder who hasn't responded can still rank.
- A late response is accepted while the case is open, and is marked as late.
- Any officer who isn't a party, and wasn't offered in it, can take over a case. Both sides see that in its history, with the officer's name and address. Nobody has to approve a takeover, a conflict or a dismissal.
- A holder isn't a party until they're served. So until then, one who is an officer can change the roster, or take the case and dismiss it.
- A case doesn't wait for a side that can't get in. An officer who isn't a party may disable a side, as for abuse, or invite a holder who hasn't joined, and the deadlines go on even if that invitation expires.
- Filing needs no fee or approval, and its only limit is the 50 for each account.
- A panelist who stops taking cases isn't offered again, but stays in the offers that they're already in.
- A case can be closed as settled or dismissed at any time, but as decided only while it has a panelist.
- References are numbered across the whole desk, so one shows how many complaints came before it.
- Nobody has two open complaints about the same domain name, however it's spelled, though two different people can each have one.
- If a case is closed while its lists are open, they never name anyone.
- An offer keeps each candidate's details as they were when it was made, and nobody is offered twice in a case.
- An address that's added to the roster after an offer doesn't count in that case.
- An officer who is picking five sees under each panelist how often they've had a conflict, declined, been passed over for not answering, and withdrawn, with no count of zero. Each counts from when they're ruled out, in any round of an open or closed case, and follows the roster entry through changes of name or address. Accepting and then declining is one decline, and a request that's unanswered, or ends with its case, counts for nothing.
- There, a panelist is flagged for each other case that shares a side's address with this one, in either role, and in which they had a conflict, declined or withdrew. A flag gives the reference, what happened and the reason, highest reference first. Counts and flags stay with someone who is added to the five, or drawn at random.
- Withdrawals are counted and flagged from every case. The rest, and every reason, come from the cases that the officer has now, or had when they closed, so they go with a case that's taken over.
- A deadline that's 48 hours away or more has its time left in days, to the nearest, and half a day rounds up.
- Nobody is added to the roster, or renamed, with another entry's name. Capitals, the kind and number of spaces, and characters that don't show make no difference to a name. Two entries that were already saved with one name stay, and can be edited or renamed.
- Both sides are mailed when the complaint is served, candidates are offered, the deadline for the lists moves or passes, a panelist is appointed or withdraws, and the case is closed. The officer is mailed when it's their turn. A side that hasn't sent a list is reminded a day before it's due. A mail that can't be sent is tried again for about 90 days, so mails may arrive out of order.
- Only the case's officer sees the reason for a conflict, for declining or for a withdrawal. The officer can record a withdrawal for any panelist, with an address or not.
- A panelist is mailed when they're asked or appointed, a day before their decision is due, when that date moves, and when a case that they're hearing is closed. A date that's moved to less than a day away gets no reminder. They aren't mailed when their request ends or the officer records their withdrawal, so the officer tells them.
- The officer is mailed when a panelist accepts, declines, withdraws or decides, and when an answer or a decision is overdue. Mail about a request that's still waiting to go when the case changes hands is dropped.
- While an answer is awaited, the case is off its officer's To do. It's back after 72 hours or an answer, and again while the decision is overdue.
- The decision's due date is shown to everyone in the case and in the docket. Moving it mails both sides too. An appointment with no due date can't be given one.
- A panelist's list has their requests and appointments, and marks a request that they haven't answered and an open case that they're hearing.
- A panelist doesn't see the sides' addresses, or the officer's note to both sides on closing.
- A case whose officer has left is on the To do of an officer who was offered in it too, though they can't take it.
- Everyone in a case can open its evidence, including its appointed panelist. The holder can add some only after responding. A file may have 10 MB, and an account may add 2,000 files and 1 GB in all.
