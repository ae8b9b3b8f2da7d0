# Notes

## Open questions about the spec
There are none.

## Rules that must always hold

### Who may see and do what
- **Anyone who has joined** can file a complaint, with no fee or approval, and is then its *complainant*. They see no case that they aren't part of.
- **The complainant and the holder** see their case, its five candidates, their own list, whether the other side has sent one, and who has been appointed.
- **A case officer** sees every case and keeps the roster of panelists. Only the officer who has a case can serve it, offer candidates, move a deadline, ask or appoint a panelist, rule one out, record any panelist's withdrawal, and close it as settled or dismissed. Nobody has to approve what they do.
- **Any officer can take a case, or take it over,** unless they're a party to it or were offered in it. Both sides see that in its history, with the officer's name and address.
- **An admin** is a case officer who also gives out roles.
- **An officer or an admin may be a party to a case,** and is only a party there. While it's open, they can't disable the other side, its officer, any of its current five or anyone whose address is on the roster, change their roles, or send or withdraw an invitation to their address. Nor can they change the roster. The holder is a party only from when the complaint is served, so until then one who is an officer can change the roster, or take the case and dismiss it.
- **Panelists** are entries on the roster. An entry may have an address, which no other entry has. A panelist who is also an officer keeps what any officer sees.
- **A complaint or a request** goes only to the address that the officer typed. Whoever has confirmed that address is the holder or the panelist, whether they join before or after, and nobody else is.
- **A panelist who is asked** sees only the reference, the domain name, the trademark, the sides' names and the time to answer.
- **Being a panelist opens a case's papers and evidence only to whoever is appointed, and never after they withdraw.** Otherwise they can still read it once it's closed. They don't see the other candidates, the history, who sent a list, the sides' addresses or the officer's note on closing.
- **Mail about a case** goes only to those who are still in it. A side gets it even while its account is disabled.
- **Nobody but its author can read a complaint, a response or a decision that hasn't been sent,** even on the same browser. Its form says beforehand how long it's kept and what erases it.

### The case
- Nobody files a complaint in someone else's name, or while they have 50 that no officer has served or closed.
- Nobody is on both sides of a case, or is the officer of their own.
- A complaint isn't served while either side's account is disabled, or an invitation is holding the holder's address. The officer is told which, and has it put right first.
- Serving again can correct the holder, but not once they've responded or been offered candidates.
- Only the holder responds, and only a side adds its own evidence.
- No complaint, response, evidence or entry in a history is ever changed or removed, and a closed case never changes.
- A response and a closing are dated as they happen.
- Every change of officer, appointment, ruling out and withdrawal goes in the history as it happens, and none goes in that didn't happen.

### Warnings
- An open case warns its officer of each of these while it's true: the relay hasn't accepted the holder's mail for the latest service, the holder hasn't joined, a side's account is disabled, or the account of whoever is named, asked or appointed is. It says whose account that is. Nobody else sees these warnings.
- An officer who is picking five is told, under each panelist's name, if their account is disabled.
- No warning blocks anything, or moves a deadline.
- While its officer is disabled or no longer an officer, an open case at any stage is on the To do of every officer who isn't a party to it, and tells them that it needs a new officer. That includes one who was offered in it, and so can't take it. Nobody is mailed.

### Deadlines
- A new deadline, for a response, the lists or a decision, is in the future and within 90 days.
- Every service and every offer gives at least 24 hours from the instant that it's sent. So at 09:00:30, a deadline of 09:00 the next day is refused.
- Serving again, on any address, never brings the time to respond forward. It may keep that time, if it's still 24 hours away.
- The lists' deadline can only be moved later, by any amount, and only while they're open. A new five's may be earlier than the spent five's was.
- A missed deadline, for a response, the lists, an answer or a decision, goes in the history once, before the case moves on, however soon anyone acts. Both sides are mailed once when it's the lists'.

### The offer and the lists
- The first five are offered only after service, once the holder has responded or the time to respond is over.
- Both sides are offered the same five different people, in the same order. An offer never changes: it keeps each candidate's details and address as they were, whatever happens to the roster afterward. The sides aren't shown the addresses.
- Only people who are taking cases are offered, and nobody is offered twice in a case. No candidate's address is a side's, the officer's, or one already offered in that case.
- A new offer starts with its lists open, and with neither sent.
- A list strikes none, one or two, and ranks each of the rest once, with no ties.
- Only a side itself can send or change its list, and a holder can whether or not they've responded.
- No list is sent or changed once both are in, or after the deadline, even a side's first.
- Nobody but its author can read a list, in any case, open or closed. What's in it changes nothing that anyone else is told, except who is named, or that nobody is left. So no rank, total, strike or tie is given out, nor who comes next or how many are left.
- Once the lists close, the case's officer sees who is named or appointed, or that nobody is left, and who had a conflict, declined, didn't answer or withdrew. Nobody else sees the reason, or learns of a conflict. The sides learn who is appointed or withdraws, and whether a new five are offered.

### The choice
- Nobody is named until both lists are in or the deadline has passed. If a case is closed before that, nobody ever is.
- The person who is named is the unstruck candidate with the lowest combined rank. A tie goes to whoever was offered first.
- A rank is the number that a side gave, and isn't counted again after the other side's strikes. A side's first choice is 1, and its own strikes take no number.
- A missing list strikes nobody and adds nothing to any total. If both are missing, the order of the offer decides.
- The person shown to the officer as named is exactly that one. The officer can ask, appoint or rule out only them.
- Nobody who was struck by either side is appointed.
- Someone who has had a conflict, declined, been passed over for not answering or withdrawn is never named again in that case.
- An appointed panelist stays until they withdraw, and the replacement comes from the same lists.
- A new five are offered only when the lists have nobody left, and both sides then rank again.

### The panelist
- A panelist with an address is appointed only after accepting, and nobody else can accept, decline or decide for them. One with no address isn't asked: the officer confirms them, and enters their decision, which is credited to the panelist whom the officer saw.
- Only the case's officer and the person asked learn of a request or its answer.
- Someone is asked once, and has 72 hours to answer. Only after that, and only if they haven't answered, can the officer pass them over for it. Until that's done, a late answer counts.
- They accept by declaring that they're independent of both sides, or decline with a reason. Until they're confirmed they may still decline, and the officer may still record a conflict.
- Being ruled out, or the case's closing, ends a request.
- Each new appointment has 14 days for its decision. Only the case's officer moves that date, and only later. A late decision is accepted. An appointment that was saved before there were due dates has none, and can't be given one.
- A case can be closed as settled or dismissed at any time, but as decided only while it has a panelist.
- Every new decision either denies the complaint or grants the remedy asked for. A panelist's own has reasons, which aren't blank, have up to 40,000 characters, and never change. Everyone in the case can read them.

### Who has fallen through before
- A count or a flag shows only what really happened to that panelist, and counts it once.
- Neither changes who can be offered, or whom the lists name.
- Withdrawals are counted and flagged from every case. Conflicts, declines, missed answers and every reason come only from the cases that the officer has now, or had when they closed. So they go with a case that's taken over.

## Other rules that a user would notice

### Addresses and names
- An address is the same whatever its capitals, and however an accent is typed. So is a domain and its xn-- spelling, as in bo@müller.de and bo@xn--mller-kva.de, but straße.de isn't strasse.de. The desk shows the spelling that it first had from an account or a service. Where an earlier release saved an account under each spelling, each signs in by its own.
- An address that can't be mailed is refused, for a holder or a panelist.
- Nobody is added to the roster, or renamed, with another entry's name. Capitals, the kind and number of spaces, and characters that don't show make no difference to a name.
- A pasted web address is filed as its domain name, without any port, path, query or fragment. One with a user name is refused.
- A complaint's domain name loses a leading "www.", unless all that follows is one label, or is co, com, net, org, gov, edu or ac and then a two-letter ending, as in www.co.uk.

### Cases
- Nobody has two open complaints about the same domain name, however it's spelled, though two different people can each have one.
- References are numbered across the whole desk, so one shows how many complaints came before it.
- A holder who has an invitation and hasn't accepted it hasn't joined. A service that was saved before the desk tracked its mail gets no warning about that mail.
- A case doesn't wait for a side that can't get in. An officer who isn't a party may disable a side, as for abuse, or invite a holder who hasn't joined, and the deadlines go on even if that invitation expires.
- A late response is accepted while the case is open, and is marked as late.
- Everyone in a case can open its evidence. The holder can add some only after responding. A file may have 10 MB, and an account may add 2,000 files and 1 GB in all.

### What's shown
- An officer who is picking five sees under each panelist how often they've had a conflict, declined, been passed over for not answering, and withdrawn, with no count of zero. Each counts from when they're ruled out, in any round of an open or closed case, and follows the roster entry through changes of name or address. Accepting and then declining is one decline, and a request that's unanswered, or ends with its case, counts for nothing.
- There, a panelist is flagged for each other case that shares a side's address with this one, in either role, and in which they had a conflict, declined or withdrew. A flag gives the reference, what happened and the reason, highest reference first. Counts and flags stay with someone who is added to the five, or drawn at random.
- While an answer is awaited, the case is off its officer's To do. It's back after 72 hours or an answer, and again while the decision is overdue.
- The decision's due date is shown to everyone in the case and in the docket.
- A deadline that's 48 hours away or more has its time left in days, to the nearest, and half a day rounds up.
- A panelist's list has their requests and appointments, and marks a request that they haven't answered and an open case that they're hearing.

### Mail
- Both sides are mailed when the complaint is served, candidates are offered, the deadline for the lists moves or passes, a panelist is appointed or withdraws, the decision's due date moves, and the case is closed. A side that hasn't sent a list is reminded a day before it's due.
- The officer is mailed when it's their turn, when a panelist accepts, declines, withdraws or decides, and when an answer or a decision is overdue.
- A panelist is mailed when they're asked or appointed, a day before their decision is due, when that date moves, and when a case that they're hearing is closed. A date that's moved to less than a day away gets no reminder.
- A mail that can't be sent is tried again for about 90 days, so mails may arrive out of order. Mail to an officer about a request is dropped if it's still waiting when the case changes hands.
