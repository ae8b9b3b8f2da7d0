# Reviews

## 2027-01-09, of 426cedd

### Bugs, worst first

**1. A half-written response is lost, with no warning, if the holder has the Evidence or History tab open.**
- Input: Hal is served, opens his case and types in "Your response". He clicks Evidence to look at the complainant's files, and then reloads. It's the same if he clicks History, then Cases and then Back, or if he clicks Evidence, closes the browser tab and opens the case again.
- Right answer: his text is back, or is quoted, or he's warned before he leaves. It's back after each of those three when Statements is showing. A response may be 40,000 characters and has a deadline, and he has to read the evidence to write it.
- What it did: the field was empty, and nothing quoted the text or said that it had gone. Seen in Chromium and in the simulated browser.

**2. One name can be on the roster twice, so someone whom a side struck can be named.**
- Input: add the panelist "Chen Wei", and then "Chen Wei" with a no-break space (U+00A0), as pasted from a web page. Give neither an address. Offer Chen Wei, Amara, the second Chen Wei, Dara and Elif. Cora strikes the first Chen Wei, and leaves the rest in order. Hal ranks the second Chen Wei, the first and Dara.
- Right answer: the second entry is refused, as it is with two plain spaces. NOTES.md says "No two panelists on the roster have the same name."
- What it did: it saved both, and the roster showed "Chen Wei" twice. The offer was accepted, and the lists named the second Chen Wei. It also saved both "山田 太郎" and "山田　太郎", whose wide space (U+3000) is the one that a Japanese keyboard types.

**3. Some valid domain names can't be complained about as they're written.**
- Input: file a complaint about `col·legi.cat` (Catalan's l·l) or `ドメイン・名.jp` (the katakana middle dot).
- Right answer: it's filed. Both dots are allowed in a domain name (RFC 5892, A.3 and A.7), and the desk takes these same two names as `xn--collegi-xma.cat` and `xn--eckwd4c7cvb9552b.jp`.
- What it did: it refused each with "Enter one domain name, such as example.com."

### For the owner to decide
README.md or NOTES.md names each of these gaps. I tried each, and it could hurt someone.
- **A colleague's conflicts, declines and missed answers aren't shown.** After the ticket's D2027-0001, Oscar picked five for Cora's next complaint, and saw no count and no flag. They appeared when he took over D2027-0001. Once Olive had closed it, he couldn't take it, so what an officer knows from closed cases leaves with them. This is the first open question in NOTES.md.
- **A panelist can be counted as not answering a request that never reached them.** With the relay down for 73 hours, Olive had no warning and passed Chen over. His mail was then dropped, and he shows "1 time passed over for not answering" for good. He gets the same count if his address is corrected on the roster after the offer. The request then goes to the old address, and whoever has that one is treated as the panelist.
- **A holder who is an officer can take the complaint against them and dismiss it,** as long as it hasn't been served.
- **If a complaint is served on the wrong address and that person responds,** even with "Wrong person", it can't be served on the real holder.
- **A holder who is served at ann@müller.de and joins as ann@xn--mller-kva.de has no case,** while the deadline runs. The officer is told only that they haven't joined.
- **A panelist whose withdrawal the officer records gets no mail.** Their open page turns into "There's no such case, or you aren't part of it." The ticket settled the mail.
- **A complaint about www.ne.jp is filed against ne.jp,** with no question, and can't be changed.

### What I tried and found right
- On the built server, 120 random cases of two rounds each, with 764 conflicts, declines and withdrawals. Every name, count and flag matched a separate model, through lists sent at once, a conflict racing a decline, repeated calls and six kills.
- Data saved by the first release, opened by this one: its conflict and withdrawal were counted and flagged, and its appointment could be decided.
- Odd spellings of addresses, for service, joining and a party's invitation of the other side. Evidence that's empty, too large, HTML or SVG, or oddly named, and asking for it as a stranger, a former panelist and a replaced holder.
- In the page: a decline while the officer records a conflict, roster changes while five are being picked, an unsent list through a takeover and a restart, a 39,000-character decision through a reload and a lost reply, the longest reason on a phone, and the time left from 72 hours to overdue.

I didn't try filling the server, a real mail relay, or any browser but Chromium.

## 2027-01-09, a second look, of 3312dc5

The code is the same as above, so those three bugs are still there. These four are new.

### Bugs, worst first

**1. A complaint is served on a different domain from the one that the officer typed, and whoever has that address becomes the holder.**
- Input: in Chromium 156, Olive types `ann@straße.de` in "Holder's email", and presses "Serve the complaint". The field shows just that as she presses.
- Right answer: it's served on `ann@straße.de` (`xn--strae-oqa.de`), or refused. `strasse.de` is another name, which someone else may hold. The desk itself takes them for two names in a complaint, and mails the right one when the server is called directly.
- What it did: it served and mailed `ann@strasse.de`, with no question or warning. The account with that address then opened the case as its holder, and the real holder got no mail. The only sign was the spelling beside the case. The roster's form also saved `jo@straße.de` as `jo@strasse.de`.

**2. A half-written decision, response or complaint is lost, with no warning, after a day away.**
- Input: Chen is appointed, types in "Your reasons" and closes the tab. He opens the case 25 hours later. It's the same if he leaves the tab in the background for 25 hours and then reloads it, and for Hal's response and Cora's grounds after a closed tab. This isn't the first review's bug 1, since the form is showing throughout.
- Right answer: his text is back, or he's told beforehand that it won't be kept. He has 14 days to write up to 40,000 characters, so a weekend's break is ordinary. After 20 hours the page says "What you had typed here has been put back", which teaches him to rely on it.
- What it did: the field was empty, and nothing quoted the text or said that it had gone. Seen in the simulated browser, and for the decision in Chromium with its clock moved on. Signing out also erased his reasons, at once and without asking.

**3. A party who is an officer can knock out a panelist, and so change who hears their own case.**
- Input: Cora is an officer, and the complainant. After Hal has responded, and before the offer, she disables Chen's account. Olive offers Amara, Ben, Chen, Dara and Elif. Cora ranks Elif, Chen, Ben, and Hal ranks Chen, Elif, Ben. The lists name Chen, and Olive asks him.
- Right answer: Cora is refused, or Olive is told that Chen can't get in. A side has only two strikes. NOTES.md's rule names just the current five, but the same Cora is refused if she marks Chen as not taking cases, or disables him once he's offered.
- What it did: it disabled him. Olive had no warning as she picked five, asked him or waited. Chen got the mail, but couldn't sign in to accept. After 72 hours he was passed over for not answering, and Cora's first choice, Elif, was appointed. Hal's history shows none of it. Cora also shut out Ben, who had no account, by inviting his address and then disabling that.

**4. Someone with an accent in their address can't be served, join or sign in through the page.**
- Input: in Chromium, type `josé@example.com` to serve a complaint, to create an account, to sign in or to add a panelist.
- Right answer: it's accepted. NOTES.md says that an address is the same "however an accent is typed". Called directly, the server serves that address, mails it, lets José join and gives him his case.
- What it did: each of the four forms stopped with "A part followed by '@' should not contain the symbol 'é'."

### For the owner to decide
- **NOTES.md's way round the two spellings of müller.de doesn't work in Chromium.** It says that a holder joins with the one that their mail names. I served `ann@müller.de` by calling the server, and Ann typed just that to join. She got an account as `ann@xn--mller-kva.de`, and "You have no cases". If the officer uses Chromium too, the case is served on that second spelling, so they match.

### What I tried and found right
- Mail through a small SMTP relay of my own: odd addresses, subjects in other scripts, and good mail behind 36 that were refused or deferred. In the simulation, a service still arrived after 85 days of each of five kinds of failure.
- 10,000 cases and 300 panelists on the built server. The docket, picking five and the other calls that I timed each took under 70 ms, and a restart after a kill took under a second.
- Each file of the data cut short or missing, and a second server on the same folder. It had both cases, or refused to start. A damaged piece of evidence gave an error, and not part of the file.
- In Chromium: 40 files of evidence while leaving the screen, a session that ends during a response, a response of exactly 40,000 characters, dialogs left open as the case moves on, Back from one case's list to another's, three time zones and a change of the clocks, the docket's pages and search, and long names on a phone.

I didn't try a full disk, a backup and its restore, a relay with TLS or a login, or any browser but Chromium.
