# Reviews

## 2027-01-09, of 426cedd

### Bugs, worst first

**1. A half-written response is lost, with no warning, if the holder has the Evidence or History tab open.**
- Input: Hal is served, opens his case and types in "Your response". He clicks Evidence to look at the complainant's files, and then reloads. It's the same if he clicks History, then Cases and then Back, or if he clicks Evidence, closes the browser tab and opens the case again.
- Right answer: his text is back, or is quoted, or he's warned before he leaves. It's back after each of those three when Statements is showing. A response may be 40,000 characters and has a deadline, and he has to read the evidence to write it.
- What it did: the field was empty, and nothing quoted the text or said that it had gone. Seen in Chromium and in the simulated browser.

**2. One name can be on the roster twice, so someone whom a side struck can be named.**
- Input: add the panelist "Chen Wei", and then "Chen Wei" with a no-break space (U+00A0), as pasted from a web page. Give neither an address. Offer Chen Wei, Amara, the second Chen Wei, Dara and Elif. Cora strikes the first Chen Wei, and leaves the rest in order. Hal ranks the second Chen Wei, the first and Dara.
- Right answer: the second entry is refused, as it is with two plain spaces. NOTES.md says "No two panelists on the roster have the same name."
- What it did: it saved both, and the roster showed "Chen Wei" twice. The offer was accepted, and the lists named the second Chen Wei. It also saved both "山田 太郎" and "山田　太郎", whose wide space (U+3000) is the one that a Japanese keyboard types.

**3. Some valid domain names can't be complained about as they're written.**
- Input: file a complaint about `col·legi.cat` (Catalan's l·l) or `ドメイン・名.jp` (the katakana middle dot).
- Right answer: it's filed. Both dots are allowed in a domain name (RFC 5892, A.3 and A.7), and the desk takes these same two names as `xn--collegi-xma.cat` and `xn--eckwd4c7cvb9552b.jp`.
- What it did: it refused each with "Enter one domain name, such as example.com."

### For the owner to decide
README.md or NOTES.md names each of these gaps. I tried each, and it could hurt someone.
- **A colleague's conflicts, declines and missed answers aren't shown.** After the ticket's D2027-0001, Oscar picked five for Cora's next complaint, and saw no count and no flag. They appeared when he took over D2027-0001. Once Olive had closed it, he couldn't take it, so what an officer knows from closed cases leaves with them. This is the first open question in NOTES.md.
- **A panelist can be counted as not answering a request that never reached them.** With the relay down for 73 hours, Olive had no warning and passed Chen over. His mail was then dropped, and he shows "1 time passed over for not answering" for good. He gets the same count if his address is corrected on the roster after the offer. The request then goes to the old address, and whoever has that one is treated as the panelist.
- **A holder who is an officer can take the complaint against them and dismiss it,** as long as it hasn't been served.
- **If a complaint is served on the wrong address and that person responds,** even with "Wrong person", it can't be served on the real holder.
- **A holder who is served at ann@müller.de and joins as ann@xn--mller-kva.de has no case,** while the deadline runs. The officer is told only that they haven't joined.
- **A panelist whose withdrawal the officer records gets no mail.** Their open page turns into "There's no such case, or you aren't part of it." The ticket settled the mail.
- **A complaint about www.ne.jp is filed against ne.jp,** with no question, and can't be changed.

### What I tried and found right
- On the built server, 120 random cases of two rounds each, with 764 conflicts, declines and withdrawals. Every name, count and flag matched a separate model, through lists sent at once, a conflict racing a decline, repeated calls and six kills.
- Data saved by the first release, opened by this one: its conflict and withdrawal were counted and flagged, and its appointment could be decided.
- Odd spellings of addresses, for service, joining and a party's invitation of the other side. Evidence that's empty, too large, HTML or SVG, or oddly named, and asking for it as a stranger, a former panelist and a replaced holder.
- In the page: a decline while the officer records a conflict, roster changes while five are being picked, an unsent list through a takeover and a restart, a 39,000-character decision through a reload and a lost reply, the longest reason on a phone, and the time left from 72 hours to overdue.

I didn't try filling the server, a real mail relay, or any browser but Chromium.
