# Reviews

Every bug below has since been fixed, but for the header's, and every question answered. Decisions 16 to 22 in NOTES.md say how.

## 2027-01-09, of 74b746e

I read the server, the page and the claims, and ran the built server with Chromium and a mail relay of my own. I tried a stranger and a waiting owner, payments and issuing at the same moment, two secretaries demoting each other or editing the letterhead at once, a lost reply, a kill and restart, bounced mail, odd amounts, blank and Hindi text, and a tab left open past the pay-by day. I printed a 36-line letter on three sheets, in dark mode and from a phone's width. With three owners of 1,000 trucks and 100 complaints each, no call took a second. All of that was right.

I found no way to learn of a sealed complaint beyond those in README.md, even by watching an open page's traffic, and no lost data or wrong sum.

### Bugs, worst first

**1. One member can stop a signed demand from going out on the letterhead.**
- Input: the letterhead has Sunita Kale on 98900 12345, and three owners have signed. Dev files the same complaint, and the secretary keeps him apart. He changes his own phone to the union's, 98900 12345, which nobody checks. The secretary issues the demand.
- Right answer: it's issued on the letterhead, as the ticket says. The number is the union's, and names no owner. NOTES.md's rule about the letterhead does refuse this, but it lets any friend of the broker take the union's number off a letter. Decision 7 rules out the same trick for a warning.
- What it did: it refused, with "“9890012345”, in the letterhead, would name an owner in this match who isn't signing this letter". It still refused once Dev was suspended, and a secretary can't change his phone. It was issued after I cleared the letterhead, and so has no sender.

**2. A letter goes out in the owners' spelling of the broker, and not under the name that they signed for.**
- Input: three owners type an unlisted broker as "deccan chor, hubli". The secretary lists the number as "Deccan Freight, Hubballi" and proposes a demand, and all three sign it under that name. The secretary takes the broker off the list, publishes the match's warning, and issues the demand.
- Right answer: the letter is to Deccan Freight, Hubballi. Decision 13 says that it has the broker as they were last listed, "and never an owner's spelling".
- What it did: the letter, which can never be changed, says "To deccan chor, hubli". Small print on the warning's form said that the broker would be listed that way, and the proposal's card then changed, but the signatures stood and the question before issuing said nothing. Replacing an earlier warning does the same, and also turns "Deccan Freight" on the board into "deccan chor".

**3. A letterhead is refused for a name that isn't in it.**
- Input: Mohan Patil is in the match and hasn't signed, and the person to ring is Manmohan Patil. Or Shivaji Gandhi hasn't signed, and the address is "Gandhi Chowk, Shivaji Nagar". Three others have signed, and the secretary issues the demand.
- Right answer: it's issued. NOTES.md refuses only an owner's whole name or phone, and says that a shared surname doesn't stop it.
- What it did: it refused both, with "“Mohan Patil”, in the letterhead, would name an owner…" and the same of "Shivaji Gandhi". The secretary has to drop the union's real contact or address.

**4. On a narrow phone, "Sign out" covers the initials in the header.**
- Input: Gurpreet Singh Dhillon signs in at 280 pixels wide, or at 360 with the browser's font size set to 20 pixels.
- Right answer: nothing overlaps. The ticket says to keep the header tidy at every width.
- What it did: they overlap by 22 and 18 pixels. At 280, the middle of the initials, which are the link to his account, is under the "Sign out" button. With the usual font it starts at about 300 pixels, with each name that I tried. From 320 to 1,400 it was tidy.

### For the owner to decide
NOTES.md or README.md allows each of these, and I saw each happen.

- **Should a letterhead be able to name an owner who hasn't signed, by less than their whole name?** With Sunita Ramesh Kale, Mohammed Imran Shaikh and Dev in the match and not signing, letters were issued with "Sunita Kale", "Imran Shaikh" and "Shri Dev" as the person to ring, and with Dev's plate in the address. Bugs 1 and 3 come from the same check, so answer the second open question in NOTES.md before they're mended.
- **Should someone who's waiting or kept apart be able to undo a signed proposal?** Its message said "outstanding since December 2026". A newcomer then filed with the plate MH 49 AT 2026, and issuing was refused, even after the secretary removed the truck and kept him apart. The only way on is to cancel, which drops the signatures.
- **Should a warning count owners whom the secretary hasn't let in?** With three let in, two waiting and one kept apart, the warning gave six owners. The three could tell from it how many were hidden from them.
- **Should initials in Hindi count as words of a name?** With "आर. के. शर्मा" in the match, "इस दलाल के साथ काम न करें" is refused for "के", which much ordinary Hindi has. In English, "R. K." by itself stops nothing.
- **Should a warning be able to name an owner in another script?** With Ramesh Yadav in the match, "रमेश ने कहा" was published.

## 2027-01-09, a second look, of 11fc189

The program is the same as above, and I didn't try those four bugs again. I ran the built server with Chromium, and tried the searches, taps on a slow connection, and a shared browser: Back, a second tab, a session that ends, and signing out while offline. I also tried invitations, restarting with a demoted ADMIN_EMAIL, what the log says of bad requests, 300 filings at once, other time zones, and printing the longest names and amounts. I upgraded from cd6c2e9 with pages open, went back to it, and cut the store short. With 1,200 owners, 400 of them in one match, the letter had all 400 lines and the right total, and every owner was mailed.

Apart from what follows, that was right. No screen showed anyone another's sealed complaint, and I found no lost data or wrong sum.

### Bugs, worst first

**1. "Check a broker" says that no warning stands against a broker who has one.**
- Input: a warning stands against Sharma Roadlines, Nagpur, 98220 11111. On the first screen, where the box says "Check a broker by name, town or number", an owner types "Sharma Roadlines, Nagpur", "Sharma Nagpur" or "Sharma 98220 11111". Or they paste "+91 98220 11111" with no-break spaces, or between the invisible marks U+202A and U+202C, which a copied number can have.
- Right answer: the warning is shown. This is how a member checks a broker before loading, and "Sharma Roadlines, Nagpur" is how the app itself writes the broker in a demand and on the complaint form.
- What it did: each time it hid the warning, and said "No warning stands against a broker like that." So it did for two spaces between the words, for "९८२२० १११११", and for "(0712) 2554433" with a warning about that number. The Brokers screen finds "Sharma Nagpur", but not "Sharma Roadlines, Nagpur" or the pasted numbers.

**2. On a slow connection, tapping "Enrol" again enrols the next applicant, and tapping "Decline" again signs the demand.**
- Input: a phone 390 pixels wide, on which a reply takes a second. Vikram Patil and then Sunil Jadhav are waiting to be enrolled. The secretary taps Vikram's "Enrol", and taps the same spot 1.1 seconds later. Likewise, Gurpreet taps "Decline" on a proposal, and again 1.1 seconds later.
- Right answer: only Vikram is enrolled, and Gurpreet has declined. Checking each card is all that holds an owner to one voice, and signing agrees to be named to the broker.
- What it did: Sunil was enrolled too, and can be suspended but never taken off the roll. Gurpreet's signature stood for ₹12,000, as the secretary saw it. Neither was asked anything. "Sign" had taken the place of "Decline" a tenth of a second before the tap. A quick double click is harmless, and so is a tap before the reply.

**3. A sealed complaint's words stay on the device after its owner signs out.**
- Input: in Chromium, Anil files a complaint with "Sharma kept my truck four days, LR 7741." under "What happened". It's sealed. He signs out, and closes the tab and the browser.
- Right answer: it isn't left there. NOTES.md says that nobody else sees a sealed complaint, and site/src/filing_screen.stet says "A phone is often shared, so nothing that's typed here is kept on it." README.md doesn't list this under "Not protected".
- What it did: the whole sentence was in two files in the browser's profile, under Default/Sessions, unencrypted. So was the story of a complaint that was typed and never filed. The route and the broker weren't. It takes someone who can read those files, as on a shared office computer. I couldn't get it back onto a screen.

### For the owner to decide
I saw each of these happen.

- **Should a route be able to name an owner who declined?** Gurpreet's route was "Nagpur to Pune, with Devendra Patil, 97000 00104". Devendra was in the match and declined, and the letter went out with his name and phone in that line. README.md allows it, but NOTES.md says that a letter names only those who signed.
- **Should a warning's broker be able to have an owner's whole name, if that's one word?** With Murugan in the match, a warning about "Murugan Transport" was published. Decision 7 rules that out, but the rule on listed brokers covers only names of two words or more.
- **Should "Let them in" go through if another secretary has just kept that owner apart?** The first secretary's question was open while the second decided. It didn't change, and confirming it showed the latecomer everyone's names, which can't be undone.
- **Should an owner be told that they've already filed the same load?** Anil filed the same truck, day, route, amount and words twice. The second was matched at once, so it couldn't be withdrawn, and the letter asked for his ₹12,000 twice. To leave it out, he'd have to call it settled or paid.
- **Should an owner see the number that their sealed complaint is filed under?** Only the number decides a match, and neither the complaint's card nor "Change" shows it. With one digit mistyped for an unlisted broker, the card still says that it counts toward a match.
- **Do any members have plates like "RJ 14 1G 1234" or "22 BH 1234 AA"?** Both are refused, and nobody can apply or complain without a plate that's accepted.
