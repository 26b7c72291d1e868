# Reviews

## 2027-01-09, of 74b746e

I read the server, the page and the claims, and ran the built server with Chromium and a mail relay of my own. I tried a stranger and a waiting owner, payments and issuing at the same moment, two secretaries demoting each other or editing the letterhead at once, a lost reply, a kill and restart, bounced mail, odd amounts, blank and Hindi text, and a tab left open past the pay-by day. I printed a 36-line letter on three sheets, in dark mode and from a phone's width. With three owners of 1,000 trucks and 100 complaints each, no call took a second. All of that was right.

I found no way to learn of a sealed complaint beyond those in README.md, even by watching an open page's traffic, and no lost data or wrong sum.

### Bugs, worst first

**1. One member can stop a signed demand from going out on the letterhead.**
- Input: the letterhead has Sunita Kale on 98900 12345, and three owners have signed. Dev files the same complaint, and the secretary keeps him apart. He changes his own phone to the union's, 98900 12345, which nobody checks. The secretary issues the demand.
- Right answer: it's issued on the letterhead, as the ticket says. The number is the union's, and names no owner. NOTES.md's rule about the letterhead does refuse this, but it lets any friend of the broker take the union's number off a letter. Decision 7 rules out the same trick for a warning.
- What it did: it refused, with "“9890012345”, in the letterhead, would name an owner in this match who isn't signing this letter". It still refused once Dev was suspended, and a secretary can't change his phone. It was issued after I cleared the letterhead, and so has no sender.

**2. A letter goes out in the owners' spelling of the broker, and not under the name that they signed for.**
- Input: three owners type an unlisted broker as "deccan chor, hubli". The secretary lists the number as "Deccan Freight, Hubballi" and proposes a demand, and all three sign it under that name. The secretary takes the broker off the list, publishes the match's warning, and issues the demand.
- Right answer: the letter is to Deccan Freight, Hubballi. Decision 13 says that it has the broker as they were last listed, "and never an owner's spelling".
- What it did: the letter, which can never be changed, says "To deccan chor, hubli". Small print on the warning's form said that the broker would be listed that way, and the proposal's card then changed, but the signatures stood and the question before issuing said nothing. Replacing an earlier warning does the same, and also turns "Deccan Freight" on the board into "deccan chor".

**3. A letterhead is refused for a name that isn't in it.**
- Input: Mohan Patil is in the match and hasn't signed, and the person to ring is Manmohan Patil. Or Shivaji Gandhi hasn't signed, and the address is "Gandhi Chowk, Shivaji Nagar". Three others have signed, and the secretary issues the demand.
- Right answer: it's issued. NOTES.md refuses only an owner's whole name or phone, and says that a shared surname doesn't stop it.
- What it did: it refused both, with "“Mohan Patil”, in the letterhead, would name an owner…" and the same of "Shivaji Gandhi". The secretary has to drop the union's real contact or address.

**4. On a narrow phone, "Sign out" covers the initials in the header.**
- Input: Gurpreet Singh Dhillon signs in at 280 pixels wide, or at 360 with the browser's font size set to 20 pixels.
- Right answer: nothing overlaps. The ticket says to keep the header tidy at every width.
- What it did: they overlap by 22 and 18 pixels. At 280, the middle of the initials, which are the link to his account, is under the "Sign out" button. With the usual font it starts at about 300 pixels, with each name that I tried. From 320 to 1,400 it was tidy.

### For the owner to decide
NOTES.md or README.md allows each of these, and I saw each happen.

- **Should a letterhead be able to name an owner who hasn't signed, by less than their whole name?** With Sunita Ramesh Kale, Mohammed Imran Shaikh and Dev in the match and not signing, letters were issued with "Sunita Kale", "Imran Shaikh" and "Shri Dev" as the person to ring, and with Dev's plate in the address. Bugs 1 and 3 come from the same check, so answer the second open question in NOTES.md before they're mended.
- **Should someone who's waiting or kept apart be able to undo a signed proposal?** Its message said "outstanding since December 2026". A newcomer then filed with the plate MH 49 AT 2026, and issuing was refused, even after the secretary removed the truck and kept him apart. The only way on is to cancel, which drops the signatures.
- **Should a warning count owners whom the secretary hasn't let in?** With three let in, two waiting and one kept apart, the warning gave six owners. The three could tell from it how many were hidden from them.
- **Should initials in Hindi count as words of a name?** With "आर. के. शर्मा" in the match, "इस दलाल के साथ काम न करें" is refused for "के", which much ordinary Hindi has. In English, "R. K." by itself stops nothing.
- **Should a warning be able to name an owner in another script?** With Ramesh Yadav in the match, "रमेश ने कहा" was published.
