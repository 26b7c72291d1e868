# Notes

## Open questions
- **Should the secretary be asked again if an owner takes the letterhead's phone while the question before issuing is open?** For now they aren't, since that owner could then hold up a letter by changing their phone. The question says whose number it is as it's asked.

The owner has decided these:
1. **The six months go by the day of filing,** and not by the day it happened.
2. **The secretary checks each owner who joins an existing match,** whether or not it has a warning. Otherwise anyone who heard of it could file the same complaint and read the names.
3. **Nothing stops two members from filing false complaints to open a third owner's,** or a secretary from enrolling two invented owners. The only deterrent is that a matched complaint keeps its author's name and can't be withdrawn.
4. **A broker with two phone numbers is two brokers.** If the secretary could merge them, that would be a way to open complaints that don't match.
5. **The owners who form a match see each other unchecked,** as SPEC.md says, so one liar can be the third voice. The complaint form says that nobody checks the other two first.
6. **That goes for a new match after a warned one has lapsed too.**
7. **A warning can't name a broker by an owner's whole name, but it always shows the broker's number.** "Ramesh Yadav Transport" has to be listed another way, such as "R. Yadav Transport", if Ramesh Yadav is in the match. The number is shown even if it's an owner's, or an owner could block a warning by giving it as theirs.
8. **The secretary sees how each owner spelled an unlisted broker,** and has to list the broker first if they differ.
9. **The log doesn't show who filed, changed or withdrew a complaint,** accepted or refused, even at the price of the log of what secretaries do.
10. **Demoting or suspending a secretary whose account is in use withdraws every unaccepted invitation to be a secretary,** whoever sent it. The screen says so beforehand. Invitations to ordinary members stay.
11. **A suspended secretary's account isn't "in use",** so demoting them withdraws no invitation. The suspension has already done that, unless it was before this rule.
12. **Each match's spellings are judged alone,** until the broker has a proposal or a warning (decision 21). Publishing for three owners who all typed "Rival Transport" lists the number under that name, and every other match about the number then shows it, whatever its own owners typed.
13. **A demand can be issued after its broker is taken off the list.** The letter has the broker as they were last listed, and never an owner's spelling.
14. **A proposal stays until it's cancelled or issued.** After its pay-by day it reminds nobody, the list doesn't say that it's waiting for an answer, and letting an owner in sends no mail about it.
15. **An owner who has signed isn't reminded about a later complaint.** The match's screen asks them to sign again, and tells the secretary.
16. **A search finds a broker if every typed word is within their name, town or number, in any order, or if it has their whole number.** It ignores capitals, punctuation, kinds of space and invisible marks, and digits count in any script. That's on the first screen, under Brokers and on the complaint form. When the first screen finds no warning, it suggests trying the number.
17. **Enrolling and signing ask first,** giving the applicant's name and card, or the broker and the owner's amount. Declining doesn't ask.
18. **Nothing that an owner enters in a complaint stays on their device,** whether they file, change or abandon it. Nor does a payment.
19. **The letterhead can't point to an owner in the match who'd have no line.** It stops a letter only if the person to ring has a word of their name, and nothing else but more of its words or their initials, or if any part has a whole plate of theirs, or their whole name of two words or more, side by side in any order. Whole words are compared, ignoring titles such as "Shri" or the end of "Faridbhai". A phone never stops it, and the question before issuing says which such owner has that number.
20. **A letter that's already issued doesn't follow the letterhead.** It keeps the one that it was issued with, or none, so a reprint has the old phone.
21. **While an unlisted broker has a proposal or a warning, even a lifted one, in any match, no warning about them is published or replaced.** The secretary is told to list them first. Lifting and issuing still work.
22. **The program stays as it is on the other ten questions in REVIEWS.md,** and so does the header on a very narrow screen. README.md gives each of those limits.

## Rules that must always hold
**Who may do what**
- A visitor can only sign in or create an account. Someone with an account can apply to be on the union's roll, and sees nothing else until the secretary enrols them.
- An owner on the roll sees the warnings and the broker list, keeps their own trucks, files complaints, and sees the matches that they're in.
- The secretary keeps the roll and the broker list, sees every match, publishes warnings, and proposes, cancels and issues demands. They file complaints only if they're on the roll too.
- No screen enrols anyone, or signs for them, without asking first.

**Sealed complaints**
- Until my complaint is in a match, nobody else sees it, or any count, list or refusal that depends on it. That includes the secretary.
- Nobody files in my name, and only I can change or withdraw my sealed complaint. Changing it never moves its last day.
- The log never says who filed a complaint.

**Matches**
- My complaint is never opened unless two other owners filed one with the same broker and heading, with all three filings within six months.
- When three such owners have filed, and none is suspended, their complaints are opened at once. Nobody has to approve it, and nobody can force it sooner.
- I'm one voice, however many trucks I own or complaints I file. A union card belongs to one account for good, and a truck to one owner at a time.
- Only the owners in a match and the secretary see it. They see each owner's name, town and phone. Only the secretary is sent the union cards.
- An owner who joins an existing match sees no other owner, and no other owner sees them, until the secretary lets them in.
- A matched complaint can't be reworded or withdrawn.

**Warnings**
- Only the secretary publishes a warning, and only about a match.
- A warning never gives the name, phone number or truck of an owner in its match, in its message or in its broker's name or town.
- A warning never takes its broker's name or town from owners who disagree about it.
- Once a proposal or a warning names its broker, only a secretary's own words change that name or town.
- A search that has a broker's whole number never hides their warning.

**Payments and demands**
- Only I record or remove the payments on my complaint, and they never exceed its amount.
- Nobody answers a demand for me. A letter names at least three different owners, and only those whose own signature on that very proposal stood when it was issued.
- A proposal is never edited, and a letter never changes.
- Only a secretary changes the letterhead. A letter's lines and total are the same with or without one.
- No demand or payment shows a member an owner or a complaint that they couldn't already see. Each count, total and state is of just the complaints that they can see.
- An owner who is waiting or kept apart learns nothing of a demand, and can't sign. To other owners, declining looks the same as not answering.
- The board says nothing of demands or payments.

## Other rules that a user would notice
- Days are India's. A complaint counts from the day it's filed through the same day six months later, or the last day of a shorter month. One filed on 10 March counts through 10 September, and one filed on 31 August through the end of February.
- The day it happened has no bearing on matching. It can't be in the future, or more than six months before the day of filing, even when it's changed. Those months are counted forward too, so what happened on 28 February can be filed through 28 August.
- If the server's clock is put back, a complaint that's dated ahead stays sealed and doesn't count until its day. Any match that it then completes opens within an hour.
- A complaint that was saved with no day of filing is taken as filed on the day it happened, as that was dated at the upgrade.
- While a sealed complaint counts, its owner can change anything but its broker and heading.
- A complaint that has stopped counting stays sealed until its owner withdraws it. An owner can have 100 complaints at a time, counting all that are sealed and the matched ones that still count.
- An owner can list up to 1,000 trucks.
- A broker is known by their phone number. A complaint can name one who isn't listed, and that doesn't add them to the list. Publishing a warning does.
- A search takes a broker's name and town without their spaces, so "RK Roadlines" finds "R. K. Road Lines", and their number with or without 91 or 0 in front. Under Brokers it also finds the headings of standing warnings. The complaint form offers 50 brokers at most, beginning with those who have the words in the order typed.
- A later complaint joins a match if two other owners' complaints still count. Otherwise it's sealed like any other.
- In a match that goes on for over six months, an owner sees only the complaints that were open and counting at the same time as one of their own.
- The owners whose complaints form a match see each other at once, however many they are. After that, a new owner's complaint goes to the secretary alone, who lets it into the match or keeps it apart. Either way it counts as a voice.
- A further complaint from an owner who's already in a match doesn't wait. Anyone whom an earlier release let in unchecked stays in.
- A suspended owner can't sign in, and their complaints don't count toward a match until they're restored. What's already matched stays.
- Demoting or suspending a secretary who's only invited, or already suspended, withdraws no invitation.
- An owner can mark their matched complaint as settled. It still counts.
- An owner can record up to 50 payments on each of their matched complaints that has an amount, even while it's marked settled, and can remove one. Each has whole rupees and the day received, from the day it happened through today. Whoever sees the complaint sees its payments.
- A complaint's balance is its amount less its payments, or nothing while it's marked settled. "Still owed" adds up the balances. A paid complaint still counts as a voice.
- A warning says how many owners were in the match when it was published, and adds no amounts or dates of loads, from which a broker could work out who they are. The secretary is asked to keep those out of the message.
- The secretary can replace a warning, or lift it with a note that takes its place.
- Mail goes to an owner whose application is decided or whose complaint is matched, to the secretaries when a match forms or grows, and to every owner about a warning. It goes to each owner in a match who has a balance when a demand is proposed, or when they're let in by its pay-by day, and to those who are named in a letter when it's issued. It says only that there's something to see.
- A warning is refused if it has any word of the name of an owner in its match, their phone number, or a plate of theirs, its last four digits or its series and number. A word of five letters or more is found inside any longer one, and a shorter word when it's joined to a title or to more of the name, as in "Anilji". Digits count in any script. The broker's whole name is allowed, unless it's beside an owner's initials and so makes their whole name. No phone or plate stops a text that has no digits.
- The name and town that an owner typed for an unlisted broker are held to the same test. If they fail it, the secretary lists the broker in their own words, and then publishes.
- While a match's broker is unlisted, the secretary sees the name and town on each of its complaints, including those of owners who are waiting or kept apart. If any differ, other than in capitals and spaces, a warning can't be published or replaced until the broker is listed. It can still be lifted.
- A listed broker's name and town may share words with an owner's name. They can't have the phone, a plate, every word of a name of two or more, or a name with its initials, of an owner in a match with a warning about that broker. That's checked when the warning is published or lifted, and when the listing is added or corrected.
- A warning shows its broker as they're listed now, or as they were last listed.
- A warning isn't taken down because someone whom it happens to name joins the match later, since that would give them away.
- In a match whose broker is listed, the secretary can propose one demand at a time, with a message of up to 1,000 characters and a pay-by day 1 to 60 days ahead. Cancelling it drops its answers.
- A demand's message, and its broker's name and town, have to pass a warning's check on words, when it's proposed and again when it's issued. That's against every owner in the match, including those who are waiting, are kept apart or don't sign.
- Every owner who's in the match sees the proposal, with their own lines as the broker would. Those who have a balance, however old, have a reminder on their first screen until they answer or its pay-by day has passed. They can change their answer until it's issued. An owner with no balance can't sign, but can take a signature back.
- A signature covers only the complaints that were shown, which are those that had a balance. Signing again replaces it. Signing is refused if the proposal or the owner's lines aren't as their screen has them.
- A signature stands while its owner isn't suspended and has a balance on a complaint that it covers. An owner sees their own answer, and of the others only the signatures that stand on complaints that they can see. The secretary sees every answer.
- With three different owners' signatures standing, the secretary can issue the demand, through its pay-by day, which ends the proposal. If the number of signatures, their total or whether there's a letterhead has changed since the secretary was asked, they're asked to look again first.
- A letter has the broker, heading, day of issue, message, pay-by day and total, and a line for each complaint that has a balance and a standing signature: the owner's name, the day it happened, truck, route and balance. Its lines have no stories, phones or cards. It stays when another demand is proposed.
- The union has one letterhead or none, which any secretary can fill in, correct or clear from the list of matches. It has the union's name (up to 100 characters), its address (up to 300, with its line breaks), and the name (up to 100) and phone of the person to ring. None can be blank, and a refusal names the field. Changing it drops no signatures and mails nobody. Warnings don't have it.
- A letter has the letterhead that was saved when it was issued: the union's name and address at its top, and below the total "To settle this, ring NAME on PHONE." and "For UNION", with room to sign. That's the same in print and on an owner's copy. With no letterhead it has none of that, and the question before issuing says that it will have no sender.
- For decision 19, a title that's also a name, such as "Rao", counts as a word of an owner who has it. Initials may be run together, as in "DP Patil", and aren't enough by themselves. A phone is looked for in every part of the letterhead, and only the secretary is told whose it is.
- Beside each letter, the match shows the present balances of its complaints, added up. It's "Paid" while that's nothing, or else "Overdue" after the pay-by day, or else "Open". The list of matches shows how many signatures stand on a proposal, or else the latest letter's state.
- An owner sees a letter's lines only for the complaints that they can see, whether or not they signed it. A letter with no such line isn't shown to them, and isn't their latest.
- A secretary who's also waiting or kept apart as an owner sees the demand as the secretary, but can't answer it.
- The site's header stays on one line. A name that doesn't fit is cut short, or shown by its initials alone.
