# Notes

There are no open questions about the spec.

## Rules that must always hold
**Who may do what**
- A visitor can only sign in or create an account. Someone with an account can apply to be on the union's roll, and sees nothing else until the secretary enrols them.
- An owner on the roll sees the warnings and the broker list, keeps their own trucks, files complaints, and sees the matches that they're in.
- The secretary keeps the roll and the broker list, sees every match, publishes warnings, and proposes, cancels and issues demands. They file complaints only if they're on the roll too.
- No screen enrols anyone, or signs for them, without asking first. The question gives the applicant's name and card, or the broker and the owner's amount.

**Sealed complaints**
- Until my complaint is in a match, nobody else sees it, or any count, list or refusal that depends on it. That includes the secretary.
- Nobody files in my name, and only I can change or withdraw my sealed complaint. Changing it never moves its last day.
- The log never says who filed, changed or withdrew a complaint, or was refused.

**Matches**
- My complaint is never opened unless two other owners filed one with the same broker and heading, with all three filed within six months. The day it happened has no bearing on that.
- When three such owners have filed, and none is suspended, their complaints are opened at once. Nobody has to approve it, and nobody can force it sooner.
- I'm one voice, however many trucks I own or complaints I file. A union card belongs to one account for good, and a truck to one owner at a time.
- Only the owners in a match and the secretary see it. They see each owner's name, town and phone. Only the secretary is sent the union cards.
- The owners who form a match see each other at once and unchecked, however many they are, even if an earlier match was warned of and has lapsed. The complaint form says so. An owner who joins later is a voice, but sees no other owner, and is seen by none, until the secretary lets them in. The secretary may keep them apart instead, whether or not there's a warning.
- A matched complaint can't be reworded or withdrawn.

**Warnings**
- Only the secretary publishes a warning, and only about a match.
- A warning never gives the name, phone number or truck of an owner in its match, in its message or in its broker's name or town. It does always show the broker's number, or an owner could block it by giving that as theirs.
- A warning never takes its broker's name or town from owners who disagree about it.
- Once a proposal or a warning names its broker, only a secretary's own words change that name or town.
- A search that has a broker's whole number never hides their warning.

**Payments and demands**
- Only I record or remove the payments on my complaint, and they never exceed its amount.
- Nobody answers a demand for me. A letter names at least three different owners, and only those whose own signature on that very proposal stood when it was issued.
- A proposal is never edited, and a letter never changes, even when the letterhead does.
- Only a secretary changes the letterhead. A letter's lines and total are the same with or without one.
- No demand or payment shows a member an owner or a complaint that they couldn't already see. Each count, total and state is of just the complaints that they can see.
- An owner who is waiting or kept apart learns nothing of a demand, and can't sign. To other owners, declining looks the same as not answering.
- The board of warnings says nothing of demands or payments.

## Other rules that a user would notice
**Members**
- An owner can list up to 1,000 trucks.
- A suspended owner can't sign in, and their complaints don't count toward a match until they're restored. What's already matched stays.
- Demoting or suspending a secretary withdraws every unaccepted invitation to be a secretary, whoever sent it, and the screen says so beforehand. It withdraws none if they're only invited or already suspended, and never one to be an ordinary member.
- Mail goes to an owner whose application is decided or whose complaint is matched, to the secretaries when a match forms or grows, and to every owner about a warning. It goes to each owner in a match who has a balance when a demand is proposed, or when they're let in by its pay-by day, and to those who are named in a letter when it's issued. It says only that there's something to see.
- The site's header stays on one line. A name that doesn't fit is cut short, or shown by its initials alone.

**Brokers**
- A broker is known by their phone number, and two numbers can't be merged, since that would open complaints that don't match. A complaint can name one who isn't listed, and that doesn't add them to the list. Publishing a warning does.
- The first screen, Brokers and the complaint form find a broker if every typed word is within their name, town or number, in any order, or if the search has their whole number, with or without 91 or 0 in front. Capitals, punctuation and invisible marks are ignored, digits count in any script, and "RK Roadlines" finds "R. K. Road Lines".
- Under Brokers, a search also finds the headings of standing warnings. The first screen suggests trying the number when it finds no warning. The complaint form offers 50 brokers at most, beginning with those who have the words in the order typed.

**Complaints and matches**
- Days are India's. A complaint counts from the day it's filed through the same day six months later, or the last day of a shorter month. One filed on 31 August counts through the end of February.
- The day it happened can't be in the future, or more than six months before the day of filing, even when it's changed. Those months are counted forward too, so what happened on 28 February can be filed through 28 August.
- If the server's clock is put back, a complaint that's dated ahead stays sealed and doesn't count until its day. Any match that it then completes opens within an hour.
- While a sealed complaint counts, its owner can change anything but its broker and heading. After that it stays sealed until they withdraw it.
- An owner can have 100 complaints at a time, counting all that are sealed and the matched ones that still count.
- Nothing that an owner enters in a complaint or a payment stays on their device, whether they send it or abandon it.
- A later complaint joins a match if two other owners' complaints still count, and is otherwise sealed like any other. It doesn't wait for the secretary if its owner is already in.
- In a match that goes on for over six months, an owner sees only the complaints that were open and counting at the same time as one of their own.
- In data from earlier releases, a complaint with no day of filing is taken as filed on the day it happened, as that was dated at the upgrade, and anyone who joined a match unchecked stays in.

**Warnings**
- A warning says how many owners were in the match when it was published, and adds no amounts or dates of loads. The secretary is asked to keep those out of the message.
- The secretary can replace a warning, or lift it with a note that takes its place. It isn't taken down because someone whom it happens to name joins the match later, since that would give them away.
- A message is refused if it has any word of the name of an owner in its match, their phone number, or a plate of theirs, its last four digits or its series and number. A word of five letters or more is found inside any longer one, and a shorter word when it's joined to a title or to more of the name, as in "Anilji". Digits count in any script, and no phone or plate stops a text that has none. The broker's whole name is allowed, unless it's beside an owner's initials and so makes their whole name.
- A warning shows its broker as they're listed now, or as they were last listed. A listing may share words with an owner's name. It can't have the phone, a plate, every word of a name of two or more, or a name with its initials, of an owner in a match with a warning about that broker. So with Ramesh Yadav in the match, "Ramesh Yadav Transport" has to be listed as, say, "R. Yadav Transport". That's checked when the warning is published or lifted, and when the listing is added or corrected.
- While a match's broker is unlisted, the secretary sees the name and town on each of its complaints, including those of owners who are waiting or kept apart. Publishing lists the broker in that match's spelling, which every other match about the number then shows. But a warning can't be published or replaced until the secretary lists the broker in their own words, if any of these is so. The refusal gives the first that applies, and lifting and issuing still work.
  - The owner's name or town for the broker would be refused as a message.
  - The match's owners differ about them, other than in capitals and spaces.
  - The broker has a proposal or a warning, even a lifted one, in any match.

**Payments**
- An owner can mark their matched complaint as settled. If it has an amount, they can record up to 50 payments on it, even while it's settled, and can remove one. Each has whole rupees and the day received, from the day it happened through today. Whoever sees the complaint sees its payments.
- A complaint's balance is its amount less its payments, or nothing while it's marked settled. "Still owed" adds up the balances. A complaint that's paid or settled still counts as a voice.

**Demands**
- In a match whose broker is listed, the secretary can propose one demand at a time, with a message of up to 1,000 characters and a pay-by day 1 to 60 days ahead. It stays until it's issued, or is cancelled, which drops its answers.
- Its message, and its broker's name and town, have to pass a warning's check on words, when it's proposed and again when it's issued. That's against every owner in the match, including those who are waiting, are kept apart or don't sign.
- Every owner who's been let in sees the proposal, with their own lines as the broker would. Those who have a balance, however old, are reminded on their first screen and in the list of matches until they answer or its pay-by day has passed. They can change their answer until it's issued, and declining asks no question. An owner with no balance can't sign, but can take a signature back.
- A signature covers only the complaints that were shown, which are those that had a balance. Signing is refused if the proposal or the owner's lines aren't as their screen has them. After a later complaint there's no reminder, but the match's screen asks them to sign again, which replaces their signature, and tells the secretary.
- A signature stands while its owner isn't suspended and has a balance on a complaint that it covers. An owner sees their own answer, and of the others only the signatures that stand on complaints that they can see. The secretary sees every answer. One who's also waiting or kept apart as an owner can't answer.
- With three different owners' signatures standing, the secretary can issue the demand, through its pay-by day. If the number of signatures, their total or whether there's a letterhead has changed since they were asked, they're asked to look again first.
- A letter has the heading, day of issue, message, pay-by day and total, and its broker as they're listed then, or were last listed. It has a line for each complaint that has a balance and a standing signature: the owner's name, the day it happened, truck, route and balance, and no story, phone or card. It stays when another demand is proposed.
- Beside each letter, the match shows the present balances of its complaints, added up. It's "Paid" while that's nothing, or else "Overdue" after the pay-by day, or else "Open". The list of matches shows how many signatures stand on a proposal, or else the latest letter's state.
- An owner sees a letter's lines only for the complaints that they can see, whether or not they signed it. A letter with no such line isn't shown to them, and isn't their latest.

**The letterhead**
- The union has one letterhead or none, which any secretary can fill in, correct or clear from the list of matches. It has the union's name (up to 100 characters), its address (up to 300, with its line breaks), and the name (up to 100) and phone of the person to ring. None can be blank, and a refusal names the field. Changing it drops no signatures and mails nobody. Warnings don't have it.
- A letter has the letterhead that was saved when it was issued: the union's name and address at its top, and below the total "To settle this, ring NAME on PHONE." and "For UNION", with room to sign. That's the same in print and on an owner's copy. With no letterhead it has none of that, and the question before issuing says that it will have no sender.
- A letterhead stops a letter if it points to an owner in the match who'd have no line. It does so only if the person to ring has a word of their name, and nothing else but more of its words or their initials, or if any part has a whole plate of theirs, or their whole name of two words or more, side by side in any order. Whole words are compared, ignoring titles such as "Shri" or the end of "Faridbhai". A title that's also a name, such as "Rao", counts as a word of an owner who has it. Initials may be run together, as in "DP Patil", and aren't enough by themselves.
- A phone never stops a letter. If such an owner's is anywhere on the letterhead, the question before issuing tells the secretary, and nobody else, whose it is. The secretary isn't asked again if an owner takes that phone meanwhile, or he could hold up the letter.
