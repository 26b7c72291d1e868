# Notes

## Open questions
1. **Which dates does "within six months" go by: when it happened, or when it was filed?** Both, for now, since that never opens a complaint too early. A complaint counts from its filing until six months after the day it happened, and a match needs three that count on the same day.
2. **Should one more complaint be enough to see a match, once its warning is public?** Anyone could then copy the warning into a complaint and read the names. So for now the secretary checks each newcomer first.
3. **What should stop two members from filing false complaints, to open a third owner's?** The brief's rule allows it, and so could a secretary who enrols two invented owners. For now the only deterrent is that a matched complaint keeps its author's name and can't be withdrawn.
4. **Is a broker with two phone numbers one broker?** Not for now. If the secretary could merge two brokers, that would be a way to open complaints that don't match.

## Rules that must always hold
**Who may do what**
- A visitor can only sign in or create an account. Someone with an account can apply to be on the union's roll, and sees nothing else until the secretary enrols them.
- An owner on the roll sees the warnings and the broker list, keeps their own trucks, files complaints, and sees the matches that they're in.
- The secretary keeps the roll and the broker list, sees every match, and publishes warnings. They file complaints only if they're on the roll too.

**Sealed complaints**
- Until my complaint is in a match, nobody else sees it, or any count, list or refusal that depends on it. That includes the secretary.
- Nobody files in my name, and only I can change or withdraw my sealed complaint.

**Matches**
- A match needs three different owners, the same broker and the same heading, within six months.
- When three such owners have complained, their complaints are opened at once. Nobody has to approve it, and nobody can force it sooner.
- I'm one voice, however many trucks I own or complaints I file. A union card belongs to one account for good, and a truck to one owner at a time.
- Only the owners in a match and the secretary see it. They see each owner's name, town and phone.
- A matched complaint can't be reworded or withdrawn.

**Warnings**
- Only the secretary publishes a warning, and only about a match.
- A warning never gives the name, phone number or truck of an owner in its match.

## Other rules that a user would notice
- Days are India's. A complaint can't be dated in the future, or more than six months ago. One dated 10 March counts through 10 September, and one dated 31 August through the end of February.
- While a sealed complaint counts, its owner can change anything but its broker and heading, which is like filing it afresh.
- A complaint that has stopped counting stays sealed until its owner withdraws it. An owner can have 100 complaints at a time, counting all that are sealed and the matched ones that still count.
- A broker is known by their phone number. A complaint can name one who isn't listed, and that doesn't add them to the list. Publishing a warning does.
- A later complaint joins a match if two other owners' complaints still count. Otherwise it's sealed like any other.
- In a match that goes on for over six months, an owner sees only the complaints that were open and counting at the same time as one of their own.
- Once a match has had a warning, a new owner's complaint goes to the secretary alone, who lets it into the match or keeps it apart. Either way it counts as a voice.
- A suspended owner can't sign in, and their complaints don't count toward a match until they're restored. What's already matched stays.
- An owner can mark their matched complaint as settled. It still counts.
- A warning says how many owners were in the match when it was published, and gives no amounts or dates of loads, from which a broker could work out who they are.
- The secretary can replace a warning, or lift it with a note that takes its place.
- Mail goes to an owner whose application is decided or whose complaint is matched, to the secretaries when a match forms or grows, and to every owner about a warning. It says only that there's something to see.
- A warning is refused if it has any word of the name of an owner in its match, their phone number, or a plate of theirs or its last four digits. The broker's whole name is allowed.
