# Notes

## Open questions
None.

## Rules that must always hold
1. A foursome is confirmed only by a coordinator, and only after all four have said that their stranger is unknown to them. Nobody answers for someone else.
2. A foursome is two pairs of friends, and nobody is in two that are proposed or confirmed. While it's one of those, its four stay paired, aren't paused, and keep their names and ages.
3. A confirmed foursome changes only when one of its four says "I know them", or a coordinator calls it off. One that's called off never comes back. One that has a done conversation is never called off, so its four don't take part twice.
4. Two volunteers are a pair only if both have said so, and nobody is in two pairs.
5. Candidates are ranked by the largest of the four age gaps, smallest first. A volunteer's gap is between their stranger's age and their *friend's*, and not their own.
6. Two people are never newly proposed or confirmed as strangers once either has said that they know the other, or once they've been a pair.
7. Only a volunteer enters their own age, and everyone in a pair has one.
8. A coordinator is never in a waiting pair or a proposal.
9. No volunteer ends or pauses another's pair, calls off another's proposal, or deletes another's age. A coordinator ends a pair or deletes an age only by disabling someone, or by calling off the confirmed foursome of someone who is by then disabled, a coordinator or an admin.
10. No volunteer learns another's age, answer or warning, or why a foursome was called off.
11. No scans or health details are kept. There's no field for notes, and no upload.
12. A volunteer can only give a name that has a letter which can be read, in any script. Nobody's name changes how anything beside it reads.
13. An address never gets a second account, and a friend request reaches only the owner of the address that was named.
14. No two conversations that are booked or done overlap. Every volunteer's two are in the order that their foursome was given when it was confirmed.
15. Only a coordinator changes a conversation, and a done one never changes.
16. A swap changes both conversations or neither, even after a crash, and changes no other.
17. No volunteer is shown or mailed a start that their conversation was never meant to have.
18. A volunteer's mail about a conversation never follows a newer one about it, or the mail that calls its foursome off. README.md gives the limit after a crash or a timeout.
19. If the relay hasn't taken a volunteer's newest mail about a conversation ten minutes after the change, the Schedule and its Swap dialog have "Not mailed" beside their name in it. That goes when the relay takes that mail or a newer one, or the conversation is done. There's no mark while they're disabled, or for mail that was withheld because they were. No volunteer sees it, and it doesn't count as a change to the conversation.

### Who may see and do what
| Who | Sees | Does |
|-|-|-|
| A visitor | What the study is | Joins, or signs in |
| A volunteer | Their own details, the name and address of anyone who names them as a friend, their friend's name, just the name of their stranger, and their own two conversations. Never the other two, or what rule 10 hides | Enters a name and an age, names or confirms a friend, pauses or ends their pair, answers about their stranger, and leaves |
| A coordinator | Every volunteer's name, address, age, friend and answers, and every conversation | Proposes, confirms and calls off foursomes, books, moves, swaps and cancels conversations and marks them done, sends reminders, pauses pairs, invites or disables volunteers, and withdraws their invitations |
| An admin | The same | The same, and gives out roles |

## Other rules that a user would notice
### Volunteers and pairs
- An adult is anyone from 18 to 120.
- Characters that override the direction of text are left out where a name is shown, and in the spreadsheet.
- max@müller.de and max@xn--mller-kva.de are one address, for joining, signing in, resets, invitations, ADMIN_EMAIL and naming a friend. Someone who joins or is invited is listed under the second form. A look-alike letter, such as the Kelvin sign for a K, makes another address.
- A friend is named by their email address, in capitals or not, and needn't have joined yet. Naming one who never confirms doesn't count as knowing them.
- A paused pair is left out of the candidates. Either friend or a coordinator can pause it or resume it, unless it's in a foursome.
- Leaving, or being disabled outside a confirmed foursome, ends a volunteer's pair and deletes their age. The store's log and any backups hold the age for longer, and the store keeps the reply to a correction for a day. Their account, their name, the foursomes that were called off and whom they know are kept.
- A volunteer can become a coordinator only after leaving the study or being confirmed. One who is confirmed then sees their own foursome's warnings, gets the mail about those, and has no screen on which to say "I know them".

### Foursomes
- Two pairs can exchange partners in two ways, and the list has the better of those that rule 6 allows. Candidates that tie go by the sum of their gaps, and then by whose pair has waited longest. No age gap is too wide, and a coordinator can't rule a candidate out.
- Each proposal asks all four afresh, and has no deadline. "I know them" can't be taken back, and "I don't know them" can be. A late "I don't know them" is refused.
- A proposal is called off by a coordinator, or at once if one of its four says "I know them", ends their pair, leaves or is disabled. A late "I know them" calls off a newer proposal with the same stranger.
- Only a coordinator can call off a confirmed foursome, after a dialog. That's refused while one of its conversations is done, or is booked and its start has come, and from a screen that still shows it as proposed. It frees its bookings, and takes it out of the spreadsheet. Any of the four who is by then disabled, a coordinator or an admin leaves the study.
- After any call-off, each pair that's left waits again in its old place.
- In a confirmed foursome, nobody can end their pair or leave. Saying "I know them" or being disabled only gives that volunteer a warning, which is "Knows their stranger", "Disabled" while they are, or both. It ends their row in the table of confirmed foursomes and in the spreadsheet, and the top of the Foursomes screen lists the foursomes that have one.

### Conversations
- Confirming gives a foursome the order that fewer of the confirmed ones have, and "Friend first" on a tie. Those confirmed before there were orders are "Friend first".
- A conversation lasts 60 minutes, and one may start as another ends. Its start is entered and shown to the minute, in the center's time zone. A time that a clock change skips or repeats is refused.
- One of the second kind can be booked only while both of the first kind are booked or done, and can't start until both end. It can be marked done only once both of those are.
- One that has started and isn't done can still be moved or canceled. Moving one to the start that it has changes nothing, and sends no mail. If canceling one will cancel others, a dialog says so first.
- Any two that are booked and haven't started can be swapped, unless that would break rule 14 or they're a foursome's first kind and its second. The refusal names the one that's in the way. Their volunteers see a move, and nothing that mentions a swap.
- A swap's dialog lists all the other coming conversations in order of start, and can search them. It shows both new starts first, going by each conversation as it was when it was chosen.
- A disabled volunteer's conversation can't be booked, moved or swapped, but can be canceled or marked done.
- Acting on a conversation that has changed since the screen showed it is refused, even if it has changed back.
- The Schedule lists what has started and isn't done, then what's coming by day and time, then what's still to book by foursome number. Done conversations have a tab of their own.
- The spreadsheet has each volunteer's order, and their two starts and statuses. A foursome with all four done is "Complete" in the table of confirmed foursomes, and its volunteers aren't shown that.

### Mail
- Volunteers are mailed when a foursome is proposed, confirmed or called off. A reminder goes to those who haven't answered, at most once in 24 hours. No mail has a name or an age in it.
- The first time that a confirmed volunteer says "I know them", each coordinator or admin who can sign in is mailed. That leaves out anyone who is disabled or only invited, or is demoted before it goes.
- When a pair that's in no foursome is ended or paused, each friend who didn't do it and is still in the study is mailed, without a reason. Resuming sends nothing, and nor does pausing a paused pair.
- A conversation's two volunteers are mailed when it's booked, moved or canceled, unless they're disabled then or when the mail goes. It gives the start and its zone, and says whether it's with their friend or their stranger.
- Held-up mail is dropped if it's no longer true of the volunteer's pair or newest foursome, asks for an answer that they've given, or isn't the newest about its conversation. A call-off drops what's held up about its conversations, except that a "canceled" mail is tried just ahead of the call-off's, and is dropped once the relay has taken that.
