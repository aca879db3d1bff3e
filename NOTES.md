# Notes

## Open questions
None.

## Rules that must always hold
1. A foursome is confirmed only by a coordinator, and only after all four have said that their stranger is unknown to them.
2. Nobody answers for someone else.
3. Each pair of friends joins just one foursome. Nobody is in two that are proposed or confirmed, and one that's called off never comes back. A confirmed one changes only when one of its four says "I know them", or a coordinator calls it off.
4. A foursome is two pairs of friends, who stay paired and keep their names and ages while it's proposed or confirmed.
5. Two volunteers are a pair only if both have said so, and nobody is in two pairs.
6. Candidates are ranked by the largest of the four age gaps, smallest first. A volunteer's gap is between their stranger's age and their *friend's*, and not their own.
7. Two people are never newly proposed or confirmed as strangers once either has said that they know the other, or once they've been a pair.
8. Only a volunteer enters their own age.
9. No scans or health details are kept. There's no field for notes, and no upload.
10. Everyone in a pair has an age.
11. A paused pair is never in a foursome that's proposed or confirmed.
12. A coordinator is never in a waiting pair or a proposal.
13. No volunteer ends or pauses another's pair, calls off another's proposal, or deletes another's age. A coordinator ends a pair or deletes an age only by disabling someone, or by calling off the confirmed foursome of someone who is by then disabled, a coordinator or an admin.
14. A volunteer can only give a name that has a letter which can be read, in any script.
15. No volunteer learns another's age, answer or warning, or why a foursome was called off.
16. No two conversations that are booked or done overlap, and every volunteer's two are in their foursome's order.
17. Only a coordinator changes a conversation. A done one never changes, and its foursome is never called off, so nobody takes part twice.
18. A foursome keeps the order that it was given when it was confirmed.
19. A swap changes both conversations or neither, even after a crash, and changes no other.
20. No volunteer is shown or mailed a start that their conversation was never meant to have.
21. A volunteer's mail about a conversation never follows a newer one about it, or the mail that calls its foursome off. README.md gives the limit after a crash or a timeout.
22. The Schedule shows when a volunteer's newest mail about a conversation hasn't gone.
23. An address never gets a second account, and a friend request reaches only the owner of the address that was named.
24. Nobody's name changes how anything beside it reads.

### Who may see and do what
| Who | Sees | Does |
|-|-|-|
| A visitor | What the study is | Joins, or signs in |
| A volunteer | Their own details, the name and address of anyone who names them as a friend, their friend's name, their stranger's name, and their own two conversations. Never the other two, or what rule 15 hides | Enters a name and an age, names or confirms a friend, pauses or ends their pair, answers about their stranger, and leaves |
| A coordinator | Every volunteer's name, address, age, friend and answers, and every conversation | Proposes, confirms and calls off foursomes, books, moves, swaps and cancels conversations and marks them done, sends reminders, pauses pairs, and invites or disables volunteers |
| An admin | The same | The same, and gives out roles |

## Other rules that a user would notice
- Anyone may join. An adult is anyone from 18 to 120.
- No age gap is too wide, and a coordinator can't rule a candidate out. One that they call off goes back to its place in the list.
- A name is saved as it was typed. Characters that override the direction of text are left out where it's shown, and in the spreadsheet.
- A name is all that a volunteer is shown of their stranger.
- Naming a friend who never confirms doesn't count as knowing them.
- Two pairs can exchange partners in two ways. The list has the better of those that rule 7 allows.
- Candidates that tie go by the sum of their gaps, and then by whose pair has waited longest.
- max@müller.de and max@xn--mller-kva.de are one address, for joining, signing in, resets, invitations, ADMIN_EMAIL and naming a friend. Someone who joins or is invited is listed under the second form. A look-alike letter, such as the Kelvin sign for a K, makes another address.
- A friend is named by their email address, in capitals or not, and needn't have joined yet. Nobody is told whether an address has an account.
- "I know them" calls a proposal off at once, and both pairs wait again, without losing their place. It can't be taken back. "I don't know them" can be.
- "I know them" still counts if it arrives after the proposal was called off, and it calls off a newer one with the same stranger. A late "I don't know them" is refused.
- If the two are confirmed together, "I know them" leaves the foursome confirmed, and the other three notice nothing. The first time that a volunteer says it, each coordinator or admin who can sign in gets a mail. That leaves out anyone who is disabled or only invited, or is demoted before it goes.
- The table of confirmed foursomes and the spreadsheet end with each volunteer's own "Warning". It's "Knows their stranger" if they've said so, "Disabled" while they are, both, or empty. The top of the Foursomes screen lists the foursomes that have one.
- Each proposal asks all four afresh, and has no deadline.
- A paused pair is left out of the candidates. Either friend or a coordinator can pause it or resume it, unless it's in a foursome.
- Ending a pair, leaving the study or being disabled calls off a proposed foursome. While it's confirmed, nobody can end the pair or leave, and disabling them only gives them a warning.
- A coordinator can call off a confirmed foursome, with or without a warning. A dialog first says that it's only for one whose conversations haven't begun. It's refused while one of them is done, or is booked and its start has come. "Call off" from a screen that still shows it as proposed is refused.
- That frees its bookings and takes it out of the spreadsheet, and both pairs wait again in their old places. But any of the four who is by then disabled, a coordinator or an admin leaves the study, which ends their pair. The others are told just as for a proposal.
- Leaving, or being disabled outside a confirmed foursome, deletes a volunteer's age, though the store's log and any backups hold it for longer, and the store keeps the reply to a correction for a day. Their account, their name, the foursomes that were called off and whom they know are kept.
- Coordinators see everyone's answers, so they can't volunteer. A volunteer can only become one after leaving the study or being confirmed. One who is confirmed then counts as a coordinator: they see their own foursome's warnings, get the mail about those, and have no screen on which to say "I know them".
- Volunteers are mailed when a foursome is proposed, confirmed or called off. A reminder goes to those who haven't answered, at most once in 24 hours. No mail has a name or an age in it.
- When a pair that's in no foursome is ended or paused, each friend who didn't do it and is still in the study is mailed, without a reason. Resuming sends nothing, and nor does pausing a paused pair.
- A mail that has been held up is dropped if it's no longer true of the volunteer's pair or newest foursome, or asks for an answer that they've given.

### Conversations
- Confirming gives a foursome the order that fewer of the confirmed ones have, and "Friend first" on a tie. Those confirmed before there were orders are "Friend first".
- A conversation lasts 60 minutes, and one may start as another ends. Its start is given to the minute, and has to be in the future.
- Starts are entered and shown in the center's time zone. A time that a clock change skips or repeats is refused.
- One of the second kind can be booked only while both of the first kind are booked or done, and can't start until both end. Moves obey that too.
- One that has started and isn't done can still be moved or canceled. Moving one to the start that it has changes nothing, and sends no mail.
- Two conversations that are booked and haven't started can be swapped, so that each takes the other's start. Their volunteers are told just as for a move, and nothing that they see mentions a swap.
- A swap that would break rule 16 is refused, as is any between a foursome's first kind and its second. The dialog still offers every other coming conversation, and the refusal names the one that's in the way.
- A swap's dialog lists the other coming conversations in order of start, and can search them. It shows both new starts first, going by each conversation as it was when it was chosen.
- Canceling one of the first kind also cancels those of the second, and a dialog says so first.
- A disabled volunteer's conversation can't be booked, moved or swapped, but can be canceled or marked done. Disabling and "I know them" cancel nothing.
- A booked conversation can be marked done once its start has come, and one of the second kind once both of the first are done. A foursome with all four done is "Complete" in the table of confirmed foursomes, and still counts as confirmed. Its volunteers aren't shown that.
- Acting on a conversation that has changed since the screen showed it is refused, even if it has changed back.
- The Schedule lists what has started and isn't done, then what's coming by day and time, then what's still to book by foursome number. Done conversations have a tab of their own.
- A conversation's two volunteers are mailed when it's booked, moved or canceled, unless they're disabled then or when the mail goes. It gives the start and its zone, and says whether it's with their friend or their stranger.
- If that mail is held up, only the newest about each conversation goes. A call-off drops it, unless it says "canceled" and the volunteer has no newer foursome. That one is tried just ahead of the call-off's mail, and is dropped once the relay has taken the call-off's.
- A volunteer's mail about their foursome and its conversations goes one at a time, so a slow one delays their next, and nobody else's.
- If the relay hasn't taken a volunteer's newest mail about a conversation ten minutes after the change, the Schedule has "Not mailed" beside their name in it. That goes when the relay takes that mail or a newer one, or the conversation is done. It isn't a change to the conversation, or a warning, and no volunteer sees it.
- There's no such mark while someone is disabled, or for mail that was withheld because they were.
- Before "Warning", the spreadsheet has the order, and each volunteer's two starts and statuses.
