# Notes

## Open questions
- **Should someone who becomes a coordinator after confirmation see their own foursome's warnings?** Here they count as a coordinator and not as a volunteer, so they see those and get the mail. They no longer have a volunteer's screen on which to say "I know them".

## Rules that must always hold
1. A foursome is confirmed only by a coordinator, and only after all four have said that their stranger is unknown to them.
2. Nobody answers for someone else.
3. Each pair of friends joins just one foursome. Nobody is in two that are proposed or confirmed, and one that's called off never comes back. A confirmed one changes only when one of its four says "I know them", or a coordinator calls it off.
4. A foursome is two pairs of friends, who stay paired and keep their names and ages while it's proposed or confirmed.
5. Two volunteers are a pair only if both have said so, and nobody is in two pairs.
6. Candidates are ranked by the largest of the four age gaps, smallest first. A volunteer's gap is between their stranger's age and their *friend's*, and not their own.
7. Two people are never newly proposed or confirmed as strangers once either has said that they know the other, or once they've been a pair.
8. Only a volunteer enters their own age.
9. No scans or health details are kept. There's no field for notes, and no upload.
10. Everyone in a pair has an age.
11. A paused pair is never in a foursome that's proposed or confirmed.
12. A coordinator is never in a waiting pair or a proposal.
13. No volunteer ends or pauses another's pair, calls off another's proposal, or deletes another's age. A coordinator ends a pair or deletes an age only by disabling someone, or by calling off the confirmed foursome of someone who is by then disabled, a coordinator or an admin.
14. A volunteer can only give a name that has a letter which can be read, in any script.
15. No volunteer learns another's age, answer or warning, or why a foursome was called off.

### Who may see and do what
| Who | Sees | Does |
|-|-|-|
| A visitor | What the study is | Joins, or signs in |
| A volunteer | Their own details, the name and address of anyone who names them as a friend, their friend's name, and their stranger's name. Never what rule 15 hides | Enters a name and an age, names or confirms a friend, pauses or ends their pair, answers about their stranger, and leaves |
| A coordinator | Every volunteer's name, address, age, friend and answers | Proposes, confirms and calls off foursomes, sends reminders, pauses pairs, and invites or disables volunteers |
| An admin | The same | The same, and gives out roles |

## Other rules that a user would notice
- Anyone may join. An adult is anyone from 18 to 120.
- No age gap is too wide, and a coordinator can't rule a candidate out. One that they call off goes back to its place in the list.
- A name is all that a volunteer is shown of their stranger.
- Naming a friend who never confirms doesn't count as knowing them.
- Two pairs can exchange partners in two ways. The list has the better of those that rule 7 allows.
- Candidates that tie go by the sum of their gaps, and then by whose pair has waited longest.
- A friend is named by their email address, in capitals or not, and needn't have joined yet. Nobody is told whether an address has an account.
- "I know them" calls a proposal off at once, and both pairs wait again, without losing their place. It can't be taken back. "I don't know them" can be.
- "I know them" still counts if it arrives after the proposal was called off, and it calls off a newer one with the same stranger. A late "I don't know them" is refused.
- If the two are confirmed together, "I know them" leaves the foursome confirmed, and the other three notice nothing. The first time that a volunteer says it, each coordinator or admin who can sign in gets a mail. That leaves out anyone who is disabled or only invited, or is demoted before it goes.
- The table of confirmed foursomes and the spreadsheet end with each volunteer's own "Warning". It's "Knows their stranger" if they've said so, "Disabled" while they are, both, or empty. The top of the Foursomes screen lists the foursomes that have one.
- Each proposal asks all four afresh, and has no deadline.
- A paused pair is left out of the candidates. Either friend or a coordinator can pause it or resume it, unless it's in a foursome.
- Ending a pair, leaving the study or being disabled calls off a proposed foursome. While it's confirmed, nobody can end the pair or leave, and disabling them only gives them a warning.
- A coordinator can call off a confirmed foursome, with or without a warning. A dialog first says that it's only for one whose conversations haven't begun. "Call off" from a screen that still shows it as proposed is refused.
- That takes it out of the spreadsheet, and both pairs wait again in their old places. But any of the four who is by then disabled, a coordinator or an admin leaves the study, which ends their pair. The others are told just as for a proposal.
- Leaving, or being disabled outside a confirmed foursome, deletes a volunteer's age, though the store's log and any backups hold it for longer, and the store keeps the reply to a correction for a day. Their account, their name, the foursomes that were called off and whom they know are kept.
- Coordinators see everyone's answers, so they can't volunteer. A volunteer can only become one after leaving the study or being confirmed.
- Volunteers are mailed when a foursome is proposed, confirmed or called off. A reminder goes to those who haven't answered, at most once in 24 hours. No mail has a name or an age in it.
- When a pair that's in no foursome is ended or paused, each friend who didn't do it and is still in the study is mailed, without a reason. Resuming sends nothing, and nor does pausing a paused pair.
- A mail that has been held up is dropped if it's no longer true of the volunteer's pair or newest foursome, or asks for an answer that they've given.
