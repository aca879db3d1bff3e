# Reviews

## 2027-01-09, at e05f256
Two bugs, both small. Nothing was wrong with a swap itself, the ranking or what's saved.

### Bugs
**1. Searching in the Swap dialog brings up a false warning, which covers "Swap them" on a small phone.**
- **Input:** with the ticket's two foursomes, press Swap on Cy–Di, type "Gus" in the search box, and click or tap Ed–Gus.
- **Right answer:** both new starts, and the buttons to accept them. A search isn't unsaved work, and the ticket says that the dialog works on a phone.
- **What it did:** it also showed "This page has changed, and your text may not have been saved. You had typed: “Gus”". That stays after the swap has worked, beside "The two starts are swapped", and was still there five minutes later. At 360×640 and 390×664 it lies over "Swap them", which can't be pressed until the warning is dismissed. At 390×800 the button is clear.
- It happens in Chromium and in a scene. It doesn't if the pick is made with Enter, or with no search.

**2. An account with a look-alike address gets someone else's friend request, and can pair in their place.** The impostor needs such a mailbox at the same domain, which few providers would give out.
- **Input:** Ann names kim@example.com. Someone calls account/join with `"\u212Aim@example.com"`, whose first letter is the Kelvin sign, and enters an age. The code goes to that address, and the real kim@example.com can have an account as well.
- **Right answer:** it's another account at another address, so it isn't shown Ann's request, and can't confirm it (rule 5, and "Who may see and do what").
- **What it did:** it showed the impostor Ann's name and address. Their "yes" made the pair, and the request vanished from the real Kim's list. When the impostor names Ann instead, she's told that the request is from kim@example.com.

### For the owner to decide
Each of these could hurt someone, though it may be deliberate. In the first four, a volunteer's last mail has a start that no longer holds, so they may come for nothing.
- **Mail that's held up for three days is given up.** After a swap with the relay down for 71 hours, all four were told. After 74 hours, none was. No screen says so, and NOTES.md doesn't give this limit.
- **A call-off's mail doesn't mention the bookings that it frees.** It says only "The foursome that we proposed for you has been called off." If it's held up until the four are proposed again, it's dropped, and all that they get is "Do you know this person?"
- **A confirmed volunteer who has been made a coordinator isn't mailed about a call-off,** though the other three are, and they do get the mail about a swap.
- **Someone who is disabled, and then enabled again, never hears of a cancellation in between.**
- **A foursome that has met can be matched again if nobody marked it done.** After all four starts had passed, canceling the conversations let it be called off, and the same two strangers were offered to each other again.
- **The Matching screen is refused at 2,340 waiting pairs,** which is sooner than the 2,500 that README.md gave. It worked at 2,080. A coordinator's Pause button is on that screen, so disabling people is their only way back.

### What was tried
- **The built server:** starts at both clock changes, on bad dates and in 9999; names with formulas, quotes, line breaks and control characters, through to the spreadsheet; other spellings of an address; a visitor and a volunteer asking for the spreadsheet; joining while invited; ADMIN_EMAIL set to a member's address; and booking and swapping on data saved before there were conversations.
- **Races and crashes:** eight callers made 1,572 swaps among eight conversations, through four kills. The same eight starts were taken after each.
- **Size:** 5,200 volunteers and 1,620 booked conversations. A swap took 2 ms. In Chromium the Schedule opened in 0.8 seconds, and the Swap dialog in 0.6.
- **The page:** a swap with a lost reply, a late request, no network or a restart; swapping back while the relay is down; a row that changes under the Swap, Move or Cancel dialog; and a browser in another time zone.
- **The proofs:** `stet prove` still passed on a copy with four planted slips. It booked an hour later than was entered, never noticed that a conversation had changed, worked out a cancellation's mail from another foursome, and ignored a correction to a name or an age. The tests weren't run on that copy.
