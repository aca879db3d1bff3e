# Reviews

## 2027-01-09, at e05f256
Two bugs, both small. Nothing was wrong with a swap itself, the ranking or what's saved.

### Bugs
**1. Searching in the Swap dialog brings up a false warning, which covers "Swap them" on a small phone.**
- **Input:** with the ticket's two foursomes, press Swap on Cy–Di, type "Gus" in the search box, and click or tap Ed–Gus.
- **Right answer:** both new starts, and the buttons to accept them. A search isn't unsaved work, and the ticket says that the dialog works on a phone.
- **What it did:** it also showed "This page has changed, and your text may not have been saved. You had typed: “Gus”". That stays after the swap has worked, beside "The two starts are swapped", and was still there five minutes later. At 360×640 and 390×664 it lies over "Swap them", which can't be pressed until the warning is dismissed. At 390×800 the button is clear.
- It happens in Chromium and in a scene. It doesn't if the pick is made with Enter, or with no search.

**2. An account with a look-alike address gets someone else's friend request, and can pair in their place.** The impostor needs such a mailbox at the same domain, which few providers would give out.
- **Input:** Ann names kim@example.com. Someone calls account/join with `"\u212Aim@example.com"`, whose first letter is the Kelvin sign, and enters an age. The code goes to that address, and the real kim@example.com can have an account as well.
- **Right answer:** it's another account at another address, so it isn't shown Ann's request, and can't confirm it (rule 5, and "Who may see and do what").
- **What it did:** it showed the impostor Ann's name and address. Their "yes" made the pair, and the request vanished from the real Kim's list. When the impostor names Ann instead, she's told that the request is from kim@example.com.

### For the owner to decide
Each of these could hurt someone, though it may be deliberate. In the first four, a volunteer's last mail has a start that no longer holds, so they may come for nothing.
- **Mail that's held up for three days is given up.** After a swap with the relay down for 71 hours, all four were told. After 74 hours, none was. No screen says so, and NOTES.md doesn't give this limit.
- **A call-off's mail doesn't mention the bookings that it frees.** It says only "The foursome that we proposed for you has been called off." If it's held up until the four are proposed again, it's dropped, and all that they get is "Do you know this person?"
- **A confirmed volunteer who has been made a coordinator isn't mailed about a call-off,** though the other three are, and they do get the mail about a swap.
- **Someone who is disabled, and then enabled again, never hears of a cancellation in between.**
- **A foursome that has met can be matched again if nobody marked it done.** After all four starts had passed, canceling the conversations let it be called off, and the same two strangers were offered to each other again.
- **The Matching screen is refused at 2,340 waiting pairs,** which is sooner than the 2,500 that README.md gave. It worked at 2,080. A coordinator's Pause button is on that screen, so disabling people is their only way back.

### What was tried
- **The built server:** starts at both clock changes, on bad dates and in 9999; names with formulas, quotes, line breaks and control characters, through to the spreadsheet; other spellings of an address; a visitor and a volunteer asking for the spreadsheet; joining while invited; ADMIN_EMAIL set to a member's address; and booking and swapping on data saved before there were conversations.
- **Races and crashes:** eight callers made 1,572 swaps among eight conversations, through four kills. The same eight starts were taken after each.
- **Size:** 5,200 volunteers and 1,620 booked conversations. A swap took 2 ms. In Chromium the Schedule opened in 0.8 seconds, and the Swap dialog in 0.6.
- **The page:** a swap with a lost reply, a late request, no network or a restart; swapping back while the relay is down; a row that changes under the Swap, Move or Cancel dialog; and a browser in another time zone.
- **The proofs:** `stet prove` still passed on a copy with four planted slips. It booked an hour later than was entered, never noticed that a conversation had changed, worked out a cancellation's mail from another foursome, and ignored a correction to a name or an age. The tests weren't run on that copy.

## 2027-01-09, second review, at 27ccef4
Three more bugs, all small, numbered on from those above. This review looked at accounts, the mail relay, the data folder and the screens other than Swap. Nothing was wrong with the matching or what's saved.

### Bugs
**3. An account at a domain such as müller.de can be locked out in Chromium, and its owner can then take part twice.** Chromium sends that domain as xn--mller-kva.de. As src/addresses.stet says, only some browsers do.
- **Input:** Max joins as max@müller.de, spelled as it's typed, and is confirmed in foursome 1. That was by calling account/join, since no other browser was at hand. He then types the same address and password in Chromium.
- **Right answer:** he's signed in. It's one address, as the app itself holds when a friend names it.
- **What it did:** it said "Those details don't match an account", and "Forgot your password?" mailed nothing. "Create an account" then worked, and he paired again and was confirmed in foursome 2. The spreadsheet has him in both, under the same Email.
- With ADMIN_EMAIL=admin@müller.de, the admin can't sign in from Chromium by either spelling.

**4. An invisible character in one name makes the coordinators' screens show a wrong age, and garbles other people's names and warnings.** It would have to be pasted in, or put there on purpose.
- **Input:** a volunteer aged 27 gives the name `"Nia\u202E"`, which ends in a right-to-left override. She's confirmed with her friend Bo, who then says that he knows his stranger.
- **Right answer:** "Nia, 27", and "Nia and Bo (Knows their stranger)", or else the name is refused. One volunteer's name shouldn't change how anything else reads.
- **What it did:** the table of confirmed foursomes drew "Nia72 ,", and the Schedule drew "Nia(regnarts rieht swonK) oB dna". Ordinary Hebrew and Arabic names were fine.

**5. A coordinator's header doesn't fit on a tablet.** This is only a matter of looks.
- **Input:** a coordinator named Kimberly Richardson opens the Schedule at a width of 820, with one foursome ready to confirm.
- **Right answer:** the header fits, as it does at 768 and at 1024.
- **What it did:** the page was 919 wide, so "Sign out" was wholly past its right edge, and the app's name was cut off at the top. It overflowed at 800, 844 and 900 too. With the name "Admin" it did at 800 and 820.

### For the owner to decide
- **With a slow relay, a volunteer's last mail can have the old start.** The relay took 8 seconds over "booked for 2027-03-08 09:00", and the conversation was moved after 4. Both volunteers got "has moved to 2027-03-09 09:00" first, and the old start last. README.md says that such a mail can't be stopped, but not that it can come after the newer one.
- **A mail that the relay refuses is never tried again, and no screen says so.** The relay answered "554 Relay access denied" to everyone for three seconds, and neither volunteer was mailed their booking. A refusal of one address, with 550, showed only in the server's log.
- **One dropout strands the other three, once a conversation is done.** With one friends' conversation done, a volunteer of the other pair was disabled. The other three conversations couldn't be booked, the foursome couldn't be called off, and her friend couldn't leave. Those three stay under "Still to book", and her stranger's screen still says "The center will be in touch".
- **Someone whose friend leaves during a proposal isn't mailed that their pair has ended.** They get just the same "Your foursome isn't going ahead" as the other pair. That pair waits again, but they won't be matched until they name another friend.
- **Naming a friend who is already paired waits with no end.** The screen says that the friend will be asked once they've joined and entered their age, though they've done both. Saying more would show that the address has an account.
- **A volunteer can flood their friend with mail.** Pausing and resuming 50 times sent 50 mails in a few seconds.

### What was tried
- **Accounts:** joining, invitations and reset links with unusual addresses; whether any reply tells a member's address from a disabled, invited or unknown one; two people on one device; and being demoted or disabled with a screen open.
- **A real SMTP relay:** one address delayed, refused or hung among good ones; a kill during a mail; and missing or odd mail settings.
- **Races and crashes:** eight callers paired, answered, paused, left, proposed, confirmed, booked and called off for a minute among 120 volunteers, through four kills. Of 1,908 proposals, 749 were confirmed. No look at the tables found someone in two foursomes, a wrong gap or an overlap. At the end, nobody was confirmed with someone they'd said that they knew.
- **Ties:** 190 tied candidates, from pairs made across five kills, were in the order of their wait.
- **The data folder:** a log that was cut short, emptied, removed or changed by one bit, and a second server on it. Each was refused at the start. It worked through a link.
- **In Chromium:** 16 ways to type an age; long and right-to-left names on a phone; searching and sorting the tables; changes under the Propose, Call off and Disable dialogs; a start that comes while the Schedule is open; and random presses. In scenes, "I know them" with no network, a lost reply and a late request.
- **Not tried:** backups and the Dockerfile, since `stet deploy` needs tools that weren't installed. `stet release` passed, but couldn't verify for the same reason.
