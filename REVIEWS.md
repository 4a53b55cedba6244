# Reviews

## 2027-01-08, at c582c99
**No bug found.**

### What I tried
- **The built server:** 60 members made 6,000 random requests, withdrawals, drops, takes, changes of notice period and edits of later weeks, 12 at a time. Each accepted change was sent twice, and the server was killed three times. No request was lost or came back, each repeat got the same reply, and the rosters agreed with what members saw. A visitor was refused, and so was a member who tried staff's calls or someone else's request.
- **Size:** the timetable sent 3,132 classes in 40 ms. With 500 people waiting for each of 52 weeks, a new instructor took 0.8 s and added places took 3.3 s. Replacing four full-length emoji texts passed the 64 MiB limit, and was refused whole, as NOTES.md says.
- **The edit form, with the box ticked:** offline, a lost reply, a double click, a reload, Escape, and a colleague who changes the same field or the time. Also odd years and time zones.
- **Other screens:** being moved up while confirming, sorting a roster, a phone, other languages and device time zones, and bad addresses.
- **Mail and accounts:** tabs, line breaks, control characters and emoji in names and notes. Joining or inviting with an address that's invited, disabled or taken.
- **Setting the clock back** leaves someone first in line for a class that has room, as the owner has already accepted.

I didn't try a real mail relay, a backup, or data from an older build.

### For the owner to decide
Each of these follows the written rules, but could hurt someone. The worst is first. Today is Monday, March 1, 2027.

1. **One edit can swap a member's place for a date that they never chose.** Bo holds Wednesday's Spin, and waits for Tuesday's Yoga. Staff move Yoga to June 5 and add a place. Bo is at once moved to June 5 and loses Spin, before he can leave the list. Should a new date hold off such moves?
2. **Edits of later weeks can crowd out the news of a move.** Ann has 19 weeks of Yoga, and holds Barre while she waits for Spin. Staff make three ticked edits to Yoga, which use up her 50 mails. She's then moved from Barre to Spin, and isn't mailed. After one more ticked edit and one unticked, that update is off her page too, which shows only 20. Even one edit can hide some: a member with 25 weeks saw the last 20, and not the five nearest. Should an edit send each member one update, or moves be exempt from these limits?
3. **The box also changes a second class that runs at the same hour.** Yoga is on three Tuesdays at 6:00 PM, both in Hall with Kim and in Loft with Max. Staff change the first Hall class to Lee, with the box ticked. Lee also replaces Max in Loft on March 9 and 16. The form gives a count but no list, and there's no undo. Should it list the classes, or leave out another room's?
4. **A late place isn't announced again after its class gets a new date.** On Tuesday, Bo is told that a place is open in Yoga, and Ed gets it. Staff move Yoga to Wednesday, and Ed withdraws an hour before it. Bo can take the place, but gets no update or mail. Should a new date allow a new announcement?
5. **Moving a class earlier can end its members' other turns.** Bo holds Thursday's Barre, and is first in line for Tuesday's Yoga. Staff move Barre to five minutes from now. Once it starts his request is over, so he doesn't get the Yoga place that opens next. Should staff be warned, or limited?
6. **A space after a name splits a weekly class, with nothing to show why.** A sixth Tuesday that's published as "Yoga " looks like the other five, but isn't one of their later weeks. Should names be trimmed?

## 2027-01-08, at b7599c6
**Two bugs, both in how a roster is drawn on a tablet or a laptop.** I found none in who gets a place.

### Bugs
I saw both in Chromium, on the built server. Sizes are the window's.

1. **A roster hides the "Disabled" mark of anyone whose name isn't short.**
   - **Input:** Christopher Anderson and Alexandra Montgomery-Smith each get a place in next week's Yoga. Staff disable both, and open its roster at 1024 by 768.
   - **Right answer:** both are marked. NOTES.md says that a disabled member "is marked "Disabled" on the roster of a class that hasn't started".
   - **What it did:** neither mark can be seen. Christopher's row has his whole name and no sign that anything is missing, so he looks like someone who is coming. In the same class a disabled Ann Lee is marked, so staff have no reason to doubt the other rows. At 1280 by 800, Alexandra's mark is still hidden. Maria del Carmen Hernandez Lopez's is hidden even at 1920 by 1080. At 390 by 800, all are shown.
2. **On a tablet, staff can't read who is in a class or on its waiting list.**
   - **Input:** Christopher Anderson and Christopher Andrews fill a class. Sarah Williams and Alexandra Montgomery wait for it. Staff open its roster in a window that's 820 wide, as an upright tablet's is.
   - **Right answer:** names that staff can read and tell apart. SPEC.md has staff see the rosters, and NOTES.md only lets text be cut short on a phone.
   - **What it did:** both Christophers are "Christopher A", and the waiting list has "Sara" and "Alexa". There's no ellipsis, so those look like other people's whole names, and the column beside them is mostly blank. At 1024 by 768, the list still has just "Sarah Willi" and "Alexandra".

### What I tried
- **Older data:** I saved requests, a disabled member, an invitation and unsent mail with 8f629b1, c8abdce and c7fe1c1. This build took over from each, and from all three in turn. Places, updates, accounts and the log were kept, and the mail went out.
- **Mail over SMTP,** to a small relay of my own: TLS with a login, odd addresses and texts, a full or missing mailbox, dropped replies, and eight kinds of passing refusal. One bad mailbox held up nobody else's mail.
- **The data folder:** a log that's cut short, overwritten or missing stops the start, and so does a second server. A copy of a stopped server's folder works.
- **Roles:** staff acting on their equals, on admins and on their invitations, two admins demoting each other at once 25 times, and an ADMIN_EMAIL that's already taken.
- **The page:** widths from 320 to 1920, and scrolling and printing a roster of 530 people. Publishing with a lost reply or a double click, a colleague who changes another field during a ticked edit, confirming in a tab that had been hidden, and being disabled with a screen open.

I couldn't try out/backup or `stet deploy docker`, since this toolchain lacks their tools.

### For the owner to decide
I reproduced each of these. The worst is first.

1. **A member's last mail can name a place that they no longer have.** Bo is moved from Barre to Spin, and the relay defers that mail once. Two seconds later he's moved on to Yoga, and is mailed at once. Five minutes after that he gets "You have a place in Spin", dated when it was sent. Only its link leads to the truth. A comment in the code accepts this, but README.md and NOTES.md don't mention it. Should a member's mail keep its order, or one that's out of date be dropped?
2. **Staff can jump a list by disabling whoever is ahead.** Bo is first for Yoga, and Sam, who is staff, is second. Sam disables Bo, adds a place and enables him. Sam has the place, Bo gets no update, and Moves only says that Sam made more room. Each step follows NOTES.md, which also says that not even staff can reorder a list. Should Moves show who was passed over while disabled?
3. **An outage of over three days loses mail.** With the relay down for 80 hours, Bo was never mailed about his place in a class that was still weeks away. After 60 hours he was. NOTES.md lists other reasons for an update not to be mailed, but not this one. Should it be tried until the class starts?
