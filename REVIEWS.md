# Reviews

## 2027-01-08, at c582c99
**No bug found.**

### What I tried
- **The built server:** 60 members made 6,000 random requests, withdrawals, drops, takes, changes of notice period and edits of later weeks, 12 at a time. Each accepted change was sent twice, and the server was killed three times. No request was lost or came back, each repeat got the same reply, and the rosters agreed with what members saw. A visitor was refused, and so was a member who tried staff's calls or someone else's request.
- **Size:** the timetable sent 3,132 classes in 40 ms. With 500 people waiting for each of 52 weeks, a new instructor took 0.8 s and added places took 3.3 s. Replacing four full-length emoji texts passed the 64 MiB limit, and was refused whole, as NOTES.md says.
- **The edit form, with the box ticked:** offline, a lost reply, a double click, a reload, Escape, and a colleague who changes the same field or the time. Also odd years and time zones.
- **Other screens:** being moved up while confirming, sorting a roster, a phone, other languages and device time zones, and bad addresses.
- **Mail and accounts:** tabs, line breaks, control characters and emoji in names and notes. Joining or inviting with an address that's invited, disabled or taken.
- **Setting the clock back** leaves someone first in line for a class that has room, as the owner has already accepted.

I didn't try a real mail relay, a backup, or data from an older build.

### For the owner to decide
Each of these follows the written rules, but could hurt someone. The worst is first. Today is Monday, March 1, 2027.

1. **One edit can swap a member's place for a date that they never chose.** Bo holds Wednesday's Spin, and waits for Tuesday's Yoga. Staff move Yoga to June 5 and add a place. Bo is at once moved to June 5 and loses Spin, before he can leave the list. Should a new date hold off such moves?
2. **Edits of later weeks can crowd out the news of a move.** Ann has 19 weeks of Yoga, and holds Barre while she waits for Spin. Staff make three ticked edits to Yoga, which use up her 50 mails. She's then moved from Barre to Spin, and isn't mailed. After one more ticked edit and one unticked, that update is off her page too, which shows only 20. Even one edit can hide some: a member with 25 weeks saw the last 20, and not the five nearest. Should an edit send each member one update, or moves be exempt from these limits?
3. **The box also changes a second class that runs at the same hour.** Yoga is on three Tuesdays at 6:00 PM, both in Hall with Kim and in Loft with Max. Staff change the first Hall class to Lee, with the box ticked. Lee also replaces Max in Loft on March 9 and 16. The form gives a count but no list, and there's no undo. Should it list the classes, or leave out another room's?
4. **A late place isn't announced again after its class gets a new date.** On Tuesday, Bo is told that a place is open in Yoga, and Ed gets it. Staff move Yoga to Wednesday, and Ed withdraws an hour before it. Bo can take the place, but gets no update or mail. Should a new date allow a new announcement?
5. **Moving a class earlier can end its members' other turns.** Bo holds Thursday's Barre, and is first in line for Tuesday's Yoga. Staff move Barre to five minutes from now. Once it starts his request is over, so he doesn't get the Yoga place that opens next. Should staff be warned, or limited?
6. **A space after a name splits a weekly class, with nothing to show why.** A sixth Tuesday that's published as "Yoga " looks like the other five, but isn't one of their later weeks. Should names be trimmed?
