# Notes

## Open questions
None.

## Rules that always hold

### Who may see and do what
- A visitor can only join, sign in or reset a password.
- A member sees how many people are in each class and waiting for it, but not who. They read only their own requests and updates.
- Only staff publish, change or remove a class, and only they see who is in one, waiting, too late, moved or disabled.
- Nobody, staff included, makes, changes or withdraws someone else's request, takes a place for them, or reorders a list.

### Places
- A request ranks one to three different classes, which are never added to or reordered. It holds a place in one of them at most.
- Nobody, staff included, makes a request while they have 20 or more open. A request is open until it's withdrawn, the class that it holds starts, or it has no place and all that it awaits have started. Then it's over, and keeps its ranking and its place.
- Nobody loses a place or their turn through someone else's action, or by giving up something in another of their own requests. That can only move them to a class that they ranked higher.
- A class never has more people than places, and nobody has two places in it or two turns on its list.
- An open place goes to the earliest request that's waiting for it, and no change leaves one open while someone is. A new request gets its best choice that has room, whatever its notice period.
- A disabled member waits for nothing, and is never given a place, offered one or mailed an update. Neither disabling nor enabling costs anyone a place.
- A class is never given a time that has passed, or a new date more than 365 days after today in its own time zone. Once it has started, it isn't changed, joined or left.

### Notice periods
- A request is too late for a class once that class, or the one that it holds, starts in its notice period or less. That's none, 2, 12 or 24 hours of elapsed time. It keeps its place and its turn, but isn't waiting, and nobody is moved then except by their own asking, taking or giving up.
- A request can take a place exactly when it's too late for that class, the place is open, nobody is waiting for it, and neither class has started. The place isn't reserved. Its member is told the first time that a change leaves it able to, and only once for each request and class.
- A request that comes back in time, or whose member is enabled, is waiting again in its old order, and any open place that it waits for is given out at once. Places given out meanwhile stay given.

### Later weeks
- An edit changes only its own class, unless the box is ticked. Then each detail that staff changed goes to all of its later weeks, as saved before the edit, or nothing is changed. They keep their dates and their other details.
- A ticked edit is refused if it changes the date, or reaches a class that shares its name, date, time and time zone with another, as saved before the edit.

### Updates and mail
- One edit gives a member at most one update about changed details, and it leaves out none of their changed classes. Moves and open places have their own updates.
- A member's updates are mailed in the order they were made, and at most 50 in one day by UTC, however often the server restarts. One that's held up holds up only that member's later updates, until it's sent, given up or isn't to be mailed.

## Other rules that someone would notice

### Requests
- Each request can get a place, so nothing stops a member from booking two classes at the same hour. Staff make requests like anyone else. Anyone who already has over 20 open keeps them, and a request from before there were notice periods has none.
- A member can leave one list, or give up their place and go on waiting for their higher choices, and keep their other turns. Giving up a place drops the choices below it too, and leaving a list makes those below it show as higher choices.
- A request that's too late for a class counts in no position or total. Its member can leave that list, and can't ask for the class again while they're on it. Staff see them under "Too late to move", unless they're disabled.
- A request that's over counts on no list. If its member asks again for one of its classes, only the new request has a turn, even if the clock is set back, and the past one shows it as missed.
- Setting the clock back moves nobody by itself. If it leaves someone waiting for a class that has room, a new request doesn't get that place ahead of them.
- "That place has just been taken." is only said to someone who presses "Take this place". A new request that comes too late for a place gets its next choice or a turn.
- A disabled member is marked "Disabled" on the roster of a class that hasn't started. They're told nothing about the classes that they had been waiting for, and staff can remove one that's empty.

### Classes
- Staff can publish a class for up to 26 weeks at once, and if any week is refused, none is published. Each week's is then a class of its own, with from 1 to 500 places, which can't be cut below the number that are taken.
- A class's date and time are shown as staff entered them, wherever the reader is. Its time zone decides when it starts, and a time that comes twice in one night means the first.
- A class that's already over 365 days ahead can be edited if its date stays or comes within the limit, even if its time zone changes.
- A later week's name and time zone have to be spelled just as the class's are. Two such classes on one date count as two on the form, and an edit may give a class another's name or time.
- A ticked edit's refusal gives the first date that has two such classes, or the date of a week that has too many people or whose clocks skip the new time. It's also refused if its updates are over the 64 MiB that the store saves at once, which takes tens of thousands of members and very long texts.
- A ticked edit's new time goes by the studio's clock on each week's date. Nobody is moved until every week has been changed, so notice periods go by the new times. The page then says how many classes differ from before, which may be none.

### Updates, mail and the log
- A member is told when they're moved up or take a place, and when a class that they're in, waiting for or too late for is removed, or changes in anything but its number of places. After an edit, that goes by where its moves have left them.
- The update for a late place begins "You took a place in", or "Your turn came" if that lets its member move on to a class that they rank higher.
- An update about several classes is headed "A change to Yoga on 19 dates", by the old name. It lists those dates, earliest first, and gives once the new value of each detail, other than places, that changed in any of them.
- An update counts once toward the 50 of the day on which it's sent, even if a crash or a lost reply has it sent again. Whatever is still waiting when the 50th goes is never mailed.
- An update's mail is given up once the relay refuses it for good, or three days after its own first failure, so one that waited behind another can come later than that. One that an older build left unsent isn't mailed if that build had finished with a later one.
- In the log, a chain begins with whoever gave up a place, took a late one, came back in time or was enabled, and says so. The other moves are in the order of their requests. Someone who moves twice has one move, from their first class to their last.
- The log says that staff moved a class later if anyone whom that edit moved had been too late, even if it also added places. An edit of several weeks is one chain, which goes by the first of them.
- Only each member's 100 latest updates are kept, and one that goes before it could be mailed isn't. The 100 latest chains are kept, and staff are shown 50. They're shown the 200 latest classes to have started, and a member their 10 latest past requests.

### The page
- A ranking that hasn't been sent stays in its browser tab with its notice period, through a reload or a refusal too, until its member signs out. The tray starts at 2 hours for each request.
- The tray promises no position in a full class that the request would be too late for, counting the class that it would hold. It says when a backup is full, and also that it's too late if it would be.
- On a 390 by 800 phone, a full tray covers a third of the screen at most, and each person on a roster takes two lines at most. Text that's cut short ends in an ellipsis. An empty waiting list is one line under its heading.
- From 640 wide up, a roster shows every name whole, on more lines if need be. It never scrolls sideways, and the "Disabled" mark is whole at every width. Between 768 and 1024 wide, it leaves out the circles with people's initials.
