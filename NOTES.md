# Notes

## Open questions
None.

## Rules that always hold

### Who may see and do what
- A visitor can only join, sign in or reset a password.
- A member sees the timetable, with how many people are in each class and how many are waiting, but not who.
- A member sees, changes and withdraws only their own requests, and reads only their own updates.
- Only staff publish, change or remove a class.
- Only staff see the rosters, the names on the waiting lists, who is too late to move, who has been moved, and who is disabled.
- Not even staff can make or withdraw a request for someone else, change its notice period, take a place for them, or reorder a list.

### Places
- A request ranks one, two or three different classes.
- Nobody, staff included, makes a request while they have 20 or more open. Anyone who already has more keeps them.
- A request never holds two places, or a place in a class that it didn't ask for.
- Nobody loses a place, or their turn, through someone else's action. That can only move them to a class that they ranked higher.
- Withdrawing a request or dropping a choice leaves the same member's other requests no worse off.
- Choices can't be added to a request or reordered, since that would put it ahead of people who asked first.
- A class never has more people than places.
- An open place goes to the earliest request that's waiting for it.
- A disabled member waits for nothing, and is never given or offered a place. Neither disabling nor enabling costs anyone a place.
- No change leaves a place open while someone is waiting for it.
- Nobody has two places in one class, or two turns on its list.
- A class is never given a time that has passed.
- A class is never published for, or moved to, a date more than 365 days after today in its own time zone.
- Once a class has started, it can't be changed, and nobody joins it or leaves it.
- A request that's over keeps its ranking and its place.

### Later weeks
- A class's later weeks are the classes on later dates that have its name, weekday, time and time zone, as saved before the edit.
- An edit never changes an earlier class, or any class but this one and its later weeks. With the box unticked, it changes only this one.
- With the box ticked, each detail that staff changed goes to every later week. A later week keeps its date, and every detail that staff didn't change.
- An edit of the later weeks changes all of them or none, and is refused if it changes the date.
- A ticked edit never changes a class that shares its name, date, time and time zone with another, as saved before the edit. It's refused if its class's own date or a later week's has two such classes, and the message gives the first such date.
- One edit gives a member at most one update about changed details, and it leaves out none of their changed classes. Moves and open places have their own updates.

### Notice periods
- A request's notice period is none, 2, 12 or 24 hours. One that was saved before there were any has none.
- A request is too late for a class once that class, or the one that it holds, starts in its notice period or less, in elapsed time. It then isn't waiting for that class, but keeps its place and its turn.
- Nobody is moved into or out of a class within their notice period, except by their own asking, taking or giving up.
- A new request gets its best choice that has room, whatever its notice period.
- A request can take a place exactly when it's too late for that class, the place is open, nobody is waiting for it, and neither class has started. The place isn't reserved.
- A request that comes back in time is waiting again in its old order, and any open place that it waits for is given out at once. Places given out meanwhile stay given.
- A member is told that a place is open the first time that a change leaves their request able to take it. Each request gets that once for each class, however often the server restarts.

### Mail
- A member's updates are never mailed out of order, however often the server restarts.
- An update that's held up holds up that member's later updates, and no other mail. Once it's given up, or isn't to be mailed, the later ones go on.
- A member is mailed at most 50 updates in one day, by UTC, however often the server restarts. The rest are never mailed.
- Mail for joining, invitations and passwords is neither counted nor held back.

## Other rules that someone would notice
- A member gets up to one place from each request, and each counts once toward their 20 until it's withdrawn or over. Nothing stops them from booking two classes at the same hour.
- A ranking that hasn't been sent stays in its browser tab with its notice period, through a reload or a refusal too, until its member signs out. The tray starts at 2 hours for each request.
- The tray promises no position in a full class that the request would be too late for, counting the class that it would hold. It says when a backup is full, and also that it's too late if it would be.
- On a 390 by 800 phone, a full tray covers a third of the screen at most, and each person on a roster takes two lines at most. Text that's cut short ends in an ellipsis. An empty waiting list is one line under its heading.
- From 640 wide up, a roster shows every name whole, on more lines if need be. It never scrolls sideways, and the "Disabled" mark is whole at every width. Between 768 and 1024 wide, it leaves out the circles with people's initials.
- A request that holds a place in a class that has started is over, and no longer counts on any list. If its member asks again for one of those classes, only the new request has a turn for it, even if the clock is set back. The past one shows it as missed.
- A member can leave one list, or give up their place and go on waiting for their higher choices. Neither costs them their turn. Giving up a place drops the choices below it too, and leaving a list makes those below it show as higher choices.
- With no notice period, moves go on until a class starts.
- A request that's too late for a class counts in no position or total. Its member can leave that list, and can't ask for the class again while they're on it. Staff see them under "Too late to move", earliest request first, unless they're disabled.
- "That place has just been taken." is only said to someone who presses "Take this place". A new request that comes too late for a place isn't refused, and gets its next choice or a turn.
- The update for someone who takes a late place begins "You took a place in". If that lets them move on to a class that they rank higher, it begins "Your turn came".
- Taking a place is refused if the screen shows the wrong place as held, or either class's old name, date or time.
- Setting the clock back moves nobody by itself, though it can open a request again, or put it back in time, and leave it waiting for a class that has room. A new request doesn't get that place ahead of it.
- A disabled member keeps their places, and is marked "Disabled" on the roster of a class that hasn't started. They're told nothing about the classes that they had been waiting for, and staff can remove one that's empty.
- Enabling a member puts their open requests back on their lists, in the order in which all requests were made. Places given out meanwhile stay given. If a class that they prefer has room, they move up at once, and the log says that enabling them set off the chain.
- In the log, a chain begins with whoever gave up a place, took a late one, came back in time or was enabled. The other moves are in the order of their requests. Someone who moves twice in a chain has one move, from their first class to their last.
- The log says that staff moved a class later if anyone whom that edit moved had been too late, even if it also added places. An edit of several weeks is one chain, which goes by the first of them.
- Staff can't cut a class's places below the number that are taken, or remove a class that has people in it.
- A class that's already over 365 days ahead can be edited if its date stays or comes within the limit. An edit that keeps the date isn't a move, even if it changes the time zone.
- A later week's name and time zone have to be spelled just as the class's are. Two such classes on one later date count as two on the form, though a ticked edit is then refused. An edit may still give a class another's name or time.
- If a later week has more places taken than the new number, or the clocks skip the new time on its date, the whole edit is refused and the message gives that date.
- An edit of the later weeks is refused whole if its updates are too much for the store to save at once, which is 64 MiB. That takes tens of thousands of members and very long texts.
- A new time goes by the studio's clock on each week's date. Nobody is moved until every week has been changed, so notice periods go by the new times.
- After an edit with the box ticked, the page says how many classes differ from before, which may be none.
- An update about two or more of a member's classes is headed "A change to Yoga on 19 dates", by the old name. It lists those dates, earliest first, and gives once the new value of each detail, other than places, that changed in any of them. Their classes are those that they're in, waiting for or too late for once the edit's moves are made.
- A class's date and time are shown as staff entered them, wherever the reader is. Its time zone decides when it starts.
- A member is told, on the page and by email, when they're moved up or take a place, when they can first take one, and when a class that they're in, waiting for or too late for is removed, or changes in anything but its number of places. A disabled member gets no mail.
- An update counts toward the 50 of the day on which it's sent, so mail that an outage held up counts on the day that it goes out. Whatever is still waiting when the 50th goes is never mailed. One that has to be sent again, after a crash or a lost reply, counts once that day.
- An update's mail is given up once the relay refuses it for good, or it has failed for three days. Time that it spends behind an earlier one doesn't count, so a later one can come more than three days late.
- An update that an older build left unsent isn't mailed if that build had finished with a later one.
- Staff can publish a class for up to 26 weeks at once, and if any week is refused, none is published. Each week's is then a class of its own, with from 1 to 500 places.
- A member is shown their 10 latest past requests and 20 latest updates. Staff are shown the 200 latest classes to have started and the 50 latest chains of moves.
- Only each member's 100 latest updates are kept, and the 100 latest chains of moves. An update that goes before it could be mailed isn't mailed.
- Staff can make requests of their own, and wait their turn like anyone else.
