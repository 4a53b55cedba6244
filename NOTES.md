# Notes

## Open questions
- **May staff call off a class that has people in it?** The brief says that nobody loses a place through someone else's action, so today they can't. They can move the class or put a note on it, and everyone in it is told. There's no limit on the move, so it can make a place useless, or start the class in a minute and so end its members' turns on other lists.
- **Should moves stop some hours before a class?** The brief has no cut-off, so today a member can be moved up until the minute that it starts. So they can lose tomorrow's place for one that they can't reach in time, or be moved out of a class on their way to it. A member who wants to be sure of their plans can leave their lists.
- **What becomes of a disabled member's requests?** Only a member can withdraw their own, so today they keep their places and their turn. They're still moved into places that they can't use, ahead of people who could. Staff can add a place to make up for one.
- **Should there be a limit on one member's requests?** The brief has none, and anyone can join. So today a stranger can take a place in every class, and disabling them frees none. Two accounts that pass a place back and forth can also cause 100,000 mails a day, which could use up the mail relay's allowance.
- **Should setting the server's clock back move people by itself?** Today it doesn't, since a clock that had wrongly gone back would then rewrite past rosters. But when a fast clock is put right, a request that seemed to be over is open again. It may have been passed over meanwhile, and it may be shown waiting for a class that has room. It gets that place when someone else asks for the class, and the log of moves then says that they made more room.
- **Should a class be allowed more than a year ahead?** Today it is, and no class's date is shown with its year. So one that's published for the wrong year is easy to miss.

## Rules that always hold

### Who may see and do what
- A visitor can only join, sign in or reset a password.
- A member sees the timetable, with how many people are in each class and how many are waiting, but not who.
- A member sees, changes and withdraws only their own requests, and reads only their own updates.
- Only staff publish, change or remove a class.
- Only staff see the rosters, the names on the waiting lists, and who has been moved.
- Not even staff can make or withdraw a request for someone else, or reorder a list.

### Places
- A request ranks one, two or three different classes.
- A request never holds two places, or a place in a class that it didn't ask for.
- Nobody loses a place, or their turn, through someone else's action. That can only move them to a class that they ranked higher.
- Withdrawing a request or dropping a choice leaves the same member's other requests no worse off.
- Choices can't be added to a request or reordered, since that would put it ahead of people who asked first.
- A class never has more people than places.
- An open place goes to the earliest request that prefers it to what it holds.
- No change leaves a place open while someone is waiting for it. For a clock that's set back, see the open questions.
- Nobody has two places in one class, or two turns on its list.
- A class is never given a time that has passed.
- Once a class has started, it can't be changed, and nobody joins it or leaves it.

## Other rules that someone would notice
- A member may have several requests, and gets up to one place from each. Nothing stops them from booking two classes at the same hour.
- A ranking that hasn't been sent stays in its browser tab, through a reload too, until its member signs out.
- A request that holds a place in a class that has started is over, and no longer counts on any list. If its member asks again for one of those classes, it leaves that list for good. As when any list is left, its place may then show as a higher choice on the roster.
- A member can leave one list, or give up their place and go on waiting for their higher choices. Neither costs them their turn. Giving up a place drops the choices below it too.
- Staff can't cut a class's places below the number that are taken.
- A class's date and time are shown as staff entered them, wherever the reader is. Its time zone decides when it starts.
- A member is told, on the page and by email, when they're moved up, and when a class that they're in or waiting for changes in anything but its number of places. A disabled member gets no mail.
- Staff can publish a class for up to 26 weeks at once. Each week's is then a class of its own, with from 1 to 500 places.
- A member is shown their 10 latest past requests and 20 latest updates. Staff are shown the 200 latest classes to have started and the 50 latest chains of moves.
- Only each member's 100 latest updates are kept, and the 100 latest chains of moves. An update that goes before it could be mailed isn't mailed.
- Staff can make requests of their own, and wait their turn like anyone else.
