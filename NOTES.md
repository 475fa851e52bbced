# Notes

## Rules that must always hold
1. **The portal is never overfull.** Seats are given out by the last number that the server set. Sessions and open invitations together only exceed it after a cut, which takes nobody's seat, and then nobody is given one until enough have come free.
2. **I'm never kept waiting while a seat is free,** unless the room is paused, and nobody gets in before opening.
3. **Nobody who came after me passes me** while I still hold my place, unless we both came before opening. Once the doors open, the number of people ahead of me never rises, and every seat, even an added one, goes to the front of the line.
4. **Coming earlier before opening gains nothing.** Everyone who is there at opening has the same chance.
5. **Reloading neither improves nor loses my place.** It never leaves me waiting behind myself, even before the first reply has come.
6. **A brief absence keeps my place,** even if my turn comes while I'm away.
7. **My place, invitation or session lasts as long as the settings say,** and nobody else's call changes that. However long a pause lasts, it costs me nothing: during it nothing lapses, nobody is given a seat and no session begins. On resuming I have the time that I had left, or `max_absence` if that's more.
8. **Only my own `arrive` gives me a place, and only my own `enter` begins my session.**
9. **A client that never brings a cookie back never holds a place or a seat,** and changes nobody else's position or wait.
10. **A refused change of capacity leaves the room exactly as it was,** and still usable.
11. **The estimates learn nothing from a pause.** When it ends, each position has the estimate that it had when it began, unless the server has set another capacity, which the estimates then go by, or a sign-out has brought a cut nearer its end.
12. **People who only took a look, and never heard of a seat, don't shorten my estimate,** whenever they came and however they left.
13. **During a cut, my estimate allows for the seats that must come free** before anyone is let in.
14. **After a save succeeds, I get that room back,** whether I restore by a link or by the file that it leads to. It answers every call exactly as the saved one would have, had it been paused at the save, even partway through a cut. Saving changes nothing.
15. **Whatever bytes are given to restore, they're refused, or give a room that keeps every rule.** The rules hold from the save, and not from what a visitor was told after it.
16. **A crash while saving leaves the last good save usable,** and only its owner can read it.

## Other rules that a user would notice
### The line and the seats
- Nothing is overbooked. No-shows are allowed for by passing a lapsed invitation to the next in line, and by discounting those who give up in the estimated wait.
- The count of people ahead includes those who are briefly away, and leaves out those who are already invited.
- Early visitors have to keep polling too, or they miss the shuffle, unless the room is paused.
- Someone who departs, runs out of time or lets an invitation lapse starts again at the back.
- If my turn comes while I'm away, the seat waits for as long as my place would have. A cut doesn't take it back.
- A `Paused` reply doesn't tell of a seat. Someone whose turn had come unheard still gets their full `invitation_time`, from the first reply after the pause.
- For a visitor who is inside, a poll counts as activity, except in a pause.
- An invitation that's first found by `enter` has its full time too, so the session lasts at least that long.
- A call at the exact moment of a deadline is in time, as is a new cookie that comes back then. An arrival at the exact moment of opening is late.
- Pauses that come more often than every `max_absence` stop anything from lapsing.

### Cookies and saves
- A new cookie works for one arrival. After a sign-out or a lapse, it counts as no cookie.
- A poll or a sign-out with a cookie that hasn't yet come back to the portal neither uses it up nor gives it more time.
- A page's parallel requests with a lapsed cookie can each take a place.
- The server can't ask a room for the number of seats last set, or whether it was paused before its save.
- A save is restored however old it is, and of two processes that share a file, the last to save wins.
- Links to folders along a save's path are followed by the system, so a chain of more than it allows fails the save.

### The estimates
- The estimated wait can rise as well as fall. Once people have given up, any call, a looker's included, can shift it a little either way.
- Someone only took a look if their last call in line came before they'd been in it for a minute with the doors open and the room running. A sign-out is such a call, unless their turn had already come. Anyone else who leaves the line, or stops polling, counts as giving up.
- An invitation that was told of always counts as a seat that came free, used or not. A turn that's never heard of only counts if its visitor did more than take a look. The time for which it kept the seat counts either way.
- Someone who never comes back after a pause counts neither as giving up nor as freeing a turn that they never heard of. A poll at the very moment of resuming isn't coming back.
- While more seats are in use than the number set, the estimates learn nothing new about how long a seat is held.
- The estimates learn from a quiet start as from a rush, and from a script's ids as from people.
