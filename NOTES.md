# Notes

## Rules that must always hold
1. **The portal is never overfull.** Seats are given out by the last number that the server set. Sessions and open invitations together only exceed it after a cut, which takes nobody's seat, and then nobody is given one until enough have come free.
2. **I'm never kept waiting while a seat is free,** unless the room is paused, and nobody gets in before opening.
3. **Nobody who came after me passes me** while I still hold my place, unless we both came before opening. Once the doors open, the number of people ahead of me never rises, and every seat, even an added one, goes to the front of the line.
4. **Coming earlier before opening gains nothing.** Everyone who is there at opening has the same chance.
5. **Reloading neither improves nor loses my place.** It never leaves me waiting behind myself, even before the first reply has come.
6. **A brief absence keeps my place,** even if my turn comes while I'm away.
7. **My place, invitation or session lasts as long as the settings say,** and nobody else's call changes that. However long a pause lasts, it costs me nothing: during it nothing lapses, nobody is given a seat and no session begins. On resuming I have the time that I had left, or `max_absence` if that's more.
8. **Only my own `arrive` gives me a place, and only my own `enter` begins my session.**
9. **A client that never brings a cookie back never holds a place or a seat,** and changes nobody else's position or wait.
10. **A refused change of capacity leaves the room exactly as it was,** and still usable.
11. **The estimates learn nothing from a pause.** When it ends, each position has the estimate that it had when it began, unless the server has set another capacity, which the estimates then go by, or a sign-out has brought a cut nearer its end.
12. **People who only took a look, and never heard of a seat, don't shorten my estimate,** whenever they came and however they left.
13. **During a cut, my estimate allows for the seats that must come free** before anyone is let in.
14. **After a save succeeds, I get that room back,** whether I restore by a link or by the file that it leads to. It answers every call exactly as the saved one would have, had it been paused at the save, even partway through a cut. Saving changes nothing.
15. **Whatever bytes are given to restore, they're refused, or give a room that keeps every rule.** The rules hold from the save, and not from what a visitor was told after it.
16. **A crash while saving leaves the last good save usable,** and only its owner can read it.

## Other rules that a user would notice
### The line and the seats
- Nothing is overbooked. No-shows are allowed for by passing a lapsed invitation to the next in line, and by discounting those who give up in the estimated wait.
- The count of people ahead includes those who are briefly away, and leaves out those who are already invited.
- Early visitors have to keep polling too, or they miss the shuffle, unless the room is paused.
- Someone who departs, runs out of time or lets an invitation lapse starts again at the back.
- If my turn comes while I'm away, the seat waits for as long as my place would have.
- A session has no longest length. For a visitor who is inside, a poll counts as activity, except in a pause.
- An unused invitation lapses, however its visitor polls. One that's first found by `enter` has its full time too, so the session lasts at least that long.
- A call at the exact moment of a deadline is in time, as is a new cookie that comes back then. An arrival at the exact moment of opening is late.
- A visitor is told to poll again after a quarter of their estimated wait, up to `longest_poll`, less up to a quarter of that, and never under `shortest_poll`. Before opening and in a pause it starts from `longest_poll`, so the first invitations can take that long to be seen.

### Pauses and changes of capacity
- A pause or a change of capacity first does whatever has fallen due, by the old number. So neither brings back anyone who had run out of time.
- A pause doesn't move the opening time. `Paused` has a position only for someone in line, once that time has come.
- A `Paused` reply doesn't tell of a seat. Someone whose turn had come unheard still gets their full `invitation_time`, from the first reply after the pause.
- A cut doesn't take back a turn that its visitor hasn't heard of, and whoever has a seat may still enter.

### Cookies and saves
- A visitor's order, and whether they're early, go by when their new cookie comes back to the portal. It works for one arrival, and after a sign-out or a lapse it counts as no cookie.
- A poll with a cookie that hasn't yet come back is told `Unknown`. No poll, sign-out or pause uses such a cookie up or gives it more time, and a save leaves it out.
- A restored room is paused as from its save, or from the start of the pause that it was saved in. Bytes that can't be restored are refused as `NotASave`, `UnknownFormat` or `Damaged`.
- The sample caller writes a draft, `NAME.*.tmp`, beside the save's file. One that a crash leaves can be deleted.
- A save follows any number of links to its file, makes that file if it's missing, and leaves the links alone. It fails and changes nothing if they loop or lead into a missing folder, or if its path has a longer chain of links to folders than the system follows.

### The estimates
- The estimated wait can rise as well as fall. Once people have given up, any call that moves the room's clock can shift it a little either way.
- The estimates learn nothing before opening, so at opening they assume that everyone stays. Later they assume that people give up at a steady rate, and are too long if the wait outlasts most people's patience.
- Someone only took a look if their last call in line came before they'd been in it for a minute with the doors open and the room running. A sign-out is such a call, unless their turn had already come. Anyone else who leaves the line, or stops polling, counts as giving up.
- An invitation that was told of always counts as a seat that came free, used or not. A turn that's never heard of only counts if its visitor did more than take a look. The time for which it kept the seat counts either way.
- Someone who never comes back after a pause counts neither as giving up nor as freeing a turn that they never heard of. A poll at the very moment of resuming isn't coming back.
- After a change of capacity, the estimates go by the new number at once, and keep what they've learned.
- While more seats are in use than the number set, each estimate is longer by *how long a seat is held × (seats in use − that number) ÷ seats in use*, and nothing new is learned about how long a seat is held. Any seat that comes free then shortens it, even a looker's.
