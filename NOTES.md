# Notes

## Open questions about the spec
None.

## Rules that must always hold
1. **The portal is never overfull.** Active sessions and open invitations together never exceed capacity. So the capacity only comes down as seats come free.
2. **Reloading neither improves nor loses my place.**
3. **A brief absence keeps my place,** even if my turn comes while I'm away.
4. **Once the doors open, the number of people ahead of me never rises.**
5. **Nobody who came after me passes me** while I still hold my place, unless we both came before opening.
6. **Coming earlier before opening gains nothing.** Everyone who is there at opening has the same chance.
7. **I'm never kept waiting while a seat is free,** unless the room is paused, and nobody gets in before opening.
8. **My place, invitation or session lasts as long as the settings say,** and nobody else's call changes that. A pause stops that time, and on resuming I have what I had left, or `max_absence` if that's more.
9. **Only my own `arrive` gives me a place, and only my own `enter` begins my session.**
10. **A client that never brings a cookie back never holds a place or a seat,** and changes nobody else's position or wait.
11. **Reloading never leaves me waiting behind myself,** even before the first reply has come.
12. **However long a pause lasts, it costs me nothing,** and lets nobody pass me. During it nothing lapses, nobody is given a seat and no session begins.
13. **The estimates learn nothing from a pause.** When it ends, each position has the estimate that it had when it began, unless the server has set another capacity, which the estimates then go by, or a sign-out has brought a cut nearer its end.
14. **A restored room answers every call exactly as the saved one would have,** had it been paused when it was saved. Saving changes nothing.
15. **Whatever bytes are given to restore, they're refused, or give a room that keeps every rule.**
16. **A crash while saving leaves the last good save usable,** and only its owner can read it.
17. **Seats are given out by the last number that the server set,** and added ones go to the front of the line, in order.
18. **A refused change of capacity leaves the room exactly as it was,** and still usable.
19. **A restored room goes by the last capacity that was set before its save,** even if it hadn't yet come down to it.
20. **After a save succeeds, I get that room back,** whether I restore by a link or by the file that it leads to.
21. **People who only took a look, and never heard of a seat, don't shorten my estimate,** whenever they came and however they left.
22. **During a cut, my estimate allows for the seats that must come free** before anyone is let in.

Whatever happened after a save is lost, so in a restored room these rules hold from the save, and not from what a visitor was told after it.

## Other rules that a user would notice
The owner has settled these:
- Nothing is overbooked. No-shows are allowed for by passing a lapsed invitation to the next in line, and by discounting those who give up in the estimated wait.
- An unused invitation lapses, however its visitor polls.
- A session ends by sign-out or by idleness, and has no longest length. For a visitor who is inside, a poll counts as activity, except in a pause.
- The room trusts the clock that it's given.
- An outage counts as absence unless the room is paused, and a restart keeps only what was saved.
- Two tabs that open together with no working cookie are two visitors.
- Someone who never calls again after a pause doesn't count as giving up.
- A cut below the seats in use is accepted, and the capacity comes down as they come free. It doesn't take back a turn that its visitor hasn't heard of.
- Pauses that come more often than every `max_absence` stop anything from lapsing.
- A page's parallel requests with a lapsed cookie can each take a place.
- The estimates learn from a quiet start as from a rush, and from a script's ids as from people.
- The server can't ask a room for the number of seats last set, or whether it was paused before its save.
- A save is restored however old it is, and of two processes that share a file, the last to save wins.

And also:
- A new cookie works for one arrival. After a sign-out or a lapse, it counts as no cookie.
- A poll or a sign-out with a cookie that hasn't yet come back to the portal neither uses it up nor gives it more time. Nor does a pause.
- The count of people ahead includes those who are briefly away, and leaves out those who are already invited.
- If my turn comes while I'm away, the seat waits for as long as my place would have.
- A deadline is never brought forward, so a session lasts at least until its invitation would have lapsed. That includes an invitation that's first found by `enter`.
- A call at the exact moment of a deadline is in time, as is a new cookie that comes back then. An arrival at the exact moment of opening is late.
- Early visitors have to keep polling too, or they miss the shuffle, unless the room is paused.
- A `Paused` reply doesn't tell of a seat. Someone whose turn had come unheard still gets their full `invitation_time`, from the first reply after the pause.
- Someone who departs, runs out of time or lets an invitation lapse starts again at the back.
- A visitor is told to poll again after about a quarter of their estimated wait. Before opening and in a pause it's about `longest_poll`, so the first invitations can take that long to be seen.
- A seat that had fallen due before a change of capacity is given out by the old number, even if no call had come to do it.
- While the capacity is coming down, the estimates learn nothing new about how long a seat is held.
- The estimated wait can rise as well as fall. Once people have given up, any call, a looker's included, can shift it a little either way.
- Someone only took a look if their last call in line came before they'd been in it for a minute with the doors open and the room running. A sign-out is such a call, unless their turn had already come. Anyone else who leaves the line, or stops polling, counts as giving up.
- A turn that's never heard of only counts as a seat that came free if its visitor did more than take a look, and has polled since any pause. The time for which it kept the seat counts either way. An invitation that was told of always counts, used or not.
- Links to folders along a save's path are followed by the system, so a chain of more than it allows fails the save.
