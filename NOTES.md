# Notes

## Open questions about the spec
- **How are no-shows "allowed for"?** Inviting extra people would break the capacity rule, so nothing is overbooked. An unused invitation lapses and goes to the next in line, and the estimated wait discounts people who give up.
- **Is a visitor who keeps polling, but never accepts an invitation, "still present"?** Taken as no: the invitation lapses at the time that they were told, or they could hold a seat forever.
- **What ends a session whose departure is never reported,** as when a tab is closed? Taken as a spell with no requests (`session_idle`). A session that stays busy has no time limit, so a forgotten tab that keeps polling from inside holds its seat forever. The alternative is a longest session, which could cut someone off in the middle of a form.
- **Must the line survive a restart or an outage of the server?** Taken as no. It lives in memory, and an outage counts as everyone's absence, unless the server pauses the clock that it gives the room. With the default settings, one of 75 s costs a few places, one of 90 s about a quarter of them, and one of over 2 minutes all. The alternative is to save the room, and to add a call that excuses an outage.
- **Should the room doubt its clock?** Taken as no, since it can't tell a leap from a quiet spell. One call that's dated a day ahead empties the line and opens the doors, and then no abandoned seat is freed for a day. The alternative is to refuse a leap over some limit, which needs the server to call on a timer.

## Rules that must always hold
1. **The portal is never overfull.** Active sessions and open invitations together never exceed capacity.
2. **Reloading neither improves nor loses my place.**
3. **A brief absence keeps my place,** even if my turn comes while I'm away.
4. **Once the doors open, the number of people ahead of me never rises.**
5. **Nobody who came after me passes me** while I still hold my place, unless we both came before opening.
6. **Coming earlier before opening gains nothing.** Everyone who is there at opening has the same chance.
7. **I'm never kept waiting while a seat is free,** and nobody gets in before opening.
8. **My place, invitation or session lasts as long as the settings say,** and nobody else's call changes that.
9. **Only my own `arrive` gives me a place, and only my own `enter` begins my session.**
10. **A client that never brings a cookie back never holds a place or a seat,** and changes nobody else's position or wait.
11. **Reloading never leaves me waiting behind myself,** even before the first reply has come.

## Other rules that a user would notice
- The count of people ahead includes those who are briefly away, and leaves out those who are already invited.
- If my turn comes while I'm away, the seat waits for as long as my place would have.
- Polling or reloading doesn't prolong an invitation. For a visitor who is inside, a poll counts as activity.
- A deadline is never brought forward, so a session lasts at least until its invitation would have lapsed. That includes an invitation that's first found by `enter`.
- A call at the exact moment of a deadline is in time. An arrival at the exact moment of opening is late.
- Early visitors have to keep polling too, or they miss the shuffle.
- Someone who departs, runs out of time or lets an invitation lapse starts again at the back.
- A visitor is told to poll again after about a quarter of their estimated wait. Before opening it's about `longest_poll`, so the first invitations can take that long to be seen.
- The estimated wait can rise as well as fall.
- Someone who leaves the line, or stops polling, only counts as giving up if they've been in it for a minute with the doors open, so a crowd that only takes a look doesn't shorten the estimates of those who stay.
