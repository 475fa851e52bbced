# Reviews

## 2027-01-08, of d4ce1ee
One small bug. Nothing that I tried broke a rule of SPEC.md or NOTES.md.

### What was tried
I read the code and its claims, and called the library from Rust programs that aren't committed.
- **Against the version before `set_capacity` (3f924aa):** 300 drawn runs with ties, pauses and a clock that steps back had the same replies. All 300 old saves restored, and then had the same replies too.
- **Edges:** capacities of 0, 2^53 + 1, 2^56 and beyond, the longest durations, the least and greatest ids, fractions of a microsecond, and a time out of range. Each refusal left the room usable.
- **Forged saves:** two million random edits of a save made during a cut, each with a right checksum. None panicked, and the 309,445 that were accepted could be used, saved and restored again.
- **Size:** up to five million visitors with patterned ids, through opening, a raise, a cut, a save and a restore. Time grew about in proportion, and memory leveled off over eight restores of a million.
- **Estimates:** whole mornings with a patient crowd, in which 200 seats became 400, 100 or 20 at six different times. The median wait of those who came afterward was 0.87 to 1.09 of its estimate, as README.md says.
- The README's release command, the demo, a save file behind a link, and the gaps below.

### Bugs
1. **The previous version refuses every new save as `Damaged`, and not just one made during a cut.**
   - Input: with this version, make a room with `Settings::with_defaults(1, opens_at)` and save it, without ever calling `set_capacity`. Give the bytes to `Room::restore` in a build of 3f924aa.
   - Right answer: it restores. README.md says that the older version "refuses one that's made partway through a cut", so a server that has made no cut would expect to roll back and keep its line. The ticket doesn't ask for rolling back, so it's only README.md that leads one to expect it.
   - What it did: `BadSave::Damaged`, for 300 saves of 300, from an empty room to a busy one, in both plain and release builds. A rollback loses everyone's place, and the error blames a file that's whole.

### For the owner to decide
I saw each of these, and each could hurt a user. None breaks a stated rule, and all but the third follow from what README.md or NOTES.md says.
1. **A raise can't be taken back.** With 200 inside and 2,800 in line, set the capacity to 2,500 by mistake, and to 250 in the same instant. All 2,500 get in, though none of the added 2,300 had yet been told of a seat. An hour's pause only puts it off. Should a cut take back turns that nobody has heard of?
2. **During a cut, the front of the line is told that it's about to get in.** Cut 2,000 full seats to 1,000, with sessions ending evenly over 20 minutes. Position 1 is told "1 s", and to poll every 2 s, for ten minutes. If the sessions stay in use, there's no end to it: after a cut from 200 to 100, with 100 tabs that kept polling, position 1 was still waiting after three hours, and was told "52 s".
3. **Saving through a symbolic link replaces the link.** `Front::restore(link)` reads the file behind it, but `Front::save(link)` succeeds and leaves that file stale. A visitor who arrived before the save was there when restored by the link's name, and `Unknown` by the file's. That loses places if the link leads to a lasting disk, and is made afresh at each start.
4. **An outage with no pause also spoils the estimates.** With 200 seats, 121 s of silence dropped all 2,800 in line. When as many had joined again, the last was told 22 minutes, where that position had been told 173.
5. **One wrong time stops the room's clock, even across a restart.** A single `counts` call dated a day ahead dropped all 3,000 visitors. The next 200 invitations then didn't lapse, and still held every seat four hours later, after a save and a restore.
6. **A sign-out since the last save is undone by a restart.** The same cookie was `Inside` again, which matters on a shared computer.
7. **One client can hold many places.** A script that brought each new cookie back took 10,000 through the Rust caller, which has no limit on them. Of two tabs that opened together, the second waited behind the first.

## 2027-01-08, second review, of e31ac93
One bug, in the estimates. Nothing that I tried broke a rule of SPEC.md, or one of the numbered rules of NOTES.md.

### What was tried
I read the code and its claims, and called a release build from Rust programs that aren't committed, looking where the review above didn't.
- **Estimates:** whole mornings with 1 to 2,000 seats, crowds that only take a look, no-shows, longer absences and polls, a quiet day before the rush, repeated pauses, and a capacity that keeps changing.
- **Inside a server:** 200,000 short-lived threads, 2,000 at once, 20,000 rooms, and a million visitors on a 48 KB stack. All worked. Memory stayed at 12 MB through a simulated day of 8.6 million arrivals, with a save every 10 s.
- **The save file:** 200 kills of a process that kept saving, and a write that failed partway. The last good save restored each time, and every draft left behind was private. A folder, a save written twice over, and running out of file descriptors each gave an error.
- **The Rust caller:** odd spellings of a cookie gave no second place. Over 10,000 openings, the first, a middle and the last early visitor had the same chances. The demo took odd arguments without a panic.

### Bugs
1. **A crowd that only takes a look just before opening shortens the estimates of those who stay, even to under half of their real wait.**
   - Input: 200 seats and the default settings, with the doors opening at 60 s. 1,000 visitors arrive at 0 s, and each calls `enter` every 10 s from 60 s on. Others arrive evenly between 0 s and 60 s, and never call again. Read the estimate of position 800 at 240 s. By then the others have all lapsed, and the counts are 800, 0 and 200, however many came.
   - Right answer: about the 2,743 s that it's told with no such crowd, or at least the 2,400 s that `typical_session` gives, since no session has ended. NOTES.md says that "a crowd that only takes a look doesn't shorten the estimates of those who stay". README.md only warns that such a crowd makes the estimates at opening too long.
   - What it did: 2,017 s after 1,000 took a look, and 1,234 s after 9,000, varying a little with the secret. If each session lasts exactly `typical_session`, the real wait is about 2,370 s in both.
   - With sessions of 2 to 18 minutes and 9,000 who took a look, the median wait was 2.2 times the estimate given three minutes after opening, and 1.35 times the one given after ten. With no such crowd, those were 0.95 and 0.82. If the 9,000 came over the last ten minutes before opening, they were 1.5 and 1.1.

### For the owner to decide
I saw each of these, and each could hurt a user. Each follows from what README.md or NOTES.md says, so I don't count them as bugs.
1. **A planned restart can lose the line.** README.md says "stop taking requests and then save, and nothing is lost", but the time between the two counts as absence. Of 2,800 in line, a save made 90 s after the last request kept all, one at 110 s kept 1,000, and one at 121 s kept none. A server that waits for slow requests to finish could take that long. Should the advice be to pause first?
2. **Frequent short pauses stop anything from lapsing.** With a pause of 1 s every 100 s, an abandoned session still held the only seat after eight hours, and its cookie still worked. With 3,000 visitors and 200 seats, the median wait went from an hour to over eight, which is when the pauses stopped. A server that pauses whenever a health check fails could do this.
3. **One tab can take several places.** Six requests that were sent together with a lapsed cookie got six new ones. When each came back, they held all three seats and the first three places. README.md warns of two tabs, but a page's own parallel requests can do the same, if the browser follows each redirect before the next cookie is set. I tried that through the Rust caller, with no browser.
4. **A quiet start spoils the estimates for the rush.** Five tabs stayed in use for eight hours in a room of five seats, which was then raised to 200 as 3,000 visitors came. Their median wait was 45 minutes, and under a fifth of its estimate, which could send people away. After one such hour it was 0.6. README.md's "within 15%" is only for changes from 200 seats.
5. **A script can shorten everyone's estimates.** On a morning with 3,000 visitors and 200 seats, 1,000 ids that joined together, and left 61 s later, made the median wait of later arrivals 1.8 times its estimate. 10,000 made it 5.8 times.
6. **A server can't ask what state a room is in.** After a cut from 200 to 100, `settings().capacity` was still 200, so "ten fewer than now" raised the number to 190. And a save made in an operator's pause restores just like any other, so a server that restores and resumes as it starts ends that pause.
7. **A stale save is accepted without warning.** When two processes shared a file, the old one's save replaced the new one's later save, and a visitor who was in that became `Unknown`. A save that was a year old restored with its doors open and its session still `Inside`.
