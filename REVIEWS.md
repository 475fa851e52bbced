# Reviews

## 2027-01-08, of d4ce1ee
One small bug. Nothing that I tried broke a rule of SPEC.md or NOTES.md.

### What was tried
I read the code and its claims, and called the library from Rust programs that aren't committed.
- **Against the version before `set_capacity` (3f924aa):** 300 drawn runs with ties, pauses and a clock that steps back had the same replies. All 300 old saves restored, and then had the same replies too.
- **Edges:** capacities of 0, 2^53 + 1, 2^56 and beyond, the longest durations, the least and greatest ids, fractions of a microsecond, and a time out of range. Each refusal left the room usable.
- **Forged saves:** two million random edits of a save made during a cut, each with a right checksum. None panicked, and the 309,445 that were accepted could be used, saved and restored again.
- **Size:** up to five million visitors with patterned ids, through opening, a raise, a cut, a save and a restore. Time grew about in proportion, and memory leveled off over eight restores of a million.
- **Estimates:** whole mornings with a patient crowd, in which 200 seats became 400, 100 or 20 at six different times. The median wait of those who came afterward was 0.87 to 1.09 of its estimate, as README.md says.
- The README's release command, the demo, a save file behind a link, and the gaps below.

### Bugs
1. **The previous version refuses every new save as `Damaged`, and not just one made during a cut.**
   - Input: with this version, make a room with `Settings::with_defaults(1, opens_at)` and save it, without ever calling `set_capacity`. Give the bytes to `Room::restore` in a build of 3f924aa.
   - Right answer: it restores. README.md says that the older version "refuses one that's made partway through a cut", so a server that has made no cut would expect to roll back and keep its line. The ticket doesn't ask for rolling back, so it's only README.md that leads one to expect it.
   - What it did: `BadSave::Damaged`, for 300 saves of 300, from an empty room to a busy one, in both plain and release builds. A rollback loses everyone's place, and the error blames a file that's whole.

### For the owner to decide
I saw each of these, and each could hurt a user. None breaks a stated rule, and all but the third follow from what README.md or NOTES.md says.
1. **A raise can't be taken back.** With 200 inside and 2,800 in line, set the capacity to 2,500 by mistake, and to 250 in the same instant. All 2,500 get in, though none of the added 2,300 had yet been told of a seat. An hour's pause only puts it off. Should a cut take back turns that nobody has heard of?
2. **During a cut, the front of the line is told that it's about to get in.** Cut 2,000 full seats to 1,000, with sessions ending evenly over 20 minutes. Position 1 is told "1 s", and to poll every 2 s, for ten minutes. If the sessions stay in use, there's no end to it: after a cut from 200 to 100, with 100 tabs that kept polling, position 1 was still waiting after three hours, and was told "52 s".
3. **Saving through a symbolic link replaces the link.** `Front::restore(link)` reads the file behind it, but `Front::save(link)` succeeds and leaves that file stale. A visitor who arrived before the save was there when restored by the link's name, and `Unknown` by the file's. That loses places if the link leads to a lasting disk, and is made afresh at each start.
4. **An outage with no pause also spoils the estimates.** With 200 seats, 121 s of silence dropped all 2,800 in line. When as many had joined again, the last was told 22 minutes, where that position had been told 173.
5. **One wrong time stops the room's clock, even across a restart.** A single `counts` call dated a day ahead dropped all 3,000 visitors. The next 200 invitations then didn't lapse, and still held every seat four hours later, after a save and a restore.
6. **A sign-out since the last save is undone by a restart.** The same cookie was `Inside` again, which matters on a shared computer.
7. **One client can hold many places.** A script that brought each new cookie back took 10,000 through the Rust caller, which has no limit on them. Of two tabs that opened together, the second waited behind the first.
