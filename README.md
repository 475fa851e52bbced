# Portal Waiting Room

This library holds a rush of website visitors in a fair line, so that a portal isn't swamped when a sign-up opens. It's written in Stet and called from Rust.

The portal has a number of *seats*, and each is held first by an invitation and then by the session that follows. Those who came before opening are shuffled, and later ones line up behind them in order. When a seat comes free, the next in line is invited. A reload or a brief absence doesn't cost anyone their place.

Your server keeps the cookies, the connections and the clock. It tells the room when a visitor arrives, polls, enters or departs, and the room answers with a position, an estimated wait and a time to poll again.

## Run it
From this folder, build the library and run the demo, which plays out a morning with 5,000 visitors and 400 seats.
```sh
stet build --lib rust waiting_room.stet -o dist/rust   # To ship, write release in place of build.
cargo run --release --manifest-path hosts/rust/Cargo.toml
```
To call it yourself, add `stet_waiting_room = { path = "dist/rust" }` to your Cargo.toml's dependencies, with the path as it is from there. This is then a whole program.
```rust
use std::time::{Duration, SystemTime};
use stet_waiting_room::{stet::CallError, Room, Settings, Status};

fn main() -> Result<(), CallError> {
    let now = SystemTime::now();
    let settings = Settings::with_defaults(1, now); // There's one seat, and the doors are open.
    let secret = [7; 16]; // In a real server, the secret and the ids must be random.
    let (ann, bob) = (1, 2);
    let mut room = Room::new(&settings, &secret, now)?;

    // Ann takes the seat, so Bob has to wait.
    assert!(matches!(room.arrive(ann, now)?, Status::Invited { .. }));
    assert!(matches!(room.enter(ann, now)?, Status::Inside { .. }));
    assert!(matches!(room.arrive(bob, now)?, Status::Waiting { position: 1, .. }));

    // She signs out, and his next poll invites him.
    let later = now + Duration::from_secs(30);
    room.depart(ann, later)?;
    assert!(matches!(room.poll(bob, later)?, Status::Invited { .. }));
    Ok(())
}
```
For a real server, start from the [sample caller](hosts/rust/src/lib.rs), which adds cookies, a lock and a save file, and read [Using it in a server](#using-it-in-a-server).

## What's proved
These hold for any settings, calls and times, and in a restored room from the save on. [waiting_room.stet](waiting_room.stet) has the exact claims.
- **The portal is never overfull.** Nobody is given a seat before opening, or beyond the capacity. For `set_capacity` itself, that's proved only of the higher of the old and new numbers. Anyone who is told `Invited` or `Inside` holds a seat.
- **The line is fair.** A position is a true place in line, and never rises once the doors are open. Nobody passes a visitor who still has a place, except in the shuffle of those who came early, which depends only on their ids and the secret.
- **Nobody loses anything early.** Only a visitor's own `depart` ends their place or seat before its time. While the room is running, those times are just as [the settings](#settings) say, and `poll_after` stays in its range.
- **Only a visitor's own calls let them in.** Only their `arrive` gives them a place, and only their `enter` begins their session.
- **No seat is wasted.** After each call that moves the room's clock, everyone whose time has run out is gone, and nobody waits while a seat is free in an open, running room.
- **A pause costs nothing.** Nothing lapses in it, nobody is seated and the estimates learn nothing. On resuming, everyone has the time that they had left, or `max_absence` if that's more.
- **Rebuilding a room from what goes into a save** keeps its settings, positions, seats and deadlines.
- **No call loops forever,** and no index or sum in the library's own code can panic. Running out of memory isn't covered.

## What's only tested
- The shuffle gives everyone the same chance, and no earlier reply hints at it. Both need a secret that's random and stays on the server.
- The estimated waits are [about right](#how-good-the-estimates-are), and count neither a pause's length nor those who only take a look. Visitors who came together are told to poll at different times.
- Every save restores, and the room then answers as the saved one would have if it had been paused. A save that's cut short, lengthened or has a bit flipped is refused.
- A planned restart loses nothing, and a short outage costs no places.
- Bad settings are refused.
- The sample caller handles first requests, many threads and its save file as this page says. No test cuts the power.

Every part of every reply is also compared with a [slow model](tests/model.tests). It has the same formula for the estimate, so it checks the bookkeeping and not the forecast. To check all of this, run `stet prove` and `stet test --scripts`.

## Using it in a server
| Status | What your server does |
|-|-|
| `Early { opens_in, poll_after }` | It shows a countdown, and has the page `poll` again. |
| `Waiting { position, estimated_wait, poll_after }` | It shows the position (1 is next), and has the page `poll` again. |
| `Invited { until }` | It calls `enter` by then. |
| `Inside { until }` | It serves the portal. No other status allows that. |
| `Paused { position, poll_after }` | It says that their place is kept, and has the page `poll` again. |
| `Unknown` | It treats this as no cookie. After a poll, it has the page go to the portal. |

- **Call `enter` for every request to the portal.** That keeps the session alive, and tells you if it has ended.
- **Call `depart` on sign-out,** and not when a page or a connection closes, as it does in a reload.
- **Give it a clock that doesn't jump,** such as the time at startup plus `Instant::elapsed`. The room goes by the latest time that it has been given, even across a restart. A leap forward counts as everyone's absence, and may open the doors. After a step back, nothing lapses until the clock catches up.
- **Limit how fast you hand out ids.** Each is a place in line, and the room can't tell that two are one person.

### Settings
| Setting | Default | Meaning |
|-|-|-|
| `capacity` | | The number of seats, which is the only setting that can be changed |
| `opens_at` | | When the doors open |
| `max_absence` | 2 min | How long a place is kept after the visitor's last call. At least twice `longest_poll`, and more if a lost poll and then a slow one are to be safe |
| `invitation_time` | 3 min | The time to enter, from first being told. At least `max_absence` |
| `session_idle` | 15 min | How long a session lasts after its last call, unless its invitation would have lasted longer |
| `shortest_poll`, `longest_poll` | 2 s, 30 s | The range of `poll_after` |
| `typical_session` | 10 min | A first guess at how long a seat is held. Include `session_idle` for those who don't sign out |

### A first request
**Don't call `arrive` until the visitor's cookie has come back.** Otherwise a health check takes a seat, and someone who reloads before the first reply waits behind themselves. The sample caller does all of this but the HTTP.
1. If a request for the portal has no cookie, set a random id as one, and redirect straight back with `Cache-Control: no-store`. Don't call the room or serve the portal.
2. When a request for the portal brings that id back within `max_absence`, cross it off, and call `arrive` and then `enter`. Do it all under one lock, or a reload could get a second id.
3. Forget the ids that don't come back in time. Don't cap their number, or a flood would push out real visitors.
4. Treat any other cookie as none unless `Room::knows` it, so that a browser can't choose its id or shift the estimates.

**A browser that refuses cookies would be sent round forever,** unless your HTTP handler stops it. Mark the redirect's URL, as with `?sent_back=1`. If a marked request would be sent back again, set the cookie, and show a page that asks for cookies, with a link to try again. Don't put the id in the URL, since whoever sees it can use the place.

### Changing the capacity
Call `room.set_capacity(seats, now)` at any time, and save soon after. It refuses 0. Added seats go to the front of the line.

**A cut takes nobody's seat.** Nobody is given one until fewer than your number are in use, and until then `room.settings()` reports the number in use as the capacity. Sessions that stay busy can make that take any length of time, and the estimates won't grow to show it. To stop the load at once, `pause`.

### Outages
Call `pause` when an outage begins, and `resume` once visitors can reach you again. In between, everyone is told `Paused`, even if they were inside, and visitors can still arrive and depart.

**An outage with no pause counts as everyone's absence.** It costs no places if it's at most `max_absence` less twice `longest_poll`, which is 60 s by default, so long as the page retries a failed poll within `longest_poll`. One of two minutes empties the line.

### Restarts
`room.save(now)` gives bytes to keep, and `Room::restore(&bytes)` gives the room back, paused until you call `resume`. Other calls wait while the bytes are made, so write them out after you've released your lock. The sample caller's `Front::save` does that, to a private file that a crash leaves whole.
- **Whatever happened after the save is lost,** so save every 10 seconds or so. Later arrivals start again at the back, and may miss the shuffle. Others may be further back than they were told, or in line again. Someone who signed out since has a working cookie again, until it lapses.
- **A save is as private as the secret.** Whoever reads it can use anyone's place or session, and whoever can write it can choose the order of the line.
- **`Front::save` follows symbolic links,** so keep them in folders that only you can write.
- **Going back to the version from before `set_capacity` loses the line,** since it refuses all of this version's saves as `Damaged`. This version restores every earlier one's.

### A planned restart
These steps lose nobody's place or seat, however long each takes. [A test](hosts/rust/tests/restart.rs) reads them from this page, and follows them.
1. **Pause** the room, while visitors can still reach you. Without that, the time until the save counts as everyone's absence, and two minutes of it empty the line.
2. **Stop taking requests,** and wait for those under way to finish. Whoever arrives until then gets a place.
3. **Save,** and try again if it fails. Once it has succeeded, stop the old process, so that it can't replace a later save.
4. **Restore** in the new process. The room is still paused.
5. **Take requests again.** Visitors are told `Paused`.
6. **Resume** once they can reach you.

## Limits
- Pauses that come within `max_absence` of each other stop anything from lapsing.
- Seats that a raise has given out can't be taken back.
- A page's parallel requests with a lapsed cookie can each take a place. So can two tabs that open together with no cookie, and the browser may then wait behind itself.
- Sessions that stay busy for hours in a small room make later estimates too long. A script that joins, and leaves after a minute, makes them too short.
- A restored room doesn't say whether the server had paused it. A save is restored however old it is, and two processes mustn't share a save file.

## How good the estimates are
In [simulated mornings](tests/forecast.tests) with 3,000 visitors and 200 seats, the median wait is within a tenth of its first estimate if `typical_session` is right. It's up to 12% shorter if half of the early visitors take a look and then stop polling, and up to a fifth shorter if everyone gives up within an hour. For a patient crowd that comes after the seats become 400, 100 or 20, it's within 15%.

If `typical_session` is far out, so are the estimates at opening. Half an hour later they have recovered from a guess that was too short, but only partly from one that was too long. If many give up together, or lose their places in an outage, the estimates are too short for a while.

## Speed and size
With a million in line, a call took about 2 µs, the room about 250 MB and a save 53 MB. Saving took about 0.15 s, and opening the doors, restoring, resuming, or seating or dropping the whole line each took under a second. In the sample caller, a million cookies that hadn't come back took about 100 MB.

[NOTES.md](NOTES.md) has the rules that must always hold, and the finer points that this page leaves out.
