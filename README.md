# Portal Waiting Room

A library, written in Stet and called from Rust, that holds a rush of visitors in a fair line. It shuffles those who came before opening, lines up later ones in order, and invites them as sessions end. Your server keeps the cookies, the connections and the clock.

## Try it
```sh
stet build --lib rust waiting_room.stet -o dist/rust   # to ship, write release in place of build
cargo run --release --manifest-path hosts/rust/Cargo.toml
cargo test --release --manifest-path hosts/rust/Cargo.toml
```
The demo plays out a sign-up morning with 5,000 visitors and 400 seats. Add `-- 50000 2000` for other numbers. [hosts/rust/src/lib.rs](hosts/rust/src/lib.rs) is a small caller to start from, with cookies, a lock and a save file.

## Use it
Add `stet_waiting_room = { path = "dist/rust" }` to your dependencies.
```rust
use std::time::{Duration, SystemTime};
use stet_waiting_room::{stet::CallError, Room, Settings, Status};

fn main() -> Result<(), CallError> {
    let now = SystemTime::now();
    let settings = Settings::with_defaults(1, now); // one seat, and open already
    let secret = [7; 16]; // In a real server, the secret and the ids must be random.
    let (ann, bob) = (1, 2);
    let mut room = Room::new(&settings, &secret, now)?;

    assert!(matches!(room.arrive(ann, now)?, Status::Invited { .. }));
    assert!(matches!(room.enter(ann, now)?, Status::Inside { .. }));
    assert!(matches!(room.arrive(bob, now)?, Status::Waiting { position: 1, .. }));

    let later = now + Duration::from_secs(30);
    room.depart(ann, later)?;
    assert!(matches!(room.poll(bob, later)?, Status::Invited { .. }));
    Ok(())
}
```

| Status | What your server does |
|-|-|
| `Early { opens_in, poll_after }` | Shows a countdown, and has the page `poll` again |
| `Waiting { position, estimated_wait, poll_after }` | Shows the position (1 is next), and has the page `poll` again |
| `Invited { until }` | Calls `enter` by then |
| `Inside { until }` | Serves the portal. No other status allows that |
| `Paused { position, poll_after }` | Says that the portal is paused and their place is kept, shows the position if there is one, and has the page `poll` again |
| `Unknown` | Treats it as no cookie ([below](#a-first-request)). After a poll, has the page go to the portal |

- **Call `enter` for every request to the portal.** That keeps the session alive, and tells you if it has ended and its seat has gone to someone else.
- **Call `depart` on sign-out,** and not when a page or a connection closes, as it does in a reload.
- **Give it a clock that doesn't jump,** such as the time at startup plus `Instant::elapsed`. The room goes by the latest time that it has been given. A leap forward counts as everyone's absence, and may open the doors. After a step back, nothing lapses until the clock catches up. It needs no timer.
- **Limit how fast you hand out ids.** Each is a place in line, and the room can't tell that two are one person.

| Setting | Default | Meaning |
|-|-|-|
| `capacity` | | The most sessions and open invitations, taken together. It's the only setting that [can be changed](#changing-the-capacity) |
| `opens_at` | | When the doors open |
| `max_absence` | 2 min | How long a place is kept after the visitor's last call. At least twice `longest_poll`, and more if a lost poll and then a slow one are to be safe |
| `invitation_time` | 3 min | The time to enter, from first being told. At least `max_absence` |
| `session_idle` | 15 min | How long a session lasts after its last call |
| `shortest_poll`, `longest_poll` | 2 s, 30 s | The range of `poll_after` |
| `typical_session` | 10 min | A first guess at how long a seat is held, from which the estimates learn. Include `session_idle` for those who don't sign out |

With a million in line, a call took about 2 µs and the room about 250 MB. The call that opened the doors took 0.25 s, and one that dropped the whole million took 0.8 s. In the Rust caller, a million cookies that hadn't come back took about 100 MB.

### A first request
**Don't call `arrive` until the visitor's cookie has come back.** Otherwise a health check takes a seat, and someone who reloads before the first reply waits behind themselves. The Rust caller does all of the following but the HTTP, and your own should do the same.
1. If a request for the portal has no cookie, make up a random id, and note when you gave it. Set it as the cookie, and redirect the browser straight back (`Reply::SendBack`), with `Cache-Control: no-store`. Don't call the room, and don't serve the portal.
2. When a request for the portal brings that id back within `max_absence`, cross it off, and call `arrive` and then `enter`. That moment settles the visitor's order, and whether they're early. Do it all under one lock, or a reload in between would be given a second id. A poll doesn't bring an id back, so answer it with `Unknown` until the visitor has arrived.
3. Forget the ids that don't come back in time. Don't cap their number, or a flood would push out real visitors.
4. Any other cookie that the room doesn't know counts as no cookie, so a browser can't choose its id. Ask `Room::knows` before you pass one on, since it changes nothing, and any other call can shift the estimates a little.

**A browser that refuses cookies** would be sent round forever, and your HTTP handler has to stop that, even with the Rust caller. Add a mark to the redirect's URL, such as `?sent_back=1`. If a marked request would be sent back again, set the cookie but don't redirect. Show a page that says that the portal needs cookies, with a link to try again, which also serves someone who followed a saved link or came back late. Don't put the id in the URL instead, since whoever sees it can use the place.

**Two tabs that open together with no working cookie are two visitors,** since nothing anonymous tells them from two people. The browser keeps only the later cookie, and may wait behind the place or session that it lost. A reload is safe.

### Changing the capacity
Call `room.set_capacity(seats, now)`, or the Rust caller's `Front::set_capacity`, at any time. It first does whatever has fallen due, by the old number. From then on, seats are given out by the new one.
- **Added seats** go to the front of the line, in order: at once if the room is open and running, and otherwise as soon as it is.
- **A cut takes nobody's seat.** If more seats are in use than you set, the capacity comes down as they come free, and nobody is given one until fewer than your number are in use. Those who already have a seat may still enter, and a session has no longest length, so the load falls gradually. To stop it at once, `pause`. `room.settings()` has the capacity as it stands on the way down.
- **Estimated waits** go by the new number at once, and keep what they've learned. While more seats are in use than you set, each is longer by *how long a seat is held × (seats in use − your number) ÷ seats in use*, and `poll_after` follows it. That takes it that sessions end at their usual rate. **Sessions that stay in use can make the real wait any length,** and the estimate won't grow to show it.
- **0 is refused** with `BadCapacity::Zero`, and the room is left exactly as it was.
- **A save keeps the change,** even a cut that isn't over, so save soon after one.

With a million in line, seating them all in one change took 0.5 s.

### Outages
Call `pause` when an outage begins, and `resume` once visitors can reach you again. Pausing first does whatever has fallen due, so it doesn't bring back anyone who has already run out of time.
- In a pause nothing lapses, nobody is given a seat and no session begins. Everyone who has a place or a seat is told `Paused`, even if they were inside. It has a position for those in line, once the opening time has come.
- Arrivals, departures and counts still work, and the opening time doesn't move.
- On resuming, everyone has the time that they had left, or `max_absence` if that's more, and each position has the estimate that it had, unless you changed the capacity, or a sign-out has shortened a cut.

If the room isn't paused, an outage counts as everyone's absence. It then costs no places if it's at most `max_absence` less twice `longest_poll`, which is **60 s** by default. That allows for one gap between polls on each side of it, so have the page retry a failed poll within `longest_poll`. With the defaults, one of 75 s costs a few places, one of 90 s about a quarter of them, and one of 2 minutes all. Invitations and sessions run down during such an outage too.

### Restarts
`room.save(now)` gives bytes to keep, and changes nothing. `Room::restore(&bytes)` gives the room back, with its settings, its shuffle and what its estimates have learned. It's paused as from the save, or from the start of the pause that it was saved in, so call `resume` when you're ready. Other bytes are refused with a `BadSave`, which is `NotASave`, `UnknownFormat` or `Damaged`.

Saves from every earlier version still restore. **The version from before there was a `set_capacity` reads none of this version's saves,** even of an empty room whose capacity was never changed. It refuses them all as `Damaged`, so going back to it loses the line.

**A save is as private as the secret.** It holds the secret and every visitor's id, so whoever reads it can use anyone's place or session. Its checksum only catches accidents, so whoever can write it can choose the order of the line.

**Whatever happened after the save is lost.** So after a restart:
- Someone who arrived since is `Unknown`, and starts again at the back. If they had come early and the doors have now opened, they've missed the shuffle.
- A position may be further back than the last one that was shown, and someone who was invited or let in since may be back in line.
- Someone who left or signed out since has their place or seat again, and their cookie works, until it lapses.
- A capacity that was set since has to be set again.

**Save every 10 seconds or so,** since a crash loses the arrivals of up to that long. For a planned restart, follow [the steps below](#a-planned-restart).

With a million in line, a save was 53 MB and took about 0.15 s, restoring took 0.4 s, and resuming took 0.8 s. Other calls wait while a save's bytes are made, so write them out after you've released your lock.

The Rust caller's `Front::save` does that, and `Front::restore` starts from its file, which only its owner can read. It writes `NAME.*.tmp` beside the file and then renames that, so a crash leaves the last good save, and perhaps a draft that you can delete. New cookies that haven't come back aren't saved, and a pause gives them no more time.

If the path is a symbolic link, a save replaces the file that it leads to, through any number of links, or makes that file if it's missing. The draft goes beside that file, and the links are left alone. If they loop, or lead into a missing folder, the save fails and changes nothing. Whoever can change a link chooses which file is replaced, so keep links in folders that only you can write.

### A planned restart
These steps lose nobody's place or seat, however long each takes.
1. **Pause** the room, while visitors can still reach you. Without that, the time until the save counts as everyone's absence, and two minutes of it empty the line.
2. **Stop taking requests,** and wait for those under way to finish. Whoever arrives until then gets a place.
3. **Save,** and try again if it fails. Once it has succeeded, stop the old process, so that it can't replace a later save.
4. **Restore** in the new process. The room is still paused.
5. **Take requests again.** Visitors are told `Paused`.
6. **Resume** once they can reach you.

Someone whose new cookie hadn't come back by step 2 has no place yet, and is given another cookie.

## What's proved
These hold for any settings, calls and times. They hold in a restored room too, whatever bytes it came from, but only from the save on, since [what happened after it is lost](#restarts). A *seat* is a session or an open invitation. [room/rules.stet](room/rules.stet) has the exact terms.

**Seats**
- Nobody is given a seat before opening, or beyond the number that you last set. So more are only in use after a cut, and `room.settings()` then reports the number in use. For `set_capacity` itself, that's proved only of the higher of the old and new numbers, since it first does what had fallen due.
- A visitor who is told `Invited` or `Inside` holds a seat.
- Only a visitor's own `enter` begins their session. With an open invitation it always does, unless the room is paused.
- `set_capacity` gives `BadCapacity` only for 0, and then changes nothing. No other setting ever changes.

**The line**
- Only a visitor's own `arrive` gives them a place.
- A position is the visitor's true place in line. Once the doors are open, it never rises while they keep that place.
- Nobody passes a visitor who still has a place, whether or not that visitor is polling. So reloading can't improve a place, and added seats go to the front. The one exception is the shuffle, which only reorders those who came early.
- Which of two early visitors goes first depends only on their ids and the secret that you gave, and not on when they came or how they reloaded.

**Time**
- No call, a reload included, takes away a place or a seat before its time, except that visitor's own `depart`.
- While the room is running, these times are exact, and no other visitor's call changes them:
  - A place lasts `max_absence` from its visitor's last call, which is at least twice that reply's `poll_after`.
  - An invitation lasts `invitation_time` from the first reply that tells of it, however they poll. That's at least `max_absence`, in case the reply is lost.
  - A session lasts `session_idle` from their last call, or until its invitation would have lapsed if that's later.
- After each call that's told the time, apart from `save` and a refused call, everyone whose time has run out is gone. And if the room is open and running, nobody is left waiting while a seat is free.
- `poll_after` is between `shortest_poll` and `longest_poll`. It aims at a quarter of the estimated wait, up to `longest_poll`. Before opening and in a pause, it aims at `longest_poll`. It's at most a quarter under its aim, and only over it to reach `shortest_poll`.

**Pauses and restarts**
- However long a pause lasts, nothing lapses in it, nobody is given a seat, and no session begins. Everyone who has a place or a seat is told `Paused`, and keeps the time that they had left. On resuming they have exactly that time, or `max_absence` if that's more.
- No call during a pause changes what the estimates have learned. That they don't count the pause's length afterward is only tested.
- A restored room is paused.
- A restored room has everyone where they were at the save, but only one step of that is proved: if a room is rebuilt from what goes into a save, it has the same settings, number of seats last set, secret, positions, seats and deadlines. It's only tested that the bytes carry all that, that every save is accepted, and that the pause begins at the time of the save, so that nobody lapses after it.

**Crashes**
- No call loops forever, and no index or sum in the library's own code can panic. That doesn't cover running out of memory, or a deliberate `panic`. The library has none, and its sorted map only panics when memory runs out.

## What's only tested
- That the shuffle gives everyone the same chance, and that no reply before opening hints at it. Both need a secret that's random and stays on the server.
- That visitors who came together are told to poll at different times.
- The estimated wait, which is a forecast. [tests/forecast.tests](tests/forecast.tests) compares first estimates with real waits of over five minutes, for 3,000 visitors and 200 seats.
  - If `typical_session` is right, the median wait is within a tenth of its estimate, even if half of the early or the late visitors take a quick look and leave, or half of the early ones leave after three minutes. If those early lookers just stop polling, without a `depart`, it's up to 12% shorter. If everyone gives up within an hour, it's up to a fifth shorter. In the demo, nine in ten waits are within about a quarter.
  - If `typical_session` is out by a factor of three, so are the estimates at opening. Half an hour later, they have recovered from a guess that was too short, but only partly from one that was too long.
  - If the 200 seats become 400, 100 or 20, the median wait of a patient crowd that comes afterward is within 15% of its estimate.
  - If the sessions at a cut end evenly over the next `typical_session`, nobody in the first roomful waits longer than they were told.
  - Someone who has a position for under a minute, and is never told of a seat, counts neither as giving up nor as freeing a seat. [Drawn runs](tests/lookers.tests) check that no position's estimate falls when such a visitor comes or goes, except during a cut, which any seat that comes free brings nearer its end.
  - It assumes that people give up at a steady rate after their first minute with a position. If many leave together later than that, or lose their places in an outage with no pause, the estimates are too short for a while. If the wait outlasts most people's patience, they're too long.
  - It learns nothing before opening, so the estimates at opening assume that everyone stays, and are too long if many then leave.
- How long an outage can be before it costs places, if the room isn't paused.
- That a planned restart loses nothing. [A test](hosts/rust/tests/restart.rs) reads the steps from this page, and follows them with gaps of up to a day.
- That every save is accepted, and that the restored room answers every call exactly as the saved one would have if paused. [Drawn runs](tests/outage.tests) compare the two, and check that a pause's length changes no later reply or estimate.
- That a save is refused if it's cut short, lengthened or has a bit flipped. Wider damage is left to a 64-bit checksum.
- The Rust caller, including many threads at once, its save file, and all that it does with a first request. [Drawn runs](hosts/rust/tests/strangers.rs) check that nobody's position or estimate is changed by a client that never brings a cookie back, or by a quick reload after a lost reply. Another test reads the file while saves are being written, but none cuts the power. Saves [by links](hosts/rust/tests/links.rs) are compared with what a plain write would change.
- That bad settings are refused, which `Room::new` checks at run time.

Every part of every reply is also compared with a [slow model](tests/model.tests), which shares none of the library's logic. It uses the same formula for the estimate, so it checks the bookkeeping and not the forecast.
