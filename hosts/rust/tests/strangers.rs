//! Gives two fronts the same drawn visitors. One of them also gets requests from strangers who never
//! bring a cookie back, and extra reloads whose replies are lost. No visitor may see a difference.

mod common;

use common::at;
use front::{Front, Reply};
use std::hash::{DefaultHasher, Hasher};
use std::time::SystemTime;
use stet_waiting_room::{stet::Micros, Settings, Status};

/// Draws the same numbers whenever it has the same seed.
struct Dice(DefaultHasher);

impl Dice {
    fn new(seed: u64) -> Dice {
        let mut hasher = DefaultHasher::new();
        hasher.write_u64(seed);
        Dice(hasher)
    }

    fn below(&mut self, limit: usize) -> usize {
        self.0.write_u8(0);
        self.0.finish() as usize % limit
    }
}

#[derive(Clone, Copy)]
enum Request {
    Visit,
    Poll,
    SignOut,
}

const REQUESTS: [Request; 6] = {
    use Request::*;
    [Visit, Visit, Visit, Poll, Poll, SignOut]
};

#[derive(Clone, Default)]
struct Browser {
    cookie: Option<String>,
}

impl Browser {
    /// Keeps any new cookie, and returns the status that it was told.
    fn send(&mut self, front: &Front, request: Request, now: SystemTime) -> Option<Status> {
        let cookie = self.cookie.as_deref();
        let mut status = match request {
            Request::Visit => match front.visit(cookie, now).unwrap() {
                Reply::Status(status) => status,
                Reply::SendBack { set_cookie } => {
                    self.cookie = Some(set_cookie);
                    return None;
                }
            },
            Request::Poll => front.poll(cookie?, now).unwrap(),
            Request::SignOut => {
                front.sign_out(cookie?, now).unwrap();
                return None;
            }
        };

        // The time to poll goes by the random id, which differs between the fronts.
        if let Status::Early { poll_after, .. }
        | Status::Waiting { poll_after, .. }
        | Status::Paused { poll_after, .. } = &mut status
        {
            *poll_after = Micros(0);
        }
        Some(status)
    }
}

/// Returns how many of the replies gave a position.
fn compare(seed: u64, has_pauses: bool) -> usize {
    let mut dice = Dice::new(seed);
    let opening = 60 * dice.below(3) as u64;
    let settings = Settings {
        session_idle: Micros::from_secs([60, 900][dice.below(2)]),
        ..Settings::with_defaults(1 + dice.below(3), at(opening))
    };
    let [quiet, noisy] = [0; 2].map(|_| Front::new(&settings, at(0)).unwrap());
    let mut browsers = vec![(Browser::default(), Browser::default()); 6];
    let (mut seconds, mut positions) = (0, 0);

    for _ in 0..200 {
        // Time moves in tens of seconds, so that requests often land exactly on a deadline.
        for _ in 0..dice.below(3) {
            seconds += 10 * dice.below(4) as u64;
            let made_up = format!("{:032x}", dice.below(2));
            let cookie = [None, Some("junk".into()), Some(made_up)][dice.below(3)].clone();
            let status = Browser { cookie }.send(&noisy, REQUESTS[dice.below(6)], at(seconds));
            assert!(matches!(status, None | Some(Status::Unknown)), "seed {seed}: {status:?}");
        }

        if has_pauses && dice.below(10) == 0 {
            let switch = [Front::pause, Front::resume][dice.below(2)];
            for front in [&quiet, &noisy] {
                switch(front, at(seconds)).unwrap();
            }
        }

        // Only one visitor comes early, since each front has its own shuffle.
        seconds += 10 * dice.below(2) as u64;
        let (plain, reloader) = &mut browsers[if seconds < opening { 0 } else { dice.below(6) }];
        let (request, now) = (REQUESTS[dice.below(6)], at(seconds));
        for _ in 0..dice.below(3) {
            reloader.clone().send(&noisy, request, now);
        }

        let status = plain.send(&quiet, request, now);
        assert_eq!(reloader.send(&noisy, request, now), status, "seed {seed}, at {seconds} s");
        assert_eq!(noisy.counts(now).unwrap(), quiet.counts(now).unwrap(), "seed {seed}");
        positions += usize::from(matches!(status, Some(Status::Waiting { .. })));
    }
    positions
}

#[test]
fn strangers_and_lost_replies_change_nothing_that_a_visitor_is_told() {
    for has_pauses in [false, true] {
        let positions: usize = (0..500).map(|seed| compare(seed, has_pauses)).sum();
        assert!(positions > 2000, "only {positions} replies gave a position");
    }
}
