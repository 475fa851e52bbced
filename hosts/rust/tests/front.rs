mod common;

use common::{at, counts, first_visit, new_cookie, new_front, position, use_portal_once, visit};
use front::Front;
use std::sync::atomic::AtomicUsize;
use std::sync::Barrier;
use std::thread;
use stet_waiting_room::{stet::Micros, Settings, Status};

const OPENING: u64 = 3600;

#[test]
fn a_visitor_waits_is_invited_and_enters() {
    let front = new_front(1, OPENING);
    let (ann, bob) = (first_visit(&front, OPENING), first_visit(&front, OPENING));
    assert_eq!(front.counts(at(OPENING)).unwrap(), counts(1, 0, 1));
    assert_eq!(position(front.poll(&bob, at(OPENING + 5)).unwrap()), Some(1));

    front.sign_out(&ann, at(OPENING + 10)).unwrap();
    let invitation = front.poll(&bob, at(OPENING + 20)).unwrap();
    assert_eq!(invitation, Status::Invited { until: at(OPENING + 200) });
    let session = visit(&front, &bob, OPENING + 21);
    assert_eq!(session, Status::Inside { until: at(OPENING + 921) });
}

#[test]
fn a_reload_keeps_the_cookie_and_the_place_until_the_absence_is_too_long() {
    let front = new_front(1, OPENING);
    let [_ann, bob, cat] = [0; 3].map(|_| first_visit(&front, OPENING));

    assert_eq!(position(visit(&front, &cat, OPENING + 120)), Some(2));

    let bob = new_cookie(&front, Some(&bob), OPENING + 121);
    assert_eq!(position(visit(&front, &bob, OPENING + 121)), Some(2));
}

#[test]
fn a_reload_after_a_lost_first_reply_gets_the_free_seat() {
    let front = new_front(1, OPENING);
    let _lost = new_cookie(&front, None, OPENING);
    let ann = new_cookie(&front, None, OPENING + 2);
    assert_eq!(visit(&front, &ann, OPENING + 3), Status::Inside { until: at(OPENING + 903) });
    assert_eq!(front.counts(at(OPENING + 3)).unwrap(), counts(0, 0, 1));
}

#[test]
fn a_health_check_takes_no_place_or_seat() {
    let front = new_front(50, OPENING);
    for seconds in (OPENING..=OPENING + 900).step_by(10) {
        new_cookie(&front, None, seconds);
        assert_eq!(front.counts(at(seconds)).unwrap(), counts(0, 0, 0));
    }

    let ann = new_cookie(&front, None, OPENING + 901);
    assert_eq!(visit(&front, &ann, OPENING + 901), Status::Inside { until: at(OPENING + 1801) });
}

#[test]
fn the_order_is_that_in_which_cookies_come_back() {
    let front = new_front(1, OPENING);
    let _ann = first_visit(&front, OPENING);
    let bob = new_cookie(&front, None, OPENING + 10);
    let cat = new_cookie(&front, None, OPENING + 11);
    assert_eq!(position(visit(&front, &cat, OPENING + 12)), Some(1));
    assert_eq!(position(visit(&front, &bob, OPENING + 13)), Some(2));
    assert_eq!(position(visit(&front, &bob, OPENING + 14)), Some(2));
}

#[test]
fn a_cookie_that_comes_back_at_opening_is_late() {
    let front = new_front(1, OPENING);
    let ann = new_cookie(&front, None, OPENING - 10);
    let status = visit(&front, &ann, OPENING - 10);
    assert!(matches!(status, Status::Early { opens_in, .. } if opens_in == Micros::from_secs(10)));

    let bob = new_cookie(&front, None, OPENING - 1);
    assert_eq!(position(visit(&front, &bob, OPENING)), Some(1));
    let invitation = front.poll(&ann, at(OPENING + 1)).unwrap();
    assert_eq!(invitation, Status::Invited { until: at(OPENING + 181) });
}

#[test]
fn a_new_cookie_has_max_absence_to_come_back_and_a_poll_does_not_count() {
    let usual = Settings::with_defaults(2, at(OPENING));
    let shorter = Settings { max_absence: Micros::from_secs(70), ..usual };
    for (settings, deadline) in [(usual, OPENING + 120), (shorter, OPENING + 70)] {
        let front = Front::new(&settings, at(0)).unwrap();
        let [ann, bob] = [0; 2].map(|_| new_cookie(&front, None, OPENING));
        for cookie in [&ann, &bob] {
            assert_eq!(front.poll(cookie, at(OPENING + 60)).unwrap(), Status::Unknown);
        }

        assert_eq!(visit(&front, &ann, deadline), Status::Inside { until: at(deadline + 900) });
        new_cookie(&front, Some(&bob), deadline + 1);
        assert_eq!(front.counts(at(deadline + 1)).unwrap(), counts(0, 0, 1));
    }
}

#[test]
fn someone_who_signs_out_starts_again_at_the_back() {
    let front = new_front(1, OPENING);
    let (ann, bob) = (first_visit(&front, OPENING), first_visit(&front, OPENING + 10));
    front.sign_out(&ann, at(OPENING + 20)).unwrap();

    let ann = new_cookie(&front, Some(&ann), OPENING + 21);
    assert_eq!(position(visit(&front, &ann, OPENING + 21)), Some(1));
    let invitation = front.poll(&bob, at(OPENING + 22)).unwrap();
    assert_eq!(invitation, Status::Invited { until: at(OPENING + 202) });
}

#[test]
fn parallel_requests_with_a_lapsed_cookie_each_take_a_place() {
    let front = new_front(1, OPENING);
    let ann = first_visit(&front, OPENING);
    let [first, second] = [0; 2].map(|_| new_cookie(&front, Some(&ann), OPENING + 901));
    assert_ne!(first, second);
    assert_eq!(visit(&front, &first, OPENING + 902), Status::Inside { until: at(OPENING + 1802) });
    assert_eq!(position(visit(&front, &second, OPENING + 902)), Some(1));
}

#[test]
fn a_pause_keeps_places_and_sessions_but_gives_a_new_cookie_no_more_time() {
    let front = new_front(1, OPENING);
    let [ann, bob] = [0; 2].map(|_| first_visit(&front, OPENING));
    let [cat, dan] = [0; 2].map(|_| new_cookie(&front, None, OPENING));
    front.pause(at(OPENING + 10)).unwrap();
    assert!(matches!(visit(&front, &ann, OPENING + 20), Status::Paused { position: None, .. }));
    assert!(matches!(visit(&front, &cat, OPENING + 120), Status::Paused { position: Some(2), .. }));
    new_cookie(&front, Some(&dan), OPENING + 121);

    front.resume(at(OPENING + 5000)).unwrap();
    assert_eq!(visit(&front, &ann, OPENING + 5001), Status::Inside { until: at(OPENING + 5901) });
    assert_eq!(position(front.poll(&bob, at(OPENING + 5001)).unwrap()), Some(1));
    assert_eq!(front.counts(at(OPENING + 5001)).unwrap(), counts(2, 0, 1));
}

#[test]
fn a_made_up_cookie_is_no_better_the_second_time() {
    let front = new_front(1, OPENING);
    let cookie = "00000000000000000000000000000001";
    for seconds in [OPENING, OPENING + 1] {
        assert_ne!(new_cookie(&front, Some(cookie), seconds), cookie);
    }
    assert_eq!(front.poll(cookie, at(OPENING + 2)).unwrap(), Status::Unknown);
    assert_eq!(front.counts(at(OPENING + 2)).unwrap(), counts(0, 0, 0));
}

#[test]
fn a_made_up_cookie_is_replaced() {
    let front = new_front(1, OPENING);
    for cookie in ["", "not hex", "00000000000000000000000000000001", &"f".repeat(33)] {
        assert_ne!(new_cookie(&front, Some(cookie), 0), cookie);
        assert_eq!(front.poll(cookie, at(0)).unwrap(), Status::Unknown);
    }
}

#[test]
fn bad_settings_are_refused_with_the_reason() {
    let good = Settings::with_defaults(1, at(OPENING));
    let seconds = Micros::from_secs;
    for (settings, reason) in [
        (Settings { capacity: 0, ..good }, "capacity must be at least 1"),
        (Settings { shortest_poll: seconds(0), ..good }, "shortest_poll must be positive"),
        (Settings { shortest_poll: seconds(31), ..good }, "at most longest_poll"),
        (Settings { max_absence: seconds(59), ..good }, "at least twice longest_poll"),
        (Settings { invitation_time: seconds(119), ..good }, "at least max_absence"),
        (Settings { session_idle: seconds(0), ..good }, "session_idle must be positive"),
        (Settings { typical_session: seconds(-1), ..good }, "typical_session must be positive"),
    ] {
        let error = Front::new(&settings, at(0)).err().unwrap().to_string();
        assert!(error.contains(reason), "{error}");
    }
}

#[test]
fn the_least_and_the_greatest_settings_are_accepted() {
    for (capacity, micros) in [(1, 1), (1 << 56, 1 << 59)] {
        let settings = Settings {
            capacity,
            opens_at: at(OPENING),
            typical_session: Micros(micros),
            shortest_poll: Micros(micros),
            longest_poll: Micros(micros),
            max_absence: Micros(2 * micros),
            invitation_time: Micros(2 * micros),
            session_idle: Micros(micros),
        };
        let front = Front::new(&settings, at(0)).unwrap();
        let cookie = new_cookie(&front, None, OPENING);
        assert!(matches!(visit(&front, &cookie, OPENING), Status::Inside { .. }));
    }
}

#[test]
fn requests_that_bring_one_cookie_back_at_once_share_one_seat() {
    let front = new_front(10_000, OPENING);
    let cookies: Vec<String> = (0..5000).map(|_| new_cookie(&front, None, OPENING)).collect();
    let start = Barrier::new(8);
    let bring_all_back = || {
        start.wait();
        for cookie in &cookies {
            assert_eq!(visit(&front, cookie, OPENING), Status::Inside { until: at(OPENING + 900) });
        }
    };

    thread::scope(|scope| {
        for _ in 0..8 {
            scope.spawn(bring_all_back);
        }
    });
    assert_eq!(front.counts(at(OPENING)).unwrap(), counts(0, 0, 5000));
}

#[test]
fn many_threads_at_once_never_overfill_the_portal_or_move_back() {
    let front = new_front(3, OPENING);
    let in_portal = AtomicUsize::new(0);

    thread::scope(|scope| {
        for _ in 0..12 {
            scope.spawn(|| (0..100).for_each(|_| use_portal_once(&front, &in_portal, 3, OPENING)));
        }
    });
    assert_eq!(front.counts(at(OPENING)).unwrap(), counts(0, 0, 0));
}
