mod common;

use common::{at, counts, first_visit, position, visit};
use front::Front;
use std::sync::atomic::{AtomicUsize, Ordering::SeqCst};
use std::thread;
use stet_waiting_room::{stet, BadCapacity, Settings, Status};

fn front() -> Front {
    Front::new(&Settings::with_defaults(1, at(0)), at(0)).unwrap()
}

#[test]
fn an_added_seat_lets_the_next_visitor_in() {
    let front = front();
    let (_ann, bob) = (first_visit(&front, 0), first_visit(&front, 10));
    assert_eq!(position(visit(&front, &bob, 10)), Some(1));
    front.set_capacity(2, at(20)).unwrap();
    assert_eq!(visit(&front, &bob, 21), Status::Inside { until: at(921) });
}

#[test]
fn a_refused_capacity_says_why_and_leaves_the_room_usable() {
    let front = front();
    let (ann, bob) = (first_visit(&front, 0), first_visit(&front, 10));
    let error = front.set_capacity(0, at(20)).unwrap_err();
    assert!(matches!(error.downcast_ref(), Some(stet::Error::Failed(BadCapacity::Zero))));
    assert!(error.to_string().contains("capacity must be at least 1"), "{error}");

    // This is more than any size, so the call is rejected before it reaches the room.
    assert!(front.set_capacity(usize::MAX, at(5000)).is_err());

    assert_eq!(position(front.poll(&bob, at(30)).unwrap()), Some(1));
    front.sign_out(&ann, at(40)).unwrap();
    assert_eq!(front.poll(&bob, at(41)).unwrap(), Status::Invited { until: at(221) });
}

#[test]
fn changes_among_many_threads_cost_nobody_a_place_or_a_session() {
    let front = front();
    let in_portal = AtomicUsize::new(0);
    let use_portal_once = || {
        let cookie = first_visit(&front, 0);
        let mut last_position = usize::MAX;
        while let Some(position) = position(visit(&front, &cookie, 0)) {
            assert!(position <= last_position);
            last_position = position;
            thread::yield_now();
        }

        let together = in_portal.fetch_add(1, SeqCst) + 1;
        thread::yield_now();
        let status = visit(&front, &cookie, 0);
        in_portal.fetch_sub(1, SeqCst);
        front.sign_out(&cookie, at(0)).unwrap();
        assert_eq!(status, Status::Inside { until: at(900) });
        assert!(together <= 4);
    };

    thread::scope(|scope| {
        let users = [0; 12].map(|_| scope.spawn(|| (0..100).for_each(|_| use_portal_once())));
        while !users.iter().all(|user| user.is_finished()) {
            for capacity in [4, 1, 3, 2] {
                front.set_capacity(capacity, at(0)).unwrap();
                thread::yield_now();
            }
        }
    });
    assert_eq!(front.counts(at(0)).unwrap(), counts(0, 0, 0));
}
