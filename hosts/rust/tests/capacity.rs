mod common;

use common::{at, counts, first_visit, new_front, position, use_portal_once, visit};
use std::sync::atomic::AtomicUsize;
use std::thread;
use stet_waiting_room::{stet, BadCapacity, Status};

#[test]
fn an_added_seat_lets_the_next_visitor_in() {
    let front = new_front(1, 0);
    let (_ann, bob) = (first_visit(&front, 0), first_visit(&front, 10));
    assert_eq!(position(visit(&front, &bob, 10)), Some(1));
    front.set_capacity(2, at(20)).unwrap();
    assert_eq!(visit(&front, &bob, 21), Status::Inside { until: at(921) });
}

#[test]
fn a_refused_capacity_says_why_and_leaves_the_room_usable() {
    let front = new_front(1, 0);
    let (ann, bob) = (first_visit(&front, 0), first_visit(&front, 10));
    let error = front.set_capacity(0, at(20)).unwrap_err();
    assert!(matches!(error.downcast_ref(), Some(stet::Error::Failed(BadCapacity::Zero))));
    assert!(error.to_string().contains("capacity must be at least 1"), "{error}");

    // This is more than any size, so the call is rejected before it reaches the room.
    assert!(front.set_capacity(usize::MAX, at(5000)).is_err());

    assert_eq!(position(front.poll(&bob, at(30)).unwrap()), Some(1));
    front.sign_out(&ann, at(40)).unwrap();
    assert_eq!(front.poll(&bob, at(41)).unwrap(), Status::Invited { until: at(221) });
}

#[test]
fn changes_among_many_threads_cost_nobody_a_place_or_a_session() {
    let front = new_front(1, 0);
    let in_portal = AtomicUsize::new(0);
    let keep_using = || (0..100).for_each(|_| use_portal_once(&front, &in_portal, 4, 0));

    thread::scope(|scope| {
        let users = [0; 12].map(|_| scope.spawn(keep_using));
        while !users.iter().all(|user| user.is_finished()) {
            for capacity in [4, 1, 3, 2] {
                front.set_capacity(capacity, at(0)).unwrap();
                thread::yield_now();
            }
        }
    });
    assert_eq!(front.counts(at(0)).unwrap(), counts(0, 0, 0));
}
