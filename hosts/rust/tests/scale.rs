mod common;

use common::{at, counts, new_cookie, new_front, position, visit};
use std::time::{Duration, Instant};
use stet_waiting_room::{Room, Settings, Status};

const VISITORS: usize = 1_000_000;
const CAPACITY: usize = 1000;

fn timed<T>(what: &str, work: impl FnOnce() -> T) -> T {
    let start = Instant::now();
    let result = work();
    println!("{what}: {:.0?}", start.elapsed());
    result
}

fn ids() -> impl Iterator<Item = i128> {
    (1..=VISITORS as i128).map(|n| n.wrapping_mul(0x5851_f42d_4c95_7f2d_1405_7b7e_f767_814f))
}

#[test]
fn a_million_visitors_each_get_their_own_position_and_are_forgotten_when_they_go() {
    let mut room = Room::new(&Settings::with_defaults(CAPACITY, at(60)), &[7; 16], at(0)).unwrap();

    timed("all arrive", || {
        for id in ids() {
            assert!(matches!(room.arrive(id, at(0)).unwrap(), Status::Early { .. }));
        }
    });

    let opened = timed("the doors open", || room.counts(at(60)).unwrap());
    assert_eq!(opened, counts(VISITORS - CAPACITY, CAPACITY, 0));

    let mut positions: Vec<usize> = timed("all poll", || {
        ids().filter_map(|id| position(room.poll(id, at(61)).unwrap())).collect()
    });
    positions.sort();
    assert!(positions.into_iter().eq(1..=VISITORS - CAPACITY));

    let lapsed = timed("all run out of time at once", || room.counts(at(600)).unwrap());
    assert_eq!(lapsed, counts(0, 0, 0));
}

#[test]
fn a_million_visitors_keep_their_positions_through_a_restart() {
    // This is a real date, which takes more room in a save than a small one.
    let start = 1_800_000_000;
    let mut room =
        Room::new(&Settings::with_defaults(CAPACITY, at(start)), &[7; 16], at(start)).unwrap();
    for (index, id) in ids().enumerate() {
        room.arrive(id, at(start) + Duration::from_micros(index as u64)).unwrap();
    }

    let save = timed("save", || room.save(at(start + 60)).unwrap());
    println!("its size: {} MB", save.len() / 1_000_000);
    drop(room);
    let mut room = timed("restore", || Room::restore(&save).unwrap());
    timed("resume", || room.resume(at(start + 3600)).unwrap());

    for (index, id) in ids().enumerate() {
        match room.poll(id, at(start + 3720)).unwrap() {
            Status::Waiting { position, .. } => assert_eq!(position + CAPACITY, index + 1),
            status => {
                let until = at(start + 3720) + Duration::from_micros(index as u64);
                assert!(index < CAPACITY && status == Status::Invited { until });
            }
        }
    }
}

#[test]
fn a_million_visitors_are_seated_by_one_change_and_none_is_unseated_by_the_next() {
    let mut room = Room::new(&Settings::with_defaults(CAPACITY, at(0)), &[7; 16], at(0)).unwrap();
    for id in ids() {
        room.arrive(id, at(0)).unwrap();
    }

    timed("raise to the most there can be", || room.set_capacity(1 << 56, at(1)).unwrap());
    timed("cut to one", || room.set_capacity(1, at(2)).unwrap());
    let mut room = timed("restart", || Room::restore(&room.save(at(3)).unwrap()).unwrap());
    room.resume(at(3)).unwrap();
    assert_eq!(room.counts(at(3)).unwrap(), counts(0, VISITORS, 0));
    assert_eq!(room.settings().unwrap().capacity, VISITORS);

    timed("all of those seats lapse at once", || room.counts(at(600)).unwrap());
    assert_eq!(room.settings().unwrap().capacity, 1);
}

#[test]
fn a_million_requests_with_no_cookie_do_not_push_out_a_real_one() {
    let front = new_front(1, 0);
    let ann = new_cookie(&front, None, 0);
    timed("all get a cookie", || (0..VISITORS).for_each(|_| drop(new_cookie(&front, None, 1))));
    assert_eq!(visit(&front, &ann, 120), Status::Inside { until: at(1020) });

    timed("all of those cookies lapse at once", || new_cookie(&front, None, 122));
    assert_eq!(front.counts(at(122)).unwrap(), counts(0, 0, 1));
}
