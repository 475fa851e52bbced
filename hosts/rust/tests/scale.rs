use front::{Front, Reply};
use std::time::{Duration, Instant, SystemTime};
use stet_waiting_room::{Counts, Room, Settings, Status};

const VISITORS: usize = 1_000_000;
const CAPACITY: usize = 1000;

fn timed<T>(what: &str, work: impl FnOnce() -> T) -> T {
    let start = Instant::now();
    let result = work();
    println!("{what}: {:.0?}", start.elapsed());
    result
}

fn ids() -> impl Iterator<Item = i128> {
    (1..=VISITORS as i128).map(|n| n.wrapping_mul(0x5851_f42d_4c95_7f2d_1405_7b7e_f767_814f))
}

#[test]
fn a_million_visitors_each_get_their_own_position_and_are_forgotten_when_they_go() {
    let at = |seconds| SystemTime::UNIX_EPOCH + Duration::from_secs(seconds);
    let mut room = Room::new(&Settings::with_defaults(CAPACITY, at(60)), &[7; 16], at(0)).unwrap();

    timed("all arrive", || {
        for id in ids() {
            assert!(matches!(room.arrive(id, at(0)).unwrap(), Status::Early { .. }));
        }
    });

    let counts = timed("the doors open", || room.counts(at(60)).unwrap());
    assert_eq!(counts, Counts { waiting: VISITORS - CAPACITY, invited: CAPACITY, inside: 0 });

    let mut positions: Vec<usize> = timed("all poll", || {
        ids()
            .filter_map(|id| match room.poll(id, at(61)).unwrap() {
                Status::Waiting { position, .. } => Some(position),
                _ => None,
            })
            .collect()
    });
    positions.sort();
    assert!(positions.into_iter().eq(1..=VISITORS - CAPACITY));

    let counts = timed("all run out of time at once", || room.counts(at(600)).unwrap());
    assert_eq!(counts, Counts { waiting: 0, invited: 0, inside: 0 });
}

#[test]
fn a_million_visitors_keep_their_positions_through_a_restart() {
    // These are real dates, which take more room in a save than small ones.
    let at = |seconds: u64| SystemTime::UNIX_EPOCH + Duration::from_secs(1_800_000_000 + seconds);
    let mut room = Room::new(&Settings::with_defaults(CAPACITY, at(0)), &[7; 16], at(0)).unwrap();
    for (index, id) in ids().enumerate() {
        room.arrive(id, at(0) + Duration::from_micros(index as u64)).unwrap();
    }

    let save = timed("save", || room.save(at(60)).unwrap());
    println!("its size: {} MB", save.len() / 1_000_000);
    drop(room);
    let mut room = timed("restore", || Room::restore(&save).unwrap());
    timed("resume", || room.resume(at(3600)).unwrap());

    for (index, id) in ids().enumerate() {
        match room.poll(id, at(3720)).unwrap() {
            Status::Waiting { position, .. } => assert_eq!(position + CAPACITY, index + 1),
            status => {
                let until = at(3720) + Duration::from_micros(index as u64);
                assert!(index < CAPACITY && status == Status::Invited { until });
            }
        }
    }
}

#[test]
fn a_million_visitors_are_seated_by_one_change_and_none_is_unseated_by_the_next() {
    let at = |seconds| SystemTime::UNIX_EPOCH + Duration::from_secs(seconds);
    let mut room = Room::new(&Settings::with_defaults(CAPACITY, at(0)), &[7; 16], at(0)).unwrap();
    for id in ids() {
        room.arrive(id, at(0)).unwrap();
    }

    timed("raise to the most there can be", || room.set_capacity(1 << 56, at(1)).unwrap());
    timed("cut to one", || room.set_capacity(1, at(2)).unwrap());
    let mut room = timed("restart", || Room::restore(&room.save(at(3)).unwrap()).unwrap());
    room.resume(at(3)).unwrap();
    assert_eq!(room.counts(at(3)).unwrap(), Counts { waiting: 0, invited: VISITORS, inside: 0 });
    assert_eq!(room.settings().unwrap().capacity, VISITORS);

    timed("all of those seats lapse at once", || room.counts(at(600)).unwrap());
    assert_eq!(room.settings().unwrap().capacity, 1);
}

#[test]
fn a_million_requests_with_no_cookie_do_not_push_out_a_real_one() {
    let at = |seconds| SystemTime::UNIX_EPOCH + Duration::from_secs(seconds);
    let front = Front::new(&Settings::with_defaults(1, at(0)), at(0)).unwrap();
    let new_cookie = |seconds| match front.visit(None, at(seconds)).unwrap() {
        Reply::SendBack { set_cookie } => set_cookie,
        other => panic!("unexpected {other:?}"),
    };

    let ann = new_cookie(0);
    timed("all get a cookie", || (0..VISITORS).for_each(|_| drop(new_cookie(1))));
    let reply = front.visit(Some(&ann), at(120)).unwrap();
    assert_eq!(reply, Reply::Status(Status::Inside { until: at(1020) }));

    timed("all of those cookies lapse at once", || new_cookie(122));
    assert_eq!(front.counts(at(122)).unwrap(), Counts { waiting: 0, invited: 0, inside: 1 });
}
