//! The ids that have been sent out in cookies, and haven't come back yet.

use std::collections::{BTreeMap, BTreeSet};
use std::time::{Duration, SystemTime};

/// Only time limits how many it holds. With a cap, a flood could push out a real visitor's id.
pub struct NewIds {
    time_to_return: Duration,
    given_at: BTreeMap<i128, SystemTime>,
    by_time: BTreeSet<(SystemTime, i128)>,
}

impl NewIds {
    pub fn new(time_to_return: Duration) -> NewIds {
        NewIds { time_to_return, given_at: BTreeMap::new(), by_time: BTreeSet::new() }
    }

    pub fn add(&mut self, id: i128, now: SystemTime) {
        self.drop_overdue(now);
        self.given_at.insert(id, now);
        self.by_time.insert((now, id));
    }

    /// Says whether this id was given out, and has come back in time and for the first time.
    pub fn redeem(&mut self, id: i128, now: SystemTime) -> bool {
        self.drop_overdue(now);
        let Some(given_at) = self.given_at.remove(&id) else { return false };
        self.by_time.remove(&(given_at, id));
        true
    }

    fn drop_overdue(&mut self, now: SystemTime) {
        while let Some(&(given_at, id)) = self.by_time.first() {
            if !now.duration_since(given_at).is_ok_and(|age| age > self.time_to_return) {
                break;
            }
            self.by_time.pop_first();
            self.given_at.remove(&id);
        }
    }
}

#[test]
fn only_the_ids_that_may_still_come_back_are_kept() {
    let at = |seconds| SystemTime::UNIX_EPOCH + Duration::from_secs(seconds);
    let sizes = |ids: &NewIds| (ids.given_at.len(), ids.by_time.len());
    let mut ids = NewIds::new(Duration::from_secs(120));

    // One that's dated far ahead mustn't stop the others from being dropped.
    ids.add(-1, at(86_400));
    for seconds in 0..1000 {
        ids.add(seconds.into(), at(seconds));
    }
    assert_eq!(sizes(&ids), (122, 122));

    assert!(ids.redeem(999, at(999)));
    assert_eq!(sizes(&ids), (121, 121));
}
