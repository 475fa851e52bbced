use front::{Front, Reply};
use std::time::{Duration, SystemTime};
use stet_waiting_room::{Counts, Status};

pub fn at(seconds: u64) -> SystemTime {
    SystemTime::UNIX_EPOCH + Duration::from_secs(seconds)
}

/// Gets a cookie, and brings it back in the same second.
pub fn first_visit(front: &Front, seconds: u64) -> String {
    let cookie = new_cookie(front, None, seconds);
    visit(front, &cookie, seconds);
    cookie
}

/// Asks for the portal, and returns the new cookie that the reply must give.
pub fn new_cookie(front: &Front, cookie: Option<&str>, seconds: u64) -> String {
    match front.visit(cookie, at(seconds)).unwrap() {
        Reply::SendBack { set_cookie } if Some(&*set_cookie) != cookie => set_cookie,
        other => panic!("unexpected {other:?}"),
    }
}

/// Asks for the portal with a cookie that must be accepted.
pub fn visit(front: &Front, cookie: &str, seconds: u64) -> Status {
    match front.visit(Some(cookie), at(seconds)).unwrap() {
        Reply::Status(status) => status,
        other => panic!("unexpected {other:?}"),
    }
}

pub fn counts(waiting: usize, invited: usize, inside: usize) -> Counts {
    Counts { waiting, invited, inside }
}

pub fn position(status: Status) -> Option<usize> {
    match status {
        Status::Waiting { position, .. } => Some(position),
        _ => None,
    }
}
