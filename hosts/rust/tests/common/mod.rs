//! What several of the tests share.

// Each test file is a crate of its own, and uses only some of these.
#![allow(dead_code)]

use front::{Front, Reply};
use std::path::{Path, PathBuf};
use std::sync::atomic::{AtomicUsize, Ordering::SeqCst};
use std::time::{Duration, SystemTime};
use std::{fs, thread};
use stet_waiting_room::{Counts, Settings, Status};

pub fn at(seconds: u64) -> SystemTime {
    SystemTime::UNIX_EPOCH + Duration::from_secs(seconds)
}

/// Starts at 0, with the default settings and doors that open at this time.
pub fn new_front(capacity: usize, opening: u64) -> Front {
    Front::new(&Settings::with_defaults(capacity, at(opening)), at(0)).unwrap()
}

/// Gets a cookie, and brings it back in the same second.
pub fn first_visit(front: &Front, seconds: u64) -> String {
    let cookie = new_cookie(front, None, seconds);
    visit(front, &cookie, seconds);
    cookie
}

/// Asks for the portal, and returns the new cookie that the reply must give.
pub fn new_cookie(front: &Front, cookie: Option<&str>, seconds: u64) -> String {
    match front.visit(cookie, at(seconds)).unwrap() {
        Reply::SendBack { set_cookie } if Some(&*set_cookie) != cookie => set_cookie,
        other => panic!("unexpected {other:?}"),
    }
}

/// Asks for the portal with a cookie that must be accepted.
pub fn visit(front: &Front, cookie: &str, seconds: u64) -> Status {
    match front.visit(Some(cookie), at(seconds)).unwrap() {
        Reply::Status(status) => status,
        other => panic!("unexpected {other:?}"),
    }
}

pub fn counts(waiting: usize, invited: usize, inside: usize) -> Counts {
    Counts { waiting, invited, inside }
}

pub fn position(status: Status) -> Option<usize> {
    match status {
        Status::Waiting { position, .. } => Some(position),
        _ => None,
    }
}

/// Waits in line, uses the portal and signs out, all in one second, while other threads do the same.
/// The visitor must never move back, lose their session, or find more than `most` in the portal.
pub fn use_portal_once(front: &Front, in_portal: &AtomicUsize, most: usize, seconds: u64) {
    let cookie = first_visit(front, seconds);
    let mut last_position = usize::MAX;
    let mut first_status = visit(front, &cookie, seconds);
    while let Status::Waiting { position, .. } = first_status {
        assert!(position <= last_position);
        last_position = position;
        thread::yield_now();
        first_status = visit(front, &cookie, seconds);
    }

    let together = in_portal.fetch_add(1, SeqCst) + 1;
    thread::yield_now();
    let last_status = visit(front, &cookie, seconds);
    in_portal.fetch_sub(1, SeqCst);

    // These come after the sign-out, or a failure would leave the other threads waiting forever.
    front.sign_out(&cookie, at(seconds)).unwrap();
    assert_eq!(first_status, Status::Inside { until: at(seconds + 900) });
    assert_eq!(last_status, first_status);
    assert!(together <= most);
}

/// Returns an empty folder that's this test's own.
pub fn empty_folder(test: &str) -> PathBuf {
    let folder = Path::new(env!("CARGO_TARGET_TMPDIR")).join(test);
    if folder.exists() {
        fs::remove_dir_all(&folder).unwrap();
    }
    fs::create_dir_all(&folder).unwrap();
    folder
}

pub fn save_path(test: &str) -> PathBuf {
    empty_folder(test).join("room.save")
}

/// Counts the other entries in the same folder.
pub fn files_beside(path: &Path) -> usize {
    fs::read_dir(path.parent().unwrap()).unwrap().count() - 1
}
