//! The part of a front server that joins its cookies to the waiting room. It has no HTTP in it, so
//! any framework's handlers can share one `Front`.

mod new_ids;
mod private_file;

use new_ids::NewIds;
use std::fs::File;
use std::sync::{Mutex, MutexGuard};
use std::{error::Error, io::Read, path::Path, time::SystemTime};
use stet_waiting_room::{Counts, Room, Settings, Status};

pub type Result<T> = std::result::Result<T, Box<dyn Error + Send + Sync>>;

pub struct Front {
    state: Mutex<State>,
    /// Saves take turns, or a slow one could replace a newer one.
    saving: Mutex<()>,
}

/// These share a lock, or a reload could find its id in neither, and be given a second one.
struct State {
    room: Room,
    new_ids: NewIds,
}

#[derive(Debug, PartialEq)]
pub enum Reply {
    /// Set this cookie, and redirect the browser straight back. Don't serve the portal. README.md
    /// says how to stop a browser that refuses cookies from going round forever.
    SendBack { set_cookie: String },
    /// Serve the portal if this is `Inside`, and otherwise the waiting page.
    Status(Status),
}

impl Front {
    pub fn new(settings: &Settings, now: SystemTime) -> Result<Front> {
        Front::with_room(Room::new(settings, &random_bytes()?, now)?)
    }

    /// Starts from a file that `save` wrote. The room is paused until `resume`. A save that's
    /// refused gives a `stet::Error<BadSave>`, and a file that can't be read an `io::Error`.
    pub fn restore(path: &Path) -> Result<Front> {
        Front::with_room(Room::restore(&private_file::read(path)?)?)
    }

    fn with_room(room: Room) -> Result<Front> {
        let new_ids = NewIds::new(room.settings()?.max_absence.try_into()?);
        Ok(Front { state: Mutex::new(State { room, new_ids }), saving: Mutex::new(()) })
    }

    /// Handles any request for the portal, including a first visit and a reload.
    pub fn visit(&self, cookie: Option<&str>, now: SystemTime) -> Result<Reply> {
        if let Some(visitor) = cookie.and_then(parse_cookie) {
            let State { room, new_ids } = &mut *self.state();
            if new_ids.redeem(visitor, now) {
                room.arrive(visitor, now)?;
            }
            if room.knows(visitor)? {
                match room.enter(visitor, now)? {
                    Status::Unknown => {} // Their time ran out since the room's last call.
                    status => return Ok(Reply::Status(status)),
                }
            }
        }

        // The room hears nothing of this id until it comes back, since the reply may be lost or
        // ignored. It's always a fresh one, so a browser can't choose its own.
        let visitor = i128::from_le_bytes(random_bytes()?);
        self.state().new_ids.add(visitor, now);
        Ok(Reply::SendBack { set_cookie: format!("{visitor:032x}") })
    }

    /// Handles the waiting page's poll. On `Invited`, `Inside` or `Unknown`, the page goes to the
    /// portal.
    pub fn poll(&self, cookie: &str, now: SystemTime) -> Result<Status> {
        let room = &mut self.state().room;
        match parse_cookie(cookie) {
            Some(visitor) if room.knows(visitor)? => Ok(room.poll(visitor, now)?),
            _ => Ok(Status::Unknown),
        }
    }

    pub fn sign_out(&self, cookie: &str, now: SystemTime) -> Result<()> {
        let room = &mut self.state().room;
        match parse_cookie(cookie) {
            Some(visitor) if room.knows(visitor)? => Ok(room.depart(visitor, now)?),
            _ => Ok(()),
        }
    }

    pub fn counts(&self, now: SystemTime) -> Result<Counts> {
        Ok(self.state().room.counts(now)?)
    }

    /// Stops everyone's time, and closes the portal. A new cookie's time to come back keeps running.
    pub fn pause(&self, now: SystemTime) -> Result<()> {
        Ok(self.state().room.pause(now)?)
    }

    pub fn resume(&self, now: SystemTime) -> Result<()> {
        Ok(self.state().room.resume(now)?)
    }

    /// Gives out seats by this number from now on, and takes none away. 0 is refused with a
    /// `stet::Error<BadCapacity>`.
    pub fn set_capacity(&self, capacity: usize, now: SystemTime) -> Result<()> {
        Ok(self.state().room.set_capacity(capacity, now)?)
    }

    /// Saves the room, but not the new cookies that haven't come back. It returns once the file is
    /// on the disk, so call it from a thread of its own.
    pub fn save(&self, path: &Path, now: SystemTime) -> Result<()> {
        self.save_by(now, |save| private_file::replace(path, save))
    }

    fn save_by(&self, now: SystemTime, write: impl FnOnce(&[u8]) -> Result<()>) -> Result<()> {
        let _turn = self.saving.lock().expect("nothing panics while it holds the lock");

        // The room's lock is released at the end of this line, so requests don't wait for the disk.
        let save = self.state().room.save(now)?;
        write(&save)
    }

    fn state(&self) -> MutexGuard<'_, State> {
        self.state.lock().expect("nothing panics while it holds the lock")
    }
}

fn parse_cookie(cookie: &str) -> Option<i128> {
    u128::from_str_radix(cookie, 16).ok().map(|bits| bits as i128)
}

fn random_bytes() -> Result<[u8; 16]> {
    let mut bytes = [0; 16];
    File::open("/dev/urandom")?.read_exact(&mut bytes)?;
    Ok(bytes)
}

#[test]
fn while_a_save_is_being_written_requests_go_on_and_other_saves_wait() {
    let now = SystemTime::UNIX_EPOCH;
    let front = Front::new(&Settings::with_defaults(1, now), now).unwrap();
    let write = |_: &[u8]| {
        assert!(front.state.try_lock().is_ok() && front.saving.try_lock().is_err());
        front.visit(None, now).map(drop)
    };
    front.save_by(now, write).unwrap();
}

/// Runs the README's example as a test.
#[cfg(doctest)]
#[doc = include_str!("../../../README.md")]
struct Readme;
