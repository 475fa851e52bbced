//! The part of a front server that joins its cookies to the waiting room. It has no HTTP in it, so
//! any framework's handlers can share one `Front`.

mod new_ids;

use new_ids::NewIds;
use std::{error::Error, fs::File, io::Read, sync::Mutex, sync::MutexGuard, time::SystemTime};
use stet_waiting_room::{Counts, Room, Settings, Status};

pub type Result<T> = std::result::Result<T, Box<dyn Error + Send + Sync>>;

pub struct Front {
    state: Mutex<State>,
}

/// These share a lock, or a reload could find its id in neither, and be given a second one.
struct State {
    room: Room,
    new_ids: NewIds,
}

#[derive(Debug, PartialEq)]
pub enum Reply {
    /// Set this cookie, and redirect the browser straight back. Don't serve the portal. README.md
    /// says how to stop a browser that refuses cookies from going round forever.
    SendBack { set_cookie: String },
    /// Serve the portal if this is `Inside`, and otherwise the waiting page.
    Status(Status),
}

impl Front {
    pub fn new(settings: &Settings, now: SystemTime) -> Result<Front> {
        let room = Room::new(settings, &random_bytes()?, now)?;
        let new_ids = NewIds::new(settings.max_absence.try_into()?);
        Ok(Front { state: Mutex::new(State { room, new_ids }) })
    }

    /// Handles any request for the portal, including a first visit and a reload.
    pub fn visit(&self, cookie: Option<&str>, now: SystemTime) -> Result<Reply> {
        if let Some(visitor) = cookie.and_then(parse_cookie) {
            let State { room, new_ids } = &mut *self.state();
            if new_ids.redeem(visitor, now) {
                room.arrive(visitor, now)?;
            }
            if room.knows(visitor)? {
                match room.enter(visitor, now)? {
                    Status::Unknown => {} // Their time ran out since the room's last call.
                    status => return Ok(Reply::Status(status)),
                }
            }
        }

        // The room hears nothing of this id until it comes back, since the reply may be lost or
        // ignored. It's always a fresh one, so a browser can't choose its own.
        let visitor = i128::from_le_bytes(random_bytes()?);
        self.state().new_ids.add(visitor, now);
        Ok(Reply::SendBack { set_cookie: format!("{visitor:032x}") })
    }

    /// Handles the waiting page's poll. On `Invited`, `Inside` or `Unknown`, the page goes to the
    /// portal.
    pub fn poll(&self, cookie: &str, now: SystemTime) -> Result<Status> {
        let room = &mut self.state().room;
        match parse_cookie(cookie) {
            Some(visitor) if room.knows(visitor)? => Ok(room.poll(visitor, now)?),
            _ => Ok(Status::Unknown),
        }
    }

    pub fn sign_out(&self, cookie: &str, now: SystemTime) -> Result<()> {
        let room = &mut self.state().room;
        match parse_cookie(cookie) {
            Some(visitor) if room.knows(visitor)? => Ok(room.depart(visitor, now)?),
            _ => Ok(()),
        }
    }

    pub fn counts(&self, now: SystemTime) -> Result<Counts> {
        Ok(self.state().room.counts(now)?)
    }

    /// Stops everyone's time, and closes the portal. A new cookie's time to come back keeps running.
    pub fn pause(&self, now: SystemTime) -> Result<()> {
        Ok(self.state().room.pause(now)?)
    }

    pub fn resume(&self, now: SystemTime) -> Result<()> {
        Ok(self.state().room.resume(now)?)
    }

    fn state(&self) -> MutexGuard<'_, State> {
        self.state.lock().expect("nothing panics while it holds the lock")
    }
}

fn parse_cookie(cookie: &str) -> Option<i128> {
    u128::from_str_radix(cookie, 16).ok().map(|bits| bits as i128)
}

fn random_bytes() -> Result<[u8; 16]> {
    let mut bytes = [0; 16];
    File::open("/dev/urandom")?.read_exact(&mut bytes)?;
    Ok(bytes)
}

/// Runs the README's example as a test.
#[cfg(doctest)]
#[doc = include_str!("../../../README.md")]
struct Readme;
