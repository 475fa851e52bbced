//! The part of a front server that joins its cookies to the waiting room. It has no HTTP in it, so
//! any framework's handlers can share one `Front`.

use std::{error::Error, fs::File, io::Read, sync::Mutex, sync::MutexGuard, time::SystemTime};
use stet_waiting_room::{Counts, Room, Settings, Status};

pub type Result<T> = std::result::Result<T, Box<dyn Error + Send + Sync>>;

pub struct Front {
    room: Mutex<Room>,
}

pub struct Reply {
    /// Serve the portal if this is `Inside`, and otherwise the waiting page.
    pub status: Status,
    /// A new value for the visitor's cookie, if they've just been given a place.
    pub set_cookie: Option<String>,
}

impl Front {
    pub fn new(settings: &Settings, now: SystemTime) -> Result<Front> {
        let room = Room::new(settings, &random_bytes()?, now)?;
        Ok(Front { room: Mutex::new(room) })
    }

    /// Handles any request for the portal, including a first visit and a reload.
    pub fn visit(&self, cookie: Option<&str>, now: SystemTime) -> Result<Reply> {
        if let Some(visitor) = cookie.and_then(parse_cookie) {
            let status = self.room().enter(visitor, now)?;
            if status != Status::Unknown {
                return Ok(Reply { status, set_cookie: None });
            }
        }

        // An id that the room doesn't know is never reused, so a browser can't choose its own.
        let visitor = i128::from_le_bytes(random_bytes()?);
        let mut room = self.room();
        let status = match room.arrive(visitor, now)? {
            Status::Invited { .. } => room.enter(visitor, now)?,
            status => status,
        };
        Ok(Reply { status, set_cookie: Some(format!("{visitor:032x}")) })
    }

    /// Handles the waiting page's poll. On `Invited` or `Inside`, the page goes to the portal.
    pub fn poll(&self, cookie: &str, now: SystemTime) -> Result<Status> {
        match parse_cookie(cookie) {
            Some(visitor) => Ok(self.room().poll(visitor, now)?),
            None => Ok(Status::Unknown),
        }
    }

    pub fn sign_out(&self, cookie: &str, now: SystemTime) -> Result<()> {
        if let Some(visitor) = parse_cookie(cookie) {
            self.room().depart(visitor, now)?;
        }
        Ok(())
    }

    pub fn counts(&self, now: SystemTime) -> Result<Counts> {
        Ok(self.room().counts(now)?)
    }

    fn room(&self) -> MutexGuard<'_, Room> {
        self.room.lock().expect("nothing panics while it holds the room")
    }
}

fn parse_cookie(cookie: &str) -> Option<i128> {
    u128::from_str_radix(cookie, 16).ok().map(|bits| bits as i128)
}

fn random_bytes() -> Result<[u8; 16]> {
    let mut bytes = [0; 16];
    File::open("/dev/urandom")?.read_exact(&mut bytes)?;
    Ok(bytes)
}

/// Runs the README's example as a test.
#[cfg(doctest)]
#[doc = include_str!("../../../README.md")]
struct Readme;
