//! Plays out a sign-up morning on a simulated clock, and prints how it went.
//! Usage: front [VISITORS CAPACITY]

use front::Result;
use std::cmp::Reverse;
use std::collections::BinaryHeap;
use std::time::{Duration, SystemTime};
use stet_waiting_room::{Room, Settings, Status};

const MINUTE: Duration = Duration::from_secs(60);

#[derive(PartialEq, Eq, PartialOrd, Ord)]
enum Action {
    Arrive,
    Poll,
    SignOut,
}

struct Person {
    gives_up_at: SystemTime,
    last_position: usize,
    /// When they were first given an estimate, and what it was.
    first_estimate: Option<(SystemTime, Duration)>,
}

struct Rush {
    room: Room,
    dice: Dice,
    people: Vec<Person>,
    agenda: BinaryHeap<Reverse<(SystemTime, usize, Action)>>,
    sessions: usize,
    /// For each person who waited over five minutes, their real wait divided by the first estimate.
    wait_ratios: Vec<f64>,
}

impl Rush {
    /// Half of the crowd comes in the 10 minutes before opening, and half in the 30 minutes after.
    fn new(visitors: usize, settings: &Settings) -> Result<Rush> {
        let start = settings.opens_at - 10 * MINUTE;
        let room = Room::new(settings, b"only for a demo!", start)?;
        let (mut dice, mut people, mut agenda) = (Dice(1), Vec::new(), BinaryHeap::new());
        for id in 0..visitors {
            let arrival =
                start + if id % 2 == 0 { dice.minutes(0, 10) } else { dice.minutes(10, 40) };
            let gives_up_at = arrival + dice.minutes(0, 300);
            people.push(Person { gives_up_at, last_position: usize::MAX, first_estimate: None });
            agenda.push(Reverse((arrival, id, Action::Arrive)));
        }
        Ok(Rush { room, dice, people, agenda, sessions: 0, wait_ratios: Vec::new() })
    }

    fn run_until(&mut self, end: SystemTime) -> Result<()> {
        while self.agenda.peek().is_some_and(|Reverse((time, ..))| *time <= end) {
            let Reverse((now, id, action)) = self.agenda.pop().expect("it was just seen");
            let status = match action {
                Action::Arrive => self.room.arrive(id as i128, now)?,
                Action::Poll if now > self.people[id].gives_up_at => continue,
                Action::Poll => self.room.poll(id as i128, now)?,
                Action::SignOut => {
                    self.room.depart(id as i128, now)?;
                    continue;
                }
            };
            self.react(id, status, now)?;
        }
        Ok(())
    }

    fn react(&mut self, id: usize, status: Status, now: SystemTime) -> Result<()> {
        let person = &mut self.people[id];
        let poll_after = match status {
            Status::Early { poll_after, .. } => poll_after,
            Status::Waiting { position, estimated_wait, poll_after } => {
                assert!(position <= person.last_position, "visitor {id} moved back");
                person.last_position = position;
                person.first_estimate.get_or_insert((now, estimated_wait.try_into()?));
                poll_after
            }
            Status::Invited { .. } => return self.answer_invitation(id, now),
            Status::Inside { .. } | Status::Unknown | Status::Paused { .. } => {
                panic!("visitor {id} is {status:?}")
            }
        };

        let offline = if self.dice.percent(3) { MINUTE } else { Duration::ZERO };
        let next_poll = now + Duration::try_from(poll_after)? + offline;
        self.agenda.push(Reverse((next_poll, id, Action::Poll)));
        Ok(())
    }

    /// Some never use their invitation, and some close the tab without signing out.
    fn answer_invitation(&mut self, id: usize, now: SystemTime) -> Result<()> {
        if let Some((given_at, estimate)) = self.people[id].first_estimate {
            let wait = now.duration_since(given_at)?;
            if wait > 5 * MINUTE {
                self.wait_ratios.push(wait.div_duration_f64(estimate));
            }
        }
        if self.dice.percent(10) {
            return Ok(());
        }

        assert!(matches!(self.room.enter(id as i128, now)?, Status::Inside { .. }));
        self.sessions += 1;
        if self.dice.percent(90) {
            self.agenda.push(Reverse((now + self.dice.minutes(2, 14), id, Action::SignOut)));
        }
        Ok(())
    }
}

/// A linear congruential generator, so that every run is the same.
struct Dice(u64);

impl Dice {
    fn fraction(&mut self) -> f64 {
        self.0 = self.0.wrapping_mul(6364136223846793005).wrapping_add(1442695040888963407);
        (self.0 >> 11) as f64 / (1u64 << 53) as f64
    }

    fn percent(&mut self, chance: u32) -> bool {
        self.fraction() * 100.0 < chance.into()
    }

    fn minutes(&mut self, low: u32, high: u32) -> Duration {
        MINUTE * low + (MINUTE * (high - low)).mul_f64(self.fraction())
    }
}

fn main() -> Result<()> {
    let (visitors, capacity) = match &std::env::args().skip(1).collect::<Vec<_>>()[..] {
        [] => (5000, 400),
        [visitors, capacity] => (visitors.parse()?, capacity.parse()?),
        _ => return Err("usage: front [VISITORS CAPACITY]".into()),
    };
    let opens_at = SystemTime::UNIX_EPOCH + 9 * 60 * MINUTE;
    let mut rush = Rush::new(visitors, &Settings::with_defaults(capacity, opens_at))?;

    println!("minute  waiting  invited   inside");
    for minute in (0..).step_by(10) {
        let now = opens_at + minute * MINUTE;
        rush.run_until(now)?;
        let counts = rush.room.counts(now)?;
        assert!(counts.invited + counts.inside <= capacity);
        println!("{minute:6} {:8} {:8} {:8}", counts.waiting, counts.invited, counts.inside);
        if rush.agenda.is_empty() {
            break;
        }
    }

    println!("{} of {visitors} visitors had a session.", rush.sessions);
    let ratios = &mut rush.wait_ratios;
    ratios.sort_by(f64::total_cmp);
    if !ratios.is_empty() {
        let [low, high] = [5, 95].map(|percentile| ratios[ratios.len() * percentile / 100]);
        println!("Nine in ten long waits were {low:.2} to {high:.2} times the first estimate.");
    }
    Ok(())
}
