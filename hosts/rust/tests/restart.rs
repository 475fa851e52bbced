//! Follows README.md's steps for a planned restart.

mod common;

use common::{at, counts, first_visit, new_front, position, save_path, visit};
use front::Front;
use std::path::PathBuf;
use stet_waiting_room::Status;

/// The words in bold that begin each numbered step.
fn readme_steps() -> Vec<&'static str> {
    let readme = include_str!("../../../README.md");
    let (_, section) = readme.split_once("### A planned restart").unwrap();
    let lines = section.lines().take_while(|line| !line.starts_with('#'));
    let steps = lines.filter(|line| line.starts_with(char::is_numeric));
    steps.map(|step| step.split("**").nth(1).unwrap().trim_end_matches([',', '.'])).collect()
}

struct Server {
    front: Front,
    path: PathBuf,
    takes_requests: bool,
}

impl Server {
    fn new(test: &str, capacity: usize) -> Server {
        Server { front: new_front(capacity, 0), path: save_path(test), takes_requests: true }
    }

    fn follow(&mut self, step: &str, seconds: u64) {
        match step {
            "Pause" => self.front.pause(at(seconds)).unwrap(),
            "Stop taking requests" => self.takes_requests = false,
            "Save" => self.front.save(&self.path, at(seconds)).unwrap(),
            "Restore" => self.front = Front::restore(&self.path).unwrap(),
            "Take requests again" => self.takes_requests = true,
            "Resume" => self.front.resume(at(seconds)).unwrap(),
            _ => panic!("how does a server follow {step:?}?"),
        }
    }
}

#[test]
fn waiting_for_slow_requests_before_the_save_loses_nobody() {
    let mut server = Server::new("slow_requests", 200);
    let cookies: Vec<String> = (0..3000).map(|_| first_visit(&server.front, 0)).collect();
    let mut now = 0;
    for step in readme_steps() {
        now += if step == "Save" { 121 } else { 0 };
        server.follow(step, now);
    }

    assert_eq!(server.front.counts(at(now)).unwrap(), counts(2800, 0, 200));
    assert_eq!(position(server.front.poll(&cookies[2999], at(now)).unwrap()), Some(2800));
}

#[test]
fn someone_who_arrives_between_the_pause_and_the_save_keeps_their_place() {
    let mut server = Server::new("arrival_in_pause", 1);
    let (ann, bob) = (first_visit(&server.front, 0), first_visit(&server.front, 10));
    server.follow("Pause", 20);
    let cat = first_visit(&server.front, 100);
    server.follow("Save", 300);
    server.follow("Restore", 400);
    server.follow("Resume", 400);

    assert_eq!(position(server.front.poll(&bob, at(401)).unwrap()), Some(1));
    assert_eq!(position(server.front.poll(&cat, at(401)).unwrap()), Some(2));
    assert_eq!(visit(&server.front, &ann, 401), Status::Inside { until: at(1301) });
}

#[test]
fn however_long_each_step_takes_everyone_keeps_what_they_had() {
    let (steps, lengths) = (readme_steps(), [0, 121, 24 * 3600]);
    for choice in 0..lengths.len().pow(steps.len() as u32 - 1) {
        // Ann is inside, Bob is invited, Cat's turn has come unheard, and Dan is in line.
        let mut server = Server::new("any_lengths", 1);
        let [ann, bob, cat, dan] = [0; 4].map(|_| first_visit(&server.front, 0));
        server.front.set_capacity(3, at(0)).unwrap();
        server.front.poll(&bob, at(0)).unwrap();

        // Someone new arrives before each step, if they can.
        let (mut line, mut now) = (vec![dan], 0);
        for (index, step) in steps.iter().enumerate() {
            if index > 0 {
                now += lengths[choice / lengths.len().pow(index as u32 - 1) % lengths.len()];
            }
            if server.takes_requests {
                line.push(first_visit(&server.front, now));
            }
            server.follow(step, now);
        }

        assert!(server.takes_requests);
        assert_eq!(server.front.counts(at(now)).unwrap(), counts(line.len(), 2, 1));
        let poll = |cookie| server.front.poll(cookie, at(now + 120)).unwrap();
        assert_eq!(poll(&ann), Status::Inside { until: at(now + 120 + 900) });
        assert_eq!(poll(&bob), Status::Invited { until: at(now + 180) });
        assert_eq!(poll(&cat), Status::Invited { until: at(now + 120 + 180) });
        for (ahead, cookie) in line.iter().enumerate() {
            assert_eq!(position(poll(cookie)), Some(ahead + 1));
        }
    }
}
