mod common;

use common::{
    at, counts, files_beside, first_visit, new_cookie, new_front, position, save_path, visit,
};
use front::Front;
use std::os::unix::fs::PermissionsExt;
use std::{fs, io, thread};
use stet_waiting_room::{stet, stet::Micros, BadSave, Settings, Status};

#[test]
fn a_new_caller_has_those_who_were_in_the_room_at_the_save() {
    let (first, path) = (new_front(1, 0), save_path("restart"));
    let (ann, bob) = (first_visit(&first, 0), first_visit(&first, 10));
    let cat = new_cookie(&first, None, 19);
    first.save(&path, at(20)).unwrap();
    let dan = new_cookie(&first, None, 25);
    assert_eq!(position(visit(&first, &dan, 25)), Some(2));

    let second = Front::restore(&path).unwrap();
    assert!(matches!(visit(&second, &ann, 399), Status::Paused { position: None, .. }));
    second.resume(at(400)).unwrap();
    assert_eq!(visit(&second, &ann, 401), Status::Inside { until: at(1301) });
    assert_eq!(position(visit(&second, &bob, 401)), Some(1));
    new_cookie(&second, Some(&cat), 401);
    new_cookie(&second, Some(&dan), 401);
}

#[test]
fn a_restart_undoes_a_sign_out_that_came_after_the_save() {
    let (first, path) = (new_front(1, 0), save_path("sign_out"));
    let ann = first_visit(&first, 0);
    first.save(&path, at(5)).unwrap();
    first.sign_out(&ann, at(8)).unwrap();
    new_cookie(&first, Some(&ann), 9);

    let second = Front::restore(&path).unwrap();
    second.resume(at(20)).unwrap();
    assert_eq!(visit(&second, &ann, 21), Status::Inside { until: at(921) });
}

#[test]
fn a_new_caller_gives_its_cookies_the_saved_max_absence_to_come_back() {
    let usual = Settings::with_defaults(1, at(0));
    let settings = Settings { max_absence: Micros::from_secs(70), ..usual };
    let path = save_path("settings");
    Front::new(&settings, at(0)).unwrap().save(&path, at(0)).unwrap();

    let front = Front::restore(&path).unwrap();
    let [ann, bob] = [0; 2].map(|_| new_cookie(&front, None, 0));
    assert!(matches!(visit(&front, &ann, 70), Status::Paused { position: Some(1), .. }));
    new_cookie(&front, Some(&bob), 71);
}

#[test]
fn only_its_owner_can_read_a_save_even_if_it_replaces_a_public_file() {
    let path = save_path("private");
    fs::write(&path, "").unwrap();
    fs::set_permissions(&path, fs::Permissions::from_mode(0o644)).unwrap();
    new_front(1, 0).save(&path, at(0)).unwrap();
    assert_eq!(fs::metadata(&path).unwrap().permissions().mode() & 0o777, 0o600);
}

#[test]
fn a_missing_file_can_be_told_from_a_damaged_one() {
    let path = save_path("refused");
    let error = Front::restore(&path).err().unwrap();
    assert_eq!(error.downcast_ref::<io::Error>().unwrap().kind(), io::ErrorKind::NotFound);

    new_front(1, 0).save(&path, at(0)).unwrap();
    fs::write(&path, &fs::read(&path).unwrap()[..50]).unwrap();
    let error = Front::restore(&path).err().unwrap();
    assert!(matches!(error.downcast_ref(), Some(stet::Error::Failed(BadSave::Damaged))));
    assert!(error.to_string().contains("damaged or incomplete"), "{error}");
}

#[test]
fn a_save_that_fails_says_so_and_leaves_nothing_behind() {
    let path = save_path("failed");
    fs::create_dir(&path).unwrap();
    assert!(new_front(1, 0).save(&path, at(0)).is_err());
    assert_eq!(files_beside(&path), 0);
}

// What the reader finds at any moment is what a crash at that moment would leave.
#[test]
fn the_file_is_always_whole_and_never_goes_back_while_threads_arrive_and_save() {
    let (front, path) = (new_front(1, 0), save_path("threads"));
    let saved_line = || Front::restore(&path).unwrap().counts(at(0)).unwrap().waiting;
    first_visit(&front, 0);
    front.save(&path, at(0)).unwrap();
    let arrive_and_save = || {
        for _ in 0..25 {
            first_visit(&front, 0);
            front.save(&path, at(0)).unwrap();
        }
    };

    thread::scope(|scope| {
        let savers = [0; 4].map(|_| scope.spawn(arrive_and_save));
        let mut longest = 0;
        while !savers.iter().all(|saver| saver.is_finished()) {
            let waiting = saved_line();
            assert!(waiting >= longest);
            longest = waiting;
        }
    });
    assert_eq!(Front::restore(&path).unwrap().counts(at(0)).unwrap(), counts(100, 0, 1));
    assert_eq!(files_beside(&path), 0);
}
