//! A save by symbolic links must change just the file that the system would write by the same path,
//! or else fail and change nothing.

mod common;

use common::{
    at, counts, empty_folder, files_beside, first_visit, new_front, position, save_path, visit,
};
use front::Front;
use std::collections::BTreeMap;
use std::fs;
use std::os::unix::fs::{symlink, PermissionsExt};
use std::path::{Path, PathBuf};

#[test]
fn a_save_by_a_link_reaches_the_file_behind_it() {
    for name in ["link", "outer"] {
        let folder = empty_folder("by_link");
        let [real, link, outer] = ["disk/real", "link", "outer"].map(|name| folder.join(name));
        fs::create_dir(folder.join("disk")).unwrap();
        symlink("disk/real", &link).unwrap();
        symlink("link", &outer).unwrap();

        let (first, path) = (new_front(1, 0), folder.join(name));
        first_visit(&first, 0);
        first.save(&path, at(1)).unwrap();
        let bob = first_visit(&first, 10);
        first.save(&path, at(20)).unwrap();
        assert!(link.is_symlink() && outer.is_symlink(), "a save by {name} replaced a link");
        assert_eq!(fs::metadata(&real).unwrap().permissions().mode() & 0o777, 0o600);

        let second = Front::restore(&real).unwrap();
        second.resume(at(30)).unwrap();
        assert_eq!(position(second.poll(&bob, at(31)).unwrap()), Some(1));
    }
}

#[test]
fn a_save_by_links_that_loop_or_lead_into_a_missing_folder_fails_and_changes_nothing() {
    for end in ["a", "missing/real"] {
        let folder = empty_folder("bad_link");
        let (a, b) = (folder.join("a"), folder.join("b"));
        symlink("b", &a).unwrap();
        symlink(end, &b).unwrap();

        let front = new_front(1, 0);
        first_visit(&front, 0);
        assert!(front.save(&a, at(1)).is_err(), "saved by a link to {end}");
        assert!(a.is_symlink() && b.is_symlink());
        assert_eq!(files_beside(&a), 1);
        assert_eq!(position(visit(&front, &first_visit(&front, 10), 10)), Some(1));
    }
}

#[derive(Debug, PartialEq)]
enum Entry {
    Folder,
    Link(PathBuf),
    File(Vec<u8>),
}

/// Everything under a folder, without following links.
fn entries(folder: &Path) -> BTreeMap<PathBuf, Entry> {
    let mut found = BTreeMap::new();
    for path in fs::read_dir(folder).unwrap().map(|entry| entry.unwrap().path()) {
        let entry = if path.is_symlink() {
            Entry::Link(fs::read_link(&path).unwrap())
        } else if path.is_dir() {
            found.extend(entries(&path));
            Entry::Folder
        } else {
            Entry::File(fs::read(&path).unwrap())
        };
        found.insert(path, entry);
    }
    found
}

/// Makes a folder afresh, with some files that are all called `old`, and a link to an inner folder.
fn lay_out(test: &str) -> PathBuf {
    let top = empty_folder(test).join("top");
    fs::create_dir_all(top.join("disk/inner")).unwrap();
    for folder in ["..", ".", "disk", "disk/inner"] {
        fs::write(top.join(folder).join("old"), "stale").unwrap();
    }
    symlink("disk/inner", top.join("shortcut")).unwrap();
    top
}

/// Returns a room with one visitor, and the bytes of its save.
fn room_and_save(test: &str) -> (Front, Vec<u8>) {
    let (front, path) = (new_front(1, 0), save_path(test));
    first_visit(&front, 0);
    front.save(&path, at(0)).unwrap();
    (front, fs::read(path).unwrap())
}

fn assert_restores(path: &Path) {
    assert_eq!(Front::restore(path).unwrap().counts(at(0)).unwrap(), counts(0, 0, 1));
}

#[test]
fn wherever_two_links_lead_a_save_changes_what_a_plain_write_would() {
    let (front, save) = room_and_save("two_links");
    let top = lay_out("two_links");
    let relative = "old new ../old ../new disk old/ new/ new/. missing/new missing/../old \
        shortcut/../old first first/new ../../first second shortcut/second disk/inner/second";
    let targets: Vec<PathBuf> =
        relative.split(' ').flat_map(|target| [target.into(), top.join(target)]).collect();

    for (first, second) in targets.iter().flat_map(|a| targets.iter().map(move |b| (a, b))) {
        let lay_out_links = || {
            lay_out("two_links");
            symlink(first, top.join("first")).unwrap();
            symlink(second, top.join("disk/inner/second")).unwrap();
        };
        let (path, all) = (top.join("first"), top.parent().unwrap());
        lay_out_links();
        let can_write = fs::write(&path, &save).is_ok();
        let expected = entries(all);

        lay_out_links();
        assert_eq!(front.save(&path, at(0)).is_ok(), can_write, "{first:?} and {second:?}");
        assert!(entries(all) == expected, "{first:?} and {second:?}");
        if can_write {
            assert_eq!(fs::metadata(&path).unwrap().permissions().mode() & 0o777, 0o600);
            assert_restores(&path);
        }
    }
}

// Linux itself gives up after 40.
#[test]
fn any_number_of_links_can_be_saved_and_restored_by() {
    let (front, save) = room_and_save("many_links");
    for count in [1, 40, 41, 2000] {
        let top = lay_out("many_links");
        symlink("disk/old", top.join("1")).unwrap();
        for number in 2..=count {
            symlink(format!("../top/{}", number - 1), top.join(number.to_string())).unwrap();
        }
        let mut expected = entries(&top);
        expected.insert(top.join("disk/old"), Entry::File(save.clone()));

        let path = top.join(count.to_string());
        front.save(&path, at(0)).unwrap();
        assert!(entries(&top) == expected, "{count} links");
        assert_restores(&path);
    }
}
