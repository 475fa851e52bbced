//! A save must change just the file that the system would write by the same path, or else fail and
//! change nothing.

use front::{Front, Reply};
use std::collections::BTreeMap;
use std::fs;
use std::os::unix::fs::{symlink, PermissionsExt};
use std::path::{Path, PathBuf};
use std::time::SystemTime;
use stet_waiting_room::{Counts, Settings};

const NOW: SystemTime = SystemTime::UNIX_EPOCH;

#[derive(Debug, PartialEq)]
enum Entry {
    Folder,
    Link(PathBuf),
    File(Vec<u8>),
}

/// Everything under a folder, without following links.
fn entries(folder: &Path) -> BTreeMap<PathBuf, Entry> {
    let mut found = BTreeMap::new();
    for path in fs::read_dir(folder).unwrap().map(|entry| entry.unwrap().path()) {
        let entry = if path.is_symlink() {
            Entry::Link(fs::read_link(&path).unwrap())
        } else if path.is_dir() {
            found.extend(entries(&path));
            Entry::Folder
        } else {
            Entry::File(fs::read(&path).unwrap())
        };
        found.insert(path, entry);
    }
    found
}

/// Makes a folder afresh, with some files that are all called `old`, and a link to an inner folder.
fn lay_out(test: &str) -> PathBuf {
    let top = Path::new(env!("CARGO_TARGET_TMPDIR")).join(test).join("top");
    if top.exists() {
        fs::remove_dir_all(top.parent().unwrap()).unwrap();
    }
    fs::create_dir_all(top.join("disk/inner")).unwrap();
    for folder in ["..", ".", "disk", "disk/inner"] {
        fs::write(top.join(folder).join("old"), "stale").unwrap();
    }
    symlink("disk/inner", top.join("shortcut")).unwrap();
    top
}

/// Returns a room with one visitor, and the bytes of its save.
fn room_and_save(test: &str) -> (Front, Vec<u8>) {
    let front = Front::new(&Settings::with_defaults(1, NOW), NOW).unwrap();
    let Reply::SendBack { set_cookie } = front.visit(None, NOW).unwrap() else { panic!() };
    front.visit(Some(&set_cookie), NOW).unwrap();
    let path = lay_out(test).join("plain");
    front.save(&path, NOW).unwrap();
    (front, fs::read(path).unwrap())
}

fn assert_restores(path: &Path) {
    let counts = Front::restore(path).unwrap().counts(NOW).unwrap();
    assert_eq!(counts, Counts { waiting: 0, invited: 0, inside: 1 });
}

#[test]
fn wherever_two_links_lead_a_save_changes_what_a_plain_write_would() {
    let (front, save) = room_and_save("two_links");
    let top = lay_out("two_links");
    let relative = "old new ../old ../new disk old/ new/ new/. missing/new missing/../old \
        shortcut/../old first first/new ../../first second shortcut/second disk/inner/second";
    let targets: Vec<PathBuf> =
        relative.split(' ').flat_map(|target| [target.into(), top.join(target)]).collect();

    for (first, second) in targets.iter().flat_map(|a| targets.iter().map(move |b| (a, b))) {
        let lay_out_links = || {
            lay_out("two_links");
            symlink(first, top.join("first")).unwrap();
            symlink(second, top.join("disk/inner/second")).unwrap();
        };
        let (path, all) = (top.join("first"), top.parent().unwrap());
        lay_out_links();
        let can_write = fs::write(&path, &save).is_ok();
        let expected = entries(all);

        lay_out_links();
        assert_eq!(front.save(&path, NOW).is_ok(), can_write, "{first:?} and {second:?}");
        assert!(entries(all) == expected, "{first:?} and {second:?}");
        if can_write {
            assert_eq!(fs::metadata(&path).unwrap().permissions().mode() & 0o777, 0o600);
            assert_restores(&path);
        }
    }
}

// Linux itself gives up after 40.
#[test]
fn any_number_of_links_can_be_saved_and_restored_by() {
    let (front, save) = room_and_save("many_links");
    for count in [1, 40, 41, 2000] {
        let top = lay_out("many_links");
        symlink("disk/old", top.join("1")).unwrap();
        for number in 2..=count {
            symlink(format!("../top/{}", number - 1), top.join(number.to_string())).unwrap();
        }
        let mut expected = entries(&top);
        expected.insert(top.join("disk/old"), Entry::File(save.clone()));

        let path = top.join(count.to_string());
        front.save(&path, NOW).unwrap();
        assert!(entries(&top) == expected, "{count} links");
        assert_restores(&path);
    }
}
