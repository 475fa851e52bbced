//! Replaces a file all at once, with one that only its owner can read, and reads it back.

use crate::{random_bytes, Result};
use std::collections::HashSet;
use std::fs::{self, File};
use std::io::{self, Write};
use std::os::unix::fs::OpenOptionsExt;
use std::path::{self, Path, PathBuf};

/// After a crash or a power cut, `path` has either its old contents or all of the new ones. If
/// it's a symbolic link, the file that it leads to is replaced or made, and the link is left alone.
pub fn replace(path: &Path, contents: &[u8]) -> Result<()> {
    let path = follow_links(path)?;
    let folder = path.parent().ok_or("a save needs a file's name")?;

    // With a fixed name, two processes could each put the other's half-written draft in place.
    let mut draft = path.clone().into_os_string();
    draft.push(format!(".{:032x}.tmp", u128::from_le_bytes(random_bytes()?)));
    if let Err(error) = write_new(draft.as_ref(), contents).and_then(|_| fs::rename(&draft, &path))
    {
        // The first error is the one to report, and there may be no draft to remove.
        let _ = fs::remove_file(&draft);
        return Err(error.into());
    }
    Ok(File::open(folder)?.sync_all()?)
}

/// Reads a file by any path that `replace` accepts, even with more links than the system follows.
pub fn read(path: &Path) -> io::Result<Vec<u8>> {
    fs::read(path).or_else(|_| fs::read(follow_links(path)?))
}

/// Returns an absolute path that doesn't end in a link. Unlike with `fs::canonicalize`, its file
/// needn't exist.
fn follow_links(path: &Path) -> io::Result<PathBuf> {
    let mut path = path::absolute(path)?;
    let mut followed = HashSet::new();
    while is_link(&path)? {
        let target = fs::read_link(&path)?;
        path.pop();

        // With one spelling for each folder, a loop has to come back to the same path.
        path = fs::canonicalize(&path)?.join(target);
        if !followed.insert(path.clone()) {
            return Err(io::Error::other("the save's symbolic links form a loop"));
        }
    }
    Ok(path)
}

/// `Path::is_symlink` would say no on any error, and the link would then be replaced.
fn is_link(path: &Path) -> io::Result<bool> {
    match fs::symlink_metadata(path) {
        Err(error) if error.kind() == io::ErrorKind::NotFound => Ok(false),
        found => Ok(found?.is_symlink()),
    }
}

fn write_new(path: &Path, contents: &[u8]) -> io::Result<()> {
    let mut file = File::options().write(true).create_new(true).mode(0o600).open(path)?;
    file.write_all(contents)?;
    file.sync_all()
}
