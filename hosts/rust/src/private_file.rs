//! Replaces a file all at once, with one that only its owner can read.

use crate::{random_bytes, Result};
use std::fs::{self, File};
use std::io::{self, Write};
use std::os::unix::fs::OpenOptionsExt;
use std::path::{self, Path};

/// After a crash or a power cut, `path` has either its old contents or all of the new ones.
pub fn replace(path: &Path, contents: &[u8]) -> Result<()> {
    let path = path::absolute(path)?;
    let folder = path.parent().ok_or("a save needs a file's name")?;

    // With a fixed name, two processes could each put the other's half-written draft in place.
    let mut draft = path.clone().into_os_string();
    draft.push(format!(".{:032x}.tmp", u128::from_le_bytes(random_bytes()?)));
    if let Err(error) = write_new(draft.as_ref(), contents).and_then(|_| fs::rename(&draft, &path))
    {
        // The first error is the one to report, and there may be no draft to remove.
        let _ = fs::remove_file(&draft);
        return Err(error.into());
    }
    Ok(File::open(folder)?.sync_all()?)
}

fn write_new(path: &Path, contents: &[u8]) -> io::Result<()> {
    let mut file = File::options().write(true).create_new(true).mode(0o600).open(path)?;
    file.write_all(contents)?;
    file.sync_all()
}
