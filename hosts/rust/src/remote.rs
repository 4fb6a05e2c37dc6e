//! The disk work. It knows only paths, and nothing of the library, so any thread can do it.

use std::fs::{self, File};
use std::io::{self, Read};
use std::path::{Path, PathBuf};

use crate::digest;

pub enum Step {
    MakeFolder(PathBuf),
    Send { file: File, to: PathBuf },
    Move { from: PathBuf, to: PathBuf },
    Remove(PathBuf),
}

impl Step {
    /// Returns the digest of any bytes that it sent, and changes nothing if it fails. `spare` is a
    /// path outside the remote that no other thread is using.
    pub fn run(self, spare: &Path) -> io::Result<Option<String>> {
        match self {
            Step::MakeFolder(path) => fs::create_dir(path)?,
            Step::Send { mut file, to } => {
                let mut bytes = Vec::new();
                file.read_to_end(&mut bytes)?;
                write_whole(&to, &bytes, spare)?;
                return Ok(Some(digest(&bytes)));
            }
            Step::Move { from, to } => fs::rename(from, to)?,
            Step::Remove(path) => remove_whole(&path, spare)?,
        }
        Ok(None)
    }
}

/// Changes nothing if it fails, since the library can't be told of a file that's half written.
pub fn write_whole(path: &Path, bytes: &[u8], spare: &Path) -> io::Result<()> {
    let draft = spare.with_extension("draft");
    let outcome = fs::write(&draft, bytes).and_then(|()| fs::rename(&draft, path));
    if outcome.is_err() {
        let _ = fs::remove_file(draft);
    }
    outcome
}

/// Changes nothing if it fails. The item is gone once it's in the trash, so a failure to empty
/// that is left for whatever next uses or removes the spare path to report.
pub fn remove_whole(path: &Path, spare: &Path) -> io::Result<()> {
    let trash = spare.with_extension("trash");
    if trash.exists() {
        remove_all(&trash)?;
    }
    fs::rename(path, &trash)?;
    let _ = remove_all(&trash);
    Ok(())
}

fn remove_all(path: &Path) -> io::Result<()> {
    if path.is_dir() {
        fs::remove_dir_all(path)
    } else {
        fs::remove_file(path)
    }
}
