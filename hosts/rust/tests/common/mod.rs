//! Edits a client at random, and looks at what its directories really hold.

use std::collections::BTreeMap;
use std::fs;
use std::path::{Path, PathBuf};

use mirror::{digest, Client, Result};
use stet_pending::{Item, Kind};

use crate::dice::Dice;

/// Each path under a directory, with the contents of those that are files.
pub fn scan(top: &Path) -> Result<BTreeMap<PathBuf, Option<String>>> {
    let (mut found, mut folders) = (BTreeMap::new(), vec![top.to_path_buf()]);
    while let Some(folder) = folders.pop() {
        for entry in fs::read_dir(folder)? {
            let path = entry?.path();
            let contents = if path.is_dir() { None } else { Some(fs::read_to_string(&path)?) };
            found.insert(path.strip_prefix(top)?.to_path_buf(), contents);
            if path.is_dir() {
                folders.push(path);
            }
        }
    }
    Ok(found)
}

/// Expects each of the library's trees to describe its directory exactly.
pub fn expect_truthful(client: &Client) -> Result<()> {
    let folder = &client.folder;
    expect_holds(&client.local, folder.current_items()?, |id| Ok(folder.current_path(id)?))?;
    expect_holds(&client.remote, folder.confirmed_items()?, |id| Ok(folder.confirmed_path(id)?))
}

fn expect_holds(
    top: &Path,
    items: BTreeMap<u64, Item>,
    path: impl Fn(u64) -> Result<Option<String>>,
) -> Result<()> {
    let (mut known, mut found) = (BTreeMap::new(), BTreeMap::new());
    for (id, item) in items {
        known.insert(PathBuf::from(path(id)?.unwrap()), item.kind);
    }
    for (path, contents) in scan(top)? {
        found.insert(
            path,
            contents.map_or(Kind::Folder, |text| Kind::File(digest(text.as_bytes()))),
        );
    }
    assert_eq!(known, found, "the library is wrong about {}", top.display());
    Ok(())
}

pub fn random_path(dice: &mut Dice) -> String {
    let names = (0..=dice.below(3)).map(|_| ["a", "b", "c"][dice.below(3) as usize]);
    names.collect::<Vec<_>>().join("/")
}

/// The disk refuses many random edits, but the library has to accept all that the disk does.
pub fn expect_only_the_disk_refuses(outcome: Result<()>) {
    if let Err(error) = outcome {
        assert!(error.is::<std::io::Error>(), "{error}");
    }
}

pub fn edit_at_random(client: &mut Client, dice: &mut Dice) {
    for _ in 0..dice.below(25) {
        let path = random_path(dice);
        expect_only_the_disk_refuses(match dice.below(12) {
            0..=2 => client.make_folder(&path),
            3..=4 => client.save(&path, &dice.below(3).to_string()),
            5..=10 => client.rename(&path, &random_path(dice)),
            _ => client.remove(&path),
        });
    }
}
