//! Runs the client on real directories, so that the file system judges each operation.

mod dice;

use std::collections::BTreeMap;
use std::fs;
use std::path::{Path, PathBuf};

use dice::Dice;
use mirror::{Client, Result};
use stet_pending::{stet, Refusal, ROOT};

/// Each path under a directory, with the contents of those that are files.
fn scan(top: &Path) -> Result<BTreeMap<PathBuf, Option<String>>> {
    let (mut found, mut folders) = (BTreeMap::new(), vec![top.to_path_buf()]);
    while let Some(folder) = folders.pop() {
        for entry in fs::read_dir(folder)? {
            let path = entry?.path();
            let contents = if path.is_dir() { None } else { Some(fs::read_to_string(&path)?) };
            found.insert(path.strip_prefix(top)?.to_path_buf(), contents);
            if path.is_dir() {
                folders.push(path);
            }
        }
    }
    Ok(found)
}

#[test]
fn a_file_that_is_saved_during_its_upload_is_uploaded_again() -> Result<()> {
    let mut client = Client::new()?;
    client.save("notes", "one")?;
    let done = client.send(&client.folder.plan()?[0])?.unwrap();
    client.save("notes", "two")?;
    client.folder.confirm(&done)?;
    assert_eq!(client.sync()?, ["upload notes"]);
    assert_eq!(fs::read_to_string(client.remote.join("notes"))?, "two");
    Ok(())
}

#[test]
fn contents_that_were_sent_by_chance_are_not_taken_for_the_planned_ones() -> Result<()> {
    let mut client = Client::new()?;
    client.save("notes", "one")?;
    let plan = client.folder.plan()?;
    client.save("notes", "two")?;
    let done = client.send(&plan[0])?.unwrap();
    client.save("notes", "one")?;
    client.folder.confirm(&done)?;
    assert_eq!(client.sync()?, ["upload notes"]);
    assert_eq!(fs::read_to_string(client.remote.join("notes"))?, "one");
    Ok(())
}

#[test]
fn a_refusal_is_an_error_that_leaves_the_folder_usable() -> Result<()> {
    let mut client = Client::new()?;
    client.folder.create_folder(1, ROOT, "docs")?;
    let error = client.folder.create_file(2, ROOT, "docs", "v1").unwrap_err();
    assert!(matches!(error, stet::Error::Failed(Refusal::NameTaken { holder: 1, .. })));
    assert_eq!(error.to_string(), "item 1 already has the name \"docs\"");
    assert_eq!(client.sync()?, ["create docs"]);
    Ok(())
}

fn random_path(dice: &mut Dice) -> String {
    let names = (0..=dice.below(3)).map(|_| ["a", "b", "c"][dice.below(3) as usize]);
    names.collect::<Vec<_>>().join("/")
}

/// The disk refuses many random edits, but the library has to accept all that the disk does.
fn expect_only_the_disk_refuses(outcome: Result<()>) {
    if let Err(error) = outcome {
        assert!(error.is::<std::io::Error>(), "{error}");
    }
}

fn edit_at_random(client: &mut Client, dice: &mut Dice) {
    for _ in 0..dice.below(25) {
        let path = random_path(dice);
        expect_only_the_disk_refuses(match dice.below(12) {
            0..=2 => client.make_folder(&path),
            3..=4 => client.save(&path, &dice.below(3).to_string()),
            5..=10 => client.rename(&path, &random_path(dice)),
            _ => client.remove(&path),
        });
    }
}

#[test]
fn the_remote_catches_up_with_edits_that_were_made_during_a_sync() -> Result<()> {
    let (mut client, mut dice) = (Client::new()?, Dice(1));
    for _ in 0..300 {
        edit_at_random(&mut client, &mut dice);
        for operation in client.folder.plan()? {
            edit_at_random(&mut client, &mut dice);
            let Some(done) = client.send(&operation)? else { break };
            edit_at_random(&mut client, &mut dice);
            client.folder.confirm(&done)?;
        }
        client.sync()?;
        assert_eq!(scan(&client.remote)?, scan(&client.local)?);
        assert!(client.folder.is_synced()?);
    }
    Ok(())
}

/// A disk such as ext4 gives a freed inode number to the next item that's made. That may be
/// another test's, so this tries several times.
#[test]
fn a_new_item_is_not_taken_for_a_deleted_one() -> Result<()> {
    for _ in 0..20 {
        let mut client = Client::new()?;
        client.make_folder("private")?;
        client.save("private/diary", "a secret")?;
        client.sync()?;
        client.remove("private")?;
        client.make_folder("public")?;
        client.save("public/hello", "hi")?;
        assert_eq!(client.sync()?, ["create public", "create public/hello", "delete private"]);
    }
    Ok(())
}

/// Each file holds its own path, and nothing is ever moved.
#[test]
fn contents_never_turn_up_where_they_were_not_put() -> Result<()> {
    let (mut client, mut dice) = (Client::new()?, Dice(2));
    let mut edit_in_place = |client: &mut Client| {
        for _ in 0..dice.below(8) {
            let path = random_path(&mut dice);
            expect_only_the_disk_refuses(match dice.below(4) {
                0 => client.make_folder(&path),
                1..=2 => client.save(&path, &format!("{path} {}", dice.below(3))),
                _ => client.remove(&path),
            });
        }
    };
    for _ in 0..300 {
        edit_in_place(&mut client);
        for operation in client.folder.plan()? {
            edit_in_place(&mut client);
            let Some(done) = client.send(&operation)? else { break };
            client.folder.confirm(&done)?;
            for (path, contents) in scan(&client.remote)? {
                let Some(contents) = contents else { continue };
                assert_eq!(contents.split(' ').next(), path.to_str());
            }
        }
    }
    Ok(())
}
