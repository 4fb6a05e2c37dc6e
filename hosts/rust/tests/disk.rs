//! Runs the client on real directories, so that the file system judges each operation.

mod common;
mod dice;

use std::fs;
use std::path::Path;

use common::{edit_at_random, expect_only_the_disk_refuses, expect_truthful, random_path, scan};
use dice::Dice;
use mirror::{Client, Result};
use stet_pending::{stet, Refusal, ROOT};

#[test]
fn a_file_that_is_saved_during_its_upload_is_uploaded_again() -> Result<()> {
    let mut client = Client::new()?;
    client.save("notes", "one")?;
    let done = client.send(&client.folder.plan()?[0])?.unwrap();
    client.save("notes", "two")?;
    client.folder.confirm(&done)?;
    assert_eq!(client.sync()?, ["upload notes"]);
    assert_eq!(fs::read_to_string(client.remote.join("notes"))?, "two");
    Ok(())
}

#[test]
fn contents_that_were_sent_by_chance_are_not_taken_for_the_planned_ones() -> Result<()> {
    let mut client = Client::new()?;
    client.save("notes", "one")?;
    let plan = client.folder.plan()?;
    client.save("notes", "two")?;
    let done = client.send(&plan[0])?.unwrap();
    client.save("notes", "one")?;
    client.folder.confirm(&done)?;
    assert_eq!(client.sync()?, ["upload notes"]);
    assert_eq!(fs::read_to_string(client.remote.join("notes"))?, "one");
    Ok(())
}

#[test]
fn a_refusal_is_an_error_that_leaves_the_folder_usable() -> Result<()> {
    let mut client = Client::new()?;
    client.folder.create_folder(1, ROOT, "docs")?;
    let error = client.folder.create_file(2, ROOT, "docs", "v1").unwrap_err();
    assert!(matches!(error, stet::Error::Failed(Refusal::NameTaken { holder: 1, .. })));
    assert_eq!(error.to_string(), "item 1 already has the name \"docs\"");
    assert_eq!(client.sync()?, ["create docs"]);
    Ok(())
}

#[test]
fn the_remote_catches_up_with_edits_that_were_made_during_a_sync() -> Result<()> {
    let (mut client, mut dice) = (Client::new()?, Dice(1));
    for _ in 0..300 {
        edit_at_random(&mut client, &mut dice);
        for operation in client.folder.plan()? {
            edit_at_random(&mut client, &mut dice);
            let Some(done) = client.send(&operation)? else { break };
            edit_at_random(&mut client, &mut dice);
            client.folder.confirm(&done)?;
        }
        expect_truthful(&client)?;
        client.sync()?;
        assert_eq!(scan(&client.remote)?, scan(&client.local)?);
        assert!(client.folder.is_synced()?);
    }
    Ok(())
}

/// A disk such as ext4 gives a freed inode number to the next item that's made. That may be
/// another test's, so this tries several times.
#[test]
fn a_new_item_is_not_taken_for_a_deleted_one() -> Result<()> {
    for _ in 0..20 {
        let mut client = Client::new()?;
        client.make_folder("private")?;
        client.save("private/diary", "a secret")?;
        client.sync()?;
        client.remove("private")?;
        client.make_folder("public")?;
        client.save("public/hello", "hi")?;
        assert_eq!(client.sync()?, ["create public", "create public/hello", "delete private"]);
    }
    Ok(())
}

/// Each file holds its own path, and nothing is ever moved.
#[test]
fn contents_never_turn_up_where_they_were_not_put() -> Result<()> {
    let (mut client, mut dice) = (Client::new()?, Dice(2));
    let mut edit_in_place = |client: &mut Client| {
        for _ in 0..dice.below(8) {
            let path = random_path(&mut dice);
            expect_only_the_disk_refuses(match dice.below(4) {
                0 => client.make_folder(&path),
                1..=2 => client.save(&path, &format!("{path} {}", dice.below(3))),
                _ => client.remove(&path),
            });
        }
    };
    for _ in 0..300 {
        edit_in_place(&mut client);
        for operation in client.folder.plan()? {
            edit_in_place(&mut client);
            let Some(done) = client.send(&operation)? else { break };
            client.folder.confirm(&done)?;
            for (path, contents) in scan(&client.remote)? {
                let Some(contents) = contents else { continue };
                assert_eq!(contents.split(' ').next(), path.to_str());
            }
        }
    }
    Ok(())
}

#[test]
fn an_edit_at_an_odd_path_is_refused_before_the_disk_changes() -> Result<()> {
    let mut client = Client::new()?;
    client.save("notes", "one")?;
    client.sync()?;
    assert!(client.make_folder("docs/").is_err());
    assert!(client.remove("../remote/notes").is_err());
    assert!(client.save("../remote/stray", "two").is_err());
    let expected = [("notes".into(), Some("one".into()))].into();
    assert_eq!([&scan(&client.local)?, &scan(&client.remote)?], [&expected, &expected]);
    Ok(())
}

/// These paths all stay within the client's two directories, so that a bug can't harm the machine.
fn oddly_spelled_path(dice: &mut Dice, remote: &Path) -> String {
    let path = random_path(dice);
    match dice.below(20) {
        0 => String::new(),
        1 => format!("{path}/"),
        2 => format!("{path}/."),
        3 => format!("{path}/.."),
        4 => format!("./{path}"),
        5 => format!("../local/{path}"),
        6 => format!("../remote/{path}"),
        7 => format!("{}/{path}", remote.display()),
        8 => path.replace('/', "//"),
        _ => path,
    }
}

#[test]
fn the_library_is_never_misled_by_how_a_path_is_spelled() -> Result<()> {
    let (mut client, mut dice) = (Client::new()?, Dice(4));
    for _ in 0..5_000 {
        let [path, other] = [(); 2].map(|_| oddly_spelled_path(&mut dice, &client.remote));
        let _ = match dice.below(8) {
            0..=1 => client.make_folder(&path),
            2..=3 => client.save(&path, &other),
            4..=5 => client.rename(&path, &other),
            6 => client.remove(&path),
            _ => Ok(drop(client.sync()?)),
        };
        expect_truthful(&client)?;
    }
    Ok(())
}

#[test]
fn threads_bring_the_remote_up_to_date_while_edits_go_on() -> Result<()> {
    let (mut client, mut dice) = (Client::new()?, Dice(5));
    let mut operations = 0;
    for _ in 0..300 {
        edit_at_random(&mut client, &mut dice);
        let mut bursts = dice.below(10);
        let log = client.sync_side_by_side(8, |client| {
            if bursts > 0 {
                bursts -= 1;
                edit_at_random(client, &mut dice);
            }
        })?;
        assert!(log.iter().all(|line| !line.starts_with("couldn't")), "{log:?}");
        assert!(client.folder.is_synced()?);
        assert_eq!(scan(&client.remote)?, scan(&client.local)?);
        expect_truthful(&client)?;
        operations += log.len();
    }
    assert!(operations > 1_000);
    Ok(())
}

#[test]
fn an_operation_that_the_remote_refuses_holds_up_no_other() -> Result<()> {
    let mut client = Client::new()?;
    for name in ["a", "b", "c"] {
        client.save(name, "mine")?;
    }
    fs::write(client.remote.join("a"), "in the way")?;
    client.sync_side_by_side(2, |_| {})?;
    assert_eq!(client.folder.set_aside()?.len(), 1);
    assert_eq!(scan(&client.remote)?.len(), 3);

    fs::remove_file(client.remote.join("a"))?;
    assert!(client.sync_side_by_side(2, |_| {})?.is_empty());
    client.folder.retry_all()?;
    assert_eq!(client.sync_side_by_side(2, |_| {})?, ["create a"]);
    assert!(client.folder.is_synced()?);
    Ok(())
}

/// This stops compiling if `Refusal` gains a case, and so would a client that's written this way.
#[test]
fn a_plain_confirmation_is_refused_with_a_reason_that_older_clients_know() -> Result<()> {
    let mut client = Client::new()?;
    client.save("notes", "one")?;
    let job = client.folder.ask_for_work(1)?.remove(0);
    let Err(stet::Error::Failed(refusal)) = client.folder.confirm(&job.operation) else {
        panic!("the confirmation wasn't refused");
    };
    match refusal {
        Refusal::IdInUse(id) => assert_eq!(id, 1),
        Refusal::NoSuchItem(_)
        | Refusal::NoSuchFile(_)
        | Refusal::NoSuchFolder(_)
        | Refusal::InvalidName(_)
        | Refusal::NameTaken { .. }
        | Refusal::InsideItself(_) => panic!("{refusal}"),
    }
    Ok(())
}
