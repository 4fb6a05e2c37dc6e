//! Runs README.md's client for a full remote. test/hosts.sh cuts that out, and puts it beside this.

mod dice;

use std::cell::RefCell;
use std::collections::BTreeMap;

use dice::Dice;

thread_local! {
    static PRINTED: RefCell<Vec<String>> = RefCell::default();
}

macro_rules! println {
    ($($words:tt)*) => { PRINTED.with_borrow_mut(|lines| lines.push(format!($($words)*))) };
}

include!("client.rs");

const STILL_FULL: &str = "The remote is still full.";

/// Syncs, and returns the lines that say what changed on the remote or that it's still full.
fn sync_and_listen(folder: &mut SyncedFolder, room: &mut u32) -> Result<Vec<String>> {
    sync(folder, room)?;
    Ok(PRINTED.take().into_iter().filter(|line| !line.starts_with("no room for")).collect())
}

/// The remote has file 1, and no room for more.
fn full_remote() -> Result<(SyncedFolder, u32)> {
    let (mut folder, mut room) = (SyncedFolder::new()?, 1);
    folder.create_file(1, ROOT, "video", "v1")?;
    assert_eq!(sync_and_listen(&mut folder, &mut room)?, ["sent video"]);
    Ok((folder, room))
}

fn delete_makes_room_after(idle_syncs: u32) -> Result<()> {
    let (mut folder, mut room) = full_remote()?;
    folder.create_file(2, ROOT, "photo", "v1")?;
    for _ in 0..=idle_syncs {
        assert_eq!(sync_and_listen(&mut folder, &mut room)?, [STILL_FULL]);
    }
    folder.delete(1)?;
    assert_eq!(sync_and_listen(&mut folder, &mut room)?, ["deleted 1", "sent photo"]);
    assert!(folder.is_synced()?);
    Ok(())
}

#[test]
fn a_delete_makes_room_for_a_file_that_was_refused() -> Result<()> {
    delete_makes_room_after(0)
}

#[test]
fn so_it_does_after_syncs_that_had_nothing_new() -> Result<()> {
    delete_makes_room_after(2)
}

#[test]
fn room_that_is_bought_is_used_without_an_edit() -> Result<()> {
    let (mut folder, mut room) = full_remote()?;
    folder.create_file(2, ROOT, "photo", "v1")?;
    folder.create_file(3, ROOT, "song", "v1")?;
    assert_eq!(sync_and_listen(&mut folder, &mut room)?, [STILL_FULL]);
    room += 1;
    assert_eq!(sync_and_listen(&mut folder, &mut room)?, ["sent photo", STILL_FULL]);
    folder.delete(1)?;
    assert_eq!(sync_and_listen(&mut folder, &mut room)?, ["deleted 1", "sent song"]);
    assert!(folder.is_synced()?);
    Ok(())
}

#[test]
fn a_deleted_folder_makes_room_once_the_file_that_stays_has_left_it() -> Result<()> {
    let (mut folder, mut room) = (SyncedFolder::new()?, 2);
    folder.create_folder(1, ROOT, "old")?;
    folder.create_file(2, 1, "kept", "v1")?;
    folder.create_file(3, 1, "dropped", "v1")?;
    assert_eq!(sync_and_listen(&mut folder, &mut room)?, ["sent kept", "sent dropped"]);

    folder.move_to(2, ROOT, "kept")?;
    folder.delete(1)?;
    folder.create_file(4, ROOT, "photo", "v1")?;
    folder.create_file(5, ROOT, "song", "v1")?;
    assert_eq!(sync_and_listen(&mut folder, &mut room)?, ["deleted 1", "sent song", STILL_FULL]);
    let item = folder.current_items()?[&4].clone();
    assert_eq!(folder.set_aside()?, [Operation::Create { id: 4, item }]);
    Ok(())
}

/// Many of these don't fit the folder, and are refused. Files have odd ids.
fn edit_at_random(folder: &mut SyncedFolder, dice: &mut Dice) {
    for _ in 0..dice.below(4) * dice.below(8) {
        let (id, parent) = (1 + dice.below(12), 2 * dice.below(4));
        let (name, digest) = (dice.below(4).to_string(), dice.below(4).to_string());
        let _ = match dice.below(8) {
            0..=3 if id % 2 == 0 => folder.create_folder(id, parent, &name),
            0..=3 => folder.create_file(id, parent, &name, &digest),
            4..=5 => folder.move_to(id, parent, &name),
            6 => folder.write(id, &digest),
            _ => folder.delete(id),
        };
    }
}

fn count_files(items: &BTreeMap<u64, Item>) -> u32 {
    items.values().filter(|item| item.kind != Kind::Folder).count() as u32
}

#[test]
fn each_sync_leaves_only_what_does_not_fit_and_says_so() -> Result<()> {
    for seed in 0..5_000 {
        let (mut folder, mut dice) = (SyncedFolder::new()?, Dice(seed));
        for _ in 0..20 {
            edit_at_random(&mut folder, &mut dice);
            let mut room = dice.below(5).saturating_sub(2) as u32;
            let capacity = room + count_files(&folder.confirmed_items()?);
            let says_full = sync_and_listen(&mut folder, &mut room)?.contains(&STILL_FULL.into());

            let wanted = count_files(&folder.current_items()?);
            assert_eq!(says_full, wanted > capacity, "seed {seed}");
            assert_eq!(folder.is_synced()?, !says_full, "seed {seed}");
            assert_eq!(room, capacity.saturating_sub(wanted), "seed {seed}");
            assert_eq!(folder.plan()?.len() as u32, wanted.saturating_sub(capacity), "seed {seed}");
        }
    }
    Ok(())
}

/// The same client, on a remote whose room is in bytes. A file's digest is its size.
mod in_bytes {
    #![allow(dead_code)] // The example's own `main`.

    use std::collections::BTreeMap;

    use super::{edit_at_random, Dice, PRINTED, STILL_FULL};

    include!("client_without_send.rs");

    fn size_of(items: &BTreeMap<u64, Item>) -> u32 {
        let size = |item: &Item| match &item.kind {
            Kind::File(digest) => digest.parse().unwrap(),
            Kind::Folder => 0,
        };
        items.values().map(size).sum()
    }

    fn send(folder: &SyncedFolder, operation: &Operation, room: &mut u32) -> Result<bool> {
        let before = folder.confirmed_items()?;
        let mut remote = SyncedFolder::restore(&before, &before)?;
        remote.confirm(operation)?;
        let left = (*room + size_of(&before)).checked_sub(size_of(&remote.confirmed_items()?));
        *room = left.unwrap_or(*room);
        Ok(left.is_some())
    }

    #[test]
    fn a_file_that_shrinks_makes_room_too() -> Result<()> {
        for seed in 0..3_000 {
            let (mut folder, mut dice) = (SyncedFolder::new()?, Dice(seed));
            for _ in 0..20 {
                edit_at_random(&mut folder, &mut dice);
                let mut room = dice.below(8).saturating_sub(3) as u32;
                let capacity = room + size_of(&folder.confirmed_items()?);
                sync(&mut folder, &mut room)?;

                let fits = size_of(&folder.current_items()?) <= capacity;
                assert_eq!(folder.is_synced()?, fits, "seed {seed}");
                assert_eq!(PRINTED.take().contains(&STILL_FULL.into()), !fits, "seed {seed}");
                for operation in folder.plan()? {
                    assert!(!send(&folder, &operation, &mut room)?, "seed {seed}");
                }
            }
        }
        Ok(())
    }
}
