//! Runs README.md's client for a full remote. test/hosts.sh cuts that out, and puts it beside this.

use std::cell::RefCell;

thread_local! {
    static PRINTED: RefCell<Vec<String>> = RefCell::default();
}

macro_rules! println {
    ($($words:tt)*) => { PRINTED.with_borrow_mut(|lines| lines.push(format!($($words)*))) };
}

include!("client.rs");

const STILL_FULL: &str = "The remote is still full.";

/// Syncs, and returns the lines that say what changed on the remote or that it's still full.
fn sync_and_listen(folder: &mut SyncedFolder, room: &mut u32) -> Result<Vec<String>> {
    sync(folder, room)?;
    Ok(PRINTED.take().into_iter().filter(|line| !line.starts_with("no room for")).collect())
}

/// The remote has file 1, and no room for more.
fn full_remote() -> Result<(SyncedFolder, u32)> {
    let (mut folder, mut room) = (SyncedFolder::new()?, 1);
    folder.create_file(1, ROOT, "video", "v1")?;
    assert_eq!(sync_and_listen(&mut folder, &mut room)?, ["sent video"]);
    Ok((folder, room))
}

fn delete_makes_room_after(idle_syncs: u32) -> Result<()> {
    let (mut folder, mut room) = full_remote()?;
    folder.create_file(2, ROOT, "photo", "v1")?;
    for _ in 0..=idle_syncs {
        assert_eq!(sync_and_listen(&mut folder, &mut room)?, [STILL_FULL]);
    }
    folder.delete(1)?;
    assert_eq!(sync_and_listen(&mut folder, &mut room)?, ["deleted 1", "sent photo"]);
    assert!(folder.is_synced()?);
    Ok(())
}

#[test]
fn a_delete_makes_room_for_a_file_that_was_refused() -> Result<()> {
    delete_makes_room_after(0)
}

#[test]
fn so_it_does_after_syncs_that_had_nothing_new() -> Result<()> {
    delete_makes_room_after(2)
}

#[test]
fn room_that_is_bought_is_used_without_an_edit() -> Result<()> {
    let (mut folder, mut room) = full_remote()?;
    folder.create_file(2, ROOT, "photo", "v1")?;
    folder.create_file(3, ROOT, "song", "v1")?;
    assert_eq!(sync_and_listen(&mut folder, &mut room)?, [STILL_FULL]);
    room += 1;
    assert_eq!(sync_and_listen(&mut folder, &mut room)?, ["sent photo", STILL_FULL]);
    folder.delete(1)?;
    assert_eq!(sync_and_listen(&mut folder, &mut room)?, ["deleted 1", "sent song"]);
    assert!(folder.is_synced()?);
    Ok(())
}
