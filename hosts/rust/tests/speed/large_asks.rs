//! Asking for work in large folders, and along long chains.

use std::collections::HashSet;

use mirror::Result;
use stet_pending::{Case, Item, Job, Kind, Operation, SyncedFolder, ROOT};

use crate::helpers::items::{file, folder, Items};
use crate::helpers::jobs::{digest, keep_under_way, succeed, Ask, Order};
use crate::helpers::timer::Timer;

/// Each of these syncs takes a few seconds. Going through the folder at each ask would take hours.
const SECONDS_PER_SYNC: u64 = 60;

/// Keeps up to eight under way, and returns how many there were.
fn work(
    title: &str,
    synced: &mut SyncedFolder,
    report: impl FnMut(&mut SyncedFolder, &Job) -> Result<()>,
) -> Result<usize> {
    let timer = Timer::seconds(SECONDS_PER_SYNC);
    let count = keep_under_way(synced, Ask::UpTo(8), Order::OldestFirst, &timer, report)
        .map_err(|error| format!("{title}: {error}"))?;
    timer.finish(&format!("{title}, {count} operations"))?;
    Ok(count)
}

fn sync(title: &str, before: &Items, after: &Items) -> Result<usize> {
    let mut synced = SyncedFolder::restore(before, after)?;
    let count = work(title, &mut synced, succeed)?;
    assert!(synced.is_synced()?);
    Ok(count)
}

fn short_of_room(before: &Items, after: &Items) -> Result<SyncedFolder> {
    let mut synced = SyncedFolder::restore(before, after)?;
    synced.set_short_of_room(true)?;
    Ok(synced)
}

fn sync_while_short(title: &str, before: &Items, after: &Items) -> Result<usize> {
    let mut synced = short_of_room(before, after)?;
    let count = work(&format!("{title}, short of room"), &mut synced, succeed)?;
    assert!(synced.is_synced()?);
    Ok(count)
}

fn a_million_files() -> Items {
    let mut items: Items = (1..=1000).map(|id| (id, folder(ROOT, id))).collect();
    items.extend((2000..1_002_000).map(|id| (id, file(1 + id % 1000, id))));
    items
}

#[test]
fn a_million_new_files_in_a_thousand_new_folders() -> Result<()> {
    assert_eq!(sync("a million files", &Items::new(), &a_million_files())?, 1_001_000);
    Ok(())
}

#[test]
fn a_million_creates_that_all_fail() -> Result<()> {
    let mut synced = SyncedFolder::restore(&Items::new(), &a_million_files())?;
    let count =
        work("a million failures", &mut synced, |synced, job| match digest(&job.operation) {
            Some(_) => Ok(synced.report_failed(job.number)?),
            None => succeed(synced, job),
        })?;
    assert_eq!((count, synced.set_aside()?.len()), (1_001_000, 1_000_000));

    synced.retry_all()?;
    assert_eq!(work("a million retries", &mut synced, succeed)?, 1_000_000);
    assert!(synced.is_synced()?);
    Ok(())
}

const COUNT: u64 = 100_000;

/// Files 10 and up, in one folder, each named for a number.
fn files(parent: u64, name: impl Fn(u64) -> u64) -> Items {
    (0..COUNT).map(|n| (n + 10, file(parent, name(n)))).collect()
}

fn with(mut items: Items, more: impl IntoIterator<Item = (u64, Item)>) -> Items {
    items.extend(more);
    items
}

fn rewritten(items: Items) -> Items {
    let rewrite = |item: Item| match item.kind {
        Kind::File(_) => Item { kind: Kind::File("new".into()), ..item },
        Kind::Folder => item,
    };
    items.into_iter().map(|(id, item)| (id, rewrite(item))).collect()
}

#[test]
fn long_chains_and_many_cycles() -> Result<()> {
    let (before, ring) = (files(ROOT, |n| n), files(ROOT, |n| (n + 1) % COUNT));
    assert_eq!(sync("one chain", &before, &files(ROOT, |n| n + 1))?, 100_000);
    assert_eq!(sync("one ring", &before, &ring)?, 100_001);
    assert_eq!(sync("one ring, all written", &before, &rewritten(ring))?, 200_001);
    assert_eq!(sync("swapped pairs", &before, &files(ROOT, |n| n ^ 1))?, 150_000);
    Ok(())
}

#[test]
fn a_folder_that_is_replaced_once_all_its_files_have_left() -> Result<()> {
    let before = with(files(1, |n| n), [(1, folder(ROOT, "photos"))]);
    let after = with(files(2, |n| n), [(2, folder(ROOT, "photos"))]);
    assert_eq!(sync("all rescued", &before, &after)?, 100_003);
    Ok(())
}

#[test]
fn deep_folders() -> Result<()> {
    const DEPTH: u64 = 2_000;
    let nested = |name| (1..=DEPTH).map(|id| (id, folder(id - 1, name))).collect();
    let inverted = (1..=DEPTH).map(|id| (id, folder((id + 1) % (DEPTH + 1), "a"))).collect();
    assert_eq!(sync("nested creates", &Items::new(), &nested("a"))?, 2_000);
    assert_eq!(sync("nested renames", &nested("a"), &nested("b"))?, 2_000);
    assert!(sync("inside out", &nested("a"), &inverted)? <= 2 * 2_000);
    Ok(())
}

/// A folder's move or delete fails 100,000 times, and is retried each time.
#[test]
fn a_retry_does_not_go_through_the_folder_again() -> Result<()> {
    let before = with(files(1, |n| n), [(1, folder(ROOT, "old"))]);
    let (moved, gone) = (with(rewritten(before.clone()), [(1, folder(ROOT, "new"))]), Items::new());
    for (after, is_short) in [(&moved, false), (&gone, false), (&moved, true), (&gone, true)] {
        let (mut synced, mut failures) = (SyncedFolder::restore(&before, after)?, 0);
        synced.set_short_of_room(is_short)?;
        work("retries", &mut synced, |synced, job| {
            if digest(&job.operation).is_some() || failures == COUNT {
                return succeed(synced, job);
            }
            failures += 1;
            synced.report_failed(job.number)?;
            Ok(synced.retry_all()?)
        })?;
        assert!(synced.is_synced()?);
    }
    Ok(())
}

/// Every file has an operation under way when a restart finds that none of them is wanted.
#[test]
fn reports_on_needless_operations_do_not_go_through_the_folder_again() -> Result<()> {
    let empty = Items::from([(1, folder(ROOT, "photos"))]);
    let full = |name: fn(u64) -> u64| with(files(1, name), empty.clone());
    for (title, before, asked_for, after, expected) in [
        ("needless creates", empty.clone(), full(|n| n), Items::new(), 100_001),
        ("needless moves", full(|n| n), full(|n| n + COUNT), full(|n| n), 200_000),
        ("moves into a chain", full(|n| n), full(|n| n + COUNT), full(|n| n + COUNT + 1), 200_000),
        ("or the other way", full(|n| n), full(|n| n + COUNT + 1), full(|n| n + COUNT), 200_000),
    ] {
        let mut synced = SyncedFolder::restore(&before, &asked_for)?;
        assert_eq!(synced.ask_for_work(1_000_000)?.len(), 100_000);
        let (case, saved) = (Case::Sensitive, synced.saved_work()?);
        synced = SyncedFolder::restore_with_work(&before, &after, case, &saved)?;

        let timer = Timer::seconds(SECONDS_PER_SYNC);
        let count = keep_under_way(&mut synced, Ask::For(8), Order::OldestFirst, &timer, succeed)
            .map_err(|error| format!("{title}: {error}"))?;
        timer.finish(title)?;
        assert!(synced.is_synced()? && count == expected);
    }
    Ok(())
}

#[test]
fn half_a_million_deletes_make_room_for_as_many_files() -> Result<()> {
    const HALF: u64 = 500_000;
    let [before, after] =
        [1, HALF + 1].map(|from| (from..from + HALF).map(|id| (id, file(ROOT, id))));
    let (mut synced, mut deleted) = (short_of_room(&before.collect(), &after.collect())?, 0);
    let count = work("making room", &mut synced, |synced, job| {
        if let Operation::Delete { .. } = job.operation {
            assert!(synced.under_way()?.iter().all(|job| digest(&job.operation).is_none()));
            deleted += 1;
        } else {
            assert_eq!(deleted, HALF);
        }
        succeed(synced, job)
    })?;
    assert!(synced.is_synced()? && count == 1_000_000);
    Ok(())
}

/// Every delete and create fails once, and the client says each time that room is short.
#[test]
fn saying_it_again_does_not_go_through_the_folder_again() -> Result<()> {
    let after = (0..COUNT).map(|n| (n + 10 + COUNT, file(ROOT, n + COUNT))).collect();
    let (mut synced, mut failed) = (short_of_room(&files(ROOT, |n| n), &after)?, HashSet::new());
    let count = work("said again", &mut synced, |synced, job| {
        if !failed.insert(format!("{:?}", job.operation)) {
            return succeed(synced, job);
        }
        synced.report_failed(job.number)?;
        synced.set_short_of_room(true)?;
        Ok(synced.retry(&job.operation)?)
    })?;
    assert!(synced.is_synced()? && count == 400_000);
    Ok(())
}

#[test]
fn chains_and_rescues_while_room_is_short() -> Result<()> {
    let ring = rewritten(files(ROOT, |n| (n + 1) % COUNT));
    assert_eq!(sync_while_short("one ring, all written", &files(ROOT, |n| n), &ring)?, 200_001);

    let before = with(files(1, |n| n), [(1, folder(ROOT, "photos"))]);
    let after = with(rewritten(files(2, |n| n)), [(2, folder(ROOT, "photos"))]);
    assert_eq!(sync_while_short("all rescued and written", &before, &after)?, 200_003);

    // Each even file has to be deleted on its own, to give its id to a folder for the next.
    let gathered = |id: u64| if id % 2 == 0 { folder(ROOT, id) } else { file(id - 1, id) };
    let after = (10..COUNT + 10).map(|id| (id, gathered(id))).collect();
    assert_eq!(sync_while_short("ids taken by folders", &before, &after)?, 150_001);
    Ok(())
}

/// The folders are renamed one at a time, and the delete ends early on or after them all.
#[test]
fn files_that_wait_for_room_are_not_looked_at_for_each_folder_above_them() -> Result<()> {
    const DEPTH: u64 = 300;
    let nested = |name| (1..=DEPTH).map(move |id| (id, folder(id - 1, name)));
    let before = with(nested("a").collect(), [(DEPTH + 1, file(ROOT, "old"))]);
    let after = with(nested("b").collect(), (1_000..21_000).map(|id| (id, file(DEPTH, id))));
    assert_eq!(sync_while_short("a quick delete", &before, &after)?, 20_301);

    let mut synced = short_of_room(&before, &after)?;
    let (timer, delete) = (Timer::seconds(SECONDS_PER_SYNC), synced.ask_for_work(1)?.remove(0));
    while let Some(job) = synced.ask_for_work(7)?.pop() {
        succeed(&mut synced, &job)?;
        timer.check()?;
    }
    succeed(&mut synced, &delete)?;
    assert_eq!(work("a slow delete", &mut synced, succeed)?, 20_000);
    Ok(())
}
