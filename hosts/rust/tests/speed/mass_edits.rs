//! Edits to thousands of items at once, with progress shown, work under way or failures set aside.

use std::collections::VecDeque;
use std::ops::Range;

use mirror::Result;
use stet_pending::{Item, Kind, Operation, SyncedFolder, ROOT};

use crate::dice::Dice;
use crate::helpers::album::{Album, SIZE};
use crate::helpers::items::{file, folder, Items};
use crate::helpers::jobs::{keep_under_way, succeed, Ask, Order, ORDERS};
use crate::helpers::timer::{best_of_three, Timer};

/// A sync that shows its progress takes as long as about 5 restores, and one that compares the
/// trees each time, 100.
const RESTORES_TO_SHOW_PROGRESS: u32 = 30;

/// A session with two changes takes as long as up to 25, and one that's quadratic, hundreds.
const RESTORES_FOR_TWO_CHANGES: u32 = 80;

/// Allows so many restores of both trees and of a full album, since the trees may be nearly empty.
fn timer_for(synced: &SyncedFolder, restores: u32) -> Result<Timer> {
    let (confirmed, current) = (synced.confirmed_items()?, synced.current_items()?);
    let full: Items = (1..=SIZE).map(|id| (id, file(ROOT, id))).collect();
    let (timer, ()) = Timer::restores(restores, || {
        SyncedFolder::restore(&confirmed, &current)?;
        SyncedFolder::restore(&full, &full)?;
        Ok(())
    })?;
    Ok(timer)
}

/// Asks for eight at a time and fails them all, as when the laptop is offline. Returns what failed.
fn fail_all(synced: &mut SyncedFolder) -> Result<Vec<Operation>> {
    let mut failed = Vec::new();
    loop {
        let jobs = synced.ask_for_work(8)?;
        if jobs.is_empty() {
            return Ok(failed);
        }
        for job in jobs {
            synced.report_failed(job.number)?;
            failed.push(job.operation);
        }
    }
}

/// Returns edits that would make the folder like the album.
fn edits_for(synced: &SyncedFolder, album: &Album) -> Result<Vec<Operation>> {
    Ok(SyncedFolder::restore(&synced.current_items()?, &album.items)?.plan()?)
}

fn edit(synced: &mut SyncedFolder, change: &Operation) -> Result<()> {
    Ok(match change {
        Operation::Create { id, item: Item { parent, name, kind } } => match kind {
            Kind::Folder => synced.create_folder(*id, *parent, name),
            Kind::File(digest) => synced.create_file(*id, *parent, name, digest),
        },
        Operation::Move { id, parent, name } => synced.move_to(*id, *parent, name),
        Operation::Upload { id, digest } => synced.write(*id, digest),
        Operation::Delete { id } => synced.delete(*id),
    }?)
}

fn change(synced: &mut SyncedFolder, album: &mut Album, dice: &mut Dice) -> Result<()> {
    album.change(dice);
    edits_for(synced, album)?.iter().try_for_each(|change| edit(synced, change))
}

type Session = fn(&mut SyncedFolder, &mut Album, &mut Dice) -> Result<()>;

/// Runs a session on drawn albums that start out synced.
fn expect_quick(seeds: Range<u64>, session: Session) {
    for seed in seeds {
        best_of_three(|| {
            let mut dice = Dice(seed);
            let mut album = Album::draw(&mut dice);
            let mut synced = SyncedFolder::restore(&album.items, &album.items).unwrap();
            album.story.push("sync".into());
            session(&mut synced, &mut album, &mut dice)
                .map_err(|error| format!("seed {seed} ({}): {error}", album.story.join(", ")))?;
            assert!(synced.is_synced().unwrap(), "seed {seed}");
            Ok(())
        })
        .unwrap();
    }
}

#[test]
fn progress_is_shown_after_each_confirmation_or_report() -> Result<()> {
    const COUNT: u64 = 150_000;
    let items: Items = (1..=COUNT).map(|id| (id, file(ROOT, id))).collect();
    for runs_list in [true, false] {
        let (mut synced, timer) = (SyncedFolder::restore(&items, &items)?, Timer::seconds(5));
        for id in 1..=COUNT {
            synced.write(id, "new")?;
        }
        let list = if runs_list { synced.plan()? } else { Vec::new() };
        for done in 1..=COUNT {
            if runs_list {
                synced.confirm(&list[done as usize - 1])?;
            } else {
                let job = synced.ask_for_work(1)?.remove(0);
                succeed(&mut synced, &job)?;
            }
            assert_eq!(synced.is_synced()?, done == COUNT);
            timer.check()?;
        }
        timer.finish("showing progress")?;
    }
    Ok(())
}

#[test]
fn progress_can_be_shown_after_each_step_of_any_change() {
    expect_quick(0..40, |synced, album, dice| {
        album.change(dice);
        let edits = edits_for(synced, album)?;
        let timer = timer_for(synced, RESTORES_TO_SHOW_PROGRESS)?;
        let show_progress = |synced: &SyncedFolder, id: u64| {
            synced.is_synced()?;
            synced.is_uploaded(id)?;
            timer.check()
        };
        for (id, change) in (1..).zip(&edits) {
            edit(synced, change)?;
            show_progress(synced, id)?;
        }
        if dice.below(2) == 0 {
            for (id, operation) in (1..).zip(synced.plan()?) {
                synced.confirm(&operation)?;
                show_progress(synced, id)?;
            }
        }
        while let Some(job) = synced.ask_for_work(1)?.pop() {
            succeed(synced, &job)?;
            show_progress(synced, job.number)?;
        }
        (1..=SIZE).try_for_each(|id| show_progress(synced, id))
    });
}

const FILES: u64 = 60_000;

/// Folder 1 has the files 2 and up, each named for its id.
fn synced_folder_of_files() -> Result<SyncedFolder> {
    let mut items: Items = (2..FILES + 2).map(|id| (id, file(1, id))).collect();
    items.insert(1, folder(ROOT, "photos"));
    Ok(SyncedFolder::restore(&items, &items)?)
}

#[test]
fn a_folder_is_deleted_after_the_deletes_of_its_files_have_failed() -> Result<()> {
    let (mut synced, timer) = (synced_folder_of_files()?, Timer::seconds(5));
    for id in 2..FILES + 2 {
        synced.delete(id)?;
    }
    let deletes = fail_all(&mut synced)?;
    assert_eq!(deletes.len(), 60_000);
    synced.delete(1)?;
    assert_eq!(fail_all(&mut synced)?, [Operation::Delete { id: 1 }]);
    assert_eq!(synced.set_aside()?, [Operation::Delete { id: 1 }]);
    for delete in &deletes {
        synced.retry(delete)?;
        assert_eq!(synced.ask_for_work(8)?, []);
        timer.check()?;
    }
    timer.finish("failed deletes")
}

#[test]
fn a_folder_is_deleted_after_moves_to_temporary_names_have_failed_in_it() -> Result<()> {
    let (mut synced, timer) = (synced_folder_of_files()?, Timer::seconds(5));
    for id in 2..FILES / 2 + 2 {
        let other = FILES + 3 - id;
        synced.move_to(id, 1, "swap")?;
        synced.move_to(other, 1, &id.to_string())?;
        synced.move_to(id, 1, &other.to_string())?;
    }
    fail_all(&mut synced)?;
    let listed = synced.set_aside()?;
    assert_eq!(listed.len(), 30_000);
    assert!(listed.iter().all(|operation| matches!(operation, Operation::Move { .. })));
    synced.delete(1)?;
    assert_eq!(synced.set_aside()?, []);
    timer.finish("failed moves")
}

/// Each failure is retried with an ask after it, while the remote is back or is still away.
#[test]
fn failures_can_be_listed_and_retried_after_any_change() {
    expect_quick(0..150, |synced, album, dice| {
        change(synced, album, dice)?;
        synced.set_short_of_room(dice.below(4) == 0)?;
        let mut failed = VecDeque::from(fail_all(synced)?);
        album.story.push("fail".into());
        change(synced, album, dice)?;

        let (order, is_back) = (ORDERS[dice.below(4) as usize], dice.below(2) == 0);
        let timer = timer_for(synced, RESTORES_FOR_TWO_CHANGES)?;
        album.story.push(format!("retry {order:?}"));
        fail_all(synced)?;
        synced.set_aside()?;
        while let Some(operation) = order.take(&mut failed, dice) {
            synced.retry(&operation)?;
            for job in synced.ask_for_work(8)? {
                match is_back {
                    true => succeed(synced, &job)?,
                    false => synced.report_failed(job.number)?,
                }
            }
            timer.check()?;
        }
        synced.retry_all()?;
        while let Some(job) = synced.ask_for_work(1)?.pop() {
            succeed(synced, &job)?;
        }
        timer.check()
    });
}

#[test]
fn failed_moves_to_temporary_names_are_retried_once_their_files_are_on_one_ring() -> Result<()> {
    let named = |name: fn(u64) -> u64| (0..FILES).map(|n| (n + 1, file(ROOT, name(n)))).collect();
    let (swapped, ring): (Items, Items) = (named(|n| n ^ 1), named(|n| (n + 1) % FILES));
    let (mut synced, timer) = (SyncedFolder::restore(&named(|n| n), &swapped)?, Timer::seconds(5));
    let moves = fail_all(&mut synced)?;
    for change in SyncedFolder::restore(&swapped, &ring)?.plan()? {
        edit(&mut synced, &change)?;
    }
    assert_eq!(synced.set_aside()?.len(), 30_000);
    for (left, operation) in moves.iter().enumerate().rev() {
        synced.retry(operation)?;
        assert_eq!(synced.ask_for_work(8)?.len(), usize::from(left == 0));
        timer.check()?;
    }
    timer.finish("one ring")
}

#[test]
fn folders_are_renumbered_while_their_creates_are_under_way() -> Result<()> {
    const COUNT: u64 = 30_000;
    for order in ORDERS {
        let (mut synced, timer) = (SyncedFolder::new()?, Timer::seconds(5));
        for id in 1..=COUNT {
            synced.create_folder(id, ROOT, &id.to_string())?;
        }
        let batch = Ask::UpTo(synced.ask_for_work(30_000)?.len());
        for id in 1..=COUNT {
            synced.move_to(id, ROOT, &(id - 1).to_string())?;
        }
        assert_eq!(keep_under_way(&mut synced, batch, order, &timer, succeed)?, 60_000);
        assert!(synced.is_synced()?);
        timer.finish(&format!("renumbered folders, {order:?}"))?;
    }
    Ok(())
}

#[test]
fn files_are_renumbered_while_they_are_being_moved_out_of_a_deleted_folder() -> Result<()> {
    let (mut synced, timer) = (synced_folder_of_files()?, Timer::seconds(5));
    let rename = |synced: &mut SyncedFolder, less: u64| {
        (2..FILES + 2).try_for_each(|id| synced.move_to(id, ROOT, &(id - less).to_string()))
    };
    rename(&mut synced, 0)?;
    synced.delete(1)?;
    let batch = Ask::UpTo(synced.ask_for_work(60_000)?.len());
    rename(&mut synced, 1)?;
    assert_eq!(keep_under_way(&mut synced, batch, Order::OldestFirst, &timer, succeed)?, 120_001);
    timer.finish("renumbered while moved out")
}

#[test]
fn any_change_can_be_made_while_a_large_batch_is_under_way() {
    expect_quick(0..150, |synced, album, dice| {
        change(synced, album, dice)?;
        synced.set_short_of_room(dice.below(4) == 0)?;

        // The large batch may have to wait for a folder or two.
        let mut batch = synced.ask_for_work(SIZE as usize)?;
        for _ in 0..2 {
            if batch.len() > 2 {
                break;
            }
            batch.iter().try_for_each(|job| succeed(synced, job))?;
            batch = synced.ask_for_work(SIZE as usize)?;
        }
        album.story.push(format!("ask for {}", batch.len()));
        change(synced, album, dice)?;

        let order = ORDERS[dice.below(4) as usize];
        album.story.push(format!("report {order:?}"));
        let timer = timer_for(synced, RESTORES_FOR_TWO_CHANGES)?;
        keep_under_way(synced, Ask::UpTo(batch.len().max(1)), order, &timer, succeed).map(drop)
    });
}
