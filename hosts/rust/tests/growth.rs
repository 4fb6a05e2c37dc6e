//! The time to plan, or to hand out all the work, should grow with the number of items, and not
//! with its square.

mod dice;

use std::collections::{BTreeMap, VecDeque};
use std::ops::Range;
use std::time::Instant;

use dice::Dice;
use mirror::Result;
use stet_pending::{Item, Kind, SyncedFolder, ROOT};

type Items = BTreeMap<u64, Item>;

fn folder(parent: u64, name: impl ToString) -> Item {
    Item { parent, name: name.to_string(), kind: Kind::Folder }
}

/// A plan usually costs 2 to 5.
const MOST_COST: f64 = 20.0;

/// All the asks and reports of a sync usually cost 7 to 20.
const MOST_COST_OF_WORK: f64 = 80.0;

/// Returns how many times as long a job takes as `restore`, which visits each item once. That's
/// much the same on any machine. A high cost is measured up to three times, in case it was busy.
fn cost_of(
    job: fn(&mut SyncedFolder) -> Result<()>,
    before: &Items,
    after: &Items,
    most: f64,
) -> Result<f64> {
    let mut cost = f64::MAX;
    for _ in 0..3 {
        let start = Instant::now();
        let mut synced = SyncedFolder::restore(before, after)?;
        let restoring = start.elapsed();
        job(&mut synced)?;
        cost = cost.min((start.elapsed() - restoring).div_duration_f64(restoring));
        if cost < most {
            break;
        }
    }
    Ok(cost)
}

/// Keeps up to 64 operations under way, and asks again after each report.
fn work(synced: &mut SyncedFolder) -> Result<()> {
    let mut jobs = VecDeque::from(synced.ask_for_work(64)?);
    while let Some(job) = jobs.pop_front() {
        synced.report_done(job.number, None)?;
        jobs.extend(synced.ask_for_work(64 - jobs.len())?);
    }
    assert!(synced.is_synced()?);
    Ok(())
}

type Check = fn(&str, &Items, &Items) -> Result<()>;

fn expect_quick_plan(title: &str, before: &Items, after: &Items) -> Result<()> {
    let cost = cost_of(|synced| Ok(drop(synced.plan()?)), before, after, MOST_COST)?;
    assert!(cost < MOST_COST, "with {title}, the plan cost {cost:.0}");
    Ok(())
}

fn expect_quick_work(title: &str, before: &Items, after: &Items) -> Result<()> {
    let cost = cost_of(work, before, after, MOST_COST_OF_WORK)?;
    assert!(cost < MOST_COST_OF_WORK, "with {title}, the work cost {cost:.0}");
    Ok(())
}

fn expect_quick_work_while_short(title: &str, before: &Items, after: &Items) -> Result<()> {
    let job = |synced: &mut SyncedFolder| {
        synced.set_short_of_room(true)?;
        work(synced)
    };
    let cost = cost_of(job, before, after, MOST_COST_OF_WORK)?;
    assert!(cost < MOST_COST_OF_WORK, "with {title} and no room, the work cost {cost:.0}");
    Ok(())
}

/// Each numbered folder changes places with its subfolder, which takes the next number. Inside,
/// two items are gathered into a new folder that takes the name of one of them.
#[test]
fn a_chain_of_folders_that_are_each_turned_inside_out() -> Result<()> {
    let (mut before, mut after) = (Items::new(), Items::new());
    for number in 0..16_000 {
        let [outer, inner, a, b, new] = [1, 2, 3, 4, 5].map(|id| 5 * number + id);
        before.extend([(outer, folder(ROOT, number)), (inner, folder(outer, "inner"))]);
        before.extend([(a, folder(inner, "a")), (b, folder(inner, "b"))]);
        after.extend([(inner, folder(ROOT, number + 1)), (outer, folder(inner, "a"))]);
        after.extend([(new, folder(inner, "b")), (a, folder(new, "a")), (b, folder(new, "b"))]);
    }
    expect_quick_plan("this chain", &before, &after)?;
    expect_quick_work("this chain", &before, &after)
}

const PATTERN_SIZE: u64 = 8;

/// Draws a tree of the items 1 to `PATTERN_SIZE`, with `top` and then `second` at its top. Each
/// folder has only two names to offer, so that items often need each other's.
fn random_pattern(dice: &mut Dice, top: u64, second: u64) -> Items {
    let mut items = Items::from([(top, folder(ROOT, "")), (second, folder(top, "a"))]);
    let mut free = vec![(top, "b"), (second, "a"), (second, "b")];
    let mut ids: Vec<u64> = (1..=PATTERN_SIZE).filter(|id| !items.contains_key(id)).collect();
    while ids.len() > 1 {
        let id = ids.swap_remove(dice.below(ids.len() as u64) as usize);
        let (parent, name) = free.swap_remove(dice.below(free.len().min(3) as u64) as usize);
        items.insert(id, folder(parent, name));
        free.extend([(id, "a"), (id, "b")]);
    }
    items
}

/// Puts copies of a pattern side by side, and names the top of each for its number.
fn repeat(pattern: &Items, copies: u64, name: impl Fn(u64) -> u64) -> Items {
    let mut items = Items::new();
    for number in 0..copies {
        let offset = number * PATTERN_SIZE;
        items.extend(pattern.iter().map(|(id, item)| match item.parent {
            ROOT => (id + offset, folder(ROOT, name(number))),
            parent => (id + offset, folder(parent + offset, &item.name)),
        }));
    }
    items
}

/// Each copy needs the name of the next, so whatever a pattern waits for is on one long chain.
fn repeat_small_changes(seeds: Range<u64>, check: Check) -> Result<()> {
    const COPIES: u64 = 8_000;
    for seed in seeds {
        let mut dice = Dice(seed);
        let (top, second) = [(1, 2), (2, 1), (2, 3), (3, 1)][dice.below(4) as usize];
        let names = COPIES + dice.below(2);
        let before = repeat(&random_pattern(&mut dice, 1, 2), COPIES, |n| n);
        let after = repeat(&random_pattern(&mut dice, top, second), COPIES, |n| (n + 1) % names);
        check(&format!("seed {seed}"), &before, &after)?;
    }
    Ok(())
}

#[test]
fn any_small_change_that_is_repeated_along_a_chain_or_a_ring() -> Result<()> {
    repeat_small_changes(0..40, expect_quick_plan)
}

/// This takes longer than planning, so it's in two halves that run side by side.
#[test]
fn handing_out_the_first_half_of_those_changes() -> Result<()> {
    repeat_small_changes(0..20, expect_quick_work)
}

#[test]
fn handing_out_the_second_half_of_those_changes() -> Result<()> {
    repeat_small_changes(20..40, expect_quick_work)
}

#[test]
fn handing_out_the_first_half_while_room_is_short() -> Result<()> {
    repeat_small_changes(0..20, expect_quick_work_while_short)
}

#[test]
fn handing_out_the_second_half_while_room_is_short() -> Result<()> {
    repeat_small_changes(20..40, expect_quick_work_while_short)
}
