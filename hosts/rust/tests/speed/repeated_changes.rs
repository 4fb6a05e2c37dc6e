//! The time to plan, or to hand out all the work, should grow with the number of items, and not
//! with its square.

use std::ops::Range;

use mirror::Result;
use stet_pending::{SyncedFolder, ROOT};

use crate::dice::Dice;
use crate::helpers::items::{folder, Items};
use crate::helpers::jobs::{keep_under_way, succeed, Ask, Order};
use crate::helpers::timer::{best_of_three, Timer};

/// A plan usually takes as long as 2 to 5 restores.
const RESTORES_PER_PLAN: u32 = 20;

/// All the asks and reports of a sync usually take as long as 7 to 20.
const RESTORES_PER_SYNC: u32 = 80;

type Check = fn(&Items, &Items) -> Result<()>;

fn expect_quick_plan(before: &Items, after: &Items) -> Result<()> {
    best_of_three(|| {
        let (timer, synced) =
            Timer::restores(RESTORES_PER_PLAN, || Ok(SyncedFolder::restore(before, after)?))?;
        synced.plan()?;
        timer.check()
    })
}

fn expect_quick_sync(before: &Items, after: &Items, is_short_of_room: bool) -> Result<()> {
    best_of_three(|| {
        let (timer, mut synced) =
            Timer::restores(RESTORES_PER_SYNC, || Ok(SyncedFolder::restore(before, after)?))?;
        synced.set_short_of_room(is_short_of_room)?;
        keep_under_way(&mut synced, Ask::UpTo(64), Order::OldestFirst, &timer, succeed)?;
        assert!(synced.is_synced()?);
        timer.check()
    })
}

fn expect_quick_work(before: &Items, after: &Items) -> Result<()> {
    expect_quick_sync(before, after, false)
}

fn expect_quick_work_while_short(before: &Items, after: &Items) -> Result<()> {
    expect_quick_sync(before, after, true)
}

/// Each numbered folder changes places with its subfolder, which takes the next number. Inside,
/// two items are gathered into a new folder that takes the name of one of them.
#[test]
fn a_chain_of_folders_that_are_each_turned_inside_out() -> Result<()> {
    let (mut before, mut after) = (Items::new(), Items::new());
    for number in 0..16_000 {
        let [outer, inner, a, b, new] = [1, 2, 3, 4, 5].map(|id| 5 * number + id);
        before.extend([(outer, folder(ROOT, number)), (inner, folder(outer, "inner"))]);
        before.extend([(a, folder(inner, "a")), (b, folder(inner, "b"))]);
        after.extend([(inner, folder(ROOT, number + 1)), (outer, folder(inner, "a"))]);
        after.extend([(new, folder(inner, "b")), (a, folder(new, "a")), (b, folder(new, "b"))]);
    }
    expect_quick_plan(&before, &after)?;
    expect_quick_work(&before, &after)
}

const PATTERN_SIZE: u64 = 8;

/// Draws a tree of the items 1 to `PATTERN_SIZE`, with `top` and then `second` at its top. Each
/// folder has only two names to offer, so that items often need each other's.
fn random_pattern(dice: &mut Dice, top: u64, second: u64) -> Items {
    let mut items = Items::from([(top, folder(ROOT, "")), (second, folder(top, "a"))]);
    let mut free = vec![(top, "b"), (second, "a"), (second, "b")];
    let mut ids: Vec<u64> = (1..=PATTERN_SIZE).filter(|id| !items.contains_key(id)).collect();
    while ids.len() > 1 {
        let id = ids.swap_remove(dice.below(ids.len() as u64) as usize);
        let (parent, name) = free.swap_remove(dice.below(free.len().min(3) as u64) as usize);
        items.insert(id, folder(parent, name));
        free.extend([(id, "a"), (id, "b")]);
    }
    items
}

/// Puts copies of a pattern side by side, and names the top of each for its number.
fn repeat(pattern: &Items, copies: u64, name: impl Fn(u64) -> u64) -> Items {
    let mut items = Items::new();
    for number in 0..copies {
        let offset = number * PATTERN_SIZE;
        items.extend(pattern.iter().map(|(id, item)| match item.parent {
            ROOT => (id + offset, folder(ROOT, name(number))),
            parent => (id + offset, folder(parent + offset, &item.name)),
        }));
    }
    items
}

/// Each copy needs the name of the next, so whatever a pattern waits for is on one long chain.
fn repeat_small_changes(seeds: Range<u64>, check: Check) -> Result<()> {
    const COPIES: u64 = 8_000;
    for seed in seeds {
        let mut dice = Dice(seed);
        let (top, second) = [(1, 2), (2, 1), (2, 3), (3, 1)][dice.below(4) as usize];
        let names = COPIES + dice.below(2);
        let before = repeat(&random_pattern(&mut dice, 1, 2), COPIES, |n| n);
        let after = repeat(&random_pattern(&mut dice, top, second), COPIES, |n| (n + 1) % names);
        check(&before, &after).map_err(|error| format!("seed {seed}: {error}"))?;
    }
    Ok(())
}

#[test]
fn any_small_change_that_is_repeated_along_a_chain_or_a_ring() -> Result<()> {
    repeat_small_changes(0..40, expect_quick_plan)
}

/// This takes longer than planning, so it's in two halves that run side by side.
#[test]
fn handing_out_the_first_half_of_those_changes() -> Result<()> {
    repeat_small_changes(0..20, expect_quick_work)
}

#[test]
fn handing_out_the_second_half_of_those_changes() -> Result<()> {
    repeat_small_changes(20..40, expect_quick_work)
}

#[test]
fn handing_out_the_first_half_while_room_is_short() -> Result<()> {
    repeat_small_changes(0..20, expect_quick_work_while_short)
}

#[test]
fn handing_out_the_second_half_while_room_is_short() -> Result<()> {
    repeat_small_changes(20..40, expect_quick_work_while_short)
}
