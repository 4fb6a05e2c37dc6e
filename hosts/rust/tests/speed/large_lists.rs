//! Planning and confirming in large folders, and along long chains.

use mirror::Result;
use stet_pending::{Case, Item, Kind, Operation, SyncedFolder, ROOT};

use crate::helpers::items::{file, folder, Items};
use crate::helpers::timer::Timer;

fn sync(title: &str, before: &Items, after: &Items) -> Result<usize> {
    confirm_all(title, SyncedFolder::restore(before, after)?)
}

fn sync_ignoring_case(title: &str, before: &Items, after: &Items) -> Result<usize> {
    confirm_all(title, SyncedFolder::restore_with(before, after, Case::Ignored)?)
}

/// Confirms a whole plan, and returns how many operations it had.
fn confirm_all(title: &str, mut synced: SyncedFolder) -> Result<usize> {
    let timer = Timer::seconds(60);
    let plan = synced.plan()?;
    timer.finish(&format!("{title}, a list of {}", plan.len()))?;
    for operation in &plan {
        synced.confirm(operation)?;
    }
    assert!(synced.is_synced()?);
    Ok(plan.len())
}

#[test]
fn a_million_files() -> Result<()> {
    let mut items = Items::from([(1, folder(ROOT, "all"))]);
    items.extend((2..1002).map(|id| (id, folder(1, id))));
    items.extend((2000..1_002_000).map(|id| (id, file(2 + id % 1000, id))));
    let mut renamed = items.clone();
    renamed.insert(1, folder(ROOT, "everything"));

    assert_eq!(sync("first sync", &Items::new(), &items)?, items.len());
    assert_eq!(sync("nothing to do", &items, &items)?, 0);
    assert_eq!(sync("one rename", &items, &renamed)?, 1);
    assert_eq!(sync("all deleted", &items, &Items::new())?, 1);
    Ok(())
}

#[test]
fn a_million_files_on_a_remote_that_ignores_case() -> Result<()> {
    const COUNT: u64 = 1_000_000;
    let named = |prefix: &str, number: fn(u64) -> u64| -> Items {
        (0..COUNT).map(|n| (n + 1, file(ROOT, format!("{prefix} {}", number(n))))).collect()
    };
    let before = named("Été à Αθήνα", |n| n);
    let sync_to = |title, number| sync_ignoring_case(title, &before, &named("éTÉ À ΑΘΉΝΑ", number));

    assert_eq!(sync_ignoring_case("first sync", &Items::new(), &before)?, 1_000_000);
    assert_eq!(sync_to("case alone", |n| n)?, 1_000_000);
    assert_eq!(sync_to("one ring", |n| (n + 1) % COUNT)?, 1_000_001);
    Ok(())
}

#[test]
fn long_chains_and_many_cycles() -> Result<()> {
    const COUNT: u64 = 200_000;
    let named = |name: fn(u64) -> u64| (0..COUNT).map(|n| (n + 1, file(ROOT, name(n)))).collect();
    let before = named(|n| n);
    assert_eq!(sync("one chain", &before, &named(|n| n + 1))?, 200_000);
    assert_eq!(sync("one ring", &before, &named(|n| (n + 1) % COUNT))?, 200_001);
    assert_eq!(sync("swapped pairs", &before, &named(|n| n ^ 1))?, 300_000);
    Ok(())
}

#[test]
fn deep_folders() -> Result<()> {
    const DEPTH: u64 = 5_000;
    let nested: Items = (1..=DEPTH).map(|id| (id, folder(id - 1, "a"))).collect();
    let inverted = (1..=DEPTH).map(|id| (id, folder((id + 1) % (DEPTH + 1), "a"))).collect();
    assert!(sync("inside out", &nested, &inverted)? <= 2 * 5_000);
    assert_eq!(sync("all deleted", &nested, &Items::new())?, 1);
    Ok(())
}

#[test]
fn a_million_edits_boil_down_to_one_operation() -> Result<()> {
    let mut synced = SyncedFolder::new()?;
    synced.create_file(1, ROOT, "draft", "0")?;
    let timer = Timer::seconds(60);
    for round in 1..=250_000 {
        synced.create_folder(1 + round, ROOT, "scratch")?;
        synced.write(1, &round.to_string())?;
        synced.move_to(1, ROOT, &format!("draft {round}"))?;
        synced.delete(1 + round)?;
    }
    timer.finish("a million edits")?;
    let item = Item { kind: Kind::File("250000".into()), ..file(ROOT, "draft 250000") };
    assert_eq!(synced.plan()?, [Operation::Create { id: 1, item }]);
    Ok(())
}
