//! The time to plan should grow with the number of items, and not with its square.

use std::collections::BTreeMap;
use std::time::Instant;

use mirror::Result;
use stet_pending::{Item, Kind, SyncedFolder, ROOT};

type Items = BTreeMap<u64, Item>;

fn folder(parent: u64, name: impl ToString) -> Item {
    Item { parent, name: name.to_string(), kind: Kind::Folder }
}

/// Returns how many times as long `plan` takes as `restore`, which visits each item once. That's
/// much the same on any machine. It's the best of three tries, since the machine may be busy.
fn cost_of_plan(before: &Items, after: &Items) -> Result<f64> {
    let (mut restoring, mut planning) = (f64::MAX, f64::MAX);
    for _ in 0..3 {
        let start = Instant::now();
        let synced = SyncedFolder::restore(before, after)?;
        restoring = restoring.min(start.elapsed().as_secs_f64());
        let start = Instant::now();
        synced.plan()?;
        planning = planning.min(start.elapsed().as_secs_f64());
    }
    Ok(planning / restoring)
}

/// A plan usually costs 2 to 5.
const MOST_COST: f64 = 20.0;

/// Each numbered folder changes places with its subfolder, which takes the next number. Inside,
/// two items are gathered into a new folder that takes the name of one of them.
#[test]
fn a_chain_of_folders_that_are_each_turned_inside_out() -> Result<()> {
    let (mut before, mut after) = (Items::new(), Items::new());
    for number in 0..16_000 {
        let [outer, inner, a, b, new] = [1, 2, 3, 4, 5].map(|id| 5 * number + id);
        before.extend([(outer, folder(ROOT, number)), (inner, folder(outer, "inner"))]);
        before.extend([(a, folder(inner, "a")), (b, folder(inner, "b"))]);
        after.extend([(inner, folder(ROOT, number + 1)), (outer, folder(inner, "a"))]);
        after.extend([(new, folder(inner, "b")), (a, folder(new, "a")), (b, folder(new, "b"))]);
    }
    let cost = cost_of_plan(&before, &after)?;
    assert!(cost < MOST_COST, "the plan cost {cost:.0}");
    Ok(())
}
