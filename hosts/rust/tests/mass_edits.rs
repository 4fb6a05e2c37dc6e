//! Edits to thousands of items at once. Pass --nocapture to see the times.

use std::collections::BTreeMap;
use std::time::{Duration, Instant};

use mirror::Result;
use stet_pending::{Item, Job, Kind, Operation, SyncedFolder, ROOT};

type Items = BTreeMap<u64, Item>;

fn file(parent: u64, name: impl ToString) -> Item {
    Item { parent, name: name.to_string(), kind: Kind::File("0".repeat(64)) }
}

struct Timer {
    start: Instant,
    limit: Duration,
}

impl Timer {
    fn five_seconds() -> Timer {
        Timer { start: Instant::now(), limit: Duration::from_secs(5) }
    }

    fn check(&self) -> Result<()> {
        if self.start.elapsed() > self.limit {
            return Err(format!("it took over {:.2?}", self.limit).into());
        }
        Ok(())
    }

    fn finish(self, title: &str) -> Result<()> {
        println!("{title}: {:.2?}", self.start.elapsed());
        self.check()
    }
}

fn succeed(synced: &mut SyncedFolder, job: &Job) -> Result<()> {
    let sent = match &job.operation {
        Operation::Create { item: Item { kind: Kind::File(digest), .. }, .. }
        | Operation::Upload { digest, .. } => Some(digest.as_str()),
        _ => None,
    };
    Ok(synced.report_done(job.number, sent)?)
}

#[test]
fn progress_is_shown_after_each_confirmation_or_report() -> Result<()> {
    const COUNT: u64 = 150_000;
    let items: Items = (1..=COUNT).map(|id| (id, file(ROOT, id))).collect();
    for runs_list in [true, false] {
        let (mut synced, timer) = (SyncedFolder::restore(&items, &items)?, Timer::five_seconds());
        for id in 1..=COUNT {
            synced.write(id, "new")?;
        }
        let list = if runs_list { synced.plan()? } else { Vec::new() };
        for done in 1..=COUNT {
            if runs_list {
                synced.confirm(&list[done as usize - 1])?;
            } else {
                let job = synced.ask_for_work(1)?.remove(0);
                succeed(&mut synced, &job)?;
            }
            assert_eq!(synced.is_synced()?, done == COUNT);
            timer.check()?;
        }
        timer.finish("showing progress")?;
    }
    Ok(())
}
