//! Asks for work and reports on it, as a client would.

use std::collections::VecDeque;

use mirror::Result;
use stet_pending::{Item, Job, Kind, Operation, SyncedFolder};

use super::timer::Timer;
use crate::dice::Dice;

/// Returns the digest of the file that an operation sends, if it sends one.
pub fn digest(operation: &Operation) -> Option<&str> {
    match operation {
        Operation::Create { item: Item { kind: Kind::File(digest), .. }, .. }
        | Operation::Upload { digest, .. } => Some(digest),
        _ => None,
    }
}

pub fn succeed(synced: &mut SyncedFolder, job: &Job) -> Result<()> {
    Ok(synced.report_done(job.number, digest(&job.operation))?)
}

/// How many operations each ask is for.
#[derive(Clone, Copy)]
pub enum Ask {
    /// Enough to have this many under way.
    UpTo(usize),
    /// This many, whatever is under way.
    For(usize),
}

/// Which job is reported on next.
#[derive(Clone, Copy, Debug)]
pub enum Order {
    OldestFirst,
    NewestFirst,
    FromBothEnds,
    Shuffled,
}

pub const ORDERS: [Order; 4] =
    [Order::OldestFirst, Order::NewestFirst, Order::FromBothEnds, Order::Shuffled];

impl Order {
    pub fn take<T>(self, from: &mut VecDeque<T>, dice: &mut Dice) -> Option<T> {
        match self {
            Order::OldestFirst => from.pop_front(),
            Order::FromBothEnds if dice.below(2) == 0 => from.pop_front(),
            Order::NewestFirst | Order::FromBothEnds => from.pop_back(),
            Order::Shuffled => from.swap_remove_back(dice.below(from.len().max(1) as u64) as usize),
        }
    }
}

/// Asks before each report, until nothing is under way. Returns how many reports there were.
pub fn keep_under_way(
    synced: &mut SyncedFolder,
    ask: Ask,
    order: Order,
    timer: &Timer,
    mut report: impl FnMut(&mut SyncedFolder, &Job) -> Result<()>,
) -> Result<usize> {
    let (mut jobs, mut dice, mut reports) = (VecDeque::from(synced.under_way()?), Dice(1), 0);
    loop {
        jobs.extend(synced.ask_for_work(match ask {
            Ask::UpTo(count) => count.saturating_sub(jobs.len()),
            Ask::For(count) => count,
        })?);
        let Some(job) = order.take(&mut jobs, &mut dice) else { return Ok(reports) };
        report(synced, &job)?;
        reports += 1;
        timer.check()?;
    }
}
