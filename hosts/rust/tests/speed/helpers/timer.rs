//! Limits how long a test may take.

use std::time::{Duration, Instant};

use mirror::Result;

pub struct Timer {
    start: Instant,
    limit: Duration,
}

impl Timer {
    pub fn seconds(limit: u64) -> Timer {
        Timer { start: Instant::now(), limit: Duration::from_secs(limit) }
    }

    /// Runs `restore`, and then allows so many times as long as that took. A restore visits each
    /// item once, so such a limit is much the same on any machine.
    pub fn restores<T>(count: u32, restore: impl FnOnce() -> Result<T>) -> Result<(Timer, T)> {
        let start = Instant::now();
        let restored = restore()?;
        Ok((Timer { limit: count * start.elapsed(), start: Instant::now() }, restored))
    }

    pub fn check(&self) -> Result<()> {
        if self.start.elapsed() > self.limit {
            return Err(format!("it took over {:.2?}", self.limit).into());
        }
        Ok(())
    }

    pub fn finish(self, title: &str) -> Result<()> {
        println!("{title}: {:.2?}", self.start.elapsed());
        self.check()
    }
}

/// Gives something that's too slow three tries, in case the machine was busy.
pub fn best_of_three(attempt: impl Fn() -> Result<()>) -> Result<()> {
    attempt().or_else(|_| attempt()).or_else(|_| attempt())
}
