//! The tests of speed. Pass --nocapture to see the times. A new one goes in:
//!
//! - large_lists.rs, if it plans or confirms one large change.
//! - large_asks.rs, if it asks for the work of one large change, and reports on that.
//! - repeated_changes.rs, if it repeats a small change thousands of times along a chain.
//! - mass_edits.rs, if it edits thousands of items at once in the middle of a sync, or times
//!   another call along the way.
//!
//! test/hosts.sh runs the first two, and test/growth.sh runs all the rest.

#[path = "../dice/mod.rs"]
mod dice;
mod helpers;

mod large_asks;
mod large_lists;
mod mass_edits;
mod repeated_changes;
