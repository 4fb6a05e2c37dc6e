//! Runs the client on a disk that's sometimes full.

mod common;
mod dice;

use std::fs;

use common::{edit_at_random, expect_only_the_disk_refuses, expect_truthful};
use dice::Dice;
use mirror::{Client, Result};

extern "C" {
    fn getrlimit(resource: i32, limits: *mut [u64; 2]) -> i32;
    fn setrlimit(resource: i32, limits: *const [u64; 2]) -> i32;
    fn signal(number: i32, handler: usize) -> usize;
}

const RLIMIT_FSIZE: i32 = 1;
const SIGXFSZ: i32 = 25;
const SIG_IGN: usize = 1;

/// Files can still be made, emptied and moved during the work, but no byte can be written to one.
fn with_full_disk<T>(work: impl FnOnce() -> T) -> T {
    let mut limits = [0; 2];
    unsafe {
        signal(SIGXFSZ, SIG_IGN);
        assert_eq!(getrlimit(RLIMIT_FSIZE, &mut limits), 0);
        assert_eq!(setrlimit(RLIMIT_FSIZE, &[0, limits[1]]), 0);
    }
    let outcome = work();
    assert_eq!(unsafe { setrlimit(RLIMIT_FSIZE, &limits) }, 0);
    outcome
}

/// The limit is on the whole process, so the cases take turns in one test.
#[test]
fn a_full_disk() -> Result<()> {
    the_library_is_never_misled_by_a_failure()?;
    a_failed_upload_leaves_the_old_contents()?;
    a_failed_create_can_be_tried_again()
}

fn the_library_is_never_misled_by_a_failure() -> Result<()> {
    let (mut client, mut dice) = (Client::new()?, Dice(3));
    for _ in 0..2_000 {
        match dice.below(6) {
            0..=2 => edit_at_random(&mut client, &mut dice),
            3 => with_full_disk(|| edit_at_random(&mut client, &mut dice)),
            4 => expect_only_the_disk_refuses(with_full_disk(|| client.sync()).map(drop)),
            _ => drop(client.sync()?),
        }
        expect_truthful(&client)?;
    }
    Ok(())
}

fn a_failed_upload_leaves_the_old_contents() -> Result<()> {
    let mut client = Client::new()?;
    client.save("notes", "one")?;
    client.sync()?;
    client.save("notes", "two")?;
    assert!(with_full_disk(|| client.sync()).is_err());
    client.save("notes", "one")?;
    assert!(client.folder.is_synced()?);
    assert_eq!(fs::read_to_string(client.remote.join("notes"))?, "one");
    Ok(())
}

fn a_failed_create_can_be_tried_again() -> Result<()> {
    let mut client = Client::new()?;
    client.save("notes", "one")?;
    assert!(with_full_disk(|| client.sync()).is_err());
    assert_eq!(client.sync()?, ["create notes"]);
    Ok(())
}
