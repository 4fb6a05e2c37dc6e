//! How a refused report or restore reads in Rust.

use std::collections::BTreeMap;

use mirror::Result;
use stet_pending::{Case, Item, Job, Kind, Operation, SavedWork, SyncedFolder, ROOT};

#[test]
fn a_refused_report_says_why() -> Result<()> {
    let mut synced = SyncedFolder::new()?;
    synced.create_file(1, ROOT, "a", "v1")?;
    synced.ask_for_work(8)?;
    assert_eq!(
        synced.report_done(1, None).unwrap_err().to_string(),
        "operation 1 sends a file, so its report needs a digest"
    );
    assert_eq!(synced.report_failed(2).unwrap_err().to_string(), "operation 2 isn't under way");
    Ok(())
}

/// Restores file 1 with its upload under way as number 1, and one more job, which is refused.
fn refusal_of(number: u64, operation: Operation) -> String {
    let file = Item { parent: ROOT, name: "a".into(), kind: Kind::File("v1".into()) };
    let items = BTreeMap::from([(1, file)]);
    let upload = Job { number: 1, operation: Operation::Upload { id: 1, digest: "v2".into() } };
    let work = SavedWork { last_number: 2, under_way: vec![upload, Job { number, operation }] };
    let restored = SyncedFolder::restore_with_work(&items, &items, Case::Sensitive, &work);
    restored.err().expect("the restore is refused").to_string()
}

#[test]
fn a_refused_restore_says_why() {
    assert_eq!(
        refusal_of(2, Operation::Delete { id: 9 }),
        "operation 2 doesn't fit the confirmed tree"
    );
    assert_eq!(
        refusal_of(2, Operation::Delete { id: 1 }),
        "operation 2 clashes with another that's under way"
    );

    let item = Item { parent: ROOT, name: "b".into(), kind: Kind::Folder };
    assert_eq!(
        refusal_of(1, Operation::Create { id: 2, item }),
        "two operations have the number 1"
    );
}
