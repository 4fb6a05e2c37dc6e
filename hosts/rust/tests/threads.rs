//! Calls one folder from several threads.

use std::collections::BTreeMap;
use std::sync::Mutex;
use std::thread;

use mirror::Result;
use stet_pending::{Item, Kind, Operation, SyncedFolder, ROOT};

#[test]
fn threads_edit_while_another_confirms() -> Result<()> {
    let synced = Mutex::new(SyncedFolder::new()?);
    let lock = || synced.lock().unwrap();
    let mut uploaded = BTreeMap::new();
    let mut sync_once = || {
        let plan = lock().plan().unwrap();
        for operation in plan {
            if let Operation::Create { id, item: Item { kind: Kind::File(digest), .. } }
            | Operation::Upload { id, digest } = &operation
            {
                uploaded.insert(*id, digest.clone());
            }
            thread::yield_now();
            lock().confirm(&operation).unwrap();
        }
    };

    thread::scope(|scope| {
        let editors = [1, 2, 3].map(|id| {
            scope.spawn(move || {
                lock().create_file(id, ROOT, &id.to_string(), "0").unwrap();
                for version in 1..=20_000 {
                    lock().write(id, &version.to_string()).unwrap();
                    lock().move_to(id, ROOT, &format!("{id}-{version}")).unwrap();
                }
            })
        });
        while !editors.iter().all(|editor| editor.is_finished()) {
            sync_once();
        }
    });

    sync_once();
    assert!(lock().is_synced()?);
    assert_eq!(uploaded, BTreeMap::from([1, 2, 3].map(|id| (id, "20000".to_string()))));
    Ok(())
}
