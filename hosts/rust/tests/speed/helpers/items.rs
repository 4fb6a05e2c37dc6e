//! Builds the trees that a test starts from.

use std::collections::BTreeMap;

use stet_pending::{Item, Kind};

pub type Items = BTreeMap<u64, Item>;

pub fn file(parent: u64, name: impl ToString) -> Item {
    Item { parent, name: name.to_string(), kind: Kind::File("0".repeat(64)) }
}

pub fn folder(parent: u64, name: impl ToString) -> Item {
    Item { parent, name: name.to_string(), kind: Kind::Folder }
}
