// The files and folders that a tree is made of.

// The identity of a file or a folder, which stays the same when it's moved or edited. Don't give a
// deleted item's id to an unrelated one, as a disk does with inode numbers, or that's taken for a
// move.
pub type Id = u64

// The synced folder itself. It's always there, and can't be moved or deleted.
export const root: Id = 0

// Stands for a file's contents, as a hash of its bytes does. Equal digests mean equal contents.
pub type Digest = Text

pub type Kind = folder | file(Digest)

// A file or a folder, and where it is.
pub data Item { parent: Id, name: Text, kind: Kind }
