//! A small sync client. It keeps the disk work, and the library decides what the remote needs.
//!
//! A second directory stands in for the remote. In place of a file watcher, the client makes each
//! local edit itself, and reports it.

use std::collections::HashMap;
use std::fs;
use std::hash::{DefaultHasher, Hasher};
use std::io;
use std::os::unix::fs::MetadataExt;
use std::path::{Path, PathBuf};
use std::sync::atomic::{AtomicUsize, Ordering};

use stet_pending::{Item, Kind, Operation, SyncedFolder, ROOT};

pub type Result<T> = std::result::Result<T, Box<dyn std::error::Error>>;

pub struct Client {
    pub folder: SyncedFolder,
    pub local: PathBuf,
    pub remote: PathBuf,
    scratch: PathBuf,
    /// The id of the item that has each inode number. The number itself won't do as an id, since
    /// the disk gives a deleted item's to an unrelated one.
    ids: HashMap<u64, u64>,
    last_id: u64,
}

impl Client {
    /// Starts with two empty temporary directories, which are removed when the client is dropped.
    pub fn new() -> Result<Client> {
        static COUNT: AtomicUsize = AtomicUsize::new(0);
        let number = COUNT.fetch_add(1, Ordering::Relaxed);
        let scratch = std::env::temp_dir().join(format!("mirror-{}-{number}", std::process::id()));
        let (local, remote) = (scratch.join("local"), scratch.join("remote"));
        for directory in [&scratch, &local, &remote] {
            fs::create_dir(directory)?;
        }
        let ids = HashMap::from([(fs::metadata(&local)?.ino(), ROOT)]);
        Ok(Client { folder: SyncedFolder::new()?, local, remote, scratch, ids, last_id: ROOT })
    }

    pub fn make_folder(&mut self, path: &str) -> Result<()> {
        fs::create_dir(self.path_to_edit(path)?)?;
        let (id, (parent, name)) = (self.new_id(path)?, self.place(path)?);
        Ok(self.folder.create_folder(id, parent, name)?)
    }

    pub fn save(&mut self, path: &str, contents: &str) -> Result<()> {
        let known = self.id_if_any(path)?;
        self.write_whole(&self.path_to_edit(path)?, contents.as_bytes())?;
        let digest = digest(contents.as_bytes());
        if let Some(id) = known {
            self.ids.insert(self.inode(path)?, id);
            Ok(self.folder.write(id, &digest)?)
        } else {
            let (id, (parent, name)) = (self.new_id(path)?, self.place(path)?);
            Ok(self.folder.create_file(id, parent, name, &digest)?)
        }
    }

    pub fn rename(&mut self, from: &str, to: &str) -> Result<()> {
        let id = self.id(from)?;
        let replaced = self.id_if_any(to)?;
        fs::rename(self.path_to_edit(from)?, self.path_to_edit(to)?)?;
        if let Some(other) = replaced.filter(|&other| other != id) {
            self.folder.delete(other)?;
        }
        let (parent, name) = self.place(to)?;
        Ok(self.folder.move_to(id, parent, name)?)
    }

    pub fn remove(&mut self, path: &str) -> Result<()> {
        let id = self.id(path)?;
        self.remove_whole(&self.path_to_edit(path)?)?;
        Ok(self.folder.delete(id)?)
    }

    /// Brings the remote up to date, and returns a line for each operation that it took.
    pub fn sync(&mut self) -> Result<Vec<String>> {
        let mut log = Vec::new();
        for operation in self.folder.plan()? {
            log.push(self.describe(&operation)?);
            let done = self.send(&operation)?.ok_or("a file went without being reported")?;
            self.folder.confirm(&done)?;
        }
        Ok(log)
    }

    /// Carries out an operation on the remote, and returns what to confirm. That has the digest of
    /// the bytes that were really sent, since the file may have changed after the plan was made.
    /// If the file is gone, it does nothing and returns None, and it's time for a new plan.
    pub fn send(&mut self, operation: &Operation) -> Result<Option<Operation>> {
        match operation {
            Operation::Create { id, item } => {
                let path = self.free_remote_path(item.parent, &item.name)?;
                if item.kind == Kind::Folder {
                    fs::create_dir(path)?;
                } else {
                    let Some(bytes) = self.read(*id)? else { return Ok(None) };
                    self.write_whole(&path, &bytes)?;
                    let item = Item { kind: Kind::File(digest(&bytes)), ..item.clone() };
                    return Ok(Some(Operation::Create { id: *id, item }));
                }
            }
            Operation::Move { id, parent, name } => {
                fs::rename(self.remote_path(*id)?, self.free_remote_path(*parent, name)?)?;
            }
            Operation::Upload { id, .. } => {
                let Some(bytes) = self.read(*id)? else { return Ok(None) };
                self.write_whole(&self.remote_path(*id)?, &bytes)?;
                return Ok(Some(Operation::Upload { id: *id, digest: digest(&bytes) }));
            }
            Operation::Delete { id } => self.remove_whole(&self.remote_path(*id)?)?,
        }
        Ok(Some(operation.clone()))
    }

    /// Changes nothing if it fails, since the library can't be told of a file that's half written.
    fn write_whole(&mut self, path: &Path, bytes: &[u8]) -> io::Result<()> {
        let draft = self.scratch.join("draft");
        fs::write(&draft, bytes)?;
        fs::rename(draft, path)
    }

    /// Changes nothing if it fails. The item is gone once it's in the trash, so a failure to empty
    /// that is left for the next call to report.
    fn remove_whole(&mut self, path: &Path) -> io::Result<()> {
        let trash = self.scratch.join("trash");
        if trash.exists() {
            remove_all(&trash)?;
        }
        fs::rename(path, &trash)?;
        let _ = remove_all(&trash);
        Ok(())
    }

    fn describe(&self, operation: &Operation) -> Result<String> {
        let path = |id: &u64| self.confirmed_path(*id);
        Ok(match operation {
            Operation::Create { item, .. } => {
                format!("create {}", path(&item.parent)?.join(&item.name).display())
            }
            Operation::Move { id, parent, name } => {
                format!("move {} to {}", path(id)?.display(), path(parent)?.join(name).display())
            }
            Operation::Upload { id, .. } => format!("upload {}", path(id)?.display()),
            Operation::Delete { id } => format!("delete {}", path(id)?.display()),
        })
    }

    /// Refuses a path that could lead out of the folder, or that the library would refuse once the
    /// disk had already changed.
    fn path_to_edit(&self, path: &str) -> Result<PathBuf> {
        if path.split('/').any(|name| matches!(name, "" | "." | "..")) {
            return Err(format!("{path:?} isn't a plain path, such as \"docs/cv.pdf\"").into());
        }
        Ok(self.local.join(path))
    }

    fn inode(&self, path: &str) -> Result<u64> {
        Ok(fs::metadata(self.local.join(path))?.ino())
    }

    fn id(&self, path: &str) -> Result<u64> {
        Ok(*self.ids.get(&self.inode(path)?).ok_or("an item came without being reported")?)
    }

    fn id_if_any(&self, path: &str) -> Result<Option<u64>> {
        self.local.join(path).exists().then(|| self.id(path)).transpose()
    }

    fn new_id(&mut self, path: &str) -> Result<u64> {
        self.last_id += 1;
        self.ids.insert(self.inode(path)?, self.last_id);
        Ok(self.last_id)
    }

    fn place<'a>(&self, path: &'a str) -> Result<(u64, &'a str)> {
        let (parent, name) = path.rsplit_once('/').unwrap_or(("", path));
        Ok((self.id(parent)?, name))
    }

    /// Reads a file from wherever it is now.
    fn read(&self, id: u64) -> Result<Option<Vec<u8>>> {
        let path = self.folder.current_path(id)?.map(|path| self.local.join(path));
        Ok(path.map(fs::read).transpose()?)
    }

    fn confirmed_path(&self, id: u64) -> Result<PathBuf> {
        Ok(self.folder.confirmed_path(id)?.ok_or("the remote has no such item")?.into())
    }

    fn remote_path(&self, id: u64) -> Result<PathBuf> {
        Ok(self.remote.join(self.confirmed_path(id)?))
    }

    fn free_remote_path(&self, parent: u64, name: &str) -> Result<PathBuf> {
        let path = self.remote_path(parent)?.join(name);
        if path.exists() {
            return Err(format!("{} is taken", path.display()).into());
        }
        Ok(path)
    }
}

impl Drop for Client {
    fn drop(&mut self) {
        if let Err(error) = fs::remove_dir_all(&self.scratch) {
            eprintln!("couldn't remove {}: {error}", self.scratch.display());
        }
    }
}

/// A real client would use a hash such as SHA-256. This one is short, but needs no other crate.
pub fn digest(bytes: &[u8]) -> String {
    let mut hasher = DefaultHasher::new();
    hasher.write(bytes);
    format!("{:016x}", hasher.finish())
}

fn remove_all(path: &Path) -> io::Result<()> {
    if path.is_dir() {
        fs::remove_dir_all(path)
    } else {
        fs::remove_file(path)
    }
}
