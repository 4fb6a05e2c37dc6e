//! A small sync client. It keeps the disk work, and the library decides what the remote needs.
//!
//! A second directory stands in for the remote. In place of a file watcher, the client makes each
//! local edit itself, and reports it.

mod remote;

use std::collections::HashMap;
use std::fs::{self, File};
use std::hash::{DefaultHasher, Hasher};
use std::io;
use std::os::unix::fs::MetadataExt;
use std::path::PathBuf;
use std::sync::atomic::{AtomicUsize, Ordering};
use std::sync::mpsc;
use std::thread;

use remote::{remove_whole, write_whole, Step};
use stet_pending::{Item, Job, Kind, Operation, SyncedFolder, ROOT};

pub type Result<T> = std::result::Result<T, Box<dyn std::error::Error>>;

pub struct Client {
    pub folder: SyncedFolder,
    pub local: PathBuf,
    pub remote: PathBuf,
    scratch: PathBuf,
    /// The id of the item that has each inode number. The number itself won't do as an id, since
    /// the disk gives a deleted item's to an unrelated one.
    ids: HashMap<u64, u64>,
    last_id: u64,
}

impl Client {
    /// Starts with two empty temporary directories, which are removed when the client is dropped.
    pub fn new() -> Result<Client> {
        static COUNT: AtomicUsize = AtomicUsize::new(0);
        let number = COUNT.fetch_add(1, Ordering::Relaxed);
        let scratch = std::env::temp_dir().join(format!("mirror-{}-{number}", std::process::id()));
        let (local, remote) = (scratch.join("local"), scratch.join("remote"));
        for directory in [&scratch, &local, &remote] {
            fs::create_dir(directory)?;
        }
        let ids = HashMap::from([(fs::metadata(&local)?.ino(), ROOT)]);
        Ok(Client { folder: SyncedFolder::new()?, local, remote, scratch, ids, last_id: ROOT })
    }

    pub fn make_folder(&mut self, path: &str) -> Result<()> {
        fs::create_dir(self.path_to_edit(path)?)?;
        let (id, (parent, name)) = (self.new_id(path)?, self.place(path)?);
        Ok(self.folder.create_folder(id, parent, name)?)
    }

    pub fn save(&mut self, path: &str, contents: &str) -> Result<()> {
        let known = self.id_if_any(path)?;
        write_whole(&self.path_to_edit(path)?, contents.as_bytes(), &self.spare())?;
        let digest = digest(contents.as_bytes());
        if let Some(id) = known {
            self.ids.insert(self.inode(path)?, id);
            Ok(self.folder.write(id, &digest)?)
        } else {
            let (id, (parent, name)) = (self.new_id(path)?, self.place(path)?);
            Ok(self.folder.create_file(id, parent, name, &digest)?)
        }
    }

    pub fn rename(&mut self, from: &str, to: &str) -> Result<()> {
        let id = self.id(from)?;
        let replaced = self.id_if_any(to)?;
        fs::rename(self.path_to_edit(from)?, self.path_to_edit(to)?)?;
        if let Some(other) = replaced.filter(|&other| other != id) {
            self.folder.delete(other)?;
        }
        let (parent, name) = self.place(to)?;
        Ok(self.folder.move_to(id, parent, name)?)
    }

    pub fn remove(&mut self, path: &str) -> Result<()> {
        let id = self.id(path)?;
        remove_whole(&self.path_to_edit(path)?, &self.spare())?;
        Ok(self.folder.delete(id)?)
    }

    /// Brings the remote up to date one operation at a time, and returns a line for each. A client
    /// that has to outlive a crash mustn't do it this way, and asks for work instead.
    pub fn sync(&mut self) -> Result<Vec<String>> {
        let mut log = Vec::new();
        for operation in self.folder.plan()? {
            log.push(self.describe(&operation)?);
            let done = self.send(&operation)?.ok_or("a file went without being reported")?;
            self.folder.confirm(&done)?;
        }
        Ok(log)
    }

    /// Brings the remote up to date with up to `threads` operations at once, and returns a line for
    /// each as it ends. One that fails is set aside, and the rest go on. `meanwhile` is called
    /// while work is under way, and may edit the folder.
    pub fn sync_side_by_side(
        &mut self,
        threads: usize,
        mut meanwhile: impl FnMut(&mut Client),
    ) -> Result<Vec<String>> {
        let (sender, reports) = mpsc::channel();
        let (mut log, mut running) = (Vec::new(), 0);
        thread::scope(|scope| loop {
            let jobs = self.folder.ask_for_work(threads - running)?;

            // A client that outlives a crash saves both trees and `saved_work` here.
            for Job { number, operation } in jobs {
                let (line, step) = (self.describe(&operation)?, self.prepare(&operation));
                let (spare, sender) = (self.scratch.join(number.to_string()), sender.clone());
                scope.spawn(move || {
                    let outcome = step.and_then(|step| step.run(&spare));
                    let _ = sender.send((number, line, outcome));
                });
                running += 1;
            }
            if running == 0 {
                return Ok(log);
            }

            meanwhile(self);
            let (number, line, outcome) = reports.recv()?;
            running -= 1;
            match outcome {
                Ok(sent) => {
                    self.folder.report_done(number, sent.as_deref())?;
                    log.push(line);
                }
                Err(error) => {
                    self.folder.report_failed(number)?;
                    log.push(format!("couldn't {line}: {error}"));
                }
            }
        })
    }

    /// Carries out an operation on the remote, and returns what to confirm. That has the digest of
    /// the bytes that were really sent, since the file may have changed after the plan was made.
    /// If the file is gone, it does nothing and returns None, and it's time for a new plan.
    pub fn send(&mut self, operation: &Operation) -> Result<Option<Operation>> {
        let mut done = operation.clone();
        let (id, planned) = match &mut done {
            Operation::Create { id, item: Item { kind: Kind::File(digest), .. } }
            | Operation::Upload { id, digest } => (*id, digest),
            _ => {
                self.prepare(operation)?.run(&self.spare())?;
                return Ok(Some(done));
            }
        };
        if self.folder.current_path(id)?.is_none() {
            return Ok(None);
        }
        *planned = self.prepare(operation)?.run(&self.spare())?.ok_or("nothing was sent")?;
        Ok(Some(done))
    }

    /// Turns an operation's ids into paths. They hold for as long as it's under way.
    fn prepare(&self, operation: &Operation) -> io::Result<Step> {
        Ok(match operation {
            Operation::Create { id, item } => {
                let to = self.free_remote_path(item.parent, &item.name)?;
                match item.kind {
                    Kind::Folder => Step::MakeFolder(to),
                    Kind::File(_) => Step::Send { file: self.open(*id)?, to },
                }
            }
            Operation::Move { id, parent, name } => Step::Move {
                from: self.remote_path(*id)?,
                to: self.free_remote_path(*parent, name)?,
            },
            Operation::Upload { id, .. } => {
                Step::Send { file: self.open(*id)?, to: self.remote_path(*id)? }
            }
            Operation::Delete { id } => Step::Remove(self.remote_path(*id)?),
        })
    }

    /// The spare path of the client's own thread.
    fn spare(&self) -> PathBuf {
        self.scratch.join("spare")
    }

    fn describe(&self, operation: &Operation) -> Result<String> {
        let path = |id: &u64| self.confirmed_path(*id);
        Ok(match operation {
            Operation::Create { item, .. } => {
                format!("create {}", path(&item.parent)?.join(&item.name).display())
            }
            Operation::Move { id, parent, name } => {
                format!("move {} to {}", path(id)?.display(), path(parent)?.join(name).display())
            }
            Operation::Upload { id, .. } => format!("upload {}", path(id)?.display()),
            Operation::Delete { id } => format!("delete {}", path(id)?.display()),
        })
    }

    /// Refuses a path that could lead out of the folder, or that the library would refuse once the
    /// disk had already changed.
    fn path_to_edit(&self, path: &str) -> Result<PathBuf> {
        if path.split('/').any(|name| matches!(name, "" | "." | "..")) {
            return Err(format!("{path:?} isn't a plain path, such as \"docs/cv.pdf\"").into());
        }
        Ok(self.local.join(path))
    }

    fn inode(&self, path: &str) -> Result<u64> {
        Ok(fs::metadata(self.local.join(path))?.ino())
    }

    fn id(&self, path: &str) -> Result<u64> {
        Ok(*self.ids.get(&self.inode(path)?).ok_or("an item came without being reported")?)
    }

    fn id_if_any(&self, path: &str) -> Result<Option<u64>> {
        self.local.join(path).exists().then(|| self.id(path)).transpose()
    }

    fn new_id(&mut self, path: &str) -> Result<u64> {
        self.last_id += 1;
        self.ids.insert(self.inode(path)?, self.last_id);
        Ok(self.last_id)
    }

    fn place<'a>(&self, path: &'a str) -> Result<(u64, &'a str)> {
        let (parent, name) = path.rsplit_once('/').unwrap_or(("", path));
        Ok((self.id(parent)?, name))
    }

    /// Opens a file wherever it is now. A later move or save doesn't change what's read from it.
    fn open(&self, id: u64) -> io::Result<File> {
        let path = self.folder.current_path(id).map_err(io::Error::other)?;
        File::open(self.local.join(path.ok_or(io::ErrorKind::NotFound)?))
    }

    fn confirmed_path(&self, id: u64) -> io::Result<PathBuf> {
        let path = self.folder.confirmed_path(id).map_err(io::Error::other)?;
        Ok(path.ok_or_else(|| io::Error::other("the remote has no such item"))?.into())
    }

    fn remote_path(&self, id: u64) -> io::Result<PathBuf> {
        Ok(self.remote.join(self.confirmed_path(id)?))
    }

    fn free_remote_path(&self, parent: u64, name: &str) -> io::Result<PathBuf> {
        let path = self.remote_path(parent)?.join(name);
        if path.exists() {
            return Err(io::Error::other(format!("{} is taken", path.display())));
        }
        Ok(path)
    }
}

impl Drop for Client {
    fn drop(&mut self) {
        if let Err(error) = fs::remove_dir_all(&self.scratch) {
            eprintln!("couldn't remove {}: {error}", self.scratch.display());
        }
    }
}

/// A real client would use a hash such as SHA-256. This one is short, but needs no other crate.
pub fn digest(bytes: &[u8]) -> String {
    let mut hasher = DefaultHasher::new();
    hasher.write(bytes);
    format!("{:016x}", hasher.finish())
}
