//! A folder of thousands of numbered items, and drawn changes to all of them at once.

use stet_pending::{Item, Kind, ROOT};

use super::items::{file, folder, Items};
use crate::dice::Dice;

pub const SIZE: u64 = 4_000;

pub struct Album {
    pub items: Items,
    /// What's been done to it, for the message of a test that fails.
    pub story: Vec<String>,
    /// The folder that the numbered items are in.
    home: u64,
    last_id: u64,
}

impl Album {
    /// Returns one that's full, or sometimes empty.
    pub fn draw(dice: &mut Dice) -> Album {
        let items = Items::from([(1, folder(ROOT, "album"))]);
        let mut album = Album { items, story: Vec::new(), home: 1, last_id: 1 };
        if dice.below(4) != 0 {
            album.change(dice);
        }
        album
    }

    pub fn change(&mut self, dice: &mut Dice) {
        let numbered = self.numbered();
        let step = match dice.below(10) {
            _ if numbered.is_empty() => self.fill([file, folder][dice.below(2) as usize]),
            0..=3 => self.renumber(&numbered, dice),
            4..=6 => self.rehouse(&numbered, dice),
            7 => self.delete_each(&numbered),
            8 => self.wrap_each(&numbered),
            _ => self.write_each(&numbered),
        };
        self.story.push(step);
    }

    /// The id and the number of each numbered item.
    fn numbered(&self) -> Vec<(u64, u64)> {
        let inside = self.items.iter().filter(|(_, item)| item.parent == self.home);
        inside.map(|(&id, item)| (id, item.name.parse().unwrap())).collect()
    }

    fn add(&mut self, item: Item) -> u64 {
        self.last_id += 1;
        self.items.insert(self.last_id, item);
        self.last_id
    }

    fn item(&mut self, id: u64) -> &mut Item {
        self.items.get_mut(&id).unwrap()
    }

    fn delete(&mut self, ids: impl IntoIterator<Item = u64>) {
        for id in ids {
            self.items.remove(&id);
        }
        let is_orphan = |items: &Items, id| {
            items[&id].parent != ROOT && !items.contains_key(&items[&id].parent)
        };
        let orphans: Vec<u64> =
            self.items.keys().copied().filter(|&id| is_orphan(&self.items, id)).collect();
        if !orphans.is_empty() {
            self.delete(orphans);
        }
    }

    fn fill(&mut self, make: fn(u64, u64) -> Item) -> String {
        for number in 100..100 + SIZE {
            self.add(make(self.home, number));
        }
        let is_folder = self.items[&self.last_id].kind == Kind::Folder;
        format!("make {}", if is_folder { "folders" } else { "files" })
    }

    fn renumber(&mut self, numbered: &[(u64, u64)], dice: &mut Dice) -> String {
        let numbers = || numbered.iter().map(|&(_, number)| number);
        let (low, high) = (numbers().min().unwrap(), numbers().max().unwrap());
        let way = ["down", "up", "in a ring", "in pairs"][dice.below(4) as usize];
        for &(id, number) in numbered {
            let number = match way {
                "down" => number - 1,
                "in a ring" if number == high => low,
                "up" | "in a ring" => number + 1,
                _ => low + high - number,
            };
            self.item(id).name = number.to_string();
        }
        format!("renumber {way}")
    }

    /// Moves some of the items to a new folder. The old one may go, and give it its name.
    fn rehouse(&mut self, numbered: &[(u64, u64)], dice: &mut Dice) -> String {
        let count = [0, 1, numbered.len() / 2, numbered.len()][dice.below(4) as usize];
        let (old, fate) = (self.home, ["keep", "delete", "replace"][dice.below(3) as usize]);
        let name = self.items[&old].name.clone() + if fate == "replace" { "" } else { " new" };
        self.home = self.add(folder(ROOT, name));
        for &(id, _) in &numbered[..count] {
            self.item(id).parent = self.home;
        }
        if fate != "keep" {
            self.delete([old]);
        }
        format!("move {count} out and {fate} the folder")
    }

    fn delete_each(&mut self, numbered: &[(u64, u64)]) -> String {
        self.delete(numbered.iter().map(|&(id, _)| id));
        "delete each".into()
    }

    /// Puts each item in a new folder that takes its name.
    fn wrap_each(&mut self, numbered: &[(u64, u64)]) -> String {
        for &(id, number) in numbered {
            self.item(id).parent = self.add(folder(self.home, number));
        }
        "wrap each".into()
    }

    /// Writes each file, or a new file in each folder.
    fn write_each(&mut self, numbered: &[(u64, u64)]) -> String {
        for &(id, _) in numbered {
            match &mut self.item(id).kind {
                Kind::File(digest) => digest.push('1'),
                Kind::Folder => _ = self.add(file(id, format!("file {}", self.last_id))),
            }
        }
        "write each".into()
    }
}
