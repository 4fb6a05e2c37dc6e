//! Syncs a folder, edits it while offline, and prints what the remote then needs.

use mirror::{Client, Result};

fn main() -> Result<()> {
    let mut client = Client::new()?;
    client.make_folder("docs")?;
    client.save("docs/draft.txt", "first thoughts")?;
    client.save("docs/final.txt", "second thoughts")?;
    client.make_folder("inbox")?;
    client.save("inbox/film.mp4", "a very large file")?;
    client.save("inbox/receipt.pdf", "paid")?;
    print("The first sync:", client.sync()?);

    client.rename("docs", "papers")?;
    client.rename("papers", "thesis")?;
    client.rename("thesis/draft.txt", "thesis/swap")?;
    client.rename("thesis/final.txt", "thesis/draft.txt")?;
    client.rename("thesis/swap", "thesis/final.txt")?;
    for version in 1..=100 {
        client.save("thesis/final.txt", &format!("version {version}"))?;
        client.save("thesis/autosave", "unsaved changes")?;
        client.remove("thesis/autosave")?;
    }
    client.rename("inbox/film.mp4", "film.mp4")?;
    client.remove("inbox")?;
    print("After 307 offline edits:", client.sync()?);

    client.make_folder("photos")?;
    for number in 1..=8 {
        client.save(&format!("photos/{number}.jpg"), &format!("photo {number}"))?;
    }
    client.rename("thesis", "finished")?;
    client.remove("film.mp4")?;
    print("On four threads:", client.sync_side_by_side(4, |_| {})?);
    Ok(())
}

fn print(title: &str, lines: Vec<String>) {
    println!("{title}");
    for line in lines {
        println!("  {line}");
    }
}
