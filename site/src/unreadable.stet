// Saved text that can't be read as a film.
import browser
import page { StorageArea }
import ./rules/saving

// This version saves in :unsent, so what's there is newer than an earlier version's in :local.
pub fn newest() -> Text? { newest_in(:unsent) else newest_in(:local) }

// Before a slot saves over such text, it copies it to film.unread, then film.unread.2 and so on.
fn newest_in(area: StorageArea) -> Text? {
  if Storage.get(area, "film") is some(text) and saving.parse(text) is none { return text }
  copies = Storage.keys(area).filter(name => name.starts_with("film.unread"))
  Storage.get(area, try copies.max_by(name => name.strip_prefix("film.unread.")?.to_int() else 1))
}

pub fn download() {
  Files.download(File([newest() else return], "Unreadable save.txt"))
}
