// Saved text that can't be read as a film.
import browser
import page { StorageArea }
import ./rules/saving
import ./saves

// This version saves in :unsent, so what's there is newer than an earlier version's in :local.
pub fn newest() -> Text? { newest_in(:unsent) else newest_in(:local) }

// Before a slot saves over such text, it copies it to film.unread, then film.unread.2 and so on.
fn newest_in(area: StorageArea) -> Text? {
  if Storage.get(area, saves.key) is some(text) and saving.parse(text) is none { return text }
  prefix = "{saves.key}.unread"
  copies = Storage.keys(area).filter(name => name.starts_with(prefix))
  Storage.get(area, try copies.max_by(name => name.strip_prefix("{prefix}.")?.to_int() else 1))
}

pub fn download() {
  Files.download(File([newest() else return], "Unreadable save.txt"))
}
