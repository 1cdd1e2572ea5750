// The stored projects that couldn't be read, which are kept until they're dismissed.
import storage
import ./workspace { storage_key }

pub var texts: List<Text> = []

live other_tabs = storage.watch(storage_key, on.outside_change: look())

task follow_the_project {
  restart on workspace.is_unreadable

  look()
}

// Such a text stays under the project's own key until the next save. The slot then sets it aside as
// "KEY.unread", with a number after that if there's one already.
fn keys() -> List<Text> {
  Storage.keys(:local).filter(key => {
    key.starts_with("{storage_key}.unread") or (key == storage_key and workspace.is_unreadable)
  })
}

fn look() {
  @texts = Set.of(keys().filter_map(key => Storage.get(:local, key))).keys()
}

pub fn dismiss(text: Text) {
  for key in keys() {
    if Storage.get(:local, key) != text { continue }
    if key == storage_key { workspace.save_afresh() } else { _ = Storage.set(:local, key, none) }
  }

  look()
}
