// Finds and deletes the saved texts that couldn't be read, which may be all of someone's work.
import page { Storage, StorageArea }
import storage
import ./guard
import ./slot

// These are oldest first. While the slot's own text is unreadable, that's the last.
pub var texts = find_texts()

// Another tab may damage, set aside or delete a text. Their keys all start with the slot's.
live other_tabs = storage.watch(slot.key, on.outside_change: @texts = find_texts())

// This tab's own save sets a text aside too, and the watch doesn't hear that.
task follow_slot {
  restart on slot.is_unreadable

  @texts = find_texts()
}

const places = [StorageArea.local, :unsent]

// Before the slot saves over such a text, it copies it to KEY.unread, or else to KEY.unread.2, and
// so on.
fn set_aside_keys(place: StorageArea) -> List<Text> {
  Storage.keys(place).filter(key => key.starts_with("{slot.key}.unread")).sorted_by(key => key.size)
}

fn find_texts() -> List<Text> {
  var found = List<Text>()
  for place in places {
    found += set_aside_keys(place).filter_map(key => Storage.get(place, key))
  }

  if slot.is_unreadable and slot.text_in_storage() is some(text) {
    found.retain(it => it != text)
    found.push(text)
  }

  Set.of(found).keys()
}

// This goes by the text, since another tab may have moved it.
pub fn delete(text: Str) {
  guard.run(_ => {
    for place in places { delete_set_aside(place, text) }
    if slot.is_unreadable and slot.text_in_storage() == text {
      slot.overwrite_unreadable()
    } else if slot.is_unsaved {
      // The unsaved changes may have been waiting for the room.
      slot.save_again()
    }
  })

  @texts = find_texts()
}

// The slot uses the first key that's free, so the later texts move up to stay oldest first. One
// that there's no room to copy stays where it is.
fn delete_set_aside(place: StorageArea, text: Str) {
  var free = Deque<Text>()
  for key in set_aside_keys(place) {
    found = Storage.get(place, key) else continue
    if found != text {
      earlier = free.pop_front() else continue
      if not Storage.set(place, earlier, found) {
        free.clear()
        continue
      }
    }

    _ = Storage.set(place, key, none)
    free.push_back(key)
  }
}
