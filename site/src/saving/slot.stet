// The browser's slot for the workspace. Only write to it inside `guard.run`.
import page { Storage, StorageArea }
import storage
import ../rules/backup
import ../rules/workspace { Workspace }
import ../sample/sample
import ./steps

pub const key = "assortment"

var area = move_earlier_save()

// Only :unsent outlasts a crash, but earlier versions of the page saved in :local. Returns the area
// that has the workspace, which is still :local if there's no room for a copy.
fn move_earlier_save() -> StorageArea {
  if Storage.get(:unsent, key) is not none { return :unsent }
  text = Storage.get(:local, key) else return :unsent
  if not Storage.set(:unsent, key, text) { return :local }
  _ = Storage.set(:local, key, none)
  :unsent
}

live saved = storage.slot(
  key,
  sample.workspace(),
  from_text: backup.read_save,
  area: @area,
  on.outside_change: take_outside_change(),
)

pub live work = @saved.value
pub live is_unsaved = @saved.has_failed
pub live is_unreadable = @saved.is_unreadable

// This isn't `work` if a save has failed, the text is damaged, or another tab has only just saved.
pub fn text_in_storage() -> Text? { Storage.get(@area, key) }

pub fn read_again() { @saved.read_again() }

// Every change to the workspace comes through here, Undo's included, so that none frees an id.
pub fn change<R: Owned, E>(make_change: pure fn(edit Workspace) -> R fails E) -> R fails E {
  before = copy @work
  @saved.change(work => {
    answer = make_change(edit work)
    work.keep_ids_used(before)
    answer
  })
}

// Saves the work as it is, which `change` might skip.
pub fn save_again() { @saved.set(@work) }

// Saves the work over an unreadable text, without first setting that aside.
pub fn overwrite_unreadable() {
  _ = Storage.set(@area, key, none)
  save_again()
}

// While this stays the same, no id passes from one thing to another.
pub live id_scope = IdScope { edition: @work.edition, fallbacks: @fallbacks }

// Replacing everything gives the workspace a new edition. But the sample has none when it takes the
// place of work that was removed, or damaged and then saved over, so those fallbacks are counted.
pub data IdScope { edition: Text?, fallbacks: Int }

var fallbacks = 0

// This lags behind, so it's still true when another tab's save takes the place of a damaged text.
var was_unreadable = false

task remember_damage {
  restart on @is_unreadable

  @was_unreadable = @is_unreadable
}

// This runs only when the slot takes another tab's work. It doesn't while this tab has unsaved
// work, or for a text that's set aside, so guard.stet and unreadable.stet each watch the storage as
// well.
fn take_outside_change() {
  // Undo would erase what the other tab has saved.
  steps.forget()
  if @saved.found is none or @was_unreadable { @fallbacks += 1 }
}
