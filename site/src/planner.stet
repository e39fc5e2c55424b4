// The workspace, which is saved in the browser, and what the screens derive from it.
import calls { CallError }
import page { Storage, StorageArea }
import storage
import extra/undo
import ./rules/backup
import ./rules/changes
import ./rules/preview { Preview }
import ./rules/workspace { Workspace }
import ./sample/sample

// Each step is a whole workspace, so only so many are kept.
var history = undo.History<Workspace>.new(max_steps: 40)

const slot_name = "assortment"

var area = move_earlier_save()

// Undo would erase what another tab has saved, so that clears the history.
live saved = storage.slot(
  slot_name,
  sample.workspace(),
  from_text: backup.restore,
  area: @area,
  on.outside_change: @history.clear(),
)

// Only :unsent outlasts a crash, but earlier versions of the page saved in :local. Returns the area
// that has the workspace, which is still :local if there's no room for a copy.
fn move_earlier_save() -> StorageArea {
  if Storage.get(:unsent, slot_name) is not none { return :unsent }
  text = Storage.get(:local, slot_name) else return :unsent
  if not Storage.set(:unsent, slot_name, text) { return :local }
  _ = Storage.set(:local, slot_name, none)
  :unsent
}

pub live is_unreadable = @saved.is_unreadable

// Each saved text that couldn't be read, oldest first. While `is_unreadable`, the last is the
// slot's.
pub var unreadable_texts = find_unreadable_texts()

live other_tabs =
  storage.watch(slot_name, on.outside_change: @unreadable_texts = find_unreadable_texts())

task follow_unreadable_texts {
  restart on @is_unreadable

  @unreadable_texts = find_unreadable_texts()
}

// Before the slot saves over such a text, it copies it to NAME.unread, or else to NAME.unread.2,
// and so on.
fn find_unreadable_texts() -> List<Text> {
  var texts = List<Text>()
  for place in [StorageArea.local, :unsent] {
    keys = Storage.keys(place).filter(key => key.starts_with("{slot_name}.unread"))
    texts += keys.sorted_by(key => key.size).filter_map(key => Storage.get(place, key))
  }

  if @is_unreadable and Storage.get(@area, slot_name) is some(text) {
    texts.retain(it => it != text)
    texts.push(text)
  }

  texts
}

pub live is_unsaved = @saved.has_failed
pub live work = @saved.value
pub live current = @work.current
pub live draft = @work.draft
pub live stock = @work.stock
pub live reach = @work.reach

pub live draft_changes = changes.describe(@current, @draft)
pub live has_draft = not @draft_changes.is_empty()
pub live outcome = Preview(@current, @draft, @stock, @reach)
pub live totals = @outcome.totals(@draft)

pub live can_undo = @history.can_undo()
pub live can_redo = @history.can_redo()

// Returns the workspace that's on screen, and fails if another tab has saved since that was read. A
// planner decides by what they see, so their edit may be wrong for a newer one.
fn shown_and_latest() -> Workspace {
  shown = copy @saved.value
  @saved.read_again()
  if @saved.value != shown {
    fail calls.invalid("Another tab has just made a change, so this wasn't done. Check it again.")
  }

  shown
}

// Every edit comes through here, and is one step for Undo.
pub fn change<R: Owned, E>(make_change: pure fn(edit Workspace) -> R fails E) -> R
    fails E | CallError {
  before = shown_and_latest()
  answer = @saved.change(make_change)
  if @saved.value != before { @history.record(before) }
  answer
}

pub fn step_back() {
  var earlier = shown_and_latest()
  if @history.undo(edit earlier) { @saved.set(earlier) }
}

pub fn step_forward() {
  var later = shown_and_latest()
  if @history.redo(edit later) { @saved.set(later) }
}
