// The workspace, which is saved in the browser, and what the screens derive from it.
import calls { CallError }
import page { Storage, StorageArea }
import storage
import extra/undo
import ./rules/backup
import ./rules/changes
import ./rules/preview { Preview }
import ./rules/workspace { Workspace }
import ./sample/sample

// Each step is a whole workspace, so only so many are kept.
var history = undo.History<Workspace>.new(max_steps: 40)

const slot_name = "assortment"

var area = move_earlier_save()

live saved = storage.slot(
  slot_name,
  sample.workspace(),
  from_text: backup.read_save,
  area: @area,
  on.outside_change: take_outside_change(),
)

// How often saved work has been removed, or saved over once it was damaged. The sample that then
// takes its place has no new edition to tell it by.
var fallbacks = 0
var was_unreadable = false

fn take_outside_change() {
  // Undo would erase what another tab has saved.
  @history.clear()
  if @saved.found is none or @was_unreadable { @fallbacks += 1 }
}

// Only :unsent outlasts a crash, but earlier versions of the page saved in :local. Returns the area
// that has the workspace, which is still :local if there's no room for a copy.
fn move_earlier_save() -> StorageArea {
  if Storage.get(:unsent, slot_name) is not none { return :unsent }
  text = Storage.get(:local, slot_name) else return :unsent
  if not Storage.set(:unsent, slot_name, text) { return :local }
  _ = Storage.set(:local, slot_name, none)
  :unsent
}

pub live is_unreadable = @saved.is_unreadable

// Each saved text that couldn't be read, oldest first. While `is_unreadable`, the last is the
// slot's.
pub var unreadable_texts = find_unreadable_texts()

live other_tabs = storage.watch(slot_name, on.outside_change: hear_other_tab())

fn hear_other_tab() {
  look_for_missed_save()
  @unreadable_texts = find_unreadable_texts()
}

task follow_unreadable_texts {
  restart on @is_unreadable

  @was_unreadable = @is_unreadable
  @unreadable_texts = find_unreadable_texts()
}

const places = [StorageArea.local, :unsent]

// Before the slot saves over such a text, it copies it to NAME.unread, or else to NAME.unread.2,
// and so on.
fn set_aside_keys(place: StorageArea) -> List<Text> {
  Storage.keys(place)
    .filter(key => key.starts_with("{slot_name}.unread"))
    .sorted_by(key => key.size)
}

fn find_unreadable_texts() -> List<Text> {
  var texts = List<Text>()
  for place in places {
    texts += set_aside_keys(place).filter_map(key => Storage.get(place, key))
  }

  if @is_unreadable and Storage.get(@area, slot_name) is some(text) {
    texts.retain(it => it != text)
    texts.push(text)
  }

  Set.of(texts).keys()
}

// This goes by the text, since another tab may have moved it. Changes that couldn't be saved may
// have been waiting for the room, so they're saved now.
pub fn delete_unreadable(text: Str) {
  shown = shown_and_latest()
  for place in places { delete_set_aside(place, text) }
  is_in_slot = @is_unreadable and Storage.get(@area, slot_name) == text
  if is_in_slot { _ = Storage.set(@area, slot_name, none) }
  if is_in_slot or @is_unsaved { save(shown) }
  @unreadable_texts = find_unreadable_texts()
}

// The slot uses the first key that's free, so the later texts move up to stay oldest first. One
// that there's no room to copy stays where it is.
fn delete_set_aside(place: StorageArea, text: Str) {
  var free = Deque<Text>()
  for key in set_aside_keys(place) {
    found = Storage.get(place, key) else continue
    if found != text {
      earlier = free.pop_front() else continue
      if not Storage.set(place, earlier, found) {
        free.clear()
        continue
      }
    }

    _ = Storage.set(place, key, none)
    free.push_back(key)
  }
}

pub live is_unsaved = @saved.has_failed
pub live work = @saved.value
pub live current = @work.current
pub live draft = @work.draft
pub live stock = @work.stock
pub live reach = @work.reach

// While this stays the same, no id passes from one thing to another.
pub live edition = (@work.edition, @fallbacks)

pub live draft_changes = changes.describe(@current, @draft)
pub live has_draft = not @draft_changes.is_empty()
pub live outcome = Preview(@current, @draft, @stock, @reach)
pub live totals = @outcome.totals(@draft)

pub live can_undo = @history.can_undo() and not @is_left_behind
pub live can_redo = @history.can_redo() and not @is_left_behind

// While the slot has unsaved work, it keeps that and ignores other tabs' saves. So those are found
// by comparing what's stored with what was there when this tab's save failed.
var stored_at_failure: Text? = none

// This lasts until a reload, since saving this tab's work would erase the other's.
pub var is_left_behind = false

fn note_any_failure() {
  @stored_at_failure = if @is_unsaved { Storage.get(@area, slot_name) } else { none }
}

fn look_for_missed_save() {
  if @is_unsaved and Storage.get(@area, slot_name) != @stored_at_failure { @is_left_behind = true }
}

// Returns the workspace that's on screen, and fails if another tab has saved since that was read. A
// planner decides by what they see, so their edit may be wrong for a newer one.
fn shown_and_latest() -> Workspace {
  look_for_missed_save()
  if @is_left_behind {
    fail calls.invalid(
      "Another tab has saved, so this wasn't done. Take a backup, and then reload."
    )
  }

  shown = copy @saved.value
  @saved.read_again()
  if @saved.value != shown {
    fail calls.invalid("Another tab has just made a change, so this wasn't done. Check it again.")
  }

  shown
}

// Every edit comes through here, and is one step for Undo.
pub fn change<R: Owned, E>(make_change: pure fn(edit Workspace) -> R fails E) -> R
    fails E | CallError {
  before = shown_and_latest()
  answer = @saved.change(work => {
    made = make_change(edit work)
    work.keep_ids_used(before)
    made
  })

  note_any_failure()
  if @saved.value != before { @history.record(before) }
  answer
}

fn save(take whole: Workspace) {
  whole.keep_ids_used(@work)
  @saved.set(whole)
  note_any_failure()
}

pub fn step_back() {
  var earlier = shown_and_latest()
  if @history.undo(edit earlier) { save(earlier) }
}

pub fn step_forward() {
  var later = shown_and_latest()
  if @history.redo(edit later) { save(later) }
}

pub fn replace_everything(take replacement: Workspace) {
  replacement.edition = page.uuid()
  change(work => work = copy replacement)
}
