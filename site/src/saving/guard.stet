// Keeps this tab from erasing a change that another has saved and this one hasn't shown.
import calls { CallError }
import storage
import ../rules/workspace { Workspace }
import ./slot

// Gives `write` the workspace that's on screen, or fails if another tab has saved since that was
// read. A planner decides by what they see, so their edit may be wrong for a newer one.
pub fn run<R: Owned, E>(write: fn(Workspace) -> R fails E) -> R fails E | CallError {
  look_for_missed_save()
  if @is_left_behind {
    fail calls.invalid(
      "Another tab has saved, so this wasn't done. Take a backup, and then reload."
    )
  }

  shown = copy slot.work
  slot.read_again()
  if slot.work != shown {
    fail calls.invalid("Another tab has just made a change, so this wasn't done. Check it again.")
  }

  answer = write(shown)
  @stored_at_failure = if slot.is_unsaved { slot.text_in_storage() } else { none }
  answer
}

// While the slot has unsaved work, it keeps that and ignores other tabs' saves. So those are found
// by comparing what's stored with what was there when this tab's save failed.
var stored_at_failure: Text? = none

// This lasts until a reload, since saving this tab's work would erase the other's.
pub var is_left_behind = false

// Watching lets the page say so at once, and not only at the next edit.
live other_tabs = storage.watch(slot.key, on.outside_change: look_for_missed_save())

fn look_for_missed_save() {
  if slot.is_unsaved and slot.text_in_storage() != @stored_at_failure { @is_left_behind = true }
}
