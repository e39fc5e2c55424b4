// What the screens read of the workspace, and how they change it. saving/ keeps it in the browser.
import calls { CallError }
import page
import ./rules/changes
import ./rules/preview { Preview }
import ./rules/workspace { Workspace }
import ./saving/slot
import ./saving/steps

pub live work = slot.work
pub live current = @work.current
pub live draft = @work.draft
pub live stock = @work.stock
pub live reach = @work.reach

pub live draft_changes = changes.describe(@current, @draft)
pub live has_draft = not @draft_changes.is_empty()
pub live outcome = Preview(@current, @draft, @stock, @reach)
pub live totals = @outcome.totals(@draft)

// Every edit comes through here. It's saved at once, and is one step for Undo.
pub fn change<R: Owned, E>(make_change: pure fn(edit Workspace) -> R fails E) -> R
    fails E | CallError {
  steps.make(make_change)
}

pub fn replace_everything(take replacement: Workspace) {
  replacement.edition = page.uuid()
  change(work => work = copy replacement)
}
