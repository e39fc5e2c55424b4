// Makes each edit as a step that Undo can take back.
import calls { CallError }
import extra/undo
import ../rules/workspace { Workspace }
import ./guard
import ./slot

// Each step is a whole workspace, so only so many are kept.
var history = undo.History<Workspace>.new(max_steps: 40)

pub live can_undo = @history.can_undo() and not guard.is_left_behind
pub live can_redo = @history.can_redo() and not guard.is_left_behind

pub fn make<R: Owned, E>(make_change: pure fn(edit Workspace) -> R fails E) -> R
    fails E | CallError {
  guard.run(before => {
    answer = slot.change(make_change)
    if slot.work != before { @history.record(before) }
    answer
  })
}

pub fn go_back() {
  guard.run(shown => {
    var earlier = copy shown
    if @history.undo(edit earlier) { slot.change(work => work = copy earlier) }
  })
}

pub fn go_forward() {
  guard.run(shown => {
    var later = copy shown
    if @history.redo(edit later) { slot.change(work => work = copy later) }
  })
}

pub fn forget() { @history.clear() }
