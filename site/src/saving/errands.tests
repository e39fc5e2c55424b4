// What the tests of saving share.
import test_tabs { BrowserTab, css }
import ../rules/small_chain { after_swap, bay, cove }
import ../rules/workspace { Workspace }

// Something that a planner does on one screen. Only the last press has to change the workspace.
pub data Errand { address: Text, presses: List<Text> }

pub const all_errands = [
  Errand { address: "/", presses: ["Beach in Inland"] },
  Errand { address: "/", presses: ["Beach in Inland", "Basics in Inland", "Undo"] },
  Errand { address: "/", presses: ["Beach in Inland", "Undo", "Redo"] },
  Errand { address: "/groups", presses: ["Edit Inland", "Delete group"] },
  Errand {
    address: "/stores/{Int(bay)}",
    presses: ["Edit store", "Closed, and carrying nothing", "Add to draft"],
  },
  Errand { address: "/review", presses: ["Discard"] },
  Errand { address: "/review", presses: ["Apply the draft"] },
  Errand { address: "/stock", presses: ["Tick all", "Mark as shipped"] },
  Errand { address: "/stock?show=orders", presses: ["Tick all", "Mark as received"] },
  Errand { address: "/stock?show=stranded", presses: ["Tick all", "Send on", "Confirm"] },
  Errand { address: "/data", presses: ["Start empty", "Replace"] },
]

// It has a draft, open transfers and cases to order, so that each errand has something to do.
pub fn busy() -> Workspace {
  var chain = after_swap()
  chain.draft.stores[cove].is_closed = true
  chain
}

pub fn warns_of_unsaved_work(tab: BrowserTab) -> Bool {
  tab.has_text(css("body"), "couldn't be saved")
}

pub fn asks_for_reload(tab: BrowserTab) -> Bool {
  tab.texts(css(".unsaved")).any(it => it.contains("Take a backup to keep them, and then reload"))
}
