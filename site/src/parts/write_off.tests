import test_tabs { BrowserTab, css, open_tab, role }
import ../rules/small_chain { after_swap, at, bay, kayak }
import ../testing {
  download, download_backup, exported, figures, held, open_after_example, open_sample_panel,
  open_with, rows, saved_work, store_work, tick_stranded, upload_backup, visit_sample_product,
  warning,
}

with test_tabs

fn start_writing_off(tab: BrowserTab, search: Str, amount: Str, reason: Str) {
  tick_stranded(tab, search)
  tab.click("Write off")
  tab.type("Take", amount)
  tab.type("Reason", reason)
}

// Returns the text of History's latest entry, and its export.
fn record(tab: BrowserTab) -> (List<Text>, Text) {
  tab.click("History")
  sheet = download(tab, "Export write-offs")
  (tab.texts(css("article:first-of-type :is(h2, li, .badge)")), sheet)
}

test "a write-off warns of the draft, leaves what's promised, and can be undone" {
  set_time_limit(240s)
  tab = open_after_example()
  open_sample_panel(tab, "Paddleboard", "Torquay")
  tab.type("Exception", "Always carry")
  tab.click("Add to draft")
  tab.visit("/stock")
  start_writing_off(tab, "Paddleboard Torquay", "All", "Returned")
  expect warning(tab) == ["The draft would carry 1 ticked row again:", "Paddleboard at Torquay"]
  expect figures(tab, within: "dialog") == ["£354.00", "3 units"]
  expect rows(tab, within: "dialog") == ["Paddleboard | Torquay | 3 | £354.00"]
  tab.click("Confirm")
  expect held(tab, "Paddleboard", "Torquay") == 4 and figures(tab)[4] == "£5,406.95"
  tab.click(role(:tab, "Transfers"))
  expect rows(tab)[0].starts_with("Paddleboard No. 7 | Torquay | Bognor Regis | 2 × 2")

  expect record(tab).0[1..]
    == ["Write off stranded stock: Returned", "3 units", "£354.00 written off"]
  tab.click("Undo")
  expect held(tab, "Paddleboard", "Torquay") == 7 and tab.count(css("article")) == 1
  expect tab.is_disabled("Export write-offs")
}

test "part cases are written off once, and their record outlasts a new cost and a restore" {
  set_time_limit(240s)
  tab = open_after_example()
  start_writing_off(tab, "", "Part cases only", "Marked down")
  expect figures(tab, within: "dialog") == ["£1,396.35", "267 units"] and warning(tab).is_empty()
  tab.click("Confirm")
  expect exported(tab).size == 30 and figures(tab)[4] == "£4,364.60"
  start_writing_off(tab, "", "Part cases only", "Marked down")
  expect tab.is_visible("There's nothing to write off.") and tab.is_disabled("Confirm")
  tab.click("Cancel")

  (entry, sheet) = record(tab)
  expect entry[1..]
    == ["Write off stranded stock: Marked down", "267 units", "£1,396.35 written off"]
  expect sheet.lines().size == 66 and tab.count(css("article")) == 2
  expect sheet.contains(",Marked down,Torquay,Paddleboard,1,118.00\r\n")

  visit_sample_product(tab, "Paddleboard")
  tab.click("Edit product")
  tab.type("Unit cost (£)", "200")
  tab.click("Add to draft")
  tab.click("Draft")
  tab.click("Apply the draft")
  saved = download_backup(tab)
  tab.click("Reset to the sample")
  tab.click("Replace")
  expect saved_work(tab).write_offs.is_empty()
  upload_backup(tab, saved)
  tab.click("Replace")
  expect record(tab).1 == sheet
  expect tab.texts(css("article:nth-of-type(2) :is(h2, li, .badge)")) == entry
}

test "a write-off needs a reason, and backing out changes nothing" {
  tab = open_with(after_swap(), "/stock")
  tick_stranded(tab)
  tab.click("Write off")
  expect figures(tab, within: "dialog") == ["£315.00", "8 units"] and tab.is_disabled("Confirm")
  tab.type("Reason", "Destroyed")
  expect not tab.is_disabled("Confirm")
  tab.click("Cancel")
  expect saved_work(tab) == after_swap() and not tab.is_disabled("Write off")
}

test "stock that's being written off in two tabs goes once" {
  tabs = [open_with(after_swap(), "/stock"), open_tab("/stock")]
  for tab in tabs { start_writing_off(tab, "", "All", "Destroyed") }
  tabs[0].click("Confirm")
  expect tabs[1].is_disabled("Confirm") and saved_work(tabs[1]).write_offs.size == 1
}

test "nothing is written off from a dialog that's out of date" {
  tab = open_with(after_swap(), "/stock")
  start_writing_off(tab, "", "All", "Destroyed")
  var other = after_swap()
  _ = other.recount(at(bay, kayak), 9)
  store_work(tab, other, is_heard: false)
  tab.click("Confirm")
  expect saved_work(tab) == other and figures(tab, within: "dialog") == ["£715.00", "12 units"]
  expect tab.has_text(css("body"), "Another tab has just made a change")
}
