import json
import test_tabs { BrowserTab, css, open_tab, role }
import ../rules/backup
import ../rules/plain_model { Step, take_step }
import ../rules/small_chain { after_swap, at, bay, drafting_swap, fell, gelato }
import ../testing {
  click_outside_dialog, count_in_sample, download_backup, draft_bar, exported, figures, held,
  open_after_example, open_sample_panel, open_with, rows, saved_work, search, store_work, sums,
  tick, tick_stranded, upload_backup,
}

with test_tabs

fn open_form(tab: BrowserTab, label: Str) {
  tick(tab, label)
  tab.click("Change cases")
}

fn save_cases(tab: BrowserTab, typed: Str) {
  tab.type("Cases", typed)
  tab.click("Save")
}

fn change(tab: BrowserTab, label: Str, cases: Int) {
  open_form(tab, label)
  save_cases(tab, "{cases}")
}

fn expect_case_fewer(tab: BrowserTab) {
  before = saved_work(tab)
  expect tab.is_disabled("Change cases")
  tick(tab, "No. 7")
  tick(tab, "No. 8")
  expect tab.is_disabled("Change cases")
  tick(tab, "No. 8")
  tab.click("Change cases")
  expect tab.is_visible("No. 7, Paddleboard, Torquay to Bognor Regis, 2 cases")
  expect tab.value("Cases") == "2"
  tab.type("Cases", "1")
  tab.click("Cancel")
  expect saved_work(tab) == before

  tab.click("Change cases")
  expect tab.value("Cases") == "2"
  save_cases(tab, "1")
  expect rows(tab).has("Paddleboard No. 7 | Torquay | Bognor Regis | 1 × 2 | 204 km | £236.00")
  expect sums(tab) == ["£5,433.80", "£1,799.80", "£5,996.95"] and figures(tab)[1] == "77 transfers"
  expect tab.count(css("dialog")) == 0 and tab.is_disabled("Cancel transfers")
  tab.click(role(:tab, "Stranded"))
  expect rows(tab).has("Paddleboard | Torquay | 5 of 7 | Can be sent | £590.00")
  tab.click("Undo")
  expect saved_work(tab) == before and sums(tab) == ["£5,669.80", "£1,563.80", "£5,760.95"]
}

test "one ticked transfer can be given a case fewer, and that can be undone" {
  set_time_limit(120s)
  expect_case_fewer(open_after_example())
}

test "a transfer's cases can be changed on a phone" {
  set_time_limit(120s)
  tab = open_after_example()
  tab.resize(390, 800)
  expect_case_fewer(tab)
}

test "a case more than is needed is marked, exported, backed up and shipped" {
  set_time_limit(240s)
  tab = open_after_example()
  change(tab, "No. 2", 4)
  row = "Bodyboard No. 2 1 case not needed | Greenock | Stranraer | 4 × 4 | 118 km | £176.00"
  expect rows(tab).has(row) and sums(tab) == ["£5,713.80", "£1,563.80", "£5,716.95"]
  expect exported(tab).has("2,Bodyboard,Greenock,Stranraer,4,4,118,176.00,,1 case not needed")

  saved = download_backup(tab)
  tab.click("Reset to the sample")
  tab.click("Replace")
  expect saved_work(tab).stock.transfers().is_empty()
  upload_backup(tab, saved)
  tab.click("Replace")
  tab.click("Stock")
  expect rows(tab).has(row)

  tick(tab, "No. 2")
  tab.click("Mark as shipped")
  expect (held(tab, "Bodyboard", "Greenock"), held(tab, "Bodyboard", "Stranraer")) == (6, 16)
}

test "taking off the case that isn't needed clears the mark" {
  set_time_limit(120s)
  tab = open_after_example()
  count_in_sample(tab, "Bodyboard", "Cromer", 4)
  expect rows(tab).any(row => row.starts_with("Bodyboard No. 1 1 case not needed |"))
  change(tab, "No. 1", 2)
  expect exported(tab).all(line => line.ends_with(","))
  expect sums(tab) == ["£5,625.80", "£1,563.80", "£5,804.95"]
}

test "a top-up stays one, and is marked beyond its ceiling" {
  set_time_limit(240s)
  tab = open_after_example()
  tick_stranded(tab, "Paddleboard")
  tab.click("Send on")
  tab.click("Confirm")
  tab.click(role(:tab, "Transfers"))
  search(tab, "Top-up Southport")
  change(tab, "No. 78 · Top-up", 1)
  expect sums(tab) == ["£7,085.80", "£1,563.80", "£4,344.95"]
  change(tab, "No. 80 · Top-up", 2)
  expect sums(tab) == ["£7,321.80", "£1,563.80", "£4,108.95"]
  expect rows(tab).map(row => "{row.cut_text(" × ").0}") == [
    "Paddleboard No. 80 · Top-up 1 case not needed | Southport | Barrow | 2",
    "Paddleboard No. 78 · Top-up | Southport | Blackpool | 1",
  ]
}

test "a number that won't do is refused with the reason, and one that's too far can be changed" {
  set_time_limit(240s)
  tab = open_after_example()
  before = saved_work(tab)
  open_form(tab, "No. 7")
  for (typed, reason) in [
    ("0", "Enter a number that's at least 1."),
    ("-1", "Enter a number that's at least 1."),
    ("1.5", "Enter a whole number."),
    ("two", "Enter a whole number."),
    ("", "This is required."),
    ("4", "Torquay can spare at most 3 cases for this transfer."),
    ("9223372036854775807", "Torquay can spare at most 3 cases for this transfer."),
  ] {
    save_cases(tab, typed)
    expect tab.texts(css(".field-error")) == [reason] and saved_work(tab) == before
  }

  tab.click("Cancel")
  tab.type("Longest transfer", "200 km")
  trip = "Paddleboard No. 7 Too far | Torquay | Bognor Regis"
  expect rows(tab).has("{trip} | 2 × 2 | 204 km | £472.00")
  tab.click("Change cases")
  save_cases(tab, "1")
  expect rows(tab).has("{trip} | 1 × 2 | 204 km | £236.00")
}

test "a change skips the draft and History, and a review goes by it" {
  set_time_limit(240s)
  tab = open_after_example()
  change(tab, "No. 7", 1)
  expect draft_bar(tab).is_empty()
  tab.click("History")
  badges = tab.texts(css("article .badge"))
  expect tab.count(css("article")) == 1
  expect badges.has("77 transfers") and badges.has("£5,760.95 stranded")

  open_sample_panel(tab, "Paddleboard", "Bognor Regis")
  tab.type("Exception", "Never carry")
  tab.click("Add to draft")
  tab.visit("/review")
  expect tab.texts(css(".flow-chart dd"))[0] == "£236.00"
  tab.click("Withdrawn (1)")
  expect rows(tab) == ["Paddleboard No. 7 | Torquay | Bognor Regis | 1 × 2 | 204 km | £236.00"]
  expect not tab.is_visible("Change cases")
}

test "saving the same number leaves nothing to undo" {
  tab = open_with(after_swap(), "/stock")
  open_form(tab, "No. 3")
  tab.click("Save")
  expect tab.count(css("dialog")) == 0 and tab.is_disabled("Undo")
  expect saved_work(tab) == after_swap()
}

test "the form keeps an entry through a click outside it, and closes at Escape" {
  tab = open_with(after_swap(), "/stock")
  open_form(tab, "No. 3")
  tab.type("Cases", "2")
  click_outside_dialog(tab)
  expect tab.value("Cases") == "2"
  tab.press("escape")
  expect tab.count(css("dialog")) == 0 and saved_work(tab) == after_swap()
}

test "a rise that a backup couldn't hold is refused" {
  // Only an edited backup is this quick a way to such a count.
  edited = json.encode(after_swap()).replace(`"counts":[`, `"counts":[[11,3,2999997],`)
  tab = open_with(backup.restore(edited) else panic("it's within the limits"), "/stock")
  open_form(tab, "No. 3")
  save_cases(tab, "2")
  expect tab.texts(css(".field-error"))
    == ["Dale would have more than a backup can hold. Send at most 1 case."]
}

test "two tabs can't give the same spare case to two transfers" {
  var work = after_swap()
  _ = work.recount(at(bay, gelato), 30)
  (first, second) = (open_with(work, "/stock"), open_tab("/stock"))
  open_form(first, "No. 1")
  open_form(second, "No. 2")
  second.type("Cases", "2")
  save_cases(first, "4")
  second.click("Save")
  expect second.texts(css(".field-error")) == ["Bay can spare at most 1 case for this transfer."]
  expect saved_work(second).stock.transfers().map(it => it.cases) == [4, 1, 1]
}

test "an open form points out another tab's change, and can't bring back what that tab shipped" {
  (first, second) = (open_with(after_swap(), "/stock"), open_tab("/stock"))
  open_form(first, "No. 1")
  first.type("Cases", "1")
  change(second, "No. 1", 2)
  first.click("Save")
  expect first.is_visible("No. 1, Gelato, Bay to Fell, 2 cases")
  expect saved_work(first).stock.transfers()[0].cases == 2

  tick(second, "No. 1")
  second.click("Mark as shipped")
  expect first.is_visible("No. 1 is no longer open.") and not first.is_visible("Save")
  first.click("Close")
  expect saved_work(first).stock.on_hand(at(fell, gelato)) == 12
}

// Returns a tab that has found No. 1 by its mark and opened its form, and a second tab.
fn tabs_with_marked_form() -> (BrowserTab, BrowserTab) {
  first = open_after_example()
  count_in_sample(first, "Bodyboard", "Cromer", 4)
  search(first, "not needed")
  open_form(first, "No. 1")
  (first, open_tab("/stock"))
}

test "the form stays when another tab's change of cases clears the mark that it was found by" {
  set_time_limit(240s)
  (first, second) = tabs_with_marked_form()
  first.type("Cases", "1")
  change(second, "No. 1", 2)
  expect first.is_visible("No. 1, Bodyboard, Skegness to Cromer, 2 cases")
  first.click("Save")
  expect first.has_text(css("dialog"), "changed")
  expect sums(first) == ["£5,625.80", "£1,563.80", "£5,804.95"] and sums(second) == sums(first)

  tick(second, "No. 1")
  second.click("Cancel transfers")
  expect first.is_visible("No. 1 is no longer open.")
}

test "the form stays, and saves, when another tab's count clears that mark" {
  set_time_limit(240s)
  (first, second) = tabs_with_marked_form()
  first.type("Cases", "2")
  count_in_sample(second, "Bodyboard", "Cromer", 0)
  first.click("Save")
  expect saved_work(first).stock.transfers()[0].cases == 2
  expect sums(first) == ["£5,625.80", "£1,607.80", "£5,804.95"]
}

test "the dialog says that a transfer is no longer open just if it isn't, whatever is searched for" {
  set_time_limit(120s)
  var work = after_swap()
  work.reach = :km_50
  tab = open_with(work, "/stock")
  search(tab, each("too far", "No. 1"))
  open_form(tab, "No. 1")

  // No. 1 takes gelato from Bay to Fell, which are places 0 and 3.
  steps: List<Step> = each(
    [:set_reach(:anywhere)],
    [:set_reach(:anywhere), :change_cases(3, 2), :count(3, 0, 39)],
    [:ship_to(2)],
    [:ship_to(3)],
    [:cancel_to(3), :set_reach(:anywhere), :find_homes],
    [:count(0, 0, 1)],
    [:close_or_reopen(3), :apply],
  )
  for step in steps { take_step(edit work, step) }
  store_work(tab, work)
  is_open = work.stock.transfers().any(it => it.number == 1)
  expect tab.is_visible("No. 1 is no longer open.") == not is_open
  expect tab.is_visible("Save") == is_open
}

test "the form doesn't pass to another transfer that gets its number after an Undo" {
  tab = open_with(after_swap(), "/stock")
  open_form(tab, "No. 1")
  var other = drafting_swap()
  other.draft.stores[fell].is_closed = true
  other.apply_draft(Moment.epoch())
  store_work(tab, other)
  expect not tab.is_visible("Save")
  expect tab.texts(css("dialog p"))
    == ["That transfer was undone, and No. 1 is now a different one."]
}
