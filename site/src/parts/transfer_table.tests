import test_tabs { BrowserTab, css, open_tab }
import ../rules/small_chain { drafting_swap, kayak, small_register }
import ../testing { exported, open_after_example, open_with, rows, search, tick_stranded }

with test_tabs

test "a transfer is found by its number as it's shown, in the review and in Stock" {
  set_time_limit(120s)
  seventh: Text = "Paddleboard No. 7 | Torquay | Bognor Regis | 2 × 2 | 204 km | £472.00"
  tab = open_tab("/")
  tab.click("Try that move")
  search(tab, "No. 7")
  expect rows(tab) == [seventh]

  tab.click("Apply the draft")
  search(tab, "No. 7")
  expect rows(tab) == [seventh]
  expect exported(tab) == ["7,Paddleboard,Torquay,Bognor Regis,2,2,204,472.00,,"]
  tab.click("Tick all")
  expect tab.is_visible("1 of 1 ticked.")
  tab.click("Change cases")
  expect tab.is_visible("No. 7, Paddleboard, Torquay to Bognor Regis, 2 cases")
  tab.click("Cancel")

  search(tab, "no. 1")
  expect rows(tab).size == 1 and rows(tab)[0].starts_with("Bodyboard No. 1 | Skegness | Cromer |")
  search(tab, "No. 78")
  expect exported(tab).is_empty() and not tab.has_text(css("main"), "No transfers are waiting")
  search(tab, "Paddleboard")
  expect rows(tab).has(seventh)
}

test "a transfer is found by its number among other words" {
  set_time_limit(120s)
  tab = open_after_example()
  search(tab, "pizza 61")
  expect rows(tab) == ["Stonebaked pizza No. 61 | Peterhead | Hastings | 1 × 8 | 756 km | £15.20"]
}

// Opens one of the tables, on a chain where a product's name looks like a transfer's number.
fn open_table(name: Str) -> BrowserTab {
  var work = drafting_swap()
  work.draft.products[kayak].name = "No. 1 kayak"
  if name == "review" { return open_with(work, "/review") }

  work.apply_draft(Moment.epoch())
  if name == "send on" { work.cancel(work.stock.transfers()) }
  work.draft.stores = small_register().stores
  tab = open_with(work, if name == "withdrawn" { "/review" } else { "/stock" })
  if name == "withdrawn" { tab.click("Withdrawn (3)") }
  if name == "send on" {
    tick_stranded(tab)
    tab.click("Send on")
  }

  tab
}

test "in every table of transfers, a number finds its transfer alone, and other searches don't" {
  set_time_limit(120s)
  name = each("stock", "review", "withdrawn", "send on")
  (tab, within) = (open_table(name), if name == "send on" { "dialog" } else { "main" })
  all = rows(tab, within: within)
  expect all.size >= 3

  var searches = List<(Text, List<Text>)>()
  for number in [0, 1, 2, 3, 4, 6, 11] {
    found = all.filter(row => row.contains("No. {number} |") or row.contains("No. {number} ·"))
    searches.push((["No. {number}", "nO. {number}", " NO.  {number} "][number % 3], found))
  }

  kayaks = all.filter(row => row.contains("kayak"))
  searches += [
    ("No. 1 kayak", kayaks),
    ("no.", kayaks),
    ("No. 99999999999999999999", []),
    ("", all),
  ]
  for (typed, found) in searches {
    search(tab, typed, within: within)
    expect rows(tab, within: within) == found
  }
}
