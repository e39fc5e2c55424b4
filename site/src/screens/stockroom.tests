import test_tabs { BrowserTab, css, in_row, open_tab, role, wait }
import ../rules/small_chain { after_swap, at, bay, drafting_swap, kayak }
import ../testing { exported, figures, map_marks, open_after_example, open_with, rows }

with test_tabs

test "an applied draft is shipped and ordered, until only the stranded stock is left" {
  tab = open_with(drafting_swap(), "/review")
  tab.click("Apply the draft")
  expect figures(tab) == ["£272.00", "3 transfers", "£36.00", "2 cases", "£315.00", "8 units"]
  expect map_marks(tab) == ["drop", "", "gain", "gain"]

  tab.click(in_row("Kayak", role(:checkbox)))
  tab.click("Mark as shipped")
  expect figures(tab)[..2] == ["£72.00", "2 transfers"] and tab.is_disabled("Mark as shipped")
  tab.click("Tick all")
  tab.click("Mark as shipped")

  tab.click(role(:tab, "To order"))
  expect rows(tab) == ["Gelato | Dale | 2 | 0 | 2 | £36.00"]
  tab.click("Tick all")
  tab.click("Mark as received")
  expect figures(tab) == ["£0.00", "0 transfers", "£0.00", "0 cases", "£315.00", "8 units"]

  tab.click("History")
  expect tab.texts(css("article .badge"))
    == ["3 stores", "3 transfers", "£36.00 to order", "£315.00 stranded"]
}

test "canceled transfers strand their stock, until it's found a home" {
  tab = open_with(after_swap(), "/stock")
  tab.click("Tick all")
  tab.click("Cancel transfers")
  expect figures(tab) == ["£0.00", "0 transfers", "£308.00", "7 cases", "£587.00", "34 units"]
  tab.click("Find homes for stranded stock")
  expect figures(tab)[..2] == ["£272.00", "3 transfers"]
}

test "a transfer that's ticked in two tabs ships once" {
  first = open_with(after_swap(), "/stock")
  second = open_tab("/stock")
  first.click("Tick all")
  second.click("Tick all")
  first.click("Mark as shipped")
  expect second.is_disabled("Mark as shipped")
  expect figures(second) == ["£0.00", "0 transfers", "£36.00", "2 cases", "£315.00", "8 units"]
}

test "the map follows the tab, and exactly one case isn't a part case" {
  var work = after_swap()
  _ = work.recount(at(bay, kayak), 4)
  tab = open_with(work, "/stock?show=stranded")
  expect rows(tab)[0] == "Kayak | Bay | 2 of 4 | No taker | £200.00"
  expect map_marks(tab) == ["drop", "", "", ""]
  tab.click(role(:tab, "To order"))
  expect map_marks(tab) == ["", "", "gain", ""]
}

test "the history has the latest draft first" {
  var work = after_swap()
  work.draft.stores[bay].is_closed = true
  work.apply_draft(Moment.epoch() + 24h)
  tab = open_with(work, "/history")
  expect tab.texts(css(".changes li:first-child"))
    == ["Close Bay", "Move Bay from Coastal to Inland"]
}

fn expect_paddleboards(tab: BrowserTab, reason: Str) {
  for store in ["Torquay", "Skegness", "Southport"] {
    expect rows(tab).any(row => row.starts_with("Paddleboard | {store}") and row.contains(reason))
  }

  expect exported(tab).count(line => line.ends_with(",{reason}")) == 3
}

test "stranded stock says whether a store would take it" {
  set_time_limit(120s)
  tab = open_after_example()
  tab.click(role(:tab, "Stranded"))
  tab.type(css(".table-tools input"), "Paddleboard")
  wait(1s)
  expect_paddleboards(tab, "No taker")

  tab.click(role(:tab, "Transfers"))
  tab.click("Tick all")
  tab.click("Cancel transfers")
  tab.click(role(:tab, "Stranded"))
  tab.type(css(".table-tools input"), "Paddleboard")
  wait(1s)
  expect_paddleboards(tab, "Can be sent")

  // The nearest of them is 204 km from Bognor Regis.
  tab.type("Longest transfer", "200 km")
  expect_paddleboards(tab, "Too far")
  tab.type("Longest transfer", "400 km")
  expect_paddleboards(tab, "Can be sent")
}
