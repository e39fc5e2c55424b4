import test_tabs { BrowserTab, css, open_tab, role }
import ../rules/small_chain { after_swap, at, bay, dale, drafting_swap, kayak }
import ../testing {
  count_in_sample, exported, figures, last_download, map_dots, open_after_example, open_with, rows,
  saved_work, search, sums, tick, visit_sample_product,
}

with test_tabs

test "an applied draft is shipped and ordered, until only the stranded stock is left" {
  tab = open_with(drafting_swap(), "/review")
  tab.click("Apply the draft")
  expect figures(tab) == ["£272.00", "3 transfers", "£36.00", "2 cases", "£315.00", "8 units"]
  expect map_dots(tab) == ["drop", "", "gain", "gain"]

  tick(tab, "Kayak")
  tab.click("Mark as shipped")
  expect figures(tab)[..2] == ["£72.00", "2 transfers"] and tab.is_disabled("Mark as shipped")
  tab.click("Tick all")
  tab.click("Mark as shipped")

  tab.click(role(:tab, "To order"))
  expect rows(tab) == ["Gelato | Dale | 2 | 0 | 2 | £36.00"]
  tab.click("Tick all")
  tab.click("Mark as received")
  expect figures(tab) == ["£0.00", "0 transfers", "£0.00", "0 cases", "£315.00", "8 units"]

  tab.click("History")
  expect tab.texts(css("article .badge"))
    == ["3 stores", "3 transfers", "£36.00 to order", "£315.00 stranded"]
}

test "canceled transfers strand their stock, until it's found a home" {
  tab = open_with(after_swap(), "/stock")
  tab.click("Tick all")
  tab.click("Cancel transfers")
  expect figures(tab) == ["£0.00", "0 transfers", "£308.00", "7 cases", "£587.00", "34 units"]
  tab.click("Find homes for stranded stock")
  expect figures(tab)[..2] == ["£272.00", "3 transfers"]
}

test "a transfer that's ticked in two tabs ships once" {
  first = open_with(after_swap(), "/stock")
  second = open_tab("/stock")
  first.click("Tick all")
  second.click("Tick all")
  first.click("Mark as shipped")
  expect second.is_disabled("Mark as shipped")
  expect figures(second) == ["£0.00", "0 transfers", "£36.00", "2 cases", "£315.00", "8 units"]
}

test "Tick all takes just the orders that the search finds, and receiving them can be undone" {
  set_time_limit(120s)
  tab = open_after_example()
  before = figures(tab)
  tab.click(role(:tab, "To order"))
  search(tab, "Hastings")
  tab.click("Tick all")
  expect tab.is_visible("4 of 4 ticked.")
  tab.click("Mark as received")
  expect tab.is_visible("Received 4 orders.")
  expect figures(tab) == before[..2] + ["£1,344.80", "41 cases"] + before[4..]
  tab.click("Undo")
  expect figures(tab) == before and before[2..4] == ["£1,563.80", "48 cases"]
}

test "a ticked transfer that another tab ships is no longer counted, or canceled" {
  set_time_limit(120s)
  first = open_after_example()
  first.click("Tick all")
  second = open_tab("/stock")
  search(second, "No. 7")
  tick(second, "No. 7")
  second.click("Mark as shipped")
  expect first.is_visible("76 of 76 ticked.")
  first.click("Cancel transfers")
  expect first.is_visible("Canceled 76 transfers.")
  expect sums(first) == ["£0.00", "£6,761.60", "£10,958.75"]
}

test "the map follows the tab, and exactly one case isn't a part case" {
  var work = after_swap()
  _ = work.recount(at(bay, kayak), 4)
  tab = open_with(work, "/stock?show=stranded")
  expect rows(tab)[0] == "Kayak | Bay | 2 of 4 | Can top up | £200.00"
  expect map_dots(tab) == ["drop", "", "", ""]
  tab.click(role(:tab, "To order"))
  expect map_dots(tab) == ["", "", "gain", ""]
}

fn expect_paddleboards(tab: BrowserTab, reason: Str) {
  for store in ["Torquay", "Skegness", "Southport"] {
    expect rows(tab).any(row => row.starts_with("Paddleboard | {store}") and row.contains(reason))
  }

  expect exported(tab).count(line => line.ends_with(",{reason}")) == 3
}

test "stranded stock says whether a store would take it" {
  set_time_limit(120s)
  tab = open_after_example()
  tab.click(role(:tab, "Stranded"))
  search(tab, "Paddleboard")
  expect_paddleboards(tab, "Can top up")

  tab.click(role(:tab, "Transfers"))
  tab.click("Tick all")
  tab.click("Cancel transfers")
  tab.click(role(:tab, "Stranded"))
  search(tab, "Paddleboard")
  expect_paddleboards(tab, "Can be sent")

  // The nearest of them is 204 km from Bognor Regis, but other stores have room.
  tab.type("Longest transfer", "200 km")
  expect_paddleboards(tab, "Can top up")
  tab.type("Longest transfer", "400 km")
  expect_paddleboards(tab, "Can be sent")
}

fn count_reasons(tab: BrowserTab) -> List<Int> {
  lines = exported(tab)
  ["Part case", "Can be sent", "Can top up", "Too far", "No taker"].map(reason => {
    lines.count(line => line.ends_with(",{reason}"))
  })
}

test "whole cases can top up a store within the longest transfer, but Find homes sends none" {
  set_time_limit(120s)
  tab = open_tab("/")
  tab.click("Try that move")
  tab.click("Stranded (69)")
  expect count_reasons(tab) == [39, 0, 30, 0, 0]
  tab.click("Apply the draft")
  tab.click(role(:tab, "Stranded"))
  expect count_reasons(tab) == [39, 0, 30, 0, 0]
  tab.click("Find homes for stranded stock")
  expect figures(tab)[1] == "77 transfers"
  tab.type("Longest transfer", "50 km")
  expect count_reasons(tab) == [39, 0, 9, 21, 0]
}

fn marks_notice(tab: BrowserTab) -> List<Text> {
  tab.texts(css("p.alert.warning")).map(text => "{text.cut('.').0}")
}

// Returns the number and the marks of each transfer that has any in the export, in order.
fn exported_marks(tab: BrowserTab) -> List<Text> {
  lines = exported(tab).filter(line => not line.ends_with(","))
  lines.map(line => "{line.cut(',').0}: {line.cut_last(',').1 else ""}").sorted()
}

const paddleboard_trip = "Torquay | Bognor Regis | 2 × 2 | 204 km | £472.00"

test "a transfer is marked as its receiver fills up, and no figure changes" {
  set_time_limit(240s)
  tab = open_after_example()
  expect marks_notice(tab).is_empty() and exported_marks(tab).is_empty()
  for (units, mark) in [
    (1, ""),
    (2, " 1 case not needed"),
    (3, " 1 case not needed"),
    (4, " 2 cases not needed"),
    (0, ""),
  ] {
    count_in_sample(tab, "Paddleboard", "Bognor Regis", units)
    expect rows(tab).has("Paddleboard No. 7{mark} | {paddleboard_trip}")
    expect marks_notice(tab) == if mark.is_empty() { [] } else { ["1 transfer is marked"] }
    expect figures(tab)[..3] == ["£5,669.80", "77 transfers", "£1,563.80"]
  }
}

test "a lower opening stock marks a transfer only once it's applied" {
  set_time_limit(120s)
  tab = open_after_example()
  visit_sample_product(tab, "Paddleboard")
  tab.click("Edit product")
  tab.type("Cases to open with", "1")
  tab.click("Add to draft")
  tab.click("Stock")
  expect rows(tab).has("Paddleboard No. 7 | {paddleboard_trip}") and marks_notice(tab).is_empty()
  tab.click("Review")
  expect tab.texts(role(:tab)) == ["Transfers (0)", "Opening stock (0)", "Stranded (0)"]
  tab.click("Apply the draft")
  expect rows(tab).has("Paddleboard No. 7 1 case not needed | {paddleboard_trip}")
}

test "marks follow the need in order of number, and the longest transfer" {
  set_time_limit(120s)
  tab = open_after_example()
  count_in_sample(tab, "Stonebaked pizza", "Hastings", 24)
  expect exported_marks(tab)
    == ["58: 1 case not needed", "60: 1 case not needed", "61: 1 case not needed"]

  tab.type("Longest transfer", "400 km")
  expect marks_notice(tab) == ["6 transfers are marked"]
  expect exported_marks(tab) == [
    "32: Too far", "33: Too far", "58: 1 case not needed", "60: 1 case not needed / Too far",
    "61: 1 case not needed / Too far", "70: Too far",
  ]

  search(tab, "pizza Hastings")
  tick(tab, "Torquay")
  tab.click("Cancel transfers")
  expect marks_notice(tab) == ["5 transfers are marked"]
  expect rows(tab) == [
    "Stonebaked pizza No. 60 Too far | Greenock | Hastings | 1 × 8 | 668 km | £15.20",
    "Stonebaked pizza No. 61 1 case not needed Too far | Peterhead | Hastings | 1 × 8 | 756 km | £15.20",
  ]
  expect exported_marks(tab) == ["60: Too far", "61: 1 case not needed / Too far"]

  search(tab, "too far")
  expect rows(tab).size == 5
}

test "a marked transfer is exported with its marks, and can still be shipped in full" {
  var work = after_swap()
  _ = work.recount(at(dale, kayak), 2)
  work.reach = :km_400
  tab = open_with(work, "/stock")
  expect exported(tab)[0] == "3,Kayak,Bay,Dale,1,2,445,200.00,,1 case not needed / Too far"
  expect last_download(tab)
    .text()
    .contains("number,product,from,to,cases,case_size,km,value,kind,marks\r\n")

  tab.click("Tick all")
  tab.click("Mark as shipped")
  expect marks_notice(tab).is_empty() and saved_work(tab).stock.on_hand(at(dale, kayak)) == 4
}
