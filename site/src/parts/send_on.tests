import test_tabs { BrowserTab, css, open_tab, role }
import ../rules/small_chain { after_swap, at, bay, coastal, inland, kayak }
import ../testing {
  count_in_sample, exported, figures, held, open_after_example, open_sample_panel, open_with, rows,
  save_count, saved_work, search, tick_stranded, visit_sample_product, warning,
}

with test_tabs

fn open_with_paddleboards_sent_on() -> BrowserTab {
  tab = open_after_example()
  tick_stranded(tab, "Paddleboard")
  tab.click("Send on")
  tab.click("Confirm")
  tab
}

// Returns the number and the marks of each top-up in Stock's export, in order.
fn top_up_marks(tab: BrowserTab) -> List<Text> {
  tab.click(role(:tab, "Transfers"))
  lines = exported(tab).filter(line => line.contains(",Top-up,"))
  lines.map(line => "{line.cut(',').0}:{line.cut_last(',').1 else ""}").sorted()
}

test "sending all on tops up the stores within reach, once, and orders nothing" {
  set_time_limit(240s)
  tab = open_after_example()
  tab.type("Longest transfer", "200 km")
  tick_stranded(tab)
  tab.click("Send on")
  expect figures(tab, within: "dialog") == ["£3,980.60", "63 cases", "56", "including 56 top-ups"]
  tab.click("Confirm")
  expect figures(tab)[1..5] == ["133 transfers", "£1,563.80", "48 cases", "£1,780.35"]

  tab.click("Tick all")
  tab.click("Send on")
  expect tab.has_text(css("dialog"), "Nothing can go.") and tab.is_disabled("Confirm")
  tab.click("Cancel")
  marks = top_up_marks(tab)
  expect marks.size == 56 and marks.all(line => line.ends_with(":"))
}

test "top-ups are shown first, and never fill a store past its ceiling" {
  set_time_limit(240s)
  tab = open_after_example()
  before = saved_work(tab)
  tick_stranded(tab, "Paddleboard")
  tab.click("Send on")
  expect figures(tab, within: "dialog") == ["£1,652.00", "7 cases", "5", "including 5 top-ups"]
  expect rows(tab, within: "dialog").map(row => "{row.cut_text(" × ").0}").sorted() == [
    "Paddleboard No. 78 · Top-up | Southport | Blackpool | 2",
    "Paddleboard No. 79 · Top-up | Torquay | Plymouth | 1",
    "Paddleboard No. 80 · Top-up | Southport | Barrow | 1",
    "Paddleboard No. 81 · Top-up | Skegness | Hull | 1",
    "Paddleboard No. 82 · Top-up | Skegness | Great Yarmouth | 2",
  ]
  tab.click("Cancel")
  expect saved_work(tab) == before

  tab.click("Send on")
  tab.click("Confirm")
  expect figures(tab)[1] == "82 transfers" and tab.is_disabled("Send on")
  expect rows(tab).size == 3
  expect rows(tab).all(row => row.contains(" | 1 of ") and row.contains("Part case"))

  expect held(tab, "Paddleboard", "Barrow") == 5
  tab.click(role(:tab, "Transfers"))
  tab.click("Tick all")
  tab.click("Mark as shipped")
  expect (held(tab, "Paddleboard", "Blackpool"), held(tab, "Paddleboard", "Barrow")) == (8, 7)
}

test "cases to order are met before any top-up, from the ticked row alone" {
  set_time_limit(240s)
  tab = open_after_example()
  count_in_sample(tab, "Paddleboard", "Brighton", 0)
  expect figures(tab)[2] == "£2,035.80"
  tick_stranded(tab, "Paddleboard Southport")
  tab.click("Send on")
  expect figures(tab, within: "dialog")[2..] == ["2", "including 1 top-up"]
  shown = rows(tab, within: "dialog")
  expect shown[0] == "Paddleboard No. 78 | Southport | Brighton | 2 × 2 | 370 km | £472.00"
  expect shown[1].starts_with("Paddleboard No. 79 · Top-up | Southport | Blackpool | 1 × 2 |")
  tab.click("Confirm")
  expect figures(tab)[1..3] == ["79 transfers", "£1,563.80"]
}

test "a top-up is marked as its store fills up, or its ceiling comes down" {
  set_time_limit(240s)
  tab = open_with_paddleboards_sent_on()
  for (units, mark) in [(5, "1 case not needed"), (7, "2 cases not needed"), (4, "")] {
    count_in_sample(tab, "Paddleboard", "Blackpool", units)
    expect top_up_marks(tab) == ["78:{mark}", "79:", "80:", "81:", "82:"]
  }

  visit_sample_product(tab, "Paddleboard")
  tab.click("Edit product")
  tab.type("Extra cases", "0")
  tab.click("Add to draft")
  tab.click("Review")
  expect tab.texts(css(".changes li")) == ["Edit the details of Paddleboard"]
  expect tab.texts(role(:tab)) == ["Transfers (0)", "Opening stock (0)", "Stranded (0)"]
  expect tab.texts(css(".flow-chart dd")) == ["£0.00", "£0.00", "£0.00"]
  tab.click("Apply the draft")
  expect top_up_marks(tab) == [
    "78:2 cases not needed",
    "79:1 case not needed",
    "80:1 case not needed",
    "81:1 case not needed",
    "82:2 cases not needed",
  ]

  count_in_sample(tab, "Paddleboard", "Blackpool", 3)
  expect top_up_marks(tab)[0] == "78:1 case not needed"
}

test "a draft withdraws a top-up like any other transfer" {
  set_time_limit(240s)
  tab = open_with_paddleboards_sent_on()
  open_sample_panel(tab, "Paddleboard", "Blackpool")
  tab.type("Exception", "Never carry")
  tab.click("Add to draft")
  tab.visit("/review")
  expect tab.texts(css(".flow-chart dd"))[0] == "£944.00"
  tab.click("Withdrawn (1)")
  expect rows(tab)[0].starts_with("Paddleboard No. 78 · Top-up | Southport | Blackpool |")
  expect exported(tab)[0].ends_with(",472.00,Top-up")
  tab.click("Stranded (2)")
  expect rows(tab).sorted() == [
    "Paddleboard | Blackpool | 4 of 4 | Can top up | £472.00",
    "Paddleboard | Southport | 4 of 7 | Can top up | £472.00",
  ]
}

test "sending on goes by the applied register, warns of the draft, and can be undone" {
  var work = after_swap()
  work.draft.move_stores([bay], inland, coastal)
  work.draft.products[kayak].extra_cases = 0
  work.draft.products[kayak].unit_cost = 150.00
  tab = open_with(work, "/stock")
  tick_stranded(tab, "Kayak")
  tab.click("Send on")
  expect warning(tab) == ["The draft would carry 1 ticked row again:", "Kayak at Bay"]
  expect rows(tab, within: "dialog")
    == ["Kayak No. 4 · Top-up | Bay | Dale | 1 × 2 | 445 km | £200.00"]
  tab.click("Confirm")
  expect figures(tab)[1] == "4 transfers"
  tab.click("Undo")
  expect saved_work(tab) == work
}

test "a top-up is found by searching, and named when a count cancels it" {
  var work = after_swap()
  _ = work.send_on(Set.of([at(bay, kayak)]))
  tab = open_with(work, "/stock")
  search(tab, "top-up")
  expect exported(tab) == ["4,Kayak,Bay,Dale,1,2,445,200.00,Top-up,"] and warning(tab).is_empty()
  tab.visit("/stores/{Int(bay)}")
  tab.click("Kayak at Bay")
  save_count(tab, 3)
  expect warning(tab)[1..] == ["No. 4, Kayak, Bay to Dale, 1 case, Top-up"]
}

test "stock that's being sent on in two tabs goes once" {
  tabs = [open_with(after_swap(), "/stock"), open_tab("/stock")]
  for tab in tabs {
    tick_stranded(tab)
    tab.click("Send on")
    expect warning(tab).is_empty()
  }

  tabs[0].click("Confirm")
  expect tabs[1].is_disabled("Confirm") and saved_work(tabs[1]).stock.transfers().size == 4
}
