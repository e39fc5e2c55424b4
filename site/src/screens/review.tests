import test_tabs { css }
import ../rules/small_chain { after_swap, drafting_swap, small }
import ../testing { open_with, rows }

with test_tabs

test "the review adds up a swap of groups" {
  tab = open_with(drafting_swap(), "/")
  tab.click("Review")
  expect tab.texts(css(".changes li"))
    == ["Move Bay from Coastal to Inland", "Move Dale and Fell from Inland to Coastal"]
  expect tab.texts(css(".flow-chart :is(b, dd)"))
    == ["£587.00", "£308.00", "£315.00", "£272.00", "£36.00"]

  // The whole bar is £623.
  for (part, width) in [
    ("i.stranded", "50.6%"), ("i.transferred", "43.7%"), ("i.ordered", "5.8%"), (".above", "94.2%"),
    (".below", "49.4%"),
  ] {
    expect tab.attribute(css(part), "style") == "width: {width};"
  }

  expect rows(tab) == [
    "Kayak | Bay | Dale | 1 × 2 | 445 km | £200.00",
    "Gelato | Bay | Fell | 3 × 6 | 111 km | £54.00",
    "Gelato | Bay | Dale | 1 × 6 | 445 km | £18.00",
  ]
  tab.click("Opening stock (3)")
  expect rows(tab) == [
    "Gelato | Dale | 3 | 1 | 2 | £36.00",
    "Kayak | Dale | 1 | 1 | 0 | £0.00",
    "Gelato | Fell | 3 | 3 | 0 | £0.00",
  ]
  tab.click("Stranded (2)")
  expect rows(tab)
    == ["Kayak | Bay | 3 of 5 | No taker | £300.00", "Gelato | Bay | 5 of 29 | Part case | £15.00"]
}

test "a shorter reach strands more, and the export has just what's shown" {
  tab = open_with(drafting_swap(), "/review")
  tab.type("Longest transfer", "200 km")
  expect tab.texts(css(".flow-chart dd")) == ["£533.00", "£54.00", "£254.00"]
  tab.click("Export")
  expect tab.downloads()[0].text().ends_with("value\r\n1,Gelato,Bay,Fell,3,6,111,54.00\r\n")
}

test "a discarded draft comes back with Undo, and an applied one is gone" {
  tab = open_with(drafting_swap(), "/review")
  tab.click("Discard")
  expect not tab.is_visible("Apply the draft")
  tab.click("Undo")
  tab.click("Apply the draft")
  expect tab.is_visible("Applied, with 3 transfers drafted.")
  expect not tab.is_visible("Apply the draft")
}

test "a draft that makes open transfers pointless says so" {
  var work = after_swap()
  work.draft = small().current
  tab = open_with(work, "/review")
  expect tab.has_text(css(".alert"), "withdraws 3 open transfers")
}
