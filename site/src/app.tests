import test_tabs { css, open_tab, wait }
import ./rules/register { Register }
import ./rules/small_chain { after_swap, bay, drafting_swap, gelato, small }
import ./rules/workspace { Workspace }
import ./testing {
  add_group, click_outside_dialog, draft_bar, figures, map_dots, open_with, rows, screen_addresses,
  search, sums, tick, tick_stranded,
}

with test_tabs

test "dropping a collection shows what it strands, and attaching it again clears the draft" {
  tab = open_with(small(), "/")
  tab.click("Beach in Coastal")

  // Bay loses 29 gelatos at £3 and 5 kayaks at £100. Water stays, by way of Basics.
  expect draft_bar(tab) == [
    "Draft",
    "1 change",
    "+0 −2",
    "listings in 1 store",
    "£0.00",
    "opening stock",
    "£587.00",
    "stranded",
  ]
  tab.click("Beach in Coastal")
  expect draft_bar(tab).is_empty()
}

test "the map shows the group that's pointed at, and then what the draft does" {
  tab = open_with(small(), "/")
  tab.hover("Beach in Coastal")
  expect map_dots(tab) == ["gain", "gain", "", ""]
  tab.click("Beach in Coastal")
  tab.click("Beach in Inland")
  expect map_dots(tab) == ["drop", "", "gain", "gain"]

  // The first arc leaves Bay, at the foot of the map, for Fell, a quarter of the way up.
  expect tab.count(css(".trip")) == 2
  expect tab.attribute(css(".land + .trip"), "d") == "M200.0 628.0Q170.2 553.5 200.0 479.0"
}

test "the keyboard undoes a change and finds a product" {
  tab = open_with(small(), "/")
  tab.click("Beach in Inland")
  tab.press("ctrl+z")
  expect draft_bar(tab).is_empty()
  tab.press("ctrl+k")
  tab.type(css("dialog input"), "kay")
  tab.press("enter")
  expect tab.texts(css("h1")) == ["Kayak"]
}

test "README.md's example runs as it's shown" {
  set_time_limit(120s)
  tab = open_tab("/")
  expect tab.is_visible("194 stores") and tab.has_text(css(".example"), "17 seaside stores")
  tab.click("Try that move")
  expect tab.is_visible("Transfers (77)")
  expect tab.texts(css(".flow-chart dd")) == ["£5,760.95", "£5,669.80", "£1,563.80"]
  tab.click("Apply the draft")
  expect sums(tab) == ["£5,669.80", "£1,563.80", "£5,760.95"]

  search(tab, "No. 7")
  expect rows(tab) == ["Paddleboard No. 7 | Torquay | Bognor Regis | 2 × 2 | 204 km | £472.00"]
  tick(tab, "No. 7")
  tab.click("Mark as shipped")
  expect figures(tab)[..2] == ["£5,197.80", "76 transfers"]

  tick_stranded(tab, "Paddleboard")
  tab.click("Send on")
  expect figures(tab, within: "dialog") == ["£1,652.00", "7 cases", "5", "including 5 top-ups"]
  tab.click("Confirm")
  expect sums(tab)[2] == "£4,108.95"
}

test "a first visit offers an example move, once" {
  tab = open_tab("/")
  tab.click("Try that move")
  expect tab.count(css("circle[data-dot=gain]")) == 12
    and tab.count(css("circle[data-dot=drop]")) == 5
  tab.back()
  expect not tab.is_visible("Try that move")
}

test "the example is offered again once a new group has been undone" {
  tab = open_tab("/")
  add_group(tab, "Lakes")
  tab.click("Assortment")
  expect not tab.is_visible("Try that move")
  tab.click("Undo")
  expect tab.is_visible("Try that move")
}

test "the nav leads back to the first screen" {
  tab = open_with(small(), "/data")
  tab.click("Assortment")
  expect tab.texts(css("h1")) == ["Who carries what"]
}

test "every dialog keeps an entry through a click outside it, and closes at Escape" {
  (address, opener, field, entry) = each(
    ("/", "New collection", "Name", "Boats"),
    ("/groups", "New group", "Name", "Lakes"),
    ("/products", "New product", "Name", "Peas"),
    ("/stores/9", "Edit store", "Region", "West"),
    ("/stores/9", "Move", "To", "Inland"),
    ("/stores/9", "Tea at Bay", "Exception", "Never carry"),
    ("/stores/9", "Tea at Bay", "Units in stock", "7"),
  )

  tab = open_with(small(), address)
  tab.click(opener)
  tab.type(field, entry)
  entered = tab.value(field)
  click_outside_dialog(tab)
  expect tab.count(css("dialog")) == 1 and tab.value(field) == entered
  tab.press("escape")
  expect tab.count(css("dialog")) == 0 and draft_bar(tab).is_empty()
}

test "every screen fits a phone" {
  set_time_limit(120s)
  tab = open_with(drafting_swap(), "/")
  tab.resize(390, 800)
  tab.click("Review")
  for address in screen_addresses(bay, gelato) {
    tab.visit(address)
    expect not tab.overflows_horizontally(css("html"))
  }
}

test "every screen's link is in sight on a phone, and covers neither the draft's bar nor the page" {
  set_time_limit(120s)
  width = each(320, 390, 576, 577)
  tab = open_with(drafting_swap(), "/stock")
  tab.resize(width, 800)
  links = tab.bounding_boxes(css(".shell > header a:not(.brand)"))
  expect links.size == 9
  expect links.all(
    it => it.x >= 0.0 and it.x + it.width <= F64(width) and it.y + it.height <= 800.0
  )
  expect not tab.overflows_horizontally(css(".shell > header > nav"))

  bar = tab.bounding_box(css(".draft-bar"))
  expect links.all(it => it.y >= bar.y + bar.height)
  tab.scroll_by(css("html"), 0.0, 5000.0)
  wait(1s)
  content = tab.bounding_box(css("main"))
  expect links.all(it => it.y >= content.y + content.height)
}

test "every screen draws with an empty register" {
  set_time_limit(120s)
  tab = open_with(Workspace(Register {}), "/")
  for address in screen_addresses(bay, gelato) {
    tab.visit(address)
    expect tab.count(css("h1")) == 1
  }
}

test "clicking at random breaks nothing" {
  set_time_limit(240s)
  tab = open_with(after_swap(), "/")
  for address in screen_addresses(bay, gelato) {
    tab.visit(address)
    tab.run_random_steps(10)
  }
}
