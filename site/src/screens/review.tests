import test_tabs { css, role }
import ../rules/plain_model { Step, after_steps }
import ../rules/records { Money }
import ../rules/small_chain { after_swap, drafting_swap, fell, gelato, kayak, small }
import ../testing {
  download, draft_bar, exported, figures, move_store, open_after_example, open_with, rows,
  taken_back, visit_sample_product,
}

with test_tabs

test "the review adds up a swap of groups" {
  tab = open_with(drafting_swap(), "/")
  tab.click("Review")
  expect tab.texts(css(".changes li"))
    == ["Move Bay from Coastal to Inland", "Move Dale and Fell from Inland to Coastal"]
  expect tab.texts(css(".flow-chart :is(b, dd)"))
    == ["£587.00", "£308.00", "£315.00", "£272.00", "£36.00"]

  // The whole bar is £623.
  for (part, width) in [
    ("i.stranded", "50.6%"), ("i.transferred", "43.7%"), ("i.ordered", "5.8%"), (".above", "94.2%"),
    (".below", "49.4%"),
  ] {
    expect tab.attribute(css(part), "style") == "width: {width};"
  }

  expect rows(tab) == [
    "Kayak No. 3 | Bay | Dale | 1 × 2 | 445 km | £200.00",
    "Gelato No. 1 | Bay | Fell | 3 × 6 | 111 km | £54.00",
    "Gelato No. 2 | Bay | Dale | 1 × 6 | 445 km | £18.00",
  ]
  tab.click("Opening stock (3)")
  expect rows(tab) == [
    "Gelato | Dale | 3 | 1 | 2 | £36.00",
    "Kayak | Dale | 1 | 1 | 0 | £0.00",
    "Gelato | Fell | 3 | 3 | 0 | £0.00",
  ]
  tab.click("Stranded (2)")
  expect rows(tab) == [
    "Kayak | Bay | 3 of 5 | Can top up | £300.00",
    "Gelato | Bay | 5 of 29 | Part case | £15.00",
  ]
}

test "a shorter reach strands more, and the export has just what's shown" {
  tab = open_with(drafting_swap(), "/review")
  tab.type("Longest transfer", "200 km")
  expect tab.texts(css(".flow-chart dd")) == ["£533.00", "£54.00", "£254.00"]
  expect download(tab, "Export").ends_with("value,kind\r\n1,Gelato,Bay,Fell,3,6,111,54.00,\r\n")
}

test "a discarded draft comes back with Undo, and an applied one is gone" {
  tab = open_with(drafting_swap(), "/review")
  tab.click("Discard")
  expect not tab.is_visible("Apply the draft")
  tab.click("Undo")
  tab.click("Apply the draft")
  expect tab.is_visible("Applied, with 3 transfers drafted.")
  expect not tab.is_visible("Apply the draft")
}

test "a draft that makes open transfers pointless says so" {
  var work = after_swap()
  work.draft = small().current
  tab = open_with(work, "/review")
  expect tab.has_text(css(".alert"), "withdraws 3 open transfers")
}

fn column_total(lines: [Text], column: Int) -> Money {
  lines.sum(line => Money.read(line.split(',').list()[column]) else panic("not a number"))
}

test "the review adds up the sample's example move" {
  tab = test_tabs.open_tab("/")
  tab.click("Try that move")
  expect tab.texts(css(".flow-chart dd")) == ["£5,760.95", "£5,669.80", "£1,563.80"]
  expect tab.is_visible("Transfers (77)")
}

test "withdrawing a transfer strands its sender's stock" {
  set_time_limit(120s)
  tab = open_after_example()
  expect move_store(tab, "Cromer", "Small coastal") == "£931.40"
  expect draft_bar(tab)[4..] == ["£0.00", "opening stock", "£931.40", "stranded"]
  tab.click("Review")
  expect tab.texts(css(".flow-chart dd")) == ["£931.40", "£0.00", "£0.00"]

  // Two of the bodyboards were stranded already, and four are going to another store.
  tab.click("Stranded (10)")
  expect rows(tab).has("Bodyboard | Skegness | 12 of 18 | Can top up | £132.00")
  lines = exported(tab)
  expect lines.size == 10 and lines.all(line => line.contains(",Skegness,"))
  expect column_total(lines, 4) == 234 and column_total(lines, 5) == 931.40

  tab.click("Apply the draft")
  expect figures(tab)[1] == "67 transfers" and figures(tab)[4] == "£6,692.35"
  tab.click("History")
  expect tab.texts(css("article .badge"))[2..4] == ["£0.00 to order", "£931.40 stranded"]
}

test "withdrawing a transfer leaves its receiver to order" {
  set_time_limit(120s)
  tab = open_after_example()
  expect move_store(tab, "Torquay", "Large coastal") == "£0.00"
  expect draft_bar(tab)[4..] == ["£1,589.40", "opening stock", "£0.00", "stranded"]
  tab.click("Review")
  expect tab.texts(css(".flow-chart dd")) == ["£0.00", "£0.00", "£1,589.40"]

  tab.click("Opening stock (15)")
  expect rows(tab).has("Paddleboard | Bognor Regis | 2 | 0 | 2 | £472.00")
  lines = exported(tab)
  expect lines.size == 15 and column_total(lines, 4) == 34 and column_total(lines, 5) == 1589.40

  tab.click("Apply the draft")
  expect figures(tab)[2] == "£3,153.20"
  tab.click("History")
  expect tab.texts(css("article .badge"))[2..4] == ["£1,589.40 to order", "£0.00 stranded"]
}

test "a fall in one store doesn't offset a rise in another" {
  set_time_limit(120s)
  tab = open_after_example()
  expect move_store(tab, "Cromer", "Small coastal") == "£931.40"
  expect move_store(tab, "Torquay", "Large coastal") == "£931.40"
  tab.click("Review")
  expect tab.texts(css(".flow-chart :is(b, dd)"))
    == ["£931.40", "£1,589.40", "£931.40", "£0.00", "£1,589.40"]

  // The whole bar is £2,520.80.
  for (part, width) in [
    ("i.stranded", "36.9%"), (".above", "36.9%"), ("i.ordered", "63.1%"), (".below", "63.1%"),
  ] {
    expect tab.attribute(css(part), "style") == "width: {width};"
  }

  tab.click("Apply the draft")
  expect figures(tab)[4] == "£5,562.05"
}

test "a larger opening stock has to be ordered by stores that already carry the product" {
  set_time_limit(120s)
  tab = open_after_example()
  visit_sample_product(tab, "Paddleboard")
  tab.click("Edit product")
  tab.type("Cases to open with", "3")
  tab.click("Add to draft")
  tab.click("Review")
  expect tab.texts(css(".flow-chart dd")) == ["£0.00", "£0.00", "£4,012.00"]

  tab.click("Opening stock (17)")
  lines = exported(tab)
  expect lines.size == 17 and lines.all(line => line.ends_with(",1,236.00"))

  tab.click("Apply the draft")
  expect figures(tab)[2] == "£5,575.80"
}

test "the review looks for takers as things will stand, old orders included" {
  var work = after_swap()
  work.draft.stores[fell].fixtures.freezer = 0
  tab = open_with(work, "/review")
  tab.click("Stranded (1)")

  // Dale, 445 km away, had two cases to order before this draft.
  expect rows(tab) == ["Gelato | Bay | 18 of 29 | Can be sent | £54.00"]
  tab.type("Longest transfer", "400 km")
  expect rows(tab) == ["Gelato | Bay | 18 of 29 | Too far | £54.00"]
  expect exported(tab) == ["Gelato,Bay,29,6,18,54.00,Too far"]
}

test "a part case is judged by all that's stranded, at the draft's case size" {
  var work = after_swap()
  work.draft.products[kayak].case_size = 4
  work.draft.products[gelato].case_size = 30
  tab = open_with(work, "/review")
  tab.click("Stranded (2)")
  expect rows(tab) == [
    "Kayak | Bay | 2 of 5 | Can be sent | £200.00",
    "Gelato | Bay | 24 of 29 | Part case | £72.00",
  ]
}

test "a draft that makes no transfer doesn't deny that its leftovers can be sent" {
  set_time_limit(120s)
  tab = test_tabs.open_tab("/")
  _ = move_store(tab, "Cromer", "Large coastal")
  tab.click("Review")
  tab.click("Apply the draft")
  _ = move_store(tab, "Torquay", "Small coastal")
  tab.click("Review")

  // Cromer needs what Torquay drops, but it gained those products in the earlier draft.
  expect tab.is_visible("Transfers (0)")
  expect tab.is_visible(
    "This draft makes no transfers. It only sends whole cases from a store that drops a product in this draft to one within reach that gains it in this draft and needs them."
  )
  tab.click("Stranded (15)")
  expect exported(tab).count(line => line.ends_with(",Can be sent")) == 10
  tab.click("Opening stock (0)")
  expect tab.is_visible("This draft needs no more opening stock.")
}

test "a draft that strands nothing says so, though older stock is still stranded" {
  var work = after_swap()
  work.draft.products[gelato].opening_cases = 4
  tab = open_with(work, "/review")
  tab.click("Stranded (0)")
  expect tab.is_visible("This draft strands nothing.")
}

test "the review names the transfers that moving Cromer back withdraws" {
  set_time_limit(120s)
  tab = open_after_example()
  _ = move_store(tab, "Cromer", "Small coastal")
  tab.click("Review")
  tab.click("Withdrawn (10)")
  expect rows(tab).size == 10 and rows(tab).all(row => row.contains(" | Skegness | Cromer | "))
  expect rows(tab).has("Bodyboard No. 1 | Skegness | Cromer | 3 × 4 | 68 km | £132.00")
  lines = exported(tab)
  expect lines.size == 10 and lines.all(line => line.contains(",Skegness,Cromer,"))
  expect column_total(lines, 4) == 28 and column_total(lines, 7) == 931.40
  expect lines.has("1,Bodyboard,Skegness,Cromer,3,4,68,132.00,")

  tab.click("Apply the draft")
  left = exported(tab).map(line => "{line.cut(',').0}")
  expect left.size == 67 and not lines.any(line => left.has("{line.cut(',').0}"))
}

test "a withdrawn transfer keeps the case size that the stores were told" {
  set_time_limit(120s)
  tab = open_after_example()
  visit_sample_product(tab, "Paddleboard")
  tab.click("Edit product")
  tab.type("Units in a case", "3")
  tab.click("Add to draft")
  tab.click("Review")
  tab.click("Withdrawn (1)")
  expect rows(tab) == ["Paddleboard No. 7 | Torquay | Bognor Regis | 2 × 2 | 204 km | £472.00"]
}

// Each way to make a transfer pointless, two of them together, and a draft that withdraws nothing.
const drafts: List<List<Step>> = [
  [:swap_group(0)],
  [:swap_group(2)],
  [:flip_exception(0, 1)],
  [:flip_exception(3, 0)],
  [:close_or_reopen(2)],
  [:discontinue_or_bring_back(0)],
  [:set_case_size(0, 1)],
  [:flip_beach(true)],
  [:set_freezer(3, false)],
  [:set_freezer(3, false), :apply, :find_homes, :set_case_size(0, 2), :flip_exception(2, 1)],
  [:set_opening_cases(0, 1)],
]

test "any draft's review names just the transfers that applying it takes back" {
  set_time_limit(120s)
  before = after_steps(drafts[each(0..drafts.size)])
  tab = open_with(before, "/review")

  var named = List<Text>()
  if tab.texts(role(:tab)).first_where(it => it.starts_with("Withdrawn")) is some(label) {
    tab.click(label)
    named = exported(tab).map(line => line.split(',').list()[..6].join(","))
    expect not named.is_empty() and label == "Withdrawn ({named.size})"
  }

  tab.click("Apply the draft")
  (stores, products) = (before.draft.stores, before.draft.products)
  gone = taken_back(tab, before).map(it => {
    trip = "{stores[it.from].name},{stores[it.to].name}"
    "{it.number},{products[it.product].name},{trip},{it.cases},{it.case_size}"
  })

  expect named.sorted() == gone.sorted()
}

test "Withdrawn is valued as the draft is, and goes once the draft withdraws nothing" {
  var work = after_swap()
  work.draft.products[kayak].unit_cost = 150.00
  tab = open_with(work, "/")
  tab.click("Beach in Coastal")
  tab.click("Review")
  tab.click("Withdrawn (3)")
  expect rows(tab)[0] == "Kayak No. 3 | Bay | Dale | 1 × 2 | 445 km | £300.00"
  expect download(tab, "Export")
    .contains("number,product,from,to,cases,case_size,km,value,kind\r\n")

  tab.click("Undo")
  expect tab.texts(role(:tab)) == ["Transfers (0)", "Opening stock (0)", "Stranded (0)"]
  expect tab.texts(css("[role=tab][aria-selected=true]")) == ["Transfers (0)"]
}
