import test_tabs { BrowserTab, css }
import ../rules/small_chain { after_swap, bay, small }
import ../testing { draft_bar, figures, open_with }

with test_tabs

fn upload(tab: BrowserTab, field: Str, name: Str, text: Str) {
  tab.add_file(name, "text/plain", text.bytes)
  tab.type(css(field), name)
}

test "imported stores go into the draft" {
  tab = open_with(small(), "/data")
  tab.click("Export stores")
  edited = tab.downloads()[0].text().replace("49,0,0", "50,0,0")
  upload(tab, "[data-sheet=stores] input", "stores.csv", edited)
  expect draft_bar(tab)[1..5] == ["1 change", "+1 −0", "listings in 1 store", "£200.00"]
}

test "one bad row keeps the whole sheet out" {
  tab = open_with(small(), "/data")
  upload(
    tab,
    "[data-sheet=counts] input",
    "counts.csv",
    "store,product,units\nBay,Tea,0\nTor,Tea,1\n",
  )
  expect tab.has_text(css(".alert"), "Nothing was imported. Tor isn't in the register.")
  tab.visit("/stores/{Int(bay)}")
  expect figures(tab)[3] == "£627.00"
}

test "a backup brings everything back, and a damaged one is refused" {
  tab = open_with(after_swap(), "/data")
  tab.click("Download a backup")
  saved = tab.downloads()[0].text()
  tab.click("Start empty")
  tab.click("Replace")
  expect backup.restore(tab.stored(:local, "assortment") else "") == Workspace(Register {})

  upload(tab, "input[accept='.json']", "bad.json", saved.replace("[9,1,15]", "[99,1,15]"))
  expect tab.is_visible("That isn't a backup from this page.")
  upload(tab, "input[accept='.json']", "good.json", saved)
  tab.click("Replace")
  expect backup.restore(tab.stored(:local, "assortment") else "") == after_swap()
}

test "saved data that can't be read is reported" {
  tab = open_with(small(), "/data")
  tab.store(:local, "assortment", "nonsense")
  expect tab.has_text(css(".alert"), "couldn't be read")
}
