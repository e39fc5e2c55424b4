import json
import test_tabs { BrowserTab, css, open_tab, role, wait }
import ../rules/records { ProductId, StoreId }
import ../rules/small_chain { after_swap, bay, drafting_swap, kayak, small }
import ../testing {
  add_group, backup_field, download, download_backup, draft_bar, exported, figures, import_counts,
  names_taken_back, open_after_example, open_sample_panel, open_with, saved_text, screen_addresses,
  store_text, stored_text, upload, upload_backup, warning,
}

with test_tabs

test "imported stores go into the draft" {
  tab = open_with(small(), "/data")
  edited = download(tab, "Export stores").replace("49,0,0", "50,0,0")
  upload(tab, "[data-sheet=stores] input", "stores.csv", edited)
  expect draft_bar(tab)[1..5] == ["1 change", "+1 −0", "listings in 1 store", "£200.00"]
}

test "one bad row keeps the whole sheet out" {
  tab = open_with(small(), "/data")
  upload(
    tab,
    "[data-sheet=counts] input",
    "counts.csv",
    "store,product,units\nBay,Tea,0\nTor,Tea,1\n",
  )
  expect tab.has_text(css(".alert"), "Nothing was imported. Tor isn't in the register.")
  tab.visit("/stores/{Int(bay)}")
  expect figures(tab)[3] == "£627.00"
}

test "a backup brings everything back, and a damaged one is refused" {
  tab = open_with(after_swap(), "/data")
  saved = download_backup(tab)
  tab.click("Start empty")
  tab.click("Replace")
  expect backup.read_save(saved_text(tab)) == Workspace(Register {})

  upload_backup(tab, saved.replace("[9,1,15]", "[99,1,15]"))
  expect tab.is_visible("That isn't a backup from this page.")
  upload_backup(tab, saved)
  tab.click("Replace")
  expect backup.read_save(saved_text(tab)) == after_swap() and download_backup(tab) == saved
}

// Expects that an alert has these words, and is all inside the window with nothing over it.
fn expect_in_sight(tab: BrowserTab, words: Str, window_height: Int) {
  wait(1s)
  alert = css("[role=alert]", showing: words)
  box = tab.bounding_box(alert)
  expect box.y >= 0.0 and box.y + box.height <= F64(window_height)

  // Pointing fails if something else is there.
  for x in [10.0, box.width / 2.0, box.width - 10.0] {
    for y in [10.0, box.height / 2.0, box.height - 10.0] { tab.point_at(alert, x, y) }
  }
}

fn scroll_down(tab: BrowserTab) {
  tab.scroll_by(css("html"), 0.0, 5000.0)
  wait(1s)
  expect tab.bounding_box(css("h1")).y < 0.0
}

test "on a phone, a refused sheet or backup comes into sight, each time" {
  set_time_limit(120s)
  (width, height) = each((390, 800), (844, 390))
  tab = open_tab("/data")
  tab.resize(width, height)
  for _ in 0..2 {
    scroll_down(tab)
    import_counts(tab, "Wick,Baked beans,6\nWik,Haggis,2")
    expect_in_sight(tab, "Nothing was imported. Wik isn't in the register.", height)
  }

  cut_short = download_backup(tab).first_bytes(1000)
  scroll_down(tab)
  upload_backup(tab, cut_short)
  expect_in_sight(tab, "That isn't a backup from this page.", height)
  open_sample_panel(tab, "Baked beans", "Wick")
  expect tab.value("Units in stock") == "87"
}

test "every refusal comes into sight, whatever the window's size and whatever else it shows" {
  set_time_limit(120s)
  (width, height) = each((320, 568), (390, 800), (667, 375), (844, 390), (1280, 500))
  tab = open_with(drafting_swap(), "/data")
  tab.resize(width, height)

  // A warning sticks to the top, and the draft's bar and a toast to the bottom.
  if each(false, true) {
    tab.set_storage_full(true)
    import_counts(tab, "Bay,Tea,1000")
    tab.click(css("[role=alert] button", text: "Dismiss"))
  }

  refusals: List<(Text, List<u8>, Text)> = [
    ("[data-sheet=stores] input", "store\nTor\n".bytes, "Nothing was imported."),
    ("[data-sheet=products] input", [0xff, 0xfe], "Save the sheet as CSV in UTF-8."),
    ("[data-sheet=counts] input", "store,product,units\nTor,Tea,1".bytes, "Tor isn't in"),
    (backup_field, "\{".bytes, "That isn't a backup from this page."),
  ]
  for (field, contents, words) in refusals {
    import_counts(tab, "Bay,Tea,1000")
    scroll_down(tab)
    tab.add_file("refused", "text/plain", contents)
    tab.type(css(field), "refused")
    expect_in_sight(tab, words, height)
  }
}

test "an import names the transfer that it cancels, until the screen is left" {
  set_time_limit(120s)
  tab = open_after_example()
  tab.click("Data")
  import_counts(tab, "Torquay,Paddleboard,4")
  expect tab.is_visible("The counts were imported.") and warning(tab).is_empty()
  tab.click("Stock")
  expect figures(tab)[1] == "77 transfers"

  tab.click("Data")
  import_counts(tab, "Torquay,Paddleboard,3")
  wait(1m)
  expect warning(tab) == [
    "The import canceled 1 transfer, since less was counted than was promised. Tell these stores:",
    "No. 7, Paddleboard, Torquay to Bognor Regis, 2 cases",
  ]
  tab.click("Stock")
  expect figures(tab)[1] == "76 transfers"
  tab.click("Data")
  expect warning(tab).is_empty()
}

test "on a phone, the transfers that an import canceled come into sight" {
  (width, height) = each((390, 800), (844, 390))
  tab = open_with(after_swap(), "/data")
  tab.resize(width, height)
  scroll_down(tab)
  import_counts(tab, "Bay,Kayak,1")
  expect_in_sight(tab, "No. 3, Kayak, Bay to Dale, 1 case", height)
}

test "any import of counts names just the transfers that have gone" (tubs: u8, kayaks: u8) {
  before = after_swap()
  tab = open_with(before, "/data")
  import_counts(tab, "Bay,Gelato,{tubs % 30}\nDale,Gelato,0\nBay,Kayak,{kayaks % 4}")
  expect tab.texts(css(".alert li")) == names_taken_back(tab, before)
}

test "canceled transfers stay in sight until the next import" {
  tab = open_with(after_swap(), "/data")
  import_counts(tab, "Bay,Kayak,1")
  expect warning(tab)[1..] == ["No. 3, Kayak, Bay to Dale, 1 case"]
  import_counts(tab, "Bay,Tea,1")
  expect warning(tab).is_empty()

  // A sheet that's refused cancels nothing, whatever its first rows say.
  import_counts(tab, "Bay,Gelato,0\nTor,Tea,1")
  expect warning(tab).is_empty()
  import_counts(tab, "Bay,Gelato,0")
  tab.click("Start empty")
  tab.click("Replace")
  expect warning(tab)[0].starts_with("The import canceled 2 transfers,")
  expect warning(tab)[1..]
    == ["No. 1, Gelato, Bay to Fell, 3 cases", "No. 2, Gelato, Bay to Dale, 1 case"]
  import_counts(tab, "Tor,Tea,1")
  expect warning(tab).is_empty()
}

test "a backup is refused if its transfers repeat a number, or a store's are out of order" {
  saved = json.encode(after_swap())
  kayaks = `{"number":3,"product":3,"from":9,"to":11,"cases":1,"case_size":2}`
  for damaged in [
    // Bay has enough kayaks for that transfer to ship twice.
    saved.replace(kayaks, "{kayaks},{kayaks}"),
    saved.replace(`"number":3`, `"number":1`),
    saved.replace(`"number":1`, `"number":4`),
  ] {
    tab = open_with(small(), "/data")
    upload_backup(tab, damaged)
    expect tab.is_visible("That isn't a backup from this page.")
    tab.close()
  }
}

test "a backup is refused if two of its stores share a name" {
  tab = open_with(small(), "/data")
  upload_backup(tab, json.encode(small()).replace("Cove", "Bay"))
  expect tab.is_visible("That isn't a backup from this page.")
}

// A screen that panics fails the test.
fn open_every_screen(tab: BrowserTab, store: StoreId, product: ProductId) {
  for address in screen_addresses(store, product) {
    tab.visit(address)
    expect tab.count(css("h1")) == 1 and tab.count(css(".alert.danger")) == 0
  }
}

test "a backup with an absurd count is refused, and one with a million is restored" {
  set_time_limit(240s)
  tab = open_after_example()
  saved = download_backup(tab)
  upload_backup(tab, saved.replace("[270,35,7]", "[270,35,5000000000000000]"))
  expect tab.is_visible("That isn't a backup from this page.") and not tab.is_visible("Replace")
  expect stored_text(tab) == saved
  tab.click("Stock")
  expect figures(tab)[1] == "77 transfers"

  tab.click("Data")
  edited = saved.replace("[270,35,7]", "[270,35,1000000]")
  upload_backup(tab, edited)
  tab.click("Replace")
  expect saved_text(tab) == edited
  open_every_screen(tab, StoreId(270), ProductId(35))
}

test "every screen opens on a backup that's at all the limits" {
  set_time_limit(240s)
  edited = json.encode(after_swap())
    .replace("[9,3,5]", "[9,3,3000000]")
    .replace(`"unit_cost":100.00`, `"unit_cost":10000.00`)
    .replace(`"last_id":12`, `"last_id":1000000000000000`)
    .replace(`"last_number":3`, `"last_number":1000000000000000`)
    .replace(`"opening":308.00`, `"opening":92233720368547758.07`)
    .replace(`"stores":3`, `"stores":9223372036854775807`)
    .replace("1970-01-01", "+017000-01-01")
  tab = open_with(small(), "/data")
  tab.click("Download a backup")
  upload_backup(tab, edited)
  tab.click("Replace")
  expect saved_text(tab) == edited

  tab.click("Assortment")
  tab.click("Beach in Coastal")
  open_every_screen(tab, bay, kayak)
}

test "a transfer of too many cases to multiply is refused in a backup, and in saved data" {
  edited = json.encode(after_swap()).replace(`"cases":3`, `"cases":9223372036854775807`)
  tab = open_with(small(), "/data")
  upload_backup(tab, edited)
  expect tab.is_visible("That isn't a backup from this page.")
  store_text(tab, edited)
  tab.reload()
  expect tab.has_text(css("main"), "couldn't be read")
}

test "a backup's link to a group that it doesn't have isn't passed to the next new group" {
  set_time_limit(120s)
  tab = open_after_example()
  saved = download_backup(tab)
  torquay = saved.cut_text(`"name":"Torquay"`).1?.cut_text(`"is_closed"`).0 else panic("no Torquay")
  expect torquay.ends_with(`"groups":[2],`) and saved.split_text(torquay).size == 3
  upload_backup(tab, saved.replace(torquay, torquay.replace("[2]", "[2,277]")))
  tab.click("Replace")

  add_group(tab, "Flagship")
  expect tab.texts(css("a[href='/stores?group=277']")) == ["0 stores"]
  tab.visit("/stores/270")
  expect tab.texts(css(".tags a")) == ["Small coastal"]
}

// Imports and applies a sheet, and returns the Why of each stranded row of paddleboards.
fn paddleboards_after(tab: BrowserTab, sheet: Str) -> List<Text> {
  tab.click("Data")
  upload(tab, "[data-sheet=products] input", "products.csv", sheet)
  tab.click("Draft")
  tab.click("Apply the draft")
  tab.click(role(:tab, "Stranded"))
  lines = exported(tab).filter(line => line.starts_with("Paddleboard,"))
  lines.map(line => "{line.cut_last(',').1 else ""}")
}

test "with no extra cases in the sheet there's no taker, and a sheet without them keeps that" {
  set_time_limit(120s)
  tab = open_after_example()
  tab.click("Data")
  lines = download(tab, "Export products").lines().map(line => line.trim().replace(`"`, ""))
  expect lines[0].ends_with(",extra_cases") and lines[1..].all(line => line.ends_with(",2"))
  header = lines[0].cut_last(',').0
  row = lines.first_where(it => it.starts_with("Paddleboard,"))?.cut_last(',').0
    else panic("no row")

  no_taker: List<Text> = ["No taker", "No taker", "No taker"]
  expect paddleboards_after(tab, "{header},extra_cases\n{row},0\n") == no_taker
  expect paddleboards_after(tab, "{header}\n{row.replace("118.00", "119.00")}\n") == no_taker

  tab.click("Data")
  for refused in ["-1", "1.5", "1001"] {
    upload(tab, "[data-sheet=products] input", "bad.csv", "{header},extra_cases\n{row},{refused}\n")
    expect tab.has_text(css(".alert"), "Nothing was imported.") and draft_bar(tab).is_empty()
  }
}
