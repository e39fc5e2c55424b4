// Helpers for page tests, which mostly run on the small chain so that each figure can be checked.
import json
import test_tabs { BrowserTab, TestFile, css, in_row, open_tab, role, wait }
import ./rules/backup
import ./rules/records { ProductId, StoreId }
import ./rules/small_chain { at }
import ./rules/stock { Transfer }
import ./rules/workspace { Workspace }
import ./sample/sample

// Browsers already have work under this key, so the tests spell it out, and don't ask the page.
pub const work_key = "assortment"

pub fn stored_text(tab: BrowserTab) -> Text? { tab.stored(:unsent, work_key) }

// The page takes this for another tab's save. With none, the saved work is removed.
pub fn store_text(tab: BrowserTab, text: Str?, is_heard: Bool = true) {
  tab.store(:unsent, work_key, text, is_heard: is_heard)
}

pub fn store_work(tab: BrowserTab, work: Workspace, is_heard: Bool = true) {
  store_text(tab, json.encode(work), is_heard: is_heard)
}

pub fn open_with(work: Workspace, address: Str) -> BrowserTab {
  tab = open_tab("/nowhere")
  store_work(tab, work)
  tab.visit(address)
  tab
}

// Has an address for each screen, with the pages of this store and this product.
pub fn screen_addresses(store: StoreId, product: ProductId) -> List<Text> {
  [
    "/", "/groups", "/stores", "/stores/{Int(store)}", "/products", "/products/{Int(product)}",
    "/exceptions", "/review", "/stock", "/stock?show=orders", "/stock?show=stranded", "/history",
    "/data",
  ]
}

pub fn saved_work(tab: BrowserTab) -> Workspace {
  backup.read_save(stored_text(tab) else "") else panic("nothing readable is saved")
}

// Returns all that's saved but its edition, which is random once everything has been replaced.
pub fn saved_text(tab: BrowserTab) -> Text { backup.write(saved_work(tab)) }

// Returns the transfers that were open in `before`, and aren't in what the page has saved since.
pub fn taken_back(tab: BrowserTab, before: Workspace) -> List<Transfer> {
  after = saved_work(tab)
  before.stock.transfers().filter(transfer => not after.stock.is_open(transfer))
}

// Returns what the warning about a count should say of each of those.
pub fn names_taken_back(tab: BrowserTab, before: Workspace) -> List<Text> {
  (stores, products) = (before.current.stores, before.current.products)
  taken_back(tab, before).map(it => {
    trip = "{stores[it.from].name} to {stores[it.to].name}"
    "No. {it.number}, {products[it.product].name}, {trip}, {it.cases.with_noun("case", "cases")}"
  })
}

pub fn draft_bar(tab: BrowserTab) -> List<Text> { tab.texts(css(".draft-bar :is(b, small)")) }

// Returns the dot on the map for each store of the small chain: Bay, Cove, Dale and Fell.
pub fn map_dots(tab: BrowserTab) -> List<Text> {
  ["Bay", "Cove", "Dale", "Fell"].map(name => {
    tab.attribute(css("circle[data-tip={name}]"), "data-dot") else ""
  })
}

// Returns each row of the table as its cells that aren't empty, with bars between them.
pub fn rows(tab: BrowserTab, within: Str = "body") -> List<Text> {
  List.filled_by(tab.count(css("{within} tbody tr")), index => {
    cells = tab.texts(css("{within} tbody tr:nth-child({index + 1}) > *"))
    cells.filter(cell => not cell.is_empty()).join(" | ")
  })
}

pub fn figures(tab: BrowserTab, within: Str = "main") -> List<Text> {
  tab.texts(css("{within} .stats dd"))
}

// Returns Stock's sums: what's waiting to ship, to order and stranded.
pub fn sums(tab: BrowserTab) -> List<Text> { figures(tab).filter(it => it.starts_with("£")) }

pub fn pick(tab: BrowserTab, field: Str, name: Str) {
  tab.type(field, name)
  tab.click(css("[role=option]", text: name))
}

pub fn add_group(tab: BrowserTab, name: Str, collections: [Str] = []) {
  tab.click("Groups")
  tab.click("New group")
  tab.type("Name", name)
  for collection in collections { pick(tab, "Its collections", collection) }
  tab.click("Add to draft")
}

pub fn click_outside_dialog(tab: BrowserTab) {
  tab.point_at(css("dialog"), -30.0, 30.0)
  tab.pointer_down()
  tab.pointer_up()
}

// Opens the sample and applies its example move, which ends on the Stock screen.
pub fn open_after_example() -> BrowserTab {
  tab = open_tab("/")
  tab.click("Try that move")
  tab.click("Apply the draft")
  tab
}

pub fn visit_sample_product(tab: BrowserTab, name: Str) {
  product = sample.register().find_product(name) else panic("no such product")
  tab.visit("/products/{Int(product)}")
}

pub fn visit_sample_store(tab: BrowserTab, name: Str) {
  store = sample.register().find_store(name) else panic("no such store")
  tab.visit("/stores/{Int(store)}")
}

// Opens a product's panel on a store's page of the sample.
pub fn open_sample_panel(tab: BrowserTab, product: Str, store: Str) {
  visit_sample_store(tab, store)
  search(tab, product)
  tab.click("{product} at {store}")
}

// Moves one of the sample's stores, and returns what the dialog said that the whole draft strands.
pub fn move_store(tab: BrowserTab, name: Str, to: Str) -> Text {
  visit_sample_store(tab, name)
  tab.click("Move")
  tab.type("To", to)
  shown = figures(tab, within: "dialog")
  tab.click("Add to draft")
  shown[4]
}

pub fn save_count(tab: BrowserTab, units: Int) {
  tab.type("Units in stock", "{units}")
  tab.click("Save count")
}

pub fn count_in_sample(tab: BrowserTab, product: Str, store: Str, units: Int) {
  open_sample_panel(tab, product, store)
  save_count(tab, units)
  tab.click("Close")
  tab.click("Stock")
}

pub fn search(tab: BrowserTab, words: Str, within: Str = "main") {
  tab.type(css("{within} input[type=search]"), words)
  wait(1s)
}

pub fn tick(tab: BrowserTab, row: Str) { tab.click(in_row(row, role(:checkbox))) }

// Opens Stock's Stranded list, and ticks all that the search finds.
pub fn tick_stranded(tab: BrowserTab, words: Str = "") {
  tab.click(role(:tab, "Stranded"))
  search(tab, words)
  tab.click("Tick all")
}

// Returns a store's count of a product, as it's saved.
pub fn held(tab: BrowserTab, product: Str, store: Str) -> Int {
  work = saved_work(tab)
  store_id = work.current.find_store(store) else panic("no such store")
  work.stock.on_hand(at(store_id, work.current.find_product(product) else panic("no such product")))
}

pub fn warning(tab: BrowserTab) -> List<Text> { tab.texts(css(".alert.warning :is(p, li)")) }

pub fn last_download(tab: BrowserTab) -> TestFile {
  tab.downloads().last() else panic("nothing was downloaded")
}

// Clicks the button, and returns the text of the file that it gives.
pub fn download(tab: BrowserTab, button: Str) -> Text {
  tab.click(button)
  last_download(tab).text()
}

pub fn download_backup(tab: BrowserTab) -> Text {
  tab.click("Data")
  download(tab, "Download a backup")
}

// Exports the table, and returns its rows without the header. Unlike `rows`, it has every page.
pub fn exported(tab: BrowserTab) -> List<Text> {
  download(tab, "Export").lines()[1..].map(line => "{line.trim()}")
}

pub fn upload(tab: BrowserTab, field: Str, name: Str, text: Str) {
  tab.add_file(name, "text/plain", text.bytes)
  tab.type(css(field), name)
}

pub const backup_field = "input[accept='.json']"

pub fn upload_backup(tab: BrowserTab, text: Str) { upload(tab, backup_field, "backup.json", text) }

pub fn import_counts(tab: BrowserTab, lines: Str) {
  upload(tab, "[data-sheet=counts] input", "counts.csv", "store,product,units\n{lines}\n")
}
