// What each form and dialog does when the thing that was picked in it goes, and another comes.
import json
import random
import test_tabs { BrowserTab, css, open_tab }
import ../rules/records { Group }
import ../rules/small_chain { bay, inland, small, tea }
import ../testing {
  add_group, draft_bar, figures, open_after_example, open_with, pick, saved_work, store_text,
  store_work, stored_text, sums, tick, upload, upload_backup, visit_sample_store,
}

with test_tabs

test "a store doesn't join a new group because its form had one that was discarded" {
  var work = small()
  work.draft.add_group(Group { name: "Lakes" })
  first = open_with(work, "/stores/{Int(bay)}")
  first.click("Edit store")
  pick(first, "In groups", "Lakes")

  second = open_tab("/review")
  second.click("Discard")
  first.click("Add to draft")
  add_group(second, "Cities")
  second.click("Review")
  expect second.texts(css(".changes li")) == ["Create the group Cities"]
}

// Returns a tab that has added Lakes to the sample, and one that has picked it in Wick's form.
fn tabs_with_lakes_picked() -> (BrowserTab, BrowserTab) {
  (first, second) = (open_tab("/groups"), open_tab("/groups"))
  add_group(first, "Lakes")
  visit_sample_store(second, "Wick")
  second.click("Edit store")
  pick(second, "In groups", "Lakes")
  (first, second)
}

test "a store doesn't join the group that's added after the picked one was discarded" {
  set_time_limit(120s)
  (first, second) = tabs_with_lakes_picked()
  for press in ["Draft", "Discard"] { first.click(press) }
  add_group(first, "Cities", collections: ["Garden"])
  second.click("Add to draft")
  expect draft_bar(first)[4] == "£0.00"
  first.click("Review")
  expect first.texts(css(".changes li")) == ["Create the group Cities", "Attach Garden to Cities"]
}

test "a store joins the picked group though another tab has renamed it" {
  set_time_limit(120s)
  (first, second) = tabs_with_lakes_picked()
  first.click("Edit Lakes")
  first.type("Name", "Fells")
  first.click("Add to draft")
  second.click("Add to draft")
  first.click("Review")
  expect first.texts(css(".changes li")) == ["Add Wick to Fells", "Create the group Fells"]
}

test "a move to a group that another tab deletes doesn't become a move to no group" {
  first = open_with(small(), "/stores/{Int(bay)}")
  first.click("Move")
  first.type("To", "Inland")
  second = open_tab("/groups")
  second.click("Edit Inland")
  second.click("Delete group")
  expect first.is_disabled("Add to draft")
}

test "a move to a group that's undone doesn't become a move to the next new group" {
  set_time_limit(120s)
  (first, second) = (open_tab("/groups"), open_tab("/groups"))
  add_group(first, "Lakes")
  visit_sample_store(second, "Wick")
  second.click("Move")
  second.type("To", "Lakes")
  first.click("Undo")
  add_group(first, "Cities")
  expect second.is_disabled("Add to draft")
  expect second.texts(css("main .tags a")) == ["Small coastal", "Scottish stores"]

  second.type("To", "Cities")
  second.click("Add to draft")
  expect second.texts(css("main .tags a")) == ["Scottish stores", "Cities"]
}

test "a move can be added just while each group that it names is there" {
  (from, to, is_still_possible) = each(
    ("Coastal", "Inland", false),
    ("Inland", "Coastal", false),
    ("Inland", "No group (only leave)", false),
    ("No group (only join)", "Inland", false),
    ("Coastal", "No group (only leave)", true),
    ("No group (only join)", "Coastal", true),
  )

  var work = small()
  work.draft.move_stores([bay], none, inland)
  tab = open_with(work, "/stores/{Int(bay)}")
  tab.click("Move")
  tab.type("From", from)
  tab.type("To", to)
  expect tab.is_enabled("Add to draft")
  work.draft.delete_group(inland)
  store_work(tab, work)
  expect tab.is_enabled("Add to draft") == is_still_possible
}

// Imports a store or a product that has this name, and a group or a collection of the same name.
fn add(tab: BrowserTab, sheet: Str, name: Str) {
  text = if sheet == "stores" {
    "store,region,latitude,longitude,shelf,chiller,freezer,groups\n{name},,50,0,9,0,0,{name}"
  } else {
    "product,department,unit_cost,case_size,opening_cases,fixture,meters_needed,collections\n"
      + "{name},,1.00,1,1,shelf,1,{name}"
  }

  tab.click("Data")
  upload(tab, "[data-sheet={sheet}] input", "{sheet}.csv", text)
}

table Pick             | sheet: Str {
  group_of_store       | "stores"
  group_to_join        | "stores"
  group_to_leave       | "stores"
  store_to_move        | "stores"
  store_to_edit        | "stores"
  group_to_edit        | "stores"
  collection_of_group  | "products"
  collection_of_tea    | "products"
  product_to_collect   | "products"
  product_to_edit      | "products"
  collection_to_edit   | "products"
  product_of_exception | "products"
}

fn open_form(tab: BrowserTab, address: Str, button: Str) {
  tab.visit(address)
  tab.click(button)
}

// Fills in a form so that all it would change is about something called Lakes.
fn pick_lakes(tab: BrowserTab, way: Pick) {
  match way {
    :group_of_store => {
      open_form(tab, "/stores/{Int(bay)}", "Edit store")
      pick(tab, "In groups", "Lakes")
    }
    :group_to_join => {
      open_form(tab, "/stores/{Int(bay)}", "Move")
      tab.type("To", "Lakes")
    }
    :group_to_leave => {
      open_form(tab, "/groups", "Move stores")
      tab.type("From", "Lakes")
      pick(tab, "Stores to move", "Lakes")
      tab.type("To", "No group (only leave)")
    }
    :store_to_move => {
      open_form(tab, "/groups", "Move stores")
      tab.type("From", "No group (only join)")
      pick(tab, "Stores to move", "Lakes")
      tab.type("To", "Inland")
    }
    :store_to_edit => {
      open_form(tab, "/stores", "Lakes")
      tab.click("Edit store")
      tab.type("Region", "West")
    }
    :group_to_edit => {
      open_form(tab, "/groups", "Edit Lakes")
      pick(tab, "Its collections", "Beach")
    }
    :collection_of_group => {
      open_form(tab, "/groups", "Edit Inland")
      pick(tab, "Its collections", "Lakes")
    }
    :collection_of_tea => {
      open_form(tab, "/products/{Int(tea)}", "Edit product")
      pick(tab, "In collections", "Lakes")
    }
    :product_to_collect => {
      open_form(tab, "/", "Edit Beach")
      pick(tab, "Its products", "Lakes")
    }
    :product_to_edit => {
      open_form(tab, "/products", "Lakes")
      tab.click("Edit product")
      tab.type("Department", "Maps")
    }
    :collection_to_edit => {
      open_form(tab, "/", "Edit Lakes")
      pick(tab, "Its products", "Tea")
    }
    :product_of_exception => {
      open_form(tab, "/stores/{Int(bay)}", "Lakes at Bay")
      tab.type("Exception", "Always carry")
    }
  }
}

type Removal = discard | undo | restore

fn swap_lakes_for_cities(tab: BrowserTab, sheet: Str, removal: Removal) {
  match removal {
    :discard => for press in ["Draft", "Discard"] { tab.click(press) }
    :undo => tab.click("Undo")
    :restore => {
      upload_backup(tab, json.encode(small()))
      tab.click("Replace")
    }
  }

  add(tab, sheet, "Cities")
}

fn pass_on_work(from: BrowserTab, to: BrowserTab) { store_text(to, stored_text(from)) }

// The other tab has a browser of its own, so that this one hears of its steps all at once, as a
// tab does that was frozen. It then can't tell from the steps that Cities isn't Lakes renamed.
test "no form or dialog saves something in place of what was picked, however that went" {
  set_time_limit(120s)
  (way, removal) = (Pick.all[each(0..Pick.all.size)], each(Removal.discard, :undo, :restore))
  (tab, other) = (open_with(small(), "/data"), open_tab("/data", browser: "other"))
  pass_on_work(tab, other)
  add(other, way.sheet, "Lakes")
  pass_on_work(other, tab)
  pick_lakes(tab, way)
  expect tab.is_enabled("Add to draft")

  swap_lakes_for_cities(other, way.sheet, removal)
  pass_on_work(other, tab)
  for _ in 0..2 {
    if tab.is_visible("Add to draft") and tab.is_enabled("Add to draft") {
      tab.click("Add to draft")
    }
  }

  expect saved_work(tab) == saved_work(other)
}

test "when the sample takes the place of everything, a screen drops its form and ticks, and says so" {
  set_time_limit(120s)
  (tab, other) = (open_with(small(), "/stores"), open_tab("/data"))
  tick(tab, "Bay")
  tab.click("Move 1 store")
  match each("reset", "damaged", "removed") {
    "reset" => for press in ["Reset to the sample", "Replace"] { other.click(press) }
    "damaged" => {
      store_text(tab, "nonsense")
      other.visit("/")
      other.click("Try that move")
    }
    else => store_text(tab, none)
  }

  expect tab.count(css("dialog")) == 0 and tab.is_visible("Move stores")
  expect tab.has_text(css("main"), "Everything was replaced")
  tab.click("History")
  expect not tab.has_text(css("main"), "Everything was replaced")
}

test "undoing or redoing Start empty restarts another tab's screen, which says so" {
  set_time_limit(120s)
  first = open_after_example()
  for press in ["Data", "Start empty", "Replace"] { first.click(press) }
  second = open_tab("/groups")
  second.click("New group")
  second.type("Name", "Lakes")

  first.click("Undo")
  expect second.count(css("dialog")) == 0 and second.count(css("article")) == 8
  expect second.has_text(css("main"), "Everything was replaced")
  second.click("Stock")
  expect figures(second)[1] == "77 transfers"
  expect not second.has_text(css("main"), "Everything was replaced")

  first.click("Redo")
  expect second.has_text(css("main"), "Everything was replaced")
  expect sums(second) == ["£0.00", "£0.00", "£0.00"]
}

test "no id is given to two groups in one edition, whatever is discarded, undone or redone" {
  set_time_limit(120s)
  tab = open_with(small(), "/data")
  var rng = random.new(each(0..4)), names = Map<(Text?, Int), Text>()
  for step in 0..30 {
    match rng.below(8) {
      0 => for press in ["Data", "Start empty", "Replace"] { tab.click(press) }
      1 => {
        tab.click(css("nav a", text: "Draft"))
        if tab.is_visible("Discard") { tab.click("Discard") }
      }
      2 | 3 | 4 => tab.press_in("History", "ctrl+z")
      5 => tab.press_in("History", "ctrl+shift+z")
      else => add_group(tab, "Group {step}")
    }

    work = saved_work(tab)
    for id, group in work.draft.groups {
      expect names.get_or_insert((work.edition, Int(id)), group.name) == group.name
    }
  }
}
