// Reads a saved workspace. Its types check the rules, and this checks that its ids lead somewhere.
import json
import unicode { name_key }
import ./register { Register }
import ./stock { Stock, Transfer }
import ./workspace { Workspace }

pub fn restore(text: Str) -> Workspace? {
  work = try json.try_decode<Workspace>(text)
  if is_consistent(work) { work } else { none }
}

// A file may have been edited, so its transfers' numbers and its names are checked too.
pub fn restore_file(text: Str) -> Workspace? {
  work = try restore(text)
  has_sound_names = has_distinct_names(work.current) and has_distinct_names(work.draft)
  if has_sound_names and has_sound_numbers(work.stock) { work } else { none }
}

// Sheets and pickers find things by name.
fn has_distinct_names(register: Register) -> Bool {
  [
    register.stores.map((_, it) => name_key(it.name)),
    register.products.map((_, it) => name_key(it.name)),
    register.groups.map((_, it) => name_key(it.name)),
    register.collections.map((_, it) => name_key(it.name)),
  ].all(names => Set.of(names).size == names.size)
}

// A transfer that was there twice would ship twice, and a low count relies on each store's being
// oldest first.
fn has_sound_numbers(stock: Stock) -> Bool {
  numbers_rise(stock.transfers()) and stock.outgoing.all((_, transfers) => numbers_rise(transfers))
}

fn numbers_rise(transfers: [Transfer]) -> Bool {
  every index in 1..transfers.size { transfers[index - 1].number < transfers[index].number }
}

fn is_consistent(work: Workspace) -> Bool {
  has_sound_ids(work.current)
    and has_sound_ids(work.draft)
    and work.current.stores.all((id, _) => work.draft.stores.has(id))
    and work.current.products.all((id, _) => work.draft.products.has(id))
    and work.stock.counts.all((listing, _) => work.current.has_listing(listing))
}

fn has_sound_ids(register: Register) -> Bool {
  ids = register.stores.map((id, _) => Int(id))
    + register.products.map((id, _) => Int(id))
    + register.groups.map((id, _) => Int(id))
    + register.collections.map((id, _) => Int(id))
  ids.all(id => 1 <= id <= register.last_id)
    and register.exceptions.all((listing, _) => register.has_listing(listing))
}
