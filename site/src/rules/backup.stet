// Reads a saved workspace. Its types check the rules, and this checks that its ids lead somewhere.
import json
import ./register { Register }
import ./workspace { Workspace }

pub fn restore(text: Str) -> Workspace? {
  work = try json.try_decode<Workspace>(text)
  if is_consistent(work) { work } else { none }
}

fn is_consistent(work: Workspace) -> Bool {
  has_sound_ids(work.current)
    and has_sound_ids(work.draft)
    and work.current.stores.all((id, _) => work.draft.stores.has(id))
    and work.current.products.all((id, _) => work.draft.products.has(id))
    and work.stock.counts.all((listing, _) => work.current.has_listing(listing))
}

fn has_sound_ids(register: Register) -> Bool {
  ids = register.stores.map((id, _) => Int(id))
    + register.products.map((id, _) => Int(id))
    + register.groups.map((id, _) => Int(id))
    + register.collections.map((id, _) => Int(id))
  ids.all(id => 1 <= id <= register.last_id)
    and register.exceptions.all((listing, _) => register.has_listing(listing))
}
