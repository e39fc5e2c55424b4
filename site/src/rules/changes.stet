// Puts the difference between two registers into sentences. They're worked out and not logged, so
// an edit that's taken back leaves nothing behind.
import ./records { Fixture, Collection, Product, Store }
import ./register { Register }

pub fn describe(before: Register, after: Register) -> List<Text> {
  moves(before, after)
    + group_changes(before, after)
    + collection_changes(before, after)
    + exception_changes(before, after)
    + store_changes(before, after)
    + product_changes(before, after)
}

// Joins names as in a sentence, and counts the rest of a long list.
pub fn name_list(names: [Text]) -> Text {
  if names.size > 4 { return "{names[..3].join(", ")} and {names.size - 3} more" }
  if names.size < 2 { return names.join("") }
  "{names[..names.size - 1].join(", ")} and {names[names.size - 1]}"
}

// Stores that make the same move share a sentence.
fn moves(before: Register, after: Register) -> List<Text> {
  var movers = Map<(Text, Text), List<Text>>()
  for id, store in after.stores {
    was = before.stores.get(id) else continue
    if was.groups == store.groups { continue }
    left = name_list(before.group_names(was.groups.difference(store.groups)))
    joined = name_list(after.group_names(store.groups.difference(was.groups)))
    movers.get_or_insert((left, joined), []).push(store.name)
  }

  movers.map((move, names) => match move {
    ("", joined) => "Add {name_list(names)} to {joined}"
    (left, "") => "Take {name_list(names)} out of {left}"
    (left, joined) => "Move {name_list(names)} from {left} to {joined}"
  })
}

fn group_changes(before: Register, after: Register) -> List<Text> {
  var lines = List<Text>()
  for id, group in after.groups {
    match before.groups.get(id) {
      none => lines.push("Create the group {group.name}")
      some(was) => if was.name != group.name { lines.push("Rename {was.name} to {group.name}") }
    }

    for collection_id, collection in after.collections {
      match (before.is_attached(id, collection_id), after.is_attached(id, collection_id)) {
        (false, true) => lines.push("Attach {collection.name} to {group.name}")
        (true, false) => lines.push("Drop {collection.name} from {group.name}")
        else => {}
      }
    }
  }

  for id, group in before.groups {
    if not after.groups.has(id) { lines.push("Delete the group {group.name}") }
  }

  lines
}

fn collection_changes(before: Register, after: Register) -> List<Text> {
  var lines = List<Text>()
  for id, collection in after.collections {
    name = collection.name
    if not before.collections.has(id) { lines.push("Create the collection {name}") }
    was = before.collections.get(id) else Collection { name }
    if was.name != name { lines.push("Rename {was.name} to {name}") }

    added = after.product_names(collection.products.difference(was.products))
    removed = after.product_names(was.products.difference(collection.products))
    if not added.is_empty() { lines.push("Add {name_list(added)} to {name}") }
    if not removed.is_empty() { lines.push("Take {name_list(removed)} out of {name}") }
  }

  for id, collection in before.collections {
    if not after.collections.has(id) { lines.push("Delete the collection {collection.name}") }
  }

  lines
}

fn exception_changes(before: Register, after: Register) -> List<Text> {
  var lines = List<Text>()
  for listing in Set.of(before.exceptions.keys() + after.exceptions.keys()) {
    if before.exceptions.get(listing) == after.exceptions.get(listing) { continue }
    lines.push(match after.exceptions.get(listing) {
      some(exception) => "{exception.ruling.label} {after.listing_name(listing)}"
      none => "Remove the exception for {after.listing_name(listing)}"
    })
  }

  lines
}

fn store_changes(before: Register, after: Register) -> List<Text> {
  var lines = List<Text>()
  for id, store in after.stores {
    was = before.stores.get(id) else {
      lines.push("Open {store.name}")
      continue
    }

    if was.is_closed != store.is_closed {
      lines.push("{if store.is_closed { "Close" } else { "Reopen" }} {store.name}")
    }

    for fixture in Fixture.all {
      (from, to) = (was.fixtures.meters_of(fixture), store.fixtures.meters_of(fixture))
      if from != to {
        lines.push("Refit {store.name} from {from} m to {to} m of {fixture.name}")
      }
    }

    rest = Store { ..store, is_closed: was.is_closed, fixtures: was.fixtures, groups: was.groups }
    if rest != was { lines.push("Edit the details of {store.name}") }
  }

  lines
}

fn product_changes(before: Register, after: Register) -> List<Text> {
  var lines = List<Text>()
  for id, product in after.products {
    was = before.products.get(id) else {
      lines.push("Add the product {product.name}")
      continue
    }

    if was.is_discontinued != product.is_discontinued {
      lines.push(
        "{if product.is_discontinued { "Discontinue" } else { "Bring back" }} {product.name}"
      )
    }

    rest = Product { ..product, is_discontinued: was.is_discontinued }
    if rest != was { lines.push("Edit the details of {product.name}") }
  }

  lines
}
