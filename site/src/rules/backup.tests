import ./plain_model { Step, after_steps }
import ./small_chain { basics, bay, coastal, small_register, tea }

test "a backup of any planner's work is restored" (steps: List<Step>) {
  saved = json.encode(after_steps(steps))
  expect restore_file(saved).map(work => json.encode(work)) == saved
}

test "a backup is restored just if no two things of a kind share a name, in either register" {
  (name, kind_with_it) = each(
    ("cove", "store"),
    ("WATER", "product"),
    ("Inland\u{a0}", "group"),
    ("Beach", "collection"),
  )

  kind = each("store", "product", "group", "collection")
  var renamed = small_register()
  match kind {
    "store" => renamed.stores[bay].name = name
    "product" => renamed.products[tea].name = name
    "group" => renamed.groups[coastal].name = name
    else => renamed.collections[basics].name = name
  }

  (current, draft) = each((renamed, small_register()), (small_register(), renamed))
  var work = Workspace(current)
  work.draft = draft
  expect (restore_file(json.encode(work)) is none) == (kind == kind_with_it)
}
