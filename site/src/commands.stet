// What the keyboard and the search palette can do.
import router
import widgets/shortcuts { Command }
import ./planner
import ./rules/records { ProductId, StoreId }
import ./saving/steps

pub type Action = find | undo | redo | open_store(StoreId) | open_product(ProductId)

pub var is_finding = false

pub const with_keys: List<Command<Action>> = [
  Command { id: :find, label: "Find", keys: "mod+k" },
  Command { id: :undo, label: "Undo", keys: "mod+z" },
  Command { id: :redo, label: "Redo", keys: "mod+shift+z" },
]

pub fn destinations() -> List<Command<Action>> {
  register = planner.draft
  register.stores.map((id, it) => Command { id: Action.open_store(id), label: it.name })
    + register.products.map((id, it) => Command { id: Action.open_product(id), label: it.name })
}

pub fn run(chosen: Action) {
  match chosen {
    :find => @is_finding = true
    :undo => steps.go_back()
    :redo => steps.go_forward()
    :open_store(id) => router.push("/stores/{Int(id)}")
    :open_product(id) => router.push("/products/{Int(id)}")
  }
}

pub fn stop_finding() { @is_finding = false }
