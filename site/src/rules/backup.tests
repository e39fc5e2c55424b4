import ./balance
import ./marks
import ./plain_model { Step, after_steps }
import ./records { Group }
import ./takers
import ./small_chain { after_swap, basics, bay, coastal, small_register, tea }

test "a backup of any planner's work is restored" (steps: List<Step>) {
  saved = json.encode(after_steps(steps))
  expect restore_file(saved).map(work => json.encode(work)) == saved
}

test "a backup is restored just if no two things of a kind share a name, in either register" {
  (name, kind_with_it) = each(
    ("cove", "store"),
    ("WATER", "product"),
    ("Inland\u{a0}", "group"),
    ("Beach", "collection"),
  )

  kind = each("store", "product", "group", "collection")
  var renamed = small_register()
  match kind {
    "store" => renamed.stores[bay].name = name
    "product" => renamed.products[tea].name = name
    "group" => renamed.groups[coastal].name = name
    else => renamed.collections[basics].name = name
  }

  (current, draft) = each((renamed, small_register()), (small_register(), renamed))
  var work = Workspace(current)
  work.draft = draft
  expect (restore_file(json.encode(work)) is none) == (kind == kind_with_it)
}

const extremes = [
  "9223372036854775807", "-9223372036854775808", "92233720368547758.07", "-92233720368547758.07",
  "5000000000000000", "10000000000000", "2000000", "1000000", "0", "-2",
]

// Returns where each number starts and ends. It goes by the text, so it finds a new field's too.
fn number_spans(text: Str) -> List<(Int, Int)> {
  var spans = List<(Int, Int)>()
  for start in 1..text.size {
    if text[start].is_digit() and text[start - 1] is '[' | ',' | ':' {
      spans.push((start, text.bytes.skip(start, number_bytes)))
    }
  }

  spans
}

const number_bytes = ascii_set("0123456789.")

// Works out the figures that the screens show, which panics if one is out of range.
fn work_out_figures(work: Workspace) {
  (register, stock) = (work.current, work.stock)
  _ = work.draft.listings().sum(it => work.draft.products[it.product].cost_of(stock.on_hand(it)))
  _ = marks.judge(register, stock, work.reach)
  _ = takers.judge(register, stock, work.reach, balance.stranded(register, stock))
  _ = work.applied.map(entry => (entry.totals.stranded(), entry.totals.to_order()))
}

// Makes the edits that raise a number, and expects that the page can back up what each leaves.
fn expect_usable(take work: Workspace) {
  listings = work.current.listings()
  for step in 0..7 {
    work_out_figures(work)
    match step {
      0 => for _, edit product in work.draft.products { product.unit_cost = 10_000 }
      1 => work.draft.add_group(Group { name: "Flagship" })
      2 => work.apply_draft(Moment.epoch())
      3 => _ = work.rehome_leftovers()
      4 => for it in work.stock.transfers() {
        if work.stock.on_hand(it.receiver()) < 1_000_000 {
          _ = work.recount(it.receiver(), 1_000_000)
        }
      }
      5 => work.ship(work.stock.transfers())
      else => work.receive_orders(Set.of(listings))
    }

    expect restore_file(json.encode(work)) is not none
  }
}

// It has open transfers, and a home to be found for another.
fn backup_to_edit() -> Text {
  var work = after_swap()
  work.cancel(work.stock.transfers()[..1])
  json.encode(work)
}

test "whichever number is made extreme, a backup is refused or can be worked on" {
  set_time_limit(120s)
  extreme = extremes[each(0..extremes.size)]
  for saved in [backup_to_edit(), json.encode(Workspace(Register {}))] {
    for (start, end) in number_spans(saved) {
      if restore_file("{saved[..start]}{extreme}{saved[end..]}") is some(work) {
        expect_usable(work)
      }
    }
  }
}
