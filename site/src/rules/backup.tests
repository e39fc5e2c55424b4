import ./balance
import ./marks
import ./plain_model { Place, Step, after_steps, take_step, try_cases }
import ./records { CollectionId, Group, GroupId, Product, ProductId, Store, StoreId }
import ./stock { Cases, CasesRefused, Units }
import ./takers
import ./small_chain {
  after_swap, at, basics, bay, coastal, cove, dale, drafting_swap, fell, gelato, small_register,
  tea,
}

test "a backup of any planner's work is restored" (steps: List<Step>) {
  saved = json.encode(after_steps(steps))
  expect restore(saved).map(work => json.encode(work)) == saved
}

test "a backup is restored just if no two things of a kind share a name, in either register" {
  (name, kind_with_it) = each(
    ("cove", "store"),
    ("WATER", "product"),
    ("Inland\u{a0}", "group"),
    ("Beach", "collection"),
  )

  kind = each("store", "product", "group", "collection")
  var renamed = small_register()
  match kind {
    "store" => renamed.stores[bay].name = name
    "product" => renamed.products[tea].name = name
    "group" => renamed.groups[coastal].name = name
    else => renamed.collections[basics].name = name
  }

  (current, draft) = each((renamed, small_register()), (small_register(), renamed))
  var work = Workspace(current)
  work.draft = draft
  expect (restore(json.encode(work)) is none) == (kind == kind_with_it)
}

// The page wrote this of `after_swap()` before it had extra cases, top-ups or write-offs.
const before_top_ups: Str = embed "before_top_ups.json"

test "an older save or backup opens with two extra cases of every product" {
  expect read_save(before_top_ups) == after_swap() and restore(before_top_ups) == after_swap()
  expect after_swap().current.products.values().map(it => it.extra_cases) == [2, 2, 2, 2]
}

fn is_restored(work: Workspace) -> Bool { restore(json.encode(work)) is not none }

const extremes = [
  "9223372036854775807", "-9223372036854775808", "92233720368547758.07", "-92233720368547758.07",
  "5000000000000000", "10000000000000", "3000000", "2000000", "1000000", "0", "-2",
]

// Returns where each number starts and ends. It goes by the text, so it finds a new field's too.
fn number_spans(text: Str) -> List<(Int, Int)> {
  var spans = List<(Int, Int)>()
  for start in 1..text.size {
    if text[start].is_digit() and text[start - 1] is '[' | ',' | ':' {
      spans.push((start, text.bytes.skip(start, number_bytes)))
    }
  }

  spans
}

const number_bytes = ascii_set("0123456789.")

// Works out the figures that the screens show, which panics if one is out of range.
fn work_out_figures(work: Workspace) {
  (register, stock) = (work.current, work.stock)
  _ = work.draft.listings().sum(it => work.draft.products[it.product].cost_of(stock.on_hand(it)))
  _ = marks.judge(register, stock, work.reach)
  _ = takers.judge(register, stock, work.reach, balance.stranded(register, stock))
  _ = work.applied.map(entry => (entry.totals.stranded(), entry.totals.to_order()))
  _ = work.write_offs.map(
    entry => (entry.lines.sum(it => it.units), entry.lines.sum(it => it.value))
  )
}

// Gives each transfer all that its sender can spare, unless that's refused.
fn raise_transfers(edit work: Workspace) {
  for it in work.stock.transfers() {
    cases = Cases.of(it.cases + work.stock.spare(it.sender()) / it.case_size) else panic("too few")
    try_cases(edit work, it, cases)
  }
}

// Makes the edits that raise a number, and expects that the page can back up what each leaves.
fn expect_usable(take work: Workspace) {
  listings = work.current.listings()
  for step in 0..8 {
    work_out_figures(work)
    match step {
      0 => for _, edit product in work.draft.products { product.unit_cost = 10_000 }
      1 => work.draft.add_group(Group { name: "Flagship" })
      2 => work.apply_draft(Moment.epoch())
      3 => {
        _ = work.find_homes()
        _ = work.send_on(Set.of(listings))
        raise_transfers(edit work)
      }
      4 => for it in work.stock.transfers() {
        if work.stock.on_hand(it.receiver()) < 1_000_000 {
          _ = work.recount(it.receiver(), 1_000_000)
        }
      }
      5 => work.ship(work.stock.transfers())
      6 => work.write_off(Set.of(listings), :everything, :destroyed, Moment.epoch())
      else => work.receive_orders(Set.of(listings))
    }

    expect is_restored(work)
  }
}

// It has a write-off, open transfers, and a home to be found for another.
fn backup_to_edit() -> Text {
  var work = after_swap()
  work.write_off(Set.of(work.current.listings()), :part_cases, :returned, Moment.epoch())
  work.cancel(work.stock.transfers()[..1])
  json.encode(work)
}

test "whichever number is made extreme, a backup is refused or can be worked on" {
  set_time_limit(120s)
  extreme = extremes[each(0..extremes.size)]
  for saved in [backup_to_edit(), json.encode(Workspace(Register {}))] {
    for (start, end) in number_spans(saved) {
      if restore("{saved[..start]}{extreme}{saved[end..]}") is some(work) { expect_usable(work) }
    }
  }
}

// Bay is sending Fell a million tubs, the largest opening stock that there can be.
fn sending_most() -> Workspace {
  var work = drafting_swap()
  edit product = work.draft.products[gelato]
  (product.case_size, product.opening_cases, product.unit_cost) = (1000, 1000, 10_000)
  product.extra_cases = 1000
  _ = work.recount(at(bay, gelato), 1_000_000)
  work.apply_draft(Moment.epoch())
  work
}

test "the largest count that the page can reach is restored, and no larger" {
  // Cove tops Fell up with another million, to the highest ceiling that there can be.
  var work = sending_most()
  _ = work.recount(at(cove, gelato), 1_000_000)
  _ = work.recount(at(dale, gelato), 1_000_000)
  expect work.send_on(Set.of([at(cove, gelato)])).map(it => (it.to, it.cases)) == [(fell, 1000)]

  // Fell could be counted as a million after this was restored, and then be sent it all.
  overfull = json.encode(work).replace("[10,2,1000000]", "[10,2,3000000]")
  expect restore(overfull) is not none
  top_up = `"cases":1000,"case_size":1000,"is_top_up"`
  expect restore(overfull.replace(top_up, top_up.replace(`s":1000`, `s":1001`))) is none

  _ = work.recount(at(fell, gelato), 1_000_000)
  saved = json.encode(work)
  expect is_restored(work) and restore(saved.replace("[12,2,1000000]", "[12,2,1000001]")) is none

  work.ship(work.stock.transfers())
  expect work.stock.on_hand(at(fell, gelato)) == 3_000_000 and is_restored(work)
  expect restore(json.encode(work).replace("3000000", "3000001")) is none
}

// Bay, Cove and Dale each hold a million tubs, and are sending Fell one case of a thousand.
fn sending_from_three() -> Workspace {
  var work = sending_most()
  work.draft.stores[dale].is_closed = true
  work.apply_draft(Moment.epoch())
  work.change_cases(work.stock.transfers()[0], 1)
  for store in [cove, dale] {
    _ = work.recount(at(store, gelato), 1000)
    _ = work.send_on(Set.of([at(store, gelato)]))
    _ = work.recount(at(store, gelato), 1_000_000)
  }

  work
}

test "a transfer can be raised until a backup's limit on what's coming, and no further" {
  var work = sending_from_three()
  work.change_cases(work.stock.transfers()[0], 1000)
  expect work.change_cases(work.stock.transfers()[1], 1000) fails CasesRefused.beyond_limits(999)
  work.change_cases(work.stock.transfers()[1], 999)
  _ = work.recount(at(fell, gelato), 1_000_000)
  expect is_restored(work)
}

test "a transfer can be raised until a backup's limit on a count, and no further" {
  var work = sending_from_three()
  _ = work.recount(at(fell, gelato), 1_000_000)
  work.change_cases(work.stock.transfers()[0], 1000)
  work.ship(work.stock.transfers()[..1])
  expect work.change_cases(work.stock.transfers()[0], 1000) fails CasesRefused.beyond_limits(999)
  work.change_cases(work.stock.transfers()[0], 999)
  work.ship(work.stock.transfers())
  expect work.stock.on_hand(at(fell, gelato)) == 3_000_000 and is_restored(work)
}

type LargeStep = usual(Step) | fill(Place) | raise

test "a backup is restored, however the page piles up stock" (steps: List<LargeStep>) {
  var work = each(sending_most(), sending_from_three())
  for step in steps {
    match step {
      :usual(it) => take_step(edit work, it)
      :fill(place) => _ = work.recount(at([bay, cove, dale, fell][place], gelato), 1_000_000)
      :raise => raise_transfers(edit work)
    }
  }

  expect is_restored(work)
}

test "ids and transfer numbers are restored up to their limit" {
  field = each(`"last_id":12`, `"last_number":3`)
  (number, is_allowed) = each((1_000_000_000_000_000, true), (1_000_000_000_000_001, false))
  edited = backup_to_edit().replace(field, "{field.cut(':').0}:{number}")
  expect (restore(edited) is not none) == is_allowed
}

test "a chain is refused if the value of its stock could pass the largest number" {
  (store, product) = (small_register().stores[bay], small_register().products[tea])
  (largest_count, stores) = each((0, 2000), (2_000_000, 2000), (2_000_001, 1500))
  var chain = Register {}
  for index in 0..2000 {
    chain.add_product(Product { ..product, name: "{index}", unit_cost: 10_000 })
    if index < stores {
      chain.add_store(Store { ..store, name: "{index}", groups: Set() })
    }
  }

  var counts = Map<Listing, Units>()
  counts[at(StoreId(2), ProductId(1))] = largest_count
  var work = Workspace(chain, counts)
  expect is_restored(work)
  work.draft.add_store(Store { ..store, groups: Set() })
  expect not is_restored(work)
}

// The small chain's ids end at 12, so these name things of the right kind, the wrong kind or none.
type SmallId = Int where -1 <= it <= 14
type Link = group(SmallId) | collection(SmallId) | product(SmallId)

fn leads_somewhere(link: Link) -> Bool {
  link is :group(7 | 8) | :collection(5 | 6) | :product(1..=4)
}

fn linked_by(links: [Link]) -> Register {
  var chain = small_register()
  for link in links {
    match link {
      :group(id) => chain.stores[bay].groups.add(GroupId(id))
      :collection(id) => chain.groups[coastal].collections.add(CollectionId(id))
      :product(id) => chain.collections[basics].products.add(ProductId(id))
    }
  }

  chain
}

test "a restore keeps just the links that lead somewhere, in both registers" (
  current: List<Link>,
  draft: List<Link>,
) {
  var edited = Workspace(linked_by(current))
  var wanted = Workspace(linked_by(current.filter(leads_somewhere)))
  edited.draft = linked_by(draft)
  wanted.draft = linked_by(draft.filter(leads_somewhere))
  expect restore(json.encode(edited)) == wanted
}
