import ./plain_model { Step, after_steps, cases_not_needed }
import ./small_chain { after_swap, at, bay, dale, fell, gelato, kayak }
import ./workspace { Workspace }

fn marks_of(work: Workspace) -> List<(Int, Int, Bool)> {
  judge(work.current, work.stock, work.reach)
    .map(it => (it.transfer.number, it.cases_not_needed, it.is_too_far))
}

test "a store's transfers meet its need lowest number first, even one that's too far" {
  // Dale needs three cases of gelato, and gets one by number 2 and two by number 4.
  var work = after_swap()
  work.draft.stores[fell].fixtures.freezer = 0
  work.apply_draft(Moment.epoch())
  _ = work.find_homes()
  work.reach = :km_400

  (tubs, first, second) = each((5, 0, 0), (6, 0, 1), (17, 0, 2), (18, 1, 2), (99, 1, 2))
  _ = work.recount(at(dale, gelato), tubs)
  expect marks_of(work) == [(2, first, true), (3, 0, true), (4, second, true)]
}

test "a trip of just the longest transfer isn't too far" {
  // These are 200 km and 201 km from Bay.
  (latitude, is_too_far) = each((51.8, false), (51.81, true))
  var work = after_swap()
  work.draft.stores[fell].latitude = latitude
  work.apply_draft(Moment.epoch())
  work.reach = :km_200
  expect marks_of(work)[0] == (1, 0, is_too_far)
}

test "the marks agree with unpacking the transfers a case at a time" (steps: List<Step>) {
  work = after_steps(steps)
  expect judge(work.current, work.stock, work.reach).map(it => it.cases_not_needed)
    == work.stock.transfers().map(transfer => cases_not_needed(work, transfer))
}

test "a top-up is marked only beyond both the need and the ceiling, after the lower numbers" {
  // Dale opens with two kayaks, which number 3 brings. Number 4 tops it up with two more.
  var work = after_swap()
  expect work.send_on(Set.of([at(bay, kayak)])).map(it => (it.number, it.cases)) == [(4, 1)]

  (extra, kayaks, needed, top_up) =
    each((2, 0, 0, 0), (2, 2, 1, 0), (2, 3, 1, 1), (1, 0, 0, 0), (1, 1, 0, 1), (0, 0, 0, 1))
  work.draft.products[kayak].extra_cases = extra
  work.apply_draft(Moment.epoch())
  _ = work.recount(at(dale, kayak), kayaks)
  expect marks_of(work)[2..] == [(3, needed, false), (4, top_up, false)]
}

test "a top-up that the store now needs isn't marked, though it passes the ceiling" {
  var work = after_swap()
  _ = work.send_on(Set.of([at(bay, kayak)]))
  work.cancel(work.stock.transfers()[2..3])
  work.draft.products[kayak].extra_cases = 0
  work.apply_draft(Moment.epoch())
  _ = work.recount(at(dale, kayak), 1)
  expect marks_of(work)[2..] == [(4, 0, false)]
}

test "a lower-numbered transfer counts in full toward the ceiling, even if it's marked" {
  // Number 1 brings Fell three cases of gelato, which is then all that its ceiling allows.
  work =
    after_steps([:set_freezer(2, false), :apply, :send_on(0), :set_opening_cases(0, 1), :apply])
  expect marks_of(work) == [(1, 2, false), (3, 0, false), (4, 1, false), (5, 0, false)]
}
