import json
import test_tabs { css, open_blank_tab }
import ../rules/small_chain { after_swap, at, bay, gelato, kayak }
import ../testing { download, open_with, store_work }

with test_tabs

test "the history has the latest draft first" {
  var work = after_swap()
  work.draft.stores[bay].is_closed = true
  work.apply_draft(Moment.epoch() + 24h)
  tab = open_with(work, "/history")
  expect tab.texts(css(".changes li:first-child"))
    == ["Close Bay", "Move Bay from Coastal to Inland"]
}

// The clock goes back, and Bay is renamed along the way.
fn with_three_write_offs() -> Workspace {
  var work = after_swap()
  work.write_off(
    Set.of([at(bay, kayak), at(bay, gelato)]),
    :part_cases,
    :returned,
    Moment.epoch() + 71h,
  )
  _ = work.recount(at(bay, gelato), 25)
  work.write_off(Set.of([at(bay, gelato)]), :everything, :destroyed, Moment.epoch() + 24h)
  work.draft.stores[bay].name = "Bight"
  work.apply_draft(Moment.epoch())
  work.write_off(Set.of([at(bay, kayak)]), :everything, :marked_down, Moment.epoch())
  work
}

test "write-offs are in order among the drafts, whatever the clock said" {
  tab = open_with(with_three_write_offs(), "/history")
  expect tab.texts(css(".changes li:first-child")) == [
    "Write off stranded stock: Marked down",
    "Edit the details of Bight",
    "Write off stranded stock: Destroyed",
    "Write off stranded stock: Returned",
    "Move Bay from Coastal to Inland",
  ]
}

test "one sheet has every write-off, with the names of its day and the planner's own date" {
  tab = open_blank_tab()
  tab.set_time_zone("Asia/Tokyo")
  tab.visit("/nowhere")
  store_work(tab, with_three_write_offs())
  tab.visit("/history")
  expect download(tab, "Export write-offs").lines() == [
    "date,reason,store,product,units,value",
    "1970-01-04,Returned,Bay,Kayak,1,100.00",
    "1970-01-04,Returned,Bay,Gelato,5,15.00",
    "1970-01-02,Destroyed,Bay,Gelato,1,3.00",
    "1970-01-01,Marked down,Bight,Kayak,2,200.00",
  ]
}

test "an edited backup's write-offs are all shown and exported, however far out of place" {
  edited = json.encode(with_three_write_offs())
    .replace(`"drafts_before":1`, `"drafts_before":-5`)
    .replace(`"drafts_before":2`, `"drafts_before":99`)
    .replace("1970-01-01", "+017000-01-01")
  tab = open_with(json.decode<Workspace>(edited), "/history")
  expect tab.count(css("article")) == 5 and download(tab, "Export write-offs").lines().size == 5
}
