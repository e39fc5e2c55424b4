import test_tabs { css, open_tab }
import ../rules/small_chain { small }
import ../testing { draft_bar, open_with }

with test_tabs

test "a draft can be undone and redone, and outlasts a reload" {
  tab = open_with(small(), "/")
  expect tab.is_disabled("Undo")
  tab.click("Beach in Inland")
  tab.click("Undo")
  expect tab.attribute("Beach in Inland", "aria-pressed") == "false"
  tab.click("Redo")
  tab.reload()
  expect tab.attribute("Beach in Inland", "aria-pressed") == "true"
  expect draft_bar(tab)[2..5] == ["+3 −0", "listings in 2 stores", "£308.00"]
}

test "Undo goes back 40 steps, and no further" {
  set_time_limit(240s)
  tab = open_tab("/")
  for _ in 0..41 { tab.click("Garden in Large coastal") }
  for _ in 0..40 {
    expect tab.is_enabled("Undo")
    tab.click("Undo")
  }

  expect tab.is_disabled("Undo")
  tab.click("Review")
  expect tab.texts(css(".changes li")) == ["Attach Garden to Large coastal"]
}

test "two tabs add to one draft, and neither can undo the other's work" {
  first = open_with(small(), "/")
  second = open_tab("/")
  first.click("Beach in Coastal")
  second.click("Beach in Inland")
  expect draft_bar(first)[1] == "2 changes" and draft_bar(second) == draft_bar(first)
  expect first.is_disabled("Undo")
}
