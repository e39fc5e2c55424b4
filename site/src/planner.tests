import test_tabs { BrowserTab, css }
import ./rules/small_chain { small }
import ./testing { open_with }

with test_tabs

fn warns_of_unsaved_work(tab: BrowserTab) -> Bool { tab.has_text(css("body"), "couldn't be saved") }

test "a second change that can't be saved is reported, though the first notice was dismissed" {
  tab = open_with(small(), "/")
  tab.set_storage_full(true)
  tab.click("Beach in Coastal")
  expect warns_of_unsaved_work(tab)
  tab.click("Dismiss")
  tab.click("Beach in Inland")
  expect warns_of_unsaved_work(tab)
}
