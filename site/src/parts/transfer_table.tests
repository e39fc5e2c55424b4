import test_tabs { css, open_tab }
import ../testing { exported, rows, search }

with test_tabs

test "a transfer is found by its number as it's shown, in the review and in Stock" {
  set_time_limit(120s)
  seventh: Text = "Paddleboard No. 7 | Torquay | Bognor Regis | 2 × 2 | 204 km | £472.00"
  tab = open_tab("/")
  tab.click("Try that move")
  search(tab, "No. 7")
  expect rows(tab) == [seventh]

  tab.click("Apply the draft")
  search(tab, "No. 7")
  expect rows(tab) == [seventh]
  expect exported(tab) == ["7,Paddleboard,Torquay,Bognor Regis,2,2,204,472.00,,"]
  tab.click("Tick all")
  expect tab.is_visible("1 of 1 ticked.")
  tab.click("Change cases")
  expect tab.is_visible("No. 7, Paddleboard, Torquay to Bognor Regis, 2 cases")
  tab.click("Cancel")

  search(tab, "no. 1")
  expect rows(tab).size == 1 and rows(tab)[0].starts_with("Bodyboard No. 1 | Skegness | Cromer |")
  search(tab, "No. 78")
  expect exported(tab).is_empty() and not tab.has_text(css("main"), "No transfers are waiting")
  search(tab, "Paddleboard")
  expect rows(tab).has(seventh)
}
