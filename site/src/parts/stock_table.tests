// What the lists of transfers, orders and stranded stock have in common.
import test_tabs { BrowserTab, css, role }
import ../testing { exported, last_download, move_store, open_after_example }

with test_tabs

// Exports the list that's showing, and returns the file's name, its heading and its number of rows.
fn export_of(tab: BrowserTab) -> (Text, Text, Int) {
  lines = exported(tab)
  file = last_download(tab)
  (file.name, file.text().lines()[0].trim(), lines.size)
}

const transfer_heading = "number,product,from,to,cases,case_size,km,value,kind"

test "each of Stock's lists is exported under its own name and heading" {
  set_time_limit(120s)
  tab = open_after_example()
  expect export_of(tab) == ("transfers.csv", "{transfer_heading},marks", 77)
  tab.click(role(:tab, "To order"))
  (name, heading, _) = export_of(tab)
  expect name == "opening-stock.csv"
  expect heading == "product,store,cases_needed,by_transfer,to_order,order_cost"
  tab.click(role(:tab, "Stranded"))
  expect export_of(tab) == ("stranded.csv", "product,store,units,leaving,stranded,value,reason", 69)
}

test "a review's lists can be searched and exported, but have no ticks or other buttons" {
  set_time_limit(120s)
  tab = open_after_example()
  _ = move_store(tab, "Cromer", "Small coastal")
  tab.click("Review")
  tab.click("Withdrawn (10)")
  expect export_of(tab) == ("withdrawn.csv", transfer_heading, 10)

  lists = tab.texts(role(:tab))
  expect lists.size == 4
  for list in lists {
    tab.click(list)
    expect tab.count(css(".table-tools input[type=search]")) == 1
    expect tab.texts(css(".table-tools button")) == ["Export"]
    expect tab.count(role(:checkbox)) == 0 and not tab.is_visible("Tick all")
  }
}
