// Weighing the wool again, once a batch has been changed.
import test_tabs { BrowserTab, css, open_tab }
import ./pages { enter }

with test_tabs

fn shortages(tab: BrowserTab) -> List<Text> { tab.texts(css(".shortages li")) }

fn endings(tab: BrowserTab) -> List<Text> { tab.texts(css(".ending")) }

test "weighing the sample again, to the page's own figures, leaves its answer the same" {
  tab = open_tab("/")
  tab.click("Plan the change at row 251")
  enter(tab, "Rows woven", "300")
  expect shortages(tab).has("Madder red 268 g short from row 720")

  enter(tab, "Weighed after row", "300")
  enter(tab, "Batch 1, in grams", "80")
  enter(tab, "Batch 2, in grams", "739")
  expect shortages(tab).has("Madder red 268 g short from row 720")
  expect endings(tab) == ["Changed at row 251, with 80 g put aside.", "Runs out in row 720."]
  expect tab.texts(css(".suggestion .link")) == ["Row 693"]
  expect tab.texts(css(".cost")) == ["Puts 64 g aside, so 333 g short"]
  expect tab.texts(css(".lane.chosen .pin p")) == ["change at 251", "runs out in 720"]
  expect tab.texts(css(".ticket li")).filter(line => line.contains("Madder red"))
    == ["Row 720 Madder red: batch 2 runs out, and there's no more."]
  enter(tab, "Row", "301")
  expect tab.texts(css(".lane.chosen .stock")) == ["736 g left in batch 2"]

  enter(tab, "New batch, in grams", "200")
  expect shortages(tab).has("Madder red 68 g short from row 790")
}
