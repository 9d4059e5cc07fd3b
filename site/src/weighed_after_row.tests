// "Weighed after row", which is the row that every card's weight is from. A single color's weighing
// is in weighing.tests.
import test_tabs { BrowserTab, css, open_tab }
import ./helpers {
  change_at, endings, enter, open_order, panel_balance, shade_of, shortages, suggested, ticket,
}
import ./rules/order { Order }
import ./rules/samples { chart_of }

with test_tabs

// All 60 rows have 10 red knots of half a gram, and the wool was weighed after the 45 that are
// woven. So 75 g are still needed.
fn open_weighed_after_45(weights: [Int]) -> BrowserTab {
  var order = Order("Plain", chart_of(List.filled(60, "0000000000").join(" ")), 500)
  {
    order.set_woven(45)
    order.set_cards_row(45)
    for grams in weights { order.add_batch(0, grams) }
  } catch _ {
    panic("the order is valid")
  }

  open_order(order)
}

test "wool that was weighed later has fewer rows to cover" {
  tab = open_order()
  enter(tab, "Weighed after row", "4")
  expect shortages(tab) == ["Red 3 g short from row 60"]
  expect tab.is_visible("Every card's weight is taken as from row 4.")
}

test "weighing the sample again, to the page's own figures, leaves its answer the same" {
  tab = open_tab("/")
  tab.click("Plan the change at row 251")
  enter(tab, "Rows woven", "300")
  expect shortages(tab).has("Madder red 268 g short from row 720")

  enter(tab, "Weighed after row", "300")
  enter(tab, "Batch 1, in grams", "80")
  enter(tab, "Batch 2, in grams", "739")
  expect shortages(tab).has("Madder red 268 g short from row 720")
  expect endings(tab) == ["Changed at row 251, with 80 g put aside.", "Runs out in row 720."]
  expect suggested(tab) == ["Row 693"]
  expect tab.texts(css(".cost")) == ["Puts 64 g aside, so 333 g short"]
  expect tab.texts(css(".lane.chosen .pin p")) == ["change at 251", "runs out in 720"]
  expect ticket(tab).filter(line => line.contains("Madder red"))
    == ["Row 720 Madder red: batch 2 runs out, and there's no more."]
  enter(tab, "Row", "301")
  expect tab.texts(css(".lane.chosen .stock")) == ["736 g left in batch 2"]

  enter(tab, "New batch, in grams", "200")
  expect shortages(tab).has("Madder red 68 g short from row 790")
}

test "the next batch takes over after the cards' row, in the panel, the lane, the picture and the ticket" {
  tab = open_weighed_after_45([38, 50])
  change_at(tab, 34)
  expect shortages(tab) == ["Red 25 g short from row 56"]
  expect endings(tab) == ["Changed at row 34, with 38 g put aside.", "Runs out in row 56."]
  expect tab.count(css(".ignored")) == 0
    and tab.count(css("#wool ol > li:first-child .suggestion")) == 0
  expect tab.texts(css(".pin p")) == ["change at 34", "runs out in 56"]
  expect tab.attribute(css(".lane.chosen .level"), "d")
    == "M45 8L46 17.20L47 26.40L48 35.60L49 44.80L50 54L51 63.20L52 72.40L53 81.60L54 90.80L55 100"
  expect [46, 55, 56].map(row => shade_of(tab, row)) == ["red", "red", "no wool"]
  expect ticket(tab) == ["Row 56 Red: batch 2 runs out, and there's no more."]
}

test "a change has been made if it's no later than the cards' row" {
  tab = open_weighed_after_45([38, 50])
  for (row, shortage, ending, lines) in [
    (45, "Red 25 g short from row 56", "Changed at row 45, with 38 g put aside.", 1),
    (46, "Red 25 g short from row 56", "To be changed at row 46, with 38 g put aside.", 2),
    (47, "Red 20 g short from row 57", "To be changed at row 47, with 33 g put aside.", 2),
  ] {
    change_at(tab, row)
    expect shortages(tab) == [shortage] and endings(tab)[0] == ending and ticket(tab).size == lines
  }
}

test "the batches before a changed one have ended, and only their own changes put wool aside" {
  tab = open_weighed_after_45([10, 38, 50])
  change_at(tab, 34, batch: 2)
  expect endings(tab) == [
    "Ended before the weighing.",
    "Changed at row 34, with 38 g put aside.",
    "Runs out in row 56.",
  ]
  expect shortages(tab) == ["Red 25 g short from row 56"]
  expect tab.is_visible("That doesn't count on the 38 g that early changes put aside.")
  expect panel_balance(tab)
    == "Needs 75 g for 150 knots after row 45, and has 50 g, besides 48 g that won't be used."
  expect tab.texts(css(".pin p")) == ["change at 34", "runs out in 56"]
  expect ticket(tab) == ["Row 56 Red: batch 3 runs out, and there's no more."]
  enter(tab, "Row", "46")
  expect tab.texts(css(".lane.chosen .stock")) == ["45 g left in batch 3"]

  change_at(tab, 20)
  expect endings(tab)[0] == "Changed at row 20, with 10 g put aside."
  expect shortages(tab) == ["Red 25 g short from row 56"]
  expect tab.is_visible("That doesn't count on the 48 g that early changes put aside.")
}

test "a change at a later row doesn't bring back a batch that has ended" {
  tab = open_weighed_after_45([10, 38, 50])
  change_at(tab, 34, batch: 2)
  change_at(tab, 47)
  expect endings(tab)[0] == "Ended before the weighing."
  expect tab.is_visible("This batch can't be changed at row 47, so that's ignored.")
  expect shortages(tab) == ["Red 25 g short from row 56"] and ticket(tab).size == 1
}

test "a color whose last batch was changed is short straight after the cards' row" {
  tab = open_weighed_after_45([38])
  change_at(tab, 34)
  enter(tab, "Batch 1, in grams", "100")
  expect shortages(tab) == ["Red 75 g short from row 46"]
  expect endings(tab) == ["Changed at row 34, with 100 g put aside."]
  expect shade_of(tab, 46) == "no wool"
  expect tab.texts(css(".pin.last p")) == ["change at 34"] and ticket(tab) == []

  // Once there's nothing left to tie, the pin is no longer a warning.
  enter(tab, "Rows woven", "60")
  enter(tab, "Weighed after row", "60")
  expect tab.is_visible("The wool will finish this carpet")
  expect tab.texts(css(".pin p")) == ["change at 34"] and tab.count(css(".pin.last")) == 0
}

test "clearing the change brings its batch back, and Undo puts it aside again" {
  tab = open_weighed_after_45([38, 50])
  change_at(tab, 34)
  tab.click("Clear the change for batch 1")
  expect endings(tab) == ["Runs out in row 53.", "Reaches the end with 13 g to spare."]
  expect tab.is_visible("The wool will finish this carpet")
  tab.click("Undo")
  expect shortages(tab) == ["Red 25 g short from row 56"]
  tab.reload()
  expect shortages(tab) == ["Red 25 g short from row 56"]
  expect endings(tab) == ["Changed at row 34, with 38 g put aside.", "Runs out in row 56."]
}

test "a change after the cards' row is still ignored if its batch can't reach it" {
  tab = open_weighed_after_45([38, 50])
  change_at(tab, 34)
  change_at(tab, 58)
  expect tab.is_visible("This batch can't be changed at row 58, so that's ignored.")
  expect endings(tab)[0] == "Runs out in row 53."
  expect tab.is_visible("The wool will finish this carpet")
}
