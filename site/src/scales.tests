// Weighing one color's batch at the loom.
import test_tabs { BrowserTab, css, open_tab }
import ./helpers {
  panel_balance, change_at, choose_from_chart_menu, choose_lane, endings, enter, open_woven,
  saved_order, shade_of, shortages, suggested, ticket, warnings, weigh,
}

with test_tabs

fn offered(tab: BrowserTab) -> Text {
  "row {tab.value("After row")}, batch {tab.texts(css(".scales option:checked")).join("")}"
}

test "a color's forecast starts from its weighing, and the cards keep their weights" {
  tab = open_woven([150, 100])
  expect offered(tab) == "row 40, batch 1"
  weigh(tab, 4)
  expect tab.texts(css(".weighing")) == ["Batch 1 had 4 g left after row 40."]
  expect tab.is_focused(css("#recorded")) and tab.count(css(".scales :user-invalid")) == 0
  expect tab.value("Batch 1, in grams") == "150" and tab.value("Grams left") == ""
  expect endings(tab) == ["Runs out in row 41.", "Reaches the end with 4 g to spare."]
  expect panel_balance(tab) == "Needs 100 g for 200 knots after row 40, and has 104 g."
  expect suggested(tab) == ["Row 41"]
  expect [41, 42].map(row => shade_of(tab, row)) == ["red", "darker red"]
  expect tab.texts(css(".lane .stock"))
    == ["99 g left in batch 2", "13 g left in batch 1", "no wool"]

  tab.press_in(css("#wool"), "c")
  expect panel_balance(tab) == "Needs 67 g for 134 knots, and has 80 g."
  expect tab.count(css(".weighing")) == 0
}

test "an entry that would break a weighing is refused, with the color and the reason" {
  tab = open_woven([150, 100])
  weigh(tab, 4)
  enter(tab, "Batch 1, in grams", "137")
  expect endings(tab) == ["Runs out in row 41.", "Reaches the end with 4 g to spare."]
  saved = saved_order(tab)

  too_early = "a weighing's row has to be later than “Weighed after row”, and"
  off_the_loom = "batch 1 can't be on the loom for a weighing after row 40 if"
  for (field, typed, reason) in [
    ("Batch 1, in grams", "3", Text("batch 1 can't weigh 3 g and have 4 g left at the weighing.")),
    ("Rows woven", "39", Text("a weighing after row 40 needs that row to be woven.")),
    ("Weighed after row", "40", "{too_early} 40 isn't later than 40."),
    ("Change at row, for batch 1", "40", "{off_the_loom} batch 1 is changed at row 40."),
    ("Change at row, for batch 2", "40", "{off_the_loom} batch 2 is changed at row 40."),
  ] {
    before = tab.value(field)
    enter(tab, field, typed)
    expect tab.is_visible("Red: {reason}") and tab.value(field) == before
    dismiss(tab)
  }

  for (row, grams, reason) in [
    (41, 4, Text("a weighing after row 41 needs that row to be woven.")),
    (0, 4, "{too_early} 0 isn't later than 0."),
    (40, 138, Text("batch 1 can't weigh 137 g and have 138 g left at the weighing.")),
  ] {
    weigh(tab, grams, row: row)
    expect tab.is_visible("Red: {reason}") and tab.value("Grams left") == "{grams}"
    dismiss(tab)
  }

  tab.click("Remove batch 1")
  expect tab.is_visible(
    "Red: batch 1 was weighed, so neither it nor an earlier one can be removed. Clear the weighing first."
  )
  expect saved_order(tab) == saved

  change_at(tab, 41)
  expect endings(tab)[0] == "To be changed at row 41, with 4 g put aside."
}

fn dismiss(tab: BrowserTab) { tab.click("Dismiss") }

test "a batch can be weighed empty, and a new weighing replaces that until it's cleared" {
  tab = open_woven([110, 100, 60])
  expect offered(tab) == "row 40, batch 2"
  weigh(tab, 0, batch: 1)
  expect endings(tab)
    == ["Runs out in row 41.", "Reaches the end with 0 g to spare.", "Isn't needed."]
  expect ticket(tab) == ["Row 41 Red: batch 1 runs out. Go on with batch 2."]
  expect offered(tab) == "row 40, batch 1"

  weigh(tab, 55, batch: 3)
  expect endings(tab)[..2] == ["Ended before the weighing.", "Ended before the weighing."]
  expect shortages(tab) == ["Red 45 g short from row 52"]
  expect panel_balance(tab) == "Needs 100 g for 200 knots after row 40, and has 55 g."
  expect [51, 52].map(row => shade_of(tab, row)) == ["red", "no wool"]
  for batch in 1..=2 { tab.click("Remove batch {batch}") }
  expect endings(tab).size == 3

  tab.click("Clear the weighing")
  expect endings(tab)[1] == "Runs out in row 56." and tab.count(css(".weighing")) == 0
  tab.click("Undo")
  expect shortages(tab) == ["Red 45 g short from row 52"]
}

test "a batch that was changed before the weighing isn't counted, even as put aside" {
  tab = open_woven([150, 120])
  change_at(tab, 34)
  weigh(tab, 30, batch: 1)
  expect tab.is_visible(
    "Red: batch 1 can't be on the loom for a weighing after row 40 if batch 1 is changed at row 34."
  )
  dismiss(tab)

  weigh(tab, 96, batch: 2)
  expect endings(tab)[0] == "Changed at row 34, before the weighing."
  expect panel_balance(tab) == "Needs 100 g for 200 knots after row 40, and has 96 g."
  expect tab.texts(css(".shortfall p")) == ["4 g short. There's no wool for 8 knots, from row 60."]
  expect shortages(tab) == ["Red 4 g short from row 60"]

  weigh(tab, 30, batch: 1, row: 33)
  expect endings(tab)[0] == "Changed at row 34, with 30 g put aside."
  expect shortages(tab) == ["Red 2 g short from row 60"]
}

test "weighing a batch as it goes on keeps the change that brought it on" {
  tab = open_woven([150, 110], woven: 33)
  change_at(tab, 34)
  weigh(tab, 110, batch: 2)
  expect endings(tab)[0] == "Changed at row 34, before the weighing."
  expect tab.count(css(".ignored")) == 0 and warnings(tab) == []
  expect tab.texts(css(".measured"))
    == ["Used 0 g for 0 knots. There's no figure without any knots."]
  expect shortages(tab) == ["Red 12 g short from row 58"]
  expect ticket(tab) == ["Row 58 Red: batch 2 runs out, and there's no more."]
  expect offered(tab) == "row 33, batch 2"

  enter(tab, "Rows woven", "40")
  expect not tab.screen().contains("dropped")
  tab.click("Clear the weighing")
  expect endings(tab)[0] == "Changed at row 34, with 38 g put aside."
  expect shortages(tab) == ["Red 12 g short from row 58"]
}

test "an earlier batch's change is ignored if it's two rows after the weighing" {
  tab = open_woven([150, 110], woven: 32)
  change_at(tab, 34)
  weigh(tab, 110, batch: 2)
  expect tab.is_visible("This batch can't be changed at row 34, so that's ignored.")
  expect tab.texts(css(".measured")) == ["Used 150 g for 222 knots, which is 675.68 mg a knot."]
}

test "the sample's Madder red gets no figure from a batch that's weighed as it goes on" {
  tab = open_tab("/")
  change_at(tab, 251)
  enter(tab, "Rows woven", "250")
  weigh(tab, 880, batch: 2)
  expect shortages(tab)[1] == "Madder red 268 g short from row 720"
  expect tab.texts(css(".measured"))
    == ["Used 0 g for 0 knots. There's no figure without any knots."]
  expect warnings(tab) == []
}

test "the form follows the order until it's set by hand, and offers the last batch if all are gone" {
  tab = open_woven([110, 60], woven: 30)
  expect offered(tab) == "row 30, batch 1"
  enter(tab, "Rows woven", "31")
  expect offered(tab) == "row 31, batch 2"
  enter(tab, "Rows woven", "60")
  expect offered(tab) == "row 60, batch 2"
  tab.type("After row", "20")
  tab.type("Batch", "1")
  enter(tab, "Rows woven", "50")
  expect offered(tab) == "row 20, batch 1"

  // Gold has no batches to weigh.
  choose_lane(tab, "Gold")
  expect not tab.is_visible("Record")
}

test "a weighing that isn't whole rows and grams isn't recorded" {
  tab = open_woven([150, 100])
  for (row, grams) in [("40", ""), ("40", "-1"), ("40", "4.5"), ("", "4"), ("3x", "4")] {
    tab.type("After row", row)
    tab.type("Grams left", grams)
    tab.click("Record")
    expect tab.count(css(".weighing")) == 0
  }
}

test "a weighing outlasts a reload, and is asked about until it's cleared" {
  tab = open_tab("/")
  weigh(tab, 100)
  tab.reload()
  expect tab.texts(css(".weighing")) == ["Batch 1 had 100 g left after row 212."]
  choose_from_chart_menu(tab, "Generate another runner")
  tab.click("Replace")
  expect tab.count(css(".weighing")) == 0

  tab.click("Undo")
  tab.click("Clear the weighing")
  choose_from_chart_menu(tab, "Generate another runner")
  expect not tab.is_visible("Replace") and not tab.screen().contains("Sample runner no. 1 ·")
}

test "Enter records the row that has just been typed, and a double click records just once" {
  tab = open_woven([150, 100])
  tab.type("Grams left", "40")
  enter(tab, "After row", "30")
  expect tab.texts(css(".weighing")) == ["Batch 1 had 40 g left after row 30."]
  tab.type("Grams left", "4")
  tab.double_click("Record")
  expect tab.texts(css(".weighing")) == ["Batch 1 had 4 g left after row 40."]
  tab.click("Undo")
  expect tab.texts(css(".weighing")) == ["Batch 1 had 40 g left after row 30."]
}
