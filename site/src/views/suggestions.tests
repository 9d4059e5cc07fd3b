import test_tabs { css }
import ../helpers {
  carpet, endings, enter, open_order, shade_of, shortages, spot, striped_order, suggested, ticket,
}

with test_tabs

test "each suggestion says how much it shows and what it costs, and is marked in the lane" {
  tab = open_order(striped_order(red: [150, 200]))
  expect tab.texts(css(".as-is")) == ["Visible 100% of nearby knots"]
  expect suggested(tab) == ["Row 16", "Row 34"]
  expect tab.texts(css(".suggestion .muted"))
    == ["Hidden 0% of nearby knots", "Faint 10% of nearby knots"]
  expect tab.texts(css(".cost")) == ["Puts 100 g aside", "Puts 38 g aside"]

  marks = tab.bounding_boxes(css(".track .suggested"))
  for i, row in [16, 34] {
    start_of_row = (spot(tab, row - 1).0 + spot(tab, row).0) / 2.0
    expect (marks[i].x + 1.0 - tab.bounding_box(carpet()).x - start_of_row).abs() < 1.0
  }
}

test "planning a suggestion moves the change in the carpet, and clearing it moves it back" {
  tab = open_order(striped_order(red: [150, 200]))
  tab.click("Plan the change at row 34")
  expect endings(tab)
    == ["To be changed at row 34, with 38 g put aside.", "Reaches the end with 78 g to spare."]
  expect tab.texts(css(".as-planned")) == ["Faint 10% of nearby knots"]
  expect tab.texts(css(".pin p")) == ["change at 34"] and suggested(tab) == []
  expect [shade_of(tab, 33, knot: 1), shade_of(tab, 34, knot: 1)] == ["red", "darker red"]

  tab.click("Clear the change for batch 1")
  expect suggested(tab) == ["Row 16", "Row 34"] and shade_of(tab, 34, knot: 1) == "red"
}

test "suggestions go as their rows are woven" {
  tab = open_order(striped_order(red: [150, 200]))
  enter(tab, "Rows woven", "33")
  expect suggested(tab) == ["Row 34"] and tab.is_visible("Where a change would show least")
  enter(tab, "Rows woven", "34")
  expect suggested(tab) == ["Row 35"]
  expect tab.is_visible("No row within reach is sparse enough.")
  enter(tab, "Rows woven", "44")
  expect suggested(tab) == []
}

test "suggestions keep to the look-back, and to the wool that can be spared" {
  tab = open_order(striped_order(red: [150, 200]))
  enter(tab, "Look back, rows", "10")
  expect suggested(tab) == ["Row 34"]
  enter(tab, "Batch 2, in grams", "83")
  expect suggested(tab) == []
  expect tab.texts(css(".obstacle"))
    == ["Row 34 is sparse enough, but a change there would leave this color 39 g short."]
}

test "the least bad row is offered until the look-back reaches a sparse one" {
  tab = open_order(striped_order(red: [150, 200]))
  for (look_back, obstacles, offer) in [
    ("5", 1, "Row 39 Visible 85% of nearby knots Puts 27 g aside Plan"),
    ("10", 0, "Row 34 Faint 10% of nearby knots Puts 38 g aside Plan"),
  ] {
    enter(tab, "Look back, rows", look_back)
    expect tab.texts(css(".suggestion")) == [offer]
    expect tab.count(css(".obstacle", text: "No row within reach is sparse enough.")) == obstacles
  }
}

test "a color that's short is told the shortfall that a change would leave" {
  tab = open_order(striped_order(red: [150]))
  expect tab.texts(css(".cost"))[1] == "Puts 38 g aside, so 122 g short"
  tab.click("Plan the change at row 34")
  expect shortages(tab) == ["Red 122 g short from row 34"]
  expect tab.is_visible("That doesn't count on the 38 g that early changes put aside.")
}

test "dyeing what a suggestion said finishes the carpet, and a gram less doesn't" {
  // At 0.45 g a knot, the 223 knots before row 34 take 100.35 g, and the other 243 take 109.35 g.
  tab = open_order(striped_order(red: [150]))
  enter(tab, "Yarn per knot, mg", "450")
  expect tab.texts(css(".cost"))[1] == "Puts 49 g aside, so 110 g short"
  tab.click("Plan the change at row 34")
  enter(tab, "New batch, in grams", "110")
  expect endings(tab)
    == ["To be changed at row 34, with 49 g put aside.", "Reaches the end with 0 g to spare."]
  expect tab.is_visible("The wool will finish this carpet")
  enter(tab, "Batch 2, in grams", "109")
  expect shortages(tab) == ["Red 1 g short from row 60"]
}

test "a change can be typed, and is ignored while its batch can't reach it" {
  tab = open_order(striped_order(red: [150, 200]))
  field = "Change at row, for batch 1"
  warning = "This batch can't be changed at row 40, so that's ignored."
  enter(tab, field, "40")
  enter(tab, "Rows woven", "40")
  expect endings(tab)[0] == "Changed at row 40, with 22 g put aside."
  expect not tab.is_visible(warning)
  enter(tab, "Batch 1, in grams", "100")
  expect tab.is_visible(warning)
  enter(tab, field, "61")
  expect tab.value(field) == "40"
  enter(tab, field, "")
  expect not tab.is_visible(warning)
}

test "a batch that begins and ends in one row has nothing to suggest" {
  tab = open_order(striped_order(red: [150, 1, 200]))
  expect tab.is_visible("It begins in that row too, so there's no earlier one to change at.")
}

test "a batch isn't changed before it's on the loom, so weighing the wool again keeps the ticket's lines" {
  // Red has no knots in rows 11 to 18, so row 16 would hide a change better than any other.
  tab = open_order(striped_order(red: [150, 100, 400]))
  enter(tab, "Change at row, for batch 1", "18")
  tab.click(css(".suggestion:first-child .use"))
  enter(tab, "Rows woven", "17")
  enter(tab, "Weighed after row", "17")
  expect ticket(tab) == [
    "Row 18 Red: put batch 1 aside, and start this row with batch 2.",
    "Row 34 Red: put batch 2 aside, and start this row with batch 3.",
  ]
}

test "a sparse row that can't be used isn't said not to exist, and the real reason is given" {
  none_is_sparse = "No row within reach is sparse enough."

  // Row 34 is faint, but the 243 knots from there take 121.5 g.
  tab = open_order(striped_order(red: [150, 90]))
  expect not tab.has_text(css("#wool"), none_is_sparse) and suggested(tab) == ["Row 44"]
  expect tab.texts(css(".obstacle"))
    == ["Row 34 is sparse enough, but a change there would leave this color 32 g short."]

  // There's wool to spare, but batch 2 only just gets to row 56.
  enter(tab, "Batch 2, in grams", "58")
  enter(tab, "New batch, in grams", "5000")
  enter(tab, "Change at row, for batch 2", "56")
  expect suggested(tab) == []
  expect tab.texts(css(".obstacle")) == [
    "Row 34 is sparse enough, but a change there would put a later batch's planned change out of reach.",
  ]

  enter(tab, "Rows woven", "34")
  expect tab.texts(css(".obstacle")) == [none_is_sparse]
}

test "a suggestion that brings an ignored change back says so, with what that puts aside" {
  tab = open_order()
  enter(tab, "Change at row, for batch 2", "34")
  expect tab.texts(css(".cost"))[..2]
    == ["Puts 100 g aside, so 123 g short", "Puts 38 g aside, so 122 g short"]
  notice = "Brings back batch 2's change at row 34, which puts 60 g more aside."
  expect tab.texts(css(".brings-back")) == [notice]
  expect tab.texts(css(".suggestion:nth-child(2) .brings-back")) == [notice]
  tab.click("Plan the change at row 34")
  expect tab.is_visible("That doesn't count on the 98 g that early changes put aside.")
}
