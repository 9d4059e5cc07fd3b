import test_tabs { becomes_true, css, open_tab }
import ../helpers {
  change_at, copy_lines, endings, enter, open_order, open_woven, shortages, striped_order, ticket,
  weigh,
}

with test_tabs

test "the ticket has every color's changes in order, until their rows are woven" {
  tab = open_order(striped_order(blue: [20, 60]))
  expect tab.texts(css(".ticket li b")) == ["Row 15", "Row 44", "Row 56"]
  expect tab.texts(css(".ticket li span:last-child")) == [
    "Blue: batch 1 runs out. Go on with batch 2.",
    "Red: batch 1 runs out. Go on with batch 2.",
    "Red: batch 2 runs out, and there's no more.",
  ]
  enter(tab, "Rows woven", "43")
  expect tab.texts(css(".ticket li b")) == ["Row 44", "Row 56"]
  enter(tab, "Rows woven", "56")
  expect tab.is_visible("No change of batch lies ahead.")
}

test "the copy has the planned changes, and the wool to dye" {
  tab = open_order()
  tab.click("Plan the change at row 34")
  enter(tab, "Change at row, for batch 2", "40")
  tab.click("Copy")
  expect becomes_true(2s, () => tab.is_visible("The ticket is copied."))
  expect tab.copied() == """
    Stripes, with 5 rows woven
    Row 34. Red: put batch 1 aside, and start this row with batch 2.
    Row 40. Red: put batch 2 aside, and start this row with wool that's still to be dyed.
    To dye: 105 g of Red.
    """
}

test "a change that's typed for a batch before it's on the loom has no line" {
  tab = open_order(striped_order(red: [150, 100, 400]))
  enter(tab, "Change at row, for batch 1", "18")
  enter(tab, "Change at row, for batch 2", "16")
  enter(tab, "Rows woven", each("5", "17"))
  expect ticket(tab) == [
    "Row 18 Red: put batch 1 aside, and start this row with batch 2.",
    "Row 44 Red: batch 2 runs out. Go on with batch 3.",
  ]
  enter(tab, "Row", "19")
  expect tab.texts(css(".lane.chosen .stock")) == ["95 g left in batch 2"]
}

test "the copy names each line's own color, and each color that's to be dyed" {
  tab = open_order(striped_order(blue: [20]))
  tab.click("Copy")
  expect becomes_true(2s, () => tab.is_visible("The ticket is copied."))
  expect tab.copied() == """
    Stripes, with 5 rows woven
    Row 15. Blue: batch 1 runs out, and there's no more.
    Row 44. Red: batch 1 runs out. Go on with batch 2.
    Row 56. Red: batch 2 runs out, and there's no more.
    To dye: 47 g of Blue.
    To dye: 23 g of Red.
    """
}

test "batches that are put aside whole are passed over in one line" {
  (red, report, next, unused) = each(
    ([150, 20, 400].list(), "2 changes, which put 120 g", 3, "batch 2"),
    ([150, 20, 20, 400].list(), "3 changes, which put 140 g", 4, "batches 2 and 3"),
    ([150, 20, 20, 20, 400].list(), "4 changes, which put 160 g", 5, "batches 2 to 4"),
  )
  tab = open_order(striped_order(red: red))
  tab.click("Plan the best rows")
  expect tab.is_visible("Planned {report} aside.")
  line = "Red: put batch 1 aside, and start this row with batch {next}. Leave {unused} unused."
  expect ticket(tab) == ["Row 16 {line}"]
  expect copy_lines(tab) == ["Stripes, with 5 rows woven", "Row 16. {line}"]
  expect endings(tab)[1] == "To be changed at row 16, with 20 g put aside."
  expect endings(tab)[next - 1] == "Reaches the end with 217 g to spare."
}

test "a batch that runs out gives way to the one that really comes next, if there is one" {
  tab = open_order(striped_order(red: [50, 20, 200]))
  change_at(tab, 19, batch: 2)
  expect ticket(tab) == ["Row 19 Red: batch 1 runs out. Go on with batch 3. Leave batch 2 unused."]
  expect tab.count(css(".ticket .is-last")) == 0
  tab.click("Remove batch 3")
  expect ticket(tab) == ["Row 19 Red: batch 1 runs out, and there's no more. Leave batch 2 unused."]
  expect tab.count(css(".ticket .is-last")) == 1
}

test "a row in which every batch is put aside starts with wool that's still to be dyed" {
  tab = open_order(striped_order(red: [150, 20]))
  for batch in 1..=2 { change_at(tab, 16, batch: batch) }
  expect ticket(tab) == [
    "Row 16 Red: put batch 1 aside, and start this row with wool that's still to be dyed. Leave batch 2 unused.",
  ]
  expect shortages(tab) == ["Red 183 g short from row 19"]

  // Changes in different rows keep their own lines, though no knots come between them.
  change_at(tab, 17, batch: 2)
  expect tab.texts(css(".ticket li b")) == ["Row 16", "Row 17"]
}

test "the copy ends with the warning, after the wool to dye" {
  tab = open_tab("/")
  enter(tab, "Rows woven", "300")
  weigh(tab, 780, batch: 2)
  lines = copy_lines(tab)
  expect lines[lines.size - 3..] == [
    "To dye: 106 g of Sky blue.",
    "To dye: 227 g of Madder red.",
    "Madder red would be 290 g short at the 66.39 mg measured.",
  ]
}

test "the copy has the warning when there's nothing to dye" {
  tab = open_woven([150, 100])
  weigh(tab, 4)
  expect copy_lines(tab) == [
    "Stripes, with 40 rows woven",
    "Row 41. Red: batch 1 runs out. Go on with batch 2.",
    "Red would be 7 g short at the 548.88 mg measured.",
  ]
}

test "the copy has all that the ticket and the verdict say, in their order" {
  // Red is short or isn't, and each color is unweighed, weighed light or weighed heavy.
  var order = striped_order(red: [150, each(100, 60)])
  order.set_woven(40)
  if each(none, some(4), some(20)) is some(grams) { order.weigh(0, 40, 0, grams) }
  if each(none, some(30), some(42)) is some(grams) { order.weigh(1, 18, 0, grams) }
  tab = open_order(order)

  var expected: List<Text> = ["Stripes, with 40 rows woven"]
  changes = tab.texts(css(".ticket li span:last-child"))
  for i, row in tab.texts(css(".ticket li b")) { expected.push("{row}. {changes[i]}") }
  for it in shortages(tab) {
    [name, amount, ..] = it.words().list() else panic("a shortage has a color and its grams")
    expected.push("To dye: {amount} g of {name}.")
  }

  expect copy_lines(tab) == expected + tab.texts(css(".verdict > :not(h2, ul, .muted)"))
}
