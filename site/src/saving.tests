// The order that's kept in the browser.
import test_tabs { css, open_blank_tab, open_tab }
import ./helpers { enter, open_order, open_woven, own_yarn, saved_order, warnings, weigh }

with test_tabs

// This is just as an earlier version of the page saved it, so never write it again from the code.
const saved_earlier: Str = embed "saved_order.json"

test "the order outlasts a reload, and two tabs keep each other's changes" {
  tab = open_order()
  other = open_tab("/")
  enter(tab, "Rows woven", "20")
  enter(other, "Weighed after row", "4")
  tab.reload()
  expect (tab.value("Rows woven"), tab.value("Weighed after row")) == ("20", "4")
}

test "a damaged order gives way to the sample, and the page says so" {
  tab = open_order()
  tab.store(:local, "order", "\{}")
  tab.reload()
  expect tab.is_visible("The saved order couldn't be read, so this is the sample.")
}

test "the page still answers when the browser can't save" {
  tab = open_order()
  tab.set_storage_full(true)
  tab.click("Add a batch of 23 g")
  expect tab.is_visible("The wool will finish this carpet")
}

test "an order that an earlier version saved opens with the same entries" {
  tab = open_blank_tab()
  tab.store(:local, "order", saved_earlier)
  tab.visit("/")
  fields = ["Rows woven", "Yarn per knot, mg", "Weighed after row", "Look back, rows", own_yarn]
  expect fields.map(it => tab.value(it)) == ["40", "500.00", "0", "120", "510.00"]
  expect [1, 2].map(batch => tab.value("Batch {batch}, in grams")) == ["150", "100"]
  expect tab.texts(css(".weighing")) == ["Batch 1 had 4 g left after row 40."]
  expect tab.is_visible("The wool may not finish this carpet")
  expect warnings(tab) == ["Red would be 7 g short at the 548.88 mg measured."]
}

test "the same entries are saved as the same text, so an earlier version can open them" {
  tab = open_woven([150, 100])
  weigh(tab, 4)
  enter(tab, own_yarn, "510")
  expect saved_order(tab) == saved_earlier
}
