// Leaving a field without pressing Enter.
import test_tabs { BrowserTab, css, open_blank_tab }
import ./pages { own_yarn, shortages }

with test_tabs

const weight = "Batch 1, in grams"
const change = "Change at row, for batch 1"

fn open_sample(width: Int, height: Int, is_touch: Bool = false) -> BrowserTab {
  tab = open_blank_tab()
  if is_touch { tab.add_touch_screen() }
  tab.visit("/")
  tab.resize(width, height)
  tab
}

fn track(lane: Int) -> Text { css(".lane:nth-of-type({lane + 2}) .track") }

fn panel(tab: BrowserTab) -> Text { tab.texts(css("#wool h2")).join("") }

test "a tap on Indigo's drawing takes the weight that was typed for Ivory, as one step" {
  tab = open_sample(390, 844, is_touch: true)
  tab.tap(track(2))
  indigo = tab.texts(css("#wool"))
  tab.tap(track(3))
  expect panel(tab) == "Ivory"
  tab.type(weight, "1500")
  tab.tap(track(2))
  expect panel(tab) == "Indigo" and tab.texts(css("#wool")) == indigo
  expect tab.is_visible("3 colors won't reach the end")
  expect shortages(tab).has("Ivory 385 g short from row 670")
  tab.tap("Undo")
  expect tab.is_visible("2 colors won't reach the end") and tab.is_disabled("Undo")
}

test "it takes a change's row and a color's own yarn too" {
  (field, typed, short) =
    each((change, "251", "268 g short from row 720"), (own_yarn, "66", "280 g short from row 721"))
  tab = open_sample(390, 844, is_touch: true)
  tab.type(field, typed)
  tab.tap(track(2))
  expect panel(tab) == "Indigo" and tab.value(field) == ""
  expect shortages(tab)[1] == "Madder red {short}"
}
