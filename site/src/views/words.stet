// How the page writes its figures.

pub fn grams(amount: Int) -> Text { "{amount.with_commas()} g" }

// People count rows from 1.
pub fn row_number(row: Int) -> Text { (row + 1).with_commas() }

pub fn counted(count: Int, one: Str, many: Str) -> Text {
  "{count.with_commas()} {if count == 1 { one } else { many }}"
}
