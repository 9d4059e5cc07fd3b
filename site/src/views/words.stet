// How the page writes its figures, and reads a row's number.

import ../rules/verdict { Warning }
import ../rules/yarn { Milligrams }

pub fn grams(amount: Int) -> Text { "{amount.with_commas()} g" }

// Zeros after the point are left off, as in 62.5 and 500.
pub fn figure(amount: Milligrams) -> Text {
  (whole, hundredths) = ((amount.units / 100).with_commas(), amount.units % 100)
  if hundredths == 0 { return whole }
  if hundredths % 10 == 0 {
    "{whole}.{hundredths / 10}"
  } else {
    "{whole}.{hundredths.zero_pad(2)}"
  }
}

// People count rows from 1.
pub fn row_number(row: Int) -> Text { (row + 1).with_commas() }

// The row that someone means by this number. Any number below 1 gives -1, so the subtraction can't
// overflow. That's off the chart, where a change is refused, and reading and counting stop at the
// first row.
pub fn typed_row(number: Int) -> Int { max(number, 0) - 1 }

pub fn counted(count: Int, one: Str, many: Str) -> Text {
  "{count.with_commas()} {if count == 1 { one } else { many }}"
}

pub fn warning(name: Str, it: Warning) -> Text {
  "{name} would be {grams(it.grams)} short at the {figure(it.per_knot)} mg measured."
}

expect figure(500) == "500" and figure(62.5) == "62.5" and figure(548.88) == "548.88"
expect figure(0.1) == "0.1" and figure(7.05) == "7.05" and figure(1000) == "1,000"
