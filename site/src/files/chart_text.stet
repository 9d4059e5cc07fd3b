// A chart as plain text. A line that has a color, such as `R #a32a26 Madder red`, gives a symbol
// its meaning. Every other line is a row of those symbols, starting with the first to be woven.
//
// Spaces, commas, semicolons and tabs between symbols are skipped, so that a chart can come from a
// spreadsheet that has a knot in each cell. There the knots have to fill a block of cells.

import codec
import csv
import ../rules/chart { Chart, Dye, Flaw, Rgb, max_colors, max_knots, max_rows, max_width }

pub data Unreadable { reason: Text }

const separators: List<csv.Separator> = [',', ';', '\t']
const symbols_to_write = "ABCDEFGHIJKLMNOPQRSTUVWX"

pub fn write(chart: Chart) -> Text {
  var text = ""
  for color, dye in chart.dyes {
    text.add("{Char(symbols_to_write[color])} {dye.rgb.hex()} {dye.name}\n")
  }

  for row in chart.rows {
    text.add("\n")
    for color in row { text.push_char(Char(symbols_to_write[color])) }
  }

  text + "\n"
}

pub fn read(text: Str) -> Chart {
  with_newlines = text.replace("\r\n", "\n").replace("\r", "\n")
  written = with_newlines.lines()
  key = read_key(written)
  lines = written.map(unquoted)
  if find_empty_cell(lines) is some(index) {
    fail Unreadable { reason: "Line {index + 1} has an empty cell, and every knot needs a color." }
  }

  symbols = key.keys()
  var rows = List<List<u8>>()
  for index, line in lines {
    if line.has('#') { continue }
    row = read_row(line, index + 1, symbols)
    if row.is_empty() { continue }
    if rows.first() is some(first) and row.size != first.size {
      fail Unreadable {
        reason: "Line {index + 1} has {row.size.with_noun("knot", "knots")}, but the first row has {first.size}.",
      }
    }

    rows.push(row)
  }

  Chart(key.values(), rows) catch flaw { fail Unreadable { reason: explain(flaw) } }
}

// A spreadsheet may put its cells in quotes. In any other line, a quote is a symbol like the rest.
fn unquoted(line: Str) -> Text {
  if not line.has('"') { return line }
  for separator in separators {
    rows = csv.rows(line, separator) catch _ { continue }
    if rows is [cells] and cells.size > 1 { return cells.join("{Char(separator)}") }
  }

  line
}

// The position of the first line that has an empty cell among the knots, or before them where
// another row has a knot. A row that only stops early is reported by its width.
fn find_empty_cell(lines: [Text]) -> Int? {
  sheet = lines.map(line => if line.has('#') { [] } else { filled_cells(line) })
  margin = try sheet.filter_map(cells => cells.find(true)).min()
  first = try sheet.find_where(cells => cells.has(true))
  last = try sheet.find_last_where(cells => cells.has(true))
  for index in first..=last {
    cells = sheet[index]
    has_gap = match cells.find_last_where(it => it) {
      some(end) => cells[margin..end].has(false)
      none => cells.size > 1
    }

    if has_gap { return index }
  }

  none
}

// Whether each of the line's cells has anything in it. A plain line of symbols is one cell.
fn filled_cells(line: Str) -> List<Bool> {
  separator = separators.first_where(it => line.has(it)) else ','
  var cells = List<Bool>()
  for cell in line.split(separator) { cells.push(not cell.is_blank()) }
  cells
}

// How many of a key line's cells have anything in them. A name can have another separator in it, so
// the sheet's own is taken to be one that comes before the color, if any does.
fn key_cells(line: Str) -> Int {
  before_color = separators.filter(it => line.cut('#').0.has(it))
  var most = 0
  for separator in if before_color.is_empty() { separators } else { before_color } {
    rows = csv.rows(line, separator) catch _ { [line.split(separator).list().map(it => Text(it))] }
    most = max(most, rows.sum(cells => cells.count(cell => not cell.is_blank())))
  }

  most
}

fn read_key(lines: [Str]) -> Map<Char, Dye> {
  var key = Map<Char, Dye>()
  for index, line in lines {
    if not line.has('#') { continue }
    if key_cells(line) > 3 {
      fail Unreadable {
        reason: "Line {index + 1} has a color and more than three filled cells. The key goes above or below the knots.",
      }
    }

    (symbol, dye) = read_dye(unquoted(line)) else fail Unreadable {
      reason: "Line {index + 1} should be one symbol, a color and a name, such as R #a32a26 Madder red.",
    }

    if key.has(symbol) {
      fail Unreadable { reason: "Line {index + 1} gives “{symbol}” a second color." }
    }

    if key.size == max_colors { fail Unreadable { reason: explain(:too_many_colors) } }
    key[symbol] = dye
  }

  key
}

fn read_dye(line: Str) -> (Char, Dye)? {
  (before, some(after)) = line.cut('#') else return none
  [symbol] = symbols_in(before) else return none
  (digits, name) = spaced(after).cut(' ')
  [red, green, blue] = try codec.from_hex(digits) else return none
  words = (name else "").split(' ').list().filter(word => not word.is_empty())
  (
    symbol,
    Dye {
      name: if words.is_empty() { "Color {symbol}" } else { words.join(" ") },
      rgb: Rgb { red, green, blue },
    },
  )
}

fn read_row(line: Str, number: Int, symbols: [Char]) -> List<u8> {
  symbols_in(line).map(symbol => {
    color = symbols.find(symbol) else fail Unreadable {
      reason: "Line {number} has “{symbol}”, which has no color. Add a line such as {symbol} #a32a26 Madder red.",
    }

    u8(color)
  })
}

fn symbols_in(text: Str) -> List<Char> {
  var symbols = List<Char>()
  for symbol in spaced(text).chars {
    if symbol != ' ' { symbols.push(symbol) }
  }

  symbols
}

fn spaced(text: Str) -> Text { text.replace(",", " ").replace(";", " ").replace("\t", " ") }

pub fn explain(flaw: Flaw) -> Text {
  match flaw {
    :empty => "There are no knots in that chart."
    :too_large => "A chart can have up to {max_rows.with_commas()} rows of {max_width.with_commas()} knots, and {max_knots.with_commas()} knots in all."
    :too_many_colors => "A chart can have up to {max_colors} colors."
    :uneven_row(row) => "Row {row + 1} isn't as wide as the first."
    :unknown_color(row) => "Row {row + 1} has a color that isn't in the key."
  }
}
