import ../design/runner
import ../rules/samples { chart_of }

const key = "r #c80000 Red\nb #0000C8 Blue\nğ #c8a000 Gold\n"

fn reason(text: Str) -> Text {
  _ = read(text) catch problem { return problem.reason }
  "It was read."
}

test "a chart is read from typed lines, or from a spreadsheet's cells" {
  expected = chart_of("012 110")
  expect read("{key}\nrbğ\n\nb b r") == expected
  expect read("rbğ\nbbr\n{key}") == expected
  expect read(
    "r,#c80000,Red,\r\nb;#0000c8;Blue\r\nğ\t#c8a000\tGold\r\n,,,\r\nr,b,ğ,\r\nb\tb\tr\r\n"
  ) == expected
}

test "a color that has no name is called by its symbol" {
  expect read(". #ffffff\n..").dyes[0].name == "Color ."
}

test "a chart that's written reads back" {
  expect write(chart_of("01 20")) == "A #c80000 Red\nB #0000c8 Blue\nC #c8a000 Gold\n\nAB\nCA\n"
  chart = runner.generate(3)
  expect read(write(chart)) == chart
}

type Width = Int where 1 <= it <= 5
type Palette = List<Rgb> where 1 <= it.size <= 24

test "any chart that's written reads back, knot for knot" (
  palette: Palette,
  width: Width,
  knots: List<u8>,
) {
  dyes = List.filled_by(palette.size, i => Dye { name: "Dye no. {i}", rgb: palette[i] })
  colors = (knots + List.filled(width, u8(0))).map(knot => knot % u8(dyes.size))
  rows = List.filled_by(colors.size / width, row => colors[row * width..(row + 1) * width].list())
  chart = Chart(dyes, rows)
  expect read(write(chart)) == chart
}

test "a mistake is reported with its line" {
  expect reason("{key}\nrbr\nrb") == "Line 6 has 2 knots, but the first row has 3."
  expect reason("{key}rxr").starts_with("Line 4 has “x”, which has no color.")
  expect reason("{key}r #000000 Black") == "Line 4 gives “r” a second color."
  expect reason(each("r #c800 Red", "rr #c80000 Red", "#c80000", "r #c8000g"))
    .starts_with("Line 1 should be")
  expect reason(each("", key)) == "There are no knots in that chart."
  expect reason(key + "r".repeat(1001)).starts_with("A chart can have up to 10,000 rows")
}

test "no more colors are read than a chart can have" {
  lines = List.filled_by(25, i => "{Char(u8(65 + i))} #000000\n")
  expect reason(lines[..24].join("") + "AX") == "It was read."
  expect reason(lines.join("") + "AX") == "A chart can have up to 24 colors."
}

test "no text makes the reader panic" (text: Text) {
  _ = reason(text)
  _ = reason(key + text)
}

test "a spreadsheet's empty cells aren't closed up" {
  expect reason("{key}r,b,,,r\nr,,b,,r").starts_with("Line 4 has an empty cell")
  expect reason("{key}r;b;\n;r;b").starts_with("Line 5 has an empty cell")
  expect reason("{key}r\tb\n\t\nr\tb").starts_with("Line 5 has an empty cell")
}

test "a spreadsheet's quotes aren't part of its cells" {
  expect read(`"r","#c80000","Red"` + "\n" + `"r","r"`) == read("r #c80000 Red\nrr")
  expect read(`r;#c80000;"Red, ""dark"""` + "\nr;r").dyes[0].name == `Red "dark"`
}

type Side = Int where 1 <= it <= 4
type Margin = Int where 0 <= it <= 2
type Cell = red | blue | empty

test "a sheet is read cell for cell, or is refused for an empty cell among its knots" (
  cells: [Cell; 16],
  width: Side,
  height: Side,
  margin: Margin,
  is_quoted: Bool,
) {
  separator = each(",", ";", "\t")
  grid = List.filled_by(height, row => cells[row * 4..row * 4 + width].list())
  var sheet: List<List<Text>> = [["r", "#c80000", "Red"], ["b", "#0000c8", "Blue"]]
  for row in grid {
    symbols = row.map(cell => Text(if cell == :empty { "" } else { cell.name[..1] }))
    sheet.push(List.filled(margin, Text("")) + symbols + [""])
  }

  quote = if is_quoted { "\"" } else { "" }
  text = sheet.map(line => line.map(cell => "{quote}{cell}{quote}").join(separator)).join("\r\n")

  // The chart is the smallest block of cells that has all the knots.
  rows = List.filled_by(height, row => row).filter(row => grid[row].any(it => it != :empty))
  columns = List.filled_by(width, at => at).filter(at => grid.any(row => row[at] != :empty))
  if rows.is_empty() { return }
  block = grid[rows[0]..rows[rows.size - 1] + 1].map(row => {
    row[columns[0]..columns[columns.size - 1] + 1].list()
  })

  if block.any(row => row.has(:empty)) {
    expect read(text) fails Unreadable { .. }
  } else {
    expect read(text).rows == block.map(row => row.map(cell => u8(Int(cell))))
  }
}

test "outside a spreadsheet, a quote can be a symbol, and a tab can follow a comma" {
  expect read("\" #c80000 Red\nb #0000c8 Blue\n\"b\"\nb,\tb,\t\"").rows == [[0, 1, 0], [1, 1, 0]]
}

test "a key beside the knots is refused, and doesn't take their rows for names" {
  sheet = "R,#a32a26,Red,,R,R,R,R\nB,#0000c8,Blue,,B,B,B,B\n,,,,R,B,R,B\n,,,,B,R,B,R\n"
  expect reason(sheet)
    == "Line 1 has a color and more than three filled cells. The key goes above or below the knots."
}

test "lines can end in a carriage return alone" {
  expect read("R,#a32a26,Red\rB,#0000c8,Blue\rR,B,R,B\rB,R,B,R\r").rows
    == [[0, 1, 0, 1], [1, 0, 1, 0]]
}

type Place = above | below | left | right
type Name = plain | with_commas | with_semicolons

test "wherever a sheet has its key, every row is read or the sheet is refused" (
  width: Side,
  height: Side,
  gap: Margin,
  place: Place,
  kind: Name,
  is_quoted: Bool,
) {
  separator = each(",", ";", "\t")
  line_end = each("\n", "\r\n", "\r")
  name = match kind {
    :plain => "Deep old dark red"
    :with_commas => "Deep, old, dark, red"
    :with_semicolons => "Deep; old; dark; red"
  }

  entry: List<Text> = ["r", "#c80000", name]
  row = List.filled(width, Text("r"))
  (spacer, blank) = (List.filled(gap, Text("")), List.filled(3, Text("")))
  sheet: List<List<Text>> = match place {
    :above => [entry + spacer] + List.filled(height, row)
    :below => List.filled(height, row) + [spacer + entry]
    :left => [entry + spacer + row] + List.filled(height - 1, blank + spacer + row)
    :right => [row + spacer + entry] + List.filled(height - 1, row + spacer + blank)
  }

  // A spreadsheet writes the same number of cells in every line.
  columns = sheet.map(line => line.size).max() else 0
  cells = sheet.map(line => {
    padded = line + List.filled(columns - line.size, Text(""))
    padded.map(cell => if is_quoted or cell.contains(separator) { "\"{cell}\"" } else { copy cell })
  })

  text = cells.map(line => line.join(separator) + line_end).join("")
  if place is :left | :right {
    expect reason(text).starts_with("Line 1 has a color and more than three filled cells.")
  } else {
    expect read(text).rows == List.filled(height, List.filled(width, u8(0)))
    expect read(text).dyes.map(dye => dye.name) == ["Deep old dark red"]
  }
}
