// The shapes of the generated design. Each says whether it covers a knot that's `along` rows and
// `across` columns from its middle.

// Every small motif is the same in its four quarters, so only the bottom right one is drawn here.
// `#` is the motif's main color, and `o` is its accent.
pub table Motif | quarter: Str {
  star          | "oo###.. o#####. ####### ####... ###.#.. .##.... ..#...."
  rosette       | "oo.#### oo.#### ..#..#. ##.##.. ##.###. ###.#.. ##....."
  ram           | "o###### ##...#. #.oo.#. #.oo... #...... ###.... #......"
  bud           | "o### ##.. #.#. #..."
  seed          | "o## ##. #.."
}

pub type Ink = main | accent

pub fn Motif.ink(self, along: Int, across: Int) -> Ink? {
  side = @quarter.find(' ') else panic("a motif has several lines")
  if along.abs() >= side or across.abs() >= side { return none }
  match @quarter[along.abs() * (side + 1) + across.abs()] {
    '#' => :main
    'o' => :accent
    else => none
  }
}

// A latch hook, from its foot to its top. One stands on a diamond's edge every eight knots.
const hook = ["##......", "##......", "##..##..", "##..##..", "######..", "######.."]

pub fn is_hook(along: Int, across: Int, radius: Int) -> Bool {
  offset = across.abs() % 8
  foot = radius - (across.abs() - offset)
  height = along.abs() - foot
  if foot < 0 or height >= hook.size { return false }
  hook[max(height, 0)][offset] == '#'
}

// The next three give the size of the smallest such shape that covers the knot.
pub fn diamond(along: Int, across: Int) -> Int { along.abs() + across.abs() }

pub fn octagon(along: Int, across: Int) -> Int {
  max(max(along.abs(), across.abs()), (diamond(along, across) * 2 + 2) / 3)
}

pub fn stepped_diamond(along: Int, across: Int) -> Int {
  ((along.abs() + 2) / 5 + (across.abs() + 2) / 5) * 5
}

// Splits a position into the number of the nearest repeat, and the distance from that one's middle.
pub fn repeat(position: Int, period: Int) -> (Int, Int) {
  number = (position + period / 2).floor_div(period)
  (number, position - number * period)
}
