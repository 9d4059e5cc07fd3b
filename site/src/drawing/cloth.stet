// A picture of the carpet as its wool would weave it, with a pixel for each knot.

import ../rules/chart { Chart, Rgb }
import ../rules/outlook { Outlook }

pub data Look { shows_batches: Bool = true, only_color: Int? = none }

type Pixel = [u8; 4]

const no_wool: Pixel = [0, 0, 0, 0]

// The picture is `chart.rows.size` pixels wide, and each is four bytes of RGBA. A knot that there's
// no wool for is left clear.
pub fn weave(chart: Chart, outlooks: [Outlook], look: Look) -> List<u8> {
  var pixels = List.filled(chart.rows.size * chart.width * 4, u8(0))
  picked: read Outlook? = outlooks.first_where(outlook => look.only_color == outlook.color)
  var shuttles = outlooks.map(outlook => Shuttle(outlook, look.shows_batches, picked))
  for row, knots in chart.rows {
    for column, color in knots {
      pixel = shuttles[color].tie()
      at = (column * chart.rows.size + row) * 4
      for channel in 0..4 { pixels[at + channel] = pixel[channel] }
    }
  }

  pixels
}

// One color's knots come in runs, each of which has one shade until the knot `to`.
data Run { to: Int, pixel: Pixel }

type Shuttle { runs: List<Run>, run: Int = 0, tied: Int = 0 }

fn Shuttle.new(outlook: Outlook, shows_batches: Bool, picked: read Outlook?) -> Shuttle {
  rgb = outlook.dye.rgb
  total = outlook.tally.total()
  if picked is some(other) and other.color != outlook.color {
    return Shuttle { runs: [Run { to: total, pixel: pixel_of(faded(rgb, other.dye.rgb)) }] }
  }

  var runs: List<Run> = [Run { to: outlook.forecast.start, pixel: pixel_of(rgb) }]
  for batch, stretch in outlook.forecast.stretches {
    shown = if shows_batches { shade(rgb, outlook.forecast.changes_before(batch)) } else { rgb }

    runs.push(Run { to: stretch.to, pixel: pixel_of(shown) })
  }

  // A color whose batches haven't been entered is drawn as it is, or a new chart would be blank.
  rest = if outlook.supply.batches.is_empty() { pixel_of(rgb) } else { no_wool }
  runs.push(Run { to: total, pixel: rest })
  Shuttle { runs }
}

fn Shuttle.tie(edit self) -> Pixel {
  while @tied >= @runs[@run].to { @run += 1 }
  @tied += 1
  @runs[@run].pixel
}

// The shade that a dye is drawn in after this many changes of batch. Every other one is lighter, or
// darker if the dye is light already. Real batches differ by less, but a screen has to exaggerate.
pub fn shade(rgb: Rgb, changes: Int) -> Rgb {
  if changes % 2 == 0 { return rgb }
  if is_light(rgb) { adjusted(rgb, 88, 0) } else { adjusted(rgb, 118, 10) }
}

// The other colors fade to pale behind a dark dye, and to dark behind a light one.
fn faded(rgb: Rgb, picked: Rgb) -> Rgb {
  adjusted(rgb, 15, if is_light(picked) { 25 } else { 210 })
}

fn is_light(rgb: Rgb) -> Bool { max(rgb.red, max(rgb.green, rgb.blue)) > 180 }

fn adjusted(rgb: Rgb, percent: Int, added: Int) -> Rgb {
  levels = [rgb.red, rgb.green, rgb.blue].map(level => u8(Int(level) * percent / 100 + added))
  Rgb { red: levels[0], green: levels[1], blue: levels[2] }
}

fn pixel_of(rgb: Rgb) -> Pixel { [rgb.red, rgb.green, rgb.blue, 255] }
