// A chart as a picture with one pixel for each knot, which is how design programs export them.

import ../rules/chart { Chart, Dye, Rgb, max_colors }
import ./chart_text { Unreadable, explain }

// A picture doesn't name its colors, so each gets the nearest of these.
table Hue | label: Str   | red: Int | green: Int | blue: Int {
  crimson | "Red"        | 170      | 35         | 35
  rose    | "Rose"       | 220      | 140        | 140
  orange  | "Orange"     | 215      | 110        | 40
  gold    | "Gold"       | 220      | 175        | 55
  leaf    | "Green"      | 55       | 125        | 70
  teal    | "Teal"       | 40       | 130        | 135
  sky     | "Light blue" | 125      | 170        | 205
  indigo  | "Blue"       | 35       | 55         | 140
  purple  | "Purple"     | 105      | 50         | 110
  brown   | "Brown"      | 90       | 55         | 35
  camel   | "Camel"      | 180      | 140        | 95
  ivory   | "Ivory"      | 240      | 230        | 205
  gray    | "Gray"       | 135      | 135        | 135
  black   | "Black"      | 15       | 15         | 15
}

// `pixels` has four bytes of RGBA for each. A picture that stands upright is woven from its foot,
// as on the loom. One that lies on its side is woven from its left, as the page draws it.
pub fn read(pixels: [u8], width: Size, height: Size) -> Chart {
  require pixels.size == width * height * 4

  is_upright = height >= width
  var colors = List<Rgb>(), rows = List<List<u8>>()
  for row in 0..max(width, height) {
    var knots = List<u8>()
    for column in 0..min(width, height) {
      (x, y) = if is_upright { (column, height - 1 - row) } else { (row, column) }
      at = (y * width + x) * 4
      knots.push(color_of(pixels[at..at + 4], edit colors))
    }

    rows.push(knots)
  }

  Chart(named(colors), rows) catch flaw { fail Unreadable { reason: explain(flaw) } }
}

// The position of the pixel's color among those seen so far, which it joins if it's new.
fn color_of(pixel: [u8], edit colors: List<Rgb>) -> u8 {
  if pixel[3] != 255 {
    fail Unreadable { reason: "That picture has see-through parts, and every knot needs a color." }
  }

  rgb = Rgb { red: pixel[0], green: pixel[1], blue: pixel[2] }
  if colors.find(rgb) is some(known) { return u8(known) }
  if colors.size == max_colors {
    fail Unreadable {
      reason: "That picture has more than {max_colors} colors. It needs flat colors and one pixel for each knot, so a photo or a JPEG won't do.",
    }
  }

  colors.push(rgb)
  u8(colors.size - 1)
}

fn named(colors: [Rgb]) -> List<Dye> {
  hues = colors.map(nearest_hue)
  List.filled_by(colors.size, i => {
    namesakes = hues[..i].count(hue => hue == hues[i])
    Dye {
      name: if namesakes == 0 { hues[i].label } else { "{hues[i].label} {namesakes + 1}" },
      rgb: colors[i],
    }
  })
}

fn nearest_hue(rgb: Rgb) -> Hue {
  Hue.all.min_by(hue => {
    (hue.red - rgb.red).pow(2) + (hue.green - rgb.green).pow(2) + (hue.blue - rgb.blue).pow(2)
  }) else panic("there are hues")
}
