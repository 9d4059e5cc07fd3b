// Generates a village runner: a row of panels, each with a medallion, inside a border of stars.

import random
import ../rules/chart { Chart, Dye, Rgb }
import ./motifs { Motif, diamond, is_hook, octagon, repeat, stepped_diamond }

table Wool | label: Str   | red: u8 | green: u8 | blue: u8 {
  madder   | "Madder red" | 163     | 42        | 38
  indigo   | "Indigo"     | 33      | 56        | 104
  ivory    | "Ivory"      | 236     | 222       | 190
  saffron  | "Saffron"    | 219     | 158       | 52
  vine     | "Vine green" | 56      | 112       | 88
  sky      | "Sky blue"   | 106     | 152       | 182
  walnut   | "Walnut"     | 62      | 40        | 30
}

// These are measured from the middle knot, and are chosen so that a star falls in each corner.
const half_length = 415
const half_width = 75
const border_depth = 29
const star_spacing = 20
const panel_count = 7
const half_panel = 50
const band_rows = 11

const half_field_width = half_width - border_depth

data Panel { ground: Wool, corners: Wool, medallion: Wool, hooks: Wool, heart: Wool }

// The panels take turns between the two lists.
const red_panels: List<Panel> = [
  Panel { ground: :madder, corners: :indigo, medallion: :indigo, hooks: :ivory, heart: :saffron },
  Panel { ground: :madder, corners: :saffron, medallion: :vine, hooks: :ivory, heart: :ivory },
  Panel { ground: :madder, corners: :vine, medallion: :ivory, hooks: :sky, heart: :indigo },
]

const blue_panels: List<Panel> = [
  Panel { ground: :indigo, corners: :sky, medallion: :madder, hooks: :saffron, heart: :ivory },
  Panel { ground: :indigo, corners: :vine, medallion: :saffron, hooks: :ivory, heart: :madder },
  Panel { ground: :vine, corners: :indigo, medallion: :madder, hooks: :ivory, heart: :sky },
]

data Design { panels: List<Panel>, star: Motif, heart: Motif }

pub fn generate(seed: Int) -> Chart {
  design = choose_design(seed)
  dyes = Wool.all.map(it => Dye {
    name: it.label,
    rgb: Rgb { red: it.red, green: it.green, blue: it.blue },
  })

  rows = List.filled_by(2 * half_length + 1, row => {
    List.filled_by(2 * half_width + 1, column => {
      u8(Int(design.knot(row - half_length, column - half_width)))
    })
  })

  Chart(dyes, rows) catch _ { panic("a generated runner is a valid chart") }
}

fn choose_design(seed: Int) -> Design {
  var rng = random.new(seed), reds = red_panels, blues = blue_panels
  var large: List<Motif> = [:star, :rosette, :ram]
  rng.shuffle(edit reds)
  rng.shuffle(edit blues)
  rng.shuffle(edit large)
  panels =
    List.filled_by(panel_count, i => if i % 2 == 0 { reds[i / 2 % 3] } else { blues[i / 2 % 3] })
  Design { panels, star: large[0], heart: large[1] }
}

fn Design.knot(self, along: Int, across: Int) -> Wool {
  from_end = half_length - along.abs()
  from_side = half_width - across.abs()
  if from_side < min(from_end, border_depth) { return @border(from_side, along) }
  if from_end < border_depth { return @border(from_end, across) }

  (number, offset) = repeat(along, 2 * half_panel + 1 + band_rows)
  if offset.abs() > half_panel { return band(offset.abs() - half_panel, across) }
  @panel(@panels[number + panel_count / 2], offset.abs(), across.abs())
}

fn Design.border(self, depth: Int, position: Int) -> Wool {
  match depth {
    2..=5 => if repeat(position, 8).1.abs() <= 5 - depth { :madder } else { :saffron }
    7..=23 => @star_border(depth - 15, position)
    25..=27 => if (position.abs() + depth) / 3 % 2 == 0 { :sky } else { :ivory }
    else => :walnut
  }
}

fn Design.star_border(self, depth: Int, position: Int) -> Wool {
  (number, offset) = repeat(position, star_spacing)
  colors = [Wool.madder, :indigo, :vine]
  match @star.ink(offset, depth) {
    some(:main) => colors[number.abs() % colors.size]
    some(:accent) => :saffron
    none => if diamond(10 - offset.abs(), 8 - depth.abs()) <= 3 { :walnut } else { :ivory }
  }
}

// The band that runs between two panels.
fn band(depth: Int, across: Int) -> Wool {
  if depth == 1 or depth == band_rows { return :walnut }
  match Motif.bud.ink(depth - 6, repeat(across, 10).1) {
    some(:main) => :walnut
    some(:accent) => :ivory
    none => :saffron
  }
}

fn Design.panel(self, panel: Panel, along: Int, across: Int) -> Wool {
  if diamond(along, across) <= 36 { return @medallion(panel, along, across) }
  if diamond(along, across) <= 38 or (along > 0 and is_hook(along, across, 38)) {
    return panel.hooks
  }

  corner(panel, half_panel - along, half_field_width - across)
}

fn Design.medallion(self, panel: Panel, along: Int, across: Int) -> Wool {
  size = diamond(along, across)
  if size == 36 { return :walnut }
  match octagon(along, across) {
    0..=10 => return @heart_of(panel, along, across)
    11 | 14 => return :walnut
    12 | 13 => return panel.hooks
    else => {}
  }

  match Motif.bud.ink(max(along, across) - 23, min(along, across)) {
    some(:main) => panel.heart
    some(:accent) => panel.ground
    none => if size == 32 and across % 2 == 0 { panel.heart } else { panel.medallion }
  }
}

fn Design.heart_of(self, panel: Panel, along: Int, across: Int) -> Wool {
  match @heart.ink(along, across) {
    some(:main) => panel.medallion
    some(:accent) => panel.ground
    none => panel.heart
  }
}

// The rest of a panel, measured from its nearest corner.
fn corner(panel: Panel, along: Int, across: Int) -> Wool {
  if stepped_diamond(along, across) <= 25 {
    return match Motif.bud.ink(along - 8, across - 8) {
      some(:main) => if panel.corners == :saffron { :indigo } else { :ivory }
      some(:accent) => :madder
      none => panel.corners
    }
  }

  if stepped_diamond(along - 1, across - 1) <= 25 { return :walnut }
  (far, near) = (max(along, across), min(along, across))
  match Motif.seed.ink(along - 21, across - 21) else Motif.seed.ink(far - 33, near - 7) {
    some(:main) => :saffron
    some(:accent) => :walnut
    none => panel.ground
  }
}
