// Turning knots into grams, and back. The sums are in whole numbers, and they always round against
// the workshop, so that rounding never promises wool that isn't there.

pub type Milligrams = Decimal(2)

// The wool that one knot takes, with what's trimmed from it.
pub type PerKnot = Milligrams where 0.1 <= it <= 1000, "Give a weight from 0.1 to 1,000 mg."

// The largest chart takes this much at the heaviest knot, so one batch can cover any shortfall.
pub const max_grams = 2_000_000

pub type Grams = Int where 1 <= it <= max_grams, "Give whole grams, from 1 to 2,000,000."

pub type GramsLeft = Int where 0 <= it <= max_grams, "Give whole grams, from 0 to 2,000,000."

// A PerKnot's units are hundredths of a milligram.
const units_per_gram = 100_000

pub spec fn is_enough(grams: Int, knots: Int, per_knot: PerKnot) -> Bool {
  knots * per_knot.units <= grams * 1000 * 100
}

// What the scales would show for a batch that has tied this many knots, rounded down.
pub spec fn on_the_scales(grams: Int, knots: Int, per_knot: PerKnot) -> Int {
  (grams * 1000 * 100 - knots * per_knot.units).floor_div(1000 * 100)
}

// How many whole knots this much wool ties.
pub fn knots_from(grams: GramsLeft, per_knot: PerKnot) -> Int {
  claim result >= 0 and (result >= 1) == (grams >= 1)
  claim is_enough(grams, result, per_knot) and not is_enough(grams, result + 1, per_knot)

  grams * units_per_gram / per_knot.units
}

// The fewest whole grams that tie this many knots.
pub fn grams_for(knots: Int, per_knot: PerKnot) -> Int {
  require knots >= 0
  claim is_enough(result, knots, per_knot) and not is_enough(result - 1, knots, per_knot)

  (knots * per_knot.units).ceil_div(units_per_gram)
}

// The least yarn per knot at which these knots take all of this wool, whatever its limits.
pub fn per_knot_from(grams: Int, knots: Int) -> Milligrams {
  require grams >= 0 and knots >= 1
  claim (result.units - 1) * knots < grams * 1000 * 100 <= result.units * knots

  Milligrams.units((grams * units_per_gram).ceil_div(knots))
}

// Some knots of one color.
pub data Knots { count: Size, per_knot: PerKnot }

// The fewest whole grams that tie them all, so the sum is only rounded once.
pub fn grams_for_all(lots: [Knots]) -> Int {
  spec exact = lots.sum(it => it.count * it.per_knot.units)
  claim (result - 1) * 1000 * 100 < exact <= result * 1000 * 100

  lots.sum(it => Int(it.count) * it.per_knot.units).ceil_div(units_per_gram)
}

// The whole grams that are left of a batch once it has tied this many knots.
pub fn grams_left(grams: GramsLeft, knots: Int, per_knot: PerKnot) -> Int {
  require knots >= 0
  claim result == on_the_scales(grams, knots, per_knot)
  claim result <= grams and (result >= 0) == is_enough(grams, knots, per_knot)

  grams - grams_for(knots, per_knot)
}

expect knots_from(1, 45) == 22
expect knots_from(9, 45) == 200
expect grams_for(0, 45) == 0
expect grams_for(200, 45) == 9
expect grams_for(201, 45) == 10
expect grams_for_all([Knots { count: 3, per_knot: 400 }, Knots { count: 1, per_knot: 800 }]) == 2
expect grams_for_all([Knots { count: 3, per_knot: 400 }, Knots { count: 1, per_knot: 800.01 }]) == 3
expect grams_left(100, 201, 45) == 90
