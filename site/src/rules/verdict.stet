// Whether the wool will finish the carpet, going by both the entries and the scales.

import ./forecast { predict }
import ./order { Order, differs_only_in_weighing_or_yarn_of }
import ./outlook { Outlook, review }
import ./supply { Supply }
import ./yarn { PerKnot }

pub type Verdict = will_finish | may_not_finish | wont_finish

pub fn judge(outlooks: [Outlook]) -> Verdict {
  claim (result == :wont_finish) == outlooks.any(it => it.forecast.reach < it.tally.total())
  claim (result == :will_finish)
    == (every it in outlooks { it.forecast.shortfall == 0 and short_as_measured(it) == 0 })

  if outlooks.any(it => it.forecast.shortfall > 0) { return :wont_finish }
  if outlooks.any(it => warning_for(it, it.supply) is not none) {
    :may_not_finish
  } else {
    :will_finish
  }
}

// The color would be short by `grams` at the `per_knot` that was measured.
pub data Warning { key color: Int, grams: Int, per_knot: PerKnot }

// The colors whose shortfall would be larger at their measured figure, in the key's order.
pub fn warnings(outlooks: [Outlook]) -> List<Warning> {
  require every color, it in outlooks { it.color == color }
  claim every it in outlooks {
    has_a_warning(it) == (any listed in result { listed.color == it.color })
  }

  claim every it in result {
    0 <= it.color < outlooks.size
      and it.grams == short_as_measured(outlooks[it.color])
      and outlooks[it.color].measured?.figure == some(:per_knot(it.per_knot))
  }

  claim every i in 1..result.size { result[i - 1].color < result[i].color }

  var found = List<Warning>()
  for it in outlooks { found.push(warning_for(it, it.supply) else continue) }
  found
}

// The warning that the color would have with this supply, which is its own or else has changes that
// leave its shortfall as it is.
pub fn warning_for(outlook: Outlook, supply: Supply) -> Warning? {
  require supply.woven <= outlook.tally.rows()
  claim if supply == outlook.supply { (result is not none) == has_a_warning(outlook) }
  claim if supply == outlook.supply and result is some(it) {
    it.color == outlook.color
      and it.grams == short_as_measured(outlook)
      and outlook.measured?.figure == some(:per_knot(it.per_knot))
  }

  :per_knot(per_knot) = (try outlook.measured).figure else return none
  grams = predict(outlook.tally, Supply { ..supply, per_knot }).shortfall
  if grams <= outlook.forecast.shortfall { return none }
  Warning { color: outlook.color, grams, per_knot }
}

pub spec fn has_a_warning(outlook: Outlook) -> Bool {
  short_as_measured(outlook) > outlook.forecast.shortfall
}

// The color's shortfall at its measured figure, or 0 if it has none.
pub spec fn short_as_measured(outlook: Outlook) -> Int {
  if outlook.measured?.figure is some(:per_knot(per_knot)) {
    predict(outlook.tally, Supply { ..outlook.supply, per_knot }).shortfall
  } else {
    0
  }
}

// The harm would be to be told that the wool will finish, and then to come up short just by using
// a measured figure.
pub proof fn using_a_figure_keeps_the_promise(order: Order, used: Order, color: Int) {
  require 0 <= color < order.wool.size and differs_only_in_weighing_or_yarn_of(color, used, order)
  require used.weighings.get(color) == order.weighings.get(color)
  claim if review(order) returns before and review(used) returns after {
    if judge(before) == :will_finish
        and before[color].measured?.figure is some(:per_knot(figure))
        and used.own_yarn.get(color) == figure {
      after[color].forecast.shortfall == 0
    }
  }
}
