import ./samples { chart_of }

type Weight = Int where 30 <= it <= 60
type Left = Int where 0 <= it <= 10
type NearRow = Int where 6 <= it <= 11
type Usual = Int where 300 <= it <= 1000

// Red fills 12 rows of 10 knots, and its first batch is weighed after the 6 that are woven.
test "a warning is just what using the measured figure would show" (
  first: Weight,
  second: Weight,
  left: Left,
  change: NearRow?,
  usual: Usual,
) {
  chart = chart_of(List.filled(12, "0000000000").join(" "))
  var order = Order("Plain", chart, yarn.Milligrams.units(usual * 100))
  order.set_woven(6)
  for grams in [first, second] { order.add_batch(0, grams) }
  order.set_change(0, 0, change.map(row => Int(row)))
  order.weigh(0, 6, 0, left)
  now = review(order)

  per_knot = yarn.Milligrams.units(((first - left) * 100_000 + 59) / 60)
  order.set_own_yarn(0, PerKnot(per_knot))
  (short, grams) = (now[0].forecast.shortfall, review(order)[0].forecast.shortfall)
  if grams > short {
    expect warnings(now) == [Warning { color: 0, grams, per_knot }]
    expect judge(now) == (if short > 0 { :wont_finish } else { :may_not_finish })
  } else {
    expect warnings(now) == []
    expect judge(now) == (if short > 0 { :wont_finish } else { :will_finish })
  }

  expect warnings(review(order)) == []
}
