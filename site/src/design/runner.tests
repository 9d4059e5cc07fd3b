test "a seed always gives the same runner, and another seed gives another" {
  expect generate(1) == generate(1)
  expect generate(1) != generate(2)
}

test "a runner is the same on both sides, and uses every dye" {
  chart = generate(each(0..6))
  expect (chart.width, chart.rows.size) == (151, 831)
  expect chart.rows.all(row => row == row.reversed())
  for color in 0..chart.dyes.size { expect chart.rows.any(row => row.has(u8(color))) }
}
