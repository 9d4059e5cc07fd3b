// The line and the left end of labels that are 100 wide, in a frame of 900.
fn spots(xs: [Int]) -> List<(Int, Int)> {
  place(xs.map(x => Label { x, width: 100 }), 900).map(it => (it.line, it.left))
}

test "a label goes to the right of its pin, unless the frame or another pin is in the way" {
  expect spots([]) == []
  expect spots([200, 400, 850]) == [(0, 200), (0, 400), (0, 750)]
  expect spots([400, 410]) == [(0, 300), (0, 410)]
}

test "a label with no room on either side moves down" {
  expect spots([400, 410, 420]) == [(0, 300), (0, 410), (1, 420)]
  expect spots([10, 20, 30]) == [(0, 10), (1, 20), (2, 30)]
  expect spots([880, 890]) == [(0, 780), (1, 790)]
}
