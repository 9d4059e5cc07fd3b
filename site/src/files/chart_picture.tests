// Each letter is a pixel: r is red, R is another red, and b is blue.
fn pixels_of(letters: Str) -> List<u8> {
  letters.bytes.flat_map(letter => match letter {
    'r' => [u8(200), 0, 0, 255]
    'R' => [u8(180), 20, 20, 255]
    else => [u8(0), 0, 200, 255]
  })
}

test "an upright picture is woven from its foot" {
  chart = read(pixels_of("rb" + "bb" + "Rr"), 2, 3)
  expect chart.dyes.map(dye => dye.name) == ["Red", "Red 2", "Blue"]
  expect chart.rows == [[0, 1], [2, 2], [1, 2]]
}

test "a picture on its side is woven from its left" {
  expect read(pixels_of("Rbr" + "rbb"), 3, 2) == read(pixels_of("rb" + "bb" + "Rr"), 2, 3)
}

test "a photo, or a picture with holes, is refused" {
  shades = List.filled_by(25, i => u8(i)).flat_map(level => [level, level, level, 255])
  expect read(shades[..24 * 4], 24, 1).dyes.size == 24
  expect read(shades, 25, 1) fails Unreadable { .. }
  expect read([9, 9, 9, 0], 1, 1) fails Unreadable { .. }
}
