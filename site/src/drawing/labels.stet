// Where the labels of a lane's pins go, so that none covers another. Sizes are in pixels.

const gap = 3

// A label of this width, for the pin at `x`.
pub data Label { x: Int, width: Int }

// The label covers `left..right` of a line. The lines are counted from the top.
pub data Place { line: Int, left: Int, right: Int }

// Each label goes on the highest line that has room for it on either side of its pin.
pub fn place(labels: [Label], frame_width: Int) -> List<Place> {
  claim result.size == labels.size
  claim every i, it in result {
    it.right - it.left == labels[i].width and (it.left == labels[i].x or it.right == labels[i].x)
  }

  claim every later, b in result {
    every a in result[..later] { a.line != b.line or a.right < b.left or b.right < a.left }
  }

  var placed = List<Place>()
  for i, label in labels {
    lefts = sides(label, labels[i + 1..], frame_width)
    placed.push(first_free(placed, lefts, label.width))
  }

  placed
}

// Where the label could begin, with the better side first. That's the right, unless the frame ends
// or another pin stands there.
fn sides(label: Label, later: [Label], frame_width: Int) -> List<Int> {
  Label { x, width } = label
  if x < width { return [x] }
  if x + width > frame_width { return [x - width] }
  if later.any(it => x <= it.x < x + width + gap) { [x - width, x] } else { [x, x - width] }
}

fn first_free(placed: [Place], lefts: [Int], width: Int) -> Place {
  var line = 0
  loop {
    for left in lefts {
      right = left + width
      if placed.all(it => it.line != line or it.right + gap <= left or right + gap <= it.left) {
        return Place { line, left, right }
      }
    }

    line += 1
  }
}
