// The pins in one color's lane, which mark its weighing and where its batches end.

import browser
import ../drawing/labels { Label, Place }
import ../drawing/lane { end_of }
import ../looking
import ../rules/outlook { Outlook }
import ./marks { x_of }
import ./words { row_number }

type Kind = weighed | planned | runs_out

// The weighing's pin has no batch. `is_last` says that the color has no wool beyond this one.
data Pin { key batch: Int?, x: F64, kind: Kind, event: Text, row: Text, is_last: Bool = false }

pub view Pins(outlook: Outlook) {
  // Only the browser knows how wide a label is, so each reports that once it's drawn.
  var widths = Map<Int?, Int>()
  live frame_width = looking.camera.frame.width
  live in_view =
    pins_of(outlook).filter(it => 0.0 <= it.x <= @frame_width).sorted_by(it => pixels(it.x))
  live places = labels.place(
    @in_view.map(it => Label { x: pixels(it.x), width: @widths.get(it.batch) else 0 }),
    pixels(@frame_width),
  )

  <div class="room" style.--line={@places.map(it => it.line).max() else 0}></div>
  for i, pin in @in_view {
    <Flag pin={pin} place={@places[i]} on.measure={@widths[pin.batch] = value}/>
  }
}

view Flag(pin: Pin, place: Place, on.measure: Int) {
  fn observe(label: HTMLElement) {
    ResizeObserver(_ => on.measure(pixels(label.get_bounding_client_rect().width))).observe(label)
  }

  <div
    class="pin"
    class.weighed={pin.kind == :weighed}
    class.planned={pin.kind == :planned}
    class.last={pin.is_last}
    class.flipped={place.left < pixels(pin.x)}
    style.left="{pin.x}px"
    style.--line={place.line}
  >
    <p on.mount={observe(element)}><span class="event">"{pin.event} "</span>{pin.row}</p>
  </div>
}

fn pins_of(outlook: Outlook) -> List<Pin> {
  var pins = List<Pin>()
  if outlook.supply.weighed_batch is not none {
    rows = outlook.supply.start_row
    pins.push(Pin {
      batch: none,
      x: x_of(rows),
      kind: :weighed,
      event: "weighed after",
      row: rows.with_commas(),
    })
  }

  for batch, stretch in outlook.forecast.stretches {
    row = stretch.own_end_row() else continue
    is_planned = stretch.ending is :changed(_)
    is_last = batch + 1 == outlook.forecast.stretches.size
    event = if is_planned {
      "change at"
    } else if is_last {
      "runs out in"
    } else {
      "batch {batch + 1} ends in"
    }

    pins.push(Pin {
      batch,
      x: looking.camera.x_of(end_of(stretch, outlook.tally)),
      kind: if is_planned { :planned } else { :runs_out },
      event,
      row: row_number(row),
      is_last: is_last and outlook.forecast.shortfall > 0,
    })
  }

  pins
}

fn pixels(length: F64) -> Int {
  length.round().to_int() else panic("a lane's lengths are finite")
}
