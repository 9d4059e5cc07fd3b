// The carpet with the lanes below it, all on the same rows.

import extra/zoomable/buttons { Buttons }
import ../counting
import ../drawing/cloth { Look }
import ../looking
import ./carpet { Carpet }
import ./lanes { Lanes }
import ./marks { Ruler }
import ./reader { RowReader }
import ./words { typed_row }

var shows_batches = true
var fades_others = false

live look = Look {
  shows_batches: @shows_batches,
  only_color: if @fades_others { looking.color } else { none },
}

pub view Loom() {
  <section class="loom sheet" aria-label="Knot chart">
    <Toolbar/>
    <div class="chart">
      <RowReader/>
      <div><Ruler/><Carpet look={@look}/></div>
    </div>
    <Lanes/>
    <Legend/>
  </section>
}

view Toolbar() {
  <div class="toolbar">
    <input
      type="range"
      aria-label="Scroll through the rows"
      min="1"
      max={looking.last_row + 1}
      value={looking.row + 1}
      on.input={looking.go_to(typed_row(value))}
    />
    <label>
      <input type="checkbox" role="switch" checked={edit @shows_batches}/>"Tint the batches"
    </label>
    <label>
      <input type="checkbox" role="switch" checked={edit @fades_others}/>"Fade other colors"
    </label>
    <div class="zoom">
      <Buttons
        can_zoom_in={looking.camera.zoom.scale < looking.camera.most_scale()}
        can_zoom_out={looking.camera.zoom.scale > 1.0}
        on.zoom={looking.zoom_by(value)}
      />
    </div>
  </div>
}

view Legend() {
  <ul class="legend muted">
    <li><i class="bars"></i>"Knots in each row"</li>
    <li><i class="level"></i>"Wool left in the batch"</li>
    <li><i class="suggested"></i>"Suggested change"</li>
    <li><i class="weighed"></i>"Weighing"</li>
    <li><i class="no-wool"></i>"No wool"</li>
    <li><i class="woven"></i>"Woven so far"</li>
    if counting.is_picked {
      <li class="end"><button class="link" on.click={counting.clear()}>"Stop counting"</button></li>
    }
  </ul>
}
