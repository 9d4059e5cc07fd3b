// The part of a color's panel that's about what a knot takes.

import ../desk
import ../rules/outlook { Outlook }
import ./words { figure }

pub view Scales(outlook: Outlook) {
  <section class="scales">
    <label class="own-yarn">
      "This color's yarn per knot, mg"
      <input
        inputmode="decimal"
        placeholder={figure(desk.current.per_knot)}
        data-tip="Leave it blank to follow the order's."
        value={desk.current.own_yarn.get(outlook.color)}
        on.change={desk.set_own_yarn(outlook.color, value)}
      />
    </label>
  </section>
}
