// A field's entry is taken when the focus leaves it. This sees that it isn't lost on the way.

import browser

// A tap takes the focus well within this time of the finger lifting. A long press never does.
const tap_delay = 400ms

// Returns once the page has taken or refused what was being typed. Text that can't be read is only
// refused when the person's own press takes the focus, so without one this returns false.
pub fn finish() -> Bool {
  field = field_in_use() else return true
  await race(() => await Window.wait_for(["focusout"]), () => await sleep(tap_delay))
  if field.matches(":focus:invalid") { return false }
  field.blur()
  await next_draw()
  true
}

pub fn watch() {
  window.on_pagehide(_ => if field_in_use() is some(field) { field.blur() })
}

fn field_in_use() -> HTMLElement? {
  document.query_selector("input:focus:not([type=checkbox], [type=range])")
}
