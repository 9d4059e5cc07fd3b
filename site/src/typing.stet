// A field's entry is taken when the focus leaves it. This sees that a press elsewhere doesn't lose
// the entry, and that the entry doesn't spoil the press.

import browser

// A tap takes the focus well within this time of the finger lifting. A long press never does.
const tap_delay = 400ms

// A button that was pressed straight after typing, as it was before the entry was taken.
data Press { button: HTMLElement, wording: Text, place: DOMRect }

// The field whose text hasn't been taken yet.
var pending: HTMLElement? = none
var press: Press? = none

pub fn watch() {
  window.on_input(event => @pending = event.target?.as<HTMLElement>(), capture: true)
  window.on_change(_ => @pending = none, capture: true)
  window.on_focusout(_ => @pending = none, capture: true)
  window.on_mousedown(event => @press = press_of(event), capture: true)
  window.on_click(event => redirect_click(event), capture: true)
  window.on_pagehide(_ => take_entry_now())
}

// Returns once the page has taken or refused what was being typed.
pub fn wait_for_entry() {
  field = @pending else return
  if not field.is_connected { return }
  await race(() => await Window.wait_for(["focusout"]), () => await sleep(tap_delay))

  // A field that code takes the focus from is judged by its old text, unless it has sent a change.
  if @pending is not none {
    await send_change(field)
    await next_draw()
    field.blur()
  }

  await next_draw()
}

// A page that's closing has no time to wait for the focus to leave.
action take_entry_now() {
  skip if running

  await send_change(@pending else return)
}

fn send_change(field: HTMLElement) {
  _ = await field.dispatch_event(Event("change", bubbles: true))
}

fn press_of(event: MouseEvent) -> Press? {
  if @pending is none { return none }
  target = try event.target?.as<Element>()
  button = try target.closest("button, label:has([role=switch])")?.as<HTMLElement>()
  Press { button, wording: wording_of(button), place: button.get_bounding_client_rect() }
}

// The entry was taken as the press began, and may have moved its button or changed its job. The
// click follows a button that has only moved, and is dropped if the job has changed.
fn redirect_click(event: MouseEvent) {
  Press { button, wording, place } = @press else return
  @press = none

  // A click that comes from a key has nothing to do with that press.
  if event.detail == 0 { return }
  is_same_job =
    button.is_connected and not button.matches(":disabled") and wording_of(button) == wording
  if is_same_job and button.contains(event.target?.as<Node>()) { return }

  event.prevent_default()
  event.stop_propagation()
  if is_same_job and is_within(event, place) { send_click(button) }
}

action send_click(button: HTMLElement) {
  overlap if running

  await button.click()
}

// A button has a `data-wording` if it also shows figures that its job doesn't depend on.
fn wording_of(button: HTMLElement) -> Text {
  label = button.get_attribute("aria-label") else button.text_content
  button.get_attribute("data-wording") else label
}

fn is_within(event: MouseEvent, place: DOMRect) -> Bool {
  place.left <= event.client_x <= place.right and place.top <= event.client_y <= place.bottom
}
