// Once a press has closed a menu or a dialog, the rest of a double click, a double tap or a held
// key would fall on whatever was beneath. This stops it at the window, before any of the page hears
// it. If another dialog has opened, Stet stops it instead.
import browser

fn is_popup_open() -> Bool {
  document.query_selector("[role=menu], dialog[open]") is not none
}

fn ignore(event: Event) {
  event.prevent_default()
  event.stop_immediate_propagation()
}

pub fn listen() {
  window.on_keydown(event => check_key(event), capture: true)
  window.on_pointerdown(event => check_press(event), capture: true)
  window.on_pointerup(event => note_release(event.client_x, event.client_y), capture: true)

  // These would move the focus, set a slider and press a button. A click by key has no `detail`.
  window.on_mousedown(event => ignore_if_stray(event), capture: true)
  window.on_touchstart(event => ignore_if_stray(event), capture: true, passive: false)
  window.on_click(event => if event.detail > 0 { ignore_if_stray(event) }, capture: true)
}

// The last key that a menu or a dialog had, until it's pressed afresh.
var popup_key: Text? = none

fn check_key(event: KeyboardEvent) {
  if is_popup_open() {
    @popup_key = event.key
  } else if @popup_key == event.key {
    if event.repeat { ignore(event) } else { @popup_key = none }
  }
}

type Press = on_page | on_popup | stray

var press = Press.on_page

// A browser doesn't say whether a pointer that's coming down is the second of a pair. So this is
// where the last press ended, if that was just now and it wasn't meant for the page.
var just_pressed: (F64, F64)? = none

action note_release(x: F64, y: F64) {
  restart if running

  @just_pressed = if @press == :on_page { none } else { (x, y) }
  await sleep(500ms)
  @just_pressed = none
}

fn check_press(event: browser.PointerEvent) {
  pixels = if event.pointer_type == "touch" { 32.0 } else { 8.0 }
  is_second =
    @just_pressed is some((x, y)) and (event.client_x - x).hypot(event.client_y - y) <= pixels
  @press = if is_popup_open() { :on_popup } else if is_second { :stray } else { :on_page }
  ignore_if_stray(event)
}

fn ignore_if_stray(event: Event) {
  if @press == :stray { ignore(event) }
}
