// A double click, a double tap or a held key that closes a menu or a question.
import test_tabs { BrowserTab, css, wait }
import ./pieces { code_a, code_b, code_phrase, code_sharp, link_a, link_b, link_phrase, link_sharp }
import ./visitor { Device, open_page, saved_code, scale_shown, summary, tiles_saved }

with test_tabs

fn hold(tab: BrowserTab, key: Str) {
  tab.key_down(key)
  for _ in 0..3 { tab.key_repeat(key) }
  tab.key_up(key)
}

fn ask_about_b() -> BrowserTab {
  tab = open_page(link_a, device: :laptop)
  tab.focus(css(".pool"))
  tab.visit(link_b)
  tab
}

// In pixels from the window's top left corner.
fn middle_of(tab: BrowserTab, target: Str) -> (F64, F64) {
  box = tab.bounding_box(target)
  (box.x + box.width / 2.0, box.y + box.height / 2.0)
}

type Gesture = click | double_click | tap

fn press_at(tab: BrowserTab, gesture: Gesture, x: F64, y: F64) {
  front = if tab.count(css("dialog")) > 0 { css("dialog") } else { css(".app") }
  box = tab.bounding_box(front)
  if gesture == :tap {
    tab.finger_down(front, x - box.x, y - box.y)
    return tab.finger_up()
  }

  tab.point_at(front, x - box.x, y - box.y)
  if gesture == :double_click { return tab.double_click(front) }
  tab.pointer_down()
  tab.pointer_up()
}

test "a double click on a question's button only answers it" {
  (answer, code) = each(("Cancel", code_a), ("Replace", code_b))
  tab = ask_about_b()
  tab.double_click(answer)
  expect saved_code(tab) == code and tab.count(css("dialog")) == 0
}

test "holding Enter on a question's Cancel only answers it" {
  tab = ask_about_b()
  hold(tab, "enter")
  expect saved_code(tab) == code_a and tab.count(css("dialog")) == 0
}

test "holding Enter in a menu only chooses, and a fresh press lays a tile" {
  tab = open_page(link_sharp)
  for key in ["v", "t", "c", "p"] { tab.press(key) }
  hold(tab, "enter")
  expect scale_shown(tab) == "Key C, Scale Pentatonic" and saved_code(tab) == code_sharp
  tab.press("enter")
  expect saved_code(tab) == "1.8.z512e3z989ez1567."
}

test "a double tap in a phone's Key menu only chooses" {
  tab = open_page(link_sharp, device: :phone)
  tab.tap("Key C")
  (x, y) = middle_of(tab, "E♭")
  press_at(tab, :tap, x, y)
  press_at(tab, :tap, x + 20.0, y)
  expect scale_shown(tab) == "Key E♭, Scale Any note" and saved_code(tab) == code_sharp
}

// What's opened, and where a pointer then closes it.
table Closing  | opener: Str          | closer: Str {
  key          | "#key"               | "[role=menuitemradio]:nth-of-type(9)"
  scale        | "#scale"             | "[role=menuitemradio]:nth-of-type(2)"
  share        | "[aria-label=Share]" | "[role=menuitem]:first-of-type"
  outside_menu | "[aria-label=Share]" | ".pool"
  example      | "[aria-label=Open]"  | "[role=menuitem]:nth-of-type(5)"
  question     | ""                   | "dialog .primary"
  help         | "[aria-label=Help]"  | "dialog header button"
}

type Press = mouse | finger | key(Text)

// Returns all that the page shows and has saved afterward. Any tool would change this pool.
fn outcome(closing: Closing, press: Press, tool: Str, is_single: Bool) -> (Text, Text) {
  device = if press == :finger { Device.phone } else { Device.laptop }
  tab = open_page("/#1.8.h3072.", device, browser: "{is_single}")
  tab.press("ctrl+a")
  tab.press(tool)
  match closing {
    :question => tab.visit("/#1.8.i3072.")
    :key | :scale if press is :key(_) => tab.press(if closing == :key { "k" } else { "c" })
    else => tab.click(css(closing.opener))
  }

  (x, y) = middle_of(tab, css(closing.closer))
  match press {
    :mouse if is_single => press_at(tab, :click, x, y)
    :mouse => press_at(tab, :double_click, x, y)
    :finger => for _ in 0..if is_single { 1 } else { 2 } { press_at(tab, :tap, x, y) }
    :key(key) => if is_single { tab.press(key) } else { hold(tab, key) }
  }

  wait(1s)
  (tab.screen(), saved_code(tab))
}

test "with any tool, a double or held press that closes something acts as a single one" {
  set_time_limit(2m)
  presses: List<Press> = [:mouse, :finger, :key("enter"), :key("space"), :key("escape")]
  (closing, press) = (each(0..Closing.all.size), each(0..presses.size))

  // Each tool meets each closing, and each kind of press.
  tool = ["t", "h", "e", "d", "v"][(closing + press) % 5]
  expect outcome(Closing.all[closing], presses[press], tool, false)
    == outcome(Closing.all[closing], presses[press], tool, true)
}

test "a double click or tap that dismisses a menu doesn't work the control beneath" {
  set_time_limit(2m)
  device = each(Device.laptop, Device.phone)
  control = each("Delete", "Speed", "Drip 1 falls at column 2")
  tab = open_page(link_phrase, device)
  tab.press("ctrl+a")
  (x, y) = middle_of(tab, control)
  tab.click("Scale Any note")
  if device == :phone {
    for _ in 0..2 { press_at(tab, :tap, x, y) }
  } else {
    press_at(tab, :double_click, x, y)
  }

  expect tab.count(css("[role=menu]")) == 0
    and saved_code(tab) == code_phrase
    and summary(tab) != ""
}

test "a double click or a held key that answers one question doesn't answer the next" {
  tab = ask_about_b()
  tab.set_storage_full(true)
  if each(true, false) {
    tab.double_click("Replace")
  } else {
    tab.focus("Replace")
    hold(tab, "enter")
  }

  expect tab.is_visible("Replace anyway")
}

test "after an answer, a click elsewhere works at once, and on the same spot in half a second" {
  (across, pause, columns) = each((12.0, 0ms, 4), (0.0, 600ms, 4), (3.0, 400ms, 3))
  tab = open_page(link_sharp, device: :laptop)
  tab.visit(link_b)
  (x, y) = middle_of(tab, "Cancel")
  press_at(tab, :click, x, y)
  wait(pause)
  press_at(tab, :click, x + across, y)
  expect tiles_saved(tab).size == columns
}

test "a held arrow still goes down a menu, and across the pool once that has closed" {
  tab = open_page(link_sharp, device: :laptop)
  for key in ["v", "t", "k", "home"] { tab.press(key) }
  for key in ["down", "enter", "right", "enter"] { hold(tab, key) }
  expect scale_shown(tab) == "Key E, Scale Any note" and tiles_saved(tab)[3..] == ["37: F5"]
}
