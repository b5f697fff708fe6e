// Working a selection by keys alone.
import test_tabs { BrowserTab, css, wait }
import ./pieces { code_phrase, link_over_a3, link_phrase }
import ./visitor { line_slider, open_page, open_phrase, saved_code, summary }

with test_tabs

fn press_times(tab: BrowserTab, key: Str, times: Int) {
  for _ in 0..times { tab.press(key) }
}

// Selects columns 1 to 8, from C4 up. The cursor starts in the middle of the pool.
fn select_by_keys(address: Str, rows: Int) -> BrowserTab {
  tab = open_page(address)
  tab.press("v")
  press_times(tab, "left", 32)
  press_times(tab, "down", 17)
  press_times(tab, "shift+right", 7)
  press_times(tab, "shift+up", rows - 1)
  tab
}

test "a phrase is selected and repeated" {
  set_time_limit(2m)
  tab = select_by_keys(link_phrase, 5)
  expect summary(tab) == "Columns 1 to 8, C4 to E4: 6 tiles and 1 drip."
  tab.press("shift+left")
  expect summary(tab) == "Columns 1 to 7, C4 to E4: 6 tiles and 1 drip."
  tab.press("shift+right")
  press_times(tab, "r", 3)
  expect saved_code(tab)
    == "1.8.z448e3z5e3z5e3z5e3z233h3z5h3z5h3z5h3z2337.5-11-1-medium_13-11-9-medium_21-11-17-medium_29-11-25-medium"
}

test "a row is stepped down over another, and Shift then begins a new rectangle" {
  set_time_limit(2m)
  tab = select_by_keys(link_over_a3, 1)
  press_times(tab, "down", 3)
  expect saved_code(tab) == "1.8.z256h3e61z2752."
  tab.press("down")
  expect saved_code(tab) == "1.8.z192h3z61e64z2752."
  tab.press("shift+up")
  expect summary(tab) == "Column 8, C4 to C♯4: 0 tiles and 0 drips."
}

test "keys select all, step, cut, copy, paste, delete, let go and switch With drips" {
  set_time_limit(2m)
  tab = open_page(link_phrase)
  for key in ["ctrl+a", "pageup", "right", "right", "left", "up"] { tab.press(key) }
  expect saved_code(tab) == "1.8.z1281e3z257h3z1528.6-24-2-medium"
  for key in ["pagedown", "down", "ctrl+x"] { tab.press(key) }
  expect saved_code(tab) == "1.8.z3072."
  for key in ["t", "ctrl+v"] { tab.press(key) }
  expect saved_code(tab) == code_phrase
  for key in ["w", "ctrl+c", "delete"] { tab.press(key) }
  expect saved_code(tab) == "1.8.z3072.5-11-1-medium" and not tab.is_checked("With drips")
  for key in ["w", "ctrl+v", "escape", "delete"] { tab.press(key) }
  expect saved_code(tab) == code_phrase and summary(tab) == ""
  for key in ["ctrl+a", "backspace"] { tab.press(key) }
  expect saved_code(tab) == "1.8.z3072."
}

test "a key that's held down goes on stepping, but repeats the phrase once" {
  tab = open_phrase()
  for key in ["right", "r"] {
    tab.key_down(key)
    tab.key_repeat(key)
    tab.key_up(key)
  }

  expect summary(tab) == "Columns 11 to 18, C4 to E4: 6 tiles and 1 drip."
}

test "a slider keeps its arrow keys, until Paste takes the focus to the pool" {
  tab = open_phrase()
  tab.press("ctrl+c")
  tab.press_in(line_slider, "right")
  expect saved_code(tab) == code_phrase and tab.value(line_slider) == "2"
  tab.press("ctrl+v")
  tab.press("right")
  expect summary(tab) == "Columns 3 to 10, C4 to E4: 6 tiles and 1 drip."
}

test "an Escape that closes a menu or the help doesn't let go" {
  tab = open_phrase()
  for opener in ["Open", "Help"] {
    tab.click(opener)
    tab.press("down")
    tab.press("escape")
    expect summary(tab) == "Columns 1 to 8, C4 to E4: 6 tiles and 1 drip."
  }

  tab.click("Up a row")
  tab.press("escape")
  expect summary(tab) == ""
}

test "the keys still work after a button has disabled itself" {
  tab = open_phrase()
  tab.press_in("Cut", "enter")
  tab.press("ctrl+v")
  expect saved_code(tab) == code_phrase
}

test "Escape hides a tooltip first, and then lets go" {
  tab = open_phrase()
  tab.hover("Up a row")
  wait(2s)
  expect tab.count(css("[role=tooltip]")) == 1
  tab.press("escape")
  expect not tab.is_visible(css("[role=tooltip]")) and summary(tab) != ""
  tab.press("escape")
  expect summary(tab) == ""
}

test "the help lists the keys" {
  tab = open_page()
  tab.press("?")
  for label in ["Select", "Select all", "With drips", "Up an octave", "Repeat", "Paste", "Let go"] {
    expect tab.count(css(".help dl *", text: label)) > 0
  }
}
