// A double click, a double tap or a held key that closes a menu or a question.
import test_tabs { BrowserTab, css, open_blank_tab, wait }
import ./visitor { drag_through, open_page, saved_code, scale_shown }

with test_tabs

// A3 across the pool, A4 in the first eight columns, and C♯4 in the first three.
const piece_a = "1.8.z256e64z2752."
const piece_b = "1.8.z1024j8z2040."
const three_tiles = "1.8.z512e3z2557."

fn hold(tab: BrowserTab, key: Str) {
  tab.key_down(key)
  for _ in 0..3 { tab.key_repeat(key) }
  tab.key_up(key)
}

fn ask_about_b() -> BrowserTab {
  tab = open_page("/#{piece_a}")
  tab.resize(1280, 650)
  tab.focus(css(".pool"))
  tab.visit("/#{piece_b}")
  tab
}

fn open_on_phone(code: Str) -> BrowserTab {
  tab = open_blank_tab()
  tab.add_touch_screen()
  tab.resize(390, 844)
  tab.visit("/#{code}")
  tab.set_frame_rate(10)
  tab
}

test "a double click on a question's button only answers it" {
  (answer, piece) = each(("Cancel", piece_a), ("Replace", piece_b))
  tab = ask_about_b()
  tab.double_click(answer)
  expect saved_code(tab) == piece and tab.count(css("dialog")) == 0
}

test "and so does holding Enter on Cancel" {
  tab = ask_about_b()
  hold(tab, "enter")
  expect saved_code(tab) == piece_a and tab.count(css("dialog")) == 0
}

test "holding Enter in a menu only chooses, and a fresh press lays a tile" {
  tab = open_page("/#{three_tiles}")
  for key in ["v", "t", "c", "p"] { tab.press(key) }
  hold(tab, "enter")
  expect scale_shown(tab) == "Key C, Scale Pentatonic" and saved_code(tab) == three_tiles
  tab.press("enter")
  expect saved_code(tab) == "1.8.z512e3z989ez1567."
}

test "a double tap in a phone's Key menu only chooses" {
  tab = open_on_phone(three_tiles)
  tab.tap("Key C")
  (item, pool) = (tab.bounding_box("E♭"), tab.bounding_box(css(".pool")))
  tab.tap("E♭")
  tab.finger_down(
    css(".pool"),
    item.x + item.width / 2.0 - pool.x + 9.0,
    item.y + item.height / 2.0 - pool.y,
  )
  tab.finger_up()
  expect scale_shown(tab) == "Key E♭, Scale Any note" and saved_code(tab) == three_tiles
}
