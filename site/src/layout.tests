// The page on screens of several sizes.
import test_tabs { BrowserTab, css }
import ./pieces { link_over_a3, link_phrase }
import ./visitor {
  Device, line_slider, middle_in_pool, open_from_menu, open_page, pixel_of, saved_code, scale_shown,
}

with test_tabs

test "the page fits from a small phone to a desktop" {
  set_time_limit(2m)
  tab = open_page()
  for (width, height) in [(320, 640), (390, 800), (800, 1100), (1024, 700), (1920, 1080)] {
    tab.resize(width, height)
    expect not tab.overflows_horizontally(css("html"))
    expect not tab.bounding_box(css(".pool")).overlaps(tab.bounding_box(css("aside")))
  }
}

test "on a phone the tiles can be enlarged, without widening the page" {
  tab = open_page()
  tab.resize(390, 800)
  tab.click("Larger tiles (swipe the note names to move along)")
  expect tab.bounding_box(css(".pool")).width > 640.0
  expect not tab.overflows_horizontally(css("html"))
}

test "the labels and markers line up with the rows and columns that they stand for" {
  tab = open_page()
  tab.click("Drip 3")
  tab.type(line_slider, "8")
  expect middle_in_pool(tab, css(".pitches span", text: "C4")).1 == 7.5
  expect middle_in_pool(tab, css(".pitches span", text: "F6")).1 == 36.5
  expect middle_in_pool(tab, "D4 in columns 17 to 20").0 == 18.0
  expect middle_in_pool(tab, css(".notes i")).0 == 7.5
  expect middle_in_pool(tab, "Drip 3 falls at column 53").0 == 52.5
  expect middle_in_pool(tab, css(".marker.chosen circle")) == (59.5, 10.5)
  expect middle_in_pool(tab, css(".scanner circle:nth-of-type(1)")) == (7.5, 4.5)
}

fn page_height(tab: BrowserTab) -> F64 { tab.bounding_box(css("html")).height }

// The pool and the selection's 14 controls are all on the first screen, and none covers another.
fn expect_all_in_sight(tab: BrowserTab, width: F64, height: F64) {
  boxes = tab.bounding_boxes(css(".pool, .selection-bar button, .selection-bar label"))
  expect boxes.size == 15 and tab.bounding_box(css("html")).y == 0.0
  for i, box in boxes {
    expect box.width > 24.0 and box.x >= 0.0 and box.x + box.width <= width
    expect box.y >= 0.0 and box.y + box.height <= height
    expect not boxes[..i].any(other => other.overlaps(box))
  }
}

test "at 1280 by 650 the page doesn't scroll, and the pool stays put when something is selected" {
  set_time_limit(2m)
  tab = open_page(device: each(Device.laptop, Device.touch_laptop))
  open_from_menu(tab, each("Koi pond", "Rain on a chord"))
  pool = tab.bounding_box(css(".pool"))
  for control in [
    "Tile", "Drip", "Select", "Select all", "Up an octave", "Up an octave", "Scale Any note",
    "Pentatonic",
  ] {
    tab.click(control)
    expect page_height(tab) <= 650.0 and not tab.overflows_horizontally(css("html"))
    expect tab.bounding_box(css(".pool")) == pool
    expect_all_in_sight(tab, 1280.0, 650.0)
  }
}

// Selects columns 1 to 8 with a finger, from a row down to C4.
fn select_on_phone(address: Str, top: F64) -> BrowserTab {
  tab = open_page(address, device: :phone)
  tab.tap("Select")
  swipe(tab, (7.5, top + 0.5), (0.5, 7.5))
  tab
}

fn swipe(tab: BrowserTab, from: (F64, F64), to: (F64, F64)) {
  (start, end) = (pixel_of(tab, from.0, from.1), pixel_of(tab, to.0, to.1))
  tab.finger_down(css(".pool"), start.0, start.1)
  tab.finger_move(css(".pool"), end.0, end.1)
  tab.finger_up()
}

fn tap_in_sight(tab: BrowserTab, button: Str, times: Int) {
  for _ in 0..times {
    tab.tap(button)
    expect_all_in_sight(tab, 390.0, 844.0)
  }
}

test "on a phone a phrase is repeated by touch, with no scrolling" {
  set_time_limit(2m)
  tab = select_on_phone(link_phrase, 11.0)
  tap_in_sight(tab, "Repeat", 3)
  expect saved_code(tab)
    == "1.8.z448e3z5e3z5e3z5e3z233h3z5h3z5h3z5h3z2337.5-11-1-medium_13-11-9-medium_21-11-17-medium_29-11-25-medium"
}

test "on a phone a row is stepped and dragged over another by touch, with no scrolling" {
  set_time_limit(2m)
  tab = select_on_phone(link_over_a3, 7.0)
  tap_in_sight(tab, "Down a row", 3)
  expect saved_code(tab) == "1.8.z256h3e61z2752."
  tap_in_sight(tab, "Down a row", 1)
  expect saved_code(tab) == "1.8.z192h3z61e64z2752."
  swipe(tab, (1.5, 3.5), (1.5, 7.5))
  expect saved_code(tab) == "1.8.z256e64z128h3z2621."
}

test "on a phone a scale is chosen by touch, with the pool and the selection's buttons in sight" {
  set_time_limit(2m)
  tab = select_on_phone(link_phrase, 11.0)
  for target in ["Key C", "B", "Scale Any note", "Pentatonic"] {
    box = tab.bounding_box(target)
    expect box.y >= 0.0 and box.y + box.height <= 844.0
    tab.tap(target)
  }

  expect scale_shown(tab) == "Key B, Scale Pentatonic" and tab.is_enabled("Let go")
  expect_all_in_sight(tab, 390.0, 844.0)
}
