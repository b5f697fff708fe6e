// Helpers that use the page, and read it, as a person would.
import test_tabs { BrowserTab, css, open_blank_tab, wait }
import ./pieces { link_phrase }
import ./rules/ear { samples_of }
import ./rules/piece_code
import ./rules/pitch { name_of }

pub const line_slider = "Scanning line's column"

// The usual device has whatever window the tests' browser starts with.
pub table Device | size: (Int, Int)? | has_touch: Bool {
  usual          | none              | false
  laptop         | (1280, 650)       | false
  touch_laptop   | (1280, 650)       | true
  phone          | (390, 844)        | true
}

// Tabs share their storage if they're in the same `browser`.
pub fn open_page(address: Str = "/", device: Device = :usual, browser: Str = "tab") -> BrowserTab {
  tab = open_blank_tab(browser)
  if device.has_touch { tab.add_touch_screen() }
  if device.size is some((width, height)) { tab.resize(width, height) }
  tab.visit(address)

  // Painting the pool takes real time, so tests have few frames.
  tab.set_frame_rate(10)
  tab
}

// Where a place that's measured in tiles from the bottom left is, in the pool's pixels.
pub fn pixel_of(tab: BrowserTab, across: F64, up: F64) -> (F64, F64) {
  box = tab.bounding_box(css(".pool"))
  (across / 64.0 * box.width, (1.0 - up / 48.0) * box.height)
}

// The middle of an element, in tiles from the pool's bottom left, to the nearest half.
pub fn middle_in_pool(tab: BrowserTab, target: Str) -> (F64, F64) {
  (pool, box) = (tab.bounding_box(css(".pool")), tab.bounding_box(target))
  across = (box.x + box.width / 2.0 - pool.x) / pool.width * 64.0
  up = 48.0 - (box.y + box.height / 2.0 - pool.y) / pool.height * 48.0
  ((across * 2.0).round() / 2.0, (up * 2.0).round() / 2.0)
}

// The brightness that's painted at a place, from 0 for a bare spot to 5.
pub fn brightness_seen(tab: BrowserTab, across: F64, up: F64) -> Int {
  (x, y) = pixel_of(tab, across, up)
  color = tab.color_at(css("canvas"), x, y)
  light =
    0.2126 * F64(color.r).powi(2) + 0.7152 * F64(color.g).powi(2) + 0.0722 * F64(color.b).powi(2)
  [55.0, 89.0, 121.0, 155.0, 190.0].count(step => light.sqrt() > step)
}

pub fn brightness_of(tab: BrowserTab, column: Int, row: Int) -> Int {
  brightness_seen(tab, F64(column) + 0.5, F64(row) + 0.5)
}

// The pitch of each bead on the scanning line in rows, from the lowest.
pub fn pitches_on_line(tab: BrowserTab) -> List<F64> {
  List.filled_by(tab.count(css(".scanner circle")), i => {
    down = tab.attribute(css(".scanner circle:nth-of-type({i + 1})"), "cy")?.to_float()
    47.5 - (down else panic("a bead has a height"))
  })
}

pub fn point_at_spot(tab: BrowserTab, column: Int, row: Int) {
  (x, y) = pixel_of(tab, F64(column) + 0.5, F64(row) + 0.5)
  tab.point_at(css(".pool"), x, y)
}

// Drags through some columns and rows, and lets the water settle.
pub fn drag_through(tab: BrowserTab, spots: [(Int, Int)]) {
  for i, (column, row) in spots {
    point_at_spot(tab, column, row)
    if i == 0 { tab.pointer_down() }
  }

  tab.pointer_up()
  wait(500ms)
}

// The brightness of each spot along part of a row.
pub fn row_seen(tab: BrowserTab, row: Int, start: Int, end: Int) -> List<Int> {
  List.filled_by(end - start, i => brightness_of(tab, start + i, row))
}

// Chooses an example or a kept piece under Open.
pub fn open_from_menu(tab: BrowserTab, title: Str) {
  tab.click("Open")
  tab.click(css("[role=menuitem]", showing: title))
}

// These two open a piece over the artist's own, and agree to that.
pub fn replace_from_menu(tab: BrowserTab, title: Str) {
  open_from_menu(tab, title)
  tab.click("Replace")
}

pub fn replace_by_link(tab: BrowserTab, link: Str) {
  tab.visit(link)
  tab.click("Replace")
}

// The titles of the pieces that are under Open, after the five examples.
pub fn listed(tab: BrowserTab) -> List<Text> {
  tab.click("Open")
  titles = tab.texts(css("[role=menuitem] b"))
  tab.press("escape")
  titles[5..]
}

pub fn is_kept(tab: BrowserTab, code: Str) -> Bool { tab.stored_file("kept/{code}") is not none }

// What the tab still says a minute later, since it may not be looked at sooner.
pub fn lasting_notices(tab: BrowserTab) -> List<Text> {
  wait(1m)
  tab.texts(css(".toast span"))
}

pub fn copied_code(tab: BrowserTab) -> Text {
  tab.click("Share")
  tab.click("Copy a link")
  (_, code) = (tab.copied() else "").cut('#')
  code else ""
}

pub fn download_samples(tab: BrowserTab) -> List<F32> {
  tab.click("Share")
  tab.click("Download the sound")
  wait(1s)
  wav = tab.downloads().last()?.body else panic("nothing was downloaded")
  expect wav.starts_with("RIFF") and wav.le32(24) == 22_050 and wav.le32(40) == u32(wav.size - 44)
  samples_of(wav)
}

// What the page says about the selection, which is empty if there's none.
pub fn summary(tab: BrowserTab) -> Text { tab.texts(css(".summary")).join("") }

pub fn open_and_select(address: Str, from: (Int, Int), to: (Int, Int)) -> BrowserTab {
  tab = open_page(address)
  tab.click("Select")
  drag_through(tab, [from, to])
  tab
}

// Opens `link_phrase`, and selects its columns 1 to 8 from the top right corner.
pub fn open_phrase() -> BrowserTab { open_and_select(link_phrase, (7, 11), (0, 7)) }

pub fn click_times(tab: BrowserTab, target: Str, times: Int) {
  for _ in 0..times { tab.click(target) }
}

pub fn saved_code(tab: BrowserTab) -> Text { tab.stored(:unsent, "piece") else "" }

// Saves a piece as another tab would. A tab that's asleep doesn't hear of it.
pub fn save_elsewhere(tab: BrowserTab, code: Str, is_heard: Bool = true) {
  tab.store(:unsent, "piece", code, is_heard)
}

pub fn clear_saved_piece(tab: BrowserTab) { tab.store(:unsent, "piece", none) }

// Clears the saved piece and its lineage, as clearing the site's data does.
pub fn clear_texts(tab: BrowserTab, is_heard: Bool = true) {
  for key in tab.stored_keys(:local) { tab.store(:local, key, none, is_heard) }
  for key in tab.stored_keys(:unsent) { tab.store(:unsent, key, none, is_heard) }
}

// The notes that the strip names.
pub fn notes_of(tab: BrowserTab) -> List<Text> {
  List.filled_by(
    tab.count(css(".notes button")),
    i => tab.name_of(css(".notes button:nth-of-type({i + 1})")),
  )
}

pub fn choose_key(tab: BrowserTab, key: Str) {
  tab.click(css("#key"))
  tab.click(css("[role=menuitemradio]", text: key))
}

pub fn choose_scale(tab: BrowserTab, key: Str, mode: Str) {
  choose_key(tab, key)
  tab.click(css("#scale"))
  tab.click(css("[role=menuitemradio]", text: mode))
}

// What the two menus' buttons say.
pub fn scale_shown(tab: BrowserTab) -> Text { tab.texts(css("#key, #scale")).join(", ") }

// The rows that have tiles in the saved piece, for each column that has any, as in "3: C4 E4".
pub fn tiles_saved(tab: BrowserTab) -> List<Text> {
  piece = piece_code.parse(saved_code(tab)) else panic("no piece is saved")
  var found = List<Text>()
  for index, column in piece.mosaic.columns {
    var names = List<Text>()
    for row in 0..48 {
      if column[row] is not none { names.push(name_of(row)) }
    }

    if not names.is_empty() { found.push("{index + 1}: {names.join(" ")}") }
  }

  found
}
