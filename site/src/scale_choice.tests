// Choosing a scale, and what that leaves alone.
import test_tabs { BrowserTab, css, wait }
import ./pieces { code_sharp, link_sharp }
import ./rules/piece_code
import ./visitor {
  brightness_of, choose_key, choose_scale, click_times, copied_code, download_samples, drag_through,
  middle_in_pool, notes_of, open_and_select, open_from_menu, open_page, pixel_of, saved_code,
  scale_shown, summary,
}

with test_tabs

test "there are twelve keys and four scales, and the page starts with C and Any note" {
  tab = open_page()
  expect scale_shown(tab) == "Key C, Scale Any note"
  tab.click("Key C")
  expect tab.texts(css("[role=menuitemradio]")).join(" ") == "C C♯ D E♭ E F F♯ G A♭ A B♭ B"
  tab.click("B♭")
  tab.click("Scale Any note")
  expect tab.texts(css("[role=menuitemradio]")) == ["Any note", "Major", "Minor", "Pentatonic"]
  expect tab.texts(css("[role=menuitemradio][aria-checked=true]")) == ["Any note"]
  tab.click("Minor")
  expect scale_shown(tab) == "Key B♭, Scale Minor" and tab.is_disabled("Undo")
}

test "a scale leaves the piece, its link and its sound as they were" {
  set_time_limit(2m)
  tab = open_page(link_sharp)
  sound = download_samples(tab)
  choose_scale(tab, "C", "Major")
  expect saved_code(tab) == code_sharp and "/#{copied_code(tab)}" == link_sharp
  expect download_samples(tab) == sound and tab.downloads().size == 2
  expect notes_of(tab) == ["C♯4 in columns 1 to 3"]
}

test "a selection outlasts a change of key, and carries its tiles outside the scale" {
  set_time_limit(2m)
  tab = open_page(link_sharp)
  choose_scale(tab, "C", "Major")
  tab.click("Select")
  drag_through(tab, [(0, 8), (3, 8)])
  choose_key(tab, "G")
  expect summary(tab) == "Columns 1 to 4, C♯4: 3 tiles and 0 drips."
  tab.press("r")
  tab.press("up")
  tab.click("Up a row")
  expect saved_code(tab) == "1.8.z512e3z129e3z2425."
  expect notes_of(tab) == ["C♯4 in columns 1 to 3", "E♭4 in columns 5 to 7"]
  click_times(tab, "Undo", 3)
  expect saved_code(tab) == code_sharp and scale_shown(tab) == "Key G, Scale Major"
  click_times(tab, "Redo", 3)
  expect saved_code(tab) == "1.8.z512e3z129e3z2425."
}

test "a drag and Paste carry tiles outside the scale too" {
  set_time_limit(2m)
  tab = open_and_select(link_sharp, (0, 8), (2, 8))
  choose_scale(tab, "C", "Major")
  tab.click("Copy")
  drag_through(tab, [(1, 8), (5, 10)])
  tab.press("0")
  tab.click("Paste")
  expect saved_code(tab) == "1.8.z512e3z129e3z2425."
}

test "the choice outlasts opening a piece, but not a reload, and is one tab's own" {
  set_time_limit(2m)
  tab = open_page()
  choose_scale(tab, "A", "Minor")
  open_from_menu(tab, "Five vowels")
  code = copied_code(tab)
  expect piece_code.parse(code)?.mosaic.tile_count() == 347
  expect scale_shown(tab) == "Key A, Scale Minor"
  expect scale_shown(open_page()) == "Key C, Scale Any note"
  tab.reload()
  expect copied_code(tab) == code and scale_shown(tab) == "Key C, Scale Any note"
}

test "keys choose a scale without moving a selection or letting it go" {
  tab = open_and_select(link_sharp, (0, 8), (3, 8))
  for key in ["k", "e", "down", "enter", "c", "end", "up", "enter", "k", "d", "escape"] {
    tab.press(key)
  }

  expect scale_shown(tab) == "Key E, Scale Minor" and saved_code(tab) == code_sharp
  expect summary(tab) == "Columns 1 to 4, C♯4: 3 tiles and 0 drips."
  expect tab.is_focused(css(".pool"))
}

test "Tab reaches the menus, which leave the page its shortcuts once they've closed" {
  tab = open_and_select(link_sharp, (0, 8), (3, 8))
  tab.focus("Delete")
  for key in ["tab", "down", "g", "enter", "tab", "space", "p", "enter"] { tab.press(key) }
  expect scale_shown(tab) == "Key G, Scale Pentatonic" and saved_code(tab) == code_sharp
  expect summary(tab) != ""
  tab.press("e")
  expect tab.attribute("Erase", "aria-pressed") == "true"
}

// The rows from C4 to B4 whose bare floor hasn't been darkened.
fn light_rows(tab: BrowserTab) -> List<Int> {
  wait(500ms)
  List.filled_by(12, i => 7 + i).filter(row => {
    (x, y) = pixel_of(tab, 10.5, F64(row) + 0.5)
    tab.color_at(css("canvas"), x, y).b > 35
  })
}

test "the floor and the pool's edge show the scale's rows, and old tiles are as bright as ever" {
  set_time_limit(2m)
  tab = open_page(link_sharp)
  expect light_rows(tab).size == 12 and tab.count(css(".pitches i")) == 0
  choose_scale(tab, "G", "Pentatonic")
  expect light_rows(tab) == [9, 11, 14, 16, 18] and brightness_of(tab, 0, 8) == 5
  expect tab.count(css(".pitches i")) == 20 and tab.count(css(".pitches .key")) == 4
  expect [1, 2, 3, 4, 5, 20].map(n => middle_in_pool(tab, css(".pitches i:nth-of-type({n})")).1)
    == [2.5, 4.5, 6.5, 9.5, 11.5, 47.5]
  expect tab.count(css(".pitches i:nth-of-type(5n+1).key")) == 4
  choose_scale(tab, "G", "Any note")
  expect light_rows(tab).size == 12 and tab.count(css(".pitches i")) == 0
}

test "the help explains the scale, and lists its keys" {
  tab = open_page()
  tab.press("?")
  expect ["Keep to a scale", "Choose a scale", "Choose its key"].all(text => tab.is_visible(text))
}
