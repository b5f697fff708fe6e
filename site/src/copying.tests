// Delete, Cut, Copy, Paste and Repeat.
import test_tabs { BrowserTab, css, wait }
import ./pieces { code_phrase, link_phrase }
import ./visitor {
  click_times, drag_through, line_slider, notes_of, open_and_select, open_page, open_phrase,
  replace_from_menu, row_seen, saved_code, summary,
}

with test_tabs

// Each has the column and row where it lands, the column where it falls and its weight, from 0.
fn saved_drips(tab: BrowserTab) -> List<Text> {
  (_, drips) = saved_code(tab).cut_last('.')
  (drips else "").split('_').list().filter(it => it != "").map(it => "{it}")
}

fn whole_piece(tab: BrowserTab) -> Text {
  tab.click("Select all")
  (_, counts) = summary(tab).cut_text(": ")
  counts else ""
}

test "Repeat fills the pool with a phrase and its drips, and then does nothing" {
  set_time_limit(2m)
  tab = open_phrase()
  click_times(tab, "Repeat", 3)
  expect saved_code(tab)
    == "1.8.z448e3z5e3z5e3z5e3z233h3z5h3z5h3z5h3z2337.5-11-1-medium_13-11-9-medium_21-11-17-medium_29-11-25-medium"
  expect summary(tab) == "Columns 25 to 32, C4 to E4: 6 tiles and 1 drip."
    and tab.is_disabled("Paste")
  click_times(tab, "Repeat", 4)
  full = saved_code(tab)
  tab.click("Repeat")
  expect saved_code(tab) == full
    and summary(tab) == "Columns 57 to 64, C4 to E4: 6 tiles and 1 drip."
  expect whole_piece(tab) == "48 tiles and 8 drips."
  click_times(tab, "Undo", 7)
  expect saved_code(tab) == code_phrase
}

test "with the switch off, Repeat copies only the tiles" {
  tab = open_page(link_phrase)
  tab.click("Select")
  tab.click("With drips")
  drag_through(tab, [(7, 11), (0, 7)])
  click_times(tab, "Repeat", 3)
  expect saved_code(tab) == "1.8.z448e3z5e3z5e3z5e3z233h3z5h3z5h3z5h3z2337.5-11-1-medium"
  expect tab.count(css(".toast")) == 0
}

test "Cut and Delete uncover what was beneath and let go, but only Cut copies" {
  set_time_limit(2m)
  tab = open_and_select(link_phrase, (4, 11), (7, 11))
  drag_through(tab, [(5, 11), (1, 7)])
  expect saved_code(tab) == "1.8.z448h3z2621.1-7-61-medium"
  button = each("Cut", "Delete")
  tab.click(button)
  expect saved_code(tab) == "1.8.z448e3z2621." and summary(tab) == ""
  expect tab.is_enabled("Paste") == (button == "Cut")
  click_times(tab, "Undo", 2)
  expect saved_code(tab) == code_phrase
}

test "a copy is pasted at the line into other pieces, without drips that have no room" {
  set_time_limit(3m)
  tab = open_phrase()
  tab.click("Copy")
  replace_from_menu(tab, "Empty pool")
  tab.click("Tile")
  tab.type(line_slider, "33")
  tab.click("Paste")
  expect notes_of(tab) == ["C4 in columns 33 to 35", "E4 in columns 37 to 39"]
  expect saved_code(tab) == "1.8.z480e3z257h3z2329.37-11-33-medium"
  expect tab.attribute("Select", "aria-pressed") == "true"

  replace_from_menu(tab, "Rain on a chord")
  (rain, drips) = (saved_code(tab), saved_drips(tab))
  tab.click("Paste")
  expect drips.size == 12 and saved_drips(tab) == drips
  wait(500ms)
  expect row_seen(tab, 7, 0, 3) == [5, 5, 5] and row_seen(tab, 11, 4, 7) == [3, 3, 3]
  expect summary(tab) == "Columns 1 to 8, C4 to E4: 6 tiles and 0 drips."
  expect tab.is_visible("The copy's drip was left out, since the pool takes 12 drips.")
  tab.click("Delete")
  expect saved_code(tab) == rain
  tab.reload()
  expect tab.is_disabled("Paste")
}

test "Copy takes what's past a wall, and Repeat leaves the copy alone" {
  set_time_limit(2m)
  tab = open_and_select(link_phrase, (4, 11), (7, 11))
  drag_through(tab, [(7, 11), (1, 12)])
  tab.click("Copy")
  tab.click("Up a row")
  tab.click("Repeat")
  expect saved_code(tab) == "1.8.z448e3z381hzh3z2235.3-13-63-medium"
  tab.type(line_slider, "64")
  tab.click("Paste")
  expect summary(tab) == "Column 64, F4: 3 tiles and 1 drip. 2 tiles and 1 drip are past the wall."
  click_times(tab, "Left a column", 2)
  expect saved_code(tab) == "1.8.z448e3z378h4zh3z2235.3-13-63-medium_62-12-58-medium"
}

test "a copy that's pasted on its original isn't a step, and moves off it" {
  set_time_limit(2m)
  tab = open_phrase()
  tab.click("Copy")
  tab.click("With drips")
  tab.click("Paste")
  expect tab.is_visible("The copy's drip was left out, since With drips is off.")
  tab.click("Up a row")
  expect saved_code(tab) == "1.8.z448e3z61e3z193h3z61h3z2297.5-11-1-medium"
  click_times(tab, "Undo", 2)
  expect tab.is_disabled("Undo")
}
