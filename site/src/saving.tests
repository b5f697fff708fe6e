// Saving the open piece, in one tab.
import test_tabs { css, wait }
import ./pieces { code_old }
import ./visitor { brightness_of, drag_through, line_slider, open_page, save_elsewhere, saved_code }

with test_tabs

test "tiles, drips and speed outlast a reload, and what was undone stays undone" {
  tab = open_page()
  tab.type("Speed", "11")
  tab.click("Remove this drip")
  drag_through(tab, [(1, 10)])
  drag_through(tab, [(2, 10)])
  tab.click("Undo")
  tab.reload()
  expect tab.value("Speed") == "11" and tab.count(css(".drop")) == 2
  expect brightness_of(tab, 1, 10) == 5 and brightness_of(tab, 2, 10) == 0
}

test "ripples never alter the stored tiles" {
  set_time_limit(2m)
  tab = open_page()
  tab.type("Speed", "16")
  drag_through(tab, [(1, 10)])
  tiles = saved_code(tab).split('.').list()
  tab.set_frame_rate(4)
  tab.click("Play")
  wait(4s)
  tab.click("Heavy")
  tab.click("Pause")
  tab.type(line_slider, "40")
  tab.type("When the drip falls", "30")
  expect tiles is [_, _, before, old_drips]
    and saved_code(tab).split('.').list() is [_, _, after, new_drips]
    and after == before
    and new_drips != old_drips
}

test "a saved piece that can't be read is set aside, and not lost" {
  tab = open_page()
  save_elsewhere(tab, "2.from a later version")
  tab.reload()
  drag_through(tab, [(1, 10)])
  expect brightness_of(tab, 0, 0) == 5
  expect tab.stored(:unsent, "piece.unread") == "2.from a later version"
}

test "a piece that an earlier version of the page saved is opened, until there's a newer one" {
  tab = open_page()
  tab.store(:local, "piece", code_old)
  tab.reload()
  expect tab.is_visible("A4 in columns 1 to 3")
  drag_through(tab, [(3, 16)])
  tab.reload()
  expect tab.is_visible("A4 in columns 1 to 4")
}
