// Opening another piece, and what the page asks before it replaces the artist's own.
import test_tabs { css }
import ./pieces { link_a, link_b, title_a, title_b }
import ./visitor {
  brightness_of, drag_through, listed, open_from_menu, open_page, replace_by_link,
  replace_from_menu,
}

with test_tabs

test "one example replaces another without a question" {
  tab = open_page()
  open_from_menu(tab, "Five vowels")
  expect tab.texts(css(".notes button")) == ["F3", "A3", "C4", "A3", "G3", "F3"]
  open_from_menu(tab, "Empty pool")
  expect tab.count(css(".notes button, .drop, .scanner circle")) == 0
}

test "the artist's own work is replaced only if they agree, and Undo brings it back" {
  set_time_limit(2m)
  tab = open_page()
  drag_through(tab, [(1, 10)])
  open_from_menu(tab, "Empty pool")
  tab.click("Cancel")
  expect brightness_of(tab, 1, 10) == 5
  replace_from_menu(tab, "Empty pool")
  expect brightness_of(tab, 1, 10) == 0
  tab.click("Undo")
  expect brightness_of(tab, 1, 10) == 5
}

test "nothing is listed under Open if the artist cancels an opening" {
  tab = open_page(link_a)
  tab.visit(link_b)
  tab.click("Cancel")
  expect listed(tab).is_empty() and tab.is_visible("A3 in columns 1 to 64")
}

const cannot_keep = "Your mosaic can't be kept. Replace it with the one in this link anyway?"

test "if the browser won't store the piece, it's replaced only if the artist agrees to that" {
  set_time_limit(2m)
  (answer, note) =
    each(("Cancel", "A3 in columns 1 to 64"), ("Replace anyway", "A4 in columns 1 to 8"))
  tab = open_page(link_a)
  tab.set_storage_full(true)
  tab.visit(link_b)
  expect tab.is_visible(cannot_keep)
  tab.click(answer)
  expect tab.is_visible(note) and listed(tab).is_empty()
}

test "if the browser fills up during the question, the page asks again before it loses the piece" {
  tab = open_page(link_a)
  tab.visit(link_b)
  tab.set_storage_full(true)
  tab.click("Replace")
  expect tab.is_visible(cannot_keep)
  tab.click("Cancel")
  expect tab.is_visible("A3 in columns 1 to 64") and listed(tab).is_empty()
}

test "changes that the browser wouldn't save are still there after a Cancel" {
  tab = open_page(link_b)
  tab.set_storage_full(true)
  drag_through(tab, [(8, 16)])
  open_from_menu(tab, "Empty pool")
  expect tab.has_text(css("dialog"), "you'd lose your 9 tiles")
  tab.click("Cancel")
  expect tab.is_visible("A4 in columns 1 to 9")
}

test "a piece that's listed already is safe, however full the browser is" {
  set_time_limit(2m)
  tab = open_page(link_a)
  for link in [link_b, link_a] { replace_by_link(tab, link) }
  tab.set_storage_full(true)
  replace_from_menu(tab, title_b)
  expect tab.is_visible("A4 in columns 1 to 8") and listed(tab) == [title_b, title_a]
}
