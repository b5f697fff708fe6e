// A tab's piece outlasts the clearing of the browser's data.
import test_tabs { css }
import ./pieces { link_a, link_b, link_old, title_a, title_b }
import ./visitor {
  clear_saved_piece, clear_texts, copied_code, drag_through, lasting_notices, listed, open_page,
  save_elsewhere, saved_code,
}

with test_tabs

test "the open piece stays when the browser's data is cleared, and the next change saves it" {
  tab = open_page(link_old)
  clear_saved_piece(tab)
  expect tab.is_visible("A4 in columns 1 to 3")
  drag_through(tab, [(3, 16)])
  expect saved_code(tab) == "1.5.z1024e4z2044."
}

test "work that's saved again after a clearing is shared between tabs, and isn't listed" {
  set_time_limit(2m)
  first = open_page(link_b)
  clear_saved_piece(first)
  drag_through(first, [(8, 16)])
  second = open_page()
  drag_through(second, [(9, 16)])
  expect first.is_visible("A4 in columns 1 to 10") and listed(first).is_empty()
}

test "after the browser's data is cleared, a link in another tab doesn't cost this one its piece" {
  set_time_limit(2m)
  first = open_page(link_b)
  clear_saved_piece(first)
  second = open_page(link_a)
  expect first.is_visible("A3 in columns 1 to 64") and listed(second) == [title_b]
}

test "a tab whose piece is replaced after a clearing says where it is, until that's dismissed" {
  set_time_limit(2m)
  first = open_page(link_a)
  clear_texts(first)
  _ = open_page(link_b)
  expect lasting_notices(first)
    == ["Another tab has changed the mosaic. The one that was here is under Open."]
  first.click(css(".toast button"))
  expect lasting_notices(first).is_empty()
  expect "/#{copied_code(first)}" == link_b and listed(first) == [title_a]
}

test "after a clearing, a piece that's replaced and can't be kept can be had back" {
  tab = open_page(link_b)
  clear_saved_piece(tab)
  tab.set_storage_full(true)
  save_elsewhere(tab, "1.8.z3072.")
  expect tab.is_visible(
    "Your mosaic can't be kept. Replace it with the one from another tab anyway?"
  )
  tab.click("Cancel")
  expect tab.is_visible("A4 in columns 1 to 8")
}
