// The pieces that are kept under Open.
import test_tabs { BrowserTab, css, open_blank_tab, wait }
import ./pieces { code_old, link_a, link_b, link_old, title_a, title_b, title_old }
import ./visitor {
  clear_saved_piece, copied_code, drag_through, listed, open_from_menu, open_page, replace_by_link,
  replace_from_menu, save_elsewhere, saved_code,
}

with test_tabs

test "a kept piece outlasts its tab, with its tiles, drips and speed" {
  set_time_limit(2m)
  tab = open_page(link_a)
  tab.click("Drip")
  drag_through(tab, [(20, 9)])
  tab.click("Heavy")
  tab.type("Speed", "16")
  replace_by_link(tab, link_b)
  tab.close()
  later = open_page()
  expect later.is_visible("A4 in columns 1 to 8") and listed(later) == [title_a]
  replace_from_menu(later, title_a)
  expect copied_code(later) == "2.16.20-9-16-heavy.z256e64z2752"
}

type Meanwhile = other_tab | long_session | another_piece | undo_and_redraw | cleared_data

test "replaced work can be brought back, whatever else happens before the page is left" {
  set_time_limit(3m)
  meanwhile = each(
    Meanwhile.other_tab, Meanwhile.long_session, Meanwhile.another_piece, Meanwhile.undo_and_redraw,
    Meanwhile.cleared_data,
  )
  tab = open_page(link_old)
  replace_from_menu(tab, "Empty pool")
  match meanwhile {
    :other_tab => save_elsewhere(tab, "1.8.e64z3008.")
    :long_session => for step in 0..200 { tab.type("Speed", "{3 + step % 2}") }
    :another_piece => {
      drag_through(tab, [(1, 10)])
      replace_from_menu(tab, "Bare tune")
    }
    :undo_and_redraw => {
      tab.click("Undo")
      tab.click("Undo")
      drag_through(tab, [(1, 10)])
    }
    :cleared_data => clear_saved_piece(tab)
  }

  // These two leave an untouched example in the pool, so the page doesn't ask.
  open_from_menu(tab, title_old)
  if meanwhile is not :another_piece | :cleared_data { tab.click("Replace") }
  expect saved_code(tab) == code_old
}

test "only the artist's own pieces are kept under Open, and each just once" {
  set_time_limit(2m)
  tab = open_page(link_old)
  for _ in 0..2 {
    replace_from_menu(tab, "Bare tune")
    open_from_menu(tab, title_old)
  }

  expect listed(tab) == [title_old]
}

test "each piece is listed once, the latest first, and changes to the open one don't touch it" {
  set_time_limit(2m)
  tab = open_page(link_a)
  for link in [link_b, link_a, link_b] { replace_by_link(tab, link) }
  expect listed(tab) == [title_a, title_b]
  tab.click("Erase")
  drag_through(tab, [(7, 16)])
  expect tab.is_visible("A4 in columns 1 to 7") and listed(tab) == [title_a, title_b]
  replace_from_menu(tab, title_b)
  expect tab.is_visible("A4 in columns 1 to 8")
  expect listed(tab) == ["Mosaic of 7 tiles", title_a, title_b]
}

test "pieces that differ only in a glaze, a drip or the speed are each kept" {
  set_time_limit(2m)
  tab = open_page(link_b)
  for code in ["8..z1024e8z2040", "8.1-1-1-light.z1024j8z2040", "9..z1024j8z2040", "8..z3072"] {
    replace_by_link(tab, "/#2.{code}")
  }

  expect listed(tab) == [title_b, title_b, title_b, title_b]
}

test "pieces whose drips are in a different order are each kept" {
  set_time_limit(2m)
  tab = open_page("/#2.8.1-1-1-light_2-2-2-heavy.z1024j8z2040")
  replace_by_link(tab, "/#2.8.2-2-2-heavy_1-1-1-light.z1024j8z2040")
  replace_by_link(tab, link_a)
  expect listed(tab) == [title_b, title_b]
}

test "each kept piece shows when it was last replaced, by the artist's own clock" {
  set_time_limit(2m)
  tab = open_blank_tab()
  tab.set_time_zone("Asia/Tokyo")
  tab.visit(link_a)
  for link in [link_b, link_a, link_b] {
    wait(12h)
    replace_by_link(tab, link)
  }

  tab.click("Open")
  expect tab.texts(css(".kept small"))
    == ["Replaced Mar 3, 2027, 6:00:00 AM", "Replaced Mar 2, 2027, 6:00:00 PM"]
}

fn press_delete_on_last(tab: BrowserTab) {
  tab.press_in("Open", "enter")
  tab.press("end")
  tab.press("enter")
  expect tab.is_visible("Delete the mosaic of 8 tiles?") and tab.is_focused("Cancel")
}

test "a piece is deleted by keys alone, once that's agreed, in every tab and for good" {
  set_time_limit(2m)
  tab = open_page(link_a)
  for link in [link_b, link_a, link_b] { replace_by_link(tab, link) }
  tab.click("Erase")
  drag_through(tab, [(7, 16)])
  second = open_page()
  press_delete_on_last(tab)
  tab.press("enter")
  expect tab.is_focused("Open") and listed(tab) == [title_a, title_b]
  press_delete_on_last(tab)
  tab.press("tab")
  tab.press("enter")
  expect listed(tab) == [title_a] and listed(second) == [title_a]
  tab.reload()
  expect listed(tab) == [title_a] and tab.is_visible("A4 in columns 1 to 7")
}

fn delete(tab: BrowserTab, tiles: Str) {
  tab.click("Open")
  tab.click(css("[aria-label^='Delete the mosaic of {tiles}']"))
  tab.click("Delete")
}

test "deleting the open piece's copy leaves the pool alone, even if the browser is full" {
  set_time_limit(2m)
  tab = open_page(link_a)
  for link in [link_b, link_a] { replace_by_link(tab, link) }
  tab.set_storage_full(true)
  delete(tab, "64 tiles")
  expect listed(tab) == [title_b] and tab.is_visible("A3 in columns 1 to 64")
}

// People's browsers hold files like this one, so it has to go on being read.
fn store_piece_of(tab: BrowserTab, count: Int) {
  code = "1.8.e{count}z{3072 - count}."
  tab.store_file(
    "kept/{code}",
    """
      \{"code":"{code}","tile_count":{count},"replaced_at":"2027-01-01T00:00:00Z","rank":{count}}
      """,
  )
}

test "with 30 pieces listed, the last can be reached, opened and deleted" {
  set_time_limit(3m)
  (width, height) = each((390, 844), (1280, 650))
  tab = open_page()
  tab.resize(width, height)
  for count in 2..=31 { store_piece_of(tab, count) }
  expect listed(tab) == List.filled_by(30, i => "Mosaic of {31 - i} tiles")
  tab.click("Open")
  tab.scroll_by(css("[role=menu]"), 0.0, 5000.0)
  last = tab.bounding_box(css(".kept:last-child"))
  expect last.x >= 0.0 and last.x + last.width <= F64(width)
  expect last.y >= 0.0 and last.y + last.height <= F64(height)
  tab.click(css("[role=menuitem]", showing: "Mosaic of 2 tiles"))
  expect copied_code(tab) == "2.8..e2z3070"
  delete(tab, "2 tiles")
  expect listed(tab) == List.filled_by(29, i => "Mosaic of {31 - i} tiles")
}

test "the older piece that a tab's own refused save left behind isn't listed" {
  tab = open_page(link_b)
  tab.set_storage_full(true)
  drag_through(tab, [(8, 16)])
  tab.set_storage_full(false)
  replace_from_menu(tab, "Empty pool")
  expect listed(tab) == ["Mosaic of 9 tiles"]
}
