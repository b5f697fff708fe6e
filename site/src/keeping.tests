// The pieces that are kept under Open.
import test_tabs { BrowserTab, css, open_blank_tab, wait }
import ./pieces { link_a, link_b, title_a, title_b }
import ./visitor {
  clear_saved_piece, copied_code, drag_through, listed, open_from_menu, open_page, replace_by_link,
  replace_from_menu, save_elsewhere,
}

with test_tabs

test "hearing a link in a second tab leaves the artist's work under Open in the first" {
  set_time_limit(2m)
  first = open_page(link_a)
  expect listed(first).is_empty()
  second = open_page(link_b)
  expect second.is_visible("Yours will be kept under Open, in this browser, until you delete it.")
  second.click("Replace")
  second.close()
  expect first.is_visible("A4 in columns 1 to 8") and listed(first) == [title_a]
  replace_from_menu(first, title_a)
  expect first.is_visible("A3 in columns 1 to 64")
}

test "nothing is listed if the artist cancels" {
  tab = open_page(link_a)
  tab.visit(link_b)
  tab.click("Cancel")
  expect listed(tab).is_empty() and tab.is_visible("A3 in columns 1 to 64")
}

test "a kept piece outlasts its tab, with its tiles, drips and speed" {
  set_time_limit(2m)
  tab = open_page(link_a)
  tab.click("Drip")
  drag_through(tab, [(20, 9)])
  tab.click("Heavy")
  tab.type("Speed", "16")
  replace_by_link(tab, link_b)
  tab.close()
  later = open_page()
  expect later.is_visible("A4 in columns 1 to 8") and listed(later) == [title_a]
  replace_from_menu(later, title_a)
  expect copied_code(later) == "2.16.20-9-16-heavy.z256e64z2752"
}

test "each piece is listed once, the latest first, and changes to the open one don't touch it" {
  set_time_limit(2m)
  tab = open_page(link_a)
  for link in [link_b, link_a, link_b] { replace_by_link(tab, link) }
  expect listed(tab) == [title_a, title_b]
  tab.click("Erase")
  drag_through(tab, [(7, 16)])
  expect tab.is_visible("A4 in columns 1 to 7") and listed(tab) == [title_a, title_b]
  replace_from_menu(tab, title_b)
  expect tab.is_visible("A4 in columns 1 to 8")
  expect listed(tab) == ["Mosaic of 7 tiles", title_a, title_b]
}

test "pieces that differ only in a glaze, a drip or the speed are each kept" {
  set_time_limit(2m)
  tab = open_page(link_b)
  for code in ["8..z1024e8z2040", "8.1-1-1-light.z1024j8z2040", "9..z1024j8z2040", "8..z3072"] {
    replace_by_link(tab, "/#2.{code}")
  }

  expect listed(tab) == [title_b, title_b, title_b, title_b]
}

test "pieces whose drips are in a different order are each kept" {
  set_time_limit(2m)
  tab = open_page("/#2.8.1-1-1-light_2-2-2-heavy.z1024j8z2040")
  replace_by_link(tab, "/#2.8.2-2-2-heavy_1-1-1-light.z1024j8z2040")
  replace_by_link(tab, link_a)
  expect listed(tab) == [title_b, title_b]
}

test "each shows when it was last replaced, by the artist's own clock" {
  set_time_limit(2m)
  tab = open_blank_tab()
  tab.set_time_zone("Asia/Tokyo")
  tab.visit(link_a)
  for link in [link_b, link_a, link_b] {
    wait(12h)
    replace_by_link(tab, link)
  }

  tab.click("Open")
  expect tab.texts(css(".kept small"))
    == ["Replaced Mar 3, 2027, 6:00:00 AM", "Replaced Mar 2, 2027, 6:00:00 PM"]
}

const cannot_keep = "Your mosaic can't be kept. Replace it with the one in this link anyway?"

test "if the browser won't store the piece, it's replaced only if the artist agrees to that" {
  set_time_limit(2m)
  (answer, note) =
    each(("Cancel", "A3 in columns 1 to 64"), ("Replace anyway", "A4 in columns 1 to 8"))
  tab = open_page(link_a)
  tab.set_storage_full(true)
  tab.visit(link_b)
  expect tab.is_visible(cannot_keep)
  tab.click(answer)
  expect tab.is_visible(note) and listed(tab).is_empty()
}

test "and so it is if the browser fills up while the page is asking" {
  tab = open_page(link_a)
  tab.visit(link_b)
  tab.set_storage_full(true)
  tab.click("Replace")
  expect tab.is_visible(cannot_keep)
  tab.click("Cancel")
  expect tab.is_visible("A3 in columns 1 to 64") and listed(tab).is_empty()
}

test "changes that the browser wouldn't save are still there after a Cancel" {
  tab = open_page(link_b)
  tab.set_storage_full(true)
  drag_through(tab, [(8, 16)])
  open_from_menu(tab, "Empty pool")
  expect tab.has_text(css("dialog"), "you'd lose your 9 tiles")
  tab.click("Cancel")
  expect tab.is_visible("A4 in columns 1 to 9")
}

test "a piece that's listed already is safe, however full the browser is" {
  set_time_limit(2m)
  tab = open_page(link_a)
  for link in [link_b, link_a] { replace_by_link(tab, link) }
  tab.set_storage_full(true)
  replace_from_menu(tab, title_b)
  expect tab.is_visible("A4 in columns 1 to 8") and listed(tab) == [title_b, title_a]
}

test "what another tab adds while the page is asking is kept too, even if this one missed it" {
  set_time_limit(2m)
  is_heard = each(true, false)
  tab = open_page(link_a)
  tab.visit(link_b)
  save_elsewhere(tab, "1.8.z256e65z2751.", is_heard)
  tab.click("Replace")
  if not is_heard { tab.click("Replace") }
  expect tab.is_visible("A4 in columns 1 to 8") and listed(tab)[0] == "Mosaic of 65 tiles"
}

test "when two tabs are both asking, each keeps the piece that it replaces" {
  set_time_limit(2m)
  first = open_page(link_a)
  second = open_page(link_b)
  first.visit("/#2.8..e3z3069")
  second.click("Replace")
  first.click("Replace")
  for tab in [first, second] {
    expect tab.is_visible("F3 in columns 1 to 3") and listed(tab) == [title_b, title_a]
  }
}

fn press_delete_on_last(tab: BrowserTab) {
  tab.press_in("Open", "enter")
  tab.press("end")
  tab.press("enter")
  expect tab.is_visible("Delete the mosaic of 8 tiles?") and tab.is_focused("Cancel")
}

test "a piece is deleted by keys alone, once that's agreed, in every tab and for good" {
  set_time_limit(2m)
  tab = open_page(link_a)
  for link in [link_b, link_a, link_b] { replace_by_link(tab, link) }
  tab.click("Erase")
  drag_through(tab, [(7, 16)])
  second = open_page()
  press_delete_on_last(tab)
  tab.press("enter")
  expect tab.is_focused("Open") and listed(tab) == [title_a, title_b]
  press_delete_on_last(tab)
  tab.press("tab")
  tab.press("enter")
  expect listed(tab) == [title_a] and listed(second) == [title_a]
  tab.reload()
  expect listed(tab) == [title_a] and tab.is_visible("A4 in columns 1 to 7")
}

fn delete(tab: BrowserTab, tiles: Str) {
  tab.click("Open")
  tab.click(css("[aria-label^='Delete the mosaic of {tiles}']"))
  tab.click("Delete")
}

test "deleting the open piece's copy leaves the pool alone, even if the browser is full" {
  set_time_limit(2m)
  tab = open_page(link_a)
  for link in [link_b, link_a] { replace_by_link(tab, link) }
  tab.set_storage_full(true)
  delete(tab, "64 tiles")
  expect listed(tab) == [title_b] and tab.is_visible("A3 in columns 1 to 64")
}

// People's browsers hold files like this one, so it has to go on being read.
fn store_piece_of(tab: BrowserTab, count: Int) {
  code = "1.8.e{count}z{3072 - count}."
  tab.store_file(
    "kept/{code}",
    """
      \{"code":"{code}","tile_count":{count},"replaced_at":"2027-01-01T00:00:00Z","rank":{count}}
      """,
  )
}

test "with 30 pieces listed, the last can be reached, opened and deleted" {
  set_time_limit(3m)
  (width, height) = each((390, 844), (1280, 650))
  tab = open_page()
  tab.resize(width, height)
  for count in 2..=31 { store_piece_of(tab, count) }
  expect listed(tab) == List.filled_by(30, i => "Mosaic of {31 - i} tiles")
  tab.click("Open")
  tab.scroll_by(css("[role=menu]"), 0.0, 5000.0)
  last = tab.bounding_box(css(".kept:last-child"))
  expect last.x >= 0.0 and last.x + last.width <= F64(width)
  expect last.y >= 0.0 and last.y + last.height <= F64(height)
  tab.click(css("[role=menuitem]", showing: "Mosaic of 2 tiles"))
  expect copied_code(tab) == "2.8..e2z3070"
  delete(tab, "2 tiles")
  expect listed(tab) == List.filled_by(29, i => "Mosaic of {31 - i} tiles")
}

test "after the browser's data is cleared, a link in another tab doesn't cost this one its piece" {
  set_time_limit(2m)
  first = open_page(link_b)
  clear_saved_piece(first)
  second = open_page(link_a)
  expect first.is_visible("A3 in columns 1 to 64") and listed(second) == [title_b]
}

test "and if the browser won't keep that piece, the artist can have it back" {
  tab = open_page(link_b)
  clear_saved_piece(tab)
  tab.set_storage_full(true)
  save_elsewhere(tab, "1.8.z3072.")
  expect tab.is_visible(
    "Your mosaic can't be kept. Replace it with the one from another tab anyway?"
  )
  tab.click("Cancel")
  expect tab.is_visible("A4 in columns 1 to 8")
}

test "when a refused save has left two tabs with different pieces, an opening keeps both" {
  set_time_limit(2m)
  first = open_page(link_b)
  first.set_storage_full(true)
  drag_through(first, [(8, 16)])
  first.set_storage_full(false)
  second = open_page(link_a)
  second.click("Replace")
  expect first.is_visible("A4 in columns 1 to 9")
  replace_from_menu(first, "Empty pool")
  expect listed(second) == [title_a, "Mosaic of 9 tiles", title_b]
}

test "but in one tab, the older piece that a refused save left behind isn't listed" {
  tab = open_page(link_b)
  tab.set_storage_full(true)
  drag_through(tab, [(8, 16)])
  tab.set_storage_full(false)
  replace_from_menu(tab, "Empty pool")
  expect listed(tab) == ["Mosaic of 9 tiles"]
}

test "work that's shared between tabs isn't listed, once it's being saved again" {
  set_time_limit(2m)
  first = open_page(link_b)
  clear_saved_piece(first)
  drag_through(first, [(8, 16)])
  second = open_page()
  drag_through(second, [(9, 16)])
  expect first.is_visible("A4 in columns 1 to 10") and listed(first).is_empty()
}
