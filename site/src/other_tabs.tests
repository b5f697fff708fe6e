// Tabs share the open piece, and one's change never costs the artist their work in another.
import test_tabs { BrowserTab, css, wait }
import ./pieces { code_old, link_a, link_b, link_old, title_a, title_b, title_old }
import ./rules/mosaic { Mosaic }
import ./rules/piece { Piece }
import ./rules/piece_code
import ./visitor {
  brightness_of, clear_texts, copied_code, drag_through, is_kept, lasting_notices, listed,
  open_page, replace_from_menu, save_elsewhere, saved_code,
}

with test_tabs

test "two tabs work on one piece, and Undo in one can't erase the other's tiles" {
  set_time_limit(2m)
  first = open_page()
  second = open_page()
  drag_through(first, [(1, 10)])
  drag_through(second, [(2, 10)])
  expect brightness_of(first, 2, 10) == 5 and brightness_of(second, 1, 10) == 5
  expect first.is_disabled("Undo") and second.is_enabled("Undo")
}

test "hearing a link in a second tab leaves the artist's work under Open in the first" {
  set_time_limit(2m)
  first = open_page(link_a)
  expect listed(first).is_empty()
  second = open_page(link_b)
  expect second.is_visible("Yours will be kept under Open, in this browser, until you delete it.")
  second.click("Replace")
  second.close()
  expect first.is_visible("A4 in columns 1 to 8") and listed(first) == [title_a]
  replace_from_menu(first, title_a)
  expect first.is_visible("A3 in columns 1 to 64")
}

test "work that was replaced can be brought back, even after a change in another tab" {
  set_time_limit(2m)
  first = open_page(link_old)
  second = open_page()
  replace_from_menu(second, "Empty pool")
  first.type("Speed", "9")
  replace_from_menu(second, title_old)
  expect second.is_visible("A4 in columns 1 to 3")
}

test "a tab that has missed another's work asks before it replaces that, and Undo brings it back" {
  tab = open_page()
  save_elsewhere(tab, code_old, is_heard: false)
  replace_from_menu(tab, "Empty pool")
  tab.click("Undo")
  expect tab.is_visible("A4 in columns 1 to 3")
}

test "what another tab adds while the page is asking is kept too, even if this one missed it" {
  set_time_limit(2m)
  is_heard = each(true, false)
  tab = open_page(link_a)
  tab.visit(link_b)
  save_elsewhere(tab, "1.8.z256e65z2751.", is_heard)
  tab.click("Replace")
  if not is_heard { tab.click("Replace") }
  expect tab.is_visible("A4 in columns 1 to 8") and listed(tab)[0] == "Mosaic of 65 tiles"
}

test "when two tabs are both asking, each keeps the piece that it replaces" {
  set_time_limit(2m)
  first = open_page(link_a)
  second = open_page(link_b)
  first.visit("/#2.8..e3z3069")
  second.click("Replace")
  first.click("Replace")
  for tab in [first, second] {
    expect tab.is_visible("F3 in columns 1 to 3") and listed(tab) == [title_b, title_a]
  }
}

test "when a refused save has left two tabs with different pieces, an opening keeps both" {
  set_time_limit(2m)
  first = open_page(link_b)
  first.set_storage_full(true)
  drag_through(first, [(8, 16)])
  first.set_storage_full(false)
  second = open_page(link_a)
  second.click("Replace")
  expect first.is_visible("A4 in columns 1 to 9")
  replace_from_menu(first, "Empty pool")
  expect listed(second) == [title_a, "Mosaic of 9 tiles", title_b]
}

const code_106 = "1.8.z256e64z896e41z1673ez141."
const code_128 = "1.8.z256e64z320e64z2368."

// The first tab has 105 tiles that it couldn't save, and the second has saved `code_128` since.
fn part_ways() -> (BrowserTab, BrowserTab) {
  first = open_page(link_a)
  second = open_page()
  first.set_storage_full(true)
  drag_through(first, [(0, 19), (40, 19)])
  expect first.has_text(css("body"), "couldn't be saved")
  first.set_storage_full(false)
  drag_through(second, [(0, 10), (63, 10)])
  wait(2s)
  (first, second)
}

test "a tab whose save was once refused keeps what another has saved since, and says so" {
  set_time_limit(2m)
  (first, second) = part_ways()
  drag_through(first, [(50, 45)])
  expect lasting_notices(first)
    == ["Another tab had saved a different mosaic. That one, of 128 tiles, is kept under Open."]
  first.reload()
  for tab in [first, second] {
    expect copied_code(tab) == "2.8..z256e64z896e41z1673ez141"
    expect listed(tab) == ["Mosaic of 128 tiles"] and is_kept(tab, code_128)
  }
}

test "another tab's piece that can't be kept is saved over only if the artist agrees" {
  set_time_limit(2m)
  agrees = each(true, false)
  (first, _) = part_ways()
  first.set_storage_full(true)
  drag_through(first, [(50, 45)])
  expect first.has_text(css("dialog"), "you'd lose your 128 tiles")
  first.set_storage_full(false)
  first.click(if agrees { "Replace anyway" } else { "Cancel" })
  expect saved_code(first) == if agrees { code_106 } else { code_128 }
  expect first.is_visible("This tab's changes aren't saved.") == not agrees
}

test "a tab that slept through ordinary changes keeps nothing, even of a piece saved long ago" {
  set_time_limit(2m)
  first = open_page(link_a)
  if each(true, false) {
    first.store(:local, "lineage", none)
    first.reload()
  }

  save_elsewhere(first, code_128, is_heard: false)
  drag_through(open_page(), [(50, 45)])
  expect piece_in(first).mosaic.tile_count() == 129 and listed(first).is_empty()
}

fn piece_in(tab: BrowserTab) -> Piece {
  piece_code.parse(copied_code(tab)) else panic("a copied link can be read")
}

fn has_tiles_of(later: Piece, earlier: Piece) -> Bool {
  later.mosaic == Mosaic.of(spot => earlier.mosaic.tile_at(spot) else later.mosaic.tile_at(spot))
}

type Clearing = not_cleared | heard | unheard
type Change = tile | refused_tile | link

// Each `number` makes a change of its own.
fn make_change(tab: BrowserTab, change: Change, number: Int) {
  if change == :link {
    tab.visit("/#2.8..z{number + 1}jz{3070 - number}")
    if tab.is_visible("Replace") { tab.click("Replace") }
    return
  }

  tab.set_storage_full(change == :refused_tile)
  drag_through(tab, [(number, 47)])
  if tab.is_visible("Replace anyway") { tab.press("escape") }
  tab.set_storage_full(false)
}

test "whatever two tabs do, each one's tiles stay in its pool or go under Open" {
  set_time_limit(3m)
  clearing = each(Clearing.not_cleared, Clearing.heard, Clearing.unheard)
  turns = [
    (0, each(Change.tile, Change.refused_tile)),
    (1, each(Change.tile, Change.refused_tile, Change.link)),
    (0, Change.tile),
    (1, Change.link),
  ]
  var tabs: List<BrowserTab> = [open_page(link_a)]
  var pieces = List<Piece>(), seen = List<Piece>()
  for number, (actor, change) in turns {
    if actor == tabs.size {
      if clearing != :not_cleared { clear_texts(tabs[0], is_heard: clearing == :heard) }
      tabs.push(open_page())
    }

    make_change(tabs[actor], change, number)
    before = replace(edit pieces, tabs.map(piece_in))
    seen.extend(before)
    kept = seen.filter(it => is_kept(tabs[0], piece_code.write(it)))
    for index, piece in before {
      expect has_tiles_of(pieces[index], piece) or kept.any(it => has_tiles_of(it, piece))
    }
  }
}
