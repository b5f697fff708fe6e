// Another tab's change never costs the artist their work.
import test_tabs { BrowserTab, css, wait }
import ./visitor { copied_code, drag_through, listed, open_page, saved_code }

with test_tabs

// A3 across the pool.
const link_a = "/#2.8..z256e64z2752"

fn is_kept(tab: BrowserTab, code: Str) -> Bool { tab.stored_file("kept/{code}") is not none }

// What the tab still says a minute later, since it may not be looked at sooner.
fn lasting_notices(tab: BrowserTab) -> List<Text> {
  wait(1m)
  tab.texts(css(".toast span"))
}

const piece_106 = "1.8.z256e64z896e41z1673ez141."
const piece_128 = "1.8.z256e64z320e64z2368."

// The first tab has 105 tiles that it couldn't save, and the second has saved `piece_128` since.
fn part_ways() -> (BrowserTab, BrowserTab) {
  first = open_page(link_a)
  second = open_page()
  first.set_storage_full(true)
  drag_through(first, [(0, 19), (40, 19)])
  expect first.has_text(css("body"), "couldn't be saved")
  first.set_storage_full(false)
  drag_through(second, [(0, 10), (63, 10)])
  wait(2s)
  (first, second)
}

test "a tab whose save was once refused keeps what another has saved since, and says so" {
  set_time_limit(2m)
  (first, second) = part_ways()
  drag_through(first, [(50, 45)])
  expect lasting_notices(first)
    == ["Another tab had saved a different mosaic. That one, of 128 tiles, is kept under Open."]
  first.reload()
  for tab in [first, second] {
    expect copied_code(tab) == "2.8..z256e64z896e41z1673ez141"
    expect listed(tab) == ["Mosaic of 128 tiles"] and is_kept(tab, piece_128)
  }
}

test "if that can't be kept, it's saved over only if the artist agrees" {
  set_time_limit(2m)
  agrees = each(true, false)
  (first, _) = part_ways()
  first.set_storage_full(true)
  drag_through(first, [(50, 45)])
  expect first.has_text(css("dialog"), "you'd lose your 128 tiles")
  first.set_storage_full(false)
  first.click(if agrees { "Replace anyway" } else { "Cancel" })
  expect saved_code(first) == if agrees { piece_106 } else { piece_128 }
  expect first.is_visible("This tab's changes aren't saved.") == not agrees
}
