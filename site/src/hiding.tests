// What a selection is hiding when another tab's change lets it go.
import test_tabs { BrowserTab }
import ./visitor {
  drag_through, is_kept, lasting_notices, listed, open_and_select, open_page, saved_code,
}

with test_tabs

// A3 across the pool, and A4 in the first eight columns.
const link_a = "/#2.8..z256e64z2752"
const link_b = "/#2.8..z1024j8z2040"

const notice = "Another tab's change let go of your selection. The mosaic with what it was hiding is kept under Open."

test "overtones that are past the top are kept, as well as the piece that a link replaces" {
  set_time_limit(2m)
  first = open_page(link_a)
  first.click("Lay 448 suggested tiles")
  full = saved_code(first)
  first.click("Select all")
  first.click("Up an octave")
  open_page(link_b).click("Replace")
  expect listed(first) == ["Mosaic of 512 tiles", "Mosaic of 384 tiles"] and is_kept(first, full)
}

test "a piece that's all past the wall is kept, and its tab says so" {
  set_time_limit(2m)
  first = open_page(link_a)
  first.click("Select all")
  first.click("Down an octave")
  if each(true, false) { _ = open_page(link_b) } else { drag_through(open_page(), [(50, 45)]) }
  expect listed(first) == ["Mosaic of 64 tiles"] and is_kept(first, "1.8.z256e64z2752.")
  expect lasting_notices(first) == [notice]
}

test "covered tiles are kept, and nothing is if nothing's hidden" {
  set_time_limit(2m)
  is_covering = each(true, false)
  first = open_and_select("/#2.8..z640e3z61h3z2365", (0, 10), (2, 10))
  first.click(if is_covering { "Up a row" } else { "Down a row" })
  drag_through(open_page(), [(50, 45)])
  if is_covering {
    expect saved_code(first) == "1.8.z704e3z2223ez141."
    expect listed(first) == ["Mosaic of 6 tiles"] and is_kept(first, "1.8.z640e3z61h3z2365.")
  } else {
    expect saved_code(first) == "1.8.z576e3z125h3z2223ez141."
    expect listed(first).is_empty() and lasting_notices(first).is_empty()
  }
}
