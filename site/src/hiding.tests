// What a selection is hiding when another tab's change lets it go.
import test_tabs { BrowserTab, css }
import ./pieces { code_a, link_a, link_b, title_a }
import ./visitor {
  click_times, copied_code, drag_through, is_kept, lasting_notices, line_slider, listed,
  open_and_select, open_page, point_at_spot, save_elsewhere, saved_code, summary,
}

with test_tabs

const notice = "Another tab's change let go of your selection. The mosaic with what it was hiding is kept under Open."

test "overtones that are past the top are kept, as well as the piece that a link replaces" {
  set_time_limit(2m)
  first = open_page(link_a)
  first.click("Lay 448 suggested tiles")
  full = saved_code(first)
  first.click("Select all")
  first.click("Up an octave")
  open_page(link_b).click("Replace")
  expect listed(first).sorted() == ["Mosaic of 384 tiles", "Mosaic of 512 tiles"]
  expect is_kept(first, full)
}

test "a piece that's all past the wall is kept, and its tab says so" {
  set_time_limit(2m)
  first = open_page(link_a)
  first.click("Select all")
  first.click("Down an octave")
  if each(true, false) { _ = open_page(link_b) } else { drag_through(open_page(), [(50, 45)]) }
  expect listed(first) == [title_a] and is_kept(first, code_a)
  expect lasting_notices(first) == [notice]
}

test "covered tiles are kept, and nothing is if nothing's hidden" {
  set_time_limit(2m)
  is_covering = each(true, false)
  first = open_and_select("/#2.8..z640e3z61h3z2365", (0, 10), (2, 10))
  first.click(if is_covering { "Up a row" } else { "Down a row" })
  drag_through(open_page(), [(50, 45)])
  if is_covering {
    expect saved_code(first) == "1.8.z704e3z2223ez141."
    expect listed(first) == ["Mosaic of 6 tiles"] and is_kept(first, "1.8.z640e3z61h3z2365.")
  } else {
    expect saved_code(first) == "1.8.z576e3z125h3z2223ez141."
    expect listed(first).is_empty() and lasting_notices(first).is_empty()
  }
}

test "if the browser won't keep what was hidden, the artist can have it back" {
  tab = open_page(link_a)
  tab.click("Select all")
  tab.click("Down an octave")
  tab.set_storage_full(true)
  save_elsewhere(tab, "1.8.e3z3069.")
  expect tab.has_text(css("dialog"), "you'd lose your 64 tiles")
  tab.click("Cancel")
  tab.click("Replace anyway")
  expect tab.is_visible("A3 in columns 1 to 64") and not tab.is_visible(notice)
}

// C4 in columns 1 to 3, a dimmer C4 in 5 to 7, and a drip that lands on bare floor at the bottom.
const tiles = "z448e3zh3z2617"
const code_unmoved = "1.8.{tiles}.1-0-1-medium"

type Way =
  | drip_past_wall
  | two_moves
  | during_a_drag
  | changes_of_speed
  | repeat
  | paste_and_move
  | paste_past_wall
  | cut_and_paste
  | there_and_back
  | repeat_on_bare_floor

// Begins with columns 1 to 4 selected, up to C4. Returns the pieces that should then be kept.
fn hide(tab: BrowserTab, way: Way) -> List<Text> {
  match way {
    :drip_past_wall => tab.click("Down a row")
    :two_moves => click_times(tab, "Right a column", 2)
    :during_a_drag => {
      point_at_spot(tab, 0, 7)
      tab.pointer_down()
      point_at_spot(tab, 4, 7)
    }
    :changes_of_speed => {
      tab.type("Speed", "9")
      tab.click("Down a row")
      tab.type("Speed", "10")
      open_page().type("Speed", "11")
      return ["1.9.{tiles}.1-0-1-medium"]
    }
    :repeat => tab.click("Repeat")
    :paste_and_move => {
      paste_at(tab, "Copy", 9)
      click_times(tab, "Left a column", 2)
    }
    :paste_past_wall => paste_at(tab, "Copy", 64)
    :cut_and_paste => {
      paste_at(tab, "Cut", 64)
      return ["1.8.z452h3z2617.", code_unmoved]
    }
    :there_and_back => {
      tab.click("Down a row")
      tab.click("Up a row")
      return []
    }
    :repeat_on_bare_floor => {
      tab.click("Up a row")
      tab.click("Repeat")
      return []
    }
  }

  [code_unmoved]
}

fn paste_at(tab: BrowserTab, taken_by: Str, column: Int) {
  tab.click(taken_by)
  tab.type(line_slider, "{column}")
  tab.click("Paste")
}

test "however a selection hides something, the piece from before that is kept exactly" {
  set_time_limit(2m)
  way = Way.all[each(0..Way.all.size)]
  tab = open_and_select("/#{code_unmoved}", (0, 0), (3, 7))
  kept = hide(tab, way)
  save_elsewhere(tab, "1.8.e3z3069.")
  if way == :during_a_drag { tab.pointer_up() }
  expect summary(tab) == "" and listed(tab).size == kept.size
  expect kept.all(code => is_kept(tab, code))
  expect lasting_notices(tab).has(notice) == not kept.is_empty()
}

test "a Cut that's pasted back hides nothing, so nothing is kept, and it can be pasted again" {
  set_time_limit(2m)
  first = open_page(link_a)
  for control in ["Select all", "Cut", "Back to the start", "Paste"] { first.click(control) }
  expect summary(first) != ""
  drag_through(open_page(), [(50, 45)])
  expect copied_code(first) == "2.8..z256e64z2610ez141"
  expect summary(first) == "" and first.is_enabled("Paste")
  expect listed(first).is_empty() and lasting_notices(first).is_empty()
}
