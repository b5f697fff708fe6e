// Scheduling drips. The piece that the page opens with has three.
import test_tabs { BrowserTab, css, wait }
import ./visitor {
  brightness_of, copied_code, drag_through, line_slider, open_page, pitches_on_line, pixel_of,
  point_at_spot, saved_code,
}

with test_tabs

fn schedule(tab: BrowserTab) -> Text { tab.texts(css(".schedule")).join("") }

fn count_shown(tab: BrowserTab) -> Text {
  tab.texts(css("[aria-label=Drips] header small")).join("")
}

fn remove_every_drip(tab: BrowserTab) {
  while tab.count(css(".drop")) > 0 { tab.click("Remove this drip") }
}

test "a new drip bends the tones near it, and removing it flattens them again" {
  tab = open_page()
  remove_every_drip(tab)
  expect count_shown(tab) == "0 of 12" and tab.has_text(css("aside"), "The water is still.")
  tab.click("Drip")
  drag_through(tab, [(56, 18)])
  expect schedule(tab) == "Lands on B4 in column 57, as the line reaches column 53."
  expect tab.value(line_slider) == "60"
  expect pitches_on_line(tab)[1..3] != [12.0, 19.0]
  tab.click("Remove this drip")
  expect pitches_on_line(tab)[..3] == [0.0, 12.0, 19.0]
}

test "a press beside a marker chooses its drip without moving it, and a drag moves it" {
  tab = open_page()
  tab.click("Drip")
  drag_through(tab, [(43, 23)])
  expect schedule(tab) == "Lands on E♭5 in column 43, as the line reaches column 31."
  expect tab.is_disabled("Undo")
  drag_through(tab, [(42, 22), (30, 10), (20, 4)])
  expect schedule(tab) == "Lands on A3 in column 21, as the line reaches column 31."

  // `brightness_of` could take a sunlit crest for the dimmest tile.
  tab.click("Still water")
  wait(500ms)
  expect count_shown(tab) == "3 of 12" and brightness_of(tab, 30, 10) == 0
  tab.click("Undo")
  expect tab.is_disabled("Undo") and schedule(tab).contains("column 43")
}

test "a drip is timed by its slider, or by dragging it along the strip" {
  tab = open_page()
  tab.type("When the drip falls", "20")
  expect tab.is_visible("Drip 1 falls at column 20")

  drop = tab.bounding_box("Drip 3 falls at column 53")
  column_width = tab.bounding_box(css(".pool")).width / 64.0
  tab.point_at("Drip 3 falls at column 53", drop.width / 2.0, 10.0)
  tab.pointer_down()
  tab.point_at(css(".lane"), 42.5 * column_width, 10.0)
  tab.pointer_up()
  tab.point_at(css(".lane"), 5.0, 10.0)
  expect schedule(tab) == "Lands on E♭4 in column 60, as the line reaches column 43."
}

test "a drip that's added during play falls at once, and ends still water" {
  tab = open_page()
  tab.click("Still water")
  tab.type("Speed", "3")
  tab.click("Drip")
  point_at_spot(tab, 5, 5)
  tab.type(line_slider, "2")
  tab.click("Play")
  drag_through(tab, [(30, 40)])
  expect schedule(tab) == "Lands on A6 in column 31, as the line reaches column 2."
  expect not tab.is_checked("Still water")
}

test "a thirteenth drip is refused, and dragging on doesn't move another" {
  set_time_limit(2m)
  tab = open_page()
  tab.click("Drip")
  for i in 0..9 { drag_through(tab, [(4 + 3 * i, 40)]) }
  expect count_shown(tab) == "12 of 12"
  drag_through(tab, [(50, 40), (55, 30)])
  expect tab.is_visible("The pool takes 12 drips. Remove one to add another.")
  expect schedule(tab) == "Lands on A6 in column 29, as the line reaches column 25."
}

test "a drip's weight is kept, and Undo can take away the drip that's chosen" {
  tab = open_page()
  tab.click("Drip")
  drag_through(tab, [(30, 40)])
  tab.click("Heavy")
  expect tab.texts(css("[aria-label=Weight] [aria-pressed=true]")) == ["Heavy"]
  tab.click("Undo")
  expect tab.texts(css("[aria-label=Weight] [aria-pressed=true]")) == ["Medium"]
  tab.click("Undo")
  expect count_shown(tab) == "3 of 12" and schedule(tab) == ""
}

test "a drip that's dragged with the keys goes over another, and leaves that one where it was" {
  // The arrow keys start on the first drip.
  tab = open_page("/#1.8.z3072.32-24-1-light_35-24-2-heavy")
  tab.click("Drip")
  tab.focus(css(".pool"))
  for _ in 0..8 { tab.press("shift+right") }
  expect saved_code(tab) == "1.8.z3072.40-24-1-light_35-24-2-heavy"
}

test "a press on the middle of a marker chooses that drip, and not its neighbor" {
  tab = open_page("/#1.8.z3072.32-24-1-light_33-25-2-heavy")
  tab.click("Drip 2")
  drag_through(tab, [(32, 24)])
  expect schedule(tab) == "Lands on F5 in column 33, as the line reaches column 2."
}

// Where a column is on the strip over the pool.
fn along_strip(tab: BrowserTab, column: Int) -> F64 {
  (F64(column) + 0.5) * tab.bounding_box(css(".lane")).width / 64.0
}

test "a drag along the strip ends when the focus leaves, as its release may never come" {
  tab = open_page("/#1.8.z3072.32-24-10-light")
  tab.point_at(css(".lane"), along_strip(tab, 10), 15.0)
  tab.pointer_down()
  tab.point_at(css(".lane"), along_strip(tab, 20), 15.0)
  tab.focus("Play")
  tab.point_at(css(".lane"), along_strip(tab, 30), 15.0)
  expect tab.is_visible("Drip 1 falls at column 21")
  expect saved_code(tab) == "1.8.z3072.32-24-20-light"
}

type Surface = strip | pool
type Interruption = lost_focus | second_finger | canceled_touch

test "wherever a drip is dragged, it stays where its own pointer left it, and is saved" {
  set_time_limit(2m)
  surface = each(Surface.strip, Surface.pool)
  interruption =
    each(Interruption.lost_focus, Interruption.second_finger, Interruption.canceled_touch)

  // The drag is from column 10 to column 20, and begins with the focus on another drip.
  tab = open_page("/#1.8.z3072.10-24-10-light_50-5-50-heavy")
  tab.click("Drip 2 falls at column 51")
  (target, y) = match surface {
    :strip => (css(".lane"), 15.0)
    :pool => (css(".pool"), pixel_of(tab, 0.0, 24.5).1)
  }

  [from, to, beyond] = [10, 20, 30].map(it => along_strip(tab, it)) else panic("there are three")
  if interruption == :lost_focus {
    tab.point_at(target, from, y)
    tab.pointer_down()
    tab.point_at(target, to, y)
    tab.focus("Play")
    tab.point_at(target, beyond, y)
  } else {
    tab.finger_down(target, from, y)
    if interruption == :second_finger {
      tab.finger_down(target, along_strip(tab, 50), y, finger: 2)
      tab.finger_move(target, beyond, y, finger: 2)
      tab.finger_up(finger: 2)
    }

    tab.finger_move(target, to, y)
    if interruption == :canceled_touch { tab.cancel_touch() } else { tab.finger_up() }
  }

  dragged = if surface == :strip { "10-24-20" } else { "20-24-10" }
  expect saved_code(tab) == "1.8.z3072.{dragged}-light_50-5-50-heavy"
}

test "a drag along the strip doesn't pass to another drip when Undo takes its own away" {
  tab = open_page("/#1.8.z3072.32-24-10-light")
  tab.click("Drip")
  drag_through(tab, [(44, 5)])
  tab.point_at(css(".lane"), along_strip(tab, 40), 15.0)
  tab.pointer_down()
  tab.press("ctrl+z")
  point_at_spot(tab, 40, 40)
  tab.pointer_up()
  tab.click("Drip 1")
  tab.point_at(css(".lane"), along_strip(tab, 30), 15.0)
  expect tab.count(css(".drop")) == 1 and tab.is_visible("Drip 1 falls at column 11")
}

// A3 across the pool, with a light, a heavy and a medium drip on it.
const link_d = "/#2.8.10-4-6-light_30-4-26-heavy_50-4-46-medium.z256e64z2752"

test "choosing a drip ends still water, takes up the Drip tool and puts the line in its ripple" {
  tab = open_page(link_d)
  tab.click("Still water")
  expect tab.is_checked("Still water")
  tab.click("Drip 2")
  expect not tab.is_checked("Still water") and tab.attribute("Drip", "aria-pressed") == "true"
  expect tab.value(line_slider) == "34"
}

test "a new drip has the chosen one's weight, and removing a drip chooses the one before" {
  tab = open_page(link_d)
  tab.click("Drip 2")
  drag_through(tab, [(20, 19)])
  expect copied_code(tab)
    == "2.8.10-4-6-light_30-4-26-heavy_50-4-46-medium_20-19-16-heavy.z256e64z2752"
  tab.click("Drip 3")
  tab.click("Remove this drip")
  expect copied_code(tab) == "2.8.10-4-6-light_30-4-26-heavy_20-19-16-heavy.z256e64z2752"
  expect schedule(tab) == "Lands on A3 in column 31, as the line reaches column 27."
}
