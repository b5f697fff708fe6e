// What's heard and seen when a drip lands on a flat tone.
import test_tabs { BrowserTab, css, wait }
import ./rules/ear { warble_heard }
import ./visitor {
  brightness_seen, copied_code, download_samples, drag_through, line_slider, notes_of,
  open_from_menu, open_page, pitches_on_line, point_at_spot,
}

with test_tabs

// At speed 8.
const samples_a_lap = 8 * 22_050

// A4 in every column, and a drip that lands on it in column 25 and falls at column 21.
const held_a4 = "1.8.z1024e64z1984."
const dripped_on = "{held_a4}24-16-20"
const medium_drip_link = "2.8.24-16-20-medium.z1024e64z1984"

test "a click on a held tone makes it warble, once the drip has fallen" {
  set_time_limit(2m)
  tab = open_page()
  open_from_menu(tab, "Empty pool")
  tab.click("Hold")
  drag_through(tab, [(0, 16), (63, 16)])
  tab.click("Drip")
  drag_through(tab, [(24, 16)])
  expect copied_code(tab) == medium_drip_link

  samples = download_samples(tab)
  fall = samples_a_lap * 20 / 64
  before = warble_heard(samples[..fall], 440.0)
  after = warble_heard(samples[fall..samples_a_lap], 440.0)
  expect -0.5 < before.flattest and before.sharpest < 0.5
  expect after.swing() >= 60.0
  expect after.goes_both_ways()
}

// This looks a little to each side too, since the line may be over the grout between two tiles.
fn is_stripe_seen(tab: BrowserTab, column: Int, pitch: F64) -> Bool {
  [0.5, 0.3, 0.7].any(part => brightness_seen(tab, F64(column) + part, pitch + 0.5) == 5)
}

test "the stripe waves up and down under the line, and the bead rides on it" {
  set_time_limit(2m)
  tab = open_page("/#{dripped_on}-heavy")
  var pitches = List<F64>()
  for column in 24..40 {
    tab.type(line_slider, "{column + 1}")
    [pitch] = pitches_on_line(tab) else panic("there's one bead")
    expect is_stripe_seen(tab, column, pitch)
    expect not is_stripe_seen(tab, column, pitch + 1.5)
    expect not is_stripe_seen(tab, column, pitch - 1.5)
    pitches.push(pitch)
  }

  // A straight stripe reaches less than half a row each way.
  expect pitches.any(pitch => pitch > 16.5) and pitches.any(pitch => pitch < 15.5)
}

// How far across the pool the line is drawn, in tiles.
fn place_of_line(tab: BrowserTab) -> F64 {
  transform = tab.attribute(css(".scanner"), "transform") else panic("the line has a place")
  transform.strip_prefix("translate(")?.strip_suffix(" 0)")?.to_float() else panic("it's a number")
}

test "the bead rides on the stripe during play too" {
  set_time_limit(2m)
  tab = open_page("/#{dripped_on}-heavy")
  tab.type(line_slider, "24")
  tab.click("Play")
  var pitches = List<F64>()
  for _ in 0..12 {
    wait(100ms)
    [pitch] = pitches_on_line(tab) else panic("there's one bead")
    across = place_of_line(tab)
    expect [0.0, -0.2, 0.2].any(aside => brightness_seen(tab, across + aside, pitch + 0.5) == 5)
    pitches.push(pitch)
  }

  expect pitches.any(pitch => pitch > 16.5) and pitches.any(pitch => pitch < 15.5)
}

test "with still water, a drip on a tone changes neither the recording nor the link" {
  set_time_limit(2m)
  with_no_drip = download_samples(open_page("/#{held_a4}"))
  tab = open_page("/#{dripped_on}-medium", browser: "other")
  tab.click("Still water")
  wait(500ms)
  expect download_samples(tab) == with_no_drip
  expect copied_code(tab) == medium_drip_link
}

test "README.md's first piece is made by the steps that it gives" {
  set_time_limit(2m)
  tab = open_page()
  open_from_menu(tab, "Empty pool")
  tab.click("Hold")
  point_at_spot(tab, 0, 4)
  expect tab.is_visible("Column 1 · A3 · 220 Hz")
  drag_through(tab, [(0, 4), (63, 4)])
  expect notes_of(tab) == ["A3 in columns 1 to 64"]
  tab.click("Lay 448 suggested tiles")
  tab.click("Drip")
  drag_through(tab, [(24, 4)])
  expect tab.is_visible("Lands on A3 in column 25, as the line reaches column 21.")
  expect copied_code(tab)
    == "2.8.24-4-20-medium.z256e64z704d64z384c64z256c64z192c64z128b64z128b64z64b64z448"

  rows = [4.0, 16.0, 23.0, 28.0, 32.0, 35.0, 38.0, 40.0]
  tab.click("Back to the start")
  tab.click("Play")
  wait(2s)
  expect pitches_on_line(tab) == rows
  wait(1200ms)
  expect pitches_on_line(tab)[0] != 4.0
  tab.click("Still water")
  wait(500ms)
  expect pitches_on_line(tab) == rows
}
