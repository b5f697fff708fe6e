// The scanning line and the water, and the page as a whole.
import test_tabs { wait }
import ./visitor { brightness_of, brightness_seen, line_slider, open_page, pitches_on_line }

with test_tabs

test "the line moves six columns a second, goes round, and stays where it's paused" {
  tab = open_page()
  tab.type(line_slider, "60")
  tab.click("Play")
  wait(2s)
  tab.click("Pause")
  stopped_at = tab.value(line_slider)
  expect stopped_at == "7" or stopped_at == "8"
  wait(1s)
  expect tab.value(line_slider) == stopped_at
}

test "where the water is still, the line sounds the rows that are painted under it" {
  tab = open_page()
  tab.type(line_slider, "8")
  expect pitches_on_line(tab) == [4.0, 16.0, 23.0, 30.0, 31.0, 32.0]
  expect [3, 4, 16, 23, 31].map(row => brightness_of(tab, 7, row)) == [0, 5, 4, 3, 2]
}

test "in a ripple, each tone has moved with its tile" {
  tab = open_page()
  tab.type(line_slider, "42")
  pitches = pitches_on_line(tab)[..3]
  expect pitches.any(pitch => (pitch - pitch.round()).abs() > 0.3)
  expect pitches.map(pitch => brightness_seen(tab, 41.5, pitch + 0.5)) == [5, 4, 3]
}

test "stilling the water puts every tone back on its row, until it's switched off" {
  tab = open_page()
  tab.type(line_slider, "42")
  bent = pitches_on_line(tab)
  tab.click("Still water")
  wait(1s)
  expect pitches_on_line(tab)[..3] == [2.0, 14.0, 21.0]
  expect [2, 13, 14, 15, 21].map(row => brightness_of(tab, 41, row)) == [5, 0, 4, 0, 3]
  tab.click("Still water")
  wait(1s)
  expect pitches_on_line(tab) == bent
}

test "the line follows the speed, and keeps time while the tab is hidden" {
  tab = open_page()
  tab.type("Speed", "3")
  tab.type(line_slider, "1")
  tab.click("Play")
  tab.hide()
  wait(10s)
  tab.show()
  tab.click("Pause")
  expect tab.value(line_slider) == "31"
}

test "the water is stilled even if the tab is hidden at once" {
  tab = open_page()
  tab.type(line_slider, "42")
  tab.click("Still water")
  tab.hide()
  wait(1s)
  expect pitches_on_line(tab)[..3] == [2.0, 14.0, 21.0]
}

test "a tab that's hidden as the water changes ends up with the tones of one that's seen" {
  set_time_limit(2m)
  (before, change) = each(
    ("Tile", "Still water"),
    ("Still water", "Still water"),
    ("Next column", "Drip"),
    ("Drip", "Next column"),
  )
  var pitches = List<List<F64>>()
  for is_hidden in [false, true] {
    tab = open_page()
    tab.click(before)
    wait(1s)
    at_first = pitches_on_line(tab)
    tab.click(change)
    if is_hidden { tab.hide() }
    wait(1s)
    pitches.push(pitches_on_line(tab))
    expect is_hidden or pitches[0] != at_first
    tab.close()
  }

  expect pitches[1] == pitches[0]
}

test "random clicks and keys don't break the page" {
  set_time_limit(5m)
  tab = open_page()
  tab.set_frame_rate(2)
  tab.run_random_steps(80)
}
