// The page on screens of several sizes.
import test_tabs { css }
import ./visitor { line_slider, middle_in_pool, open_page }

with test_tabs

test "it fits from a small phone to a desktop" {
  set_time_limit(2m)
  tab = open_page()
  for (width, height) in [(320, 640), (390, 800), (800, 1100), (1024, 700), (1920, 1080)] {
    tab.resize(width, height)
    expect not tab.overflows_horizontally(css("html"))
    expect not tab.bounding_box(css(".pool")).overlaps(tab.bounding_box(css("aside")))
  }
}

test "on a phone the tiles can be enlarged, without widening the page" {
  tab = open_page()
  tab.resize(390, 800)
  tab.click("Larger tiles (swipe the note names to move along)")
  expect tab.bounding_box(css(".pool")).width > 640.0
  expect not tab.overflows_horizontally(css("html"))
}

test "the labels and markers line up with the rows and columns that they stand for" {
  tab = open_page()
  tab.click("Drip 3")
  tab.type(line_slider, "8")
  expect middle_in_pool(tab, css(".pitches span", text: "C4")).1 == 7.5
  expect middle_in_pool(tab, css(".pitches span", text: "F6")).1 == 36.5
  expect middle_in_pool(tab, "D4 in columns 17 to 20").0 == 18.0
  expect middle_in_pool(tab, css(".notes i")).0 == 7.5
  expect middle_in_pool(tab, "Drip 3 falls at column 53").0 == 52.5
  expect middle_in_pool(tab, css(".marker.chosen circle")) == (59.5, 10.5)
  expect middle_in_pool(tab, css(".scanner circle:nth-of-type(1)")) == (7.5, 4.5)
}
