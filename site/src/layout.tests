// The page on screens of several sizes.
import test_tabs { css }
import ./visitor { open_page }

with test_tabs

test "it fits from a small phone to a desktop" {
  tab = open_page()
  for (width, height) in [(320, 640), (390, 800), (800, 1100), (1024, 700), (1920, 1080)] {
    tab.resize(width, height)
    expect not tab.overflows_horizontally(css("html"))
    expect not tab.bounding_box(css(".pool")).overlaps(tab.bounding_box(css("aside")))
  }
}

test "on a phone the tiles can be enlarged, without widening the page" {
  tab = open_page()
  tab.resize(390, 800)
  tab.click("Larger tiles (swipe the note names to move along)")
  expect tab.bounding_box(css(".pool")).width > 640.0
  expect not tab.overflows_horizontally(css("html"))
}
