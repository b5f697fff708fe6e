// What's heard and seen when a drip lands on a flat tone.
import test_tabs { BrowserTab }
import ./rules/ear { warble_heard }
import ./visitor { download_samples, drag_through, open_example, open_page }

with test_tabs

// At speed 8.
const samples_a_lap = 8 * 22_050

fn copied_code(tab: BrowserTab) -> Text {
  tab.click("Share")
  tab.click("Copy a link")
  (_, code) = (tab.copied() else "").cut('#')
  code else ""
}

test "a click on a held tone makes it warble, once the drip has fallen" {
  set_time_limit(2m)
  tab = open_page()
  open_example(tab, "Empty pool")
  tab.click("Hold")
  drag_through(tab, [(0, 16), (63, 16)])
  tab.click("Drip")
  drag_through(tab, [(24, 16)])
  expect copied_code(tab) == "1.8.z1024e64z1984.24-16-20-medium"

  samples = download_samples(tab)
  fall = samples_a_lap * 20 / 64
  before = warble_heard(samples[..fall], 440.0)
  after = warble_heard(samples[fall..samples_a_lap], 440.0)
  expect -0.5 < before.flattest and before.sharpest < 0.5
  expect after.swing() >= 60.0
  expect after.goes_both_ways()
}
