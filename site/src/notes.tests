// Naming notes.
import test_tabs { BrowserTab, css, wait }
import ./visitor { drag_through, line_slider, open_page }

with test_tabs

fn verdict(tab: BrowserTab) -> List<Text> { tab.texts(css(".note, .finding")) }

test "the strip names the tune that's under the koi" {
  tab = open_page()
  expect tab.texts(css(".notes button"))
    == ["F3", "A3", "C4", "D4", "C4", "G3", "A3", "G3", "F3", "G3", "C4", "F3"]
  tab.click("D4 in columns 17 to 20")
  expect verdict(tab)[0] == "D4 294 Hz" and tab.value(line_slider) == "17"
}

test "the panel follows a column as its tiles are lifted and laid" {
  set_time_limit(2m)
  tab = open_page()
  tab.click("F3 in columns 1 to 6")
  expect verdict(tab) == ["F3 175 Hz", "All 3 tiles line up on this note's harmonics."]
  expect tab.name_of(css(".ladder")) == "Lit harmonics: 1, 2, 3"
  expect tab.bounding_boxes(css(".ladder .laid")).map(bar => (bar.height / 10.4).round())
    == [5.0, 4.0, 3.0]

  drag_through(tab, [(0, 5)])
  expect verdict(tab) == ["F3 175 Hz", "3 of its 4 tiles line up on this note's harmonics."]
  tab.click("Erase")
  drag_through(tab, [(0, 0), (0, 5)])
  expect verdict(tab)[1].ends_with("The note itself is missing, but your ear fills it in.")
  drag_through(tab, [(0, 12)])
  expect verdict(tab) == ["C5 523 Hz", "One pure tone, with no overtones yet."]
  tab.click("Tile")
  drag_through(tab, [(0, 20)])
  expect verdict(tab) == ["No note", "Its 2 tiles don't line up as the overtones of one note."]
  tab.click("Erase")
  drag_through(tab, [(0, 19), (0, 20)])
  expect verdict(tab)[1].starts_with("This column is bare.")
  expect tab.is_visible("F3 in columns 2 to 6")
}

test "the examined column steps round the ends, and stays put during play" {
  tab = open_page()
  tab.type(line_slider, "1")
  tab.click("Previous column")
  expect tab.texts(css(".stepper small")) == ["Column 64"]
  tab.click("Next column")
  tab.click("Play")
  wait(1200ms)
  expect tab.texts(css(".stepper small")) == ["Column 1"]
  expect tab.texts(css(".sounding")) == ["A3"] and verdict(tab)[0] == "F3 175 Hz"
}
