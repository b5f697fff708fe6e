// Links, and the downloaded sound.
import test_tabs { css, wait }
import ./pieces { link_a, link_b, link_old }
import ./rules/ear { hertz_heard, rows_heard }
import ./visitor {
  brightness_of, copied_code, download_samples, drag_through, open_page, save_elsewhere,
}

with test_tabs

test "a link opens its piece once, so a reload keeps the changes to it" {
  tab = open_page(link_old)
  expect tab.is_visible("A4 in columns 1 to 3") and tab.value("Speed") == "5"
  drag_through(tab, [(3, 16)])
  tab.reload()
  expect tab.address() == "/" and tab.is_visible("A4 in columns 1 to 4")
}

test "a link asks before it replaces the artist's own work" {
  tab = open_page()
  drag_through(tab, [(1, 10)])
  tab.visit(link_old)
  expect tab.is_visible("Replace your mosaic with the one in this link?")
  tab.click("Cancel")
  expect brightness_of(tab, 1, 10) == 5
}

test "a link that was cut short says so, and changes nothing" {
  tab = open_page("/#1.5.z1024e3z20")
  expect tab.is_visible("This link's mosaic can't be read. It may have been cut short.")
  expect tab.is_disabled("Undo") and tab.count(css(".drop")) == 3
}

test "a copied link brings the piece to a friend" {
  set_time_limit(2m)
  tab = open_page(link_old)
  drag_through(tab, [(3, 16)])
  code = copied_code(tab)
  expect code == "2.5..z1024e4z2044"
  friend = open_page("/#{code}", browser: "friend")
  expect friend.is_visible("A4 in columns 1 to 4")
}

test "a link works when a chat app takes any punctuation at its end for the sentence's" {
  var code = copied_code(open_page(link_old))
  while code.ends_with(".") { code.truncate(code.size - 1) }
  friend = open_page("/#{code}", browser: "friend")
  expect friend.is_visible("A4 in columns 1 to 3")
}

test "a link that has lost as many letters as one drip takes is refused too" {
  code = copied_code(open_page("{link_old}1-16-0-light_2-16-9-heavy"))
  friend = open_page("/#{code[..code.size - "_2-16-9-heavy".size]}", browser: "friend")
  expect friend.is_visible("This link's mosaic can't be read. It may have been cut short.")
}

const link_question = "Replace your mosaic with the one in this link?"

test "a link stays in the address until it's answered, so a reload asks again" {
  (answer, note) = each(("Replace", "A4 in columns 1 to 8"), ("Cancel", "A4 in columns 1 to 3"))
  tab = open_page(link_old)
  tab.visit(link_b)
  expect tab.is_visible(link_question) and tab.address() == link_b
  tab.reload()
  expect tab.is_visible(link_question)
  tab.click(answer)
  expect tab.address() == "/" and tab.is_visible(note)
}

type Interruption = reload | other_tab | other_link | unreadable_link

test "whatever interrupts a link's question, the link can still be opened" {
  set_time_limit(2m)
  interruption = each(
    Interruption.reload, Interruption.other_tab, Interruption.other_link,
    Interruption.unreadable_link,
  )
  tab = open_page(link_old)
  tab.visit(link_b)
  match interruption {
    :reload => tab.reload()
    :other_tab => save_elsewhere(tab, "1.8.e64z3008.")
    :other_link => {
      tab.visit("/#2.8..e64z3008")
      tab.click("Cancel")
      tab.back()
    }
    :unreadable_link => {
      tab.visit("/#2.8..e64z")
      tab.back()
    }
  }

  expect tab.is_visible(link_question)
  tab.click("Replace")
  expect tab.is_visible("A4 in columns 1 to 8") and tab.address() == "/"
}

test "a link that can't be read still says so when its tab is first looked at" {
  tab = open_page("/#2.8..e64z")
  tab.hide()
  wait(1m)
  tab.show()
  expect tab.is_visible("This link's mosaic can't be read. It may have been cut short.")
}

test "the recording is one lap, and warbles unless the water is stilled" {
  set_time_limit(2m)

  // A4 is held for the whole lap of four seconds, and a drip falls halfway through.
  tab = open_page("/#1.16.z1024e64z1984.38-24-32-heavy")
  rippled = download_samples(tab)
  expect rippled.size == 4 * 22_050 + 1102 and rippled.last() == 0.0
  expect rows_heard(rippled[22_050..44_100], 22_050.0) == [16]
  pitches = rippled[44_100..88_200].chunks(500).map(it => hertz_heard(it, 22_050.0))
  expect pitches.any(hertz => hertz > 450.0) and pitches.any(hertz => hertz < 430.0)

  tab.click("Still water")
  still = download_samples(tab)
  expect still[44_100..88_000].chunks(500).all(it => hertz_heard(it, 22_050.0).is_near(440.0, 0.5))
}

test "Volume isn't part of the piece, its link or its recording, and a reload resets it" {
  set_time_limit(2m)
  tab = open_page(link_a)
  tab.reload()
  sound = download_samples(tab)
  expect tab.value("Volume") == "70"
  tab.type("Volume", "0")
  tab.focus("Play")
  expect tab.value("Volume") == "0" and tab.is_disabled("Undo")
  expect "/#{copied_code(tab)}" == link_a
  expect download_samples(tab) == sound and tab.downloads().size == 2
  tab.reload()
  expect tab.value("Volume") == "70"
}
