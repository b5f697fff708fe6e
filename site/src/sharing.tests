// The examples, links and recordings.
import test_tabs { css, wait }
import ./pieces { code_old, link_b, link_old, title_old }
import ./rules/ear { hertz_heard, rows_heard }
import ./visitor {
  brightness_of, clear_saved_piece, copied_code, download_samples, drag_through, listed,
  open_from_menu, open_page, replace_from_menu, save_elsewhere, saved_code,
}

with test_tabs

test "one example replaces another without a question" {
  tab = open_page()
  open_from_menu(tab, "Five vowels")
  expect tab.texts(css(".notes button")) == ["F3", "A3", "C4", "A3", "G3", "F3"]
  open_from_menu(tab, "Empty pool")
  expect tab.count(css(".notes button, .drop, .scanner circle")) == 0
}

test "the artist's own work is replaced only if they agree, and Undo brings it back" {
  set_time_limit(2m)
  tab = open_page()
  drag_through(tab, [(1, 10)])
  open_from_menu(tab, "Empty pool")
  tab.click("Cancel")
  expect brightness_of(tab, 1, 10) == 5
  replace_from_menu(tab, "Empty pool")
  expect brightness_of(tab, 1, 10) == 0
  tab.click("Undo")
  expect brightness_of(tab, 1, 10) == 5
}

test "a link opens its piece once, so a reload keeps the changes to it" {
  tab = open_page(link_old)
  expect tab.is_visible("A4 in columns 1 to 3") and tab.value("Speed") == "5"
  drag_through(tab, [(3, 16)])
  tab.reload()
  expect tab.address() == "/" and tab.is_visible("A4 in columns 1 to 4")
}

test "a link asks before it replaces the artist's own work" {
  tab = open_page()
  drag_through(tab, [(1, 10)])
  tab.visit(link_old)
  expect tab.is_visible("Replace your mosaic with the one in this link?")
  tab.click("Cancel")
  expect brightness_of(tab, 1, 10) == 5
}

test "a link that was cut short says so, and changes nothing" {
  tab = open_page("/#1.5.z1024e3z20")
  expect tab.is_visible("This link's mosaic can't be read. It may have been cut short.")
  expect tab.is_disabled("Undo") and tab.count(css(".drop")) == 3
}

test "a copied link brings the piece to a friend" {
  set_time_limit(2m)
  tab = open_page(link_old)
  drag_through(tab, [(3, 16)])
  code = copied_code(tab)
  expect code == "2.5..z1024e4z2044"
  friend = open_page("/#{code}", browser: "friend")
  expect friend.is_visible("A4 in columns 1 to 4")
}

test "the recording is one lap, and warbles unless the water is stilled" {
  set_time_limit(2m)

  // A4 is held for the whole lap of four seconds, and a drip falls halfway through.
  tab = open_page("/#1.16.z1024e64z1984.38-24-32-heavy")
  rippled = download_samples(tab)
  expect rippled.size == 4 * 22_050 + 1102 and rippled.last() == 0.0
  expect rows_heard(rippled[22_050..44_100], 22_050.0) == [16]
  pitches = rippled[44_100..88_200].chunks(500).map(it => hertz_heard(it, 22_050.0))
  expect pitches.any(hertz => hertz > 450.0) and pitches.any(hertz => hertz < 430.0)

  tab.click("Still water")
  still = download_samples(tab)
  expect still[44_100..88_000].chunks(500).all(it => hertz_heard(it, 22_050.0).is_near(440.0, 0.5))
}

test "work that was replaced can be brought back, even after a change in another tab" {
  set_time_limit(2m)
  first = open_page(link_old)
  second = open_page()
  replace_from_menu(second, "Empty pool")
  first.type("Speed", "9")
  replace_from_menu(second, title_old)
  expect second.is_visible("A4 in columns 1 to 3")
}

type Meanwhile = other_tab | long_session | another_piece | undo_and_redraw | cleared_data

test "and so it can whatever else happens before the page is left" {
  set_time_limit(3m)
  meanwhile = each(
    Meanwhile.other_tab, Meanwhile.long_session, Meanwhile.another_piece, Meanwhile.undo_and_redraw,
    Meanwhile.cleared_data,
  )
  tab = open_page(link_old)
  replace_from_menu(tab, "Empty pool")
  match meanwhile {
    :other_tab => save_elsewhere(tab, "1.8.e64z3008.")
    :long_session => for step in 0..200 { tab.type("Speed", "{3 + step % 2}") }
    :another_piece => {
      drag_through(tab, [(1, 10)])
      replace_from_menu(tab, "Bare tune")
    }
    :undo_and_redraw => {
      tab.click("Undo")
      tab.click("Undo")
      drag_through(tab, [(1, 10)])
    }
    :cleared_data => clear_saved_piece(tab)
  }

  // These two leave an untouched example in the pool, so the page doesn't ask.
  open_from_menu(tab, title_old)
  if meanwhile is not :another_piece | :cleared_data { tab.click("Replace") }
  expect saved_code(tab) == code_old
}

test "only the artist's own pieces are kept under Open, and each just once" {
  set_time_limit(2m)
  tab = open_page(link_old)
  for _ in 0..2 {
    replace_from_menu(tab, "Bare tune")
    open_from_menu(tab, title_old)
  }

  expect listed(tab) == [title_old]
}

test "a link works when a chat app takes any punctuation at its end for the sentence's" {
  var code = copied_code(open_page(link_old))
  while code.ends_with(".") { code.truncate(code.size - 1) }
  friend = open_page("/#{code}", browser: "friend")
  expect friend.is_visible("A4 in columns 1 to 3")
}

test "a link that has lost as many letters as one drip takes is refused too" {
  code = copied_code(open_page("{link_old}1-16-0-light_2-16-9-heavy"))
  friend = open_page("/#{code[..code.size - "_2-16-9-heavy".size]}", browser: "friend")
  expect friend.is_visible("This link's mosaic can't be read. It may have been cut short.")
}

test "a tab that has missed another's work asks before it replaces that, and Undo brings it back" {
  tab = open_page()
  save_elsewhere(tab, code_old, is_heard: false)
  replace_from_menu(tab, "Empty pool")
  tab.click("Undo")
  expect tab.is_visible("A4 in columns 1 to 3")
}

const link_question = "Replace your mosaic with the one in this link?"

test "a link stays in the address until it's answered, so a reload asks again" {
  (answer, note) = each(("Replace", "A4 in columns 1 to 8"), ("Cancel", "A4 in columns 1 to 3"))
  tab = open_page(link_old)
  tab.visit(link_b)
  expect tab.is_visible(link_question) and tab.address() == link_b
  tab.reload()
  expect tab.is_visible(link_question)
  tab.click(answer)
  expect tab.address() == "/" and tab.is_visible(note)
}

type Interruption = reload | other_tab | other_link | unreadable_link

test "whatever interrupts a link's question, the link can still be opened" {
  set_time_limit(2m)
  interruption = each(
    Interruption.reload, Interruption.other_tab, Interruption.other_link,
    Interruption.unreadable_link,
  )
  tab = open_page(link_old)
  tab.visit(link_b)
  match interruption {
    :reload => tab.reload()
    :other_tab => save_elsewhere(tab, "1.8.e64z3008.")
    :other_link => {
      tab.visit("/#2.8..e64z3008")
      tab.click("Cancel")
      tab.back()
    }
    :unreadable_link => {
      tab.visit("/#2.8..e64z")
      tab.back()
    }
  }

  expect tab.is_visible(link_question)
  tab.click("Replace")
  expect tab.is_visible("A4 in columns 1 to 8") and tab.address() == "/"
}

test "a link that can't be read still says so when its tab is first looked at" {
  tab = open_page("/#2.8..e64z")
  tab.hide()
  wait(1m)
  tab.show()
  expect tab.is_visible("This link's mosaic can't be read. It may have been cut short.")
}
