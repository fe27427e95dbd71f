import test_tabs { css, open_blank_tab, open_tab }
import ./helpers { address_in, clue_field, no_tower, shown_off, small_plan, workshop_with }

with test_tabs

const clue_label = "Clue to the darkest answer: "
const let_them_pass = "W4A5L3L5E2T1L6-A5N4T3T6H2E2M1-I6B5Y4P2A3S3S1"

test "a link keeps its form, and opens its tower with as much of the clue as is left" {
  maker = workshop_with("Let them pass", let_them_pass, clue: "Be kind")
  address = address_in(maker)
  expect address == "/tower?plan=a{let_them_pass}z&clue=Be%20kind"
  (lost, clue) = each((0, "Be kind"), (2, "Be ki"))
  friend = open_tab(address.first_bytes(address.size - lost), browser: "friend")
  expect friend.texts(css(".reading")) == ["WALLETL", "ANTTHEM", "IBYPASS"]
  expect friend.texts(css(".clue")) == [clue_label + clue]
}

test "a link with a bare plan opens its tower and its clue" {
  tab = open_tab("/tower?plan=P1L2A1X4N1T3-Q4B1R2A1N1D3&clue=Fry%20%26%20forbid")
  expect tab.texts(css(".reading")) == ["PLAXNT", "QBRAND"]
  expect tab.texts(css(".clue")) == ["Clue to the darkest answer: Fry & forbid"]
}

test "a link with a bare plan can be played to its darkest answer" {
  tab = open_tab("/tower?plan={let_them_pass}&clue=")
  expect tab.texts(css(".score dd")) == ["0", "—", "10"]
  tab.click("Switch 6")
  expect tab.texts(css(".reading")) == ["WALLET", "ANTHEM", "BYPASS"]
  expect tab.is_visible("30 of 100 birds got through")
  for number in [4, 5] { tab.click("Switch {number}") }
  expect tab.texts(css(".reading")) == ["LET", "THEM", "PASS"]
  expect tab.is_visible("All 100 birds got through")
}

test "a tower has the same saved game by either form of link" {
  tab = workshop_with("Let them pass", let_them_pass)
  (marked, bare) = (address_in(tab), "/tower?plan={let_them_pass}&clue=")
  (first, second) = each((marked, bare), (bare, marked))
  tab.visit(first)
  for number in [4, 5, 6] { tab.click("Switch {number}") }
  tab.visit(second)
  expect shown_off(tab) == "4 5 6"
  expect tab.texts(css(".score dd")) == ["10", "10", "10"]
}

test "a link that's cut at the end of a floor is refused" {
  address = address_in(workshop_with("Let them pass", let_them_pass))
  friend = open_tab(address.cut_last('-').0, browser: "friend")
  expect friend.texts(css("h1")) == [no_tower]
}

// This one is as large as a tower can be. Less its last digit, it's another tower with an answer.
const count_them = "R8E8C3O9U5N6T11S8R1-T5H9E3M4A10T10D12E7R2-A4A1S6E10Q2U7E2L7S10"
  + "-T4C10H11E3U12E2F1R7Y9-C3R9O5C8U8S6E8S11E12-W8R8I8R12T6H11E5E1C1-M4N2O5T10I7O3N9S2I12"

test "a link that's cut at any character opens the whole tower or none" {
  set_time_limit(240s)
  (text, written, clue) = each(
    ("Let them pass", let_them_pass, "Be kind"),
    ("Count them as they cross the moon", count_them, "½ é"),
  )

  maker = workshop_with(text, written, clue: clue)
  (address, windows) = (address_in(maker), maker.texts(css(".window")))
  friend = open_blank_tab(browser: "friend")

  // A lone slash is the site's front page.
  for size in 2..=address.size {
    received = address.first_bytes(size)
    friend.visit(received)
    if friend.texts(css("h1")) == [no_tower] {
      expect not received.contains("&")
    } else {
      expect friend.texts(css(".window")) == windows
    }
  }
}

test "a hand-made link shows 100 of its clue's 400 letters" {
  tab = open_tab("/tower?plan={small_plan}&clue={"x".repeat(400)}")
  expect tab.texts(css(".clue")) == [clue_label + "x".repeat(100)]
}

// These take from one to four bytes each, and the last takes two of a field's 100 places.
const clue_characters = ["x", "é", "鳥", "🦉"]

test "a link shows its clue's first 100 characters, however many bytes they take" {
  (character, count) = (each(clue_characters), each(99, 100, 101, 400))
  clue = "?" + character.repeat(count - 1)
  tab = open_tab("/tower?plan={small_plan}&clue={clue.percent_encode()}")
  expect tab.texts(css(".clue")) == [clue_label + "?" + character.repeat(min(count, 100) - 1)]
}

test "the longest clue that the workshop allows is shown whole" {
  character = each(clue_characters)
  tab = open_tab("/make")
  tab.type(clue_field, character.repeat(400))
  allowed = tab.value(clue_field)
  expect allowed == character.repeat(100 / character.utf16_size())
  tab.click("Try it yourself")
  expect tab.texts(css(".clue")) == [clue_label + allowed]
}
