import test_tabs { css, open_tab, role }
import ./helpers { clue_field, message_field, previewed, throw_to, wire }

with test_tabs

test "a friend who opens the copied link can find the message" {
  maker = open_tab("/make")
  wire(maker, "Come home soon!")
  expect maker.texts(css(".reading")) == ["COME", "HOME", "SOON"]
  maker.type(clue_field, "Q&A: who’s 100% <missed>? #1")
  maker.click("Copy the link")
  expect maker.is_visible("Copied") and maker.copied() == maker.value("Link to send")
  link = maker.value("Link to send")
  expect link.starts_with("http") and not link.contains("HOME")

  friend = open_tab("/tower" + (link.cut_text("/tower").1 else ""), browser: "friend")
  expect friend.count(css(".window:not(.lit)")) == 0
  expect friend.texts(css(".clue")) == ["Clue to the darkest answer: Q&A: who’s 100% <missed>? #1"]
  throw_to(friend, previewed(maker))
  expect friend.is_visible("All 100 birds got through") and friend.is_visible("“COME HOME SOON”")
}

test "a day of the week can be hidden" {
  tab = open_tab("/make")
  wire(tab, "See you on Friday")
  expect tab.texts(css(".reading")) == ["SEE", "YOU", "ON", "FRIDAY"]
}

test "a message with an eight-letter word in -ED or -ING can be hidden" {
  text = each("Thinking of you", "You promised me", "We finished it")
  tab = open_tab("/make")
  wire(tab, text)
  expect tab.texts(css(".reading")).join(" ") == text.upper_ascii()
}

test "Copied is withdrawn when the link changes" {
  tab = open_tab("/make")
  tab.click("Copy the link")
  before = tab.value("Link to send")
  if each(true, false) { tab.click("Wire it differently") } else { tab.type(clue_field, "Cake") }
  expect tab.value("Link to send") != before and tab.is_visible("Copy the link")
}

test "a newly wired tower is shown at its darkest, whatever was pressed on the last one" {
  tab = open_tab("/make")
  tab.click(css(".floor:nth-child(1) .window:nth-child(1)"))
  tab.click("Wire it differently")
  expect tab.texts(css(".reading")) == ["HAPPY", "BIRD", "DAY", "TO", "YOU"]
}

test "a message that's too short or too long is refused in words" {
  tab = open_tab("/make")
  (typed, reason) = each(("owl", "at least two words"), ("a ".repeat(8), "at most 7 floors"))
  wire(tab, typed)
  expect tab.has_text(role(:alert), reason)
}

test "each refused word is named once, with the first reason that fits it" {
  tab = open_tab("/make")
  (typed, reasons) = each(
    ("Don't give up", "Something other than the letters A to Z: DON'T."),
    ("Merry Christmas Sam Sam", "Over eight letters: CHRISTMAS. Not in the word list: SAM."),
    ("You shouldn't go", "Something other than the letters A to Z: SHOULDN'T."),
    ("We thinked it", "Not in the word list: THINKED."),
    ("Happy anniversary", "Over eight letters: ANNIVERSARY."),
  )

  wire(tab, typed)
  expect tab.texts(role(:alert)) == [reasons]
}

type RefusingCopier {}

RefusingCopier is Copier {
  fn copy_text(self, _text: Str) -> Copier.copy_text { :refused }
}

test "a copy that the browser refuses isn't called copied" with Copier = RefusingCopier {} {
  tab = open_tab("/make")
  tab.click("Copy the link")
  expect tab.has_text(role(:alert), "wouldn’t copy it") and not tab.is_visible("Copied")
}

test "playing with the preview changes neither the link nor what's saved" {
  tab = open_tab("/make")
  link = tab.value("Link to send")
  expect tab.texts(css(".reading")) == ["HAPPY", "BIRD", "DAY", "TO", "YOU"]
  tab.click(css(".floor:nth-child(1) .window:nth-child(1)"))
  expect tab.texts(css(".reading"))[0] != "HAPPY"
  expect tab.value("Link to send") == link and tab.stored(:local, "games") is none
}

test "the button offers to wire the tower, or to wire it differently if it hides those words" {
  tab = open_tab("/make")
  tab.type(message_field, "good night")
  expect tab.texts(css("form button")) == ["Wire the tower"]
  tab.click("Wire the tower")
  expect tab.texts(css("form button")) == ["Wire it differently"]
}
