import random
import test_tabs { BrowserTab, css, open_blank_tab, open_tab, role }
import ./helpers {
  address_in, clue_field, message_field, previewed, shown_off, small_plan, throw_to, wire,
  workshop_with,
}

with test_tabs

const clue_label = "Clue to the darkest answer: "

test "a friend who opens the copied link can find the message" {
  maker = open_tab("/make")
  wire(maker, "Come home soon!")
  expect maker.texts(css(".reading")) == ["COME", "HOME", "SOON"]
  maker.type(clue_field, "Q&A: who’s 100% <missed>? #1")
  maker.click("Copy the link")
  expect maker.is_visible("Copied") and maker.copied() == maker.value("Link to send")
  link = maker.value("Link to send")
  expect link.starts_with("http") and not link.contains("HOME")

  friend = open_tab("/tower" + (link.cut_text("/tower").1 else ""), browser: "friend")
  expect friend.count(css(".window:not(.lit)")) == 0
  expect friend.texts(css(".clue")) == ["Clue to the darkest answer: Q&A: who’s 100% <missed>? #1"]
  throw_to(friend, previewed(maker))
  expect friend.is_visible("All 100 birds got through") and friend.is_visible("“COME HOME SOON”")
}

test "a day of the week can be hidden" {
  tab = open_tab("/make")
  wire(tab, "See you on Friday")
  expect tab.texts(css(".reading")) == ["SEE", "YOU", "ON", "FRIDAY"]
}

test "a message with an eight-letter word in -ED or -ING can be hidden" {
  text = each("Thinking of you", "You promised me", "We finished it")
  tab = open_tab("/make")
  wire(tab, text)
  expect tab.texts(css(".reading")).join(" ") == text.upper_ascii()
}

test "there's no link while the tower and the field disagree" {
  tab = open_tab("/make")
  expect tab.is_visible("Copy the link")
  tab.type(message_field, "hello Zork")
  expect not tab.is_visible("Copy the link")
  tab.press_in(message_field, "enter")
  expect tab.has_text(role(:alert), "Not in the word list: ZORK.")
  expect not tab.is_visible("Copy the link")
  tab.type(message_field, "hello there")
  expect tab.count(role(:alert)) == 0
  tab.press_in(message_field, "enter")
  expect tab.is_visible("Copy the link") and tab.texts(css(".reading")) == ["HELLO", "THERE"]
}

test "Copied is withdrawn when the link changes" {
  tab = open_tab("/make")
  tab.click("Copy the link")
  before = tab.value("Link to send")
  if each(true, false) { tab.click("Wire it differently") } else { tab.type(clue_field, "Cake") }
  expect tab.value("Link to send") != before and tab.is_visible("Copy the link")
}

test "the message is still there after trying its tower" {
  tab = open_tab("/make")
  wire(tab, "good night")
  link = tab.value("Link to send")
  tab.click("Try it yourself")
  expect tab.is_visible("A tower for you") and tab.count(css(".clue")) == 0
  tab.back()
  expect tab.value(message_field) == "good night" and tab.value("Link to send") == link
}

test "a made tower, its message and its clue outlast a reload" {
  tab = open_tab("/make")
  wire(tab, "good night")
  tab.type(clue_field, "Said at bedtime")
  link = tab.value("Link to send")
  tab.reload()
  expect tab.value(message_field) == "good night" and tab.value(clue_field) == "Said at bedtime"
  expect tab.value("Link to send") == link and tab.texts(css(".reading")) == ["GOOD", "NIGHT"]
}

test "a clue stays with its words, and doesn't go out with the next message" {
  tab = open_tab("/make")
  wire(tab, "will you marry me")
  tab.type(clue_field, "Our secret, Sam")
  tab.click("Wire it differently")
  wire(tab, "see you at xyzzy")
  expect tab.has_text(role(:alert), "XYZZY")
  tab.type(message_field, "Will you marry me?")
  tab.click("Wire it differently")
  expect tab.value(clue_field) == "Our secret, Sam"
  expect tab.value("Link to send").ends_with("&clue={"Our secret, Sam".percent_encode()}")

  wire(tab, "see you at work")
  for _ in 0..2 {
    expect tab.value(clue_field) == "" and tab.value("Link to send").ends_with("&clue=")
    tab.reload()
  }
}

type Edit = write_message | wire | write_clue
type Interruption = reload | reload_elsewhere | work_in_another_tab

// The fields, the link among them, and each window's letter and switch.
fn work_in(tab: BrowserTab) -> List<Text> {
  var work = tab.texts(css(".window"))
  work.push(tab.value(message_field))
  if tab.count(css(".share")) == 1 {
    work.append([tab.value(clue_field), tab.value("Link to send")])
  }

  work
}

fn interrupt(tab: BrowserTab, interruption: Interruption) {
  match interruption {
    :reload => tab.reload()
    :reload_elsewhere => {
      tab.click("Season")
      tab.reload()
      tab.back()
    }
    :work_in_another_tab => {
      other = open_tab("/make")
      wire(other, "something else")
      other.close()
    }
  }
}

test "no interruption changes what's been made, finished or not" {
  set_time_limit(120s)
  interruption = each(Interruption.all)
  messages = ["good night", "Come home, “owl”!", "hello Zork", ""]
  var rng = random.new(each(0..3))
  tab = open_tab("/make")
  for turn in 0..10 {
    match Edit.all[rng.below(Edit.all.size)] {
      :write_message => tab.type(message_field, messages[rng.below(messages.size)])
      :wire => tab.press_in(message_field, "enter")
      :write_clue => if tab.count(css(".share")) == 1 { tab.type(clue_field, " Clue #{turn} ") }
    }

    before = work_in(tab)
    interrupt(tab, interruption)
    expect work_in(tab) == before
  }
}

test "a kept tower that's been damaged gives way to the sample, and the words are spared" {
  tab = workshop_with("good night", each("", "Q1X2-Z1J2"), clue: "Bed")
  expect tab.texts(css(".reading"))[0] == "HAPPY" and not tab.is_visible("Copy the link")
  tab.click("Wire the tower")
  expect tab.texts(css(".reading")) == ["GOOD", "NIGHT"] and tab.value(clue_field) == "Bed"
}

test "a tower can be made when nothing can be saved" {
  tab = open_tab("/make")
  tab.set_storage_full(true)
  wire(tab, "good night")
  tab.type(clue_field, "Bed")
  expect tab.texts(css(".reading")) == ["GOOD", "NIGHT"]
  expect tab.value(message_field) == "good night" and tab.value("Link to send").ends_with("=Bed")
}

test "making a tower leaves the saved games alone, and nothing lasting on the device" {
  tab = open_tab("/")
  tab.click("Switch 2")
  games = tab.stored(:local, "games")
  tab.visit("/make")
  wire(tab, "good night")
  expect tab.stored_keys(:local) == ["games"] and tab.stored(:local, "games") == games
  tab.close()
  expect open_tab("/make").value(message_field) == "Happy bird day to you"
}

test "a newly wired tower is shown at its darkest, whatever was pressed on the last one" {
  tab = open_tab("/make")
  tab.click(css(".floor:nth-child(1) .window:nth-child(1)"))
  tab.click("Wire it differently")
  expect tab.texts(css(".reading")) == ["HAPPY", "BIRD", "DAY", "TO", "YOU"]
}

const no_tower = "There’s no tower at this address"
const let_them_pass = "W4A5L3L5E2T1L6-A5N4T3T6H2E2M1-I6B5Y4P2A3S3S1"

// With every light on, its top floor reads SHIT.
const hit_it = "S2H1I1T1-I1X2T1Q2"

test "a kept tower that can show a barred word isn't offered, and its words can be wired again" {
  tab = workshop_with("Hit it", hit_it, clue: "Drums")
  expect tab.texts(css(".reading"))[0] == "HAPPY" and not tab.is_visible("Copy the link")
  tab.click("Wire the tower")
  expect tab.texts(css(".reading")) == ["HIT", "IT"] and tab.value(clue_field) == "Drums"
}

test "a message whose own words have barred ones in them is wired, and outlasts a reload" {
  tab = open_tab("/make")
  wire(tab, "Count my raccoon shirts")
  tab.reload()
  expect tab.texts(css(".reading")) == ["COUNT", "MY", "RACCOON", "SHIRTS"]
  expect tab.is_visible("Copy the link")
}

// What's typed, and a name for its words. A message with no name is refused.
const typed_messages = [
  ("Hit it", "hit"), ("HIT, it!", "hit"), ("it hit", "reversed"), ("hit it hard", "longer"),
  ("hit Zork", ""), ("hit", ""),
]

test "through any edits, a link has just the clue that was given since its words were first wired" {
  set_time_limit(120s)
  var rng = random.new(each(0..4)), wired = "hit", clue = "Drums"
  tab = workshop_with("Hit it", "X2H1I1T1-I1X2T1Q2", clue: clue)
  for turn in 0..12 {
    (text, name) = typed_messages[rng.below(typed_messages.size)]
    tab.type(message_field, text)
    if rng.chance(0.2) { tab.reload() }
    if rng.chance(0.7) {
      tab.press_in(message_field, "enter")
      if not name.is_empty() and name != wired {
        wired = name
        clue = ""
      }
    }

    expect tab.is_visible("Copy the link") == (name == wired)
    if name != wired { continue }
    expect tab.value(clue_field) == clue and tab.value("Link to send").ends_with("&clue={clue}")
    if clue.is_empty() {
      clue = "Clue{turn}"
      tab.type(clue_field, clue)
    }
  }
}

test "the clue of a kept tower that can't be offered doesn't go out with other words" {
  tab = workshop_with("Hit it", each(hit_it, "Q1X2-Z1J2"), clue: "Drums")
  tab.type(message_field, each("good night", "Happy bird day to you"))
  expect not tab.is_visible("Copy the link")
  tab.press_in(message_field, "enter")
  expect tab.value("Link to send").ends_with("&clue=")
}

test "a link that's cut at the end of a floor is refused" {
  address = address_in(workshop_with("Let them pass", let_them_pass))
  friend = open_tab(address.cut_last('-').0, browser: "friend")
  expect friend.texts(css("h1")) == [no_tower]
}

// This one is as large as a tower can be. Less its last digit, it's another tower with an answer.
const count_them = "R8E8C3O9U5N6T11S8R1-T5H9E3M4A10T10D12E7R2-A4A1S6E10Q2U7E2L7S10"
  + "-T4C10H11E3U12E2F1R7Y9-C3R9O5C8U8S6E8S11E12-W8R8I8R12T6H11E5E1C1-M4N2O5T10I7O3N9S2I12"

test "a link that's cut at any character opens the whole tower or none" {
  set_time_limit(240s)
  (text, written, clue) = each(
    ("Let them pass", let_them_pass, "Be kind"),
    ("Count them as they cross the moon", count_them, "½ é"),
  )

  maker = workshop_with(text, written, clue: clue)
  (address, windows) = (address_in(maker), maker.texts(css(".window")))
  friend = open_blank_tab(browser: "friend")

  // A lone slash is the site's front page.
  for size in 2..=address.size {
    received = address.first_bytes(size)
    friend.visit(received)
    if friend.texts(css("h1")) == [no_tower] {
      expect not received.contains("&")
    } else {
      expect friend.texts(css(".window")) == windows
    }
  }
}

test "a link keeps its form, and opens its tower with as much of the clue as is left" {
  maker = workshop_with("Let them pass", let_them_pass, clue: "Be kind")
  address = address_in(maker)
  expect address == "/tower?plan=a{let_them_pass}z&clue=Be%20kind"
  (lost, clue) = each((0, "Be kind"), (2, "Be ki"))
  friend = open_tab(address.first_bytes(address.size - lost), browser: "friend")
  expect friend.texts(css(".reading")) == ["WALLETL", "ANTTHEM", "IBYPASS"]
  expect friend.texts(css(".clue")) == [clue_label + clue]
}

test "a link with a bare plan can be played to its darkest answer" {
  tab = open_tab("/tower?plan={let_them_pass}&clue=")
  expect tab.texts(css(".score dd")) == ["0", "—", "10"]
  tab.click("Switch 6")
  expect tab.texts(css(".reading")) == ["WALLET", "ANTHEM", "BYPASS"]
  expect tab.is_visible("30 of 100 birds got through")
  for number in [4, 5] { tab.click("Switch {number}") }
  expect tab.texts(css(".reading")) == ["LET", "THEM", "PASS"]
  expect tab.is_visible("All 100 birds got through")
}

test "a tower has the same saved game by either form of link" {
  tab = workshop_with("Let them pass", let_them_pass)
  (marked, bare) = (address_in(tab), "/tower?plan={let_them_pass}&clue=")
  (first, second) = each((marked, bare), (bare, marked))
  tab.visit(first)
  for number in [4, 5, 6] { tab.click("Switch {number}") }
  tab.visit(second)
  expect shown_off(tab) == "4 5 6"
  expect tab.texts(css(".score dd")) == ["10", "10", "10"]
}

test "a link that was sent before still opens its tower and its clue" {
  tab = open_tab("/tower?plan=P1L2A1X4N1T3-Q4B1R2A1N1D3&clue=Fry%20%26%20forbid")
  expect tab.texts(css(".reading")) == ["PLAXNT", "QBRAND"]
  expect tab.texts(css(".clue")) == ["Clue to the darkest answer: Fry & forbid"]
}

test "a hand-made link shows 100 of its clue's 400 letters" {
  tab = open_tab("/tower?plan={small_plan}&clue={"x".repeat(400)}")
  expect tab.texts(css(".clue")) == [clue_label + "x".repeat(100)]
}

// These take from one to four bytes each, and the last takes two of a field's 100 places.
const clue_characters = ["x", "é", "鳥", "🦉"]

test "a link shows its clue's first 100 characters, however many bytes they take" {
  (character, count) = (each(clue_characters), each(99, 100, 101, 400))
  clue = "?" + character.repeat(count - 1)
  tab = open_tab("/tower?plan={small_plan}&clue={clue.percent_encode()}")
  expect tab.texts(css(".clue")) == [clue_label + "?" + character.repeat(min(count, 100) - 1)]
}

test "the longest clue that the workshop allows is shown whole" {
  character = each(clue_characters)
  tab = open_tab("/make")
  tab.type(clue_field, character.repeat(400))
  allowed = tab.value(clue_field)
  expect allowed == character.repeat(100 / character.utf16_size())
  tab.click("Try it yourself")
  expect tab.texts(css(".clue")) == [clue_label + allowed]
}

test "every answer to a tower is accepted, though a link plans none of them" {
  tab = open_tab("/tower?plan={small_plan}")
  var results = List<Text>()
  for number in [4, 2, 3, 2] {
    tab.click("Switch {number}")
    results.append(tab.texts(css(".report h2")))
  }

  expect results == ["33 of", "66 of", "All", "66 of"].map(it => "{it} 100 birds got through")
}

test "a tower whose only answer is OK AD opens, and can be solved" {
  tab = open_tab("/tower?plan=O1K1X2-A1D1Z2")
  expect tab.texts(css(".score dd")) == ["0", "—", "2"]
  tab.click("Switch 2")
  expect tab.is_visible("“OK AD”") and tab.is_visible("All 100 birds got through")
}

test "either of two answers that tie saves the flock, and is quoted in its own words" {
  tab = open_tab("/tower?plan=O1W1L1S2K2Y2-F1L1Y1A2I2R2")
  (number, quoted) = each((1, "“SKY AIR”"), (2, "“OWL FLY”"))
  tab.click("Switch {number}")
  expect tab.texts(css(".report h2")) == ["All 100 birds got through"]
  expect tab.texts(css(".message")) == [quoted] and tab.is_disabled("Hint")
}

test "a link that's damaged, or whose tower has no answer, says so" {
  tab = open_tab("/tower" + each("", "?plan=", "?plan=P1L2A1X4N1T3-Q4B1", "?plan=Q1X2-Z1J2"))
  expect tab.is_visible(no_tower)
}

test "a message that's too short or too long is refused in words" {
  tab = open_tab("/make")
  (typed, reason) = each(("owl", "at least two words"), ("a ".repeat(8), "at most 7 floors"))
  wire(tab, typed)
  expect tab.has_text(role(:alert), reason)
}

test "each refused word is named once, with the first reason that fits it" {
  tab = open_tab("/make")
  (typed, reasons) = each(
    ("Don't give up", "Something other than the letters A to Z: DON'T."),
    ("Merry Christmas Sam Sam", "Over eight letters: CHRISTMAS. Not in the word list: SAM."),
    ("You shouldn't go", "Something other than the letters A to Z: SHOULDN'T."),
    ("We thinked it", "Not in the word list: THINKED."),
    ("Happy anniversary", "Over eight letters: ANNIVERSARY."),
  )

  wire(tab, typed)
  expect tab.texts(role(:alert)) == [reasons]
}

type RefusingCopier {}

RefusingCopier is Copier {
  fn copy_text(self, _text: Str) -> Copier.copy_text { :refused }
}

test "a copy that the browser refuses isn't called copied" with Copier = RefusingCopier {} {
  tab = open_tab("/make")
  tab.click("Copy the link")
  expect tab.has_text(role(:alert), "wouldn’t copy it") and not tab.is_visible("Copied")
}

test "playing with the preview changes neither the link nor what's saved" {
  tab = open_tab("/make")
  link = tab.value("Link to send")
  expect tab.texts(css(".reading")) == ["HAPPY", "BIRD", "DAY", "TO", "YOU"]
  tab.click(css(".floor:nth-child(1) .window:nth-child(1)"))
  expect tab.texts(css(".reading"))[0] != "HAPPY"
  expect tab.value("Link to send") == link and tab.stored(:local, "games") is none
}

test "the button offers to wire the tower, or to wire it differently if it hides those words" {
  tab = open_tab("/make")
  tab.type(message_field, "good night")
  expect tab.texts(css("form button")) == ["Wire the tower"]
  tab.click("Wire the tower")
  expect tab.texts(css("form button")) == ["Wire it differently"]
}
