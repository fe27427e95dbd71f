import random
import test_tabs { BrowserTab, css, open_tab, role }
import ./helpers { clue_field, message_field, shown, wire, workshop_with }

with test_tabs

test "there's no link while the tower and the field disagree" {
  tab = open_tab("/make")
  expect tab.is_visible("Copy the link")
  tab.type(message_field, "hello Zork")
  expect not tab.is_visible("Copy the link")
  tab.press_in(message_field, "enter")
  expect tab.has_text(role(:alert), "Not in the word list: ZORK.")
  expect not tab.is_visible("Copy the link")
  tab.type(message_field, "hello there")
  expect tab.count(role(:alert)) == 0
  tab.press_in(message_field, "enter")
  expect tab.is_visible("Copy the link") and tab.texts(css(".reading")) == ["HELLO", "THERE"]
}

test "the message is still there after trying its tower" {
  tab = open_tab("/make")
  wire(tab, "good night")
  link = tab.value("Link to send")
  tab.click("Try it yourself")
  expect tab.is_visible("A tower for you") and tab.count(css(".clue")) == 0
  tab.back()
  expect tab.value(message_field) == "good night" and tab.value("Link to send") == link
}

test "a made tower, its message and its clue outlast a reload" {
  tab = open_tab("/make")
  wire(tab, "good night")
  tab.type(clue_field, "Said at bedtime")
  link = tab.value("Link to send")
  tab.reload()
  expect tab.value(message_field) == "good night" and tab.value(clue_field) == "Said at bedtime"
  expect tab.value("Link to send") == link and tab.texts(css(".reading")) == ["GOOD", "NIGHT"]
}

test "a clue stays with its words, and doesn't go out with the next message" {
  tab = open_tab("/make")
  wire(tab, "will you marry me")
  tab.type(clue_field, "Our secret, Sam")
  tab.click("Wire it differently")
  wire(tab, "see you at xyzzy")
  expect tab.has_text(role(:alert), "XYZZY")
  tab.type(message_field, "Will you marry me?")
  tab.click("Wire it differently")
  expect tab.value(clue_field) == "Our secret, Sam"
  expect tab.value("Link to send").ends_with("&clue={"Our secret, Sam".percent_encode()}")

  wire(tab, "see you at work")
  for _ in 0..2 {
    expect tab.value(clue_field) == "" and tab.value("Link to send").ends_with("&clue=")
    tab.reload()
  }
}

test "a refusal keeps the last tower, whose link comes back with its words" {
  tab = open_tab("/make")
  wire(tab, "good night")
  tab.type(clue_field, "Bed")
  link = tab.value("Link to send")
  tab.click(css(".floor:nth-child(1) .window.lit:not(.lit ~ *)"))
  pressed = shown(tab, ".reading")
  expect pressed != "GOOD NIGHT"
  wire(tab, "good xyzzy")
  expect tab.has_text(role(:alert), "XYZZY") and shown(tab, ".reading") == pressed

  tab.reload()
  expect shown(tab, ".reading") == "GOOD NIGHT" and tab.value(message_field) == "good xyzzy"
  expect tab.count(role(:alert)) == 0 and not tab.is_visible("Copy the link")
  tab.type(message_field, "GOOD NIGHT!")
  expect tab.value("Link to send") == link and link.ends_with("&clue=Bed")
}

type Edit = write_message | wire | write_clue
type Interruption = reload | reload_elsewhere | work_in_another_tab

// The fields, the link among them, and each window's letter and switch.
fn work_in(tab: BrowserTab) -> List<Text> {
  var work = tab.texts(css(".window"))
  work.push(tab.value(message_field))
  if tab.count(css(".share")) == 1 {
    work.append([tab.value(clue_field), tab.value("Link to send")])
  }

  work
}

fn interrupt(tab: BrowserTab, interruption: Interruption) {
  match interruption {
    :reload => tab.reload()
    :reload_elsewhere => {
      tab.click("Season")
      tab.reload()
      tab.back()
    }
    :work_in_another_tab => {
      other = open_tab("/make")
      wire(other, "something else")
      other.close()
    }
  }
}

test "no interruption changes what's been made, finished or not" {
  set_time_limit(120s)
  interruption = each(Interruption.all)
  messages = ["good night", "Come home, “owl”!", "hello Zork", ""]
  var rng = random.new(each(0..3))
  tab = open_tab("/make")
  for turn in 0..10 {
    match Edit.all[rng.below(Edit.all.size)] {
      :write_message => tab.type(message_field, messages[rng.below(messages.size)])
      :wire => tab.press_in(message_field, "enter")
      :write_clue => if tab.count(css(".share")) == 1 { tab.type(clue_field, " Clue #{turn} ") }
    }

    before = work_in(tab)
    interrupt(tab, interruption)
    expect work_in(tab) == before
  }
}

test "a kept tower that's been damaged gives way to the sample, and the words are spared" {
  tab = workshop_with("good night", each("", "Q1X2-Z1J2"), clue: "Bed")
  expect tab.texts(css(".reading"))[0] == "HAPPY" and not tab.is_visible("Copy the link")
  tab.click("Wire the tower")
  expect tab.texts(css(".reading")) == ["GOOD", "NIGHT"] and tab.value(clue_field) == "Bed"
}

test "with its tower damaged, any typing empties the clue, even of the same words" {
  tab = workshop_with("good night", "", clue: "Bed")
  wire(tab, "Good night!")
  expect tab.value(clue_field) == ""
}

test "a tower can be made when nothing can be saved" {
  tab = open_tab("/make")
  tab.set_storage_full(true)
  wire(tab, "good night")
  tab.type(clue_field, "Bed")
  expect tab.texts(css(".reading")) == ["GOOD", "NIGHT"]
  expect tab.value(message_field) == "good night" and tab.value("Link to send").ends_with("=Bed")
}

test "making a tower leaves the saved games alone, and nothing lasting on the device" {
  tab = open_tab("/")
  tab.click("Switch 2")
  games = tab.stored(:local, "games")
  tab.visit("/make")
  wire(tab, "good night")
  expect tab.stored_keys(:local) == ["games"] and tab.stored(:local, "games") == games
  tab.close()
  expect open_tab("/make").value(message_field) == "Happy bird day to you"
}

// With every light on, its top floor reads SHIT.
const hit_it = "S2H1I1T1-I1X2T1Q2"

test "a kept tower that can show a barred word isn't offered, and its words can be wired again" {
  tab = workshop_with("Hit it", hit_it, clue: "Drums")
  expect tab.texts(css(".reading"))[0] == "HAPPY" and not tab.is_visible("Copy the link")
  tab.click("Wire the tower")
  expect tab.texts(css(".reading")) == ["HIT", "IT"] and tab.value(clue_field) == "Drums"
}

test "a message whose own words have barred ones in them is wired, and outlasts a reload" {
  tab = open_tab("/make")
  wire(tab, "Count my raccoon shirts")
  tab.reload()
  expect tab.texts(css(".reading")) == ["COUNT", "MY", "RACCOON", "SHIRTS"]
  expect tab.is_visible("Copy the link")
}

// What's typed, and a name for its words. A message with no name is refused.
const typed_messages = [
  ("Hit it", "hit"), ("HIT, it!", "hit"), ("it hit", "reversed"), ("hit it hard", "longer"),
  ("hit Zork", ""), ("hit", ""),
]

test "through any edits, a link has just the clue that was given since its words were first wired" {
  set_time_limit(120s)
  var rng = random.new(each(0..4)), wired = "hit", clue = "Drums"
  tab = workshop_with("Hit it", "X2H1I1T1-I1X2T1Q2", clue: clue)
  for turn in 0..12 {
    (text, name) = typed_messages[rng.below(typed_messages.size)]
    tab.type(message_field, text)
    if rng.chance(0.2) { tab.reload() }
    if rng.chance(0.7) {
      tab.press_in(message_field, "enter")
      if not name.is_empty() and name != wired {
        wired = name
        clue = ""
      }
    }

    expect tab.is_visible("Copy the link") == (name == wired)
    if name != wired { continue }
    expect tab.value(clue_field) == clue and tab.value("Link to send").ends_with("&clue={clue}")
    if clue.is_empty() {
      clue = "Clue{turn}"
      tab.type(clue_field, clue)
    }
  }
}

test "the clue of a kept tower that can't be offered doesn't go out with other words" {
  tab = workshop_with("Hit it", each(hit_it, "Q1X2-Z1J2"), clue: "Drums")
  tab.type(message_field, each("good night", "Happy bird day to you"))
  expect not tab.is_visible("Copy the link")
  tab.press_in(message_field, "enter")
  expect tab.value("Link to send").ends_with("&clue=")
}
