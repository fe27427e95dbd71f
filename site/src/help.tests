import test_tabs { css, open_tab }

with test_tabs

const field = "input[type=search]"

test "the help opens and closes, and its keys don't throw switches" {
  tab = open_tab("/")
  tab.click("How to play")
  tab.press("1")
  tab.press_in(css(field), "2")
  tab.click("Got it")
  expect tab.count(css("dialog")) == 0 and tab.count(css(".window.lit")) == 21
  tab.press("2")
  expect tab.is_visible("30 of 100 birds got through")
}

test "words can be looked up by how they start" {
  tab = open_tab("/")
  tab.click("How to play")
  expect tab.name_of(css(field)) == "Look in the list of 19,769 words"
  expect tab.has_text(css(".found"), "with no names of people and places.")
  tab.type(css(field), " Owl ")
  expect tab.texts(css(".found")) == ["OWL, OWLET, OWLETS, OWLS"]
  tab.type(css(field), "vireo")
  expect tab.texts(css(".found")) == ["VIREO, VIREOS"]
  tab.type(css(field), "owx")
  expect tab.texts(css(".found")) == ["No word in the list starts with OWX."]
  tab.type(css(field), "z")
  expect tab.texts(css(".found"))[0].ends_with(" and 35 more")
}

test "the search finds eight-letter words in -ED and -ING" {
  tab = open_tab("/")
  tab.click("How to play")
  for word in "SLEEPING WATCHING SWIMMING ARRIVING HAPPENED MIGRATED SUPPLIED ADMITTED".words() {
    tab.type(css(field), word)
    expect tab.texts(css(".found")) == [word]
  }
}

test "away from a tower, closing the help returns the focus to its button" {
  tab = open_tab("/season")
  tab.click("How to play")
  tab.press("escape")
  expect tab.count(css("dialog")) == 0 and tab.is_focused("How to play")
}

test "the help explains locks, steps and flags, and their keys" {
  tab = open_tab("/")
  tab.click("How to play")
  for phrase in ["padlock under a switch", "beside a word", "last 50", "flags a switch", "undoes"] {
    expect tab.has_text(css(".help"), phrase)
  }
}

test "the help explains Back to best and its key" {
  tab = open_tab("/")
  tab.click("How to play")
  expect tab.has_text(css(".help"), "Back to best puts the switches on your best answer")
  expect tab.texts(css(".help .wide-only"))[0].ends_with("B goes back to your best.")
}
