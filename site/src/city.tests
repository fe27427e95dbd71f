import test_tabs { css, open_tab }
import ./helpers { no_tower, throw_to }

with test_tabs

test "a new season has twelve towers, with every light on" {
  tab = open_tab("/season")
  expect tab.is_visible("0 of 1,200 birds have got through")
  expect tab.count(css("li")) == 12
    and tab.texts(css(".result"))[..2] == ["4 switches", "5 switches"]
  expect tab.count(css("rect:not(.lit)")) == 0 and tab.count(css("q")) == 0
}

test "the next tower is offered once this one is solved, and starts with its own switches" {
  tab = open_tab("/")
  expect not tab.is_visible("Next tower")
  tab.click("Switch 2")
  expect tab.texts(css("h1")) == ["The Old Exchange"]
  tab.click("Next tower")
  expect tab.address().ends_with("/night/2") and tab.texts(css("h1")) == ["Athena House"]
  expect tab.count(css(".window.lit")) == 28 and tab.count(css(".traced")) == 0
  tab.visit("/")
  expect tab.texts(css("h1")) == ["Athena House"]
}

test "the next tower is still offered after the answer is spoiled, and after a reload" {
  tab = open_tab("/")
  tab.click("Switch 1")
  expect not tab.is_visible("Next tower")
  for number in [1, 2] { tab.click("Switch {number}") }
  tab.click(each("Switch 1", "All lights on"))
  expect tab.is_visible("The flock is waiting") and tab.is_visible("Next tower")
  tab.reload()
  expect tab.is_visible("Next tower")
  tab.visit("/")
  expect tab.texts(css("h1")) == ["Athena House"]
}

test "the season adds up each tower's best answer, and not its latest setting" {
  tab = open_tab("/night/1")
  for number in [2, 4, 1] { tab.click("Switch {number}") }

  // VOWELS CROWNS THEN NIGHTS has 6 windows dark, of a possible 13.
  tab.visit("/night/2")
  tab.click("Switch 2")
  tab.click("Season")
  expect tab.is_visible("146 of 1,200 birds have got through")
  expect tab.texts(css(".result"))[..3] == ["100 of 100 birds", "46 of 100 birds", "6 switches"]
  expect tab.texts(css("q")) == ["LET THEM PASS"]
  expect tab.texts(css(".solved b")) == ["1. The Old Exchange", "2. Athena House"]
  expect not tab.has_text(css(".city"), "The city is as dark as it can be.")
  expect tab.count(css("li:nth-child(1) rect:not(.lit)")) == 10
  expect tab.count(css("li:nth-child(2) rect:not(.lit)")) == 6
}

test "each of the city's towers leads to its own night" {
  tab = open_tab("/season")
  (number, name) = each((1, "The Old Exchange"), (12, "The Spire"))
  tab.click(css("li:nth-child({number}) a"))
  expect tab.texts(css("h1")) == [name] and tab.title().starts_with(name)
}

test "the whole season can be played to its end" {
  set_time_limit(120s)
  tab = open_tab("/")
  for i, night in season.nights() {
    throw_to(tab, night.puzzle.darkest)
    expect tab.is_visible("All 100 birds got through") and tab.is_visible(night.afterword)
    expect tab.texts(css(".eyebrow")).map(it => it.upper_ascii()) == ["NIGHT {i + 1} OF 12"]
    tab.click(if i < 11 { "Next tower" } else { "See your season" })
  }

  expect tab.is_visible("1,200 of 1,200 birds have got through")
  expect tab.has_text(css(".city"), "The city is as dark as it can be.")
  tab.visit("/")
  expect tab.count(css("q")) == 12
}

test "an address that has no tower says so" {
  tab = open_tab(each("/night/0", "/night/13", "/night/owl", "/nowhere"))
  expect tab.is_visible(no_tower)
}
