import test_tabs { BrowserTab, css, open_blank_tab, open_tab, wait }
import ./helpers { no_tower, shown_off, store_game, throw_to }
import ./setting { Setting }

with test_tabs

test "tonight's tower goes by the player's own date" {
  tab = open_blank_tab()
  (zone, hours) = each(("Pacific/Kiritimati", 14), ("Pacific/Pago_Pago", -11))
  tab.set_time_zone(zone)
  tab.visit("/season")
  tab.click("Tonight")
  expect tab.address().ends_with("/date/{time.date(Clock.now() + 1h * hours)}")
  tab.press("3")
  expect shown_off(tab) == "3"
}

test "the tower stays when midnight passes, until Tonight is chosen again" {
  tab = open_tab("/tonight")
  tab.click("Switch 1")
  readings = tab.texts(css(".reading"))
  wait(24h)
  tab.reload()
  expect tab.texts(css(".reading")) == readings
  tab.click("Tonight")
  expect tab.texts(css(".reading")) != readings and tab.count(css(".window.lit")) == 48
}

fn darkest_on(date: Str) -> Setting {
  day = time.Date.parse(date) else panic("that's no date")
  nightly.night_of(day)?.puzzle.darkest else panic("it has no tower")
}

test "a date's tower goes back to its best, and the night before has none of its own" {
  tab = open_tab("/date/2027-03-01")
  throw_to(tab, darkest_on("2027-03-01"))
  for target in ["All lights on", "Back to best"] { tab.click(target) }
  expect tab.is_visible("All 100 birds got through")
  tab.click("Play the night before")
  expect tab.is_disabled("Back to best")
}

test "solving a date's tower leads to the night before" {
  tab = open_tab("/date/2027-03-01")
  expect tab.is_visible("The night of March 1, 2027")
  throw_to(tab, darkest_on("2027-03-01"))
  expect tab.is_visible("All 100 birds got through")
  tab.click("Play the night before")
  expect tab.is_visible("The night of February 28, 2027") and tab.count(css(".window.lit")) == 48
}

// The other tests of the nightly towers run as native code, and this one as the page's JavaScript.
test "a game that was saved for a date is still there" {
  (date, plan, game, score) = each(
    (
      "2027-01-08",
      "W2M9I7L10U5D8E9W9-R7O4B8I1N6T5R5S10-T3R4A1C5N3C6E7S3"
        + "-B9U9Y5N8K9E10A2R1-S6T10I4L2F9L7E9A5-P3R8H5G5O7O4F6S1",
      `{"best":276}`,
      "20",
    ),
    (
      "2027-01-09",
      "B3O7W1V6E1L10D8D5-C5T6T2E4A10L3T5S9-C2O6A7L3L4E9R9S9"
        + "-O8D1R1I1V10E4R7L5-G10I5R3A2Y7E9E6R9-R2D6I10V7N5E4R4S3",
      `{"best":305}`,
      "22",
    ),
    (
      "1969-12-31",
      "O4B10O7L5D8U2L3Y3-L5S2O9O1N10E6R6S7-S10T3I9S2N8G5R4Y3"
        + "-A3R9O7U10N8C4D5S2-Q10U9I1I4E8S6T7S6-D1T6U9E2N5E7R6S8",
      `{"best":46}`,
      "20",
    ),
  )

  tab = open_blank_tab()
  store_game(tab, plan, game)
  tab.visit("/date/{date}")
  expect tab.texts(css(".score dd")) == ["0", score, score]
}

test "a date that doesn't exist has no tower" {
  expect open_tab("/date/2027-02-30").is_visible(no_tower)
}

test "the year 0000 has no tower" {
  tab = open_tab(each("/date/0000-01-01", "/date/0000-12-31"))
  expect tab.texts(css("h1")) == [no_tower]
}

// The years are the ends of the range, and those that calendars are apt to get wrong.
test "a night is headed with its own date, and only the year 0000 has none" {
  set_time_limit(120s)
  year = each(0, 1, 2, 99, 100, 999, 1582, 1969, 9999)
  (date, in_words) = each(("01-01", "January 1"), ("10-10", "October 10"), ("12-31", "December 31"))
  tab = open_tab("/date/{year.zero_pad(4)}-{date}")
  expect tab.texts(css(".eyebrow")).join("")
    == if year == 0 { "" } else { "The night of {in_words}, {year}" }
}

test "going back a night at a time ends at the first night, and not at a bad address" {
  tab = open_tab("/date/0001-01-02")
  throw_to(tab, darkest_on("0001-01-02"))
  tab.click("Play the night before")
  expect tab.texts(css("h1")) == ["Juniper House"]
  throw_to(tab, darkest_on("0001-01-01"))
  expect tab.is_visible("All 100 birds got through") and not tab.is_visible("Play the night before")
}
