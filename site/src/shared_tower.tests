import test_tabs { css, open_tab }
import ./helpers { no_tower, small_plan }

with test_tabs

test "every answer to a tower is accepted, though a link plans none of them" {
  tab = open_tab("/tower?plan={small_plan}")
  var results = List<Text>()
  for number in [4, 2, 3, 2] {
    tab.click("Switch {number}")
    results.append(tab.texts(css(".report h2")))
  }

  expect results == ["33 of", "66 of", "All", "66 of"].map(it => "{it} 100 birds got through")
}

test "a tower whose only answer is OK AD opens, and can be solved" {
  tab = open_tab("/tower?plan=O1K1X2-A1D1Z2")
  expect tab.texts(css(".score dd")) == ["0", "—", "2"]
  tab.click("Switch 2")
  expect tab.is_visible("“OK AD”") and tab.is_visible("All 100 birds got through")
}

test "either of two answers that tie saves the flock, and is quoted in its own words" {
  tab = open_tab("/tower?plan=O1W1L1S2K2Y2-F1L1Y1A2I2R2")
  (number, quoted) = each((1, "“SKY AIR”"), (2, "“OWL FLY”"))
  tab.click("Switch {number}")
  expect tab.texts(css(".report h2")) == ["All 100 birds got through"]
  expect tab.texts(css(".message")) == [quoted] and tab.is_disabled("Hint")
}

test "a link that's damaged, or whose tower has no answer, says so" {
  tab = open_tab("/tower" + each("", "?plan=", "?plan=P1L2A1X4N1T3-Q4B1", "?plan=Q1X2-Z1J2"))
  expect tab.is_visible(no_tower)
}
