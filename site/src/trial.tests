import test_tabs { BrowserTab, css, open_tab }
import ./helpers { shown, shown_off }

with test_tabs

// Wires a message, and returns its link without the name of the site.
fn wire(tab: BrowserTab, text: Str) -> Text {
  tab.type("Message, of two to seven words", text)
  tab.click("Wire the tower")
  "/" + tab.value("Link to send").split_n('/', 4)[3]
}

// The workshop's preview shows which switches to throw.
fn try_and_solve(tab: BrowserTab) {
  numbers = Set.of(tab.texts(css(".window:not(.lit) .tag")))
  tab.click("Try it yourself")
  for number in numbers { tab.click("Switch {number}") }
}

fn is_untouched(tab: BrowserTab) -> Bool {
  tab.count(css(".window")) == tab.count(css(".window.lit"))
    and tab.texts(css(".score dd"))[1] == "—"
    and shown(tab, ".hint") == ""
    and tab.is_disabled("Undo")
}

test "solving your own tower doesn't give its message away to whoever opens the link" {
  maker = open_tab("/make")
  link = wire(maker, "will you marry me")
  try_and_solve(maker)
  maker.reload()
  expect maker.is_visible("“WILL YOU MARRY ME”")

  friend = open_tab(link)
  expect is_untouched(friend)
  friend.press("1")
  friend.close()
  expect maker.is_visible("“WILL YOU MARRY ME”") and shown_off(open_tab(link)) == "1"
}
