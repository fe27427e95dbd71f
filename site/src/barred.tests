import test_tabs { open_tab }
import ./helpers { press_each, shown }

test "the floors that were found spelling obscenities don't" with test_tabs {
  (address, keys, word) = each(
    ("/night/11", "1 8 9", "CUNT"),
    ("/night/8", "5 6 7", "COCK"),
    ("/date/2027-03-30", "", "WHORE"),
  )

  tab = open_tab(address)
  press_each(tab, keys)
  readings = shown(tab, ".reading")
  expect readings.words().list().size >= 6 and not readings.contains(word)
}
