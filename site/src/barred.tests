import test_tabs { open_tab }
import time
import ./helpers { press_each, shown, tower_of }
import ./message
import ./nightly
import ./season
import ./words

// The barred words that each floor can show, found by reading it under every setting.
fn shown_by(tower: Tower) -> List<List<Text>> {
  tower.floors.map(floor => {
    var readings = Set<Text>()
    for setting in 0..tower.setting_count() { _ = readings.add(floor.reading(setting)) }
    var text = ""
    for reading in readings { text += "{reading} " }
    all.filter(word => text.contains(word))
  })
}

fn shows_none(tower: Tower) -> Bool { shown_by(tower).all(found => found.is_empty()) }

test "the common obscenities are barred" {
  obscenities = "COCK COON CUNT FAG FUCK PISS PORN RAPE SHIT SLUT TITS TWAT WANK WHORE"
  for word in obscenities.words() { expect all.has(word) }
}

test "a floor shows a word only as an unbroken run, which may be inside a longer one" {
  expect shown_by(tower_of("X1F1A1X2G1X1-X1F1A1X2X1G2")) == [["FAG"], []]
}

expect has_in_order("COUNT", "CUNT") and has_in_order("RACCOON", "COON")
expect has_in_order("SHIRTS", "SHIT") and not has_in_order("THIS", "SHIT")
expect not has_in_order("CON", "COON") and not has_in_order("", "FAG")

test "no setting of a season tower shows a barred word" {
  set_time_limit(120s)
  for night in season.nights() { expect shows_none(night.puzzle.tower) }
}

test "no setting of a night of 2027 shows a barred word" {
  set_time_limit(120s)
  month = each(1..=12)
  for day in 1..=31 {
    night = nightly.night_of(time.Date.of(2027, month, day) else continue) else panic("no tower")
    expect shows_none(night.puzzle.tower)
  }
}

test "HIT IT FOR US never shows a barred word, however it's wired" {
  set_time_limit(120s)
  for seed in 0..100 { expect shows_none(message.hide("hit it for us", seed).tower) }
}

test "a floor is excused only for the barred words that its own word has in order" {
  set_time_limit(120s)
  excused = [["CUNT"], [""], ["COON"], ["SHIT"]]
  for row, found in shown_by(message.hide("Count my raccoon shirts", each(0..20)).tower) {
    expect found.all(word => excused[row].has(word))
  }
}

// These are the listed words that a cover or a decoy is likeliest to turn into a barred one.
fn one_letter_from(word: Str) -> List<Text> {
  parts = List.filled_by(word.size, i => Text(word[..i]) + word[i + 1..])
  words.all.filter(it => parts.any(part => it.contains(part)) and not has_in_order(it, word))
}

test "a message that's one letter from a barred word is wired, and never shows it" (
  picks: [u16; 2],
  count: u8,
  seed: u16,
) {
  set_time_limit(120s)
  barred = all[picks[0] % all.size]
  near = one_letter_from(barred)
  if near.is_empty() { return }
  made = message.hide("{near[picks[1] % near.size]} ".repeat(2 + count % 6), seed)
  for found in shown_by(made.tower) { expect not found.has(barred) }
}

test "a rewired tower doesn't show the barred word that its first wiring did" with test_tabs {
  (address, keys, word) = each(
    ("/night/11", "1 8 9", "CUNT"),
    ("/night/8", "5 6 7", "COCK"),
    ("/date/2027-03-30", "", "WHORE"),
  )

  tab = open_tab(address)
  press_each(tab, keys)
  readings = shown(tab, ".reading")
  expect readings.words().list().size >= 6 and not readings.contains(word)
}
