// The words that the page's own towers mustn't show, however their switches stand.
import ./setting { Setting, max_switches }
import ./tower { Floor, Tower }

// Obscenities, and then slurs. Barring another word rewires each nightly tower that can show it.
pub const all: List<Text> = [
  "COCK", "COON", "CUNT", "FAG", "FUCK", "PISS", "PORN", "RAPE", "SHIT", "SLUT", "TITS", "TWAT",
  "WANK", "WHORE",
  "BEANER", "CHINK", "COOLIE", "DAGO", "DARKIE", "DARKY", "DYKE", "GOOK", "INJUN", "JAP", "KAFFIR",
  "KIKE", "NIGGA", "NIGGER", "PAKI", "RAGHEAD", "REDSKIN", "RETARD", "SAMBO", "SHEMALE", "SPIC",
  "SQUAW", "TRANNY", "WETBACK", "WOG", "WOP", "YID",
]

// `own_words` has a word for each floor if someone chose the message, and is empty otherwise.
pub spec fn is_clean(tower: Tower, own_words: [Text]) -> Bool {
  every row, floor in tower.floors {
    every word in all {
      every setting: Setting {
        if floor.reading(setting).contains(word) {
          own_words.get(row) is some(own) and has_in_order(own, word)
        }
      }
    }
  }
}

pub fn allows(tower: Tower, own_words: [Text]) -> Bool {
  claim result == is_clean(tower, own_words)

  for row, floor in tower.floors {
    for word in all {
      is_excused = own_words.get(row) is some(own) and has_in_order(own, word)
      if not is_excused and can_show(floor, word) { return false }
    }
  }

  true
}

fn can_show(floor: Floor, word: Str) -> Bool {
  claim result == any setting: Setting { floor.reading(setting).contains(word) }

  // Few floors have all of a word's letters, so this spares nearly every search.
  if not word.bytes.all(letter => floor.windows.any(window => window.letter == letter)) {
    return false
  }

  for setting in 0..1 << max_switches {
    if floor.reading(setting).contains(word) { return true }
  }

  false
}

// Whether the text has the word's letters in order, as SHIRT has SIT's.
fn has_in_order(text: Str, word: Str) -> Bool {
  var found = 0
  for letter in text.bytes {
    if word.bytes.get(found) == letter { found += 1 }
  }

  found == word.size
}
