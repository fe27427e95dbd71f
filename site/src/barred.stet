// The words that the page's own towers mustn't show, however their switches stand.
import ./setting { Setting }
import ./tower { Tower }

// Obscenities, and then slurs. Barring another word rewires each nightly tower that can show it.
pub const all: List<Text> = [
  "COCK", "COON", "CUNT", "FAG", "FUCK", "PISS", "PORN", "RAPE", "SHIT", "SLUT", "TITS", "TWAT",
  "WANK", "WHORE",
  "BEANER", "CHINK", "COOLIE", "DAGO", "DARKIE", "DARKY", "DYKE", "GOOK", "INJUN", "JAP", "KAFFIR",
  "KIKE", "NIGGA", "NIGGER", "PAKI", "RAGHEAD", "REDSKIN", "RETARD", "SAMBO", "SHEMALE", "SPIC",
  "SQUAW", "TRANNY", "WETBACK", "WOG", "WOP", "YID",
]

// `own_words` has a word for each floor if someone chose the message, and is empty otherwise.
pub spec fn is_clean(tower: Tower, own_words: [Text]) -> Bool {
  every row, floor in tower.floors {
    every word in all {
      every setting: Setting {
        if floor.reading(setting).contains(word) {
          own_words.get(row) is some(own) and has_in_order(own, word)
        }
      }
    }
  }
}

// Whether the text has the word's letters in order, as SHIRT has SIT's.
fn has_in_order(text: Str, word: Str) -> Bool {
  var found = 0
  for letter in text.bytes {
    if word.bytes.get(found) == letter { found += 1 }
  }

  found == word.size
}
