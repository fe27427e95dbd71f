import codec
import sha256

expect is_listed("A") and is_listed("WREN") and is_listed("SPARROWS") and is_listed("ZOOS")
expect not is_listed("") and not is_listed("WRE") and not is_listed("WRENN")

test "days, months, short words and birds are listed, in American spelling of up to eight letters" {
  listed = "MONDAY TUESDAY THURSDAY FRIDAY SATURDAY SUNDAY JANUARY FEBRUARY APRIL JUNE JULY AUGUST"
    + " OCTOBER NOVEMBER DECEMBER AD AH EH EX ID OK PI UH UM YAY AUNTIE EMOJI SELFIE LIEN"
    + " JUNCO JUNCOS VIREO VIREOS"

  for word in listed.words() { expect is_listed(word) }
  for word in ["WEDNESDAY", "SEPTEMBER", "COLOUR"] { expect not is_listed(word) }
}

test "the list is in capitals and in order, with no word twice" {
  for i, word in all {
    expect 1 <= word.size <= 8 and word.bytes.all(letter => letter is 'A'..='Z')
    expect i == 0 or all[i - 1] < word
  }
}

// The ways that a verb might be spelled with an ending, as in WATCHING, ARRIVING or SWIMMING.
fn spellings(verb: Str, ending: Str) -> List<Text> {
  (stem, last) = (verb[..verb.size - 1], verb[verb.size - 1..])
  var found: List<Text> = ["{verb}{ending}", "{verb}{last}{ending}"]
  if last == "E" { found.push("{stem}{ending}") }
  if last == "Y" and ending == "ED" { found.push("{stem}IED") }
  if last == "C" { found.push("{verb}K{ending}") }
  found
}

fn has_form(verb: Str, ending: Str) -> Bool { spellings(verb, ending).any(form => is_listed(form)) }

// Some of these are doubtful or aren't verbs at all, like SAINT, so a few may lack the form.
test "at every length up to eight, most words that take -ED take -ING too" {
  size = each(6, 7, 8)
  verbs = all.filter(verb => spellings(verb, "ED").any(it => it.size == size - 1 and is_listed(it)))
  expect verbs.size > 200 and 5 * verbs.count(verb => has_form(verb, "ING")) >= 4 * verbs.size
}

test "no ending is far rarer with eight letters than with seven" {
  ending = each("ED", "ING", "S")
  counts = [7, 8].map(size => all.count(word => word.size == size and word.ends_with(ending)))
  expect 2 * counts[1] >= counts[0]
}

test "everyday verbs have their eight-letter forms, however the ending is spelled" {
  (ending, verbs) = each(
    ("ED", "ANSWER FOLLOW LISTEN TRAVEL BELIEVE RECEIVE IMAGINE OCCUR SCRUB OCCUPY PANIC"),
    ("ING", "SPEAK TEACH LAUGH CARRY ENJOY CHANGE INVITE BECOME SHOP STOP PLAN QUIT AGREE"),
  )

  for verb in verbs.words() { expect has_form(verb, ending) }
}

// The list is final. Dropping a word could take away the answer to a link that's been sent, adding
// one could beat a link's message, and either could rewire the nightly towers.
test "the list is the one that links and saved games were made with" {
  expect all.size == 19_769
  expect codec.hex(sha256.sha256(all.join(" ")))
    == "436efa72097003d0b7d7db3225ecfca931a47db5d64335181d73f306299fa70a"
}

// Older links were made with a shorter list, which had few eight-letter words in -ED or -ING.
fn is_later_addition(word: Str) -> Bool {
  older_list_had =
    "ANYTHING BUILDING CLEARING CLIMBING CLOTHING CROSSING DUCKLING EXCITING GREETING"
      + " LEARNING NESTLING PAINTING STARLING YEARNING"

  word.size == 8
    and (word.ends_with("ED") or word.ends_with("ING"))
    and not older_list_had.contains(word)
}

test "the list keeps every word of older links' list, and adds only their -ED and -ING forms" {
  older = all.filter(word => not is_later_addition(word))
  expect older.size == 18_142
  expect codec.hex(sha256.sha256(older.join(" ")))
    == "0702daa7039d485ab52416099a0a4dbfa643eb40957e9201e4df7a1474bd706f"

  forms = Set.of(older.flat_map(word => spellings(word, "ED") + spellings(word, "ING")))
  for word in all { expect forms.has(word) or not is_later_addition(word) }
}

test "a lookup finds every word in the list, and no near miss that isn't there" {
  for word in all {
    expect is_listed(word) and not is_listed(word.lower_ascii())
    for near in ["{word}S", Text(word.first_bytes(word.size - 1))] {
      expect is_listed(near) == (all.get(all.partition_point(it => it < near)) == near)
    }
  }
}
