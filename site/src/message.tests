import unicode { Category }

expect words_in("  Happy bird-day, friend!") == ["HAPPY", "BIRD", "DAY", "FRIEND"]

test "a phone's quotes, dashes, dots and spaces aren't taken for parts of words" {
  typed = each("“I love you”", "I love you…", "I love—you", "I\u{a0}love you", "I 'love' ‘you’")
  expect words_in(typed) == ["I", "LOVE", "YOU"]
}

fn characters_of(kind: Category) -> List<Char> {
  var found = List<Char>()
  for code in 0..0x110000 {
    if Char.of(u32(code)) is some(c) and unicode.category(c) == kind { found.push(c) }
  }

  found
}

test "every space, dash, bracket and quotation mark in Unicode is left out of a message" {
  set_time_limit(120s)
  kind: Category = each(
    :space_separator, :dash_punctuation, :open_punctuation, :close_punctuation,
    :initial_punctuation, :final_punctuation,
  )

  for mark in characters_of(kind) {
    expect words_in("{mark}come{mark} {mark} home{mark}{mark}") == ["COME", "HOME"]
    expect mark == '’' or words_in("come{mark}home") == ["COME", "HOME"]
  }
}

// Leaving one of these out would hide a message that says something else.
test "an apostrophe, a number or a symbol stays in the message, to be refused" {
  kept = each("WE'RE", "WE’RE", "2", "&", "%", "❤")
  expect hide("cats {kept} dogs", 0) fails Problem.unlisted([kept])
}

test "a message that can't be a tower is refused, with the reason" {
  expect hide(each("", " ?! ", "owl"), 0) fails Problem.too_short
  expect hide("a b c d e f g h", 0) fails Problem.too_long
  expect hide("Zoë can't see Paris", 0) fails Problem.unlisted(["ZOë", "CAN'T", "PARIS"])
}

// These were sorted by hand, and include words that several reasons fit and words at the limit.
const words_by_reason: List<(Text, Text)> = [
  ("Something other than the letters A to Z", "DON'T SHOULDN’T R2D2 1234567890 ÉÉÉÉÉ ❤"),
  ("Over eight letters", "CHRISTMAS WEDNESDAY"),
  ("Not in the word list", "SAM PORTUGAL COLOUR"),
]

test "a refusal names each refused word once, under its reason, and says nothing else" {
  pool = words_by_reason.flat_map(((_, sorted)) => words_in(sorted)) + words_in("owl midnight")
  first = each(pool)
  for second in pool {
    for third in pool {
      typed = [first, second, third]
      var sentences = List<Text>()
      for (reason, sorted) in words_by_reason {
        var named = List<Text>()
        for word in typed {
          if words_in(sorted).has(word) and not named.has(word) { named.push(word) }
        }

        if not named.is_empty() { sentences.push("{reason}: {named.join(", ")}.") }
      }

      if sentences.is_empty() { continue }
      expect refusal_of("{first} {second.lower_ascii()}, {third}!") == sentences.join(" ")
    }
  }
}

fn refusal_of(text: Str) -> Text? {
  _ = hide(text, 0) catch problem { return explain(problem) }
  none
}

test "the shortest, longest and most repetitive messages can all be hidden" {
  text = each(
    "a a",
    "I a I a I a I",
    "I love you",
    "cats dogs owls",
    "midnight birthday",
    "a midnight",
    "midnight ".repeat(7),
  )

  made = hide(text, each(0..3))
  expect made.message() == words_in(text)
}

test "any few listed words can be hidden" (picks: [u16; 7], count: u8, seed: u16) {
  set_time_limit(120s)
  message = picks[..2 + count % 6].map(pick => words.all[pick % words.all.size])
  made = hide(message.join(" "), seed)
  expect made.message() == message
}

expect hide("happy bird day", 0).tower.switch_count == 6
expect hide("see you all back here in spring", 0).tower.switch_count == 12
