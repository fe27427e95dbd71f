// The built-in word list. It has everyday words only, so that no tower hangs on an obscure one.

const source: Str = embed "words.txt"

// The words are in capitals and in alphabetical order.
pub const all: List<Text> = source.words().list().map(word => Text(word))

// The prover can't go through so long a list, so the rule is on a type that holds for any list.
type Index { words: List<Text>, set: Set<Text> }
  claim every word: Text { @set.has(word) == @words.has(word) }

fn Index.new(words: List<Text>) -> Index {
  claim result.words == words

  Index { words, set: Set.of(words) }
}

fn Index.has(self, word: Str) -> Bool {
  claim result == @words.has(word)

  @set.has(word)
}

const index = Index(all)

pub fn is_listed(word: Str) -> Bool {
  claim result == all.has(word)

  index.has(word)
}

pub fn starting_with(start: Str) -> List<Text> { all.filter(word => word.starts_with(start)) }
