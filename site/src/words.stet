// The built-in word list. It has everyday words only, so that no tower hangs on an obscure one.

const source: Str = embed "words.txt"

// The words are in capitals and in alphabetical order.
pub const all: List<Text> = source.words().list().map(word => Text(word))

const listed = Set.of(all)

pub fn is_listed(word: Str) -> Bool { listed.has(word) }

pub fn starting_with(start: Str) -> List<Text> { all.filter(word => word.starts_with(start)) }
