// Turns what someone types into a tower that hides it.
import unicode
import ./barred
import ./maker
import ./puzzle { Puzzle }
import ./setting { all_on, max_switches }
import ./tower { max_floors, max_width }
import ./words

pub type Problem = too_short | too_long | unlisted(List<Text>) | no_wiring

pub table explain(problem: Problem) -> Text {
  :too_short         => "Write at least two words. Each one gets a floor."
  :too_long          => "A tower has at most {max_floors} floors, so leave some words out."
  :unlisted(missing) => name_by_reason(missing)
  :no_wiring         => "No wiring turned up for those words. Try again, or add a word."
}

table Reason  | label: Str {
  not_letters | "Something other than the letters A to Z"
  over_eight  | "Over eight letters"
  not_in_list | "Not in the word list"
}

// Why a word isn't listed. If several reasons fit, it gets the first.
fn reason_for(word: Str) -> Reason {
  if not word.bytes.all(letter => letter is 'A'..='Z') { return :not_letters }
  if word.size > 8 { :over_eight } else { :not_in_list }
}

// A sentence for each reason that some word has, with no word named twice.
fn name_by_reason(missing: [Text]) -> Text {
  var sentences = List<Text>()
  for reason in Reason.all {
    var named = List<Text>()
    for word in missing {
      if reason_for(word) == reason { named.push_unique(word) }
    }

    if not named.is_empty() { sentences.push("{reason.label}: {named.join(", ")}.") }
  }

  sentences.join(" ")
}

// The words, in capitals and without their punctuation.
pub fn words_in(text: Str) -> List<Text> {
  unicode.split_where(text, is_between_words)
    .map(part => unicode.trim_where(part, is_apostrophe).upper_ascii())
    .filter(word => not word.is_empty())
}

// It's a quotation mark at either end of a word. Inside one it stays, so that WE'RE isn't WERE.
fn is_apostrophe(c: Char) -> Bool { c is '\'' | '’' }

fn is_between_words(c: Char) -> Bool {
  match unicode.category(c) {
    :space_separator | :dash_punctuation | :open_punctuation | :close_punctuation => true
    :initial_punctuation | :final_punctuation => not is_apostrophe(c)
    else => c.is_space() or c is '.' | ',' | '!' | '?' | ';' | ':' | '"' | '…'
  }
}

// A longer message gets more switches, and a longer word gets wider floors.
pub fn hide(text: Str, seed: Int) -> Puzzle {
  claim if succeeds { result.message() == words_in(text) }
  claim if succeeds {
    maker.has_one_darkest(result) and not result.tower.is_solved(all_on)
  }

  claim if succeeds { barred.is_clean(result.tower, words_in(text)) }

  message = words_in(text)
  if message.size < 2 { fail Problem.too_short }
  if message.size > max_floors { fail Problem.too_long }
  missing = message.filter(word => not words.is_listed(word))
  if not missing.is_empty() { fail Problem.unlisted(missing) }

  longest = message.map(word => word.size).max() else 0
  width = (longest + 3).clamp(7, max_width)

  // A lopsided message, such as A MIDNIGHT, can't spread many circuits over more than one floor.
  for switch_count in reverse 2..=min(2 * message.size, max_switches) {
    if maker.wire(message, width, switch_count, seed, own_words: message) is some(made) {
      return made
    }
  }

  fail Problem.no_wiring
}
