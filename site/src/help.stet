import widgets/dialog { Dialog }
import widgets/shortcuts { KeyCaps }
import ./words

const most_words_shown = 24

pub view Help(on.close) {
  <Dialog aria-label="How to play" on.close={on.close()}>
    <div class="help">
      <header>
        <h2>"How to play"</h2>
        <button class="primary" on.click={on.close()}>"Got it"</button>
      </header>
      <p>"Birds migrate by night, and a lit tower draws them in. You manage the building."</p>
      <ol>
        <li>
          <b>"Throw a switch, or press a window. "</b>
          "Every window with that number goes dark, on every floor. Throw it again to light them."
        </li>
        <li>
          <b>"Leave a word on every floor. "</b>
          "The lit letters are read from left to right, and any word in the list will do."
        </li>
        <li>
          <b>"Go darker. "</b>
          "The more windows are dark, the more birds get through. The darkest answer saves them all,"
          " and reads as a message from the roof down."
        </li>
        <li>
          <b>"Lock what you’re sure of. "</b>
          "The padlock under a switch locks or unlocks it, and the one beside a word locks every "
          "switch on that floor. A locked switch won’t move, even for All lights on. "
          "Unlock all frees them."
        </li>
        <li>
          <b>"Take a step back. "</b>
          "Undo and Redo go through your last 50 changes to the switches and the locks. "
          "You keep your hints and your best. Back to best puts the switches on your best answer, "
          "unless a locked one would have to move."
        </li>
      </ol>
      <p class="muted">
        "Stuck? Find a letter that can’t belong on its floor, or one that the floor can’t do without."
        " Or take a hint, which flags a switch that’s locked the wrong way, or else names a word."
      </p>
      <p class="muted wide-only">
        "The keys " <KeyCaps keys="1"/> " to " <KeyCaps keys="9"/> ", " <KeyCaps keys="0"/> ", "
        <KeyCaps keys="-"/> " and " <KeyCaps keys="="/> " throw the switches. " <KeyCaps keys="h"/>
        " gives a hint, and " <KeyCaps keys="r"/> " puts all the lights on. "
        <KeyCaps keys="l"/> " and then a switch’s key locks or unlocks it, and " <KeyCaps keys="u"/>
        " unlocks all. " <KeyCaps keys="z"/> " undoes, and " <KeyCaps keys="y"/> " redoes. "
        <KeyCaps keys="b"/> " goes back to your best."
      </p>
      <Lookup/>
    </div>
  </Dialog>
}

view Lookup() {
  var typed = ""
  live start = @typed.trim().upper_ascii()
  live found = words.starting_with(@start)

  <label>
    "Look in the list of {words.all.size.with_commas()} words"
    <input type="search" autocomplete="off" spellcheck="false" value={edit @typed}/>
  </label>
  <p class="found" role="status">
    if @start.is_empty() {
      "They’re everyday words of up to eight letters, with no names of people and places."
    } else if @found.is_empty() {
      "No word in the list starts with {@start}."
    } else if @found.size > most_words_shown {
      "{@found[..most_words_shown].join(", ")} and {(@found.size - most_words_shown).with_commas()} more"
    } else {
      {@found.join(", ")}
    }
  </p>
}
