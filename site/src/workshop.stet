// The screen on which someone hides a message in a tower.
import browser
import icons { Icon }
import router
import ./barred
import ./copying { Copier }
import ./draft { Draft }
import ./facade { Facade }
import ./game { Game }
import ./layout { Layout }
import ./link { longest_clue }
import ./message
import ./plan
import ./puzzle { Puzzle }
import ./setting { Circuit, Setting, thrown }
import ./stage { Stage }
import ./tower { Tower }
import ./trial

fn puzzle_of(found: Tower?) -> Puzzle? { Puzzle.of(try found) }

// What's in storage may have been edited, or wired by an older page that barred no words.
fn to_show(kept: Puzzle?) -> Puzzle {
  if kept is some(puzzle) and barred.allows(puzzle.tower, puzzle.message()) { return puzzle }
  Puzzle.of(draft.sample_tower) else panic("the sample has no answer")
}

view Workshop() at "/make" in Layout {
  var traced: Circuit? = none
  var problem = ""
  live written = draft.current.plan
  live kept = puzzle_of(plan.read(@written))
  live made = to_show(@kept)

  // The preview stands on the darkest answer until its windows are pressed.
  var tried: Setting? = none
  live preview = Game(@made, setting: @tried else @made.darkest)

  // The link is withheld while the tower hides something other than what's in the field.
  live is_current = @kept == @made and message.words_in(draft.current.text) == @made.message()

  fn write(text: Str) {
    @problem = ""

    // With the tower damaged, only the text that's being replaced says what the clue was for.
    clue = if @kept is none { "" } else { draft.current.clue }
    draft.keep(Draft { ..draft.current, text, clue })
  }

  fn wire() {
    @problem = ""
    puzzle = message.hide(draft.current.text, Random.below(1 << 30)) catch reason {
      @problem = message.explain(reason)
      return
    }

    has_new_words = @kept is some(last) and last.message() != puzzle.message()
    clue = if has_new_words { "" } else { draft.current.clue }
    draft.keep(Draft { ..draft.current, clue, plan: plan.write(puzzle.tower) })
    @tried = none
  }

  <title>"Make a tower · Lights Out for Migration"</title>
  <Stage>
    view heading() {
      <p class="eyebrow">"Make a tower"</p>
      <h1>"Hide a message"</h1>
      <p>"Your words become the darkest answer. Your friend starts with every light on."</p>
    }
    view tower() {
      <Facade
        game={@preview}
        traced={edit @traced}
        on.throw={@tried = thrown(@preview.setting, value)}
      />
    }
    view controls() {
      <form on.submit={wire()}>
        <label>
          "Message, of two to seven words"
          <input autocomplete="off" value={draft.current.text} on.input={write(value)}/>
        </label>
        if not @problem.is_empty() { <p class="problem" role="alert">{@problem}</p> }
        <button class.primary={not @is_current}>
          <Icon name={icons.cable}/>
          if @is_current { "Wire it differently" } else { "Wire the tower" }
        </button>
      </form>
      if @is_current { <Share key={plan.write(@made.tower)} puzzle={@made}/> }
    }
  </Stage>
}

view Share(puzzle: Puzzle) {
  live address = link.address_of(puzzle.tower, draft.current.clue)
  live url = "{window.origin}{@address}"
  var copied: Text? = none
  var is_refused = false

  action copy_link() {
    skip if running

    wanted = @url
    @is_refused = (await Copier.copy_text(wanted)) is not :copied
    @copied = if @is_refused { none } else { wanted }
  }

  fn try_it() { router.push("{@address}&trial={trial.issue_ticket()}") }

  <div class="share">
    <label>
      "Clue, if you’d like to give one"
      <input
        autocomplete="off"
        maxlength={longest_clue}
        value={draft.current.clue}
        on.input={draft.keep(Draft { ..draft.current, clue: value })}
      />
    </label>
    <label>"Link to send" <input readonly value={@url}/></label>
    <div class="buttons">
      <button class="primary" on.click={copy_link()}>
        if @copied == @url { "Copied" } else { "Copy the link" }
      </button>
      // A link could be opened in a new tab, where it would be an ordinary game.
      <button on.click={try_it()}>"Try it yourself"</button>
    </div>
    if @is_refused {
      <p class="problem" role="alert">
        "This browser wouldn’t copy it. Select the link, and copy that."
      </p>
    }
  </div>
}
