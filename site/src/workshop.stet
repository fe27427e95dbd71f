// The screen on which someone hides a message in a tower, and the one that their link opens.
import browser
import icons { Icon }
import router
import ./copying { Copier }
import ./facade { Facade }
import ./game { Game }
import ./layout { Layout, NotFound }
import ./message
import ./plan
import ./play { Play }
import ./puzzle { Puzzle }
import ./season { Night }
import ./setting { Circuit }
import ./stage { Stage }

const sample_text = "Happy bird day to you"
const sample = message.hide(sample_text, 1).tower

const longest_clue = 100

// These are outside the view, so that they're still here after a visit to try the tower out.
var text: Text = sample_text
var clue = ""
var preview = at_its_darkest(Puzzle.of(sample) else panic("the sample has no answer"))

fn at_its_darkest(puzzle: Puzzle) -> Game { Game(puzzle, setting: puzzle.darkest) }

view Workshop() at "/make" in Layout {
  var traced: Circuit? = none
  var problem = ""
  live made = @preview.puzzle

  // The link is withheld while the tower hides something other than what's in the field.
  live is_current = message.words_in(@text) == @made.tower.readings(@made.darkest)

  fn wire() {
    @problem = ""
    puzzle = message.hide(@text, Random.below(1 << 30)) catch reason {
      @problem = message.explain(reason)
      return
    }

    @preview = at_its_darkest(puzzle)
  }

  <title>"Make a tower · Lights Out for Migration"</title>
  <Stage>
    view heading() {
      <p class="eyebrow">"Make a tower"</p>
      <h1>"Hide a message"</h1>
      <p>"Your words become the darkest answer. Your friend starts with every light on."</p>
    }
    view tower() {
      <Facade game={@preview} traced={edit @traced} on.throw={@preview.throw(value)}/>
    }
    view controls() {
      <form on.submit={wire()}>
        <label>
          "Message, of two to seven words"
          <input autocomplete="off" value={edit @text} on.input={@problem = ""}/>
        </label>
        if not @problem.is_empty() { <p class="problem" role="alert">{@problem}</p> }
        <button class.primary={not @is_current}>
          <Icon name={icons.cable}/>
          if @is_current { "Wire it differently" } else { "Wire the tower" }
        </button>
      </form>
      if @is_current { <Share key={plan.write(@made.tower)} puzzle={@made}/> }
    }
  </Stage>
}

view Share(puzzle: Puzzle) {
  live address: Href = "/tower?plan={plan.write(puzzle.tower)}&clue={@clue.trim()}"
  live link = "{window.origin}{@address}"
  var copied: Text? = none
  var is_refused = false

  action copy_link() {
    skip if running

    wanted = @link
    @is_refused = (await Copier.copy_text(wanted)) is not :copied
    @copied = if @is_refused { none } else { wanted }
  }

  <div class="share">
    <label>
      "Clue, if you’d like to give one"
      <input autocomplete="off" maxlength={longest_clue} value={edit @clue}/>
    </label>
    <label>"Link to send" <input readonly value={@link}/></label>
    <div class="buttons">
      <button class="primary" on.click={copy_link()}>
        if @copied == @link { "Copied" } else { "Copy the link" }
      </button>
      <a class="button" href={@address}>"Try it yourself"</a>
    </div>
    if @is_refused {
      <p class="problem" role="alert">
        "This browser wouldn’t copy it. Select the link, and copy that."
      </p>
    }
  </div>
}

// A link has only the tower. Its answers are worked out here, so a link can't lie about them.
view SharedTower() at "/tower" in Layout {
  live written = router.query("plan") else ""
  live given_clue = router.query("clue") else ""
  live found = if plan.read(@written) is some(tower) { Puzzle.of(tower) } else { none }

  if @found is some(puzzle) {
    night = Night {
      name: "A tower for you",
      clue: @given_clue.first_bytes(4 * longest_clue),
      afterword: "",
      puzzle,
    }
    <Play key={@written} night={night} eyebrow="Wired by a friend">
      <a class="button primary" href="/make">"Make one of your own"</a>
    </Play>
  } else {
    <NotFound/>
  }
}
