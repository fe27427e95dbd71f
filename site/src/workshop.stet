// The screen on which someone hides a message in a tower.
import browser
import icons { Icon }
import ./copying { Copier }
import ./draft
import ./facade { Facade }
import ./game { Game }
import ./layout { Layout }
import ./link { longest_clue }
import ./message
import ./plan
import ./puzzle { Puzzle }
import ./setting { Circuit, Setting, thrown }
import ./stage { Stage }
import ./trial

view Workshop() at "/make" in Layout {
  var traced: Circuit? = none
  var problem = ""

  // The preview stands on the darkest answer until its windows are pressed.
  var tried: Setting? = none
  live preview = Game(draft.on_show, setting: @tried else draft.on_show.darkest)

  fn write(text: Str) {
    @problem = ""
    draft.keep(:text(text))
  }

  fn wire() {
    @problem = ""
    puzzle = message.hide(draft.current.text, Random.below(1 << 30)) catch reason {
      @problem = message.explain(reason)
      return
    }

    draft.keep(:tower(puzzle))
    @tried = none
  }

  <title>"Make a tower · Lights Out for Migration"</title>
  <Stage>
    view heading() {
      <p class="eyebrow">"Make a tower"</p>
      <h1>"Hide a message"</h1>
      <p>"Your words become the darkest answer. Your friend starts with every light on."</p>
    }
    view tower() {
      <Facade
        game={@preview}
        traced={edit @traced}
        on.throw={@tried = thrown(@preview.setting, value)}
      />
    }
    view controls() {
      <form on.submit={wire()}>
        <label>
          "Message, of two to seven words"
          <input autocomplete="off" value={draft.current.text} on.input={write(value)}/>
        </label>
        if not @problem.is_empty() { <p class="problem" role="alert">{@problem}</p> }
        <button class.primary={not draft.offers_link}>
          <Icon name={icons.cable}/>
          if draft.offers_link { "Wire it differently" } else { "Wire the tower" }
        </button>
      </form>
      if draft.offers_link {
        <Share key={plan.write(draft.on_show.tower)} puzzle={draft.on_show}/>
      }
    }
  </Stage>
}

view Share(puzzle: Puzzle) {
  live address = link.address_of(puzzle.tower, draft.current.clue)
  live url = "{window.origin}{@address}"
  var copied: Text? = none
  var is_refused = false

  action copy_link() {
    skip if running

    wanted = @url
    @is_refused = (await Copier.copy_text(wanted)) is not :copied
    @copied = if @is_refused { none } else { wanted }
  }

  <div class="share">
    <label>
      "Clue, if you’d like to give one"
      <input
        autocomplete="off"
        maxlength={longest_clue}
        value={draft.current.clue}
        on.input={draft.keep(:clue(value))}
      />
    </label>
    <label>"Link to send" <input readonly value={@url}/></label>
    <div class="buttons">
      <button class="primary" on.click={copy_link()}>
        if @copied == @url { "Copied" } else { "Copy the link" }
      </button>
      // A link could be opened in a new tab, where it would be an ordinary game.
      <button on.click={trial.start(@address)}>"Try it yourself"</button>
    </div>
    if @is_refused {
      <p class="problem" role="alert">
        "This browser wouldn’t copy it. Select the link, and copy that."
      </p>
    }
  </div>
}
