// The screen on which a tower is played.
import icons { Icon }
import storage
import widgets/shortcuts { Command }
import ./facade { Facade }
import ./game { Game }
import ./locks { is_locked, no_locks, unlocked_on }
import ./night { Night }
import ./notice
import ./padlock { WordLock }
import ./progress
import ./remark
import ./report { Banner, Report, Score }
import ./saves { Move, Saves }
import ./setting { Circuit }
import ./stage { Stage }
import ./switchboard { Switchboard }

// The keyboard's top row has just enough keys for twelve switches.
const switch_keys = ["1", "2", "3", "4", "5", "6", "7", "8", "9", "0", "-", "="]

fn commands_for(game: Game) -> List<Command<Move>> {
  var commands: List<Command<Move>> = [
    Command { id: :take_hint, label: "Hint", keys: "h" },
    Command { id: :switch_all_on, label: "All lights on", keys: "r" },
    Command { id: :back_to_best, label: "Back to best", keys: "b" },
    Command { id: :unlock_all, label: "Unlock all", keys: "u" },
    Command { id: :undo, label: "Undo", keys: "z" },
    Command { id: :undo, label: "Undo", keys: "mod+z" },
    Command { id: :redo, label: "Redo", keys: "y" },
    Command { id: :redo, label: "Redo", keys: "mod+y" },
    Command { id: :redo, label: "Redo", keys: "mod+shift+z" },
  ]

  for circuit in 0..game.puzzle.tower.switch_count {
    keys = switch_keys[circuit]
    commands.push(Command { id: :throw(circuit), label: "Switch {circuit + 1}", keys })
    id: Move = if is_locked(game.locks, circuit) { :unlock(circuit) } else { :lock(circuit) }
    commands.push(Command { id, label: "Lock switch {circuit + 1}", keys: "l {keys}" })
  }

  commands
}

// The tower's game is read from `games`, and saved there. The children say where to go next, and
// are shown once the tower has been solved.
pub view Play(night: Night, eyebrow: Str, games: storage.slot<Saves>, children: view()) {
  live game = progress.game_of(games, night.puzzle)
  live commands = commands_for(@game)
  var listener = shortcuts.Listener()
  var traced: Circuit? = none
  var announcement = ""

  // What's said goes by the game that the move was made on, which another tab may have changed.
  fn make(move: Move) {
    before = progress.make(games, move, night.puzzle)
    match remark.about(move, before) {
      some(:notice(text, duration)) => notice.show(text, duration)
      some(:announcement(text)) => @announcement = text
      none => {}
    }
  }

  // A key that's held down repeats, which would make its lights flicker.
  fn press(key: KeyEvent) {
    if key.repeat { return }
    move = @listener.press(key, @commands) else return
    if move is :throw(circuit) { @traced = circuit }
    make(move)
  }

  <title>"{night.name} · Lights Out for Migration"</title>
  <Stage id="game" tabindex="-1" on.keydown={press(event)}>
    view heading() {
      <p class="eyebrow">{eyebrow}</p>
      <h1>{night.name}</h1>
      <p>"Switch lights off until every floor spells a word."</p>
      if not night.clue.is_blank() {
        <p class="clue"><b>"Clue to the darkest answer: "</b>{night.clue}</p>
      }
    }
    view tower() {
      <Facade game={@game} traced={edit @traced} on.throw={make(:throw(value))}>
        view beside(row) {
          <WordLock game={@game} row={row} on.lock={make(:lock_word(row))}/>
        }
      </Facade>
      <Banner game={@game}/>
    }
    view controls() {
      <Switchboard game={@game} traced={edit @traced} on.move={make(value)}/>
      <Tools game={@game} on.move={make(value)}/>
      <p class="sr-only" aria-live="polite" aria-atomic="true">{@announcement}</p>
      <Score game={@game}/>
      <Report game={@game} afterword={night.afterword}/>
      if @game.best is not none { children() }
    }
  </Stage>
}

view Tools(game: Game, on.move: Move) {
  <div class="tools">
    <Tool icon={icons.undo_2} disabled={game.history.earlier.is_empty()} on.click={on.move(:undo)}>
      "Undo"
    </Tool>
    <Tool icon={icons.redo_2} disabled={game.history.later.is_empty()} on.click={on.move(:redo)}>
      "Redo"
    </Tool>
    <Tool icon={icons.lock_open} disabled={game.locks == no_locks} on.click={on.move(:unlock_all)}>
      "Unlock all"
    </Tool>
    <Tool
      icon={icons.lightbulb}
      disabled={game.setting == unlocked_on(game.setting, game.locks)}
      on.click={on.move(:switch_all_on)}
    >
      "All lights on"
    </Tool>
    <Tool icon={icons.flashlight} disabled={not game.offers_hint()} on.click={on.move(:take_hint)}>
      "Hint"
    </Tool>
    <Tool
      icon={icons.trophy}
      disabled={game.best is none or game.best == game.setting}
      on.click={on.move(:back_to_best)}
    >
      "Back to best"
    </Tool>
  </div>
}

view Tool(icon: icons.Drawing, children: view(), ...button) {
  <button class="ghost small" ...><Icon name={icon}/>children()</button>
}
