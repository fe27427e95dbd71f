// The screen on which a tower is played.
import icons { Icon }
import ./facade { Facade }
import ./progress { Move }
import ./report { Report, Score }
import ./scenery { Skyline }
import ./season { Night }
import ./setting { Circuit, all_on }
import ./switchboard { Switchboard }

// The children say where to go next, and are shown once the tower has been solved.
pub view Play(night: Night, eyebrow: Str, children: view()) {
  live game = progress.game_of(night.puzzle)
  var traced: Circuit? = none

  fn make(move: Move) { progress.make(move, night.puzzle) }

  <title>"{night.name} · Lights Out for Migration"</title>
  <main class="play">
    <header class="brief">
      <p class="eyebrow">{eyebrow}</p>
      <h1>{night.name}</h1>
      <p>"Switch lights off until every floor spells a word."</p>
      <p class="clue"><b>"Clue to the darkest answer: "</b>{night.clue}</p>
    </header>
    <div class="scene">
      <Skyline/>
      <Facade game={@game} traced={edit @traced} on.throw={make(:throw(value))}/>
    </div>
    <div class="controls panel">
      <Switchboard game={@game} traced={edit @traced} on.throw={make(:throw(value))}/>
      <div class="tools">
        <button
          class="ghost small"
          disabled={@game.setting == all_on}
          on.click={make(:switch_all_on)}
        >
          <Icon name={icons.rotate_ccw}/>
          "All lights on"
        </button>
        <button
          class="ghost small"
          disabled={@game.next_hint() is none}
          on.click={make(:take_hint)}
        >
          <Icon name={icons.flashlight}/>
          "Hint"
        </button>
      </div>
      <Score game={@game}/>
      <Report game={@game} afterword={night.afterword}/>
      if @game.best is not none { children() }
    </div>
  </main>
}
