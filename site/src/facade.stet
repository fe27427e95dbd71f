// The tower itself: a grid of windows, with what each floor spells beside it.
import icons { Icon }
import ./birds { Flight, Waiting }
import ./cable
import ./game { Game }
import ./padlock { Padlock, padlock_on }
import ./setting { Circuit, Setting, is_on }
import ./tower { Floor, Tower, Window }

// A screen reader hears the floors numbered from the street up.
pub fn floor_name(tower: Tower, row: Int) -> Text { "Floor {tower.floors.size - row}" }

// `traced` is the circuit that the player is pointing at, here or on the switchboard.
// `beside` is drawn at the end of each floor, and is given its row.
pub view Facade(game: Game, edit traced: Circuit?, beside: view(Int), on.throw: Circuit) {
  live tower = game.puzzle.tower
  live lit_share = 1.0 - F64(game.darkness()) / F64(@tower.window_count())

  <div class="facade" style.--floors={@tower.floors.size} style.--columns={@tower.width()}>
    <div class="glow" style.opacity={@lit_share * @lit_share}></div>
    <Crown/>
    <div class="floors">
      for i, floor in @tower.floors key i {
        <div
          class="floor"
          class.spelled={floor.spells_word(game.setting)}
          role="group"
          aria-label={floor_name(@tower, i)}
        >
          for column, window in floor.windows key column {
            <Pane
              window={window}
              is_lit={is_on(game.setting, window.circuit)}
              padlock={padlock_on(game, window.circuit)}
              class.traced={@traced == window.circuit}
              on.click={on.throw(window.circuit)}
              on.pointerenter={@traced = window.circuit}
              on.pointerleave={if not event.touch { @traced = none }}
            />
          }
          <Reading floor={floor} setting={game.setting} hint={game.named_word(i)}/>
          beside(i)
        </div>
      }
      if @traced is some(circuit) { <Cable tower={@tower} circuit={circuit}/> }
    </div>
    <div class="lower-floors"></div>
    // The key starts a new flight when one answer follows straight after another.
    if game.birds() is some(through) {
      <Flight key={game.setting} through={through}/>
    } else {
      <Waiting/>
    }
  </div>
}

// Tab skips the windows, since the switchboard does the same job in far fewer stops.
view Pane(window: Window, is_lit: Bool, padlock: Padlock, ...button) {
  live letter = "{Char(window.letter)}"
  live number = window.circuit + 1

  <button
    class="plain window circuit-{@number} {padlock.name}"
    class.lit={is_lit}
    tabindex="-1"
    aria-label="{@letter}, {if is_lit { "lit" } else { "dark" }}, on switch {@number}{padlock.told}"
    ...
  >
    <span class="glass">{@letter}</span>
    <span class="tag">
      if padlock != :unlocked { <Icon name={padlock.icon}/> }
      "{@number}"
    </span>
  </button>
}

view Reading(floor: Floor, setting: Setting, hint: Text?) {
  live letters = floor.reading(setting)

  <p class="sign">
    <span class="reading">
      if @letters.is_empty() { "—" } else { {@letters} }
    </span>
    if floor.spells_word(setting) {
      <Icon name={icons.check}/>
      <span class="sr-only">" is a word"</span>
    }
    if hint is some(word) and word != @letters { <span class="hint">"try {word}"</span> }
  </p>
}

view Cable(tower: Tower, circuit: Circuit) {
  live route = cable.route(tower, circuit)

  <svg
    class="cable circuit-{circuit + 1}"
    viewBox="0 0 {tower.width() * cable.cell} {tower.floors.size * cable.cell}"
    preserveAspectRatio="none"
    aria-hidden="true"
  >
    <path d={@route}/>
  </svg>
}

view Crown() {
  <svg class="crown" viewBox="0 0 200 62" aria-hidden="true">
    <path class="mast" d="M100 4V24"/>
    <path class="steps" d="M14 63V52H46V41H70V31H88V22H112V31H130V41H154V52H186V63Z"/>
    <path class="fluting" d="M94 27V62M100 27V62M106 27V62M79 36V62M121 36V62M58 46V62M142 46V62"/>
    <circle class="beacon" cx="100" cy="4" r="1.8"/>
  </svg>
}
