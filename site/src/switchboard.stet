import icons { Icon }
import ./game { Game }
import ./padlock { padlock_on }
import ./saves { Move }
import ./setting { Circuit, is_on }

pub view Switchboard(game: Game, edit traced: Circuit?, on.move: Move) {
  live count = game.puzzle.tower.switch_count

  <div
    class="switchboard"
    role="group"
    aria-label="Switches"
    style.--columns={if @count <= 6 { @count } else { @count.ceil_div(2) }}
  >
    for circuit in 0..@count {
      <Switch game={game} circuit={circuit} traced={edit @traced} on.move={on.move(value)}/>
    }
  </div>
}

// A finger can't hover, so the circuit that it last touched stays traced after it lifts.
view Switch(game: Game, circuit: Circuit, edit traced: Circuit?, on.move: Move) {
  live padlock = padlock_on(game, circuit)

  <div
    class="switch circuit-{circuit + 1} {@padlock.name}"
    on.pointerenter={@traced = circuit}
    on.pointerleave={if not event.touch { @traced = none }}
    on.focusin={@traced = circuit}
    on.focusout={if @traced == circuit { @traced = none }}
  >
    <button
      class="plain breaker"
      role="switch"
      aria-checked={is_on(game.setting, circuit)}
      aria-label="Switch {circuit + 1}{@padlock.told}"
      class.traced={@traced == circuit}
      on.click={on.move(:throw(circuit))}
    >
      <span class="slot"><span class="lever">"{circuit + 1}"</span></span>
    </button>
    <button
      class="plain padlock"
      aria-label="Lock switch {circuit + 1}"
      aria-pressed={@padlock != :unlocked}
      on.click={on.move(if @padlock == :unlocked { :lock(circuit) } else { :unlock(circuit) })}
    >
      <Icon name={@padlock.icon}/>
    </button>
  </div>
}
