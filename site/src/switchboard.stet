import ./game { Game }
import ./setting { Circuit, is_on }

// A finger can't hover, so the circuit that it last touched stays traced after it lifts.
pub view Switchboard(game: Game, edit traced: Circuit?, on.throw: Circuit) {
  live count = game.puzzle.tower.switch_count

  <div
    class="switchboard"
    role="group"
    aria-label="Switches"
    style.--columns={if @count <= 6 { @count } else { @count.ceil_div(2) }}
  >
    for circuit in 0..@count {
      <button
        class="plain breaker circuit-{circuit + 1}"
        role="switch"
        aria-checked={is_on(game.setting, circuit)}
        aria-label="Switch {circuit + 1}"
        class.traced={@traced == circuit}
        on.click={on.throw(circuit)}
        on.pointerenter={@traced = circuit}
        on.pointerleave={if not event.touch { @traced = none }}
        on.focus={@traced = circuit}
        on.blur={if @traced == circuit { @traced = none }}
      >
        <span class="slot"><span class="lever">"{circuit + 1}"</span></span>
      </button>
    }
  </div>
}
