import ./game { Game }
import ./setting { Circuit, is_on }

pub view Switchboard(game: Game, on.throw: Circuit) {
  live count = game.puzzle.tower.switch_count

  <div
    class="switchboard"
    role="group"
    aria-label="Switches"
    style.--columns={if @count <= 6 { @count } else { @count.ceil_div(2) }}
  >
    for circuit in 0..@count {
      <button
        class="plain breaker circuit-{circuit + 1}"
        role="switch"
        aria-checked={is_on(game.setting, circuit)}
        aria-label="Switch {circuit + 1}"
        on.click={on.throw(circuit)}
      >
        <span class="slot"><span class="lever">"{circuit + 1}"</span></span>
      </button>
    }
  </div>
}
