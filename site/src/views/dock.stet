// The controls under the street.
import icons { Icon }
import ../double_press
import ../play
import ../rules/toss { Notch, Toss, notches }
import ../words

pub view Dock() {
  live toss = play.scene.game().toss
  live forecast = words.forecast(play.scene.game())
  live warning = words.warning(play.scene.crossing)

  <footer class="dock">
    <p role="status">
      if @warning is some(warning) { <strong>"{warning} "</strong> }
      <span>{words.situation(play.scene.crossing)}</span>
    </p>
    <div class="aim">
      <Dial name="Reach" notch={@toss.reach} on.turn={play.aim(Toss { ..@toss, reach: value })}/>
      <Dial name="Height" notch={@toss.height} on.turn={play.aim(Toss { ..@toss, height: value })}/>
    </div>
    <div class="extras">
      <button disabled={not play.is_in_wok} on.click={play.ask_cook()}>
        <Icon name={icons.chef_hat}/>"Ask the cook"
      </button>
      <button
        class.ready={play.scene.crossing.is_stranded()}
        disabled={not play.is_riding}
        on.click={play.give_up()}
      >
        <Icon name={icons.undo_2}/>"Back to the wok"
      </button>
    </div>
    // A jump can't wait for the pointer to come up again. A click with no count is from the
    // keyboard.
    <button
      class="go"
      class.ready={play.scene.crossing.prospect() == :golden}
      aria-label={if play.is_in_wok { "Toss" } else { "Jump" }}
      aria-describedby="forecast"
      aria-disabled={@forecast is none}
      on.pointerdown={if double_press.is_deliberate(event) { play.go() }}
      on.click={if event.click_count == 0 { play.go() }}
    >
      <strong>
        if play.is_in_wok { "Toss" } else { "Jump" }
      </strong>
      <span id="forecast">{@forecast else ""}</span>
    </button>
  </footer>
}

view Dial(name: Str, notch: Notch, on.turn: Notch) {
  <label>
    <span>{name}</span>
    // A slider that has the focus keeps the arrow keys for itself.
    <input
      type="range"
      aria-label={name}
      min="1"
      max={notches}
      disabled={not play.is_in_wok}
      value={notch}
      on.input={on.turn(value)}
      on.keydown={if event.key.starts_with("Arrow") { event.stop_propagation() }}
    />
    <span class="notch">"{notch}"</span>
  </label>
}
