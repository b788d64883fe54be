// The sweep's controls, and what the page says of it.
import icons { Icon }
import ../sweep { Speed }
import ./sweep_state
import ./turns

// This has its own line, since the caption may have gone to the lesson that ended the sweep.
live outcome = match sweep_state.status {
  :unused => "Measure swings the coil for you, and keeps the loop."
  :starting if turns.is_sweep_waiting => "The sweep will start when the room has finished."
  :starting | :at(_) => "Touching the slab or the coil will end the sweep."
  :stopped => "The sweep was stopped, and nothing was kept."
  :finished => "The sweep finished, as row {sweep_state.kept.last_number}."
}

pub view SweepControls() {
  <section class="sweeper">
    <button
      on.click={if sweep_state.is_sweeping { turns.stop_sweep() } else { turns.start_sweep() }}
    >
      if sweep_state.is_sweeping {
        <Icon name={icons.square}/>"Stop measuring"
      } else {
        <Icon name={icons.ruler}/>"Measure"
      }
    </button>
    <fieldset aria-label="Speed">
      for speed in Speed.all {
        <label>
          <input
            type="radio"
            name="speed"
            checked={speed == sweep_state.speed}
            disabled={sweep_state.is_sweeping}
            on.change={sweep_state.set_speed(speed)}
          />
          {speed.label}
        </label>
      }
    </fieldset>
    <p role="status" class.stopped={sweep_state.status == :stopped}>{@outcome}</p>
  </section>
}
