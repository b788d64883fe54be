// The page: the bench, with its instruments at the side.
import icons { Icon }
import ./page/bench { Bench }
import ./page/books { Books }
import ./page/comparison { Comparison }
import ./page/cupboard
import ./page/hand
import ./page/lesson_clock
import ./page/plot { Plot }
import ./page/room
import ./page/sight
import ./page/sweep_controls { SweepControls }
import ./page/sweep_state
import ./page/toolbar { Toolbar }
import ./page/turns
import ./results { Results }
import ./rules/cell { Heading }
import ./rules/slab { Slab }
import ./specimens { Specimen }
import ./world { World }

// A step's claims say when the ledger may move, so nothing else on the page may touch a slab.
claim never uses Slab.set_field except [World.step]
claim never uses Slab.set_flaw except [World.step]
claim never uses Slab.warm except [World.step]
claim never uses Slab.cool except [World.step]
claim never uses Slab.trade_with_room except [World.step]

// Nor may it make a copy with other cells or heat, which would open books that hid the change.
claim never uses Slab.new except [World.new]

// A row comes only from a sweep that has finished.
claim never uses Results.add except [sweep_state.step]

// The lesson's words are true only of its own slab.
claim never uses lesson_clock.start except [turns.start_lesson]

// Only turns.stet decides what interrupts what.
claim never uses lesson_clock.stop except [turns.stop_lesson]
claim never uses sweep_state.start except [turns.start_sweep]
claim never uses sweep_state.stop except [turns.stop_sweep]
claim never uses room.call except [turns.call_room]
claim never uses hand.press except [turns.press]

// The lesson opens with an empty plot, and its captions are about its own trace.
live plotted = if lesson_clock.cue is none { sweep_state.kept.rows } else { [] }

view Page() {
  <main class="dark" on.keydown={toolbar.hear_key(event)}>
    <div class="stage" id="stage">
      <header>
        <h1>"Inside a Lodestone"</h1>
        <Key/>
      </header>
      <Bench/>
      <Toolbar/>
    </div>
    <aside>
      if bench.reading is some(reading) {
        <Plot points={bench.path.points} now={reading.response} rows={@plotted}/>
        <SweepControls/>
        <Books ledger={reading.ledger} audit={reading.audit} mean_heat={reading.mean_heat()}/>
      }
      <Cupboard/>
      <div class="row">
        <LessonButton/>
      </div>
      <p class="about">
        "Each dart is a tiny magnet, and each patch of color is a domain. "
        "A cell pays for a flip from its own heat, and keeps whatever the flip releases."
      </p>
    </aside>
    // The slab has this room until there's something to put in it.
    if sweep_state.kept.last_number > 0 { <Comparison/> }
  </main>
}

view Key() {
  <ul class="key" aria-label="What the colors mean">
    for heading in Heading.all {
      <li class="points-{heading.name}"><Icon name={icons.navigation_2}/>{heading.name}</li>
    }
    <li class="warm"><Icon name={icons.circle}/>"heat"</li>
    <li class="flaw"><Icon name={icons.hexagon}/>"flaw"</li>
  </ul>
}

view LessonButton() {
  fn start() {
    turns.start_lesson()
    sight.show_slab_and_caption()
  }

  <button
    class="primary"
    on.click={if lesson_clock.cue is none { start() } else { turns.stop_lesson() }}
  >
    if lesson_clock.cue is none {
      <Icon name={icons.play}/>"Show me"
    } else {
      <Icon name={icons.square}/>"Stop"
    }
  </button>
}

view Cupboard() {
  <section>
    <h2>"Take a fresh slab"</h2>
    <div class="segmented">
      for specimen in Specimen.all {
        <button
          class="small"
          aria-pressed={specimen == cupboard.specimen}
          on.click={turns.take_fresh_slab(specimen)}
        >
          {specimen.label}
        </button>
      }
    </div>
  </section>
}
