// Magnetization against field. A slab that remembers comes back by a different path, in a loop.
import ../readings { Response }
import ../results { Row }
import ./slider { Slider }
import ./sweep_state
import ./turns

// The newest part of the path is drawn brighter.
const fresh_points = 140

fn x_of(field: F64) -> F64 { 145.0 + field * 3.2 }

fn y_of(magnetization: F64) -> F64 { 110.0 - magnetization * 90.0 }

fn path_through(points: [Response]) -> Text {
  points
    .map(point => "{x_of(point.field).to_fixed(1)},{y_of(point.magnetization).to_fixed(1)}")
    .join(" ")
}

// The plot shows only east and west, but a stroke can magnetize the slab any way.
fn describe(now: Response) -> Text {
  (strongest, ahead, behind) = if now.southward.abs() > now.magnetization.abs() {
    (now.southward, "south", "north")
  } else {
    (now.magnetization, "east", "west")
  }

  percent = (strongest * 100.0).round().to_int_clamped(-100, 100)
  if percent == 0 { return "As many cells point east as west" }
  side = if percent > 0 { ahead } else { behind }
  "Magnetized {percent.abs()}% to the {side}"
}

pub view Plot(points: List<Response>, now: Response, rows: List<Row>) {
  <section class="plot">
    <h2>"What the slab remembers"</h2>
    <svg viewBox="-40 0 330 238" role="img" aria-label="A plot of magnetization against field">
      <path
        class="grid"
        d="M0 20H290M0 65H290M0 155H290M0 200H290M17 0V220M81 0V220M209 0V220M273 0V220"
      />
      <path class="axes" d="M0 110H290M145 0V220"/>
      <text x="139" y="14" text-anchor="end">"all cells east"</text>
      <text x="151" y="214">"all cells west"</text>
      <text x="5" y="214">"field west"</text>
      <text x="285" y="214" text-anchor="end">"field east"</text>
      for field in [-40, -20, 0, 20, 40] {
        <text class="across" x={x_of(F64(field))} y="232">"{field}"</text>
      }
      for percent in [100, 50, 0, -50, -100] {
        <text class="up" x="-4" y={y_of(F64(percent) / 100.0)}>"{percent}%"</text>
      }
      for row in rows { <MeasuredLoop row={row}/> }
      <polyline class="faded" points={path_through(points)}/>
      <polyline points={path_through(points[max(points.size - fresh_points, 0)..])}/>
      <circle cx={x_of(now.field)} cy={y_of(now.magnetization)} r="3.5"/>
    </svg>
    <p>{describe(now)}</p>
    <label>
      <span>"Swing the coil to and fro to trace a loop"</span>
      <Slider/>
    </label>
    // It has to be able to end a sweep that's passing through 0.
    <button
      class="small"
      disabled={turns.in_effect.coil == 0 and not sweep_state.is_sweeping}
      on.click={turns.set_coil(0)}
    >
      "Coil off"
    </button>
  </section>
}

view MeasuredLoop(row: Row) {
  <polyline
    class="measured"
    style.stroke={row.ink.color}
    points={path_through(row.found.curve.points())}
  />
}
