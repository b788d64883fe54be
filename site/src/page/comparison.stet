// The table of finished sweeps, and what its figures mean.
import fields
import icons { Icon }
import extra/data_table
import ../results { Ink, Row }
import ./sweep_state

// A row, as it's written.
data Line {
  number: Int,
  ink: Ink,
  specimen: Text,
  speed: Text,
  flaws: Text,
  mean_heat: Text,
  remanence: Text,
  coercive_field: Text,
  work: Text,
  heat_gained: Text,
}

Line is fields.Fields

fn Line.new(row: Row) -> Line {
  // A row never contradicts its loop on the plot.
  spec curve = row.found.curve
  spec has_two_sides = curve.iron > 0
    and (any lead in curve.leads { lead > 0 })
    and (any lead in curve.leads { lead < 0 })
  claim (result.remanence == "didn't reverse") == not has_two_sides
  claim (result.coercive_field == "didn't reverse") == not has_two_sides

  found = row.found
  (remanence, coercive_field): (Text, Text) = match found.curve.reversal() {
    :reversed(figures) => ("{figures.remanence}%", "{figures.coercive_field}")
    :partly_reversed => ("partly reversed", "partly reversed")
    :not_reversed => ("didn't reverse", "didn't reverse")
  }

  Line {
    number: row.number,
    ink: row.ink,
    specimen: found.specimen.label,
    speed: found.speed.label,
    flaws: "{found.flaws}%",
    mean_heat: found.mean_heat.with_commas(),
    remanence,
    coercive_field,
    work: found.work.with_commas(),
    heat_gained: found.heat_gained.with_commas(),
  }
}

fn figure(field: Str, label: Str) -> data_table.Column {
  data_table.column(field, label, sortable: false, numeric: true)
}

pub view Comparison() {
  live columns = [
    data_table.column("number", "Loop", sortable: false),
    data_table.column("specimen", "Specimen", sortable: false),
    data_table.column("speed", "Speed", sortable: false),
    figure("flaws", "Flaws"),
    figure("mean_heat", "Mean heat"),
    figure("remanence", "Remanence"),
    figure("coercive_field", "Coercive field"),
    figure("work", "Work"),
    figure("heat_gained", "Heat gained"),
    data_table.actions_column("Remove", width: 48),
  ]
  live lines = sweep_state.kept.rows.map(row => Line(row))
  live table = data_table.table(@lines, line => "{line.number}", @columns)

  <section class="comparison" aria-label="Results">
    <data_table.Table
      table={@table}
      label="Measured loops"
      empty="No loops are kept. Press Measure to add one."
    >
      view cell(line, field) {
        match field {
          "number" => <span class="ink" style.border-color={line.ink.color}>"{line.number}"</span>
          "actions" => <button
            class="ghost icon small"
            aria-label="Remove row {line.number}"
            on.click={sweep_state.remove(line.number)}
          >
            <Icon name={icons.x}/>
          </button>
          else => "{@table.cell_text(line, field)}"
        }
      }
    </data_table.Table>
    <div class="meanings">
      <p><b>"Remanence"</b>" is how magnetized the slab stays when the coil comes back to 0."</p>
      <p>
        <b>"Coercive field"</b>
        " is how hard the coil must pull the other way to undo that, so harder iron has more."
      </p>
      <p>
        <b>"Work"</b>" is the energy that the coil put in over one loop, which is the loop's area."
      </p>
    </div>
  </section>
}
