// The energy's two sides: where it came from, and where a count of every cell finds it now.
import ../rules/slab { Audit, Ledger }

pub view Books(ledger: Ledger, audit: Audit, mean_heat: Int) {
  <section class="books">
    <div>
      <h2>"Energy put in"</h2>
      <dl id="put-in">
        <Line label="At first" units={ledger.opening}/>
        <Line label="Magnets" units={ledger.by_field}/>
        <Line label="Flaws" units={ledger.by_flaws}/>
        <Line label="Flame" units={ledger.by_warming}/>
        <Line label="Ice" units={ledger.by_cooling}/>
        <Line label="Room" units={ledger.by_room}/>
        <Line label="Total" units={ledger.balance()} is_total={true}/>
      </dl>
    </div>
    <div>
      <h2>"Energy found"</h2>
      <dl id="found">
        <Line label="Heat" units={audit.as_heat}/>
        <Line label="In walls" units={audit.in_walls}/>
        <Line label="In field" units={audit.in_field}/>
        <Line label="Total" units={audit.total()} is_total={true}/>
      </dl>
    </div>
    <p>"{(ledger.balance() - audit.total()).with_commas()} units unaccounted for"</p>
    <p id="mean-heat">"Mean heat: {mean_heat.with_commas()} units a cell"</p>
  </section>
}

view Line(label: Str, units: Int, is_total: Bool = false) {
  <div class.total={is_total}><dt>{label}</dt><dd>{units.with_commas()}</dd></div>
}
