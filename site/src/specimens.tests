import ./rules/cell { Field }

fn flaws_in(specimen: Specimen) -> Int { specimen.cut(1).cells.count(cell => cell.matter == :flaw) }

expect 0 == flaws_in(:pure_iron) and 500 < flaws_in(:lodestone) < flaws_in(:steel)

fn run(edit slab: Slab, instants: Int) {
  for instant in 0..instants {
    slab.flip()
    if instant % 8 == 0 { slab.trade_heat() }
  }
}

test "a new slab's walls shorten, and their energy turns to heat" {
  var slab = each(Specimen.all).cut(1)
  before = slab.audit()
  run(edit slab, 200)
  released = before.in_walls - slab.audit().in_walls
  expect released > 10_000
  expect slab.audit().as_heat == before.as_heat + released
}

fn percent_won_by_weak_field(specimen: Specimen) -> Int {
  var slab = specimen.cut(1)
  for site in sites_within(slab_size / 2, 1000) { slab.set_field(site, Field { x: 2 }) }
  run(edit slab, 1500)
  iron = slab.cells.filter(cell => cell.matter == :iron)
  iron.count(cell => cell.heading == :east) * 100 / iron.size
}

test "flaws catch walls that a weak field would otherwise sweep away" {
  expect percent_won_by_weak_field(:pure_iron) > 85
  expect percent_won_by_weak_field(:lodestone) < 50
}
