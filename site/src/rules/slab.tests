import ./cell { Heading }
import ./lattice { site_at }

type Event =
  | flip
  | trade
  | field(Site, Field)
  | flaw(Site, Bool)
  | warm(Site, u16)
  | cool(Site, u16)
  | room

test "the books balance whatever happens" (events: List<Event>, seed: u32) {
  cells = List.filled_by(site_count, site => Cell {
    heading: Heading.all[Int(dice.roll(seed, site) % 4)],
  })

  var slab = Slab(cells, List.filled(site_count, 500), seed)
  for event in events {
    match event {
      :flip => slab.flip()
      :trade => slab.trade_heat()
      :field(site, field) => if is_inner(site) { slab.set_field(site, field) }
      :flaw(site, is_flaw) => if is_inner(site) { slab.set_flaw(site, is_flaw) }
      :warm(site, units) => slab.warm(site, units)
      :cool(site, units) => slab.cool(site, units)
      :room => slab.trade_with_room()
    }
  }

  expect slab.audit().total() == slab.ledger.balance()
}

test "each touch goes on its own line of the ledger" {
  var slab = Slab(List.filled(site_count, Cell { heading: :east }), List.filled(site_count, 10), 1)
  site = site_at(9, 9)
  slab.set_field(site, Field { x: -25 })
  slab.set_flaw(site, true)
  slab.warm(site, 7)
  slab.cool(site, 100)
  expect slab.ledger
    == Ledger { opening: 102_400, by_field: 25, by_flaws: -25, by_warming: 7, by_cooling: -17 }
}

test "the room moves each cell a fortieth of the way to 1,500, whatever it's made of" {
  matter = each(cell.Matter.all)
  cells = List.filled(site_count, Cell { heading: :east, matter })
  var stores: List<Heat> = [9000, 1541, 1540, 1501, 1500, 1499, 600, 0]
  stores.grow_by(site_count - 8, 1500)
  var slab = Slab(cells, stores, 1)
  opening = slab.ledger.opening
  slab.trade_with_room()
  expect slab.stores[..8] == [8812, 1539, 1539, 1500, 1500, 1500, 623, 38]
  expect slab.stores[8..].all(heat => heat == 1500)
  expect slab.ledger == Ledger { opening, by_room: -130 } and slab.cells == cells
}
