// The slab and its accounts. Other modules can change a Slab only through these methods, so its law
// holds whatever they do.
import ./cell { Cell, Field }
import ./dice
import ./energy { Cells, cost_of, magnetic_energy }
import ./flips { each_paid_in_full, no_neighbors_flipped, only_iron_turned }
import ./heat { Heat, Stores, comes_by_trades, has_no_new_extremes, pair_count }
import ./lattice { Site, is_inner, site_count }
import ./room { gift_to, is_toward_room_heat }

// The energy that a slab began with, and what each kind of touch has added since. What a touch
// removes counts as negative.
pub data Ledger {
  opening: Int,
  by_field: Int = 0,
  by_flaws: Int = 0,
  by_warming: Int = 0,
  by_cooling: Int = 0,
  by_room: Int = 0,
}

pub fn Ledger.balance(self) -> Int {
  @opening + @by_field + @by_flaws + @by_warming + @by_cooling + @by_room
}

pub type Slab {
  pub readonly cells: Cells,
  pub readonly stores: Stores,
  pub readonly ledger: Ledger,
  seed: u32,
  instant: Size = 0,
}
  claim magnetic_energy(@cells) + @stores.sum() == @ledger.balance()

pub fn Slab.new(take cells: Cells, take stores: Stores, seed: u32) -> Slab {
  claim result.cells == old cells and result.stores == old stores
  claim result.ledger == Ledger { opening: result.ledger.opening }

  magnetic = energy.measure(cells)
  ledger = Ledger { opening: magnetic.in_walls + magnetic.in_field + stores.sum() }
  Slab { cells, stores, ledger, seed }
}

// Where the energy is now. It's counted cell by cell, without looking at the ledger.
pub data Audit { in_walls: Int, in_field: Int, as_heat: Int }

pub fn Audit.total(self) -> Int { @in_walls + @in_field + @as_heat }

pub fn Slab.audit(self) -> Audit {
  claim result.total() == @ledger.balance()
  claim result.as_heat == @stores.sum()
  claim result.in_field == @cells.sum(cell => cell.field_energy())
  claim result.in_walls + result.in_field == magnetic_energy(@cells)

  magnetic = energy.measure(@cells)
  Audit { in_walls: magnetic.in_walls, in_field: magnetic.in_field, as_heat: @stores.sum() }
}

// ## What the slab does by itself

// Lets one instant pass.
pub fn Slab.flip(edit self) {
  claim @ledger == old @ledger
  claim only_iron_turned(old @cells, @cells)
  claim no_neighbors_flipped(old @cells, @cells)
  claim each_paid_in_full(old @cells, old @stores, @cells, @stores)

  @instant += 1
  turn: flips.Square = if @instant % 2 == 0 { :light } else { :dark }
  flips.flip_squares(edit @cells, edit @stores, turn, dice.roll(@seed, @instant))
}

pub fn Slab.trade_heat(edit self) {
  claim @ledger == old @ledger and @cells == old @cells
  claim comes_by_trades(old @stores, @stores, pair_count)
  claim has_no_new_extremes(old @stores, @stores)

  heat.spread(edit @stores, dice.roll(~@seed, @instant))
}

// ## What a touch can do
// No touch turns a cell. It can only change what a flip costs, or what the cell can pay.

// Changing the field at a cell takes work, or gives it back.
pub fn Slab.set_field(edit self, site: Site, field: Field) {
  proved require is_inner(site)
  claim @cells == (old @cells).with_item_at(site, Cell { ..old @cells[site], field })
  claim @stores == old @stores and @ledger == Ledger { ..old @ledger, by_field: @ledger.by_field }
  claim @ledger.by_field - old @ledger.by_field
    == @cells[site].field_energy() - old @cells[site].field_energy()

  changed = Cell { ..@cells[site], field }
  @ledger.by_field += cost_of(@cells, site, changed)
  @cells[site] = changed
}

// A flaw takes away the energy of the cell that it replaces, and mending one puts energy back.
pub fn Slab.set_flaw(edit self, site: Site, is_flaw: Bool) {
  proved require is_inner(site)
  claim @cells == (old @cells).with_item_at(site, Cell {
    ..old @cells[site],
    matter: if is_flaw { :flaw } else { :iron },
  })

  claim @stores == old @stores and @ledger == Ledger { ..old @ledger, by_flaws: @ledger.by_flaws }

  changed = Cell { ..@cells[site], matter: if is_flaw { :flaw } else { :iron } }
  @ledger.by_flaws += cost_of(@cells, site, changed)
  @cells[site] = changed
}

pub fn Slab.warm(edit self, site: Site, units: Heat) {
  claim @stores == (old @stores).with_item_at(site, old @stores[site] + units)
  claim @cells == old @cells and @ledger == Ledger { ..old @ledger, by_warming: @ledger.by_warming }

  @stores[site] += units
  @ledger.by_warming += units
}

// Takes that many units, or all that the cell has.
pub fn Slab.cool(edit self, site: Site, units: Heat) {
  claim @stores == (old @stores).with_item_at(site, max(old @stores[site] - units, 0))
  claim @cells == old @cells and @ledger == Ledger { ..old @ledger, by_cooling: @ledger.by_cooling }

  taken = min(units, @stores[site])
  @stores[site] -= taken
  @ledger.by_cooling -= taken
}

// The room reaches every cell, flaws and crust included.
pub fn Slab.trade_with_room(edit self) {
  spec had = old @stores
  claim every site in 0..site_count { @stores[site] == had[site] + gift_to(had[site]) }
  claim every site in 0..site_count { is_toward_room_heat(had[site], @stores[site]) }
  claim identical(self, Slab { ..old self, stores: @stores, ledger: @ledger })
  claim @ledger == Ledger { ..old @ledger, by_room: @ledger.by_room }
  claim @ledger.by_room - old @ledger.by_room == @stores.sum() - had.sum()
  claim @ledger.by_room - old @ledger.by_room == had.sum(gift_to)

  for site in 0..site_count {
    units = gift_to(@stores[site])
    @stores[site] += units
    @ledger.by_room += units
  }
}
