// What the instruments beside the bench say about the slab.
import ./rounding { rounded }
import ./rules/lattice { site_count }
import ./rules/slab { Audit, Ledger, Slab }

// These are means over the cells that can flip, and the first two are toward the east. So the
// magnetization is 1 if they all point east, and -1 if they all point west. `southward` is the
// magnetization across that line.
pub data Response { field: F64, magnetization: F64, southward: F64 = 0.0 }

pub data Reading { audit: Audit, ledger: Ledger, response: Response }

pub fn Reading.new(slab: Slab) -> Reading {
  claim result.audit.total() == result.ledger.balance()

  Reading { audit: slab.audit(), ledger: slab.ledger, response: response_of(slab) }
}

// With about this much heat in each cell, walls shake free of their flaws.
const loosening_heat = 2700

pub fn Reading.is_overheated(self) -> Bool { @audit.as_heat > loosening_heat * site_count }

pub fn Reading.mean_heat(self) -> Int { rounded(@audit.as_heat, site_count) }

fn response_of(slab: Slab) -> Response {
  var field = 0, eastward = 0, southward = 0, count = 0
  for cell in slab.cells {
    if cell.matter != :iron { continue }
    field += cell.field.x
    eastward += cell.heading.x
    southward += cell.heading.y
    count += 1
  }

  if count == 0 { return Response { field: 0.0, magnetization: 0.0 } }
  Response {
    field: F64(field) / F64(count),
    magnetization: F64(eastward) / F64(count),
    southward: F64(southward) / F64(count),
  }
}
