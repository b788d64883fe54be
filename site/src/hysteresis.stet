// A measured loop, and the figures that are read from it. It's kept in whole cells, so they're
// exact.
import ./controls { Coil, strongest_coil }
import ./readings { Response }
import ./rounding { rounded }

// Setting 0 is the hold. From there the coil goes down by ones until the turn, and then back up.
const turn = 2 * strongest_coil
pub const last_setting = 2 * turn
pub type Setting = Int where 0 <= it <= last_setting

pub fn is_going_down(setting: Setting) -> Bool { setting <= turn }

pub fn coil_at(setting: Setting) -> Coil {
  claim result == if setting <= 80 { 40 - setting } else { setting - 120 }

  (setting - turn).abs() - strongest_coil
}

// `iron` is how many cells can flip. A lead is how many more of them pointed east than west, as one
// setting ended.
pub data Loop { iron: Size, leads: List<Int> } where leads.size == last_setting + 1

// The area that the first `changes` of the coil enclose. Each adds its fall times the lead before
// it.
pub spec fn area_of(leads: [Int], changes: Int) -> Int {
  require 0 <= changes <= last_setting and changes <= leads.size

  if changes == 0 { return 0 }
  area_of(leads, changes - 1) + (coil_at(changes - 1) - coil_at(changes)) * leads[changes - 1]
}

pub fn Loop.points(self) -> List<Response> {
  List.filled_by(@leads.size, setting => Response {
    field: F64(coil_at(setting)),
    magnetization: if @iron == 0 { 0.0 } else { F64(@leads[setting]) / F64(@iron) },
  })
}

pub type Tenths = Decimal(1)

// A loop has `reversed` if it has both crossings. Without them it has `partly_reversed` if it has
// one reading above zero and another below.
pub type Reversal = reversed(Figures) | partly_reversed | not_reversed

// The remanence is a percentage.
pub data Figures { remanence: Int, coercive_field: Tenths }

pub fn Loop.reversal(self) -> Reversal {
  claim if result is :reversed(figures) { figures.remanence >= 0 and figures.coercive_field >= 0 }

  spans_zero = @iron > 0 and @leads.any(lead => lead > 0) and @leads.any(lead => lead < 0)
  if not spans_zero { return :not_reversed }
  downward = @crossing(from: 0, side: 1) else return :partly_reversed
  upward = @crossing(from: turn, side: -1) else return :partly_reversed
  gap = @leads[strongest_coil] - @leads[turn + strongest_coil]
  :reversed(Figures {
    remanence: max(rounded(gap * 100, 2 * @iron), 0),
    coercive_field: Tenths.units(max(upward - downward, 0) * 5),
  })
}

// The coil where the lead first leaves one side of zero, in the half of the loop after `from`.
fn Loop.crossing(self, from: Setting, side: Int) -> Int? {
  for setting in from + 1..=from + turn {
    if @leads[setting - 1] * side > 0 and @leads[setting] * side <= 0 { return coil_at(setting) }
  }

  none
}
