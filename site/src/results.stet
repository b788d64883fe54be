// The measurements that are kept for comparing, oldest first.
import ./sweep { Measurement }

const most_rows = 6

// There's one for each row. None is near the live trace's orange.
pub table Ink | color: Literal {
  blue        | "#4d94ff"
  green       | "#5ad65a"
  pink        | "#ff6fb1"
  white       | "#e9edf5"
  violet      | "#b07bff"
  cyan        | "#3fe0e0"
}

pub data Row { key number: Int, ink: Ink, found: Measurement }

pub type Results { pub readonly rows: List<Row>, pub readonly last_number: Size }
  claim @rows.size <= 6
  claim every row in @rows { 1 <= row.number <= @last_number }
  claim every later in 0..@rows.size {
    every earlier in 0..later {
      @rows[earlier].number < @rows[later].number and @rows[earlier].ink != @rows[later].ink
    }
  }

  // A number is never reused, and its row never changes.
  claim every method {
    @last_number >= old @last_number
      and every row in @rows { row.number > old @last_number or (old @rows).has(row) }
  }

pub fn Results.new() -> Results {
  claim result.rows.is_empty() and result.last_number == 0

  Results { rows: [], last_number: 0 }
}

pub fn Results.add(edit self, found: Measurement) {
  spec kept = if old @rows.size == 6 { old @rows[1..] } else { old @rows[..] }
  claim @rows.size == kept.size + 1 and @rows[..kept.size] == kept
  claim @last_number == old @last_number + 1
  claim @rows[kept.size].number == @last_number and @rows[kept.size].found == found

  if @rows.size == most_rows { _ = @rows.remove(0) }
  ink = Ink.all.first_where(ink => @rows.all(row => row.ink != ink)) else panic("an ink is free")
  @last_number += 1
  @rows.push(Row { number: @last_number, ink, found })
}

pub fn Results.remove(edit self, number: Int) {
  claim @rows == (old @rows).filter(row => row.number != number)
  claim @last_number == old @last_number

  @rows.retain(row => row.number != number)
}
