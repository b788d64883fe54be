// Arithmetic in whole numbers.

// The whole number that's nearest to a fraction, with halves rounded up.
pub fn rounded(over: Int, under: Int) -> Int {
  require under > 0
  claim -under < 2 * (result * under - over) <= under

  (2 * over + under).floor_div(2 * under)
}

test rounded {
  14, 10  => 1
  15, 10  => 2
  25, 10  => 3
  -15, 10 => -1
  -16, 10 => -2
}
