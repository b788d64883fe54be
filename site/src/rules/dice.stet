// Dice that depend only on a seed and a number, so that the order of the throws can't matter.

pub fn roll(seed: u32, number: Int) -> u32 {
  var bits = (u32.wrap(number) *% 0x9e3779b1) ^ seed
  bits = (bits ^ (bits >> 16)) *% 0x21f0aaad
  bits = (bits ^ (bits >> 15)) *% 0x735a2d97
  bits ^ (bits >> 15)
}
