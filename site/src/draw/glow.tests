fn glow(heat: F32, above_usual: F32 = 0, rise: F32 = 0) -> F32 {
  glow_of(shading.rgba(heat, above_usual, rise, 0))
}

test "iron glows if it's warmer than the rest, has just warmed or is very hot, and not otherwise" {
  expect glow(1500) == 0 and glow(2300) == 0 and glow(1500, above_usual: -300, rise: -300) == 0
  expect glow(1700, above_usual: 200) > 0.4
  expect glow(1550, rise: 50) > 0.4
  expect glow(4600) > 0.5 and glow(9000) > 0.99
}
