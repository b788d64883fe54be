fn paint_at(magnet: Magnet, offset: Vec2) -> Rgba { bar_color(magnet, magnet.at + offset, 0.05, 0) }

fn is_red(color: Rgba) -> Bool { color.r > 0.4 and color.g < 0.1 }

fn is_white(color: Rgba) -> Bool { color.g > 0.6 }

test "at any angle, the bar's field runs from its red end, marked N, to its white end, marked S" {
  magnet = Magnet { at: vec2(40, 30), angle: F32(each(0..8)) * 0.8, lowered: 4 }
  forward = magnet.field_at(magnet.at).normalize_or_zero()
  expect is_red(paint_at(magnet, forward * -4)) and is_white(paint_at(magnet, forward * 4))

  // Halfway up, an N has a stroke at its side, and an S has one only in its middle.
  expect is_white(paint_at(magnet, forward * -7.9))
  expect is_white(paint_at(magnet, forward * 7.9)) and paint_at(magnet, forward * 7).g < 0.1
}
