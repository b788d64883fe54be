// A ring around the pointer, which shows how far its tool reaches.
import shading { Quad, Rgb, Rgba, Vec2, abs, rgb, smoothstep }
import ../controls { Controls, Tool }
import ./shapes { coverage }

pub data Ring { at: Vec2, radius: F32, color: Rgb, strength: F32 }

table color_for(tool: Tool) -> Rgb {
  :flame => rgb(1, 0.5, 0.1)
  :ice   => rgb(0.5, 0.85, 1)
  else   => rgb(0.9, 0.9, 0.9)
}

// The list is empty if there's no ring to draw.
pub fn rings(hand: Controls) -> List<Ring> {
  at = hand.pointer else return []
  if hand.tool == :magnet { return [] }
  [
    Ring {
      at,
      radius: hand.tool.radius,
      color: color_for(hand.tool),
      strength: if hand.is_pressed { 1 } else { 0.7 },
    },
  ]
}

pub fn Ring.quad(self) -> Quad { Quad.square(@at, @radius + 1) }

pub fn Ring.color_at(self, place: Vec2, pixel_size: F32) -> Rgba {
  edge = (place - @at).length() - @radius
  haze = smoothstep(-3, 0, edge) * coverage(edge, pixel_size) * 0.08
  @color.with_alpha(max(coverage(abs(edge) - 0.2, pixel_size), haze) * @strength)
}
