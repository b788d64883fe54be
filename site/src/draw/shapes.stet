// Shapes for shaders. Each is given by the distance to its edge, which is negative inside.
import shading { Rgba, Vec2, saturate, smoothstep, vec2 }

pub fn rounded_box(at: Vec2, half_size: Vec2, radius: F32) -> F32 {
  corner = at.abs() - half_size + radius
  corner.max(Vec2.zero()).length() + min(max(corner.x, corner.y), 0) - radius
}

pub fn segment(at: Vec2, from: Vec2, to: Vec2) -> F32 {
  along = saturate((at - from).dot(to - from) / (to - from).length_squared())
  (at - from.mix(to, along)).length()
}

// Lays one premultiplied color on another.
pub fn over(top: Rgba, bottom: Rgba) -> Rgba { top + bottom * (1 - top.a) }

// How much of a pixel of that size a shape covers.
pub fn coverage(distance: F32, pixel_size: F32) -> F32 {
  smoothstep(pixel_size * 0.7, pixel_size * -0.7, distance)
}

// An offset as it's seen by something that faces along `forward`, which is then the x axis.
pub fn seen_along(offset: Vec2, forward: Vec2) -> Vec2 {
  vec2(offset.dot(forward), forward.cross(offset))
}
