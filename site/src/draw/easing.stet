// How the picture trails the slab.
import shading { exp }

// How far to move toward a new value, so as to trail it by `lag` seconds at any frame rate.
pub fn easing(seconds: F32, lag: F32) -> F32 { 1 - exp(-seconds / lag) }
