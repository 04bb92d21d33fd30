// What every shader needs to know about the frame that it's drawing, and the shapes that they
// share.
import shading { Camera2d, Vec2, mix, rgb, saturate, vec2 }

// `pixel` is the width of one pixel, in meters. `hairline` is that of the finest line, which is
// more than a pixel on a dense screen.
pub data Stage { view: Camera2d, pixel: F32, hairline: F32, time: F32 }

pub const sun = vec2(-84, 27)
pub const toward_sun = vec2(-0.93, 0.37)
pub const sunlight = rgb(1, 0.56, 0.24)

// How much of a pixel a shape covers, when the pixel's center is `outside` its edge by this much.
pub fn coverage(outside: F32, pixel: F32) -> F32 { saturate(0.5 - outside / pixel) }

// The distance to a line with round ends, whose radius changes evenly along it.
pub fn to_stroke(at: Vec2, from: Vec2, to: Vec2, from_radius: F32, to_radius: F32) -> F32 {
  along = saturate((at - from).dot(to - from) / (to - from).length_squared())
  (at - from.mix(to, along)).length() - mix(from_radius, to_radius, along)
}

// Roughly the distance to an ellipse around the origin.
pub fn to_oval(at: Vec2, radii: Vec2) -> F32 { ((at / radii).length() - 1) * min(radii.x, radii.y) }
