// The red plain, and the trails that cross it. It's seen from a little above, so a trail in front
// of the tree has a y below 0, and one behind it has a y above 0.
import shading { fract, mix, sin, smoothstep }

pub const horizon: F32 = 11
pub const trail_count = 7

// Along the ground, places are whole micrometers from the trunk, so that rules about them can be
// proved. A pace in meters a second is then also micrometers a microsecond.
pub fn to_micrometers(meters: F32) -> Int { (meters * 1e6).to_int_clamped() }

pub fn to_meters(micrometers: Int) -> F32 { F32(micrometers) * 1e-6 }

// Which side of a trail or a limb a goat keeps to, from -1 to 1.
pub fn side_of(goat: Size) -> F32 { fract(F32(goat) * 0.618034) * 2 - 1 }

// The y of this goat's path. Most keep near the middle of their trail.
pub fn trail_y(goat: Size, x: F32) -> F32 {
  trail = F32(goat % trail_count)
  middle_of(trail, x) + side_of(goat) * side_of(goat).abs() * half_width_of(trail)
}

// Trails are numbered from far to near. They wind, and all meet at the foot of the tree.
pub fn middle_of(trail: F32, x: F32) -> F32 {
  nearness = trail / F32(trail_count - 1)
  winding = sin(x * (0.085 - nearness * 0.04) + trail * 2.4) * (0.9 + nearness * 2.2)
  (mix(7, -14, nearness * (0.6 + nearness * 0.4)) + winding) * smoothstep(0, 62, x.abs())
}

pub fn half_width_of(trail: F32) -> F32 { mix(0.45, 1.75, trail / F32(trail_count - 1)) }
