// The world's time, which goes by in steps of whole microseconds.

pub const longest_step = 34_000

// The length of one step of the world.
pub type Step = Int where 1 <= it <= longest_step

pub fn to_seconds(microseconds: Int) -> F32 { F32(microseconds) * 1e-6 }
