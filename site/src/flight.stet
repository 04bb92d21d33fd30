// A thrown goat's flight. All of it is settled at the throw, so the goat and the thread that it
// leaves behind are worked out from the same numbers.
import shading { Vec2, exp, vec2 }
import ./ground

// A goat is woolly, so the air soon slows it. That gives each arc the droop of a feather.
const drag: F32 = 0.65
const sinking = vec2(0, -27)
const longest_seconds: F32 = 30

// The length of one step of the world, in microseconds.
pub const longest_step = 34_000
pub type Step = Int where 1 <= it <= longest_step

pub fn to_seconds(microseconds: Int) -> F32 { F32(microseconds) * 1e-6 }

// A goat stops tumbling this many microseconds before it lands.
const bracing = 400_000

pub data Arc { from: Vec2, velocity: Vec2 }

pub fn Arc.at(self, seconds: F32) -> Vec2 {
  @from + sinking * seconds + (@velocity - sinking) * ((1 - exp(-drag * seconds)) / drag)
}

// How long it takes to come down on this goat's trail, which is found by halving.
fn Arc.seconds_to_land(self, goat: Size) -> F32 {
  var early: F32 = 0, late = longest_seconds
  for _ in 0..15 {
    middle = (early + late) / 2
    place = @at(middle)
    is_rising = @at(middle + 0.01).y > place.y
    if is_rising or place.y > ground.trail_y(goat, place.x) {
      early = middle
    } else {
      late = middle
    }
  }

  late
}

// `duration` and `left` are in microseconds, and `spin` is in degrees a second.
pub data Flight { arc: Arc, duration: Size, left: Size, spin: i16 }

pub fn Flight.new(goat: Size, arc: Arc, spin: i16) -> Flight {
  duration = (arc.seconds_to_land(goat) * 1e6).to_int_clamped(0, 30_000_000)
  Flight { arc, duration, left: duration, spin }
}

pub fn Flight.place(self) -> Vec2 { @arc.at(to_seconds(@duration - @left)) }

pub fn Flight.landing(self) -> Int { ground.to_micrometers(@arc.at(to_seconds(@duration)).x) }

// How many degrees the goat has yet to turn before its feet are under it.
pub fn Flight.tilt(self) -> Int { max(@left - bracing, 0) / 1000 * @spin / 1000 }
