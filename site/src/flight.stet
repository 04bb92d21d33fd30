// A thrown goat's flight. All of it is settled at the throw, so the goat and the thread that it
// leaves behind are worked out from the same numbers.
import shading { Vec2, exp, vec2 }
import ./ground
import ./timing { to_seconds }

// A goat is woolly, so the air soon slows it. That gives each arc the droop of a feather.
const drag: F32 = 0.65
const sinking = vec2(0, -27)
const longest_seconds: F32 = 30

// A goat stops tumbling this many microseconds before it lands.
const bracing = 400_000

pub data Arc { from: Vec2, velocity: Vec2 }

pub fn Arc.at(self, seconds: F32) -> Vec2 {
  @from + sinking * seconds + (@velocity - sinking) * coasting(seconds)
}

// How far to either side of the trunk it gets in this time, and how high it can rise.
pub fn Arc.reach(self, seconds: F32) -> Vec2 {
  rising = (1 + max(@velocity.y, 0) / -sinking.y).ln() / drag
  vec2(max(@from.x.abs(), @at(seconds).x.abs()), @at(rising).y)
}

// How far each meter a second of a throw has carried a goat by this time.
fn coasting(seconds: F32) -> F32 { (1 - exp(-drag * seconds)) / drag }

// How long it takes to come down on this goat's trail, which is found by halving. It's none if the
// arc never gets above the trail.
fn Arc.seconds_to_land(self, goat: Size) -> F32? {
  var early: F32 = 0, late = longest_seconds
  for _ in 0..15 {
    middle = (early + late) / 2
    place = @at(middle)
    is_rising = @at(middle + 0.01).y > place.y
    if is_rising or is_over_trail(goat, place) { early = middle } else { late = middle }
  }

  if is_over_trail(goat, @at(early)) { late } else { none }
}

fn is_over_trail(goat: Size, place: Vec2) -> Bool { place.y > ground.trail_y(goat, place.x) }

// `duration` and `left` are in microseconds, and `spin` is in degrees a second.
pub data Flight { arc: Arc, duration: Size, left: Size, spin: i16 }

// A goat whose throw falls short of its trail leaps for this many seconds. That's long enough to
// be coming down when it meets the highest trail.
const leap_seconds: F32 = 1.2

pub fn Flight.new(goat: Size, arc: Arc, spin: i16) -> Flight {
  claim result.ends_on_trail_of(goat)
  claim identical(result.arc.from, arc.from) and result.left == result.duration

  seconds = arc.seconds_to_land(goat) else leap_seconds
  duration = (seconds * 1e6).to_int_clamped(100_000, 30_000_000)
  var flight = Flight { arc, duration, left: duration, spin }

  // The throw's upward speed is set to end the arc on the trail. For most goats that's a tiny
  // change.
  end = to_seconds(duration)
  trail = ground.trail_y(goat, ground.to_meters(flight.landing()))
  flight.arc.velocity.y = lift_to(trail, arc.from.y, end, coasting(end))
  prove 0 <= end <= 31
  proof rounds_near(arc.at(end).x)
  proof stays_near(arc.from.x, arc.velocity.x, end, coasting(end))
  flight
}

// The upward speed that takes an arc from one height to another in this time.
fn lift_to(to: F32, from: F32, seconds: F32, coasted: F32) -> F32 {
  claim if -30 <= to <= 30
      and -500 <= from <= 500
      and 0 <= seconds <= 31
      and 0.09 <= coasted <= 1.6 {
    (from + sinking.y * seconds + (result - sinking.y) * coasted - to).abs() <= 0.01
  }

  sinking.y + (to - from - sinking.y * seconds) / coasted
}

proof fn rounds_near(x: F32) {
  claim if -2000 <= x <= 2000 {
    (x - ground.to_meters(ground.to_micrometers(x))).abs() <= 0.01
  }
}

proof fn stays_near(from: F32, speed: F32, seconds: F32, coasted: F32) {
  claim if -500 <= from <= 500
      and -500 <= speed <= 500
      and 0 <= seconds <= 31
      and 0.09 <= coasted <= 1.6 {
    -2000 <= from + sinking.x * seconds + (speed - sinking.x) * coasted <= 2000
  }
}

// Whether the arc ends within a centimeter of where the goat will start to trot. It says nothing of
// a throw that's far beyond any in play. The prover can't follow `exp` or `sin`, so the ranges of
// `coasting` and of the trail are left to a test.
pub spec fn Flight.ends_on_trail_of(self, goat: Size) -> Bool {
  x = ground.to_meters(@landing())
  y = ground.trail_y(goat, x)
  end = @arc.at(to_seconds(@duration))
  is_in_range =
    -500 <= @arc.from.x <= 500 and -500 <= @arc.from.y <= 500 and -500 <= @arc.velocity.x <= 500
  100_000 <= @duration <= 30_000_000
    and if is_in_range and 0.09 <= coasting(to_seconds(@duration)) <= 1.6 and -30 <= y <= 30 {
      (end.x - x).abs() <= 0.01 and (end.y - y).abs() <= 0.01
    }
}

pub fn Flight.place(self) -> Vec2 { @arc.at(to_seconds(@duration - @left)) }

pub fn Flight.landing(self) -> Int { ground.to_micrometers(@arc.at(to_seconds(@duration)).x) }

// How many degrees the goat has yet to turn before its feet are under it.
pub fn Flight.tilt(self) -> Int { max(@left - bracing, 0) / 1000 * @spin / 1000 }
