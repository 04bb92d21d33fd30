test "a flight starts at the throw and ends on the goat's trail" (
  goat: u16,
  height: u8,
  across: i8,
  up: i8,
) {
  arc = Arc { from: vec2(20, 12 + F32(height)), velocity: vec2(F32(across), F32(up)) * 2 }
  var flight = Flight.new(goat, arc, 500)
  expect flight.place() == arc.from

  flight.left = 0
  x = ground.to_meters(flight.landing())
  expect (flight.place() - vec2(x, ground.trail_y(goat, x))).length() < 0.3
}

test "a goat tumbles at first, and is upright well before it lands" {
  var flight = Flight.new(0, Arc { from: vec2(0, 50), velocity: vec2(-40, 60) }, 400)
  expect flight.tilt() > 720

  flight.left = 300_000
  expect flight.tilt() == 0
}

test "every trail stays on the plain, and meets the others at the trunk" (goat: u16, x: i16) {
  expect -30 < ground.trail_y(goat, F32(x)) < ground.horizon
  expect ground.trail_y(goat, 0).abs() < 2
}
