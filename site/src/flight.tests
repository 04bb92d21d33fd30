fn miss_of(goat: Size, thrown: Flight) -> F32 {
  x = ground.to_meters(thrown.landing())
  (Flight { ..thrown, left: 0 }.place() - vec2(x, ground.trail_y(goat, x))).length()
}

test "a flight starts at the throw and comes down on the goat's trail" (
  goat: u16,
  x: i8,
  height: u8,
  across: i8,
  up: i8,
) {
  // Half of the throws are gentle, and start low enough to be under a far trail.
  is_gentle = each(false, true)
  arc = Arc {
    from: vec2(F32(x), if is_gentle { F32(height) / 16 - 4 } else { 12 + F32(height) }),
    velocity: vec2(F32(across), F32(up)) * if is_gentle { 0.2 } else { 2 },
  }

  flight = Flight.new(goat, arc, 500)
  expect flight.place() == arc.from
  expect miss_of(goat, flight) < 0.01

  // It doesn't rise to its trail from below.
  nearly = Flight { ..flight, left: 50_000 }.place()
  expect nearly.y > ground.trail_y(goat, nearly.x) - 0.05

  // A throw from the open air is hardly changed.
  expect flight.arc.velocity.x == arc.velocity.x
  if arc.from.y >= 40 { expect flight.arc.velocity.y.is_near(arc.velocity.y, 2) }
}

test "a goat tumbles at first, and is upright well before it lands" {
  var flight = Flight.new(0, Arc { from: vec2(0, 50), velocity: vec2(-40, 60) }, 400)
  expect flight.tilt() > 720

  flight.left = 300_000
  expect flight.tilt() == 0
}

test "every trail stays on the plain, and meets the others at the trunk" (goat: u16, x: i16) {
  expect -30 < ground.trail_y(goat, F32(x)) < ground.horizon
  expect ground.trail_y(goat, 0).abs() < 2
}

test "a goat that starts below its trail still comes down on it" {
  // These happened in play. The first two stepped off a fallen crown, and the last tumbled off one.
  (goat, from, velocity) = each(
    (1792, vec2(48.93625, 0.77030295), vec2(11.930324, 8.83079)),
    (8029, vec2(-51.846977, 2.9930172), vec2(-19.955921, 5.2437963)),
    (2226, vec2(-53.307858, 5.968488), vec2(-20.58746, 6.7764187)),
  )
  expect miss_of(goat, Flight.new(goat, Arc { from, velocity }, 0)) < 0.01
}

test "every flight coasts as far as the claim about its landing supposes" {
  for milliseconds in 100..=30_000 {
    expect 0.09 <= coasting(to_seconds(milliseconds * 1000)) <= 1.6
  }
}
