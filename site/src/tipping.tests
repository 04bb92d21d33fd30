import ./flight { Arc, Flight }

test "while the crown rests, a low goat hops down onto its trail and a high one stays" (
  id: GoatId,
  x: u8,
  y: u8,
) {
  resting = Tipping { phase: :resting, now: 0.75 }
  var dice = Dice(x)
  from = vec2(35 + F32(x) / 8, F32(y) / 32)
  expect resting.departure(id, from + vec2(0, 10), Vec2.zero(), edit dice) is none

  velocity = resting.departure(id, from, Vec2.zero(), edit dice) else panic("it stayed on")
  landed = Flight { ..Flight.new(id, Arc { from, velocity }, 0), left: 0 }.place()
  expect landed.y.is_near(ground.trail_y(id, landed.x), 0.2)
}

test "the whip throws a goat up and away from the side that came down, unless its wood is slow" {
  side = each(F32(-1), F32(1))
  whipping = Tipping { phase: :whipping, side }
  var dice = Dice(1)
  feet = vec2(45 * side, 30)
  expect whipping.departure(8, feet, vec2(0, 5), edit dice) is none

  velocity = whipping.departure(8, feet, vec2(0, 50), edit dice) else panic("it stayed on")
  expect velocity.y > 60 and velocity.x * side < -15
}

test "goats that step off the very foot of the trunk scatter to both sides" {
  resting = Tipping { phase: :resting, now: 0.75 }
  var dice = Dice(1)
  hops = List.filled_by(
    100,
    id => resting.departure(id, Vec2.zero(), Vec2.zero(), edit dice) else panic("it stayed on"),
  )
  expect hops.count(hop => hop.x < -1) > 30 and hops.count(hop => hop.x > 1) > 30
}

test "a whip's threads wait until there are a dozen, and then all go into its plume" {
  thrown = Flight.new(0, Arc { from: vec2(40, 30), velocity: vec2(-50, 60) }, 0)
  thread = Thread.of(1, 0, thrown, 0) else panic("goat 0 leaves a thread")
  var whip = Tipping { phase: :whipping }
  for (thrown_now, in_plume) in [(11, 0), (1, 12), (1, 13)] {
    whip.gather(List.filled(thrown_now, thread))
    expect whip.plume().size == in_plume and whip.has_plume() == (in_plume > 0)
  }
}
