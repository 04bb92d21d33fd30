import test_tabs
import ../ground
import ../playing { frame }
import ../viewing { color_of, is_bark, is_leaf, is_white_goat, open_world, patch }
import ../world { Temper }

with test_tabs

test "the evening has a blue sky, a low sun and red ground" {
  set_time_limit(20m)
  tab = open_world()
  (sky, sun, earth) =
    (color_of(tab, 80.0, 100.0), color_of(tab, -84.0, 30.0), color_of(tab, 0.0, -16.0))
  expect sky.b > sky.r + 20 and sky.b < 130
  expect sun.r > 240 and sun.g > 210
  expect earth.r > 120 and earth.r > 2 * earth.g
}

test "a dark trunk stands under a green crown, and casts a shadow away from the sun" {
  set_time_limit(20m)
  tab = open_world()
  expect patch(tab, 3.0, 10.0, 9.0).count(is_bark) >= 10
  expect patch(tab, -30.0, 52.0, 12.0).count(is_leaf) >= 10
  expect patch(tab, 30.0, 52.0, 12.0).count(is_leaf) >= 10
  expect patch(tab, 75.0, 52.0, 12.0).count(is_leaf) == 0

  (shaded, sunny) = (patch(tab, 45.0, -16.0, 3.0), patch(tab, -20.0, -16.0, 3.0))
  expect shaded.sum(color => color.r) < sunny.sum(color => color.r) * 9 / 10
}

test "roots spread from the trunk toward the viewer, and end in the earth" {
  set_time_limit(20m)
  tab = open_world()
  rows =
    [-4.0, -8.0].map(y => List.filled_by(60, k => is_bark(color_of(tab, F64(k) / 3.0 - 15.0, y))))
  crossings = List.filled_by(59, k => rows[0][k + 1] and not rows[0][k]).count(is_edge => is_edge)
  expect crossings >= 2 and rows[0].count(is_wood => is_wood) >= 12
  expect not rows[1].has(true)
}

test "goats bead the crown, and stream along the trails in white, brown and black" {
  set_time_limit(20m)
  tab = open_world()
  on_trail = List.filled_by(100, k => {
    x = F32(k) / 2 - 100
    color_of(tab, x, ground.trail_y(6, x) + 0.4)
  })

  expect on_trail.count(is_white_goat) >= 5
  expect on_trail.count(color => 85 < color.g < 120 and color.b < 65) >= 3
  expect on_trail.count(color => color.r < 70) >= 3
  expect patch(tab, 2.0, 68.0, 8.0).count(is_white_goat) >= 3
  expect patch(tab, 0.0, -16.0, 8.0).count(is_white_goat) == 0
}

test "a star hangs over the highest twig" {
  set_time_limit(20m)
  tab = open_world()
  var twin = World(1)
  for _ in 0..4 { twin.step(Temper {}, frame) }
  top = twin.ambition.beacon
  expect top.y.is_near(twin.wood.height(twin.wood.highest_of(twin.tree.twigs)), 1)
  expect patch(tab, top.x, top.y + 5, 1.5).count(color => color.r > 240 and color.g > 220) >= 10
}
