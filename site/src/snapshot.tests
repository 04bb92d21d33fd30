import shading { Vec2, vec2 }
import test_tabs { BrowserTab, TestColor, TestFile, becomes_true, css, wait }
import ./playing { play_for }
import ./png { Png }
import ./viewing {
  enter_seed, is_leaf, is_white_goat, open_undrawn, patch, press_back, sample_plume, start_whip,
  store_sky, tally, watch,
}
import ./world { Temper }
import ./ground

fn save(tab: BrowserTab) -> TestFile {
  before = tab.downloads().size
  tab.focus("Save picture")
  tab.set_gpu_drawing(true)
  tab.press("enter")
  watch(tab, 0s)
  expect becomes_true(2s, () => tab.downloads().size > before)
  tab.downloads()[before]
}

// The saved picture's colors in a square of 9 pixels by 9, around a place in the world.
fn near(png: Png, world: World, place: Vec2) -> List<TestColor> {
  view = camera_on(world).view()
  at = (place - view.top_left) / view.size * vec2(1920, 1200)
  (column, row) = (at.x.to_int_clamped(), at.y.to_int_clamped())
  List.filled_by(81, k => png.color_at(column + k % 9 - 4, row + k / 9 - 4))
}

test "a picture has the whole tree and both plumes, whatever the window and the zoom"
    with test_tabs {
  set_time_limit(20m)
  tab = open_undrawn()
  store_sky(tab, 42, 2)
  enter_seed(tab, 42)
  tab.reload()
  tab.click("Pause")
  tab.point_at(css("canvas"), 520.0, 200.0)
  from_afar = save(tab)

  tab.resize(390, 800)
  tab.click("Meet the top goat")
  watch(tab, 4s)
  (close_up, counts) = (patch(tab, -65.0, 24.0, 50.0), tally(tab))
  file = save(tab)
  expect file.name == "goats-42.png" and file.body == from_afar.body
  watch(tab, 0s)
  expect patch(tab, -65.0, 24.0, 50.0) == close_up and tally(tab) == counts
  expect tab.is_visible("Stand back") and tab.is_visible("Go on")

  // The pause came within a step or two of the start.
  png = Png.of(file.body)
  twin = World.under(42, [sample_plume(1), sample_plume(2)])
  expect png.width == 1920 and png.height == 1200
  for x in [F32(-35), -20, 20, 35] { expect near(png, twin, vec2(x, 50)).any(is_leaf) }
  for x in [F32(-150), 150] {
    expect near(png, twin, vec2(x, ground.trail_y(6, x))).any(is_white_goat)
  }

  // The first plume runs from gold to pink, and the second from blue to green. Most threads are too
  // faint to pick out alone, so these are the bold ones, high in the dark of the sky.
  bold = twin.plumes.threads.filter(thread => shading.random(thread.strand.rank) > 0.95)
  expect bold.size > 20
  for thread in bold {
    colors = near(png, twin, thread.strand.arc.at(2.5))
    expect colors.any(color => (if thread.plume == 1 { color.r } else { color.g }) > 110)
  }

  // Threads cross the star's place, but only the star is both this red and this green.
  expect not near(png, twin, twin.ambition.beacon + vec2(0, 5.2))
    .any(color => color.r > 240 and color.g > 220)

  tab.click("Go on")
  wait(200ms)
  expect save(tab).body != file.body
}

// How many places on the nearest trail show a white goat, from 70 to 120 meters out on the left,
// where the last of the herd is coming in. By then all of it fits in the camera's usual sky shot.
fn stragglers_in(file: TestFile) -> Int {
  (png, view) = (Png.of(file.body), Camera { shot: camera.sky_shot(1.6), aspect: 1.6 }.view())
  colors = List.filled_by(500, k => {
    x = -70 - F32(k) / 10
    at = (vec2(x, ground.trail_y(6, x) + 0.4) - view.top_left) / view.size * vec2(1920, 1200)
    png.color_at(at.x.to_int_clamped(), at.y.to_int_clamped())
  })

  colors.count(is_white_goat)
}

test "after Back, the picture is of the earlier moment, with more goats on the ground"
    with test_tabs {
  set_time_limit(20m)
  tab = open_undrawn()
  wait(8s)
  tab.click("Pause")
  at_pause = save(tab)
  for _ in 0..4 { tab.click("Back") }
  expect stragglers_in(save(tab)) > stragglers_in(at_pause) * 3 / 2 > 0
}

test "a moment in a whip gives the very same picture when Back returns to it from after the tipping"
    with test_tabs {
  set_time_limit(20m)
  tab = open_undrawn()
  store_sky(tab, 1, 2)
  tab.reload()
  wait(100ms)
  start_whip(tab)
  wait(600ms)
  tab.click("Pause")
  press_back(tab, 1)
  (counts, in_whip) = (tally(tab), save(tab))
  expect counts[2] > 5000

  tab.click("Go on")
  wait(2.4s)
  tab.click("Pause")
  press_back(tab, 5)
  expect tally(tab) == counts and save(tab).body == in_whip.body
}

test "all through a tipping, the picture has room for all the wood, goats and threads" {
  set_time_limit(5m)
  (seed, side) = each((u32(1), F32(1)), (u32(42), F32(-1)))
  var world = World(seed)
  for _ in 0..25 {
    view = camera_on(world).view()
    var places = world.wood.poses.map(pose => pose.tip)
    places.extend(List.filled_by(20_000, id => world.stance_of(id).feet))
    for thread in world.plumes.threads {
      for k in 0..=20 {
        places.push(thread.strand.arc.at(thread.strand.seconds * F32(k) / 20))
      }
    }

    (low, high) =
      (view.top_left + vec2(3, view.size.y + 3), view.top_left + vec2(view.size.x - 3, -3))
    expect places.all(at => low.x < at.x < high.x and low.y < at.y < high.y)

    world.brush_edge(side)
    play_for(edit world, 0.8s, temper: Temper { spring: 1 })
  }

  expect world.plumes.threads.size > 100
}
