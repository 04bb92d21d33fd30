import shading { Vec2 }
import ./playing { close_up_frame, frame, quick_frame, world_at }

// A finished tipping that was played in steps of this length, and Back has gone to its touchdown.
// Returns the world as that tipping left it, too.
fn ready_to_replay(step: Step) -> (Playback, World) {
  var playback = Playback(world_at(:touchdown))
  while playback.advance(Temper {}, step) is none { expect playback.world().seconds < 30.0 }
  ended = copy playback.world()
  for _ in 0..playback.history.steps_back() { playback.back() }
  (playback, ended)
}

test "a replay keeps to the camera's time and ends as it first did, however it was first watched" {
  set_time_limit(5m)
  (first, again): (Step, Step) =
    each((frame, frame), (frame, 6_667), (6_667, frame), (quick_frame, 20_000))
  (start, ended) = ready_to_replay(first)
  var playback = start, shown = playback.world().seconds
  while playback.world().is_replaying() {
    expect playback.advance(Temper { spring: 1 }, again) is none
    shown += timing.to_seconds(again)
    expect playback.sight().seconds().is_near(F32(shown), 0.001)
  }

  expect 0.0 <= playback.world().seconds - ended.seconds < 0.034
  expect playback.world().plumes == ended.plumes and playback.world().tipping.finished == 1

  // From here on each frame is a step again.
  for _ in 0..6 { _ = playback.advance(Temper {}, again) }
  var plain = copy playback.world()
  plain.step(Temper { spring: 1 }, again)
  _ = playback.advance(Temper { spring: 1 }, again)
  expect playback.world() == plain and playback.lag is none
}

test "close up, the goats and the wood glide through a replay that was first seen from afar" {
  set_time_limit(5m)
  (start, _) = ready_to_replay(frame)
  var playback = start, longest: F32 = 0
  while playback.world().is_replaying() {
    before = places_in(playback.sight())
    _ = playback.advance(Temper {}, close_up_frame)
    for k, place in places_in(playback.sight()) {
      longest = max(longest, (place - before[k]).length())
    }
  }

  expect 0.2 < longest <= 0.6
}

fn places_in(seen: Sight) -> List<Vec2> {
  List.filled_by(200, k => seen.stance_of(k * 100).feet)
    + seen.world.tree.twigs.map(twig => seen.ends_of(twig).1)
}
