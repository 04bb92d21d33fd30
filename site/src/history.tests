import ./playback { Playback }
import ./playing { close_up_frame, frame, left, play_for, play_to, quick_frame, right, world_at }

fn go_right_back(edit playback: Playback) {
  for _ in 0..playback.history.steps_back() { playback.back() }
}

test "each step back is half a second, to five in all, however long a frame is" {
  set_time_limit(2m)
  step: Step = each(close_up_frame, quick_frame, 34_000)
  var playback = Playback(World(1))
  while playback.world().seconds < 6.2 { _ = playback.advance(Temper {}, step) }

  var times: List<F64> = [playback.world().seconds]
  for remaining in reverse 0..playback.history.steps_back() {
    playback.back()
    expect playback.history.steps_back() == remaining
    times.push(playback.world().seconds)
  }

  expect times.size == 11
    and 0.0 < times[0] - times[1] < 0.54
    and 4.46 < times[0] - times[10] <= 5.0
  for k in 1..10 { expect 0.5 <= times[k] - times[k + 1] < 0.54 }

  // Playing on a little doesn't let it creep any further.
  playback.back()
  play_for(edit playback, 0.7s)
  go_right_back(edit playback)
  expect playback.world().seconds == times[10]
}

test "it goes back as far as the opening, and undoes even a stroke that came before any step" {
  var playback = Playback(World(2))
  expect playback.history.steps_back() == 0
  for _ in 0..2 {
    playback.brush_edge(right)
    play_for(edit playback, 1.2s)
    expect playback.history.steps_back() == 3 and not playback.world().fruit.ripe.is_empty()
    go_right_back(edit playback)
    expect playback.world() == World(2)
  }
}

test "a tipping that's played again isn't kept again, and the next one is" {
  set_time_limit(4m)
  var playback = Playback(World(1))
  first = play_to(edit playback, :over, holding: right)
  for _ in 0..2 {
    go_right_back(edit playback)
    expect playback.world().tipping.finished == 0 and playback.world().tipping.phase == :standing
    expect playback.world().plume_count() == 1
    expect play_to(edit playback, :over, holding: right).is_empty()
    expect playback.world().plume_count() == 1 and [playback.world().plumes.plume(1)] == first
  }

  second = play_to(edit playback, :over, holding: right)
  expect second.size == 1 and second[0].strands.size > 200 and playback.world().plume_count() == 2
}

test "stiffer wood can't avert a finished tipping, and the next adds its own plume" {
  set_time_limit(4m)
  var playback = Playback(World(1))
  first = play_to(edit playback, :over, holding: right)
  ended = copy playback.world()
  go_right_back(edit playback)
  while playback.world().seconds < ended.seconds {
    expect playback.world().is_replaying() and playback.advance(Temper { spring: 0 }, frame) is none
  }

  expect playback.world().herd == ended.herd and playback.world().wood == ended.wood
  expect not playback.world().is_replaying()
  expect playback.world().plume_count() == 1 and [playback.world().plumes.plume(1)] == first

  second = play_to(edit playback, :over, holding: right)
  expect second.size == 1 and second[0].strands.size > 200 and playback.world().plume_count() == 2
  expect second[0].strands.all(strand => strand.palette == 2)
}

test "a tipping that's undone in its whip is kept once, with no thread drawn twice" {
  set_time_limit(4m)
  var playback = Playback(World(1))
  expect play_to(edit playback, :whip, holding: right).is_empty()
    and play_for(edit playback, 0.4s).is_empty()
  expect playback.world().plume_count() == 1 and not playback.world().plumes.threads.is_empty()

  for _ in 0..each(1, 4) { playback.back() }
  kept = play_to(edit playback, :over, holding: right)
  expect kept.size == 1 and playback.world().plume_count() == 1
  expect Set.of(kept[0].strands.map(strand => strand.rank)).size == kept[0].strands.size > 200
}

test "with no tipping to replay, the world plays on from Back with the new spring at once" {
  set_time_limit(2m)
  var playback = Playback(World(1))
  play_for(edit playback, 3s)
  for _ in 0..4 { playback.back() }
  var plain = copy playback.world()
  for _ in 0..30 {
    _ = playback.advance(Temper { spring: 0.8 }, 20_000)
    plain.step(Temper { spring: 0.8 }, 20_000)
    expect playback.world() == plain
  }
}

test "a replay keeps the stroke that led to its tipping, and undoes one that came after" {
  set_time_limit(4m)
  var playback = Playback(World(1))
  playback.brush_edge(right)
  play_to(edit playback, :counted)
  expect play_for(edit playback, 2s).size == 1
  playback.brush_edge(left)
  play_for(edit playback, 0.5s)
  go_right_back(edit playback)
  expect play_for(edit playback, 6s).is_empty()
  expect playback.world().tipping.finished == 1 and playback.world().fruit.ripe.is_empty()

  playback.brush_edge(left)
  play_for(edit playback, 0.1s)
  expect not playback.world().fruit.ripe.is_empty()
}

test "for someone who never goes back, the world plays as it does with no history" {
  set_time_limit(4m)
  var playback = Playback(World(1)), plain = World(1), kept = List<Plume>()
  playback.brush_edge(right)
  plain.brush_edge(right)
  for _ in 0..600 {
    if playback.advance(Temper {}, frame) is some(plume) { kept.push(plume) }
    plain.step(Temper {}, frame)
    expect kept.size == plain.tipping.finished
  }

  expect playback.world() == plain and kept == [plain.plumes.plume(1)]
}

type Frames = Int where 1 <= it <= 30
type Presses = Int where 1 <= it <= 11
type Move = play(Frames, is_quick: Bool, is_stiff: Bool) | ripen(is_left: Bool) | back(Presses)
type Moves = List<Move> where it.size <= 10

// The model keeps a whole copy of every frame, and every plume that was given to be kept.
test "whatever is pressed around a tipping, Back shows a real frame and the sky is what's kept" (
  moves: Moves,
) {
  set_time_limit(20m)
  var playback = Playback(world_at(:touchdown))
  var frames: List<World> = [playback.world()], kept = List<Plume>()
  for move in [Move.play(30, false, false), :play(30, false, false)] + moves {
    match move {
      :play(count, is_quick, is_stiff) => for _ in 0..count {
        temper = Temper { spring: if is_stiff { 0 } else { 0.5 } }

        // Each frame is one step, even in a replay.
        step: Step = playback.history.step_to_replay()
          else if is_quick { quick_frame } else { 34_000 }
        if playback.advance(temper, step) is some(plume) { kept.push(plume) }
        frames.push(playback.world())
      }
      :ripen(is_left) => playback.brush_edge(if is_left { left } else { right })
      :back(presses) => for _ in 0..min(presses, playback.history.steps_back()) {
        playback.back()
        frames.retain(earlier => earlier.seconds <= playback.world().seconds)
        (shown, real) = (playback.world(), frames[frames.size - 1])
        expect shown.seconds == real.seconds and shown.herd == real.herd
        expect shown.wood == real.wood and shown.fruit == real.fruit
      }
    }

    expect playback.world().plumes.finished == kept.size
    for index, plume in kept {
      expect playback.world().plumes.plume(u32(index + 1)) == plume
    }
  }
}

// A tipping is just over, and the world has gone as far back before it as it can.
fn before_a_finished_tipping() -> Playback {
  var playback = Playback(World(1))
  play_for(edit playback, 8s)
  playback.brush_edge(right)
  play_to(edit playback, :counted)
  play_for(edit playback, 1.4s)
  expect playback.world().plumes.finished == 1
  go_right_back(edit playback)
  playback
}

test "a second tipping that's undone in its whip leaves its plume when it happens again" {
  set_time_limit(4m)
  var playback = before_a_finished_tipping()
  play_for(edit playback, each(4s, 8s), temper: Temper { spring: 0 })
  if playback.world().is_replaying() { play_to(edit playback, :over) }
  playback.brush_edge(right)
  play_to(edit playback, :counted)
  play_for(edit playback, 1s / 6)
  expect playback.world().plume_count() == 2
  go_right_back(edit playback)

  kept = play_for(edit playback, 8s)
  expect kept.size == 1 and kept[0].strands.size > 200 and playback.world().plume_count() == 2
}

// Whether each thread that's growing has a goat at its end.
fn are_threads_flown(world: World) -> Bool {
  world.plumes.threads.all(thread => {
    age = F32(world.seconds) - thread.thrown_at
    place = world.herd.goats[Int(thread.strand.rank) * 41].place
    not (0 <= age < thread.strand.seconds - 0.1)
      or (place is :flying(flight) and (flight.place() - thread.strand.arc.at(age)).length() < 0.05)
  })
}

test "whatever the spring after Back, the goats of a finished tipping fly along its threads" {
  set_time_limit(4m)
  spring = each(F32(0.3), 0.4, 0.8)
  var playback = before_a_finished_tipping()
  threads = copy playback.world().plumes.threads
  for _ in 0..240 {
    expect playback.advance(Temper { spring }, frame) is none
    expect are_threads_flown(playback.world())
  }

  expect playback.world().plume_count() == 1 and playback.world().plumes.threads == threads
}

// Each slider is at a tenth of this.
type Notch = Int where 0 <= it <= 10
data Meddling { presses: Presses, is_left: Bool?, stubbornness: Notch, spring: Notch, step: Step }

// The model is the frames as they first played, from the touchdown until the tree stood again.
test "whatever is done after Back, a tipping that's over plays again as it first did" (
  meddlings: [Meddling; 3],
) {
  set_time_limit(20m)
  var playback = Playback(world_at(:touchdown))
  var frames: List<World> = [playback.world()]
  while playback.world().tipping.phase != :standing {
    if frames.size == 10 { playback.brush_edge(left) }
    temper = Temper { stubbornness: F32(frames.size % 3) / 2, spring: F32(frames.size % 2 + 4) / 9 }
    _ = playback.advance(temper, 34_000 - frames.size % 5 * 1000)
    frames.push(playback.world())
  }

  last = frames[frames.size - 1]
  for round, meddling in meddlings {
    for _ in 0..meddling.presses { playback.back() }
    temper = Temper {
      stubbornness: F32(meddling.stubbornness) / 10,
      spring: F32(meddling.spring) / 10,
    }

    // The first round is cut short by the next Back.
    to_come = frames.filter(later => later.seconds > playback.world().seconds)
    for first in to_come[..if round == 0 { to_come.size / 2 } else { to_come.size }] {
      if meddling.is_left is some(is_left) {
        playback.brush_edge(if is_left { left } else { right })
        playback.brush(Stroke.down_edge(if is_left { left } else { right }))
      }

      // A frame that's shorter than the step is followed by one that shows the rest of it.
      step = playback.history.step_to_replay() else panic("the replay ended early")
      expect playback.advance(temper, min(meddling.step, step)) is none
      if meddling.step < step {
        expect playback.advance(temper, step - meddling.step) is none
      }

      again = playback.world()
      expect again.seconds == first.seconds and again.tipping == first.tipping
      expect again.herd == first.herd and again.wood == first.wood and again.fruit == first.fruit
      expect again.plumes == last.plumes and again.plume_count() == 1
    }
  }
}

test "Back undoes a crown that was lifted too gently, and then it tips and leaves one full plume" {
  set_time_limit(4m)
  var playback = Playback(World(1))
  play_for(edit playback, 8s)
  playback.brush_edge(left)
  play_for(edit playback, 1s * 235 / 30)
  for turn in 0..11 {
    play_for(edit playback, 1s / 6, temper: Temper { spring: if turn % 2 == 0 { 0.2 } else { 1 } })
  }

  play_for(edit playback, 1s)
  expect playback.world().tipping.phase == :standing and playback.world().plume_count() == 0
  expect playback.world().fruit.ripe.is_empty()

  go_right_back(edit playback)
  expect not playback.world().is_replaying() and not playback.world().fruit.ripe.is_empty()
  kept = play_for(edit playback, 10s)
  expect kept.size == 1 and kept[0].strands.size > 200
}
