import ./tipping { Phase }

// Returns the plumes that were given to be kept.
fn play(edit history: History, seconds: F64) -> List<Plume> {
  var kept = List<Plume>()
  end = history.world.seconds + seconds
  while history.world.seconds < end {
    if history.step(Temper {}, 33_333) is some(plume) { kept.push(plume) }
  }

  kept
}

// Ripens the right edge until the crown has touched down and the tipping is in this phase.
fn tip_until(edit history: History, phase: Phase) -> List<Plume> {
  var kept = List<Plume>(), has_touched = false
  deadline = history.world.seconds + 40.0
  while not has_touched or history.world.tipping.phase != phase {
    history.brush_edge(1)
    if history.step(Temper {}, 33_333) is some(plume) { kept.push(plume) }
    has_touched = has_touched or history.world.tipping.phase != :standing
    expect history.world.seconds < deadline
  }

  kept
}

fn go_right_back(edit history: History) {
  for _ in 0..history.steps_back() { history.back() }
}

test "each step back is half a second, to five in all, however long a frame is" {
  set_time_limit(2m)
  step: Step = each(3_333, 16_667, 34_000)
  var history = History(World(1))
  while history.world.seconds < 6.2 { _ = history.step(Temper {}, step) }

  var times: List<F64> = [history.world.seconds]
  for left in reverse 0..history.steps_back() {
    history.back()
    expect history.steps_back() == left
    times.push(history.world.seconds)
  }

  expect times.size == 11
    and 0.0 < times[0] - times[1] < 0.54
    and 4.46 < times[0] - times[10] <= 5.0
  for k in 1..10 { expect 0.5 <= times[k] - times[k + 1] < 0.54 }

  // Playing on a little doesn't let it creep any further.
  history.back()
  _ = play(edit history, 0.7)
  go_right_back(edit history)
  expect history.world.seconds == times[10]
}

test "it goes back as far as the opening, and undoes even a stroke that came before any step" {
  var history = History(World(2))
  expect history.steps_back() == 0
  for _ in 0..2 {
    history.brush_edge(1)
    _ = play(edit history, 1.2)
    expect history.steps_back() == 3 and not history.world.fruit.ripe.is_empty()
    go_right_back(edit history)
    expect history.world == World(2)
  }
}

test "a tipping that's played again isn't kept again, and the next one is" {
  set_time_limit(4m)
  var history = History(World(1))
  first = tip_until(edit history, :standing)
  for _ in 0..2 {
    go_right_back(edit history)
    expect history.world.tipping.touchdowns == 0 and history.world.plume_count() == 1
    expect tip_until(edit history, :standing).is_empty()
    expect history.world.plume_count() == 1 and [history.world.plumes.plume(1)] == first
  }

  second = tip_until(edit history, :standing)
  expect second.size == 1 and second[0].strands.size > 200 and history.world.plume_count() == 2
}

test "if stiffer wood averts a finished tipping, its plume stays, and the next adds its own" {
  set_time_limit(4m)
  var history = History(World(1))
  first = tip_until(edit history, :standing)
  go_right_back(edit history)
  for _ in 0..180 {
    expect history.step(Temper { spring: 0 }, 33_333) is none
    expect history.world.tipping.phase == :standing
  }

  expect history.world.plume_count() == 1 and [history.world.plumes.plume(1)] == first

  second = tip_until(edit history, :standing)
  expect second.size == 1 and second[0].strands.size > 200 and history.world.plume_count() == 2
  expect second[0].strands.all(strand => strand.palette == 2)
}

test "a tipping that's undone in its whip is kept once, with no thread drawn twice" {
  set_time_limit(4m)
  var history = History(World(1))
  expect tip_until(edit history, :whipping).is_empty() and play(edit history, 0.4).is_empty()
  expect history.world.plume_count() == 1 and not history.world.plumes.threads.is_empty()

  for _ in 0..each(1, 4) { history.back() }
  kept = tip_until(edit history, :standing)
  expect kept.size == 1 and history.world.plume_count() == 1
  expect Set.of(kept[0].strands.map(strand => strand.rank)).size == kept[0].strands.size > 200
}

test "for someone who never goes back, the world plays as it does with no history" {
  set_time_limit(4m)
  var history = History(World(1)), plain = World(1), kept = List<Plume>()
  history.brush_edge(1)
  plain.brush_edge(1)
  for _ in 0..600 {
    if history.step(Temper {}, 33_333) is some(plume) { kept.push(plume) }
    plain.step(Temper {}, 33_333)
    expect kept.size == plain.tipping.finished()
  }

  expect history.world == plain and kept == [plain.plumes.plume(1)]
}

type Frames = Int where 1 <= it <= 30
type Presses = Int where 1 <= it <= 11
type Move = play(Frames, is_quick: Bool, is_stiff: Bool) | ripen(is_left: Bool) | back(Presses)
type Moves = List<Move> where it.size <= 10

// The model keeps a whole copy of every frame, and every plume that was given to be kept.
test "whatever is pressed around a tipping, Back shows a real frame and the sky is what's kept" (
  moves: Moves,
) {
  set_time_limit(20m)
  var history = History(World(1))
  _ = tip_until(edit history, :resting)
  history = History(history.world)
  var frames: List<World> = [history.world], kept = List<Plume>()
  for move in [Move.play(30, false, false), :play(30, false, false)] + moves {
    match move {
      :play(count, is_quick, is_stiff) => for _ in 0..count {
        temper = Temper { spring: if is_stiff { 0 } else { 0.5 } }
        if history.step(temper, if is_quick { 16_667 } else { 34_000 }) is some(plume) {
          kept.push(plume)
        }

        frames.push(history.world)
      }
      :ripen(is_left) => history.brush_edge(if is_left { -1 } else { 1 })
      :back(presses) => for _ in 0..min(presses, history.steps_back()) {
        history.back()
        frames.retain(frame => frame.seconds <= history.world.seconds)
        (shown, real) = (history.world, frames[frames.size - 1])
        expect shown.seconds == real.seconds and shown.herd == real.herd
        expect shown.wood == real.wood and shown.fruit == real.fruit
      }
    }

    expect history.world.finished_plumes() == kept.size
    for index, plume in kept { expect history.world.plumes.plume(u32(index + 1)) == plume }
  }
}
