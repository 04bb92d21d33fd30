// A mouse's or a finger's way over a grid of places, which are too far apart to pass for a tap.
data Path { first: u8, rest: List<u8>, is_touch: Bool }

type Gesture =
  | drag(Path)
  | shift_drag(Path)
  | hover(u8)
  | drag_into_pinch(Path, second_finger: u8)
  | frame

fn event_at(place: u8, is_touch: Bool = false, id: Int = 1, shift: Bool = false) -> PointerEvent {
  (x, y) = (F64(place % 16) * 64.0, F64(place / 16) * 64.0)
  PointerEvent { x, y, width: 1024.0, height: 1024.0, touch: is_touch, id, shift }
}

fn on_grid(place: u8) -> Vec2 { vec2(F32(place % 16), F32(place / 16)) / 16 }

// Presses and drags, and returns the place that it ends at.
fn follow(edit painter: Painter, path: Path, shift: Bool = false) -> u8 {
  painter.press(event_at(path.first, is_touch: path.is_touch, shift: shift))
  for place in path.rest {
    _ = painter.move(event_at(place, is_touch: path.is_touch, shift: shift))
  }

  path.rest.last() else path.first
}

fn lines_of(path: Path) -> List<Mark> {
  places = ([path.first] + path.rest).map(on_grid)
  List
    .filled_by(path.rest.size, k => Mark { from: places[k], to: places[k + 1] })
    .filter(line => line.from != line.to)
}

test "wherever the frames fall, the brush paints all of each plain drag and nothing else" (
  steps: List<Gesture>,
) {
  var painter = Painter(), painted = List<Mark>(), lines = List<Mark>(), pressed = List<Vec2>()
  for step in steps {
    match step {
      :drag(path) => {
        painter.lift(event_at(follow(edit painter, path), is_touch: path.is_touch))
        lines.append(lines_of(path))
        pressed.append(([path.first] + path.rest).map(on_grid))
      }
      :shift_drag(path) => {
        painter.lift(event_at(follow(edit painter, path, shift: true), is_touch: path.is_touch))
      }
      :hover(place) => expect painter.move(event_at(place)) is none
      :drag_into_pinch(path, second) => {
        last = follow(edit painter, Path { ..path, is_touch: true })
        painter.press(event_at(second, is_touch: true, id: 2))
        expect painter.move(event_at(second +% 1, is_touch: true, id: 2)) is not none
        painter.lift(event_at(second +% 1, is_touch: true, id: 2))
        painter.lift(event_at(last, is_touch: true))
        lines.append(lines_of(path))
        pressed.append(lines_of(path).flat_map(line => [line.from, line.to]))
      }
      :frame => painted.append(painter.take_marks())
    }
  }

  painted.append(painter.take_marks())
  expect painted.filter(mark => mark.from != mark.to) == lines

  ends = painted.flat_map(mark => [mark.from, mark.to])
  expect ends.all(end => pressed.has(end)) and pressed.all(place => ends.has(place))
}

test "a press that begins in a pause paints nothing, then or later" (path: Path, ends_first: Bool) {
  var painter = Painter { is_paused: true }
  last = follow(edit painter, path)
  painter.dab(on_grid(last))
  if not ends_first {
    painter.is_paused = false
    for place in path.rest { _ = painter.move(event_at(place, is_touch: path.is_touch)) }
  }

  painter.lift(event_at(last, is_touch: path.is_touch))
  painter.is_paused = false
  expect painter.take_marks().is_empty()

  painter.lift(event_at(follow(edit painter, path), is_touch: path.is_touch))
  expect not painter.take_marks().is_empty()
}

test "a drag keeps what it painted before a pause, and skips what it crossed in it" {
  var painter = Painter()
  _ = follow(edit painter, Path { first: 1, rest: [2], is_touch: true })
  for (place, is_paused) in [(u8(3), true), (u8(4), false)] {
    painter.is_paused = is_paused
    _ = painter.move(event_at(place, is_touch: true))
  }

  expect painter.take_marks().map(mark => (mark.from.x * 16, mark.to.x * 16)) == [(1, 2), (3, 4)]
}
