import ./inbox { Inbox }

// A mouse's or a finger's way over a grid of places, which are too far apart to pass for a tap.
data Path { first: u8, rest: List<u8>, is_touch: Bool }

type Gesture =
  | drag(Path)
  | shift_drag(Path)
  | hover(u8)
  | drag_into_pinch(Path, second_finger: u8)
  | frame

fn event_at(place: u8, is_touch: Bool = false, id: Int = 1, shift: Bool = false) -> PointerEvent {
  (x, y) = (F64(place % 16) * 64.0, F64(place / 16) * 64.0)
  PointerEvent { x, y, width: 1024.0, height: 1024.0, touch: is_touch, id, shift }
}

fn on_grid(place: u8) -> Vec2 { vec2(F32(place % 16), F32(place / 16)) / 16 }

// A painter that feeds an inbox, as the page's does.
type Easel { painter: Painter = Painter(), inbox: Inbox = Inbox(), is_paused: Bool = false }

fn Easel.paint(edit self, painted: Swipe?) {
  if painted is some(swipe) { @inbox.add(:swipe(swipe), @is_paused) }
}

fn Easel.press(edit self, event: PointerEvent) { @paint(@painter.press(event, @is_paused)) }

// Returns whether it moved the camera.
fn Easel.move(edit self, event: PointerEvent) -> Bool {
  drag = @painter.move(event)
  if drag is :paint(swipe) { @paint(swipe) }
  drag is :steer(_)
}

fn Easel.lift(edit self, event: PointerEvent) { @paint(@painter.lift(event)) }

fn Easel.take_swipes(edit self) -> List<Swipe> {
  @inbox.take_ready(true).filter_map(request => if request is :swipe(swipe) { swipe } else { none })
}

// Presses and drags, and returns the place that it ends at.
fn follow(edit easel: Easel, path: Path, shift: Bool = false) -> u8 {
  easel.press(event_at(path.first, is_touch: path.is_touch, shift: shift))
  for place in path.rest {
    _ = easel.move(event_at(place, is_touch: path.is_touch, shift: shift))
  }

  path.rest.last() else path.first
}

fn lines_of(path: Path) -> List<Swipe> {
  places = ([path.first] + path.rest).map(on_grid)
  List
    .filled_by(path.rest.size, k => Swipe { from: places[k], to: places[k + 1] })
    .filter(line => line.from != line.to)
}

test "wherever the frames fall, the brush paints all of each plain drag and nothing else" (
  steps: List<Gesture>,
) {
  var easel = Easel {}, painted = List<Swipe>(), lines = List<Swipe>(), pressed = List<Vec2>()
  for step in steps {
    match step {
      :drag(path) => {
        easel.lift(event_at(follow(edit easel, path), is_touch: path.is_touch))
        lines.append(lines_of(path))
        pressed.append(([path.first] + path.rest).map(on_grid))
      }
      :shift_drag(path) => {
        easel.lift(event_at(follow(edit easel, path, shift: true), is_touch: path.is_touch))
      }
      :hover(place) => expect not easel.move(event_at(place))
      :drag_into_pinch(path, second) => {
        last = follow(edit easel, Path { ..path, is_touch: true })
        easel.press(event_at(second, is_touch: true, id: 2))
        expect easel.move(event_at(second +% 1, is_touch: true, id: 2))
        easel.lift(event_at(second +% 1, is_touch: true, id: 2))
        easel.lift(event_at(last, is_touch: true))
        lines.append(lines_of(path))
        pressed.append(lines_of(path).flat_map(line => [line.from, line.to]))
      }
      :frame => painted.append(easel.take_swipes())
    }
  }

  painted.append(easel.take_swipes())
  expect painted.filter(swipe => swipe.from != swipe.to) == lines

  ends = painted.flat_map(swipe => [swipe.from, swipe.to])
  expect ends.all(end => pressed.has(end)) and pressed.all(place => ends.has(place))
}

test "a press that begins in a pause paints nothing, then or later" (path: Path, ends_first: Bool) {
  var easel = Easel { is_paused: true }
  last = follow(edit easel, path)
  easel.paint(Swipe.at(on_grid(last)))
  if not ends_first {
    easel.is_paused = false
    for place in path.rest { _ = easel.move(event_at(place, is_touch: path.is_touch)) }
  }

  easel.lift(event_at(last, is_touch: path.is_touch))
  easel.is_paused = false
  expect easel.take_swipes().is_empty()

  easel.lift(event_at(follow(edit easel, path), is_touch: path.is_touch))
  expect not easel.take_swipes().is_empty()
}

test "a drag keeps what it painted before a pause, and skips what it crossed in it" {
  var easel = Easel {}
  _ = follow(edit easel, Path { first: 1, rest: [2], is_touch: true })
  for (place, is_paused) in [(u8(3), true), (u8(4), false)] {
    easel.is_paused = is_paused
    _ = easel.move(event_at(place, is_touch: true))
  }

  expect easel.take_swipes().map(swipe => (swipe.from.x * 16, swipe.to.x * 16)) == [(1, 2), (3, 4)]
}
