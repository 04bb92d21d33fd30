import shading { vec2 }

const dab = Request.swipe(Swipe.at(vec2(0.5, 0.5)))

fn inbox_of(requests: [Request], is_paused: Bool = false) -> Inbox {
  var inbox = Inbox()
  for request in requests { inbox.add(request, is_paused) }
  inbox
}

test "Back drops the brushwork that came before it, and is served ahead of what came after" {
  var inbox = inbox_of([dab, :edge(1), :save, :back, :edge(-1), dab, :save])
  expect inbox.take_ready(true) == [:save, :back, :save, dab, :edge(-1)]
  expect inbox.take_ready(true).is_empty()
}

test "two presses of Save picture between frames save one picture" {
  var inbox = inbox_of([:save, dab, :save])
  expect inbox.take_ready(true) == [:save, dab]
}

test "a pause refuses the brush, but not Back or Save picture" {
  var inbox = inbox_of([:back, dab, :edge(1), :save], is_paused: true)
  expect inbox.take_ready(true) == [:back, :save]
}

test "with no GPU, the brush is served and the buttons wait" {
  var inbox = inbox_of([:back, dab, :save])
  expect inbox.take_ready(false) == [dab] and inbox.backs() == 1
  expect inbox.take_ready(true) == [:back, :save]
}
