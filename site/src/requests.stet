// What a person wants of the world. It belongs to the task that plays it, which looks here at each
// frame.
import ./inbox { Inbox, Request }

// A pause stops the world and the brush, but not the camera.
pub var is_paused = false

var waiting = Inbox()

// How many times the world could go back, as of the last frame.
var steps_back = 0

pub live can_go_back = @is_paused and @steps_back > @waiting.backs()

pub fn toggle_pause() { @is_paused = not @is_paused }

pub fn add(request: Request) { @waiting.add(request, @is_paused) }

pub fn take_ready(has_gpu: Bool) -> List<Request> { @waiting.take_ready(has_gpu) }

pub fn report(steps: Size) { @steps_back = steps }

// Another tree is opening, which has no past and isn't paused.
pub fn start_afresh() {
  (@steps_back, @is_paused) = (0, false)
  @waiting.drop_backs()
}
