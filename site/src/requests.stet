// Presses of Back and Save picture. The world belongs to the task that plays it, which carries them
// out at its next frame, in the order that they came.
pub type Request = back | save

var waiting: List<Request> = []

// How many times the world could go back, as of the last frame.
var steps_back = 0

pub live can_go_back = @steps_back > @waiting.count(request => request == :back)

pub fn ask_to_go_back() { @waiting.push(:back) }

pub fn ask_to_save() {
  if @waiting.last() != :save { @waiting.push(:save) }
}

pub fn take_all() -> List<Request> { replace(edit @waiting, []) }

pub fn report(steps: Size) { @steps_back = steps }

// Another tree is opening, which has no past.
pub fn forget_past() {
  @steps_back = 0
  @waiting.retain(request => request != :back)
}
