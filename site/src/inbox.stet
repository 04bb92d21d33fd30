// The one queue of all that a person asks of the world. Any number of events can come between two
// frames, so each waits here.
import ./painter { Swipe }

// An `edge` ripens that side of the crown, which is -1 for the left and 1 for the right.
pub type Request = back | save | swipe(Swipe) | edge(side: F32)

fn Request.is_brushing(self) -> Bool { self is :swipe(_) | :edge(_) }

// A frame serves the lowest turn first, and those of one turn in the order that they came.
table turn_of(request: Request) -> Int {
  :back or :save => 0
  :swipe(_)      => 1
  :edge(_)       => 2
}

pub type Inbox { waiting: List<Request> = [] }

pub fn Inbox.new() -> Inbox { Inbox {} }

pub fn Inbox.add(edit self, request: Request, is_paused: Bool) {
  // The brush takes no click, tap, drag or key in a pause.
  claim if is_paused and request is :swipe(_) | :edge(_) { identical(self, old self) }

  match request {
    // Back undoes even what the world hasn't been given yet.
    :back => @waiting.retain(other => not other.is_brushing())
    :save => if @waiting.last_where(other => not other.is_brushing()) == :save { return }
    :swipe(_) | :edge(_) => if is_paused { return }
  }

  @waiting.push(request)
}

// Removes and returns what a frame can serve. With no GPU that's only the brush.
pub fn Inbox.take_ready(edit self, has_gpu: Bool) -> List<Request> {
  ready = @waiting.filter(request => has_gpu or request.is_brushing())
  @waiting.retain(request => not (has_gpu or request.is_brushing()))
  ready.sorted_by(turn_of)
}

pub fn Inbox.backs(self) -> Size { @waiting.count(request => request == :back) }

pub fn Inbox.drop_backs(edit self) { @waiting.retain(request => request != :back) }
