// The threads that thrown goats leave in the sky. Each tipping's make one plume.
import ./flight { Arc, Flight }
import ./herd { GoatId, head_count }
import ./tipping

// If every goat left a thread, a plume would be a solid wash, so one in this many does.
const goats_to_a_thread = 41
const threads_in_a_plume = head_count.ceil_div(goats_to_a_thread)
const fewest_threads = 12

// `thrown_at` is on the world's clock, and `nerve` is the thread's place across its fan, from 0
// to 1. Those with a high `rank` are the first to be thinned out.
pub data Thread { arc: Arc, thrown_at: F32, seconds: F32, nerve: F32, plume: u32, rank: u32 }

pub type Plumes { pub readonly threads: List<Thread> = [], newest: u32 = 0 }

pub fn Plumes.new() -> Plumes { Plumes {} }

// Records a goat's flight in the tipping whose number is `plume`.
pub fn Plumes.trace(edit self, plume: u32, id: GoatId, thrown: Flight, now: F32) {
  if id % goats_to_a_thread != 0 { return }
  if plume > @newest { @make_room_for(plume) }

  @threads.push(Thread {
    arc: thrown.arc,
    thrown_at: now,
    seconds: flight.to_seconds(thrown.duration),
    nerve: tipping.nerve_of(id),
    plume,
    rank: u32(id / goats_to_a_thread),
  })
}

// Old plumes grow sparser as new ones come, so that the sky doesn't clog. None is ever removed.
fn Plumes.make_room_for(edit self, plume: u32) {
  @newest = plume
  @threads.retain(thread => {
    age = Int(plume) - thread.plume
    thread.rank < max(threads_in_a_plume * 4 / (age * age / 2 + 4), fewest_threads)
  })
}
