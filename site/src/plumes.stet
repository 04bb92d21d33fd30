// The threads that thrown goats leave in the sky. Each tipping's make one plume.
import shading { Vec2 }
import ./flight { Arc, Flight }
import ./herd { GoatId, head_count }
import ./timing
import ./tipping

// If every goat left a thread, a plume would be a solid wash, so one in this many does.
const goats_to_a_thread = 41
const threads_in_a_plume = head_count.ceil_div(goats_to_a_thread)
pub const fewest_threads = 12

// A kept thread is shown as if it were thrown at this time, so its goat has long since landed.
const long_ago: F32 = -60

// All that a thread takes from one visit to the next. `nerve` is its place across its fan, from 0
// to 1, and those with a high `rank` are the first to be thinned out. `palette` is the number that
// its plume was first drawn with, which another tab's plume may share.
pub data Strand { arc: Arc, seconds: F32, nerve: F32, palette: u32, rank: u32 }

// `thrown_at` is on the world's clock, and `plume` counts from the oldest in this sky.
pub data Thread { strand: Strand, thrown_at: F32, plume: u32 }

// One plume by itself, as it was when its tipping ended.
pub data Plume { strands: List<Strand> }

// The first `finished` plumes are whole, and Back leaves them alone. The next may be partly drawn,
// and it `has_room` once the others have been thinned for it.
pub type Plumes {
  pub readonly threads: List<Thread> = [],
  pub readonly finished: u32 = 0,
  has_room: Bool = false,
}

pub fn Plumes.new() -> Plumes { Plumes {} }

// The sky that these plumes have left, one after another.
pub fn Plumes.of(kept: [Plume]) -> Plumes {
  claim result.comes_from(kept) and result.finished == kept.size

  var plumes = Plumes { finished: u32(kept.size) }, newest: u32 = 0
  for index, plume in kept {
    invariant every thread in plumes.threads { thread.comes_from(kept) }

    number = u32(index + 1)
    for done, strand in plume.strands {
      invariant every other: u32 {
        size_of(other, plumes.threads)
          == if other == number { done } else { kept_size(other, kept[..index]) }
      }

      plumes.threads.push(Thread { strand, thrown_at: long_ago, plume: number })
      newest = number
    }
  }

  plumes.make_room_for(newest)
  plumes
}

// Whether each thread is one that its own plume was kept with, and no plume has grown, or shrunk
// below a dozen.
pub spec fn Plumes.comes_from(self, kept: [Plume]) -> Bool {
  (every thread in @threads { thread.comes_from(kept) }) and every number: u32 {
    min(kept_size(number, kept), 12) <= size_of(number, @threads) <= kept_size(number, kept)
  }
}

spec fn kept_size(number: u32, kept: [Plume]) -> Int {
  if 1 <= number <= kept.size { kept[number - 1].strands.size } else { 0 }
}

spec fn Thread.comes_from(self, kept: [Plume]) -> Bool {
  1 <= @plume <= kept.size and any strand in kept[@plume - 1].strands { identical(strand, @strand) }
}

// What the usual thinning leaves of it after `age` more tippings.
pub fn Plume.thinned(self, age: u32) -> Plume {
  var alone = Plumes.of([self])
  alone.make_room_for(age + 1)
  alone.plume(1)
}

pub fn Plumes.plume(self, number: u32) -> Plume {
  claim result.strands.size == size_of(number, @threads)
  claim every thread in @threads {
    thread.plume != number or any strand in result.strands { identical(strand, thread.strand) }
  }

  Plume { strands: @threads.filter(thread => thread.plume == number).map(thread => thread.strand) }
}

// How far to either side of the trunk the threads go, and how high.
pub fn Plumes.reach(self) -> Vec2 {
  var reach = Vec2.zero()
  for thread in @threads {
    reach = reach.max(thread.strand.arc.reach(thread.strand.seconds))
  }

  reach
}

// The thread of a goat's flight in the tipping whose number is `plume`, if that goat leaves one.
pub fn Thread.of(plume: u32, id: GoatId, thrown: Flight, now: F32) -> Thread? {
  claim (result is none) == (id % 41 != 0)
  claim if result is some(thread) {
    thread.plume == plume and identical(thread.strand.arc, thrown.arc)
  }

  if id % goats_to_a_thread != 0 { return none }

  strand = Strand {
    arc: thrown.arc,
    seconds: timing.to_seconds(thrown.duration),
    nerve: tipping.nerve_of(id),
    palette: plume,
    rank: u32(id / goats_to_a_thread),
  }

  Thread { strand, thrown_at: now, plume }
}

// Adds threads to the unfinished plume.
pub fn Plumes.add(edit self, fresh: [Thread]) {
  proved require every thread in fresh { thread.plume == @finished + 1 }
  claim @only_draws_on(old self)
  claim size_of(@finished + 1, @threads) >= fresh.size
  claim every thread in fresh { thread.is_among(@threads) }
  claim if fresh.is_empty() { identical(self, old self) }

  if fresh.is_empty() { return }
  if not @has_room { @make_room_for(@finished + 1) }
  @has_room = true
  @threads.extend(fresh)
}

pub fn Plumes.finish(edit self) { (@finished, @has_room) = (@finished + 1, false) }

// Takes the unfinished plume back to these threads.
pub fn Plumes.replace_unfinished(edit self, earlier: [Thread]) {
  proved require every thread in earlier { thread.plume == @finished + 1 }
  claim never panics
  claim @finished == old @finished and identical(@finished_threads(), old @finished_threads())
  claim every thread in @threads { thread.plume <= @finished or thread.is_among(earlier) }
  claim every plume: u32 {
    size_of(plume, @threads)
      == size_of(plume, if plume <= @finished { old @threads } else { earlier })
  }

  finished = @finished
  @threads.retain(thread => thread.plume <= finished)
  @threads.extend(earlier)
}

pub spec fn Plumes.finished_threads(self) -> [Thread] {
  @threads.filter(thread => thread.plume <= @finished)
}

// Whether only the unfinished plume has gained threads. No other thread has moved or changed, and
// no plume has gone.
pub spec fn Plumes.only_draws_on(self, before: Plumes) -> Bool {
  @finished == before.finished
    and @keeps_all_of(before)
    and (every thread in @threads {
      thread.plume == @finished + 1 or thread.is_among(before.threads)
    })
    and every plume: u32 {
      plume == @finished + 1 or size_of(plume, @threads) <= size_of(plume, before.threads)
    }
}

// Whether each plume still has a dozen threads, or all that it had.
pub spec fn Plumes.keeps_all_of(self, before: Plumes) -> Bool {
  every plume: u32 {
    size_of(plume, @threads) >= min(size_of(plume, before.threads), 12)
  }
}

pub spec fn Thread.is_among(self, threads: [Thread]) -> Bool {
  any other in threads { identical(self, other) }
}

pub spec fn size_of(plume: Int, threads: [Thread]) -> Int {
  threads.count(thread => thread.plume == plume)
}

// Old plumes grow sparser as new ones come, so that the sky doesn't clog. None is ever removed.
fn Plumes.make_room_for(edit self, newest: u32) {
  claim @finished == old @finished
  claim @keeps_all_of(old self)
  claim every thread in @threads { thread.is_among(old @threads) }
  claim every plume: u32 { size_of(plume, @threads) <= size_of(plume, old @threads) }

  sorted = @threads.sorted_by(thread => (thread.plume, thread.strand.rank))
  @threads.clear()

  // `kept` counts the threads that stay in the `current` plume.
  var current: u32 = 0, kept = 0
  for done, thread in sorted {
    invariant 0 <= kept <= size_of(current, @threads)
    invariant every plume: u32 {
      min(size_of(plume, sorted[..done]), 12)
        <= size_of(plume, @threads)
        <= size_of(plume, sorted[..done])
    }

    if thread.plume != current { (current, kept) = (thread.plume, 0) }
    if kept < fewest_threads or thread.strand.rank < ranks_kept(Int(newest) - thread.plume) {
      @threads.push(thread)
      kept += 1
    }
  }
}

// `age` is the number of tippings since a plume's own.
fn ranks_kept(age: Int) -> Int {
  if age.abs() < 100 { threads_in_a_plume * 4 / (age * age / 2 + 4) } else { 0 }
}
