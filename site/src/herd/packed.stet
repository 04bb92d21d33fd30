// A herd as two flat lists of numbers. In a browser a plain copy is some 70,000 objects, and
// keeping those for a few seconds has the garbage collector hold up frames.
part of herd

// Each goat takes this many numbers in each list.
const whole_count = 9
const real_count = 4

// `original` is the herd that was packed, which only proofs can see.
pub type PackedHerd { wholes: List<Int>, reals: List<F32>, pub readonly original: ProofOnly<Herd> }
  claim @wholes.size == head_count * whole_count and @reals.size == head_count * real_count
  claim every id in 0..head_count { is_packed(@original.goats[id], id, @wholes, @reals) }

spec fn is_packed(goat: Goat, id: Int, wholes: [Int], reals: [F32]) -> Bool {
  (whole, real) = (id * whole_count, id * real_count)
  (kind, first, second) = (wholes[whole + 4], wholes[whole + 5], wholes[whole + 6])
  wholes[whole] == goat.goal.limb
    and wholes[whole + 1] == goat.goal.spot
    and wholes[whole + 2] == goat.weight
    and wholes[whole + 3] == goat.pace
    and wholes[whole + 8] == goat.height
    and match goat.place {
      :trotting(x) => kind == 0 and first == x
      :climbing(limb, along) => kind == 1 and first == limb and identical(reals[real], along)
      :perched(limb, level) => kind == 2 and first == limb and second == level
      :flying(flight) => kind == 3
        and first == flight.duration
        and second == flight.left
        and wholes[whole + 7] == flight.spin
        and identical(vec2(reals[real], reals[real + 1]), flight.arc.from)
        and identical(vec2(reals[real + 2], reals[real + 3]), flight.arc.velocity)
    }
}

pub fn Herd.pack(self) -> PackedHerd {
  claim never panics
  claim identical(result.original, self)

  var wholes = List.filled(head_count * whole_count, 0)
  var reals = List.filled(head_count * real_count, F32(0))
  for id, goat in @goats {
    invariant every done in 0..id { is_packed(@goats[done], done, wholes, reals) }

    (whole, real) = (id * whole_count, id * real_count)
    (wholes[whole], wholes[whole + 1]) = (goat.goal.limb, goat.goal.spot)
    (wholes[whole + 2], wholes[whole + 3]) = (goat.weight, goat.pace)
    wholes[whole + 8] = goat.height
    match goat.place {
      :trotting(x) => (wholes[whole + 4], wholes[whole + 5]) = (0, x)
      :climbing(limb, along) => {
        (wholes[whole + 4], wholes[whole + 5], reals[real]) = (1, limb, along)
      }
      :perched(limb, level) => {
        (wholes[whole + 4], wholes[whole + 5], wholes[whole + 6]) = (2, limb, level)
      }
      :flying(flight) => {
        (wholes[whole + 4], wholes[whole + 5]) = (3, flight.duration)
        (wholes[whole + 6], wholes[whole + 7]) = (flight.left, flight.spin)
        (reals[real], reals[real + 1]) = (flight.arc.from.x, flight.arc.from.y)
        (reals[real + 2], reals[real + 3]) = (flight.arc.velocity.x, flight.arc.velocity.y)
      }
    }
  }

  PackedHerd { wholes, reals, original: proof_only(self) }
}

pub fn PackedHerd.unpack(self) -> Herd {
  claim never panics
  claim identical(result, @original)

  Herd { goats: List.filled_by(head_count, id => @goat(id)) }
}

fn PackedHerd.goat(self, id: GoatId) -> Goat {
  claim never panics
  claim identical(result, @original.goats[id])

  (wholes, reals) = (@wholes[id * whole_count..], @reals[id * real_count..])
  place: Place = match wholes[4] {
    0 => :trotting(wholes[5])
    1 => :climbing(wholes[5], reals[0])
    2 => :perched(wholes[5], wholes[6])
    else => {
      arc = Arc { from: vec2(reals[0], reals[1]), velocity: vec2(reals[2], reals[3]) }
      :flying(Flight { arc, duration: wholes[5], left: wholes[6], spin: i16(wholes[7]) })
    }
  }

  goal = Perch { limb: wholes[0], spot: wholes[1] }
  Goat { place, goal, weight: wholes[2], pace: wholes[3], height: wholes[8] }
}
