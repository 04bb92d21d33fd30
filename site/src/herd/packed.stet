// A herd as two flat lists of numbers. In a browser a plain copy is some 70,000 objects, and
// keeping those for a few seconds has the garbage collector hold up frames.
part of herd

// The slots that each goat has among the whole numbers. What's in `first_slot` and `second_slot`
// depends on its kind of place, and only a flying goat has a spin.
const goal_limb_slot = 0
const goal_spot_slot = 1
const weight_slot = 2
const pace_slot = 3
const height_slot = 4
const kind_slot = 5
const first_slot = 6
const second_slot = 7
const spin_slot = 8
const whole_count = 9

// And those among the real numbers. A climber has `along`, and a flying goat has two vectors, each
// as its x and then its y.
const along_slot = 0
const from_slot = 0
const velocity_slot = 2
const real_count = 4

// The kinds of place.
const trotting_kind = 0
const climbing_kind = 1
const perched_kind = 2
const flying_kind = 3

// `original` is the herd that was packed, which only proofs can see.
pub type PackedHerd { wholes: List<Int>, reals: List<F32>, pub readonly original: ProofOnly<Herd> }
  claim @wholes.size == head_count * whole_count and @reals.size == head_count * real_count
  claim every id in 0..head_count { is_packed(@original.goats[id], id, @wholes, @reals) }

spec fn is_packed(goat: Goat, id: Int, wholes: [Int], reals: [F32]) -> Bool {
  (whole, real) = (id * whole_count, id * real_count)
  kind = wholes[whole + kind_slot]
  (first, second) = (wholes[whole + first_slot], wholes[whole + second_slot])
  (from, velocity) = (real + from_slot, real + velocity_slot)
  wholes[whole + goal_limb_slot] == goat.goal.limb
    and wholes[whole + goal_spot_slot] == goat.goal.spot
    and wholes[whole + weight_slot] == goat.weight
    and wholes[whole + pace_slot] == goat.pace
    and wholes[whole + height_slot] == goat.height
    and match goat.place {
      :trotting(x) => kind == trotting_kind and first == x
      :climbing(limb, along) =>
        kind == climbing_kind and first == limb and identical(reals[real + along_slot], along)
      :perched(limb, level) => kind == perched_kind and first == limb and second == level
      :flying(flight) => kind == flying_kind
        and first == flight.duration
        and second == flight.left
        and wholes[whole + spin_slot] == flight.spin
        and identical(vec2(reals[from], reals[from + 1]), flight.arc.from)
        and identical(vec2(reals[velocity], reals[velocity + 1]), flight.arc.velocity)
    }
}

pub fn Herd.pack(self) -> PackedHerd {
  claim never panics
  claim identical(result.original, self)

  var wholes = List.filled(head_count * whole_count, 0)
  var reals = List.filled(head_count * real_count, F32(0))
  for id, goat in @goats {
    invariant every done in 0..id { is_packed(@goats[done], done, wholes, reals) }

    (whole, real) = (id * whole_count, id * real_count)
    wholes[whole + goal_limb_slot] = goat.goal.limb
    wholes[whole + goal_spot_slot] = goat.goal.spot
    wholes[whole + weight_slot] = goat.weight
    wholes[whole + pace_slot] = goat.pace
    wholes[whole + height_slot] = goat.height
    (kind, first, second) = (whole + kind_slot, whole + first_slot, whole + second_slot)
    match goat.place {
      :trotting(x) => (wholes[kind], wholes[first]) = (trotting_kind, x)
      :climbing(limb, along) => {
        (wholes[kind], wholes[first], reals[real + along_slot]) = (climbing_kind, limb, along)
      }
      :perched(limb, level) => {
        (wholes[kind], wholes[first], wholes[second]) = (perched_kind, limb, level)
      }
      :flying(flight) => {
        (wholes[kind], wholes[first], wholes[second]) = (flying_kind, flight.duration, flight.left)
        wholes[whole + spin_slot] = flight.spin
        (from, velocity) = (real + from_slot, real + velocity_slot)
        (reals[from], reals[from + 1]) = (flight.arc.from.x, flight.arc.from.y)
        (reals[velocity], reals[velocity + 1]) = (flight.arc.velocity.x, flight.arc.velocity.y)
      }
    }
  }

  PackedHerd { wholes, reals, original: proof_only(self) }
}

pub fn PackedHerd.unpack(self) -> Herd {
  claim never panics
  claim identical(result, @original)

  Herd { goats: List.filled_by(head_count, id => @goat(id)) }
}

fn PackedHerd.goat(self, id: GoatId) -> Goat {
  claim never panics
  claim identical(result, @original.goats[id])

  (wholes, reals) = (@wholes[id * whole_count..], @reals[id * real_count..])
  (first, second) = (wholes[first_slot], wholes[second_slot])
  place: Place = match wholes[kind_slot] {
    herd.trotting_kind => :trotting(first)
    herd.climbing_kind => :climbing(first, reals[along_slot])
    herd.perched_kind => :perched(first, second)
    else => {
      from = vec2(reals[from_slot], reals[from_slot + 1])
      arc = Arc { from, velocity: vec2(reals[velocity_slot], reals[velocity_slot + 1]) }
      :flying(Flight { arc, duration: first, left: second, spin: i16(wholes[spin_slot]) })
    }
  }

  Goat {
    place,
    goal: Perch { limb: wholes[goal_limb_slot], spot: wholes[goal_spot_slot] },
    weight: wholes[weight_slot],
    pace: wholes[pace_slot],
    height: wholes[height_slot],
  }
}
