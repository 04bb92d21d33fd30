// The wood as one flat list of numbers, which is cheap to keep, as a packed herd is.
part of wood

const numbers_in_a_pose = 11

// `original` is the wood that was packed, which only proofs can see.
pub type PackedWood { numbers: List<F32>, pub readonly original: ProofOnly<Wood> }

pub fn Wood.pack(self) -> PackedWood {
  var numbers = List<F32>()
  for pose in @poses { numbers.extend(numbers_of(pose)) }
  PackedWood { numbers, original: proof_only(self) }
}

pub fn PackedWood.unpack(self) -> Wood {
  Wood {
    poses: List.filled_by(
      @numbers.size / numbers_in_a_pose,
      limb => pose_of(@numbers[limb * numbers_in_a_pose..][..numbers_in_a_pose]),
    ),
  }
}

fn numbers_of(pose: Pose) -> [F32; 11] {
  Pose { base, tip, velocity, bend, bend_speed, squash, turn, turn_speed } = pose
  [base.x, base.y, tip.x, tip.y, velocity.x, velocity.y, bend, bend_speed, squash, turn, turn_speed]
}

fn pose_of(numbers: [F32]) -> Pose {
  Pose {
    base: vec2(numbers[0], numbers[1]),
    tip: vec2(numbers[2], numbers[3]),
    velocity: vec2(numbers[4], numbers[5]),
    bend: numbers[6],
    bend_speed: numbers[7],
    squash: numbers[8],
    turn: numbers[9],
    turn_speed: numbers[10],
  }
}
