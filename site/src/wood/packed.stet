// The wood as one flat list of numbers, which is cheap to keep, as a packed herd is.
part of wood

const numbers_in_a_pose = 11

// `original` is the wood that was packed, which only proofs can see.
pub type PackedWood { numbers: List<F32>, pub readonly original: ProofOnly<Wood> }
  claim @numbers.size == @original.poses.size * numbers_in_a_pose
  claim every limb, pose in @original.poses { identical(pose_in(@numbers, limb), pose) }

pub fn Wood.pack(self) -> PackedWood {
  claim never panics
  claim identical(result.original, self)

  var numbers = List.filled(@poses.size * numbers_in_a_pose, F32(0))
  for limb, pose in @poses {
    at = limb * numbers_in_a_pose
    (numbers[at], numbers[at + 1]) = (pose.base.x, pose.base.y)
    (numbers[at + 2], numbers[at + 3]) = (pose.tip.x, pose.tip.y)
    (numbers[at + 4], numbers[at + 5]) = (pose.velocity.x, pose.velocity.y)
    (numbers[at + 6], numbers[at + 7], numbers[at + 8]) = (pose.bend, pose.bend_speed, pose.squash)
    (numbers[at + 9], numbers[at + 10]) = (pose.turn, pose.turn_speed)
  }

  PackedWood { numbers, original: proof_only(self) }
}

pub fn PackedWood.unpack(self) -> Wood {
  claim never panics
  claim identical(result, @original)

  Wood { poses: List.filled_by(@numbers.size / numbers_in_a_pose, limb => pose_in(@numbers, limb)) }
}

fn pose_in(numbers: [F32], limb: Size) -> Pose {
  at = limb * numbers_in_a_pose
  Pose {
    base: vec2(numbers[at], numbers[at + 1]),
    tip: vec2(numbers[at + 2], numbers[at + 3]),
    velocity: vec2(numbers[at + 4], numbers[at + 5]),
    bend: numbers[at + 6],
    bend_speed: numbers[at + 7],
    squash: numbers[at + 8],
    turn: numbers[at + 9],
    turn_speed: numbers[at + 10],
  }
}
