// The argan tree's shape when nothing stands on it. Places are in meters from the foot of the
// trunk, with y up.

// A short, straight piece of wood. Limbs are numbered so that all that grows from one comes
// directly after it, and stops just before `end`. `tips` counts the twig ends among those.
// `crook` is the way that it bows if it's pressed from above: -1 for left, 1 for right, and 0 for
// the trunk.
pub data Limb {
  parent: Size?,
  end: Size,
  tips: Size,
  bough: Size?,
  length: F32,
  angle: F32,
  crook: F32,
  base_radius: F32,
  tip_radius: F32,
}

// `twigs` lists the thin limbs, where fruit grows and goats perch. `boughs` shares the same twigs
// out among the great branches that take turns at being the top.
pub type Tree {
  pub readonly limbs: List<Limb>,
  pub readonly twigs: List<Size>,
  pub readonly boughs: List<List<Size>>,
}
  // The first limb carries all of them. Each other grows from an earlier one, which carries all
  // that it does.
  claim @limbs.size > 0 and @limbs[0].end == @limbs.size
  claim every index, limb in @limbs { index < limb.end <= @limbs.size }
  claim every index, limb in @limbs {
    match limb.parent {
      none => index == 0
      some(parent) => parent < index and limb.end <= @limbs[parent].end
    }
  }
  // There's always a twig to choose, in the whole crown and on each bough.
  claim are_twigs(@twigs, @limbs, @boughs.size)
  claim every twigs in @boughs { are_twigs(twigs, @limbs, @boughs.size) }

// A tree that's still growing, and so isn't held to a Tree's claims yet.
pub data Sapling { limbs: List<Limb> = [], twigs: List<Size> = [], boughs: List<List<Size>> = [] }

// Growth isn't proved, so its work is checked here, once. The proofs about a step rest on that.
pub fn Tree.new(take sapling: Sapling) -> Tree {
  Sapling { limbs, twigs, boughs } = take sapling
  if not are_nested(limbs) { panic("the limbs don't make a tree") }
  if not are_twigs(twigs, limbs, boughs.size)
      or not boughs.all(bough => are_twigs(bough, limbs, boughs.size)) {
    panic("a bough has no twigs, or a twig no bough")
  }

  Tree { limbs, twigs, boughs }
}

fn are_nested(limbs: [Limb]) -> Bool {
  for index, limb in limbs {
    is_carried = match limb.parent {
      none => index == 0 and limb.end == limbs.size
      some(parent) => parent < index and limb.end <= limbs[parent].end
    }

    if not is_carried or not (index < limb.end <= limbs.size) { return false }
  }

  not limbs.is_empty()
}

fn are_twigs(twigs: [Size], limbs: [Limb], bough_count: Size) -> Bool {
  not twigs.is_empty() and twigs.all(twig => is_on_a_bough(twig, limbs, bough_count))
}

fn is_on_a_bough(limb: Size, limbs: [Limb], bough_count: Size) -> Bool {
  limb < limbs.size and limbs[limb].bough is some(bough) and bough < bough_count
}

pub spec fn Tree.has_twig(self, twig: Size) -> Bool { is_on_a_bough(twig, @limbs, @boughs.size) }

pub fn Limb.is_twig(self) -> Bool { @tips <= 12 }

pub fn Tree.is_trunk(self, limb: Size) -> Bool { @limbs[limb].tips == @limbs[0].tips }

// All the twigs of the bough that this one is on.
pub fn Tree.bough_of(self, twig: Size) -> [Size] {
  proved require @has_twig(twig)
  claim never panics
  claim result.size > 0 and every other in result { @has_twig(other) }

  @boughs[@limbs[twig].bough else panic("every twig is on a bough")]
}

// Whether `other` is this limb, or grows from it.
pub fn Tree.carries(self, limb: Size, other: Size) -> Bool { limb <= other < @limbs[limb].end }

// The next limb on the way up from `limb` to `goal`.
pub fn Tree.toward(self, limb: Size, goal: Size) -> Size {
  require limb < goal and @carries(limb, goal)
  claim limb < result and @carries(result, goal)

  var child = limb + 1
  while not @carries(child, goal) { child = @limbs[child].end }
  child
}

// This limb and all that carry it, down to the foot of the trunk.
pub fn Tree.way_down(self, take limb: Size) -> List<Size> {
  proved require limb < @limbs.size
  claim every below in result { below < @limbs.size }

  var way: List<Size> = [limb]
  while @limbs[limb].parent is some(parent) {
    way.push(parent)
    limb = parent
  }

  way
}
