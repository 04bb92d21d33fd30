// The fruit on each twig, which a brush ripens and goats eat.
import shading { Vec2, saturate, vec2 }
import ./tree { Tree }
import ./wood { Wood }

// A kilogram of goat eats this share of a twig's crop in a second.
const appetite: F32 = 0.00006

// Fruit that nobody eats drops off after this many seconds.
const keeping_time: F32 = 60

// `crop` is how much ripe fruit is left, from 0 to 1. `blush` follows it, so that colors change
// gently.
pub data Cluster { crop: F32 = 0, blush: F32 = 0 }

// One movement of the brush.
pub data Stroke { from: Vec2, to: Vec2, radius: F32 }

// A stroke down the outer edge of an unbent crown, where `side` is -1 for the left and 1 for the
// right.
pub fn Stroke.down_edge(side: F32) -> Stroke {
  Stroke { from: vec2(35 * side, 62), to: vec2(45 * side, 32), radius: 13 }
}

fn Stroke.covers(self, at: Vec2) -> Bool {
  along = saturate((at - @from).dot(@to - @from) / max((@to - @from).length_squared(), 1e-6))
  (at - @from.mix(@to, along)).length() < @radius
}

// There's a cluster for each limb. `ripe` lists those that had a crop at the last step.
pub type Fruit { pub readonly clusters: List<Cluster>, pub readonly ripe: List<Size> = [] }

pub fn Fruit.new(tree: Tree) -> Fruit {
  Fruit { clusters: List.filled(tree.limbs.size, Cluster {}) }
}

pub spec fn Fruit.fits(self, tree: Tree) -> Bool {
  @clusters.size == tree.limbs.size and every limb in @ripe { limb < tree.limbs.size }
}

pub fn Fruit.ripen(edit self, stroke: Stroke, tree: Tree, wood: Wood) {
  for twig in tree.twigs {
    if stroke.covers(wood.poses[twig].tip) { @clusters[twig].crop = 1 }
  }
}

pub fn Fruit.shake_off(edit self) {
  for edit cluster in @clusters { cluster.crop = 0 }
}

// `loads` has the kilograms of goat on each limb.
pub fn Fruit.graze(edit self, loads: [Int], seconds: F32) {
  @ripe.clear()
  for limb, edit cluster in @clusters {
    cluster.crop = max(cluster.crop - (F32(loads[limb]) * appetite + 1 / keeping_time) * seconds, 0)
    cluster.blush += (cluster.crop - cluster.blush) * 7 * seconds
    if cluster.crop > 0 { @ripe.push(limb) }
  }
}

// The chance that a goat forgets the top, and goes for fruit.
pub fn Fruit.temptation(self) -> F32 { saturate(F32(@ripe.size) / 280) * 0.92 }
