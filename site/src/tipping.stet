// A tipping: the crown touches the earth, the nearest goats step off, and the tree whips upright
// and throws the rest. This watches the wood, says which goats leave, and gathers the threads that
// they draw. It never moves the wood.
import shading { Vec2, direction, floor, fract, mix, vec2 }
import ./dice { Dice }
import ./ground
import ./herd { GoatId }
import ./plumes { Thread }
import ./tree { Limb, Tree }
import ./wood { Pose, Wood }

const volleys: F32 = 6

// While the crown is down, the height that goats will step off from grows by this many meters a
// second. So the nearest go first, and more follow until the tree can lift the rest.
const daring: F32 = 12

// A goat keeps its footing on wood that's slower than this, in meters a second.
const grip: F32 = 14

pub type Phase = standing | resting | whipping

// `finished` is how many tippings were over by this moment, and `threads` are all that the one
// under way has thrown. `side` is 1 if the crown came down on the right, and -1 for the left.
// `height` is that of its lowest twig, and `now` is in seconds since the phase began.
pub type Tipping {
  pub readonly phase: Phase = :standing,
  pub readonly finished: u32 = 0,
  pub readonly threads: List<Thread> = [],
  side: F32 = 1,
  height: F32 = 0,
  now: F32 = 0,
}
  claim if @phase == :standing { @threads.is_empty() } else { @finished < u32.max_value() }
  claim every thread in @threads { thread.plume == @finished + 1 }

// A standing tree.
pub fn Tipping.new(finished: u32 = 0) -> Tipping { Tipping { finished } }

// A crown that's lifted too gently throws too few goats for a plume, and then it was no tipping.
pub fn Tipping.has_plume(self) -> Bool {
  claim result == (@threads.size >= 12)

  @threads.size >= plumes.fewest_threads
}

// The threads that may be shown, which is none until there are enough for a plume.
pub fn Tipping.plume(self) -> [Thread] {
  if @has_plume() { @threads } else { @threads[..0] }
}

pub fn Tipping.advance(edit self, tree: Tree, wood: Wood, seconds: F32) {
  proved require wood.poses.size == tree.limbs.size
  claim never panics except [run_out_of_numbers]
  claim @follows(old self, wood)
  claim @phase == :standing or identical(@threads, old @threads)

  lowest = wood.poses[wood.lowest_of(tree.twigs)].tip
  righting = wood.top_of_trunk(tree).turn_speed * @side

  // More spring can stop a whip before the crown has risen. Then goats go on stepping off.
  is_still_down = lowest.x * @side > 0 and lowest.y <= clear_height
  next: Phase = match @phase {
    :standing if wood.touches_earth() => :resting
    :resting if has_got_away(lowest.y, righting) => :whipping
    :whipping if righting <= 0 => if is_still_down { :resting } else { :standing }
    else => @phase
  }

  if @phase == :standing { @side = lowest.x.sign() }
  if next == :resting and @finished == u32.max_value() { run_out_of_numbers() }
  if next == :standing {
    if @has_plume() { @finished += 1 }
    @threads.clear()
  }

  @height = lowest.y
  @now = if next == @phase { @now + seconds } else { seconds }
  @phase = next
}

pub fn Tipping.gather(edit self, thrown: [Thread]) {
  proved require every thread in thrown { @phase == :whipping and thread.plume == @finished + 1 }
  claim never panics
  claim identical(self, Tipping { ..old self, threads: @threads })
  claim identical(@threads, old @threads + thrown)

  @threads.extend(thrown)
}

pub fn run_out_of_numbers() -> never { panic("the tree has tipped four billion times") }

// Whether a step could lead here from `before`. A tipping begins just when a standing tree's wood
// is on the earth. Only a whip can give it a plume or end it, and it's only counted as finished if
// it ends with one.
pub spec fn Tipping.follows(self, before: Tipping, wood: Wood) -> Bool {
  is_finish = before.has_plume() and @phase == :standing
  @finished == before.finished + (if is_finish { 1 } else { 0 })
    and (@phase != :resting or identical(@threads, before.threads))
    and (@phase != :whipping or @threads.size >= before.threads.size)
    and match before.phase {
      :standing => @phase == if wood.touches_earth() { :resting } else { :standing }
      :resting => @phase != :standing
      :whipping => true
    }
}

// A crown whose lowest twig is over this many meters up is no longer down.
const clear_height: F32 = 15

// Whether the crown has left those who'd step off it behind. `righting` is how fast the trunk turns
// upright, in radians a second. Goats go on leaving a crown that only drifts up, or the tipping
// would fizzle out with nobody thrown.
fn has_got_away(height: F32, righting: F32) -> Bool {
  (height > 3 and righting > 0.3) or height > clear_height
}

// How long a goat holds on, from 0 for the first to let go to 1 for the last. The wood points
// another way at each moment of its swing, so this is what spreads the goats into a fan.
pub fn nerve_of(id: GoatId) -> F32 { fract(F32(id) * 0.0569840) }

pub fn Tipping.is_holding_on(self, id: GoatId) -> Bool {
  @phase == :whipping and @now < mix(0.1, 0.55, nerve_of(id))
}

// While the crown is down, a goat that's nearer than this to the earth steps off, in meters. It's
// measured from the lowest twig, so that a crown which starts to lift doesn't stem the flow.
fn Tipping.step_down(self) -> F32 { @height + @now * daring }

// Whether a limb is low enough or fast enough for any goat to leave it.
pub fn Tipping.may_shed(self, limb: Limb, pose: Pose) -> Bool {
  match @phase {
    :standing => false
    :resting => min(pose.base.y, pose.tip.y) - limb.base_radius < @step_down()
    :whipping => pose.velocity.length() > grip
  }
}

// The velocity with which a goat that isn't holding on leaves, or none if it stays.
pub fn Tipping.departure(
  self,
  id: GoatId,
  feet: Vec2,
  wood_velocity: Vec2,
  edit dice: Dice,
) -> Vec2? {
  match @phase {
    :resting if feet.y < @step_down() => hop_of(id, feet, edit dice)
    :whipping if wood_velocity.length() > grip => wood_velocity * 0.32 + @leap_of(id, feet)
    else => none
  }
}

// A goat whose trail runs behind the crown has to hop high enough to come down on it.
fn hop_of(id: GoatId, feet: Vec2, edit dice: Dice) -> Vec2 {
  climb = max(ground.trail_y(id, feet.x) + 4 - feet.y, 0)
  outward = (feet.x + ground.side_of(id)).sign()
  vec2(outward * dice.between(-4, 22), dice.between(2, 6) + climb.sqrt() * 7)
}

// A goat that's being thrown sees its chance to be highest of all, and leaps as well. It keeps
// close to the rest of its volley, so each volley draws one frond of the plume.
fn Tipping.leap_of(self, id: GoatId, feet: Vec2) -> Vec2 {
  volley = floor(nerve_of(id) * volleys) / (volleys - 1)
  mirror = vec2(@side, 1)

  // No two tippings have the same aim, so that their plumes don't hide each other.
  aim = mix(1.5, 2.15, fract(F32(@finished + 1) * 0.382 + 0.45)) + (volley - 0.5) * 0.85
  direction(aim) * mirror * vec2(92, mix(79, 74, volley)) + (vec2(30, 40) * mirror - feet) * 0.55
}
