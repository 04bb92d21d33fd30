// A tipping: the crown touches the earth, the nearest goats step off, and the tree whips upright
// and throws the rest. Nothing here moves the wood. It only watches it, and says which goats leave.
import shading { Vec2, direction, floor, fract, mix, vec2 }
import ./dice { Dice }
import ./ground
import ./herd { GoatId }
import ./plumes { Thread }
import ./tree { Limb, Tree }
import ./wood { Pose, Wood }

const volleys: F32 = 6

// While the crown is down, the height that goats will step off from grows by this many meters a
// second. So the nearest go first, and more follow until the tree can lift the rest.
const daring: F32 = 12

// A goat keeps its footing on wood that's slower than this, in meters a second.
const grip: F32 = 14

pub type Phase = standing | resting | whipping

// `count` is the number of tippings that have a plume, which takes a dozen threads. Until then the
// threads are `waiting`, and if the tree stands again first, its touchdown is forgotten. `side` is
// 1 if the crown came down on the right, and -1 for the left. `height` is that of its lowest twig,
// and `now` is in seconds since the phase began.
pub type Tipping {
  pub readonly phase: Phase = :standing,
  pub readonly touchdowns: u32 = 0,
  pub readonly count: u32 = 0,
  pub readonly waiting: List<Thread> = [],
  side: F32 = 1,
  height: F32 = 0,
  now: F32 = 0,
}
  // Only the touchdown that's under way can be without its plume.
  claim @count == @touchdowns or (@phase != :standing and @count == @touchdowns - 1)
  claim @phase == :standing or @touchdowns > 0
  claim @waiting.size < 12 and (@count < @touchdowns or @waiting.is_empty())
  claim every thread in @waiting { thread.plume == @touchdowns }

// A standing tree that has already tipped `count` times.
pub fn Tipping.new(count: u32 = 0) -> Tipping { Tipping { touchdowns: count, count } }

// How many tippings are over.
pub fn Tipping.finished(self) -> u32 {
  if @phase == :standing { @touchdowns } else { @touchdowns - 1 }
}

pub fn Tipping.advance(edit self, tree: Tree, wood: Wood, seconds: F32) {
  proved require wood.poses.size == tree.limbs.size
  claim never panics except [run_out_of_numbers]
  claim @follows(old self, wood) and @count == old @count

  lowest = wood.poses[wood.lowest_of(tree.twigs)].tip
  righting = wood.top_of_trunk(tree).turn_speed * @side

  // More spring can stop a whip before the crown has risen. Then goats go on stepping off.
  is_still_down = lowest.x * @side > 0 and lowest.y <= clear_height
  next: Phase = match @phase {
    :standing if wood.touches_earth() => :resting
    :resting if has_got_away(lowest.y, righting) => :whipping
    :whipping if righting <= 0 => if is_still_down { :resting } else { :standing }
    else => @phase
  }

  if @phase == :standing { @side = lowest.x.sign() }
  if @phase == :standing and next == :resting {
    @touchdowns = @touchdowns.checked_add(1) else run_out_of_numbers()
  }

  if next == :standing { (@touchdowns, @waiting) = (@count, []) }
  @height = lowest.y
  @now = if next == @phase { @now + seconds } else { seconds }
  @phase = next
}

// Whether this is a real whip, which has thrown enough goats for a plume.
pub fn Tipping.is_drawing(self) -> Bool { @phase == :whipping and @count == @touchdowns }

// Takes the threads that a whip has just thrown, and returns those that can now go into the sky.
pub fn Tipping.gather(edit self, threads: [Thread]) -> List<Thread> {
  proved require @phase == :whipping and every thread in threads { thread.plume == @touchdowns }
  claim never panics
  claim identical(self, Tipping { ..old self, count: @count, waiting: @waiting })

  // The plume is counted just when it has a dozen threads, and none of them is lost.
  claim @is_drawing() == (old @is_drawing() or old @waiting.size + threads.size >= 12)
  claim identical(if @is_drawing() { result } else { @waiting }, old @waiting + threads)
  claim @is_drawing() or result.is_empty()

  @waiting.extend(threads)
  if @count < @touchdowns and @waiting.size < plumes.fewest_threads { return [] }
  @count = @touchdowns
  replace(edit @waiting, [])
}

pub fn run_out_of_numbers() -> never { panic("the tree has tipped four billion times") }

// Whether a step could lead here from `before`. A tipping begins just when a standing tree's wood
// is on the earth. Only a whip can count its plume or end it, and it's forgotten if it ends with
// none.
pub spec fn Tipping.follows(self, before: Tipping, wood: Wood) -> Bool {
  is_touchdown = before.phase == :standing and wood.touches_earth()
  (@phase == :standing or @touchdowns == before.touchdowns + (if is_touchdown { 1 } else { 0 }))
    and (@count == before.count or (@is_drawing() and @count == before.count + 1))
    and match before.phase {
      :standing => @phase == if is_touchdown { :resting } else { :standing }
      :resting => @phase != :standing
      :whipping => true
    }
}

// A crown whose lowest twig is over this many meters up is no longer down.
const clear_height: F32 = 15

// Whether the crown has left those who'd step off it behind. `righting` is how fast the trunk turns
// upright, in radians a second. Goats go on leaving a crown that only drifts up, or the tipping
// would fizzle out with nobody thrown.
fn has_got_away(height: F32, righting: F32) -> Bool {
  (height > 3 and righting > 0.3) or height > clear_height
}

// How long a goat holds on, from 0 for the first to let go to 1 for the last. The wood points
// another way at each moment of its swing, so this is what spreads the goats into a fan.
pub fn nerve_of(id: GoatId) -> F32 { fract(F32(id) * 0.0569840) }

pub fn Tipping.is_holding_on(self, id: GoatId) -> Bool {
  @phase == :whipping and @now < mix(0.1, 0.55, nerve_of(id))
}

// While the crown is down, a goat that's nearer than this to the earth steps off, in meters. It's
// measured from the lowest twig, so that a crown which starts to lift doesn't stem the flow.
fn Tipping.step_down(self) -> F32 { @height + @now * daring }

// Whether a limb is low enough or fast enough for any goat to leave it.
pub fn Tipping.may_shed(self, limb: Limb, pose: Pose) -> Bool {
  match @phase {
    :standing => false
    :resting => min(pose.base.y, pose.tip.y) - limb.base_radius < @step_down()
    :whipping => pose.velocity.length() > grip
  }
}

// The velocity with which a goat that isn't holding on leaves, or none if it stays.
pub fn Tipping.departure(
  self,
  id: GoatId,
  feet: Vec2,
  wood_velocity: Vec2,
  edit dice: Dice,
) -> Vec2? {
  match @phase {
    :resting if feet.y < @step_down() => hop_of(id, feet, edit dice)
    :whipping if wood_velocity.length() > grip => wood_velocity * 0.32 + @leap_of(id, feet)
    else => none
  }
}

// A goat whose trail runs behind the crown has to hop high enough to come down on it.
fn hop_of(id: GoatId, feet: Vec2, edit dice: Dice) -> Vec2 {
  climb = max(ground.trail_y(id, feet.x) + 4 - feet.y, 0)
  outward = (feet.x + ground.side_of(id)).sign()
  vec2(outward * dice.between(-4, 22), dice.between(2, 6) + climb.sqrt() * 7)
}

// A goat that's being thrown sees its chance to be highest of all, and leaps as well. It keeps
// close to the rest of its volley, so each volley draws one frond of the plume.
fn Tipping.leap_of(self, id: GoatId, feet: Vec2) -> Vec2 {
  volley = floor(nerve_of(id) * volleys) / (volleys - 1)
  mirror = vec2(@side, 1)

  // No two tippings have the same aim, so that their plumes don't hide each other.
  aim = mix(1.5, 2.15, fract(F32(@touchdowns) * 0.382 + 0.45)) + (volley - 0.5) * 0.85
  direction(aim) * mirror * vec2(92, mix(79, 74, volley)) + (vec2(30, 40) * mirror - feet) * 0.55
}
