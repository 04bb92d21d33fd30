// A tipping: the crown touches the earth, the nearest goats step off, and the tree whips upright
// and throws the rest.
import shading { Vec2, direction, floor, fract, mix, vec2 }
import ./dice { Dice }
import ./ground
import ./herd { GoatId }
import ./tree { Tree }
import ./wood { Wood }

const resting_seconds: F32 = 1.3
const whipping_seconds: F32 = 2
const volleys: F32 = 6

// A goat that's nearer than this to the earth steps off, in meters.
const step_down: F32 = 9

// A goat keeps its footing on wood that's slower than this, in meters a second.
const grip: F32 = 14

pub type Phase = standing | resting | whipping

// `side` is 1 if the crown came down on the right, and -1 for the left. The last step lasted from
// `before` to `now`, in seconds since the phase began.
pub type Tipping {
  pub readonly phase: Phase = :standing,
  pub readonly count: Size = 0,
  side: F32 = 1,
  before: F32 = 0,
  now: F32 = 0,
}

pub fn Tipping.new() -> Tipping { Tipping {} }

pub fn Tipping.advance(edit self, tree: Tree, wood: Wood, seconds: F32) {
  lowest = wood.poses[wood.lowest_of(tree.twigs)].tip
  next: Phase = match @phase {
    :standing if wood.touches_earth() => :resting
    :resting if @now >= resting_seconds => :whipping
    :whipping if @now >= whipping_seconds => :standing
    else => @phase
  }

  if @phase == :standing { @side = lowest.x.sign() }
  if @phase == :resting and next == :whipping { @count += 1 }
  @before = if next == @phase { @now } else { 0 }
  @now = @before + seconds
  @phase = next
}

// How long a goat holds on, from 0 for the first to let go to 1 for the last. The wood points
// another way at each moment of its swing, so this is what spreads the goats into a fan.
pub fn nerve_of(id: GoatId) -> F32 { fract(F32(id) * 0.0569840) }

// Each goat has one moment in the rest, and one in the whip, when it may leave the tree.
pub fn Tipping.is_moment_of(self, id: GoatId) -> Bool {
  match @phase {
    :standing => false
    :resting => @before <= nerve_of(id) * resting_seconds < @now
    :whipping => @before <= mix(0.14, 0.62, nerve_of(id)) < @now
  }
}

// The velocity with which a goat leaves when its moment comes, or none if it stays on.
pub fn Tipping.departure(
  self,
  id: GoatId,
  feet: Vec2,
  wood_velocity: Vec2,
  edit dice: Dice,
) -> Vec2? {
  match @phase {
    :resting if feet.y < step_down => hop_of(id, feet, edit dice)
    :whipping if wood_velocity.length() > grip => wood_velocity * 0.32 + @leap_of(id, feet)
    else => none
  }
}

// A goat whose trail runs behind the crown has to hop high enough to come down on it.
fn hop_of(id: GoatId, feet: Vec2, edit dice: Dice) -> Vec2 {
  climb = max(ground.trail_y(id, feet.x) + 4 - feet.y, 0)
  vec2(feet.x.sign() * dice.between(-4, 22), dice.between(2, 6) + climb.sqrt() * 7)
}

// A goat that's being thrown sees its chance to be highest of all, and leaps as well. It keeps
// close to the rest of its volley, so each volley draws one frond of the plume.
fn Tipping.leap_of(self, id: GoatId, feet: Vec2) -> Vec2 {
  volley = floor(nerve_of(id) * volleys) / (volleys - 1)
  mirror = vec2(@side, 1)

  // No two tippings have the same aim, so that their plumes don't hide each other.
  aim = mix(1.5, 2.15, fract(F32(@count) * 0.382 + 0.45)) + (volley - 0.5) * 0.85
  direction(aim) * mirror * vec2(92, mix(79, 74, volley)) + (vec2(30, 40) * mirror - feet) * 0.55
}
