// The part of the world that the window shows. A `uv` is a place in the window, from (0, 0) at its
// top left to (1, 1).
import shading { Camera2d, Vec2, clamp, exp, mix, smoothstep, vec2 }

const closest: F32 = 3

// The meters to spare at the edge of the widest shot, which is more than a goat or a leaf needs.
const margin: F32 = 4

// `height` is how many meters the window shows from top to bottom.
pub data Shot { center: Vec2, height: F32 }

// The part of the window that's between the words and the controls, as a `uv`'s y.
pub data Clearing { top: F32 = 0, bottom: F32 = 1 }

// `aspect` is the window's width over its height. `reach` is how far to either side of the trunk,
// and how high, a person has to be able to see at once.
pub data Camera {
  shot: Shot,
  aspect: F32,
  reach: Vec2 = vec2(0, 0),
  clearing: Clearing = Clearing {},
}

pub fn Camera.new(aspect: F32) -> Camera { Camera { shot: tree_shot(aspect), aspect } }

pub fn tree_shot(aspect: F32) -> Shot { standing_shot(max(130, 135 / aspect)) }

// This one has room for most of the plumes.
pub fn sky_shot(aspect: F32) -> Shot { standing_shot(max(168, 175 / aspect)) }

// This one has room for all that's within `reach`, and is as far back as the camera goes.
pub fn widest_shot(aspect: F32, reach: Vec2) -> Shot {
  (side, top) = (reach.x + margin, reach.y + margin)
  for_top = max(top / (0.5 + eye_share), (top - highest_eye) * 2)
  standing_shot(max(sky_shot(aspect).height, max(side * 2 / aspect, for_top)))
}

pub fn close_up(feet: Vec2) -> Shot { Shot { center: feet + vec2(0, 0.2), height: 4 } }

// The foot of the tree is a fifth of the way up the window, or more in a tall one.
const eye_share: F32 = 0.3
const highest_eye: F32 = 52

fn standing_shot(height: F32) -> Shot {
  Shot { center: vec2(0, min(height * eye_share, highest_eye)), height }
}

// No leaf is higher than this, and no root is lower, with a little to spare.
const over_crown: F32 = 85
const under_roots: F32 = -10

// A clearing that's smaller than this would leave too little of the tree to play with.
const least_clearing: F32 = 0.2

// Moves and widens a shot, no more than it takes to have the whole tree in the clearing.
pub fn Shot.within(self, clearing: Clearing) -> Shot {
  Clearing { top, bottom } = clearing
  if bottom - top < least_clearing { return self }

  height = max(@height, (over_crown - under_roots) / (bottom - top))
  (lowest, highest) = (over_crown - (0.5 - top) * height, under_roots + (bottom - 0.5) * height)
  Shot { center: vec2(@center.x, min(max(@center.y, lowest), highest)), height }
}

fn Shot.top(self) -> F32 { @center.y + @height / 2 }

// The widest shot, with more earth below it if that keeps the tree in the clearing.
fn Camera.widest(self) -> Shot {
  usual = widest_shot(@aspect, @reach)
  clear = usual.within(@clearing)
  if clear == usual { return usual }

  top = max(usual.top(), clear.top())
  height = max(clear.height, (top - under_roots) / @clearing.bottom)
  Shot { center: vec2(0, top - height / 2), height }
}

// The view's height is negative, since the world's y runs up.
pub fn Camera.view(self) -> Camera2d {
  size = vec2(@aspect, -1) * @shot.height
  Camera2d { top_left: @shot.center - size / 2, size }
}

pub fn Camera.place_at(self, uv: Vec2) -> Vec2 { @view().top_left + uv * @view().size }

// Magnifies the picture by `scale`, and moves what was at `from` in the window to `to`. It stops at
// the edges of the widest shot.
pub fn Camera.drag(edit self, from: Vec2, to: Vec2, scale: F32) {
  (held, widest) = (@place_at(from), @widest())
  @shot.height = clamp(@shot.height / max(scale, 0.001), closest, widest.height)
  wanted = @shot.center + held - @place_at(to)
  slack = vec2(@aspect, 1) * ((widest.height - @shot.height) / 2)
  @shot.center = wanted.max(widest.center - slack).min(widest.center + slack)
}

// The center moves faster than the zoom, so that the subject stays in the window on the way.
pub fn Camera.glide(edit self, goal: Shot, seconds: F32) {
  rate: F32 = if goal.height < @shot.height * 1.001 { 9 } else { 2.5 * @shot.height / goal.height }
  @shot.center = goal.center.mix(@shot.center, exp(-rate * seconds))
  @shot.height = goal.height * (@shot.height / goal.height).pow(exp(-2.5 * seconds))
}

// How fast time runs. It slows as the camera closes in, or a goat would be past in a blink.
pub fn Camera.time_scale(self) -> F32 { mix(0.2, 1, smoothstep(5, 70, @shot.height)) }
