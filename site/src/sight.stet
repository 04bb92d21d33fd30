// The world as it's shown. That's usually just as it is, but a replay has to take the steps that it
// first took, so a shorter frame shows it partway through one.
import shading { Vec2 }
import ./herd { GoatId, head_count }
import ./stance { Stance }
import ./timing { Step }
import ./wood { Pose }
import ./world { World }

// Where the goats and the wood were before a step, of which `unseen` microseconds are yet to show.
pub type Lag { feet: List<Vec2>, poses: List<Pose>, step: Step, pub unseen: Size }

pub fn Lag.new(before: World, step: Step, unseen: Size) -> Lag {
  feet = List.filled_by(head_count, id => before.stance_of(id).feet)
  Lag { feet, poses: before.wood.poses, step, unseen }
}

fn Lag.share(self) -> F32 { F32(@unseen) / F32(@step) }

pub data Sight { world: read World, lag: read Lag? = none }

pub fn Sight.seconds(self) -> F32 { F32(@world.seconds) - timing.to_seconds(@lag?.unseen else 0) }

pub fn Sight.stance_of(self, id: GoatId) -> Stance {
  now = @world.stance_of(id)
  lag = @lag else return now
  Stance { ..now, feet: now.feet.mix(lag.feet[id], lag.share()) }
}

// A limb's base and tip.
pub fn Sight.ends_of(self, limb: Size) -> (Vec2, Vec2) {
  now = @world.wood.poses[limb]
  lag = @lag else return (now.base, now.tip)
  was = lag.poses[limb]
  (now.base.mix(was.base, lag.share()), now.tip.mix(was.tip, lag.share()))
}
