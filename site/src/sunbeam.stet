// If nobody picks up the brush, the sun ripens one side of the crown now and then. So a world
// that's only watched still gathers plumes.
import ./fruit { Stroke }

// In seconds.
const first_wait: F32 = 30
const usual_wait: F32 = 60
const sweep_seconds: F32 = 2.5

// `until` counts down the seconds to the next sweep, and is negative during it.
pub type Sunbeam { until: F32 = first_wait, side: F32 = -1 }

pub fn Sunbeam.new() -> Sunbeam { Sunbeam {} }

pub fn Sunbeam.put_off(edit self) { @until = usual_wait }

pub fn Sunbeam.advance(edit self, seconds: F32) {
  @until -= seconds
  if @until < -sweep_seconds { (@until, @side) = (usual_wait, -@side) }
}

// What it's ripening now. It sweeps down the outer edge of the crown, as that is when unbent.
pub fn Sunbeam.stroke(self) -> Stroke? {
  if @until > 0 { return none }

  sweep = Stroke.down_edge(@side)
  at = sweep.from.mix(sweep.to, -@until / sweep_seconds)
  Stroke { ..sweep, from: at, to: at }
}
