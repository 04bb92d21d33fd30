// How one limb swings toward its sag.
part of wood

// How a limb gets to where its load puts it. `rate` is in radians a second, and a `damping` of 1 is
// just enough to prevent any overshoot.
type Swing { rate: F32, damping: F32 }

spec fn Swing.is_steady(self) -> Bool { 1 <= @rate <= 7 and 0.2 <= @damping <= 0.9 }

spec fn is_step(seconds: F32) -> Bool { 9e-7 <= seconds <= 0.035 }

// Thick wood is slow and steady, and twigs quiver.
fn swing_of(limb: Limb) -> Swing {
  claim 1.4 <= result.rate <= 6.1 and 0.24 <= result.damping <= 0.81

  bulk = smoothstep(0, 4, limb.tip_radius)
  Swing { rate: mix(6, 1.5, bulk), damping: mix(0.25, 0.8, bulk) }
}

// A trunk that leans far over is quick, like a drawn bow. It snaps back when its load lightens, and
// until then it keeps the crown pressed to the earth as the lowest boughs empty and lift.
fn trunk_swing(usual: Swing, lean: F32, is_straightening: Bool) -> Swing {
  claim if 1.4 <= usual.rate <= 6.1 and 0.24 <= usual.damping <= 0.81 { result.is_steady() }

  if not is_straightening {
    return Swing { ..usual, rate: mix(usual.rate, 4, smoothstep(0.38, 0.52, lean)) }
  }

  snap = smoothstep(0.12, 0.3, lean)
  Swing { rate: mix(usual.rate, 4, snap), damping: mix(usual.damping, 0.3, snap) }
}

fn Pose.swing_toward(edit self, rest: Sag, swing: Swing, seconds: F32) {
  proved require swing.is_steady() and is_step(seconds)
  claim @is_drawn_toward(rest, old self) and @sets_off_toward(rest, old self)

  Swing { rate, damping } = swing
  @bend_speed += ((rest.bend - @bend) * rate - @bend_speed * 2 * damping) * rate * seconds
  @bend += @bend_speed * seconds
  @squash += (rest.squash - @squash) * rate * 0.4 * seconds
}

pub spec fn Pose.is_at_rest(self) -> Bool { @bend == 0 and @squash == 0 and @bend_speed == 0 }

// Whether a limb has moved as a spring does. One that's still at `rest` stays there. Otherwise it
// never gains speed away from `rest`, and only goes farther from it by the speed that it had.
spec fn Pose.is_drawn_toward(self, rest: Sag, was: Pose) -> Bool {
  (if was.is_at_rest() and rest.bend == 0 and rest.squash == 0 { @is_at_rest() })
    and if is_in_range(was, rest) {
      (if was.bend >= rest.bend {
        if was.bend_speed > 0 {
          @bend_speed <= was.bend_speed
        } else {
          @bend_speed <= rounding and @bend <= was.bend + rounding
        }
      })
        and (if was.bend <= rest.bend {
          if was.bend_speed < 0 {
            @bend_speed >= was.bend_speed
          } else {
            @bend_speed >= -rounding and @bend >= was.bend + -rounding
          }
        })
        and (if was.squash >= rest.squash { @squash <= was.squash })
        and (if was.squash <= rest.squash { @squash >= was.squash })
    }
}

// Whether a limb that was still, and a thousandth of a radian or more from `rest`, is now on its
// way.
spec fn Pose.sets_off_toward(self, rest: Sag, was: Pose) -> Bool {
  if is_in_range(was, rest) and was.bend_speed == 0 {
    (if was.bend - rest.bend >= 0.001 { @bend_speed < 0 })
      and (if rest.bend - was.bend >= 0.001 { @bend_speed > 0 })
  }
}

const rounding: F32 = 1e-30

// Proofs about rounding need limits. These are far beyond what play reaches.
spec fn is_in_range(pose: Pose, rest: Sag) -> Bool {
  -10 <= pose.bend <= 10
    and -10 <= rest.bend <= 10
    and -100 <= pose.bend_speed <= 100
    and -1 <= pose.squash <= 1
    and -1 <= rest.squash <= 1
}
