// What every rig has in common.
import ../../solid/geometry { Point }
import ../../story/frame { not_yet }
import ../../story/gag { Gag, reset_time, work_time }
import ../figure { Costume }
import ../motion { ease }

// Where things stand round a rig.
pub data Site {
  trigger: Point,   // What a runner has to strike.
  approach: Point,  // A runner on the ground swerves toward this on the way.
  hatch: Point,     // The trapdoor that a prop comes out of.
  post: Point,      // Where the keeper waits,
  dock: Point,      // and where they carry the prop.
  keeper: Costume,

  // Where a sentry stands, and where he leaves the stage.
  sentry: Point,
  sentry_exit: Point,

  // If the rig has a roof, the prop is dropped here and slides in.
  doorstep: Point? = none,
}

// A rig's two clocks, in seconds: one since its prop was found, and one since it was struck.
pub data Act { found: F64, struck: F64 }

pub const idle = Act { found: not_yet, struck: not_yet }

// What the second clock reads when the prop leaves, and when the rig is ready again.
pub const release = F64(work_time) / 1000
pub const ready = F64(work_time + reset_time) / 1000

pub fn act_of(gag: Gag, time: Int) -> Act {
  Act { found: F64(time - gag.found) / 1000, struck: F64(time - gag.struck()) / 1000 }
}

// Is 1 until the rig begins to be put right, and 0 when it has been.
pub fn Act.disarray(self) -> F64 { 1 - ease(@struck, ready - 1.1, ready - 0.1) }

// From the blow on the trigger until the prop is clear, a rig and its prop show through anything.
pub fn Act.is_going_off(self) -> Bool { 0 <= @struck <= release + 0.3 }
