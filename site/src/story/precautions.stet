// What the viewer can do to stop a throw, and which accident each attempt becomes part of.
import ./cast { Rig, Runner }
import ./gag { Gag, errand_time }

// Debris has no home to be tied at.
pub type Tieable = Runner where it != :debris

pub type Precaution = stake(Tieable) | sentry(Rig)

// In the order of their keys, 7, 8, 9, B, H, T and N.
pub const all_precautions: List<Precaution> = [
  :stake(:goat), :stake(:barrel), :stake(:bucket), :sentry(:bench), :sentry(:shed), :sentry(:palm),
  :sentry(:cannon),
]

// A precaution, and when in the film it was taken.
pub data Taken { precaution: Precaution, time: Int }

// Whether it's at this accident's runner or rig.
pub fn Precaution.is_in_way_of(self, gag: Gag) -> Bool {
  match self {
    :stake(runner) => gag.cause.runner == runner
    :sentry(rig) => gag.rig == rig
  }
}

pub fn Precaution.has_part_in(self, gag: Gag) -> Bool {
  @is_in_way_of(gag) and if self is :stake(_) { gag.help.has_stake } else { gag.help.has_sentry }
}

// Gives it a part in an accident that it's in the way of.
pub fn Precaution.added_to(self, take gag: Gag) -> Gag {
  if self is :stake(_) { gag.help.has_stake = true } else { gag.help.has_sentry = true }
  gag
}

// Whether its runner is away from home, or its rig is under attack or yet to be put right.
pub fn Precaution.is_too_late(self, gags: [Gag], time: Int) -> Bool {
  gags.any(gag => {
    over = if self is :stake(_) { gag.bolted() + errand_time } else { gag.cleared() }
    @is_in_way_of(gag) and gag.bolted() <= time < over
  })
}

// Whether it has been taken, and nothing that it's in the way of has bolted from then to `time`.
pub fn Precaution.is_in_place(self, taken: [Taken], gags: [Gag], time: Int) -> Bool {
  taken.any(
    one => one.precaution == self
      and not gags.any(gag => @is_in_way_of(gag) and one.time < gag.bolted() <= time)
  )
}
