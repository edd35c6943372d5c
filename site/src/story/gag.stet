// One gag: a prop that lands on Monday, and the accident that later throws it from Tuesday.
// Every time is in milliseconds from the start of the film.
import ./cast { Cause, Citizen, Prop, Rig }
import ./excuses { Excuse }

pub const fall_time = 250     // From the date line to the victim's head.
pub const stow_time = 3800    // Tuesday finds the prop, and puts it somewhere safe.
pub const run_time = 1400     // A runner crosses the island to the trigger.
pub const work_time = 1600    // The rig goes off.
pub const flight_time = 2200  // The whole arc, from the rig to the spot.
pub const reset_time = 3200   // After a throw, the rig is put back as it was.

// A runner is home this long after it bolts, however far it got.
pub const errand_time = run_time + 2400

// A rope holds for this long, and so does a sentry.
pub const delay_time = 1000

// Which of the viewer's precautions have a part in an accident.
pub data Help { has_stake: Bool = false, has_sentry: Bool = false }

pub fn Help.count(self) -> Int { Int(@has_stake) + Int(@has_sentry) }

pub data Gag {
  number: Int,  // Counted from 1, and written on the prop's label on both islands.
  victim: Citizen,
  strolled: Int,  // How far the victim had strolled, which fixes the spot.
  prop: Prop,
  rig: Rig,
  cause: Cause,
  help: Help = Help {},
  excuse: Excuse,
  ordered: Int,  // The click, when the prop comes over the date line.
  found: Int,    // The prop turns up on Tuesday.
  sparked: Int,  // The accident begins.
}

pub fn Gag.landed(self) -> Int { @ordered + fall_time }

pub fn Gag.stowed(self) -> Int { @found + stow_time }

pub fn Gag.bolted(self) -> Int { @sparked + @cause.lead }

// The runner is on its way, or if that's tied, its stake is.
pub fn Gag.loosed(self) -> Int { @bolted() + delay_time * Int(@help.has_stake) }

// It gets to the trigger, or to the sentry.
pub fn Gag.arrived(self) -> Int { @loosed() + run_time }

pub fn Gag.struck(self) -> Int { @arrived() + delay_time * Int(@help.has_sentry) }

pub fn Gag.thrown(self) -> Int { @struck() + work_time }

// The throw reaches the spot where the prop has been lying all along.
pub fn Gag.settled(self) -> Int { @thrown() + flight_time }

pub fn Gag.cleared(self) -> Int { @thrown() + reset_time }

// Its place in a reel's or a frame's list of gags.
pub fn Gag.index(self) -> Int { @number - 1 }

pub fn Gag.previous_in(self, gags: [Gag]) -> read Gag? { gags.get(@index() - 1) }

pub fn Gag.next_in(self, gags: [Gag]) -> read Gag? { gags.get(@index() + 1) }

// Whether the accident before this one sets it off.
pub fn Gag.is_knock_on(self) -> Bool { @cause.spark == :debris }

// No part of an accident is over too soon to be seen.
pub proof fn can_be_followed(gag: Gag) {
  claim gag.cause.runner is none or gag.sparked + 1000 <= gag.bolted()
  claim not gag.help.has_stake or gag.bolted() + 1000 <= gag.loosed()
  claim gag.loosed() + 1000 <= gag.arrived()
  claim not gag.help.has_sentry or gag.arrived() + 1000 <= gag.struck()
  claim gag.bolted() + 1000 <= gag.struck() and gag.struck() + 1000 <= gag.thrown()
  claim gag.thrown() + 1000 <= gag.settled() <= gag.cleared()
}

// Each precaution puts off the blow and the throw by just a second, and there are at most two.
pub proof fn buys_a_second_each(gag: Gag) {
  spec unaided = Gag { ..gag, help: Help {} }
  claim gag.bolted() == unaided.bolted()
  claim gag.struck() == unaided.struck() + 1000 * gag.help.count()
  claim gag.thrown() == unaided.thrown() + 1000 * gag.help.count()
  claim unaided.thrown() <= gag.thrown() <= unaided.thrown() + 2000
}
