// One gag: a prop that lands on Monday, and the accident that later throws it from Tuesday.
// Every time is in milliseconds from the start of the film.
import ./cast { Cause, Citizen, Prop, Rig }
import ./excuses { Excuse }

pub const fall_time = 250     // From the date line to the victim's head.
pub const stow_time = 3800    // Tuesday finds the prop, and puts it somewhere safe.
pub const run_time = 1400     // A runner crosses the island to the trigger.
pub const work_time = 1600    // The rig goes off.
pub const flight_time = 2200  // The whole arc, from the rig to the spot.
pub const reset_time = 3200   // After a throw, the rig is put back as it was.

pub data Gag {
  number: Int,  // Counted from 1, and written on the prop's label on both islands.
  victim: Citizen,
  strolled: Int,  // How far the victim had strolled, which fixes the spot.
  prop: Prop,
  rig: Rig,
  cause: Cause,
  excuse: Excuse,
  ordered: Int,  // The click, when the prop comes over the date line.
  found: Int,    // The prop turns up on Tuesday.
  sparked: Int,  // The accident begins.
}

pub fn Gag.landed(self) -> Int { @ordered + fall_time }

pub fn Gag.stowed(self) -> Int { @found + stow_time }

pub fn Gag.bolted(self) -> Int { @sparked + @cause.lead }

pub fn Gag.struck(self) -> Int { @bolted() + run_time }

pub fn Gag.thrown(self) -> Int { @struck() + work_time }

// The throw reaches the spot where the prop has been lying all along.
pub fn Gag.settled(self) -> Int { @thrown() + flight_time }

pub fn Gag.cleared(self) -> Int { @thrown() + reset_time }

// Whether the accident before this one sets it off.
pub fn Gag.is_knock_on(self) -> Bool { @cause.spark == :debris }

// No part of an accident is over too soon to be seen.
pub proof fn can_be_followed(gag: Gag) {
  claim gag.cause.runner == :debris or gag.sparked + 1000 <= gag.bolted()
  claim gag.bolted() + 1000 <= gag.struck() and gag.struck() + 1000 <= gag.thrown()
  claim gag.thrown() + 1000 <= gag.settled() <= gag.cleared()
}
