// Plots the accident that will pay for a landing, around the accidents that are already owed.
import ./cast { Cause, Citizen, Prop, Rig }
import ./excuses
import ./gag { Gag, Help, fall_time, run_time, stow_time }
import ./precautions { Precaution, Taken }

// Tuesday has a moment's peace before the prop turns up.
const grace_time = 1200

// A fresh accident begins this long after that, while the prop is still being put away.
const brewing_time = 3000

// The lengths of these running orders share no factor, so the pairings keep changing.
const props: [Prop; 9] = [:pie, :piano, :fish, :pie, :piano, :fish, :piano, :fish, :pie]
const rigs: [Rig; 4] = [:bench, :shed, :palm, :cannon]
const openers: [Cause; 5] = [:sneeze_at_goat, :sting, :tantrum, :sneeze_at_barrel, :tantrum]

const knock_ons: [Cause; 5] = [
  :debris_on_trigger, :debris_on_goat, :debris_on_trigger, :debris_on_barrel, :debris_on_trigger,
]

// The prop lands before Tuesday finds it and before its accident begins, and it's in the rig by the
// time that the trigger is struck.
pub fn is_in_order(gag: Gag) -> Bool {
  gag.landed() <= gag.found and gag.landed() <= gag.sparked and gag.stowed() <= gag.struck()
}

pub fn rig_for(turn: Size) -> Rig { rigs[turn % rigs.size] }

pub fn next_gag(earlier: [Gag], victim: Citizen, strolled: Int, now: Int) -> Gag {
  claim result.number == earlier.size + 1 and result.ordered == now
  claim result.victim == victim and result.strolled == strolled
  claim is_in_order(result)
  claim every gag in earlier {
    if gag.rig == result.rig { gag.cleared() <= result.found }
  }

  claim if earlier.last() is some(last) { last.thrown() <= result.sparked }
  claim if result.is_knock_on() {
    earlier.last() is some(last) and last.thrown() == result.sparked
  }

  claim result.excuse == excuses.freshest(earlier, result.cause, result.help)

  // It tangles if there's time to put the prop away.
  claim result.rig == rig_for(earlier.size)
  claim if earlier.last() is some(last) and now + 4000 <= last.thrown() {
    result.is_knock_on() or any gag in earlier {
      gag.rig == result.rig and last.thrown() < gag.thrown() + 6000
    }
  }

  turn = earlier.size
  rig = rig_for(turn)
  found = when_free(earlier, rig, now + grace_time)
  (opener, knock_on) = (openers[turn % openers.size], knock_ons[turn % knock_ons.size])
  fresh = Gag {
    number: turn + 1,
    victim,
    strolled,
    prop: props[turn % props.size],
    rig,
    cause: opener,
    excuse: excuses.freshest(earlier, opener, Help {}),
    ordered: now,
    found,
    sparked: found + brewing_time,
  }

  previous = earlier.last() else return fresh
  tangled = Gag {
    ..fresh,
    cause: knock_on,
    excuse: excuses.freshest(earlier, knock_on, Help {}),
    sparked: previous.thrown(),
  }

  if is_in_order(tangled) { return tangled }

  Gag { ..fresh, sparked: max(fresh.sparked, previous.thrown()) }
}

// Gives a part in a new gag to any precautions that the earlier ones will leave in its way.
pub fn with_help(earlier: [Gag], gag: Gag, taken: [Taken]) -> Gag {
  runner = gag.cause.runner
  help = Help {
    has_stake: runner != :debris
      and Precaution.stake(runner).is_in_place(taken, earlier, gag.bolted()),
    has_sentry: Precaution.sentry(gag.rig).is_in_place(taken, earlier, gag.bolted()),
  }

  Gag { ..gag, help, excuse: excuses.freshest(earlier, gag.cause, help) }
}

// A gag that's already booked, once it has waited as long as it must for the earlier ones. Their
// excuses may have changed, so its own is chosen again.
pub fn put_off(earlier: [Gag], gag: Gag) -> Gag {
  Gag {
    ..gag,
    excuse: excuses.freshest(earlier, gag.cause, gag.help),
    found: when_free(earlier, gag.rig, gag.found),
    sparked: max(gag.sparked, earlier.last()?.thrown() else gag.sparked),
  }
}

// The first time, no sooner than `from`, when every gag has finished with this rig.
fn when_free(gags: [Gag], rig: Rig, from: Int) -> Int {
  claim result >= from
  claim every gag in gags {
    if gag.rig == rig { gag.cleared() <= result }
  }

  claim result == from or any gag in gags { gag.rig == rig and gag.cleared() == result }

  var free = from
  for gag in gags {
    if gag.rig == rig { free = max(free, gag.cleared()) }
  }

  free
}
