// Plots the accident that will pay for a landing, around the accidents that are already owed.
import ./cast { Cause, Citizen, Prop, Rig }
import ./excuses
import ./gag { Gag, Help, run_time, stow_time }
import ./precautions { Precaution, Taken }

// Tuesday has a moment's peace before the prop turns up.
const grace_time = 1200

// A fresh accident begins this long after that, while the prop is still being put away.
const brewing_time = 3000

// The lengths of these running orders share no factor, so the pairings keep changing.
const props: [Prop; 9] = [:pie, :piano, :fish, :pie, :piano, :fish, :piano, :fish, :pie]
const rigs: [Rig; 4] = [:bench, :shed, :palm, :cannon]
const openers: [Cause; 5] = [:sneeze_at_goat, :sting, :tantrum, :sneeze_at_barrel, :tantrum]

const knock_ons: [Cause; 5] = [
  :debris_on_trigger, :debris_on_goat, :debris_on_trigger, :debris_on_barrel, :debris_on_trigger,
]

// The prop lands before Tuesday finds it and before its accident begins, and it's in the rig by the
// time that the trigger is struck.
pub fn is_in_order(gag: Gag) -> Bool {
  gag.landed() <= gag.found and gag.landed() <= gag.sparked and gag.stowed() <= gag.struck()
}

pub fn rig_for(turn: Size) -> Rig { rigs[turn % rigs.size] }

pub fn next_gag(earlier: [Gag], victim: Citizen, strolled: Int, now: Int) -> Gag {
  claim result.number == earlier.size + 1 and result.ordered == now
  claim result.victim == victim and result.strolled == strolled
  claim is_in_order(result)
  claim every gag in earlier {
    if gag.rig == result.rig { gag.cleared() <= result.found }
  }

  claim if earlier.last() is some(last) { last.thrown() <= result.sparked }
  claim if result.is_knock_on() {
    earlier.last() is some(last) and last.thrown() == result.sparked
  }

  claim result.excuse == excuses.freshest(earlier, result.cause, result.help)

  // It tangles if there's time to put the prop away.
  claim result.rig == rig_for(earlier.size)
  claim if earlier.last() is some(last) and now + 4000 <= last.thrown() {
    result.is_knock_on() or any gag in earlier {
      gag.rig == result.rig and last.thrown() < gag.thrown() + 6000
    }
  }

  turn = earlier.size
  rig = rig_for(turn)
  found = when_free(earlier, rig, now + grace_time)
  (opener, knock_on) = (openers[turn % openers.size], knock_ons[turn % knock_ons.size])
  fresh = Gag {
    number: turn + 1,
    victim,
    strolled,
    prop: props[turn % props.size],
    rig,
    cause: opener,
    excuse: excuses.freshest(earlier, opener, Help {}),
    ordered: now,
    found,
    sparked: found + brewing_time,
  }

  previous = earlier.last() else return fresh
  tangled = Gag {
    ..fresh,
    cause: knock_on,
    excuse: excuses.freshest(earlier, knock_on, Help {}),
    sparked: previous.thrown(),
  }

  if is_in_order(tangled) { return tangled }

  Gag { ..fresh, sparked: max(fresh.sparked, previous.thrown()) }
}

// Gives a part in a new gag to any precautions that the earlier ones will leave in its way.
pub fn with_help(earlier: [Gag], gag: Gag, taken: [Taken]) -> Gag {
  help = Help {
    has_stake: gag.cause.runner is some(runner)
      and Precaution.stake(runner).is_in_place(taken, earlier, gag.bolted()),
    has_sentry: Precaution.sentry(gag.rig).is_in_place(taken, earlier, gag.bolted()),
  }

  Gag { ..gag, help, excuse: excuses.freshest(earlier, gag.cause, help) }
}

// Gives the gag at `from` more help or less, and rebooks the later ones. Each waits only as long as
// it must for the earlier ones, whose excuses may have changed too.
pub fn rebook(gags: [Gag], from: Size, help: Help) -> List<Gag> {
  require from < gags.size
  proved require take_turns(gags)
  proved require every i in 0..gags.size { begins_promptly(gags, i) }

  spec shift = 1000 * (help.count() - gags[from].help.count())
  claim result.size == gags.size
  claim every i in 0..from { result[i] == gags[i] }
  claim result[from] == Gag { ..gags[from], help, excuse: result[from].excuse }
  claim every i in from + 1..gags.size { is_moved(result[i], gags[i], shift) }
  claim every i in from + 1..gags.size { is_found_in_time(result, i, gags[i]) }
  claim every i in from..gags.size { has_fresh_excuse(result, i) }
  claim every i in 0..gags.size { begins_promptly(result, i) }
  claim take_turns(result)

  var booked: List<Gag> = gags[..from]
  booked.push(Gag { ..gags[from], help, excuse: excuses.freshest(booked, gags[from].cause, help) })
  for next in from + 1..gags.size {
    invariant booked.size == next
    invariant every i in 0..from { booked[i] == gags[i] }
    invariant booked[from] == Gag { ..gags[from], help, excuse: booked[from].excuse }
    invariant every i in from + 1..next { is_moved(booked[i], gags[i], shift) }
    invariant every i in from + 1..next { is_found_in_time(booked, i, gags[i]) }
    invariant every i in from..next { has_fresh_excuse(booked, i) }
    invariant every i in 0..next { begins_promptly(booked, i) }
    invariant take_turns(booked)

    gag = gags[next]
    ready = if gag.is_knock_on() { gag.ordered } else { gag.ordered + grace_time + brewing_time }
    sparked = max(ready, booked[next - 1].thrown())

    // Debris can't wait, so Tuesday's moment of peace is cut short if the prop wouldn't be in.
    due = min(gag.ordered + grace_time, sparked + gag.cause.lead + run_time - stow_time)
    booked.push(Gag {
      ..gag,
      excuse: excuses.freshest(booked, gag.cause, gag.help),
      found: when_free(booked, gag.rig, min(gag.found, due)),
      sparked,
    })
  }

  booked
}

pub spec fn take_turns(gags: [Gag]) -> Bool {
  every later in 0..gags.size {
    every earlier in 0..later { gags[earlier].thrown() <= gags[later].sparked }
  }
}

// An accident begins at the throw before it. One that no debris starts also needs 4.2 seconds from
// its click.
pub spec fn begins_promptly(gags: [Gag], i: Int) -> Bool {
  ready = gags[i].ordered + if gags[i].is_knock_on() { 0 } else { 4200 }
  gags[i].sparked == if i == 0 { ready } else { max(ready, gags[i - 1].thrown()) }
}

// A prop is found within 1.2 seconds of its click, which is Tuesday's moment of peace, or else as
// soon as its rig has been put right.
pub spec fn is_found_promptly(gags: [Gag], i: Int) -> Bool {
  waits_for_its_rig(gags, i, min(gags[i].found, gags[i].ordered + 1200))
}

// It's the gag that it `was`, and its accident has moved by no more than `shift`.
spec fn is_moved(gag: Gag, was: Gag, shift: Int) -> Bool {
  gag == Gag { ..was, excuse: gag.excuse, found: gag.found, sparked: gag.sparked }
    and min(0, shift) <= gag.sparked - was.sparked <= max(0, shift)
}

// Its prop is found as soon as its rig is free, once it's due.
pub spec fn is_found_in_time(gags: [Gag], i: Int, was: Gag) -> Bool {
  due = min(was.ordered + grace_time, gags[i].bolted() + run_time - stow_time)
  waits_for_its_rig(gags, i, min(was.found, due))
}

// Its prop is found when it's `due`, or else as soon as its rig has been put right.
pub spec fn waits_for_its_rig(gags: [Gag], i: Int, due: Int) -> Bool {
  gags[i].found >= due
    and every j in 0..i {
      if gags[j].rig == gags[i].rig { gags[j].cleared() <= gags[i].found }
    }
    and (gags[i].found == due or any j in 0..i {
      gags[j].rig == gags[i].rig and gags[j].cleared() == gags[i].found
    })
}

// If nothing has come forward, a prop is found when it was to be, or else when its rig is free.
pub proof fn are_found_no_sooner(before: [Gag], after: [Gag], from: Size) {
  require from < before.size == after.size
  require every i in 0..before.size { is_found_promptly(before, i) }
  require every i, was in before {
    after[i].rig == was.rig
      and was.cleared() <= after[i].cleared()
      and was.stowed() <= after[i].bolted() + run_time
  }

  require every i in 0..from { after[i] == before[i] } and after[from].found == before[from].found
  require every i in from + 1..after.size { is_found_in_time(after, i, before[i]) }
  claim every i, was in before { waits_for_its_rig(after, i, was.found) }
}

spec fn has_fresh_excuse(gags: [Gag], i: Int) -> Bool {
  gags[i].excuse.suits(gags[i].cause, gags[i].help) and every j in 0..i {
    if gags[j].excuse == gags[i].excuse { excuses.use_up(gags[j..i], gags[i].cause, gags[i].help) }
  }
}

// The first time, no sooner than `from`, when every gag has finished with this rig.
fn when_free(gags: [Gag], rig: Rig, from: Int) -> Int {
  claim result >= from
  claim every gag in gags {
    if gag.rig == rig { gag.cleared() <= result }
  }

  claim result == from or any gag in gags { gag.rig == rig and gag.cleared() == result }

  var free = from
  for gag in gags {
    if gag.rig == rig { free = max(free, gag.cleared()) }
  }

  free
}
