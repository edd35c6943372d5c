// Steps that the prover needs for the claims in reel.stet. None is a rule, so they can be skipped.
import ./gag { Gag, run_time, work_time }
import ./plot
import ./precautions { Precaution, Taken }
import ./reel { Reel, keeps_its_past }

// With nothing in its way, an accident throws its prop this long after its runner bolts.
const launch_time = run_time + work_time

// A rig sits out two accidents or more, so a prop that has had to wait for it is still in on time.
pub proof fn rigs_are_rested(gags: [Gag]) {
  require plot.take_turns(gags) and every i, gag in gags { gag.rig == plot.rig_for(i) }
  claim every later in 0..gags.size {
    every earlier in 0..later {
      if gags[earlier].rig == gags[later].rig {
        gags[earlier].thrown() + 2 * launch_time <= gags[later].sparked
      }
    }
  }
}

// The rig whose turn it is has sat out the last two accidents.
pub proof fn next_rig_is_rested(reel: Reel) {
  spec count = reel.gags.size
  claim every gag in reel.gags {
    if gag.rig == plot.rig_for(count) {
      gag.thrown() + 2 * launch_time <= reel.gags[count - 1].thrown()
    }
  }

  // It was last used at least three gags ago, and accidents take turns.
  prove every i, gag in reel.gags {
    if gag.rig == plot.rig_for(count) {
      i < count - 2 and gag.thrown() <= reel.gags[count - 2].sparked
    }
  }
}

// The accident at `from` has yet to bolt, so its throw is over `launch_time` off. Later accidents
// begin no sooner than that, which leaves time for any change to the finding of their props.
pub proof fn moves_nothing_past(before: [Gag], after: [Gag], from: Size, now: Int) {
  require from < before.size == after.size and now < before[from].bolted()
  require plot.take_turns(before) and plot.take_turns(after)
  require every i in 0..before.size { plot.is_found_promptly(before, i) }
  require every i in 0..from { after[i] == before[i] }
  require after[from] == Gag { ..before[from], help: after[from].help, excuse: after[from].excuse }
  require every i in from + 1..after.size {
    after[i].rig == before[i].rig and plot.is_found_in_time(after, i, before[i])
  }

  claim every i, was in before { keeps_its_past(after[i], was, now) }
}

// After an ask, the only news for any accident is the precaution that was `asked` for.
pub proof fn only_one_changes(reel: Reel, asked: Precaution, taken: [Taken], after: [Gag]) {
  spec is_taking = not asked.is_in_place(reel.taken, reel.gags, reel.length)
  spec new = Taken { precaution: asked, time: reel.length }

  require precautions.are_rebooked(reel.gags, after, reel.length)
  require if is_taking {
    taken == reel.taken + [new]
  } else {
    taken == asked.called_off_in(reel.taken, reel.gags, reel.length)
  }

  require every i, was in reel.gags {
    spec is_next = asked.is_next_for(reel.gags, i, reel.length)
    after[i].help == if is_next { asked.set_in(was.help, is_taking) } else { was.help }
  }

  claim every other: Precaution {
    other == asked
      or other.is_in_place(taken, after, reel.length)
        == other.is_in_place(reel.taken, reel.gags, reel.length)
  }

  // Of the accidents still to come, only the next can have been counting on it.
  claim every i, gag in after {
    if reel.length < gag.bolted() and asked.has_part_in(reel.gags[i]) {
      asked.is_next_for(reel.gags, i, reel.length)
    }
  }

  claim every i, gag in after {
    every other: Precaution { other.has_part_in(gag) == other.waits_for(taken, after, i) }
  } by {
    if is_taking {
      precautions.still_waits(reel.taken, new, reel.gags, after, other, i)
    } else {
      precautions.waits_no_more(reel.taken, asked, reel.length, reel.gags, after, other, i)
    }
  }
}
