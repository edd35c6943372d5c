// The film that has been shot so far, and the accidents that are booked. Only what's still to come
// is ever rebooked.
import ./cast { Citizen }
import ./excuses
import ./frame { Frame }
import ./gag { Gag, run_time }
import ./plot
import ./precautions { Precaution, Taken }
import ./scaffolding

// A Size allows two million years of film, and leaves room to book a throw after the end of that.
pub type Reel {
  pub readonly gags: List<Gag>,
  pub readonly taken: List<Taken>,
  pub readonly length: Size,

  // When each precaution was last taken, called off or asked for too late.
  pub readonly last_asked: Map<Precaution, Int> = Map(),
}
  claim every i, gag in @gags { gag.number == i + 1 and 0 <= gag.ordered <= @length }
  // Gags are kept in the order of their clicks.
  claim every later in 0..@gags.size {
    every earlier in 0..later { @gags[earlier].ordered <= @gags[later].ordered }
  }
  // The landing comes first, then the cause, and then the throw.
  claim every gag in @gags {
    gag.landed() <= gag.sparked <= gag.bolted() < gag.struck() < gag.thrown()
  }
  // A rig never goes off empty, and wouldn't without the viewer's help either.
  claim every gag in @gags { gag.landed() <= gag.found < gag.stowed() <= gag.struck() }
  claim every gag in @gags { gag.stowed() <= gag.bolted() + run_time }
  // Accidents take turns, so the goat is never wanted in two places. Each waits only for the throw
  // before it.
  claim plot.take_turns(@gags)
  claim every i in 0..@gags.size { plot.begins_promptly(@gags, i) }
  // No rig is given a prop until it has been put right after the last one, and a prop waits for
  // nothing else.
  claim every i in 0..@gags.size { plot.is_found_promptly(@gags, i) }
  // Tuesday can't stall. A throw comes within 12 seconds of its landing, or of the throw before it,
  // and one more for each precaution that it uses.
  claim every i, gag in @gags {
    gag.thrown() <= gag.landed() + 12_000 + 1000 * gag.help.count()
      or (i > 0 and gag.thrown() <= @gags[i - 1].thrown() + 12_000 + 1000 * gag.help.count())
  }
  // Debris never comes from nowhere. It leaves the rig before at the moment of that one's throw.
  claim every i, gag in @gags {
    if gag.is_knock_on() or gag.cause.runner is none {
      i > 0 and @gags[i - 1].thrown() == gag.sparked
    }
  }
  // The rigs take turns, which is why one is always free for a tangle.
  claim every i, gag in @gags { gag.rig == plot.rig_for(i) }
  // Someone who's hit again before they can move is hit on the same spot.
  claim every later in 0..@gags.size {
    every earlier in 0..later {
      if @gags[earlier].victim == @gags[later].victim
          and @gags[later].ordered <= @gags[earlier].landed() {
        @gags[earlier].strolled == @gags[later].strolled
      }
    }
  }
  // Nothing gets past a precaution, and none comes from nowhere. An accident uses just those that
  // are waiting for it when it bolts, and so none that has been called off.
  claim every one in @taken { one.time <= (one.called_off else one.time) <= @length }
  claim every i, gag in @gags {
    every precaution: Precaution {
      precaution.has_part_in(gag) == precaution.waits_for(@taken, @gags, i)
    }
  }
  claim every gag in @gags { not (gag.help.has_stake and gag.cause.runner is none) }
  // Every taking and calling off came of an ask that counted.
  claim every one in @taken {
    @last_asked.get(one.precaution) is some(asked) and (one.called_off else one.time) <= asked
  }
  // An excuse suits its accident, and comes round again only after all the others that do.
  claim every gag in @gags { gag.excuse.suits(gag.cause, gag.help) }
  claim every later in 0..@gags.size {
    every earlier in 0..later {
      if @gags[earlier].excuse == @gags[later].excuse {
        excuses.use_up(@gags[earlier..later], @gags[later].cause, @gags[later].help)
      }
    }
  }

pub fn Reel.new() -> Reel { Reel { gags: [], taken: [], length: 0 } }

pub fn Reel.frame(self, time: Int) -> Frame {
  claim result.time == time
  claim every gag in @gags { result.gags.has(gag) == (gag.ordered < time) }

  // It makes up no gag, and keeps each in its place, where the stage looks it up by its number.
  claim result.gags.size <= @gags.size and result.gags == @gags[..result.gags.size]

  Frame {
    time,
    gags: @gags.filter(gag => gag.ordered < time),
    taken: @taken.filter(one => one.time < time),
  }
}

// Shoots more film, if `time` is past the end.
pub fn Reel.extend_to(edit self, time: Int) {
  claim @gags == old @gags and @taken == old @taken and @length == max(old @length, time)
  claim @last_asked == old @last_asked

  @length = max(@length, time)
}

// Drops a prop on someone at the end of the film, and books the accident that will throw it.
pub fn Reel.flatten(edit self, victim: Citizen) {
  claim @length == old @length and @gags.size == old @gags.size + 1
  claim @gags[..old @gags.size] == old @gags and @last_asked == old @last_asked

  // No click is refused, and the prop lands within a quarter of a second.
  claim @gags.last() is some(gag)
    and gag.victim == victim
    and @length < gag.landed() <= @length + 250

  // Owed accidents tangle. A throw that's four seconds off at a click sets off that click's
  // accident.
  claim if (old @gags).last() is some(last) and @length + 4000 <= last.thrown() {
    @gags.last() is some(gag) and gag.cause.spark == :debris
  }

  // No frame that has been shot ever changes.
  claim every time in 0..=@length { @frame(time) == (old self).frame(time) }

  proof scaffolding.next_rig_is_rested(self)
  strolled = Frame { time: @length, gags: @gags }.strolled(victim)
  @gags.push(plot.with_help(@gags, plot.next_gag(@gags, victim, strolled, @length), @taken))
}

pub type Outcome = taken | called_off | too_soon | too_late

// Takes a precaution at the end of the film, or calls it off if it's in place.
pub fn Reel.ask_for(edit self, precaution: Precaution) -> Outcome {
  claim @length == old @length and @gags.size == old @gags.size

  // An ask that counts begins half a second in which no other for the same precaution does.
  claim (result == :too_soon)
    == ((old @last_asked).get(precaution) is some(asked) and @length < asked + 500)
  claim if result == :too_soon {
    identical(self, old self)
  } else {
    @last_asked.get(precaution) == @length
  }

  claim every other: Precaution {
    other == precaution or @last_asked.get(other) == (old @last_asked).get(other)
  }

  // One that's too late changes nothing else. Any other calls it off if it's in place, and takes it
  // if it isn't.
  claim result == :too_soon or (result == :too_late) == precaution.is_too_late(old @gags, @length)
  claim if result is :too_soon | :too_late {
    @gags == old @gags and @taken == old @taken
  } else {
    (result == :called_off) == precaution.is_in_place(old @taken, old @gags, @length)
      and (result == :taken) == precaution.is_in_place(@taken, @gags, @length)
  }

  claim result != :taken or @taken == old @taken + [Taken { precaution, time: @length }]
  claim result != :called_off or @taken == precaution.called_off_in(old @taken, old @gags, @length)

  // No other precaution comes or goes.
  claim every other: Precaution {
    other == precaution
      or other.is_in_place(@taken, @gags, @length)
        == other.is_in_place(old @taken, old @gags, @length)
  }

  // It gains or loses a part in the next accident that it's in the way of, and in no other.
  claim result is :too_soon | :too_late or every i, was in old @gags {
    spec is_next = precaution.is_next_for(old @gags, i, @length)
    @gags[i].help == if is_next { precaution.set_in(was.help, result == :taken) } else { was.help }
  }

  // What that does to the bookings is spelled out below.
  claim every i, was in old @gags { is_thrown_anyway(@gags[i], was) }
  claim every i, was in old @gags { keeps_its_past(@gags[i], was, @length) }
  claim result != :taken or every i, was in old @gags { is_put_off(@gags, i, was) }
  claim result != :called_off or every i, was in old @gags {
    is_brought_forward(@gags[i], was, precaution.is_next_for(old @gags, i, @length))
  }

  // Nothing that's still to come is blamed on one that has been called off.
  claim result != :called_off
    or every gag in @gags { gag.bolted() <= @length or not precaution.has_part_in(gag) }

  if precaution.is_too_soon(@last_asked, @length) { return :too_soon }

  @last_asked[precaution] = @length
  if precaution.is_too_late(@gags, @length) { return :too_late }

  is_taking = not precaution.is_in_place(@taken, @gags, @length)
  if is_taking {
    @taken.push(Taken { precaution, time: @length })
  } else {
    @taken = precaution.called_off_in(@taken, @gags, @length)
  }

  if precaution.next_user(@gags, @length) is some(user) {
    @gags = plot.rebook(@gags, user, precaution.set_in(@gags[user].help, is_taking))
    prove precaution.has_part_in((old @gags)[user]) != is_taking
    proof scaffolding.rigs_are_rested(@gags)
    proof scaffolding.moves_nothing_past(old @gags, @gags, user, @length)
    proof if is_taking { plot.are_found_no_sooner(old @gags, @gags, user) }
  }

  proof scaffolding.only_one_changes(old self, precaution, @taken, @gags)
  if is_taking { :taken } else { :called_off }
}

// Nobody is saved. The prop keeps its victim, its spot, its rig and its cause, and is thrown within
// a second of when it `was` to be.
spec fn is_thrown_anyway(gag: Gag, was: Gag) -> Bool {
  gag == Gag { ..was, help: gag.help, excuse: gag.excuse, found: gag.found, sparked: gag.sparked }
    and was.thrown() - 1000 <= gag.thrown() <= was.thrown() + 1000
}

// Nothing that has happened is rebooked, and nothing is rebooked to have happened already.
pub spec fn keeps_its_past(gag: Gag, was: Gag, now: Int) -> Bool {
  (gag.found == was.found or (now < was.found and now < gag.found))
    and (gag.sparked == was.sparked or (now < was.sparked and now < gag.sparked))
    and (gag == was or (now < was.bolted() and now < gag.bolted()))
}

// After a precaution is taken, nothing is sooner than it `was`. An accident is later only if the
// throw before it is, and a prop only if its rig isn't free.
spec fn is_put_off(gags: [Gag], i: Int, was: Gag) -> Bool {
  was.thrown() <= gags[i].thrown()
    and gags[i].sparked
      == (if i == 0 { was.sparked } else { max(was.sparked, gags[i - 1].thrown()) })
    and plot.waits_for_its_rig(gags, i, was.found)
}

// After one is called off, no throw is later than it `was`, and the accident that would have used
// it gets its whole second back.
spec fn is_brought_forward(gag: Gag, was: Gag, was_its_user: Bool) -> Bool {
  if was_its_user { gag.thrown() == was.thrown() - 1000 } else { gag.thrown() <= was.thrown() }
}
