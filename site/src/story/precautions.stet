// What the viewer can do to stop a throw, and which accident each attempt becomes part of.
import ./cast { Rig, Runner }
import ./gag { Gag, Help, errand_time }
import ./reel { Reel }

pub type Precaution = stake(Runner) | sentry(Rig)

// In the order of their keys, 7, 8, 9, B, H, T and N.
pub const all_precautions: List<Precaution> = [
  :stake(:goat), :stake(:barrel), :stake(:bucket), :sentry(:bench), :sentry(:shed), :sentry(:palm),
  :sentry(:cannon),
]

// For this much film after an ask that counts, asking for the same precaution does nothing.
const deaf_time = 500

// A precaution, when in the film it was taken, and when it was called off if it has been.
pub data Taken { precaution: Precaution, time: Int, called_off: Int? = none }

// Whether it hasn't been called off, and nothing that it's in the way of has bolted by `time`.
pub fn Taken.is_waiting(self, gags: [Gag], time: Int) -> Bool {
  @called_off is none
    and not gags.any(gag => @precaution.is_in_way_of(gag) and @time < gag.bolted() <= time)
}

// Whether it's at this accident's runner or rig.
pub fn Precaution.is_in_way_of(self, gag: Gag) -> Bool {
  match self {
    :stake(runner) => gag.cause.runner == runner
    :sentry(rig) => gag.rig == rig
  }
}

pub spec fn Precaution.has_part_in(self, gag: Gag) -> Bool {
  @is_in_way_of(gag) and if self is :stake(_) { gag.help.has_stake } else { gag.help.has_sentry }
}

// Gives it a part in the help for an accident that it's in the way of, or takes that away.
pub fn Precaution.set_in(self, take help: Help, has_part: Bool) -> Help {
  if self is :stake(_) { help.has_stake = has_part } else { help.has_sentry = has_part }
  help
}

// The position of the next accident that it's in the way of, of those that haven't bolted.
pub fn Precaution.next_user(self, gags: [Gag], time: Int) -> Size? {
  gags.find_where(gag => @is_in_way_of(gag) and time < gag.bolted())
}

// Whether it has only just been asked for.
pub fn Precaution.is_too_soon(self, last_asked: Map<Precaution, Int>, time: Int) -> Bool {
  last_asked.get(self) is some(asked) and time < asked + deaf_time
}

// A double click is one click, whatever comes of its first half. This is here only to be proved.
pub fn counts_once(take reel: Reel, precaution: Precaution, gap: Size) -> Bool {
  require gap < 500
  claim result

  if reel.ask_for(precaution) == :too_soon { return true }
  reel.extend_to(reel.length + gap)
  after_one = reel
  reel.ask_for(precaution) == :too_soon
    and reel.gags == after_one.gags
    and reel.taken == after_one.taken
}

// Whether its runner is away from home, or its rig is under attack or yet to be put right.
pub fn Precaution.is_too_late(self, gags: [Gag], time: Int) -> Bool {
  gags.any(gag => {
    over = if self is :stake(_) { gag.bolted() + errand_time } else { gag.cleared() }
    @is_in_way_of(gag) and gag.bolted() <= time < over
  })
}

// Whether it has been taken, and is still waiting at `time`.
pub fn Precaution.is_in_place(self, taken: [Taken], gags: [Gag], time: Int) -> Bool {
  taken.any(one => one.precaution == self and one.is_waiting(gags, time))
}

// Marks it as called off at `time`, if it's waiting. Any that were used stay as they are.
pub fn Precaution.called_off_in(self, taken: [Taken], gags: [Gag], time: Int) -> List<Taken> {
  taken.map(one => {
    is_dropped = one.precaution == self and one.is_waiting(gags, time)
    if is_dropped { Taken { ..one, called_off: time } } else { one }
  })
}

// Whether it's in the way of the gag at `i`, was taken before that bolted but too late for any
// earlier gag, and hasn't been called off.
pub spec fn Precaution.waits_for(self, taken: [Taken], gags: [Gag], i: Int) -> Bool {
  @is_in_way_of(gags[i]) and any one in taken {
    one.precaution == self
      and one.called_off is none
      and one.time < gags[i].bolted()
      and every j in 0..i { not @is_in_way_of(gags[j]) or gags[j].bolted() <= one.time }
  }
}

// Whether the gag at `i` is the first that it's in the way of, of those that bolt after `time`.
pub spec fn Precaution.is_next_for(self, gags: [Gag], i: Int, time: Int) -> Bool {
  @is_in_way_of(gags[i])
    and time < gags[i].bolted()
    and every j in 0..i { not @is_in_way_of(gags[j]) or gags[j].bolted() <= time }
}

// They're the same accidents, and any that have moved have yet to bolt.
pub spec fn are_rebooked(before: [Gag], after: [Gag], now: Int) -> Bool {
  before.size == after.size and every j, was in before {
    after[j].cause == was.cause
      and after[j].rig == was.rig
      and if was.bolted() <= now {
        after[j].bolted() == was.bolted()
      } else {
        after[j].bolted() > now
      }
  }
}

// Putting off accidents that haven't bolted changes nothing that waits for them, so the only news
// is the precaution that has just been taken.
pub proof fn still_waits(
  taken: [Taken],
  new: Taken,
  before: [Gag],
  after: [Gag],
  precaution: Precaution,
  i: Size,
) {
  require i < before.size and are_rebooked(before, after, new.time)
  require new.called_off is none and every one in taken { one.time <= new.time }

  spec is_next = precaution.is_next_for(before, i, new.time)
  claim precaution.waits_for(taken + [new], after, i)
    == (precaution.waits_for(taken, before, i) or (precaution == new.precaution and is_next))

  prove precaution.waits_for(taken, after, i) == precaution.waits_for(taken, before, i)
}

// Nor does bringing them forward, so the only news is the precaution that has been `dropped`.
pub proof fn waits_no_more(
  taken: [Taken],
  dropped: Precaution,
  now: Int,
  before: [Gag],
  after: [Gag],
  precaution: Precaution,
  i: Size,
) {
  require i < before.size and are_rebooked(before, after, now)
  require every one in taken { one.time <= now }
  require every j in i..before.size { before[i].bolted() <= before[j].bolted() }

  spec left = dropped.called_off_in(taken, before, now)
  spec is_next = precaution.is_next_for(before, i, now)
  claim precaution.waits_for(left, after, i)
    == (precaution.waits_for(taken, before, i) and not (precaution == dropped and is_next))
}
