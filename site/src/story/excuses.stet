// What Tuesday says as a prop flies off anyway.
import ./cast { Cause }
import ./gag { Gag, Help }
import ./reel { Reel }

pub type Culprit = goat | barrel | bucket | debris | stake | sentry | viewer

// Those that suit more accidents come later, so that they're used later.
pub table Excuse | blames: Culprit? | words: Str {
  spokesgoat     | :goat            | "That goat does not speak for the government!"
  sympathizer    | :goat            | "The goat is plainly a Monday sympathizer!"
  butting        | :goat            | "Butting is not throwing! Look it up!"
  acted_alone    | :barrel          | "The barrel acted alone!"
  resignation    | :barrel          | "The barrel has been asked to resign!"
  rolling_stock  | :barrel          | "We are not liable for rolling stock!"
  alibi          | :bucket          | "I was nowhere near my foot at the time!"
  misplaced      | :bucket          | "Who put that bucket where I was angry?"
  obituary       | :bucket          | "Reports that I kicked the bucket are exaggerated!"
  coincidence    | :debris          | "A coincidence! ANOTHER coincidence!"
  leftovers      | :debris          | "That was left over from the last accident!"
  one_thing      | :debris          | "One thing has merely led to another!"
  departure      | none             | "It was not thrown! It left!"
  denial         | none             | "We deny everything, starting yesterday!"
  export         | none             | "That was an export!"
  obstruction    | none             | "Your island got in the way!"
  gravity        | none             | "Gravity is a private matter!"
  your_lawn      | :stake           | "Your stake did it! We merely supplied the lawn!"
  enough_rope    | :stake           | "We gave you enough rope, and now look!"
  your_knot      | :stake           | "That was your knot! We would have tied a bow!"
  fell_on_duty   | :sentry          | "Your sentry has fallen in the line of duty!"
  arrest         | :sentry          | "Arrest that sentry! And you, for posting him!"
  unguarded      | :sentry          | "It was perfectly safe until you had it guarded!"
  managing       | :viewer          | "We were managing nicely until you helped!"
  more_help      | :viewer          | "Any more of your help and it will be war!"
  sabotage       | :viewer          | "Sabotage! By you, in the front row!"
  precautions    | :viewer          | "This is what comes of your precautions!"
  meddling       | :viewer          | "Your meddling did it! You touched it last!"
}

// If the viewer has helped, the viewer gets the blame.
pub fn Excuse.suits(self, cause: Cause, help: Help) -> Bool {
  is_unaided = not help.has_stake and not help.has_sentry
  match @blames {
    none => is_unaided
    some(:goat) => is_unaided and cause.runner == :goat
    some(:barrel) => is_unaided and cause.runner == :barrel
    some(:bucket) => is_unaided and cause.runner == :bucket
    some(:debris) => is_unaided and cause.spark == :debris
    some(:stake) => help.has_stake
    some(:sentry) => help.has_sentry
    some(:viewer) => not is_unaided
  }
}

// Whether every excuse that suits an accident is made for one of these gags.
pub spec fn use_up(gags: [Gag], cause: Cause, help: Help) -> Bool {
  every excuse: Excuse {
    if excuse.suits(cause, help) {
      any gag in gags { gag.excuse == excuse }
    }
  }
}

// Of the excuses that suit an accident, the one that has gone longest without being made.
pub fn freshest(earlier: [Gag], cause: Cause, help: Help) -> Excuse {
  claim result.suits(cause, help)
  claim every i, gag in earlier {
    if gag.excuse == result { use_up(earlier[i..], cause, help) }
  }

  Excuse.all
      .filter(excuse => excuse.suits(cause, help))
      .min_by(excuse => earlier.find_last_where(gag => gag.excuse == excuse) else -1)
    else panic("some excuses suit any accident")
}

// No eight throws in a row have the same excuse twice.
pub proof fn excuses_differ(reel: Reel, earlier: Size, later: Size) {
  require earlier < later < min(earlier + 8, reel.gags.size)
  claim reel.gags[earlier].excuse != reel.gags[later].excuse

  if reel.gags[earlier].excuse == reel.gags[later].excuse {
    takes_eight(reel.gags[earlier..later], reel.gags[later].cause, reel.gags[later].help)
  }
}

// Eight excuses suit any accident.
proof fn takes_eight(gags: [Gag], cause: Cause, help: Help) {
  require use_up(gags, cause, help)
  claim gags.size >= 8

  counts_up(gags, cause, help, Excuse.all.size)
}

// There's a gag for each of the first `count` excuses that suits the accident.
proof fn counts_up(gags: [Gag], cause: Cause, help: Help, count: Size) {
  require use_up(gags, cause, help) and count <= Excuse.all.size
  claim gags.count(gag => Int(gag.excuse) < count)
    >= Excuse.all[..count].count(excuse => excuse.suits(cause, help))

  if count > 0 { counts_up(gags, cause, help, count - 1) }
}
